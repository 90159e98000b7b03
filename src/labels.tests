// Short labels that are left in English, such as Q&A.
import json
import ./testing/diagnosis { diagnosed, english_of }

table Sign  | text: Str {
  letter    | "q"
  capital   | "A"
  korean    | "개"
  digit     | "1"
  space     | " "
  ampersand | "&"
  slash     | "/"
  count     | `{n}`
}

test "a message of two or more letters is reported if it's shown in English" (signs: List<Sign>) {
  source = signs.map(sign => sign.text).join("")
  shown = source.replace(`{n}`, "12").words().list().join(" ")
  if signs.count(sign => sign is :letter | :capital | :korean) < 2 { return }
  lookup = Lookup.new(json.object().text("m", source).finish(), 40)
  expect diagnosed(shown, lookup).reasons() == [english_of("m")]
  expect diagnosed(shown, lookup, names: shown).kinds() == []
}
