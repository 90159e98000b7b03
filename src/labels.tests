// Short labels that are left in English, such as Q&A.
import json
import server/scenarios
import ./testing/commands { expect_checked }
import ./testing/diagnosis { diagnosed, english_of, hard_coded }
import ./testing/fixtures { help, home, menu, separators }

test "a short label such as Q&A is found if it's left in English" {
  lookup = Lookup.new(`{"qa": "Q&A"}`, 40)
  expect diagnosed("Q&A", lookup).reasons() == [english_of("qa")]
}

test "data isn't called untranslated just because a message could show it" {
  lookup = Lookup.new(`{"a": "{n} of {all}", "b": "{w} x {h}", "c": "{price}원", "d": "M"}`, 40)
  text = each("X7OF9K", "2 x 5kg", "2 x 5", "1,000원~2,000원", "M", "S/M/L")
  expect diagnosed(text, lookup).kinds() == []
}

test "a short label is found beside a separator or a count" with scenarios {
  screen = """
    {home} | Q&A | {help}
    • Q&A
    Q&A (12)
    A/S >
    S | M | L
    R&D (3)
    {home}ㆍQ&Aㆍ{help}
    1 | Q&A 12 | M
    남ㆍ여

    """
  expect_checked(menu, screen, [
    `1:14: untranslated: "| Q&A |": it looks like the English of qa`,
    `2:1: untranslated: "• Q&A": it looks like the English of qa`,
    `3:1: untranslated: "Q&A (12)": it looks like the English of qa`,
    `4:1: untranslated: "A/S >": it looks like the English of service`,
    `7:13: untranslated: "ㆍQ&Aㆍ": it looks like the English of qa`,
    `8:1: untranslated: "1 | Q&A 12 | M": it looks like the English of qa`,
    "9:1: untranslated: \"남ㆍ여\": {hard_coded}",
  ])
}

test "check finds short labels and single letters that aren't English, and passes amounts"
    with scenarios {
  english = `{"qa": "Q&A", "service": "A/S", "kg": "kg"}`
  screen = """
    Q&A12
    Q&AㆍA/S
    Nike Q&A
    Q&A/A/S
    5kg
    Nike x 2
    홈
    Ø 30
    ftp://hanmall.kr
    3일전

    """
  findings: List<Text> = [
    `1:1: untranslated: "Q&A12": it looks like the English of qa`,
    `2:1: untranslated: "Q&AㆍA/S": it looks like the English of qa or service`,
    `3:1: untranslated: "Nike Q&A": it looks like the English of qa`,
    "7:1: untranslated: \"홈\": {hard_coded}",
    "8:1: untranslated: \"Ø 30\": {hard_coded}",
    "9:1: untranslated: \"ftp://hanmall.kr\": {hard_coded}",
  ]

  expect_checked(english, screen, findings, names: "Nike\n")
}

fn short_labels() -> Lookup {
  Lookup.new(`{"qa": "Q&A", "as": "A/S", "counted": "A/S ({n})", "kg": "kg", "one": "1:1 P2P"}`, 40)
}

test "a label is found where a count, a dot or an address touches it" {
  text = each("Q&A12", "12Q&A", "M|Q&A", "Q&A:b@a.kr", "M b@a.kr Q&A")
  expect diagnosed(text, short_labels()).reasons() == [english_of("qa")]
  expect diagnosed("Q&A{each("·", "ㆍ")}A/S", short_labels()).reasons() == [english_of("qa or as")]
}

test "a label with a count is traced to a message that has the count, in place of one that hasn't" {
  expect diagnosed(each("A/S (3)", "• A/S (3)"), short_labels()).reasons()
    == [english_of("counted")]
}

test "no label is taken from inside a word, a number, an address or a listed name" {
  text = each("5kg", "• 5kg (2)", "11:1 P2P", "N/A/S", "M www.a.kr/|Q&A")
  expect diagnosed(text, short_labels()).reasons() == []
  listed = each("M | Q&A (12)", "Big | Q&A", "Big\n• Q&A")
  expect diagnosed(listed, short_labels(), "Q&A\nBig Q&A").reasons() == []
}

table Sign  | text: Str {
  letter    | "q"
  capital   | "A"
  korean    | "개"
  digit     | "1"
  space     | " "
  ampersand | "&"
  slash     | "/"
  count     | `{n}`
}

test "a message of two or more letters is reported if it's shown in English" (signs: List<Sign>) {
  source = signs.map(sign => sign.text).join("")
  shown = source.replace(`{n}`, "12").words().list().join(" ")
  if signs.count(sign => sign is :letter | :capital | :korean) < 2 { return }
  lookup = Lookup.new(json.object().text("m", source).finish(), 40)
  expect diagnosed(shown, lookup).reasons() == [english_of("m")]
  expect diagnosed(shown, lookup, names: shown).kinds() == []
}

// None has a word that's reported by itself, and some have signs or numbers at their own ends.
table Label | source: Str   | shown: Str {
  qa        | "Q&A"         | "Q&A"
  service   | "A/S"         | "A/S"
  pieces    | `{n}pcs`      | "3pcs"
  asked     | "(R&D?)"      | "(R&D?)"
  private   | "1:1 P2P"     | "1:1 P2P"
  mail      | "B2B: b@a.kr" | "B2B: b@a.kr"
  unlisted  | ""            | "S/M"
  size      | "L"           | "L"
}

table Trimming | text: Str {
  nothing      | ""
  count        | " (12) "
  number       | " 1,200 "
  star         | " ★ "
  address      | " www.a.kr/ "
  listed_name  | " Nike "
}

data Item { before: Trimming, label: Label, after: Trimming, separator: u8 }
type Items = List<Item> where it.size <= 3

test "a menu's finding names just the labels that are reported alone" (items: Items) {
  var writer = json.object()
  for label in Label.all { writer = writer.text(label.name, label.source) }
  lookup = Lookup.new(writer.finish(), 40)

  signs = separators.char_list()
  var screen = "", keys = List<Text>()
  for item in items {
    separator = signs[Int(item.separator) % signs.size]
    screen.add("{item.before.text}{item.label.shown}{item.after.text} {separator} ")
    if not diagnosed(item.label.shown, lookup).findings.is_empty() {
      keys.push_unique(item.label.name)
    }
  }

  expected: List<Text> = if keys.is_empty() { [] } else { [english_of(keys.join(" or "))] }
  expect (screen, diagnosed(screen, lookup, "Nike").reasons()) == (screen, expected)
}
