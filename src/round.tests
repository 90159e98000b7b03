import json
import ./shop { shop_lookup, shown, shown_until }

fn summary_of(lookup: Lookup, screens: [Text]) -> Summary {
  var round = Round.new()
  for index, text in screens { round.add("{index}", text, lookup, KnownValues.new("")) }
  round.sum_up(lookup, Scope.new([], lookup))
}

// The gaps of one of the shop's messages.
fn gaps_of(key: Str, screens: [Text]) -> List<Text> {
  summary_of(shop_lookup(), screens).lines.filter(line => { line.split_text(": ").get(1) == key })
}

test "a message is seen if it's wrapped, joined or inserted in another" {
  text = each(
    shown("korea").replace(" ", "\n"),
    "{shown("have")} {shown("korea")}",
    shown("ships", shown("korea")),
    shown_until("⟧", "ships", shown("korea")),
  )
  expect gaps_of("korea", [text]) == []
}

test "a message that's only clipped or mismatched is never whole, until a screen shows it" {
  text = each(
    shown_until("Ṡǒ", "korea"),
    shown("korea", growth: 0),
    shown("ships", shown_until("Ṡǒ", "korea") + "…"),
  )
  expect gaps_of("korea", [text]) == ["never whole: korea"]
  expect gaps_of("korea", [text, shown("korea"), text]) == []
}

test "a message's English, or its wording without its id, leaves it unseen" {
  text = each("", "South Korea", shown("korea").trim_prefix("⟦"), shown("korea").first_bytes(5))
  expect gaps_of("korea", [text]) == ["unseen: korea"]
}

test "messages with one key have their own gaps" {
  expect summary_of(Lookup.new(`{"a.b": "Go", "a": {"b": "Go"}}`, 0), ["⟦8a6y·Ǧǒ⟧"]).lines
    == ["unseen: a.b", "faults: 0, messages seen: 1/2, branches seen: 0/0"]
}

test "a branch only counts in a whole showing" {
  empty = shown("count", picks: [0])
  expect gaps_of("count", [empty.trim_suffix("⟧")]) == ["never whole: count"]
  expect gaps_of("count", [empty.trim_suffix("⟧"), shown("count", "3")])
    == ["unseen: count: n =0", "unseen: count: n one"]
  expect gaps_of("count", [shown("ships", empty), shown("count", "3")]) == ["unseen: count: n one"]
}

// The message has no growth, and each text is what's between its id and its closing mark.
fn summary_of_message(source: Str, texts: [Str]) -> Summary {
  lookup = Lookup.new(json.object().text("save", source).finish(), 0)
  summary_of(lookup, texts.map(text => "⟦3j4·{text}⟧"))
}

test "branches are listed inside one that's maybe seen, but not inside an unseen one" {
  source = `{g, select, a {{n, plural, one {x} other {y}}} b {{n, plural, other {z}}} other {x}}`
  expect summary_of_message(source, ["ẋ"]).lines == [
    "maybe seen: save: g a",
    "maybe seen: save: g a > n one",
    "unseen: save: g a > n other",
    "unseen: save: g b",
    "maybe seen: save: g other",
    "faults: 0, messages seen: 1/1, branches seen: 0/6",
  ]

  expect summary_of_message(source, ["ẏ", "ẋ", "ẑ"]) == Summary {
    lines: [
      "maybe seen: save: g a > n one",
      "maybe seen: save: g other",
      "faults: 0, messages seen: 1/1, branches seen: 4/6",
    ],
    needs_work: false,
  }
}

test "two branches with one name each get a line" {
  source = `{n, plural, one {a} other {b}} {n, plural, one {c} other {d}}`
  expect summary_of_message(source, ["ḃ ḋ"]).lines[..2]
    == ["unseen: save: n one", "unseen: save: n one"]
  expect summary_of_message(source, ["ḃ ḋ", "ȧ ḋ"]).lines
    == ["unseen: save: n one", "faults: 0, messages seen: 1/1, branches seen: 3/4"]
}
