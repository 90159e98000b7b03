import ./shop { shop_lookup, shown, shown_until }

fn summary_of(lookup: Lookup, screens: [Text]) -> Summary {
  var round = Round.new()
  for index, text in screens { round.add("{index}", text, lookup, KnownValues.new("")) }
  round.sum_up(lookup)
}

// The gaps of one of the shop's messages.
fn gaps_of(key: Str, screens: [Text]) -> List<Text> {
  summary_of(shop_lookup(), screens).lines.filter(line => { line.split_text(": ").get(1) == key })
}

test "a message is seen if it's wrapped, joined or inserted in another" {
  text = each(
    shown("korea").replace(" ", "\n"),
    "{shown("have")} {shown("korea")}",
    shown("ships", shown("korea")),
    shown_until("⟧", "ships", shown("korea")),
  )
  expect gaps_of("korea", [text]) == []
}

test "a message that's only clipped or mismatched is never whole, until a screen shows it" {
  text = each(
    shown_until("Ṡǒ", "korea"),
    shown("korea", growth: 0),
    shown("ships", shown_until("Ṡǒ", "korea") + "…"),
  )
  expect gaps_of("korea", [text]) == ["never whole: korea"]
  expect gaps_of("korea", [text, shown("korea"), text]) == []
}

test "a message's English, or its wording without its id, leaves it unseen" {
  text = each("", "South Korea", shown("korea").trim_prefix("⟦"), shown("korea").first_bytes(5))
  expect gaps_of("korea", [text]) == ["unseen: korea"]
}

test "messages with one key have their own gaps" {
  expect summary_of(Lookup.new(`{"a.b": "Go", "a": {"b": "Go"}}`, 0), ["⟦8a6y·Ǧǒ⟧"]).lines
    == ["unseen: a.b", "faults: 0, messages seen: 1/2"]
}
