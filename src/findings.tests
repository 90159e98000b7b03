import ./shop { shop_lookup, shown, shown_until }

// Describes each finding as "KIND: REASON".
fn found(text: Str) -> List<Text> {
  diagnose(text, shop_lookup()).map(finding => "{finding.kind.name}: {finding.reason}")
}

test "whole messages get no findings" {
  expect found("") == []
  expect found("{shown("add")}\n{shown("hello", "Add to cart")}\t{shown("count", "1,200")}") == []
}

test "a message is reported as clipped wherever it's cut after its id" {
  key = each("add", "hello", "welcome", "ships", "count", "loading")
  whole = shown(key, "Ann Lee").char_list()
  for length in 5..whole.size {
    text = whole[..length].map(c => "{c}").join("")
    for ellipsis in ["", "…", "..."] {
      expect found("{text}{ellipsis}\n{shown("add")}") == ["clipped: {key} has no closing mark"]
    }
  }
}

test "a message that isn't the catalog's is a mismatch" {
  expect found("⟦zzz·Ṅẽẇ⟧") == ["mismatched: no message in the catalog has this id"]
  expect found(shown("add", growth: 0)) == [
    "mismatched: add has other wording, so it's cut in the middle, or the catalog or --growth differs",
  ]
}

test "a message that's cut at its start is known by its words" {
  whole = shown("welcome", "Ann Lee")
  expect found(whole.cut_text(each("⟦", "·", "An", "ẇẽ")).1 else "")
    == ["clipped: welcome has no opening mark"]
  expect found("Lee⟧") == ["clipped: an unknown message has no opening mark"]
  expect found("…ṫǒǒ Jeju ṫǒǒǒḋ…") == ["clipped: ships has neither mark"]
  expect found("ċȧȧ⟧") == ["clipped: add or count has no opening mark"]
  expect found("ǒ⟧") == ["clipped: add or hello or welcome (or 8 others) has no opening mark"]
}

test "messages that are cut at opposite ends aren't taken for one" {
  expect found("{shown_until("Jo", "hello", "John")}\n…ḃȧȧċǩ!⟧")
    == ["clipped: hello has no closing mark", "clipped: welcome has no opening mark"]
}
