import ./testing/diagnosis { diagnosed }
import ./testing/shop { shown, shown_until }

test "whole messages get no findings" {
  expect diagnosed("").reasons() == []
  text = "{shown("add")}\n{shown("hello", "Add to cart")}\t{shown("count", "1,200")}"
  expect diagnosed(text).reasons() == []
}

test "a message is reported as clipped wherever it's cut after its id" {
  key = each("add", "hello", "welcome", "ships", "count", "loading")
  whole = shown(key, "Ann Lee").char_list()
  for length in 5..whole.size {
    text = whole[..length].map(c => "{c}").join("")
    for ellipsis in ["", "…", "..."] {
      expect diagnosed("{text}{ellipsis}\n{shown("add")}").reasons()
        == ["clipped: {key} has no closing mark"]
    }
  }
}

test "a message that isn't the catalog's is a mismatch" {
  expect diagnosed("⟦zzz·Ṅẽẇ⟧").reasons() == ["mismatched: no message in the catalog has this id"]
  expect diagnosed(shown("add", growth: 0)).reasons() == [
    "mismatched: add has other wording, so it's cut in the middle, or the catalog or --growth differs",
  ]
}

test "a message that's cut at its start is known by its words" {
  whole = shown("welcome", "Ann Lee")
  expect diagnosed(whole.cut_text(each("⟦", "·", "An", "ẇẽ")).1 else "").reasons()
    == ["clipped: welcome has no opening mark"]
  expect diagnosed("Lee⟧").reasons() == ["clipped: an unknown message has no opening mark"]
  expect diagnosed("…ṫǒǒ Jeju ṫǒǒǒḋ…").reasons() == ["clipped: ships has neither mark"]
  expect diagnosed("ċȧȧ⟧").reasons() == ["clipped: add or count or added has no opening mark"]
  expect diagnosed("ǒ⟧").reasons()
    == ["clipped: add or hello or welcome (or 9 others) has no opening mark"]
}

test "messages that are cut at opposite ends aren't taken for one" {
  expect diagnosed("{shown_until("Jo", "hello", "John")}\n…ḃȧȧċǩ!⟧").reasons()
    == ["clipped: hello has no closing mark", "clipped: welcome has no opening mark"]
}

test "an inserted value isn't untranslated, even in a clipped message" {
  value = each("Add to cart", "김민준", "Wait... more")
  expect diagnosed(shown("ships", value)).reasons() == []
  expect diagnosed(shown_until(value, "ships", value)).reasons()
    == ["clipped: ships has no closing mark"]
  expect diagnosed(shown("welcome", value).cut_text("·").1 else "").reasons()
    == ["clipped: welcome has no opening mark"]
}

const with_empty_pairs = """
  \{
    "each": "<price></price> each",
    "by.brand": "Made by <a href=\\"/b\\"></a>",
    "count": "<0></0> left",
    "two": "First<br></br> line"
  \}
  """

test "an empty pair of tags may show any text, or none" {
  lookup = Lookup.new(with_empty_pairs, 40)
  text = each(
    "⟦aaj·₩3,000 ẽẽȧȧċḣ⟧",
    "⟦aaj· ẽẽȧȧċḣ⟧",
    "⟦frr·Ṁȧȧȧḋẽẽẽ ḃẏ Dr. Martens⟧",
    "⟦kdx·Only two ḻẽẽẽḟṫ⟧",
  )
  expect diagnosed(text, lookup).kinds() == []
}

test "an empty pair of br tags shows no text" {
  lookup = Lookup.new(with_empty_pairs, 40)
  expect diagnosed("⟦zwz·Ḟǐǐǐṙṡṫ\nḻǐǐṅẽẽ⟧", lookup).kinds() == []
  expect diagnosed("⟦zwz·Ḟǐǐǐṙṡṫ Contact us ḻǐǐṅẽẽ⟧", lookup).kinds() == [:mismatched]
}

table Debris  | text: Str {
  known_start | "⟦3j4·"
  opening     | "⟦"
  closing     | "⟧"
  own_word    | "Ṡȧȧṽẽẽ"
  other_word  | "ẇǒṙḋ"
  name        | "Ann"
  space       | " "
  line_break  | "\n"
  ellipsis    | "…"
  dot         | "."
}

test "however garbled a screen is, each missing mark is reported as clipping" (
  debris: List<Debris>,
) {
  screen = debris.map(piece => piece.text).join("")
  english = each(`{"save": "Save"}`, `{"save": "{a}"}`, `{"save": "{a} Save {b}"}`)
  expect diagnosed(screen, Lookup.new(english, 40)).kinds().count(kind => kind == :clipped)
    >= (screen.count("⟦") - screen.count("⟧")).abs()
}
