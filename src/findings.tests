import ./testing/diagnosis { diagnosed, english_of }
import ./testing/shop { shown, shown_until }

test "whole messages get no findings" {
  expect diagnosed("").reasons() == []
  text = "{shown("add")}\n{shown("hello", "Add to cart")}\t{shown("count", "1,200")}"
  expect diagnosed(text).reasons() == []
}

test "a message is reported as clipped wherever it's cut after its id" {
  key = each("add", "hello", "welcome", "ships", "count", "loading")
  whole = shown(key, "Ann Lee").char_list()
  for length in 5..whole.size {
    text = whole[..length].map(c => "{c}").join("")
    for ellipsis in ["", "…", "..."] {
      expect diagnosed("{text}{ellipsis}\n{shown("add")}").reasons()
        == ["clipped: {key} has no closing mark"]
    }
  }
}

test "a message that isn't the catalog's is a mismatch" {
  expect diagnosed("⟦zzz·Ṅẽẇ⟧").reasons() == ["mismatched: no message in the catalog has this id"]
  expect diagnosed(shown("add", growth: 0)).reasons() == [
    "mismatched: add has other wording, so it's cut in the middle, or the catalog or --growth differs",
  ]
}

test "a message that's cut at its start is known by its words" {
  whole = shown("welcome", "Ann Lee")
  expect diagnosed(whole.cut_text(each("⟦", "·", "An", "ẇẽ")).1 else "").reasons()
    == ["clipped: welcome has no opening mark"]
  expect diagnosed("Lee⟧").reasons() == ["clipped: an unknown message has no opening mark"]
  expect diagnosed("…ṫǒǒ Jeju ṫǒǒǒḋ…").reasons() == ["clipped: ships has neither mark"]
  expect diagnosed("ċȧȧ⟧").reasons() == ["clipped: add or count or added has no opening mark"]
  expect diagnosed("ǒ⟧").reasons()
    == ["clipped: add or hello or welcome (or 9 others) has no opening mark"]
}

test "messages that are cut at opposite ends aren't taken for one" {
  expect diagnosed("{shown_until("Jo", "hello", "John")}\n…ḃȧȧċǩ!⟧").reasons()
    == ["clipped: hello has no closing mark", "clipped: welcome has no opening mark"]
}

test "an inserted value isn't untranslated, even in a clipped message" {
  value = each("Add to cart", "김민준", "Wait... more")
  expect diagnosed(shown("ships", value)).reasons() == []
  expect diagnosed(shown_until(value, "ships", value)).reasons()
    == ["clipped: ships has no closing mark"]
  expect diagnosed(shown("welcome", value).cut_text("·").1 else "").reasons()
    == ["clipped: welcome has no opening mark"]
}

const with_empty_pairs = """
  \{
    "each": "<price></price> each",
    "by.brand": "Made by <a href=\\"/b\\"></a>",
    "count": "<0></0> left",
    "two": "First<br></br> line"
  \}
  """

test "an empty pair of tags may show any text, or none" {
  lookup = Lookup.new(with_empty_pairs, 40)
  text = each(
    "⟦aaj·₩3,000 ẽẽȧȧċḣ⟧",
    "⟦aaj· ẽẽȧȧċḣ⟧",
    "⟦frr·Ṁȧȧȧḋẽẽẽ ḃẏ Dr. Martens⟧",
    "⟦kdx·Only two ḻẽẽẽḟṫ⟧",
  )
  expect diagnosed(text, lookup).kinds() == []
}

test "a line break still shows none" {
  lookup = Lookup.new(with_empty_pairs, 40)
  expect diagnosed("⟦zwz·Ḟǐǐǐṙṡṫ\nḻǐǐṅẽẽ⟧", lookup).kinds() == []
  expect diagnosed("⟦zwz·Ḟǐǐǐṙṡṫ Contact us ḻǐǐṅẽẽ⟧", lookup).kinds() == [:mismatched]
}

const with_addresses = """
  \{
    "care": "Email:care@hanmall.kr,or call",
    "you": "You are \{user\}@hanmall.kr",
    "track": "www.hanmall.kr/\{id\}/track is open",
    "home": "\{name\} www.hanmall.kr",
    "thanks": "Thank you."
  \}
  """

test "an address isn't a value, though it may have one in it" {
  lookup = Lookup.new(with_addresses, 0)
  (text, part) = each(
    ("⟦hc2·Ẽṁȧǐḻ:care@hanmall.kr,ǒṙ ċȧḻḻ⟧", "care"),
    ("⟦k9b·Ẏǒǔ ȧṙẽ ann.lee@hanmall.kr⟧", "hanmall"),
    ("⟦kze·www.hanmall.kr/A17/track ǐṡ ǒṗẽṅ⟧", "track"),
  )
  expect diagnosed(text, lookup).kinds() == []
  other = each("", "other", "{part}s", "ċȧṙẽ")
  expect diagnosed(text.replace(part, other), lookup).kinds() == [:mismatched]
}

test "a line of an address isn't untranslated when its message has lost a mark" {
  lookup = Lookup.new(with_addresses, 0)
  expect diagnosed("⟦kze·www.\nhanmall.kr/\nA17/\ntrack", lookup).kinds() == [:clipped, :doubtful]
  expect diagnosed("hanmall.kr/\nA17/track ǐṡ ǒṗẽṅ⟧", lookup).kinds() == [:doubtful, :clipped]
}

test "the English of a message with an address is still traced to it" {
  lookup = Lookup.new(with_addresses, 0)
  expect diagnosed("You are ann@hanmall.kr\ncare@hanmall.kr", lookup).reasons()
    == [english_of("you")]
}

test "a message that starts with an address in lower case goes on from a full stop" {
  lookup = Lookup.new(with_addresses, 0)
  thanks = `⟦9br·Ṫḣȧṅǩ ẏǒǔ.⟧`
  expect diagnosed("{thanks} ⟦kze·www.hanmall.kr/A17/track ǐṡ ǒṗẽṅ⟧", lookup).kinds() == [:joined]
  expect diagnosed("{thanks} ⟦kze·WWW.HANMALL.KR/A17/TRACK ǏṠ ǑṖẼṄ⟧", lookup).kinds() == []

  // The w is a value's here, though the message's own wording could start with one.
  expect diagnosed("{thanks} ⟦zka·wendy www.hanmall.kr⟧", lookup).kinds() == []
}

table Debris  | text: Str {
  known_start | "⟦3j4·"
  opening     | "⟦"
  closing     | "⟧"
  own_word    | "Ṡȧȧṽẽẽ"
  other_word  | "ẇǒṙḋ"
  name        | "Ann"
  space       | " "
  line_break  | "\n"
  ellipsis    | "…"
  dot         | "."
}

test "however garbled a screen is, each missing mark is reported as clipping" (
  debris: List<Debris>,
) {
  screen = debris.map(piece => piece.text).join("")
  english = each(`{"save": "Save"}`, `{"save": "{a}"}`, `{"save": "{a} Save {b}"}`)
  expect diagnosed(screen, Lookup.new(english, 40)).kinds().count(kind => kind == :clipped)
    >= (screen.count("⟦") - screen.count("⟧")).abs()
}
