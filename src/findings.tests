import ./testing/diagnosis { diagnosed, english_of, untranslated }
import ./testing/shop { shown, shown_until }

test "whole messages get no findings" {
  expect diagnosed("").reasons() == []
  text = "{shown("add")}\n{shown("hello", "Add to cart")}\t{shown("count", "1,200")}"
  expect diagnosed(text).reasons() == []
}

test "a message is reported as clipped wherever it's cut after its id" {
  key = each("add", "hello", "welcome", "ships", "count", "loading")
  whole = shown(key, "Ann Lee").char_list()
  for length in 5..whole.size {
    text = whole[..length].map(c => "{c}").join("")
    for ellipsis in ["", "…", "..."] {
      expect diagnosed("{text}{ellipsis}\n{shown("add")}").reasons()
        == ["clipped: {key} has no closing mark"]
    }
  }
}

test "a message that isn't the catalog's is a mismatch" {
  expect diagnosed("⟦zzz·Ṅẽẇ⟧").reasons() == ["mismatched: no message in the catalog has this id"]
  expect diagnosed(shown("add", growth: 0)).reasons() == [
    "mismatched: add has other wording, so it's cut in the middle, or the catalog or --growth differs",
  ]
}

test "a message that's cut at its start is known by its words" {
  whole = shown("welcome", "Ann Lee")
  expect diagnosed(whole.cut_text(each("⟦", "·", "An", "ẇẽ")).1 else "").reasons()
    == ["clipped: welcome has no opening mark"]
  expect diagnosed("Lee⟧").reasons() == ["clipped: an unknown message has no opening mark"]
  expect diagnosed("…ṫǒǒ Jeju ṫǒǒǒḋ…").reasons() == ["clipped: ships has neither mark"]
  expect diagnosed("ċȧȧ⟧").reasons() == ["clipped: add or count or added has no opening mark"]
  expect diagnosed("ǒ⟧").reasons()
    == ["clipped: add or hello or welcome (or 9 others) has no opening mark"]
}

test "messages that are cut at opposite ends aren't taken for one" {
  expect diagnosed("{shown_until("Jo", "hello", "John")}\n…ḃȧȧċǩ!⟧").reasons()
    == ["clipped: hello has no closing mark", "clipped: welcome has no opening mark"]
}

test "English from the catalog is traced to its message" {
  expect diagnosed("ADD TO CART").reasons() == [english_of("add")]
  expect diagnosed(each("Your cart is empty", "12 items")).reasons() == [english_of("count")]
  expect diagnosed("Ships to 3 items today").reasons() == [english_of("ships")]
}

test "other wording outside the marks may be hard-coded" {
  expect diagnosed(each("Contact us", "Add to", "Qty:3", "홈", "{shown("have")} 3 gifts")).reasons()
    == [untranslated]
}

test "prices, codes, signs and addresses aren't wording" {
  expect diagnosed(each("₩12,000", "12,000원", "2027-01-09", "A1234", "2 x 5kg", "| » ★")).reasons()
    == []
  address = each("https://shop.example/cart", "www.shop.example", "help@shop.example")
  expect diagnosed(address).reasons() == []
}

test "an inserted value isn't untranslated, even in a clipped message" {
  value = each("Add to cart", "김민준", "Wait... more")
  expect diagnosed(shown("ships", value)).reasons() == []
  expect diagnosed(shown_until(value, "ships", value)).reasons()
    == ["clipped: ships has no closing mark"]
  expect diagnosed(shown("welcome", value).cut_text("·").1 else "").reasons()
    == ["clipped: welcome has no opening mark"]
}

test "messages that run together are joined fragments" {
  between = each("", " ", " 3 ", ", ", " ₩1,000.50 ")
  expect diagnosed(shown("have") + between + shown("left")).reasons()
    == ["joined: have + left run together"]
  expect diagnosed("{shown("have")} {shown("count", "3")} {shown("left")}").reasons()
    == ["joined: have + count + left run together"]
}

test "text between fragments is mentioned, and isn't called untranslated" {
  expect diagnosed("{shown("have")} Ann Lee {shown("left")}").reasons()
    == [`joined: have + left run together; "Ann Lee" is a value or is untranslated`]
}

test "a message inside another is joined to it" {
  expect diagnosed(shown("ships", shown("korea"))).reasons()
    == ["joined: ships has korea inserted in it"]
}

test "separate labels aren't joined" {
  text = shown("add") + each("\n", "\t", "    ", " | ", " › ", " 3\n") + shown("have")
  expect diagnosed(text).reasons() == []
}

test "a full stop separates messages, unless the next starts in lower case" {
  first = each(shown("thanks"), shown("welcome", "Ann"), shown("loading"), shown("add") + ".")
  expect diagnosed("{first} {each(shown("have"), shown("welcome", "ann"))}").reasons() == []
  expect diagnosed("{first} {shown("left")}").reasons()[0].starts_with("joined")
}

test "wording between separate sentences is still untranslated" {
  expect diagnosed("{shown("thanks")} Come again {shown("add")}").reasons() == [untranslated]
}

test "a fragment may be clipped too" {
  expect diagnosed("{shown("have")} 3 {shown_until("ċǒ", "left")}…").reasons()
    == ["joined: have + left run together", "clipped: left has no closing mark"]
}

test "listed values aren't wording, wherever they stand" {
  values = "[특가] Wool Coat\r\n\nAnn Lee\nKRW\n"
  text = each("[특가] WOOL COAT", "Ann Lee: KRW 12,000", "{shown("add")} Ann Lee")
  expect diagnosed(text, names: values).reasons() == []
  expect diagnosed(each("Wool Coat", "Ann Leeds", "Bye, Ann Lee"), names: values).reasons()
    == [untranslated]
  expect diagnosed("{shown("have")} Ann Lee {shown("left")}", names: values).reasons()
    == ["joined: have + left run together"]
}

test "a date or a size between fragments doesn't separate them" {
  expect diagnosed("{shown("have")} {each("1/9/2027", "4/5", "S/M")} {shown("left")}").reasons()
    == ["joined: have + left run together"]
}

test "a slash or a dot still separates where it isn't inside a value" {
  between = each("/", " / ", "·", "/3/", "3/", " 3 / 4 ", " 3 ·4 ", " 3|4 ")
  expect diagnosed(shown("add") + between + shown("have")).reasons() == []
}

test "a label such as Q&A is found in English too" {
  lookup = Lookup.new(`{"qa": "Q&A"}`, 40)
  expect diagnosed("Q&A", lookup).reasons() == [english_of("qa")]
}

test "data isn't called untranslated just because a message could show it" {
  lookup = Lookup.new(`{"a": "{n} of {all}", "b": "{w} x {h}", "c": "{price}원", "d": "M"}`, 40)
  text = each("X7OF9K", "2 x 5kg", "2 x 5", "1,000원~2,000원", "M", "S/M/L")
  expect diagnosed(text, lookup).kinds() == []
}

test "labels on either side of a page break aren't joined" {
  expect diagnosed("{shown("add")}\u{c}{shown("have")}").reasons() == []
}

const with_empty_pairs = """
  \{
    "each": "<price></price> each",
    "by.brand": "Made by <a href=\\"/b\\"></a>",
    "count": "<0></0> left",
    "two": "First<br></br> line"
  \}
  """

test "an empty pair of tags may show any text, or none" {
  lookup = Lookup.new(with_empty_pairs, 40)
  text = each(
    "⟦aaj·₩3,000 ẽẽȧȧċḣ⟧",
    "⟦aaj· ẽẽȧȧċḣ⟧",
    "⟦frr·Ṁȧȧȧḋẽẽẽ ḃẏ Dr. Martens⟧",
    "⟦kdx·Only two ḻẽẽẽḟṫ⟧",
  )
  expect diagnosed(text, lookup).kinds() == []
}

test "a line break still shows none" {
  lookup = Lookup.new(with_empty_pairs, 40)
  expect diagnosed("⟦zwz·Ḟǐǐǐṙṡṫ\nḻǐǐṅẽẽ⟧", lookup).kinds() == []
  expect diagnosed("⟦zwz·Ḟǐǐǐṙṡṫ Contact us ḻǐǐṅẽẽ⟧", lookup).kinds() == [:mismatched]
}

const with_addresses = """
  \{
    "care": "Email:care@hanmall.kr,or call",
    "you": "You are \{user\}@hanmall.kr",
    "track": "www.hanmall.kr/\{id\}/track is open",
    "home": "\{name\} www.hanmall.kr",
    "thanks": "Thank you."
  \}
  """

test "an address isn't a value, though it may have one in it" {
  lookup = Lookup.new(with_addresses, 0)
  (text, part) = each(
    ("⟦hc2·Ẽṁȧǐḻ:care@hanmall.kr,ǒṙ ċȧḻḻ⟧", "care"),
    ("⟦k9b·Ẏǒǔ ȧṙẽ ann.lee@hanmall.kr⟧", "hanmall"),
    ("⟦kze·www.hanmall.kr/A17/track ǐṡ ǒṗẽṅ⟧", "track"),
  )
  expect diagnosed(text, lookup).kinds() == []
  other = each("", "other", "{part}s", "ċȧṙẽ")
  expect diagnosed(text.replace(part, other), lookup).kinds() == [:mismatched]
}

test "a line of an address isn't untranslated when its message has lost a mark" {
  lookup = Lookup.new(with_addresses, 0)
  expect diagnosed("⟦kze·www.\nhanmall.kr/\nA17/\ntrack", lookup).kinds() == [:clipped, :doubtful]
  expect diagnosed("hanmall.kr/\nA17/track ǐṡ ǒṗẽṅ⟧", lookup).kinds() == [:doubtful, :clipped]
}

test "the English of a message with an address is still traced to it" {
  lookup = Lookup.new(with_addresses, 0)
  expect diagnosed("You are ann@hanmall.kr\ncare@hanmall.kr", lookup).reasons()
    == [english_of("you")]
}

test "a message that starts with an address in lower case goes on from a full stop" {
  lookup = Lookup.new(with_addresses, 0)
  thanks = `⟦9br·Ṫḣȧṅǩ ẏǒǔ.⟧`
  expect diagnosed("{thanks} ⟦kze·www.hanmall.kr/A17/track ǐṡ ǒṗẽṅ⟧", lookup).kinds() == [:joined]
  expect diagnosed("{thanks} ⟦kze·WWW.HANMALL.KR/A17/TRACK ǏṠ ǑṖẼṄ⟧", lookup).kinds() == []

  // The w is a value's here, though the message's own wording could start with one.
  expect diagnosed("{thanks} ⟦zka·wendy www.hanmall.kr⟧", lookup).kinds() == []
}

table Debris  | text: Str {
  known_start | "⟦3j4·"
  opening     | "⟦"
  closing     | "⟧"
  own_word    | "Ṡȧȧṽẽẽ"
  other_word  | "ẇǒṙḋ"
  name        | "Ann"
  space       | " "
  line_break  | "\n"
  ellipsis    | "…"
  dot         | "."
}

test "however garbled a screen is, each missing mark is reported as clipping" (
  debris: List<Debris>,
) {
  screen = debris.map(piece => piece.text).join("")
  english = each(`{"save": "Save"}`, `{"save": "{a}"}`, `{"save": "{a} Save {b}"}`)
  expect diagnosed(screen, Lookup.new(english, 40)).kinds().count(kind => kind == :clipped)
    >= (screen.count("⟦") - screen.count("⟧")).abs()
}
