import ./testing/shop { shop_lookup, shown, shown_until }

// Describes each finding as "KIND: REASON".
fn found(text: Str, values: Str = "") -> List<Text> {
  diagnose(text, shop_lookup(), KnownValues.new(values))
    .map(finding => "{finding.kind.name}: {finding.reason}")
}

test "whole messages get no findings" {
  expect found("") == []
  expect found("{shown("add")}\n{shown("hello", "Add to cart")}\t{shown("count", "1,200")}") == []
}

test "a message is reported as clipped wherever it's cut after its id" {
  key = each("add", "hello", "welcome", "ships", "count", "loading")
  whole = shown(key, "Ann Lee").char_list()
  for length in 5..whole.size {
    text = whole[..length].map(c => "{c}").join("")
    for ellipsis in ["", "…", "..."] {
      expect found("{text}{ellipsis}\n{shown("add")}") == ["clipped: {key} has no closing mark"]
    }
  }
}

test "a message that isn't the catalog's is a mismatch" {
  expect found("⟦zzz·Ṅẽẇ⟧") == ["mismatched: no message in the catalog has this id"]
  expect found(shown("add", growth: 0)) == [
    "mismatched: add has other wording, so it's cut in the middle, or the catalog or --growth differs",
  ]
}

test "a message that's cut at its start is known by its words" {
  whole = shown("welcome", "Ann Lee")
  expect found(whole.cut_text(each("⟦", "·", "An", "ẇẽ")).1 else "")
    == ["clipped: welcome has no opening mark"]
  expect found("Lee⟧") == ["clipped: an unknown message has no opening mark"]
  expect found("…ṫǒǒ Jeju ṫǒǒǒḋ…") == ["clipped: ships has neither mark"]
  expect found("ċȧȧ⟧") == ["clipped: add or count or added has no opening mark"]
  expect found("ǒ⟧") == ["clipped: add or hello or welcome (or 9 others) has no opening mark"]
}

test "messages that are cut at opposite ends aren't taken for one" {
  expect found("{shown_until("Jo", "hello", "John")}\n…ḃȧȧċǩ!⟧")
    == ["clipped: hello has no closing mark", "clipped: welcome has no opening mark"]
}

const hard_coded = "untranslated: it matches no message, so it may be hard-coded"

const in_doubt = "doubtful: it may belong to the clipped message beside it; if not, "
  + "it matches no message, so it may be hard-coded"

test "English from the catalog is traced to its message" {
  expect found("ADD TO CART") == ["untranslated: it looks like the English of add"]
  expect found(each("Your cart is empty", "12 items"))
    == ["untranslated: it looks like the English of count"]
  expect found("Ships to 3 items today") == ["untranslated: it looks like the English of ships"]
}

test "other wording outside the marks may be hard-coded" {
  expect found(each("Contact us", "Add to", "Qty:3", "홈", "{shown("have")} 3 gifts"))
    == [hard_coded]
}

test "prices, codes, signs and addresses aren't wording" {
  expect found(each("₩12,000", "12,000원", "2027-01-09", "A1234", "2 x 5kg", "| » ★")) == []
  expect found(each("https://shop.example/cart", "www.shop.example", "help@shop.example")) == []
}

test "an inserted value isn't untranslated, even in a clipped message" {
  value = each("Add to cart", "김민준", "Wait... more")
  expect found(shown("ships", value)) == []
  expect found(shown_until(value, "ships", value)) == ["clipped: ships has no closing mark"]
  expect found(shown("welcome", value).cut_text("·").1 else "")
    == ["clipped: welcome has no opening mark"]
}

test "nor is a clipped value that wraps over several lines" {
  (value, doubts) =
    each(("Samsung Galaxy S24\nUltra Titanium Black", 0), ("Samsung\nGalaxy\nS24 Ultra\tBlack", 4))
  text = shown_until("and", "added", "{value}\nwith free cover and charger") + each("…", "...")
  expected = ["clipped: added has no closing mark"] + List.filled(doubts, "{in_doubt}")
  expect found(text) == expected
  expect found("{text}\nSign in\nPlease wait...") == expected + [in_doubt, in_doubt]
}

test "a clipped message doesn't hide the wording after it" {
  clipped = "clipped: welcome has no closing mark"
  expect found("{shown_until("An", "welcome", "Ann")}\nSign in, please") == [clipped, in_doubt]
  expect found("{shown_until("ḃȧ", "welcome", "Ann")}\nSign in, please") == [clipped, hard_coded]
  expect found("{shown_until("An", "welcome", "Ann")}…\nPlease wait...") == [clipped, in_doubt]
  expect found("{shown_until("ḃȧ", "welcome", "Ann")}… Sign in") == [clipped, hard_coded]
}

test "messages that run together are joined fragments" {
  between = each("", " ", " 3 ", ", ", " ₩1,000.50 ")
  expect found(shown("have") + between + shown("left")) == ["joined: have + left run together"]
  expect found("{shown("have")} {shown("count", "3")} {shown("left")}")
    == ["joined: have + count + left run together"]
}

test "text between fragments is mentioned, and isn't called untranslated" {
  expect found("{shown("have")} Ann Lee {shown("left")}")
    == [`joined: have + left run together; "Ann Lee" is a value or is untranslated`]
}

test "a message inside another is joined to it" {
  expect found(shown("ships", shown("korea"))) == ["joined: ships has korea inserted in it"]
}

test "separate labels aren't joined" {
  expect found(shown("add") + each("\n", "\t", "    ", " | ", " › ", " 3\n") + shown("have")) == []
}

test "a full stop separates messages, unless the next starts in lower case" {
  first = each(shown("thanks"), shown("welcome", "Ann"), shown("loading"), shown("add") + ".")
  expect found("{first} {each(shown("have"), shown("welcome", "ann"))}") == []
  expect found("{first} {shown("left")}")[0].starts_with("joined")
}

test "wording between separate sentences is still untranslated" {
  expect found("{shown("thanks")} Come again {shown("add")}") == [hard_coded]
}

test "a fragment may be clipped too" {
  expect found("{shown("have")} 3 {shown_until("ċǒ", "left")}…")
    == ["joined: have + left run together", "clipped: left has no closing mark"]
}

test "listed values aren't wording, wherever they stand" {
  values = "[특가] Wool Coat\r\n\nAnn Lee\nKRW\n"
  expect found(each("[특가] WOOL COAT", "Ann Lee: KRW 12,000", "{shown("add")} Ann Lee"), values)
    == []
  expect found(each("Wool Coat", "Ann Leeds", "Bye, Ann Lee"), values) == [hard_coded]
  expect found("{shown("have")} Ann Lee {shown("left")}", values)
    == ["joined: have + left run together"]
}

test "a wrapped value isn't untranslated when its message has lost a mark" {
  value = "Samsung Galaxy\nUltra Titanium\nBlack"
  text = each(
    shown_until("Black", "hello", value),
    shown("ships", value).cut_text("·").1 else "",
    shown("welcome", value).cut_text("·").1 else "",
    shown("ships", "Great...\nreally good\nthanks"),
  )
  expect found(text).filter(finding => finding.starts_with("untranslated")) == []
}

test "the doubt ends at the next message" {
  expect found("{shown_until("Jo", "hello", "John")}\nSign in\n{shown("count", "3")} 2\nSign in")
    == ["clipped: hello has no closing mark", in_doubt, hard_coded]
}

test "beside a remnant, there's doubt only on a side where its message could have a value" {
  expect found("Sign in\n{shown("add")}\nSign in\nLee, ẇẽẽẽḻċǒǒṁẽẽẽ ḃȧȧċǩ!⟧\nSign in")
    == [hard_coded, in_doubt, "clipped: welcome has no opening mark", hard_coded]
  expect found("Sign in\nǐǐṗṡ ṫǒǒ Jeju\nSign in")
    == [in_doubt, "clipped: ships has neither mark", in_doubt]
  expect found("Sign in\nǨǒǒṙẽẽȧȧ\nSign in")
    == [hard_coded, "clipped: korea has neither mark", hard_coded]
}

test "a date or a size between fragments doesn't separate them" {
  expect found("{shown("have")} {each("1/9/2027", "4/5", "S/M")} {shown("left")}")
    == ["joined: have + left run together"]
}

test "a slash or a dot still separates where it isn't inside a value" {
  between = each("/", " / ", "·", "/3/", "3/", " 3 / 4 ", " 3 ·4 ", " 3|4 ")
  expect found(shown("add") + between + shown("have")) == []
}

test "a label such as Q&A is found in English too" {
  lookup = Lookup.new(`{"qa": "Q&A"}`, 40)
  expect diagnose("Q&A", lookup, KnownValues.new("")).map(finding => finding.reason)
    == ["it looks like the English of qa"]
}

test "data isn't called untranslated just because a message could show it" {
  lookup = Lookup.new(`{"a": "{n} of {all}", "b": "{w} x {h}", "c": "{price}원", "d": "M"}`, 40)
  text = each("X7OF9K", "2 x 5kg", "2 x 5", "1,000원~2,000원", "M", "S/M/L")
  expect diagnose(text, lookup, KnownValues.new("")).is_empty()
}

test "labels on either side of a page break aren't joined" {
  expect found("{shown("add")}\u{c}{shown("have")}") == []
}

const with_empty_pairs = """
  \{
    "each": "<price></price> each",
    "by.brand": "Made by <a href=\\"/b\\"></a>",
    "count": "<0></0> left",
    "two": "First<br></br> line"
  \}
  """

fn found_with_empty_pairs(text: Str) -> List<Kind> {
  diagnose(text, Lookup.new(with_empty_pairs, 40), KnownValues.new("")).map(finding => finding.kind)
}

test "an empty pair of tags may show any text, or none" {
  text = each(
    "⟦aaj·₩3,000 ẽẽȧȧċḣ⟧",
    "⟦aaj· ẽẽȧȧċḣ⟧",
    "⟦frr·Ṁȧȧȧḋẽẽẽ ḃẏ Dr. Martens⟧",
    "⟦kdx·Only two ḻẽẽẽḟṫ⟧",
  )
  expect found_with_empty_pairs(text) == []
}

test "a line break still shows none" {
  expect found_with_empty_pairs("⟦zwz·Ḟǐǐǐṙṡṫ\nḻǐǐṅẽẽ⟧") == []
  expect found_with_empty_pairs("⟦zwz·Ḟǐǐǐṙṡṫ Contact us ḻǐǐṅẽẽ⟧") == [:mismatched]
}

const with_addresses = """
  \{
    "care": "Email:care@hanmall.kr,or call",
    "you": "You are \{user\}@hanmall.kr",
    "track": "www.hanmall.kr/\{id\}/track is open",
    "home": "\{name\} www.hanmall.kr",
    "thanks": "Thank you."
  \}
  """

fn found_with_addresses(text: Str) -> List<Kind> {
  diagnose(text, Lookup.new(with_addresses, 0), KnownValues.new("")).map(finding => finding.kind)
}

test "an address isn't a value, though it may have one in it" {
  (text, part) = each(
    ("⟦hc2·Ẽṁȧǐḻ:care@hanmall.kr,ǒṙ ċȧḻḻ⟧", "care"),
    ("⟦k9b·Ẏǒǔ ȧṙẽ ann.lee@hanmall.kr⟧", "hanmall"),
    ("⟦kze·www.hanmall.kr/A17/track ǐṡ ǒṗẽṅ⟧", "track"),
  )
  expect found_with_addresses(text) == []
  other = each("", "other", "{part}s", "ċȧṙẽ")
  expect found_with_addresses(text.replace(part, other)) == [:mismatched]
}

test "a line of an address isn't untranslated when its message has lost a mark" {
  expect found_with_addresses("⟦kze·www.\nhanmall.kr/\nA17/\ntrack") == [:clipped, :doubtful]
  expect found_with_addresses("hanmall.kr/\nA17/track ǐṡ ǒṗẽṅ⟧") == [:doubtful, :clipped]
}

test "the English of a message with an address is still traced to it" {
  lookup = Lookup.new(with_addresses, 0)
  found = diagnose("You are ann@hanmall.kr\ncare@hanmall.kr", lookup, KnownValues.new(""))
  expect found.map(finding => finding.reason) == ["it looks like the English of you"]
}

test "a message that starts with an address in lower case goes on from a full stop" {
  thanks = `⟦9br·Ṫḣȧṅǩ ẏǒǔ.⟧`
  expect found_with_addresses("{thanks} ⟦kze·www.hanmall.kr/A17/track ǐṡ ǒṗẽṅ⟧") == [:joined]
  expect found_with_addresses("{thanks} ⟦kze·WWW.HANMALL.KR/A17/TRACK ǏṠ ǑṖẼṄ⟧") == []

  // The w is a value's here, though the message's own wording could start with one.
  expect found_with_addresses("{thanks} ⟦zka·wendy www.hanmall.kr⟧") == []
}
