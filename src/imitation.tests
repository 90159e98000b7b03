import messages
import server/scenarios
import ./testing/commands { expect_made }
import ./testing/rendering { render }
import ./testing/samples

fn imitated(source: Str, growth: Growth = 40) -> Text { translate("id0", source, growth).text }

// Lists a message's syntax in order, as the parser reads it.
fn syntax_of(parts: [Part]) -> List<Text> {
  parts.flat_map(part => match part {
    :wording(_) => List<Text>()
    :choice(choice) => {
      branches = choice.branches.flat_map(branch => [branch.selector] + syntax_of(branch.parts))
      [choice.head] + branches + [choice.tail]
    }
    else => [message.write([part])]
  })
}

test "words get accents and longer vowels" {
  expect imitated("Add to cart") == "⟦id0·ȦȦȦḋḋ ṫǒǒǒ ċȧȧṙṫ⟧"
  expect imitated("Add to cart", 0) == "⟦id0·Ȧḋḋ ṫǒ ċȧṙṫ⟧"
  expect imitated("Save", 100) == "⟦id0·Ṡȧȧȧṽẽẽẽ⟧"
}

test "a branch with no vowels repeats its letters, and one with no letters is padded" {
  expect imitated(`item{n, plural, one {} other {s}}`)
    == `⟦id0·ǐǐṫẽẽṁ{n, plural, one {} other {ṡṡ}}⟧`
  expect imitated(`{a} / {b}`) == `⟦id0·{a} / {b}~~⟧`
  expect imitated("장바구니") == "⟦id0·장바구니~~⟧"
  expect imitated("") == "⟦id0·⟧"
}

test "placeholders, selectors, tags and quotes are left alone" {
  expect imitated(`<a href="go">Hi</a> {name} '{x}' {g, select, male {he} other {it}}`)
    == `⟦id0·<a href="go">Ḣǐǐǐǐǐ</a> {name} '{x}' {g, select, male {ḣẽẽ} other {ǐǐṫ}}⟧`
}

test "an empty pair of tags is left alone, and adds no growth" {
  expect imitated(`<price></price> each <a href="go"></a>`)
    == `⟦id0·<price></price> ẽẽẽȧȧċḣ <a href="go"></a>⟧`
}

test "an address is copied, and the wording around it takes all the growth" {
  expect imitated("Write to care@hanmall.kr", 0) == "⟦id0·Ẇṙǐṫẽ ṫǒ care@hanmall.kr⟧"
  expect imitated("Write to care@hanmall.kr") == "⟦id0·Ẇṙǐǐǐǐǐṫẽẽẽẽ ṫǒǒǒǒ care@hanmall.kr⟧"
  expect imitated("My www.a.kr") == "⟦id0·ṀṀṀṀẏẏẏ www.a.kr⟧"
}

test "a branch whose only letters are in addresses is padded" {
  expect imitated("www.hanmall.kr") == "⟦id0·www.hanmall.kr ~~~~~⟧"
  expect imitated("www.hanmall.kr", 1) == "⟦id0·www.hanmall.kr ⟧"
  expect imitated("www.hanmall.kr", 0) == "⟦id0·www.hanmall.kr⟧"
  expect imitated(`Ask {g, select, a {문의: a@b.kr} other {us}}`)
    == `⟦id0·ȦȦȦṡǩ {g, select, a {문의: a@b.kr ~~~} other {ǔǔṡ}}⟧`
}

test "padding starts with a space where the branch has an address" with scenarios {
  expect_made("", [
    ("site", `https://hanmall.kr/help`, `⟦mq9·https://hanmall.kr/help ~~~~~~~~~⟧`),
    ("order", `https://hanmall.kr/orders/{id}`, `⟦dvh·https://hanmall.kr/orders/{id} ~~~~~~~~~~⟧`),
    ("care", `고객센터 <b>care@hanmall.kr</b>`, `⟦hc2·고객센터 <b>care@hanmall.kr</b> ~~~~~~~⟧`),
    (
      "more",
      `See {l, select, ko {www.hanmall.kr/ko} other {2027}} for more`,
      `⟦pn6·Ṡẽẽẽẽẽ {l, select, ko {www.hanmall.kr/ko ~~~~~~} other {2027~~}} ḟǒǒṙ ṁǒǒṙẽẽ⟧`,
    ),
    ("visit", `Visit www.hanmall.kr`, `⟦r8k·Ṽǐǐǐǐǐṡǐǐǐǐǐṫ www.hanmall.kr⟧`),
  ])
}

test "padding gets no space where the address is across the edge of a branch" with scenarios {
  expect_made("", [
    (
      "ask",
      `문의: {l, select, ko {See www.hanmall.kr} other {care@hanmall.kr}}`,
      `⟦akq·문의: {l, select, ko {Ṡẽẽẽẽẽẽẽẽẽẽ www.hanmall.kr} other {care@hanmall.kr ~~~~~}}~~⟧`,
    ),
    (
      "year",
      `Open www.hanmall.kr/{y, select, other {2027}}`,
      `⟦hqr·ǑǑǑǑǑṗẽẽẽẽẽṅ www.hanmall.kr/{y, select, other {2027~~}}⟧`,
    ),
  ])
}

// Runs together the characters that are in addresses, in every branch.
fn addresses_in(parts: [Part]) -> Text {
  var found = ""
  for index, mask in addresses.find(parts) {
    if parts[index] is :wording(text) {
      for at, c in text.char_list() {
        if mask[at] { found.push_char(c) }
      }
    } else if parts[index] is :choice(choice) {
      for branch in choice.branches { found.add(addresses_in(branch.parts)) }
    }
  }

  found
}

test "the finished text has the addresses of the English, and they're no longer" (
  sample: samples.Sample,
  growth: Growth,
) {
  inside = imitated(sample.source(), growth).trim_prefix("⟦id0·").trim_suffix("⟧")
  expect addresses_in(message.parse(inside)) == addresses_in(message.parse(sample.source()))
}

test "an address reads as it does in the English, at any growth and in any branch" (
  before: samples.Sample,
  after: samples.Sample,
  growth: Growth,
) {
  address = each("Care.team+kr@hanmall.co.kr", `https://hanmall.kr/%s/{id}?a=1&amp;lang=en`)
  form = each("X", `{g, select, her {{n, plural, other {X}}} other {}}`)
  source = form.replace("X", "{before.source()} {address} {after.source()}")
  expect imitated(source, growth).contains(" {address} ")
}

test "whichever branches are chosen, the text has grown and has one pair of marks" (
  sample: samples.Sample,
  picks: List<u8>,
  growth: Growth,
) {
  english = render(sample.source(), picks, "")
  shown = render(imitated(sample.source(), growth), picks, "")
  inside = shown.strip_prefix("⟦id0·")?.strip_suffix("⟧") else panic("a mark is missing")
  expect not inside.contains("⟦") and not inside.contains("⟧")
  expect inside.char_count() * 100 >= english.char_count() * (100 + growth)
}

test "the imitation of a well-formed message has the syntax of its source" (
  sample: samples.Sample,
  growth: Growth,
) {
  expect syntax_of(message.parse(imitated(sample.source(), growth)))
    == syntax_of(message.parse(sample.source()))
}

test "the imitation of any odd text that's accepted has the syntax of its source" (
  scraps: List<samples.Scrap>,
) {
  source = scraps.map(scrap => scrap.text).join("")
  parts = message.parse(source) catch _ { return }
  expect syntax_of(message.parse(imitated(source))) == syntax_of(parts)
}

// The library's compiled form of a message has its syntax in braces, and its wording outside them.
fn syntax_by_library(source: Str) -> List<Text> {
  code = messages.Wording.parse(source).code
  code.split('{').list()[1..].map(step => "{step.cut('}').0}")
}

test "another ICU parser finds the same syntax in the imitation" {
  source = each(
    `<b>{name}</b>, it''s {d, date, short} and '{'quoted'}'`,
    `{n, plural, offset:1 =0 {No one} one {You and <i>#</i> more} other {'#'# others}}`,
    `{g, select, her {{n, selectordinal, one {#st} other {#th}}} other {Ann's}}`,
  )
  expect syntax_by_library(imitated(source)) == syntax_by_library(source)
}

// All of ICU's types of argument that have branches. X, Y and Z stand for the branches.
table Branching | form: Str {
  plural        | `{n, plural, =0 {X} one {Y} other {Z}}`
  ordinal       | `{n, selectordinal, one {X} two {Y} other {Z}}`
  select        | `{g, select, her {X} his {Y} other {Z}}`
  choice        | `{n, choice, 0#X|1#Y|1<Z}`
  capitalized   | `{n,Choice,0#X|1#Y|1<Z}`
}

test "a message is refused, or else each of its branches is imitated" {
  form = each(Branching.all).form
  signs = ["", "<", ">", "<b", "</b", "<0", `<b c="`, `">`, "%(", ")s", "&", ";"]
  for first in signs {
    for last in signs {
      source = form.replace("X", "k{first}").replace("Y", "k {last} k").replace("Z", "k")
      text = imitated(source, 0) catch _ { continue }
      expect (source, text.count("ǩ")) == (source, 4)
    }
  }
}
