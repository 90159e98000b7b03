import server/scenarios
import ./testing/commands { expect_made }

// Writes a message with brackets around the wording that's in an address.
fn bracketed(source: Str) -> Text {
  parts = message.parse(source)
  var text = ""
  for index, mask in find(parts) {
    if parts[index] is :wording(wording) {
      for at, c in wording.char_list() {
        text.add(if mask[at] { "[{c}]" } else { "{c}" })
      }
    } else {
      text.add(message.write([parts[index]]))
    }
  }

  text.replace("][", "")
}

fn expect_found(expected: Str) {
  expect bracketed(expected.replace("[", "").replace("]", "")) == expected
}

test "a web address starts at its prefix, in any case" {
  prefix = each("http://", "https://", "www.", "HTTP://", "hTTpS://", "WWW.")
  before = each("", "See ", "(", "Link:", "a.", "a_", "é", "주소", "<b>", "&nbsp;", "%s", `{n}`)
  expect_found("{before}[{prefix}HanMall.kr/도움말?a=1&b),] now")
  expect_found("{before}[{prefix}]")
}

test "no web address starts after an English letter or a digit" {
  expect_found(each("a", "Z", "w", "0", "9") + each("http://", "https://", "www.") + "hanmall.kr")
}

test "a web address ends at white space, a tag, a choice or an entity" {
  end = each(
    " ",
    "\n",
    "\u{a0}",
    "\u{3000}",
    "<b>",
    "</a>",
    "<br/>",
    "<icon/>",
    "<0></0>",
    `{g, select, other {}}`,
    "&nbsp;",
    "&lt;",
    "&#38;",
    "&AMP;",
    `'{a b}'`,
  )
  expect_found("[www.hanmall.kr]{end}now")
  expect_found("[www.hanmall.kr/]\{id\}{end}now")
}

test "a web address goes on past a placeholder, &amp; or quoted text" {
  inside = each(`{id}`, `{n, number}`, "%1$s", "%<.2f", "&amp;", "''", `'{a}'`, "'<b>'")
  expect_found("[www.hanmall.kr/]{inside}[/track]{inside}\{id\}[end] now")
  expect_found("www{inside}.hanmall.kr/{inside}/track")
}

test "a mail address has all that adjoins its @" {
  expect_found(
    each(
      "[care@hanmall.kr]",
      "Email:[Care_1.team+kr@han-mall.co.kr],or call",
      "Write to [care@hanmall.kr.] Thanks",
      "문의는[care@hanmall.kr]로",
      `{user}[@hanmall.kr]`,
      `first.{last}[@hanmall.kr]{x}more`,
      "[care@hanmall.kr]/help",
      "[1@2.3.x]",
      "[@.K]",
    )
  )
}

test "a bare domain, a handle or an incomplete address is wording" {
  expect_found(
    each(
      "",
      "hanmall.kr",
      "Follow @hanmall. Win",
      "Socks@3.50",
      "care.team@hanmall",
      "care@hanmall.é",
      `care@{host}.kr`,
      "care @ hanmall.kr",
      "www",
      "http:/hanmall.kr",
      "ftp://hanmall.kr",
    )
  )
}

test "addresses may overlap" {
  expect_found(
    each(
      "[care@www.hanmall.kr/help] now",
      "[www.hanmall.kr/?to=care@hanmall.kr,or] now",
      "[a@b.http://c/d] now",
      "[a@b.c@d.e]",
      "a@[b@c.d]",
      "[a@b.c]@d",
    )
  )
}

test "a mail address doesn't go on past a placeholder, as a web address would" {
  expect_found(`[care@hanmall.kr]{x}now`)
}

test "make copies a web address" with scenarios {
  expect_made("--growth 0", [
    (
      "help",
      `See https://hanmall.kr/Help?topic=returns for more`,
      `⟦kwq·Ṡẽẽ https://hanmall.kr/Help?topic=returns ḟǒṙ ṁǒṙẽ⟧`,
    ),
    ("home", `Our home (WWW.HanMall.kr) is open`, `⟦zka·Ǒǔṙ ḣǒṁẽ (WWW.HanMall.kr) ǐṡ ǒṗẽṅ⟧`),
    (
      "old",
      `Link:http://old.hanmall.kr or www.hanmall.kr, today`,
      `⟦2dy·Ḻǐṅǩ:http://old.hanmall.kr ǒṙ www.hanmall.kr, ṫǒḋȧẏ⟧`,
    ),
  ])
}

test "make copies a web address past a placeholder, but not past a tag or another entity"
    with scenarios {
  expect_made("--growth 0", [
    (
      "track",
      `Track it at https://hanmall.kr/orders/{id}/track?a=1&amp;lang=en now`,
      `⟦kze·Ṫṙȧċǩ ǐṫ ȧṫ https://hanmall.kr/orders/{id}/track?a=1&amp;lang=en ṅǒẇ⟧`,
    ),
    ("bold", `Visit <b>www.hanmall.kr</b>or call`, `⟦8hp·Ṽǐṡǐṫ <b>www.hanmall.kr</b>ǒṙ ċȧḻḻ⟧`),
    ("space", `Visit www.hanmall.kr&nbsp;today`, `⟦dad·Ṽǐṡǐṫ www.hanmall.kr&nbsp;ṫǒḋȧẏ⟧`),
  ])
}

test "make copies a mail address" with scenarios {
  expect_made("--growth 0", [
    (
      "care",
      `Email:Care.team+kr@hanmall.co.kr,or call`,
      `⟦hc2·Ẽṁȧǐḻ:Care.team+kr@hanmall.co.kr,ǒṙ ċȧḻḻ⟧`,
    ),
    ("you", `You are {user}@hanmall.kr now`, `⟦k9b·Ẏǒǔ ȧṙẽ {user}@hanmall.kr ṅǒẇ⟧`),
  ])
}

test "an address ends with its branch, or at a choice" with scenarios {
  expect_made("--growth 0", [
    (
      "ask",
      `{who, select, seller {Write to sell@hanmall.kr} other {See www.hanmall.kr/help}}today`,
      `⟦akq·{who, select, seller {Ẇṙǐṫẽ ṫǒ sell@hanmall.kr} other {Ṡẽẽ www.hanmall.kr/help}}ṫǒḋȧẏ⟧`,
    ),
    (
      "go",
      `Open www.hanmall.kr/{who, select, seller {as a seller} other {as a guest}}`,
      `⟦e95·Ǒṗẽṅ www.hanmall.kr/{who, select, seller {ȧṡ ȧ ṡẽḻḻẽṙ} other {ȧṡ ȧ ǧǔẽṡṫ}}⟧`,
    ),
  ])
}

test "what only looks like an address is imitated" with scenarios {
  expect_made("", [
    ("bare", `Shop at hanmall.kr`, `⟦sr2·Ṡḣǒǒǒṗ ȧȧȧṫ ḣȧȧȧṅṁȧȧȧḻḻ.ǩṙ⟧`),
    ("handle", `Follow @hanmall. Win prizes`, `⟦s9h·Ḟǒǒǒḻḻǒǒǒẇ @ḣȧȧṅṁȧȧȧḻḻ. Ẇǐǐṅ ṗṙǐǐǐẑẽẽṡ⟧`),
    ("sad", `Awww.Sold out`, `⟦wge·ȦȦȦẇẇẇ.Ṡǒǒḻḋ ǒǒǒǔǔṫ⟧`),
    ("each", `Socks@3.50 each`, `⟦aaj·Ṡǒǒǒċǩṡ@3.50 ẽẽẽȧȧȧċḣ⟧`),
  ])
}
