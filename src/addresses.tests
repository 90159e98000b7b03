// Writes a message with brackets around the wording that's in an address.
fn bracketed(source: Str) -> Text {
  parts = message.parse(source)
  var text = ""
  for index, mask in find(parts) {
    if parts[index] is :wording(wording) {
      for at, c in wording.char_list() {
        text.add(if mask[at] { "[{c}]" } else { "{c}" })
      }
    } else {
      text.add(message.write([parts[index]]))
    }
  }

  text.replace("][", "")
}

fn expect_found(expected: Str) {
  expect bracketed(expected.replace("[", "").replace("]", "")) == expected
}

test "a web address starts at its prefix, in any case" {
  prefix = each("http://", "https://", "www.", "HTTP://", "hTTpS://", "WWW.")
  before = each("", "See ", "(", "Link:", "a.", "a_", "é", "주소", "<b>", "&nbsp;", "%s", `{n}`)
  expect_found("{before}[{prefix}HanMall.kr/도움말?a=1&b),] now")
  expect_found("{before}[{prefix}]")
}

test "but not after an English letter or a digit" {
  expect_found(each("a", "Z", "w", "0", "9") + each("http://", "https://", "www.") + "hanmall.kr")
}

test "it ends at white space, a tag, a choice or an entity" {
  end = each(
    " ",
    "\n",
    "\u{a0}",
    "\u{3000}",
    "<b>",
    "</a>",
    "<br/>",
    "<icon/>",
    "<0></0>",
    `{g, select, other {}}`,
    "&nbsp;",
    "&lt;",
    "&#38;",
    "&AMP;",
    `'{a b}'`,
  )
  expect_found("[www.hanmall.kr]{end}now")
  expect_found("[www.hanmall.kr/]\{id\}{end}now")
}

test "it goes on past a placeholder, &amp; or quoted text" {
  inside = each(`{id}`, `{n, number}`, "%1$s", "%<.2f", "&amp;", "''", `'{a}'`, "'<b>'")
  expect_found("[www.hanmall.kr/]{inside}[/track]{inside}\{id\}[end] now")
  expect_found("www{inside}.hanmall.kr/{inside}/track")
}

test "a mail address has all that adjoins its @" {
  expect_found(
    each(
      "[care@hanmall.kr]",
      "Email:[Care_1.team+kr@han-mall.co.kr],or call",
      "Write to [care@hanmall.kr.] Thanks",
      "문의는[care@hanmall.kr]로",
      `{user}[@hanmall.kr]`,
      `first.{last}[@hanmall.kr]{x}more`,
      "[care@hanmall.kr]/help",
      "[1@2.3.x]",
      "[@.K]",
    )
  )
}

test "anything else is wording" {
  expect_found(
    each(
      "",
      "hanmall.kr",
      "Follow @hanmall. Win",
      "Socks@3.50",
      "care.team@hanmall",
      "care@hanmall.é",
      `care@{host}.kr`,
      "care @ hanmall.kr",
      "www",
      "http:/hanmall.kr",
      "ftp://hanmall.kr",
    )
  )
}

test "addresses may overlap" {
  expect_found(
    each(
      "[care@www.hanmall.kr/help] now",
      "[www.hanmall.kr/?to=care@hanmall.kr,or] now",
      "[a@b.http://c/d] now",
      "[a@b.c@d.e]",
      "a@[b@c.d]",
      "[a@b.c]@d",
    )
  )
}

test "a mail address doesn't go on past a placeholder, as a web address would" {
  expect_found(`[care@hanmall.kr]{x}now`)
}
