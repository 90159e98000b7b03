// Messages with web and mail addresses, from the command line.
import server/scenarios { run_command, write_file }
import ./testing/commands { catalog_of, expect_checked, expect_made, reported, with_catalog }

test "make copies a web address" with scenarios {
  expect_made("--growth 0", [
    (
      "help",
      `See https://hanmall.kr/Help?topic=returns for more`,
      `⟦kwq·Ṡẽẽ https://hanmall.kr/Help?topic=returns ḟǒṙ ṁǒṙẽ⟧`,
    ),
    ("home", `Our home (WWW.HanMall.kr) is open`, `⟦zka·Ǒǔṙ ḣǒṁẽ (WWW.HanMall.kr) ǐṡ ǒṗẽṅ⟧`),
    (
      "old",
      `Link:http://old.hanmall.kr or www.hanmall.kr, today`,
      `⟦2dy·Ḻǐṅǩ:http://old.hanmall.kr ǒṙ www.hanmall.kr, ṫǒḋȧẏ⟧`,
    ),
  ])
}

test "a web address goes on past a placeholder, but not past a tag or another entity"
    with scenarios {
  expect_made("--growth 0", [
    (
      "track",
      `Track it at https://hanmall.kr/orders/{id}/track?a=1&amp;lang=en now`,
      `⟦kze·Ṫṙȧċǩ ǐṫ ȧṫ https://hanmall.kr/orders/{id}/track?a=1&amp;lang=en ṅǒẇ⟧`,
    ),
    ("bold", `Visit <b>www.hanmall.kr</b>or call`, `⟦8hp·Ṽǐṡǐṫ <b>www.hanmall.kr</b>ǒṙ ċȧḻḻ⟧`),
    ("space", `Visit www.hanmall.kr&nbsp;today`, `⟦dad·Ṽǐṡǐṫ www.hanmall.kr&nbsp;ṫǒḋȧẏ⟧`),
  ])
}

test "make copies a mail address" with scenarios {
  expect_made("--growth 0", [
    (
      "care",
      `Email:Care.team+kr@hanmall.co.kr,or call`,
      `⟦hc2·Ẽṁȧǐḻ:Care.team+kr@hanmall.co.kr,ǒṙ ċȧḻḻ⟧`,
    ),
    ("you", `You are {user}@hanmall.kr now`, `⟦k9b·Ẏǒǔ ȧṙẽ {user}@hanmall.kr ṅǒẇ⟧`),
  ])
}

test "an address ends with its branch, or at a choice" with scenarios {
  expect_made("--growth 0", [
    (
      "ask",
      `{who, select, seller {Write to sell@hanmall.kr} other {See www.hanmall.kr/help}}today`,
      `⟦akq·{who, select, seller {Ẇṙǐṫẽ ṫǒ sell@hanmall.kr} other {Ṡẽẽ www.hanmall.kr/help}}ṫǒḋȧẏ⟧`,
    ),
    (
      "go",
      `Open www.hanmall.kr/{who, select, seller {as a seller} other {as a guest}}`,
      `⟦e95·Ǒṗẽṅ www.hanmall.kr/{who, select, seller {ȧṡ ȧ ṡẽḻḻẽṙ} other {ȧṡ ȧ ǧǔẽṡṫ}}⟧`,
    ),
  ])
}

test "what only looks like an address is imitated as before" with scenarios {
  expect_made("", [
    ("bare", `Shop at hanmall.kr`, `⟦sr2·Ṡḣǒǒǒṗ ȧȧȧṫ ḣȧȧȧṅṁȧȧȧḻḻ.ǩṙ⟧`),
    ("handle", `Follow @hanmall. Win prizes`, `⟦s9h·Ḟǒǒǒḻḻǒǒǒẇ @ḣȧȧṅṁȧȧȧḻḻ. Ẇǐǐṅ ṗṙǐǐǐẑẽẽṡ⟧`),
    ("sad", `Awww.Sold out`, `⟦wge·ȦȦȦẇẇẇ.Ṡǒǒḻḋ ǒǒǒǔǔṫ⟧`),
    ("each", `Socks@3.50 each`, `⟦aaj·Ṡǒǒǒċǩṡ@3.50 ẽẽẽȧȧȧċḣ⟧`),
  ])
}

const contacts = catalog_of([
  `"help": "See https://hanmall.kr/help/returns for more"`,
  `"care": "Write to care@hanmall.kr today"`,
  `"home": "Visit www.hanmall.kr now"`,
])

test "report sees a message whose address is wrapped or in capitals" with scenarios {
  screen = """
    ⟦kwq·Ṡẽẽ https://hanmall.kr/help/
    returns ḟǒṙ ṁǒṙẽ⟧
    ⟦hc2·ẆṘǏṪẼ ṪǑ CARE@HANMALL.KR ṪǑḊȦẎ⟧
    ⟦zka·Ṽǐṡǐṫ www.hanmall.kr ṅǒẇ⟧
    www.hanmall.kr/about

    """
  with_catalog(contacts, () => {
    write_file("screen.txt", screen)
    expect run_command("report en.json screen.txt --growth 0")
      == reported(0, ["faults: 0, messages seen: 3/3, branches seen: 0/0"])
  })
}

test "check finds a cut address, a different one, and the English around one" with scenarios {
  screen = """
    ⟦kwq·Ṡẽẽ https://hanmall.kr/help/re…
    ⟦hc2·Ẇṙǐṫẽ ṫǒ sales@hanmall.kr ṫǒḋȧẏ⟧
    Visit www.hanmall.kr now

    """
  expect_checked(
    contacts,
    screen,
    [
      `1:1: possible clipping: "⟦kwq·Ṡẽẽ https://hanmall.kr/help/re…": help has no closing mark`,
      `2:1: mismatch: "⟦hc2·Ẇṙǐṫẽ ṫǒ sales@hanmall.kr ṫǒḋȧẏ⟧": care has other wording, so it's cut in the middle, or the catalog or --growth differs`,
      `3:1: untranslated: "Visit www.hanmall.kr now": it looks like the English of home`,
    ],
    options: "--growth 0",
  )
}

test "padding starts with a space where the branch has an address" with scenarios {
  expect_made("", [
    ("site", `https://hanmall.kr/help`, `⟦mq9·https://hanmall.kr/help ~~~~~~~~~⟧`),
    ("order", `https://hanmall.kr/orders/{id}`, `⟦dvh·https://hanmall.kr/orders/{id} ~~~~~~~~~~⟧`),
    ("care", `고객센터 <b>care@hanmall.kr</b>`, `⟦hc2·고객센터 <b>care@hanmall.kr</b> ~~~~~~~⟧`),
    (
      "more",
      `See {l, select, ko {www.hanmall.kr/ko} other {2027}} for more`,
      `⟦pn6·Ṡẽẽẽẽẽ {l, select, ko {www.hanmall.kr/ko ~~~~~~} other {2027~~}} ḟǒǒṙ ṁǒǒṙẽẽ⟧`,
    ),
    ("visit", `Visit www.hanmall.kr`, `⟦r8k·Ṽǐǐǐǐǐṡǐǐǐǐǐṫ www.hanmall.kr⟧`),
  ])
}

test "padding gets no space where the address is across the edge of a branch" with scenarios {
  expect_made("", [
    (
      "ask",
      `문의: {l, select, ko {See www.hanmall.kr} other {care@hanmall.kr}}`,
      `⟦akq·문의: {l, select, ko {Ṡẽẽẽẽẽẽẽẽẽẽ www.hanmall.kr} other {care@hanmall.kr ~~~~~}}~~⟧`,
    ),
    (
      "year",
      `Open www.hanmall.kr/{y, select, other {2027}}`,
      `⟦hqr·ǑǑǑǑǑṗẽẽẽẽẽṅ www.hanmall.kr/{y, select, other {2027~~}}⟧`,
    ),
  ])
}

test "report sees a padded address, and finds no fault in ㆍ or ℹ️" with scenarios {
  english = `{"home": "Home", "help": "Help", "site": "https://hanmall.kr/help"}`
  screen = """
    ⟦zka·Ḣǒǒṁẽẽ⟧ ㆍ ⟦kwq·Ḣẽẽẽḻṗ⟧
    ⟦zka·Ḣǒǒṁẽẽ⟧ㆍ⟦kwq·Ḣẽẽẽḻṗ⟧
    ℹ️
    ⟦mq9·https://hanmall.kr/help ~~~~~~~~~⟧

    """
  with_catalog(english, () => {
    expect run_command("report en.json -", input: screen)
      == reported(0, ["faults: 0, messages seen: 3/3, branches seen: 0/0"])
  })
}
