// How check and report read a message that has a web or mail address.
import server/scenarios { run_command, write_file }
import ./lookup { Lookup }
import ./testing/commands { catalog_of, expect_checked, reported, with_catalog }
import ./testing/diagnosis { diagnosed, english_of }

const contacts = catalog_of([
  `"help": "See https://hanmall.kr/help/returns for more"`,
  `"care": "Write to care@hanmall.kr today"`,
  `"home": "Visit www.hanmall.kr now"`,
])

test "report sees a message whose address is wrapped or in capitals" with scenarios {
  screen = """
    ⟦kwq·Ṡẽẽ https://hanmall.kr/help/
    returns ḟǒṙ ṁǒṙẽ⟧
    ⟦hc2·ẆṘǏṪẼ ṪǑ CARE@HANMALL.KR ṪǑḊȦẎ⟧
    ⟦zka·Ṽǐṡǐṫ www.hanmall.kr ṅǒẇ⟧
    www.hanmall.kr/about

    """
  with_catalog(contacts, () => {
    write_file("screen.txt", screen)
    expect run_command("report en.json screen.txt --growth 0")
      == reported(0, ["faults: 0, messages seen: 3/3, branches seen: 0/0"])
  })
}

test "check finds a cut address, a different one, and the English around one" with scenarios {
  screen = """
    ⟦kwq·Ṡẽẽ https://hanmall.kr/help/re…
    ⟦hc2·Ẇṙǐṫẽ ṫǒ sales@hanmall.kr ṫǒḋȧẏ⟧
    Visit www.hanmall.kr now

    """
  expect_checked(
    contacts,
    screen,
    [
      `1:1: possible clipping: "⟦kwq·Ṡẽẽ https://hanmall.kr/help/re…": help has no closing mark`,
      `2:1: mismatch: "⟦hc2·Ẇṙǐṫẽ ṫǒ sales@hanmall.kr ṫǒḋȧẏ⟧": care has other wording, so it's cut in the middle, or the catalog or --growth differs`,
      `3:1: untranslated: "Visit www.hanmall.kr now": it looks like the English of home`,
    ],
    options: "--growth 0",
  )
}

test "report sees a padded address, and finds no fault in ㆍ or ℹ️" with scenarios {
  english = `{"home": "Home", "help": "Help", "site": "https://hanmall.kr/help"}`
  screen = """
    ⟦zka·Ḣǒǒṁẽẽ⟧ ㆍ ⟦kwq·Ḣẽẽẽḻṗ⟧
    ⟦zka·Ḣǒǒṁẽẽ⟧ㆍ⟦kwq·Ḣẽẽẽḻṗ⟧
    ℹ️
    ⟦mq9·https://hanmall.kr/help ~~~~~~~~~⟧

    """
  with_catalog(english, () => {
    expect run_command("report en.json -", input: screen)
      == reported(0, ["faults: 0, messages seen: 3/3, branches seen: 0/0"])
  })
}

const with_addresses = """
  \{
    "care": "Email:care@hanmall.kr,or call",
    "you": "You are \{user\}@hanmall.kr",
    "track": "www.hanmall.kr/\{id\}/track is open",
    "home": "\{name\} www.hanmall.kr",
    "thanks": "Thank you."
  \}
  """

test "an address isn't a value, though it may have one in it" {
  lookup = Lookup.new(with_addresses, 0)
  (text, part) = each(
    ("⟦hc2·Ẽṁȧǐḻ:care@hanmall.kr,ǒṙ ċȧḻḻ⟧", "care"),
    ("⟦k9b·Ẏǒǔ ȧṙẽ ann.lee@hanmall.kr⟧", "hanmall"),
    ("⟦kze·www.hanmall.kr/A17/track ǐṡ ǒṗẽṅ⟧", "track"),
  )
  expect diagnosed(text, lookup).kinds() == []
  other = each("", "other", "{part}s", "ċȧṙẽ")
  expect diagnosed(text.replace(part, other), lookup).kinds() == [:mismatched]
}

test "a line of an address isn't untranslated when its message has lost a mark" {
  lookup = Lookup.new(with_addresses, 0)
  expect diagnosed("⟦kze·www.\nhanmall.kr/\nA17/\ntrack", lookup).kinds() == [:clipped, :doubtful]
  expect diagnosed("hanmall.kr/\nA17/track ǐṡ ǒṗẽṅ⟧", lookup).kinds() == [:doubtful, :clipped]
}

test "the English of a message with an address is still traced to it" {
  lookup = Lookup.new(with_addresses, 0)
  expect diagnosed("You are ann@hanmall.kr\ncare@hanmall.kr", lookup).reasons()
    == [english_of("you")]
}

test "a message that starts with an address in lower case goes on from a full stop" {
  lookup = Lookup.new(with_addresses, 0)
  thanks = `⟦9br·Ṫḣȧṅǩ ẏǒǔ.⟧`
  expect diagnosed("{thanks} ⟦kze·www.hanmall.kr/A17/track ǐṡ ǒṗẽṅ⟧", lookup).kinds() == [:joined]
  expect diagnosed("{thanks} ⟦kze·WWW.HANMALL.KR/A17/TRACK ǏṠ ǑṖẼṄ⟧", lookup).kinds() == []

  // The w is a value's here, though the message's own wording could start with one.
  expect diagnosed("{thanks} ⟦zka·wendy www.hanmall.kr⟧", lookup).kinds() == []
}
