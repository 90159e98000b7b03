// Which messages are called joined fragments.
import server/scenarios
import ./testing/commands { expect_checked }
import ./testing/diagnosis { diagnosed, hard_coded, untranslated }
import ./testing/shop { shown, shown_until }

test "messages that run together are joined fragments" {
  between = each("", " ", " 3 ", ", ", " ₩1,000.50 ")
  expect diagnosed(shown("have") + between + shown("left")).reasons()
    == ["joined: have + left run together"]
  expect diagnosed("{shown("have")} {shown("count", "3")} {shown("left")}").reasons()
    == ["joined: have + count + left run together"]
}

test "text between fragments is mentioned, and isn't called untranslated" {
  expect diagnosed("{shown("have")} Ann Lee {shown("left")}").reasons()
    == [`joined: have + left run together; "Ann Lee" is a value or is untranslated`]
}

test "a message inside another is joined to it" {
  expect diagnosed(shown("ships", shown("korea"))).reasons()
    == ["joined: ships has korea inserted in it"]
}

test "separate labels aren't joined" {
  text = shown("add") + each("\n", "\t", "    ", " | ", " › ", " 3\n") + shown("have")
  expect diagnosed(text).reasons() == []
}

test "labels on either side of a page break aren't joined" {
  expect diagnosed("{shown("add")}\u{c}{shown("have")}").reasons() == []
}

test "a date or a size between fragments doesn't separate them" {
  expect diagnosed("{shown("have")} {each("1/9/2027", "4/5", "S/M")} {shown("left")}").reasons()
    == ["joined: have + left run together"]
}

test "a slash or a dot separates messages where it isn't inside a value" {
  between = each("/", " / ", "·", "/3/", "3/", " 3 / 4 ", " 3 ·4 ", " 3|4 ")
  expect diagnosed(shown("add") + between + shown("have")).reasons() == []
}

test "a full stop separates messages, unless the next starts in lower case" {
  first = each(shown("thanks"), shown("welcome", "Ann"), shown("loading"), shown("add") + ".")
  expect diagnosed("{first} {each(shown("have"), shown("welcome", "ann"))}").reasons() == []
  expect diagnosed("{first} {shown("left")}").reasons()[0].starts_with("joined")
}

test "wording between separate sentences is untranslated" {
  expect diagnosed("{shown("thanks")} Come again {shown("add")}").reasons() == [untranslated]
}

test "a joined fragment may be clipped too" {
  expect diagnosed("{shown("have")} 3 {shown_until("ċǒ", "left")}…").reasons()
    == ["joined: have + left run together", "clipped: left has no closing mark"]
}

test "check tells fragments of a sentence from separate messages" with scenarios {
  english = `{"have": "You have", "left": "coupons left", "thanks": "Thank you."}`
  screen = """
    ⟦331·Ẏǒǒǔǔ ḣȧȧṽẽẽ⟧ Gold Club ⟦v30·ċǒǒǒǔǔṗǒǒṅṡ ḻẽẽḟṫ⟧
    ⟦331·Ẏǒǒǔǔ ḣȧȧṽẽẽ⟧ 1/9/2027 ⟦v30·ċǒǒǒǔǔṗǒǒṅṡ ḻẽẽḟṫ⟧
    ⟦331·Ẏǒǒǔǔ ḣȧȧṽẽẽ⟧ / ⟦v30·ċǒǒǒǔǔṗǒǒṅṡ ḻẽẽḟṫ⟧
    ⟦9br·Ṫḣȧȧȧṅǩ ẏǒǒǔǔ.⟧ ⟦331·Ẏǒǒǔǔ ḣȧȧṽẽẽ⟧
    ⟦9br·Ṫḣȧȧȧṅǩ ẏǒǒǔǔ.⟧ ⟦v30·ċǒǒǒǔǔṗǒǒṅṡ ḻẽẽḟṫ⟧
    ⟦9br·Ṫḣȧȧȧṅǩ ẏǒǒǔǔ.⟧ Come again ⟦331·Ẏǒǒǔǔ ḣȧȧṽẽẽ⟧
    ⟦331·Ẏǒǒǔǔ ḣȧȧṽẽẽ⟧
    ⟦v30·ċǒǒǒǔǔṗǒǒṅṡ ḻẽẽḟṫ⟧

    """
  expect_checked(english, screen, [
    `1:1: joined fragments: "⟦331·Ẏǒǒǔǔ ḣȧȧṽẽẽ⟧ Gold Club ⟦v30·ċǒǒǒǔǔṗǒǒṅṡ ḻẽẽḟṫ⟧": have + left run together; "Gold Club" is a value or is untranslated`,
    `2:1: joined fragments: "⟦331·Ẏǒǒǔǔ ḣȧȧṽẽẽ⟧ 1/9/2027 ⟦v30·ċǒǒǒǔǔṗǒǒṅṡ ḻẽẽḟṫ⟧": have + left run together`,
    `5:1: joined fragments: "⟦9br·Ṫḣȧȧȧṅǩ ẏǒǒǔǔ.⟧ ⟦v30·ċǒǒǒǔǔṗǒǒṅṡ ḻẽẽḟṫ⟧": thanks + left run together`,
    "6:22: untranslated: \"Come again\": {hard_coded}",
  ])
}
