import unicode
import ./lookup { Lookup }
import ./testing/diagnosis { diagnosed }
import ./testing/shop { shop_lookup, shown, shown_until }

// The screens are named 0, 1 and so on.
fn faults_in(screens: [Text], lookup: Lookup = shop_lookup()) -> List<Fault> {
  var faults = Faults.new()
  for index, text in screens {
    faults.add("{index}", Screen.new(text), diagnosed(text, lookup).findings)
  }

  faults.list()
}

// How many findings each fault has, if all the lines are on one screen.
fn times(lines: [Text]) -> List<Int> {
  faults_in([lines.join("\n")]).map(fault => Int(fault.times))
}

test "a fault has its first finding's line, and those on more screens come first" {
  clipped = shown_until("ṫǒ", "add")
  screens: List<Text> = ["Help\nHelp\nHelp\nSale", "Terms\n{clipped}", "{clipped}…\nSALE"]
  expect faults_in(screens).map(fault => fault.describe()) == [
    `0:4:1: untranslated: "Sale": it matches no message, so it may be hard-coded [times: 2, screens: 2]`,
    "1:2:1: possible clipping: \"{clipped}\": add has no closing mark [times: 2, screens: 2]",
    `0:1:1: untranslated: "Help": it matches no message, so it may be hard-coded [times: 3, screens: 1]`,
    `1:1:1: untranslated: "Terms": it matches no message, so it may be hard-coded [times: 1, screens: 1]`,
  ]
}

test "findings of one kind about the same messages are one fault, whatever their text" {
  expect times([shown_until("Ann", "hello", "Ann"), shown_until("Ḣẽ", "hello") + "…"]) == [2]
  expect times([shown("add", growth: 0), shown("add", growth: 100)]) == [2]
  expect times(["{shown("have")} 2 {shown("left")}", "{shown("have")} Ann {shown("left")}"]) == [2]
  expect times([shown("ships", shown("korea")), "{shown("ships")} {shown("korea")}"]) == [2]
}

test "another kind, message or order makes another fault" {
  expect times([shown("add", growth: 0), shown_until("ṫǒ", "add")]) == [1, 1]
  expect times([shown_until("ṫǒ", "add"), shown_until("ṫǒ", "ships")]) == [1, 1]
  expect times([shown("have") + shown("left"), shown("left") + shown("have")]) == [1, 1]
  expect times([shown("ships", shown("korea")), shown("ships", shown("add"))]) == [1, 1]
}

test "messages with one key have their own faults" {
  lookup = Lookup.new(`{"a.b": "Go", "a": {"b": "Go"}}`, 0)
  expect faults_in(["⟦8a6·Ǧ\n⟦8a6y·Ǧ"], lookup).map(fault => fault.first.reason)
    == ["a.b has no closing mark", "a.b has no closing mark"]
}

test "a message that's only known by its wording is compared by its text" {
  expect times(["2 items", "3 items", "2 ITEMS"]) == [2, 1]
  expect times(["Ann, ẇẽẽẽḻċǒǒṁẽẽẽ ḃȧȧċǩ!⟧", "Bo, ẇẽẽẽḻċǒǒṁẽẽẽ ḃȧȧċǩ!⟧"]) == [1, 1]
}

test "a finding that names an unknown message is compared by its text, even beside a known one" {
  expect times(["⟦zzz·Ṅẽẇ⟧", "⟦zzz·Ǒḻḋ⟧", "⟦ZZZ·ṄẼẆ⟧", "⟦k3…", "⟦k4…"]) == [2, 1, 1, 1]
  lines = [1, 2, 2].map(count => "{shown("have")} {count} ⟦zzz·Ṅẽẇ⟧")
  expect times(lines) == [1, 3, 2]
}

test "texts are compared in full, ignoring what matching ignores" {
  same = each("CAFÉ  MENU", "Cafémenu", "Caf\u{ad}é\u{a0}menu", unicode.nfd("Café menu"))
  expect times(["Café menu", same]) == [2]
  expect times(["Café menu", each("Cafe menu", "Café menu!")]) == [1, 1]
  long = "word ".repeat(30)
  expect times(["{long}left {long}", "{long}right {long}"]) == [1, 1]
}
