// Which wording beside a clipped message is called `value or untranslated`.
import json
import server/scenarios
import ./catalog
import ./findings { Kind }
import ./testing/commands { expect_checked }
import ./testing/diagnosis { diagnosed, doubtful, hard_coded, in_doubt, untranslated }
import ./testing/fixtures { cards, help, home, review, sold_by }
import ./testing/shop { shown, shown_until }
import ./testing/wrapping

test "a clipped message doesn't hide the wording after it" {
  clipped = "clipped: welcome has no closing mark"
  expect diagnosed("{shown_until("An", "welcome", "Ann")}\nSign in, please").reasons()
    == [clipped, doubtful]
  expect diagnosed("{shown_until("ḃȧ", "welcome", "Ann")}\nSign in, please").reasons()
    == [clipped, untranslated]
  expect diagnosed("{shown_until("An", "welcome", "Ann")}…\nPlease wait...").reasons()
    == [clipped, doubtful]
  expect diagnosed("{shown_until("ḃȧ", "welcome", "Ann")}… Sign in").reasons()
    == [clipped, untranslated]
}

test "a wrapped value isn't untranslated when its message has lost a mark" {
  value = "Samsung Galaxy\nUltra Titanium\nBlack"
  text = each(
    shown_until("Black", "hello", value),
    shown("ships", value).cut_text("·").1 else "",
    shown("welcome", value).cut_text("·").1 else "",
    shown("ships", "Great...\nreally good\nthanks"),
  )
  expect diagnosed(text).reasons().filter(finding => finding.starts_with("untranslated")) == []
}

test "the wording below a value's dots is in doubt, as far as its message could go" {
  dots = each("...", "…")
  text = "{review} Not bad{dots}\nwould buy again\nif cheap\n{home}\nContact us\n"
  expect diagnosed(text, cards()).quotes() == [
    "1:1 clipped {review} Not bad{dots}",
    "2:1 doubtful would buy again",
    "3:1 doubtful if cheap",
    "5:1 untranslated Contact us",
  ]
}

test "the wording below a cut in a message's own wording isn't in doubt" {
  proceed = "⟦293·Ṗṙǒǒǒċẽẽẽẽḋ ṫǒǒ ċḣẽẽ…"
  text = "{proceed}\nContact us\n{sold_by} Sams…\n₩3,000\nTerms of use\n"
  expect diagnosed(text, cards()).quotes() == [
    "1:1 clipped {proceed}",
    "2:1 untranslated Contact us",
    "3:1 clipped {sold_by} Sams…",
    "5:1 doubtful Terms of use",
  ]
}

test "the doubt ends at a message that couldn't be all of a value" {
  text = "{shown_until("Jo", "hello", "John")}\nSign in\n{shown("count", "3")} 2\nSign in"
  expect diagnosed(text).reasons() == ["clipped: hello has no closing mark", doubtful, untranslated]
}

test "the doubt goes on past a message that could be a value" with scenarios {
  english =
    `{"ship": "Ships to {label}: {who}", "by": "Sold by {seller}", "home": "Home", "help": "Help"}`
  screen = """
    ⟦yh6·Ṡḣǐǐǐǐṗṡ ṫǒǒǒ
    {home}: Kim Minsu
    {help}
    Terms of use
    ⟦q8z·Ṡǒǒǒǒǒḻḋ ḃẏ
    {home}
    Contact us

    """
  expect_checked(english, screen, [
    `1:1: possible clipping: "⟦yh6·Ṡḣǐǐǐǐṗṡ ṫǒǒǒ": ship has no closing mark`,
    "2:13: value or untranslated: \": Kim Minsu\": {in_doubt}",
    "4:1: untranslated: \"Terms of use\": {hard_coded}",
    `5:1: possible clipping: "⟦q8z·Ṡǒǒǒǒǒḻḋ ḃẏ": by has no closing mark`,
    "7:1: untranslated: \"Contact us\": {hard_coded}",
  ])
}

test "the doubt ends at the outer message's closing mark" with scenarios {
  english = `{"ship": "Ships to<br>{label}<br>{who}<br>{how}", "home": "Home", "how": "Express"}`
  screen = """
    ⟦yh6·Ṡḣǐǐǐṗṡ ṫǒǒǒ
    {home}
    Kim Minsu
    ⟦50a·ẼẼẼẋṗṙẽẽṡṡ⟧⟧
    Contact us

    """
  expect_checked(english, screen, [
    `1:1: possible clipping: "⟦yh6·Ṡḣǐǐǐṗṡ ṫǒǒǒ": ship has no closing mark`,
    "3:1: value or untranslated: \"Kim Minsu\": {in_doubt}",
    `4:17: possible clipping: "⟧": an unknown message has no opening mark`,
    "5:1: untranslated: \"Contact us\": {hard_coded}",
  ])
}

test "the doubt goes on past a message that could be the value after a cut one" {
  lookup = Lookup.new(`{"ship": "{a}{b}{c}", "home": "Home"}`, 0)
  screen = "⟦yh6·1…\n{Line.whole.text}\nContact us\n{Line.whole.text}\nContact us"
  expect diagnosed(screen, lookup).kinds() == [:clipped, :doubtful, :untranslated]
}

test "beside a remnant, there's doubt only on a side where its message could have a value" {
  expect diagnosed("Sign in\n{shown("add")}\nSign in\nLee, ẇẽẽẽḻċǒǒṁẽẽẽ ḃȧȧċǩ!⟧\nSign in").reasons()
    == [untranslated, doubtful, "clipped: welcome has no opening mark", untranslated]
  expect diagnosed("Sign in\nǐǐṗṡ ṫǒǒ Jeju\nSign in").reasons()
    == [doubtful, "clipped: ships has neither mark", doubtful]
  expect diagnosed("Sign in\nǨǒǒṙẽẽȧȧ\nSign in").reasons()
    == [untranslated, "clipped: korea has neither mark", untranslated]
}

test "check doubts the wording beside a remnant only where it could be a value" with scenarios {
  english = `{"home": "Home", "welcome": "{x}, welcome back!", "korea": "South Korea"}`
  screen = """
    Sign in
    ⟦zka·Ḣǒǒṁẽẽ⟧
    Ann
    Lee, ẇẽẽẽḻċǒǒṁẽẽẽ ḃȧȧċǩ!⟧
    Terms of use
    ⟦zka·Ḣǒǒṁẽẽ⟧
    Contact us
    Ǩǒǒṙẽẽȧȧ
    Free gift

    """
  expect_checked(english, screen, [
    "1:1: untranslated: \"Sign in\": {hard_coded}",
    "3:1: value or untranslated: \"Ann\": {in_doubt}",
    `4:1: possible clipping: "Lee, ẇẽẽẽḻċǒǒṁẽẽẽ ḃȧȧċǩ!⟧": welcome has no opening mark`,
    "5:1: untranslated: \"Terms of use\": {hard_coded}",
    "7:1: untranslated: \"Contact us\": {hard_coded}",
    `8:1: possible clipping: "Ǩǒǒṙẽẽȧȧ": korea has neither mark`,
    "9:1: untranslated: \"Free gift\": {hard_coded}",
  ])
}

// The rest of this file generates messages and the lines below them.
table Piece | source: Str {
  value     | `{v}`
  colon     | ":"
  either    | `{g, select, a {{v}} other {:}}`
}

table Line | text: Str {
  name     | "Kim"
  colon    | ":"
  whole    | "⟦zka·Ḣǒṁẽ⟧"
  clipped  | "⟦zka·Ḣǒ"
  unknown  | "⟦zzz·Ṅẽẇ⟧"
}

type Pieces = List<Piece> where it.size <= 5
type Lines = List<Line> where it.size <= 7

// Returns whether a message with these pieces could start with these lines. A value is any number
// of plain lines, or else one whole message.
fn could_show(pieces: [Piece], lines: [Line]) -> Bool {
  if lines.is_empty() { return true }
  piece = pieces.first() else return false
  rest = pieces[1..]
  if piece != :value and lines[0] == :colon and could_show(rest, lines[1..]) { return true }
  if piece == :colon { return false }
  if lines[0] == :whole and could_show(rest, lines[1..]) { return true }
  for count in 0..=lines.size {
    if lines[..count].all(line => line is :name | :colon) and could_show(rest, lines[count..]) {
      return true
    }
  }

  false
}

test "wording is in doubt just where the clipped message could be showing it" (
  pieces: Pieces,
  lines: Lines,
) {
  source = "To " + pieces.map(piece => piece.source).join("")
  lookup = Lookup.new(json.object().text("ship", source).text("home", "Home").finish(), 0)
  screen = "⟦yh6·Ṫǒ\n" + lines.map(line => line.text).join("\n")

  var expected = List<(Int, Kind)>()
  for at, line in lines {
    if line != :name { continue }
    expected.push(
      (at + 2, if could_show(pieces, lines[..at + 1]) { :doubtful } else { :untranslated })
    )
  }

  found = diagnosed(screen, lookup)
    .lines_and_kinds()
    .filter(((_, kind)) => kind is :doubtful | :untranslated)
  expect (source, screen, found) == (source, screen, expected)
}

test "no value is untranslated where others are messages, however the outer one wraps and is cut" (
  are_messages: [Bool; 3],
  width: wrapping.Width,
  place: u8,
) {
  between = each(" ", ": ", " and ")
  source = "To \{a\}{between}\{b\}{between}\{c\}"
  english = json.object().text("ship", source).text("home", "Home").finish()
  var shown = "{json.parse(catalog.imitate(english, 0)).at("ship").text()}"
  for index, name in [`{a}`, `{b}`, `{c}`] {
    shown = shown.replace(name, if are_messages[index] { Line.whole.text } else { "Kim Minsu" })
  }

  screen = wrapping.cut(wrapping.wrap(shown, width).join("\n"), place)
  found = diagnosed(screen, Lookup.new(english, 0)).kinds()
  expect (screen, found.filter(kind => kind == :untranslated)) == (screen, [])
}
