// How far the doubt goes below a clipped message, compared with a plain model.
import json
import ./catalog
import ./findings { Kind }
import ./testing/diagnosis { diagnosed }
import ./testing/wrapping

table Piece | source: Str {
  value     | `{v}`
  colon     | ":"
  either    | `{g, select, a {{v}} other {:}}`
}

table Line | text: Str {
  name     | "Kim"
  colon    | ":"
  whole    | "⟦zka·Ḣǒṁẽ⟧"
  clipped  | "⟦zka·Ḣǒ"
  unknown  | "⟦zzz·Ṅẽẇ⟧"
}

type Pieces = List<Piece> where it.size <= 5
type Lines = List<Line> where it.size <= 7

// Returns whether a message with these pieces could start with these lines. A value is any number
// of plain lines, or else one whole message.
fn could_show(pieces: [Piece], lines: [Line]) -> Bool {
  if lines.is_empty() { return true }
  piece = pieces.first() else return false
  rest = pieces[1..]
  if piece != :value and lines[0] == :colon and could_show(rest, lines[1..]) { return true }
  if piece == :colon { return false }
  if lines[0] == :whole and could_show(rest, lines[1..]) { return true }
  for count in 0..=lines.size {
    if lines[..count].all(line => line is :name | :colon) and could_show(rest, lines[count..]) {
      return true
    }
  }

  false
}

test "wording is in doubt just where the clipped message could be showing it" (
  pieces: Pieces,
  lines: Lines,
) {
  source = "To " + pieces.map(piece => piece.source).join("")
  lookup = Lookup.new(json.object().text("ship", source).text("home", "Home").finish(), 0)
  screen = "⟦yh6·Ṫǒ\n" + lines.map(line => line.text).join("\n")

  var expected = List<(Int, Kind)>()
  for at, line in lines {
    if line != :name { continue }
    expected.push(
      (at + 2, if could_show(pieces, lines[..at + 1]) { :doubtful } else { :untranslated })
    )
  }

  found = diagnosed(screen, lookup)
    .lines_and_kinds()
    .filter(((_, kind)) => kind is :doubtful | :untranslated)
  expect (source, screen, found) == (source, screen, expected)
}

test "no value is untranslated where others are messages, however the outer one wraps and is cut" (
  are_messages: [Bool; 3],
  width: wrapping.Width,
  place: u8,
) {
  between = each(" ", ": ", " and ")
  source = "To \{a\}{between}\{b\}{between}\{c\}"
  english = json.object().text("ship", source).text("home", "Home").finish()
  var shown = "{json.parse(catalog.imitate(english, 0)).at("ship").text()}"
  for index, name in [`{a}`, `{b}`, `{c}`] {
    shown = shown.replace(name, if are_messages[index] { Line.whole.text } else { "Kim Minsu" })
  }

  screen = wrapping.cut(wrapping.wrap(shown, width).join("\n"), place)
  found = diagnosed(screen, Lookup.new(english, 0)).kinds()
  expect (screen, found.filter(kind => kind == :untranslated)) == (screen, [])
}

test "a message may be the value after one that's cut with an ellipsis" {
  lookup = Lookup.new(`{"ship": "{a}{b}{c}", "home": "Home"}`, 0)
  screen = "⟦yh6·1…\n{Line.whole.text}\nContact us\n{Line.whole.text}\nContact us"
  expect diagnosed(screen, lookup).kinds() == [:clipped, :doubtful, :untranslated]
}
