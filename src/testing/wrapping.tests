// Stands in for a browser, which wraps a message to the width of its box and cuts what doesn't fit.

// A box is wide enough for an opening mark and an id.
pub type Width = Int where 8 <= it <= 40

pub table Ellipsis | text: Str {
  character        | "…"
  dots             | "..."
}

// Breaks lines between words, and inside a word that's longer than a line.
pub fn wrap(text: Str, width: Width) -> List<Text> {
  var lines = List<Text>()
  for word in text.words() {
    if lines.last() is some(line) and line.char_count() + 1 + word.char_count() <= width {
      lines[lines.size - 1].add(" {word}")
    } else {
      for piece in word.char_list().chunks(width) { lines.push(text_of(piece)) }
    }
  }

  lines
}

// Keeps at least the first character, and loses at least the last.
pub fn cut(text: Str, place: Size) -> Text {
  chars = text.char_list()
  text_of(chars[..1 + place % (chars.size - 1)]).trim_end()
}

pub fn text_of(chars: [Char]) -> Text { chars.map(c => "{c}").join("") }

test "lines break between words, or inside one that's too long" {
  expect wrap("a bc\ndef gh 0123456789 k", 8) == ["a bc def", "gh", "01234567", "89 k"]
}
