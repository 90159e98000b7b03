// Text that was copied from a screen. Layout adds and removes white space freely, and may wrap a
// long word, so the text is kept as visible characters that each note the spacing before them.
import unicode
import ./alphabet

// A segment is text that runs together. A line break, a tab or a wide gap starts another.
pub type Spacing = touching | space | new_segment

pub data Cell {
  char: Char,  // in the form that `comparable` gives
  is_lower_case: Bool,
  spacing: Spacing,
  segment: Size,  // the number of its segment
  line: Size,
  column: Size,
  offset: Size,  // where it is in the screen's text
}

pub type Screen { text: Text, pub readonly cells: List<Cell> }
  claim every at in 1..@cells.size {
    @cells[at].segment
      == @cells[at - 1].segment + if @cells[at].spacing == :new_segment { 1 } else { 0 }
  }

const wide_gap = 3         // spaces
const longest_quote = 100  // characters

pub fn Screen.new(captured: Str) -> Screen {
  text = unicode.nfc(captured.replace("\r\n", "\n"))
  var cells = List<Cell>(), segment = 0, line = 1, column = 0, spaces = wide_gap
  for (offset, c) in unicode.char_indices(text) {
    invariant cells.is_empty() or cells[cells.size - 1].segment == segment

    if c is '\n' | '\r' | '\u{2028}' | '\u{2029}' {
      line += 1
      column = 0
      spaces = wide_gap
      continue
    }

    column += 1
    if c.is_space() {
      // Editors don't count these rarer breaks as lines, so they're read as a tab is.
      spaces += if c is '\t' | '\u{b}' | '\u{c}' | '\u{85}' { wide_gap } else { 1 }
    }

    char = comparable(c) else continue
    spacing: Spacing = if spaces == 0 {
      :touching
    } else if spaces < wide_gap {
      :space
    } else {
      :new_segment
    }

    if spacing == :new_segment { segment += 1 }
    is_lower_case = unicode.is_lower(c)
    cells.push(Cell { char, is_lower_case, spacing, segment, line, column, offset })
    spaces = 0
  }

  Screen { text, cells }
}

// Folds the case, which a style sheet may change. Returns none for a character that isn't visible.
pub fn comparable(c: Char) -> Char? {
  if c.is_space() or unicode.is_default_ignorable(c) { none } else { unicode.fold_char(c) }
}

// Returns whether a segment ends just before `at`.
pub fn Screen.is_boundary(self, at: Size) -> Bool {
  at == @cells.size or @cells[at].spacing == :new_segment
}

// Returns the first position after `start` that's a boundary or has a mark.
pub fn Screen.next_stop(self, start: Size) -> Size {
  claim start < result <= @cells.size
  claim every at in start + 1..result { @cells[at].char is not '⟦' | '⟧' }
  claim every at in start + 1..result { @cells[at].spacing != :new_segment }

  var at = start + 1
  while not @is_boundary(at) and not alphabet.is_mark(@cells[at].char) { at += 1 }
  at
}

pub fn Screen.is_accented(self, at: Int) -> Bool {
  @cells.get(at) is some(cell) and alphabet.is_accented(cell.char)
}

// Returns whether the cell is the middle one of three imitation letters. Those are surely part of a
// message, while one or two could be in a name.
pub fn Screen.is_imitation(self, at: Size) -> Bool {
  @is_accented(at - 1)
    and @is_accented(at)
    and @is_accented(at + 1)
    and not @is_boundary(at)
    and not @is_boundary(at + 1)
}

// Returns whether the cell is an ellipsis, or one of several dots.
pub fn Screen.is_ellipsis(self, at: Size) -> Bool {
  @has(at, '…') or (@has(at, '.') and (@has(at - 1, '.') or @has(at + 1, '.')))
}

pub fn Screen.has(self, at: Int, char: Char) -> Bool { @cells.get(at)?.char == char }

// The cells from `start` up to `end` of those that were split.
pub data Word { start: Size, end: Size, cells: [Cell] }

// Splits the cells into words, at gaps and at the positions that `is_in_word` refuses.
pub fn split_words(cells: [Cell], is_in_word: fn(Size) -> Bool) -> List<Word> {
  var words = List<Word>(), start = 0
  while start < cells.size {
    if not is_in_word(start) {
      start += 1
      continue
    }

    var end = start + 1
    while end < cells.size and cells[end].spacing == :touching and is_in_word(end) { end += 1 }
    words.push(Word { start, end, cells: cells[start..end] })
    start = end
  }

  words
}

pub fn Word.text(self) -> Text {
  var text = ""
  for cell in @cells { text.push_char(cell.char) }
  text
}

// The cells from `start` up to `end` as the tester saw them, on one line. A long text loses its
// middle.
pub fn Screen.quote(self, start: Size, end: Size) -> Text {
  if end - start <= longest_quote { return @shown(start, end) }
  "{@shown(start, start + longest_quote / 2)} [...] {@shown(end - longest_quote / 2, end)}"
}

fn Screen.shown(self, start: Size, end: Size) -> Text {
  var text = ""
  for at in start..end {
    if at > start and @cells[at].spacing != :touching { text.push(' ') }
    (char, _) = @text.bytes.decode_char(@cells[at].offset) else panic("a cell is at a character")
    text.push_char(char)
  }

  text
}
