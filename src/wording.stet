// Tells wording that needs translating from other text outside the marks, such as prices.
import unicode
import ./addresses
import ./alphabet
import ./layout { Stretch }
import ./screen { Cell, Screen }

// A run of letters and digits, or a whole address, in the cells from `start` up to `end`.
pub data Word {
  start: Size,
  end: Size,
  text: Text,  // just its letters and digits
  is_address: Bool,
}

pub fn Word.has_letter(self) -> Bool { @text.chars.any(c => screen.is_letter(c)) }

// Data that the tester says a screen shows outside any message, such as the names of products.
pub type KnownValues {
  spellings: Set<Text> = Set(),  // each has its value's words run together
  sizes: Set<Size> = Set(),
}

// Reads one value from each line.
pub fn KnownValues.new(text: Str) -> KnownValues {
  var known = KnownValues {}
  for line in text.lines() {
    spelling = words(Screen.new(line).cells).map(word => word.text).join("")
    if spelling.is_empty() { continue }
    known.sizes.add(spelling.size)
    known.spellings.add(spelling)
  }

  known
}

// Says whether each of the screen's cells is in a known value, which may take several stretches.
pub fn KnownValues.find(self, screen: Screen, stretches: [Stretch]) -> List<Bool> {
  var is_listed = List.filled(screen.cells.size, false)
  if @spellings.is_empty() { return is_listed }

  spelled = spell(screen, stretches)
  for (offset, start) in spelled.starts {
    for size in @sizes {
      some(some(end)) = spelled.ends.get(offset + size) else continue
      if @spellings.has(spelled.text[offset..offset + size]) { is_listed[start..end].fill(true) }
    }
  }

  is_listed
}

// A screen's words run together, with a mark between any two that the screen has one between.
data Spelled {
  text: Text = "",
  starts: List<(Size, Size)> = [],  // each word's offset in the text, and its first cell
  ends: List<Size?> = [],           // by offset: if a word ends there, the cell after it
}

// Messages that have both their marks are left out.
fn spell(screen: Screen, stretches: [Stretch]) -> Spelled {
  var spelled = Spelled {}, previous = 0
  for stretch in stretches {
    if stretch.content is :message(sighting) and sighting.condition != :unclosed { continue }
    for word in words(screen.cells[stretch.start..stretch.end]) {
      start = stretch.start + word.start
      if has_mark(screen.cells[previous..start]) { spelled.text.push_char(alphabet.opening_mark) }
      spelled.starts.push((spelled.text.size, start))
      spelled.text.add(word.text)
      spelled.ends.grow_to(spelled.text.size, none)
      spelled.ends.push(stretch.start + word.end)
      previous = start
    }
  }

  spelled
}

fn has_mark(cells: [Cell]) -> Bool { cells.any(cell => alphabet.is_mark(cell.char)) }

// `is_listed` says whether each of the cells is in a known value.
pub fn has_wording(cells: [Cell], is_listed: [Bool]) -> Bool {
  words(cells).any(word => {
    not word.is_address and not is_listed[word.start] and needs_translating(word.text)
  })
}

// The words without their digits, so that "3pcs" has something in common with "{n}pcs". Addresses
// are left out.
pub fn runs_of_letters(cells: [Cell]) -> Set<Text> {
  var runs = Set<Text>()
  for word in words(cells) {
    if word.is_address { continue }
    for run in unicode.split_where(word.text, c => unicode.is_digit(c)) {
      if not run.is_empty() { runs.add(run) }
    }
  }

  runs
}

pub fn words(cells: [Cell]) -> List<Word> {
  in_address = find_addresses(cells)
  var found = List<Word>()
  for at, cell in cells {
    is_address = in_address[at]
    is_sign = not screen.is_letter(cell.char) and not unicode.is_digit(cell.char)
    if is_sign and not is_address { continue }

    goes_on = cell.gap == :touching
      and found.last() is some(last)
      and last.end == at
      and last.is_address == is_address
    if not goes_on {
      found.push(Word { start: at, end: at, text: "", is_address })
    }

    edit word = found[found.size - 1]
    word.end = at + 1
    if not is_sign { word.text.push_char(cell.char) }
  }

  found
}

// Says whether each cell is in an address. None goes on past a gap.
pub fn find_addresses(cells: [Cell]) -> addresses.Mask {
  var mask = List<Bool>(), token = List<Char>()
  for at, cell in cells {
    token.push(cell.char)
    if cells.get(at + 1)?.gap != :touching {
      mask.append(addresses.find_in_text(token))
      token.clear()
    }
  }

  mask
}

// A word with a digit is an amount or a code, and a single Latin letter is a size or a sign.
fn needs_translating(word: Str) -> Bool {
  word.size > 1
    and not word.chars.any(c => unicode.is_digit(c))
    and not word.chars.all(c => alphabet.is_accented(c))
}
