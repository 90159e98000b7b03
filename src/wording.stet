// Tells wording that needs translating from other text outside the marks, such as prices.
import unicode
import ./addresses
import ./alphabet
import ./screen { Cell, Screen }

// Data that the tester says a screen shows outside any message, such as the names of products.
pub type KnownValues {
  values: Set<List<Text>> = Set(),  // each as its words
  word_counts: Set<Size> = Set(),
}

// Reads one value from each line.
pub fn KnownValues.new(text: Str) -> KnownValues {
  var known = KnownValues {}
  for line in text.lines() {
    value = words(Screen.new(line).cells)
    known.word_counts.add(value.size)
    known.values.add(value)
  }

  known
}

pub fn has_wording(cells: [Cell], known: KnownValues) -> Bool {
  unlisted_words(cells, known).any(word => needs_translating(word))
}

pub fn has_letters(cells: [Cell], known: KnownValues) -> Bool {
  unlisted_words(cells, known).any(word => word.chars.any(c => screen.is_letter(c)))
}

// The words that aren't part of a known value.
fn unlisted_words(cells: [Cell], known: KnownValues) -> List<Text> {
  all_words = words(cells)
  var unlisted = List<Text>(), value_end = 0
  for at, word in all_words {
    for count in known.word_counts {
      if at + count <= all_words.size and known.values.has(all_words[at..at + count]) {
        value_end = max(value_end, at + count)
      }
    }

    if at >= value_end { unlisted.push(word) }
  }

  unlisted
}

// The words without their digits, so that "3pcs" has something in common with "{n}pcs".
pub fn runs_of_letters(cells: [Cell]) -> Set<Text> {
  Set.of(words(cells).flat_map(word => runs(word, c => screen.is_letter(c))))
}

// The runs of letters and digits, apart from those in web and mail addresses.
fn words(cells: [Cell]) -> List<Text> {
  in_address = find_addresses(cells)
  var found = List<Text>(), is_in_word = false
  for at, cell in cells {
    goes_on = is_in_word and cell.gap == :touching
    is_in_word = not in_address[at] and (screen.is_letter(cell.char) or unicode.is_digit(cell.char))
    if not is_in_word { continue }
    if not goes_on { found.push("") }
    found[found.size - 1].push_char(cell.char)
  }

  found
}

// Says whether each cell is in an address. None goes on past a gap.
fn find_addresses(cells: [Cell]) -> addresses.Mask {
  var mask = List<Bool>(), token = List<Char>()
  for at, cell in cells {
    token.push(cell.char)
    if cells.get(at + 1)?.gap != :touching {
      mask.append(addresses.find_in_text(token))
      token.clear()
    }
  }

  mask
}

fn runs(text: Str, belongs: fn(Char) -> Bool) -> List<Text> {
  parts = unicode.split_where(text, c => not belongs(c))
  parts.filter(part => not part.is_empty()).map(part => "{part}")
}

// A word with a digit is an amount or a code, and a single Latin letter is a size or a sign.
fn needs_translating(word: Str) -> Bool {
  word.size > 1
    and not word.chars.any(c => unicode.is_digit(c))
    and not word.chars.all(c => alphabet.is_accented(c))
}
