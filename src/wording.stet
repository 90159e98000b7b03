// Tells wording that needs translating from other text outside the marks, such as prices.
import unicode
import ./alphabet
import ./screen { Cell, Screen }

// Data that the tester says a screen shows outside any message, such as the names of products.
pub type KnownValues {
  values: Set<List<Text>> = Set(),  // each as its words
  word_counts: Set<Size> = Set(),
}

// Reads one value from each line.
pub fn KnownValues.new(text: Str) -> KnownValues {
  var known = KnownValues {}
  for line in text.lines() {
    value = words(Screen.new(line).cells)
    known.word_counts.add(value.size)
    known.values.add(value)
  }

  known
}

pub fn has_wording(cells: [Cell], known: KnownValues) -> Bool {
  all_words = words(cells)
  var value_end = 0
  for at, word in all_words {
    for count in known.word_counts {
      if at + count <= all_words.size and known.values.has(all_words[at..at + count]) {
        value_end = max(value_end, at + count)
      }
    }

    if at >= value_end and needs_translating(word) { return true }
  }

  false
}

// The runs of letters and digits, apart from those in web and mail addresses.
pub fn words(cells: [Cell]) -> List<Text> {
  screen.words(cells, _ => true).filter(token => not is_address(token)).flat_map(token => {
    parts = unicode.split_where(token, c => not unicode.is_letter(c) and not unicode.is_digit(c))
    parts.filter(part => not part.is_empty()).map(part => "{part}")
  })
}

fn is_address(token: Str) -> Bool {
  token.contains("://") or token.starts_with("www.") or token.has('@')
}

// A word with a digit is an amount or a code, and a single Latin letter is a size or a sign.
fn needs_translating(word: Str) -> Bool {
  word.size > 1
    and not word.chars.any(c => unicode.is_digit(c))
    and not word.chars.all(c => alphabet.is_accented(c))
}
