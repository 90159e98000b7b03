// Tells wording that needs translating from other text outside the marks, such as prices.
import unicode
import ./alphabet
import ./screen { Cell, Screen }

// Data that the tester says a screen shows outside any message, such as the names of products.
pub type KnownValues {
  values: Set<List<Text>> = Set(),  // each as its words
  word_counts: Set<Size> = Set(),
}

// Reads one value from each line.
pub fn KnownValues.new(text: Str) -> KnownValues {
  var known = KnownValues {}
  for line in text.lines() {
    value = words(Screen.new(line).cells)
    known.word_counts.add(value.size)
    known.values.add(value)
  }

  known
}

pub fn has_wording(cells: [Cell], known: KnownValues) -> Bool {
  unlisted_words(cells, known).any(word => needs_translating(word))
}

pub fn has_letters(cells: [Cell], known: KnownValues) -> Bool {
  unlisted_words(cells, known).any(word => word.chars.any(c => unicode.is_letter(c)))
}

// The words that aren't part of a known value.
fn unlisted_words(cells: [Cell], known: KnownValues) -> List<Text> {
  all_words = words(cells)
  var unlisted = List<Text>(), value_end = 0
  for at, word in all_words {
    for count in known.word_counts {
      if at + count <= all_words.size and known.values.has(all_words[at..at + count]) {
        value_end = max(value_end, at + count)
      }
    }

    if at >= value_end { unlisted.push(word) }
  }

  unlisted
}

// The words without their digits, so that "3pcs" has something in common with "{n}pcs".
pub fn runs_of_letters(cells: [Cell]) -> Set<Text> {
  Set.of(words(cells).flat_map(word => runs(word, c => unicode.is_letter(c))))
}

// The runs of letters and digits, apart from those in web and mail addresses.
fn words(cells: [Cell]) -> List<Text> {
  screen.words(cells, _ => true).filter(token => not is_address(token)).flat_map(token => {
    runs(token, c => unicode.is_letter(c) or unicode.is_digit(c))
  })
}

fn runs(text: Str, belongs: fn(Char) -> Bool) -> List<Text> {
  parts = unicode.split_where(text, c => not belongs(c))
  parts.filter(part => not part.is_empty()).map(part => "{part}")
}

fn is_address(token: Str) -> Bool {
  token.contains("://") or token.starts_with("www.") or token.has('@')
}

// A word with a digit is an amount or a code, and a single Latin letter is a size or a sign.
fn needs_translating(word: Str) -> Bool {
  word.size > 1
    and not word.chars.any(c => unicode.is_digit(c))
    and not word.chars.all(c => alphabet.is_accented(c))
}
