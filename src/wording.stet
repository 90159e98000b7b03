// Tells wording that needs translating from other text outside the marks, such as prices.
import unicode
import ./alphabet
import ./screen { Cell }

pub fn has_wording(cells: [Cell]) -> Bool { words(cells).any(word => needs_translating(word)) }

// The runs of letters and digits, apart from those in web and mail addresses.
pub fn words(cells: [Cell]) -> List<Text> {
  screen.words(cells, _ => true).filter(token => not is_address(token)).flat_map(token => {
    parts = unicode.split_where(token, c => not unicode.is_letter(c) and not unicode.is_digit(c))
    parts.filter(part => not part.is_empty()).map(part => "{part}")
  })
}

fn is_address(token: Str) -> Bool {
  token.contains("://") or token.starts_with("www.") or token.has('@')
}

// A word with a digit is an amount or a code, and a single Latin letter is a size or a sign.
fn needs_translating(word: Str) -> Bool {
  word.size > 1
    and not word.chars.any(c => unicode.is_digit(c))
    and not word.chars.all(c => alphabet.is_accented(c))
}
