// The rules for text outside the marks: what its letters, separators, addresses and words are, and
// which of those words need translating.
import unicode
import ./addresses
import ./alphabet
import ./screen { Cell, Word }

// The signs that stand between the items of a menu or a trail of links. A slash or a dot is also
// written inside a value, as in 1/9/2027 or 남·여, and is no separator there.
type SeparatorSign = bar | slash | dot

fn separator_sign(c: Char) -> SeparatorSign? {
  match c {
    '|' | '｜' | '•' | '>' | '›' | '»' => :bar
    '/' => :slash
    '·' | 'ㆍ' => :dot
    else => none
  }
}

// A letter may be of any script. Unicode also classes the separator ㆍ and the emoji ℹ️ as letters,
// but nobody reads them as such.
pub fn is_letter(c: Char) -> Bool {
  unicode.is_letter(c) and separator_sign(c) is none and c != 'ℹ'
}

pub fn is_letter_or_digit(c: Char) -> Bool { is_letter(c) or unicode.is_digit(c) }

// What may stand between short labels, from the strongest to the weakest. An `inner_dot` is one
// that isn't a separator, as in Q&A·A/S.
pub type Divider = separator | listed_name | address | inner_dot

pub fn has_separator(cells: [Cell]) -> Bool {
  for at in 0..cells.size {
    if dividing_sign(cells, at) == :separator { return true }
  }

  false
}

pub fn dividing_sign(cells: [Cell], at: Size) -> Divider? {
  sign = try separator_sign(cells[at].char)
  is_inside = at > 0 and cells[at].gap == :touching and cells.get(at + 1)?.gap == :touching
  match sign {
    :slash if is_inside => none
    :dot if is_inside => :inner_dot
    :bar | :slash | :dot => :separator
  }
}

// `is_listed` says whether each of the cells is in a listed name.
pub fn has_wording(cells: [Cell], is_listed: [Bool]) -> Bool {
  words(cells).any(word => not is_listed[word.start] and needs_translating(word))
}

// The words without their digits, so that "3pcs" has something in common with "{n}pcs".
pub fn runs_of_letters(cells: [Cell]) -> Set<Text> {
  in_address = find_addresses(cells)
  runs = screen.split_words(cells, at => not in_address[at] and is_letter(cells[at].char))
  Set.of(runs.map(run => run.text()))
}

// A word is a run of letters and digits that isn't in an address.
pub fn words(cells: [Cell]) -> List<Word> {
  in_address = find_addresses(cells)
  screen.split_words(cells, at => not in_address[at] and is_letter_or_digit(cells[at].char))
}

// The words, and each address as if it were one, in order.
pub fn words_and_addresses(cells: [Cell]) -> List<Word> {
  in_address = find_addresses(cells)
  (words(cells) + screen.split_words(cells, at => in_address[at])).sorted_by(word => word.start)
}

// Says whether each cell is in an address. None goes on past a gap.
pub fn find_addresses(cells: [Cell]) -> addresses.Mask {
  var mask = List<Bool>(), token = List<Char>()
  for at, cell in cells {
    token.push(cell.char)
    if cells.get(at + 1)?.gap != :touching {
      mask.append(addresses.find_in_text(token))
      token.clear()
    }
  }

  mask
}

fn needs_translating(word: Word) -> Bool {
  is_amount_or_code = word.cells.any(cell => unicode.is_digit(cell.char))

  // A single English letter is a size or a sign. Any other, such as 홈 or Ø, may be a whole word.
  is_size_or_sign = word.cells is [only] and addresses.is_english_letter(only.char)

  // This is what's left of a message, with too few letters to be taken for a remnant. Whatever else
  // is wrong with it, it has been translated.
  is_imitated = word.cells.all(cell => alphabet.is_accented(cell.char))
  not (is_amount_or_code or is_size_or_sign or is_imitated)
}
