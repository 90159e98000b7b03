// The rules for text outside the marks: what its letters, separators, addresses and words are, and
// which of those words need translating.
import unicode
import ./addresses
import ./alphabet
import ./screen { Cell, Screen, Word }

// The signs that stand between the items of a menu or a trail of links. A slash or a dot is also
// written inside a value, as in 1/9/2027 or 남·여, and is no separator there.
type SeparatorSign = bar | slash | dot

fn separator_sign(c: Char) -> SeparatorSign? {
  match c {
    '|' | '｜' | '•' | '>' | '›' | '»' => :bar
    '/' => :slash
    '·' | 'ㆍ' => :dot
    else => none
  }
}

// A letter may be of any script. Unicode also classes the separator ㆍ and the emoji ℹ️ as letters,
// but nobody reads them as such.
pub fn is_letter(c: Char) -> Bool {
  unicode.is_letter(c) and separator_sign(c) is none and c != 'ℹ'
}

pub fn is_letter_or_digit(c: Char) -> Bool { is_letter(c) or unicode.is_digit(c) }

// What may stand between short labels, from the strongest to the weakest. An `inner_dot` is one
// that isn't a separator, as in Q&A·A/S.
type Divider = separator | listed_name | address | inner_dot

pub fn has_separator(cells: [Cell]) -> Bool {
  for at in 0..cells.size {
    if dividing_sign(cells, at) == :separator { return true }
  }

  false
}

fn dividing_sign(cells: [Cell], at: Size) -> Divider? {
  sign = try separator_sign(cells[at].char)
  is_inside = at > 0 and cells[at].spacing == :touching and cells.get(at + 1)?.spacing == :touching
  match sign {
    :slash if is_inside => none
    :dot if is_inside => :inner_dot
    :bar | :slash | :dot => :separator
  }
}

// Some text, and what each of its cells is. That's worked out once, and its parts inherit it.
pub type Passage { pub readonly cells: [Cell], roles: List<Role> }

// An address may be in a listed name too, which is then its divider.
data Role { is_in_address: Bool, divider: Divider? }

// Takes no cell to be in a listed name.
pub fn Passage.new(cells: [Cell]) -> Passage {
  var roles = List<Role>(), token = List<Char>()
  roles.reserve(cells.size)
  for at, cell in cells {
    token.push(cell.char)
    if cells.get(at + 1)?.spacing == :touching { continue }

    // No address goes on past a gap.
    for is_in_address in addresses.find_in_text(token) {
      divider: Divider? = if is_in_address { :address } else { dividing_sign(cells, roles.size) }
      roles.push(Role { is_in_address, divider })
    }

    token.clear()
  }

  Passage { cells, roles }
}

// A screen, and whether each of its cells is in a listed name.
pub data OutsideText { screen: read Screen, is_listed: List<Bool> }

pub fn OutsideText.passage(self, start: Size, end: Size) -> Passage {
  var passage = Passage.new(@screen.cells[start..end])
  for at, edit role in passage.roles {
    if @is_listed[start + at] { role.divider = :listed_name }
  }

  passage
}

fn Passage.part(self, start: Size, end: Size) -> Passage {
  Passage { cells: @cells[start..end], roles: copy @roles[start..end] }
}

// Divides it at just the strongest kind of divider that it has. With none, it has no parts.
pub fn Passage.parts(self) -> List<Passage> {
  strongest =
    Divider.all.first_where(kind => @roles.any(role => role.divider == kind)) else return []
  var parts = List<Passage>(), start = 0
  for end in 0..=@cells.size {
    if end == @cells.size or @roles[end].divider == strongest {
      if start < end { parts.push(@part(start, end)) }
      start = end + 1
    }
  }

  parts
}

pub fn Passage.has_wording(self) -> Bool { @unlisted_words().any(word => needs_translating(word)) }

// A word is a run of letters and digits that isn't in an address.
fn Passage.words(self) -> List<Word> { @runs_of(is_letter_or_digit) }

pub fn Passage.unlisted_words(self) -> List<Word> {
  @words().filter(word => @roles[word.start].divider != :listed_name)
}

// The words, and each address as if it were one, in order.
pub fn Passage.words_and_addresses(self) -> List<Word> {
  found = screen.split_words(@cells, at => @roles[at].is_in_address)
  if found.is_empty() { @words() } else { (found + @words()).sorted_by(word => word.start) }
}

// The words without their digits, so that "3pcs" has something in common with "{n}pcs".
pub fn Passage.runs_of_letters(self) -> Set<Text> {
  Set.of(@runs_of(is_letter).map(run => run.text()))
}

fn Passage.runs_of(self, belongs: fn(Char) -> Bool) -> List<Word> {
  screen.split_words(@cells, at => not @roles[at].is_in_address and belongs(@cells[at].char))
}

fn needs_translating(word: Word) -> Bool {
  is_amount_or_code = word.cells.any(cell => unicode.is_digit(cell.char))

  // A single English letter is a size or a sign. Any other, such as 홈 or Ø, may be a whole word.
  is_size_or_sign = word.cells is [only] and addresses.is_english_letter(only.char)

  // This is what's left of a message, with too few letters to be taken for a remnant. Whatever else
  // is wrong with it, it has been translated.
  is_imitated = word.cells.all(cell => alphabet.is_accented(cell.char))
  not (is_amount_or_code or is_size_or_sign or is_imitated)
}
