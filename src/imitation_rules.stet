// What an imitation has to be. The claims in imitation.stet use these terms, and no code does.
import ./address_rules
import ./message { Choice, Part }

// What stands for a to z, and for A to Z. This is written out apart from alphabet.stet, so
// that a slip there is noticed.
const imitation_letters: List<Int> =
  "ȧḃċḋẽḟǧḣǐĵǩḻṁṅǒṗɋṙṡṫǔṽẇẋẏẑȦḂĊḊẼḞǦḢǏĴǨḺṀṄǑṖɊṘṠṪǓṼẆẊẎẐ".char_list().map(c => Int(c))

// Characters are given as code points, as `utf8_chars` lists them.
pub spec fn is_english_letter(c: Int) -> Bool { 'a' <= c <= 'z' or 'A' <= c <= 'Z' }

// This is for a screen's cells, which are in lower case.
pub spec fn is_imitation_letter(c: Int) -> Bool { imitation_letters[..26].has(c) }

pub spec fn with_accent(c: Int) -> Int {
  if not is_english_letter(c) { return c }
  imitation_letters[if c >= 'a' { c - 'a' } else { c - 'A' + 26 }]
}

// A sign is anything but a letter of either language, or a character that padding has. So it may be
// a brace, a quote, a digit or a mark. `keeps_syntax` says just where a space or a ~ may be added.
pub spec fn is_sign(c: Int) -> Bool {
  not (is_english_letter(c) or imitation_letters.has(c) or c == '~' or c == ' ')
}

pub spec fn is_mark(c: Int) -> Bool { c == Int('⟦') or c == Int('⟧') }
pub spec fn signs(text: [u8]) -> [Int] { utf8_chars(text).filter(c => is_sign(c)) }
pub spec fn marks(text: [u8]) -> [Int] { utf8_chars(text).filter(c => is_mark(c)) }

// The imitation can still be read as the English. Each English letter that the mask doesn't put in
// an address has its accent and may be repeated, and every other character is there once,
// unchanged.
pub spec fn reads_as(english: [Int], mask: [Bool], imitated: [Int]) -> Bool {
  decreases imitated.size

  if english.is_empty() or imitated.is_empty() { return english.is_empty() and imitated.is_empty() }
  last = english[english.size - 1]
  before = imitated[..imitated.size - 1]
  is_imitated = is_english_letter(last) and mask.get(english.size - 1) != true
  imitated[imitated.size - 1] == (if is_imitated { with_accent(last) } else { last })
    and (reads_as(english[..english.size - 1], mask, before)
      or (is_imitated and reads_as(english, mask, before)))
}

// Padding is all ~, except that it starts with a space in a branch that has an address.
pub spec fn is_padding(part: Part, has_address: Bool) -> Bool {
  part is :wording(text) and every at in 0..text.size {
    text.bytes[at] == if at == 0 and has_address { ' ' } else { '~' }
  }
}

// The imitation has the source's parts in the same order, and differs only in its accents, its
// repeated letters and any padding at the end of a branch.
pub spec fn keeps_syntax(source: [Part], imitated: [Part]) -> Bool {
  source.size <= imitated.size <= source.size + 1
    and (every i in 0..source.size {
      keeps_part(source[i], address_rules.mask(source, i), imitated[i])
    })
    and every i in source.size..imitated.size {
      is_padding(imitated[i], address_rules.has_address(source))
    }
}

pub spec fn keeps_part(source: Part, mask: [Bool], imitated: Part) -> Bool {
  match source {
    :wording(text) =>
      imitated is :wording(other) and reads_as(utf8_chars(text), mask, utf8_chars(other))
    :choice(choice) => imitated is :choice(other) and keeps_choice(choice, other)
    :escape(_) | :value(_) | :tag(_) => imitated == source
  }
}

pub spec fn keeps_choice(source: Choice, imitated: Choice) -> Bool {
  imitated.head == source.head
    and imitated.tail == source.tail
    and imitated.branches.size == source.branches.size
    and every i in 0..source.branches.size {
      imitated.branches[i].selector == source.branches[i].selector
        and keeps_syntax(source.branches[i].parts, imitated.branches[i].parts)
    }
}

// The characters that a branch shows by itself, without its values or the branches inside it.
pub spec fn branch_length(parts: [Part]) -> Int { parts.sum(part => part_length(part)) }

pub spec fn part_length(part: Part) -> Int {
  match part {
    :wording(text) => text.char_count()
    :escape(escape) => escape.shown.char_count()
    :value(_) | :tag(_) | :choice(_) => 0
  }
}

// The message itself and every branch in it, at any depth, are `percent` longer, rounded up.
pub spec fn has_grown(source: [Part], imitated: [Part], percent: Int) -> Bool {
  wanted = branch_length(source) * (100 + percent)
  wanted <= branch_length(imitated) * 100 < wanted + 100
    and source.size <= imitated.size
    and every i in 0..source.size { part_has_grown(source[i], imitated[i], percent) }
}

pub spec fn part_has_grown(source: Part, imitated: Part, percent: Int) -> Bool {
  :choice(choice) = source else return true
  imitated is :choice(other) and choice_has_grown(choice, other, percent)
}

pub spec fn choice_has_grown(source: Choice, imitated: Choice, percent: Int) -> Bool {
  imitated.branches.size == source.branches.size and every i in 0..source.branches.size {
    has_grown(source.branches[i].parts, imitated.branches[i].parts, percent)
  }
}
