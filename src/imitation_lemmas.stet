// Carries what's proved of an imitation's parts over to its text.
import ./address_rules
import ./imitation_rules { is_sign, keeps_choice, keeps_part, keeps_syntax, marks, reads_as, signs }
import ./imitation_rules as rules
import ./message { Branch, Part, source_of, source_of_branches, source_of_part }

// Two texts that have the same signs. Only valid UTF-8 can be joined without changing them.
pub spec fn is_alike(a: [u8], b: [u8]) -> Bool {
  opaque

  is_utf8(a) and is_utf8(b) and signs(a) == signs(b)
}

pub proof fn signs_are_kept(source: [Part], imitated: [Part]) {
  require keeps_syntax(source, imitated)
  claim is_alike(source_of(source), source_of(imitated))

  in_first_parts(source, imitated, imitated.size)
}

proof fn in_first_parts(source: [Part], imitated: [Part], count: Int) {
  require keeps_syntax(source, imitated), 0 <= count <= imitated.size
  claim is_alike(source_of(source[..min(count, source.size)]), source_of(imitated[..count]))

  if count == 0 { return }
  last = count - 1
  in_first_parts(source, imitated, last)
  if last < source.size {
    in_part(source[last], address_rules.mask(source, last), imitated[last])
    joined(
      source_of(source[..last]),
      source_of(imitated[..last]),
      source_of_part(source[last]),
      source_of_part(imitated[last]),
    )
  } else {
    in_padding(source_of_part(imitated[last]))
    joined(source_of(source), source_of(imitated[..last]), [], source_of_part(imitated[last]))
  }
}

proof fn in_part(source: Part, mask: [Bool], imitated: Part) {
  require keeps_part(source, mask, imitated)
  claim is_alike(source_of_part(source), source_of_part(imitated))

  if source is :wording(text) and imitated is :wording(other) {
    in_wording(utf8_chars(text), mask, utf8_chars(other))
  } else if source is :choice(choice) and imitated is :choice(other) {
    in_first_branches(choice.branches, other.branches, choice.branches.size)
    enclosed(
      choice.head,
      source_of_branches(choice.branches),
      source_of_branches(other.branches),
      choice.tail,
    )
  }
}

proof fn in_first_branches(source: [Branch], imitated: [Branch], count: Int) {
  require 0 <= count <= source.size, source.size == imitated.size
  require every i in 0..source.size {
    imitated[i].selector == source[i].selector and keeps_syntax(source[i].parts, imitated[i].parts)
  }

  claim is_alike(source_of_branches(source[..count]), source_of_branches(imitated[..count]))

  if count == 0 { return }
  last = count - 1
  in_first_branches(source, imitated, last)
  signs_are_kept(source[last].parts, imitated[last].parts)
  start = source[last].selector.bytes + ['{']
  (inside, other) = (source_of(source[last].parts), source_of(imitated[last].parts))
  enclosed(start, inside, other, ['}'])
  joined(
    source_of_branches(source[..last]),
    source_of_branches(imitated[..last]),
    start + inside + ['}'],
    start + other + ['}'],
  )
}

proof fn in_wording(english: [Int], mask: [Bool], imitated: [Int]) {
  require reads_as(english, mask, imitated)
  claim english.filter(c => is_sign(c)) == imitated.filter(c => is_sign(c))
  decreases imitated.size

  if english.is_empty() or imitated.is_empty() { return }
  before = imitated[..imitated.size - 1]
  shorter = english[..english.size - 1]
  in_wording(if reads_as(shorter, mask, before) { shorter } else { english }, mask, before)
}

proof fn in_padding(text: [u8]) {
  require every byte in text { byte == '~' or byte == ' ' }
  claim is_alike([], text)
  decreases text.size

  if text.is_empty() { return }
  in_padding(text[1..])
}

proof fn enclosed(start: [u8], a: [u8], b: [u8], end: [u8]) {
  require is_utf8(start), is_alike(a, b), is_utf8(end)
  claim is_alike(start + a + end, start + b + end)
}

proof fn joined(a: [u8], b: [u8], after_a: [u8], after_b: [u8]) {
  require is_alike(a, b), is_alike(after_a, after_b)
  claim is_alike(a + after_a, b + after_b)
}

pub proof fn marks_are_signs(chars: [Int]) {
  claim chars.filter(c => rules.is_mark(c))
    == chars.filter(c => is_sign(c)).filter(c => rules.is_mark(c))
}

pub proof fn marks_of_joined(a: [u8], b: [u8]) {
  require is_utf8(a)
  claim marks(a + b) == marks(a) + marks(b)
}
