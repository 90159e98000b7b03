// Finds the web and mail addresses in a message or on a screen, which no translator would touch.
import ./address_rules as rules
import ./message { Part }

// Says whether each character of a part's wording is in an address. Other parts have an empty one.
pub type Mask = List<Bool>

// The characters from `start` up to `end`.
data Span { start: Size, end: Size }

spec fn codes(chars: [Char]) -> [Int] { chars.map(c => Int(u32(c))) }

// Returns a mask for each part of a message or a branch, without looking inside its choices.
pub fn find(parts: [Part]) -> List<Mask> {
  claim result.size == parts.size
  claim every index in 0..parts.size { result[index] == rules.mask(parts, index) }

  var masks = List<Mask>(), is_in_web = false
  for index, part in parts {
    invariant masks.size == index and is_in_web == rules.ends_in_web(parts[..index])
    invariant every done in 0..index { masks[done] == rules.mask(parts, done) }

    if part is :wording(text) {
      chars = text.char_list()
      var mask = web_mask(chars, is_in_web)
      is_in_web = mask.last() else is_in_web
      add_mail(edit mask, chars)
      masks.push(mask)
    } else {
      is_in_web = is_in_web and not ends_web(part)
      masks.push([])
    }
  }

  masks
}

// The same for text that has no syntax, such as a screen's.
pub fn find_in_text(chars: [Char]) -> Mask {
  claim result.size == chars.size
  claim every at in 0..chars.size {
    result[at] == (rules.is_in_web(codes(chars), false, at) or rules.is_in_mail(codes(chars), at))
  }

  var mask = web_mask(chars, false)
  add_mail(edit mask, chars)
  mask
}

// `continues` means that a web address has begun in an earlier part, and hasn't ended.
fn web_mask(chars: [Char], continues: Bool) -> Mask {
  claim result.size == chars.size
  claim every at in 0..chars.size { result[at] == rules.is_in_web(codes(chars), continues, at) }

  var mask = List<Bool>(), is_in_web = continues
  mask.reserve(chars.size)
  for at, c in chars {
    invariant mask.size == at and is_in_web == rules.is_in_web(codes(chars), continues, at - 1)
    invariant every done in 0..at { mask[done] == rules.is_in_web(codes(chars), continues, done) }

    is_in_web = if is_in_web { not c.is_space() } else { starts_web(chars, at) }
    mask.push(is_in_web)
  }

  mask
}

fn starts_web(chars: [Char], at: Size) -> Bool {
  claim result == rules.starts_web(codes(chars), at)

  if at > 0 and is_english_letter_or_digit(chars[at - 1]) { return false }
  spells(chars, at, "http://") or spells(chars, at, "https://") or spells(chars, at, "www.")
}

// Returns whether `word`, which is in lower case, is at that place in any case.
fn spells(chars: [Char], at: Size, word: [u8]) -> Bool {
  claim result == rules.spells(codes(chars), at, word)

  for index, byte in word {
    c = chars.get(at + index) else return false
    if c.lower_ascii() != Char(byte) { return false }
  }

  true
}

// Returns whether a web address can't go on past the whole of this part.
fn ends_web(part: Part) -> Bool {
  match part {
    :wording(text) => has_space(text)
    :escape(escape) if escape.spelling.starts_with("&") => escape.spelling != "&amp;"
    :escape(quoted) => has_space(quoted.shown)
    :value(spelling) => spelling.starts_with("<")  // a tag that stands for a component
    :tag(_) | :choice(_) => true
  }
}

fn has_space(text: Str) -> Bool {
  claim result == not rules.has_no_space(utf8_chars(text))

  text.char_list().any(c => c.is_space())
}

fn add_mail(edit mask: Mask, chars: [Char]) {
  proved require mask.size == chars.size
  claim mask.size == chars.size
  claim every at in 0..chars.size {
    mask[at] == ((old mask)[at] or rules.is_in_mail(codes(chars), at))
  }

  for sign in 0..chars.size {
    span = mail_around(chars, sign) else continue
    mask[span.start..span.end].fill(true)
  }
}

// Returns the mail address whose @ is at `sign`, if there is one.
fn mail_around(chars: [Char], sign: Size) -> Span? {
  claim (result is not none) == rules.is_mail_sign(codes(chars), sign)
  claim if result is some(span) {
    span.start <= span.end <= chars.size and every at in 0..chars.size {
      (span.start <= at < span.end) == rules.adjoins(codes(chars), sign, at)
    }
  }

  if chars[sign] != '@' { return none }
  var start = sign, end = sign + 1, has_domain = false
  while start > 0 and is_mail_char(chars[start - 1]) { start -= 1 }
  while end < chars.size and is_mail_char(chars[end]) {
    if chars[end - 1] == '.' and is_english_letter(chars[end]) { has_domain = true }
    end += 1
  }

  if has_domain { Span { start, end } } else { none }
}

pub fn is_english_letter(c: Char) -> Bool { c is 'a'..='z' | 'A'..='Z' }
fn is_english_letter_or_digit(c: Char) -> Bool { is_english_letter(c) or c is '0'..='9' }
fn is_mail_char(c: Char) -> Bool { is_english_letter_or_digit(c) or c is '.' | '_' | '+' | '-' }
