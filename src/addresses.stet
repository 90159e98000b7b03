// Finds the web and mail addresses in a message's wording, which no translator would touch.
import ./address_rules as rules
import ./message { Part }

// Says whether each character of a part's wording is in an address. Other parts have an empty one.
pub type Mask = List<Bool>

// The characters from `start` up to `end`.
data Span { start: Size, end: Size }

const web_prefixes: List<Text> = ["http://", "https://", "www."]

// Returns a mask for each part of a message or a branch, without looking inside its choices.
pub fn find(parts: [Part]) -> List<Mask> {
  claim result.size == parts.size
  claim every index in 0..parts.size { result[index] == rules.mask(parts, index) }

  var masks = List<Mask>(), is_in_web = false
  for part in parts {
    if part is :wording(text) {
      chars = text.char_list()
      var mask = web_mask(chars, is_in_web)
      is_in_web = mask.last() else is_in_web
      add_mail(edit mask, chars)
      masks.push(mask)
    } else {
      is_in_web = is_in_web and not ends_web(part)
      masks.push([])
    }
  }

  masks
}

// `continues` means that a web address has begun in an earlier part, and hasn't ended.
fn web_mask(chars: [Char], continues: Bool) -> Mask {
  var mask = List<Bool>(), is_in_web = continues
  for at, c in chars {
    is_in_web = if is_in_web { not c.is_space() } else { starts_web(chars, at) }
    mask.push(is_in_web)
  }

  mask
}

fn starts_web(chars: [Char], at: Size) -> Bool {
  if at > 0 and is_letter_or_digit(chars[at - 1]) { return false }
  web_prefixes.any(prefix => starts_with_any_case(chars[at..], prefix))
}

fn starts_with_any_case(chars: [Char], prefix: [u8]) -> Bool {
  if chars.size < prefix.size { return false }
  for at, byte in prefix {
    if chars[at].lower_ascii() != Char(byte) { return false }
  }

  true
}

// Returns whether a web address can't go on past the whole of this part.
fn ends_web(part: Part) -> Bool {
  match part {
    :wording(text) => has_space(text)
    :escape(escape) if escape.spelling.starts_with("&") => escape.spelling != "&amp;"
    :escape(quoted) => has_space(quoted.shown)
    :value(spelling) => spelling.starts_with("<")  // a tag that stands for a component
    :tag(_) | :choice(_) => true
  }
}

fn has_space(text: Str) -> Bool { text.char_list().any(c => c.is_space()) }

fn add_mail(edit mask: Mask, chars: [Char]) {
  for sign in 0..chars.size {
    span = mail_around(chars, sign) else continue
    for at in span.start..span.end { mask[at] = true }
  }
}

// Returns the mail address whose @ is at `sign`, if there is one.
fn mail_around(chars: [Char], sign: Size) -> Span? {
  if chars[sign] != '@' { return none }
  var start = sign, end = sign + 1, has_domain = false
  while start > 0 and is_mail_char(chars[start - 1]) { start -= 1 }
  while end < chars.size and is_mail_char(chars[end]) {
    if chars[end - 1] == '.' and is_letter(chars[end]) { has_domain = true }
    end += 1
  }

  if has_domain { Span { start, end } } else { none }
}

fn is_letter(c: Char) -> Bool { c is 'a'..='z' | 'A'..='Z' }
fn is_letter_or_digit(c: Char) -> Bool { is_letter(c) or c is '0'..='9' }
fn is_mail_char(c: Char) -> Bool { is_letter_or_digit(c) or c is '.' | '_' | '+' | '-' }
