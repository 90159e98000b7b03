// What an address is. Claims use these terms, and no code does. Characters are code points.
import ./imitation_rules { is_english_letter }
import ./message { Part }

// Says whether each character of the wording at `index` is in an address.
pub spec fn mask(parts: [Part], index: Int) -> [Bool] {
  some(:wording(wording)) = parts.get(index) else return []
  text = utf8_chars(wording)
  continues = ends_in_web(parts[..index])
  range_list(0, text.size).map(at => is_in_web(text, continues, at) or is_in_mail(text, at))
}

// The parts' own wording has an address, whatever is in their choices.
pub spec fn has_address(parts: [Part]) -> Bool {
  any index in 0..parts.size { mask(parts, index).has(true) }
}

// A web address has begun in these parts, and nothing has ended it.
pub spec fn ends_in_web(parts: [Part]) -> Bool {
  last = parts.last() else return false
  continues = ends_in_web(parts[..parts.size - 1])
  match last {
    :wording(text) => is_in_web(utf8_chars(text), continues, utf8_chars(text).size - 1)
    :escape(escape) if escape.spelling.starts_with("&") => continues and escape.spelling == "&amp;"
    :escape(quoted) => continues and has_no_space(utf8_chars(quoted.shown))
    :value(spelling) => continues and not spelling.starts_with("<")
    :tag(_) | :choice(_) => false
  }
}

// `continues` means that a web address runs on into the text from an earlier part.
pub spec fn is_in_web(text: [Int], continues: Bool, at: Int) -> Bool {
  (continues and is_unbroken(text, 0, at))
    or any start in 0..=at { starts_web(text, start) and is_unbroken(text, start, at) }
}

pub spec fn starts_web(text: [Int], at: Int) -> Bool {
  not (text.get(at - 1) is some(before) and is_english_letter_or_digit(before))
    and (spells(text, at, "http://") or spells(text, at, "https://") or spells(text, at, "www."))
}

// The text has the word at that place, in any case.
pub spec fn spells(text: [Int], at: Int, word: [u8]) -> Bool {
  every i in 0..word.size {
    text.get(at + i) is some(c) and (if 'A' <= c <= 'Z' { c - 'A' + 'a' } else { c }) == word[i]
  }
}

pub spec fn is_unbroken(text: [Int], first: Int, last: Int) -> Bool {
  every at in first..=last { text.get(at) is some(c) and not is_space(c) }
}

pub spec fn has_no_space(text: [Int]) -> Bool {
  every c in text { not is_space(c) }
}

// Unicode's White_Space.
pub spec fn is_space(c: Int) -> Bool {
  0x9 <= c <= 0xd
    or 0x2000 <= c <= 0x200a
    or c is 0x20 | 0x85 | 0xa0 | 0x1680 | 0x2028 | 0x2029 | 0x202f | 0x205f | 0x3000
}

pub spec fn is_in_mail(text: [Int], at: Int) -> Bool {
  any sign in 0..text.size { is_mail_sign(text, sign) and adjoins(text, sign, at) }
}

// An @, where what adjoins it on the right includes a dot followed by a letter.
pub spec fn is_mail_sign(text: [Int], sign: Int) -> Bool {
  text.get(sign) == Int('@') and any at in sign + 1..text.size {
    adjoins(text, sign, at) and text.get(at - 1) == Int('.') and is_english_letter(text[at])
  }
}

// From the sign to `at`, on either side, there are only the characters of a mail address.
pub spec fn adjoins(text: [Int], sign: Int, at: Int) -> Bool {
  every i in min(sign, at)..=max(sign, at) {
    i == sign or (text.get(i) is some(c) and is_mail_char(c))
  }
}

pub spec fn is_mail_char(c: Int) -> Bool {
  is_english_letter_or_digit(c) or c == '.' or c == '_' or c == '+' or c == '-'
}

pub spec fn is_english_letter_or_digit(c: Int) -> Bool { is_english_letter(c) or '0' <= c <= '9' }
