// Recognizes printf placeholders, such as %s, %1$-5s, %ld and %(name)s. Older messages have them,
// and accents would break them. A doubtful one counts as a placeholder unless it looks like a
// percentage, since a letter without an accent does less harm than a broken placeholder.
import scan

const digits = ascii_set("0123456789")
const flags = ascii_set("-+#0,(' ")
const name_bytes = ascii_set_where(c => c is 'a'..='z' | 'A'..='Z' | '0'..='9' | '_')

// Those of C, Java, Objective-C and Python, and Go's %v and %q.
const conversions = ascii_set("aAbBcCdDeEfFgGhHinoOpqrsSuUvxX@")
const sizes: List<Text> = ["hh", "ll", "h", "l", "L", "q", "j", "z", "t", ""]

// Returns the size of the placeholder that `text` starts with. Returns none for a percent sign, as
// in "20% sale", "20%sale" or "%off".
pub fn size_at_start(text: Str, follows_digit: Bool) -> Size? {
  var input = scan.new(text)
  if input.eat("%%") { return input.offset() }
  if not input.eat("%") { return none }
  has_position = eat_position(edit input)

  // A parenthesis starts one of Python's names, or else it's one of Java's flags.
  var named = copy input
  if eat_name(edit named) is some(name) {
    size = size_from_flags(named, has_position, follows_digit or name.has(' '))
    if size is not none { return size }
  }

  // Java's < repeats the last argument. Before a letter it starts a tag, as in 5%<b>off</b>.
  is_relative = input.eat("<")
  if is_relative and input.peek_byte() is some(c) and c.is_letter() { return none }
  size_from_flags(input, has_position, follows_digit or is_relative)
}

// Reads the rest of a placeholder. `is_doubtful` means that what came before it looks like prose.
fn size_from_flags(start: scan.Scanner, has_position: Bool, is_doubtful: Bool) -> Size? {
  var input = start
  given_flags = input.eat_while(flags)
  skip_amount(edit input)
  if input.eat(".") { skip_amount(edit input) }
  conversion = try eat_conversion(edit input)

  // Apple's plural placeholders look like %#@files@.
  if conversion == '@' and given_flags == "#" {
    var ahead = input
    ahead.skip_while(name_bytes)
    if ahead.eat("@") { input = ahead }
  }

  next = input.peek_byte()
  if not has_position and is_prose(given_flags, conversion, next, is_doubtful) { return none }
  input.offset()
}

// Reads the number of an argument, such as 1$.
fn eat_position(edit input: scan.Scanner) -> Bool {
  var ahead = input
  if ahead.eat_while(digits).is_empty() or not ahead.eat("$") { return false }
  input = ahead
  true
}

// Reads a name in parentheses, which can't have the syntax of ICU or of a tag in it.
fn eat_name(edit input: scan.Scanner) -> Text? {
  if not input.eat("(") { return none }
  name: Text = input.eat_chars_while(c => c is not '(' | ')' | '{' | '}' | '<' | '\'')
  if input.eat(")") { name } else { none }
}

// Skips a width or a precision, which * takes from an argument.
fn skip_amount(edit input: scan.Scanner) {
  if input.eat("*") { _ = eat_position(edit input) } else { input.skip_while(digits) }
}

// Reads a conversion and any size before it, as in lld. Java's dates, such as tY, give the t.
fn eat_conversion(edit input: scan.Scanner) -> u8? {
  for size in sizes {
    var ahead = input
    if ahead.eat(size) and ahead.peek_byte() is some(c) and conversions.has(c) {
      _ = ahead.next()
      input = ahead
      return c
    }
  }

  if not (input.eat("t") or input.eat("T")) { return none }
  if input.next() is some('a'..='z' | 'A'..='Z') { 't' } else { none }
}

fn is_prose(given_flags: Str, conversion: u8, next: u8?, is_doubtful: Bool) -> Bool {
  is_decimal = conversion is 'd' | 'i' | 'u' | 'e' | 'E' | 'f' | 'F' | 'g' | 'G'
  starts_word = match (conversion, next) {
    ('a'..='z', some('a'..='z')) | ('A'..='Z', some('a'..='z' | 'A'..='Z')) => true
    else => false
  }

  if given_flags.has(' ') { return is_doubtful or starts_word or not is_decimal }
  if given_flags.has('\'') and not is_decimal { return true }
  if given_flags.has('(') {
    return starts_word or not (is_decimal or conversion is 'o' | 'x' | 'X')
  }

  starts_word and (is_doubtful or conversion is 'o' | 'O')
}
