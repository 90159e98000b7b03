// Parses messages in ICU MessageFormat with tags. Each part keeps its exact spelling, so writing a
// parsed message gives back the same text.
import html
import scan
import unicode
import ./directives

pub type Part =
  | wording(Text)   // plain text, which a translator would replace
  | escape(Escape)  // text that's spelled differently from how it's shown, such as '' or &amp;
  | value(Text)     // a placeholder, such as {name}, # or %s
  | tag(Text)       // an opening or closing tag, with its attributes
  | choice(Choice)  // a plural, selectordinal or select

pub data Escape { spelling: Text, shown: Text }

// In "{n, plural, one {a} other {b} }", the head is "{n, plural," and the tail is " }".
pub data Choice { head: Text, branches: List<Branch>, tail: Text }

// The selector includes the white space around it, as in " one ".
pub data Branch { selector: Text, parts: List<Part> }

const blank = ascii_set(" \t\r\n")
const digits = ascii_set("0123456789")
const plural_categories: List<Text> = ["zero", "one", "two", "few", "many", "other"]

// These tags have no closing tag, and show no text.
const void_tags: List<Text> = ["br", "hr", "wbr"]

// The text that the parts stand for.
pub spec fn source_of(parts: [Part]) -> [u8] { parts.flat_map(part => source_of_part(part)) }

pub spec fn source_of_part(part: Part) -> [u8] {
  match part {
    :wording(text) | :value(text) | :tag(text) => text.bytes
    :escape(escape) => escape.spelling.bytes
    :choice(choice) => choice.head.bytes + source_of_branches(choice.branches) + choice.tail.bytes
  }
}

pub spec fn source_of_branches(branches: [Branch]) -> [u8] {
  branches.flat_map(branch => branch.selector.bytes + ['{'] + source_of(branch.parts) + ['}'])
}

// The scanner is somewhere in its text, and has the rest of it left.
spec fn is_in_step(input: scan.Scanner) -> Bool {
  input.rest.bytes == input.text.bytes[input.text.size - input.rest.size..]
}

// The scanner went from `before` to `after` by reading exactly `source`.
spec fn has_read(before: scan.Scanner, after: scan.Scanner, source: [u8]) -> Bool {
  after.text == before.text and is_in_step(after) and before.rest.bytes == source + after.rest.bytes
}

spec fn has_moved_on(before: scan.Scanner, after: scan.Scanner) -> Bool {
  after.text == before.text and is_in_step(after) and after.rest.size <= before.rest.size
}

spec fn source_if_any(part: Part?) -> [u8] {
  if part is some(found) { source_of_part(found) } else { [] }
}

pub fn parse(text: Str) -> List<Part> {
  claim if succeeds { source_of(result) == text.bytes }

  var input = scan.new(text)
  parts = parse_parts(edit input, false) catch TooDeep(_) {
    fail input.error("the branches are nested too deeply")
  }

  if not input.is_at_end() { fail input.error("this \} has nothing to close") }
  parts
}

pub fn write(parts: [Part]) -> Text {
  claim result.bytes == source_of(parts)

  var text = ""
  for part in parts {
    match part {
      :wording(spelling) | :value(spelling) | :tag(spelling) => text.add(spelling)
      :escape(escape) => text.add(escape.spelling)
      :choice(choice) => text.add("{choice.head}{write_branches(choice.branches)}{choice.tail}")
    }
  }

  text
}

fn write_branches(branches: [Branch]) -> Text {
  claim result.bytes == source_of_branches(branches)

  var text = ""
  for branch in branches { text.add("{branch.selector}\{{write(branch.parts)}\}") }

  text
}

// The plain text of every branch, in order.
pub fn wordings(parts: [Part]) -> List<Text> {
  parts.flat_map(part => match part {
    :wording(text) => List.filled(1, text)
    :choice(choice) => choice.branches.flat_map(branch => wordings(branch.parts))
    :escape(_) | :value(_) | :tag(_) => List<Text>()
  })
}

pub fn Choice.argument(self) -> Str { unicode.trim(@head.trim_prefix("\{").cut(',').0) }

pub fn Branch.name(self) -> Str { unicode.trim(@selector) }

// Reads up to the end of the message, or the brace that ends the branch.
fn parse_parts(edit input: scan.Scanner, is_in_plural: Bool) -> List<Part> {
  proved require is_in_step(input)
  claim if succeeds { has_read(old input, input, source_of(result)) }

  max_depth 200  // This only protects the stack. Real messages have two or three levels.

  var parts = List<Part>(), previous: Char? = none
  while input.peek() is some(c) and c != '}' {
    invariant has_read(old input, input, source_of(parts))

    syntax = match c {
      '{' => some(parse_argument(edit input, is_in_plural))
      '#' if is_in_plural and input.eat("#") => some(Part.value("#"))
      '\'' => parse_quote(edit input, is_in_plural)
      '<' => parse_tag(edit input)
      '&' => parse_entity(edit input)
      '%' => parse_printf(edit input, previous is some(before) and before.is_digit())
      else => none
    }

    if syntax is some(part) {
      parts.push(part)
    } else {
      _ = input.next()
      add_wording(edit parts, c)
    }

    previous = c
  }

  parts
}

fn add_wording(edit parts: List<Part>, c: Char) {
  claim source_of(parts) == source_of(old parts) + "{c}".bytes

  if not parts.is_empty() and edit parts[parts.size - 1] is :wording(text) {
    text.push_char(c)
  } else {
    parts.push(:wording("{c}"))
  }
}

fn parse_argument(edit input: scan.Scanner, is_in_plural: Bool) -> Part {
  proved require is_in_step(input)
  claim if succeeds { has_read(old input, input, source_of_part(result)) }

  start = input.offset()
  input.expect_token("\{")
  _ = parse_name(edit input, "the name of a placeholder")
  if eat_token(edit input, ",") {
    kind = parse_name(edit input, "a type, such as number or plural")
    if kind == "plural" or kind == "selectordinal" or kind == "select" {
      input.expect_token(",")
      return :choice(parse_choice(edit input, start, kind != "select", is_in_plural))
    }

    // This older kind has branches without braces, so they'd pass as a style.
    if kind.lower_ascii() == "choice" {
      fail input.error_at(start, "choice isn't supported, so write this as a plural")
    }

    if eat_token(edit input, ",") { skip_style(edit input) }
  }

  if not eat_token(edit input, "}") { fail input.error("expected \} to end the placeholder") }
  :value(input.text_since(start))
}

fn parse_name(edit input: scan.Scanner, expected: Str) -> Text {
  proved require is_in_step(input)
  claim if succeeds { has_moved_on(old input, input) }

  input.skip_while(blank)
  name = input.eat_chars_while(c => not c.is_space() and c is not '{' | '}' | ',' | '\'' | '<')
  if name.is_empty() { fail input.error("expected {expected}") }
  name
}

// Skips a style such as `::currency/KRW` or `h 'o''clock'`. It stops at an opening brace too, so
// that the branches of a misspelled plural are refused instead of passing as a style.
fn skip_style(edit input: scan.Scanner) {
  proved require is_in_step(input)
  claim has_moved_on(old input, input)

  var is_quoted = false
  while input.peek() is some(c) and (is_quoted or c is not '{' | '}') {
    if c == '\'' { is_quoted = not is_quoted }
    _ = input.next()
  }
}

// `start` is where the choice's opening brace is.
fn parse_choice(
  edit input: scan.Scanner,
  start: Size,
  is_plural: Bool,
  is_in_plural: Bool,
) -> Choice {
  proved require is_in_step(input) and start <= input.offset() and input.text.is_boundary(start)
  claim if succeeds {
    has_moved_on(old input, input)
      and source_of_part(:choice(result)) == input.text.bytes[start..input.offset()]
  }

  if is_plural { skip_offset(edit input) }
  head: Text = input.text_since(start)
  var branches = List<Branch>(), names = Set<Text>(), end = input.offset()
  while not eat_token(edit input, "}") {
    invariant has_moved_on(old input, input) and start <= end and end == input.offset()
    invariant head.bytes + source_of_branches(branches) == input.text.bytes[start..end]

    prove input.text.is_boundary(end)
    name_start = input.offset()
    name = parse_name(edit input, "a selector, or \} to end the branches")
    if is_plural and not is_plural_selector(name) {
      fail input.error_at(name_start, "expected zero, one, two, few, many, other or =NUMBER")
    }

    if names.has(name) {
      fail input.error_at(name_start, "the branch {name} appears twice")
    }

    names.add(name)
    skip_space(edit input)
    selector: Text = input.text_since(end)
    if not input.eat("\{") { fail input.error("expected `\{`") }
    parts = parse_parts(edit input, is_plural or is_in_plural)
    if not input.eat("}") { fail input.error("expected \} to end the branch") }
    branches.push(Branch { selector, parts })
    end = input.offset()
  }

  if not names.has("other") { fail input.error_at(start, "the branch other is missing") }
  Choice { head, branches, tail: input.text_since(end) }
}

fn skip_offset(edit input: scan.Scanner) {
  proved require is_in_step(input)
  claim if succeeds { has_moved_on(old input, input) }

  var ahead = input
  if not eat_token(edit ahead, "offset:") { return }
  if ahead.eat_word(digits).is_empty() { fail ahead.error("expected a number after offset:") }
  input = ahead
}

fn is_plural_selector(name: Str) -> Bool {
  if name.strip_prefix("=") is some(number) { return number.to_float() is not none }
  plural_categories.has(name)
}

// Returns none for an apostrophe that's just an apostrophe, as in "don't".
fn parse_quote(edit input: scan.Scanner, is_in_plural: Bool) -> Part? {
  proved require is_in_step(input)
  claim if succeeds { has_read(old input, input, source_if_any(result)) }

  start = input.offset()
  if input.eat("''") { return :escape(Escape { spelling: "''", shown: "'" }) }
  var ahead = input, shown = ""
  _ = ahead.next()
  first = try ahead.peek()
  if not (first is '{' | '}' | '<' | '>' or (first == '#' and is_in_plural)) { return none }
  loop {
    shown.add(ahead.eat_until('\''))
    if ahead.eat("''") {
      shown.push('\'')
    } else if ahead.eat("'") {
      break
    } else {
      fail input.error("this apostrophe starts a quote that isn't closed, so write '' to show it")
    }
  }

  input = ahead
  :escape(Escape { spelling: input.text_since(start), shown })
}

// Returns none for a less-than sign, as in "<5 min". A numbered tag, such as <0>, has no
// attributes.
fn parse_tag(edit input: scan.Scanner) -> Part? {
  proved require is_in_step(input)
  claim if succeeds { has_read(old input, input, source_if_any(result)) }

  start = input.offset()
  var ahead = input
  _ = ahead.eat("</") or ahead.eat("<")
  name = ahead.eat_chars_while(c => c is 'a'..='z' | 'A'..='Z' | '0'..='9' | '-' | '_')
  first = try name.get(0)
  if first.is_letter() {
    if not skip_attributes(edit ahead) { fail input.error("this tag has no closing >") }
  } else if not (eat_token(edit ahead, ">") or eat_token(edit ahead, "/>")) {
    return none
  }

  input = ahead
  spelling = input.text_since(start)

  // <price/> and <price></price> stand for a component, which may show any text.
  is_empty = spelling.ends_with("/>") or is_closed_at_once(spelling, input.rest)
  if is_empty and not void_tags.has(name.lower_ascii()) { :value(spelling) } else { :tag(spelling) }
}

// Returns whether `tag` is an opening one, and `rest` starts with its own closing tag.
fn is_closed_at_once(tag: Str, rest: Str) -> Bool {
  if tag.starts_with("</") or not rest.starts_with("</") { return false }
  name_end = tag.find_in(blank) else tag.size - 1
  (closed, some(_)) = rest[2..].cut('>') else return false
  closed.trim_end().equals_no_case_ascii(tag[1..name_end])
}

// Skips to just past the > that ends a tag, and returns false if its branch has none.
fn skip_attributes(edit input: scan.Scanner) -> Bool {
  proved require is_in_step(input)
  claim has_moved_on(old input, input)

  var quote: Char? = none, open_braces = 0
  while input.next() is some(c) {
    if c == '{' { open_braces += 1 }
    if c == '}' { open_braces -= 1 }
    if open_braces < 0 { return false }
    if quote is not none {
      if quote == c { quote = none }
    } else if c is '"' | '\'' {
      quote = c
    } else if c is '<' | '>' {
      return c == '>'
    }
  }

  false
}

// Returns none for an ampersand that starts no HTML entity, as in "Q&A".
fn parse_entity(edit input: scan.Scanner) -> Part? {
  proved require is_in_step(input)
  claim if succeeds { has_read(old input, input, source_if_any(result)) }

  var ahead = input
  _ = ahead.next()
  _ = ahead.eat_chars_while(c => c is 'a'..='z' | 'A'..='Z' | '0'..='9' | '#')
  if not ahead.eat(";") { return none }
  spelling = ahead.text_since(input.offset())
  shown = html.unescape(spelling)
  if shown == spelling { return none }
  escape = Escape { spelling, shown }
  input = ahead
  :escape(escape)
}

fn parse_printf(edit input: scan.Scanner, follows_digit: Bool) -> Part? {
  proved require is_in_step(input)
  claim if succeeds { has_read(old input, input, source_if_any(result)) }

  spelling = input.rest[..try directives.size_at_start(input.rest, follows_digit)]
  _ = input.eat(spelling)
  :value(spelling)
}

// These two are the scanner's own, with what the proofs need to know about them.
fn skip_space(edit input: scan.Scanner) {
  proved require is_in_step(input)
  claim has_moved_on(old input, input)

  _ = input.skip_to_token()
}

fn eat_token(edit input: scan.Scanner, token: Str) -> Bool {
  proved require is_in_step(input)
  claim has_moved_on(old input, input)

  skip_space(edit input)
  input.eat(token)
}
