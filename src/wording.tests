// What's called untranslated outside the marks, on generated screens.
import json
import unicode
import ./addresses
import ./findings
import ./lookup { Lookup }

// The numbers of the lines that get a finding.
fn reported_lines(screen: Str, values: Str = "") -> List<Int> {
  findings.diagnose(screen, Lookup.new(`{"home": "Home"}`, 40), KnownValues.new(values))
    .map(finding => Int(finding.line))
}

table Scrap  | text: Str {
  english    | "Email"
  korean     | "문의"
  letter     | "x"
  digit      | "1"
  web        | "www."
  secure_web | "HTTPS://"
  other_link | "ftp://"
  at_sign    | "@"
  domain     | "a.kr"
  dot        | "."
  colon      | ":"
  bracket    | "("
  space      | " "
  line_break | "\n"
}

test "a screen is judged as if what make takes for addresses weren't there" (scraps: List<Scrap>) {
  screen = scraps.map(scrap => scrap.text).join("")
  mask = addresses.find([:wording(screen)])[0]
  var rest = ""
  for at, c in screen.char_list() {
    // What's left of these signs can't be taken for an address, even by mistake.
    rest.push_char(if mask[at] or c is '@' | ':' | '.' { ',' } else { c })
  }

  expect (screen, reported_lines(screen)) == (screen, reported_lines(rest))
}

// NOTES.md's separators.
const separators = "|｜•·ㆍ>›»/"

test "no separator or emoji is wording, or makes one word of those beside it" {
  var signs = separators.char_list()
  ranges = unicode.property_ranges("Emoji") else panic("Unicode has this property")
  for range in ranges.chunks(2) {
    for code in range[0]..=range[1] { signs.push(Char.of(u32(code)) else continue) }
  }

  for sign in signs.filter(c => not c.is_digit()) {
    screen = "{sign}\nS{sign}M\n3{sign}무료"
    expect (screen, reported_lines(screen)) == (screen, [3])
  }
}

test "nor is one a letter in a message" {
  sign = each((separators + "ℹ★").char_list())
  lookup = Lookup.new("\{\"size\": \"M {sign}\", \"save\": \"Save {sign}\"\}", 0)
  found = findings.diagnose("M {sign}\nSign in\nṠȧṽẽ", lookup, KnownValues.new(""))
  expect found.map(finding => (finding.line, finding.kind)) == [(2, :untranslated), (3, :clipped)]
}

table Spacing | text: Str {
  touching    | ""
  space       | " "
  tab         | "\t"
  line_break  | "\n"
  blank_line  | "\n\n"
}

// `spacings` are those after the name's first characters. The rest of it has none.
test "a whole listed name is never untranslated, wherever it has gaps" (
  scraps: List<Scrap>,
  spacings: List<Spacing>,
) {
  name = scraps.map(scrap => scrap.text).join("").replace("\n", " ")
  var screen = ""
  for at, c in name.replace(" ", "").char_list() {
    screen.add("{c}{spacings.get(at)?.text else ""}")
  }

  expect (screen, reported_lines(screen, name)) == (screen, [])
}

// Each is one word, or a whole message on a line of its own.
table Token | text: Str          | is_wording: Bool {
  ga        | "ga"               | true
  laxy      | "laxy"             | true
  galaxy    | "galaxy"           | true
  buds      | "buds"             | true
  number    | "2"                | false
  address   | "buds@a.kr"        | false
  message   | "\n⟦zka·Ḣǒǒṁẽẽ⟧\n" | false
}

table Name | text: Str {
  short    | "galaxy"
  long     | "galaxy buds"
  numbered | "buds 2 ga"
  repeated | "laxy laxy"
  mail     | "ga buds@a.kr"
}

type Tokens = List<(Token, Bool)> where it.size <= 12

// Each token says whether it ends its line.
test "listed names hide just the words that spell them out" (tokens: Tokens, names: List<Name>) {
  spellings = names.map(name => name.text.replace(" ", ""))
  var is_listed = List.filled(tokens.size, false)
  for start in 0..tokens.size {
    for end in start..=tokens.size {
      spelling = tokens[start..end].map(((token, _)) => token.text).join("")
      if spellings.has(spelling) { is_listed[start..end].fill(true) }
    }
  }

  var screen = "", expected = List<Int>()
  for at, (token, ends_line) in tokens {
    if token.is_wording and not is_listed[at] { expected.push_unique(screen.count("\n") + 1) }
    screen.add(token.text)
    screen.add(if ends_line { "\n" } else { " " })
  }

  values = names.map(name => name.text).join("\n")
  expect (screen, reported_lines(screen, values)) == (screen, expected)
}

// None has a word that's reported by itself, and some have signs or numbers at their own ends.
table Label | source: Str   | shown: Str {
  qa        | "Q&A"         | "Q&A"
  service   | "A/S"         | "A/S"
  pieces    | `{n}pcs`      | "3pcs"
  asked     | "(R&D?)"      | "(R&D?)"
  private   | "1:1 P2P"     | "1:1 P2P"
  mail      | "B2B: b@a.kr" | "B2B: b@a.kr"
  unlisted  | ""            | "S/M"
  size      | "L"           | "L"
}

table Trimming | text: Str {
  nothing      | ""
  count        | " (12) "
  number       | " 1,200 "
  star         | " ★ "
  address      | " www.a.kr/ "
  listed_name  | " Nike "
}

data Item { before: Trimming, label: Label, after: Trimming, separator: u8 }
type Items = List<Item> where it.size <= 3

test "a menu's finding names just the labels that are reported alone" (items: Items) {
  var writer = json.object()
  for label in Label.all { writer = writer.text(label.name, label.source) }
  lookup = Lookup.new(writer.finish(), 40)

  signs = separators.char_list()
  var screen = "", keys = List<Text>()
  for item in items {
    separator = signs[Int(item.separator) % signs.size]
    screen.add("{item.before.text}{item.label.shown}{item.after.text} {separator} ")
    if not findings.diagnose(item.label.shown, lookup, KnownValues.new("")).is_empty() {
      keys.push_unique(item.label.name)
    }
  }

  found = findings.diagnose(screen, lookup, KnownValues.new("Nike"))
  expected: List<Text> = ["it looks like the English of {keys.join(" or ")}"]
  expect (screen, found.map(finding => finding.reason))
    == (screen, if keys.is_empty() { [] } else { expected })
}

fn reasons_in_menu(screen: Str, values: Str = "") -> List<Text> {
  english = `{"qa": "Q&A", "as": "A/S", "counted": "A/S ({n})", "kg": "kg", "one": "1:1 P2P"}`
  findings.diagnose(screen, Lookup.new(english, 40), KnownValues.new(values))
    .map(finding => finding.reason.trim_prefix("it looks like the English of "))
}

test "a label is found where a count, a dot or an address touches it" {
  expect reasons_in_menu(each("Q&A12", "12Q&A", "M|Q&A", "Q&A:b@a.kr", "M b@a.kr Q&A")) == ["qa"]
  expect reasons_in_menu("Q&A{each("·", "ㆍ")}A/S") == ["qa or as"]
}

test "a message that has the count too is named in place of one that hasn't" {
  expect reasons_in_menu(each("A/S (3)", "• A/S (3)")) == ["counted"]
}

test "no label is taken from inside a word, a number, an address or a listed name" {
  expect reasons_in_menu(each("5kg", "• 5kg (2)", "11:1 P2P", "N/A/S", "M www.a.kr/|Q&A")) == []
  expect reasons_in_menu(each("M | Q&A (12)", "Big | Q&A", "Big\n• Q&A"), "Q&A\nBig Q&A") == []
}
