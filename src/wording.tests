// What's called untranslated outside the marks, on generated screens.
import unicode
import ./addresses
import ./findings
import ./lookup { Lookup }

// The numbers of the lines that get a finding.
fn reported_lines(screen: Str) -> List<Int> {
  findings.diagnose(screen, Lookup.new(`{}`, 40), KnownValues.new(""))
    .map(finding => Int(finding.line))
}

table Scrap  | text: Str {
  english    | "Email"
  korean     | "문의"
  letter     | "x"
  digit      | "1"
  web        | "www."
  secure_web | "HTTPS://"
  other_link | "ftp://"
  at_sign    | "@"
  domain     | "a.kr"
  dot        | "."
  colon      | ":"
  bracket    | "("
  space      | " "
  line_break | "\n"
}

test "a screen is judged as if what make takes for addresses weren't there" (scraps: List<Scrap>) {
  screen = scraps.map(scrap => scrap.text).join("")
  mask = addresses.find([:wording(screen)])[0]
  var rest = ""
  for at, c in screen.char_list() {
    // What's left of these signs can't be taken for an address, even by mistake.
    rest.push_char(if mask[at] or c is '@' | ':' | '.' { ',' } else { c })
  }

  expect (screen, reported_lines(screen)) == (screen, reported_lines(rest))
}

// NOTES.md's separators.
const separators = "|｜•·ㆍ>›»/"

test "no separator or emoji is wording, or makes one word of those beside it" {
  var signs = separators.char_list()
  ranges = unicode.property_ranges("Emoji") else panic("Unicode has this property")
  for range in ranges.chunks(2) {
    for code in range[0]..=range[1] { signs.push(Char.of(u32(code)) else continue) }
  }

  for sign in signs.filter(c => not c.is_digit()) {
    screen = "{sign}\nS{sign}M\n3{sign}무료"
    expect (screen, reported_lines(screen)) == (screen, [3])
  }
}

test "nor is one a letter in a message" {
  sign = each((separators + "ℹ★").char_list())
  lookup = Lookup.new("\{\"size\": \"M {sign}\", \"save\": \"Save {sign}\"\}", 0)
  found = findings.diagnose("M {sign}\nSign in\nṠȧṽẽ", lookup, KnownValues.new(""))
  expect found.map(finding => (finding.line, finding.kind)) == [(2, :untranslated), (3, :clipped)]
}
