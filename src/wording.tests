// What's called untranslated outside the marks, on generated screens.
import ./addresses
import ./findings
import ./lookup { Lookup }

// The numbers of the lines that get a finding.
fn reported_lines(screen: Str) -> List<Int> {
  findings.diagnose(screen, Lookup.new(`{}`, 40), KnownValues.new(""))
    .map(finding => Int(finding.line))
}

table Scrap  | text: Str {
  english    | "Email"
  korean     | "문의"
  letter     | "x"
  digit      | "1"
  web        | "www."
  secure_web | "HTTPS://"
  other_link | "ftp://"
  at_sign    | "@"
  domain     | "a.kr"
  dot        | "."
  colon      | ":"
  bracket    | "("
  space      | " "
  line_break | "\n"
}

test "a screen is judged as if what make takes for addresses weren't there" (scraps: List<Scrap>) {
  screen = scraps.map(scrap => scrap.text).join("")
  mask = addresses.find([:wording(screen)])[0]
  var rest = ""
  for at, c in screen.char_list() {
    // What's left of these signs can't be taken for an address, even by mistake.
    rest.push_char(if mask[at] or c is '@' | ':' | '.' { ',' } else { c })
  }

  expect (screen, reported_lines(screen)) == (screen, reported_lines(rest))
}
