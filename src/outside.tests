// What's called untranslated outside the marks, on generated screens.
import json
import unicode
import ./addresses
import ./lookup { Lookup }
import ./testing/diagnosis { diagnosed, english_of }
import ./testing/fixtures { just_home, separators }

table Scrap  | text: Str {
  english    | "Email"
  korean     | "문의"
  letter     | "x"
  digit      | "1"
  web        | "www."
  secure_web | "HTTPS://"
  other_link | "ftp://"
  at_sign    | "@"
  domain     | "a.kr"
  dot        | "."
  colon      | ":"
  bracket    | "("
  space      | " "
  line_break | "\n"
}

test "a screen is judged as if what make takes for addresses weren't there" (scraps: List<Scrap>) {
  screen = scraps.map(scrap => scrap.text).join("")
  mask = addresses.find([:wording(screen)])[0]
  var rest = ""
  for at, c in screen.char_list() {
    // What's left of these signs can't be taken for an address, even by mistake.
    rest.push_char(if mask[at] or c is '@' | ':' | '.' { ',' } else { c })
  }

  expect (screen, diagnosed(screen, just_home()).lines())
    == (screen, diagnosed(rest, just_home()).lines())
}

test "no separator or emoji is wording, or makes one word of those beside it" {
  var signs = separators.char_list()
  ranges = unicode.property_ranges("Emoji") else panic("Unicode has this property")
  for range in ranges.chunks(2) {
    for code in range[0]..=range[1] { signs.push(Char.of(u32(code)) else continue) }
  }

  for sign in signs.filter(c => not c.is_digit()) {
    screen = "{sign}\nS{sign}M\n3{sign}무료"
    expect (screen, diagnosed(screen, just_home()).lines()) == (screen, [3])
  }
}

test "nor is one a letter in a message" {
  sign = each((separators + "ℹ★").char_list())
  lookup = Lookup.new("\{\"size\": \"M {sign}\", \"save\": \"Save {sign}\"\}", 0)
  found = diagnosed("M {sign}\nSign in\nṠȧṽẽ", lookup)
  expect found.lines_and_kinds() == [(2, :untranslated), (3, :clipped)]
}

table Spacing | text: Str {
  touching    | ""
  space       | " "
  tab         | "\t"
  line_break  | "\n"
  blank_line  | "\n\n"
}

// `spacings` are those after the name's first characters. The rest of it has none.
test "a whole listed name is never untranslated, wherever it has gaps" (
  scraps: List<Scrap>,
  spacings: List<Spacing>,
) {
  name = scraps.map(scrap => scrap.text).join("").replace("\n", " ")
  var screen = ""
  for at, c in name.replace(" ", "").char_list() {
    screen.add("{c}{spacings.get(at)?.text else ""}")
  }

  expect (screen, diagnosed(screen, just_home(), name).lines()) == (screen, [])
}

// Each is one word, or a whole message on a line of its own.
table Token | text: Str          | is_wording: Bool {
  ga        | "ga"               | true
  laxy      | "laxy"             | true
  galaxy    | "galaxy"           | true
  buds      | "buds"             | true
  number    | "2"                | false
  address   | "buds@a.kr"        | false
  message   | "\n⟦zka·Ḣǒǒṁẽẽ⟧\n" | false
}

table Name | text: Str {
  short    | "galaxy"
  long     | "galaxy buds"
  numbered | "buds 2 ga"
  repeated | "laxy laxy"
  mail     | "ga buds@a.kr"
}

type Tokens = List<(Token, Bool)> where it.size <= 12

// Each token says whether it ends its line.
test "listed names hide just the words that spell them out" (tokens: Tokens, names: List<Name>) {
  spellings = names.map(name => name.text.replace(" ", ""))
  var is_listed = List.filled(tokens.size, false)
  for start in 0..tokens.size {
    for end in start..=tokens.size {
      spelling = tokens[start..end].map(((token, _)) => token.text).join("")
      if spellings.has(spelling) { is_listed[start..end].fill(true) }
    }
  }

  var screen = "", expected = List<Int>()
  for at, (token, ends_line) in tokens {
    if token.is_wording and not is_listed[at] { expected.push_unique(screen.count("\n") + 1) }
    screen.add(token.text)
    screen.add(if ends_line { "\n" } else { " " })
  }

  values = names.map(name => name.text).join("\n")
  expect (screen, diagnosed(screen, just_home(), values).lines()) == (screen, expected)
}

// None has a word that's reported by itself, and some have signs or numbers at their own ends.
table Label | source: Str   | shown: Str {
  qa        | "Q&A"         | "Q&A"
  service   | "A/S"         | "A/S"
  pieces    | `{n}pcs`      | "3pcs"
  asked     | "(R&D?)"      | "(R&D?)"
  private   | "1:1 P2P"     | "1:1 P2P"
  mail      | "B2B: b@a.kr" | "B2B: b@a.kr"
  unlisted  | ""            | "S/M"
  size      | "L"           | "L"
}

table Trimming | text: Str {
  nothing      | ""
  count        | " (12) "
  number       | " 1,200 "
  star         | " ★ "
  address      | " www.a.kr/ "
  listed_name  | " Nike "
}

data Item { before: Trimming, label: Label, after: Trimming, separator: u8 }
type Items = List<Item> where it.size <= 3

test "a menu's finding names just the labels that are reported alone" (items: Items) {
  var writer = json.object()
  for label in Label.all { writer = writer.text(label.name, label.source) }
  lookup = Lookup.new(writer.finish(), 40)

  signs = separators.char_list()
  var screen = "", keys = List<Text>()
  for item in items {
    separator = signs[Int(item.separator) % signs.size]
    screen.add("{item.before.text}{item.label.shown}{item.after.text} {separator} ")
    if not diagnosed(item.label.shown, lookup).findings.is_empty() {
      keys.push_unique(item.label.name)
    }
  }

  expected: List<Text> = if keys.is_empty() { [] } else { [english_of(keys.join(" or "))] }
  expect (screen, diagnosed(screen, lookup, "Nike").reasons()) == (screen, expected)
}

fn short_labels() -> Lookup {
  Lookup.new(`{"qa": "Q&A", "as": "A/S", "counted": "A/S ({n})", "kg": "kg", "one": "1:1 P2P"}`, 40)
}

test "a label is found where a count, a dot or an address touches it" {
  text = each("Q&A12", "12Q&A", "M|Q&A", "Q&A:b@a.kr", "M b@a.kr Q&A")
  expect diagnosed(text, short_labels()).reasons() == [english_of("qa")]
  expect diagnosed("Q&A{each("·", "ㆍ")}A/S", short_labels()).reasons() == [english_of("qa or as")]
}

test "a message that has the count too is named in place of one that hasn't" {
  expect diagnosed(each("A/S (3)", "• A/S (3)"), short_labels()).reasons()
    == [english_of("counted")]
}

test "no label is taken from inside a word, a number, an address or a listed name" {
  text = each("5kg", "• 5kg (2)", "11:1 P2P", "N/A/S", "M www.a.kr/|Q&A")
  expect diagnosed(text, short_labels()).reasons() == []
  listed = each("M | Q&A (12)", "Big | Q&A", "Big\n• Q&A")
  expect diagnosed(listed, short_labels(), "Q&A\nBig Q&A").reasons() == []
}
