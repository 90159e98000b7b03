// Generated messages and text for the tests. Nothing here calls the program's own code.

// Pieces of syntax, for text that's often malformed.
pub table Scrap | text: Str {
  letters       | "ab"
  digit         | "1"
  space         | " "
  apostrophe    | "'"
  quotation     | "\""
  open_brace    | `{`
  close_brace   | `}`
  less_than     | "<"
  greater_than  | ">"
  slash         | "/"
  number_sign   | "#"
  percent       | "%"
  conversion    | "s"
  long_decimal  | "ld"
  minus         | "-"
  at_sign       | "@"
  web_start     | "www."
  domain        | ".kr"
  entity_start  | "&amp"
  semicolon     | ";"
  plural_start  | `{n, plural, other {`
  plural_end    | `}}`
}

// The pieces of a well-formed message. `shown` has a * where a value goes.
pub table Piece | source: Str     | shown: Str {
  cart          | "Your cart "    | "Your cart "
  ships         | " ships today"  | " ships today"
  consonants    | "nth"           | "nth"
  comma         | ", "            | ", "
  dots          | "..."           | "..."
  foreign       | "café 서울"     | "café 서울"
  line_break    | "\n"            | "\n"
  apostrophe    | "it's"          | "it's"
  doubled       | " '' "          | " ' "
  quoted        | ` '{a}' `       | ` {a} `
  web           | "www.a.kr/go"   | "www.a.kr/go"
  mail          | "care@a.kr"     | "care@a.kr"
  entity        | "&amp;"         | "&"
  printf        | "%1$s"          | "*"
  long_printf   | " %-5ld"        | " *"
  person        | `{person}`      | "*"
  price         | `{p, number}`   | "*"
  bold          | "<b>"           | ""
  link          | `<a href="to">` | ""
  component     | "<icon/>"       | "*"
}

pub type Item =
  | piece(Piece)
  | plural(one: Sample, other: Sample)
  | select(her: Sample, other: Sample)

pub data Sample { items: List<Item> }

pub fn Sample.source(self) -> Text {
  @items
    .map(item => match item {
      :piece(piece) => "{piece.source}"
      :plural(one, other) => "\{n, plural, one \{{one.source()}\} other \{#{other.source()}\}\}"
      :select(her, other) => "\{g,select,her\{{her.source()}\}other\{{other.source()}\} \}"
    })
    .join("")
}

// Pieces of a screen's text, which often make an address.
pub table ScreenScrap | text: Str {
  english             | "Email"
  korean              | "문의"
  letter              | "x"
  digit               | "1"
  web                 | "www."
  secure_web          | "HTTPS://"
  other_link          | "ftp://"
  at_sign             | "@"
  domain              | "a.kr"
  dot                 | "."
  colon               | ":"
  bracket             | "("
  space               | " "
  line_break          | "\n"
}
