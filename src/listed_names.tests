// The names that --values lists, which aren't called untranslated.
import server/scenarios
import ./testing/commands { expect_checked }
import ./testing/diagnosis { diagnosed, hard_coded, untranslated }
import ./testing/fixtures { home, just_home, menu }
import ./testing/samples { ScreenScrap }
import ./testing/shop { shown }

test "listed names aren't wording, wherever they stand" {
  listed = "[특가] Wool Coat\r\n\nAnn Lee\nKRW\n"
  text = each("[특가] WOOL COAT", "Ann Lee: KRW 12,000", "{shown("add")} Ann Lee")
  expect diagnosed(text, names: listed).reasons() == []
  expect diagnosed(each("Wool Coat", "Ann Leeds", "Bye, Ann Lee"), names: listed).reasons()
    == [untranslated]
  expect diagnosed("{shown("have")} Ann Lee {shown("left")}", names: listed).reasons()
    == ["joined: have + left run together"]
}

const products = "Samsung Galaxy Buds Pro\n무선 이어폰\nNike\n"

test "a listed name passes however it's spaced or wrapped" with scenarios {
  screen = """
    Samsung Galaxy
    Buds Pro
    ₩189,000
    무선이어폰
    {home}
    무선 이어
    폰
    SAMSUNG
    Galaxy Bu

    ds Pro

    """
  expect_checked(menu, screen, [], products)
}

test "a listed name only passes if it's whole, with no other word or mark in it" with scenarios {
  screen = """
    Samsung Galaxy
    Contact us
    Buds Pro
    Samsung Galaxy
    {home}
    Buds Pro
    Samsung Galaxy
    Buds Pro with free gift
    Nikes
    Samsung Galaxy Bu…

    """
  findings = [1, 2, 3, 4, 6, 8, 9, 10].map(line => {
    "{line}:1: untranslated: \"{screen.lines()[line - 1]}\": {hard_coded}"
  })

  expect_checked(menu, screen, findings, products)
}

table Spacing | text: Str {
  touching    | ""
  space       | " "
  tab         | "\t"
  line_break  | "\n"
  blank_line  | "\n\n"
}

// `spacings` are those after the name's first characters. The rest of it has none.
test "a whole listed name is never untranslated, wherever it has gaps" (
  scraps: List<ScreenScrap>,
  spacings: List<Spacing>,
) {
  name = scraps.map(scrap => scrap.text).join("").replace("\n", " ")
  var screen = ""
  for at, c in name.replace(" ", "").char_list() {
    screen.add("{c}{spacings.get(at)?.text else ""}")
  }

  expect (screen, diagnosed(screen, just_home(), name).lines()) == (screen, [])
}

// Each is one word, or a whole message on a line of its own.
table Token | text: Str          | is_wording: Bool {
  ga        | "ga"               | true
  laxy      | "laxy"             | true
  galaxy    | "galaxy"           | true
  buds      | "buds"             | true
  number    | "2"                | false
  address   | "buds@a.kr"        | false
  message   | "\n⟦zka·Ḣǒǒṁẽẽ⟧\n" | false
}

table Name | text: Str {
  short    | "galaxy"
  long     | "galaxy buds"
  numbered | "buds 2 ga"
  repeated | "laxy laxy"
  mail     | "ga buds@a.kr"
}

type Tokens = List<(Token, Bool)> where it.size <= 12

// Each token says whether it ends its line.
test "listed names hide just the words that spell them out" (tokens: Tokens, names: List<Name>) {
  spellings = names.map(name => name.text.replace(" ", ""))
  var is_listed = List.filled(tokens.size, false)
  for start in 0..tokens.size {
    for end in start..=tokens.size {
      spelling = tokens[start..end].map(((token, _)) => token.text).join("")
      if spellings.has(spelling) { is_listed[start..end].fill(true) }
    }
  }

  var screen = "", expected = List<Int>()
  for at, (token, ends_line) in tokens {
    if token.is_wording and not is_listed[at] { expected.push_unique(screen.count("\n") + 1) }
    screen.add(token.text)
    screen.add(if ends_line { "\n" } else { " " })
  }

  listed = names.map(name => name.text).join("\n")
  expect (screen, diagnosed(screen, just_home(), listed).lines()) == (screen, expected)
}
