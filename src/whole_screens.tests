// Builds catalogs and screens whose faults are known, and expects exactly those to be found.
import json
import ./catalog
import ./findings { Kind }
import ./lookup { Lookup }
import ./rendering { render }
import ./samples { Sample }
import ./wording { KnownValues }

table Value | text: Str {
  empty     | ""
  english   | "Your cart"
  korean    | "[특가] 김민준"
  accented  | "José Ångström"
  price     | "₩12,000"
}

type Fault = sound | cut_at(u8) | hard_coded | followed_by_fragment

data Row { message: u8, picks: List<u8>, value: Value, fault: Fault }

// Hundreds of rows with hundreds of choices each would be slow. test/large.py has the long screens.
type Rows = List<Row> where it.size <= 12

fn catalog_of(samples: [Sample]) -> Text {
  var writer = json.object().text("fragment", "and more")
  for index, sample in samples { writer = writer.text("m{index}", sample.source()) }
  writer.finish()
}

// The line and the kind of each finding.
fn diagnosed(english: Str, screen: Str) -> List<(Int, Kind)> {
  found = findings.diagnose(screen, Lookup.new(english, 40), KnownValues.new(""))
  found.map(finding => (Int(finding.line), finding.kind))
}

test "a screen gets one finding for each fault, and no others" (
  first: Sample,
  rest: List<Sample>,
  rows: Rows,
) {
  samples = [first] + rest
  english = catalog_of(samples)
  imitated = json.parse(catalog.imitate(english, 40))
  var screen = "", expected = List<(Int, Kind)>()
  for row in rows {
    line = screen.count("\n") + 1
    source = imitated.at("m{Int(row.message) % samples.size}").text()
    shown = render(source, row.picks, row.value.text)
    on_one_line = shown.words().list().join(" ")
    match row.fault {
      :sound => screen.add(shown)
      :cut_at(place) => {
        chars = on_one_line.char_list()
        for c in chars[..1 + Int(place) % (chars.size - 1)] { screen.push_char(c) }
        expected.push((line, :clipped))
      }
      :hard_coded => {
        screen.add("Contact us")
        expected.push((line, :untranslated))
      }
      :followed_by_fragment => {
        screen.add("{shown} {imitated.at("fragment").text()}")
        expected.push((line, :joined))
      }
    }

    screen.add("\n")
  }

  expect diagnosed(english, screen) == expected
}

table Debris  | text: Str {
  known_start | "⟦3j4·"
  opening     | "⟦"
  closing     | "⟧"
  own_word    | "Ṡȧȧṽẽẽ"
  other_word  | "ẇǒṙḋ"
  name        | "Ann"
  space       | " "
  line_break  | "\n"
  ellipsis    | "…"
  dot         | "."
}

test "however garbled a screen is, each missing mark is reported as clipping" (
  debris: List<Debris>,
) {
  screen = debris.map(piece => piece.text).join("")
  found = diagnosed(each(`{"save": "Save"}`, `{"save": "{a}"}`, `{"save": "{a} Save {b}"}`), screen)
  expect found.count(((_, kind)) => kind == :clipped)
    >= (screen.count("⟦") - screen.count("⟧")).abs()
}
