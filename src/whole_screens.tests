// Builds catalogs and screens whose faults are known, and expects just those to be found.
import json
import unicode
import ./catalog
import ./findings { Kind }
import ./lookup { Lookup }
import ./testing/diagnosis { diagnosed }
import ./testing/rendering { Value, is_imitation_letter, render }
import ./testing/samples { Sample }
import ./testing/wrapping { Ellipsis, Width, cut, wrap }

type Fault =
  | sound
  | wrapped(Width)
  | restyled
  | cut_at(u8)
  | shortened(place: u8, width: Width?, ellipsis: Ellipsis)
  | hard_coded
  | followed_by_fragment

data Row { message: u8, picks: List<u8>, value: Value, fault: Fault }

// Hundreds of rows with hundreds of choices each would be slow. test/large.py has the long screens.
type Rows = List<Row> where it.size <= 12
type ModestGrowth = Int where 0 <= it <= 100

// What may be found on one line. Each list in `allowed` is a right answer. The last two cases may
// go either way, since that depends on just where a cut is, which cut_messages.tests and
// doubts.tests work out exactly.
table Expected             | allowed: List<List<Kind>> {
  nothing                  | [[]]
  clipped                  | [[:clipped]]
  joined                   | [[:joined]]
  untranslated             | [[:untranslated]]
  untranslated_or_doubtful | [[:untranslated], [:doubtful]]
  nothing_or_doubtful      | [[], [:doubtful]]
}

test "a screen gets one finding for each fault, and no others" (
  first: Sample,
  rest: List<Sample>,
  rows: Rows,
  growth: ModestGrowth,
) {
  samples = [first] + rest
  english = catalog_of(samples)
  imitated = catalog.imitate(english, growth)
  var screen = "", expected = List<Expected>()
  for index, row in rows {
    text = row.text(imitated, samples)
    screen.add("{text}\n")
    expected.push(on_first_line(row.fault, is_within_reach(rows[..index], samples)))
    expected.append(on_further_lines(row.fault, text))
  }

  var found = List.filled(expected.size, List<Kind>())
  for (line, kind) in diagnosed(screen, Lookup.new(english, growth)).lines_and_kinds() {
    found[line - 1].push(kind)
  }

  var wrong_lines = List<(Int, Expected, List<Kind>)>()
  for index, kinds in found {
    if not expected[index].allowed.has(kinds) {
      wrong_lines.push((index + 1, expected[index], kinds))
    }
  }

  expect (screen, wrong_lines) == (screen, [])
}

// A fault is found on its row's first line.
table on_first_line(fault: Fault, is_in_reach: Bool) -> Expected {
  :sound or :wrapped(_) or :restyled | _     => :nothing
  :cut_at(_) or :shortened(..)       | _     => :clipped
  :followed_by_fragment              | _     => :joined
  :hard_coded                        | false => :untranslated
  :hard_coded                        | true  => :untranslated_or_doubtful
}

// A shortened message needn't keep the lines after its last imitation letter, if there are more
// than two or other dots come first. Any other line belongs to its message.
fn on_further_lines(fault: Fault, text: Str) -> List<Expected> {
  lines = text.split('\n').list()
  last_own = lines.find_last_where(line => line.chars.any(c => is_imitation_letter(c))) else 0
  has_other_dots = lines[last_own..lines.size - 1].any(line => line.ends_with("."))
  may_lose_lines = fault is :shortened(..) and (lines.size - 1 - last_own > 2 or has_other_dots)

  var expected = List<Expected>()
  for index in 1..lines.size {
    expected.push(if may_lose_lines and index > last_own { :nothing_or_doubtful } else { :nothing })
  }

  expected
}

// Returns whether the last cut message in these rows may go on below them. To get past the messages
// after it, it needs a placeholder for each of them, and one more.
fn is_within_reach(above: [Row], samples: [Sample]) -> Bool {
  last_cut =
    above.find_last_where(row => row.fault is :cut_at(_) | :shortened(..)) else return false
  messages = above[last_cut + 1..].sum(row => match row.fault {
    :hard_coded => 0
    :followed_by_fragment => 2
    else => 1
  })

  messages == 0 or messages < most_values(samples[above[last_cut].number(samples)])
}

// The most placeholders that any choice of branches shows.
fn most_values(sample: Sample) -> Int {
  sample.items.sum(item => match item {
    :piece(piece) => piece.shown.count("*")
    :plural(one, other) => max(most_values(one), 1 + most_values(other))
    :select(her, other) => max(most_values(her), most_values(other))
  })
}

fn catalog_of(samples: [Sample]) -> Text {
  var writer = json.object().text("fragment", "and more")
  for index, sample in samples { writer = writer.text("m{index}", sample.source()) }
  writer.finish()
}

// The number of its message.
fn Row.number(self, samples: [Sample]) -> Int { Int(@message) % samples.size }

// What the screen shows for it. `imitated` is the catalog that make gives for the samples.
fn Row.text(self, imitated: Str, samples: [Sample]) -> Text {
  messages = json.parse(imitated)
  shown = render(messages.at("m{@number(samples)}").text(), @picks, @value.text)
  on_one_line = shown.words().list().join(" ")
  match @fault {
    :sound => shown
    :wrapped(width) => wrap(shown, width).join("\n")
    :restyled => unicode.nfd(unicode.upper(shown))
    :cut_at(place) => cut(on_one_line, place)
    :shortened(place, width, ellipsis) => {
      laid_out = if width is some(limit) { wrap(shown, limit).join("\n") } else { on_one_line }
      cut(laid_out, place) + ellipsis.text
    }
    :hard_coded => "Contact us"
    :followed_by_fragment => "{shown} {@value.text} {messages.at("fragment").text()}"
  }
}
