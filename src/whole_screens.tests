// Builds catalogs and screens whose faults are known, and expects exactly those to be found.
import json
import unicode
import ./catalog
import ./findings { Kind }
import ./lookup { Lookup }
import ./testing/diagnosis { diagnosed }
import ./testing/rendering { Value, is_imitation_letter, render }
import ./testing/samples { Sample }
import ./testing/wrapping { Ellipsis, Width, cut, wrap }

type Fault =
  | sound
  | wrapped(Width)
  | restyled
  | cut_at(u8)
  | shortened(place: u8, width: Width?, ellipsis: Ellipsis)
  | hard_coded
  | followed_by_fragment

data Row { message: u8, picks: List<u8>, value: Value, fault: Fault }

// Hundreds of rows with hundreds of choices each would be slow. test/large.py has the long screens.
type Rows = List<Row> where it.size <= 12
type ModestGrowth = Int where 0 <= it <= 100

fn catalog_of(samples: [Sample]) -> Text {
  var writer = json.object().text("fragment", "and more")
  for index, sample in samples { writer = writer.text("m{index}", sample.source()) }
  writer.finish()
}

// The lines of a shortened message that needn't be part of its clipping, counted from 0. They're
// those after its last imitation letter, if there are more than two or other dots come first.
fn loose_lines(shortened: Str) -> List<Int> {
  lines = shortened.lines()
  last_own = lines.find_last_where(line => line.chars.any(c => is_imitation_letter(c))) else 0
  has_other_dots = lines[last_own..lines.size - 1].any(line => line.ends_with("."))
  count = lines.size - 1 - last_own
  if count > 2 or has_other_dots {
    List.filled_by(count, index => last_own + 1 + index)
  } else {
    []
  }
}

// The most placeholders that any choice of branches shows.
fn most_values(sample: Sample) -> Int {
  sample.items.sum(item => match item {
    :piece(piece) => piece.shown.count("*")
    :plural(one, other) => max(most_values(one), 1 + most_values(other))
    :select(her, other) => max(most_values(her), most_values(other))
  })
}

test "a screen gets one finding for each fault, and no others" (
  first: Sample,
  rest: List<Sample>,
  rows: Rows,
  growth: ModestGrowth,
) {
  samples = [first] + rest
  english = catalog_of(samples)
  imitated = json.parse(catalog.imitate(english, growth))
  var screen = "", expected = List<(Int, Kind)>()
  var below_a_cut = Set<Int>(), is_below_a_cut = false, loose = Set<Int>()
  var values_left = 0  // in the last cut message, if each whole one since then was a value of it
  for row in rows {
    line = screen.count("\n") + 1
    number = Int(row.message) % samples.size
    source = imitated.at("m{number}").text()
    shown = render(source, row.picks, row.value.text)
    on_one_line = shown.words().list().join(" ")
    match row.fault {
      :sound => screen.add(shown)
      :wrapped(width) => screen.add(wrap(shown, width).join("\n"))
      :restyled => screen.add(unicode.nfd(unicode.upper(shown)))
      :cut_at(place) => {
        screen.add(cut(on_one_line, place))
        expected.push((line, :clipped))
      }
      :shortened(place, width, ellipsis) => {
        laid_out = if width is some(limit) { wrap(shown, limit).join("\n") } else { on_one_line }
        shortened = cut(laid_out, place) + ellipsis.text
        screen.add(shortened)
        for index in loose_lines(shortened) { loose.add(line + index) }
        expected.push((line, :clipped))
      }
      :hard_coded => {
        screen.add("Contact us")
        expected.push((line, :untranslated))
        if is_below_a_cut { below_a_cut.add(line) }
      }
      :followed_by_fragment => {
        screen.add("{shown} {row.value.text} {imitated.at("fragment").text()}")
        expected.push((line, :joined))
      }
    }

    if row.fault is :cut_at(_) | :shortened(..) {
      is_below_a_cut = true
      values_left = most_values(samples[number])
    } else if row.fault is not :hard_coded {
      values_left -= if row.fault is :followed_by_fragment { 2 } else { 1 }
      is_below_a_cut = values_left > 0
    }

    screen.add("\n")
  }

  // Whether these lines could be a value depends on where the cut is, which the tests below try.
  var reported = diagnosed(screen, Lookup.new(english, growth)).lines_and_kinds()
  reported.retain(((line, kind)) => not (kind == :doubtful and loose.has(line)))
  found = reported.map(((line, kind)) => {
    if kind == :doubtful and below_a_cut.has(line) {
      (line, Kind.untranslated)
    } else {
      (line, kind)
    }
  })

  expect found == expected
}
