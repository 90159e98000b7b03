// Builds catalogs and screens whose faults are known, and expects exactly those to be found.
import json
import unicode
import ./alphabet
import ./catalog
import ./findings { Kind }
import ./lookup { Lookup }
import ./testing/diagnosis { diagnosed, english_of }
import ./testing/rendering { render }
import ./testing/samples { Sample }
import ./testing/wrapping { Width, cut, text_of, wrap }

table Value | text: Str {
  empty     | ""
  english   | "Your cart"
  korean    | "[특가] 김민준"
  accented  | "José Ångström"
  price     | "₩12,000"
  date      | "1/9/2027"
  sizes     | "Wool Coat S/M"
  listing   | "남녀공용·빅사이즈 상ㆍ하의"
  address   | "https://shop.example/cart"
  product   | "Samsung Galaxy S24 Ultra Titanium Black with free cover and charger"
}

table Ellipsis | text: Str {
  character    | "…"
  dots         | "..."
}

type Fault =
  | sound
  | wrapped(Width)
  | restyled
  | cut_at(u8)
  | shortened(place: u8, width: Width?, ellipsis: Ellipsis)
  | hard_coded
  | followed_by_fragment

data Row { message: u8, picks: List<u8>, value: Value, fault: Fault }

// Hundreds of rows with hundreds of choices each would be slow. test/large.py has the long screens.
type Rows = List<Row> where it.size <= 12
type ModestGrowth = Int where 0 <= it <= 100

fn catalog_of(samples: [Sample]) -> Text {
  var writer = json.object().text("fragment", "and more")
  for index, sample in samples { writer = writer.text("m{index}", sample.source()) }
  writer.finish()
}

// The lines of a shortened message that needn't be part of its clipping, counted from 0. They're
// those after its last imitation letter, if there are more than two or other dots come first.
fn loose_lines(shortened: Str) -> List<Int> {
  lines = shortened.lines()
  last_own = lines.find_last_where(line => line.chars.any(c => is_imitation_letter(c))) else 0
  has_other_dots = lines[last_own..lines.size - 1].any(line => line.ends_with("."))
  count = lines.size - 1 - last_own
  if count > 2 or has_other_dots {
    List.filled_by(count, index => last_own + 1 + index)
  } else {
    []
  }
}

// The most placeholders that any choice of branches shows.
fn most_values(sample: Sample) -> Int {
  sample.items.sum(item => match item {
    :piece(piece) => piece.shown.count("*")
    :plural(one, other) => max(most_values(one), 1 + most_values(other))
    :select(her, other) => max(most_values(her), most_values(other))
  })
}

test "a screen gets one finding for each fault, and no others" (
  first: Sample,
  rest: List<Sample>,
  rows: Rows,
  growth: ModestGrowth,
) {
  samples = [first] + rest
  english = catalog_of(samples)
  imitated = json.parse(catalog.imitate(english, growth))
  var screen = "", expected = List<(Int, Kind)>()
  var below_a_cut = Set<Int>(), is_below_a_cut = false, loose = Set<Int>()
  var values_left = 0  // in the last cut message, if each whole one since then was a value of it
  for row in rows {
    line = screen.count("\n") + 1
    number = Int(row.message) % samples.size
    source = imitated.at("m{number}").text()
    shown = render(source, row.picks, row.value.text)
    on_one_line = shown.words().list().join(" ")
    match row.fault {
      :sound => screen.add(shown)
      :wrapped(width) => screen.add(wrap(shown, width).join("\n"))
      :restyled => screen.add(unicode.nfd(unicode.upper(shown)))
      :cut_at(place) => {
        screen.add(cut(on_one_line, place))
        expected.push((line, :clipped))
      }
      :shortened(place, width, ellipsis) => {
        laid_out = if width is some(limit) { wrap(shown, limit).join("\n") } else { on_one_line }
        shortened = cut(laid_out, place) + ellipsis.text
        screen.add(shortened)
        for index in loose_lines(shortened) { loose.add(line + index) }
        expected.push((line, :clipped))
      }
      :hard_coded => {
        screen.add("Contact us")
        expected.push((line, :untranslated))
        if is_below_a_cut { below_a_cut.add(line) }
      }
      :followed_by_fragment => {
        screen.add("{shown} {row.value.text} {imitated.at("fragment").text()}")
        expected.push((line, :joined))
      }
    }

    if row.fault is :cut_at(_) | :shortened(..) {
      is_below_a_cut = true
      values_left = most_values(samples[number])
    } else if row.fault is not :hard_coded {
      values_left -= if row.fault is :followed_by_fragment { 2 } else { 1 }
      is_below_a_cut = values_left > 0
    }

    screen.add("\n")
  }

  // Whether these lines could be a value depends on where the cut is, which the tests below try.
  var reported = diagnosed(screen, Lookup.new(english, growth)).lines_and_kinds()
  reported.retain(((line, kind)) => not (kind == :doubtful and loose.has(line)))
  found = reported.map(((line, kind)) => {
    if kind == :doubtful and below_a_cut.has(line) {
      (line, Kind.untranslated)
    } else {
      (line, kind)
    }
  })

  expect found == expected
}

// `mask` is the text with a * for each character of a value.
data Wrapped { text: Text, mask: Text }

// Tries each of several messages, wrapped at each of several widths.
fn each_wrapped_message() -> (Wrapped, Lookup) {
  source = each(
    `{item} was added to your cart.`,
    `You bought {item}`,
    `{item} ({item}), or {item}?`,
    `Loading... {item} for you`,
    `Open 9:00 - 18:00 (서울, 부산) today`,
    `From 10,000 (서울 부산) {item}`,
    `Visit https://hanmall.kr/help/returns today`,
  )
  english = json.object().text("m", source).finish()
  lookup = Lookup.new(english, 40)
  imitated = json.parse(catalog.imitate(english, 40)).at("m").text()
  value = each(Value.product, :korean).text
  stars = value.words().map(word => "*".repeat(word.char_count())).join(" ")
  width = each(8, 13, 23, 40)
  text = wrap(render(imitated, [], value), width).join("\n")
  mask = wrap(render(imitated, [], stars), width).join("\n")
  (Wrapped { text, mask }, lookup)
}

// `lost` is the rest of the mask.
data Cut { text: Text, mask: Text, lost: Text }

// Calls `check` with a message that's wrapped and cut. Chance seldom cuts one at the place that
// matters, so this tries them all.
fn each_cut(check: fn(Cut, Lookup)) {
  (whole, lookup) = each_wrapped_message()
  for place in 0..whole.text.char_count() - 1 {
    mask = cut(whole.mask, place)
    check(Cut { text: cut(whole.text, place), lost: whole.mask[mask.size..], mask }, lookup)
  }
}

// A value has begun, and nothing since then shows that it has ended.
fn could_end_in_value(mask: Str) -> Bool {
  mask.cut_last('*').1 is some(since) and not since.lines().any(line => is_recognizable(line))
}

// The finding for hard-coded wording below a cut.
fn Cut.kind_below(self, ellipsis: Ellipsis) -> Kind {
  // Three dots may also complete the message's own "Loading...".
  next = @lost.trim_chars(if ellipsis == :dots { ascii_set(". \n") } else { ascii_set(" \n") })
  if could_end_in_value(@mask) or next.starts_with("*") { :doubtful } else { :untranslated }
}

// The last line with an imitation letter, or with anything else that can't be a value.
fn Cut.last_own_line(self) -> Int {
  var line = 1, last_own = 1, so_far = ""
  for c in @mask.chars {
    so_far.push_char(c)
    if c == '\n' {
      line += 1
    } else if is_imitation_letter(c) or not could_end_in_value(so_far) {
      last_own = line
    }
  }

  last_own
}

test "a shortened message keeps its lines if the dots are at most two below its own wording" {
  each_cut(
    (visible, lookup) => for ellipsis in Ellipsis.all {
      screen = "{visible.text}{ellipsis.text}\nContact us"
      lines = screen.lines()
      last_own = visible.last_own_line()
      var expected: List<(Int, Kind)> = [(1, :clipped)]
      if lines.size - 1 > last_own + 2 {
        for line in last_own + 1..lines.size {
          has_wording = not diagnosed(lines[line - 1], lookup).findings.is_empty()
          if has_wording { expected.push((line, :doubtful)) }
        }
      }

      expected.push((lines.size, visible.kind_below(ellipsis)))
      expect (screen, diagnosed(screen, lookup).lines_and_kinds()) == (screen, expected)
    }
  )
}

// What a hard-coded line may start or end with. Messages have most of these in their own wording.
table Edge  | text: Str {
  nothing   | ""
  character | "…"
  dots      | "..."
  full_stop | "."
  comma     | ", "
  ampersand | "&"
  korean    | " 서울 "
}

type Labels = List<(Edge, Edge)> where it.size <= 8

// Puts two labels with no ellipsis below a clipped message, and then the given ones.
fn expect_no_label_hidden(source: Str, picks: [u8], place: Size, labels: [(Edge, Edge)]) {
  english = json.object().text("m", source).finish()
  imitated = json.parse(catalog.imitate(english, 40)).at("m").text()
  clipped = cut(render(imitated, picks, "Ann").words().list().join(" "), place)
  var screen = "{clipped}\nContact us{each("", ".")}\nTerms of use{each("", ".")}"
  for (first, last) in labels { screen.add("\n{first.text}Search{last.text}") }
  found = diagnosed(screen, Lookup.new(english, 40)).lines_and_kinds()
  expect (screen, found.map(((line, _)) => line))
    == (screen, List.filled_by(labels.size + 3, index => index + 1))
  expect found[0].1 == :clipped and found[1].1 is :doubtful | :untranslated
  expect found[1..].all(((_, kind)) => kind == found[1].1)
}

test "dots more than two lines below a clipped message hide no wording" (
  sample: Sample,
  picks: List<u8>,
  place: u8,
  labels: Labels,
) {
  expect_no_label_hidden(sample.source(), picks, place, labels)
}

test "nor do they if they, or the signs after them, could be the message's own" {
  own = each(Edge.all)
  dots = each(Edge.character, :dots)
  source = "\{a\}{own.text}" + each("", `{b}`)
  labels: List<(Edge, Edge)> = [(:nothing, dots), (own, each(Edge.nothing, dots))]
  expect_no_label_hidden(source, [], "⟦id0·Ann".char_count() - 2, labels)
}

// NOTES.md says why the lines after that are in doubt.
test "with no ellipsis, a cut message keeps its lines up to its last imitation letter" {
  each_cut((visible, lookup) => {
    text = visible.text
    lines = text.lines()
    last_own = lines.find_last_where(line => line.chars.any(c => alphabet.is_accented(c))) else 0
    found = diagnosed(text, lookup).lines_and_kinds()
    expect (text, found.filter(((line, _)) => line <= last_own + 1)) == (text, [(1, :clipped)])
    expect found[1..].all(((_, kind)) => kind == :doubtful)
  })
}

fn is_imitation_letter(c: Char) -> Bool { alphabet.is_accented(unicode.fold_char(c)) }

// A mark or three imitation letters show that it's from a message.
fn is_recognizable(line: Str) -> Bool {
  var run = 0
  for c in line.replace(" ", "").chars {
    run = if is_imitation_letter(c) { run + 1 } else { 0 }
    if run == 3 or c is '⟦' | '⟧' { return true }
  }

  false
}

test "whichever part of a message is visible, none of it is called untranslated" {
  (whole, lookup) = each_wrapped_message()
  chars = whole.text.char_list()
  for start in 0..chars.size by 5 {
    for end in start + 1..=chars.size {
      visible = text_of(chars[start..end])
      if visible.lines().any(line => is_recognizable(line)) {
        wrong =
          diagnosed(visible, lookup).lines_and_kinds().filter(((_, kind)) => kind == :untranslated)
        expect (visible, wrong) == (visible, [])
      }
    }
  }
}

table Sign  | text: Str {
  letter    | "q"
  capital   | "A"
  korean    | "개"
  digit     | "1"
  space     | " "
  ampersand | "&"
  slash     | "/"
  count     | `{n}`
}

test "a message of two or more letters is reported if it's shown in English" (signs: List<Sign>) {
  source = signs.map(sign => sign.text).join("")
  shown = source.replace(`{n}`, "12").words().list().join(" ")
  if signs.count(sign => sign is :letter | :capital | :korean) < 2 { return }
  lookup = Lookup.new(json.object().text("m", source).finish(), 40)
  expect diagnosed(shown, lookup).reasons() == [english_of("m")]
  expect diagnosed(shown, lookup, names: shown).kinds() == []
}

table Debris  | text: Str {
  known_start | "⟦3j4·"
  opening     | "⟦"
  closing     | "⟧"
  own_word    | "Ṡȧȧṽẽẽ"
  other_word  | "ẇǒṙḋ"
  name        | "Ann"
  space       | " "
  line_break  | "\n"
  ellipsis    | "…"
  dot         | "."
}

test "however garbled a screen is, each missing mark is reported as clipping" (
  debris: List<Debris>,
) {
  screen = debris.map(piece => piece.text).join("")
  english = each(`{"save": "Save"}`, `{"save": "{a}"}`, `{"save": "{a} Save {b}"}`)
  expect diagnosed(screen, Lookup.new(english, 40)).kinds().count(kind => kind == :clipped)
    >= (screen.count("⟦") - screen.count("⟧")).abs()
}
