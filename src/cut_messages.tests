// Wraps messages at several widths and cuts them at every place, and expects the findings that a
// plain model gives.
import json
import ./alphabet
import ./catalog
import ./findings { Kind }
import ./lookup { Lookup }
import ./testing/diagnosis { diagnosed }
import ./testing/rendering { Value, is_imitation_letter, render }
import ./testing/wrapping { Ellipsis, cut, text_of, wrap }

// `mask` is the text with a * for each character of a value.
data Wrapped { text: Text, mask: Text }

// Tries each of several messages, wrapped at each of several widths.
fn each_wrapped_message() -> (Wrapped, Lookup) {
  source = each(
    `{item} was added to your cart.`,
    `You bought {item}`,
    `{item} ({item}), or {item}?`,
    `Loading... {item} for you`,
    `Open 9:00 - 18:00 (서울, 부산) today`,
    `From 10,000 (서울 부산) {item}`,
    `Visit https://hanmall.kr/help/returns today`,
  )
  english = json.object().text("m", source).finish()
  lookup = Lookup.new(english, 40)
  imitated = json.parse(catalog.imitate(english, 40)).at("m").text()
  value = each(Value.product, :korean).text
  stars = value.words().map(word => "*".repeat(word.char_count())).join(" ")
  width = each(8, 13, 23, 40)
  text = wrap(render(imitated, [], value), width).join("\n")
  mask = wrap(render(imitated, [], stars), width).join("\n")
  (Wrapped { text, mask }, lookup)
}

// `lost` is the rest of the mask.
data Cut { text: Text, mask: Text, lost: Text }

// Calls `check` with a message that's wrapped and cut. Chance seldom cuts one at the place that
// matters, so this tries them all.
fn each_cut(check: fn(Cut, Lookup)) {
  (whole, lookup) = each_wrapped_message()
  for place in 0..whole.text.char_count() - 1 {
    mask = cut(whole.mask, place)
    check(Cut { text: cut(whole.text, place), lost: whole.mask[mask.size..], mask }, lookup)
  }
}

// A value has begun, and nothing since then shows that it has ended.
fn could_end_in_value(mask: Str) -> Bool {
  mask.cut_last('*').1 is some(since) and not since.lines().any(line => is_recognizable(line))
}

// A mark or three imitation letters show that it's from a message.
fn is_recognizable(line: Str) -> Bool {
  var run = 0
  for c in line.replace(" ", "").chars {
    run = if is_imitation_letter(c) { run + 1 } else { 0 }
    if run == 3 or c is '⟦' | '⟧' { return true }
  }

  false
}

// The finding for hard-coded wording below a cut.
fn Cut.kind_below(self, ellipsis: Ellipsis) -> Kind {
  // Three dots may also complete the message's own "Loading...".
  next = @lost.trim_chars(if ellipsis == :dots { ascii_set(". \n") } else { ascii_set(" \n") })
  if could_end_in_value(@mask) or next.starts_with("*") { :doubtful } else { :untranslated }
}

// The last line with an imitation letter, or with anything else that can't be a value.
fn Cut.last_own_line(self) -> Int {
  var line = 1, last_own = 1, so_far = ""
  for c in @mask.chars {
    so_far.push_char(c)
    if c == '\n' {
      line += 1
    } else if is_imitation_letter(c) or not could_end_in_value(so_far) {
      last_own = line
    }
  }

  last_own
}

test "a shortened message keeps its lines if the dots are at most two below its own wording" {
  each_cut(
    (visible, lookup) => for ellipsis in Ellipsis.all {
      screen = "{visible.text}{ellipsis.text}\nContact us"
      lines = screen.lines()
      last_own = visible.last_own_line()
      var expected: List<(Int, Kind)> = [(1, :clipped)]
      if lines.size - 1 > last_own + 2 {
        for line in last_own + 1..lines.size {
          has_wording = not diagnosed(lines[line - 1], lookup).findings.is_empty()
          if has_wording { expected.push((line, :doubtful)) }
        }
      }

      expected.push((lines.size, visible.kind_below(ellipsis)))
      expect (screen, diagnosed(screen, lookup).lines_and_kinds()) == (screen, expected)
    }
  )
}

// The lines after that are in doubt, since a value could be showing them.
test "with no ellipsis, a cut message keeps its lines up to its last imitation letter" {
  each_cut((visible, lookup) => {
    text = visible.text
    lines = text.lines()
    last_own = lines.find_last_where(line => line.chars.any(c => alphabet.is_accented(c))) else 0
    found = diagnosed(text, lookup).lines_and_kinds()
    expect (text, found.filter(((line, _)) => line <= last_own + 1)) == (text, [(1, :clipped)])
    expect found[1..].all(((_, kind)) => kind == :doubtful)
  })
}

test "whichever part of a message is visible, none of it is called untranslated" {
  (whole, lookup) = each_wrapped_message()
  chars = whole.text.char_list()
  for start in 0..chars.size by 5 {
    for end in start + 1..=chars.size {
      visible = text_of(chars[start..end])
      if visible.lines().any(line => is_recognizable(line)) {
        wrong =
          diagnosed(visible, lookup).lines_and_kinds().filter(((_, kind)) => kind == :untranslated)
        expect (visible, wrong) == (visible, [])
      }
    }
  }
}
