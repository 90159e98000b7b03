// Finds how far a message that isn't whole could go on, past the lines that it keeps, if the dots
// in its values were only typed there. doubts.stet puts the wording within that reach in doubt.
//
// Among the kept lines, another message may be any part of a value. Past them, it has to be whole,
// and all of a value.
import ./alphabet { opening_mark }
import ./matcher { Matcher }
import ./pattern { InValue, Pattern }
import ./screen { Screen }
import ./screen_rules as rules
import ./sightings { Sightings }

// The message's text starts at `first`, and it keeps the cells before `kept`.
pub fn find(pattern: Pattern, screen: Screen, later: Sightings, first: Size, kept: Size) -> Size {
  proved require every at, inner in later { at < inner.end }
  claim every end in 0..=screen.cells.size {
    if rules.is_text_so_far(pattern, screen, first, end) { end <= result }
  }

  var matcher = Matcher.new(pattern, screen, first)
  while not matcher.is_at_end() {
    invariant identical(matcher.pattern, pattern) and identical(matcher.screen, screen)
    invariant first <= matcher.at
    invariant every end in matcher.at + 1..=screen.cells.size {
      if rules.is_text_so_far(pattern, screen, first, end) {
        rules.can_go_on(pattern, matcher.progress, screen, matcher.at, end, :past_cuts)
      }
    }

    at = matcher.at
    has_moved = if screen.has(at, opening_mark) and later.get(at) is some(inner) {
      in_value: InValue = if at < kept { place_before(screen, inner.end, kept) } else { :only_last }
      (at < kept or inner.condition == :whole) and matcher.pass_message(inner.end, in_value)
    } else if screen.is_imitation(at) {
      matcher.pass_cell(:nowhere)
    } else {
      matcher.pass_cell(place_before(screen, at + 1, kept))
    }

    if not has_moved { break }
  }

  matcher.at
}

// Returns where a value could have what's just before `next`. If the message at `next` has to be
// all of a value, then any earlier value has to end here.
fn place_before(screen: Screen, next: Size, kept: Size) -> InValue {
  if next >= kept and screen.has(next, opening_mark) { :only_last } else { :anywhere }
}
