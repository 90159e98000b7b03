// Divides a screen into its outermost messages and the text around them.
import ./alphabet { closing_mark }
import ./screen { Screen }
import ./screen_rules as rules
import ./sightings { Sighting, Sightings }

pub type Content =
  | message(Sighting)
  | remnant  // what's left of a message that has lost its opening mark
  | plain    // text that isn't in the imitation language

// Only a message can be in more than one segment.
pub data Stretch { start: Size, end: Size, content: Content }

pub fn divide(screen: Screen, found: Sightings) -> List<Stretch> {
  proved require rules.is_sighted_from(screen, found, 0)
  claim every stretch in result {
    stretch.content is :message(_)
      or (stretch.start < stretch.end
        and rules.is_outside_messages(found, stretch.start, stretch.end))
  }

  claim every stretch in result {
    if stretch.content is :plain { rules.is_in_one_segment(screen, stretch.start, stretch.end) }
  }

  var stretches = List<Stretch>(), start = 0
  while start < screen.cells.size {
    invariant rules.all_end_by(found, 0, start)

    stretch = if found.get(start) is some(sighting) {
      Stretch { start, end: sighting.end, content: :message(sighting) }
    } else {
      unmarked_stretch(screen, start)
    }

    start = stretch.end
    stretches.push(stretch)
  }

  stretches
}

// A remnant takes all the text around its imitation words, since that may be an inserted value.
fn unmarked_stretch(screen: Screen, start: Size) -> Stretch {
  if screen.has(start, closing_mark) { return Stretch { start, end: start + 1, content: :remnant } }
  end = screen.next_stop(start)
  if not screen.is_boundary(end) and screen.has(end, closing_mark) {
    return Stretch { start, end: end + 1, content: :remnant }
  }

  for at in start..end {
    if screen.is_imitation(at) { return Stretch { start, end, content: :remnant } }
  }

  Stretch { start, end, content: :plain }
}
