// Finds where each message on a screen ends. Pairing the marks like brackets wouldn't do, since a
// clipped message could borrow another's closing mark, so each is followed through its own wording.
import ./alphabet { closing_mark, opening_mark }
import ./kept_lines { KeptLines }
import ./lookup { Known, Lookup }
import ./matcher { Matcher }
import ./pattern { Pattern }
import ./reach
import ./screen { Screen }
import ./screen_rules as rules

pub type Condition =
  | whole
  | unclosed    // it has no closing mark
  | mismatched  // it has both marks, but what's between them isn't in the catalog

// One message on the screen, in the cells from its opening mark up to `end`.
pub data Sighting {
  start: Size,
  text_start: Size,  // just past its id's dot if it's known, and else just past its opening mark
  end: Size,
  reach: Size,  // how far the screen agrees with the message, which may be past `end`
  condition: Condition,
  known: read Known?,  // none if its id is cut off, or isn't in the catalog
  inner: List<Size>,   // the starts of the messages that were inserted in it as values
}

// Has a sighting for every opening mark, by its position.
pub type Sightings = Map<Size, Sighting>

pub fn find(screen: Screen, lookup: Lookup) -> Sightings {
  claim rules.is_sighted_from(screen, result, 0)
  claim every _, sighting in result { rules.is_faithful(screen, lookup, sighting) }

  var found = Sightings()

  // Going backward means that a message inside another is known before the outer one needs it.
  for start, cell in reverse screen.cells {
    if cell.char == opening_mark { found[start] = sight(screen, lookup, found, start) }
  }

  found
}

fn sight(screen: Screen, lookup: Lookup, later: Sightings, start: Size) -> Sighting {
  from lookup
  proved require rules.has_char(screen, start, '⟦'), rules.is_sighted_from(screen, later, start + 1)
  claim result.start == start and rules.is_well_formed(screen, later, result)
  claim rules.is_faithful(screen, lookup, result)

  var sighting = Sighting {
    start,
    text_start: start + 1,
    end: start + 1,
    reach: start + 1,
    condition: :unclosed,
    known: none,
    inner: [],
  }

  if read_id(screen, start) is some(id) and lookup.with_id(id) is some(known) {
    first = start + id.size + 2  // past the opening mark, the id and its dot
    sighting.known = known
    sighting.text_start = first
    sighting.end = first
    follow(edit sighting, known.imitated, screen, later)
    sighting.reach = if sighting.condition == :whole {
      sighting.end
    } else {
      reach.find(known.imitated, screen, later, first, sighting.end)
    }
  } else {
    sighting.end = screen.next_stop(start)
  }

  if sighting.condition == :unclosed { find_loose_end(edit sighting, screen, later) }
  sighting
}

fn read_id(screen: Screen, start: Size) -> Text? {
  claim every id: Text {
    if rules.shows_id(screen, start, id) { result == id }
  }

  claim if result is some(id) {
    start + id.size + 2 <= screen.cells.size
      and every at in start + 1..start + id.size + 2 { not rules.has_char(screen, at, '⟦') }
  }

  var id = ""
  for count, cell in screen.cells[start + 1..] {
    invariant every shown: Text {
      if rules.shows_id(screen, start, shown) {
        count <= shown.size and id.bytes == shown.bytes[..count]
      }
    }

    if cell.char is not 'a'..='z' | '0'..='9' {
      return if cell.char == alphabet.id_end { id } else { none }
    }

    id.push_char(cell.char)
  }

  none
}

// Matches the message as far as the screen agrees with it. The sighting then ends at its closing
// mark if it's whole, and else with the lines that it keeps.
fn follow(edit sighting: Sighting, pattern: Pattern, screen: Screen, later: Sightings) {
  proved require rules.is_sighted_from(screen, later, sighting.start + 1)
  proved require sighting.condition == :unclosed and rules.is_well_formed(screen, later, sighting)
  claim sighting.start == old sighting.start and rules.is_well_formed(screen, later, sighting)
  claim old sighting.end <= sighting.end
  claim every end in 0..=screen.cells.size {
    if rules.is_whole_text(pattern, screen, old sighting.end, end) {
      sighting.condition == :whole and sighting.end == end + 1
    }
  }

  claim every end in 0..=screen.cells.size {
    if rules.is_clipped_text(pattern, screen, old sighting.end, end) { end <= sighting.end }
  }

  first = sighting.end
  var matcher = Matcher.new(pattern, screen, first), kept = KeptLines.new(screen, first)
  while not matcher.is_at_end() {
    invariant identical(matcher.pattern, pattern) and identical(matcher.screen, screen)
    invariant first <= kept.end <= matcher.at <= screen.cells.size
    invariant rules.all_end_by(later, sighting.start + 1, kept.end)
      and rules.all_end_by(later, sighting.start + 1, matcher.at)
    invariant rules.is_on_track(pattern, matcher.progress, screen, first, matcher.at, kept.end)
    invariant rules.is_up_to_date(kept, pattern, matcher.progress, screen, first, matcher.at)

    at = matcher.at
    if later.get(at) is some(inner) {
      if not (could_be_inserted(inner, screen) and matcher.pass_message(inner.end, :anywhere)) {
        break
      }

      sighting.inner.push(at)
      kept.add_message(screen, at, inner.end)
    } else {
      fit = matcher.fit()
      if not matcher.pass_cell(fit.in_value) { break }
      kept.add_cell(screen, at, fit)
    }
  }

  if matcher.is_whole() {
    sighting.condition = :whole
    sighting.end = matcher.at + 1
  } else {
    sighting.end = kept.end
    sighting.inner.retain(start => start < kept.end)
  }
}

// A message that has its segment to itself isn't inside another. Nor does the outer one go on
// after one that's clipped at the end of a segment.
fn could_be_inserted(inner: Sighting, screen: Screen) -> Bool {
  not screen.is_boundary(inner.end)
    or not (screen.is_boundary(inner.start) or inner.condition == :unclosed)
}

// Where a message stops agreeing with the catalog, it has an ellipsis, a closing mark further on in
// the segment, or neither.
fn find_loose_end(edit sighting: Sighting, screen: Screen, later: Sightings) {
  proved require rules.is_sighted_from(screen, later, sighting.start + 1)
  proved require sighting.condition == :unclosed and rules.is_well_formed(screen, later, sighting)
  claim sighting.start == old sighting.start and rules.is_well_formed(screen, later, sighting)
  claim old sighting.end <= sighting.end
  claim every end in 0..=screen.cells.size {
    if rules.is_marked_off(screen, sighting.start, end) { end <= sighting.end }
  }

  while not screen.is_boundary(sighting.end) and screen.is_ellipsis(sighting.end) {
    sighting.end += 1
  }

  if sighting.known is not none and screen.is_ellipsis(sighting.end - 1) { return }
  var at = sighting.end, inner = List<Size>()
  while not screen.is_boundary(at) {
    invariant sighting.end <= at <= screen.cells.size
      and rules.all_end_by(later, sighting.start + 1, at)

    if screen.has(at, closing_mark) {
      sighting.condition = :mismatched
      sighting.end = at + 1
      sighting.inner.append(inner)
      return
    } else if later.get(at) is some(other) {
      if other.condition == :unclosed { return }
      inner.push(at)
      at = other.end
    } else {
      at += 1
    }
  }
}
