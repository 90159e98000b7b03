// Finds where each message on a screen ends. Pairing the marks like brackets wouldn't do, since a
// clipped message could borrow another's closing mark, so each is followed through its own wording.
import ./alphabet { closing_mark, opening_mark }
import ./lookup { Known, Lookup }
import ./pattern { InValue, Pattern, Progress }
import ./pattern_lemmas as lemmas
import ./screen { Screen }
import ./screen_rules as rules

pub type Condition =
  | whole
  | unclosed    // it has no closing mark
  | mismatched  // it has both marks, but what's between them isn't in the catalog

// One message on the screen, in the cells from its opening mark up to `end`.
pub data Sighting {
  start: Size,
  text_start: Size,  // just past its id's dot if it's known, and else just past its opening mark
  end: Size,
  reach: Size,  // how far the screen agrees with the message, which may be past `end`
  condition: Condition,
  known: read Known?,  // none if its id is cut off, or isn't in the catalog
  inner: List<Size>,   // the starts of the messages that were inserted in it as values
}

// Has a sighting for every opening mark, by its position.
pub type Sightings = Map<Size, Sighting>

// The portal's cards show three lines at most, so a cut is no further than this below the wording.
const most_segments_to_cut = 2

pub fn find(screen: Screen, lookup: Lookup) -> Sightings {
  claim rules.is_sighted_from(screen, result, 0)
  claim every _, sighting in result { rules.is_faithful(screen, lookup, sighting) }

  var found = Sightings()

  // Going backward means that a message inside another is known before the outer one needs it.
  for start, cell in reverse screen.cells {
    if cell.char == opening_mark { found[start] = sight(screen, lookup, found, start) }
  }

  found
}

fn sight(screen: Screen, lookup: Lookup, later: Sightings, start: Size) -> Sighting {
  from lookup
  proved require rules.has_char(screen, start, '⟦'), rules.is_sighted_from(screen, later, start + 1)
  claim result.start == start and rules.is_well_formed(screen, later, result)
  claim rules.is_faithful(screen, lookup, result)

  var sighting = Sighting {
    start,
    text_start: start + 1,
    end: start + 1,
    reach: start + 1,
    condition: :unclosed,
    known: none,
    inner: [],
  }

  if read_id(screen, start) is some(id) and lookup.with_id(id) is some(known) {
    first = start + id.size + 2  // past the opening mark, the id and its dot
    sighting.known = known
    sighting.text_start = first
    sighting.end = first
    follow(edit sighting, known.imitated, screen, later)
    sighting.reach = if sighting.condition == :whole {
      sighting.end
    } else {
      find_reach(known.imitated, screen, later, first, sighting.end)
    }
  } else {
    sighting.end = screen.next_stop(start)
  }

  if sighting.condition == :unclosed { find_loose_end(edit sighting, screen, later) }
  sighting
}

fn read_id(screen: Screen, start: Size) -> Text? {
  claim every id: Text {
    if rules.shows_id(screen, start, id) { result == id }
  }

  claim if result is some(id) {
    start + id.size + 2 <= screen.cells.size
      and every at in start + 1..start + id.size + 2 { not rules.has_char(screen, at, '⟦') }
  }

  var id = ""
  for count, cell in screen.cells[start + 1..] {
    invariant every shown: Text {
      if rules.shows_id(screen, start, shown) {
        count <= shown.size and id.bytes == shown.bytes[..count]
      }
    }

    if cell.char is not 'a'..='z' | '0'..='9' {
      return if cell.char == alphabet.id_end { id } else { none }
    }

    id.push_char(cell.char)
  }

  none
}

// Extends the sighting as far as the screen agrees with the message. A value can match almost
// anything, so an unclosed message only gets a further segment if something shows that it wrapped.
fn follow(edit sighting: Sighting, pattern: Pattern, screen: Screen, later: Sightings) {
  proved require rules.is_sighted_from(screen, later, sighting.start + 1)
  proved require sighting.condition == :unclosed and rules.is_well_formed(screen, later, sighting)
  claim sighting.start == old sighting.start and rules.is_well_formed(screen, later, sighting)
  claim old sighting.end <= sighting.end
  claim every end in 0..=screen.cells.size {
    if rules.is_whole_text(pattern, screen, old sighting.end, end) {
      sighting.condition == :whole and sighting.end == end + 1
    }
  }

  claim every end in 0..=screen.cells.size {
    if rules.is_clipped_text(pattern, screen, old sighting.end, end) { end <= sighting.end }
  }

  spec first = sighting.end

  // `was_cut` means that a value could have shown an ellipsis, and may have gone on. A later one
  // then proves nothing, and nor does wording without accents.
  var progress = pattern.start(), at = sighting.end, is_doubtful = false, was_cut = false
  var own_segment = screen.cells[at - 1].segment  // the last with the id or the message's wording
  proof lemmas.makes_up_no_start(pattern, progress, screen, first)
  while screen.cells.get(at) is some(cell) and not progress.has_failed() {
    invariant rules.is_well_formed(screen, later, sighting)
    invariant sighting.end <= at <= screen.cells.size
      and rules.all_end_by(later, sighting.start + 1, at)
    invariant first <= sighting.end and pattern.is_closed(progress)
    invariant rules.is_on_track(pattern, progress, screen, first, at, sighting.end)
    invariant if rules.has_no_mark(screen, first, at) and rules.has_no_cut(screen, first, at) {
      rules.is_counting_from(pattern, progress, screen, first, at, own_segment)
    }

    invariant if was_cut {
      any cut in first..at { rules.is_cut(screen, cut) }
    }

    invariant if is_doubtful {
      any wrap in first..at { rules.starts_segment(screen, wrap) }
    }

    if screen.is_boundary(at) { is_doubtful = true }
    if cell.char == closing_mark {
      proof lemmas.is_complete(pattern, progress, screen, at)
      if pattern.is_complete(progress) {
        sighting.condition = :whole
        sighting.end = at + 1
      }

      break
    } else if later.get(at) is some(inner) {
      progress = pattern.after_value(progress)
      if progress.has_failed() or not could_be_inserted(inner, screen) { break }
      sighting.inner.push(at)
      at = inner.end
      if not is_doubtful { sighting.end = at }
    } else {
      is_wording = pattern.expects(progress, cell.char)
      in_value = place_in_value(screen, at)
      could_be_value = in_value != :nowhere and (was_cut or pattern.expects_value(progress))

      // Wording without accents, such as a date or Korean, only counts where no value could stand.
      if not could_be_value or (is_wording and screen.is_accented(at)) {
        own_segment = cell.segment
        if (is_doubtful or was_cut) and is_wording and ends_word(screen, at) {
          is_doubtful = false
          was_cut = false
        }
      }

      spec before = progress
      progress = pattern.after_char(progress, cell.char, in_value)
      proof lemmas.loses_no_reading(pattern, before, progress, screen, at, :whole)
      proof lemmas.loses_no_reading(pattern, before, progress, screen, at, :up_to_cut)
      proof lemmas.makes_up_no_step(pattern, before, progress, screen, first, at)
      if progress.has_failed() { break }

      // A wrapped value ends at its ellipsis, unless that's too far down to be on the same card.
      if is_cut(screen, at) and not was_cut {
        allowed = if ends_segment_with_dots(screen, at) { most_segments_to_cut } else { 0 }
        if cell.segment - own_segment <= allowed { is_doubtful = false }
        was_cut = could_be_value
      }

      at += 1

      // A value can take the first letter of another message's word, which isn't this one's.
      if not is_doubtful and (is_wording or not screen.is_imitation(at)) { sighting.end = at }
    }
  }

  end = sighting.end
  sighting.inner.retain(start => start < end)
}

// Returns how far a message could go on if the dots in its values were only typed there. Its text
// starts at `first`. From `kept` on, it only passes a mark that opens a whole message, and only if
// that could be all of a value.
fn find_reach(pattern: Pattern, screen: Screen, later: Sightings, first: Size, kept: Size) -> Size {
  proved require every at, inner in later { at < inner.end }
  claim every end in 0..=screen.cells.size {
    if rules.is_text_so_far(pattern, screen, first, end) { end <= result }
  }

  // At an opening mark, `between_values` has the readings that aren't partway through a value.
  var progress = pattern.start(), between_values = pattern.start(), at = first
  while screen.cells.get(at) is some(cell) {
    invariant first <= at and pattern.is_closed(progress)
    invariant every end in at + 1..=screen.cells.size {
      if rules.is_text_so_far(pattern, screen, first, end) {
        rules.can_go_on(pattern, progress, screen, at, end, :past_cuts)
      }
    }

    if alphabet.is_mark(cell.char) {
      inner = later.get(at) else break
      if at < kept {
        between_values = pattern.after_end_of_value(progress)
        progress = pattern.after_value(progress)
      } else {
        between_values = pattern.after_end_of_value(between_values)
        if inner.condition != :whole or between_values.has_failed() { break }
        progress = between_values
      }

      at = inner.end
    } else {
      spec before = progress
      in_value: InValue = if screen.is_imitation(at) { :nowhere } else { :anywhere }
      if screen.has(at + 1, opening_mark) {
        as_last: InValue = if in_value == :anywhere { :only_last } else { :nowhere }
        between_values = pattern.after_char(progress, cell.char, as_last)
      }

      progress = pattern.after_char(progress, cell.char, in_value)
      proof lemmas.loses_no_reading(pattern, before, progress, screen, at, :past_cuts)
      if progress.has_failed() { break }
      at += 1
    }
  }

  at
}

fn place_in_value(screen: Screen, at: Size) -> InValue {
  proved require at < screen.cells.size
  claim result == rules.place_in_value(screen, at, :whole)

  if screen.is_imitation(at) {
    :nowhere
  } else if is_cut(screen, at) {
    :only_last
  } else {
    :anywhere
  }
}

// Returns whether the cell ends an ellipsis that's the last thing in its segment or before a
// message.
fn is_cut(screen: Screen, at: Size) -> Bool {
  screen.is_ellipsis(at) and (screen.is_boundary(at + 1) or screen.has(at + 1, opening_mark))
}

// A cut doesn't if it's before a message, or is a full stop with more dots in the next segment.
fn ends_segment_with_dots(screen: Screen, at: Size) -> Bool {
  screen.is_boundary(at + 1) and (screen.has(at, '…') or screen.has(at - 1, '.'))
}

fn ends_word(screen: Screen, at: Size) -> Bool {
  if screen.cells.get(at + 1)?.gap != :touching { return true }
  if screen.is_accented(at) { not screen.is_accented(at + 1) } else { screen.is_ellipsis(at + 1) }
}

// A message that has its segment to itself isn't inside another. Nor does the outer one go on
// after one that's clipped at the end of a segment.
fn could_be_inserted(inner: Sighting, screen: Screen) -> Bool {
  not screen.is_boundary(inner.end)
    or not (screen.is_boundary(inner.start) or inner.condition == :unclosed)
}

// Where a message stops agreeing with the catalog, it has an ellipsis, a closing mark further on in
// the segment, or neither.
fn find_loose_end(edit sighting: Sighting, screen: Screen, later: Sightings) {
  proved require rules.is_sighted_from(screen, later, sighting.start + 1)
  proved require sighting.condition == :unclosed and rules.is_well_formed(screen, later, sighting)
  claim sighting.start == old sighting.start and rules.is_well_formed(screen, later, sighting)
  claim old sighting.end <= sighting.end
  claim every end in 0..=screen.cells.size {
    if rules.is_marked_off(screen, sighting.start, end) { end <= sighting.end }
  }

  while not screen.is_boundary(sighting.end) and screen.is_ellipsis(sighting.end) {
    sighting.end += 1
  }

  if sighting.known is not none and screen.is_ellipsis(sighting.end - 1) { return }
  var at = sighting.end, inner = List<Size>()
  while not screen.is_boundary(at) {
    invariant sighting.end <= at <= screen.cells.size
      and rules.all_end_by(later, sighting.start + 1, at)

    if screen.has(at, closing_mark) {
      sighting.condition = :mismatched
      sighting.end = at + 1
      sighting.inner.append(inner)
      return
    } else if later.get(at) is some(other) {
      if other.condition == :unclosed { return }
      inner.push(at)
      at = other.end
    } else {
      at += 1
    }
  }
}
