// What check has to do. The claims in findings.stet and the modules below it use these terms, and
// no code does.
import ./findings { Finding, Kind }
import ./imitation_rules { is_imitation_letter }
import ./kept_lines { KeptLines }
import ./lookup { Lookup }
import ./pattern { InValue, Pattern, Progress }
import ./screen { Screen }
import ./sightings { Sighting, Sightings }

pub spec fn has_char(screen: Screen, at: Int, char: Char) -> Bool {
  0 <= at < screen.cells.size and screen.cells[at].char == char
}

pub spec fn is_reported(screen: Screen, findings: [Finding], kind: Kind, at: Int) -> Bool {
  0 <= at < screen.cells.size and any finding in findings {
    finding.kind == kind
      and finding.start == at
      and finding.line == screen.cells[at].line
      and finding.column == screen.cells[at].column
  }
}

// A finding of that kind is about some cell in `start..end`.
pub spec fn is_called(findings: [Finding], kind: Kind, start: Int, end: Int) -> Bool {
  any finding in findings {
    finding.kind == kind and finding.start < end and start < finding.end
  }
}

// A pair of marks in one segment, with no mark and no ellipsis between them. The catalog needn't
// have the message.
pub spec fn is_marked_off(screen: Screen, start: Int, end: Int) -> Bool {
  start + 1 < end
    and has_char(screen, start, '⟦')
    and has_char(screen, end - 1, '⟧')
    and (every at in start + 1..end { screen.cells[at].spacing != :new_segment })
    and every at in start + 1..end - 1 {
      screen.cells[at].char is not '⟦' | '⟧' and not is_ellipsis(screen, at)
    }
}

pub spec fn is_ellipsis(screen: Screen, at: Int) -> Bool {
  has_char(screen, at, '…')
    or (has_char(screen, at, '.')
      and (has_char(screen, at - 1, '.') or has_char(screen, at + 1, '.')))
}

pub spec fn starts_segment(screen: Screen, at: Int) -> Bool {
  not (0 <= at < screen.cells.size) or screen.cells[at].spacing == :new_segment
}

pub spec fn is_in_one_segment(screen: Screen, start: Int, end: Int) -> Bool {
  every at in start + 1..end { not starts_segment(screen, at) }
}

// The cell ends an ellipsis that's the last thing in its segment, or before another message.
pub spec fn is_cut(screen: Screen, at: Int) -> Bool {
  is_ellipsis(screen, at) and (starts_segment(screen, at + 1) or has_char(screen, at + 1, '⟦'))
}

// How much of a message some cells are taken to show.
pub spec type Portion =
  | whole      // they're all of it
  | up_to_cut  // they're its start
  | past_cuts  // they're its start, and an ellipsis in a value may just have been typed there

// A value can't have three imitation letters in a row. Unless the portion is `past_cuts`, it can't
// go on after a cut either.
pub spec fn place_in_value(screen: Screen, at: Int, portion: Portion) -> InValue {
  is_imitation = not starts_segment(screen, at)
    and not starts_segment(screen, at + 1)
    and at >= 1
    and is_imitation_letter(Int(screen.cells[at - 1].char))
    and is_imitation_letter(Int(screen.cells[at].char))
    and is_imitation_letter(Int(screen.cells[at + 1].char))
  if is_imitation { return :nowhere }
  if is_cut(screen, at) and portion != :past_cuts { :only_last } else { :anywhere }
}

// `in_value` is the cell's place. In a start that ends with the cell, any value may as well end
// too.
pub spec fn is_right_place(
  in_value: InValue,
  screen: Screen,
  at: Int,
  end: Int,
  portion: Portion,
) -> Bool {
  in_value == place_in_value(screen, at, portion)
    or (in_value == :only_last and end == at + 1 and portion != :whole)
}

// For some choice of branches and values, the steps from `step` on show the cells in `at..end`.
pub spec fn can_read(
  pattern: Pattern,
  step: Int,
  screen: Screen,
  at: Int,
  end: Int,
  portion: Portion,
) -> Bool {
  decreases (end - at, pattern.steps.size - step)

  if at == end and (portion != :whole or step == pattern.steps.size) { return true }
  if at > end or not (0 <= step < pattern.steps.size) { return false }
  match pattern.steps[step] {
    :char(c) => at < end
      and has_char(screen, at, c)
      and can_read(pattern, step + 1, screen, at + 1, end, portion)
    :value => can_read(pattern, step + 1, screen, at, end, portion)
      or (at < end and match place_in_value(screen, at, portion) {
        :anywhere => can_read(pattern, step, screen, at + 1, end, portion)
        :only_last => can_read(pattern, step + 1, screen, at + 1, end, portion)
        :nowhere => false
      })
    :fork(other) => can_read(pattern, step + 1, screen, at, end, portion)
      or (step < other <= pattern.steps.size and can_read(pattern, other, screen, at, end, portion))
    :jump(target) =>
      step < target <= pattern.steps.size and can_read(pattern, target, screen, at, end, portion)
  }
}

pub spec fn can_go_on(
  pattern: Pattern,
  progress: Progress,
  screen: Screen,
  at: Int,
  end: Int,
  portion: Portion,
) -> Bool {
  any step in progress.steps { can_read(pattern, step, screen, at, end, portion) }
}

// A reading that began at `first` has got to `at`, and has kept the cells before `kept`. It can
// still reach the end of any whole or clipped text that's there.
pub spec fn is_on_track(
  pattern: Pattern,
  progress: Progress,
  screen: Screen,
  first: Int,
  at: Int,
  kept: Int,
) -> Bool {
  (every end in 0..=screen.cells.size {
    if is_whole_text(pattern, screen, first, end) {
      at <= end and can_go_on(pattern, progress, screen, at, end, :whole)
    }
  })
    and every end in 0..=screen.cells.size {
      if is_clipped_text(pattern, screen, first, end) {
        end <= kept or (at < end and can_go_on(pattern, progress, screen, at, end, :up_to_cut))
      }
    }
}

// The opening mark at `start` is followed by the id, and then by its dot.
pub spec fn shows_id(screen: Screen, start: Int, id: Str) -> Bool {
  has_char(screen, start, '⟦')
    and has_char(screen, start + 1 + id.size, '·')
    and every i in 0..id.size {
      id[i] is 'a'..='z' | '0'..='9' and has_char(screen, start + 1 + i, Char(id[i]))
    }
}

// The cells in `start..end` are one of the catalog's messages, with both its marks.
pub spec fn is_whole_message(screen: Screen, lookup: Lookup, start: Int, end: Int) -> Bool {
  any id: Text {
    shows_id(screen, start, id)
      and lookup.with_id(id) is some(known)
      and is_whole_text(known.imitated, screen, start + id.size + 2, end - 1)
  }
}

// They're the start of one.
pub spec fn is_clipped_message(screen: Screen, lookup: Lookup, start: Int, end: Int) -> Bool {
  any id: Text {
    shows_id(screen, start, id)
      and lookup.with_id(id) is some(known)
      and is_clipped_text(known.imitated, screen, start + id.size + 2, end)
  }
}

pub spec fn is_message(screen: Screen, lookup: Lookup, start: Int, end: Int) -> Bool {
  is_whole_message(screen, lookup, start, end)
    or is_clipped_message(screen, lookup, start, end)
    or is_marked_off(screen, start, end)
}

// They could be the first segments of one, however many there are and whatever ends the last.
pub spec fn is_message_so_far(screen: Screen, lookup: Lookup, start: Int, end: Int) -> Bool {
  has_no_mark(screen, start + 1, end) and starts_segment(screen, end) and any id: Text {
    shows_id(screen, start, id)
      and lookup.with_id(id) is some(known)
      and is_text_so_far(known.imitated, screen, start + id.size + 2, end)
  }
}

// The cells in `first..end` are a text that the pattern can show, and a closing mark follows. They
// may wrap anywhere.
pub spec fn is_whole_text(pattern: Pattern, screen: Screen, first: Int, end: Int) -> Bool {
  has_no_mark(screen, first, end)
    and has_char(screen, end, '⟧')
    and can_read(pattern, 0, screen, first, end, :whole)
}

// They're the start of such a text, wherever its values have dots.
pub spec fn is_text_so_far(pattern: Pattern, screen: Screen, first: Int, end: Int) -> Bool {
  has_no_mark(screen, first, end) and can_read(pattern, 0, screen, first, end, :past_cuts)
}

// That start stops at its first cut, if that's near its own wording, or else with the segment that
// it began in.
pub spec fn is_clipped_text(pattern: Pattern, screen: Screen, first: Int, end: Int) -> Bool {
  has_no_mark(screen, first, end)
    and can_read(pattern, 0, screen, first, end, :up_to_cut)
    and ((stops_at_cut(screen, first, end) and ends_near_own_wording(pattern, screen, first, end))
      or stops_with_segment(screen, first, end))
}

pub spec fn stops_at_cut(screen: Screen, first: Int, end: Int) -> Bool {
  is_cut(screen, end - 1) and has_no_cut(screen, first, end - 1)
}

pub spec fn has_no_cut(screen: Screen, first: Int, end: Int) -> Bool {
  every at in first..end { not is_cut(screen, at) }
}

// The text ends in a segment that has its id or its own wording, or else its ellipsis ends one of
// the next two.
pub spec fn ends_near_own_wording(pattern: Pattern, screen: Screen, first: Int, end: Int) -> Bool {
  1 <= first <= end <= screen.cells.size and any own in first - 1..end {
    segments_below = screen.cells[end - 1].segment - screen.cells[own].segment
    not could_be_value(pattern, screen, first, own)
      and (segments_below <= 0 or (segments_below <= 2 and ends_with_ellipsis(screen, end)))
  }
}

// A segment ends at `end`, with more than a full stop.
pub spec fn ends_with_ellipsis(screen: Screen, end: Int) -> Bool {
  starts_segment(screen, end)
    and (has_char(screen, end - 1, '…')
      or (has_char(screen, end - 1, '.') and has_char(screen, end - 2, '.')))
}

// In a text that starts at `first`, a value could be showing the cell at `at`.
pub spec fn could_be_value(pattern: Pattern, screen: Screen, first: Int, at: Int) -> Bool {
  place_in_value(screen, at, :past_cuts) == :anywhere and any step in 0..pattern.steps.size {
    pattern.steps[step] is :value and can_get_to(pattern, step, screen, first, at)
  }
}

// For some choice of branches and values, showing the cells in `first..at` leads to `step`.
pub spec fn can_get_to(pattern: Pattern, step: Int, screen: Screen, first: Int, at: Int) -> Bool {
  decreases (at - first, step)

  if at < first or step < 0 { return false }
  if at == first and step == 0 { return true }
  (any earlier in 0..step {
    pattern.free_moves(earlier).has(step) and can_get_to(pattern, earlier, screen, first, at)
  })
    or (at > first
      and pattern.steps.get(step - 1) is some(:char(c))
      and has_char(screen, at - 1, c)
      and can_get_to(pattern, step - 1, screen, first, at - 1))
    or (at > first
      and pattern.steps.get(step) is some(:value)
      and place_in_value(screen, at - 1, :past_cuts) == :anywhere
      and can_get_to(pattern, step, screen, first, at - 1))
}

pub spec fn can_get_to_all(
  pattern: Pattern,
  progress: Progress,
  screen: Screen,
  first: Int,
  at: Int,
) -> Bool {
  every step in progress.steps { can_get_to(pattern, step, screen, first, at) }
}

// A reading of `first..at` has made up no step, and `own_segment` is at least the last that has the
// id or the message's own wording.
pub spec fn is_counting_from(
  pattern: Pattern,
  progress: Progress,
  screen: Screen,
  first: Int,
  at: Int,
  own_segment: Int,
) -> Bool {
  1 <= first <= at <= screen.cells.size
    and can_get_to_all(pattern, progress, screen, first, at)
    and own_segment <= screen.cells[at - 1].segment
    and every own in first - 1..at {
      could_be_value(pattern, screen, first, own) or screen.cells[own].segment <= own_segment
    }
}

// What `kept` has noted is true of the cells in `first..at`.
pub spec fn is_up_to_date(
  kept: KeptLines,
  pattern: Pattern,
  progress: Progress,
  screen: Screen,
  first: Int,
  at: Int,
) -> Bool {
  (if has_no_mark(screen, first, at) and has_no_cut(screen, first, at) {
    is_counting_from(pattern, progress, screen, first, at, kept.own_segment)
  })
    and (if kept.is_past_dots {
      any cut in first..at { is_cut(screen, cut) }
    })
    and if kept.awaits_evidence {
      any wrap in first..at { starts_segment(screen, wrap) }
    }
}

pub spec fn stops_with_segment(screen: Screen, first: Int, end: Int) -> Bool {
  starts_segment(screen, end) and every at in first..end { not starts_segment(screen, at) }
}

pub spec fn has_no_mark(screen: Screen, first: Int, end: Int) -> Bool {
  0 <= first <= end <= screen.cells.size
    and every at in first..end { screen.cells[at].char is not '⟦' | '⟧' }
}

// The opening mark at `start` is paired with a later closing mark, and no other is paired with
// that.
pub spec fn has_own_closing_mark(screen: Screen, found: Sightings, start: Size) -> Bool {
  paired_mark(found, start) is some(at)
    and start < at
    and has_char(screen, at, '⟧')
    and every other in 0..screen.cells.size { other == start or paired_mark(found, other) != at }
}

pub spec fn paired_mark(found: Sightings, start: Size) -> Int? {
  sighting = try found.get(start)
  if sighting.condition == :unclosed { none } else { sighting.end - 1 }
}

// Each opening mark from `first` on has a sighting, and nothing else has.
pub spec fn is_sighted_from(screen: Screen, found: Sightings, first: Int) -> Bool {
  (every at in first..screen.cells.size {
    if has_char(screen, at, '⟦') { found.has(at) }
  })
    and every at, sighting in found {
      first <= at
        and has_char(screen, at, '⟦')
        and sighting.start == at
        and is_well_formed(screen, found, sighting)
    }
}

// Messages nest, and one that's closed ends with a closing mark that's outside all those in it.
pub spec fn is_well_formed(screen: Screen, found: Sightings, sighting: Sighting) -> Bool {
  sighting.start < sighting.end <= screen.cells.size
    and all_end_by(found, sighting.start + 1, sighting.end)
    and (sighting.condition == :unclosed
      or (has_char(screen, sighting.end - 1, '⟧')
        and all_end_by(found, sighting.start + 1, sighting.end - 1)))
}

// No message starts in `first..end` and goes on past it.
pub spec fn all_end_by(found: Sightings, first: Int, end: Int) -> Bool {
  every at, sighting in found {
    if first <= at < end { sighting.end <= end }
  }
}

pub spec fn is_outside_messages(found: Sightings, start: Int, end: Int) -> Bool {
  every at, sighting in found { end <= at or sighting.end <= start }
}

// The sighting has all that's known to belong to its message, and is whole if that is.
pub spec fn is_faithful(screen: Screen, lookup: Lookup, sighting: Sighting) -> Bool {
  every end in 0..=screen.cells.size {
    (if is_message(screen, lookup, sighting.start, end) { end <= sighting.end })
      and (if is_message_so_far(screen, lookup, sighting.start, end) { end <= sighting.reach })
      and if is_whole_message(screen, lookup, sighting.start, end) { sighting.condition == :whole }
  }
}

// The cell at `at` is one that the sighting could go on to show.
pub spec fn is_in_reach(sighting: Sighting, at: Int) -> Bool { sighting.end <= at < sighting.reach }

pub spec fn has_all_in_reach(sighting: Sighting, cells: Set<Size>) -> Bool {
  every at in sighting.end..sighting.reach { cells.has(at) }
}
