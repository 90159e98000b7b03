// What check has to do. The claims in findings.stet and the modules below it use these terms, and
// no code does.
import ./findings { Finding, Kind }
import ./screen { Screen }
import ./sightings { Sighting, Sightings }

pub spec fn has_char(screen: Screen, at: Int, char: Char) -> Bool {
  0 <= at < screen.cells.size and screen.cells[at].char == char
}

pub spec fn is_reported(screen: Screen, findings: [Finding], kind: Kind, at: Int) -> Bool {
  0 <= at < screen.cells.size and any finding in findings {
    finding.kind == kind
      and finding.start == at
      and finding.line == screen.cells[at].line
      and finding.column == screen.cells[at].column
  }
}

// Some cell in `start..end` is called untranslated.
pub spec fn is_called_untranslated(findings: [Finding], start: Int, end: Int) -> Bool {
  any finding in findings {
    finding.kind == :untranslated and finding.start < end and start < finding.end
  }
}

// A pair of marks in one segment, with no mark and no ellipsis between them. The catalog needn't
// have the message.
pub spec fn is_marked_off(screen: Screen, start: Int, end: Int) -> Bool {
  start + 1 < end
    and has_char(screen, start, '⟦')
    and has_char(screen, end - 1, '⟧')
    and (every at in start + 1..end { screen.cells[at].gap != :new_segment })
    and every at in start + 1..end - 1 {
      screen.cells[at].char is not '⟦' | '⟧' and not is_ellipsis(screen, at)
    }
}

pub spec fn is_ellipsis(screen: Screen, at: Int) -> Bool {
  has_char(screen, at, '…')
    or (has_char(screen, at, '.')
      and (has_char(screen, at - 1, '.') or has_char(screen, at + 1, '.')))
}

// The opening mark at `start` is paired with a later closing mark, and no other is paired with
// that.
pub spec fn has_own_closing_mark(screen: Screen, found: Sightings, start: Size) -> Bool {
  paired_mark(found, start) is some(at)
    and start < at
    and has_char(screen, at, '⟧')
    and every other in 0..screen.cells.size { other == start or paired_mark(found, other) != at }
}

pub spec fn paired_mark(found: Sightings, start: Size) -> Int? {
  sighting = try found.get(start)
  if sighting.condition == :unclosed { none } else { sighting.end - 1 }
}

// Each opening mark from `first` on has a sighting, and nothing else has.
pub spec fn is_sighted_from(screen: Screen, found: Sightings, first: Int) -> Bool {
  (every at in first..screen.cells.size {
    if has_char(screen, at, '⟦') { found.has(at) }
  })
    and every at, sighting in found {
      first <= at
        and has_char(screen, at, '⟦')
        and sighting.start == at
        and is_well_formed(screen, found, sighting)
    }
}

// Messages nest, and one that's closed ends with a closing mark that's outside all those in it.
pub spec fn is_well_formed(screen: Screen, found: Sightings, sighting: Sighting) -> Bool {
  sighting.start < sighting.end <= screen.cells.size
    and all_end_by(found, sighting.start + 1, sighting.end)
    and (sighting.condition == :unclosed
      or (has_char(screen, sighting.end - 1, '⟧')
        and all_end_by(found, sighting.start + 1, sighting.end - 1)))
}

// No message starts in `first..end` and goes on past it.
pub spec fn all_end_by(found: Sightings, first: Int, end: Int) -> Bool {
  every at, sighting in found {
    if first <= at < end { sighting.end <= end }
  }
}

pub spec fn is_outside_messages(found: Sightings, start: Int, end: Int) -> Bool {
  every at, sighting in found { end <= at or sighting.end <= start }
}

// The sighting has all that's known to belong to its message.
pub spec fn is_long_enough(screen: Screen, sighting: Sighting) -> Bool {
  every end in 0..=screen.cells.size {
    if is_marked_off(screen, sighting.start, end) { end <= sighting.end }
  }
}
