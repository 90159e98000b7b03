// Decides what's wrong on a screen.
import ./lookup { Lookup }
import ./screen { Screen }
import ./sightings { Sighting }

pub table Kind | label: Str {
  clipped      | "possible clipping"
  mismatched   | "mismatch"
}

pub data Finding { line: Size, column: Size, kind: Kind, quote: Text, reason: Text }

pub fn Finding.describe(self) -> Text {
  "{@line}:{@column}: {@kind.label}: \"{@quote}\": {@reason}"
}

// Returns the findings in the order of their places on the screen.
pub fn diagnose(captured: Str, lookup: Lookup) -> List<Finding> {
  screen = Screen.new(captured)
  found = sightings.find(screen, lookup)
  var findings = List<Finding>()
  for _, sighting in found {
    if damage(screen, sighting) is some(finding) { findings.push(finding) }
  }

  findings.sort_by(finding => (finding.line, finding.column))
  findings
}

fn damage(screen: Screen, sighting: Sighting) -> Finding? {
  (kind, reason): (Kind, Text) = match sighting.condition {
    :whole => return none
    :unclosed => (:clipped, "{name(sighting)} has no closing mark")
    :mismatched => (
      :mismatched,
      if sighting.key is some(key) {
        "{key} has other wording, so it's cut in the middle, or the catalog or --growth differs"
      } else {
        "no message in the catalog has this id"
      },
    )
  }

  finding_at(screen, sighting.start, sighting.end, kind, reason)
}

fn name(sighting: Sighting) -> Str { sighting.key else "an unknown message" }

fn finding_at(screen: Screen, start: Size, end: Size, kind: Kind, take reason: Text) -> Finding {
  cell = screen.cells[start]
  Finding { line: cell.line, column: cell.column, kind, quote: screen.quote(start, end), reason }
}
