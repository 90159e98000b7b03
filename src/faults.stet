// Merges the findings of a round of screens, so that each thing to mend is listed once.
import ./findings { Finding, Kind }
import ./screen { Screen }

// Findings are one fault if they agree on this.
type Identity = by_id(Kind, List<Text>) | by_text(Kind, Text)

pub data Fault {
  first: Finding,
  screen_name: Text,  // where the first finding is
  times: Size = 0,
  screens: Size = 0,
}

// They're in the order of their first findings.
pub type Faults { by_identity: Map<Identity, Fault> }

pub fn Faults.new() -> Faults { Faults { by_identity: Map() } }

// Takes all of one screen's findings.
pub fn Faults.add(edit self, screen_name: Str, screen: Screen, found: [Finding]) {
  // Each finding is counted once, in the fault that has its identity.
  claim @total_times() == (old self).total_times() + found.size
  claim every identity: Identity {
    @times(identity)
      == (old self).times(identity) + found.count(finding => identify(screen, finding) == identity)
  }

  var on_screen = Set<Identity>()
  for finding in found {
    identity = identify(screen, finding)
    edit fault =
      @by_identity.get_or_insert_by(identity, () => Fault { first: finding, screen_name })
    fault.times += 1
    if not on_screen.has(identity) { fault.screens += 1 }
    on_screen.add(identity)
  }
}

// Those on more screens come first. The sort is stable, so ties keep check's order.
pub fn Faults.list(self) -> List<Fault> {
  claim result.sum(fault => fault.times) == @total_times()
  claim every at in 1..result.size { result[at - 1].screens >= result[at].screens }

  @by_identity.values().sorted_by(fault => -fault.screens)
}

spec fn Faults.times(self, identity: Identity) -> Int { @by_identity.get(identity)?.times else 0 }

spec fn Faults.total_times(self) -> Int { @by_identity.values().sum(fault => fault.times) }

pub fn Fault.describe(self) -> Text {
  "{@screen_name}:{@first.describe()} [times: {@times}, screens: {@screens}]"
}

fn identify(screen: Screen, finding: Finding) -> Identity {
  known = finding.ids.filter_map(id => id)
  if not known.is_empty() and known.size == finding.ids.size { return :by_id(finding.kind, known) }

  // The quote wouldn't do, since a long one loses its middle.
  var text = ""
  for cell in screen.cells[finding.start..finding.end] { text.push_char(cell.char) }
  :by_text(finding.kind, text)
}
