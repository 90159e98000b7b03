// Sums up a round of screens: what to mend, and what's still to be tested.
import ./coverage { Coverage, Status }
import ./faults { Faults }
import ./findings
import ./lookup { Lookup }
import ./screen { Screen }
import ./sightings
import ./wording { KnownValues }

pub type Round { faults: Faults, coverage: Coverage }

// The lines are the faults, the gaps and the totals.
pub data Summary { lines: List<Text>, needs_work: Bool }

data Gap { status: Status, name: Text }

pub fn Round.new() -> Round { Round { faults: Faults.new(), coverage: Coverage.new() } }

pub fn Round.add(edit self, screen_name: Str, captured: Str, lookup: Lookup, values: KnownValues) {
  screen = Screen.new(captured)
  found = sightings.find(screen, lookup)
  @faults.add(screen_name, screen, findings.from_sightings(screen, found, lookup, values))
  @coverage.add(found)
}

pub fn Round.sum_up(self, lookup: Lookup) -> Summary {
  var gaps = List<Gap>(), messages = Tally {}
  for known in lookup.messages {
    status = @coverage.status(known.id)
    messages.count(status)
    if status != :seen { gaps.push(Gap { status, name: known.key }) }
  }

  faults = @faults.list()
  var lines = faults.map(fault => fault.describe())
  for gap in gaps { lines.push("{gap.status.label}: {gap.name}") }
  lines.push("faults: {faults.size}, messages seen: {messages.describe()}")
  Summary { lines, needs_work: not faults.is_empty() or gaps.any(gap => gap.status.needs_work) }
}

type Tally { seen: Size = 0, total: Size = 0 }

fn Tally.count(edit self, status: Status) {
  @total += 1
  if status == :seen { @seen += 1 }
}

fn Tally.describe(self) -> Text { "{@seen}/{@total}" }
