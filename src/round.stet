// Sums up a round of screens: what to mend, and what's still to be tested.
import ./coverage { Coverage, Status }
import ./faults { Faults }
import ./findings
import ./listed_names { ListedNames }
import ./lookup { Known, Lookup }
import ./scope { Scope }
import ./screen { Screen }
import ./sightings

pub type Round { faults: Faults, coverage: Coverage }

// The lines are the faults, the gaps and the totals.
pub data Summary { lines: List<Text>, needs_work: Bool }

data Gap { status: Status, name: Text }

pub fn Round.new() -> Round { Round { faults: Faults.new(), coverage: Coverage.new() } }

pub fn Round.add(edit self, screen_name: Str, captured: Str, lookup: Lookup, names: ListedNames) {
  screen = Screen.new(captured)
  found = sightings.find(screen, lookup)
  @faults.add(screen_name, screen, findings.from_sightings(screen, found, lookup, names))
  @coverage.add(coverage.evidence_on(screen, found))
}

// The scope limits the gaps and their totals, but not the faults.
pub fn Round.sum_up(self, lookup: Lookup, scope: Scope) -> Summary {
  var gaps = List<Gap>(), messages = Tally {}, branches = Tally {}
  for known in lookup.messages {
    if not scope.has(known.key) { continue }
    gaps.append(@gaps_in(known))
    messages.count(@coverage.status(:message(known.id)))
    for number in 0..known.imitated.branches.size {
      branches.count(@coverage.status(:branch(known.id, number)))
    }
  }

  faults = @faults.list()
  var lines = faults.map(fault => fault.describe())
  for gap in gaps { lines.push("{gap.status.label}: {gap.name}") }
  totals = "messages seen: {messages.describe()}, branches seen: {branches.describe()}"
  lines.push("faults: {faults.size}, {totals}")
  Summary { lines, needs_work: not faults.is_empty() or gaps.any(gap => gap.status.needs_work) }
}

// Nothing is listed inside a message that isn't seen, or inside an unseen branch.
fn Round.gaps_in(self, known: Known) -> List<Gap> {
  of_message = @coverage.status(:message(known.id))
  if of_message != :seen { return [Gap { status: of_message, name: known.key }] }

  var gaps = List<Gap>()
  for number, branch in known.imitated.branches {
    status = @coverage.status(:branch(known.id, number))
    is_hidden =
      branch.parent is some(parent) and @coverage.status(:branch(known.id, parent)) == :unseen
    if status != :seen and not is_hidden {
      gaps.push(Gap { status, name: "{known.key}: {known.imitated.path_to(branch)}" })
    }
  }

  gaps
}

type Tally { seen: Size = 0, total: Size = 0 }

fn Tally.count(edit self, status: Status) {
  @total += 1
  if status == :seen { @seen += 1 }
}

fn Tally.describe(self) -> Text { "{@seen}/{@total}" }
