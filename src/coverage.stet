// Keeps track of how well a round of screens has shown each message, and each of its branches.
import ./readings { Showing }
import ./screen { Screen }
import ./sightings { Sightings }

// From the least seen to the most.
pub table Status | label: Str    | needs_work: Bool {
  unseen         | "unseen"      | true
  never_whole    | "never whole" | true   // only for a message
  maybe_seen     | "maybe seen"  | false  // only for a branch
  seen           | "seen"        | false
}

// A message by its id, or the branch of it that has that number.
pub type Subject = message(Text) | branch(Text, Size)

// How well one place on a screen shows a subject.
pub data Evidence { subject: Subject, status: Status }

pub type Coverage { best: Map<Subject, Status> }

pub fn Coverage.new() -> Coverage { Coverage { best: Map() } }

pub fn Coverage.status(self, subject: Subject) -> Status { @best.get(subject) else :unseen }

pub fn Coverage.add(edit self, evidence: [Evidence]) {
  // Nothing gets less seen, and each status is the best that there's evidence for.
  claim every subject: Subject { Int(@status(subject)) >= Int((old self).status(subject)) }
  claim every item in evidence { Int(@status(item.subject)) >= Int(item.status) }
  claim every subject: Subject {
    @status(subject) == (old self).status(subject)
      or any item in evidence { item.subject == subject and item.status == @status(subject) }
  }

  for item in evidence {
    if Int(item.status) > Int(@status(item.subject)) { @best[item.subject] = item.status }
  }
}

pub fn evidence_on(screen: Screen, found: Sightings) -> List<Evidence> {
  var evidence = List<Evidence>()
  for _, sighting in found {
    known = sighting.known else continue

    // A message that isn't whole always gets a finding, which names it by its id.
    status: Status = if sighting.condition == :whole { :seen } else { :never_whole }
    evidence.push(Evidence { subject: :message(known.id), status })
    if status == :seen {
      (first, end) = (sighting.text_start, sighting.end - 1)
      showing = Showing { pattern: known.imitated, screen, found, first, end }
      evidence.append(evidence_of_branches(known.id, showing))
    }
  }

  evidence
}

fn evidence_of_branches(id: Str, showing: Showing) -> List<Evidence> {
  if showing.pattern.branches.is_empty() { return [] }
  kept = readings.find(showing)
  var evidence = List<Evidence>()
  for number, branch in showing.pattern.branches {
    if not kept.any_takes(branch.last_step) { continue }
    status: Status = if kept.all_take(branch.last_step) { :seen } else { :maybe_seen }
    evidence.push(Evidence { subject: :branch(id, number), status })
  }

  evidence
}
