// Keeps track of how well a round of screens has shown each message.
import ./sightings { Sightings }

// From the least seen to the most.
pub table Status | label: Str    | needs_work: Bool {
  unseen         | "unseen"      | true
  never_whole    | "never whole" | true
  seen           | "seen"        | false
}

// Has the best that any screen has done for each id.
pub type Coverage { best: Map<Text, Status> }

pub fn Coverage.new() -> Coverage { Coverage { best: Map() } }

pub fn Coverage.status(self, id: Str) -> Status { @best.get(id) else :unseen }

// A message that isn't whole always gets a finding, which names it by its id.
pub fn Coverage.add(edit self, found: Sightings) {
  for _, sighting in found {
    id = sighting.id else continue
    status: Status = if sighting.condition == :whole { :seen } else { :never_whole }
    if Int(status) > Int(@status(id)) { @best[id] = status }
  }
}
