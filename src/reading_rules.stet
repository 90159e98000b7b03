// What it means to read a whole message whose values have no imitation letters. The claims in
// readings.stet use these terms, and no code does.
import ./imitation_rules { is_imitation_letter }
import ./readings { Place, Showing }
import ./screen_rules { has_char }

// The places that the portal went through to show the message, from its first step to its end.
pub spec fn is_plain_reading(showing: Showing, path: [Place]) -> Bool {
  path.size > 0
    and path[0].at == showing.first
    and path[0].step == 0
    and path[path.size - 1].at == showing.end
    and path[path.size - 1].step == showing.pattern.steps.size
    and every i in 1..path.size { is_plain_move(showing, path[i - 1], path[i]) }
}

pub spec fn is_plain_move(showing: Showing, from: Place, to: Place) -> Bool {
  stays = to.at == from.at
  reads_one = to.at == from.at + 1 and to.at <= showing.end
  step = showing.pattern.steps.get(from.step) else return false
  match step {
    :char(c) => reads_one and to.step == from.step + 1 and has_char(showing.screen, from.at, c)
    :fork(other) => stays and (to.step == from.step + 1 or to.step == other)
    :jump(target) => stays and to.step == target
    :value => (stays and to.step == from.step + 1)
      or (reads_one and to.step == from.step and is_plain_cell(showing, from.at))
  }
}

// It's neither an imitation letter nor the start of an inserted message.
pub spec fn is_plain_cell(showing: Showing, at: Size) -> Bool {
  at < showing.screen.cells.size
    and not is_imitation_letter(Int(showing.screen.cells[at].char))
    and not showing.found.has(at)
}

pub spec fn takes(path: [Place], step: Int) -> Bool {
  any i in 0..path.size { path[i].step == step }
}

// Every place that a plain move leads to from one that takes no letters takes none either.
pub spec fn has_plain_places(showing: Showing, fewest: Map<Place, Size>) -> Bool {
  fewest.get(Place { at: showing.first, step: 0 }) == 0 and every from, letters in fewest {
    every to: Place {
      if letters == 0 and is_plain_move(showing, from, to) { fewest.get(to) == 0 }
    }
  }
}

// The same so far, apart from the places that are still pending.
pub spec fn is_finding_plain_places(
  showing: Showing,
  fewest: Map<Place, Size>,
  pending: [Place],
) -> Bool {
  start = Place { at: showing.first, step: 0 }
  (fewest.has(start) or pending.has(start)) and every from, letters in fewest {
    letters == 0 and every to: Place {
      if is_plain_move(showing, from, to) { fewest.has(to) or pending.has(to) }
    }
  }
}

// If a plain move leads from `from` to a place that's kept, that move is kept too.
pub spec fn keeps_plain_moves(
  showing: Showing,
  from: Place,
  kept: Set<Place>,
  furthest_next: Map<Size, Size>,
) -> Bool {
  every to in kept {
    if is_plain_move(showing, from, to) {
      kept.has(from) and furthest_next.get(from.step) is some(next) and to.step <= next
    }
  }
}

// Each move of the path from its `first` place on is recorded.
pub spec fn is_recorded(path: [Place], first: Int, furthest_next: Map<Size, Size>) -> Bool {
  every i in first + 1..path.size {
    furthest_next.get(path[i - 1].step) is some(next) and path[i].step <= next
  }
}
