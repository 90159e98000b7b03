// A reading whose values have no imitation letters is always among those that are kept.
import ./reading_rules { has_plain_places, is_plain_reading, is_recorded, keeps_plain_moves, takes }
import ./readings { Place, Showing }

pub proof fn keeps_plain_readings(
  showing: Showing,
  fewest: Map<Place, Size>,
  kept: Set<Place>,
  furthest_next: Map<Size, Size>,
) {
  require has_plain_places(showing, fewest)
  require kept.has(Place { at: showing.end, step: showing.pattern.steps.size })
  require every from, letters in fewest {
    if letters == 0 { keeps_plain_moves(showing, from, kept, furthest_next) }
  }

  claim every path: List<Place> {
    every step in 0..showing.pattern.steps.size {
      if is_plain_reading(showing, path) {
        if takes(path, step) {
          furthest_next.has(step)
        } else {
          any from, to in furthest_next { from < step < to }
        }
      }
    }
  } by {
    if is_plain_reading(showing, path) {
      is_kept(showing, fewest, kept, furthest_next, path, 0)

      // The prover can do without this, but it's why looking for a jump over the step is enough.
      takes_or_skips(path, furthest_next, step, path.size - 1)
    }
  }
}

proof fn takes_no_letters(showing: Showing, fewest: Map<Place, Size>, path: [Place], i: Int) {
  require is_plain_reading(showing, path), has_plain_places(showing, fewest), 0 <= i < path.size
  claim fewest.get(path[i]) == 0
  decreases i

  if i > 0 { takes_no_letters(showing, fewest, path, i - 1) }
}

proof fn is_kept(
  showing: Showing,
  fewest: Map<Place, Size>,
  kept: Set<Place>,
  furthest_next: Map<Size, Size>,
  path: [Place],
  i: Int,
) {
  require is_plain_reading(showing, path), has_plain_places(showing, fewest), 0 <= i < path.size
  require kept.has(path[path.size - 1])
  require every from, letters in fewest {
    if letters == 0 { keeps_plain_moves(showing, from, kept, furthest_next) }
  }

  claim kept.has(path[i]) and is_recorded(path, i, furthest_next)
  decreases path.size - i

  if i + 1 < path.size {
    takes_no_letters(showing, fewest, path, i)
    is_kept(showing, fewest, kept, furthest_next, path, i + 1)
  }
}

// A path that has got past a step has either taken it or jumped over it.
proof fn takes_or_skips(path: [Place], furthest_next: Map<Size, Size>, step: Size, i: Int) {
  require 0 <= i < path.size, path[0].step <= step <= path[i].step
  require is_recorded(path, 0, furthest_next)
  claim takes(path, step) or any from, to in furthest_next { from < step < to }
  decreases i

  if i > 0 and step <= path[i - 1].step { takes_or_skips(path, furthest_next, step, i - 1) }
}
