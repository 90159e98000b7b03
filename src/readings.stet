// Works out which ways through its pattern a whole message may have taken. There may be too many
// readings to try in turn, so this searches the places that they share.
import ./pattern { Pattern }
import ./reading_lemmas as lemmas
import ./reading_rules as rules
import ./screen { Screen }
import ./sightings { Sightings }

// A whole message, whose text is the cells from `first` up to its closing mark at `end`.
pub data Showing {
  pattern: read Pattern,
  screen: read Screen,
  found: read Sightings,
  first: Size,
  end: Size,
}

// The readings with the fewest imitation letters inside values. For each step that one of them
// takes, this has the furthest step that one goes to next.
pub type Readings { furthest_next: Map<Size, Size> }

// A reading has shown the cells before `at`, and has got to `step`.
pub data Place { at: Size, step: Size }

data Move { to: Place, letters: Size }  // the imitation letters that it puts in a value

pub fn find(showing: Showing) -> Readings {
  // If the values have no imitation letters, then whichever way the message was really shown, each
  // step that it took is found, and none that it missed is thought to be certain.
  claim every path: List<Place> {
    every step in 0..showing.pattern.steps.size {
      if rules.is_plain_reading(showing, path) {
        if rules.takes(path, step) { result.any_takes(step) } else { not result.all_take(step) }
      }
    }
  }

  fewest = showing.fewest_letters()
  var kept = Set.of([showing.finish()]), furthest_next = Map<Size, Size>()

  // Every move goes forward, so in this order a place comes after all those that it leads to.
  places = fewest.keys().sorted_by(place => (place.at, place.step))
  for index, place in reverse places {
    invariant kept.has(showing.finish())
    invariant every later in index..places.size {
      if fewest.get(places[later]) == 0 {
        rules.keeps_plain_moves(showing, places[later], kept, furthest_next)
      }
    }

    next = showing.furthest_kept(place, fewest, kept) else continue
    kept.add(place)
    edit furthest = furthest_next.get_or_insert(place.step, next)
    furthest = max(furthest, next)
  }

  proof lemmas.keeps_plain_readings(showing, fewest, kept, furthest_next)
  Readings { furthest_next }
}

pub fn Readings.any_takes(self, step: Size) -> Bool { @furthest_next.has(step) }

// Steps only go forward, so the only way to miss one is to jump over it.
pub fn Readings.all_take(self, step: Size) -> Bool {
  @any_takes(step) and not @furthest_next.any((from, to) => from < step < to)
}

// Returns the furthest step that a kept reading goes to from a place, or none if none passes there.
fn Showing.furthest_kept(self, from: Place, fewest: Map<Place, Size>, kept: Set<Place>) -> Size? {
  claim every to in kept {
    if rules.is_plain_move(self, from, to) and fewest.get(from) == 0 and fewest.get(to) == 0 {
      result is some(step) and to.step <= step
    }
  }

  @moves(from)
    .filter(move => kept.has(move.to) and fewest[move.to] == fewest[from] + move.letters)
    .map(move => move.to.step)
    .max()
}

// Returns the fewest letters that it takes to get to each place. It leaves out those that take more
// than the finish does, which is most of them.
fn Showing.fewest_letters(self) -> Map<Place, Size> {
  claim rules.has_plain_places(self, result)

  var fewest = Map<Place, Size>(), letters = 0
  var pending: List<Place> = [Place { at: @first, step: 0 }]
  while not fewest.has(@finish()) {
    invariant if letters == 0 {
      fewest.is_empty() and rules.is_finding_plain_places(self, fewest, pending)
    } else {
      rules.has_plain_places(self, fewest)
    }

    if pending.is_empty() { panic("a whole message has a reading") }
    var one_more = List<Place>()
    while pending.pop() is some(place) {
      invariant if letters == 0 {
        rules.is_finding_plain_places(self, fewest, pending)
      } else {
        rules.has_plain_places(self, fewest)
      }

      if fewest.has(place) { continue }
      fewest[place] = letters
      moves = @moves(place)
      spec before = pending
      for index, move in moves {
        invariant every waiting in before { pending.has(waiting) }
        invariant every done in moves[..index] { done.letters > 0 or pending.has(done.to) }

        if move.letters == 0 { pending.push(move.to) } else { one_more.push(move.to) }
      }
    }

    pending = one_more
    letters += 1
  }

  fewest
}

fn Showing.finish(self) -> Place { Place { at: @end, step: @pattern.steps.size } }

fn Showing.moves(self, from: Place) -> List<Move> {
  claim every to: Place {
    if rules.is_plain_move(self, from, to) { result.has(Move { to, letters: 0 }) }
  }

  Place { at, step } = from
  match @pattern.steps.get(step) else return [] {
    :char(c) => if at < @end and @screen.has(at, c) { [move_to(at + 1, step + 1)] } else { [] }
    :fork(other) => [move_to(at, step + 1), move_to(at, other)]
    :jump(target) => [move_to(at, target)]
    :value => if @move_in_value(from) is some(move) {
      [move_to(at, step + 1), move]
    } else {
      [move_to(at, step + 1)]
    }
  }
}

// Unlike check, this lets a value go on after an ellipsis. The message is known to be whole, so the
// dots may just have been typed, and leaving that reading out could credit the wrong branch.
fn Showing.move_in_value(self, from: Place) -> Move? {
  Place { at, step } = from
  if at >= @end or @screen.is_imitation(at) { return none }

  // An inserted message is a value in every reading, so its letters can't decide between them.
  if @found.get(at) is some(inner) { return move_to(inner.end, step) }
  move_to(at + 1, step, letters: if @screen.is_accented(at) { 1 } else { 0 })
}

fn move_to(at: Size, step: Size, letters: Size = 0) -> Move {
  Move { to: Place { at, step }, letters }
}
