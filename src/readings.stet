// Works out which ways through its pattern a whole message may have taken. There may be too many
// readings to try in turn, so this searches the places that they share.
import ./pattern { Pattern }
import ./screen { Screen }
import ./sightings { Sightings }

// A whole message, whose text is the cells from `first` up to its closing mark at `end`.
pub data Showing {
  pattern: read Pattern,
  screen: read Screen,
  found: read Sightings,
  first: Size,
  end: Size,
}

// The readings with the fewest imitation letters inside values. For each step that one of them
// takes, this has the furthest step that one goes to next.
pub type Readings { furthest_next: Map<Size, Size> }

// A reading has shown the cells before `at`, and has got to `step`.
data Place { at: Size, step: Size }

data Move { to: Place, letters: Size }  // the imitation letters that it puts in a value

pub fn find(showing: Showing) -> Readings {
  fewest = showing.fewest_letters()
  var kept = Set.of([showing.finish()]), furthest_next = Map<Size, Size>()

  // Every move goes forward, so in this order a place comes after all those that it leads to.
  for place in reverse fewest.keys().sorted_by(place => (place.at, place.step)) {
    for move in showing.moves(place) {
      if kept.has(move.to) and fewest[move.to] == fewest[place] + move.letters {
        kept.add(place)
        edit next = furthest_next.get_or_insert(place.step, move.to.step)
        next = max(next, move.to.step)
      }
    }
  }

  Readings { furthest_next }
}

pub fn Readings.any_takes(self, step: Size) -> Bool { @furthest_next.has(step) }

// Steps only go forward, so the only way to miss one is to jump over it.
pub fn Readings.all_take(self, step: Size) -> Bool {
  @any_takes(step) and not @furthest_next.any((from, to) => from < step < to)
}

// Returns the fewest letters that it takes to get to each place. It leaves out those that take more
// than the finish does, which is most of them.
fn Showing.fewest_letters(self) -> Map<Place, Size> {
  var fewest = Map<Place, Size>(), letters = 0
  var pending: List<Place> = [Place { at: @first, step: 0 }]
  while not fewest.has(@finish()) {
    if pending.is_empty() { panic("a whole message has a reading") }
    var one_more = List<Place>()
    while pending.pop() is some(place) {
      if fewest.has(place) { continue }
      fewest[place] = letters
      for move in @moves(place) {
        if move.letters == 0 { pending.push(move.to) } else { one_more.push(move.to) }
      }
    }

    pending = one_more
    letters += 1
  }

  fewest
}

fn Showing.finish(self) -> Place { Place { at: @end, step: @pattern.steps.size } }

fn Showing.moves(self, from: Place) -> List<Move> {
  Place { at, step } = from
  match @pattern.steps.get(step) else return [] {
    :char(c) => if at < @end and @screen.has(at, c) { [move_to(at + 1, step + 1)] } else { [] }
    :fork(other) => [move_to(at, step + 1), move_to(at, other)]
    :jump(target) => [move_to(at, target)]
    :value => if @move_in_value(from) is some(move) {
      [move_to(at, step + 1), move]
    } else {
      [move_to(at, step + 1)]
    }
  }
}

// Unlike check, this lets a value go on after an ellipsis. The message is known to be whole, so the
// dots may just have been typed, and leaving that reading out could credit the wrong branch.
fn Showing.move_in_value(self, from: Place) -> Move? {
  Place { at, step } = from
  if at >= @end or @screen.is_imitation(at) { return none }

  // An inserted message is a value in every reading, so its letters can't decide between them.
  if @found.get(at) is some(inner) { return move_to(inner.end, step) }
  move_to(at + 1, step, letters: if @screen.is_accented(at) { 1 } else { 0 })
}

fn move_to(at: Size, step: Size, letters: Size = 0) -> Move {
  Move { to: Place { at, step }, letters }
}
