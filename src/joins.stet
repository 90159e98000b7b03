// Finds messages that run together as one sentence. A translator can't reorder such fragments, and
// Korean nearly always needs another order.
import ./alphabet
import ./layout { Stretch }
import ./outside
import ./screen { Screen }
import ./sightings { Sighting }

// The stretches from `first` to `last`: two or more messages, and any plain text between them.
pub data Chain { first: Size, last: Size }

pub fn find(screen: Screen, stretches: [Stretch]) -> List<Chain> {
  var chains = List<Chain>(), first = 0
  while first < stretches.size {
    var last = first
    while next_fragment(screen, stretches, last) is some(next) { last = next }
    if last > first { chains.push(Chain { first, last }) }
    first = last + 1
  }

  chains
}

// Returns the index of the message that continues the sentence of the one at `index`, if any does.
fn next_fragment(screen: Screen, stretches: [Stretch], index: Size) -> Size? {
  :message(before) = stretches[index].content else return none
  next = if (try stretches.get(index + 1)).content is :plain { index + 2 } else { index + 1 }
  :message(after) = (try stretches.get(next)).content else return none

  // Nobody can tell whether a clipped message would have ended its sentence.
  if before.condition == :unclosed { return none }
  if screen.is_boundary(before.end) or screen.is_boundary(after.start) { return none }
  if outside.has_separator(screen.cells[before.end..after.start]) { return none }
  has_full_stop = ends_sentence(screen, before.end) or ends_sentence(screen, after.start)
  if has_full_stop and not starts_in_lower_case(screen, after) { return none }
  next
}

fn ends_sentence(screen: Screen, end: Size) -> Bool {
  last = screen.cells[..end].last_where(cell => not may_follow_full_stop(cell.char))
  last?.char is some('.' | '!' | '?' | '…')
}

fn may_follow_full_stop(c: Char) -> Bool {
  c == alphabet.closing_mark or c == alphabet.padding or c is '"' | '\'' | '”' | '’' | ')'
}

// Only the message's own wording counts, since a value such as a user's name may have any case.
fn starts_in_lower_case(screen: Screen, message: Sighting) -> Bool {
  // This looks for the id's dot, since `text_start` is only past an id that the catalog has.
  cells = screen.cells[message.start..message.end]
  id_end = cells.find_where(cell => cell.char == alphabet.id_end) else return false
  first = cells.get(id_end + 1) else return false
  first.is_lower_case
    and (alphabet.is_accented(first.char) or starts_with_address(message, first.char))
}

// An address has no accents, so only the catalog can tell its first letter from a value's.
fn starts_with_address(message: Sighting, first: Char) -> Bool {
  known = message.known else return false
  pattern = known.imitated
  start = pattern.start()
  first is 'a'..='z' and pattern.expects(start, first) and not pattern.expects_value(start)
}
