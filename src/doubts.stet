// Finds the text outside the marks that could still be a value. Once a message has lost a mark,
// nothing says how many of the lines on that side of it are its own.
import ./alphabet
import ./layout { Stretch }
import ./lookup { Lookup }
import ./screen { Screen }
import ./screen_rules as rules
import ./sightings { Sighting, Sightings }

// Returns the positions of the cells that are in doubt.
pub fn find(screen: Screen, found: Sightings, stretches: [Stretch], lookup: Lookup) -> Set<Size> {
  claim every _, sighting in found { rules.has_all_in_reach(sighting, result) }

  var in_doubt = beside_remnants(screen, stretches, lookup)
  for _, sighting in found {
    for at in sighting.end..sighting.reach { in_doubt.add(at) }
  }

  in_doubt
}

// A remnant has no id, so it can't be followed through its message. All the plain text on a side
// that has no mark is in doubt.
fn beside_remnants(screen: Screen, stretches: [Stretch], lookup: Lookup) -> Set<Size> {
  var cells = Set<Size>()
  for index, remnant in stretches {
    if remnant.content is not :remnant { continue }
    var first = index, last = index
    while is_plain(stretches, first - 1) { first -= 1 }
    if not screen.has(remnant.end - 1, alphabet.closing_mark) {
      while is_plain(stretches, last + 1) { last += 1 }
    }

    if first < last and lookup.may_have_plain_words(screen.cells[remnant.start..remnant.end]) {
      for at in stretches[first].start..stretches[last].end { cells.add(at) }
    }
  }

  cells
}

fn is_plain(stretches: [Stretch], index: Int) -> Bool {
  stretches.get(index) is some(stretch) and stretch.content is :plain
}
