// Finds the names that the tester lists with --values, such as those of products. They're data that
// a screen shows outside any message. Only their letters and digits are compared, so they may be
// spaced or wrapped in any way.
import ./alphabet
import ./layout { Stretch }
import ./outside { Passage }
import ./screen { Cell, Screen }

pub type ListedNames { spellings: Set<Text> = Set(), sizes: Set<Size> = Set() }

// Reads one name from each line.
pub fn ListedNames.new(text: Str) -> ListedNames {
  var names = ListedNames {}
  for line in text.lines() {
    var spelling = ""
    add_spelling(edit spelling, Screen.new(line).cells)
    if spelling.is_empty() { continue }
    names.sizes.add(spelling.size)
    names.spellings.add(spelling)
  }

  names
}

// Says whether each of the screen's cells is in a name, which may take several stretches.
pub fn ListedNames.find(self, screen: Screen, stretches: [Stretch]) -> List<Bool> {
  var is_listed = List.filled(screen.cells.size, false)
  if @spellings.is_empty() { return is_listed }

  each_run(screen, stretches, run => {
    for (offset, start) in run.starts {
      for size in @sizes {
        some(some(end)) = run.ends.get(offset + size) else continue
        if @spellings.has(run.spelling[offset..offset + size]) { is_listed[start..end].fill(true) }
      }
    }
  })

  is_listed
}

// Words that follow each other on a screen, with no mark between them. A name is inside one run.
data Run {
  spelling: Text = "",              // of all the words
  starts: List<(Size, Size)> = [],  // each word's offset in the spelling, and its first cell
  ends: List<Size?> = [],           // by offset: if a word ends there, the cell after it
}

// Messages that have both their marks are left out.
fn each_run(screen: Screen, stretches: [Stretch], visit: fn(Run)) {
  var run = Run {}, previous = 0
  for stretch in stretches {
    if stretch.content is :message(sighting) and sighting.condition != :unclosed { continue }
    for word in Passage.new(screen.cells[stretch.start..stretch.end]).words_and_addresses() {
      start = stretch.start + word.start
      if has_mark(screen.cells[previous..start]) {
        visit(run)
        run.clear()
      }

      run.add(word.cells, start)
      previous = start
    }
  }

  visit(run)
}

// The word's first cell is at `start` on the screen.
fn Run.add(edit self, word: [Cell], start: Size) {
  @starts.push((@spelling.size, start))
  add_spelling(edit @spelling, word)
  @ends.grow_to(@spelling.size, none)
  @ends.push(start + word.size)
}

fn Run.clear(edit self) {
  @spelling.clear()
  @starts.clear()
  @ends.clear()
}

fn has_mark(cells: [Cell]) -> Bool { cells.any(cell => alphabet.is_mark(cell.char)) }

// Adds just the letters and digits.
fn add_spelling(edit spelling: Text, cells: [Cell]) {
  for cell in cells {
    if outside.is_letter_or_digit(cell.char) { spelling.push_char(cell.char) }
  }
}
