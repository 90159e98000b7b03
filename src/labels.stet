// Finds the English of short labels, such as Q&A, in text that has no word to report.
import ./lookup { Lookup }
import ./outside { Divider }
import ./screen { Cell, Word }

// Returns the keys of the messages. `is_listed` says whether each cell is in a listed name.
pub fn find(cells: [Cell], is_listed: [Bool], lookup: Lookup) -> List<Text> {
  in_address = outside.find_addresses(cells)
  dividers = List<Divider?>.filled_by(cells.size, at => {
    if is_listed[at] { return :listed_name }
    if in_address[at] { return :address }
    outside.dividing_sign(cells, at)
  })

  Set.of(find_in(cells, dividers, lookup)).keys()
}

// Tries the text as it is, then its parts, and last without what's at its ends.
fn find_in(cells: [Cell], dividers: [Divider?], lookup: Lookup) -> List<Text> {
  own_words = outside.words(cells).filter(word => {
    dividers[word.start] is none and word.cells.any(cell => outside.is_letter(cell.char))
  })

  if own_words.is_empty() { return [] }

  var keys = lookup.sources_of_short_label(cells, english => english.matches(cells))
  if keys.is_empty() { keys = find_in_parts(cells, dividers, lookup) }
  if not keys.is_empty() { return keys }

  (starts, ends) = edges(cells, own_words[0], own_words[own_words.size - 1])
  if starts.size == 1 and ends.size == 1 { return [] }
  lookup.sources_of_short_label(cells, english => english.matches_between(cells, starts, ends))
}

// A label may have a divider in it too, so the text is divided at just its strongest kind.
fn find_in_parts(cells: [Cell], dividers: [Divider?], lookup: Lookup) -> List<Text> {
  divider = Divider.all.first_where(kind => dividers.has(kind)) else return []
  var keys = List<Text>(), start = 0
  for end in 0..=cells.size {
    if end == cells.size or dividers[end] == divider {
      keys.append(find_in(cells[start..end], dividers[start..end], lookup))
      start = end + 1
    }
  }

  keys
}

// Returns where a label could start and end, if its letters are in the words from `first` to
// `last`. What's around those may be the label's own, as in "1:1 Q&A", so any of it may be left
// off.
fn edges(cells: [Cell], first: Word, last: Word) -> (Set<Size>, Set<Size>) {
  var is_edge = List.filled(cells.size + 1, true)
  for word in outside.words_and_addresses(cells) { is_edge[word.start + 1..word.end].fill(false) }

  var starts = Set<Size>(), ends = Set<Size>()
  for at in 0..=cells.size {
    if is_edge[at] and at <= first.start { starts.add(at) }
    if is_edge[at] and at >= last.end { ends.add(at) }
  }

  if lone_letter(first) is some(at) { starts.add(at) }
  if lone_letter(last) is some(at) { ends.add(at + 1) }
  (starts, ends)
}

// A count may touch a single letter, as in Q&A12. With more, it's a word with a digit, such as 5kg.
fn lone_letter(word: Word) -> Size? {
  if word.cells.count(cell => outside.is_letter(cell.char)) > 1 { return none }
  word.start + try word.cells.find_where(cell => outside.is_letter(cell.char))
}
