// Finds the English of short labels, such as Q&A, in text that has no word to report.
import ./lookup { Lookup }
import ./outside { Passage }
import ./screen { Word }

// Returns the keys of the messages.
pub fn find(passage: Passage, lookup: Lookup) -> List<Text> {
  Set.of(find_in(passage, lookup)).keys()
}

// A label may have a divider in it too. So this tries the text as it is, then its parts, and last
// without what's at its ends.
fn find_in(passage: Passage, lookup: Lookup) -> List<Text> {
  words = passage.unlisted_words().filter(word => letter_count(word) > 0)
  if words.is_empty() { return [] }

  cells = passage.cells
  var keys = lookup.sources_of_short_label(passage, english => english.matches(cells))
  if keys.is_empty() {
    keys = passage.parts().flat_map(part => find_in(part, lookup))
  }

  if not keys.is_empty() { return keys }

  (starts, ends) = edges(passage, words[0], words[words.size - 1])
  if starts.size == 1 and ends.size == 1 { return [] }
  lookup.sources_of_short_label(passage, english => english.matches_between(cells, starts, ends))
}

// Returns where a label could start and end, if its letters are in the words from `first` to
// `last`. What's around those may be the label's own, as in "1:1 Q&A", so any of it may be left
// off.
fn edges(passage: Passage, first: Word, last: Word) -> (Set<Size>, Set<Size>) {
  var is_edge = List.filled(passage.cells.size + 1, true)
  for word in passage.words_and_addresses() { is_edge[word.start + 1..word.end].fill(false) }

  var starts = Set<Size>(), ends = Set<Size>()
  for at in 0..=passage.cells.size {
    if is_edge[at] and at <= first.start { starts.add(at) }
    if is_edge[at] and at >= last.end { ends.add(at) }
  }

  if lone_letter(first) is some(at) { starts.add(at) }
  if lone_letter(last) is some(at) { ends.add(at + 1) }
  (starts, ends)
}

// A count may touch a single letter, as in Q&A12. With more, it's a word with a digit, such as 5kg.
fn lone_letter(word: Word) -> Size? {
  if letter_count(word) > 1 { return none }
  word.start + try word.cells.find_where(cell => outside.is_letter(cell.char))
}

fn letter_count(word: Word) -> Int { word.cells.count(cell => outside.is_letter(cell.char)) }
