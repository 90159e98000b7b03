// Finds the English of short labels, such as Q&A, in text that has no word to report.
import ./joins
import ./lookup { Lookup }
import ./screen { Cell }
import ./wording { Word }

// What may stand between labels. A label may have one in it too, so text is divided at one kind at
// a time, in this order. A `dot` is one that isn't a separator, as in Q&A·A/S.
type Divider = separator | listed_name | address | dot

// Returns the keys of the messages. `is_listed` says whether each cell is in a known value.
pub fn find(cells: [Cell], is_listed: [Bool], lookup: Lookup) -> List<Text> {
  in_address = wording.find_addresses(cells)
  dividers = List<Divider?>.filled_by(cells.size, at => {
    if is_listed[at] { return :listed_name }
    if in_address[at] { return :address }
    if joins.is_separator(cells, at) { return :separator }
    if cells[at].char is '·' | 'ㆍ' { :dot } else { none }
  })

  Set.of(find_in(cells, dividers, lookup)).keys()
}

// Tries the text as it is, then its parts, and last without what's at its ends.
fn find_in(cells: [Cell], dividers: [Divider?], lookup: Lookup) -> List<Text> {
  words = wording.words(cells)
  own_words = words.filter(word => dividers[word.start] is none and word.has_letter())
  if own_words.is_empty() { return [] }

  var keys = lookup.sources_of_short_label(cells, english => english.matches(cells))
  if keys.is_empty() { keys = find_in_parts(cells, dividers, lookup) }
  if not keys.is_empty() { return keys }

  (starts, ends) = edges(cells, words, own_words[0], own_words[own_words.size - 1])
  if starts.size == 1 and ends.size == 1 { return [] }
  lookup.sources_of_short_label(cells, english => english.matches_between(cells, starts, ends))
}

fn find_in_parts(cells: [Cell], dividers: [Divider?], lookup: Lookup) -> List<Text> {
  divider = Divider.all.first_where(kind => dividers.has(kind)) else return []
  var keys = List<Text>(), start = 0
  for end in 0..=cells.size {
    if end == cells.size or dividers[end] == divider {
      keys.append(find_in(cells[start..end], dividers[start..end], lookup))
      start = end + 1
    }
  }

  keys
}

// Returns where a label could start and end, if its letters are in the words from `first` to
// `last`. What's around those may be the label's own, as in "1:1 Q&A", so any of it may be left
// off.
fn edges(cells: [Cell], words: [Word], first: Word, last: Word) -> (Set<Size>, Set<Size>) {
  var is_edge = List.filled(cells.size + 1, true)
  for word in words { is_edge[word.start + 1..word.end].fill(false) }

  var starts = Set<Size>(), ends = Set<Size>()
  for at in 0..=cells.size {
    if is_edge[at] and at <= first.start { starts.add(at) }
    if is_edge[at] and at >= last.end { ends.add(at) }
  }

  if lone_letter(cells, first) is some(at) { starts.add(at) }
  if lone_letter(cells, last) is some(at) { ends.add(at + 1) }
  (starts, ends)
}

// A count may touch a single letter, as in Q&A12. With more, it's a word with a digit, such as 5kg.
fn lone_letter(cells: [Cell], word: Word) -> Size? {
  own = cells[word.start..word.end]
  if own.count(cell => screen.is_letter(cell.char)) > 1 { return none }
  word.start + try own.find_where(cell => screen.is_letter(cell.char))
}
