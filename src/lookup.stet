// The catalog's messages, arranged for recognizing them on a screen.
import ./alphabet
import ./catalog
import ./imitation { Growth }
import ./message
import ./outside { Passage }
import ./pattern { Pattern }
import ./screen { Cell, Screen }

pub data Known { id: Text, key: Text, english: Pattern, imitated: Pattern, imitated_wording: Text }

// The maps hold positions in `messages`.
pub type Lookup {
  pub readonly messages: List<Known> = [],  // in the catalog's order
  by_id: Map<Text, Size> = Map(),
  by_english_word: Map<Text, List<Size>> = Map(),
}
  claim every _, index in @by_id { index < @messages.size }

// The imitations are worked out again, so `growth` has to be what the screens were made with.
pub fn Lookup.new(catalog_json: [u8], growth: Growth) -> Lookup {
  var lookup = Lookup {}
  catalog.read_entries(catalog_json, growth, entry => lookup.add(entry))
  lookup
}

fn Lookup.add(edit self, entry: catalog.Entry) {
  @by_id[entry.id] = @messages.size
  english_cells = Screen.new(message.wordings(entry.translation.english).join(" ")).cells
  for word in Passage.new(english_cells).runs_of_letters() {
    @by_english_word.get_or_insert(word, []).push(@messages.size)
  }

  english = Pattern.new(entry.translation.english)
  imitated = Pattern.new(entry.translation.imitated)
  @messages.push(Known {
    id: entry.id,
    key: entry.key,
    english,
    imitated_wording: imitated.wording(),
    imitated,
  })
}

pub fn Lookup.with_id(self, id: Str) -> read Known? {
  claim never panics

  @messages[try @by_id.get(id)]
}

pub fn Lookup.sources_of_remnant(self, cells: [Cell]) -> List<Text> {
  @with_imitation_words(cells).map(index => @messages[index].key)
}

// Returns whether the rest of a remnant's message could look like untranslated text.
pub fn Lookup.may_have_plain_words(self, cells: [Cell]) -> Bool {
  sources = @with_imitation_words(cells)
  sources.is_empty() or sources.any(index => @messages[index].imitated.has_plain_words())
}

// Finds the messages that have all the imitation words in `cells`, even cut ones.
fn Lookup.with_imitation_words(self, cells: [Cell]) -> List<Size> {
  words =
    screen.split_words(cells, at => alphabet.is_accented(cells[at].char)).map(word => word.text())
  if words.is_empty() { return [] }
  var found = List<Size>()
  for index, known in @messages {
    if words.all(word => known.imitated_wording.contains(word)) { found.push(index) }
  }

  found
}

pub fn Lookup.sources_of_english(self, passage: Passage) -> List<Text> {
  sources = @with_english(passage.runs_of_letters(), english => english.matches(passage.cells))
  sources.map(index => @messages[index].key)
}

// The same for text that looks like data, such as Q&A or 3pcs. It only counts as a message's
// English if all its letters are the message's own, and the message has more than one.
pub fn Lookup.sources_of_short_label(
  self,
  passage: Passage,
  fits: fn(Pattern) -> Bool,
) -> List<Text> {
  runs = passage.runs_of_letters()
  @with_english(runs, fits).filter_map(index => {
    own = @messages[index].english.wording()
    letter_count = own.char_list().count(c => outside.is_letter(c))
    if letter_count > 1 and runs.all(run => own.contains(run)) {
      some(@messages[index].key)
    } else {
      none
    }
  })
}

// Finds the messages whose English `fits`. A message that's mostly a placeholder could show almost
// anything, so only those that have the most of the `words` are returned.
fn Lookup.with_english(self, words: Set<Text>, fits: fn(Pattern) -> Bool) -> List<Size> {
  var shared_words = Map<Size, Int>()
  for word in words {
    for index in @by_english_word.get(word) else continue { shared_words.increment(index) }
  }

  var found = List<Size>(), best = 0
  for entry in shared_words.entry_list().sorted_by(entry => (-entry.value, entry.key)) {
    if entry.value < best { break }
    if fits(@messages[entry.key].english) {
      best = entry.value
      found.push(entry.key)
    }
  }

  found
}
