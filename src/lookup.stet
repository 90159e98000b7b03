// The catalog's messages, arranged for recognizing them on a screen.
import ./alphabet
import ./catalog
import ./imitation { Growth }
import ./message
import ./pattern { Pattern }
import ./screen { Cell, Screen }
import ./wording

pub data Known { key: Text, english: Pattern, imitated: Pattern, imitated_wording: Text }

// The maps hold positions in `messages`.
pub type Lookup {
  messages: List<Known> = [],
  by_id: Map<Text, Size> = Map(),
  by_english_word: Map<Text, List<Size>> = Map(),
}
  claim every _, index in @by_id { index < @messages.size }

// The imitations are worked out again, so `growth` has to be what the screens were made with.
pub fn Lookup.new(catalog_json: [u8], growth: Growth) -> Lookup {
  var lookup = Lookup {}
  catalog.read_entries(catalog_json, growth, entry => lookup.add(entry))
  lookup
}

fn Lookup.add(edit self, entry: catalog.Entry) {
  @by_id[entry.id] = @messages.size
  english_cells = Screen.new(message.wordings(entry.translation.english).join(" ")).cells
  for word in Set.of(wording.words(english_cells)) {
    @by_english_word.get_or_insert(word, []).push(@messages.size)
  }

  english = Pattern.new(entry.translation.english)
  imitated = Pattern.new(entry.translation.imitated)
  @messages.push(Known { key: entry.key, english, imitated_wording: imitated.wording(), imitated })
}

pub fn Lookup.with_id(self, id: Str) -> read Known? {
  claim never panics

  @messages[try @by_id.get(id)]
}

// Returns the keys of the messages that have all the imitation words in `cells`, even cut ones.
pub fn Lookup.sources_of_remnant(self, cells: [Cell]) -> List<Text> {
  words = screen.words(cells, c => alphabet.is_accented(c))
  if words.is_empty() { return [] }
  @messages.filter_map(known => {
    if words.all(word => known.imitated_wording.contains(word)) { some(known.key) } else { none }
  })
}

// Returns the keys of the messages whose English could show `cells`. A message that's mostly a
// placeholder could show almost anything, so only those that share the most words are returned.
pub fn Lookup.sources_of_english(self, cells: [Cell]) -> List<Text> {
  var shared_words = Map<Size, Int>()
  for word in Set.of(wording.words(cells)) {
    for index in @by_english_word.get(word) else continue { shared_words.increment(index) }
  }

  var keys = List<Text>(), best = 0
  for entry in shared_words.entry_list().sorted_by(entry => (-entry.value, entry.key)) {
    if entry.value < best { break }
    if @messages[entry.key].english.matches(cells) {
      best = entry.value
      keys.push(@messages[entry.key].key)
    }
  }

  keys
}
