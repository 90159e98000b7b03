// The catalog's messages, arranged for recognizing them on a screen.
import ./alphabet
import ./catalog
import ./imitation { Growth }
import ./pattern { Pattern }
import ./screen { Cell }

pub data Known { key: Text, imitated: Pattern, imitated_wording: Text }

pub type Lookup { messages: List<Known> = [], by_id: Map<Text, Size> = Map() }

// The imitations are worked out again, so `growth` has to be what the screens were made with.
pub fn Lookup.new(catalog_json: [u8], growth: Growth) -> Lookup {
  var lookup = Lookup {}
  catalog.read_entries(catalog_json, growth, entry => lookup.add(entry))
  lookup
}

fn Lookup.add(edit self, entry: catalog.Entry) {
  @by_id[entry.id] = @messages.size
  imitated = Pattern.new(entry.imitated)
  @messages.push(Known { key: entry.key, imitated_wording: imitated.wording(), imitated })
}

pub fn Lookup.with_id(self, id: Str) -> read Known? { @messages[try @by_id.get(id)] }

// Returns the keys of the messages that have all the imitation words in `cells`, even cut ones.
pub fn Lookup.sources_of_remnant(self, cells: [Cell]) -> List<Text> {
  words = screen.words(cells, c => alphabet.is_accented(c))
  if words.is_empty() { return [] }
  @messages.filter_map(known => {
    if words.all(word => known.imitated_wording.contains(word)) { some(known.key) } else { none }
  })
}
