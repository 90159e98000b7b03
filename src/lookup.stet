// The catalog's messages, arranged for recognizing them on a screen.
import ./catalog
import ./imitation { Growth }
import ./pattern { Pattern }

pub data Known { key: Text, imitated: Pattern }

pub type Lookup { messages: List<Known> = [], by_id: Map<Text, Size> = Map() }

// The imitations are worked out again, so `growth` has to be what the screens were made with.
pub fn Lookup.new(catalog_json: [u8], growth: Growth) -> Lookup {
  var lookup = Lookup {}
  catalog.read_entries(catalog_json, growth, entry => lookup.add(entry))
  lookup
}

fn Lookup.add(edit self, entry: catalog.Entry) {
  @by_id[entry.id] = @messages.size
  @messages.push(Known { key: entry.key, imitated: Pattern.new(entry.imitated) })
}

pub fn Lookup.with_id(self, id: Str) -> read Known? { @messages[try @by_id.get(id)] }
