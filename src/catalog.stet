// A catalog is a JSON object whose strings are messages. They may be in nested objects and lists.
import fnv
import json
import scan
import splitmix
import ./imitation { Growth, Translation }
import ./imitation_rules as rules

pub data Entry {
  key: Text,  // the path to the message, such as cart.items
  id: Text,   // what its opening mark shows
  translation: Translation,
}

// Has a line for each thing that's wrong, so that they can all be mended at once.
pub data Invalid { problems: List<Text> }

// These are digits and letters that are hard to confuse, in one case so that either case matches.
const id_characters = "0123456789abcdefghjkmnpqrstvwxyz"
const shortest_id = 3

// Returns the catalog's JSON with every message imitated, and all else as it was.
pub fn imitate(source: [u8], growth: Growth) -> Text {
  var tree = parse_json(source)
  each_entry(edit tree, growth, (entry, edit text) => { text = entry.translation.text })
  json.pretty(tree.json()) + "\n"
}

pub fn read_entries(source: [u8], growth: Growth, visit: fn(Entry)) {
  var tree = parse_json(source)
  each_entry(edit tree, growth, (entry, edit _text) => visit(entry))
}

fn parse_json(source: [u8]) -> json.Tree {
  tree = json.parse(source).tree() catch e { fail Invalid { problems: ["{e}"] } }
  if tree is not :object(_) {
    fail Invalid { problems: ["a catalog has to be a JSON object"] }
  }

  tree
}

// Passes `visit` each message's entry, and its text in the tree.
fn each_entry(edit tree: json.Tree, growth: Growth, visit: fn(Entry, edit Text)) {
  var ids = Set<Text>(), problems = List<Text>()
  each_message(edit tree, none, (key, edit text) => {
    id = new_id(key, edit ids)
    translation = imitation.translate(id, text, growth) catch e {
      problems.push(match e {
        scan.ParseError(error) =>
          "{key}: line {error.line}, column {error.column} of the message: {error.message}"
        imitation.HasMark(_) => "{key}: the message already has a boundary mark, ⟦ or ⟧"
      })

      return
    }

    visit(Entry { key, id, translation }, edit text)
  })

  if not problems.is_empty() { fail Invalid { problems } }
}

fn each_message(edit tree: json.Tree, key: Str?, visit: fn(Str, edit Text)) {
  prefix: Text = if key is some(parent) { "{parent}." } else { "" }
  match edit tree {
    :text(text) => visit(key else panic("the root is an object"), edit text)
    :list(items) => for index, edit item in items {
      each_message(edit item, "{prefix}{index}", visit)
    }
    :object(fields) => fields.edit_each((name, edit value) => {
      // As in an ARB file, a name that starts with @ holds notes for translators.
      if not name.starts_with("@") { each_message(edit value, "{prefix}{name}", visit) }
    })
    :null | :bool(_) | :number(_) => {}
  }
}

// An id comes from its key, so editing other messages seldom changes it. If it's taken, it grows.
fn new_id(key: Str, edit taken: Set<Text>) -> Text {
  claim not (old taken).has(result) and taken.has(result) and taken.has_all(old taken)
  claim rules.marks(result) == []

  var state = fnv.hash_64(key), id = ""
  while id.size < shortest_id or taken.has(id) {
    invariant rules.marks(id) == []

    id.push_char(Char(id_characters[Int(splitmix.next(edit state) % 32)]))
  }

  taken.add(id)
  id
}
