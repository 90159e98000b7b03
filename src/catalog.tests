fn problems(source: Str) -> List<Text> {
  _ = imitate(source, 40) catch e { return e.problems }
  []
}

fn imitated_at(source: Str, name: Str) -> Text { json.parse(imitate(source, 40)).at(name).text() }

test "a catalog keeps its shape, its order and whatever isn't a message" {
  source = `{"z": "Hi", "@z": {"note": "Hi {"}, "a": {"list": ["Go", 1.50, null], "on": true}}`
  expect json.parse(imitate(source, 40)).json()
    == `{"z":"⟦kgz·Ḣǐǐ⟧","@z":{"note":"Hi {"},"a":{"list":["⟦nrp·Ǧǒǒ⟧",1.50,null],"on":true}}`
}

test "a message keeps its id when others are added" {
  expect imitated_at(`{"save": "Save"}`, "save")
    == imitated_at(`{"a": "A", "save": "Save"}`, "save")
}

test "messages have different ids, even with one key or more keys than short ids" {
  var ids = Set<Text>()
  for number in 0..40_000 { _ = new_id("key.{number / 2}", edit ids) }
  expect ids.size == 40_000
  expect ids.count(id => id.size > 5) < 400
}

test "every broken message is named" {
  expect problems(`{"a": {"b": "Hi {name"}, "ok": "Fine", "c": ["", "'⟧'"]}`) == [
    `a.b: line 1, column 9 of the message: expected } to end the placeholder`,
    "c.1: the message already has a boundary mark, ⟦ or ⟧",
  ]
}

test "a mark is refused even as an entity" { expect problems(`{"a": "&#10215;"}`).size == 1 }

test "a file that isn't one JSON object with distinct names is refused" {
  expect problems(each("", "[]", `"Hi"`, `{"a": }`, `{"a": "x", "a": "y"}`)).size == 1
}

type Node = sound | broken | number | list(List<Node>) | object(List<Node>)

// Writes a node as JSON, and notes the keys of the messages in it.
fn written(node: Node, key: Str, edit sound: List<Text>, edit broken: List<Text>) -> Text {
  match node {
    :sound => {
      sound.push(key)
      `"Hi {name}"`
    }
    :broken => {
      broken.push(key)
      `"Hi {name"`
    }
    :number => "1"
    :list(items) | :object(items) => {
      var members = List<Text>()
      for index, item in items {
        member = written(item, "{key}.{index}", edit sound, edit broken)
        members.push(if node is :list(_) { member } else { "\"{index}\":{member}" })
      }

      if node is :list(_) { "[{members.join(",")}]" } else { "\{{members.join(",")}\}" }
    }
  }
}

test "wherever they are, all broken messages are named, or else all messages are imitated" (
  node: Node,
) {
  var sound = List<Text>(), broken = List<Text>()
  source = "\{\"top\":{written(node, "top", edit sound, edit broken)}\}"
  expect problems(source).map(problem => "{problem.cut(':').0}") == broken
  if not broken.is_empty() { return }

  var keys = List<Text>(), ids = Set<Text>(), expected = source
  read_entries(source, 0, entry => {
    keys.push(entry.key)
    ids.add(entry.id)
    (before, some(after)) = expected.cut_text(`Hi {name}`) else panic("there's an extra entry")
    expected = "{before}⟦{entry.id}·Ḣǐ \{name\}⟧{after}"
  })

  expect keys == sound and ids.size == sound.size
  expect json.parse(imitate(source, 0)).json() == expected
}
