// Compares the gaps in generated messages with a plain model, and with what was really shown.
import json
import ./catalog
import ./listed_names { ListedNames }
import ./lookup { Lookup }
import ./round { Round }
import ./scope { Scope }
import ./testing/rendering { render }

// The gaps and totals for a catalog of one message, which is called m.
fn gaps(lookup: Lookup, screens: [Text]) -> List<Text> {
  var round = Round.new()
  for text in screens { round.add("screen", text, lookup, ListedNames.new("")) }
  lines = round.sum_up(lookup, Scope.new([], lookup)).lines
  lines.filter(line => not line.starts_with("screen:"))
}

// With so few letters, branches and values are often mistaken for each other.
type Shape = a | b | dash | value | choice(Branches)
type Shapes = List<Shape> where it.size <= 3
type Branches = List<Shapes> where 1 <= it.size <= 3

table Filling | text: Str {
  empty       | ""
  dash        | "-"
  a           | "ȧ"
  b_dash      | "ḃ-"
  a_b         | "ȧḃ"
}

// Each choice is named after its place, so a branch's path tells it from all the others.
fn selector(branches: Branches, index: Int) -> Text {
  if index == branches.size - 1 { "other" } else { "s{index}" }
}

fn source_of(shapes: [Shape]) -> Text {
  var source = ""
  for place, shape in shapes {
    match shape {
      :a => source.add("a")
      :b => source.add("b")
      :dash => source.add("-")
      :value => source.add(`{v}`)
      :choice(branches) => {
        source.add("\{c{place}, select,")
        for index, inside in branches {
          source.add(" {selector(branches, index)} \{{source_of(inside)}\}")
        }

        source.add("\}")
      }
    }
  }

  source
}

// One way to read the characters before `at`, with the imitation letters that it puts in values.
data Way { at: Size = 0, letters: Size = 0, paths: List<Text> = [] }

fn is_imitation_letter(text: [Char], at: Int) -> Bool { text.get(at) is some('ȧ' | 'ḃ') }

// Tries every way to go on through the shapes.
fn ways_on(shapes: [Shape], prefix: Str, text: [Char], take start: List<Way>) -> List<Way> {
  var ways = start
  for place, shape in shapes {
    var next = List<Way>()
    for way in ways {
      match shape {
        :a => if text.get(way.at) == 'ȧ' { next.push(Way { ..way, at: way.at + 1 }) }
        :b => if text.get(way.at) == 'ḃ' { next.push(Way { ..way, at: way.at + 1 }) }
        :dash => if text.get(way.at) == '-' { next.push(Way { ..way, at: way.at + 1 }) }
        :value => {
          var longer = copy way
          next.push(longer)
          for at in way.at..text.size {
            if [at - 1, at, at + 1].all(near => is_imitation_letter(text, near)) { break }
            longer.at += 1
            if is_imitation_letter(text, at) { longer.letters += 1 }
            next.push(longer)
          }
        }
        :choice(branches) => for index, inside in branches {
          path = "{prefix}c{place} {selector(branches, index)}"
          next.append(ways_on(inside, "{path} > ", text, [
            Way { ..way, paths: way.paths + [path] },
          ]))
        }
      }
    }

    ways = Set.of(next).keys()
  }

  ways
}

fn kept_ways(shapes: [Shape], text: [Char]) -> List<Way> {
  complete = ways_on(shapes, "", text, [Way {}]).filter(way => way.at == text.size)
  fewest = complete.map(way => way.letters).min()
  complete.filter(way => way.letters == fewest)
}

data Expected { lines: List<Text> = [], seen: Int = 0, total: Int = 0 }

// `showings` has the kept ways of each whole showing.
fn Expected.judge(edit self, shapes: [Shape], prefix: Str, showings: [List<Way>], is_listed: Bool) {
  for place, shape in shapes {
    :choice(branches) = shape else continue
    for index, inside in branches {
      path = "{prefix}c{place} {selector(branches, index)}"
      is_possible = showings.any(ways => ways.any(way => way.paths.has(path)))
      @total += 1
      if showings.any(ways => ways.all(way => way.paths.has(path))) {
        @seen += 1
      } else if is_listed {
        @lines.push("{if is_possible { "maybe seen" } else { "unseen" }}: m: {path}")
      }

      @judge(inside, "{path} > ", showings, is_listed and is_possible)
    }
  }
}

type Showings = List<(List<u8>, Filling)> where 1 <= it.size <= 3

test "the gaps are those that trying every reading gives" (
  before: Shapes,
  branches: Branches,
  showings: Showings,
) {
  shapes = before + [Shape.choice(branches)]
  english = json.object().text("m", source_of(shapes)).finish()
  imitated = json.parse(catalog.imitate(english, 0)).at("m").text()
  screens = showings.map(((picks, filling)) => render(imitated, picks, filling.text))
  whole = screens
    .map(text => kept_ways(shapes, text.trim_suffix("⟧").char_list()["⟦id0·".char_count()..]))
    .filter(ways => not ways.is_empty())

  var expected = Expected {}
  if whole.is_empty() { expected.lines.push("never whole: m") }
  expected.judge(shapes, "", whole, not whole.is_empty())
  found = gaps(Lookup.new(english, 0), screens)
  expect found[..found.size - 1] == expected.lines
  expect found[found.size - 1].ends_with("branches seen: {expected.seen}/{expected.total}")
}
