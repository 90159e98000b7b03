import ./testing/rendering { render }
import ./testing/samples

fn can_show(source: Str, text: Str) -> Bool {
  Pattern.new(message.parse(source)).matches(screen.Screen.new(text).cells)
}

test "a message matches any of its branches, and nothing else" {
  source = `<b>Buy</b> {n, plural, =0 {} one {a hat} other {# hats}} now`
  expect can_show(source, each("Buy now", "BUY A HAT NOW", "Buy 1,200 hats\nnow"))
  expect not can_show(source, each("", "Buy", "Buy a now", "Buy a hat now!", "Buy 2 hat now"))
}

test "a value may look like the wording after it" {
  expect can_show(`{a} and {b}!`, "this and that! and and more!")
}

test "many choices and values don't multiply the work" {
  source = `{a}{g, select, x {a} other {aa}}`.repeat(100)
  expect can_show(source, "a".repeat(300))
  expect not can_show(source, "a".repeat(300) + "b")
}

test "a message matches whatever it shows" (sample: samples.Sample, picks: List<u8>) {
  expect can_show(sample.source(), render(sample.source(), picks, each("", "Your cart")))
}

fn branch_names(source: Str) -> List<Text> {
  pattern = Pattern.new(message.parse(source))
  pattern.branches.map(branch => pattern.path_to(branch))
}

test "branches are named in the order written, after those around them" {
  expect branch_names(`Hi {name}, '{n, plural, other {x}}'`) == []
  expect branch_names(
    `{g,select,a{{n,plural,=0{}other{{g,select,other{}}}}}other{}}{g,select,other{}}`
  ) == ["g a", "g a > n =0", "g a > n other", "g a > n other > g other", "g other", "g other"]
}

test "a branch's name has no white space or offset" {
  expect branch_names("\{\n  수 ,\tplural , offset:1\r\n  =1.0\t\{\}\n  other \{\}\n\}")
    == ["수 =1.0", "수 other"]
}

// The proofs about check take a message's pattern as given, so this compares it with a plain model.
type Shape = a | b | value | tag | empty_pair | choice(Shapes, Shapes, Shapes?)
type Shapes = List<Shape> where it.size <= 3

fn source_of(shapes: [Shape]) -> Text {
  shapes
    .map(shape => match shape {
      :a => "a"
      :b => "b"
      :value => `{v}`
      :tag => "<i>"
      :empty_pair => "<i></i>"
      :choice(first, last, middle) => {
        between: Text = if middle is some(inside) { "y\{{source_of(inside)}\}" } else { "" }
        "\{g, select, x\{{source_of(first)}\}{between}other\{{source_of(last)}\}\}"
      }
    })
    .join("")
}

// Returns what can be left of any of the texts, once the shapes have shown its start.
fn left_after(shapes: [Shape], texts: Set<Text>) -> Set<Text> {
  var left = copy texts
  for shape in shapes {
    left = match shape {
      :a => Set.of(left.filter_map(text => "{try text.strip_prefix("a")}"))
      :b => Set.of(left.filter_map(text => "{try text.strip_prefix("b")}"))
      :value | :empty_pair =>
        Set.of(left.keys().flat_map(text => List.filled_by(text.size + 1, at => "{text[at..]}")))
      :tag => left
      :choice(first, last, middle) => left_after(first, left)
        .union(left_after(last, left))
        .union(left_after(middle else last, left))
    }
  }

  left
}

test "a message matches just the texts that a plain model says it can show" (shapes: Shapes) {
  pattern = Pattern.new(message.parse(source_of(shapes)))
  for number in 1..32 {
    text = number.to_radix(2, 1)[1..].replace("0", "a").replace("1", "b")
    expect pattern.matches(screen.Screen.new(text).cells)
      == left_after(shapes, Set.of([text])).has("")
  }
}

test "of two tags, just an opening one and its own closing one may show text" {
  names = ["price", "pricey", "a", "0", "10", "ui.price", "ui.date", "br", "hr", "wbr", "brand"]
  for opened in names {
    is_numbered = opened[0].is_digit()
    for attributes in ["", " ", ` href="/b"`, "\ntitle='a > b' id=\{x\}"] {
      if is_numbered and not attributes.is_blank() { continue }
      for closed in names {
        is_pair = opened == closed and not ["br", "hr", "wbr"].has(opened)
        opening = "<{opened}{attributes}>"
        for closing in ["</{closed}>", "</{closed} >", "</{closed.upper_ascii()}>"] {
          for source in [
            "x{opening}{closing}y",
            "<b>x\{n, plural, other \{{opening}{closing}\}\}y</b>",
          ] {
            expect (source, can_show(source, "xy")) == (source, true)
            expect (source, can_show(source, "x ₩3,000 or less y")) == (source, is_pair)
          }

          for tags in [
            "{opening} {closing}",
            "{closing}{opening}",
            "{closing}{closing}",
            "{opening}{opening}",
          ] {
            expect (tags, can_show(tags, "₩3,000")) == (tags, false)
          }
        }
      }
    }
  }
}
