import ./rendering { render }
import ./samples

fn can_show(source: Str, text: Str) -> Bool {
  Pattern.new(message.parse(source)).matches(screen.Screen.new(text).cells)
}

test "a message matches any of its branches, and nothing else" {
  source = `<b>Buy</b> {n, plural, =0 {} one {a hat} other {# hats}} now`
  expect can_show(source, each("Buy now", "BUY A HAT NOW", "Buy 1,200 hats\nnow"))
  expect not can_show(source, each("", "Buy", "Buy a now", "Buy a hat now!", "Buy 2 hat now"))
}

test "a value may look like the wording after it" {
  expect can_show(`{a} and {b}!`, "this and that! and and more!")
}

test "many choices and values don't multiply the work" {
  source = `{a}{g, select, x {a} other {aa}}`.repeat(100)
  expect can_show(source, "a".repeat(300))
  expect not can_show(source, "a".repeat(300) + "b")
}

test "a message matches whatever it shows" (sample: samples.Sample, picks: List<u8>) {
  expect can_show(sample.source(), render(sample.source(), picks, each("", "Your cart")))
}
