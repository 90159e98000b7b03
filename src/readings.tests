import json
import ./lookup { Lookup }
import ./sightings

// Names the branches that all the kept readings take, and with a ? those that only some do. The
// message has no growth, and `text` is what's between its id and its closing mark.
fn taken(source: Str, text: Str) -> List<Text> {
  lookup = Lookup.new(json.object().text("save", source).text("home", "Home").finish(), 0)
  screen = Screen.new("⟦3j4·{text}⟧")
  found = sightings.find(screen, lookup)
  expect found[0].condition == :whole
  pattern = lookup.messages[0].imitated
  readings = find(Showing { pattern, screen, found, first: 5, end: screen.cells.size - 1 })
  pattern.branches.filter(branch => readings.any_takes(branch.last_step)).map(branch => {
    pattern.path_to(branch) + if readings.all_take(branch.last_step) { "" } else { "?" }
  })
}

test "wording tells branches apart, even from an empty one" {
  source = `{n, plural, =0 {} one {# item} other {# items}}`
  expect taken(source, "") == ["n =0"]
  expect taken(source, "1 Ǐ\nṪẼṀ") == ["n one"]
  expect taken(source, "1,200 ǐṫẽṁṡ") == ["n other"]
  expect taken(`Buy{g, select, a {s} other {}}`, "Ḃǔẏ") == ["g other"]
}

test "branches that could show the same text are only taken by some readings" {
  expect taken(`{n, plural, =0 {No} one {# P} other {# P}}`, "3 Ṗ") == ["n one?", "n other?"]
  expect taken(`{n, plural, =0 {없음} other {#}}`, "없음") == ["n =0?", "n other?"]
  expect taken(`{g, select, a {{n, plural, other {x}}} other {x}}`, "ẋ")
    == ["g a?", "g a > n other?", "g other?"]
}

test "readings that put more imitation letters in values aren't kept" {
  source = `{n, plural, one {Order {ids}} other {Orders {ids}}}`
  expect taken(source, each("Ǒṙḋẽṙṡ 41, 42", "Ǒṙḋẽṙṡ Nguyẽn, Nguyẽn")) == ["n other"]
  expect taken(source, each("Ǒṙḋẽṙ s41", "Ǒṙḋẽṙ Nguyẽn")) == ["n one"]
  expect taken(`{g, select, a {a{x}} other {{x}b}}`, "ȧ-ḃ") == ["g a?", "g other?"]
}

test "a value can't have the middle one of three imitation letters" {
  expect taken(`{g, select, a {a{x}c} other {{x}b{y}}}`, "ȧḃċ") == ["g other"]
}

test "an inserted message can only be a value" {
  source = `{g, select, a {To Home} b {To {x}} other {To {x} now}}`
  expect taken(source, "Ṫǒ ⟦zka·Ḣǒṁẽ⟧") == ["g b"]
  expect taken(source, "Ṫǒ {each("⟦zka·Ḣǒṁẽ⟧", "⟦zka·Ḣǒ…", "⟦zzz·Ṅẽẇ⟧")} ṅǒẇ") == ["g other"]
}

test "dots at the end of a line in a value don't credit a branch that has two values" {
  expect taken(`{g, select, a {{title} {seller}} other {{title}}}`, "Well…\nmaybe")
    == ["g a?", "g other?"]
}

test "many choices in a row don't multiply the work" {
  expect taken(`{n, plural, one {# P} other {# P}}`.repeat(40), "1 Ṗ ".repeat(40)).size == 80
  expect taken(`{n, plural, one {#} other {#s}}`.repeat(40), "1".repeat(40) + "Nguyẽn")
    == List.filled(40, "n one")
}
