import ./testing/samples

fn refusal(text: Str) -> Text {
  _ = parse(text) catch e { return "{e.column}: {e.message}" }
  "accepted"
}

fn escaped(spelling: Str, shown: Str) -> Part { :escape(Escape { spelling, shown }) }

test "a placeholder is one part, with its type and style" {
  spelling = each(`{name}`, `{ 0 }`, `{이름}`, `{n, number, ::currency/KRW}`, `{t, time, h 'o}' a}`)
  expect parse("Hi {spelling}!") == [:wording("Hi "), :value(spelling), :wording("!")]
}

test "a choice is split into its branches" {
  branches: List<Branch> = [
    Branch { selector: " =0", parts: [] },
    Branch { selector: "\n other ", parts: [:value("#"), :wording(" more")] },
  ]
  expect parse("\{n, plural, offset:1 =0\{\}\n other \{# more\} \}")
    == [:choice(Choice { head: `{n, plural, offset:1`, branches, tail: " }" })]
}

test "a tag is one part, with its attributes" {
  spelling = each("<b>", "</b>", "<br/>", "<0>", `<a href="{url}" title='a > b'>`)
  expect parse("x{spelling}y") == [:wording("x"), :tag(spelling), :wording("y")]
}

test "a self-closing component is a value" {
  spelling = each("<price/>", "<0 />")
  expect parse(spelling) == [:value(spelling)]
}

test "the opening tag of an empty pair is a value" {
  expect parse("<0></0>") == [:value("<0>"), :tag("</0>")]
  expect parse("<0></0") == [:tag("<0>"), :wording("</0")]
}

test "signs that start no syntax are wording" {
  text = each("don't", "Ann'", "in <5 min", "a < b > c", "<3", "Order #1", "'#")
  expect parse(text) == [:wording(text)]
}

test "quoted text is an escape" {
  expect parse("it''s") == [:wording("it"), escaped("''", "'"), :wording("s")]
  expect parse(`'{a''b}'`) == [escaped(`'{a''b}'`, `{a'b}`)]
  expect parse("'<b>'") == [escaped("'<b>'", "<b>")]
}

test "an HTML entity is an escape" {
  expect parse("a&nbsp;b") == [:wording("a"), escaped("&nbsp;", "\u{a0}"), :wording("b")]
  expect parse("&#39;") == [escaped("&#39;", "'")]
}

test "an ampersand that starts no entity is wording" {
  text = each("Q&A", "Q&A; more")
  expect parse(text) == [:wording(text)]
}

test "a broken message is refused, with the place and the reason" {
  expect refusal(`Hi {name`) == `9: expected } to end the placeholder`
  expect refusal(`Hi {{name}}`) == "5: expected the name of a placeholder"
  expect refusal(`Hi name}`) == `8: this } has nothing to close`
  expect refusal(`{n, plurl, other {a}}`) == `18: expected } to end the placeholder`
  expect refusal(`{n, plural, one {a}}`) == "1: the branch other is missing"
  expect refusal(`{n, plural, other a}`) == "19: expected `\{`"
  expect refusal(`{n, plural, other {a`) == `21: expected } to end the branch`
  expect refusal(`{n, plural, other {a}`) == `22: expected a selector, or } to end the branches`
  expect refusal(`{n, plural, offset:x other {a}}`) == "20: expected a number after offset:"
  expect refusal(`{n, plural, on {a}}`).starts_with("13: expected zero, one")
  expect refusal(`{g, select, a {} a {}}`) == "18: the branch a appears twice"
  expect refusal("a <b c") == "3: this tag has no closing >"
  expect refusal(`d'{name}`).starts_with("2: this apostrophe starts a quote")
  expect refusal(`{g, select, other {`.repeat(1000)).ends_with("nested too deeply")
}

test "a well-formed message is written back as it was" (sample: samples.Sample) {
  expect write(parse(sample.source())) == sample.source()
}

test "any white space after a selector is kept" {
  text = "\{g, select, other{each(" ", "\r\n\t", "\u{c}")}\{a\}\}"
  expect write(parse(text)) == text
}

test "any text is refused, or else written back as it was" (scraps: List<samples.Scrap>) {
  text = scraps.map(scrap => scrap.text).join("")
  parts = parse(text) catch _ { return }
  expect write(parts) == text
}

test "branches can't pass as a placeholder's style" {
  expect refusal(`{0,choice,0#no files|1#one file|1<many files}`)
    == "1: choice isn't supported, so write this as a plural"
}

test "branches can't pass as part of a tag" {
  expect refusal(`{g, select, low {price<limit} high {price>limit} other {same}}`)
    == "23: this tag has no closing >"
}
