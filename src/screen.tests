fn chars(text: Str) -> List<Char> { Screen.new(text).cells.map(cell => cell.char) }

test "case, invisible characters and the way an accent is encoded make no difference" {
  expect chars("\u{feff}Ṡ\u{ad}A\u{307}\u{a0}\u{2068}b") == chars("ṡȧb")
}

test "a line break, a tab or a wide gap starts a segment" {
  expect Screen.new("ab c  d   e\tf\ng").cells.map(cell => cell.spacing)
    == [:new_segment, :touching, :space, :space, :new_segment, :new_segment, :new_segment]
}

test "lines and columns count characters" {
  expect Screen.new("서울 a\r\n\r\n b\rc").cells.map(cell => (cell.line, cell.column))
    == [(1, 1), (1, 2), (1, 4), (3, 2), (4, 1)]
}

test "it takes three imitation letters in one segment to be sure" {
  expect Screen.new("ṫǒ ċ").is_imitation(1)
  expect not Screen.new(each("ṫǒ\nċ", "ṫǒc", "ṫǒ", "éöå")).is_imitation(1)
}

test "a quote keeps the case, and is one short line" {
  expect Screen.new("a Big\n\tCart b").quote(1, 8) == "Big Cart"
  expect Screen.new("a".repeat(60) + "b".repeat(60)).quote(0, 120)
    == "{"a".repeat(50)} [...] {"b".repeat(50)}"
}

// The proofs about check start from a screen's cells, so they rely on this.
test "the cells have the text's marks, whatever is around them" (pieces: List<(Text, Bool)>) {
  text = pieces.map(((before, opens)) => before + if opens { "⟦" } else { "⟧" }).join("")
  expect chars(text).filter(c => c is '⟦' | '⟧') == text.char_list().filter(c => c is '⟦' | '⟧')
}

// These are the mandatory breaks of Unicode's line breaking algorithm.
test "every kind of line break starts a segment" {
  line_break = each("\n", "\r", "\r\n", "\u{b}", "\u{c}", "\u{85}", "\u{2028}", "\u{2029}")
  expect Screen.new("a{line_break}b").cells.map(cell => cell.spacing)
    == [:new_segment, :new_segment]
}
