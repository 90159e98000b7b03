import unicode

test "each letter has its own accented form, in both cases" {
  letters = "abcdefghijklmnopqrstuvwxyz".char_list()
  expect Set.of(letters.map(c => accented(c))).size == 26
  for c in letters {
    expect accented(c) != c
    expect accented(unicode.upper_char(c)) == unicode.upper_char(accented(c))
    expect unicode.fold_char(accented(unicode.upper_char(c))) == accented(c)
  }
}

// Unicode has no q with an accent, so it gets a hook.
test "by Unicode's tables, each form is its English letter with an accent" {
  for c in "abcdefghijklmnoprstuvwxyz".chars {
    expect unicode.nfd("{accented(c)}").char_list()[0] == c
  }

  expect accented('q') == 'ɋ'
}
