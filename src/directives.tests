// Which percent signs start a printf placeholder. test/printf.py compares that with Python too.
import ./imitation
import ./message { parse }

fn imitated(source: Str) -> Text { imitation.translate("id0", source, 0).text }

test "a printf placeholder is a value" {
  spelling = each("%s", "%d", "%1$s", "%.2f", "%02d", "%@", "%%")
  expect parse("x{spelling}y") == [:wording("x"), :value(spelling), :wording("y")]
}

test "a printf placeholder may have flags, a size, a name or a rarer conversion" {
  spelling = each(
    "%ld",
    "%-5s",
    "%llu",
    "%+.1f",
    "%#06x",
    "%,d",
    "%'d",
    "% d",
    "%*d",
    "%2$.*1$f",
    "%c",
    "%n",
    "%1$tY",
    "%(name)s",
    "%#@files@",
  )
  expect parse("x{spelling}!") == [:wording("x"), :value(spelling), :wording("!")]
}

test "a printf placeholder may touch a number and a word, if it can't be a percentage" {
  spelling = each("%1$s", "%%", "%@")
  expect parse("20{spelling}sale") == [:wording("20"), :value(spelling), :wording("sale")]
}

test "a percentage is wording, whatever follows it" {
  text = each("20%", "x%") + each(
    " a year",
    " discount",
    " to go",
    ", if so",
    ". Go",
    "-off",
    "-30%",
    "'s",
    "(max)",
    "(tax included)",
    "(tax included), e.g.",
    "(up to 5)-discount",
    "(a year)",
    "(discount)",
    "<5days",
    "t-shirts",
    "OFF",
  )
  expect parse(text) == [:wording(text)]
  word = "20%" + each("SALE", "Free", "-discount", "cheaper", "DC", "UP", "today", " e.g.")
  expect parse(word) == [:wording(word)]
}

test "a percent sign before a word or at the end is wording" {
  text = each("20% sale", "20%sale", "100%", "%off")
  expect parse(text) == [:wording(text)]
}

test "a tag may follow a percent sign" {
  tag = each("<b>", "<s>", "</b>", "<0>", `<a href="x">`)
  expect parse("x%{tag}") == [:wording("x%"), :tag(tag)]
}

// These come from C's grammar for printf, and not from what the parser knows.
test "every printf placeholder of C is left alone" {
  ending =
    each("s", "c", "p", "d", "hhd", "hi", "ld", "lld", "zu", "jd", "td", "lx", "X", "Lf", "g")
  for position in ["", "2$"] {
    for given_flags in ["", "-", "+", "#", "0", "-+0"] {
      for amounts in ["", "5", "*", "*1$", ".", ".2", "12.*", ".*3$"] {
        spelling = "%{position}{given_flags}{amounts}{ending}"
        expect imitated("Pay {spelling} now") == "⟦id0·Ṗȧẏ {spelling} ṅǒẇ⟧"
        expect imitated("No{spelling}kg") == "⟦id0·Ṅǒ{spelling}ǩǧ⟧"
      }
    }
  }
}

test "a printf placeholder may have a dotted name, or Java's or Objective-C's own forms" {
  spelling = each("%(user.name)s", "%(이름)s", "%(,.2f", "%<.2f", "%D")
  expect imitated("Pay {spelling} now") == "⟦id0·Ṗȧẏ {spelling} ṅǒẇ⟧"
}

// These come from the grammar of Java's Formatter. NOTES.md says why a bare %<s isn't among them.
test "every printf placeholder of Java is left alone, with any flags" {
  ending = each("d", "f", "e", "g", "x", "X", "o", "s", "tY")
  for position in ["", "2$", "<"] {
    for given_flags in ["", "-", "#", "+", "0", ",", "(", "(,", ",(", "+0("] {
      for amounts in ["", "12", ".2", "12.2"] {
        if position == "<" and given_flags + amounts == "" { continue }

        // It's for numbers.
        if given_flags.has('(') and (ending == "s" or ending == "tY") { continue }
        spelling = "%{position}{given_flags}{amounts}{ending}"
        expect imitated("Pay {spelling} now") == "⟦id0·Ṗȧẏ {spelling} ṅǒẇ⟧"
      }
    }
  }
}

// This is Apple's table of format specifiers.
test "every printf placeholder of Objective-C is left alone" {
  for conversion in "@%dDuUxXoOfeEgGcCsSpaAF".chars {
    expect imitated("Pay %{conversion} now") == "⟦id0·Ṗȧẏ %{conversion} ṅǒẇ⟧"
  }
}
