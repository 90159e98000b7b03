// Which lines a clipped message keeps, and what an ellipsis does to that.
import json
import ./catalog
import ./lookup { Lookup }
import ./testing/diagnosis { diagnosed, doubtful }
import ./testing/fixtures { cards, home, review, sold_by }
import ./testing/rendering { render }
import ./testing/samples { Sample }
import ./testing/shop { shown_until }
import ./testing/wrapping { cut }

test "dots may end a value that has wrapped" {
  text = "⟦q8z·Ṡǒǒǒǒǒḻḋ\nḃẏ Samsung\n\nElectronics Official\nBrand St…\nContact us\n"
  expect diagnosed(text, cards()).quotes()
    == ["1:1 clipped {sold_by} Samsung Electronics Official Brand St…", "6:1 doubtful Contact us"]
}

test "a value that goes on after its dots gives possible clipping, even with its closing mark" {
  whole = "{sold_by} Samsung\nElectronics\nOfficial\nBrand\nStore⟧"
  expect diagnosed("{review} Not bad...\nwould buy again⟧\n{whole}\n", cards()).quotes()
    == ["1:1 clipped {review} Not bad...", "2:1 clipped would buy again⟧"]
}

test "a clipped value that wraps is kept down to its dots if they're near, and else is in doubt" {
  (value, doubts) =
    each(("Samsung Galaxy S24\nUltra Titanium Black", 0), ("Samsung\nGalaxy\nS24 Ultra\tBlack", 4))
  text = shown_until("and", "added", "{value}\nwith free cover and charger") + each("…", "...")
  expected = ["clipped: added has no closing mark"] + List.filled(doubts, "{doubtful}")
  expect diagnosed(text).reasons() == expected
  expect diagnosed("{text}\nSign in\nPlease wait...").reasons() == expected + [doubtful, doubtful]
}

test "dots further down than the next two lines don't draw them into a clipping" {
  text = "{sold_by} Sams\nContact us\nTerms of use\nSearch...\n{home}\n"
  expect diagnosed(text, cards()).quotes() == [
    "1:1 clipped {sold_by} Sams",
    "2:1 doubtful Contact us",
    "3:1 doubtful Terms of use",
    "4:1 doubtful Search...",
  ]

  expect diagnosed("{sold_by} Sams\n{"Contact us\n".repeat(299)}Search...", cards()).quotes().size
    == 301
}

test "a tab ends one of the two lines that dots may draw into a clipping" {
  expect diagnosed("{sold_by} Sams\tFree gift\tNew\nNike Air Max…\n", cards()).quotes() == [
    "1:1 clipped {sold_by} Sams",
    "1:23 doubtful Free gift",
    "1:33 doubtful New",
    "2:1 doubtful Nike Air Max…",
  ]
}

test "a value may take any number of lines if the message's own wording follows" {
  dots = each("", "...")
  text = "⟦31z·Ṡḣǐǐǐṗṡ ṫǒǒ Jeju\nCity\nHall\nAnnex{dots}\nṫǒǒǒḋ…\nContact us"
  expect diagnosed(text, cards()).quotes() == [
    "1:1 clipped ⟦31z·Ṡḣǐǐǐṗṡ ṫǒǒ Jeju City Hall Annex{dots} ṫǒǒǒḋ…",
    "6:1 untranslated Contact us",
  ]
}

test "the lines down to the dots are counted from wording without accents, where no value could stand" {
  expect diagnosed("⟦zz7·ḂḂẏẏ\n(Samsung\nOfficial\nSt…", cards()).quotes()
    == ["1:1 clipped ⟦zz7·ḂḂẏẏ (Samsung Official St…"]
  expect diagnosed("⟦jgn·Coat\n- Sale\nEnds\nSoon…", cards()).quotes()
    == ["1:1 clipped ⟦jgn·Coat", "2:1 doubtful - Sale", "3:1 doubtful Ends", "4:1 doubtful Soon…"]
}

test "the lines of an inserted message count toward the two that dots may draw in" {
  expect diagnosed("{sold_by} ⟦zka·\nḢǒǒ\nṁẽẽ⟧ Mart\nSearch...", cards()).quotes().last()
    == "4:1 doubtful Search..."
}

test "only a value's first dots draw lines in, and only if they end their line" {
  expect diagnosed("{review} Not bad...\nSearch...", cards()).quotes()
    == ["1:1 clipped {review} Not bad...", "2:1 doubtful Search..."]
  expect diagnosed("{sold_by} Sams\nSearch... {home}", cards()).quotes()
    == ["1:1 clipped {sold_by} Sams", "2:1 doubtful Search..."]
}

test "dots that are too far down to end a value still keep it from a stray closing mark" {
  expect diagnosed("{sold_by} Sams\nContact us\nTerms of use\nSearch...\n000⟧", cards()).quotes()[0]
    == "1:1 clipped {sold_by} Sams"
}

test "a full stop doesn't become an ellipsis because dots start the next line" {
  expect diagnosed("{sold_by} Sams\nContact us\nReturns are free.\n...more", cards()).quotes() == [
    "1:1 clipped {sold_by} Sams",
    "2:1 doubtful Contact us",
    "3:1 doubtful Returns are free.",
    "4:1 doubtful ...more",
  ]
}

// What a hard-coded line may start or end with. Messages have most of these in their own wording.
table Edge  | text: Str {
  nothing   | ""
  character | "…"
  dots      | "..."
  full_stop | "."
  comma     | ", "
  ampersand | "&"
  korean    | " 서울 "
}

type Labels = List<(Edge, Edge)> where it.size <= 8

// Puts two labels with no ellipsis below a clipped message, and then the given ones.
fn expect_no_label_hidden(source: Str, picks: [u8], place: Size, labels: [(Edge, Edge)]) {
  english = json.object().text("m", source).finish()
  imitated = json.parse(catalog.imitate(english, 40)).at("m").text()
  clipped = cut(render(imitated, picks, "Ann").words().list().join(" "), place)
  var screen = "{clipped}\nContact us{each("", ".")}\nTerms of use{each("", ".")}"
  for (first, last) in labels { screen.add("\n{first.text}Search{last.text}") }
  found = diagnosed(screen, Lookup.new(english, 40)).lines_and_kinds()
  expect (screen, found.map(((line, _)) => line))
    == (screen, List.filled_by(labels.size + 3, index => index + 1))
  expect found[0].1 == :clipped and found[1].1 is :doubtful | :untranslated
  expect found[1..].all(((_, kind)) => kind == found[1].1)
}

test "dots more than two lines below a clipped message hide no wording" (
  sample: Sample,
  picks: List<u8>,
  place: u8,
  labels: Labels,
) {
  expect_no_label_hidden(sample.source(), picks, place, labels)
}

test "dots far below a clipped message hide no wording, even if their line could be the message's own" {
  own = each(Edge.all)
  dots = each(Edge.character, :dots)
  source = "\{a\}{own.text}" + each("", `{b}`)
  labels: List<(Edge, Edge)> = [(:nothing, dots), (own, each(Edge.nothing, dots))]
  expect_no_label_hidden(source, [], "⟦id0·Ann".char_count() - 2, labels)
}
