// What an ellipsis does to the lines around a clipped message.
import ./findings
import ./lookup { Lookup }
import ./wording { KnownValues }

const english = """
  \{
    "by": "Sold by \{seller\}",
    "review": "Review: \{text\}",
    "home": "Home",
    "pay": "Proceed to checkout",
    "ships": "Ships to \{place\} today",
    "offer": "\{item\} - \{price\}",
    "brand": "By (\{brand\})"
  \}
  """

const sold_by = "⟦q8z·Ṡǒǒǒǒǒḻḋ ḃẏ"
const review = "⟦pq9·Ṙẽẽẽṽǐǐẽẽẇ:"
const home = "⟦zka·Ḣǒǒṁẽẽ⟧"

// Describes each finding as "LINE:COLUMN KIND QUOTE".
fn found(screen: Str) -> List<Text> {
  findings.diagnose(screen, Lookup.new(english, 40), KnownValues.new(""))
    .map(finding => "{finding.line}:{finding.column} {finding.kind.name} {finding.quote}")
}

test "the wording below a value's dots is in doubt, down to the next mark" {
  dots = each("...", "…")
  expect found("{review} Not bad{dots}\nwould buy again\nif cheap\n{home}\nContact us\n") == [
    "1:1 clipped {review} Not bad{dots}",
    "2:1 doubtful would buy again",
    "3:1 doubtful if cheap",
    "5:1 untranslated Contact us",
  ]
}

test "but not below a cut in the message's own wording" {
  proceed = "⟦293·Ṗṙǒǒǒċẽẽẽẽḋ ṫǒǒ ċḣẽẽ…"
  expect found("{proceed}\nContact us\n{sold_by} Sams…\n₩3,000\nTerms of use\n") == [
    "1:1 clipped {proceed}",
    "2:1 untranslated Contact us",
    "3:1 clipped {sold_by} Sams…",
    "5:1 doubtful Terms of use",
  ]
}

test "the dots may end a value that has wrapped" {
  expect found("⟦q8z·Ṡǒǒǒǒǒḻḋ\nḃẏ Samsung\n\nElectronics Official\nBrand St…\nContact us\n")
    == ["1:1 clipped {sold_by} Samsung Electronics Official Brand St…", "6:1 doubtful Contact us"]
}

test "a value that goes on after its dots gives possible clipping, even with its closing mark" {
  whole = "{sold_by} Samsung\nElectronics\nOfficial\nBrand\nStore⟧"
  expect found("{review} Not bad...\nwould buy again⟧\n{whole}\n")
    == ["1:1 clipped {review} Not bad...", "2:1 clipped would buy again⟧"]
}

test "dots further down than the next two lines don't draw them into a clipping" {
  expect found("{sold_by} Sams\nContact us\nTerms of use\nSearch...\n{home}\n") == [
    "1:1 clipped {sold_by} Sams",
    "2:1 doubtful Contact us",
    "3:1 doubtful Terms of use",
    "4:1 doubtful Search...",
  ]

  expect found("{sold_by} Sams\n{"Contact us\n".repeat(299)}Search...").size == 301
}

test "a tab ends one of those lines" {
  expect found("{sold_by} Sams\tFree gift\tNew\nNike Air Max…\n") == [
    "1:1 clipped {sold_by} Sams",
    "1:23 doubtful Free gift",
    "1:33 doubtful New",
    "2:1 doubtful Nike Air Max…",
  ]
}

test "a value may take any number of lines if the message's own wording follows" {
  dots = each("", "...")
  expect found("⟦31z·Ṡḣǐǐǐṗṡ ṫǒǒ Jeju\nCity\nHall\nAnnex{dots}\nṫǒǒǒḋ…\nContact us") == [
    "1:1 clipped ⟦31z·Ṡḣǐǐǐṗṡ ṫǒǒ Jeju City Hall Annex{dots} ṫǒǒǒḋ…",
    "6:1 untranslated Contact us",
  ]
}

test "the lines are counted from wording without accents, where no value could stand" {
  expect found("⟦zz7·ḂḂẏẏ\n(Samsung\nOfficial\nSt…")
    == ["1:1 clipped ⟦zz7·ḂḂẏẏ (Samsung Official St…"]
  expect found("⟦jgn·Coat\n- Sale\nEnds\nSoon…")
    == ["1:1 clipped ⟦jgn·Coat", "2:1 doubtful - Sale", "3:1 doubtful Ends", "4:1 doubtful Soon…"]
}

test "the lines of an inserted message count" {
  expect found("{sold_by} ⟦zka·\nḢǒǒ\nṁẽẽ⟧ Mart\nSearch...").last() == "4:1 doubtful Search..."
}

test "only a value's first dots draw lines in, and only if they end their line" {
  expect found("{review} Not bad...\nSearch...")
    == ["1:1 clipped {review} Not bad...", "2:1 doubtful Search..."]
  expect found("{sold_by} Sams\nSearch... {home}")
    == ["1:1 clipped {sold_by} Sams", "2:1 doubtful Search..."]
}

test "dots that are too far down to end a value still keep it from a stray closing mark" {
  expect found("{sold_by} Sams\nContact us\nTerms of use\nSearch...\n000⟧")[0]
    == "1:1 clipped {sold_by} Sams"
}

test "a full stop doesn't become an ellipsis because dots start the next line" {
  expect found("{sold_by} Sams\nContact us\nReturns are free.\n...more") == [
    "1:1 clipped {sold_by} Sams",
    "2:1 doubtful Contact us",
    "3:1 doubtful Returns are free.",
    "4:1 doubtful ...more",
  ]
}
