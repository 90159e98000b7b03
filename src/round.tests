import json
import random
import ./catalog
import ./message { Part }
import ./testing/diagnosis { diagnosed }
import ./testing/rendering { render }
import ./testing/samples { Sample }
import ./testing/shop { shop_lookup, shown, shown_until }
import ./testing/wrapping { Width, wrap }

fn round_of(lookup: Lookup, screens: [Text]) -> Round {
  var round = Round.new()
  for index, text in screens { round.add("{index}", text, lookup, ListedNames.new("")) }
  round
}

fn summary_of(lookup: Lookup, screens: [Text]) -> Summary {
  round_of(lookup, screens).sum_up(lookup, Scope.new([], lookup))
}

// The gaps of one of the shop's messages.
fn gaps_of(key: Str, screens: [Text]) -> List<Text> {
  summary_of(shop_lookup(), screens).lines.filter(line => { line.split_text(": ").get(1) == key })
}

test "a message is seen if it's wrapped, joined or inserted in another" {
  text = each(
    shown("korea").replace(" ", "\n"),
    "{shown("have")} {shown("korea")}",
    shown("ships", shown("korea")),
    shown_until("⟧", "ships", shown("korea")),
  )
  expect gaps_of("korea", [text]) == []
}

test "a message that's only clipped or mismatched is never whole, until a screen shows it" {
  text = each(
    shown_until("Ṡǒ", "korea"),
    shown("korea", growth: 0),
    shown("ships", shown_until("Ṡǒ", "korea") + "…"),
  )
  expect gaps_of("korea", [text]) == ["never whole: korea"]
  expect gaps_of("korea", [text, shown("korea"), text]) == []
}

test "a message's English, or its wording without its id, leaves it unseen" {
  text = each("", "South Korea", shown("korea").trim_prefix("⟦"), shown("korea").first_bytes(5))
  expect gaps_of("korea", [text]) == ["unseen: korea"]
}

test "messages with one key have their own gaps" {
  expect summary_of(Lookup.new(`{"a.b": "Go", "a": {"b": "Go"}}`, 0), ["⟦8a6y·Ǧǒ⟧"]).lines
    == ["unseen: a.b", "faults: 0, messages seen: 1/2, branches seen: 0/0"]
}

test "a branch only counts in a whole showing" {
  empty = shown("count", picks: [0])
  expect gaps_of("count", [empty.trim_suffix("⟧")]) == ["never whole: count"]
  expect gaps_of("count", [empty.trim_suffix("⟧"), shown("count", "3")])
    == ["unseen: count: n =0", "unseen: count: n one"]
  expect gaps_of("count", [shown("ships", empty), shown("count", "3")]) == ["unseen: count: n one"]
}

// The message has no growth, and each text is what's between its id and its closing mark.
fn summary_of_message(source: Str, texts: [Str]) -> Summary {
  lookup = Lookup.new(json.object().text("save", source).finish(), 0)
  summary_of(lookup, texts.map(text => "⟦3j4·{text}⟧"))
}

test "branches are listed inside one that's maybe seen, but not inside an unseen one" {
  source = `{g, select, a {{n, plural, one {x} other {y}}} b {{n, plural, other {z}}} other {x}}`
  expect summary_of_message(source, ["ẋ"]).lines == [
    "maybe seen: save: g a",
    "maybe seen: save: g a > n one",
    "unseen: save: g a > n other",
    "unseen: save: g b",
    "maybe seen: save: g other",
    "faults: 0, messages seen: 1/1, branches seen: 0/6",
  ]

  expect summary_of_message(source, ["ẏ", "ẋ", "ẑ"]) == Summary {
    lines: [
      "maybe seen: save: g a > n one",
      "maybe seen: save: g other",
      "faults: 0, messages seen: 1/1, branches seen: 4/6",
    ],
    needs_work: false,
  }
}

test "two branches with one name each get a line" {
  source = `{n, plural, one {a} other {b}} {n, plural, one {c} other {d}}`
  expect summary_of_message(source, ["ḃ ḋ"]).lines[..2]
    == ["unseen: save: n one", "unseen: save: n one"]
  expect summary_of_message(source, ["ḃ ḋ", "ȧ ḋ"]).lines
    == ["unseen: save: n one", "faults: 0, messages seen: 1/1, branches seen: 3/4"]
}

// None has an imitation letter, but some look like a message's English, its signs or a cut.
table Value | text: Str {
  empty     | ""
  english   | "Your cart"
  korean    | "café 서울"
  signs     | ", ~&"
  dots      | "Well...\nmaybe…"
  amount    | "₩12,000"
}

data Display { picks: List<u8>, value: Value, width: Width? }
type Displays = List<Display> where it.size <= 4
type ModestGrowth = Int where 0 <= it <= 100

// For each branch in the order written, says whether `render` shows it with these picks.
fn rendered_branches(parts: [Part], edit picks: List<u8>, is_shown: Bool) -> List<Bool> {
  var branches = List<Bool>()
  for part in parts {
    :choice(choice) = part else continue
    count = choice.branches.size
    chosen = if is_shown and picks.pop() is some(pick) { Int(pick) % count } else { count - 1 }
    for index, branch in choice.branches {
      is_chosen = is_shown and index == chosen
      branches.push(is_chosen)
      branches.append(rendered_branches(branch.parts, edit picks, is_chosen))
    }
  }

  branches
}

test "a branch that's called seen was shown, and one that was shown whole isn't unseen" (
  sample: Sample,
  displays: Displays,
  growth: ModestGrowth,
) {
  english = json.object().text("save", sample.source()).finish()
  lookup = Lookup.new(english, growth)
  imitated = json.parse(catalog.imitate(english, growth)).at("save").text()
  var screens = List<Text>(), really_shown = Set<Int>()
  for display in displays {
    text = render(imitated, display.picks, display.value.text)
    laid_out = if display.width is some(width) { wrap(text, width).join("\n") } else { text }
    screens.push(laid_out)

    // Check takes some dots for a cut, and such a showing isn't whole.
    if not diagnosed(laid_out, lookup).findings.is_empty() { continue }
    var picks = copy display.picks
    for number, is_shown in rendered_branches(message.parse(imitated), edit picks, true) {
      if is_shown { really_shown.add(number) }
    }
  }

  round = round_of(lookup, screens)
  for number in 0..lookup.messages[0].imitated.branches.size {
    status = round.coverage.status(:branch("3j4", number))
    expect status != if really_shown.has(number) { :unseen } else { :seen }
  }
}

const small_catalog = `{"save": "{n, plural, =0 {Save} one {# P} other {# P{x}}}", "home": "Home"}`

table Debris | text: Str {
  empty_save | "⟦3j4·Ṡȧṽẽ⟧"
  points     | "⟦3j4·2 Ṗ⟧"
  home       | "⟦zka·Ḣǒṁẽ⟧"
  unknown    | "⟦zzz·Ṅẽẇ⟧"
  save_start | "⟦3j4·"
  home_start | "⟦zka·Ḣǒ"
  own_word   | "Ṗ"
  closing    | "⟧"
  english    | "Home"
  name       | "Ann"
  space      | " "
  line_break | "\n"
  ellipsis   | "…"
}

type Garbled = List<Debris> where it.size <= 30
type GarbledRound = List<Garbled> where it.size <= 6

fn texts_of(round: GarbledRound) -> List<Text> {
  round.map(debris => debris.map(piece => piece.text).join(""))
}

// What makes findings one fault, worked out from check's words. Only messages that a finding names
// by id are in the reason of one that starts with an opening mark.
fn label_of(text: Str, finding: findings.Finding) -> Text {
  cells = Screen.new(text).cells[finding.start..finding.end]
  reason = finding.reason.cut(';').0
  is_by_id =
    cells[0].char == '⟦' and not reason.contains("unknown") and not reason.contains("this id")
  names = reason.words().filter(word => word == "save" or word == "home")
  "{finding.kind.name} " + if is_by_id { names.join(" ") } else { "{cells.map(cell => cell.char)}" }
}

test "however garbled the screens are, each finding is counted in just its own fault" (
  garbled: GarbledRound,
) {
  lookup = Lookup.new(small_catalog, 0)
  screens = texts_of(garbled)
  var all = List<(Text, Int, Text)>()
  for index, text in screens {
    for finding in diagnosed(text, lookup).findings {
      all.push((label_of(text, finding), index, "{index}:{finding.describe()}"))
    }
  }

  var expected = List<Text>()
  for screen_count in reverse 1..=screens.size {
    for label in Set.of(all.map(item => item.0)) {
      same = all.filter(item => item.0 == label)
      if Set.of(same.map(item => item.1)).size == screen_count {
        expected.push("{same[0].2} [times: {same.size}, screens: {screen_count}]")
      }
    }
  }

  lines = summary_of(lookup, screens).lines
  expect lines.filter(line => line[0].is_digit()) == expected
  for key in ["save", "home"] {
    is_named = all.any(item => item.0.words().has(key))
    expect not lines.has(if is_named { "unseen: {key}" } else { "never whole: {key}" })
  }
}

test "the order of the screens doesn't change the gaps, and none makes anything less seen" (
  garbled: GarbledRound,
  seed: u64,
) {
  lookup = Lookup.new(small_catalog, 0)
  screens = texts_of(garbled)
  var shuffled = copy screens, rng = random.new(seed)
  rng.shuffle(edit shuffled)
  expect summary_of(lookup, shuffled).lines.filter(line => not line[0].is_digit())
    == summary_of(lookup, screens).lines.filter(line => not line[0].is_digit())

  subjects: List<coverage.Subject> = [
    :message("zka"),
    :message("3j4"),
    :branch("3j4", 0),
    :branch("3j4", 1),
    :branch("3j4", 2),
  ]
  for count in 0..screens.size {
    before = round_of(lookup, screens[..count]).coverage
    after = round_of(lookup, screens[..count + 1]).coverage
    expect subjects.all(subject => Int(before.status(subject)) <= Int(after.status(subject)))
  }
}
