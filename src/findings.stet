// Decides what's wrong on a screen.
import ./alphabet
import ./doubts
import ./joins
import ./labels
import ./layout { Stretch }
import ./listed_names { ListedNames }
import ./lookup { Lookup }
import ./outside { OutsideText }
import ./screen { Screen }
import ./screen_rules as rules
import ./sightings { Sighting, Sightings }

pub table Kind | label: Str {
  clipped      | "possible clipping"
  joined       | "joined fragments"
  untranslated | "untranslated"
  doubtful     | "value or untranslated"
  mismatched   | "mismatch"
}

// It's about the screen's cells from `start` up to `end`.
pub data Finding {
  start: Size,
  end: Size,
  line: Size,
  column: Size,
  kind: Kind,
  quote: Text,
  reason: Text,
  ids: List<Text?>,  // of the messages that it names by id, in order, with none for an unknown one
}

const most_keys_named = 3

pub fn Finding.describe(self) -> Text {
  "{@line}:{@column}: {@kind.label}: \"{@quote}\": {@reason}"
}

// Returns the findings in the order of their places on the screen.
pub fn diagnose(captured: Str, lookup: Lookup, names: ListedNames) -> List<Finding> {
  // Every opening mark is reported as clipping, unless it has a closing mark of its own.
  claim if Screen.new(captured) returns screen and sightings.find(screen, lookup) returns found {
    every at in 0..screen.cells.size {
      if rules.has_char(screen, at, '⟦') {
        rules.is_reported(screen, result, :clipped, at)
          or rules.has_own_closing_mark(screen, found, at)
      }
    }
  }

  // Nothing in a message is called untranslated, so none of its values is.
  claim if Screen.new(captured) returns screen {
    every start in 0..screen.cells.size {
      every end in start..=screen.cells.size {
        if rules.is_message(screen, lookup, start, end)
            or rules.is_message_so_far(screen, lookup, start, end) {
          not rules.is_called(result, :untranslated, start, end)
        }
      }
    }
  }

  // Nor is any of it put in doubt, where the screen shows how far the message goes.
  claim if Screen.new(captured) returns screen {
    every start in 0..screen.cells.size {
      every end in start..=screen.cells.size {
        if rules.is_message(screen, lookup, start, end) {
          not rules.is_called(result, :doubtful, start, end)
        }
      }
    }
  }

  // A whole message is never called clipped or mismatched, though it may be joined to another.
  claim if Screen.new(captured) returns screen {
    every finding in result {
      every end in 0..=screen.cells.size {
        if rules.is_whole_message(screen, lookup, finding.start, end) { finding.kind == :joined }
      }
    }
  }

  screen = Screen.new(captured)
  from_sightings(screen, sightings.find(screen, lookup), lookup, names)
}

// The same, for a caller that needs the sightings too.
pub fn from_sightings(
  screen: Screen,
  found: Sightings,
  lookup: Lookup,
  names: ListedNames,
) -> List<Finding> {
  proved require rules.is_sighted_from(screen, found, 0)

  var findings = in_messages(screen, found) + around_messages(screen, found, lookup, names)
  findings.sort_by(finding => (finding.line, finding.column))
  findings
}

fn in_messages(screen: Screen, found: Sightings) -> List<Finding> {
  claim every _, sighting in found {
    if sighting.condition == :unclosed {
      rules.is_reported(screen, result, :clipped, sighting.start)
    }
  }

  claim every finding in result { finding.kind is not :untranslated | :doubtful }
  claim every finding in result {
    finding.kind == :joined or any _, sighting in found {
      sighting.start == finding.start and sighting.condition != :whole
    }
  }

  var findings = List<Finding>()
  for _, sighting in found {
    if damage(screen, sighting) is some(finding) { findings.push(finding) }
    if not sighting.inner.is_empty() { findings.push(nesting_finding(screen, sighting, found)) }
  }

  findings
}

fn around_messages(
  screen: Screen,
  found: Sightings,
  lookup: Lookup,
  names: ListedNames,
) -> List<Finding> {
  proved require rules.is_sighted_from(screen, found, 0)
  claim every finding in result {
    finding.kind == :joined
      or (finding.start < finding.end
        and rules.is_outside_messages(found, finding.start, finding.end))
  }

  claim every finding in result {
    if finding.kind == :untranslated {
      rules.is_in_one_segment(screen, finding.start, finding.end)
        and every _, sighting in found { not rules.is_in_reach(sighting, finding.end - 1) }
    }
  }

  var findings = List<Finding>()
  stretches = layout.divide(screen, found)
  in_doubt = doubts.find(screen, found, stretches, lookup)
  text = OutsideText { screen, is_listed: names.find(screen, stretches) }
  var is_in_chain = List.filled(stretches.size, false)
  for chain in joins.find(screen, stretches) {
    findings.push(chain_finding(screen, stretches[chain.first..chain.last + 1], text))
    for index in chain.first..=chain.last { is_in_chain[index] = true }
  }

  for index, stretch in stretches {
    match stretch.content {
      :message(_) => {}
      :remnant => findings.push(remnant_finding(screen, stretch, lookup))
      // Text between fragments is often a value, so their finding mentions it instead.
      :plain if is_in_chain[index] => {}
      :plain => if wording_finding(screen, stretch, in_doubt, lookup, text) is some(finding) {
        findings.push(finding)
      }
    }
  }

  findings
}

fn damage(screen: Screen, sighting: Sighting) -> Finding? {
  (kind, reason): (Kind, Text) = match sighting.condition {
    :whole => return none
    :unclosed => (:clipped, "{name(sighting)} has no closing mark")
    :mismatched => (
      :mismatched,
      if sighting.known is some(known) {
        "{known.key} has other wording, so it's cut in the middle, or the catalog or --growth differs"
      } else {
        "no message in the catalog has this id"
      },
    )
  }

  finding_at(screen, sighting.start, sighting.end, kind, reason, [sighting.known?.id])
}

fn nesting_finding(screen: Screen, outer: Sighting, found: Sightings) -> Finding {
  var names = List<Text>(), ids: List<Text?> = [outer.known?.id]
  for start in outer.inner {
    inner = found.get(start) else panic("an inner message was sighted")
    names.push(name(inner))
    ids.push(inner.known?.id)
  }

  reason = "{name(outer)} has {names.join(" and ")} inserted in it"
  finding_at(screen, outer.start, outer.end, :joined, reason, ids)
}

fn chain_finding(screen: Screen, chain: [Stretch], text: OutsideText) -> Finding {
  var names = List<Text>(), ids = List<Text?>(), asides = ""
  for stretch in chain {
    (start, end) = (stretch.start, stretch.end)
    if stretch.content is :message(sighting) {
      names.push(name(sighting))
      ids.push(sighting.known?.id)
    } else if text.passage(start, end).has_wording() {
      asides.add("; \"{screen.quote(start, end)}\" is a value or is untranslated")
    }
  }

  reason = "{names.join(" + ")} run together{asides}"
  finding_at(screen, chain[0].start, chain[chain.size - 1].end, :joined, reason, ids)
}

fn remnant_finding(screen: Screen, remnant: Stretch, lookup: Lookup) -> Finding {
  keys = lookup.sources_of_remnant(screen.cells[remnant.start..remnant.end])
  source: Text = if keys.is_empty() { "an unknown message" } else { alternatives(keys) }
  lacks = if screen.has(remnant.end - 1, alphabet.closing_mark) {
    "no opening mark"
  } else {
    "neither mark"
  }

  finding_at(screen, remnant.start, remnant.end, :clipped, "{source} has {lacks}")
}

fn wording_finding(
  screen: Screen,
  plain: Stretch,
  in_doubt: Set<Size>,
  lookup: Lookup,
  text: OutsideText,
) -> Finding? {
  passage = text.passage(plain.start, plain.end)
  has_wording = passage.has_wording()
  keys = if has_wording { lookup.sources_of_english(passage) } else { labels.find(passage, lookup) }

  if keys.is_empty() and not has_wording { return none }
  reason: Text = if keys.is_empty() {
    "it matches no message, so it may be hard-coded"
  } else {
    "it looks like the English of {alternatives(keys)}"
  }

  if in_doubt.has(plain.end - 1) {
    doubt = "it may belong to the clipped message beside it; if not, {reason}"
    return finding_at(screen, plain.start, plain.end, :doubtful, doubt)
  }

  finding_at(screen, plain.start, plain.end, :untranslated, reason)
}

fn alternatives(keys: [Text]) -> Text {
  if keys.size <= most_keys_named { return keys.join(" or ") }
  others = keys.size - most_keys_named
  "{keys[..most_keys_named].join(" or ")} (or {others.with_noun("other", "others")})"
}

fn name(sighting: Sighting) -> Str { sighting.known?.key else "an unknown message" }

fn finding_at(
  screen: Screen,
  start: Size,
  end: Size,
  kind: Kind,
  take reason: Text,
  take ids: List<Text?> = [],
) -> Finding {
  cell = screen.cells[start]
  Finding {
    start,
    end,
    line: cell.line,
    column: cell.column,
    kind,
    quote: screen.quote(start, end),
    reason,
    ids,
  }
}
