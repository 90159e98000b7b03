// Turns an English message into the imitation language.
import html
import ./address_rules
import ./addresses { Mask }
import ./alphabet
import ./imitation_lemmas as lemmas
import ./imitation_rules as rules
import ./message { Branch, Choice, Part }

// How much longer the wording gets, as a percentage.
pub type Growth = Int where 0 <= it <= 1000

// `text` is the finished message, with its marks.
pub data Translation { english: List<Part>, imitated: List<Part>, text: Text }

// The English would show a mark of its own.
pub data HasMark {}

// Takes a message all the way from its English text to its finished one.
pub fn translate(id: Str, source: Str, growth: Growth) -> Translation {
  proved require rules.marks(id) == []

  claim if succeeds {
    message.source_of(result.english) == source.bytes
      and rules.keeps_syntax(result.english, result.imitated)
      and rules.has_grown(result.english, result.imitated, growth)
      and result.text.bytes == "⟦{id}·".bytes + message.source_of(result.imitated) + "⟧".bytes
  }

  // No brace, quote or other sign is added, lost or moved, and the only marks are the outer pair.
  claim if succeeds {
    rules.signs(message.source_of(result.imitated)) == rules.signs(source)
  }

  claim if succeeds { rules.marks(result.text) == [Int('⟦'), Int('⟧')] }

  english = message.parse(source)
  if has_mark(source) or has_mark(html.unescape(source)) { fail HasMark {} }
  imitated = imitate(english, growth)
  proof lemmas.signs_are_kept(english, imitated)
  proof lemmas.marks_are_signs(utf8_chars(source))
  prove rules.marks(message.source_of(imitated)) == []
  Translation { text: with_marks(id, imitated), english, imitated }
}

fn has_mark(text: Str) -> Bool {
  claim result == any c in utf8_chars(text) { rules.is_mark(c) }

  text.char_list().any(c => alphabet.is_mark(c))
}

// The marks go around the whole message, so they're shown once whichever branches are chosen.
fn with_marks(id: Str, parts: [Part]) -> Text {
  claim result.bytes == "⟦{id}·".bytes + message.source_of(parts) + "⟧".bytes
  claim rules.marks(result)
    == [Int('⟦')] + rules.marks(id) + rules.marks(message.source_of(parts)) + [Int('⟧')]

  inside = message.write(parts)
  proof lemmas.marks_of_joined("⟦{id}", "·")
  proof lemmas.marks_of_joined("⟦{id}·", inside)
  "{alphabet.opening_mark}{id}{alphabet.id_end}{inside}{alphabet.closing_mark}"
}

// Accents and lengthens the wording of a message or a branch. Each branch grows by itself, so any
// combination of branches has grown enough too. An address counts toward the length, but is copied.
fn imitate(parts: [Part], growth: Growth) -> List<Part> {
  claim rules.keeps_syntax(parts, result)
  claim rules.has_grown(parts, result, growth)

  masks = addresses.find(parts)
  var stretcher = Stretcher.new(parts, masks, growth), imitated = List<Part>()
  spec extra = stretcher.owed
  for at, part in parts {
    invariant imitated.size == at
    invariant every i in 0..at {
      rules.keeps_part(parts[i], address_rules.mask(parts, i), imitated[i])
    }

    // The branches inside have grown, and this one's own growth is either added or still owed.
    invariant every i in 0..at { rules.part_has_grown(parts[i], imitated[i], growth) }
    invariant rules.branch_length(imitated) + stretcher.owed
      == rules.branch_length(parts[..at]) + extra

    imitated.push(match part {
      :wording(text) => :wording(stretcher.stretch(text, masks[at]))
      :choice(choice) => :choice(imitate_choice(choice, growth))
      :escape(_) | :value(_) | :tag(_) => part
    })
  }

  if stretcher.owed > 0 {
    has_address = masks.any(mask => mask.has(true))
    imitated.push(:wording(padding(stretcher.owed, has_address)))
  }

  imitated
}

// A web address runs to the next white space, so without one the padding would be part of it.
fn padding(length: Size, has_address: Bool) -> Text {
  proved require length > 0
  claim result.char_count() == length and rules.is_padding(:wording(result), has_address)

  first: Char = if has_address { ' ' } else { alphabet.padding }
  "{first}" + "{alphabet.padding}".repeat(length - 1)
}

fn imitate_choice(choice: Choice, growth: Growth) -> Choice {
  claim rules.keeps_choice(choice, result)
  claim rules.choice_has_grown(choice, result, growth)

  var branches = List<Branch>()
  for branch in choice.branches {
    branches.push(Branch { selector: branch.selector, parts: imitate(branch.parts, growth) })
  }

  Choice { head: choice.head, branches, tail: choice.tail }
}

// The characters that a part shows, leaving out values and what's in branches.
fn own_length(part: Part) -> Int {
  match part {
    :wording(text) => text.char_count()
    :escape(escape) => escape.shown.char_count()
    :value(_) | :tag(_) | :choice(_) => 0
  }
}

// Spreads one branch's extra characters evenly over its vowels, or its letters if it has no vowel.
// Those in addresses are left out.
type Stretcher {
  has_vowels: Bool,
  extra: Size,   // the characters to add in all
  places: Size,  // the letters that may be repeated
  owed: Size,    // the characters still to add
  places_left: Size,
}

fn Stretcher.new(parts: [Part], masks: [Mask], growth: Growth) -> Stretcher {
  claim result.owed == (rules.branch_length(parts) * growth).ceil_div(100)

  extra = (parts.sum(part => own_length(part)) * growth).ceil_div(100)
  has_vowels = count_places(parts, masks, true) > 0
  places = count_places(parts, masks, has_vowels)
  Stretcher { has_vowels, extra, places, owed: extra, places_left: places }
}

fn Stretcher.stretch(edit self, text: Str, mask: Mask) -> Text {
  claim result.char_count() + @owed == text.char_count() + old @owed
  claim rules.reads_as(utf8_chars(text), mask, utf8_chars(result))

  var stretched = "", at = 0
  spec var done = List<Int>()
  for c in text.chars {
    invariant stretched.char_count() + _rest.char_count() + @owed == text.char_count() + old @owed
    invariant utf8_chars(text) == done + utf8_chars(_rest) and done.size == at
    invariant rules.reads_as(done, mask, utf8_chars(stretched))

    shown = if mask[at] { c } else { alphabet.accented(c) }
    repeats = if not mask[at] and can_repeat(c, @has_vowels) { @next_share() } else { 0 }
    spec length = stretched.char_count()
    for copies in 0..repeats + 1 {
      invariant stretched.char_count() == length + copies
      invariant rules.reads_as(
        if copies == 0 { done } else { done + [Int(c)] },
        mask,
        utf8_chars(stretched),
      )

      spec before = utf8_chars(stretched)
      stretched.push_char(shown)
      prove utf8_chars(stretched) == before + [Int(shown)]
    }

    at += 1
    spec done = done + [Int(c)]
  }

  stretched
}

// Returns how many characters to add at the next place.
fn Stretcher.next_share(edit self) -> Size {
  @places_left -= 1
  owed_after = @extra * @places_left / @places
  replace(edit @owed, owed_after) - owed_after
}

fn count_places(parts: [Part], masks: [Mask], has_vowels: Bool) -> Int {
  var count = 0
  for index, part in parts {
    :wording(text) = part else continue
    var at = 0
    for c in text.chars {
      if not masks[index][at] and can_repeat(c, has_vowels) { count += 1 }
      at += 1
    }
  }

  count
}

fn can_repeat(c: Char, has_vowels: Bool) -> Bool {
  letter = c.lower_ascii()
  if has_vowels { letter is 'a' | 'e' | 'i' | 'o' | 'u' } else { letter is 'a'..='z' }
}
