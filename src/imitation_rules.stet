// What an imitation has to be. The claims in imitation.stet use these terms, and no code does.
import ./message { Choice, Part }

// The imitation has the source's parts in the same order, and differs only in its wording.
pub spec fn keeps_syntax(source: [Part], imitated: [Part]) -> Bool {
  source.size <= imitated.size
    and (every i in 0..source.size { keeps_part(source[i], imitated[i]) })
    and every i in source.size..imitated.size { imitated[i] is :wording(_) }
}

pub spec fn keeps_part(source: Part, imitated: Part) -> Bool {
  match source {
    :wording(_) => imitated is :wording(_)
    :choice(choice) => imitated is :choice(other) and keeps_choice(choice, other)
    :escape(_) | :value(_) | :tag(_) => imitated == source
  }
}

pub spec fn keeps_choice(source: Choice, imitated: Choice) -> Bool {
  imitated.head == source.head
    and imitated.tail == source.tail
    and imitated.branches.size == source.branches.size
    and every i in 0..source.branches.size {
      imitated.branches[i].selector == source.branches[i].selector
        and keeps_syntax(source.branches[i].parts, imitated.branches[i].parts)
    }
}

// The characters that a branch shows by itself, without its values or the branches inside it.
pub spec fn branch_length(parts: [Part]) -> Int { parts.sum(part => part_length(part)) }

pub spec fn part_length(part: Part) -> Int {
  match part {
    :wording(text) => text.char_count()
    :escape(escape) => escape.shown.char_count()
    :value(_) | :tag(_) | :choice(_) => 0
  }
}

// The message itself and every branch in it, at any depth, are `percent` longer, rounded up.
pub spec fn has_grown(source: [Part], imitated: [Part], percent: Int) -> Bool {
  wanted = branch_length(source) * (100 + percent)
  wanted <= branch_length(imitated) * 100 < wanted + 100
    and source.size <= imitated.size
    and every i in 0..source.size { part_has_grown(source[i], imitated[i], percent) }
}

pub spec fn part_has_grown(source: Part, imitated: Part, percent: Int) -> Bool {
  :choice(choice) = source else return true
  imitated is :choice(other) and choice_has_grown(choice, other, percent)
}

pub spec fn choice_has_grown(source: Choice, imitated: Choice, percent: Int) -> Bool {
  imitated.branches.size == source.branches.size and every i in 0..source.branches.size {
    has_grown(source.branches[i].parts, imitated.branches[i].parts, percent)
  }
}
