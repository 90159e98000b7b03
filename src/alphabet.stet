// The letters and marks of the imitation language. A message looks like ⟦k3f·Ṡȧȧṽẽẽ⟧.
import ./imitation_rules as rules

// Square brackets would be confused with those in product names.
pub const opening_mark: Char = '⟦'
pub const closing_mark: Char = '⟧'

// This follows the id that comes after an opening mark.
pub const id_end: Char = '·'

// This lengthens a branch that has no letters.
pub const padding: Char = '~'

// Real languages hardly use these letters, so several in a row can't be somebody's name. The two
// cases correspond, so a style sheet that changes the case leaves a message recognizable.
const lower_case: List<Char> = "ȧḃċḋẽḟǧḣǐĵǩḻṁṅǒṗɋṙṡṫǔṽẇẋẏẑ".char_list()
const upper_case: List<Char> = "ȦḂĊḊẼḞǦḢǏĴǨḺṀṄǑṖɊṘṠṪǓṼẆẊẎẐ".char_list()

pub fn accented(c: Char) -> Char {
  claim Int(result) == rules.with_accent(Int(c))

  match c {
    'a'..='z' => lower_case[Int(c) - 'a']
    'A'..='Z' => upper_case[Int(c) - 'A']
    else => c
  }
}

pub fn is_mark(c: Char) -> Bool { c == opening_mark or c == closing_mark }

// `c` has to be folded to lower case, as a screen's cells are.
pub fn is_accented(c: Char) -> Bool {
  claim result == rules.is_imitation_letter(Int(c))

  lower_case.has(c)
}
