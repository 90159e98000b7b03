// Recognizes every text that a message can show. It follows all branches and all lengths of a value
// at once, as a regular expression engine does, so the work doesn't multiply with each choice.
import unicode
import ./alphabet
import ./message { Choice, Part }
import ./outside
import ./screen { Cell }

pub type Step =
  | char(Char)
  | value       // any text, or none
  | fork(Size)  // go on, and also go to that step
  | jump(Size)

// Each branch ends with a jump, so even an empty one has a step that no other way through has.
pub data NamedBranch {
  name: Text,     // its argument and its selector, such as "n =0"
  parent: Size?,  // the number of the branch around it
  last_step: Size,
}

pub type Pattern {
  pub readonly steps: List<Step> = [],
  pub readonly branches: List<NamedBranch> = [],  // at every depth, in the order written
}
  // Forks and jumps only go forward.
  claim every at, step in @steps {
    match step {
      :fork(target) | :jump(target) => at < target
      :char(_) | :value => true
    }
  }

// The steps that the text so far could have led to. One past the last step means that it's
// complete.
pub type Progress { pub readonly steps: Set<Size> }

// Where in a value a character, or an inserted message, could be.
pub type InValue = anywhere | only_last | nowhere

pub fn Pattern.new(parts: [Part]) -> Pattern {
  var pattern = Pattern {}
  pattern.add_parts(parts, none)
  pattern
}

fn Pattern.add_parts(edit self, parts: [Part], parent: Size?) {
  claim @steps.size >= (old @steps).size

  for part in parts {
    match part {
      :wording(text) => @add_text(text)
      :escape(escape) => @add_text(escape.shown)
      :value(_) => @steps.push(:value)
      :tag(_) => {}
      :choice(choice) => @add_choice(choice, parent)
    }
  }
}

fn Pattern.add_text(edit self, text: Str) {
  for c in unicode.nfc(text).chars { @steps.push(:char(screen.comparable(c) else continue)) }
}

fn Pattern.add_choice(edit self, choice: Choice, parent: Size?) {
  claim @steps.size >= (old @steps).size

  var exits = List<Size>()
  for index, branch in choice.branches {
    // The fork's target, the jump's target and the last step are filled in once they're known.
    fork = @steps.size
    has_fork = index < choice.branches.size - 1
    if has_fork { @steps.push(:fork(fork + 1)) }
    number = @branches.size
    @branches.push(NamedBranch {
      name: "{choice.argument()} {branch.name()}",
      parent,
      last_step: 0,
    })

    @add_parts(branch.parts, number)
    @branches[number].last_step = @steps.size
    exits.push(@steps.size)
    @steps.push(:jump(@steps.size + 1))
    if has_fork { @steps[fork] = :fork(@steps.size) }
  }

  for exit in exits { @steps[exit] = :jump(@steps.size) }
}

// Names a branch after those around it, as in "who other > n one".
pub fn Pattern.path_to(self, branch: NamedBranch) -> Text {
  parent = branch.parent else return branch.name
  "{@path_to(@branches[parent])} > {branch.name}"
}

// The wording of all the branches, run together.
pub fn Pattern.wording(self) -> Text {
  var text = ""
  for step in @steps {
    if step is :char(c) { text.push_char(c) }
  }

  text
}

// Returns whether it can show a value, or letters of its own that get no accent, such as Korean.
pub fn Pattern.has_plain_words(self) -> Bool {
  @steps.any(step => match step {
    :value => true
    :char(c) => outside.is_letter(c) and not alphabet.is_accented(c)
    :fork(_) | :jump(_) => false
  })
}

pub fn Pattern.matches(self, cells: [Cell]) -> Bool {
  var progress = @start()
  for cell in cells {
    progress = @after_char(progress, cell.char, :anywhere)
    if progress.has_failed() { return false }
  }

  @is_complete(progress)
}

// Returns whether it matches the cells from any of the `starts` up to any of the `ends`.
pub fn Pattern.matches_between(self, cells: [Cell], starts: Set<Size>, ends: Set<Size>) -> Bool {
  initial = @start()
  var progress = Progress { steps: Set() }
  for at, cell in cells {
    if starts.has(at) { progress.steps.add_all(initial.steps) }
    if progress.has_failed() { continue }
    progress = @after_char(progress, cell.char, :anywhere)
    if ends.has(at + 1) and @is_complete(progress) { return true }
  }

  false
}

pub fn Pattern.start(self) -> Progress {
  claim @is_closed(result) and result.steps.has(0)
  claim every at in result.steps { at == 0 or @follows_freely(result, at) }

  @reach([0])
}

// Reads a character of the message's own wording, or of a value.
pub fn Pattern.after_char(self, progress: Progress, c: Char, in_value: InValue) -> Progress {
  claim @is_closed(result) and @has_read(progress, result, c, in_value)
  claim if in_value != :only_last { @has_only_read(progress, result, c, in_value) }

  @reach(progress.steps.filter_map(at => match try @steps.get(at) {
    :char(wanted) if wanted == c => some(at + 1)
    :value if in_value == :anywhere => some(at)
    :value if in_value == :only_last => some(at + 1)
    else => none
  }))
}

// Reads something that can only be in a value.
pub fn Pattern.after_value(self, progress: Progress, in_value: InValue) -> Progress {
  claim @is_closed(result)

  @reach(progress.steps.filter_map(at => match try @steps.get(at) {
    :value if in_value == :anywhere => some(at)
    :value if in_value == :only_last => some(at + 1)
    else => none
  }))
}

// Returns whether the message's own wording could go on with `c`.
pub fn Pattern.expects(self, progress: Progress, c: Char) -> Bool {
  progress.steps.any(at => @steps.get(at) is some(:char(wanted)) and wanted == c)
}

// Returns whether a value could go on, or begin.
pub fn Pattern.expects_value(self, progress: Progress) -> Bool {
  progress.steps.any(at => @steps.get(at) is some(:value))
}

pub fn Pattern.is_complete(self, progress: Progress) -> Bool { progress.steps.has(@steps.size) }

pub fn Progress.has_failed(self) -> Bool { @steps.is_empty() }

// Adds the steps that can be reached without reading anything.
fn Pattern.reach(self, take pending: List<Size>) -> Progress {
  claim @is_closed(result) and every at in old pending { result.steps.has(at) }
  claim every at in result.steps { (old pending).has(at) or @follows_freely(result, at) }

  var steps = Set<Size>()
  while pending.pop() is some(at) {
    invariant every first in old pending { steps.has(first) or pending.has(first) }
    invariant every step in steps {
      every next in @free_moves(step) { steps.has(next) or pending.has(next) }
    }

    invariant every step: Size {
      if steps.has(step) or pending.has(step) {
        (old pending).has(step) or any earlier in steps { @free_moves(earlier).has(step) }
      }
    }

    if steps.has(at) { continue }
    steps.add(at)
    match @steps.get(at) else continue {
      :char(_) => {}
      :value => pending.push(at + 1)
      :fork(other) => pending.extend([at + 1, other])
      :jump(target) => pending.push(target)
    }
  }

  Progress { steps }
}

// The steps that come straight after one, with nothing to read.
pub spec fn Pattern.free_moves(self, at: Int) -> [Int] {
  step = @steps.get(at) else return []
  match step {
    :char(_) => []
    :value => [at + 1]
    :fork(other) => [at + 1, other]
    :jump(target) => [target]
  }
}

pub spec fn Pattern.is_closed(self, progress: Progress) -> Bool {
  every at in progress.steps {
    every next in @free_moves(at) { progress.steps.has(next) }
  }
}

// `after` has every step that reading `c` can lead to.
pub spec fn Pattern.has_read(
  self,
  before: Progress,
  after: Progress,
  c: Char,
  in_value: InValue,
) -> Bool {
  every at in before.steps {
    match @steps.get(at) {
      some(:char(wanted)) if wanted == c => after.steps.has(at + 1)
      some(:value) if in_value == :anywhere => after.steps.has(at)
      some(:value) if in_value == :only_last => after.steps.has(at + 1)
      else => true
    }
  }
}

pub spec fn Pattern.follows_freely(self, progress: Progress, at: Int) -> Bool {
  any earlier in progress.steps { @free_moves(earlier).has(at) }
}

// `after` has no other step, unless `c` had to be the last of a value.
pub spec fn Pattern.has_only_read(
  self,
  before: Progress,
  after: Progress,
  c: Char,
  in_value: InValue,
) -> Bool {
  every at in after.steps {
    @follows_freely(after, at)
      or (at > 0
        and before.steps.has(at - 1)
        and @steps.get(at - 1) is some(:char(wanted))
        and wanted == c)
      or (before.steps.has(at) and @steps.get(at) is some(:value) and in_value == :anywhere)
  }
}
