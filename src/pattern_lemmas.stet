// Following all of a pattern's steps at once loses none of the ways to read a screen, and makes
// none up.
import ./pattern { InValue, Pattern, Progress }
import ./screen { Screen }
import ./screen_rules {
  Portion, can_get_to, can_get_to_all, can_read, can_go_on, is_right_place, place_in_value,
}

pub proof fn loses_no_reading(
  pattern: Pattern,
  before: Progress,
  after: Progress,
  screen: Screen,
  at: Int,
  in_value: InValue,
) {
  require pattern.is_closed(before), 0 <= at < screen.cells.size
  require pattern.has_read(before, after, screen.cells[at].char, in_value)
  claim every portion: Portion {
    every end in at + 1..=screen.cells.size {
      if is_right_place(in_value, screen, at, end, portion)
          and can_go_on(pattern, before, screen, at, end, portion) {
        can_go_on(pattern, after, screen, at + 1, end, portion)
      }
    }
  } by {
    if is_right_place(in_value, screen, at, end, portion) {
      goes_on(pattern, before, after, screen, at, end, portion, in_value)
    }
  }
}

proof fn goes_on(
  pattern: Pattern,
  before: Progress,
  after: Progress,
  screen: Screen,
  at: Int,
  end: Int,
  portion: Portion,
  in_value: InValue,
) {
  require pattern.is_closed(before), 0 <= at < screen.cells.size
  require pattern.has_read(before, after, screen.cells[at].char, in_value)
  require is_right_place(in_value, screen, at, end, portion)
  claim if at < end and can_go_on(pattern, before, screen, at, end, portion) {
    can_go_on(pattern, after, screen, at + 1, end, portion)
  }

  prove every step in before.steps {
    if at < end and can_read(pattern, step, screen, at, end, portion) {
      can_go_on(pattern, after, screen, at + 1, end, portion)
    }
  } by {
    goes_on_from(pattern, before, after, step, screen, at, end, portion, in_value)
  }
}

proof fn goes_on_from(
  pattern: Pattern,
  before: Progress,
  after: Progress,
  step: Size,
  screen: Screen,
  at: Int,
  end: Int,
  portion: Portion,
  in_value: InValue,
) {
  require pattern.is_closed(before), before.steps.has(step), 0 <= at < screen.cells.size, at < end
  require pattern.has_read(before, after, screen.cells[at].char, in_value)
  require is_right_place(in_value, screen, at, end, portion)
  require can_read(pattern, step, screen, at, end, portion)
  claim can_go_on(pattern, after, screen, at + 1, end, portion)
  decreases pattern.steps.size - step

  if step >= pattern.steps.size or pattern.steps[step] is :char(_) { return }
  next = match pattern.steps[step] {
    :char(_) | :value => step + 1
    :fork(other) => if can_read(pattern, step + 1, screen, at, end, portion) {
      step + 1
    } else {
      other
    }
    :jump(target) => target
  }

  if can_read(pattern, next, screen, at, end, portion) {
    goes_on_from(pattern, before, after, next, screen, at, end, portion, in_value)
  }
}

pub proof fn is_complete(pattern: Pattern, progress: Progress, screen: Screen, end: Int) {
  require pattern.is_closed(progress)
  claim if can_go_on(pattern, progress, screen, end, end, :whole) {
    progress.steps.has(pattern.steps.size)
  }

  prove every step in progress.steps {
    if can_read(pattern, step, screen, end, end, :whole) { progress.steps.has(pattern.steps.size) }
  } by {
    is_complete_from(pattern, progress, step, screen, end)
  }
}

proof fn is_complete_from(
  pattern: Pattern,
  progress: Progress,
  step: Size,
  screen: Screen,
  end: Int,
) {
  require pattern.is_closed(progress), progress.steps.has(step)
  require can_read(pattern, step, screen, end, end, :whole)
  claim progress.steps.has(pattern.steps.size)
  decreases pattern.steps.size - step

  if step >= pattern.steps.size { return }
  next = match pattern.steps[step] {
    :char(_) | :value => step + 1
    :fork(other) => if can_read(pattern, step + 1, screen, end, end, :whole) {
      step + 1
    } else {
      other
    }
    :jump(target) => target
  }

  is_complete_from(pattern, progress, next, screen, end)
}

pub proof fn makes_up_no_start(pattern: Pattern, progress: Progress, screen: Screen, first: Int) {
  require every step in progress.steps { step == 0 or pattern.follows_freely(progress, step) }
  claim can_get_to_all(pattern, progress, screen, first, first)

  prove every step in progress.steps { can_get_to(pattern, step, screen, first, first) } by {
    gets_to(pattern, progress, step, screen, first, first)
  }
}

pub proof fn makes_up_no_step(
  pattern: Pattern,
  before: Progress,
  after: Progress,
  screen: Screen,
  at: Int,
) {
  require 0 <= at < screen.cells.size
  claim every first in 0..=at {
    if can_get_to_all(pattern, before, screen, first, at)
        and pattern.has_only_read(
          before,
          after,
          screen.cells[at].char,
          place_in_value(screen, at, :past_cuts),
        ) {
      can_get_to_all(pattern, after, screen, first, at + 1)
    }
  } by {
    prove every step in after.steps { can_get_to(pattern, step, screen, first, at + 1) } by {
      gets_to(pattern, after, step, screen, first, at + 1)
    }
  }
}

proof fn gets_to(
  pattern: Pattern,
  progress: Progress,
  step: Size,
  screen: Screen,
  first: Int,
  at: Int,
) {
  require progress.steps.has(step), first <= at
  require every other in progress.steps {
    can_get_to(pattern, other, screen, first, at) or pattern.follows_freely(progress, other)
  }

  claim can_get_to(pattern, step, screen, first, at)
  decreases step

  prove every earlier in 0..step {
    if progress.steps.has(earlier) { can_get_to(pattern, earlier, screen, first, at) }
  } by {
    if progress.steps.has(earlier) { gets_to(pattern, progress, earlier, screen, first, at) }
  }
}
