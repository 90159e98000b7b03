// Following all of a pattern's steps at once loses none of the ways to read a screen.
import ./pattern { Pattern, Progress }
import ./screen { Screen }
import ./screen_rules { can_read, can_go_on, place_in_value }

pub proof fn loses_no_reading(
  pattern: Pattern,
  before: Progress,
  after: Progress,
  screen: Screen,
  at: Int,
) {
  require pattern.is_closed(before), 0 <= at < screen.cells.size
  require pattern.has_read(before, after, screen.cells[at].char, place_in_value(screen, at))
  claim every end in at + 1..=screen.cells.size {
    (if can_go_on(pattern, before, screen, at, end, true) {
      can_go_on(pattern, after, screen, at + 1, end, true)
    })
      and if can_go_on(pattern, before, screen, at, end, false) {
        can_go_on(pattern, after, screen, at + 1, end, false)
      }
  } by {
    goes_on(pattern, before, after, screen, at, end, true)
    goes_on(pattern, before, after, screen, at, end, false)
  }
}

proof fn goes_on(
  pattern: Pattern,
  before: Progress,
  after: Progress,
  screen: Screen,
  at: Int,
  end: Int,
  is_whole: Bool,
) {
  require pattern.is_closed(before), 0 <= at < screen.cells.size
  require pattern.has_read(before, after, screen.cells[at].char, place_in_value(screen, at))
  claim if at < end and can_go_on(pattern, before, screen, at, end, is_whole) {
    can_go_on(pattern, after, screen, at + 1, end, is_whole)
  }

  prove every step in before.steps {
    if at < end and can_read(pattern, step, screen, at, end, is_whole) {
      can_go_on(pattern, after, screen, at + 1, end, is_whole)
    }
  } by {
    goes_on_from(pattern, before, after, step, screen, at, end, is_whole)
  }
}

proof fn goes_on_from(
  pattern: Pattern,
  before: Progress,
  after: Progress,
  step: Size,
  screen: Screen,
  at: Int,
  end: Int,
  is_whole: Bool,
) {
  require pattern.is_closed(before), before.steps.has(step), 0 <= at < screen.cells.size, at < end
  require pattern.has_read(before, after, screen.cells[at].char, place_in_value(screen, at))
  require can_read(pattern, step, screen, at, end, is_whole)
  claim can_go_on(pattern, after, screen, at + 1, end, is_whole)
  decreases pattern.steps.size - step

  if step >= pattern.steps.size or pattern.steps[step] is :char(_) { return }
  next = match pattern.steps[step] {
    :char(_) | :value => step + 1
    :fork(other) => if can_read(pattern, step + 1, screen, at, end, is_whole) {
      step + 1
    } else {
      other
    }
    :jump(target) => target
  }

  if can_read(pattern, next, screen, at, end, is_whole) {
    goes_on_from(pattern, before, after, next, screen, at, end, is_whole)
  }
}

pub proof fn is_complete(pattern: Pattern, progress: Progress, screen: Screen, end: Int) {
  require pattern.is_closed(progress)
  claim if can_go_on(pattern, progress, screen, end, end, true) {
    progress.steps.has(pattern.steps.size)
  }

  prove every step in progress.steps {
    if can_read(pattern, step, screen, end, end, true) { progress.steps.has(pattern.steps.size) }
  } by {
    is_complete_from(pattern, progress, step, screen, end)
  }
}

proof fn is_complete_from(
  pattern: Pattern,
  progress: Progress,
  step: Size,
  screen: Screen,
  end: Int,
) {
  require pattern.is_closed(progress), progress.steps.has(step)
  require can_read(pattern, step, screen, end, end, true)
  claim progress.steps.has(pattern.steps.size)
  decreases pattern.steps.size - step

  if step >= pattern.steps.size { return }
  next = match pattern.steps[step] {
    :char(_) | :value => step + 1
    :fork(other) => if can_read(pattern, step + 1, screen, end, end, true) {
      step + 1
    } else {
      other
    }
    :jump(target) => target
  }

  is_complete_from(pattern, progress, next, screen, end)
}
