// Follows one message's pattern along a screen, a cell or an inserted message at a time.
import ./alphabet { closing_mark, opening_mark }
import ./pattern { InValue, Pattern, Progress }
import ./pattern_lemmas as lemmas
import ./screen { Screen }
import ./screen_rules as rules

// The screen agrees with the pattern up to `at`.
pub type Matcher {
  pub readonly pattern: read Pattern,
  pub readonly screen: read Screen,
  pub readonly at: Size,
  pub readonly progress: Progress,
}
  claim @pattern.is_closed(@progress)

// What a cell could be in the message.
pub data Fit {
  is_wording: Bool,     // the message's own wording could go on with it
  expects_value: Bool,  // a value could begin or go on there
  in_value: InValue,    // where a value could have it, which is only last for a cut
}

pub fn Matcher.new(pattern: Pattern, screen: Screen, text_start: Size) -> Matcher {
  claim rules.can_get_to_all(pattern, result.progress, screen, text_start, text_start)

  progress = pattern.start()
  proof lemmas.makes_up_no_start(pattern, progress, screen, text_start)
  Matcher { pattern, screen, at: text_start, progress }
}

// Returns whether it's at a closing mark, or at the end of the screen.
pub fn Matcher.is_at_end(self) -> Bool {
  @at >= @screen.cells.size or @screen.has(@at, closing_mark)
}

// Returns whether it has passed all of the message, and is at a closing mark.
pub fn Matcher.is_whole(self) -> Bool {
  claim if result { rules.has_char(@screen, @at, '⟧') }
  claim if rules.can_go_on(@pattern, @progress, @screen, @at, @at, :whole) {
    result == rules.has_char(@screen, @at, '⟧')
  }

  proof lemmas.is_complete(@pattern, @progress, @screen, @at)
  @screen.has(@at, closing_mark) and @pattern.is_complete(@progress)
}

// Describes the next cell.
pub fn Matcher.fit(self) -> Fit {
  Fit {
    is_wording: @pattern.expects(@progress, @screen.cells[@at].char),
    expects_value: @pattern.expects_value(@progress),
    in_value: place_in_value(@screen, @at),
  }
}

// Moves past the next cell. If the message can't show that, it stays and returns false.
pub fn Matcher.pass_cell(edit self, in_value: InValue) -> Bool {
  proved require @at < @screen.cells.size

  // It loses no way to read the screen.
  claim every portion: rules.Portion {
    every end in old @at + 1..=@screen.cells.size {
      if rules.is_right_place(in_value, @screen, old @at, end, portion)
          and rules.can_go_on(@pattern, old @progress, @screen, old @at, end, portion) {
        result and rules.can_go_on(@pattern, @progress, @screen, @at, end, portion)
      }
    }
  }

  // It makes none up.
  claim every first in 0..=old @at {
    if in_value == rules.place_in_value(@screen, old @at, :past_cuts)
        and rules.can_get_to_all(@pattern, old @progress, @screen, first, old @at) {
      rules.can_get_to_all(@pattern, @progress, @screen, first, @at)
    }
  }

  after = @pattern.after_char(@progress, @screen.cells[@at].char, in_value)
  proof lemmas.loses_no_reading(@pattern, @progress, after, @screen, @at, in_value)
  proof lemmas.makes_up_no_step(@pattern, @progress, after, @screen, @at)
  @move_to(@at + 1, after)
}

// The same for an inserted message that ends at `end`, which can only be in a value.
pub fn Matcher.pass_message(edit self, end: Size, in_value: InValue) -> Bool {
  @move_to(end, @pattern.after_value(@progress, in_value))
}

fn Matcher.move_to(edit self, at: Size, take progress: Progress) -> Bool {
  proved require @pattern.is_closed(progress)

  if progress.has_failed() { return false }
  @at = at
  @progress = progress
  true
}

fn place_in_value(screen: Screen, at: Size) -> InValue {
  proved require at < screen.cells.size
  claim result == rules.place_in_value(screen, at, :whole)

  if screen.is_imitation(at) {
    :nowhere
  } else if is_cut(screen, at) {
    :only_last
  } else {
    :anywhere
  }
}

// Returns whether the cell ends an ellipsis that's the last thing in its segment or before a
// message.
fn is_cut(screen: Screen, at: Size) -> Bool {
  screen.is_ellipsis(at) and (screen.is_boundary(at + 1) or screen.has(at + 1, opening_mark))
}
