// Decides how much of a screen a message keeps if it turns out to have no closing mark. A value can
// match almost anything, so matching isn't enough. The message keeps the segment that it starts in,
// and a further one only if something there shows that it wrapped: its own wording, or the ellipsis
// that cut its value.
import ./matcher { Fit }
import ./screen { Screen }

// The portal's cards show three lines at most, so a cut is no further than this below the wording.
const most_segments_to_cut = 2

pub type KeptLines {
  pub readonly end: Size,  // the cells before this are kept
  // The match has gone into a further segment, and nothing has shown yet that the message wrapped.
  pub readonly awaits_evidence: Bool = false,
  // A value could have shown an ellipsis, and may have gone on. Until the message's own wording
  // resumes, another ellipsis is no evidence, and nor is wording without accents.
  pub readonly is_past_dots: Bool = false,
  pub readonly own_segment: Size,  // the last with the message's id or its own wording
}

pub fn KeptLines.new(screen: Screen, text_start: Size) -> KeptLines {
  KeptLines { end: text_start, own_segment: screen.cells[text_start - 1].segment }
}

// The match has passed an inserted message, in the cells from `start` up to `end`.
pub fn KeptLines.add_message(edit self, screen: Screen, start: Size, end: Size) {
  if screen.is_boundary(start) { @awaits_evidence = true }
  if not @awaits_evidence { @end = end }
}

// The match has passed the cell at `at`.
pub fn KeptLines.add_cell(edit self, screen: Screen, at: Size, fit: Fit) {
  if screen.is_boundary(at) { @awaits_evidence = true }

  // Wording without accents, such as a date or Korean, only counts where no value could stand.
  could_be_value = fit.in_value != :nowhere and (@is_past_dots or fit.expects_value)
  if not could_be_value or (fit.is_wording and screen.is_accented(at)) {
    @note_own_wording(screen, at, fit)
  }

  if fit.in_value == :only_last and not @is_past_dots {
    if @is_on_same_card(screen, at) { @awaits_evidence = false }
    @is_past_dots = could_be_value
  }

  // A value can take the first letter of another message's word, which isn't this one's.
  starts_other_word = not fit.is_wording and screen.is_imitation(at + 1)
  if not @awaits_evidence and not starts_other_word { @end = at + 1 }
}

// It takes the end of a word to show that the message has gone on.
fn KeptLines.note_own_wording(edit self, screen: Screen, at: Size, fit: Fit) {
  @own_segment = screen.cells[at].segment
  if (@awaits_evidence or @is_past_dots) and fit.is_wording and ends_word(screen, at) {
    @awaits_evidence = false
    @is_past_dots = false
  }
}

// Returns whether the cut at `at` is near enough to the message's own wording to be its end.
fn KeptLines.is_on_same_card(self, screen: Screen, at: Size) -> Bool {
  allowed = if ends_segment_with_dots(screen, at) { most_segments_to_cut } else { 0 }
  screen.cells[at].segment - @own_segment <= allowed
}

// Returns whether the cell is the last of its segment, and is a … or a dot that follows another.
// Two kinds of cut fail this: dots with a message after them in their segment, and a lone full stop
// that only looks like an ellipsis because the next segment starts with a dot.
fn ends_segment_with_dots(screen: Screen, at: Size) -> Bool {
  screen.is_boundary(at + 1) and (screen.has(at, '…') or screen.has(at - 1, '.'))
}

fn ends_word(screen: Screen, at: Size) -> Bool {
  if screen.cells.get(at + 1)?.spacing != :touching { return true }
  if screen.is_accented(at) { not screen.is_accented(at + 1) } else { screen.is_ellipsis(at + 1) }
}
