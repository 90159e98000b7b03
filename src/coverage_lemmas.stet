// Only the prover uses this module, and the program never runs it.
import ./coverage { Coverage, Evidence, Subject }

// Any order can be made by swapping neighbors, so the order of the screens changes no status. This
// isn't a `proof fn`, since one of those can't make a call that edits.
pub fn proof_that_order_is_ignored(
  before: Coverage,
  a: [Evidence],
  b: [Evidence],
  subject: Subject,
) -> Bool {
  claim result

  var forward = copy before, backward = copy before
  forward.add(a)
  forward.add(b)
  backward.add(b)
  backward.add(a)
  forward.status(subject) == backward.status(subject)
}
