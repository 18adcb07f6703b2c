// How a timesheet's history may change. This doesn't share the code that writes it.
import ./history { Event, Stamp }

const steps_kept = 500

// Whether `after` is `before` and then steps that have this stamp. The oldest steps may only be
// dropped from a history that's full.
pub spec fn extends(before: [Event], after: [Event], stamp: Stamp) -> Bool {
  opaque

  any dropped in 0..=before.size { extends_after(dropped, before, after, stamp) }
}

// The same, for `State.rules` to run.
pub fn is_extended(before: [Event], after: [Event], stamp: Stamp) -> Bool {
  claim result == extends(before, after, stamp)

  for dropped in 0..before.size + 1 {
    if extends_after(dropped, before, after, stamp) { return true }
  }

  false
}

fn extends_after(dropped: Int, before: [Event], after: [Event], stamp: Stamp) -> Bool {
  require 0 <= dropped <= before.size

  kept = before.size - dropped
  (dropped == 0 or after.size >= steps_kept)
    and kept <= after.size
    and after[..kept] == before[dropped..]
    and after[kept..].all(it => it.stamp == stamp)
}

pub proof fn extends_itself(events: [Event], stamp: Stamp) {
  claim extends(events, events, stamp)

  prove extends_after(0, events, events, stamp)
}

// Adding a step keeps `extends` true.
pub proof fn one_more_step(first: [Event], second: [Event], third: [Event], stamp: Stamp) {
  require extends(first, second, stamp)
  require third.size > 0 and third[third.size - 1].stamp == stamp
  require third[..third.size - 1] == second[if second.size >= steps_kept { 1 } else { 0 }..]
  claim extends(first, third, stamp)

  prove every dropped in 0..=first.size {
    if extends_after(dropped, first, second, stamp) { extends(first, third, stamp) }
  } by {
    spec next = if second.size >= steps_kept { min(dropped + 1, first.size) } else { dropped }
    prove extends_after(next, first, third, stamp)
  }
}
