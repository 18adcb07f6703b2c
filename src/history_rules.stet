// How a timesheet's history may change. This doesn't share the code that writes it.
import ./history { Event, Stamp, Step }
import ./sheet { Sheet }

const steps_kept = 500

// Whether `after` is `before` and then steps that have this stamp. The oldest steps may only be
// dropped from a history that's full.
pub spec fn extends(before: [Event], after: [Event], stamp: Stamp) -> Bool {
  opaque

  any dropped in 0..=before.size { extends_after(dropped, before, after, stamp) }
}

// The same, for `State.rules` to run.
pub fn is_extended(before: [Event], after: [Event], stamp: Stamp) -> Bool {
  claim result == extends(before, after, stamp)

  for dropped in 0..before.size + 1 {
    if extends_after(dropped, before, after, stamp) { return true }
  }

  false
}

fn extends_after(dropped: Int, before: [Event], after: [Event], stamp: Stamp) -> Bool {
  require 0 <= dropped <= before.size

  kept = before.size - dropped
  (dropped == 0 or after.size >= steps_kept)
    and kept <= after.size
    and after[..kept] == before[dropped..]
    and after[kept..].all(it => it.stamp == stamp)
}

// Whether the history gained one step for each thing that happened, and no others.
pub fn records_the_change(before: Sheet, after: Sheet) -> Bool {
  steps = steps_between(before, after)
  first_new = after.events.size - steps.size
  if first_new != min(before.events.size, steps_kept - steps.size) or first_new < 0 { return false }
  added = after.events[first_new..].map(it => (it.project_id, it.step))
  after.events[..first_new] == before.events[before.events.size - first_new..]
    and steps.all(step => added.has(step))
}

fn steps_between(before: Sheet, after: Sheet) -> List<(Text?, Step)> {
  var steps = List<(Text?, Step)>()
  for project_id in Set.of(before.reviews.keys() + after.reviews.keys()) {
    if after.review(project_id) == before.review(project_id) { continue }
    step: Step = match after.review(project_id) {
      :draft => :edited
      :submitted => :submitted
      :approved(charge) => :approved(charge)
      :raised(_) => :raised(after.charge(project_id))
      :returned(reason) => :returned(reason)
    }

    steps.push((project_id, step))
  }

  if after.is_closed and not before.is_closed { steps.push((none, :closed)) }
  steps
}

pub proof fn extends_itself(events: [Event], stamp: Stamp) {
  claim extends(events, events, stamp)

  prove extends_after(0, events, events, stamp)
}

// Adding a step keeps `extends` true.
pub proof fn one_more_step(first: [Event], second: [Event], third: [Event], stamp: Stamp) {
  require extends(first, second, stamp)
  require third.size > 0 and third[third.size - 1].stamp == stamp
  require third[..third.size - 1] == second[if second.size >= steps_kept { 1 } else { 0 }..]
  claim extends(first, third, stamp)

  prove every dropped in 0..=first.size {
    if extends_after(dropped, first, second, stamp) { extends(first, third, stamp) }
  } by {
    spec next = if second.size >= steps_kept { min(dropped + 1, first.size) } else { dropped }
    prove extends_after(next, first, third, stamp)
  }
}
