// How a timesheet's history may change. This doesn't share the code that writes it.
import ./history { Event, Recount, Stamp, Step }
import ./history_order { keeps_order }
import ./sheet { Sheet }

const steps_kept = 500

// One project's steps, or with none, those for the whole week.
pub fn part(events: [Event], project_id: Text?) -> List<Event> {
  events.filter(it => it.project_id == project_id)
}

// Whether a history has only been added to, under this stamp.
pub spec fn extends(before: [Event], after: [Event], stamp: Stamp) -> Bool {
  parts_extend(before, after, stamp) and keeps_order(before, after, stamp)
}

// Whether each project's part of a history has only gained steps that have this stamp. It may only
// lose its oldest, and only if it's full itself, so no other project can push them out.
spec fn parts_extend(before: [Event], after: [Event], stamp: Stamp) -> Bool {
  opaque

  every id: Text? { part_extends(part(before, id), part(after, id), stamp) }
}

spec fn part_extends(before: [Event], after: [Event], stamp: Stamp) -> Bool {
  opaque

  any dropped in 0..=before.size { extends_after(dropped, before, after, stamp) }
}

// The same as `parts_extend`, for `State.rules` to run.
pub fn is_extended(before: [Event], after: [Event], stamp: Stamp) -> Bool {
  claim result == parts_extend(before, after, stamp)
  claim if extends(before, after, stamp) { result }

  ids = Set.of(before.map(it => it.project_id) + after.map(it => it.project_id))
  prove every id: Text? {
    ids.has(id) or part_extends(part(before, id), part(after, id), stamp)
  } by {
    prove ids.has(id) or extends_after(0, part(before, id), part(after, id), stamp)
  }

  for id in ids {
    if not is_part_extended(part(before, id), part(after, id), stamp) { return false }
  }

  true
}

fn is_part_extended(before: [Event], after: [Event], stamp: Stamp) -> Bool {
  claim result == part_extends(before, after, stamp)

  for dropped in 0..before.size + 1 {
    if extends_after(dropped, before, after, stamp) { return true }
  }

  false
}

fn extends_after(dropped: Int, before: [Event], after: [Event], stamp: Stamp) -> Bool {
  require 0 <= dropped <= before.size

  kept = before.size - dropped
  (dropped == 0 or after.size >= steps_kept)
    and kept <= after.size
    and after[..kept] == before[dropped..]
    and after[kept..].all(it => it.stamp == stamp)
}

// Whether the history gained one step for each thing that happened, and no others, and kept its
// order.
pub fn records_the_change(before: Sheet, after: Sheet) -> Bool {
  steps = steps_between(before, after)
  dropped = steps.count(((id, _)) => part(before.events, id).size >= steps_kept)
  kept = before.events.size - dropped
  after.events.size == kept + steps.size
    and is_subsequence(after.events[..kept], before.events)
    and steps.all(step => after.events[kept..].any(it => (it.project_id, it.step) == step))
}

fn is_subsequence(kept: [Event], events: [Event]) -> Bool {
  var found = 0
  for event in events {
    if found < kept.size and kept[found] == event { found += 1 }
  }

  found == kept.size
}

fn steps_between(before: Sheet, after: Sheet) -> List<(Text?, Step)> {
  var steps = List<(Text?, Step)>()
  for project_id in Set.of(before.reviews.keys() + after.reviews.keys()) {
    if not after.reviews.has(project_id) {
      steps.push((project_id, :withdrawn))
      continue
    }

    if after.review(project_id) == before.review(project_id) { continue }
    step: Step = match after.review(project_id) {
      :draft => :edited
      :submitted => :submitted
      :approved(charge) => :approved(charge)
      :raised(_) => :raised(after.charge(project_id))
      :returned(reason) => :returned(reason)
    }

    steps.push((project_id, step))
  }

  if threshold_step(before, after) is some(step) { steps.push((none, step)) }
  if after.is_closed and not before.is_closed { steps.push((none, :closed)) }
  steps
}

// If a week with hours has a new threshold, the latest step for the whole week has to say so.
pub fn records_threshold(before: Sheet, after: Sheet, stamp: Stamp) -> Bool {
  step = threshold_step(before, after) else return true
  part(after.events, none).last() == Event { stamp, project_id: none, step }
}

fn threshold_step(before: Sheet, after: Sheet) -> Step? {
  if after.threshold == before.threshold { return none }
  if before.entries.is_empty() or after.entries.is_empty() { return none }
  :threshold_changed(Recount {
    old_threshold: before.threshold,
    new_threshold: after.threshold,
    old_overtime: max(0, before.entries.sum(it => it.minutes) - before.threshold),
    new_overtime: max(0, after.entries.sum(it => it.minutes) - after.threshold),
  })
}

pub proof fn extends_itself(events: [Event], stamp: Stamp) {
  claim extends(events, events, stamp)

  history_order.keeps_its_own(events, stamp)
  prove every id: Text? { part_extends(part(events, id), part(events, id), stamp) } by {
    prove extends_after(0, part(events, id), part(events, id), stamp)
  }
}

// Whether `after` has this one event more, at its end, and only its own project has made room.
pub spec fn adds(before: [Event], after: [Event], event: Event) -> Bool {
  history_order.appends(before, after, event) and every id: Text? {
    steps = before.filter(it => it.project_id == id)
    after.filter(it => it.project_id == id)
      == if id == event.project_id {
        steps[if steps.size >= steps_kept { 1 } else { 0 }..] + [event]
      } else {
        steps
      }
  }
}

// Taking out a project's oldest step leaves every other project's as they were.
pub proof fn makes_room(events: [Event], oldest: Int, event: Event) {
  require 0 <= oldest < events.size and events[oldest].project_id == event.project_id
  require every it in events[..oldest] { it.project_id != event.project_id }
  require part(events, event.project_id).size >= steps_kept
  claim adds(events, events[..oldest] + events[oldest + 1..] + [event], event)

  spec earlier = events[..oldest]
  spec later = events[oldest + 1..]
  prove identical(events, earlier + [events[oldest]] + later)
  filter_none(earlier, it => it.project_id == event.project_id)
  prove every id: Text? {
    events.filter(it => it.project_id == id)
      == earlier.filter(it => it.project_id == id)
        + [events[oldest]].filter(it => it.project_id == id)
        + later.filter(it => it.project_id == id)
  } by {
    filter_join(earlier + [events[oldest]], later, it => it.project_id == id)
    filter_join(earlier, [events[oldest]], it => it.project_id == id)
  }
}

// Adding a step keeps `extends` true.
pub proof fn one_more_step(first: [Event], second: [Event], third: [Event], event: Event) {
  require extends(first, second, event.stamp) and adds(second, third, event)
  claim extends(first, third, event.stamp)

  history_order.keeps_after_step(first, second, third, event)
  prove every id: Text? { part_extends(part(first, id), part(third, id), event.stamp) } by {
    if id == event.project_id {
      one_more_in_part(part(first, id), part(second, id), part(third, id), event.stamp)
    }
  }
}

proof fn one_more_in_part(first: [Event], second: [Event], third: [Event], stamp: Stamp) {
  require part_extends(first, second, stamp)
  require third.size > 0 and third[third.size - 1].stamp == stamp
  require third[..third.size - 1] == second[if second.size >= steps_kept { 1 } else { 0 }..]
  claim part_extends(first, third, stamp)

  prove every dropped in 0..=first.size {
    if extends_after(dropped, first, second, stamp) { part_extends(first, third, stamp) }
  } by {
    spec next = if second.size >= steps_kept { min(dropped + 1, first.size) } else { dropped }
    prove extends_after(next, first, third, stamp)
  }
}
