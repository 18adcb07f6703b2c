// What it means for a history's steps to stay in the order that they happened, whichever projects
// they're for. Only proofs use this.
import ./history { Event, Stamp }

// The steps that are kept are in their old order, and the new ones come after them all.
pub spec fn keeps_order(before: [Event], after: [Event], stamp: Stamp) -> Bool {
  opaque

  any kept in 0..=after.size { keeps_first(kept, before, after, stamp) }
}

spec fn keeps_first(kept: Int, before: [Event], after: [Event], stamp: Stamp) -> Bool {
  require 0 <= kept <= after.size

  is_subsequence(after[..kept], before) and every it in after[kept..] { it.stamp == stamp }
}

spec fn is_subsequence(kept: [Event], events: [Event]) -> Bool {
  if kept.size == 0 { return true }
  if events.size == 0 { return false }
  earlier = events[..events.size - 1]
  is_subsequence(kept, earlier)
    or (kept[kept.size - 1] == events[events.size - 1]
      and is_subsequence(kept[..kept.size - 1], earlier))
}

// Whether `after` ends with this event, and has the others as they were, less at most one.
pub spec fn appends(before: [Event], after: [Event], event: Event) -> Bool {
  identical(after, before + [event])
    or any at in 0..before.size { identical(after, before[..at] + before[at + 1..] + [event]) }
}

pub proof fn keeps_its_own(events: [Event], stamp: Stamp) {
  claim keeps_order(events, events, stamp)

  is_own_subsequence(events)
  prove keeps_first(events.size, events, events, stamp)
}

proof fn is_own_subsequence(events: [Event]) {
  claim is_subsequence(events, events)

  if events.size > 0 { is_own_subsequence(events[..events.size - 1]) }
}

pub proof fn keeps_after_step(first: [Event], second: [Event], third: [Event], event: Event) {
  require keeps_order(first, second, event.stamp) and appends(second, third, event)
  claim keeps_order(first, third, event.stamp)

  prove every kept in 0..=second.size {
    if keeps_first(kept, first, second, event.stamp) { keeps_order(first, third, event.stamp) }
  } by {
    prove if identical(third, second + [event]) { keeps_first(kept, first, third, event.stamp) }
    prove every at in 0..second.size {
      if identical(third, second[..at] + second[at + 1..] + [event]) {
        keeps_order(first, third, event.stamp)
      }
    } by {
      if at < kept {
        drops_one(second[..kept], first, at)
        prove identical(third[..kept - 1], second[..kept][..at] + second[..kept][at + 1..])
        prove keeps_first(kept - 1, first, third, event.stamp)
      } else {
        prove identical(third[..kept], second[..kept])
        prove keeps_first(kept, first, third, event.stamp)
      }
    }
  }
}

proof fn drops_one(kept: [Event], events: [Event], at: Int) {
  require is_subsequence(kept, events) and 0 <= at < kept.size
  claim is_subsequence(kept[..at] + kept[at + 1..], events)

  spec earlier = events[..events.size - 1]
  if is_subsequence(kept, earlier) {
    drops_one(kept, earlier, at)
  } else if at < kept.size - 1 {
    drops_one(kept[..kept.size - 1], earlier, at)
  }
}
