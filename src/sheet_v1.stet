// Timesheets that were saved before a project could be withdrawn.
import server/store
import ./history { Event }
import ./overtime { Threshold }
import ./review { Review }
import ./sheet { Entries, Sheet }

// It has a review for each project that was ever submitted.
pub data SheetV1 {
  threshold: Threshold,
  entries: Entries = [],
  reviews: Map<Text, Review> = Map(),
  is_closed: Bool = false,
  events: List<Event> = [],
}

pub SheetV1 is store.Row

// Forgets the projects that an open week was last submitted without, so that it doesn't wait for
// them. A submission leaves no slice with hours unsent. So if one is unsent now, it had hours then
// just if it has been changed or returned since.
pub fn SheetV1.upgraded(take self) -> Sheet {
  SheetV1 { threshold, entries, reviews, is_closed, events } = take self
  var upgraded = Sheet { threshold, entries, reviews, is_closed, events }
  if is_closed { return upgraded }
  last_submitted = upgraded.events.find_last_where(it => it.step is :submitted) else return upgraded
  changed_since = upgraded.events[last_submitted..].map(it => it.project_id)
  upgraded.reviews.retain((id, review) => not review.waits_for_engineer() or changed_since.has(id))
  upgraded
}
