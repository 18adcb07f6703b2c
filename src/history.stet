// The record of who submitted, approved, returned and closed a timesheet, or changed its threshold.
import ./history_rules

// Who is making a change, and when.
pub data Stamp { user_id: Text, at: Moment }

// A week's threshold and its overtime, in minutes, before and after the threshold changed.
pub data Recount { old_threshold: Int, new_threshold: Int, old_overtime: Int, new_overtime: Int }

pub type Step =
  | submitted
  | edited  // after it had been submitted
  | approved(charge: Int)
  | raised(charge: Int)
  | returned(reason: Text)
  | withdrawn  // The week was submitted without it.
  | threshold_changed(Recount)
  | closed

// `project_id` is none for a step that covers the whole week.
pub data Event { stamp: Stamp, project_id: Text?, step: Step }

// Nobody can fill the server by editing and submitting one slice over and over.
const max_steps_per_project = 500

pub fn record(edit events: List<Event>, stamp: Stamp, project_id: Text?, step: Step) {
  spec event = Event { stamp, project_id, step }
  claim history_rules.adds(old events, events, event)
  claim if project_id is not none {
    history_rules.part(events, none) == history_rules.part(old events, none)
  }

  claim history_rules.extends(old events, events, stamp)
  claim every first: List<Event> {
    if history_rules.extends(first, old events, stamp) {
      history_rules.extends(first, events, stamp)
    }
  } by {
    history_rules.one_more_step(first, old events, events, event)
  }

  proof history_rules.extends_itself(events, stamp)
  if events.count(it => it.project_id == project_id) >= max_steps_per_project {
    oldest = events.find_where(it => it.project_id == project_id) else panic("it has steps")
    proof history_rules.makes_room(events, oldest, event)
    _ = events.remove(oldest)
  }

  events.push(Event { stamp, project_id, step })
  proof history_rules.one_more_step(old events, old events, events, event)
}
