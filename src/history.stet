// The record of who submitted, approved, returned and closed a timesheet.
import ./history_rules

// Who is making a change, and when.
pub data Stamp { user_id: Text, at: Moment }

pub type Step =
  | submitted
  | edited  // after it had been submitted
  | approved(charge: Int)
  | raised(charge: Int)
  | returned(reason: Text)
  | closed

// `project_id` is none for a step that covers the whole week.
pub data Event { stamp: Stamp, project_id: Text?, step: Step }

// Nobody can fill the server by editing and submitting one week over and over.
const max_events = 500

pub fn record(edit events: List<Event>, stamp: Stamp, project_id: Text?, step: Step) {
  spec event = Event { stamp, project_id, step }
  claim history_rules.adds(old events, events, event)
  claim history_rules.extends(old events, events, stamp)
  claim every first: List<Event> {
    if history_rules.extends(first, old events, stamp) {
      history_rules.extends(first, events, stamp)
    }
  } by {
    history_rules.one_more_step(first, old events, events, event)
  }

  proof history_rules.extends_itself(events, stamp)
  if events.size >= max_events { _ = events.remove(0) }
  events.push(Event { stamp, project_id, step })
  proof history_rules.one_more_step(old events, old events, events, event)
}
