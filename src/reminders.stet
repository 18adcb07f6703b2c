// What an engineer is told is waiting for them.
import time { Date }
import server/backend { Now, User }
import ./access
import ./calendar
import ./firm
import ./sheet { Sheet }
import ./state { State }
import ./timesheet

pub type Unsent =
  | week                 // It was returned, or it ended before it was submitted.
  | amendment            // It was returned, or hasn't been submitted.
  | unchanged_amendment  // It can't be submitted, but only changed or discarded.

// A week has one at most, since only its newest version can be open.
pub data Reminder { week: Date, unsent: Unsent }

// Weeks come before amendments, and the oldest of each comes first.
export query list(user: User, db: State, now: Now) -> List<Reminder> {
  today = firm.today(db, now)
  weeks = access.own_open_weeks(db, user) + access.own_weeks_being_amended(db, user)
  weeks.filter_map(week => {
    Reminder { week, unsent: try unsent_in(access.own_sheet(db, user, week), week, today) }
  })
}

fn unsent_in(own: Sheet, week: Date, today: Date) -> Unsent? {
  status = timesheet.status_of(own)
  if status is not :draft | :returned { return none }
  if own.amends_nothing() { return :unchanged_amendment }
  if own.is_open_amendment() { return :amendment }
  if status is :returned or calendar.is_over(week, today) { :week } else { none }
}
