// A project's hours over several weeks, for its lead and for payroll.
import fields
import time { Date }
import server/backend { Now, User }
import ./access { SliceId }
import ./account
import ./calendar
import ./firm
import ./projects { ProjectLabel }
import ./review { Review }
import ./state { State }

const weeks_shown = 12

pub data SliceRow {
  id: SliceId,
  engineer: Text,
  regular: Int,
  charge: Int,
  review: Review,
  is_closed: Bool,
}

pub SliceRow is fields.Fields

// `weeks` has the oldest first, and `rows` the newest.
pub data Report {
  project: ProjectLabel,
  lead: Text,
  weeks: List<Date>,
  is_latest: Bool,
  rows: List<SliceRow>,
}

// The last week is that of `until`, or else this one.
export query report(user: User, db: State, now: Now, project_id: Text, until: Date?) -> Report {
  today = firm.today(db, now)
  last = calendar.week_of(until else today)
  weeks = List.filled_by(weeks_shown, i => calendar.days_after(last, (i + 1 - weeks_shown) * 7))
  ids = access.slices_between(db, user, project_id, weeks[0], last)
  Report {
    project: projects.label_of(db, project_id),
    lead: account.name_of(db, access.project(db, project_id).lead_id),
    weeks,
    is_latest: not calendar.is_over(last, today),
    rows: ids
      .map(id => row_for(db, user, id))
      .sorted_by(row => (-row.id.week.day_number(), row.engineer[..])),
  }
}

fn row_for(db: State, user: User, id: SliceId) -> SliceRow {
  slice = access.slice(db, user, id)
  SliceRow {
    id,
    engineer: account.name_of(db, id.engineer_id),
    regular: slice.regular(),
    charge: slice.charge(),
    review: slice.review,
    is_closed: slice.is_closed,
  }
}
