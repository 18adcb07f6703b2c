// A project's hours over several weeks, for its lead and for payroll.
import fields
import time { Date }
import server/backend { Now, User }
import ./access
import ./account
import ./calendar
import ./firm
import ./ids { SliceId }
import ./projects { ProjectLabel }
import ./review { Review }
import ./sheet { Slice }
import ./state { State }

const weeks_shown = 12

pub data SliceRow {
  id: SliceId,
  engineer: Text,
  regular: Int,
  charge: Int,
  review: Review,
  is_closed: Bool,
  is_amended: Bool,
}

pub SliceRow is fields.Fields

// A slice that an open amendment touches. That doesn't count until it's closed.
pub data BeingAmended { id: SliceId, engineer: Text }

// `weeks` has the oldest first, and `rows` the newest.
pub data Report {
  project: ProjectLabel,
  lead: Text,
  weeks: List<Date>,
  is_latest: Bool,
  rows: List<SliceRow>,
  being_amended: List<BeingAmended>,
}

// The last week is that of `until`, or else this one.
export query report(user: User, db: State, now: Now, project_id: Text, until: Date?) -> Report {
  today = firm.today(db, now)
  last = calendar.week_of(until else today)
  weeks = List.filled_by(weeks_shown, i => calendar.days_after(last, (i + 1 - weeks_shown) * 7))
  var rows = List<SliceRow>(), being_amended = List<BeingAmended>()
  for id in access.slices_between(db, user, project_id, weeks[0], last) {
    (engineer, versions) = (account.name_of(db, id.engineer_id), access.slices(db, user, id))
    counted = versions.filter(it => not it.is_open_amendment())
    if not counted.is_empty() { rows.push(row_for(id, engineer, counted)) }
    if counted.size < versions.size { being_amended.push(BeingAmended { id, engineer }) }
  }

  Report {
    project: projects.label_of(db, project_id),
    lead: account.name_of(db, access.project(db, project_id).lead_id),
    weeks,
    is_latest: not calendar.is_over(last, today),
    rows: rows.sorted_by(row => (-row.id.week.day_number(), row.engineer[..])),
    being_amended: being_amended.sorted_by(it => (-it.id.week.day_number(), it.engineer[..])),
  }
}

// It's amended if its latest figures aren't those that its week first closed with, or if it wasn't
// in that week at all.
fn row_for(id: SliceId, engineer: Str, versions: [Slice]) -> SliceRow {
  (first, latest) = (versions[0], versions[versions.size - 1])
  SliceRow {
    id,
    engineer,
    regular: latest.regular(),
    charge: latest.charge(),
    review: latest.review,
    is_closed: latest.is_closed,
    is_amended: first.last_closed is not none
      or (latest.regular(), latest.charge()) != (first.regular(), first.charge()),
  }
}
