// Everyone's weeks, which payroll closes.
import calls { Seen }
import fields
import time { Date }
import unicode
import server/backend { Now, Staff, Tx }
import ./access
import ./account
import ./calendar
import ./firm
import ./history { Stamp }
import ./history_rules
import ./overtime
import ./sheet { Sheet }
import ./state { SheetKey, State }
import ./timesheet { SliceTotal, Status, Timesheet }

// What payroll saw of a week when they chose to close it.
pub data Pay { week: Date, engineer_id: Text, regular: Int, overtime: Int }
pub Pay is fields.Fields

pub data PayRow { pay: Pay, engineer: Text, status: Status, waiting_on: Text, may_close: Bool }
pub PayRow is fields.Fields

// `overdue` has the other weeks that are over and still have a timesheet to close.
pub data PayWeek { week: Date, is_over: Bool, rows: List<PayRow>, overdue: List<Date> }

fn Pay.new(key: SheetKey, saved: Sheet) -> Pay {
  claim result.overtime == overtime.excess(saved.entries, saved.threshold)
  claim result.regular + result.overtime == saved.entries.sum(it => it.minutes)

  counted = saved.counted()
  Pay {
    week: key.0,
    engineer_id: key.1,
    regular: counted.sum(it => it.regular),
    overtime: counted.sum(it => it.overtime),
  }
}

// With no date, it shows last week.
export query overview(staff: Staff, db: State, now: Now, date: Date?) -> PayWeek {
  today = firm.today(db, now)
  week = calendar.week_of(date else calendar.days_after(today, -7))
  rows = db.sheets.all().under(week).keys().map(key => row_for(db, staff, key, today))
  open_weeks = Set.of(db.sheets.all_by(it => it.open).keys().map(key => key.0))
  PayWeek {
    week,
    is_over: calendar.is_over(week, today),
    rows: rows.filter(row => row.status != :blank).sorted_by(row => unicode.lower(row.engineer)),
    overdue: open_weeks.keys().filter(it => it != week and calendar.is_over(it, today)).sorted(),
  }
}

fn row_for(db: State, staff: Staff, key: SheetKey, today: Date) -> PayRow {
  saved = access.any_sheet(db, staff, key)
  (engineer, status) = (account.name_of(db, key.1), timesheet.status_of(saved))
  var holdups = timesheet.slice_totals(db, key.1, saved).filter_map(it => held_up_by(it, engineer))
  if not saved.emptied_ids().is_empty() { holdups.push(engineer) }
  PayRow {
    pay: Pay(key, saved),
    engineer,
    status,
    waiting_on: Set.of(holdups).keys().join(", "),
    may_close: status is :approved and calendar.is_over(key.0, today),
  }
}

fn held_up_by(slice: SliceTotal, engineer: Str) -> Text? {
  if slice.review.waits_for_engineer() { return engineer }
  if not slice.review.waits_for_lead() { return none }
  if slice.approver is :person(name) { name } else { "Payroll" }
}

pub data OneWeek { row: PayRow, sheet: Timesheet }

// `row` is always for the week itself, whichever version `sheet` is.
export query one(
  staff: Staff,
  db: State,
  now: Now,
  week: Date,
  engineer_id: Text,
  version: Int = 0,
) -> OneWeek {
  key = (week, engineer_id)
  today = firm.today(db, now)
  OneWeek {
    row: row_for(db, staff, key, today),
    sheet: Timesheet(db, key, access.any_versions(db, staff, key), version, today),
  }
}

// Closes all of these weeks, or else none of them.
export mutation close(staff: Staff, edit db: State, edit tx: Tx, seen: Seen<List<Pay>>) {
  keys = seen.value.map(pay => (pay.week, pay.engineer_id))
  seen.check_unchanged(keys.map(key => Pay(key, access.any_sheet(db, staff, key))))
  today = firm.today(db, tx.now)
  stamp = Stamp { user_id: tx.user_id, at: tx.now }
  for key in keys {
    invariant every at: SheetKey {
      (was, current) = ((old db).sheet_at(at), db.sheet_at(at))
      identical(db.sheets.row(at), (old db).sheets.row(at))
        or (calendar.is_over(at.0, today)
          and not was.is_closed
          and was.is_fully_approved()
          and identical(current, Sheet { ..was, is_closed: true, events: current.events })
          and history_rules.extends(was.events, current.events, stamp))
    }

    if not calendar.is_over(key.0, today) {
      fail calls.invalid("A week can't be closed until it's over.")
    }

    var saved = access.any_sheet(db, staff, key)
    saved.close(stamp)
    db.put_sheet(key, saved)
  }
}
