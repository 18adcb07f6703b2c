// Everyone's weeks, which payroll chases and closes.
import calls { Seen }
import fields
import time { Date }
import unicode
import server/backend { Now, Staff, Tx }
import ./access
import ./account
import ./amendment_closing { OpenAmendment }
import ./calendar
import ./firm
import ./history { Stamp }
import ./history_rules
import ./ids { SheetId }
import ./overtime
import ./pay_adjustments { AdjustmentTotals }
import ./sheet { Sheet }
import ./state { SheetKey, State }
import ./timesheet { Status, Timesheet }

// What payroll saw of a week when they chose to close it.
pub data Pay { week: Date, engineer_id: Text, regular: Int, overtime: Int }
pub Pay is fields.Fields

pub data PayRow { pay: Pay, engineer: Text, status: Status, waiting_on: Text, may_close: Bool }
pub PayRow is fields.Fields

// `overdue` has the other weeks that are over and still have a timesheet to close.
pub data PayWeek {
  week: Date,
  is_over: Bool,
  rows: List<PayRow>,
  overdue: List<Date>,
  open_amendments: Int,
  adjustments: AdjustmentTotals,
}

fn Pay.new(id: SheetId, saved: Sheet) -> Pay {
  claim result.overtime == overtime.excess(saved.entries, saved.threshold)
  claim result.regular + result.overtime == saved.entries.sum(it => it.minutes)

  counted = saved.counted()
  Pay {
    week: id.week,
    engineer_id: id.engineer_id,
    regular: counted.sum(it => it.regular),
    overtime: counted.sum(it => it.overtime),
  }
}

// With no date, it shows last week.
export query overview(staff: Staff, db: State, now: Now, date: Date?) -> PayWeek {
  today = firm.today(db, now)
  week = calendar.week_of(date else calendar.days_after(today, -7))
  rows = db.sheets.all().under(week).keys().map(key => row_for(db, staff, SheetId(key), today))
  open_weeks = Set.of(db.sheets.all_by(it => it.open).keys().map(((monday, _)) => monday))
  PayWeek {
    week,
    is_over: calendar.is_over(week, today),
    rows: rows.filter(row => row.status != :blank).sorted_by(row => unicode.lower(row.engineer)),
    overdue: open_weeks.keys().filter(it => it != week and calendar.is_over(it, today)).sorted(),
    open_amendments: db.amendments.all_by(it => it.open).count(),
    adjustments: pay_adjustments.totals(db, staff, week),
  }
}

fn row_for(db: State, staff: Staff, id: SheetId, today: Date) -> PayRow {
  saved = access.any_sheet(db, staff, id)
  (engineer, status) = (account.name_of(db, id.engineer_id), timesheet.status_of(saved))
  PayRow {
    pay: Pay(id, saved),
    engineer,
    status,
    waiting_on: timesheet.waiting_on(db, id.engineer_id, saved),
    may_close: status is :approved and calendar.is_over(id.week, today),
  }
}

// `row` is for the week itself, and `open_amendment` is there if `sheet` is that.
pub data OneWeek { row: PayRow, sheet: Timesheet, open_amendment: OpenAmendment? }

// With no version, it shows the week itself.
export query one(
  staff: Staff,
  db: State,
  now: Now,
  week: Date,
  engineer_id: Text,
  version: Int = 0,
) -> OneWeek {
  (id, today) = (SheetId { week, engineer_id }, firm.today(db, now))
  versions = access.any_versions(db, staff, id)
  sheet = Timesheet(db, id, versions, version, today)
  OneWeek {
    row: row_for(db, staff, id, today),
    sheet,
    open_amendment: if versions[version].is_open_amendment() {
      OpenAmendment(db, staff, id.version(version))
    } else {
      none
    },
  }
}

// Closes all of these weeks, or else none of them.
export mutation close(staff: Staff, edit db: State, edit tx: Tx, seen: Seen<List<Pay>>) {
  chosen = seen.value.map(pay => SheetId { week: pay.week, engineer_id: pay.engineer_id })
  seen.check_unchanged(chosen.map(id => Pay(id, access.any_sheet(db, staff, id))))
  today = firm.today(db, tx.now)
  stamp = Stamp { user_id: tx.user_id, at: tx.now }
  for id in chosen {
    invariant every at: SheetKey {
      (was, current) = ((old db).sheet_at(at), db.sheet_at(at))
      identical(db.sheets.row(at), (old db).sheets.row(at))
        or (calendar.is_over(SheetId(at).week, today)
          and not was.is_closed
          and was.is_fully_approved()
          and identical(current, Sheet { ..was, is_closed: true, events: current.events })
          and history_rules.extends(was.events, current.events, stamp))
    }

    if not calendar.is_over(id.week, today) {
      fail calls.invalid("A week can't be closed until it's over.")
    }

    var saved = access.any_sheet(db, staff, id)
    saved.close(stamp)
    db.put_sheet(id.key(), saved)
  }
}
