// Everyone's weeks and amendments, which payroll closes.
import calls { Seen }
import fields
import time { Date }
import unicode
import server/backend { Now, Staff, Tx }
import ./access
import ./account
import ./adjustment { Adjustment }
import ./amendment { Amendment, Filing }
import ./calendar
import ./firm
import ./history { Stamp }
import ./history_rules
import ./ids { SheetId, VersionId }
import ./overtime
import ./sheet { Sheet }
import ./state { SheetKey, State }
import ./timesheet { ShownAdjustment, SliceTotal, Status, Timesheet }

// What payroll saw of a week when they chose to close it.
pub data Pay { week: Date, engineer_id: Text, regular: Int, overtime: Int }
pub Pay is fields.Fields

pub data PayRow { pay: Pay, engineer: Text, status: Status, waiting_on: Text, may_close: Bool }
pub PayRow is fields.Fields

// What a week's adjustments export adds up to. That's paid on top of the week's own timesheets.
pub data AdjustmentTotals { row_count: Int, regular: Int, overtime: Int }

// `overdue` has the other weeks that are over and still have a timesheet to close.
pub data PayWeek {
  week: Date,
  is_over: Bool,
  rows: List<PayRow>,
  overdue: List<Date>,
  open_amendments: Int,
  adjustments: AdjustmentTotals,
}

fn Pay.new(id: SheetId, saved: Sheet) -> Pay {
  claim result.overtime == overtime.excess(saved.entries, saved.threshold)
  claim result.regular + result.overtime == saved.entries.sum(it => it.minutes)

  counted = saved.counted()
  Pay {
    week: id.week,
    engineer_id: id.engineer_id,
    regular: counted.sum(it => it.regular),
    overtime: counted.sum(it => it.overtime),
  }
}

// With no date, it shows last week.
export query overview(staff: Staff, db: State, now: Now, date: Date?) -> PayWeek {
  today = firm.today(db, now)
  week = calendar.week_of(date else calendar.days_after(today, -7))
  rows = db.sheets.all().under(week).keys().map(key => row_for(db, staff, SheetId(key), today))
  open_weeks = Set.of(db.sheets.all_by(it => it.open).keys().map(((monday, _)) => monday))
  adjustments = adjustment_rows(db, staff, week).map(row => row.paid)
  PayWeek {
    week,
    is_over: calendar.is_over(week, today),
    rows: rows.filter(row => row.status != :blank).sorted_by(row => unicode.lower(row.engineer)),
    overdue: open_weeks.keys().filter(it => it != week and calendar.is_over(it, today)).sorted(),
    open_amendments: db.amendments.all_by(it => it.open).count(),
    adjustments: AdjustmentTotals {
      row_count: adjustments.size,
      regular: adjustments.sum(it => it.regular),
      overtime: adjustments.sum(it => it.overtime),
    },
  }
}

fn row_for(db: State, staff: Staff, id: SheetId, today: Date) -> PayRow {
  saved = access.any_sheet(db, staff, id)
  (engineer, status) = (account.name_of(db, id.engineer_id), timesheet.status_of(saved))
  PayRow {
    pay: Pay(id, saved),
    engineer,
    status,
    waiting_on: waiting_on(db, id.engineer_id, saved),
    may_close: status is :approved and calendar.is_over(id.week, today),
  }
}

fn waiting_on(db: State, engineer_id: Str, saved: Sheet) -> Text {
  engineer = account.name_of(db, engineer_id)
  var holdups =
    timesheet.slice_totals(db, engineer_id, saved).filter_map(it => held_up_by(it, engineer))
  if not saved.emptied_ids().is_empty() or saved.amends_nothing() { holdups.push(engineer) }

  // "Lena, Theo or Dina" would read as any one of the three.
  Set.of(holdups).keys().join(if holdups.any(it => it.contains(" or ")) { "; " } else { ", " })
}

fn held_up_by(slice: SliceTotal, engineer: Str) -> Text? {
  if slice.review.waits_for_engineer() { return engineer }
  if not slice.review.waits_for_lead() { return none }
  match slice.approver {
    :person(name) => name
    :lead_or_deputy(lead, deputy) => "{lead} or {deputy}"
    :deputy_or_payroll(deputy) => "{deputy} or payroll"
    :payroll | :unrecorded => "Payroll"
  }
}

// `row` is for the week itself, and `open_amendment` is there if `sheet` is that.
pub data OneWeek { row: PayRow, sheet: Timesheet, open_amendment: AmendmentRow? }

// With no version, it shows the week itself.
export query one(
  staff: Staff,
  db: State,
  now: Now,
  week: Date,
  engineer_id: Text,
  version: Int = 0,
) -> OneWeek {
  (id, today) = (SheetId { week, engineer_id }, firm.today(db, now))
  versions = access.any_versions(db, staff, id)
  sheet = Timesheet(db, id, versions, version, today)
  OneWeek {
    row: row_for(db, staff, id, today),
    sheet,
    open_amendment: if versions[version].is_open_amendment() {
      amendment_row(db, staff, id.version(version))
    } else {
      none
    },
  }
}

// Closes all of these weeks, or else none of them.
export mutation close(staff: Staff, edit db: State, edit tx: Tx, seen: Seen<List<Pay>>) {
  chosen = seen.value.map(pay => SheetId { week: pay.week, engineer_id: pay.engineer_id })
  seen.check_unchanged(chosen.map(id => Pay(id, access.any_sheet(db, staff, id))))
  today = firm.today(db, tx.now)
  stamp = Stamp { user_id: tx.user_id, at: tx.now }
  for id in chosen {
    invariant every at: SheetKey {
      (was, current) = ((old db).sheet_at(at), db.sheet_at(at))
      identical(db.sheets.row(at), (old db).sheets.row(at))
        or (calendar.is_over(SheetId(at).week, today)
          and not was.is_closed
          and was.is_fully_approved()
          and identical(current, Sheet { ..was, is_closed: true, events: current.events })
          and history_rules.extends(was.events, current.events, stamp))
    }

    if not calendar.is_over(id.week, today) {
      fail calls.invalid("A week can't be closed until it's over.")
    }

    var saved = access.any_sheet(db, staff, id)
    saved.close(stamp)
    db.put_sheet(id.key(), saved)
  }
}

// ## Amendments

pub type Number = Int where it >= 1

// What payroll saw of an amendment when they chose to close it. It has each project's figures,
// since hours can move between projects and leave the totals as they were.
pub data Difference {
  week: Date,
  engineer_id: Text,
  version: Number,
  reason: Text,
  adjustments: List<Adjustment>,
}

pub Difference is fields.Fields

// `regular` and `overtime` are the differences for the whole week.
pub data AmendmentRow {
  difference: Difference,
  engineer: Text,
  status: Status,
  waiting_on: Text,
  regular: Int,
  overtime: Int,
}

pub AmendmentRow is fields.Fields

fn Difference.new(id: VersionId, saved: Sheet) -> Difference {
  reason = saved.amendment?.reason else fail calls.not_found("There's no such amendment.")
  SheetId { week, engineer_id } = id.sheet
  adjustments = adjustment.all_in(saved)
  Difference { week, engineer_id, version: id.number, reason, adjustments }
}

fn Difference.id(self) -> VersionId {
  SheetId { week: @week, engineer_id: @engineer_id }.version(@version)
}

// The oldest week comes first.
export query open_amendments(staff: Staff, db: State) -> List<AmendmentRow> {
  rows =
    db.amendments.all_by(it => it.open).keys().map(key => amendment_row(db, staff, VersionId(key)))
  rows.sorted_by(row => (row.difference.week, unicode.lower(row.engineer)))
}

fn amendment_row(db: State, staff: Staff, id: VersionId) -> AmendmentRow {
  saved = access.any_version(db, staff, id)
  difference = Difference(id, saved)
  AmendmentRow {
    engineer: account.name_of(db, id.sheet.engineer_id),
    status: timesheet.status_of(saved),
    waiting_on: waiting_on(db, id.sheet.engineer_id, saved),
    regular: difference.adjustments.sum(it => it.regular),
    overtime: difference.adjustments.sum(it => it.overtime),
    difference,
  }
}

export mutation close_amendment(staff: Staff, edit db: State, edit tx: Tx, seen: Seen<Difference>) {
  // It pays just the figures that payroll were shown.
  claim if succeeds {
    closed = db.amendment_at((seen.value.week, seen.value.engineer_id, seen.value.version))
    closed.is_closed and adjustment.are_for(seen.value.adjustments, closed)
  }

  id = seen.value.id()
  if not db.amendments.has(id.key()) { fail calls.not_found("That amendment has been discarded.") }
  var saved = access.any_version(db, staff, id)
  if saved.is_closed {
    fail calls.invalid("That amendment has already been closed.")
  }

  seen.check_unchanged(Difference(id, saved))
  saved.close(Stamp { user_id: tx.user_id, at: tx.now })
  week = firm.today(db, tx.now).monday()
  filing = Filing { week, position: db.amendments.count_by(it => it.filed, week) }
  saved.amendment = saved.amendment.map(it => Amendment { ..it, filing })
  db.put_amendment(id.key(), saved)
}

pub data AdjustmentRow { amendment: VersionId, paid: ShownAdjustment }

// What the amendments that were closed during this week pay, whichever weeks they amend. The export
// lists these rows and the screen adds them up, so that the two can't disagree.
pub fn adjustment_rows(db: State, staff: Staff, week: Date) -> List<AdjustmentRow> {
  closed = db.amendments.all_with_key(it => it.filed, week).keys().map(key => {
    id = VersionId(key)
    saved = access.any_version(db, staff, id)
    filing = saved.amendment?.filing else panic("that's how it was found")
    rows =
      timesheet.adjustments_by_code(db, saved).map(paid => AdjustmentRow { amendment: id, paid })
    (filing.position, rows)
  })

  closed.sorted_by(it => it.0).flat_map(it => it.1)
}
