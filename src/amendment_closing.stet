// Everyone's open amendments, which payroll chases and closes.
import calls { Seen }
import fields
import time { Date }
import unicode
import server/backend { Staff, Tx }
import ./access
import ./account
import ./adjustment { Adjustment }
import ./amendment { Amendment, Filing }
import ./firm
import ./history { Stamp }
import ./ids { SheetId, VersionId }
import ./sheet { Sheet }
import ./state { State }
import ./timesheet { Status }

// A version's number that can't be the week itself.
pub type AmendmentNumber = Int where it >= 1

// What payroll saw of an amendment when they chose to close it. It has each project's figures,
// since hours can move between projects and leave the totals as they were.
pub data AmendmentPay {
  week: Date,
  engineer_id: Text,
  version: AmendmentNumber,
  reason: Text,
  adjustments: List<Adjustment>,
}

pub AmendmentPay is fields.Fields

// A row of payroll's list. `regular` and `overtime` are what it would add to the whole week's.
pub data OpenAmendment {
  pay: AmendmentPay,
  engineer: Text,
  status: Status,
  waiting_on: Text,
  regular: Int,
  overtime: Int,
}

pub OpenAmendment is fields.Fields

fn AmendmentPay.new(id: VersionId, saved: Sheet) -> AmendmentPay {
  reason = saved.amendment?.reason else fail calls.not_found("There's no such amendment.")
  SheetId { week, engineer_id } = id.sheet
  adjustments = adjustment.all_in(saved)
  AmendmentPay { week, engineer_id, version: id.number, reason, adjustments }
}

fn AmendmentPay.id(self) -> VersionId {
  SheetId { week: @week, engineer_id: @engineer_id }.version(@version)
}

// The oldest week comes first.
export query list(staff: Staff, db: State) -> List<OpenAmendment> {
  rows =
    db.amendments.all_by(it => it.open).keys().map(key => OpenAmendment(db, staff, VersionId(key)))
  rows.sorted_by(row => (row.pay.week, unicode.lower(row.engineer)))
}

pub fn OpenAmendment.new(db: State, staff: Staff, id: VersionId) -> OpenAmendment {
  saved = access.any_version(db, staff, id)
  pay = AmendmentPay(id, saved)
  OpenAmendment {
    engineer: account.name_of(db, id.sheet.engineer_id),
    status: timesheet.status_of(saved),
    waiting_on: timesheet.waiting_on(db, id.sheet.engineer_id, saved),
    regular: pay.adjustments.sum(it => it.regular),
    overtime: pay.adjustments.sum(it => it.overtime),
    pay,
  }
}

export mutation close(staff: Staff, edit db: State, edit tx: Tx, seen: Seen<AmendmentPay>) {
  // It pays just the figures that payroll were shown.
  claim if succeeds {
    closed = db.amendment_at((seen.value.week, seen.value.engineer_id, seen.value.version))
    closed.is_closed and adjustment.are_for(seen.value.adjustments, closed)
  }

  id = seen.value.id()
  if not db.amendments.has(id.key()) { fail calls.not_found("That amendment has been discarded.") }
  var saved = access.any_version(db, staff, id)
  if saved.is_closed {
    fail calls.invalid("That amendment has already been closed.")
  }

  seen.check_unchanged(AmendmentPay(id, saved))
  saved.close(Stamp { user_id: tx.user_id, at: tx.now })
  week = firm.today(db, tx.now).monday()
  filing = Filing { week, position: db.amendments.count_by(it => it.filed, week) }
  saved.amendment = saved.amendment.map(it => Amendment { ..it, filing })
  db.put_amendment(id.key(), saved)
}
