// What's paid on top of a week's own timesheets, for the amendments that were closed during it. The
// export lists these rows and payroll's screen adds them up, so that the two can't disagree.
import time { Date }
import server/backend { Staff }
import ./access
import ./ids { VersionId }
import ./state { State }
import ./timesheet { ShownAdjustment }

// What one closed amendment pays on one project, which is a row of the export.
pub data PaidAdjustment { amendment: VersionId, paid: ShownAdjustment }

// They're in the order of closing, whichever weeks they amend, and then by code.
pub fn rows(db: State, staff: Staff, week: Date) -> List<PaidAdjustment> {
  closed = db.amendments.all_with_key(it => it.filed, week).keys().map(key => {
    amendment = VersionId(key)
    saved = access.any_version(db, staff, amendment)
    filing = saved.amendment?.filing else panic("that's how it was found")
    own = timesheet.adjustments_by_code(db, saved).map(paid => PaidAdjustment { amendment, paid })
    (filing.position, own)
  })

  closed.sorted_by(it => it.0).flat_map(it => it.1)
}

pub data AdjustmentTotals { row_count: Int, regular: Int, overtime: Int }

pub fn totals(db: State, staff: Staff, week: Date) -> AdjustmentTotals {
  listed = rows(db, staff, week)
  AdjustmentTotals {
    row_count: listed.size,
    regular: listed.sum(it => it.paid.regular),
    overtime: listed.sum(it => it.paid.overtime),
  }
}
