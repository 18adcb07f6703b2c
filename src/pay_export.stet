// The spreadsheets that payroll pays from.
import csv
import error
import time { Date }
import server/backend { Staff }
import server/http { Request }
import server/sheets
import server/verbs { Verbs }
import ./access
import ./account
import ./calendar
import ./ids { SheetId }
import ./payroll
import ./state { database, State }
import ./timesheet

type Export = timesheets | adjustments

pub fn add_routes(edit router: backend.Router) {
  router.read("GET /exports/:date", (staff: Staff, request: Request, date: Date) => {
    download(:timesheets, staff, request, date)
  })

  router.read("GET /exports/:date/adjustments", (staff: Staff, request: Request, date: Date) => {
    download(:adjustments, staff, request, date)
  })
}

fn download(kind: Export, staff: Staff, request: Request, date: Date) -> http.Response {
  week = calendar.week_of(date) catch _ { fail error.not_found() }

  // Two people may share a name, but not an address.
  emails = Map.of(database.members().list().items, member => (member.id, member.name))
  database.read(request, db => {
    output = match kind {
      :timesheets => closed_slices(db, staff, week, emails)
      :adjustments => adjustments(db, staff, week, emails)
    } catch _ {
      panic("its timesheets and their projects exist")
    }

    sheets.download("{kind.name}-{week}.csv", output)
  })
}

// Only closed timesheets are listed, so no figure in an export can change later.
fn closed_slices(db: State, staff: Staff, week: Date, emails: Map<Text, Text>) -> csv.Writer {
  var output = csv.Writer.for_people(',', [:general, :words, :words, :words, :words])
  output.write_row([
    "Week", "Engineer", "Email", "Code", "Project", "Regular minutes", "Overtime minutes",
  ])
  for key in db.sheets.all().under(week).keys() {
    id = SheetId(key)
    saved = access.any_sheet(db, staff, id)
    if not saved.is_closed { continue }
    name = account.name_of(db, id.engineer_id)
    email = emails.get(id.engineer_id) else panic("an account that has been used is never removed")
    for it in timesheet.slice_totals(db, id.engineer_id, saved) {
      output.write_row([
        "{week}",
        name,
        email,
        it.project.code,
        it.project.name,
        "{it.regular}",
        "{it.charge}",
      ])
    }
  }

  output
}

fn adjustments(db: State, staff: Staff, week: Date, emails: Map<Text, Text>) -> csv.Writer {
  var output = csv.Writer.for_people(',', [:general, :words, :words, :words, :words])
  output.write_row([
    "Week", "Engineer", "Email", "Code", "Project", "Amendment", "Regular minutes",
    "Overtime minutes",
  ])
  for row in payroll.adjustment_rows(db, staff, week) {
    SheetId { week: amended_week, engineer_id } = row.amendment.sheet
    email = emails.get(engineer_id) else panic("an account that has been used is never removed")
    output.write_row([
      "{amended_week}",
      account.name_of(db, engineer_id),
      email,
      row.paid.project.code,
      row.paid.project.name,
      "{row.amendment.number}",
      "{row.paid.regular}",
      "{row.paid.overtime}",
    ])
  }

  output
}
