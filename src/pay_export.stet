// The spreadsheets that payroll pays from.
import csv
import error
import time { Date }
import server/backend { Staff }
import server/http { Request }
import server/sheets
import server/verbs { Verbs }
import ./access
import ./account
import ./calendar
import ./ids { SheetId }
import ./pay_adjustments
import ./projects { ProjectLabel }
import ./state { database, State }
import ./timesheet

type Export = timesheets | adjustments

// A row of either file says whose week and which project it's for, and ends with some numbers.
data Row { sheet: SheetId, project: ProjectLabel, numbers: List<Int> }

fn Export.number_columns(self) -> List<Text> {
  match self {
    :timesheets => ["Regular minutes", "Overtime minutes"]
    :adjustments => ["Amendment", "Regular minutes", "Overtime minutes"]
  }
}

pub fn add_routes(edit router: backend.Router) {
  router.read("GET /exports/:date", (staff: Staff, request: Request, date: Date) => {
    download(:timesheets, staff, request, date)
  })

  router.read("GET /exports/:date/adjustments", (staff: Staff, request: Request, date: Date) => {
    download(:adjustments, staff, request, date)
  })
}

fn download(kind: Export, staff: Staff, request: Request, date: Date) -> http.Response {
  week = calendar.week_of(date) catch _ { fail error.not_found() }

  // Two people may share a name, but not an address.
  emails = Map.of(database.members().list().items, member => (member.id, member.name))
  database.read(request, db => {
    rows = match kind {
      :timesheets => closed_slices(db, staff, week)
      :adjustments => adjustments(db, staff, week)
    } catch _ {
      panic("its timesheets and their projects exist")
    }

    sheets.download("{kind.name}-{week}.csv", written(db, emails, kind, rows))
  })
}

// Only closed timesheets are listed, so no figure in an export can change later.
fn closed_slices(db: State, staff: Staff, week: Date) -> List<Row> {
  db.sheets.all().under(week).keys().flat_map(key => {
    sheet = SheetId(key)
    saved = access.any_sheet(db, staff, sheet)
    if not saved.is_closed { return [] }
    timesheet.slice_totals(db, sheet.engineer_id, saved)
      .map(it => Row { sheet, project: it.project, numbers: [it.regular, it.charge] })
  })
}

fn adjustments(db: State, staff: Staff, week: Date) -> List<Row> {
  pay_adjustments.rows(db, staff, week).map(it => Row {
    sheet: it.amendment.sheet,
    project: it.paid.project,
    numbers: [it.amendment.number, it.paid.regular, it.paid.overtime],
  })
}

fn written(db: State, emails: Map<Text, Text>, kind: Export, rows: [Row]) -> csv.Writer {
  var output = csv.Writer.for_people(',', [:general, :words, :words, :words, :words])
  first_columns: List<Text> = ["Week", "Engineer", "Email", "Code", "Project"]
  output.write_row(first_columns + kind.number_columns())
  for row in rows {
    SheetId { week, engineer_id } = row.sheet
    email = emails.get(engineer_id) else panic("an account that has been used is never removed")
    first_cells: List<Text> = [
      "{week}",
      account.name_of(db, engineer_id),
      email,
      row.project.code,
      row.project.name,
    ]
    output.write_row(first_cells + row.numbers.map(number => "{number}"))
  }

  output
}
