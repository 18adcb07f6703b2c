import server/scenarios { Reply, TestClient, anonymous }
import ./main { play }
import ./my_week
import ./office {
  Office, approve_all, change_entry, closing, last_week, start_amendment, submit_shift, this_week,
}
import ./projects
import ./shift { shift_on }

// An export's lines, without their quotes. The last test here checks how a file is really written.
pub data ExportFile { header: Text, rows: List<Text> }

pub fn timesheets_file(officer: TestClient) -> ExportFile {
  ExportFile(officer.get("/exports/{last_week}"))
}

pub fn adjustments_file(officer: TestClient, week: Date = this_week) -> ExportFile {
  ExportFile(officer.get("/exports/{week}/adjustments"))
}

fn ExportFile.new(reply: Reply) -> ExportFile {
  lines = reply.body.replace("\"", "").replace("\u{feff}", "").lines().map(line => Text(line))
  ExportFile { header: lines[0], rows: lines[1..] }
}

// Each row from its project's name on, as in "Bridge 2400 0".
pub fn ExportFile.figures(self) -> List<Text> {
  @rows.map(row => row.split(',').list()[4..].join(" "))
}

// The regular minutes and the overtime minutes in all of its rows, or in one project's.
pub fn ExportFile.totals(self, code: Str? = none) -> (Int, Int) {
  counted =
    @rows.map(row => row.split(',').list()).filter(cells => code is none or cells[3] == code)
  minutes = counted.map(cells => {
    cells[cells.size - 2..].map(it => it.to_int() else panic("it's a number"))
  })

  (minutes.sum(it => it[0]), minutes.sum(it => it[1]))
}

test "the export has each slice of the closed weeks, and only payroll gets it" with scenarios {
  play(() => {
    Office { ann, lena, pat, .. } = Office.with_week_approved()
    expect timesheets_file(pat).rows.is_empty()
    pat.send(closing(pat))
    expect timesheets_file(pat).rows == [
      "2027-02-22,Ann,Ann@example.com,BR-1,Bridge,1080,90",
      "2027-02-22,Ann,Ann@example.com,TU-1,Tunnel,1320,120",
    ]
    address = "/exports/2027-02-22"
    expect [ann, lena, anonymous()].map(other => other.get(address).status()) == [403, 403, 401]
  })
}

test "any date in a week gets that week's export" with scenarios {
  play(() => {
    pat = Office.with_week_approved().pat
    pat.send(closing(pat))
    expect pat.get("/exports/2027-02-{each(23..=28)}").body == pat.get("/exports/2027-02-22").body
    expect pat.get("/exports/9999-12-31").status() == 404
  })
}

test "both files are named for their week, and are written as a spreadsheet needs" with scenarios {
  play(() => {
    office = Office()
    Office { ann, lena, pat, lena_id, bridge, .. } = office
    dam = pat.send(Server.projects.add("007", "Dam, \"East\"", lena_id))
    for day in 22..=25 {
      ann.send(Server.my_week.add(shift_on("2027-02-{day}", "08:00-18:00", bridge)))
    }

    submit_shift(ann, shift_on("2027-02-26", "08:00-16:00", dam))
    approve_all(lena)
    pat.send(closing(pat))
    start_amendment(ann)
    change_entry(ann, 4, it => it = shift_on("2027-02-26", "08:00-15:00", dam))
    office.see_amendment_through()

    expect_file(pat.get("/exports/2027-02-24"), "timesheets-2027-02-22.csv", [
      "Week,Engineer,Email,Code,Project,Regular minutes,Overtime minutes",
      `"2027-02-22","Ann","Ann@example.com","BR-1","Bridge","2400","0"`,
      `"2027-02-22","Ann","Ann@example.com","'007","Dam, ""East""","0","480"`,
    ])
    expect_file(pat.get("/exports/{this_week}/adjustments"), "adjustments-2027-03-01.csv", [
      "Week,Engineer,Email,Code,Project,Amendment,Regular minutes,Overtime minutes",
      `"2027-02-22","Ann","Ann@example.com","'007","Dam, ""East""","1","0","-60"`,
    ])
  })
}

// A file begins with a byte order mark, and each of its lines ends with CR LF.
fn expect_file(reply: Reply, name: Str, lines: [Str]) {
  expect reply.header("content-disposition")
    == "attachment; filename=\"{name}\"; filename*=UTF-8''{name}"
  expect reply.body == "\u{feff}{lines.join("\r\n")}\r\n"
}
