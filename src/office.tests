// The firm that most scenes share. They begin on Monday 2027-03-01, so last week is over.
import calls { Edit, ExportCall, Seen }
import tasks
import test_tabs { css }
import time { Date }
import server/scenarios { TestClient }
import ./amending { Unwanted }
import ./amendment_closing
import ./approvals { Submission }
import ./firm_settings
import ./ids { SliceId }
import ./my_week
import ./payroll
import ./people { invited }
import ./projects { change_project }
import ./shift { Shift, on_date, shift_on }
import ./timesheet { Timesheet }

pub const last_week: Date = on_date("2027-02-22")
pub const this_week: Date = on_date("2027-03-01")

// The address of last week's screen, for whoever opens it.
pub const own_week = "/?week=2027-02-22"

pub const unapproved = "A week can't be closed until all of its hours are approved."

// Ann is an engineer. Lena leads the bridge, Theo leads the tunnel, and Pat is in payroll.
pub data Office {
  ann: TestClient,
  lena: TestClient,
  theo: TestClient,
  pat: TestClient,
  ann_id: Text,
  lena_id: Text,
  theo_id: Text,
  bridge: Text,
  tunnel: Text,
}

pub fn Office.new() -> Office {
  ((ann, ann_id), (lena, lena_id)) = (invited("Ann"), invited("Lena"))
  ((theo, theo_id), (pat, _)) = (invited("Theo"), invited("Pat", :payroll))
  bridge = pat.send(Server.projects.add("BR-1", "Bridge", lena_id))
  tunnel = pat.send(Server.projects.add("TU-1", "Tunnel", theo_id))
  Office { ann, lena, theo, pat, ann_id, lena_id, theo_id, bridge, tunnel }
}

// Ann works 43h 30m, and enters it out of order. She reaches 40 hours at noon on Friday. So the
// bridge has 18h of regular time and 1h 30m of overtime, and the tunnel has 22h and 2h.
pub fn Office.work_last_week(self) {
  @ann.send(Server.my_week.add(shift_on("2027-02-26", "15:00-16:30", @bridge, "Load test")))
  @ann.send(Server.my_week.add(shift_on("2027-02-26", "08:00-14:00", @tunnel, "Survey")))
  for (date, project) in [
    ("2027-02-25", @tunnel),
    ("2027-02-22", @bridge),
    ("2027-02-24", @tunnel),
    ("2027-02-23", @bridge),
  ] {
    @ann.send(Server.my_week.add(shift_on(date, "08:00-17:00", project)))
  }
}

pub fn Office.with_week_submitted() -> Office {
  office = Office()
  office.work_last_week()
  submit_week(office.ann)
  office
}

pub fn Office.with_week_approved() -> Office {
  office = Office.with_week_submitted()
  for lead in [office.lena, office.theo] { approve_all(lead) }
  office
}

// Ann works 40 hours on the bridge, and then 8 on the tunnel, in two entries on Friday. She submits
// them, and Lena approves the bridge.
pub fn Office.with_friday_on_tunnel() -> Office {
  office = Office()
  for day in 22..=25 {
    office.ann.send(Server.my_week.add(shift_on("2027-02-{day}", "08:00-18:00", office.bridge)))
  }

  for times in ["08:00-12:00", "13:00-17:00"] {
    office.ann.send(Server.my_week.add(shift_on("2027-02-26", times, office.tunnel)))
  }

  submit_week(office.ann)
  approve_all(office.lena)
  office
}

// Theo approves too, and Pat closes it. So the bridge has 2400 and 0, and the tunnel 0 and 480.
pub fn Office.with_week_closed() -> Office {
  office = Office.with_friday_on_tunnel()
  approve_all(office.theo)
  office.pat.send(closing(office.pat))
  office
}

pub fn Office.with_amendment_started() -> Office {
  office = Office.with_week_closed()
  start_amendment(office.ann)
  office
}

// The tunnel was approved with a charge of 8 hours, which fell to 5 in an amendment that's closed.
// Ann has started another.
pub fn Office.with_second_amendment() -> Office {
  office = Office.with_amendment_started()
  office.correct_monday("08:00-15:00")
  office.see_amendment_through()
  start_amendment(office.ann)
  office
}

// Ann adds two hours on the bridge to Monday, which make Thursday's last two overtime.
pub fn Office.add_call_out(self) {
  @ann.send(Server.my_week.add(shift_on("2027-02-22", "18:00-20:00", @bridge)))
}

// Pat invites Dina as an engineer, and makes her the tunnel's deputy. Returns her and her id.
pub fn Office.name_dina(self) -> (TestClient, Text) {
  (dina, dina_id) = invited("Dina")
  change_project(@pat, @tunnel, it => it.deputy_id = dina_id)
  (dina, dina_id)
}

// Her slice of last week on this project.
pub fn Office.slice_on(self, project_id: Str) -> SliceId {
  SliceId { week: last_week, engineer_id: @ann_id, project_id }
}

// Deletes Ann's entries on this project, one at a time.
pub fn Office.delete_all_on(self, project_id: Str) {
  for it in week_of(@ann).entries {
    if it.project.id == project_id { @ann.send(Server.my_week.delete(it.id, Seen.of(it.shift))) }
  }
}

// Changes the times of Ann's first entry, which is on Monday.
pub fn Office.correct_monday(self, times: Str) {
  change_entry(@ann, 0, it => it = shift_on("2027-02-22", times, it.project_id))
}

pub fn week_of(engineer: TestClient, week: Date = last_week) -> Timesheet {
  engineer.send(Server.my_week.show(week))
}

// Corrects the entry at this place in their last week.
pub fn change_entry(engineer: TestClient, place: Int, change: fn(edit Shift)) {
  saved = copy week_of(engineer).entries[place]
  var changed = copy saved.shift
  change(edit changed)
  _ = engineer.send(Server.my_week.update(last_week, saved.id, Edit.of(saved.shift, changed)))
}

pub fn submit_week(engineer: TestClient, week: Date = last_week) {
  shifts = week_of(engineer, week).entries.map(it => it.shift)
  engineer.send(Server.my_week.submit(week, Seen.of(shifts)))
}

// Adds a shift, and submits its week.
pub fn submit_shift(engineer: TestClient, shift: Shift) {
  engineer.send(Server.my_week.add(shift))
  submit_week(engineer, shift.date)
}

pub fn start_amendment(engineer: TestClient, week: Date = last_week) {
  engineer.send(Server.amending.start(week, "Forgot Monday's call-out"))
}

// The call that would discard their amendment, as they see it now.
pub fn discarding(engineer: TestClient, week: Date = last_week) -> ExportCall<()> {
  shown = week_of(engineer, week)
  Server.amending.discard(Seen.of(Unwanted {
    week,
    version: shown.version,
    reason: shown.amendment?.reason else "",
    shifts: shown.entries.map(it => it.shift),
  }))
}

pub fn waiting_for(lead: TestClient) -> List<Submission> {
  lead.send(Server.approvals.waiting()).map(it => it.submission)
}

pub fn approve_all(lead: TestClient) {
  for submission in waiting_for(lead) { lead.send(Server.approvals.approve(Seen.of(submission))) }
}

// Returns the first slice in their list.
pub fn send_back(lead: TestClient, reason: Str) {
  lead.send(Server.approvals.send_back(Seen.of(waiting_for(lead)[0]), reason))
}

// Returns Ann's slice from its own page, where it needn't be waiting.
pub fn Office.send_back_on(self, project_id: Str, lead: TestClient, reason: Str) {
  shown = lead.send(Server.approvals.one(@slice_on(project_id)))
  lead.send(Server.approvals.send_back(Seen.of(shown.submission), reason))
}

pub fn set_zone(officer: TestClient, name: Str) {
  saved = officer.send(Server.firm_settings.show()).time_zone
  _ = officer.send(Server.firm_settings.set_time_zone(Edit<Text?>.of(saved, name)))
}

// The history that a screen shows, with the oldest step first.
pub fn history_at(person: TestClient, address: Str = own_week) -> List<Text> {
  person.open_tab(address).texts(css(".history p")).reversed()
}

// The call that would close everyone's week, as payroll sees it now.
pub fn closing(officer: TestClient, week: Date = last_week) -> ExportCall<()> {
  rows = officer.send(Server.payroll.overview(week)).rows
  Server.payroll.close(Seen.of(rows.map(row => row.pay)))
}

// The call that would close the oldest open amendment, as payroll sees it now.
pub fn closing_amendment(officer: TestClient) -> ExportCall<()> {
  rows = officer.send(Server.amendment_closing.list())
  Server.amendment_closing.close(Seen.of(rows[0].pay))
}

// Ann submits her amendment, each lead who is asked approves, and Pat closes it.
pub fn Office.see_amendment_through(self) {
  submit_week(@ann)
  for lead in [@lena, @theo] { approve_all(lead) }
  @pat.send(closing_amendment(@pat))
}

// Moves Ann's entries from the tunnel to another project.
pub fn Office.move_tunnel_to(self, project_id: Str) {
  for place, entry in week_of(@ann).entries {
    if entry.project.id == @tunnel { change_entry(@ann, place, it => it.project_id = project_id) }
  }
}

// Sends two people's calls at once, and returns how many succeeded. The test is run with each of
// them starting first. Call this inside `simulate`, which tries the ways that they can interleave.
pub fn race(one: (TestClient, ExportCall<()>), other: (TestClient, ExportCall<()>)) -> Int {
  sending = if each(true, false) { [one, other] } else { [other, one] }
  replies = tasks.map(sending, ((person, call)) => person.post_call(call))
  replies.count(reply => reply.status() == 200)
}
