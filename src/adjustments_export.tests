// What's paid for amendments, from the engineer's correction to the rows of the export.
import calls { Seen }
import tasks
import test_tabs { css }
import server/scenarios { TestClient, anonymous, day, kill, move_clock, start }
import ./account { signed_in }
import ./amendment_closing
import ./firm_settings
import ./main { play }
import ./my_week
import ./office {
  Office, approve_all, closing, closing_amendment, discarding, last_week, set_zone, start_amendment,
  submit_shift, submit_week, this_week, waiting_for, week_of,
}
import ./pay_export { ExportFile, adjustments_file, timesheets_file }
import ./people { invited }
import ./projects
import ./shift { on_date, shift_on }
import ./timesheet { Timesheet }

with scenarios

// Plays a scene from Ann's closed week, whose own export has to be the same afterwards.
fn amend(scene: fn(edit Office)) {
  play(() => {
    var office = Office.with_week_closed()
    exported = office.pat.get("/exports/{last_week}").body
    expect timesheets_file(office.pat).rows == [
      "2027-02-22,Ann,Ann@example.com,BR-1,Bridge,2400,0",
      "2027-02-22,Ann,Ann@example.com,TU-1,Tunnel,0,480",
    ]
    scene(edit office)
    expect office.pat.get("/exports/{last_week}").body == exported
  })
}

test "a forgotten call-out is paid once it's closed, and only payroll gets the file" {
  amend(office => {
    Office { ann, lena, pat, .. } = office
    header = "Week,Engineer,Email,Code,Project,Amendment,Regular minutes,Overtime minutes"
    start_amendment(ann)
    office.add_call_out()
    submit_week(ann)
    approve_all(lena)
    expect adjustments_file(pat) == ExportFile { header, rows: [] }
    pat.send(closing_amendment(pat))
    expect adjustments_file(pat, on_date("2027-03-07"))
      == ExportFile { header, rows: ["2027-02-22,Ann,Ann@example.com,BR-1,Bridge,1,0,120"] }
    expect adjustments_file(pat, last_week) == ExportFile { header, rows: [] }
    address = "/exports/{this_week}/adjustments"
    expect [ann, lena, anonymous()].map(other => other.get(address).status()) == [403, 403, 401]
    expect pat.get("/exports/9999-12-31/adjustments").status() == 404
  })
}

test "a fall is a plain number, and a later amendment is paid in its own week" {
  amend(office => {
    start_amendment(office.ann)
    office.correct_monday("08:00-15:00")
    submit_week(office.ann)
    expect waiting_for(office.theo).is_empty()
    approve_all(office.lena)
    office.pat.send(closing_amendment(office.pat))
    expect adjustments_file(office.pat).figures() == ["Bridge 1 -180 0", "Tunnel 1 180 -180"]
    first_file = adjustments_file(office.pat)

    move_clock(day * 7)
    (ann, lena, theo, pat) =
      (signed_in("Ann"), signed_in("Lena"), signed_in("Theo"), signed_in("Pat"))
    office.pat = pat
    start_amendment(ann)
    expect week_of(ann).entries[0].to == 15 * 60
    submit_shift(ann, shift_on("2027-02-23", "18:00-20:00", office.bridge))
    approve_all(lena)
    expect pat.send(closing_amendment(pat)) fails e and e.message.ends_with("are approved.")
    expect waiting_for(theo).map(it => (it.last_closed?.charge, it.charge)) == [(some(300), 420)]
    approve_all(theo)
    pat.send(closing_amendment(pat))
    expect adjustments_file(pat, on_date("2027-03-08")).figures()
      == ["Bridge 2 120 0", "Tunnel 2 -120 120"]
    expect adjustments_file(pat) == first_file
    expect week_of(ann).slices.map(it => (it.regular, it.charge)) == [(2340, 0), (60, 420)]
  })
}

test "an amendment is paid at the threshold that its week closed with" {
  amend(office => {
    Office { ann, pat, tunnel, .. } = office
    pat.send(Server.firm_settings.set_threshold(last_week, 60, 0))
    start_amendment(ann)
    pat.send(Server.firm_settings.set_threshold(last_week, 50, 0))
    ann.send(Server.my_week.add(shift_on("2027-02-27", "09:00-12:00", tunnel)))
    office.see_amendment_through()
    expect adjustments_file(pat).figures() == ["Tunnel 1 0 180"]
  })
}

test "hours that are moved, and then all deleted, are taken back" {
  amend(office => {
    Office { ann, lena, theo, pat, bridge, .. } = office
    start_amendment(ann)
    office.move_tunnel_to(bridge)
    office.see_amendment_through()
    expect adjustments_file(pat).figures() == ["Bridge 1 0 480", "Tunnel 1 0 -480"]

    start_amendment(ann)
    office.delete_all_on(bridge)
    expect pat.send(closing_amendment(pat)) fails e and e.message.contains("until it's submitted")
    submit_week(ann)
    expect waiting_for(lena).is_empty() and waiting_for(theo).is_empty()
    pat.send(closing_amendment(pat))
    expect adjustments_file(pat).figures()[2..] == ["Bridge 2 -2400 -480"]

    // A week with no hours left can be amended again.
    start_amendment(ann)
    office.add_call_out()
    office.see_amendment_through()
    expect adjustments_file(pat).figures()[3..] == ["Bridge 3 120 0"]
  })
}

test "a discarded amendment pays nothing, and takes no number" {
  amend(office => {
    Office { ann, theo, pat, tunnel, .. } = office
    start_amendment(ann)
    submit_shift(ann, shift_on("2027-02-28", "22:00-02:00", tunnel))
    ann.send(discarding(ann))
    expect waiting_for(theo).is_empty() and pat.send(Server.amendment_closing.list()).is_empty()
    expect adjustments_file(pat).figures().is_empty()
    start_amendment(ann)
    office.add_call_out()
    office.see_amendment_through()
    expect adjustments_file(pat).figures() == ["Bridge 1 0 120"]
  })
}

test "rows are in the order of closing and then of codes, even if the clock goes back" {
  amend(office => {
    Office { ann, lena, pat, lena_id, bridge, .. } = office
    (earlier, dam) = (on_date("2027-02-15"), pat.send(Server.projects.add("aa-1", "Dam", lena_id)))
    start_amendment(ann)
    office.move_tunnel_to(dam)
    office.see_amendment_through()

    submit_shift(ann, shift_on("2027-02-15", "09:00-10:00", bridge))
    approve_all(lena)
    pat.send(closing(pat, earlier))
    start_amendment(ann, earlier)
    for (times, project) in [("10:00-11:00", bridge), ("11:00-13:00", dam)] {
      ann.send(Server.my_week.add(shift_on("2027-02-15", times, project)))
    }

    submit_week(ann, earlier)
    approve_all(lena)
    move_clock(-10m)
    pat.send(closing_amendment(pat))
    expect adjustments_file(pat).figures()
      == ["Dam 1 0 480", "Tunnel 1 0 -480", "Dam 1 120 0", "Bridge 1 60 0"]
  })
}

test "an amendment is filed by the firm's zone as it closes, and a new zone doesn't move it" {
  amend(office => {
    // It's still Sunday evening in Honolulu.
    set_zone(office.pat, "Pacific/Honolulu")
    start_amendment(office.ann)
    office.add_call_out()
    office.see_amendment_through()
    set_zone(office.pat, "UTC")
    expect adjustments_file(office.pat, last_week).figures() == ["Bridge 1 0 120"]
      and adjustments_file(office.pat).figures().is_empty()
  })
}

fn restart() {
  kill()
  start([])
}

test "across restarts, two officers who close an amendment at once pay it once" {
  amend(office => {
    Office { ann, lena, pat, .. } = office
    (closed, (quinn, _)) = (week_of(ann), invited("Quinn", :payroll))
    start_amendment(ann)
    restart()
    office.add_call_out()
    restart()
    submit_week(ann)
    restart()
    approve_all(lena)
    restart()
    simulate(only: [], () => {
      call = closing_amendment(pat)
      replies = tasks.map([pat, quinn], officer => officer.post_call(call))
      expect replies.map(reply => reply.status()).sorted() == [200, 400]
    })

    restart()
    expect adjustments_file(pat).figures() == ["Bridge 1 0 120"]
    first = ann.send(Server.my_week.show(last_week, 0))
    expect first == Timesheet { ..closed, closed_amendments: 1 }
  })
}

test "an amendment is paid once, even if the server crashes or its disk fails" {
  set_time_limit(2m)
  amend(office => {
    Office { ann, lena, pat, .. } = office
    start_amendment(ann)
    office.add_call_out()
    submit_week(ann)
    approve_all(lena)
    (same_call, call) = (pat.with_header("idempotency-key", "k1"), closing_amendment(pat))
    _ = simulate(() => same_call.post_call(call))
    same_call.send(call)
    expect adjustments_file(pat).figures() == ["Bridge 1 0 120"]
  })
}

// ## Generated requests, many of which are refused

type Site = bridge | tunnel
type Day = Int where 0 <= it <= 6
type Place = Int where 0 <= it <= 7

type Move =
  | start
  | work(Day, Site)
  | work_overnight(Day, Site)
  | erase(Place)
  | submit
  | approve(Site)
  | send_back(Site)
  | close
  | see_through
  | discard

type Moves = List<Move> where it.size <= 12

// What the week's export and its adjustments add up to, as regular and overtime minutes.
fn paid(officer: TestClient, code: Str) -> (Int, Int) {
  (first, added) = (timesheets_file(officer).totals(code), adjustments_file(officer).totals(code))
  (first.0 + added.0, first.1 + added.1)
}

fn make(office: Office, move: Move) {
  Office { ann, lena, theo, pat, bridge, tunnel, .. } = office
  (ids, leads) = ([bridge, tunnel], [lena, theo])
  match move {
    :start => start_amendment(ann)
    :work(weekday, site) => ann.send(
      Server.my_week.add(shift_on("2027-02-{22 + weekday}", "18:00-21:00", ids[Int(site)]))
    )
    :work_overnight(weekday, site) => ann.send(
      Server.my_week.add(shift_on("2027-02-{22 + weekday}", "22:00-01:00", ids[Int(site)]))
    )
    :erase(place) => if week_of(ann).entries.get(place) is some(it) {
      ann.send(Server.my_week.delete(it.id, Seen.of(it.shift)))
    }
    :submit => submit_week(ann)
    :approve(site) => approve_all(leads[Int(site)])
    :send_back(site) => office.send_back_on(ids[Int(site)], leads[Int(site)], "No.")
    :close => if week_of(ann).has_open_amendment { pat.send(closing_amendment(pat)) }
    :see_through => {
      office.see_amendment_through()
      start_amendment(ann)
    }
    :discard => ann.send(discarding(ann))
  }
}

test "whatever is sent, the exports add up to a fresh count of the latest closed entries" (
  moves: Moves,
) {
  amend(office => {
    start_amendment(office.ann)
    for move in moves {
      make(office, move) catch e { expect e.kind is :invalid | :not_found }
    }

    closed = week_of(office.ann).closed_amendments
    entries = office.ann.send(Server.my_week.show(last_week, closed)).entries
    hours = entries.flat_map(it => List.filled((it.to - it.from) / 60, it.project.code))
    split = min(40, hours.size)
    for code in ["BR-1", "TU-1"] {
      expect paid(office.pat, code)
        == (
          60 * hours[..split].count(it => it == code),
          60 * hours[split..].count(it => it == code),
        )
    }
  })
}

// Honolulu is still in last week, so an amendment that's closed there is paid in that.
data Round { added: (Day, Site)?, erased: Place?, is_in_honolulu: Bool, is_left_open: Bool }
type Rounds = List<Round> where it.size <= 5

// What a payroll screen should say of this export.
fn summary_of(file: ExportFile) -> Text {
  if file.rows.is_empty() { return "This week has no adjustments." }
  (regular, overtime) = file.totals()
  totals = [regular, overtime].map(minutes => "{if minutes > 0 { "+" } else { "" }}{minutes / 60}h")
  count = if file.rows.size == 1 { "1 row" } else { "{file.rows.size} rows" }
  "This week has {count} of adjustments: {totals[0]} regular, {totals[1]} overtime."
}

test "whatever is amended, each week's payroll screen agrees with its adjustments export" (
  rounds: Rounds,
) with test_tabs {
  set_time_limit(2m)
  amend(office => {
    start_amendment(office.ann)
    for round in rounds {
      set_zone(office.pat, if round.is_in_honolulu { "Pacific/Honolulu" } else { "UTC" })
      var moves = List<Move>()
      if round.erased is some(place) { moves.push(:erase(place)) }
      if round.added is some((weekday, site)) { moves.push(:work(weekday, site)) }
      moves.push(if round.is_left_open { :submit } else { :see_through })
      for move in moves {
        make(office, move) catch e { expect e.kind is :invalid }
      }
    }

    for week in [last_week, this_week] {
      expect office.pat.open_tab("/payroll?week={week}").texts(css(".adjustments"))
        == [summary_of(adjustments_file(office.pat, week))]
    }
  })
}
