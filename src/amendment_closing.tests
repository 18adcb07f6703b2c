// Payroll's list of open amendments, and closing one.
import calls { Seen }
import server/scenarios { TestClient }
import ./approvals
import ./main { play }
import ./my_week
import ./office {
  Office, approve_all, closing, closing_amendment, discarding, last_week, race, set_zone,
  start_amendment, submit_shift, submit_week, waiting_for, week_of,
}
import ./payroll
import ./shift { on_date, shift_on }

with scenarios

const unready =
  "An amendment can't be closed until it's submitted and all of its hours are approved."

fn listed(officer: TestClient) -> List<Text> {
  officer.send(Server.amendment_closing.list()).map(it => {
    "{it.pay.week}|{it.engineer}|{it.waiting_on}|{it.regular}|{it.overtime}"
  })
}

test "an amendment waits on its engineer and then its lead, and only payroll closes it" {
  play(() => {
    office = Office.with_week_closed()
    Office { ann, lena, pat, .. } = office
    totals = pat.send(Server.payroll.overview(last_week))
    start_amendment(ann)
    expect listed(pat) == ["2027-02-22|Ann|Ann|0|0"]
    expect pat.send(closing_amendment(pat)) fails e
      and e.message.starts_with("That amendment changes nothing.")
    office.add_call_out()
    expect listed(pat) == ["2027-02-22|Ann|Ann|0|120"]
    expect pat.send(closing_amendment(pat)) fails e and e.message == unready
    submit_week(ann)
    expect listed(pat) == ["2027-02-22|Ann|Lena|0|120"]
    expect pat.send(closing_amendment(pat)) fails e and e.message == unready
    approve_all(lena)
    for other in [ann, lena] {
      expect other.send(closing_amendment(pat)) fails e and e.kind is :forbidden
    }

    pat.send(closing_amendment(pat))
    expect listed(pat).is_empty() and week_of(ann).closed_amendments == 1
    expect pat.send(Server.payroll.overview(last_week)) == totals
  })
}

test "the list has the oldest week first, whoever's it is and whenever it was started" {
  play(() => {
    Office { ann, lena, theo, pat, bridge, .. } = Office.with_amendment_started()
    for (engineer, date) in [(theo, "2027-02-15"), (ann, "2027-02-08")] {
      submit_shift(engineer, shift_on(date, "09:00-10:00", bridge))
      approve_all(lena)
      pat.send(closing(pat, on_date(date)))
      start_amendment(engineer, on_date(date))
    }

    expect listed(pat)
      == ["2027-02-08|Ann|Ann|0|0", "2027-02-15|Theo|Theo|0|0", "2027-02-22|Ann|Ann|0|0"]
  })
}

test "a closed amendment refuses every change, and the next begins from it" {
  play(() => {
    office = Office.with_amendment_started()
    Office { ann, lena, bridge, .. } = office
    office.correct_monday("08:00-15:00")
    office.see_amendment_through()
    closed = week_of(ann)
    slice = lena.send(Server.approvals.one(office.slice_on(bridge)))
    why = "Payroll has closed that week, so it can't be changed."
    expect office.correct_monday("08:00-16:00") fails e and e.message == why
    expect lena.send(Server.approvals.send_back(Seen.of(slice.submission), "Late.")) fails e
      and e.message == why
    expect ann.send(discarding(ann)) fails e
      and e.message.ends_with("a closed one can't be discarded.")
    expect week_of(ann) == closed

    start_amendment(ann)
    expect week_of(ann).entries == closed.entries and week_of(ann).slices == closed.slices
    ann.send(discarding(ann))
    expect week_of(ann) == closed
  })
}

test "a screen that's out of date can't close other figures, even with the same totals" {
  play(() => {
    office = Office.with_amendment_started()
    Office { ann, lena, pat, .. } = office
    office.add_call_out()
    submit_week(ann)
    approve_all(lena)
    (stale, shown) = (closing_amendment(pat), "2027-02-22|Ann||0|120")
    expect listed(pat) == [shown]
    office.move_tunnel_to(office.bridge)
    submit_week(ann)
    approve_all(lena)
    expect listed(pat) == [shown]
    expect pat.send(stale) fails e and e.code == "changed_elsewhere"
    ann.send(discarding(ann))
    expect pat.send(stale) fails e and e.message == "That amendment has been discarded."
  })
}

test "payroll approves a lead's amendment to their own project's hours" {
  play(() => {
    Office { lena, pat, bridge, .. } = Office()
    for times in ["09:00-10:00", "11:00-12:00"] {
      if week_of(lena).status is :closed { start_amendment(lena) }
      submit_shift(lena, shift_on("2027-02-22", times, bridge))
      expect waiting_for(lena).is_empty() and waiting_for(pat).size == 1
      approve_all(pat)
      pat.send(if week_of(lena).amendment is none { closing(pat) } else { closing_amendment(pat) })
    }

    expect week_of(lena).closed_amendments == 1
  })
}

test "an amendment closes even if a new zone has made its week the current one again" {
  play(() => {
    office = Office.with_amendment_started()
    set_zone(office.pat, "Pacific/Honolulu")
    expect not office.pat.send(Server.payroll.overview(last_week)).is_over
    office.add_call_out()
    office.see_amendment_through()
  })
}

test "of a closing and a late entry or a discard that are sent at once, just one is saved" {
  play(() => {
    office = Office.with_amendment_started()
    Office { ann, lena, pat, bridge, .. } = office
    office.add_call_out()
    submit_week(ann)
    approve_all(lena)
    simulate(only: [], () => {
      late =
        each(Server.my_week.add(shift_on("2027-02-27", "09:00-10:00", bridge)), discarding(ann))
      expect race((ann, late), (pat, closing_amendment(pat))) == 1
      after = week_of(ann)
      expect (after.version, after.status, after.entries.size) is (1, :closed, 7)
        | (1, :draft, 8)
        | (0, :closed, 6)
    })
  })
}
