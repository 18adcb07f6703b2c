import server/scenarios { kill, start, wait }
import ./account { signed_in }
import ./approvals
import ./main { play }
import ./my_week
import ./office {
  Office, approve_all, closing, last_week, race, submit_shift, submit_week, this_week, unapproved,
  week_of,
}
import ./shift { on_date, shift_on }

with scenarios

test "a week is closed only by payroll, and only when every lead has approved" {
  play(() => {
    Office { ann, lena, theo, pat, .. } = Office.with_week_submitted()
    approve_all(lena)
    expect pat.send(closing(pat)) fails e and e.message == unapproved
    approve_all(theo)
    for other in [copy ann, lena] {
      expect other.send(closing(pat)) fails e and e.kind is :forbidden
    }

    pat.send(closing(pat))
    expect week_of(ann).status == :closed
  })
}

test "a charge that has risen holds up the week until it's approved again" {
  play(() => {
    office = Office.with_week_approved()
    stale = closing(office.pat)
    office.correct_monday("08:00-18:00")
    submit_week(office.ann)
    approve_all(office.lena)
    expect office.pat.send(closing(office.pat)) fails e and e.message == unapproved
    approve_all(office.theo)
    expect office.pat.send(stale) fails e and e.code == "changed_elsewhere"
    office.pat.send(closing(office.pat))
  })
}

test "a week can't be closed until Sunday has ended" {
  set_time_limit(2m)
  play(() => {
    Office { ann, lena, bridge, .. } = Office()
    submit_shift(ann, shift_on("2027-03-01", "08:00-09:00", bridge))
    approve_all(lena)
    wait(158h)  // It's just after 23:00 on Sunday.
    pat = signed_in("Pat")
    expect not pat.send(Server.payroll.overview(this_week)).rows[0].may_close
    expect pat.send(closing(pat, this_week)) fails e
      and e.message == "A week can't be closed until it's over."
    wait(1h)
    pat.send(closing(pat, this_week))
  })
}

test "a closed week refuses every change, even after a restart" {
  play(() => {
    office = Office.with_week_approved()
    Office { ann, lena, pat, bridge, .. } = office
    pat.send(closing(pat))
    closed = week_of(ann)
    kill()
    start([])

    why = "Payroll has closed that week, so it can't be changed."
    monday = closed.entries[0]
    slice = lena.send(Server.approvals.one(office.slice_on(bridge)))
    expect office.correct_monday("08:00-18:00") fails e and e.message == why
    expect submit_week(ann) fails e and e.message == why
    for (person, call) in [
      (ann, Server.my_week.add(shift_on("2027-02-27", "09:00-10:00", bridge))),
      (ann, Server.my_week.copy_day(last_week, on_date("2027-02-27"))),
      (ann, Server.my_week.delete(monday.id, Seen.of(monday.shift))),
      (lena, Server.approvals.send_back(Seen.of(slice.submission), "Too late.")),
      (pat, closing(pat)),
    ] {
      expect person.send(call) fails e and e.message == why
    }

    expect ann.send(Server.my_week.add(shift_on("2027-02-21", "22:00-02:00", bridge))) fails e
      and e.message
        == "That shift needs an amendment to the week of Feb 22, 2027, which payroll has closed."
    expect week_of(ann) == closed and not slice.may_return
  })
}

test "of a closing and a late entry that are sent at once, just one is saved" {
  play(() => {
    Office { ann, pat, bridge, .. } = Office.with_week_approved()
    simulate(only: [], () => {
      late = Server.my_week.add(shift_on("2027-02-27", "09:00-10:00", bridge))
      expect race((ann, late), (pat, closing(pat))) == 1
      after = week_of(ann)
      expect (after.status, after.entries.size) is (:closed, 6) | (:draft, 7)
    })
  })
}

test "a week is closed once, even if the server crashes or its disk fails" {
  set_time_limit(2m)
  play(() => {
    Office { ann, pat, .. } = Office.with_week_approved()
    (same_call, call) = (pat.with_header("idempotency-key", "k1"), closing(pat))
    _ = simulate(() => same_call.post_call(call))
    same_call.send(call)
    after = week_of(ann)
    expect after.status == :closed and after.events.count(it => it.step is :closed) == 1
  })
}
