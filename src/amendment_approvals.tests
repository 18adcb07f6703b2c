// What leads see of an amendment, and decide on.
import calls { Seen }
import server/scenarios
import ./approvals
import ./main { play }
import ./office {
  Office, approve_all, change_entry, discarding, last_week, race, start_amendment, submit_shift,
  submit_week, waiting_for, week_of,
}
import ./reminders { Reminder }
import ./shift { shift_on }

with scenarios

test "a changed slice joins its lead's list once it's submitted, beside what was last closed" {
  play(() => {
    office = Office.with_amendment_started()
    Office { ann, lena, theo, .. } = office
    office.add_call_out()
    expect waiting_for(lena).is_empty()
    submit_week(ann)
    expect [lena, theo].map(lead => lead.send(Server.approvals.waiting_count()))
      == [some(1), some(0)]
    [card] = waiting_for(lena) else panic("it's waiting")
    expect (card.shifts.size, card.regular, card.charge) == (5, 2400, 120)
    expect card.last_closed.map(it => (it.shifts.size, it.regular, it.charge)) == (4, 2400, 0)
    expect not lena.post_call(Server.approvals.waiting()).contains("call-out")
    approve_all(lena)
    expect week_of(ann).status == :approved
  })
}

test "a lead whose slice is left alone gets the same replies, and can't return it" {
  play(() => {
    office = Office.with_week_closed()
    Office { ann, lena, theo, tunnel, .. } = office
    id = office.slice_on(tunnel)
    closed = theo.send(Server.approvals.one(id))
    start_amendment(ann)
    office.add_call_out()
    submit_week(ann)
    if each(false, true) { approve_all(lena) }
    expect theo.send(Server.approvals.one(id)) == closed
    expect theo.send(Server.approvals.earlier(id, 1)) is none
    expect theo.send(Server.approvals.send_back(Seen.of(closed.submission), "No.")) fails e
      and e.message == "Payroll has closed that week, so it can't be changed."
  })
}

test "a lead whose charge falls isn't asked, but can see that and return the slice" {
  play(() => {
    office = Office.with_amendment_started()
    Office { ann, theo, tunnel, .. } = office
    office.correct_monday("08:00-15:00")
    submit_week(ann)
    expect waiting_for(theo).is_empty()
    shown = theo.send(Server.approvals.one(office.slice_on(tunnel)))
    expect shown.submission.charge == 300 and shown.submission.last_closed?.charge == 480
    expect shown.may_return and not shown.may_approve
    expect theo.send(Server.approvals.earlier(office.slice_on(tunnel), 1))?.slice.submission.charge
      == 480

    office.send_back_on(tunnel, theo, "You left at six.")
    expect week_of(ann).status == :returned
    expect ann.send(Server.reminders.list()) == [Reminder { week: last_week, unsent: :amendment }]
  })
}

test "an approval from a card that's out of date is refused" {
  play(() => {
    Office { ann, theo, tunnel, .. } = Office.with_amendment_started()
    submit_shift(ann, shift_on("2027-02-27", "09:00-11:00", tunnel))
    stale = Seen.of(waiting_for(theo)[0])
    change_entry(ann, 6, it => it = shift_on("2027-02-27", "09:00-12:00", tunnel))
    submit_week(ann)
    expect theo.send(Server.approvals.approve(stale)) fails e and e.code == "changed_elsewhere"
    approve_all(theo)
    expect week_of(ann).slices.map(it => it.review) == [:approved(0), :approved(660)]
  })
}

test "a discarded amendment leaves nothing for its lead, even if they approve it at that moment" {
  play(() => {
    office = Office.with_week_closed()
    Office { ann, lena, bridge, .. } = office
    closed = lena.send(Server.approvals.one(office.slice_on(bridge)))
    start_amendment(ann)
    office.add_call_out()
    submit_week(ann)
    simulate(only: [], () => {
      approving = Server.approvals.approve(Seen.of(waiting_for(lena)[0]))
      _ = race((ann, discarding(ann)), (lena, approving))
      expect lena.send(Server.approvals.waiting_count()) == 0 and week_of(ann).version == 0
      expect lena.send(Server.approvals.one(office.slice_on(bridge))) == closed
    })
  })
}
