import tasks
import server/scenarios { anonymous }
import ./main { play }
import ./office { Office, approve_all, submit_shift, submit_week, waiting_for, week_of }
import ./projects { change_project }
import ./shift { shift_on }

with scenarios

test "each lead gets just their own hours and charge, once they're submitted" {
  play(() => {
    office = Office()
    office.work_last_week()
    expect waiting_for(office.lena).is_empty()
    submit_week(office.ann)
    expect waiting_for(office.lena).map(it => (it.shifts.size, it.regular, it.charge))
      == [(3, 1080, 90)]
    expect waiting_for(office.theo).map(it => (it.shifts.size, it.regular, it.charge))
      == [(3, 1320, 120)]
    expect waiting_for(office.pat).is_empty() and waiting_for(office.ann).is_empty()
  })
}

test "nobody but its lead decides on a slice" {
  play(() => {
    office = Office.with_week_submitted()
    seen = Seen.of(waiting_for(office.lena)[0])
    for other in [office.ann, office.theo, office.pat] {
      expect other.send(Server.approvals.approve(seen)) fails e and e.kind is :forbidden
      expect other.send(Server.approvals.send_back(seen, "No.")) fails e and e.kind is :forbidden
    }

    expect anonymous().send(Server.approvals.approve(seen)) fails e and e.kind is :signed_out
    expect office.theo.send(Server.approvals.one(seen.value.id)) fails e and e.kind is :forbidden
    for_payroll = office.pat.send(Server.approvals.one(seen.value.id))
    expect not for_payroll.may_approve and not for_payroll.may_return
  })
}

test "payroll approves a lead's own hours, and the lead can't" {
  play(() => {
    Office { lena, pat, bridge, .. } = Office()
    submit_shift(lena, shift_on("2027-02-22", "09:00-17:00", bridge))
    expect waiting_for(lena).is_empty()
    expect lena.send(Server.approvals.approve(Seen.of(waiting_for(pat)[0]))) fails e
      and e.message == "You can't approve or return your own hours."
    approve_all(pat)
    expect week_of(lena).status == :approved
  })
}

test "a lead can't approve a charge that has risen since they saw it" {
  play(() => {
    office = Office.with_week_submitted()
    seen = Seen.of(waiting_for(office.theo)[0])
    office.correct_monday("08:00-18:00")
    expect office.theo.send(Server.approvals.approve(seen)) fails e
      and e.code == "changed_elsewhere"
  })
}

test "whichever wins a race between an approval and a correction, the higher charge isn't approved" {
  play(() => {
    office = Office.with_week_submitted()
    simulate(only: [], () => {
      approving = Server.approvals.approve(Seen.of(waiting_for(office.theo)[0]))
      theos_turn = each(0, 1)
      _ = tasks.map_index(2, i => {
        if i == theos_turn {
          _ = office.theo.post_call(approving)
        } else {
          office.correct_monday("08:00-18:00")
        }
      })

      expect waiting_for(office.theo).map(it => it.charge) == [180]
    })
  })
}

test "a new lead takes over what's waiting, and the old one loses sight of it" {
  play(() => {
    office = Office.with_week_submitted()
    seen = Seen.of(waiting_for(office.lena)[0])
    change_project(office.pat, office.bridge, it => it.lead_id = office.theo_id)
    expect office.lena.send(Server.approvals.approve(seen)) fails e and e.kind is :forbidden
    expect office.lena.send(Server.approvals.one(seen.value.id)) fails e and e.kind is :forbidden
    expect office.lena.send(Server.approvals.waiting_count()) is none
    expect office.theo.send(Server.approvals.waiting_count()) == 2
  })
}

test "a slice can't be approved before it's submitted, or twice" {
  play(() => {
    office = Office()
    office.work_last_week()
    id = office.slice_on(office.bridge)
    draft = office.lena.send(Server.approvals.one(id))
    expect not draft.may_approve and not draft.may_return
    expect office.lena.send(Server.approvals.approve(Seen.of(draft.submission))) fails e
      and e.message == "Those hours haven't been submitted yet."

    submit_week(office.ann)
    approve_all(office.lena)
    approved = office.lena.send(Server.approvals.one(id))
    expect not approved.may_approve and approved.may_return
    expect office.lena.send(Server.approvals.approve(Seen.of(approved.submission))) fails e
      and e.message == "Those hours have already been approved."
  })
}
