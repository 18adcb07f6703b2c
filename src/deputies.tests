// What a deputy sees and decides. In these scenes Dina is the deputy of Theo's tunnel.
import calls { Seen }
import tasks
import test_tabs { css }
import server/scenarios { TestClient, becomes_true }
import ./approvals { ShownSlice }
import ./ids { SliceId }
import ./main { play }
import ./office {
  Office, approve_all, closing, closing_amendment, history_at, last_week, own_week, send_back,
  submit_shift, submit_week, waiting_for, week_of,
}
import ./pay_export { adjustments_file, timesheets_file }
import ./people
import ./project_hours { Report }
import ./projects { change_project }
import ./shift { shift_on }

with scenarios, test_tabs

fn counts(people: [TestClient]) -> List<Int?> {
  people.map(person => person.send(Server.approvals.waiting_count()))
}

// Who an engineer's week names for each of its slices.
fn approvers(engineer: TestClient) -> List<Text> {
  lines = engineer.open_tab(own_week).texts(css(".slice small"))
  lines.map(line => line.replace("Approver: ", ""))
}

// What payroll's list says the first timesheet is waiting on.
fn waiting_on(officer: TestClient) -> Text {
  copy officer.open_tab("/payroll").texts(css("tbody td"))[2]
}

test "a new deputy gets the slice that's waiting, and their approval takes it off both lists" {
  play(() => {
    office = Office.with_friday_on_tunnel()
    Office { ann, theo, pat, .. } = office
    (dina, _) = office.name_dina()
    (leads, deputys) = (theo.open_tab("/approvals"), dina.open_tab("/approvals"))
    for tab in [leads, deputys] {
      expect tab.texts(css("nav .badge")) == ["1"]
      expect tab.texts(css(".slice-card dd")) == ["8h", "0h", "8h"]
    }

    expect dina.send(Server.approvals.waiting()) == theo.send(Server.approvals.waiting())
    expect approvers(ann) == ["Lena", "Theo or Dina"] and waiting_on(pat) == "Theo or Dina"
    deputys.click("Approve Ann's hours on Tunnel")
    expect deputys.is_visible("Nothing is waiting for you.")
    expect becomes_true(15s, () => leads.is_visible("Nothing is waiting for you."))
    expect counts([theo, dina]) == [some(0), some(0)]
    expect approvers(ann) == ["Lena", "Dina"] and waiting_on(pat) == ""
    expect history_at(ann).last() == "Dina approved Tunnel, with 8h of overtime."

    pat.send(closing(pat))
    expect timesheets_file(pat).rows == [
      "2027-02-22,Ann,Ann@example.com,BR-1,Bridge,2400,0",
      "2027-02-22,Ann,Ann@example.com,TU-1,Tunnel,0,480",
    ]
  })
}

test "of a lead and a deputy who approve at once, one is refused and the other is recorded" {
  play(() => {
    office = Office.with_friday_on_tunnel()
    Office { ann, theo, tunnel, .. } = office
    (dina, _) = office.name_dina()
    send_back(dina, "Check Friday")
    expect counts([theo, dina]) == [some(0), some(0)]
    submit_week(ann)
    simulate(only: [], () => {
      approving = Server.approvals.approve(Seen.of(waiting_for(dina)[0]))
      people = each([("Theo", theo), ("Dina", dina)], [("Dina", dina), ("Theo", theo)])
      statuses = tasks.map_index(2, i => people[i].1.post_call(approving).status())
      expect statuses.sorted() == [200, 400]
      winner = people[statuses.find(200) else panic("one succeeded")].0
      steps = theo.send(Server.approvals.one(office.slice_on(tunnel))).events
      expect steps.map(it => it.person) == ["Ann", "Dina", "Ann", winner]
      expect steps.map(it => it.step)
        == [:submitted, :returned("Check Friday"), :submitted, :approved(480)]
    })
  })
}

test "a deputy who is removed or replaced loses access at once, and their approval is still theirs" {
  play(() => {
    office = Office.with_friday_on_tunnel()
    Office { ann, theo, pat, lena_id, tunnel, .. } = office
    (dina, _) = office.name_dina()
    office.correct_monday("08:00-15:00")
    submit_week(ann)
    approve_all(dina)
    office.correct_monday("08:00-18:00")
    for person in [theo, dina] { expect waiting_for(person).map(it => it.charge) == [480] }

    (tab, seen) = (dina.open_tab("/approvals"), Seen.of(waiting_for(dina)[0]))
    successor = each(none, some(lena_id))
    change_project(pat, tunnel, it => it.deputy_id = successor)
    for call in [Server.approvals.approve(seen), Server.approvals.send_back(seen, "No.")] {
      expect dina.send(call) fails e and e.kind is :forbidden
    }

    id = office.slice_on(tunnel)
    expect dina.send(Server.approvals.one(id)) fails e and e.kind is :forbidden
    expect dina.send(Server.approvals.earlier(id, 0)) fails e and e.kind is :forbidden
    expect dina.send(Server.project_hours.report(tunnel, none)) fails e and e.kind is :forbidden
    expect counts([theo, dina]) == [some(1), none]
    expect becomes_true(15s, () => tab.count(css(".slice-card")) == 0)
    expect approvers(ann)[1] == if successor is none { "Theo" } else { "Theo or Lena" }
    expect history_at(ann).has("Dina approved Tunnel, with 5h of overtime.")
  })
}

test "a removed deputy's approval stands, and the lead can return it" {
  play(() => {
    office = Office.with_friday_on_tunnel()
    Office { ann, theo, pat, tunnel, .. } = office
    approve_all(office.name_dina().0)
    change_project(pat, tunnel, it => it.deputy_id = none)
    expect week_of(ann).status == :approved and approvers(ann) == ["Lena", "Dina"]
    office.send_back_on(tunnel, theo, "No.")
    expect week_of(ann).status == :returned and approvers(ann) == ["Lena", "Theo"]
  })
}

test "a returned slice names who returned it, until it's submitted again" {
  play(() => {
    office = Office.with_week_submitted()
    Office { ann, pat, ann_id, lena_id, tunnel, .. } = office
    (dina, _) = office.name_dina()
    expect waiting_on(pat) == "Lena; Theo or Dina"
    send_back(dina, "Check Friday")
    change_project(pat, tunnel, it => it.deputy_id = lena_id)
    expect approvers(ann) == ["Lena", "Dina"] and waiting_on(pat) == "Lena, Ann"
    expect pat.open_tab("/payroll/{last_week}/{ann_id}").texts(css(".slice small"))
      == ["Approver: Lena", "Approver: Dina"]
    submit_week(ann)
    expect approvers(ann) == ["Lena", "Theo or Lena"]
  })
}

test "a deputy can't open or decide on another project's slice" {
  play(() => {
    office = Office.with_week_submitted()
    Office { ann, lena, bridge, tunnel, .. } = office
    ((dina, _), seen) = (office.name_dina(), Seen.of(waiting_for(lena)[0]))
    before = week_of(ann)
    expect dina.send(Server.approvals.one(seen.value.id)) fails e and e.kind is :forbidden
    expect dina.send(Server.project_hours.report(bridge, none)) fails e and e.kind is :forbidden
    for call in [Server.approvals.approve(seen), Server.approvals.send_back(seen, "No.")] {
      expect dina.send(call) fails e and e.kind is :forbidden
    }

    expect week_of(ann) == before
    expect dina.send(Server.projects.list()).map(it => it.may_see_hours) == [false, true]
    expect lena.send(Server.approvals.one(office.slice_on(tunnel))) fails e
      and e.message == "Only its lead, its deputy and payroll can see that project's hours."
  })
}

test "a deputy's own hours wait for the lead alone" {
  play(() => {
    office = Office()
    Office { theo, pat, tunnel, .. } = office
    (dina, _) = office.name_dina()
    submit_shift(dina, shift_on("2027-02-22", "09:00-17:00", tunnel))
    expect counts([theo, dina, pat]) == [some(1), some(0), some(0)]
    expect approvers(dina) == ["Theo"] and waiting_on(pat) == "Theo"
    approving = Server.approvals.approve(Seen.of(waiting_for(theo)[0]))
    expect dina.send(approving) fails e
      and e.message == "You can't approve or return your own hours."
    expect pat.send(approving) fails e
      and e.message == "Only the project's lead or deputy can approve or return those hours."
    theo.send(approving)
    expect week_of(dina).status == :approved
  })
}

test "a lead's own hours go to the deputy as well as to payroll" {
  play(() => {
    office = Office()
    Office { theo, pat, tunnel, .. } = office
    (dina, _) = office.name_dina()
    submit_shift(theo, shift_on("2027-02-22", "09:00-17:00", tunnel))
    expect counts([theo, dina, pat]) == [some(0), some(1), some(1)]
    expect approvers(theo) == ["Dina or payroll, since these are the lead's own hours"]
    expect waiting_on(pat) == "Dina or payroll"
    (name, approver) = each(("Dina", dina), ("Pat", pat))
    approve_all(approver)
    expect approvers(theo) == [name]
    expect counts([dina, pat]) == [some(0), some(0)] and week_of(theo).status == :approved
  })
}

test "a deputy approves an amendment, from a card that has the last closed charge and no reason" {
  play(() => {
    office = Office.with_second_amendment()
    Office { ann, lena, theo, pat, bridge, .. } = office
    (dina, _) = office.name_dina()
    submit_shift(ann, shift_on("2027-02-23", "18:00-20:00", bridge))
    for person in [theo, dina] {
      tab = person.open_tab("/approvals")
      expect tab.texts(css(".alert")) == [
        "The charge for these hours was 5h as last closed. They haven't changed, but something else in the week has, and the charge is now 7h.",
      ]
      expect tab.texts(css(".slice-card dd")) == ["8h", "3h", "5h", "8h", "1h", "7h"]
      expect not tab.received_text().contains("call-out")
    }

    expect approvers(ann) == ["Lena", "Theo or Dina"]
    expect pat.open_tab("/payroll/amendments").texts(css("tbody td"))[4] == "Lena; Theo or Dina"
    for person in [dina, lena] { approve_all(person) }
    pat.send(closing_amendment(pat))
    expect approvers(ann) == ["Lena", "Dina"]
    expect adjustments_file(pat).rows[2..] == [
      "2027-02-22,Ann,Ann@example.com,BR-1,Bridge,2,120,0",
      "2027-02-22,Ann,Ann@example.com,TU-1,Tunnel,2,-120,120",
    ]
  })
}

// ## Generated scenes

type Person = ann | lena | theo | dina | pat

type Move =
  | name(lead: Person, deputy: Person?)
  | approve(Person)
  | send_back(Person)
  | lengthen_monday
  | submit

type Moves = List<Move> where it.size <= 10

// All that someone is sent of Ann's week on the tunnel, apart from which buttons they get.
fn sent_to(person: TestClient, id: SliceId) -> (List<ShownSlice>, Report)? {
  report = person.send(Server.project_hours.report(id.project_id, none)) catch e {
    expect e.kind is :forbidden
    return none
  }

  versions = [0, 1, 2].filter_map(back => person.send(Server.approvals.earlier(id, back))?.slice)
  (versions.map(it => ShownSlice { ..it, may_approve: false, may_return: false }), report)
}

test "whoever is named, just the lead and the deputy decide, and a decision keeps its name" (
  is_amendment: Bool,
  moves: Moves,
) {
  play(() => {
    office = if is_amendment {
      Office.with_second_amendment()
    } else {
      Office.with_friday_on_tunnel()
    }

    Office { ann, lena, theo, pat, tunnel, .. } = office
    (people, id) = ([ann, lena, theo, office.name_dina().0, pat], office.slice_on(tunnel))
    names = ["Ann", "Lena", "Theo", "Dina", "Pat"]
    ids = Map.of(pat.send(Server.people.list()), it => (it.name, it.id))
    var lead = Person.theo, deputy: Person? = Person.dina, stop = 15 * 60
    var decided_by = List<Text>()
    office.correct_monday("08:00-15:01")
    for move in moves {
      match move {
        :name(new_lead, new_deputy) if new_deputy != new_lead => {
          (lead, deputy) = (new_lead, new_deputy)
          change_project(pat, tunnel, it => {
            it.lead_id = ids.get(names[Int(new_lead)])
            it.deputy_id =
              new_deputy.map(chosen => ids.get(names[Int(chosen)]) else panic("invited"))
          })
        }
        :name(_, _) => {}
        :approve(person) | :send_back(person) => {
          shown = pat.send(Server.approvals.one(id)).submission
          call = if move is :approve(_) {
            Server.approvals.approve(Seen.of(shown))
          } else {
            Server.approvals.send_back(Seen.of(shown), "No.")
          }

          may_decide = person != :ann
            and (person == lead or person == deputy or (person == :pat and lead == :ann))
          is_ready = shown.review is :submitted | :raised(_)
            or (shown.review is :approved(_) and move is :send_back(_))
          status = people[Int(person)].post_call(call).status()
          expect status == if not may_decide { 403 } else if is_ready { 200 } else { 400 }
          if status == 200 { decided_by.push(names[Int(person)]) }
        }
        :lengthen_monday => {
          stop += 10
          office.correct_monday("08:00-{stop / 60}:{(stop % 60).zero_pad(2)}")
        }
        :submit => submit_week(ann) catch e { expect e.kind is :invalid }
      }

      week = week_of(ann)
      decisions =
        week.events.filter(it => it.project == "Tunnel" and it.step is :approved(_) | :returned(_))
      expect decisions.map(it => it.person) == decided_by
      if week.slices[1].review is :approved(_) | :returned(_) {
        expect week.slices[1].approver == :person(decided_by.last() else panic("it was waiting"))
      }

      for_lead = sent_to(people[Int(lead)], id) else panic("a lead sees their project")
      for person in Person.all {
        may_see = person == lead or person == deputy or person == :pat
        expect sent_to(people[Int(person)], id) == if may_see { some(for_lead) } else { none }
      }
    }
  })
}
