// What whoever decides is told of an earlier return. Dina is the deputy of Theo's tunnel.
import calls { Seen }
import test_tabs { css }
import server/scenarios { TestClient }
import ./approvals
import ./main { play }
import ./my_week
import ./office {
  Office, approve_all, change_entry, last_week, send_back, submit_shift, submit_week, waiting_for,
  week_of,
}
import ./shift { shift_on }

with scenarios, test_tabs

const not_on_site = "You were not on site"
const from_theo = "Theo returned these hours earlier: “You were not on site”"

fn notices(approver: TestClient, address: Str = "/approvals") -> List<Text> {
  approver.open_tab(address).texts(css(".slice-card .last-return"))
}

test "a slice that's submitted again says who returned it and why, until it's approved" {
  play(() => {
    office = Office()
    Office { ann, lena, theo, bridge, tunnel, .. } = office
    (dina, _) = office.name_dina()
    ann.send(Server.my_week.add(shift_on("2027-02-22", "08:00-12:00", tunnel)))
    ann.send(Server.my_week.add(shift_on("2027-02-23", "08:00-12:00", bridge)))
    submit_week(ann)
    send_back(theo, not_on_site)
    submit_week(ann)
    for approver in [dina, theo] { expect notices(approver) == [from_theo] }
    leads = lena.open_tab("/approvals")
    expect leads.count(css(".slice-card")) == 1 and leads.count(css(".alert")) == 0
    expect not leads.received_text().contains("not on site") and not leads.screen().contains("Theo")

    office.correct_monday("08:00-11:00")
    submit_week(ann)
    expect notices(dina) == [from_theo]
    dina.open_tab("/approvals").click("Approve Ann's hours on Tunnel")
    expect week_of(ann).slices[0].review == :approved(0)
    office.correct_monday("08:00-10:00")
    submit_week(ann)
    expect waiting_for(dina).size == 1 and notices(dina).is_empty()
  })
}

test "a card from before the return can't approve the slice once it's submitted again" {
  play(() => {
    office = Office.with_friday_on_tunnel()
    (dina, _) = office.name_dina()
    stale = Seen.of(waiting_for(dina)[0])
    send_back(office.theo, not_on_site)
    submit_week(office.ann)
    expect dina.send(Server.approvals.approve(stale)) fails e and e.code == "changed_elsewhere"
    approve_all(dina)
    expect week_of(office.ann).status == :approved
  })
}

test "payroll is told that the deputy returned the lead's own hours" {
  play(() => {
    office = Office()
    Office { theo, pat, tunnel, .. } = office
    submit_shift(theo, shift_on("2027-02-22", "08:00-12:00", tunnel))
    send_back(office.name_dina().0, "Check Monday")
    submit_week(theo)
    expect notices(pat) == ["Dina returned these hours earlier: “Check Monday”"]
  })
}

test "an amendment's card has its own project's return, and not the amendment's reason" {
  play(() => {
    office = Office.with_amendment_started()
    Office { ann, lena, theo, tunnel, .. } = office
    (dina, _) = office.name_dina()
    office.add_call_out()
    submit_shift(ann, shift_on("2027-02-27", "09:00-11:00", tunnel))
    send_back(theo, not_on_site)
    send_back(lena, "The bridge was shut")
    submit_week(ann)
    expect notices(dina) == [from_theo]
    received = dina.open_tab("/approvals").received_text()
    expect not received.contains("call-out") and not received.contains("was shut")
  })
}

test "withdrawing a returned slice and entering it again doesn't hide the return" {
  play(() => {
    office = Office.with_friday_on_tunnel()
    Office { ann, theo, tunnel, .. } = office
    send_back(theo, not_on_site)
    office.delete_all_on(tunnel)
    submit_week(ann)
    submit_shift(ann, shift_on("2027-02-26", "08:00-16:00", tunnel))
    expect notices(office.name_dina().0) == [from_theo]
  })
}

// ## Generated scenes

type Approver = lena | theo | dina

// A longer Monday changes the bridge's entries, and raises the tunnel's charge.
type Move = approve(Approver) | send_back(Approver) | lengthen_monday | reword_friday

// Ann may submit after each.
type Moves = List<(Move, Bool)> where it.size <= 6

test "a card names a return just while it waits and that's its own project's latest decision" (
  is_amendment: Bool,
  moves: Moves,
) {
  set_time_limit(2m)
  play(() => {
    office = if is_amendment {
      Office.with_second_amendment()
    } else {
      Office.with_friday_on_tunnel()
    }

    Office { ann, lena, theo, ann_id, bridge, tunnel, .. } = office
    (people, names) = ([lena, theo, office.name_dina().0], ["Lena", "Theo", "Dina"])
    sites = [bridge, tunnel, tunnel]
    office.correct_monday("08:00-18:01")
    submit_week(ann)
    tabs = List.filled_by(3, i => people[i].open_tab("/projects/{sites[i]}/{last_week}/{ann_id}"))
    var standing_returns = Map<Text, Text>()
    for step, (move, is_submitted) in moves {
      match move {
        :approve(who) | :send_back(who) => {
          (person, site) = (people[Int(who)], sites[Int(who)])
          shown = person.send(Server.approvals.one(office.slice_on(site)))
          if move is :approve(_) and shown.may_approve {
            person.send(Server.approvals.approve(Seen.of(shown.submission)))
            _ = standing_returns.swap_remove(site)
          } else if move is :send_back(_) and shown.may_return {
            person.send(Server.approvals.send_back(Seen.of(shown.submission), "No {step}"))
            standing_returns[site] = "{names[Int(who)]} returned these hours earlier: “No {step}”"
          }
        }
        :lengthen_monday => office.correct_monday("08:00-19:0{step}")
        :reword_friday => change_entry(ann, 4, it => it.note = "Note {step}")
      }

      if is_submitted {
        submit_week(ann) catch e { expect e.kind is :invalid }
      }

      for i, tab in tabs {
        tab.reload()
        is_waiting = not waiting_for(people[i]).is_empty()
        expect tab.texts(css(".last-return"))
          == if is_waiting and standing_returns.get(sites[i]) is some(notice) {
            [notice]
          } else {
            []
          }
      }
    }
  })
}
