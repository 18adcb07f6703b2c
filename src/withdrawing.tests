// A week in which a project that was submitted has lost all of its hours.
import calls { Seen }
import test_tabs { css }
import server/scenarios { TestClient, kill, start }
import ./main { play }
import ./my_week
import ./office {
  Office, approve_all, closing, history_at, last_week, own_week, race, send_back, submit_shift,
  submit_week, unapproved, waiting_for, week_of,
}
import ./pay_export { timesheets_file }
import ./payroll
import ./projects { change_project }
import ./reminders
import ./shift { shift_on }

with scenarios, test_tabs

const nothing_new = "There's nothing new to submit for that week."
const notice = "Tunnel had hours when you last submitted this week, and now has none. Enter its hours, or submit without them."

fn payroll_row(officer: TestClient) -> List<Text> {
  officer.open_tab("/payroll").texts(css("tbody td"))[..3]
}

test "a week waits while its engineer enters a returned slice afresh" {
  play(() => {
    office = Office.with_friday_on_tunnel()
    Office { ann, lena, theo, pat, ann_id, tunnel, .. } = office
    send_back(theo, "You left at three.")
    office.delete_all_on(tunnel)
    expect pat.send(closing(pat)) fails e and e.message == unapproved
    expect payroll_row(pat) == ["Ann", "Not submitted", "Ann"]
    expect ann.open_tab("/").texts(css(".alert a")) == ["Feb 22 – Feb 28, 2027"]
    expect ann.open_tab(own_week).texts(css(".alert")) == [notice]
    whole = pat.open_tab("/payroll/{last_week}/{ann_id}")
    expect whole.texts(css(".slice .project-name")) == ["Bridge", "Tunnel"]
    expect whole.texts(css(".slice .badge")) == ["Approved", "Not submitted"]

    submit_shift(ann, shift_on("2027-02-26", "08:00-15:00", tunnel))
    expect waiting_for(lena).is_empty()
    approve_all(theo)
    pat.send(closing(pat))
    expect timesheets_file(pat).figures() == ["Bridge 2400 0", "Tunnel 0 420"]
  })
}

test "submitting withdraws an emptied project, and nobody has to approve that" {
  play(() => {
    office = Office.with_friday_on_tunnel()
    Office { ann, lena, theo, pat, tunnel, .. } = office
    approve_all(theo)
    office.delete_all_on(tunnel)
    expect pat.send(closing(pat)) fails e and e.message == unapproved
    kill()
    start([])
    expect pat.send(closing(pat)) fails e and e.message == unapproved

    tab = ann.open_tab(own_week)
    tab.click("Submit for approval")
    expect tab.texts(css(".history p"))[..2]
      == ["Ann withdrew Tunnel.", "Ann changed the entries on Tunnel."]
    expect tab.count(css(".alert")) == 0 and tab.texts(css(".slice .badge")) == ["Approved"]
    expect waiting_for(lena).is_empty() and waiting_for(theo).is_empty()
    expect submit_week(ann) fails e and e.message == nothing_new
    pat.send(closing(pat))
    expect timesheets_file(pat).figures() == ["Bridge 2400 0"]
  })
}

test "one submission sends the hours that were moved, and withdraws the project that they left" {
  play(() => {
    office = Office.with_friday_on_tunnel()
    Office { ann, lena, pat, ann_id, bridge, .. } = office
    office.move_tunnel_to(bridge)
    submit_week(ann)
    expect history_at(ann)[5..] == ["Ann submitted Bridge.", "Ann withdrew Tunnel."]
    expect history_at(lena, "/projects/{bridge}/{last_week}/{ann_id}")[3..]
      == ["Ann submitted Bridge."]
    expect waiting_for(lena).map(it => it.charge) == [480]
    approve_all(lena)
    pat.send(closing(pat))
  })
}

test "hours that were never submitted can be deleted without holding up the week" {
  play(() => {
    office = Office.with_friday_on_tunnel()
    Office { ann, theo, pat, theo_id, .. } = office
    approve_all(theo)
    dam = pat.send(Server.projects.add("DA-1", "Dam", theo_id))
    ann.send(Server.my_week.add(shift_on("2027-02-27", "09:00-10:00", dam)))
    office.delete_all_on(dam)
    pat.send(closing(pat))
  })
}

test "a week with no hours waits for nothing, until it has some again" {
  play(() => {
    office = Office.with_friday_on_tunnel()
    Office { ann, lena, pat, ann_id, bridge, tunnel, .. } = office
    for id in [bridge, tunnel] { office.delete_all_on(id) }
    tab = ann.open_tab(own_week)
    expect tab.is_visible("No hours") and tab.count(css(".alert, .slice")) == 0
    expect pat.send(Server.payroll.overview(last_week)).rows.is_empty()
    expect ann.send(Server.reminders.list()).is_empty()
    expect submit_week(ann) fails e and e.message == nothing_new
    pay = pat.send(Server.payroll.one(last_week, ann_id)).row.pay
    expect pat.send(Server.payroll.close(Seen.of([pay]))) fails e and e.message == unapproved

    submit_shift(ann, shift_on("2027-02-22", "08:00-18:00", bridge))
    expect history_at(ann)[5..] == ["Ann submitted Bridge.", "Ann withdrew Tunnel."]
    approve_all(lena)
    pat.send(closing(pat))
    expect timesheets_file(pat).figures() == ["Bridge 600 0"]
  })
}

test "an archived project's hours can be entered afresh, until it's withdrawn" {
  play(() => {
    office = Office.with_friday_on_tunnel()
    Office { ann, pat, tunnel, .. } = office
    change_project(pat, tunnel, it => it.is_archived = true)
    office.delete_all_on(tunnel)
    tab = ann.open_tab(own_week)
    tab.click("Add time on Friday")
    tab.type("Project", "Tunnel")
    tab.type("Start", "08:00")
    tab.type("Stop", "15:00")
    tab.click("Add")
    expect week_of(ann).slices.map(it => it.charge) == [0, 420]

    office.delete_all_on(tunnel)
    submit_week(ann)
    expect ann.send(Server.my_week.add(shift_on("2027-02-26", "08:00-15:00", tunnel))) fails e
      and e.message == "Tunnel has been archived."
  })
}

test "of a closing and the deletion of a project's last hours, sent at once, just one is saved" {
  play(() => {
    Office { ann, lena, theo, pat, bridge, tunnel, .. } = Office()
    for (date, project_id) in [("2027-02-22", bridge), ("2027-02-23", tunnel)] {
      ann.send(Server.my_week.add(shift_on(date, "09:00-17:00", project_id)))
    }

    submit_week(ann)
    for lead in [lena, theo] { approve_all(lead) }
    tuesday = copy week_of(ann).entries[1]
    simulate(only: [], () => {
      deleting = Server.my_week.delete(tuesday.id, Seen.of(tuesday.shift))
      expect race((ann, deleting), (pat, closing(pat))) == 1
      after = week_of(ann)
      expect (after.status, after.entries.size) is (:closed, 2) | (:draft, 1)
    })
  })
}
