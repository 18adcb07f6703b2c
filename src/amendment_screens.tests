import calls { Seen }
import test_tabs { css }
import server/scenarios { TestClient, wait }
import ./approvals
import ./main { play }
import ./my_week
import ./office {
  Office, approve_all, closing_amendment, last_week, own_week, send_back, start_amendment,
  submit_shift, submit_week, waiting_for, week_of,
}
import ./projects { change_project }
import ./shift { Shift, shift_on }

with scenarios, test_tabs

const versions = "[role=tab]"

test "an engineer starts an amendment, corrects it and submits it" {
  play(() => {
    Office { ann, lena, .. } = Office.with_week_closed()
    tab = ann.open_tab(own_week)
    expect tab.count(css(versions)) == 0
    tab.click("Amend this week")
    tab.type("Reason", "  ")
    tab.click("Start the amendment")
    expect tab.is_visible("Say what's wrong, in up to 500 characters.")
    tab.type("Reason", "Forgot Monday's call-out")
    tab.set_network(each(:ok, :lost_reply(1)))
    tab.click("Start the amendment")
    wait(45s)
    expect tab.texts(css(versions)) == ["As first closed (latest)", "Open amendment"]
    expect tab.texts(css(".amendment p")) == [
      "Reason: “Forgot Monday's call-out”",
      "Its entries are as they were last closed, so there's nothing to submit.",
    ]

    tab.click("Add time on Monday")
    tab.type("Stop", "20:00")
    tab.click("Add")
    expect tab.texts(css(".stats dd")) == ["50h", "40h", "10h"]
    expect tab.texts(css(".amendment p"))[1..] == ["Bridge: 0h regular, +2h overtime"]
    tab.click("Submit for approval")
    expect tab.texts(css(".slice > .badge")) == ["Waiting", "Approved"]
    expect tab.texts(css(".slice small")) == ["Approver: Lena", "Approver: Theo"]
    expect tab.texts(css(".history p"))
      == ["Ann submitted Bridge.", "Ann changed the entries on Bridge."]
    expect waiting_for(lena).size == 1
  })
}

test "an engineer follows a reminder to an amendment, and discards it" {
  play(() => {
    office = Office.with_amendment_started()
    office.delete_all_on(office.tunnel)
    tab = office.ann.open_tab("/")
    expect tab.texts(css(".alert"))
      == ["Your amendment to Feb 22 – Feb 28, 2027 is waiting for you to submit it."]
    tab.click("Feb 22 – Feb 28, 2027")
    expect tab.texts(css(".alert")) == [
      "Tunnel had hours, and now has none in this amendment. Enter its hours, or submit without them.",
    ]
    tab.click("Discard this amendment")
    tab.click("Discard")
    expect tab.count(css(versions)) == 0 and tab.count(css(".alert")) == 0
    expect tab.texts(css(".stats dd")) == ["48h", "40h", "8h"] and tab.is_visible("Amend this week")
  })
}

// Her amendment's screen and both of its reminders point to the two ways out, and not to a third.
fn expect_change_or_discard(engineer: TestClient) {
  tab = engineer.open_tab(own_week)
  expect tab.is_visible("This amendment changes nothing. Change it or discard it.")
  expect tab.is_visible("Discard this amendment") and not tab.is_visible("Submit for approval")
  expect not tab.screen().contains("submit without")
  for address in ["/", "{own_week}&version=0"] {
    tab.visit(address)
    expect tab.texts(css(".alert"))
      == ["Your amendment to Feb 22 – Feb 28, 2027 changes nothing. Change it or discard it."]
  }
}

test "an amendment that changes nothing asks to be changed or discarded, and not submitted" {
  play(() => {
    office = Office.with_amendment_started()
    Office { ann, pat, lena_id, .. } = office
    expect_change_or_discard(ann)
    dam = pat.send(Server.projects.add("DA-1", "Dam", lena_id))
    submit_shift(ann, shift_on("2027-02-27", "09:00-11:00", dam))
    office.delete_all_on(dam)
    expect_change_or_discard(ann)
    expect not ann.open_tab(own_week).has_text(css("aside .card"), "Dam")

    office.add_call_out()
    tab = ann.open_tab(own_week)
    expect tab.texts(css(".alert")) == [
      "Dam had hours, and now has none in this amendment. Enter its hours, or submit without them.",
    ]
    tab.click("Submit for approval")
    expect tab.is_visible("Ann withdrew Dam.") and week_of(ann).status == :waiting
  })
}

test "an amendment that changes nothing hides an emptied project, which still takes time" {
  play(() => {
    office = Office.with_amendment_started()
    Office { ann, pat, ann_id, lena_id, .. } = office
    dam = pat.send(Server.projects.add("DA-1", "Dam", lena_id))
    submit_shift(ann, shift_on("2027-02-27", "09:00-11:00", dam))
    office.delete_all_on(dam)
    change_project(pat, dam, it => it.is_archived = true)

    whole = pat.open_tab("/payroll/{last_week}/{ann_id}?version=1")
    expect whole.texts(css(".slice .project-name")) == ["Bridge", "Tunnel", "Dam"]
    expect whole.texts(css(".slice .badge"))[2] == "Not submitted"
    expect whole.texts(css(".slice p"))[2] == "Its hours have been deleted or moved."

    tab = ann.open_tab(own_week)
    expect tab.texts(css(".slice .project-name")) == ["Bridge", "Tunnel"]
    tab.click("Add time on Saturday")
    tab.type("Project", "Dam")
    tab.type("Start", "09:00")
    tab.type("Stop", "10:00")
    tab.click("Add")
    expect tab.texts(css(".amendment p"))[1..] == ["Dam: 0h regular, +1h overtime"]
  })
}

test "a returned amendment isn't asked for again once its correction is undone" {
  play(() => {
    office = Office.with_amendment_started()
    Office { ann, lena, .. } = office
    office.correct_monday("08:00-15:00")
    submit_week(ann)
    send_back(lena, "You left at six.")
    office.correct_monday("08:00-18:00")
    expect_change_or_discard(ann)
    expect ann.open_tab(own_week).is_visible("Bridge was returned: “You left at six.”")
  })
}

test "an engineer reads each version of a week, and can tell which is the latest" {
  play(() => {
    office = Office.with_amendment_started()
    office.correct_monday("08:00-15:00")
    office.see_amendment_through()
    start_amendment(office.ann)
    office.correct_monday("08:00-16:30")
    office.see_amendment_through()

    tab = office.ann.open_tab(own_week)
    expect tab.texts(css(versions)) == ["As first closed", "Amendment 1", "Amendment 2 (latest)"]
    expect tab.texts(css(".stats dd")) == ["46h 30m", "40h", "6h 30m"]
    expect tab.is_visible("Pat closed the amendment.") and tab.is_visible("Amend this week")
    tab.click("Amendment 1")
    expect tab.texts(css(".amendment p"))[1..]
      == ["Bridge: -3h regular, 0h overtime", "Tunnel: +3h regular, -3h overtime"]
    tab.click("As first closed")
    expect tab.texts(css(".stats dd")) == ["48h", "40h", "8h"]
    expect tab.texts(css(".alert"))
      == ["These aren't the latest figures. Those are in amendment 2."]
    expect tab.is_visible("Pat closed the week.") and tab.count(css(".with-aside button")) == 0
  })
}

test "on a phone, the tab for the open amendment is in view" {
  play(() => {
    office = Office.with_amendment_started()
    for times in ["08:00-15:00", "08:00-16:00"] {
      office.correct_monday(times)
      office.see_amendment_through()
      start_amendment(office.ann)
    }

    tab = office.ann.open_tab(own_week)
    tab.resize(390, 800)
    box = tab.bounding_box("Open amendment")
    expect box.x + box.width <= 390.0
  })
}

test "a lead's card has what was last closed beside the amendment, and not its reason" {
  play(() => {
    office = Office.with_amendment_started()
    office.add_call_out()
    submit_week(office.ann)
    tab = office.lena.open_tab("/approvals")
    expect tab.texts(css("nav .badge")) == ["1"]
    expect tab.texts(css(".slice-card > .row .badge")) == ["Amendment", "Waiting"]
    expect tab.texts(css(".last-closed .length")) == ["10h", "10h", "10h", "10h"]
    expect tab.texts(css(".last-closed dd")) == ["40h", "40h", "0h"]
    expect tab.texts(css(".amended .length")) == ["10h", "2h", "10h", "10h", "10h"]
    expect tab.texts(css(".amended dd")) == ["42h", "40h", "2h"]
    expect tab.texts(css(".slice-card li .badge")) == ["New", "2h overtime"]
    expect not tab.received_text().contains("call-out")
    tab.click("Approve Ann's hours on Bridge")
    expect tab.is_visible("Nothing is waiting for you.")
  })
}

test "an amendment's notice compares with the charge as last closed, however it has moved" {
  play(() => {
    office = Office.with_second_amendment()
    stop = each(14, 15, 16, 18, 19)
    for times in ["08:00-20:00", "08:00-{stop}:00"] { office.correct_monday(times) }
    start = "The charge for these hours was 5h as last closed. They haven't changed, but"
    charge = min(stop - 10, 8)
    expect office.theo.open_tab("/approvals").texts(css(".alert")) == [
      if stop > 15 {
        "{start} something else in the week has, and the charge is now {charge}h."
      } else {
        "{start} the charge has moved since, both up and down, and is now {charge}h. Every rise needs a new approval."
      },
    ]
  })
}

test "once a slice has been approved in an amendment, its notice compares with that approval" {
  play(() => {
    office = Office.with_second_amendment()
    office.correct_monday("08:00-16:00")
    approve_all(office.theo)
    office.correct_monday("08:00-17:00")
    expect office.theo.open_tab("/approvals").texts(css(".alert")) == [
      "These hours were approved with a charge of 6h. They haven't changed, but something else in the week has, and the charge is now 7h.",
    ]
  })
}

test "a lead whose charge fell finds the amendment from their report, which counts it once closed" {
  play(() => {
    office = Office.with_amendment_started()
    office.correct_monday("08:00-15:00")
    tab = office.theo.open_tab("/projects/{office.tunnel}")
    expect tab.texts(css("tbody td"))[2..] == ["Closed", "0h", "8h"]
    tab.click("Ann, Feb 22 – Feb 28, 2027")
    expect tab.texts(css(".amended dd")) == ["8h", "3h", "5h"]
    expect tab.is_visible("Return Ann's hours on Tunnel")

    office.see_amendment_through()
    tab.reload()
    expect tab.texts(css(".history p")) == [
      "Pat closed the amendment.",
      "Pat closed the week.",
      "Theo approved Tunnel, with 8h of overtime.",
      "Ann submitted Tunnel.",
    ]
    tab.click("All of its hours")
    expect tab.texts(css("tbody td"))[2..] == ["Amended", "3h", "5h"]
    expect tab.texts(css(".stats dd")) == ["3h", "5h", "0h"] and tab.count(css(".alert")) == 0
  })
}

test "a lead steps back through the versions of their slice" {
  play(() => {
    office = Office.with_week_closed()
    for times in ["08:00-15:00", "08:00-14:00"] {
      start_amendment(office.ann)
      office.correct_monday(times)
      office.see_amendment_through()
    }

    tab = office.theo.open_tab("/projects/{office.tunnel}/2027-02-22/{office.ann_id}")
    expect tab.texts(css("section .amended dd")) == ["8h", "3h", "5h"]
    expect not tab.is_visible("Later")
    tab.click("Earlier")
    expect tab.is_visible("As first closed") and tab.texts(css("section dd")) == ["8h", "0h", "8h"]
    expect not tab.is_visible("Earlier")
    tab.click("Later")
    expect tab.is_visible("An earlier amendment")
  })
}

test "a lead sees which hours an amendment took from their project" {
  play(() => {
    office = Office.with_amendment_started()
    office.move_tunnel_to(office.bridge)
    office.see_amendment_through()
    tab = office.theo.open_tab("/projects/{office.tunnel}")
    expect tab.texts(css("tbody td"))[2..] == ["Amended", "0h", "0h"]
    tab.click("Ann")
    expect tab.texts(css(".last-closed .badge.primary")) == ["Removed", "Removed"]
    expect tab.texts(css(".amended p")) == ["No hours on this project."]
    expect tab.is_visible("Ann withdrew Tunnel.") and not tab.is_visible("Not submitted")
  })
}

test "every screen of a lead whose slice is left alone is the same throughout" {
  play(() => {
    office = Office.with_week_closed()
    project = "/projects/{office.tunnel}"
    tab = office.theo.open_tab(each("/approvals", project, "{project}/2027-02-22/{office.ann_id}"))
    before = tab.screen()
    for step in 0..4 {
      match step {
        0 => start_amendment(office.ann)
        1 => office.add_call_out()
        2 => submit_week(office.ann)
        else => {
          approve_all(office.lena)
          office.pat.send(closing_amendment(office.pat))
        }
      }

      tab.reload()
      expect tab.screen() == before
    }
  })
}

test "payroll's list shows an amendment's reason, holdup and difference, and closes it" {
  play(() => {
    office = Office.with_amendment_started()
    office.correct_monday("08:00-15:00")
    submit_week(office.ann)
    tab = office.pat.open_tab("/payroll")
    expect tab.texts(css("main header .badge")) == ["1"]
    tab.click(css("main header a[href='/payroll/amendments']"))
    expect tab.texts(css("tbody td")).join("|")
      == "Ann|Feb 22 – Feb 28, 2027|Forgot Monday's call-out|Waiting|Lena|0h|-3h|"

    approve_all(office.lena)
    tab.reload()
    tab.click("Close Ann's amendment to Feb 22 – Feb 28, 2027")
    expect tab.has_text(css("dialog"), "0h of regular time and -3h of overtime")
    tab.click("Close for good")
    expect tab.is_visible("No amendments are open.") and week_of(office.ann).closed_amendments == 1
  })
}

test "payroll opens an amendment, closes it there, and can still read the week as first closed" {
  play(() => {
    office = Office.with_amendment_started()
    office.add_call_out()
    submit_week(office.ann)
    approve_all(office.lena)
    tab = office.pat.open_tab("/payroll/amendments")
    tab.click("Ann")
    expect tab.texts(css(".amendment p"))
      == ["Reason: “Forgot Monday's call-out”", "Bridge: 0h regular, +2h overtime"]
    expect tab.texts(css(".with-aside button")) == ["Close this amendment"]
    tab.click("Close this amendment")
    tab.click("Close for good")
    expect tab.texts(css(versions)) == ["As first closed", "Amendment 1 (latest)"]
    expect tab.texts(css(".stats dd")) == ["50h", "40h", "10h"]

    tab.click("All timesheets")
    expect tab.texts(css(".stats dd"))[..2] == ["40h", "8h"]
    tab.click("Ann")
    expect tab.texts(css(".stats dd")) == ["48h", "40h", "8h"]
    expect tab.is_visible("These aren't the latest figures. Those are in amendment 1.")
  })
}

test "Close is stopped if the figures change while payroll is being asked" {
  play(() => {
    office = Office.with_amendment_started()
    office.add_call_out()
    submit_week(office.ann)
    approve_all(office.lena)
    tab = office.pat.open_tab("/payroll/amendments")
    tab.click("Close Ann's amendment to Feb 22 – Feb 28, 2027")
    office.correct_monday("07:00-18:00")
    submit_week(office.ann)
    approve_all(office.lena)
    wait(each(0s, 15s))
    tab.click("Close for good")
    expect tab.has_text(css("body"), "has changed since")
    expect week_of(office.ann).status == :approved
  })
}

test "every week has an adjustments export, and the current one warns that it may grow" {
  play(() => {
    (week, warnings) = each(("2027-02-22", 0), ("2027-03-01", 1))
    tab = Office().pat.open_tab("/payroll?week={week}")
    expect tab.attribute("Export adjustments", "href") == "/exports/{week}/adjustments"
    expect tab.texts(css(".alert")).count(it => it.contains("more rows may follow")) == warnings
  })
}

// ## Generated scenes

// Each `flip` adds an entry, or deletes it if it's there, so a week often comes back to its start.
type Move = flip_bridge | flip_dam | submit | approve | send_back
type Moves = List<Move> where it.size <= 6

test "an engineer is asked for a submission, and offered one, just if it would be accepted" (
  is_amendment: Bool,
  moves: Moves,
  is_undone: Bool,
) {
  set_time_limit(2m)
  play(() => {
    office = if is_amendment {
      Office.with_amendment_started()
    } else {
      Office.with_week_approved()
    }

    Office { ann, lena, pat, lena_id, bridge, .. } = office
    dam = pat.send(Server.projects.add("DA-1", "Dam", lena_id))
    flipped = [
      shift_on("2027-02-22", "18:00-20:00", bridge),
      shift_on("2027-02-27", "09:00-11:00", dam),
    ]
    for move in moves {
      match move {
        :flip_bridge | :flip_dam => if not delete_if_there(ann, flipped[Int(move)]) {
          ann.send(Server.my_week.add(flipped[Int(move)]))
        }
        :submit => submit_week(ann) catch e { expect e.kind is :invalid }
        :approve => approve_all(lena)
        :send_back => for it in waiting_for(lena) {
          lena.send(Server.approvals.send_back(Seen.of(it), "No."))
        }
      }
    }

    if is_undone {
      for shift in flipped { _ = delete_if_there(ann, shift) }
    }

    tab = ann.open_tab(own_week)
    is_offered = tab.is_visible("Submit for approval")
    is_asked = tab.has_text(css("main"), "or submit")
    tab.visit("/")
    is_reminded = tab.has_text(css("main"), "submit it")
    submitting = Server.my_week.submit(last_week, Seen.of(week_of(ann).entries.map(it => it.shift)))
    is_accepted = ann.post_call(submitting).status() == 200
    expect (is_offered, is_reminded) == (is_accepted, is_accepted) and (is_accepted or not is_asked)
  })
}

fn delete_if_there(engineer: TestClient, shift: Shift) -> Bool {
  entry = week_of(engineer).entries.first_where(it => it.shift == shift) else return false
  engineer.send(Server.my_week.delete(entry.id, Seen.of(shift)))
  true
}
