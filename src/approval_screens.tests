import calls { Seen }
import test_tabs { css }
import server/scenarios { becomes_true, wait }
import ./calendar
import ./firm_settings { ThresholdChange }
import ./main { play }
import ./office { Office, approve_all, history_at, last_week, own_week, submit_shift, week_of }
import ./projects { change_project }
import ./shift { shift_on }

with scenarios, test_tabs

test "a lead reads their hours and their charge, and approves them" {
  play(() => {
    office = Office.with_week_submitted()
    tab = office.lena.open_tab("/approvals")
    expect tab.texts(css("nav .badge")) == ["1"]
    expect tab.texts(css(".slice-card .date")) == ["Mon, Feb 22", "Tue, Feb 23", "Fri, Feb 26"]
    expect tab.texts(css(".slice-card .length")) == ["9h", "9h", "1h 30m"]
    expect tab.texts(css(".slice-card dd")) == ["19h 30m", "18h", "1h 30m"]
    expect not tab.received_text().contains("Survey")

    tab.set_network(each(:ok, :lost_reply(1)))
    tab.click("Approve Ann's hours on Bridge")
    wait(45s)
    expect tab.is_visible("Nothing is waiting for you.") and tab.count(css("nav .badge")) == 0
    expect week_of(office.ann).slices.map(it => it.review) == [:approved(90), :submitted]
    expect not office.ann.open_tab("/projects").is_visible("Approvals")
  })
}

test "a return reaches the engineer, whose correction sends the other slice back to its lead" {
  play(() => {
    office = Office.with_week_submitted()
    (lena, theo) = (office.lena.open_tab("/approvals"), office.theo.open_tab("/approvals"))
    expect theo.texts(css(".slice-card li .badge")) == ["2h overtime"]
    theo.click("Approve Ann's hours on Tunnel")
    lena.click("Return Ann's hours on Bridge")
    lena.type("What needs to change?", "You stayed until six on Monday.")
    lena.click("Return them")

    ann = office.ann.open_tab(own_week)
    expect ann.is_visible("Bridge was returned: “You stayed until six on Monday.”")
    ann.click("Edit Monday 8:00 AM – 5:00 PM")
    ann.type("Stop", "18:00")
    ann.click("Save")
    ann.click("Submit for approval")
    expect ann.texts(css(".slice .badge")) == ["Waiting", "Charge rose"]
    expect ann.texts(css(".history p"))[..4] == [
      "Ann submitted Bridge.",
      "A change by Ann raised the charge on Tunnel to 3h.",
      "Lena returned Bridge: “You stayed until six on Monday.”",
      "Theo approved Tunnel, with 2h of overtime.",
    ]

    expect becomes_true(15s, () => theo.texts(css(".slice-card dd")) == ["24h", "21h", "3h"])
    expect theo.has_text(css(".alert"), "approved with a charge of 2h")
    expect theo.has_text(css(".alert"), "the charge is now 3h")
  })
}

test "a lead is told why they're asked again for the charge that they approved before" {
  play(() => {
    Office { theo, pat, .. } = Office.with_friday_on_tunnel()
    approve_all(theo)
    pat.send(Server.firm_settings.set_threshold(last_week, 60, 0))
    sixty = ThresholdChange { week: last_week, minutes: 3600 }
    pat.send(Server.firm_settings.remove_threshold(Seen.of(sixty)))
    tab = theo.open_tab("/approvals")
    expect tab.texts(css(".alert")) == [
      "These hours were approved with a charge of 8h. They haven't changed, but the charge has moved since, both up and down, and is now 8h. Every rise needs a new approval.",
    ]
    tab.click("Approve Ann's hours on Tunnel")
    expect tab.is_visible("Nothing is waiting for you.")
  })
}

test "however a charge moves, its card shows a higher figure or else says that it has moved" {
  play(() => {
    Office { theo, pat, .. } = Office.with_friday_on_tunnel()
    pat.send(Server.firm_settings.set_threshold(last_week, 44, 0))
    approve_all(theo)

    // The approved charge is 4 hours. It falls or rises, and ends below, at or above that.
    (first, last) = (each(41, 47), each(43, 44, 45))
    for hours in [first, last] {
      pat.send(Server.firm_settings.set_threshold(last_week, hours, 0))
    }

    [reason] = theo.open_tab("/approvals").texts(css(".alert")) else panic("the card has one alert")
    expect reason.contains("a charge of 4h.") and reason.contains("is now {48 - last}h.")
    for words in ["has moved since", "Every rise needs a new approval."] {
      expect reason.contains(words) == (last >= 44)
    }
  })
}

test "a history has the steps of different projects in the order that they happened" {
  play(() => {
    expect history_at(Office.with_friday_on_tunnel().ann) == [
      "Ann submitted Bridge.",
      "Ann submitted Tunnel.",
      "Lena approved Bridge, with 0h of overtime.",
    ]
  })
}

test "Approve is stopped once if the charge changes while the lead is looking" {
  play(() => {
    office = Office.with_week_submitted()
    tab = office.theo.open_tab("/approvals")
    office.correct_monday("08:00-18:00")
    wait(each(0s, 15s))
    tab.click("Approve Ann's hours on Tunnel")
    expect tab.has_text(css("body"), "has changed since")
    expect week_of(office.ann).slices[1].review == :submitted
    tab.click("Approve Ann's hours on Tunnel")
    expect week_of(office.ann).slices[1].review == :approved(180)
  })
}

test "a lead takes back an approval from the slice's own page" {
  play(() => {
    office = Office.with_week_approved()
    address = "/projects/{office.bridge}/2027-02-22/{office.ann_id}"
    tab = office.lena.open_tab(address)
    expect tab.texts(css(".history p"))
      == ["Lena approved Bridge, with 1h 30m of overtime.", "Ann submitted Bridge."]
    tab.click("Return Ann's hours on Bridge")
    tab.type("What needs to change?", "Wrong week.")
    tab.click("Return them")
    expect tab.is_visible("Returned: “Wrong week.”") and week_of(office.ann).status == :returned
    expect office.theo.open_tab(address)
      .is_visible("Only its lead and payroll can see that project's hours.")
  })
}

test "a double click doesn't approve the slice that moves up" {
  play(() => {
    office = Office.with_week_submitted()
    change_project(office.pat, office.tunnel, it => it.lead_id = office.lena_id)
    tab = office.lena.open_tab("/approvals")
    tab.double_click("Approve Ann's hours on Bridge")
    wait(5s)
    expect week_of(office.ann).slices.map(it => it.review) == [:approved(90), :submitted]
  })
}

test "a lead works through a backlog ten at a time, and it doesn't hide a colleague's week" {
  play(() => {
    Office { ann, lena, theo, bridge, .. } = Office()
    for (engineer, week_count) in [(ann, 11), (theo, 1)] {
      for i in 0..week_count {
        week = calendar.days_after(last_week, -7 * i)
        submit_shift(engineer, shift_on("{week}", "09:00-17:00", bridge))
      }
    }

    tab = lena.open_tab("/approvals")
    expect tab.texts(css("nav .badge")) == ["12"]
    expect tab.texts(css(".slice-card h2"))[9..] == ["Ann", "Theo"]
    expect tab.texts(css(".slice-card .week"))[9] == "Feb 15 – Feb 21, 2027"
    expect tab.texts(css(".alert")) == ["1 more will be listed as you decide on these."]

    tab.click(css(".slice-card:first-of-type button.primary"))
    expect tab.texts(css(".slice-card .week"))[9] == "Feb 22 – Feb 28, 2027"
    expect tab.count(css(".slice-card")) == 11 and tab.count(css(".alert")) == 0
  })
}
