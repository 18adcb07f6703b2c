import test_tabs { css }
import server/scenarios
import ./approvals
import ./main { play }
import ./my_week
import ./office {
  Office, approve_all, closing, history_at, last_week, set_zone, waiting_for, week_of,
}
import ./shift { on_date, shift_on }

with scenarios

test "a new threshold applies from its week, and ends the approvals that it raises" with test_tabs {
  play(() => {
    Office { ann, pat, .. } = Office.with_week_approved()
    tab = pat.open_tab("/payroll")
    tab.click("Settings")
    tab.type("Hours", "35")
    tab.click("Set threshold")
    expect week_of(ann).status == :approved

    tab.type("From the week of", "2027-02-24")
    tab.type("Hours", "37")
    tab.type("Minutes", "30")
    tab.click("Set threshold")
    expect tab.texts(css(".list li > div"))
      == ["To begin with", "From Feb 22, 2027", "From Mar 1, 2027"]
    expect tab.texts(css(".list strong")) == ["40h", "37h 30m", "35h"]
    expect week_of(ann).slices.map(it => (it.charge, it.review))
      == [(90, :approved(90)), (270, :raised(120))]
    expect ["2027-02-15", "2027-03-08"].map(it => week_of(ann, on_date(it)).threshold)
      == [2400, 2100]

    tab.click("Remove the threshold from Feb 22, 2027")
    tab.click("Remove")
    expect week_of(ann).threshold == 2400
  })
}

const to_sixty = "Pat changed the threshold from 40h to 60h, and overtime went from 8h to 0h."

test "a new threshold is in the history that the engineer and payroll see, and leads don't"
    with test_tabs {
  play(() => {
    office = Office.with_friday_on_tunnel()
    Office { ann, lena, theo, pat, ann_id, bridge, tunnel, .. } = office
    approve_all(theo)
    pat.send(Server.firm_settings.set_threshold(last_week, 60, 0))
    expect week_of(ann).slices.map(it => it.review) == [:approved(0), :approved(480)]
    expect history_at(ann)[4..] == [to_sixty]
    expect history_at(pat, "/payroll/{last_week}/{ann_id}")[4..] == [to_sixty]
    for (lead, project_id) in [(lena, bridge), (theo, tunnel)] {
      expect lead.send(Server.approvals.one(office.slice_on(project_id))).events.size == 2
    }

    pat.send(Server.firm_settings.set_threshold(last_week, 60, 0))
    pat.send(closing(pat))
    pat.send(Server.firm_settings.set_threshold(last_week, 50, 0))
    expect history_at(ann)[4..] == [to_sixty, "Pat closed the week."]
  })
}

test "removing a threshold is in the history too, before the rise that it causes" with test_tabs {
  play(() => {
    Office { ann, theo, pat, .. } = Office.with_friday_on_tunnel()
    approve_all(theo)
    pat.send(Server.firm_settings.set_threshold(last_week, 60, 0))
    sixty = ThresholdChange { week: last_week, minutes: 3600 }
    pat.send(Server.firm_settings.remove_threshold(Seen.of(sixty)))
    expect history_at(ann)[4..] == [
      to_sixty,
      "Pat changed the threshold from 60h to 40h, and overtime went from 0h to 8h.",
      "A change by Pat raised the charge on Tunnel to 8h.",
    ]
    expect waiting_for(theo).map(it => (it.charge, it.review)) == [(480, :raised(480))]
  })
}

test "a threshold is recorded in each week that it covers, if that has hours" with test_tabs {
  play(() => {
    office = Office.with_friday_on_tunnel()
    Office { ann, lena, pat, bridge, tunnel, .. } = office
    for date in ["2027-02-08", "2027-02-22", "2027-03-01"] {
      lena.send(Server.my_week.add(shift_on(date, "08:00-09:00", tunnel)))
    }

    for id in [bridge, tunnel] { office.delete_all_on(id) }
    blank = week_of(ann)
    pat.send(Server.firm_settings.set_threshold(on_date("2027-02-15"), 37, 30))
    step = "Pat changed the threshold from 40h to 37h 30m, and overtime stayed at 0h."
    expect history_at(lena) == [step] and history_at(lena, "/") == [step]
    expect history_at(lena, "/?week=2027-02-08").is_empty()
    expect week_of(ann).threshold == 2250 and week_of(ann).events == blank.events

    // A week that's begun afterwards has only ever had the new one.
    ann.send(Server.my_week.add(shift_on("2027-03-01", "08:00-09:00", bridge)))
    expect history_at(ann, "/").is_empty()
  })
}

test "a closed week keeps its threshold" {
  play(() => {
    Office { ann, pat, .. } = Office.with_week_approved()
    pat.send(closing(pat))
    closed = week_of(ann)
    pat.send(Server.firm_settings.set_threshold(last_week, 30, 0))
    expect week_of(ann) == closed
    expect ann.send(Server.firm_settings.set_threshold(last_week, 1, 0)) fails e
      and e.kind is :forbidden
  })
}

test "the firm's time zone says what day it is" with test_tabs {
  play(() => {
    Office { ann, pat, bridge, .. } = Office.with_week_approved()
    expect set_zone(pat, "Mars/Olympus") fails e and e.kind is :invalid

    // It's still Sunday there.
    tab = pat.open_tab("/payroll/settings")
    tab.type("Time zone", "Pacific/Honolulu")
    tab.click("Save time zone")
    expect pat.send(closing(pat)) fails e and e.message == "A week can't be closed until it's over."
    expect ann.send(Server.my_week.add(shift_on("2027-03-01", "08:00-09:00", bridge))) fails e
      and e.message == "You can't enter time for a day that hasn't begun."
  })
}
