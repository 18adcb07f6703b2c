import test_tabs { css }
import server/scenarios
import ./main { play }
import ./my_week
import ./office { Office, closing, last_week, week_of }
import ./shift { on_date, shift_on }

with scenarios

test "a new threshold applies from its week, and ends the approvals that it raises" with test_tabs {
  play(() => {
    Office { ann, pat, .. } = Office.with_week_approved()
    tab = pat.open_tab("/payroll")
    tab.click("Settings")
    tab.type("Hours", "35")
    tab.click("Set threshold")
    expect week_of(ann).status == :approved

    tab.type("From the week of", "2027-02-24")
    tab.type("Hours", "37")
    tab.type("Minutes", "30")
    tab.click("Set threshold")
    expect tab.texts(css(".list li > div"))
      == ["To begin with", "From Feb 22, 2027", "From Mar 1, 2027"]
    expect tab.texts(css(".list strong")) == ["40h", "37h 30m", "35h"]
    expect week_of(ann).slices.map(it => (it.charge, it.review))
      == [(90, :approved(90)), (270, :raised(120))]
    expect ["2027-02-15", "2027-03-08"].map(it => week_of(ann, on_date(it)).threshold)
      == [2400, 2100]

    tab.click("Remove the threshold from Feb 22, 2027")
    tab.click("Remove")
    expect week_of(ann).threshold == 2400
  })
}

test "a closed week keeps its threshold" {
  play(() => {
    Office { ann, pat, .. } = Office.with_week_approved()
    pat.send(closing(pat))
    closed = week_of(ann)
    pat.send(Server.firm_settings.set_threshold(last_week, 30, 0))
    expect week_of(ann) == closed
    expect ann.send(Server.firm_settings.set_threshold(last_week, 1, 0)) fails e
      and e.kind is :forbidden
  })
}

test "the firm's time zone says what day it is" with test_tabs {
  play(() => {
    Office { ann, pat, bridge, .. } = Office.with_week_approved()
    unknown = Edit<Text?>.of("UTC", "Mars/Olympus")
    expect pat.send(Server.firm_settings.set_time_zone(unknown)) fails e and e.kind is :invalid

    // It's still Sunday there.
    tab = pat.open_tab("/payroll/settings")
    tab.type("Time zone", "Pacific/Honolulu")
    tab.click("Save time zone")
    expect pat.send(closing(pat)) fails e and e.message == "A week can't be closed until it's over."
    expect ann.send(Server.my_week.add(shift_on("2027-03-01", "08:00-09:00", bridge))) fails e
      and e.message == "You can't enter time for a day that hasn't begun."
  })
}
