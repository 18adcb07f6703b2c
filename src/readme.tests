// Follows README.md's example, press by press. Change the two together.
import test_tabs { BrowserTab, css, open_tab }
import server/scenarios { checkpoint }
import ./account { mailed_code, sign_in_by_form, signed_in }
import ./main { play }

fn accept_invitation(tab: BrowserTab, name: Str, code: Str) {
  tab.visit("/reset#{code}")
  tab.type("Password", "a-long-password")
  tab.click("Set password")
  tab.click("Sign in with it")
  sign_in_by_form(tab, name, "a-long-password")
}

fn add_time(tab: BrowserTab, day: Str, project: Str, stop: Str) {
  tab.click("Add time on {day}")
  tab.type("Project", project)
  tab.type("Start", "08:00")
  tab.type("Stop", stop)
  tab.click("Add")
}

test "the example goes from an empty server to the rows of the export" with scenarios, test_tabs {
  set_time_limit(2m)
  play(() => {
    (tab, since) = (open_tab("/"), checkpoint())
    sign_in_by_form(tab, "admin", "a-password")
    tab.click("People")
    for name in ["Ann", "Lena"] {
      tab.click("Invite someone")
      tab.type("Their name", name)
      tab.type("Their email", "{name.lower_ascii()}@example.com")
      tab.click("Invite")
    }

    tab.click("Projects")
    for (name, code, lead) in [("Bridge", "BR-1", "Lena"), ("Tunnel", "TU-1", "Admin")] {
      tab.click("New project")
      tab.type("Name", name)
      tab.type("Code", code)
      tab.type("Lead", lead)
      tab.click("Add project")
    }

    accept_invitation(tab, "ann", mailed_code("ann", since))
    tab.visit("/?week=2025-01-06")
    add_time(tab, "Monday", "Bridge", "17:00")
    for days in ["Monday to Tuesday", "Tuesday to Wednesday", "Wednesday to Thursday"] {
      tab.click("Copy {days}")
    }

    add_time(tab, "Friday", "Tunnel", "14:00")
    expect tab.texts(css(".stats dd")) == ["42h", "40h", "2h"]
    tab.click("Submit for approval")

    accept_invitation(tab, "lena", mailed_code("lena", since))
    tab.click(css("nav a[href='/approvals']"))
    expect tab.texts(css(".slice-card dd")) == ["36h", "36h", "0h"]
    tab.click("Approve Ann's hours on Bridge")

    tab.click("Sign out")
    sign_in_by_form(tab, "admin", "a-password")
    tab.click(css("nav a[href='/approvals']"))
    tab.click("Approve Ann's hours on Tunnel")

    tab.click("Payroll")
    tab.click("Jan 6 – Jan 12, 2025")
    tab.click("Close Ann's week")
    tab.click("Close for good")
    address = tab.attribute("Export closed", "href") else panic("it's a link")
    expect signed_in("admin").get(address).body.lines() == [
      "Week,Engineer,Email,Code,Project,Regular minutes,Overtime minutes",
      `"2025-01-06","Ann","ann@example.com","BR-1","Bridge","2160","0"`,
      `"2025-01-06","Ann","ann@example.com","TU-1","Tunnel","240","120"`,
    ]
  })
}
