import test_tabs { BrowserTab, css }
import server/scenarios { day, move_clock, wait }
import ./account { signed_in }
import ./main { play }
import ./my_week
import ./office { Office, approve_all, closing, own_week, submit_week, week_of }
import ./projects
import ./shift { shift_on }

with scenarios, test_tabs

test "payroll sees who holds up each week, and closes those that are ready" {
  play(() => {
    office = Office.with_week_approved()
    Office { lena, theo, pat, bridge, tunnel, .. } = office
    lena.send(Server.my_week.add(shift_on("2027-02-22", "09:00-11:00", bridge)))
    lena.send(Server.my_week.add(shift_on("2027-02-23", "09:00-10:15", tunnel)))
    submit_week(lena)
    theo.send(Server.my_week.add(shift_on("2027-02-21", "22:00-05:00", bridge)))

    tab = pat.open_tab("/payroll")
    expect tab.texts(css(".stats dd")) == ["48h 15m", "3h 30m", "1", "0 of 3"]
    expect tab.texts(css("tbody td")).chunks(6).map(row => row[..5].join("|")) == [
      "Ann|Approved||40h|3h 30m",
      "Lena|Waiting|Payroll, Theo|3h 15m|0h",
      "Theo|Not submitted|Theo|5h|0h",
    ]
    expect tab.is_visible("No hours from Admin or Pat.")
    expect tab.texts(css(".alert a")) == ["Feb 15 – Feb 21, 2027"]

    tab.click(each("Close all that are ready", "Close Ann's week"))
    tab.click("Close for good")
    expect tab.texts(css(".stats dd"))[2..] == ["0", "1 of 3"]
    expect tab.attribute("Export closed", "href") == "/exports/2027-02-22"

    ann = office.ann.open_tab(own_week)
    expect ann.is_visible("Closed") and ann.count(css(".days button")) == 0
  })
}

test "payroll opens one timesheet, and closes it there" {
  play(() => {
    office = Office.with_week_submitted()
    for lead in [office.lena, office.theo] { approve_all(lead) }
    tab = office.pat.open_tab("/payroll")
    tab.click("Ann")
    expect tab.texts(css(".stats dd")) == ["43h 30m", "40h", "3h 30m"]
    expect tab.count(css(".days button")) == 0
    tab.click("Close this week")
    tab.click("Close for good")
    expect tab.is_visible("Pat closed the week.") and week_of(office.ann).status == :closed
  })
}

test "a week is still to close only if it's over and open" {
  play(() => {
    Office { ann, pat, bridge, .. } = Office.with_week_approved()
    ann.send(Server.my_week.add(shift_on("2027-03-01", "08:00-09:00", bridge)))
    tab = pat.open_tab("/payroll?week=2027-01-06")
    expect tab.is_visible("Nobody has entered hours for this week.")
    expect tab.texts(css(".alert a")) == ["Feb 22 – Feb 28, 2027"]
    pat.send(closing(pat))
    tab.reload()
    expect tab.count(css(".alert")) == 0
  })
}

test "a week that has no hours still tells payroll of the adjustments to pay" {
  play(() => {
    office = Office.with_amendment_started()
    office.add_call_out()
    office.see_amendment_through()
    move_clock(day * 7)
    tab = signed_in("Pat").open_tab("/payroll")
    expect tab.texts(css("h1")) == ["Mar 1 – Mar 7, 2027"]
    expect tab.texts(css(".adjustments"))
      == ["This week has 1 row of adjustments: 0h regular, +2h overtime."]
    expect tab.texts(css(".stats dd"))[..2] == ["0h", "0h"]

    tab.click("Previous week")
    expect tab.texts(css(".adjustments")) == ["This week has no adjustments."]
    expect tab.texts(css(".stats dd"))[..2] == ["40h", "8h"]
  })
}

test "adjustments count once they're closed, even if they come to zero" {
  play(() => {
    office = Office.with_amendment_started()
    office.move_tunnel_to(office.pat.send(Server.projects.add("DA-1", "Dam", office.lena_id)))
    tab = office.pat.open_tab("/payroll?week=2027-03-01")
    expect tab.texts(css(".adjustments")) == ["This week has no adjustments."]
    office.see_amendment_through()
    wait(15s)
    expect tab.texts(css(".adjustments"))
      == ["This week has 2 rows of adjustments: 0h regular, 0h overtime."]
  })
}

test "searching for a status finds the weeks that show it" {
  play(() => {
    Office { theo, pat, bridge, .. } = Office.with_week_approved()
    theo.send(Server.my_week.add(shift_on("2027-02-22", "09:00-11:00", bridge)))
    tab = pat.open_tab("/payroll")
    tab.type("Search", "Not submitted")
    wait(1s)
    expect tab.texts(css("tbody a")) == ["Theo"]
  })
}

test "each table finds a row by what it shows in any column that's searched" {
  play(() => {
    Office { theo, pat, bridge, .. } = Office.with_week_submitted()
    theo.send(Server.my_week.add(shift_on("2027-02-22", "09:00-11:00", bridge)))
    (address, searched_columns) =
      each(("/payroll", 3), ("/people", 3), ("/projects", 3), ("/projects/{bridge}", 1))
    tab = pat.open_tab(address)
    for column in 1..=searched_columns {
      cells = css("tbody td:nth-child({column})")
      for shown in tab.texts(cells) {
        tab.type("Search", shown)
        wait(1s)
        expect tab.texts(cells).has(shown)
      }

      tab.type("Search", "")
      wait(1s)
    }
  })
}

fn each_screen() -> BrowserTab {
  Office { ann, lena, pat, ann_id, bridge, .. } = Office.with_week_submitted()
  (person, address) = each(
    (ann, own_week),
    (lena, "/approvals"),
    (lena, "/projects/{bridge}"),
    (lena, "/projects/{bridge}/2027-02-22/{ann_id}"),
    (pat, "/projects"),
    (pat, "/payroll"),
    (pat, "/payroll/2027-02-22/{ann_id}"),
    (pat, "/payroll/amendments"),
    (pat, "/payroll/settings"),
    (pat, "/people"),
  )

  person.open_tab(address)
}

test "the keyboard can reach every tooltip, but for the bars', which repeat the entries" {
  play(() => {
    expect each_screen().count(css("[data-tip]:not(a, button, [tabindex='0'], .bar)")) == 0
  })
}

// A phone stretches a header's buttons, so one with no background would float in its row.
test "every button in a screen's header has a background" {
  play(() => { expect each_screen().count(css("main > header .ghost")) == 0 })
}

test "on a phone, the button beside the arrows is drawn from the left edge" {
  play(() => {
    (address, button) = each(("/payroll", "Settings"), (own_week, "Go to this week"))
    tab = Office().pat.open_tab(address)
    tab.resize(390, 800)
    expect tab.bounding_box(button).x == tab.bounding_box(css("h1")).x
    expect tab.attribute(button, "class") == "button"
  })
}
