import test_tabs { css }
import server/scenarios { wait }
import ./main { play }
import ./my_week
import ./office { Office }
import ./shift { shift_on }
import ./week_screen { style_of }

test "a lead reads their project's hours, and no other's" with scenarios, test_tabs {
  play(() => {
    Office { lena, theo, bridge, tunnel, .. } = Office.with_week_approved()

    // The twelve weeks begin on December 14.
    for date in ["2026-12-13", "2026-12-14", "2027-02-23", "2027-03-01"] {
      theo.send(Server.my_week.add(shift_on(date, "02:00-07:30", bridge)))
    }

    tab = lena.open_tab("/projects")
    expect tab.texts(css("tbody a")) == ["Bridge"]
    tab.click("Bridge")
    expect tab.texts(css(".stats dd")) == ["34h 30m", "1h 30m", "16h 30m"]
    expect tab.texts(css(".chart .total")) == ["5h 30m", "25h", "5h 30m"]
    expect style_of(tab, ".chart li:nth-child(1) .column") == "height:22%"
    expect style_of(tab, ".chart li:nth-child(11) .overtime") == "height:6%"
    expect tab.texts(css("tbody td")).chunks(5).map(row => row.join("|")) == [
      "Theo|Mar 1 – Mar 7, 2027|Not submitted|5h 30m|0h",
      "Ann|Feb 22 – Feb 28, 2027|Approved|18h|1h 30m",
      "Theo|Feb 22 – Feb 28, 2027|Not submitted|5h 30m|0h",
      "Theo|Dec 14 – Dec 20, 2026|Not submitted|5h 30m|0h",
    ]

    tab.click("Earlier")
    expect tab.texts(css(".stats dd")) == ["5h 30m", "0h", "5h 30m"]
    tab.click("Later")
    expect tab.texts(css(".stats dd"))[0] == "34h 30m" and not tab.is_visible("Later")
    expect lena.send(Server.project_hours.report(tunnel, none)) fails e and e.kind is :forbidden
  })
}

test "the keyboard reaches each week's overtime in the chart" with scenarios, test_tabs {
  play(() => {
    Office { lena, bridge, .. } = Office.with_week_approved()
    tab = lena.open_tab("/projects/{bridge}")
    tab.press_in("Earlier", "tab")
    for _ in 0..10 { tab.press("tab") }
    wait(1s)
    expect tab.is_visible("18h regular, 1h 30m overtime")
  })
}
