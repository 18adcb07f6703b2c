import test_tabs { css }
import server/scenarios { TestClient, wait }
import ./main { play }
import ./my_week
import ./office { Office, start_amendment }
import ./projects
import ./shift { shift_on }
import ./week_screen { style_of }

test "a lead reads their project's hours, and no other's" with scenarios, test_tabs {
  play(() => {
    Office { lena, theo, bridge, tunnel, .. } = Office.with_week_approved()

    // The twelve weeks begin on December 14.
    for date in ["2026-12-13", "2026-12-14", "2027-02-23", "2027-03-01"] {
      theo.send(Server.my_week.add(shift_on(date, "02:00-07:30", bridge)))
    }

    tab = lena.open_tab("/projects")
    expect tab.texts(css("tbody a")) == ["Bridge"]
    tab.click("Bridge")
    expect tab.texts(css(".stats dd")) == ["34h 30m", "1h 30m", "16h 30m"]
    expect tab.texts(css(".chart .total")) == ["5h 30m", "25h", "5h 30m"]
    expect style_of(tab, ".chart li:nth-child(1) .column") == "height:22%"
    expect style_of(tab, ".chart li:nth-child(11) .overtime") == "height:6%"
    expect tab.texts(css("tbody td")).chunks(5).map(row => row.join("|")) == [
      "Theo|Mar 1 – Mar 7, 2027|Not submitted|5h 30m|0h",
      "Ann|Feb 22 – Feb 28, 2027|Approved|18h|1h 30m",
      "Theo|Feb 22 – Feb 28, 2027|Not submitted|5h 30m|0h",
      "Theo|Dec 14 – Dec 20, 2026|Not submitted|5h 30m|0h",
    ]

    tab.click("Earlier")
    expect tab.texts(css(".stats dd")) == ["5h 30m", "0h", "5h 30m"]
    tab.click("Later")
    expect tab.texts(css(".stats dd"))[0] == "34h 30m" and not tab.is_visible("Later")
    expect lena.send(Server.project_hours.report(tunnel, none)) fails e and e.kind is :forbidden
  })
}

test "the keyboard reaches each week's overtime in the chart" with scenarios, test_tabs {
  play(() => {
    Office { lena, bridge, .. } = Office.with_week_approved()
    tab = lena.open_tab("/projects/{bridge}")
    tab.press_in("Earlier", "tab")
    for _ in 0..10 { tab.press("tab") }
    wait(1s)
    expect tab.is_visible("18h regular, 1h 30m overtime")
  })
}

// Each row's regular minutes, its charge, and whether it's marked as amended.
fn figures(lead: TestClient, project_id: Str) -> List<(Int, Int, Bool)> {
  report = lead.send(Server.project_hours.report(project_id, none))
  report.rows.map(row => (row.regular, row.charge, row.is_amended))
}

test "a report has the latest closed figures, and marks them while they differ" with scenarios {
  play(() => {
    office = Office.with_amendment_started()
    Office { ann, theo, tunnel, .. } = office
    office.correct_monday("08:00-15:00")
    expect figures(theo, tunnel) == [(0, 480, false)]
    office.see_amendment_through()
    expect figures(theo, tunnel) == [(180, 300, true)]

    start_amendment(ann)
    office.correct_monday("08:00-18:00")
    expect figures(theo, tunnel) == [(180, 300, true)]
    office.see_amendment_through()
    expect figures(theo, tunnel) == [(0, 480, false)]
  })
}

test "a report keeps a week that's amended to nothing" with scenarios {
  play(() => {
    office = Office.with_amendment_started()
    Office { ann, lena, theo, bridge, tunnel, .. } = office
    office.move_tunnel_to(bridge)
    office.see_amendment_through()
    start_amendment(ann)
    office.delete_all_on(bridge)
    office.see_amendment_through()
    expect figures(lena, bridge) == [(0, 0, true)] and figures(theo, tunnel) == [(0, 0, true)]
  })
}

test "a project that only an amendment has is counted once that's closed" with scenarios {
  play(() => {
    office = Office.with_amendment_started()
    Office { theo, pat, theo_id, .. } = office
    dam = pat.send(Server.projects.add("DA-1", "Dam", theo_id))
    office.move_tunnel_to(dam)
    report = Server.project_hours.report(dam, none)
    expect figures(theo, dam).is_empty()
    expect theo.send(report).being_amended.map(it => it.id) == [office.slice_on(dam)]
    office.see_amendment_through()
    expect figures(theo, dam) == [(0, 480, true)] and theo.send(report).being_amended.is_empty()
  })
}
