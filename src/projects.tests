import test_tabs { css }
import server/scenarios { TestClient }
import ./account { signed_in }
import ./main { play }
import ./people { invited }

pub fn change_project(payroll: TestClient, id: Str, change: fn(edit ProjectDetails)) {
  listed = payroll.send(Server.projects.list())
  saved = (listed.first_where(it => it.label.id == id) else panic("not listed")).details
  var changed = copy saved
  change(edit changed)
  _ = payroll.send(Server.projects.update(id, Edit.of(saved, changed)))
}

test "payroll adds a project, and then renames, hands over and archives it"
    with scenarios, test_tabs {
  play(() => {
    _ = (invited("Lena"), invited("Theo"))
    tab = invited("Pat", :payroll).0.open_tab("/projects")
    expect tab.is_visible("Payroll hasn't set up any projects yet.")
    tab.click("New project")
    tab.type("Name", "Bridge")
    tab.type("Code", "BR-1")
    tab.type("Lead", "Lena")
    tab.click("Add project")
    expect tab.texts(css("tbody td")) == ["Bridge", "BR-1", "Lena", "Active", ""]

    tab.click("Edit Bridge")
    tab.type("Name", "Old bridge")
    tab.type("Lead", "Th")
    tab.click(css("[role=option]", text: "Theo"))
    tab.click("Archived, so that it takes no new weeks")
    tab.click("Save")
    expect tab.texts(css("tbody td")) == ["Old bridge", "BR-1", "Theo", "Archived", ""]
  })
}

test "a project needs its own name and code, and a lead who can sign in" with scenarios {
  play(() => {
    (admin, (_, lena), (_, gone)) = (signed_in("admin"), invited("Lena"), invited("Gus"))
    admin.send(Server.people.set_disabled(gone, true))
    _ = admin.send(Server.projects.add("BR-1", "Bridge", lena))
    expect admin.send(Server.projects.add("br-1 ", "Tunnel", lena)) fails e
      and e.message == "Another project has that code."
    expect admin.send(Server.projects.add("TU-1", "bridge", lena)) fails e
      and e.message == "Another project has that name."
    for lead in [gone, "nobody"] {
      expect admin.send(Server.projects.add("TU-1", "Tunnel", lead)) fails e
        and e.message == "Choose a lead who can sign in."
    }
  })
}

test "not even its lead can change a project" with scenarios, test_tabs {
  play(() => {
    (lena, lena_id) = invited("Lena")
    bridge = signed_in("admin").send(Server.projects.add("BR-1", "Bridge", lena_id))
    tab = lena.open_tab("/projects")
    expect not tab.is_visible("New project") and not tab.is_visible("Edit Bridge")
    expect lena.send(Server.projects.add("TU-1", "Tunnel", lena_id)) fails e
      and e.kind is :forbidden
    expect change_project(lena, bridge, it => it.is_archived = true) fails e
      and e.kind is :forbidden
  })
}
