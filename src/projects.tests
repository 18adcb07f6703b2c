import tasks
import test_tabs { css }
import server/scenarios { TestClient }
import ./account { signed_in }
import ./main { play }
import ./office { Office }
import ./people { invited }

pub fn change_project(payroll: TestClient, id: Str, change: fn(edit ProjectDetails)) {
  listed = payroll.send(Server.projects.list())
  saved = (listed.first_where(it => it.label.id == id) else panic("not listed")).details
  var changed = copy saved
  change(edit changed)
  _ = payroll.send(Server.projects.update(id, Edit.of(saved, changed)))
}

test "payroll adds a project, and then renames, hands over and archives it"
    with scenarios, test_tabs {
  play(() => {
    _ = (invited("Lena"), invited("Theo"))
    tab = invited("Pat", :payroll).0.open_tab("/projects")
    expect tab.is_visible("Payroll hasn't set up any projects yet.")
    tab.click("New project")
    tab.type("Name", "Bridge")
    tab.type("Code", "BR-1")
    tab.type("Lead", "Lena")
    tab.click("Add project")
    expect tab.texts(css("tbody td")) == ["Bridge", "BR-1", "Lena", "", "Active", ""]

    tab.click("Edit Bridge")
    tab.type("Name", "Old bridge")
    tab.type("Lead", "Th")
    tab.click(css("[role=option]", text: "Theo"))
    tab.click("Archived, so that it takes no new weeks")
    tab.click("Save")
    expect tab.texts(css("tbody td")) == ["Old bridge", "BR-1", "Theo", "", "Archived", ""]
  })
}

test "a project needs its own name and code, and a lead who can sign in" with scenarios {
  play(() => {
    (admin, (_, lena), (_, gone)) = (signed_in("admin"), invited("Lena"), invited("Gus"))
    admin.send(Server.people.set_disabled(gone, true))
    _ = admin.send(Server.projects.add("BR-1", "Bridge", lena))
    expect admin.send(Server.projects.add("br-1 ", "Tunnel", lena)) fails e
      and e.message == "Another project has that code."
    expect admin.send(Server.projects.add("TU-1", "bridge", lena)) fails e
      and e.message == "Another project has that name."
    for lead in [gone, "nobody"] {
      expect admin.send(Server.projects.add("TU-1", "Tunnel", lead)) fails e
        and e.message == "Choose a lead who can sign in."
    }
  })
}

test "not even its lead can change a project" with scenarios, test_tabs {
  play(() => {
    (lena, lena_id) = invited("Lena")
    bridge = signed_in("admin").send(Server.projects.add("BR-1", "Bridge", lena_id))
    tab = lena.open_tab("/projects")
    expect not tab.is_visible("New project") and not tab.is_visible("Edit Bridge")
    expect lena.send(Server.projects.add("TU-1", "Tunnel", lena_id)) fails e
      and e.kind is :forbidden
    expect change_project(lena, bridge, it => it.is_archived = true) fails e
      and e.kind is :forbidden
  })
}

// Each project's lead and deputy.
fn approvers(person: TestClient) -> List<(Text, Text)> {
  person.send(Server.projects.list()).map(it => (it.lead, it.deputy))
}

test "neither its lead nor its deputy chooses a project's deputy" with scenarios {
  play(() => {
    office = Office()
    Office { ann, theo, ann_id, theo_id, tunnel, .. } = office
    (dina, _) = office.name_dina()
    for person in [theo, dina] {
      for choice in [some(ann_id), none] {
        expect change_project(person, tunnel, it => it.deputy_id = choice) fails e
          and e.kind is :forbidden
      }

      expect person.send(Server.projects.add("DA-1", "Dam", theo_id, ann_id)) fails e
        and e.kind is :forbidden
    }

    expect approvers(ann) == [("Lena", ""), ("Theo", "Dina")]
  })
}

test "a save that makes one person both lead and deputy is refused whole, but a swap works"
    with scenarios {
  play(() => {
    office = Office()
    Office { pat, theo_id, tunnel, .. } = office
    (_, dina_id) = office.name_dina()
    (before, refusal) =
      (pat.send(Server.projects.list()), "The lead and the deputy have to be different people.")
    for both in [theo_id, dina_id] {
      expect change_project(pat, tunnel, it => {
        it = ProjectDetails { name: "Subway", lead_id: both, deputy_id: both, is_archived: true }
      }) fails e and e.message == refusal

      expect pat.send(Server.projects.add("DA-1", "Dam", both, both)) fails e
        and e.message == refusal
    }

    expect pat.send(Server.projects.list()) == before
    change_project(pat, tunnel, it => {
      it.lead_id = dina_id
      it.deputy_id = theo_id
    })

    expect approvers(pat) == [("Lena", ""), ("Dina", "Theo")]
  })
}

test "a new deputy has to be able to sign in, but one who is disabled later can stay"
    with scenarios, test_tabs {
  play(() => {
    office = Office()
    Office { pat, theo_id, bridge, tunnel, .. } = office
    (_, dina_id) = office.name_dina()
    pat.send(Server.people.set_disabled(dina_id, true))
    for deputy_id in [dina_id, "nobody", ""] {
      expect change_project(pat, bridge, it => it.deputy_id = deputy_id) fails e
        and e.message == "Choose a deputy who can sign in."
      expect pat.send(Server.projects.add("DA-1", "Dam", theo_id, deputy_id)) fails e
        and e.message == "Choose a deputy who can sign in."
    }

    tab = pat.open_tab("/projects")
    tab.click("Edit Tunnel")
    tab.type("Name", "Subway")
    tab.click("Save")
    expect tab.is_visible("Edit Subway")
    expect approvers(pat) == [("Lena", ""), ("Theo", "Dina")]
  })
}

test "two officers can't make one person lead and deputy by saving at once" with scenarios {
  play(() => {
    Office { pat, ann_id, tunnel, .. } = Office()
    (admin, saved) = (signed_in("admin"), copy pat.send(Server.projects.list())[1].details)
    simulate(only: [], () => {
      saves = [
        (pat, ProjectDetails { ..saved, lead_id: ann_id }),
        (admin, ProjectDetails { ..saved, deputy_id: ann_id }),
      ]
      replies = tasks.map(saves, ((officer, details)) => {
        officer.post_call(Server.projects.update(tunnel, Edit.of(saved, details)))
      })

      expect replies.count(reply => reply.status() == 200) == 1
      expect approvers(pat)[1] is ("Ann", "") | ("Theo", "Ann")
    })
  })
}

test "payroll adds a project with a deputy, and then swaps, replaces and removes them"
    with scenarios, test_tabs {
  play(() => {
    _ = (invited("Dina"), invited("Theo"))
    tab = invited("Pat", :payroll).0.open_tab("/projects")
    tab.click("New project")
    tab.type("Name", "Tunnel")
    tab.type("Code", "TU-1")
    tab.type("Lead", "Theo")
    tab.type("Deputy", "Theo")
    tab.click("Add project")
    expect tab.is_visible("The lead and the deputy have to be different people.")
    tab.type("Deputy", "Dina")
    tab.click("Add project")
    expect tab.texts(css("tbody td"))[2..4] == ["Theo", "Dina"]

    for (lead, deputy) in [("Dina", "Theo"), ("Dina", "Pat"), ("Dina", ""), ("Theo", "Dina")] {
      tab.click("Edit Tunnel")
      tab.type("Lead", lead)
      tab.type("Deputy", deputy)
      tab.click("Save")
      expect tab.texts(css("tbody td"))[2..4] == [lead, deputy]
    }
  })
}

test "each picker offers those who can sign in, with the addresses of any who share a name"
    with scenarios, test_tabs {
  play(() => {
    Office { pat, ann_id, .. } = Office()
    _ = pat.send(Server.people.invite("Lena", "lena2@example.com", :engineer))
    pat.send(Server.people.set_disabled(ann_id, true))
    tab = pat.open_tab("/projects")
    tab.click(each("New project", "Edit Tunnel"))
    (picker, options) = (each("Lead", "Deputy"), css("[role=option]"))
    tab.type(picker, "Le")
    expect tab.texts(options) == ["Lena (Lena@example.com)", "Lena (lena2@example.com)"]
    tab.type(picker, "Th")
    expect tab.texts(options) == ["Theo"]
    tab.type(picker, "Ann")
    expect tab.texts(options).is_empty()
  })
}

test "an engineer sees each project's deputy, on a phone too" with scenarios, test_tabs {
  play(() => {
    office = Office()
    _ = office.name_dina()
    tab = office.ann.open_tab("/projects")
    width = each(1280, 390)
    tab.resize(width, 800)
    box = tab.bounding_box(css("td", text: "Dina"))
    expect box.width > 0.0 and box.x + box.width <= F64(width)
  })
}
