import test_tabs { open_tab }
import server/scenarios { TestClient, anonymous, checkpoint }
import ./account { mailed_code, signed_in }
import ./main { play }
import ./people
import ./projects { change_project }
import ./reset
import ./roles { Role }

// Returns someone whom the admin has invited, and their account's id.
pub fn invited(name: Str, role: Role = :engineer) -> (TestClient, Text) {
  (admin, since) = (signed_in("admin"), checkpoint())
  id = admin.send(Server.people.invite(name, "{name}@example.com", role))
  anonymous().send(Server.reset.set_password(mailed_code(name, since), "a-password"))
  (signed_in(name), id)
}

fn id_of(staff: TestClient, name: Str) -> Text {
  everyone = staff.send(Server.people.list())
  copy (everyone.first_where(it => it.email == "{name}@example.com") else panic("not listed")).id
}

test "an admin invites someone as payroll, demotes them, and disables them"
    with scenarios, test_tabs {
  play(() => {
    (office, since) = (signed_in("admin").open_tab("/account"), checkpoint())
    office.click("People")
    office.click("Invite someone")
    office.type("Their name", "ann")
    office.type("Their email", "ann@example.com")
    office.type("Their role", "payroll")
    office.click("Invite")
    anonymous().send(Server.reset.set_password(mailed_code("ann", since), "a-password"))

    ann = signed_in("ann")
    expect ann.send(Server.people.list()).size == 2
    office.click("Change ann@example.com")
    office.click("Make engineer")
    expect ann.send(Server.people.list()) fails e and e.kind is :forbidden
    office.click("Change ann@example.com")
    office.click("Disable…")
    office.click("Disable")
    expect ann.send(Server.people.list()) fails e and e.kind is :signed_out
  })
}

test "payroll can't give a role, or change their equals or an admin" with scenarios {
  play(() => {
    ((ann, _), _) = (invited("ann", :payroll), invited("bo", :payroll))
    inviting = Server.people.invite("cy", "cy@example.com", :payroll)
    expect ann.send(inviting) fails e and e.kind is :forbidden
    for person in ann.send(Server.people.list()) {
      expect ann.send(Server.people.set_disabled(person.id, true)) fails e and e.kind is :forbidden
    }
  })
}

test "an admin can disable another, even the first, but not themselves" with scenarios {
  play(() => {
    ((ann, ann_id), first) = (invited("ann", :admin), signed_in("admin"))
    ann.send(Server.people.set_disabled(id_of(ann, "admin"), true))
    expect first.send(Server.people.list()) fails e and e.kind is :signed_out
    expect ann.send(Server.people.set_disabled(ann_id, true)) fails e and e.kind is :forbidden
  })
}

test "an invitation can't be withdrawn from someone who leads a project" with scenarios {
  play(() => {
    admin = signed_in("admin")
    for name in ["ann", "bo"] {
      _ = admin.send(Server.people.invite(name, "{name}@example.com", :engineer))
    }

    _ = admin.send(Server.projects.add("BR-1", "Bridge", id_of(admin, "ann")))
    expect admin.send(Server.people.withdraw(id_of(admin, "ann"))) fails e
      and e.message == "Give Bridge another lead first."
    admin.send(Server.people.withdraw(id_of(admin, "bo")))
    expect admin.send(Server.people.list()).map(it => it.name) == ["Admin", "ann"]
  })
}

test "an invitation can't be withdrawn from a deputy" with scenarios {
  play(() => {
    admin = signed_in("admin")
    dina_id = admin.send(Server.people.invite("dina", "dina@example.com", :engineer))
    tunnel = admin.send(Server.projects.add("TU-1", "Tunnel", id_of(admin, "admin"), dina_id))
    before = admin.send(Server.people.list())
    expect admin.send(Server.people.withdraw(dina_id)) fails e
      and e.message == "Remove or replace Tunnel's deputy first."
    expect admin.send(Server.people.list()) == before

    change_project(admin, tunnel, it => it.deputy_id = none)
    admin.send(Server.people.withdraw(dina_id))
    expect admin.send(Server.people.list()).map(it => it.name) == ["Admin"]
  })
}
