import calls { Edit, Seen }
import server/access_test { Customer }
import server/request_search
import server/scenarios { TestClient, anonymous }
import server/two_worlds
import ./account { signed_in }
import ./approvals
import ./firm_settings
import ./main { play }
import ./my_week
import ./office { Office, approve_all, last_week, submit_week, waiting_for, week_of }
import ./payroll
import ./people { invited }
import ./project_hours
import ./projects
import ./shift { Shift, on_date, shift_on }

// This fails if a user can see or change what's another's, or use what's only for payroll. It finds
// each export by itself, and what's meant to be shared is listed here.
test "each route keeps users apart" with scenarios {
  set_time_limit(5m)
  access_test.run(play, set_up_users, [
    :shared("/_calls/reset/*"),
    :shared("/_calls/projects/list"),
    :shared_input("/_calls/my_week/*", "project_id"),  // Anyone may work on any project.
  ])
}

// The test above lets a `:shared` route send anything. This one plays a scene twice, changing only
// a secret, and fails if any route then sends an outsider something different.
test "only payroll can tell what someone's email address is" with scenarios {
  set_time_limit(5m)
  two_worlds.run(play, worlds => {
    (admin, (bo, _)) = (signed_in("admin"), invited("bo"))
    _ = worlds.secretly_either(
      owner: admin,
      outsiders: [bo, anonymous()],
      () => admin.post_call(Server.people.invite("Ann", "ann@example.com", :engineer)),
      () => admin.post_call(Server.people.invite("Ann", "amy@example.com", :engineer)),
    )
  })
}

test "nobody else can tell what an engineer did on the tunnel, or what its lead said"
    with scenarios {
  set_time_limit(5m)
  two_worlds.run(play, worlds => {
    Office { ann, lena, theo, ann_id, bridge, tunnel, .. } = Office.with_week_submitted()

    // Saturday comes after all of the bridge's hours, so it can't move their charge.
    _ = worlds.secretly(owner: ann, outsiders: [lena, anonymous()], () => {
      theo.send(Server.approvals.send_back(Seen.of(waiting_for(theo)[0]), "Add Saturday."))
      ann.post_call(Server.my_week.add(shift_on("2027-02-27", "09:00-12:00", tunnel, "Flood")))
    })

    for project_id in [bridge, tunnel] {
      _ = lena.post_call(Server.approvals.one(SliceId {
        week: last_week,
        engineer_id: ann_id,
        project_id,
      }))

      _ = lena.post_call(Server.project_hours.report(project_id, none))
    }

    _ = lena.post_call(Server.payroll.one(last_week, ann_id))
    approve_all(lena)
  })
}

// List what a lower role may use after `except`, so that a route that's added later is refused too.
const only_for_admins = """
  /_calls/people/* except /_calls/people/list /_calls/people/invite /_calls/people/withdraw
  /_calls/people/set_disabled
  """

// This is called for each of two users, on one server. If the test can't make an export work, it
// prints a line to add here, and a release waits for that.
fn set_up_users(name: Str) -> Customer {
  ((user, _), (lead, lead_id)) = (invited(name), invited("lead-{name}"))
  (admin, (signed_out, _)) = (signed_in("admin"), invited("old-{name}"))
  expect signed_out.post("/_calls/sign_out", "").status() == 204
  ((clerk, _), (leaver, leaver_id)) =
    (invited("clerk-{name}", :payroll), invited("left-{name}", :payroll))
  admin.send(Server.firm_settings.set_threshold(last_week, 40, 0))
  work_a_week(name, user, lead, admin.send(Server.projects.add(name, "Project {name}", lead_id)))
  Customer {
    people: [user, lead],
    staff: [copy admin, copy clerk],  // They may see every user's data.
    staff_only: [
      "/_calls/firm_settings/*",
      "/_calls/payroll/*",
      "/_calls/people/*",
      "/_calls/projects/add",
      "/_calls/projects/update",
      "/exports/*",
    ],
    refused: [(signed_out, "/_calls/account/me"), (clerk, only_for_admins)],
    leavers: [(leaver, admin.new_call(Server.people.set_disabled(leaver_id, true)))],
  }
}

// This makes each call whose arguments the test couldn't guess.
fn work_a_week(name: Str, engineer: TestClient, lead: TestClient, project_id: Str) {
  engineer.send(Server.my_week.add(shift_on("2027-02-22", "09:00-17:00", project_id)))
  engineer.send(Server.my_week.copy_day(last_week, on_date("2027-03-01")))
  submit_week(engineer)
  lead.send(Server.approvals.send_back(Seen.of(waiting_for(lead)[0]), "Reason of {name}"))
  monday = copy week_of(engineer).entries[0]
  change = Edit.of(monday.shift, Shift { ..monday.shift, note: "Note of {name}" })
  _ = engineer.send(Server.my_week.update(last_week, monday.id, change))
  submit_week(engineer)
  approve_all(lead)
  submit_week(engineer, on_date("2027-03-01"))
  engineer.send(Server.my_week.copy_day(last_week, on_date("2027-02-15")))
}

test "no request breaks a rule or panics" (seed: request_search.Seed) with scenarios {
  set_time_limit(5m)
  request_search.run(play, seed, set_up_users)
}
