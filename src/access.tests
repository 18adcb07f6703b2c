import server/access_test { Customer }
import server/scenarios { anonymous }
import server/two_worlds
import ./account { signed_in }
import ./main { play }
import ./my_week
import ./office { last_week, submit_week }
import ./shift { on_date, shift_on }
import ./people { invited }
import ./projects

// This fails if a user can see or change what's another's, or use what's only for payroll. It finds
// each export by itself, and what's meant to be shared is listed here.
test "each route keeps users apart" with scenarios {
  set_time_limit(5m)
  access_test.run(play, set_up_users, [
    :shared("/_calls/reset/*"),
    :shared("/_calls/projects/list"),
  ])
}

// The test above lets a `:shared` route send anything. This one plays a scene twice, changing only
// a secret, and fails if any route then sends an outsider something different.
test "only payroll can tell what someone's email address is" with scenarios {
  set_time_limit(5m)
  two_worlds.run(play, worlds => {
    (admin, (bo, _)) = (signed_in("admin"), invited("bo"))
    _ = worlds.secretly_either(
      owner: admin,
      outsiders: [bo, anonymous()],
      () => admin.post_call(Server.people.invite("Ann", "ann@example.com", :engineer)),
      () => admin.post_call(Server.people.invite("Ann", "amy@example.com", :engineer)),
    )
  })
}

// List what a lower role may use after `except`, so that a route that's added later is refused too.
const only_for_admins = """
  /_calls/people/* except /_calls/people/list /_calls/people/invite /_calls/people/withdraw
  /_calls/people/set_disabled
  """

// This is called for each of two users, on one server. If the test can't make an export work, it
// prints a line to add here, and a release waits for that.
fn set_up_users(name: Str) -> Customer {
  ((user, user_id), (signed_out, _)) = (invited(name), invited("old-{name}"))
  admin = signed_in("admin")
  project = admin.send(Server.projects.add(name, "Project {name}", user_id))
  user.send(Server.my_week.add(shift_on("2027-02-22", "09:00-17:00", project, "Note of {name}")))
  user.send(Server.my_week.copy_day(last_week, on_date("2027-03-01")))
  submit_week(user)
  expect signed_out.post("/_calls/sign_out", "").status() == 204
  ((clerk, _), (leaver, leaver_id)) =
    (invited("clerk-{name}", :payroll), invited("left-{name}", :payroll))
  Customer {
    people: [user],
    staff: [copy admin, copy clerk],  // They may see every user's data.
    staff_only: ["/_calls/people/*", "/_calls/projects/add", "/_calls/projects/update"],
    refused: [(signed_out, "/_calls/account/me"), (clerk, only_for_admins)],
    leavers: [(leaver, admin.new_call(Server.people.set_disabled(leaver_id, true)))],
  }
}
