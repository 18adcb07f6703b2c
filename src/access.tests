import calls { Edit, ExportCall, Seen }
import server/access_test { Customer }
import server/request_search
import server/scenarios { TestClient, anonymous }
import server/two_worlds
import ./account { signed_in }
import ./amending
import ./amendment_closing
import ./approvals
import ./firm_settings
import ./main { play }
import ./my_week
import ./night
import ./office {
  Office, approve_all, change_entry, closing, discarding, last_week, send_back, set_zone,
  start_amendment, submit_shift, submit_week, this_week, waiting_for, week_of,
}
import ./payroll
import ./people { invited }
import ./project_hours
import ./projects
import ./shift { Shift, on_date, shift_on }

// This fails if a user can see or change what's another's, or use what's only for payroll. It finds
// each export by itself, and what's meant to be shared is listed here.
test "each route keeps users apart" with scenarios {
  set_time_limit(5m)
  access_test.run(play, set_up_with_amendments, [
    :shared("/_calls/reset/*"),
    :shared("/_calls/projects/list"),
    :shared_input("/_calls/my_week/*", "project_id"),  // Anyone may work on any project.
  ])
}

// The test above lets a `:shared` route send anything. This one plays a scene twice, changing only
// a secret, and fails if any route then sends an outsider something different.
test "only payroll can tell what someone's email address is" with scenarios {
  set_time_limit(5m)
  two_worlds.run(play, worlds => {
    (admin, (bo, _)) = (signed_in("admin"), invited("bo"))
    office = Office.with_week_submitted()
    writes = prying_writes(office)
    _ = worlds.secretly_either(
      owner: admin,
      outsiders: [bo, office.lena, anonymous()],
      () => admin.post_call(Server.people.invite("Eve", "eve@example.com", :engineer)),
      () => admin.post_call(Server.people.invite("Eve", "eva@example.com", :engineer)),
    )

    for outsider in [bo, office.lena, anonymous()] { pry(outsider, office, writes) }
  })
}

test "nobody else can tell what an engineer did on the tunnel, or what its lead said"
    with scenarios {
  set_time_limit(5m)
  two_worlds.run(play, worlds => {
    office = Office.with_week_submitted()
    writes = prying_writes(office)
    Office { ann, lena, theo, tunnel, .. } = office

    // Saturday comes after all of the bridge's hours, so it can't move their charge.
    _ = worlds.secretly(owner: ann, outsiders: [lena, anonymous()], () => {
      send_back(theo, "Add Saturday.")
      ann.post_call(Server.my_week.add(shift_on("2027-02-27", "09:00-12:00", tunnel, "Flood")))
    })

    // A new threshold records the whole week's overtime, which has Saturday in it.
    office.pat.send(Server.firm_settings.set_threshold(last_week, 41, 0))

    // Nor may the id of a later entry give away that there was one before it.
    submit_shift(ann, shift_on("2027-03-01", "08:00-09:00", office.bridge))
    for outsider in [lena, anonymous()] { pry(outsider, office, writes) }
  })
}

test "a lead can't tell how the hours that led to their charge were spent" with scenarios {
  set_time_limit(5m)
  two_worlds.run(play, worlds => {
    office = Office.with_week_approved()
    Office { ann, lena, pat, theo_id, tunnel, .. } = office
    dam = pat.send(Server.projects.add("DA-1", "Dam", theo_id))

    // The bridge's charge is then 30 minutes, and either of the entries below adds an hour to it.
    pat.send(Server.firm_settings.set_threshold(last_week, 43, 0))
    writes = prying_writes(office)
    _ = worlds.secretly_either(
      owner: ann,
      outsiders: [lena],
      () => ann.post_call(Server.my_week.add(shift_on("2027-02-22", "06:00-07:00", tunnel))),
      () => ann.post_call(Server.my_week.add(shift_on("2027-02-25", "20:00-21:00", dam, "Leak"))),
    )

    expect waiting_for(lena).map(it => (it.charge, it.review)) == [(90, :raised(90))]
    pry(lena, office, writes)
  })
}

test "a lead can't tell that there's an amendment which leaves their slice alone" with scenarios {
  set_time_limit(5m)
  two_worlds.run(play, worlds => {
    office = Office.with_week_closed()
    Office { ann, theo, bridge, .. } = office
    writes = prying_writes(office)

    // One amendment is closed and another left open, and neither moves the tunnel's charge.
    _ = worlds.secretly(owner: ann, outsiders: [theo, anonymous()], () => {
      start_amendment(ann)
      office.add_call_out()
      office.see_amendment_through()
      start_amendment(ann)
      ann.post_call(Server.my_week.add(shift_on("2027-02-27", "09:00-12:00", bridge)))
    })

    for outsider in [theo, anonymous()] { pry(outsider, office, writes) }
  })
}

test "a lead can't tell why an amendment was made, or that others came before it" with scenarios {
  set_time_limit(5m)
  two_worlds.run(play, worlds => {
    office = Office.with_week_closed()
    Office { ann, lena, tunnel, .. } = office
    writes = prying_writes(office)
    _ = worlds.secretly_either(
      owner: ann,
      outsiders: [lena],
      () => ann.post_call(Server.amending.start(last_week, "I overslept.")),
      () => {
        start_amendment(ann)
        ann.send(Server.my_week.add(shift_on("2027-02-27", "09:00-12:00", tunnel)))
        office.see_amendment_through()
        ann.post_call(Server.amending.start(last_week, "I was ill."))
      },
    )

    office.correct_monday("09:00-18:00")
    submit_week(ann)
    expect waiting_for(lena).size == 1
    pry(lena, office, writes)
  })
}

test "a deputy can't tell why an amendment was made, or what it did on another project"
    with scenarios {
  set_time_limit(5m)
  two_worlds.run(play, worlds => {
    office = Office.with_second_amendment()
    Office { ann, bridge, .. } = office
    ann.send(discarding(ann))
    ((dina, _), writes) = (office.name_dina(), prying_writes(office))

    // Either of these adds two hours to the tunnel's charge.
    _ = worlds.secretly_either(
      owner: ann,
      outsiders: [dina],
      () => {
        ann.send(Server.amending.start(last_week, "I came in early."))
        ann.post_call(Server.my_week.add(shift_on("2027-02-22", "06:00-08:00", bridge)))
      },
      () => {
        ann.send(Server.amending.start(last_week, "I stayed late."))
        ann.post_call(Server.my_week.add(shift_on("2027-02-23", "18:00-20:00", bridge, "Leak")))
      },
    )

    submit_week(ann)
    expect waiting_for(dina).map(it => it.charge) == [420]
    pry(dina, office, writes)
  })
}

// The writes whose arguments `two_worlds` can't guess, aimed at Ann's week as it is now. Make these
// before the secret, so that a refusal that tells a right guess from a wrong one is noticed.
fn prying_writes(office: Office) -> List<ExportCall<()>> {
  var writes = List<ExportCall<()>>()
  for id in slice_ids(office) {
    seen = Seen.of(office.pat.send(Server.approvals.one(id)).submission)
    writes += [Server.approvals.approve(seen), Server.approvals.send_back(seen, "No.")]
  }

  entries = week_of(office.ann).entries
  writes + [
    closing(office.pat),
    discarding(office.ann),
    Server.amending.start(last_week, "Prying."),
    Server.my_week.submit(last_week, Seen.of(entries.map(it => it.shift))),
    Server.my_week.delete(entries[2].id, Seen.of(entries[2].shift)),
    Server.my_week.copy_day(on_date("2027-02-27"), on_date("2027-02-28")),
    Server.my_week.add(shift_on("2027-02-27", "09:00-12:00", office.tunnel)),
    Server.my_week.copy_day(on_date("2027-02-27"), on_date("2027-02-26")),
  ]
}

fn slice_ids(office: Office) -> List<SliceId> {
  [office.bridge, office.tunnel].map(project_id => office.slice_on(project_id))
}

// Sends those writes, and the other calls that `two_worlds` can't make up.
fn pry(outsider: TestClient, office: Office, writes: [ExportCall<()>]) {
  for id in slice_ids(office) {
    _ = outsider.post_call(Server.approvals.one(id))
    for back in 1..=2 { _ = outsider.post_call(Server.approvals.earlier(id, back)) }
    _ = outsider.post_call(Server.project_hours.report(id.project_id, none))
  }

  _ = outsider.post_call(Server.payroll.one(last_week, office.ann_id))
  _ = outsider.post_call(Server.payroll.one(last_week, office.ann_id, 1))
  _ = outsider.post_call(Server.firm_settings.set_time_zone(Edit<Text?>.of("UTC", "Asia/Tokyo")))
  tuesday = week_of(office.ann).entries.first_where(it => it.shift.date == on_date("2027-02-23"))
    else panic("she worked that day")
  change = Edit.of(tuesday.shift, Shift { ..tuesday.shift, note: "Forged" })
  _ = outsider.post_call(Server.my_week.update(last_week, tuesday.id, change))
  for write in writes { _ = outsider.post_call(write) }
}

// List what a lower role may use after `except`, so that a route that's added later is refused too.
const only_for_admins = """
  /_calls/people/* except /_calls/people/list /_calls/people/invite /_calls/people/withdraw
  /_calls/people/set_disabled
  """

// This is called for each of two users, on one server. If the test can't make an export work, it
// prints a line to add here, and a release waits for that.
fn set_up_users(name: Str) -> Customer {
  ((user, _), (lead, lead_id)) = (invited(name), invited("lead-{name}"))
  (admin, (signed_out, _)) = (signed_in("admin"), invited("old-{name}"))
  expect signed_out.post("/_calls/sign_out", "").status() == 204
  ((clerk, _), (leaver, leaver_id)) =
    (invited("clerk-{name}", :payroll), invited("left-{name}", :payroll))
  administer(name, admin)
  work_a_week(name, user, lead, admin.send(Server.projects.add(name, "Project {name}", lead_id)))
  Customer {
    people: [user, lead],
    staff: [copy admin, copy clerk],  // They may see every user's data.
    staff_only: [
      "/_calls/amendment_closing/*",
      "/_calls/firm_settings/*",
      "/_calls/payroll/*",
      "/_calls/people/*",
      "/_calls/projects/add",
      "/_calls/projects/update",
      "/exports/*",
    ],
    refused: [(signed_out, "/_calls/account/me"), (clerk, only_for_admins)],
    leavers: [(leaver, admin.new_call(Server.people.set_disabled(leaver_id, true)))],
  }
}

// The request search can't get these to save anything without an example.
fn administer(name: Str, admin: TestClient) {
  admin.send(Server.firm_settings.set_threshold(last_week, 40, 0))
  old_zone = admin.send(Server.firm_settings.show()).time_zone
  set_zone(admin, if old_zone == "UTC" { "Europe/Berlin" } else { "America/Santiago" })
  guest_id = admin.send(Server.people.invite("guest-{name}", "guest-{name}@example.com", :engineer))
  admin.send(Server.people.set_role(guest_id, :payroll))
  admin.send(Server.people.withdraw(guest_id))

  // This leaves a mailed code that still works.
  _ = admin.send(Server.people.invite("late-{name}", "late-{name}@example.com", :engineer))
}

// This makes each call whose arguments the test couldn't guess.
fn work_a_week(name: Str, engineer: TestClient, lead: TestClient, project_id: Str) {
  engineer.send(Server.my_week.add(shift_on("2027-02-22", "09:00-17:00", project_id)))
  engineer.send(Server.my_week.copy_day(last_week, this_week))
  submit_week(engineer)
  send_back(lead, "Reason of {name}")
  change_entry(engineer, 0, it => it.note = "Note of {name}")
  submit_week(engineer)
  approve_all(lead)
  submit_week(engineer, this_week)
  engineer.send(Server.my_week.copy_day(last_week, on_date("2027-02-15")))
}

// This also leaves a closed amendment, an open one that waits for the lead, and a night shift.
fn set_up_with_amendments(name: Str) -> Customer {
  customer = set_up_users(name)
  (engineer, lead, officer) = (customer.people[0], customer.people[1], customer.staff[0])
  project_id = week_of(engineer).entries[0].project.id
  week = on_date("2027-02-08")
  starting = Server.amending.start(week, "Mistake of {name}")
  submit_shift(engineer, shift_on("{week}", "09:00-10:00", project_id))
  lead.send(Server.approvals.approve(Seen.of(waiting_for(lead)[0])))
  ready = officer.send(Server.payroll.overview(week)).rows.filter(it => it.may_close)
  officer.send(Server.payroll.close(Seen.of(ready.map(it => it.pay))))

  engineer.send(starting)
  engineer.send(discarding(engineer, week))
  engineer.send(starting)
  submit_shift(engineer, shift_on("{week}", "11:00-12:00", project_id))
  _ = lead.send(Server.approvals.earlier(waiting_for(lead)[0].id, 1))
  lead.send(Server.approvals.approve(Seen.of(waiting_for(lead)[0])))
  approved = officer.send(Server.amendment_closing.list()).filter(it => it.status is :approved)
  officer.send(Server.amendment_closing.close(Seen.of(approved[0].pay)))

  engineer.send(starting)
  submit_shift(engineer, shift_on("{week}", "13:00-14:00", project_id))

  night = shift_on("2027-02-16", "22:00-02:00", project_id, "Night of {name}")
  engineer.send(Server.my_week.add(night))
  _ = engineer.send(Server.night.halves(night.date))

  // Adding a project only works once, so the others can only try it if it comes last.
  ((_, lead_id), (_, deputy_id)) = (invited("second-{name}"), invited("third-{name}"))
  _ = officer.send(Server.projects.add("{name}-2", "Second of {name}", lead_id, deputy_id))
  customer
}

// This can't replay its way to an amendment, so adjustments_export.tests generates those requests.
test "no request breaks a rule or panics" (seed: request_search.Seed) with scenarios {
  set_time_limit(5m)
  request_search.run(play, seed, set_up_users)
}
