// An engineer starts, corrects, submits and discards an amendment.
import calls { Edit, Seen }
import tasks
import time
import server/scenarios { TestClient }
import ./firm_settings
import ./main { play }
import ./my_week
import ./office {
  Office, approve_all, closing, discarding, last_week, start_amendment, submit_shift, submit_week,
  this_week, week_of,
}
import ./projects { change_project }
import ./reminders { Reminder }
import ./shift { Shift, on_date, shift_on }
import ./payroll

with scenarios

fn totals(engineer: TestClient, week: time.Date = last_week) -> List<Text> {
  week_of(engineer, week).slices.map(it => "{it.project.name} {it.regular} {it.charge}")
}

test "an amendment takes the corrections, and the week reads as it was closed" {
  play(() => {
    office = Office.with_week_closed()
    Office { ann, pat, ann_id, .. } = office
    closed = week_of(ann)
    start_amendment(ann)
    begun = week_of(ann)
    expect begun.entries == closed.entries and begun.events.is_empty() and begun.status == :draft
    expect begun.slices.map(it => it.approver) == [:person("Lena"), :person("Theo")]

    office.correct_monday("08:00-15:00")
    expect totals(ann) == ["Bridge 2220 0", "Tunnel 180 300"]
    expect pat.send(Server.payroll.one(last_week, ann_id, 1)).sheet == week_of(ann)
    first = ann.send(Server.my_week.show(last_week, 0))
    expect first.has_open_amendment and first.closed_amendments == 0
    expect first.entries == closed.entries and first.events == closed.events
    expect ann.send(Server.my_week.show(last_week, each(-1, 2))) fails e and e.kind is :not_found
  })
}

test "an amendment needs a closed week, a reason, and no other that's open" {
  play(() => {
    ann = Office.with_week_closed().ann
    expect start_amendment(ann, this_week) fails e
      and e.message == "That week is still open, so it needs no amendment."
    starting = ann.new_call(Server.amending.start(last_week, "REASON"))
    for reason in ["", "  ", "é".repeat(501)] {
      expect ann.post(starting.path, starting.body.replace("REASON", reason)).status() == 400
    }

    ann.send(Server.amending.start(last_week, "é".repeat(500)))
    expect start_amendment(ann) fails e and e.message == "That week already has an open amendment."
  })
}

test "of two amendments that are started at once, only one is saved" {
  play(() => {
    ann = Office.with_week_closed().ann
    simulate(only: [], () => {
      replies = tasks.map_index(2, i => ann.post_call(Server.amending.start(last_week, "{i}")))
      expect replies.count(reply => reply.status() == 200) == 1 and week_of(ann).version == 1
    })
  })
}

test "an amendment refuses an overlap, a newly archived project, and a submission of no change" {
  play(() => {
    Office { ann, pat, theo_id, bridge, .. } = Office.with_amendment_started()
    dam = pat.send(Server.projects.add("DA-1", "Dam", theo_id))
    for id in [bridge, dam] { change_project(pat, id, it => it.is_archived = true) }
    expect ann.send(Server.my_week.add(shift_on("2027-02-22", "17:00-19:00", bridge))) fails e
      and e.message == "That overlaps your entry from 08:00 to 18:00 on Monday."
    expect ann.send(Server.my_week.add(shift_on("2027-02-22", "18:00-19:00", dam))) fails e
      and e.message == "Dam has been archived."
    expect submit_week(ann) fails e and e.message.starts_with("That amendment changes nothing.")
    ann.send(Server.my_week.add(shift_on("2027-02-22", "18:00-19:00", bridge)))
  })
}

test "nobody else can start, edit, submit or discard an engineer's amendment" {
  play(() => {
    office = Office.with_week_closed()
    other = each(office.pat, office.lena)
    expect start_amendment(other) fails _
    start_amendment(office.ann)
    office.correct_monday("08:00-15:00")
    before = week_of(office.ann)
    monday = before.entries[0]
    change = Edit.of(monday.shift, Shift { ..monday.shift, note: "Forged" })
    expect other.send(Server.my_week.update(last_week, monday.id, change)) fails _
    expect other.send(
      Server.my_week.submit(last_week, Seen.of(before.entries.map(it => it.shift)))
    ) fails _
    expect other.send(discarding(office.ann)) fails _
    expect week_of(office.ann) == before
  })
}

test "an engineer is reminded of an amendment until it's submitted, even one with no hours" {
  play(() => {
    office = Office.with_amendment_started()
    listing = Server.reminders.list()
    expect office.ann.send(listing) == [Reminder { week: last_week, unsent: :unchanged_amendment }]
    expect office.lena.send(listing).is_empty()
    for id in [office.bridge, office.tunnel] { office.delete_all_on(id) }
    expect office.ann.send(listing) == [Reminder { week: last_week, unsent: :amendment }]
    submit_week(office.ann)
    expect office.ann.send(listing).is_empty() and week_of(office.ann).status == :approved
  })
}

test "an amendment keeps the threshold that its week closed with, and gains no step" {
  play(() => {
    Office { ann, pat, tunnel, .. } = Office.with_week_closed()
    pat.send(Server.firm_settings.set_threshold(last_week, 60, 0))
    start_amendment(ann)
    pat.send(Server.firm_settings.set_threshold(last_week, 50, 0))
    expect week_of(ann).threshold == 2400 and week_of(ann).events.is_empty()
    ann.send(Server.my_week.add(shift_on("2027-02-27", "09:00-11:00", tunnel)))
    expect totals(ann) == ["Bridge 2400 0", "Tunnel 0 600"]
  })
}

test "Sunday night is shared by an amendment and an open week, whose piece outlasts it" {
  play(() => {
    Office { ann, tunnel, .. } = Office.with_week_closed()
    (closed, night) =
      (week_of(ann), Server.my_week.add(shift_on("2027-02-28", "22:00-02:00", tunnel)))
    expect ann.send(night) fails e
      and e.message
        == "That shift needs an amendment to the week of Feb 22, 2027, which payroll has closed."
    expect week_of(ann) == closed and totals(ann, this_week).is_empty()

    start_amendment(ann)
    ann.send(night)
    expect totals(ann) == ["Bridge 2400 0", "Tunnel 0 600"]
    submit_week(ann)
    ann.send(discarding(ann))
    expect week_of(ann) == closed and totals(ann, this_week) == ["Tunnel 120 0"]
    expect ann.send(Server.reminders.list()).is_empty()
  })
}

test "a night between two closed weeks needs an amendment to each" {
  play(() => {
    Office { ann, lena, pat, bridge, .. } = Office.with_week_closed()
    earlier = on_date("2027-02-15")
    submit_shift(ann, shift_on("2027-02-15", "09:00-10:00", bridge))
    approve_all(lena)
    pat.send(closing(pat, earlier))

    night = Server.my_week.add(shift_on("2027-02-21", "22:00-01:00", bridge))
    expect ann.send(night) fails e
      and e.message.contains("to the week of Feb 15, 2027 and the week of Feb 22, 2027, which")
    start_amendment(ann, earlier)
    expect ann.send(night) fails e and e.message.contains("to the week of Feb 22, 2027, which")
    start_amendment(ann)
    ann.send(night)
    expect totals(ann, earlier) == ["Bridge 180 0"] and totals(ann)[0] == "Bridge 2400 60"
  })
}

test "a screen that's out of date can't discard what it hasn't shown" {
  play(() => {
    office = Office.with_amendment_started()
    stale = discarding(office.ann)
    office.correct_monday("08:00-15:00")
    expect office.ann.send(stale) fails e and e.code == "changed_elsewhere"
  })
}

test "an amendment that's been discarded can't be discarded again, or opened" {
  play(() => {
    Office { ann, pat, ann_id, .. } = Office.with_amendment_started()
    call = discarding(ann)
    ann.send(call)
    expect ann.send(call) fails e
      and e.kind is :not_found
      and e.message == "That week has no amendment."
    why = "There's no such amendment. It may have been discarded."
    expect ann.send(Server.my_week.show(last_week, 1)) fails e
      and e.kind is :not_found
      and e.message == why
    expect pat.send(Server.payroll.one(last_week, ann_id, 1)) fails e
      and e.kind is :not_found
      and e.message == why
  })
}
