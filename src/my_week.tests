import tasks
import server/scenarios { anonymous, kill, start }
import ./main { play }
import ./office { Office, last_week, submit_week, week_of }
import ./projects { change_project }
import ./shift { on_date, shift_on }

with scenarios

test "overtime follows the order of the work, and not of the typing" {
  play(() => {
    office = Office()
    office.work_last_week()
    shown = week_of(office.ann)
    expect shown.entries.map(it => it.overtime) == [0, 0, 0, 0, 120, 90]
    expect shown.slices.map(it => "{it.project.name} {it.regular} {it.charge}")
      == ["Bridge 1080 90", "Tunnel 1320 120"]
  })
}

test "time is refused if it overlaps, is still to come, or has no project" {
  play(() => {
    Office { ann, bridge, tunnel, .. } = Office()
    ann.send(Server.my_week.add(shift_on("2027-03-01", "05:00-09:00", bridge)))
    for (typed, message) in [
      (
        shift_on("2027-03-01", "08:59-10:00", tunnel),
        "That overlaps your entry from 05:00 to 09:00 on Monday.",
      ),
      (
        shift_on("2027-02-28", "22:00-06:00", tunnel),
        "That overlaps your entry from 05:00 to 09:00 on Monday.",
      ),
      (
        shift_on("2027-03-02", "09:00-10:00", tunnel),
        "You can't enter time for a day that hasn't begun.",
      ),
      (shift_on("2027-03-01", "10:00-11:00", "dam"), "There's no such project."),
    ] {
      expect ann.send(Server.my_week.add(typed)) fails e and e.message == message
    }

    // Not even the first half of the night shift was saved.
    expect week_of(ann).entries.is_empty()
  })
}

test "of overlapping entries that are sent at once, only one is saved" {
  play(() => {
    Office { ann, bridge, .. } = Office()
    simulate(only: [], () => {
      times = ["09:00-12:00", "10:00-13:00", "11:00-14:00"]
      replies = tasks.map_index(
        3,
        i => ann.post_call(Server.my_week.add(shift_on("2027-02-22", times[i], bridge))),
      )
      expect replies.count(reply => reply.status() == 200) == 1
      expect week_of(ann).entries.size == 1
    })
  })
}

test "an entry is saved once, even if it's sent again after a restart" {
  play(() => {
    Office { ann, bridge, .. } = Office()
    same_call = ann.with_header("idempotency-key", "k1")
    adding = Server.my_week.add(shift_on("2027-02-22", "09:00-12:00", bridge))
    same_call.send(adding)
    kill()
    start([])
    same_call.send(adding)
    expect week_of(ann).entries.size == 1
  })
}

test "an archived project takes corrections, but no new weeks" {
  play(() => {
    office = Office()
    office.work_last_week()
    change_project(office.pat, office.bridge, it => it.is_archived = true)
    office.correct_monday("08:00-16:00")
    expect office.ann.send(Server.my_week.copy_day(last_week, on_date("2027-03-01"))) fails e
      and e.message == "Bridge has been archived."
  })
}

test "a screen that's out of date can't delete or submit what it hasn't shown" {
  play(() => {
    office = Office()
    office.work_last_week()
    seen = week_of(office.ann).entries
    office.correct_monday("08:00-16:00")
    expect office.ann.send(Server.my_week.delete(seen[0].id, Seen.of(seen[0].shift))) fails e
      and e.code == "changed_elsewhere"
    submitting = Server.my_week.submit(last_week, Seen.of(seen.map(it => it.shift)))
    expect office.ann.send(submitting) fails e and e.code == "changed_elsewhere"
    submit_week(office.ann)
    expect week_of(office.ann).status == :waiting
  })
}

test "nobody else can change an engineer's entry" {
  play(() => {
    office = Office()
    office.work_last_week()
    before = week_of(office.ann)
    monday = before.entries[0]
    change = Edit.of(monday.shift, Shift { ..monday.shift, note: "Forged" })
    for other in [office.lena, office.pat, anonymous()] {
      expect other.send(Server.my_week.update(last_week, monday.id, change)) fails _
      _ = other.post_call(Server.my_week.delete(monday.id, Seen.of(monday.shift)))
    }

    expect week_of(office.ann) == before
  })
}
