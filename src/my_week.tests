import tasks
import server/scenarios { anonymous, kill, start }
import ./firm_settings
import ./main { play }
import ./office { Office, last_week, set_zone, submit_week, this_week, week_of }
import ./projects { change_project }
import ./shift { on_date, shift_on }

with scenarios

test "overtime follows the order of the work, and not of the typing" {
  play(() => {
    office = Office()
    office.work_last_week()
    shown = week_of(office.ann)
    expect shown.entries.map(it => it.overtime) == [0, 0, 0, 0, 120, 90]
    expect shown.slices.map(it => "{it.project.name} {it.regular} {it.charge}")
      == ["Bridge 1080 90", "Tunnel 1320 120"]
  })
}

test "time is refused if it overlaps, is still to come, or has no project" {
  play(() => {
    Office { ann, bridge, tunnel, .. } = Office()
    ann.send(Server.my_week.add(shift_on("2027-03-01", "05:00-09:00", bridge)))
    for (typed, message) in [
      (
        shift_on("2027-03-01", "08:59-10:00", tunnel),
        "That overlaps your entry from 05:00 to 09:00 on Monday.",
      ),
      (
        shift_on("2027-02-28", "22:00-06:00", tunnel),
        "That overlaps your entry from 05:00 to 09:00 on Monday.",
      ),
      (
        shift_on("2027-03-02", "09:00-10:00", tunnel),
        "You can't enter time for a day that hasn't begun.",
      ),
      (shift_on("2027-03-01", "10:00-11:00", "dam"), "There's no such project."),
    ] {
      expect ann.send(Server.my_week.add(typed)) fails e and e.message == message
    }

    // Not even the first half of the night shift was saved.
    expect week_of(ann).entries.is_empty()
  })
}

test "of overlapping entries that are sent at once, only one is saved" {
  play(() => {
    Office { ann, bridge, .. } = Office()
    simulate(only: [], () => {
      times = ["09:00-12:00", "10:00-13:00", "11:00-14:00"]
      replies = tasks.map_index(
        3,
        i => ann.post_call(Server.my_week.add(shift_on("2027-02-22", times[i], bridge))),
      )
      expect replies.count(reply => reply.status() == 200) == 1
      expect week_of(ann).entries.size == 1
    })
  })
}

test "an entry is saved once, even if it's sent again after a restart" {
  play(() => {
    Office { ann, bridge, .. } = Office()
    same_call = ann.with_header("idempotency-key", "k1")
    adding = Server.my_week.add(shift_on("2027-02-22", "09:00-12:00", bridge))
    same_call.send(adding)
    kill()
    start([])
    same_call.send(adding)
    expect week_of(ann).entries.size == 1
  })
}

test "copying a day repeats its own entries without their notes, and not a night's morning" {
  play(() => {
    Office { ann, bridge, tunnel, .. } = Office()
    ann.send(Server.my_week.add(shift_on("2027-02-22", "08:00-12:00", bridge, "Survey")))
    ann.send(Server.my_week.add(shift_on("2027-02-22", "22:00-02:00", tunnel, "Pour")))
    copying = Server.my_week.copy_day(last_week, on_date("2027-02-25"))
    ann.send(copying)
    expect week_of(ann).entries[3..].map(it => it.shift) == [
      shift_on("2027-02-25", "08:00-12:00", bridge),
      shift_on("2027-02-25", "22:00-00:00", tunnel),
    ]

    expect ann.send(copying) fails e
      and e.message == "That overlaps your entry from 08:00 to 12:00 on Thursday."
    expect ann.send(Server.my_week.copy_day(on_date("2027-02-24"), on_date("2027-02-25"))) fails e
      and e.message == "That day has no time to copy."
  })
}

test "an entry can't leave its week, and once it's deleted it can only be deleted again" {
  play(() => {
    Office { ann, bridge, .. } = Office()
    ann.send(Server.my_week.add(shift_on("2027-02-22", "08:00-12:00", bridge)))
    monday = copy week_of(ann).entries[0]
    moved = Edit.of(monday.shift, Shift { ..monday.shift, date: on_date("2027-02-21") })
    expect ann.send(Server.my_week.update(last_week, monday.id, moved)) fails e
      and e.message == "An entry can't be moved to another week."

    deleting = Server.my_week.delete(monday.id, Seen.of(monday.shift))
    ann.send(deleting)
    emptied = week_of(ann)
    ann.send(deleting)
    expect emptied.entries.is_empty() and week_of(ann) == emptied
    reworded = Edit.of(monday.shift, Shift { ..monday.shift, note: "Survey" })
    expect ann.send(Server.my_week.update(last_week, monday.id, reworded)) fails e
      and e.kind is :not_found
      and e.message == "That entry has been deleted."
  })
}

test "an archived project takes corrections, but no new weeks" {
  play(() => {
    office = Office()
    office.work_last_week()
    change_project(office.pat, office.bridge, it => it.is_archived = true)
    office.correct_monday("08:00-16:00")
    expect office.ann.send(Server.my_week.copy_day(last_week, this_week)) fails e
      and e.message == "Bridge has been archived."
  })
}

test "a screen that's out of date can't delete or submit what it hasn't shown" {
  play(() => {
    office = Office()
    office.work_last_week()
    seen = week_of(office.ann).entries
    office.correct_monday("08:00-16:00")
    expect office.ann.send(Server.my_week.delete(seen[0].id, Seen.of(seen[0].shift))) fails e
      and e.code == "changed_elsewhere"
    submitting = Server.my_week.submit(last_week, Seen.of(seen.map(it => it.shift)))
    expect office.ann.send(submitting) fails e and e.code == "changed_elsewhere"
    submit_week(office.ann)
    expect week_of(office.ann).status == :waiting
  })
}

test "nobody else can change an engineer's entry" {
  play(() => {
    office = Office()
    office.work_last_week()
    before = week_of(office.ann)
    monday = before.entries[0]
    change = Edit.of(monday.shift, Shift { ..monday.shift, note: "Forged" })
    for other in [office.lena, office.pat, anonymous()] {
      expect other.send(Server.my_week.update(last_week, monday.id, change)) fails _
      _ = other.post_call(Server.my_week.delete(monday.id, Seen.of(monday.shift)))
    }

    expect week_of(office.ann) == before
  })
}

test "time is counted in the firm's zone, and a new zone leaves saved entries as they are" {
  play(() => {
    Office { ann, pat, bridge, .. } = Office()
    set_zone(pat, "Europe/Berlin")

    // The clocks went back that night, but not on the day that it's copied to.
    sunday = on_date("2026-10-25")
    ann.send(Server.my_week.add(shift_on("2026-10-25", "00:00-06:00", bridge)))
    ann.send(Server.my_week.copy_day(sunday, on_date("2026-10-24")))
    set_zone(pat, "UTC")
    ann.send(Server.my_week.add(shift_on("2026-10-25", "07:00-08:00", bridge)))
    expect week_of(ann, sunday).entries.map(it => it.regular) == [360, 420, 60]
  })
}

test "a shift can stop as the day begins, where the clocks skip from midnight to 01:00" {
  // Each has the minutes of the entries that it makes, and none if it's refused.
  (name, date, times, minutes): (Str, Str, Str, List<Int>) = each(
    ("Africa/Cairo", "2026-04-23", "17:00-01:00", [420]),
    ("Africa/Cairo", "2026-04-23", "17:00-02:00", [420, 60]),
    ("Africa/Cairo", "2026-04-23", "17:00-00:30", []),
    ("Africa/Cairo", "2026-04-24", "00:00-04:00", [180]),
    ("Africa/Cairo", "2026-04-24", "00:00-01:00", []),
    ("Asia/Beirut", "2026-03-28", "17:00-01:00", [420]),
    ("America/Santiago", "2026-09-05", "17:00-01:00", [420]),
  )

  play(() => {
    Office { ann, pat, bridge, .. } = Office()
    set_zone(pat, name)
    adding = Server.my_week.add(shift_on(date, times, bridge))
    if minutes.is_empty() {
      expect ann.send(adding) fails e and e.message.starts_with("The clocks went forward")
    } else {
      ann.send(adding)
    }

    entries = week_of(ann, on_date(date)).entries
    expect entries.map(it => it.regular) == minutes
    expect entries.is_empty() or entries[0].shift.date == on_date(date)
  })
}

// ## Against a plain model, which knows the project of each six hours from Saturday to Tuesday

type Site = bridge | tunnel
type Watch = Int where 0 <= it < 12
type Watches = Int where 1 <= it <= 4
type Week = Int where 0 <= it <= 1
type Move = work(Watch, Watches, Site) | set_threshold(Week, Watches)
type Moves = List<Move> where it.size <= 10

test "every hour that's accepted counts once, in its own week and under that week's threshold" (
  moves: Moves,
) {
  play(() => {
    Office { ann, pat, bridge, tunnel, .. } = Office()
    (ids, saturday) = ([bridge, tunnel], on_date("2027-02-20"))
    var worked: List<Site?> = List.filled(16, none), changes: List<Int?> = [none, none]
    for move in moves {
      match move {
        :work(first, count, site) => {
          times = [first, first + count].map(it => "{(it % 4 * 6).zero_pad(2)}:00").join("-")
          typed = shift_on("{calendar.days_after(saturday, first / 4)}", times, ids[Int(site)])
          is_free = worked[first..first + count].all(it => it is none)
          expect ann.post_call(Server.my_week.add(typed)).status()
            == if is_free { 200 } else { 400 }
          if is_free { worked[first..first + count].fill(site) }
        }
        :set_threshold(week, watches) => {
          pat.send(Server.firm_settings.set_threshold([saturday, last_week][week], watches * 6, 0))
          changes[week] = watches
        }
      }
    }

    for week, date in [saturday, last_week] {
      threshold = (changes[week] else changes[0]).map(it => it * 6) else 40
      hours = worked[week * 8..week * 8 + 8].filter_map(it => it).flat_map(it => List.filled(6, it))
      (split, slices) = (min(threshold, hours.size), week_of(ann, date).slices)
      for site in Site.all {
        shown = slices.first_where(it => it.project.id == ids[Int(site)])
        expect (shown?.regular else 0) == 60 * hours[..split].count(it => it == site)
        expect (shown?.charge else 0) == 60 * hours[split..].count(it => it == site)
      }
    }
  })
}
