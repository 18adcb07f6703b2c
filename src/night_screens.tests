// What an engineer is told before they change one half of a night shift.
import calls { Edit, Seen }
import test_tabs { BrowserTab, css }
import server/scenarios
import ./main { play }
import ./my_week
import ./office { Office, discarding, own_week, set_zone, start_amendment, this_week, week_of }
import ./shift { on_date, shift_on }
import ./timesheet { ShownEntry }

with scenarios, test_tabs

// What the dialog behind this button says of another half.
fn warning(tab: BrowserTab, button: Str) -> Text? {
  tab.click(button)
  said = tab.texts(css("dialog p")).first_where(it => it.contains("night shift"))
  tab.click("Cancel")
  (try said).cut_text("night shift. ").1.map(it => Text(it))
}

// The same for an entry, whose two dialogs have to agree.
fn entry_warning(tab: BrowserTab, entry: Str) -> Text? {
  on_editing = warning(tab, "Edit {entry}")
  expect warning(tab, "Delete {entry}") == on_editing
  on_editing
}

fn stays(half: Str) -> Text { "The other half, {half}, stays as it is." }

test "each half of a night shift warns of the other, until they're on different projects" {
  play(() => {
    Office { ann, bridge, .. } = Office()
    ann.send(Server.my_week.add(shift_on("2027-02-22", "22:00-06:00", bridge)))
    (tab, evening, morning) =
      (ann.open_tab(own_week), "Monday 10:00 PM – 12:00 AM", "Tuesday 12:00 AM – 6:00 AM")
    expect entry_warning(tab, evening) == stays("Tuesday, Feb 23 from 12:00 AM to 6:00 AM")
    expect entry_warning(tab, morning) == stays("Monday, Feb 22 from 10:00 PM to midnight")

    tab.click("Edit {morning}")
    tab.type("Project", "Tunnel")
    tab.click("Save")
    expect tab.texts(css(".day-total"))[..2] == ["2h", "6h"]
    expect entry_warning(tab, evening) is none and entry_warning(tab, morning) is none
  })
}

test "a whole day's entry warns of the halves on both sides of it" {
  play(() => {
    Office { ann, bridge, .. } = Office()
    for (date, times) in [("22", "22:00-00:00"), ("23", "00:00-00:00"), ("24", "00:00-01:00")] {
      ann.send(Server.my_week.add(shift_on("2027-02-{date}", times, bridge)))
    }

    expect entry_warning(ann.open_tab(own_week), "Tuesday 12:00 AM – 12:00 AM")
      == "The other halves, Monday, Feb 22 from 10:00 PM to midnight and Wednesday, Feb 24 from 12:00 AM to 1:00 AM, stay as they are."
  })
}

test "Sunday night's halves warn across two weeks, and so does discarding the first" {
  play(() => {
    Office { ann, bridge, .. } = Office.with_amendment_started()
    ann.send(Server.my_week.add(shift_on("2027-02-28", "22:00-02:00", bridge)))
    (tab, monday) = (ann.open_tab("/"), "Monday 12:00 AM – 2:00 AM")
    expect entry_warning(tab, monday) == stays("Sunday, Feb 28 from 10:00 PM to midnight")

    tab.click("Previous week")
    monday_stays = stays("Monday, Mar 1 from 12:00 AM to 2:00 AM")
    expect entry_warning(tab, "Sunday 10:00 PM – 12:00 AM") == monday_stays
    expect warning(tab, "Discard this amendment") == monday_stays
    tab.click("Discard this amendment")
    tab.click("Discard")
    expect week_of(ann, this_week).entries.map(it => it.regular) == [120]
    tab.click("Next week")
    expect entry_warning(tab, monday) is none
  })
}

test "discarding warns of a half that was closed, but not if both halves go or both stay" {
  play(() => {
    office = Office.with_amendment_started()
    Office { ann, bridge, .. } = office
    ann.send(Server.my_week.add(shift_on("2027-02-22", "22:00-00:00", bridge)))
    ann.send(Server.my_week.add(shift_on("2027-02-28", "22:00-02:00", bridge)))
    office.see_amendment_through()
    start_amendment(ann)
    ann.send(Server.my_week.add(shift_on("2027-02-24", "22:00-02:00", bridge)))
    tab = ann.open_tab(own_week)
    tab.click("Edit Sunday 10:00 PM – 12:00 AM")
    tab.type("Start", "21:00")
    tab.click("Save")
    expect warning(tab, "Discard this amendment") is none

    ann.send(Server.my_week.add(shift_on("2027-02-23", "00:00-03:00", bridge)))
    tab.reload()
    expect warning(tab, "Discard this amendment")
      == stays("Monday, Feb 22 from 10:00 PM to midnight")
  })
}

test "where the clocks skip midnight, a morning that starts as the day begins is a half" {
  play(() => {
    Office { ann, pat, bridge, .. } = Office()
    set_zone(pat, "Africa/Cairo")
    ann.send(Server.my_week.add(shift_on("2026-04-23", "17:00-00:00", bridge)))
    ann.send(Server.my_week.add(shift_on("2026-04-24", "01:00-04:00", bridge)))
    expect entry_warning(ann.open_tab("/?week=2026-04-20"), "Thursday 5:00 PM – 12:00 AM")
      == stays("Friday, Apr 24 from 1:00 AM to 4:00 AM")
  })
}

test "the first week that takes time has halves too" {
  play(() => {
    Office { ann, bridge, .. } = Office()
    ann.send(Server.my_week.add(shift_on("2000-01-03", "22:00-06:00", bridge)))
    expect entry_warning(ann.open_tab("/?week=2000-01-03"), "Monday 10:00 PM – 12:00 AM")
      == stays("Tuesday, Jan 4 from 12:00 AM to 6:00 AM")
  })
}

// ## Generated nights

// The midnights that begin Ann's closed week, fall inside it, and end it.
table Midnight | eve: Str     | morrow: Str  | eve_name: Str     | morrow_name: Str {
  first        | "2027-02-21" | "2027-02-22" | "Sunday, Feb 21"  | "Monday, Feb 22"
  inner        | "2027-02-23" | "2027-02-24" | "Tuesday, Feb 23" | "Wednesday, Feb 24"
  last         | "2027-02-28" | "2027-03-01" | "Sunday, Feb 28"  | "Monday, Mar 1"
}

// What's worked on one side of a midnight.
type Side = bridge | bridge_but_a_minute | tunnel | nothing

// Ann's entry in the three hours before this midnight, and that in the three after it.
fn around(office: Office, midnight: Midnight) -> (ShownEntry?, ShownEntry?) {
  (eve, morrow) = (on_date(midnight.eve), on_date(midnight.morrow))
  (
    week_of(office.ann, eve).entries.first_where(it => it.shift.date == eve and it.from >= 21 * 60),
    week_of(office.ann, morrow).entries.first_where(it => it.shift.date == morrow and it.to <= 180),
  )
}

// Replaces those two with entries of this many hours.
fn work_around(office: Office, midnight: Midnight, sides: (Side, Side), hours: Int) {
  (evening, morning) = around(office, midnight)
  for it in [evening, morning].filter_map(it => it) {
    office.ann.send(Server.my_week.delete(it.id, Seen.of(it.shift)))
  }

  for (side, date, times, short_times) in [
    (sides.0, midnight.eve, "{24 - hours}:00-00:00", "{24 - hours}:00-23:59"),
    (sides.1, midnight.morrow, "00:00-0{hours}:00", "00:01-0{hours}:00"),
  ] {
    typed = match side {
      :bridge => shift_on(date, times, office.bridge)
      :bridge_but_a_minute => shift_on(date, short_times, office.bridge)
      :tunnel => shift_on(date, times, office.tunnel)
      :nothing => continue
    }

    office.ann.send(Server.my_week.add(typed))
  }
}

test "a dialog warns just if what it does could leave half of a night shift behind" (
  midnight: Midnight,
  closed: (Side, Side),
  other_sides: (Side, Side)?,
) {
  set_time_limit(2m)
  play(() => {
    office = Office.with_amendment_started()
    office.add_call_out()
    work_around(office, midnight, closed, hours: 2)
    office.see_amendment_through()
    start_amendment(office.ann)
    amended = other_sides else (:bridge, :bridge)
    work_around(office, midnight, amended, hours: 3)

    are_halves = amended is (:bridge, :bridge) | (:tunnel, :tunnel)
    (evening, morning) = around(office, midnight)
    for (half, other) in [
      (evening, "{midnight.morrow_name} from 12:00 AM to 3:00 AM"),
      (morning, "{midnight.eve_name} from 9:00 PM to midnight"),
    ] {
      entry = half else continue
      tab = office.ann.open_tab("/?week={entry.shift.date}")
      row = ".day:nth-child({entry.shift.date.weekday() + 1}) .entry"
      place = if entry.from <= 1 { ":not(.entry + .entry)" } else { ":last-child" }
      for action in ["Edit", "Delete"] {
        expect warning(tab, css("{row}{place} [aria-label^={action}]"))
          == if are_halves { some(stays(other)) } else { none }
      }
    }

    // What the question says is compared with what discarding then does.
    said = warning(office.ann.open_tab(own_week), "Discard this amendment")
    office.ann.send(discarding(office.ann))
    (last_evening, last_morning) = around(office, midnight)
    left = [last_evening, last_morning]
      .filter_map(it => it)
      .filter(it => it.project.id == evening?.project.id and (it.from == 0 or it.to == 1440))
    expect said == match left {
      [it] if are_halves and it.from == 0 =>
        some(stays("{midnight.morrow_name} from 12:00 AM to {it.to / 60}:00 AM"))
      [it] if are_halves =>
        some(stays("{midnight.eve_name} from {it.from / 60 - 12}:00 PM to midnight"))
      else => none
    }
  })
}
