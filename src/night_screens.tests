// What an engineer is told before they change one half of a night shift.
import calls { Edit }
import test_tabs { BrowserTab, css }
import server/scenarios
import ./firm_settings
import ./main { play }
import ./my_week
import ./office { Office, start_amendment, week_of }
import ./shift { on_date, shift_on }

with scenarios, test_tabs

const own_week = "/?week=2027-02-22"

// What the dialog behind this button says of another half.
fn warning(tab: BrowserTab, button: Str) -> Text? {
  tab.click(button)
  said = tab.texts(css("dialog p")).first_where(it => it.contains("night shift"))
  tab.click("Cancel")
  (try said).cut_text("night shift. ").1.map(it => Text(it))
}

// The same for an entry, whose two dialogs have to agree.
fn entry_warning(tab: BrowserTab, entry: Str) -> Text? {
  on_editing = warning(tab, "Edit {entry}")
  expect warning(tab, "Delete {entry}") == on_editing
  on_editing
}

fn stays(half: Str) -> Text { "The other half, {half}, stays as it is." }

test "each half of a night shift warns of the other, until they're on different projects" {
  play(() => {
    Office { ann, bridge, .. } = Office()
    ann.send(Server.my_week.add(shift_on("2027-02-22", "22:00-06:00", bridge)))
    (tab, evening, morning) =
      (ann.open_tab(own_week), "Monday 10:00 PM – 12:00 AM", "Tuesday 12:00 AM – 6:00 AM")
    expect entry_warning(tab, evening) == stays("Tuesday, Feb 23 from 12:00 AM to 6:00 AM")
    expect entry_warning(tab, morning) == stays("Monday, Feb 22 from 10:00 PM to midnight")

    tab.click("Edit {morning}")
    tab.type("Project", "Tunnel")
    tab.click("Save")
    expect tab.texts(css(".day-total"))[..2] == ["2h", "6h"]
    expect entry_warning(tab, evening) is none and entry_warning(tab, morning) is none
  })
}

test "a whole day's entry warns of the halves on both sides of it" {
  play(() => {
    Office { ann, bridge, .. } = Office()
    for (date, times) in [("22", "22:00-00:00"), ("23", "00:00-00:00"), ("24", "00:00-01:00")] {
      ann.send(Server.my_week.add(shift_on("2027-02-{date}", times, bridge)))
    }

    expect entry_warning(ann.open_tab(own_week), "Tuesday 12:00 AM – 12:00 AM")
      == "The other halves, Monday, Feb 22 from 10:00 PM to midnight and Wednesday, Feb 24 from 12:00 AM to 1:00 AM, stay as they are."
  })
}

test "Sunday night's halves warn across two weeks, and so does discarding the first" {
  play(() => {
    Office { ann, bridge, .. } = Office.with_amendment_started()
    ann.send(Server.my_week.add(shift_on("2027-02-28", "22:00-02:00", bridge)))
    (tab, monday) = (ann.open_tab("/"), "Monday 12:00 AM – 2:00 AM")
    expect entry_warning(tab, monday) == stays("Sunday, Feb 28 from 10:00 PM to midnight")

    tab.click("Previous week")
    monday_stays = stays("Monday, Mar 1 from 12:00 AM to 2:00 AM")
    expect entry_warning(tab, "Sunday 10:00 PM – 12:00 AM") == monday_stays
    expect warning(tab, "Discard this amendment") == monday_stays
    tab.click("Discard this amendment")
    tab.click("Discard")
    expect week_of(ann, on_date("2027-03-01")).entries.map(it => it.regular) == [120]
    tab.click("Next week")
    expect entry_warning(tab, monday) is none
  })
}

test "discarding warns of a half that was closed, but not if both halves go or both stay" {
  play(() => {
    office = Office.with_amendment_started()
    Office { ann, bridge, .. } = office
    ann.send(Server.my_week.add(shift_on("2027-02-22", "22:00-00:00", bridge)))
    ann.send(Server.my_week.add(shift_on("2027-02-28", "22:00-02:00", bridge)))
    office.see_amendment_through()
    start_amendment(ann)
    ann.send(Server.my_week.add(shift_on("2027-02-24", "22:00-02:00", bridge)))
    tab = ann.open_tab(own_week)
    tab.click("Edit Sunday 10:00 PM – 12:00 AM")
    tab.type("Start", "21:00")
    tab.click("Save")
    expect warning(tab, "Discard this amendment") is none

    ann.send(Server.my_week.add(shift_on("2027-02-23", "00:00-03:00", bridge)))
    tab.reload()
    expect warning(tab, "Discard this amendment")
      == stays("Monday, Feb 22 from 10:00 PM to midnight")
  })
}

test "where the clocks skip midnight, a morning that starts as the day begins is a half" {
  play(() => {
    Office { ann, pat, bridge, .. } = Office()
    _ = pat.send(Server.firm_settings.set_time_zone(Edit<Text?>.of("UTC", "Africa/Cairo")))
    ann.send(Server.my_week.add(shift_on("2026-04-23", "17:00-00:00", bridge)))
    ann.send(Server.my_week.add(shift_on("2026-04-24", "01:00-04:00", bridge)))
    expect entry_warning(ann.open_tab("/?week=2026-04-20"), "Thursday 5:00 PM – 12:00 AM")
      == stays("Friday, Apr 24 from 1:00 AM to 4:00 AM")
  })
}

test "the first week that takes time has halves too" {
  play(() => {
    Office { ann, bridge, .. } = Office()
    ann.send(Server.my_week.add(shift_on("2000-01-03", "22:00-06:00", bridge)))
    expect entry_warning(ann.open_tab("/?week=2000-01-03"), "Monday 10:00 PM – 12:00 AM")
      == stays("Tuesday, Jan 4 from 12:00 AM to 6:00 AM")
  })
}
