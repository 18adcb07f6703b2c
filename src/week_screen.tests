import test_tabs { BrowserTab, css }
import server/scenarios { wait }
import ./main { play }
import ./my_week
import ./office { Office, closing, own_week, send_back, week_of }
import ./projects { change_project }
import ./shift { shift_on }

with scenarios, test_tabs

test "a week shows its totals, and where its overtime fell" {
  play(() => {
    office = Office()
    office.work_last_week()
    tab = office.ann.open_tab("/")
    expect tab.texts(css("h1")) == ["Mar 1 – Mar 7, 2027"] and tab.is_visible("No hours")
    expect tab.is_visible("40h under the overtime threshold.")

    tab.click("Previous week")
    expect tab.texts(css(".stats dd")) == ["43h 30m", "40h", "3h 30m"]
    expect tab.texts(css(".day-total")) == ["9h", "9h", "9h", "9h", "7h 30m", "", ""]
    expect tab.texts(css(".entry .length")) == ["9h", "9h", "9h", "9h", "6h", "1h 30m"]
    expect tab.texts(css(".entry .times"))[5] == "3:00 PM – 4:30 PM"
    expect tab.texts(css(".entry .badge")) == ["2h overtime", "1h 30m overtime"]
    expect tab.texts(css(".slice .project-name")) == ["Bridge", "Tunnel"]
    expect tab.texts(css(".slice p"))
      == ["18h regular, 1h 30m overtime", "22h regular, 2h overtime"]
    expect tab.texts(css(".slice small")) == ["Approver: Lena", "Approver: Theo"]
    expect tab.is_visible("Overtime began on Friday, during work on Tunnel.")
  })
}

pub fn style_of(tab: BrowserTab, selector: Str) -> Text {
  (tab.attribute(css(selector), "style") else "").replace(" ", "").replace(";", " ").trim()
}

test "the bars are drawn to scale" {
  play(() => {
    office = Office()
    office.work_last_week()
    tab = office.ann.open_tab("/")
    tab.click("Go to a date")
    tab.type("Any day in the week", "2027-02-25")
    tab.click("Go")

    // The week's bar is 43h 30m long, and 2 of the 6 hours in Friday's first entry are overtime.
    expect style_of(tab, ".threshold") == "width:91.95%"
    expect style_of(tab, ".week-bar .bar:nth-child(5)") == "width:13.79%"
    expect style_of(tab, ".week-bar .bar:nth-child(5) .overtime") == "width:33.33%"

    // A day's runs from 6:00 to 18:00, and only Friday has a second entry.
    expect style_of(tab, ".day-bar .bar:nth-child(2)") == "left:75% width:12.5%"
  })
}

test "the hours above the bars are whole, apart and in their places, at any width" {
  set_time_limit(2m)
  play(() => {
    Office { ann, bridge, .. } = Office()
    (times, first_hour, last_hour) = each(
      ("22:00-06:00", 0, 24),
      ("03:00-23:00", 3, 24),
      ("09:00-23:00", 6, 24),
      ("09:00-20:00", 6, 21),
      ("09:00-17:00", 6, 18),
    )
    ann.send(Server.my_week.add(shift_on("2027-02-22", times, bridge)))
    tab = ann.open_tab(own_week)
    labels = css(".axis :not(:has(*))")
    for width in [1152, 1280, 1920, 1024, 900, 768, 640, 639, 390, 320, 260] {
      tab.resize(width, 800)
      expect not tab.overflows_horizontally(labels) and not tab.overflows_horizontally(css(".axis"))
      (boxes, texts) = (tab.bounding_boxes(labels), tab.texts(labels))
      expect boxes.size >= 2
      track = tab.bounding_boxes(css(".day-bar"))[0]
      for i, box in boxes {
        expect box.x + box.width + 4.0 <= (boxes.get(i + 1)?.x else track.x + track.width + 4.0)
        hour = F64(first_hour) + (box.x - track.x) / track.width * F64(last_hour - first_hour)
        nearest = hour.round().to_int_clamped(0, 23)
        expect texts[i] == "{(nearest + 11) % 12 + 1}:00 {if nearest < 12 { "AM" } else { "PM" }}"
      }
    }
  })
}

fn type_times(tab: BrowserTab, start: Str, stop: Str) {
  tab.type("Start", start)
  tab.type("Stop", stop)
}

test "an engineer adds, copies, corrects, deletes and submits time" {
  play(() => {
    tab = Office().ann.open_tab(own_week)
    tab.click("Add time on Monday")
    tab.type("Project", "Tunnel")
    type_times(tab, "09:00", "12:00")
    tab.click("Add")

    tab.click("Add time on Monday")
    expect tab.value("Start") == "12:00"
    tab.type("Project", "Bridge")
    type_times(tab, "11:00", "17:00")
    tab.click("Add")
    expect tab.is_visible("That overlaps your entry from 09:00 to 12:00 on Monday.")
    tab.type("Start", "12:45")
    tab.click("Add")

    tab.click("Copy Monday to Wednesday")
    tab.click("Edit Wednesday 9:00 AM – 12:00 PM")
    tab.type("Day", "Tue, Feb 23")
    tab.type("Stop", "10:00")
    tab.click("Save")
    tab.click("Delete Monday 12:45 PM – 5:00 PM")
    tab.click("Delete")
    expect tab.texts(css(".day-total")) == ["3h", "1h", "4h 15m", "", "", "", ""]

    tab.click("Submit for approval")
    expect tab.texts(css(".slice .badge")) == ["Waiting", "Waiting"]
    expect not tab.is_visible("Submit for approval")
  })
}

test "Sunday's night shift has to be confirmed, and its morning counts in the next week" {
  play(() => {
    tab = Office().ann.open_tab(own_week)
    tab.click("Add time on Sunday")
    tab.type("Project", "Tunnel")
    type_times(tab, "22:00", "05:00")
    tab.click("Add")
    expect tab.is_visible("Stop after you start, or tick “Ends the next day”.")
    tab.click("Ends the next day")
    tab.click("Add")
    expect tab.texts(css(".day-total"))[6] == "2h"

    tab.click("Go to this week")
    expect tab.texts(css(".day-total"))[0] == "5h" and not tab.is_visible("Add time on Tuesday")
    expect tab.texts(css(".alert")) == ["Feb 22 – Feb 28, 2027 is waiting for you to submit it."]
  })
}

test "a correction can run past midnight" {
  play(() => {
    office = Office()
    office.work_last_week()
    tab = office.ann.open_tab(own_week)
    tab.click("Edit Monday 8:00 AM – 5:00 PM")
    tab.type("Stop", "01:00")
    tab.click("Ends the next day")
    tab.click("Save")
    expect tab.texts(css(".day-total"))[..2] == ["16h", "10h"] and not tab.is_visible("Cancel")
  })
}

test "time is added once, whatever the network does" {
  play(() => {
    ann = Office().ann
    tab = ann.open_tab(own_week)
    tab.click("Add time on Monday")
    tab.type("Project", "Tunnel")
    type_times(tab, "09:00", "12:00")
    tab.set_network(each(:lost_request(1), :lost_reply(1), :repeat(5s)))
    tab.click("Add")
    wait(45s)
    expect week_of(ann).entries.size == 1 and not tab.is_visible("Cancel")
  })
}

test "a correction doesn't overwrite one from another device unasked" {
  play(() => {
    office = Office()
    office.work_last_week()
    tab = office.ann.open_tab(own_week)
    tab.click("Edit Monday 8:00 AM – 5:00 PM")
    tab.type("Stop", "18:00")
    office.correct_monday("08:00-16:00")
    tab.click("Save")
    expect week_of(office.ann).entries[0].regular == 8 * 60
    tab.click("Keep mine")
    tab.click("Save")
    expect week_of(office.ann).entries[0].regular == 10 * 60
  })
}

test "an archived project is only offered in a week that has it" {
  play(() => {
    office = Office()
    office.work_last_week()
    change_project(office.pat, office.bridge, it => it.is_archived = true)
    tab = office.ann.open_tab("/")
    tab.click("Add time on Monday")
    offering =
      [office.bridge, office.tunnel].map(id => tab.count(css("select:has([value='{id}'])")))
    expect offering == [0, 1]
    tab.click("Cancel")
    tab.click("Previous week")
    tab.click("Add time on Thursday")
    tab.type("Project", "Bridge")
  })
}

test "an earlier week is pointed out once it's returned" {
  play(() => {
    Office { ann, lena, .. } = Office.with_week_submitted()
    tab = ann.open_tab("/")
    expect tab.count(css(".alert")) == 0
    send_back(lena, "Check Monday.")
    wait(15s)
    expect tab.texts(css(".alert a")) == ["Feb 22 – Feb 28, 2027"]
  })
}

test "an approved slice still names who approved it once its project has another lead" {
  play(() => {
    office = Office.with_week_approved()
    if each(false, true) { office.pat.send(closing(office.pat)) }
    change_project(office.pat, office.bridge, it => it.lead_id = office.ann_id)
    change_project(office.pat, office.tunnel, it => it.lead_id = office.lena_id)
    expect office.ann.open_tab(own_week).texts(css(".slice small"))
      == ["Approver: Lena", "Approver: Theo"]
  })
}
