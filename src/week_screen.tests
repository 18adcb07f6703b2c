import test_tabs { BrowserTab, css }
import server/scenarios
import ./main { play }
import ./office { Office }

with scenarios, test_tabs

test "a week shows its totals, and where its overtime fell" {
  play(() => {
    office = Office()
    office.work_last_week()
    tab = office.ann.open_tab("/")
    expect tab.texts(css("h1")) == ["Mar 1 – Mar 7, 2027"] and tab.is_visible("No hours")
    expect tab.is_visible("40h under the overtime threshold.")

    tab.click("Previous week")
    expect tab.texts(css(".stats dd")) == ["43h 30m", "40h", "3h 30m"]
    expect tab.texts(css(".day-total")) == ["9h", "9h", "9h", "9h", "7h 30m", "", ""]
    expect tab.texts(css(".entry .length")) == ["9h", "9h", "9h", "9h", "6h", "1h 30m"]
    expect tab.texts(css(".entry .times"))[5] == "3:00 PM – 4:30 PM"
    expect tab.texts(css(".entry .badge")) == ["2h overtime", "1h 30m overtime"]
    expect tab.texts(css(".slice .project-name")) == ["Bridge", "Tunnel"]
    expect tab.texts(css(".slice p"))
      == ["18h regular, 1h 30m overtime", "22h regular, 2h overtime"]
    expect tab.texts(css(".slice small")) == ["Approver: Lena", "Approver: Theo"]
    expect tab.is_visible("Overtime began on Friday, during work on Tunnel.")
  })
}

fn style_of(tab: BrowserTab, selector: Str) -> Text {
  (tab.attribute(css(selector), "style") else "").replace(" ", "").replace(";", " ").trim()
}

test "the bars are drawn to scale" {
  play(() => {
    office = Office()
    office.work_last_week()
    tab = office.ann.open_tab("/")
    tab.click("Go to a date")
    tab.type("Any day in the week", "2027-02-25")
    tab.click("Go")

    // The week's bar is 43h 30m long, and 2 of the 6 hours in Friday's first entry are overtime.
    expect style_of(tab, ".threshold") == "width:91.95%"
    expect style_of(tab, ".week-bar .bar:nth-child(5)") == "width:13.79%"
    expect style_of(tab, ".week-bar .bar:nth-child(5) .overtime") == "width:33.33%"

    // A day's runs from 6:00 to 18:00, and only Friday has a second entry.
    expect style_of(tab, ".day-bar .bar:nth-child(2)") == "left:75% width:12.5%"
  })
}
