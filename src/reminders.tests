import test_tabs { css }
import server/scenarios
import ./main { play }
import ./my_week
import ./office { Office }
import ./shift { shift_on }

with scenarios, test_tabs

test "weeks come before amendments, and a screen has no reminder of what it shows" {
  play(() => {
    office = Office.with_amendment_started()
    office.add_call_out()
    for date in ["2027-02-15", "2027-02-08", "2027-03-01"] {
      office.ann.send(Server.my_week.add(shift_on(date, "08:00-09:00", office.bridge)))
    }

    first = "Feb 8 – Feb 14, 2027 is waiting for you to submit it."
    second = "Feb 15 – Feb 21, 2027 is waiting for you to submit it."
    third = "Your amendment to Feb 22 – Feb 28, 2027 is waiting for you to submit it."
    tab = office.ann.open_tab("/")
    expect tab.texts(css(".alert")) == [first, second, third]
    tab.click("Feb 22 – Feb 28, 2027")
    expect tab.texts(css(".alert")) == [first, second]
    tab.click("As first closed (latest)")
    expect tab.texts(css(".alert")) == [first, second, third]
    tab.click("Feb 15 – Feb 21, 2027")
    expect tab.texts(css(".alert")) == [first, third]
  })
}
