// An engineer's own week.
import router
import time { Date }
import ../../src/my_week
import ./days { Days }
import ./labels { WeekStatus }
import ./layout { Shell }
import ./week_parts { History, SliceList, WeekPicker, WeekTotals }
import ./wording { week_name }

view WeekScreen(week: Date? = none) at "/" in Shell {
  live sheet = await Server.my_week.show(week)

  <title>"My week"</title>
  <header>
    <hgroup>
      <h1>{week_name(@sheet.week)}</h1>
      <p><WeekStatus status={@sheet.status}/></p>
    </hgroup>
    if @sheet.week != @sheet.today.monday() { <a class="button ghost" href="/">"This week"</a> }
    <WeekPicker week={@sheet.week} on.pick={router.push("/?week={value}")}/>
  </header>
  <WeekTotals sheet={@sheet}/>
  <div class="with-aside">
    <Days sheet={@sheet}/>
    <aside class="stack">
      <div class="card stack">
        <h2>"Approvals"</h2>
        <SliceList slices={@sheet.slices}/>
      </div>
      <History events={@sheet.events}/>
    </aside>
  </div>
}
