// One engineer's whole week, as payroll sees it.
import router
import time { Date }
import ../../src/payroll
import ./amendment_parts { Versions }
import ./amendments_screen { CloseAmendmentButton }
import ./days { Days }
import ./labels { WeekStatus }
import ./layout { Shell }
import ./payroll_screen { CloseButton }
import ./week_parts { History, SliceList, WeekTotals }
import ./wording { week_name }

view TimesheetScreen(
  week: Date,
  engineer_id: Text,
  version: Int = 0,
) at "/payroll/{week}/{engineer_id}" in Shell {
  live found = await Server.payroll.one(week, engineer_id, version)
  live sheet = @found.sheet

  <title>"{@sheet.engineer}'s week"</title>
  <header>
    <hgroup>
      <h1>{@sheet.engineer}</h1>
      <p class="row">{week_name(week)} <WeekStatus status={@sheet.status}/></p>
    </hgroup>
    <a class="button" href="/payroll?week={week}">"All timesheets"</a>
  </header>
  <Versions
    sheet={@sheet}
    on.pick={router.replace("/payroll/{week}/{engineer_id}?version={value}")}
  >
    <WeekTotals sheet={@sheet}/>
    <div class="with-aside">
      <Days sheet={@sheet}/>
      <aside class="stack">
        <div class="card stack">
          <h2>"Approvals"</h2>
          <SliceList slices={@sheet.slices} emptied={@sheet.emptied}/>
          if @found.row.may_close {
            <CloseButton rows={[@found.row]} class="primary">"Close this week"</CloseButton>
          }
          if @found.open_amendment is some(row) and row.status is :approved {
            <CloseAmendmentButton row={row} class="primary">
              "Close this amendment"
            </CloseAmendmentButton>
          }
        </div>
        <History events={@sheet.events} is_amendment={@sheet.amendment is not none}/>
      </aside>
    </div>
  </Versions>
}
