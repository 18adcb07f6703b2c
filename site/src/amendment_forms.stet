// The buttons with which an engineer starts an amendment and discards it.
import calls
import icons { Icon }
import router
import time { Date }
import widgets/dialog { Dialog }
import widgets/toasts
import ../../src/amending { Unwanted }
import ../../src/shift { Shift }
import ../../src/timesheet { Timesheet }
import ./night_wording { halves_stay }
import ./wording { week_name }

pub view StartButton(week: Date) {
  var is_asking = false

  <button on.click={@is_asking = true}><Icon name={icons.pencil}/>"Amend this week"</button>
  if @is_asking {
    <Dialog aria-label="Amend this week" on.close={@is_asking = false}>
      <form
        key={"{week}"}
        on.submit={
          await Server.amending.start(week, form)
          router.replace("/?week={week}")
        }
      >
        <h2>"Amend {week_name(week)}?"</h2>
        <div>
          <label>
            "Reason" <textarea name="reason" required autofocus></textarea>
          </label>
        </div>
        <p class="muted">"You and payroll will see the reason, and leads won't."</p>
        <footer>
          <button type="button" on.click={@is_asking = false}>"Cancel"</button>
          <button class="primary">"Start the amendment"</button>
        </footer>
      </form>
    </Dialog>
  }
}

pub view DiscardButton(sheet: Timesheet, reason: Str, left_behind: List<Shift>) {
  live decision = calls.deciding_on(Unwanted {
    week: sheet.week,
    version: sheet.version,
    reason,
    shifts: sheet.entries.map(it => it.shift),
  })

  <button
    on.click={
      var detail =
        "Its corrections and approvals will be lost. The week stays as it was last closed."
      if halves_stay(left_behind) is some(warning) {
        detail += " Discarding it removes half of a night shift. {warning}"
      }

      if await dialog.confirm(
        "Discard this amendment?",
        detail: detail,
        accept: "Discard",
        is_destructive: true,
      ) {
        await Server.amending.discard(@decision.seen)
        toasts.show("You discarded the amendment.")
      }
    }
  >
    <Icon name={icons.trash}/>"Discard this amendment"
  </button>
}
