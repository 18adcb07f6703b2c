// Payroll's settings.
import calls
import editing { Draft }
import icons { Icon }
import locale
import text_search
import widgets/combobox { Option }
import widgets/dialog
import widgets/toasts
import ../../src/firm_settings { ThresholdChange }
import ./layout { Field, IconButton, Shell }
import ./wording { hours }

const recount_warning = "Open weeks are counted again, and any lead whose charge rises has to approve again. Closed weeks don't change."

view SettingsScreen() at "/payroll/settings" in Shell {
  live settings = await Server.firm_settings.show()

  <title>"Settings"</title>
  <header><h1>"Settings"</h1><a class="button" href="/payroll">"Back to payroll"</a></header>
  <div class="columns settings">
    <div class="card stack">
      <h2>"Weekly overtime threshold"</h2>
      <ul class="list">
        <li>
          <div>
            {if @settings.changes.is_empty() { "Every week" } else { "To begin with" }}
          </div>
          <strong>{hours(@settings.first_threshold)}</strong>
        </li>
        for change in @settings.changes key change.week.day_number() {
          <ChangeRow change={change}/>
        }
      </ul>
      // allow(unchecked-edit): It only suggests today's date, and shows nothing that it replaces.
      <form
        on.submit={
          await Server.firm_settings.set_threshold(form)
          form.reset()
        }
      >
        <div class="when-fields">
          <Field label="From the week of" name="date" type="date" value={@settings.today} required/>
          <Field label="Hours" name="hours" inputmode="numeric" required/>
          <Field label="Minutes" name="minutes" inputmode="numeric" value="0" required/>
        </div>
        <p class="muted">{recount_warning}</p>
        <footer><button class="primary">"Set threshold"</button></footer>
      </form>
    </div>
    <TimeZoneForm saved={@settings.time_zone}/>
  </div>
}

view ChangeRow(change: ThresholdChange) {
  live decision = calls.deciding_on(change)
  live name = "the threshold from {locale.date(change.week)}"

  <li>
    <div>"From {locale.date(change.week)}"</div>
    <IconButton
      label="Remove {@name}"
      on.click={
        if await dialog.confirm("Remove {@name}?", detail: recount_warning, accept: "Remove") {
          await Server.firm_settings.remove_threshold(@decision.seen)
        }
      }
    >
      <Icon name={icons.trash}/>
    </IconButton>
    <strong>{hours(change.minutes)}</strong>
  </li>
}

view TimeZoneForm(saved: Text) {
  live names = Server.firm_settings.time_zones()
  var draft = Draft.of(some(saved))
  var search = ""
  live matches = @names.map(all => {
    all.map(name => zone_option(name)).filter(it => text_search.contains(it.label, @search))
  })

  <form
    class="card"
    edits={edit @draft}
    key={1}
    on.submit={
      await Server.firm_settings.set_time_zone(form)
      toasts.show("The time zone has been saved.", kind: :success)
    }
  >
    <h2>"The firm's clock"</h2>
    <div>
      <label>
        "Time zone"
        <combobox.SelectField
          value={edit @draft}
          saved={zone_option(saved)}
          options={@matches}
          on.search={@search = value}
          required
        />
      </label>
    </div>
    <p class="muted">
      "This says when a day begins and a week ends, and how long a night is when the clocks change. Saved entries keep their lengths."
    </p>
    <footer><button>"Save time zone"</button></footer>
  </form>
}

fn zone_option(name: Str) -> Option { Option { value: name, label: name.replace("_", " ") } }
