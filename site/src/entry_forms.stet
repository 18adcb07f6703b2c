// The dialogs in which an engineer adds time and corrects it.
import editing { Draft }
import time { Date }
import widgets/dialog { Dialog }
import ../../src/my_week
import ../../src/night { Night }
import ../../src/projects { ProjectLabel }
import ../../src/shift { Shift }
import ../../src/timesheet { ShownEntry, Timesheet }
import ./layout { Field }
import ./night_wording { night_warning }
import ./wording { day_name, days_of }

pub view NewEntryDialog(sheet: Timesheet, choices: List<ProjectLabel>, date: Date, on.close) {
  // It carries on from the last entry up to this day.
  var draft = Draft<Shift>.blank().preset((edit new) => {
    new.date.set(date)
    if sheet.entries.last_where(it => it.shift.date <= date) is some(last) {
      new.project_id.set(last.project.id)
      if last.shift.date == date { new.start.set(last.shift.stop) }
    }
  })

  <Dialog aria-label="New entry" on.close={on.close()}>
    <form
      edits={edit @draft}
      key={"{date}"}
      on.submit={
        await Server.my_week.add(form)
        on.close()
      }
    >
      <h2>"Add time"</h2>
      <ShiftFields sheet={sheet} choices={choices} draft={edit @draft}/>
      <footer>
        <button type="button" on.click={on.close()}>"Cancel"</button>
        <button class="primary">"Add"</button>
      </footer>
    </form>
  </Dialog>
}

pub view EntryEditor(
  sheet: Timesheet,
  choices: List<ProjectLabel>,
  entry: ShownEntry,
  nights: List<Night>,
  on.close,
) {
  var draft = Draft.of(entry.shift)

  <Dialog aria-label="Edit entry" on.close={on.close()}>
    <form
      edits={edit @draft}
      key={entry.id}
      on.submit={
        await Server.my_week.update(sheet.week, entry.id, form)
        on.close()
      }
    >
      <h2>"Correct an entry"</h2>
      if night_warning(nights, entry.shift) is some(warning) {
        <p class="alert warning">{warning}</p>
      }
      <ShiftFields sheet={sheet} choices={choices} draft={edit @draft}/>
      <footer>
        <button type="button" on.click={on.close()}>"Cancel"</button>
        <button class="primary">"Save"</button>
      </footer>
    </form>
  </Dialog>
}

view ShiftFields(sheet: Timesheet, choices: List<ProjectLabel>, edit draft: Draft<Shift>) {
  live passes_midnight =
    @draft.start.value() is some(start) and @draft.stop.value() is some(stop) and stop <= start

  <div>
    <label>
      "Project"
      <select value={edit @draft.project_id} required>
        <option value="">"Choose a project"</option>
        for project in choices {
          <option value={project.id}>{project.name}</option>
        }
      </select>
    </label>
  </div>
  <div class="when-fields">
    <div>
      <label>
        "Day"
        <select value={edit @draft.date}>
          for date in days_of(sheet.week) if date <= sheet.today key date.day {
            <option value="{date}">{day_name(date)}</option>
          }
        </select>
      </label>
    </div>
    <Field label="Start" type="time" value={edit @draft.start} required/>
    <Field label="Stop" type="time" value={edit @draft.stop} required/>
  </div>
  if @passes_midnight {
    <label><input type="checkbox" checked={edit @draft.ends_next_day}/>"Ends the next day"</label>
  }
  <Field label="Note" value={edit @draft.note} placeholder="What you worked on (optional)"/>
  if sheet.slices.any(it => it.review is :approved(_)) {
    <p class="alert warning">
      "If this changes an approved project's entries, or raises its overtime, its lead will have to approve it again."
    </p>
  }
}
