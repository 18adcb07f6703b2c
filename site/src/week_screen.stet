// An engineer's own week.
import calls
import icons { Icon }
import router
import time { Date }
import widgets/dialog
import widgets/toasts
import ../../src/my_week
import ../../src/night { Halves, Night }
import ../../src/projects { ListedProject, ProjectLabel }
import ../../src/reminders
import ../../src/timesheet { ShownEntry, Timesheet }
import ./amendment_forms { DiscardButton, StartButton }
import ./amendment_parts { Versions, newest_version }
import ./days { Days }
import ./entry_forms { EntryEditor, NewEntryDialog }
import ./labels { WeekStatus }
import ./layout { IconButton, Shell }
import ./night_wording { night_warning }
import ./week_notices { Notices, Reminders, can_be_submitted, to_withdraw }
import ./week_parts { History, SliceList, WeekPicker, WeekTotals }
import ./wording { times, week_name, weekday }

view WeekScreen(week: Date? = none, version: Int? = none) at "/" in Shell {
  live sheet = await Server.my_week.show(week, version)
  live halves = await Server.night.halves(week)
  live reminders = await Server.reminders.list()
  live listed = await Server.projects.list()

  // The newest version's address has no number, so it still works if that's discarded.
  fn go_to(number: Int) {
    if number == newest_version(@sheet) {
      router.replace("/?week={@sheet.week}")
    } else {
      router.replace("/?week={@sheet.week}&version={number}")
    }
  }

  <title>"My week"</title>
  <header>
    <hgroup>
      <h1>{week_name(@sheet.week)}</h1>
      <p><WeekStatus status={@sheet.status}/></p>
    </hgroup>
    if @sheet.week != @sheet.today.monday() { <a class="button" href="/">"Go to this week"</a> }
    <WeekPicker week={@sheet.week} on.pick={router.push("/?week={value}")}/>
  </header>
  <Reminders reminders={@reminders} sheet={@sheet}/>
  <Versions sheet={@sheet} on.pick={go_to(value)}>
    <OwnSheet sheet={@sheet} halves={@halves} listed={@listed}/>
  </Versions>
}

view OwnSheet(sheet: Timesheet, halves: Halves, listed: List<ListedProject>) {
  <Notices sheet={sheet} has_projects={not listed.is_empty()}/>
  <WeekTotals sheet={sheet}/>
  <div class="with-aside" key={"{sheet.week} {sheet.version}"}>
    if sheet.status is :closed or listed.is_empty() {
      <Days sheet={sheet}/>
    } else {
      <OpenDays sheet={sheet} nights={halves.nights} listed={listed}/>
    }
    <aside class="stack">
      <div class="card stack">
        <h2>"Approvals"</h2>
        <SliceList slices={sheet.slices} emptied={to_withdraw(sheet)}/>
        if can_be_submitted(sheet) { <SubmitButton sheet={sheet}/> }
        if sheet.status is :closed {
          if sheet.version == newest_version(sheet) { <StartButton week={sheet.week}/> }
        } else if sheet.amendment is some(amendment) {
          <DiscardButton
            sheet={sheet}
            reason={amendment.reason}
            left_behind={halves.left_by_discarding}
          />
        }
      </div>
      <History events={sheet.events} is_amendment={sheet.amendment is not none}/>
    </aside>
  </div>
}

view OpenDays(sheet: Timesheet, nights: List<Night>, listed: List<ListedProject>) {
  live choices = projects_taking_time(sheet, listed)
  var adding_on: Date? = none
  var edited_id: Text? = none

  <Days sheet={sheet}>
    view day_buttons(date) {
      if date <= sheet.today {
        if day_to_copy(sheet, date) is some(source) {
          <IconButton
            label="Copy {weekday(source)} to {weekday(date)}"
            on.click={await Server.my_week.copy_day(source, date)}
          >
            <Icon name={icons.copy_plus}/>
          </IconButton>
        }
        <button class="small" aria-label="Add time on {weekday(date)}" on.click={@adding_on = date}>
          <Icon name={icons.plus}/><span class="wide-only">"Add time"</span>
        </button>
      }
    }
    view entry_buttons(entry) {
      <IconButton label="Edit {entry_name(entry)}" on.click={@edited_id = entry.id}>
        <Icon name={icons.pencil}/>
      </IconButton>
      <DeleteButton entry={entry} nights={nights}/>
    }
  </Days>
  if @adding_on is some(date) {
    <NewEntryDialog sheet={sheet} choices={@choices} date={date} on.close={@adding_on = none}/>
  }
  if sheet.entries.first_where(it => it.id == @edited_id) is some(entry) {
    <EntryEditor
      sheet={sheet}
      choices={@choices}
      entry={entry}
      nights={nights}
      on.close={@edited_id = none}
    />
  }
}

// The server accepts an archived project that's in the week or was emptied from it. So this reads
// `sheet.emptied`, and offers even one that `to_withdraw` keeps off the screen.
fn projects_taking_time(sheet: Timesheet, listed: [ListedProject]) -> List<ProjectLabel> {
  in_week = sheet.slices.map(slice => slice.project) + sheet.emptied
  listed
    .filter(it => not it.details.is_archived or in_week.any(project => project.id == it.label.id))
    .map(it => it.label)
}

// An empty day can be filled from the last one that was worked.
fn day_to_copy(sheet: Timesheet, date: Date) -> Date? {
  last = try sheet.entries.last_where(it => it.shift.date <= date)
  if last.shift.date == date { none } else { last.shift.date }
}

fn entry_name(entry: ShownEntry) -> Text { "{weekday(entry.shift.date)} {times(entry.shift)}" }

view DeleteButton(entry: ShownEntry, nights: List<Night>) {
  live decision = calls.deciding_on(entry.shift)

  <IconButton
    label="Delete {entry_name(entry)}"
    on.click={
      question = "Delete {entry_name(entry)} on {entry.project.name}?"
      detail = night_warning(nights, entry.shift) else ""
      if await dialog.confirm(question, detail: detail, accept: "Delete", is_destructive: true) {
        await Server.my_week.delete(entry.id, @decision.seen)
      }
    }
  >
    <Icon name={icons.trash}/>
  </IconButton>
}

view SubmitButton(sheet: Timesheet) {
  live decision = calls.deciding_on(sheet.entries.map(it => it.shift))

  <button
    class="primary"
    on.click={
      await Server.my_week.submit(sheet.week, @decision.seen)
      toasts.show("Your hours have been submitted.", kind: :success)
    }
  >
    <Icon name={icons.send}/>"Submit for approval"
  </button>
}
