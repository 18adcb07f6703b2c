// A week's entries, day by day.
import time { Date }
import ../../src/timesheet { ShownEntry, Timesheet }
import ./bars { DayBar, HourAxis, span_of }
import ./labels { ProjectName }
import ./wording { day_name, days_of, hours, times, weekday }

pub view Days(sheet: Timesheet, day_buttons: view(Date), entry_buttons: view(ShownEntry)) {
  live span = span_of(sheet.entries)

  <div class="days">
    <div class="ruler"><div class="timeline"><HourAxis span={@span}/></div></div>
    for date in days_of(sheet.week) key date.day {
      entries = sheet.entries.filter(it => it.shift.date == date)
      <div class="day" class.today={date == sheet.today} class.to-come={date > sheet.today}>
        <h3>{day_name(date)}</h3>
        <div class="timeline"><DayBar entries={entries} span={@span}/></div>
        <strong class="day-total">
          if not entries.is_empty() { {hours(entries.sum(it => it.regular + it.overtime))} }
        </strong>
        <div class="buttons">day_buttons(date)</div>
        for entry in entries { <EntryRow entry={entry}>entry_buttons(entry)</EntryRow> }
      </div>
    }
  </div>
}

view EntryRow(entry: ShownEntry, children: view()) {
  <div class="entry">
    <span class="times">{times(entry.shift)}</span>
    <span class="what">
      <ProjectName project={entry.project}/>
      if entry.overtime > 0 {
        <span class="badge warning">"{hours(entry.overtime)} overtime"</span>
      }
      <span class="muted">{entry.shift.note}</span>
    </span>
    <span class="length">{hours(entry.regular + entry.overtime)}</span>
    <div class="buttons">children()</div>
  </div>
}
