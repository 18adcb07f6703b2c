// Draws entries as bars, in their projects' colors. Overtime is hatched.
import locale
import time { TimeOfDay }
import ../../src/timesheet { ShownEntry }
import ./wording { hours, times, weekday }

pub fn percent(part: Int, whole: Int) -> F64 { (F64(part) * 10_000.0 / F64(whole)).round() / 100.0 }

// The week's work laid end to end, which shows where it crosses the threshold.
pub view WeekBar(entries: List<ShownEntry>, threshold: Int) {
  live worked = entries.sum(it => it.regular + it.overtime)
  live scale = max(@worked, threshold)

  <figure class="week-bar">
    <div class="track" aria-hidden="true">
      for entry in entries {
        <Bar entry={entry} style.width="{percent(entry.regular + entry.overtime, @scale)}%"/>
      }
      <span class="threshold" style.width="{percent(threshold, @scale)}%">{hours(threshold)}</span>
    </div>
    <figcaption>
      if entries.first_where(it => it.overtime > 0) is some(first) {
        <span class="overtime key"></span>
        "Overtime began on {weekday(first.shift.date)}, during work on {first.project.name}."
      } else if @worked == threshold {
        "Any more time this week is overtime."
      } else {
        "{hours(threshold - @worked)} under the overtime threshold."
      }
    </figcaption>
  </figure>
}

// The part of the day that's drawn, in minutes since midnight.
pub data Span { from: Int, to: Int }

const tick = 180
const usual_day = Span { from: 6 * 60, to: 18 * 60 }

// It covers the usual working day and all of `entries`, and begins and ends at a tick.
pub fn span_of(entries: [ShownEntry]) -> Span {
  earliest = min(usual_day.from, entries.map(it => it.from).min() else usual_day.from)
  latest = max(usual_day.to, entries.map(it => it.to).max() else usual_day.to)
  Span { from: earliest / tick * tick, to: latest.ceil_div(tick) * tick }
}

pub view HourAxis(span: Span) {
  <div class="axis" aria-hidden="true">
    for i in span.from / tick..span.to / tick {
      <div><span>{locale.time(TimeOfDay.from_ms_since_midnight(i * tick * 60_000))}</span></div>
    }
  </div>
}

// One day's entries, at the times that they were worked.
pub view DayBar(entries: List<ShownEntry>, span: Span) {
  live length = span.to - span.from

  <div class="track day-bar" aria-hidden="true" style.background-size="{percent(tick, @length)}%">
    for entry in entries {
      <Bar
        entry={entry}
        style.left="{percent(entry.from - span.from, @length)}%"
        style.width="{percent(entry.to - entry.from, @length)}%"
      />
    }
  </div>
}

view Bar(entry: ShownEntry, ...span) {
  <span
    class="bar color-{entry.project.color}"
    data-tip="{entry.project.name}, {weekday(entry.shift.date)} {times(entry.shift)}"
    ...
  >
    if entry.overtime > 0 {
      <span
        class="overtime"
        style.width="{percent(entry.overtime, entry.regular + entry.overtime)}%"
      ></span>
    }
  </span>
}
