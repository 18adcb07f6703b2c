// The parts of a whole week that its engineer and payroll both see.
import icons { Icon }
import locale
import time { Date }
import widgets/menus
import ../../src/history { Recount }
import ../../src/projects { ProjectLabel }
import ../../src/timesheet { ShownEvent, SliceTotal, Timesheet }
import ./bars { WeekBar }
import ./labels { ProjectName, ReviewBadge, Stat }
import ./wording { days_after, hours }

pub view WeekTotals(sheet: Timesheet) {
  live regular = sheet.entries.sum(it => it.regular)
  live overtime = sheet.entries.sum(it => it.overtime)

  <dl class="stats">
    <Stat label="Worked" minutes={@regular + @overtime}/>
    <Stat label="Regular" minutes={@regular}/>
    <Stat label="Overtime" minutes={@overtime} is_overtime={true}/>
  </dl>
  <WeekBar entries={sheet.entries} threshold={sheet.threshold}/>
}

pub view SliceList(slices: List<SliceTotal>, emptied: List<ProjectLabel>) {
  if slices.is_empty() and emptied.is_empty() {
    <p class="muted">"Each project's hours will be listed here, for its lead to approve."</p>
  }
  for slice in slices key slice.project.id {
    <div class="slice">
      <ProjectName project={slice.project}/>
      <ReviewBadge review={slice.review}/>
      <p>"{hours(slice.regular)} regular, {hours(slice.charge)} overtime"</p>
      <small class="muted">
        "Approver: "
        match slice.approver {
          :person(name) => "{name}"
          :lead_or_deputy(lead, deputy) => "{lead} or {deputy}"
          :payroll => "payroll, since these are the lead's own hours"
          :deputy_or_payroll(deputy) => "{deputy} or payroll, since these are the lead's own hours"
          :unrecorded => "not on record"
        }
      </small>
    </div>
  }
  for project in emptied key project.id {
    <div class="slice">
      <ProjectName project={project}/>
      <ReviewBadge review={:draft}/>
      <p>"Its hours have been deleted or moved."</p>
    </div>
  }
}

// The newest step comes first.
pub view History(events: List<ShownEvent>, is_amendment: Bool) {
  if not events.is_empty() { <h2 class="history-title">"History"</h2> }
  <ol class="history">
    for i, event in events.reversed() key i {
      <li>
        <p>{describe(event, is_amendment)}</p>
        <small class="muted">{locale.date_time(event.at)}</small>
      </li>
    }
  </ol>
}

fn describe(event: ShownEvent, is_amendment: Bool) -> Text {
  (person, project) = (event.person, event.project else "the week")
  match event.step {
    :submitted => "{person} submitted {project}."
    :edited => "{person} changed the entries on {project}."
    :approved(charge) => "{person} approved {project}, with {hours(charge)} of overtime."
    :raised(charge) => "A change by {person} raised the charge on {project} to {hours(charge)}."
    :returned(reason) => "{person} returned {project}: “{reason}”"
    :withdrawn => "{person} withdrew {project}."
    :threshold_changed(recount) => "{person} changed the threshold {describe_recount(recount)}."
    :closed if is_amendment => "{person} closed the amendment."
    :closed => "{person} closed the week."
  }
}

fn describe_recount(recount: Recount) -> Text {
  (was, now) = (hours(recount.old_overtime), hours(recount.new_overtime))
  outcome = if was == now { "stayed at {now}" } else { "went from {was} to {now}" }
  "from {hours(recount.old_threshold)} to {hours(recount.new_threshold)}, and overtime {outcome}"
}

// Moves to the week before or after, or to that of any date.
pub view WeekPicker(week: Date, on.pick: Date) {
  fn go_to(date: Date) {
    on.pick(date)
    menus.close_popover()
  }

  <div class="row week-picker">
    <button class="icon" aria-label="Previous week" on.click={on.pick(days_after(week, -7))}>
      <Icon name={icons.chevron_left}/>
    </button>
    <button class="icon" aria-label="Next week" on.click={on.pick(days_after(week, 7))}>
      <Icon name={icons.chevron_right}/>
    </button>
    <menus.Popover class="icon" aria-label="Go to a date" popup_label="Go to a date">
      view label() { <Icon name={icons.calendar_search}/> }
      <form on.submit={go_to(form)}>
        <label>"Any day in the week" <input name="date" type="date" required/></label>
        <button>"Go"</button>
      </form>
    </menus.Popover>
  </div>
}
