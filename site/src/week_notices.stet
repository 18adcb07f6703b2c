// What an engineer is told above their week, and what they're asked to do about it.
import ../../src/projects { ProjectLabel }
import ../../src/reminders { Reminder }
import ../../src/timesheet { Timesheet }
import ./wording { week_name }

// There's none for what's on the screen, but a closed version has one for its open amendment.
pub view Reminders(reminders: List<Reminder>, sheet: Timesheet) {
  for it in reminders if it.week != sheet.week or sheet.status is :closed key it.week.day_number() {
    <p class="alert warning">
      <span>
        if it.unsent is not :week { "Your amendment to " }
        <a href="/?week={it.week}">{week_name(it.week)}</a>
        match it.unsent {
          :week | :amendment => " is waiting for you to submit it."
          :unchanged_amendment => " changes nothing. Change it or discard it."
        }
      </span>
    </p>
  }
}

pub view Notices(sheet: Timesheet, has_projects: Bool) {
  if amends_nothing(sheet) {
    <p class="alert warning">"This amendment changes nothing. Change it or discard it."</p>
  }
  for slice in sheet.slices key slice.project.id {
    if slice.review is :returned(reason) {
      <p class="alert danger">"{slice.project.name} was returned: “{reason}”"</p>
    }
  }
  for project in to_withdraw(sheet) key project.id {
    <p class="alert warning">
      if sheet.amendment is none {
        "{project.name} had hours when you last submitted this week, and now has none. "
      } else {
        "{project.name} had hours, and now has none in this amendment. "
      }
      "Enter its hours, or submit without them."
    </p>
  }
  if not has_projects {
    <p class="alert">
      <span>
        "You can enter time once payroll has set up a " <a href="/projects">"project"</a> "."
      </span>
    </p>
  }
}

// An amendment that changes nothing would be refused, whatever its status.
pub fn can_be_submitted(sheet: Timesheet) -> Bool {
  sheet.status is :draft | :returned and not amends_nothing(sheet)
}

// The emptied projects that a submission would withdraw. While there can't be one, the engineer
// isn't shown them, since that would ask for it. Payroll's screen lists them all the same.
pub fn to_withdraw(sheet: Timesheet) -> List<ProjectLabel> {
  if can_be_submitted(sheet) { sheet.emptied } else { [] }
}

fn amends_nothing(sheet: Timesheet) -> Bool { sheet.amendment?.amends_nothing == true }
