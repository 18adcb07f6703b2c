// The parts of an amended week that its engineer and payroll both see.
import widgets/tabs
import ../../src/timesheet { ShownAmendment, Timesheet }
import ./labels { ProjectName }
import ./wording { difference }

// Draws one version of a week, under a tab for each if it has been amended.
pub view Versions(sheet: Timesheet, on.pick: Int, children: view()) {
  live numbers = List.filled_by(newest_version(sheet) + 1, number => number)

  if @numbers.size == 1 {
    children()
  } else {
    <tabs.Tabs
      id="versions"
      aria-label="Versions"
      items={@numbers}
      selected={sheet.version}
      on.select={on.pick(value)}
    >
      view label(number) { {version_name(sheet, number)} }
    </tabs.Tabs>
    <tabs.Panel id="versions" class="stack">
      if sheet.version < sheet.closed_amendments {
        <p class="alert warning">
          "These aren't the latest figures. Those are in amendment {sheet.closed_amendments}."
        </p>
      }
      if sheet.amendment is some(amendment) { <Summary amendment={amendment}/> }
      children()
    </tabs.Panel>
  }
}

pub fn newest_version(sheet: Timesheet) -> Int {
  sheet.closed_amendments + if sheet.has_open_amendment { 1 } else { 0 }
}

fn version_name(sheet: Timesheet, number: Int) -> Text {
  if number > sheet.closed_amendments { return "Open amendment" }
  name = if number == 0 { "As first closed" } else { "Amendment {number}" }
  if number == sheet.closed_amendments { "{name} (latest)" } else { name }
}

view Summary(amendment: ShownAmendment) {
  <div class="card stack amendment">
    <p class="reason">"Reason: “{amendment.reason}”"</p>
    if amendment.amends_nothing {
      <p class="muted">"Its entries are as they were last closed, so there's nothing to submit."</p>
    } else if amendment.adjustments.is_empty() {
      <p class="muted">"It changes no project's regular time or overtime."</p>
    }
    for it in amendment.adjustments key it.project.id {
      <p>
        <ProjectName project={it.project}/>
        ": {difference(it.regular)} regular, {difference(it.overtime)} overtime"
      </p>
    }
  </div>
}
