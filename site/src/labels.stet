// The small pieces that name things in the same way on every screen.
import ../../src/projects { ProjectLabel }
import ../../src/review { Review }
import ../../src/timesheet { Status }
import ./wording { hours }

pub view ProjectName(project: ProjectLabel) {
  <span class="project-name color-{project.color}">{project.name}</span>
}

pub view ReviewBadge(review: Review) {
  match review {
    :draft => <span class="badge">"Not submitted"</span>
    :submitted => <span class="badge primary">"Waiting"</span>
    :approved(_) => <span class="badge success">"Approved"</span>
    :raised(_) => <span class="badge warning">"Charge rose"</span>
    :returned(_) => <span class="badge danger">"Returned"</span>
  }
}

pub table status_name(status: Status) -> Str {
  :blank    => "No hours"
  :draft    => "Not submitted"
  :returned => "Returned"
  :waiting  => "Waiting"
  :approved => "Approved"
  :closed   => "Closed"
}

table status_class(status: Status) -> Literal {
  :blank or :closed => "status"
  :draft            => "status warning"
  :returned         => "status danger"
  :waiting          => "status primary"
  :approved         => "status success"
}

pub view WeekStatus(status: Status) {
  <span class={status_class(status)}>{status_name(status)}</span>
}

// Overtime in a table, where it stands out unless there's none.
pub view Overtime(minutes: Int) {
  <span class={if minutes > 0 { "badge warning" } else { "muted" }}>
    {hours(minutes)}
  </span>
}

// One figure in a list of `stats`.
pub view Stat(label: Str, minutes: Int, is_overtime: Bool = false) {
  <div>
    <dt>{label}</dt>
    <dd class.warning={is_overtime and minutes > 0}>{hours(minutes)}</dd>
  </div>
}
