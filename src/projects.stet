// The firm's projects, which payroll sets up.
import calls { Edit }
import fields
import unicode
import server/backend { Staff, Tx, User }
import ./access
import ./account
import ./state { Project, ProjectCode, ProjectName, State }

// What a screen needs to name a project.
pub data ProjectLabel { key id: Text, code: Text, name: Text, color: Int }
pub ProjectLabel is fields.Fields

// What payroll can change once a project has been added.
pub data ProjectDetails { name: ProjectName, lead_id: Text?, deputy_id: Text?, is_archived: Bool }
pub ProjectDetails is fields.Fields

pub data ListedProject {
  label: ProjectLabel,
  details: ProjectDetails,
  lead: Text,
  deputy: Text,  // It's empty if there's none.
  may_see_hours: Bool,
}

pub ListedProject is fields.Fields

pub fn label_of(db: State, id: Str) -> ProjectLabel {
  Project { code, name, color, .. } = access.project(db, id)
  ProjectLabel { id, code, name, color }
}

fn details_of(project: Project) -> ProjectDetails {
  Project { name, lead_id, deputy_id, is_archived, .. } = project
  ProjectDetails { name, lead_id, deputy_id, is_archived }
}

// Lists them by name, with the archived ones last.
export query list(user: User, db: State) -> List<ListedProject> {
  listed = db.projects.all().to_list().map(((id, project)) => ListedProject {
    label: label_of(db, id),
    details: details_of(project),
    lead: account.name_of(db, project.lead_id),
    deputy: project.deputy_id.map(deputy_id => account.name_of(db, deputy_id)) else "",
    may_see_hours: access.oversees(user, project),
  })

  listed.sorted_by(it => (it.details.is_archived, unicode.lower(it.label.name)))
}

// Returns the new project's id.
export mutation add(
  _staff: Staff,
  edit db: State,
  edit tx: Tx,
  code: ProjectCode,
  name: ProjectName,
  lead_id: Text,
  deputy_id: Text? = none,
) -> Text {
  if db.projects.all().values().any(other => reads_the_same(other.code, code)) {
    fail calls.invalid("Another project has that code.", field: "code")
  }

  id = tx.new_id()
  check_name_is_free(db, id, name)
  check_can_lead(tx, lead_id)
  check_deputy(tx, lead_id, deputy_id, none)
  color = db.projects.size() % state.color_count + 1
  db.projects.insert(id, Project { code, name, lead_id, deputy_id, color })
  id
}

export mutation update(
  _staff: Staff,
  edit db: State,
  edit tx: Tx,
  id: Text,
  change: Edit<ProjectDetails>,
) -> ProjectDetails {
  saved = access.project(db, id)
  details = change.over(details_of(saved))
  lead_id = details.lead_id else fail calls.invalid("Choose a lead.", field: "lead_id")
  check_name_is_free(db, id, details.name)
  if lead_id != saved.lead_id { check_can_lead(tx, lead_id) }
  check_deputy(tx, lead_id, details.deputy_id, saved.deputy_id)
  db.projects.put(id, Project {
    ..saved,
    name: details.name,
    lead_id,
    deputy_id: details.deputy_id,
    is_archived: details.is_archived,
  })

  details
}

fn reads_the_same(a: Str, b: Str) -> Bool { unicode.name_key(a) == unicode.name_key(b) }

fn check_name_is_free(db: State, id: Str, name: Str) {
  for row in db.projects.all() {
    if row.key() != id and reads_the_same(row.value().name, name) {
      fail calls.invalid("Another project has that name.", field: "name")
    }
  }
}

fn check_can_lead(tx: Tx, lead_id: Str) {
  if tx.members.get(lead_id)?.disabled != false {
    fail calls.invalid("Choose a lead who can sign in.", field: "lead_id")
  }
}

// A deputy who was disabled after being named doesn't stop other changes to the project.
fn check_deputy(tx: Tx, lead_id: Str, deputy_id: Text?, saved_deputy_id: Text?) {
  chosen = deputy_id else return
  if chosen == lead_id {
    fail calls.invalid("The lead and the deputy have to be different people.", field: "deputy_id")
  }

  if chosen != saved_deputy_id and tx.members.get(chosen)?.disabled != false {
    fail calls.invalid("Choose a deputy who can sign in.", field: "deputy_id")
  }
}
