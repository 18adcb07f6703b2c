// The list of projects. Everyone can read it, and payroll can change it.
import icons { Icon }
import extra/data_table { DataTable, column }
import ../../src/account
import ../../src/projects { ListedProject }
import ./labels { ProjectName }
import ./layout { Shell }
import ./project_forms { NewProjectDialog, ProjectEditor }

view ProjectsScreen() at "/projects" in Shell {
  live me = await Server.account.me()
  live listed = await Server.projects.list()
  live columns = [
    column("label.name", "Project"),
    column("label.code", "Code"),
    column("lead", "Lead", filter: true),
    column("deputy", "Deputy"),
    column("details.is_archived", "Status", searchable: false),
    data_table.actions_column("Actions"),
  ]
  live table = data_table.table(@listed, project => project.label.id, @columns)
  var is_adding = false
  var edited_id: Text? = none

  <title>"Projects"</title>
  <header>
    <hgroup>
      <h1>"Projects"</h1>
      <p>"Each project's lead, or its deputy, approves the hours that are worked on it."</p>
    </hgroup>
    if @me.is_payroll {
      <button class="primary" on.click={@is_adding = true}>
        <Icon name={icons.plus}/>"New project"
      </button>
    }
  </header>
  <DataTable table={@table} label="Projects" empty="Payroll hasn't set up any projects yet.">
    view cell(project, field) {
      match field {
        "label.name" => if project.may_see_hours {
          <a class="row-link" href="/projects/{project.label.id}">
            <ProjectName project={project.label}/>
          </a>
        } else {
          <ProjectName project={project.label}/>
        }
        "details.is_archived" => <ProjectStatus project={project}/>
        "actions" => if @me.is_payroll {
          <button
            class="ghost icon small"
            aria-label="Edit {project.label.name}"
            on.click={@edited_id = project.label.id}
          >
            <Icon name={icons.pencil}/>
          </button>
        }
        else => "{@table.cell_text(project, field)}"
      }
    }
  </DataTable>
  if @is_adding { <NewProjectDialog on.close={@is_adding = false}/> }
  if @listed.first_where(it => it.label.id == @edited_id) is some(edited) {
    <ProjectEditor project={edited} on.close={@edited_id = none}/>
  }
}

view ProjectStatus(project: ListedProject) {
  if project.details.is_archived {
    <span class="status">"Archived"</span>
  } else {
    <span class="status success">"Active"</span>
  }
}
