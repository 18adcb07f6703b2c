// The dialogs in which payroll adds a project and changes one.
import editing { Draft }
import text_search
import widgets/combobox { Option }
import widgets/dialog { Dialog }
import ../../src/people { Person }
import ../../src/projects { ListedProject }
import ./layout { Field }

const deputy_hint = "They can approve and return hours as the lead can. Leave it blank for none."

pub view NewProjectDialog(on.close) {
  live everyone = Server.people.list()
  var lead_search = ""
  var deputy_search = ""

  <Dialog aria-label="New project" on.close={on.close()}>
    // allow(unchecked-edit): The fields start empty, and the project is new.
    <form
      on.submit={
        _ = await Server.projects.add(form)
        on.close()
      }
    >
      <h2>"New project"</h2>
      <Field label="Name" name="name" required autocomplete="off" autofocus/>
      <div>
        <label>
          "Code"
          <input name="code" aria-label="Code" required autocomplete="off"/>
          <small>"The code that your accounts use. It can't be changed later."</small>
        </label>
      </div>
      <div>
        <label>
          "Lead"
          <combobox.SearchableSelect
            name="lead_id"
            options={person_options(@everyone, @lead_search)}
            on.search={@lead_search = value}
            required
          />
        </label>
      </div>
      <div>
        <label>
          "Deputy"
          <combobox.SearchableSelect
            name="deputy_id"
            aria-label="Deputy"
            options={person_options(@everyone, @deputy_search)}
            on.search={@deputy_search = value}
          />
          <small>{deputy_hint}</small>
        </label>
      </div>
      <footer>
        <button type="button" on.click={on.close()}>"Cancel"</button>
        <button class="primary">"Add project"</button>
      </footer>
    </form>
  </Dialog>
}

pub view ProjectEditor(project: ListedProject, on.close) {
  live everyone = Server.people.list()
  live saved_lead = project.details.lead_id.map(id => Option { value: id, label: project.lead })
  live saved_deputy =
    project.details.deputy_id.map(id => Option { value: id, label: project.deputy })
  var draft = Draft.of(project.details)
  var lead_search = ""
  var deputy_search = ""

  <Dialog aria-label="Edit project" on.close={on.close()}>
    <form
      edits={edit @draft}
      key={project.label.id}
      on.submit={
        await Server.projects.update(project.label.id, form)
        on.close()
      }
    >
      <h2>"Edit {project.label.code}"</h2>
      <Field label="Name" value={edit @draft.name} required autocomplete="off"/>
      <div>
        <label>
          "Lead"
          <combobox.SelectField
            value={edit @draft.lead_id}
            saved={@saved_lead}
            options={person_options(@everyone, @lead_search)}
            on.search={@lead_search = value}
            required
          />
        </label>
      </div>
      <div>
        <label>
          "Deputy"
          <combobox.SelectField
            aria-label="Deputy"
            value={edit @draft.deputy_id}
            saved={@saved_deputy}
            options={person_options(@everyone, @deputy_search)}
            on.search={@deputy_search = value}
          />
          <small>{deputy_hint}</small>
        </label>
      </div>
      <label>
        <input type="checkbox" checked={edit @draft.is_archived}/>
        "Archived, so that it takes no new weeks"
      </label>
      <footer>
        <button type="button" on.click={on.close()}>"Cancel"</button>
        <button class="primary">"Save"</button>
      </footer>
    </form>
  </Dialog>
}

// A label has an address too if two people share the name.
fn person_options(everyone: List<Person>?, search: Str) -> List<Option>? {
  active = (try everyone).filter(person => not person.is_disabled)
  active.filter(person => text_search.contains(person.name, search)).map(person => {
    is_shared = active.count(other => other.name == person.name) > 1
    label = if is_shared { "{person.name} ({person.email})" } else { person.name }
    Option { value: person.id, label }
  })
}
