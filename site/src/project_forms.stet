// The dialogs in which payroll adds a project and changes one.
import editing { Draft }
import widgets/combobox { Option }
import widgets/dialog { Dialog }
import ../../src/people
import ../../src/projects { ListedProject }
import ./layout { Field }
import ./person_picker { PersonPicker, SavedPersonPicker }

pub view NewProjectDialog(on.close) {
  live everyone = Server.people.list()

  <Dialog aria-label="New project" on.close={on.close()}>
    // allow(unchecked-edit): The fields start empty, and the project is new.
    <form
      on.submit={
        _ = await Server.projects.add(form)
        on.close()
      }
    >
      <h2>"New project"</h2>
      <Field label="Name" name="name" required autocomplete="off" autofocus/>
      <div>
        <label>
          "Code"
          <input name="code" aria-label="Code" required autocomplete="off"/>
          <small>"The code that your accounts use. It can't be changed later."</small>
        </label>
      </div>
      <PersonPicker post={:lead} everyone={@everyone} name="lead_id"/>
      <PersonPicker post={:deputy} everyone={@everyone} name="deputy_id"/>
      <footer>
        <button type="button" on.click={on.close()}>"Cancel"</button>
        <button class="primary">"Add project"</button>
      </footer>
    </form>
  </Dialog>
}

pub view ProjectEditor(project: ListedProject, on.close) {
  live everyone = Server.people.list()
  live saved_lead = project.details.lead_id.map(id => Option { value: id, label: project.lead })
  live saved_deputy =
    project.details.deputy_id.map(id => Option { value: id, label: project.deputy })
  var draft = Draft.of(project.details)

  <Dialog aria-label="Edit project" on.close={on.close()}>
    <form
      edits={edit @draft}
      key={project.label.id}
      on.submit={
        await Server.projects.update(project.label.id, form)
        on.close()
      }
    >
      <h2>"Edit {project.label.code}"</h2>
      <Field label="Name" value={edit @draft.name} required autocomplete="off"/>
      <SavedPersonPicker
        post={:lead}
        everyone={@everyone}
        chosen={edit @draft.lead_id}
        saved={@saved_lead}
      />
      <SavedPersonPicker
        post={:deputy}
        everyone={@everyone}
        chosen={edit @draft.deputy_id}
        saved={@saved_deputy}
      />
      <label>
        <input type="checkbox" checked={edit @draft.is_archived}/>
        "Archived, so that it takes no new weeks"
      </label>
      <footer>
        <button type="button" on.click={on.close()}>"Cancel"</button>
        <button class="primary">"Save"</button>
      </footer>
    </form>
  </Dialog>
}
