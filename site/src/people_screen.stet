// Payroll's list of accounts. For anyone else the query is refused, and they get the error page.
import avatar { Avatar }
import icons { Icon }
import extra/data_table { DataTable, FilterOption, column }
import widgets/dialog { Dialog }
import widgets/menus { Menu, MenuItem }
import widgets/toasts
import ../../src/account
import ../../src/people { Person }
import ../../src/roles { Role }
import ./layout { Field, Shell }

table title_of(role: Role) -> Str {
  :engineer => "Engineer"
  :payroll  => "Payroll officer"
  :admin    => "Admin"
}

view PeopleScreen() at "/people" in Shell {
  live everyone = await Server.people.list()
  live me = await Server.account.me()
  live titles = Role.all.map(it => FilterOption { value: it.name, label: title_of(it) })
  live columns = [
    column("name", "Name"),
    column("email", "Email"),
    column("role", "Role", options: @titles),
    column("is_disabled", "Status", searchable: false),
    data_table.actions_column("Actions"),
  ]
  live table = data_table.table(@everyone, person => person.id, @columns, default_sort: "name")
  var is_inviting = false

  <title>"People"</title>
  <header>
    <hgroup>
      <h1>"People"</h1>
      <p>
        "Everyone can keep a timesheet. To make someone a lead or a deputy, name them on a project."
      </p>
    </hgroup>
    <button class="primary" on.click={@is_inviting = true}>
      <Icon name={icons.user_plus}/>"Invite someone"
    </button>
  </header>
  <DataTable table={@table} label="Accounts">
    view cell(person, field) {
      match field {
        "name" => <span class="row"><Avatar name={person.name}/>{person.name}</span>
        "email" => "{person.email}"
        "role" => "{title_of(person.role)}"
        "is_disabled" => <AccountStatus person={person}/>
        else => if person.may_change { <PersonMenu person={person} is_admin={@me.is_admin}/> }
      }
    }
  </DataTable>
  if @is_inviting {
    <InviteDialog is_admin={@me.is_admin} on.close={@is_inviting = false}/>
  }
}

view AccountStatus(person: Person) {
  if person.is_disabled {
    <span class="status">"Disabled"</span>
  } else if person.is_invited {
    <span class="status warning">"Invited"</span>
  } else {
    <span class="status success">"Active"</span>
  }
}

view PersonMenu(person: Person, is_admin: Bool) {
  <Menu class="ghost icon small" aria-label="Change {person.email}">
    view label() { <Icon name={icons.ellipsis}/> }
    for role in Role.all if is_admin and role != person.role key role {
      <MenuItem on.click={await Server.people.set_role(person.id, role)}>
        "Make {title_of(role).lower_ascii()}"
      </MenuItem>
    }
    if person.is_disabled {
      <MenuItem on.click={await Server.people.set_disabled(person.id, false)}>"Enable"</MenuItem>
    } else {
      <MenuItem on.click={disable(person)}>"Disable…"</MenuItem>
    }
    if person.is_invited {
      <MenuItem on.click={await Server.people.withdraw(person.id)}>"Withdraw invitation"</MenuItem>
    }
  </Menu>
}

action disable(person: Person) {
  skip if running

  detail = "They won't be able to sign in, so have them submit their last hours first, and give their projects new leads or deputies."
  if await dialog.confirm(
    "Disable {person.name}?",
    detail: detail,
    accept: "Disable",
    is_destructive: true,
  ) {
    await Server.people.set_disabled(person.id, true)
  }
}

view InviteDialog(is_admin: Bool, on.close) {
  <Dialog aria-label="Invitation" on.close={on.close()}>
    <form
      on.submit={
        _ = await Server.people.invite(form)
        toasts.show("Their invitation is on its way.", kind: :success)
        on.close()
      }
    >
      <h2>"Invite a colleague"</h2>
      <Field label="Their name" name="name" required autocomplete="off" autofocus/>
      <Field label="Their email" name="email" type="email" required autocomplete="off"/>
      <label>
        "Their role"
        <select name="role">
          for role in Role.all if is_admin or role is :engineer key role {
            <option value={role}>{title_of(role)}</option>
          }
        </select>
      </label>
      if is_admin {
        <p class="muted">"An admin can demote or disable any other admin, including you."</p>
      }
      <footer>
        <button type="button" on.click={on.close()}>"Cancel"</button>
        <button class="primary">"Invite"</button>
      </footer>
    </form>
  </Dialog>
}
