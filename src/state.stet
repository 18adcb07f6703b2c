// What the server saves. Rows are held in memory, and each change is synced to a log on disk before
// the reply is sent.
import server/members
import server/saved_state
import server/store
import ./roles { Role }

// A form shows the message that follows each `where`.
pub type UserName = Text
  where not it.is_blank() and it.char_count() <= 100, "Enter a name of up to 100 characters."

pub type ProjectCode = Text
  where not it.is_blank() and it.char_count() <= 12, "Enter a code of up to 12 characters."

pub type ProjectName = Text
  where not it.is_blank() and it.char_count() <= 60, "Enter a name of up to 60 characters."

// One of the palette's chart colors.
pub const color_count = 8
pub type Color = Int where 1 <= it <= 8

pub data Project {
  code: ProjectCode,
  name: ProjectName,
  lead_id: Text,
  color: Color,
  is_archived: Bool = false,
}

pub type State {
  // By user id. Show these to others, and not email addresses.
  pub names: store.Table<Text, UserName> = store.Table(),
  pub projects: store.Table<Text, Project> = store.Table(),  // by id
}

pub State is store.Tables

pub const database = saved_state.Database<State>.new()

// Users sign in with an email address that they've shown is theirs. Their session is in a cookie.
pub const store_options: saved_state.Options = saved_state.Options {
  members: members.Options {
    token_transport: :cookie,
    names: :confirmed_emails,
    top_role: Role.admin.rank(),  // An admin who leaves can then be removed by another.
  },
}

pub State is saved_state.Stored {
  keeps_members = true
  keeps_jobs = true
  staff_role = Role.payroll.rank()  // The lowest rank for an export that takes `Staff`.

  // This runs after every change, whichever mutation made it. If a rule is broken, nothing is
  // saved.
  fn rules(before: State, after: State, edit tx: saved_state.Tx) {
    State { names, projects } = after
    is_payroll = roles.is_payroll(tx.role)

    only_own_name = names.all_changes(before.names, (member_id, _, _) => member_id == tx.user_id)
    tx.guard_rule("only payroll can set someone else's name", only_own_name or is_payroll)

    same_projects = projects.all_changes(before.projects, (_, _, _) => false)
    tx.guard_rule("only payroll sets up projects", same_projects or is_payroll)

    // A closed week names its projects, and an export knows them by their codes.
    projects_last = projects.all_changes(before.projects, (_, old_project, new_project) => {
      old_project is none or old_project?.code == new_project?.code
    })

    tx.guard_rule("a project is never removed, and keeps its code", projects_last)
  }
}
