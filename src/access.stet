// Who may see and do what. Queries and mutations get their rows from these functions, and don't
// test the user themselves.
import calls
import ./state { Project, State }

// Everyone who is signed in may know of every project, since they may work on any.
pub fn project(db: State, id: Str) -> Project {
  db.projects.get(id) else fail calls.not_found("There's no such project.")
}
