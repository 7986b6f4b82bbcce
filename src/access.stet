// Who may see and do what. Queries and mutations get their rows from these functions, and don't
// test the user themselves.
import calls
import server/backend { User }
import ./roles { Role }
import ./state { Project, State }

pub fn is_staff(user: User) -> Bool { user.role >= Role.staff.rank() }

// ## Projects

// The projects that the user is a member of, by id.
pub fn own_projects(db: State, user: User) -> List<(Text, Project)> {
  db.projects.all_with_key(it => it.member, user.id).to_list()
}

// Staff may see any project's name and members. A client can't tell that another project exists.
pub fn visible_project_ids(db: State, user: User) -> List<Text> {
  if is_staff(user) { db.projects.all().keys() } else { own_projects(db, user).map(it => it.0) }
}

pub fn project(db: State, user: User, id: Str) -> Project {
  if db.projects.get(id) is some(found) and (is_staff(user) or db.is_member(id, user.id)) {
    return found
  }

  fail calls.not_found("There's no such project, or you aren't a member of it.")
}
