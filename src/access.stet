// Who may see and do what. Queries and mutations get their rows from these functions, and don't
// test the user themselves.
import server/backend { User }
import ./state { Project, State }

// The projects that the user is a member of, by id.
pub fn own_projects(db: State, user: User) -> List<(Text, Project)> {
  db.projects.all_with_key(it => it.member, user.id).to_list()
}
