// Projects, and who their members are.
import server/backend { Staff, Tx, User }
import ./access
import ./state { Project, State }

pub type Title = state.Title

pub data ProjectLink { key id: Text, name: Text }

export query mine(user: User, db: State) -> List<ProjectLink> {
  access.own_projects(db, user).map(((id, project)) => ProjectLink { id, name: project.name })
}

// Returns the project's id. Whoever creates it is its first member.
export mutation create(staff: Staff, edit db: State, edit tx: Tx, name: Title) -> Text {
  id = tx.new_id()
  db.projects.insert(id, Project { name, member_ids: [staff.id] })
  id
}
