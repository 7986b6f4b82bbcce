// Lists of threads.
import server/backend { User }
import ./access
import ./access { Visit }
import ./state { State }

pub data ListedThread { key id: Text, title: Text, message_count: Int, active_at: Moment }

// The most recently active come first. It's empty for staff who haven't joined the project.
export query in_project(user: User, db: State, project_id: Text) -> List<ListedThread> {
  _ = access.project(db, user, project_id)
  var found = access.thread_ids(db, user, project_id).map(id => listed(access.visit(db, user, id)))
  found.sort_by(thread => -thread.active_at.ms())
  found
}

fn listed(visit: Visit) -> ListedThread {
  ListedThread {
    id: visit.thread_id,
    title: visit.thread.title,
    message_count: visit.thread.message_count,
    active_at: visit.thread.active_at,
  }
}
