// Starting a thread, and what's shown at the top of one.
import server/backend { Tx, User }
import ./access
import ./account
import ./account { Person }
import ./messages
import ./messages { Wording }
import ./projects { ProjectLink }
import ./rows { Thread, Title }
import ./state { State }

pub data Opening { title: Title, wording: Wording }

pub data ThreadDetails {
  key id: Text,
  title: Text,
  project: ProjectLink,
  message_count: Size,
  version: Size,
  may_summarize: Bool,
  others: List<Person>,  // the members whom the user can ask
}

export query one(user: User, db: State, id: Text) -> ThreadDetails {
  visit = access.visit(db, user, id)
  thread = visit.thread
  project = access.project(db, user, thread.project_id)
  ThreadDetails {
    id,
    title: thread.title,
    project: ProjectLink { id: thread.project_id, name: project.name },
    message_count: thread.message_count,
    version: thread.version,
    may_summarize: visit.is_staff,
    others: project.member_ids.filter(it => it != user.id).map(it => account.person(db, it)),
  }
}

// Returns the thread's id.
export mutation start(
  user: User,
  edit db: State,
  edit tx: Tx,
  project_id: Text,
  opening: Opening,
) -> Text {
  access.check_member(db, user, project_id)
  id = tx.new_id()
  db.threads.insert(id, Thread { project_id, title: opening.title, active_at: tx.now })
  messages.append(edit db, access.visit(db, user, id), tx.now, none, opening.wording)
  id
}
