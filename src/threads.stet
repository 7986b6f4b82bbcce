// Starting a thread, and what's shown at the top of one.
import server/backend { Tx, User }
import server/members { Members }
import ./access
import ./account
import ./account { Member }
import ./messages
import ./messages { Wording }
import ./projects
import ./projects { ProjectLink }
import ./rows { Thread, Title }
import ./state { database, State }

pub data Opening { title: Title, wording: Wording }

pub data ThreadDetails {
  key id: Text,
  title: Text,
  project: ProjectLink,
  message_count: Size,
  version: Size,
  may_summarize: Bool,
  others: List<Member>,  // the members whom the user can ask
}

export query one(user: User, id: Text) -> ThreadDetails {
  details(database.state(), database.members(), user, id)
}

pub fn details(db: State, accounts: Members, user: User, id: Str) -> ThreadDetails {
  visit = access.visit(db, user, id)
  thread = visit.thread
  project = access.project(db, user, thread.project_id)
  ThreadDetails {
    id,
    title: thread.title,
    project: ProjectLink { id: thread.project_id, name: project.name },
    message_count: thread.message_count,
    version: thread.version,
    may_summarize: visit.is_staff,
    others: projects.askable_in(db, accounts, user, thread.project_id),
  }
}

// Whom one of the user's own messages asks, even if they can no longer be asked anything new.
export query asked(user: User, id: Text, number: Size) -> Member? {
  person_asked(database.state(), database.members(), user, id, number)
}

pub fn person_asked(db: State, accounts: Members, user: User, id: Str, number: Size) -> Member? {
  message = access.visit(db, user, id).message_to_edit(db, number)
  account.member(db, accounts, try message.asked_id)
}

// Returns the thread's id.
export mutation start(
  user: User,
  edit db: State,
  edit tx: Tx,
  project_id: Text,
  opening: Opening,
) -> Text {
  access.check_member(db, user, project_id)
  id = tx.new_id()
  db.threads.insert(id, Thread { project_id, title: opening.title, active_at: tx.now })
  messages.append(edit db, tx, access.visit(db, user, id), none, opening.wording)
  id
}
