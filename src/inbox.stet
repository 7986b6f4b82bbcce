// Lists of threads, with how much the user has to catch up on in each.
import server/backend { User }
import ./access
import ./access { Visit }
import ./catch_up { Backlog }
import ./consistency
import ./messages
import ./messages { ShownMessage }
import ./plan
import ./roles { Role }
import ./rows { Message, Project }
import ./state { State }
import ./waiting
import ./waiting { OwnQuestion }

pub data ListedThread {
  key id: Text,
  title: Text,
  project_name: Text,
  message_count: Int,
  active_at: Moment,
  backlog: Backlog,
  stale_summaries: Int,  // always 0 for a client
}

pub data OpenQuestion { thread_id: Text, thread_title: Text, message: ShownMessage }

pub data Inbox {
  questions: List<OpenQuestion>,  // the oldest first
  threads: List<ListedThread>,    // in the order of `urgency`
  waiting_on: List<OwnQuestion>,  // in `waiting.order`
}

export query open(user: User, db: State) -> Inbox {
  claim succeeds

  // It has each of the user's unanswered questions in their projects, once, and nothing else.
  claim if succeeds {
    has_own_questions(result, db, user, id => waiting.is_in_project(db, id, user.id))
  }

  claim if succeeds { waiting.is_in_order(result.waiting_on) }

  var inbox = Inbox { questions: [], threads: [], waiting_on: [] }
  projects = access.own_projects(db, user)
  for projects_done, (project_id, project) in projects {
    invariant has_own_questions(inbox, db, user, id => is_in_any(db, id, projects[..projects_done]))

    thread_ids = access.thread_ids(db, user, project_id)
    for threads_done, thread_id in thread_ids {
      invariant has_own_questions(inbox, db, user, id => {
        is_in_any(db, id, projects[..projects_done]) or thread_ids[..threads_done].has(id)
      })

      visit = access.visit(db, user, thread_id)
      all_messages = visit.messages(db)
      inbox.threads.push(listed(db, visit, all_messages, project.name))
      inbox.questions.append(open_questions(db, visit, all_messages))
      inbox.waiting_on.append(waiting.in_thread(db, visit, all_messages))
    }
  }

  inbox.questions.sort_by(question => question.message.written_at)
  inbox.threads.sort_by(urgency)
  inbox.waiting_on.sort_by(waiting.order)
  inbox
}

// It's empty for staff who haven't joined the project.
export query in_project(user: User, db: State, project_id: Text) -> List<ListedThread> {
  name = access.project(db, user, project_id).name
  found = access.thread_ids(db, user, project_id).map(id => {
    visit = access.visit(db, user, id)
    listed(db, visit, visit.messages(db), name)
  })

  found.sorted_by(urgency)
}

// Threads with corrections come first, and then the most recently active.
fn urgency(thread: ListedThread) -> (Bool, Int) {
  (thread.backlog.corrections == 0, -thread.active_at.ms())
}

fn listed(db: State, visit: Visit, all_messages: [Message], project_name: Str) -> ListedThread {
  summaries = visit.summaries(db)
  shortest = plan.shortest(visit.reader, all_messages, summaries)
  ListedThread {
    id: visit.thread_id,
    title: visit.thread.title,
    project_name,
    message_count: visit.thread.message_count,
    active_at: visit.thread.active_at,
    backlog: Backlog(visit.reader, all_messages, shortest),
    stale_summaries: summaries.count(
      it => visit.is_staff and not it.basis.is_current(all_messages)
    ),
  }
}

fn open_questions(db: State, visit: Visit, all_messages: [Message]) -> List<OpenQuestion> {
  asked = all_messages.filter(message => visit.reader.counts_as_question(message))
  asked.map(message => OpenQuestion {
    thread_id: visit.thread_id,
    thread_title: visit.thread.title,
    message: messages.shown(db, visit, message),
  })
}

// ## What the claims mean

// Whether `waiting_on` is right for the threads that `includes` picks, and has nothing of others.
spec fn has_own_questions(inbox: Inbox, db: State, user: User, includes: fn(Text) -> Bool) -> Bool {
  is_staff = user.role > Role.client.rank()
  if consistency.is_numbered(db) {
    waiting.are_right_for(inbox.waiting_on, db, user.id, is_staff, (id, _) => includes(id))
  }
}

spec fn is_in_any(db: State, thread_id: Text, projects: [(Text, Project)]) -> Bool {
  projects.any(it => db.threads.row(thread_id)?.project_id == it.0)
}
