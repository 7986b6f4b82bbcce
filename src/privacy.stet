// Proves that these queries' replies, and their refusals, don't depend on what the caller may not
// see. Nothing calls this code. access.tests has the lists, such as the inbox, and the mutations.
import server/backend { Now, User }
import server/members { Members }
import ./account { Member }
import ./catch_up
import ./catch_up { CatchUp }
import ./coverage
import ./coverage { Coverage }
import ./drafting
import ./drafting { OpenDraft }
import ./inbox
import ./inbox { ListedThread }
import ./messages
import ./messages { MessagePage, ShownMessage }
import ./projects
import ./projects { ProjectDetails }
import ./roles { Role }
import ./rows { Place, Receipts, Version }
import ./state { State }
import ./threads
import ./threads { ThreadDetails }

// Each query about one thread or one project, with its other arguments. Add a case for a new one.
pub type ThreadQuery =
  | details
  | asked(number: Size)
  | catch_up
  | page(from: Size?)
  | stretch(first: Size, last: Size)
  | draft(id: Text)
  | coverage

pub type ProjectQuery = details | threads | askable

// Someone who isn't a member, even staff, gets what they would if nothing had ever been saved.
pub fn thread_is_hidden(
  query: ThreadQuery,
  user: User,
  accounts: Members,
  now: Now,
  db: State,
  id: Text,
) -> ProofOnly<Bool> fails nothing {
  claim result

  if db.threads.get(id) is some(thread) and is_listed(db, thread.project_id, user) {
    return proof_only(true)
  }

  real = outcome(() => ask_thread(query, user, accounts, now, db, id))
  empty = outcome(() => ask_thread(query, user, accounts, now, State {}, id))
  proof_only(identical(real, empty))
}

pub fn project_is_hidden_from_other_clients(
  query: ProjectQuery,
  user: User,
  accounts: Members,
  db: State,
  id: Text,
) -> ProofOnly<Bool> fails nothing {
  claim result

  if user.role > Role.client.rank() or is_listed(db, id, user) { return proof_only(true) }
  real = outcome(() => ask_project(query, user, accounts, db, id))
  empty = outcome(() => ask_project(query, user, accounts, State {}, id))
  proof_only(identical(real, empty))
}

// The prover can't compare two catch-ups, so that query is left to access.tests.
pub fn place_is_hidden_from_clients(
  query: ThreadQuery,
  user: User,
  accounts: Members,
  now: Now,
  edit db: State,
  id: Text,
  reader_id: Text,
  caught_up_to: Version,
  receipts: Receipts,
) -> ProofOnly<Bool> fails nothing {
  claim result

  if user.role > Role.client.rank() or reader_id == user.id or query is :catch_up {
    return proof_only(true)
  }

  before = outcome(() => ask_thread(query, user, accounts, now, db, id))
  db.places.put((id, reader_id), Place { ..db.place_of(id, reader_id), caught_up_to })
  db.receipts.put((id, reader_id), receipts)
  after = outcome(() => ask_thread(query, user, accounts, now, db, id))
  proof_only(identical(before, after))
}

// This doesn't call `is_member`, or a mistake there would change the rule along with the code.
fn is_listed(db: State, project_id: Str, user: User) -> Bool {
  db.projects.get(project_id) is some(project) and project.member_ids.has(user.id)
}

type Reply =
  | thread(ThreadDetails)
  | asked(Member?)
  | catch_up(CatchUp)
  | page(MessagePage)
  | stretch(List<ShownMessage>)
  | draft(OpenDraft)
  | coverage(Coverage)
  | project(ProjectDetails)
  | threads(List<ListedThread>)
  | people(List<Member>)

type Outcome<E> = replied(Reply) | refused(E)

fn outcome<E>(ask: fn() -> Reply fails E) -> Outcome<E> {
  :replied(ask() catch refusal { return :refused(refusal) })
}

fn ask_thread(
  query: ThreadQuery,
  user: User,
  accounts: Members,
  now: Now,
  db: State,
  id: Text,
) -> Reply {
  match query {
    :details => :thread(threads.details(db, accounts, user, id))
    :asked(number) => :asked(threads.person_asked(db, accounts, user, id, number))
    :catch_up => :catch_up(catch_up.open(user, db, id))
    :page(from) => :page(messages.page(user, db, id, from))
    :stretch(first, last) => :stretch(messages.stretch(user, db, id, first, last))
    :draft(draft_id) => :draft(drafting.open(user, db, id, draft_id))
    :coverage => :coverage(coverage.of_thread(user, now, db, id))
  }
}

fn ask_project(query: ProjectQuery, user: User, accounts: Members, db: State, id: Text) -> Reply {
  match query {
    :details => :project(projects.details(db, accounts, user, id))
    :threads => :threads(inbox.in_project(user, db, id))
    :askable => :people(projects.askable_in(db, accounts, user, id))
  }
}
