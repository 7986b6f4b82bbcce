// Who may see and do what. Queries and mutations get their rows from these functions, and don't
// test the user themselves. withholding.stet has what's kept from someone who joined later.
part withholding, proofs/access

import calls
import server/backend { User }
import server/members { Members }
import server/private_rows { Private }
import ./consistency
import ./corrections
import ./plan { Reader }
import ./roles { Role }
import ./rows { Basis, Body, Message, Project, Receipts, Summary, SummaryDraft, Thread, Version }
import ./state { State }

// ## Roles

pub fn is_staff(user: User) -> Bool { user.role >= Role.staff.rank() }

// By their present role. Someone whose invitation was withdrawn has none, so they aren't staff.
pub fn is_client(accounts: Members, person_id: Str) -> Bool {
  account = accounts.get(person_id) else return true
  account.role < Role.staff.rank()
}

// ## Projects

// The projects that the user is a member of, by id.
pub fn own_projects(db: State, user: User) -> List<(Text, Project)> {
  claim result.all_distinct(it => it.0)
  claim every id: Text { result.any(it => it.0 == id) == db.is_member(id, user.id) }

  db.projects.all_with_key(it => it.member, user.id).to_list()
}

// Staff may see any project's name and members. A client can't tell that another project exists.
pub fn visible_project_ids(db: State, user: User) -> List<Text> {
  if is_staff(user) { db.projects.all().keys() } else { own_projects(db, user).map(it => it.0) }
}

pub fn project(db: State, user: User, id: Str) -> Project {
  if db.projects.get(id) is some(found) and (is_staff(user) or db.is_member(id, user.id)) {
    return found
  }

  fail calls.not_found(no_such_project)
}

pub fn check_member(db: State, user: User, project_id: Str) {
  if not db.is_member(project_id, user.id) { fail calls.not_found(no_such_project) }
}

const no_such_project = "There's no such project, or you aren't a member of it."

// ## Threads

// The threads in a project that the user may visit.
pub fn thread_ids(db: State, user: User, project_id: Str) -> List<Text> {
  claim result.all_distinct(id => id)
  claim every id: Text {
    result.has(id)
      == (db.threads.row(id)?.project_id == project_id and db.is_member(project_id, user.id))
  }

  if not db.is_member(project_id, user.id) { return [] }
  db.thread_ids_in(project_id)
}

// A member's leave to use one thread. Nothing else can open the text of what's written there.
pub check Visit {
  pub readonly reader: Reader,
  pub readonly is_staff: Bool,
  pub readonly thread_id: Text,
  pub readonly thread: Thread,
  opener: private_rows.Reader,
}

pub fn visit(db: State, user: User, thread_id: Str) -> Visit {
  claim succeeds
    == (db.threads.get(thread_id) is some(asked_for)
      and db.projects.get(asked_for.project_id) is some(its_project)
      and its_project.member_ids.has(user.id))
  claim if succeeds { result.opener.owner == db.threads.get(thread_id)?.project_id }

  if db.threads.get(thread_id) is some(thread) and db.is_member(thread.project_id, user.id) {
    return Visit {
      reader: reader_of(db, thread_id, user.id),
      is_staff: is_staff(user),
      thread_id,
      thread,
      opener: private_rows.read_as(thread.project_id),
    }
  }

  fail calls.not_found("There's no such thread, or you aren't a member of its project.")
}

fn reader_of(db: State, thread_id: Str, id: Str) -> Reader {
  Reader { id, place: db.place_of(thread_id, id), owed: corrections.owed_to(db, thread_id, id) }
}

pub fn Visit.read(self, text: Private<Body>) -> Body {
  claim consistency.text_inside(text) == result

  text.read(@opener) else panic("that was written in another project")
}

pub fn Visit.seal(self, text: Body) -> Private<Body> { Private(@thread.project_id, text) }

// ## Messages

pub fn Visit.messages(self, db: State) -> List<Message> {
  claim if consistency.is_numbered(db) { result.size == db.count_of(@thread_id) }
  claim if consistency.is_numbered(db) {
    every at, message in result { db.messages.row((@thread_id, at + 1)) == some(message) }
  }

  // A proof knows the order of `to_list`, but not that of `values`.
  rows = db.messages.all().under(@thread_id).to_list()
  prove every row in rows {
    row.0.0 == @thread_id and db.messages.row(row.0) == some(row.1)
  }

  // This moves the messages, where `map` would copy them.
  spec listed = rows
  var found = List<Message>()
  for at, (_, message) in take rows {
    invariant found == listed[..at].map(row => row.1)

    found.push(message)
  }

  prove every number: Int {
    if db.messages.row((@thread_id, number)) is some(message) { found.has(message) }
  }

  prove if consistency.is_numbered(db) {
    found.size == db.count_of(@thread_id)
      and every at, message in found { message.number == at + 1 }
  } by {
    counts_up(found, db.count_of(@thread_id))
  }

  found
}

// The messages from `first` through `last`.
pub fn Visit.stretch(self, db: State, first: Int, last: Int) -> List<Message> {
  claim every number in first..=last {
    if db.messages.row((@thread_id, number)) is some(message) { result.has(message) }
  }

  claim if consistency.is_numbered(db) {
    every message in result {
      first <= message.number <= last
        and db.messages.row((@thread_id, message.number)) == some(message)
    }
  }

  db.messages.all().from((@thread_id, first)).through((@thread_id, last)).values()
}

// The latest version at which the reader caught up on this message, or answered it.
pub fn Visit.last_read_or_answered(self, db: State, number: Int) -> Version {
  max(@reader.place.caught_up_to, db.answered_at(@thread_id, @reader.id, number))
}

// Whether this message is a question for the reader, even one that they've read and answered.
pub fn Visit.is_person_asked(self, db: State, number: Int) -> Bool {
  db.messages.get((@thread_id, number))?.asked_id == @reader.id
}

pub fn Visit.is_author_of(self, message: Message) -> Bool { message.author_id == @reader.id }

pub fn Visit.message_to_edit(self, db: State, number: Int) -> Message {
  message = db.messages.get((@thread_id, number)) else fail calls.not_found()
  if not @is_author_of(message) { fail calls.forbidden("Only its author can edit a message.") }
  message
}

// ## Summaries

pub fn staff_visit(db: State, user: User, thread_id: Str) -> Visit {
  if not is_staff(user) {
    fail calls.forbidden("Only the agency's staff work on summaries.")
  }

  visit(db, user, thread_id)
}

pub fn Visit.summaries(self, db: State) -> List<Summary> {
  claim every id: Text {
    if db.summaries.row((@thread_id, id)) is some(summary) { result.has(summary) }
  }

  claim if consistency.has_own_ids(db) {
    every summary in result { db.summaries.row((@thread_id, summary.id)) == some(summary) }
  }

  db.summaries.all().under(@thread_id).values()
}

pub fn Visit.summary(self, db: State, id: Str) -> Summary? { db.summaries.get((@thread_id, id)) }

pub fn Visit.has_had_summary(self, db: State, id: Str) -> Bool {
  db.summaries.has((@thread_id, id)) or db.past_summaries.has((@thread_id, id))
}

// The summary that a draft revises, or else its latest replacement. None if that was withdrawn.
pub fn Visit.summary_to_replace(self, db: State, draft: SummaryDraft) -> Summary? {
  id = try draft.replaces
  if @summary(db, id) is some(summary) { return summary }
  @summaries(db).first_where(summary => summary.replaced_ids.has(id))
}

pub fn Visit.drafts(self, db: State) -> List<SummaryDraft> {
  db.drafts.all().under(@thread_id).values()
}

pub fn Visit.is_writer_of(self, draft: SummaryDraft) -> Bool { draft.author_id == @reader.id }

pub fn Visit.own_draft(self, db: State, id: Str) -> SummaryDraft {
  if db.drafts.get((@thread_id, id)) is some(draft) and @is_writer_of(draft) { return draft }

  fail calls.not_found("That draft has been published or discarded, or isn't yours.")
}

// ## How far others have got

// Staff get each member's place and what they're owed. A client gets only their own.
pub fn Visit.all_readers(self, db: State) -> List<Reader> {
  @visible_reader_ids(db).map(id => reader_of(db, @thread_id, id))
}

// Tells staff whether someone has caught up on a message as it is now, and is none for a client. A
// notice doesn't move anyone's place, so it makes no difference here.
pub fn Visit.has_caught_up_on(self, db: State, person_id: Str, message: Message) -> Bool? {
  if not @is_staff { return none }
  message.version <= db.place_of(@thread_id, person_id).caught_up_to
}

// Staff get each member's id, with what they caught up by. A client gets only their own.
pub fn Visit.all_receipts(self, db: State) -> List<(Text, Receipts)> {
  @visible_reader_ids(db).map(id => (copy id, db.receipts_of(@thread_id, id)))
}

fn Visit.visible_reader_ids(self, db: State) -> List<Text> {
  if not @is_staff { return [copy @reader.id] }
  db.projects.get(@thread.project_id)?.member_ids else []
}
