// The questions that someone has asked, and that are still unanswered.
import ./access { Visit }
import ./account
import ./account { Person }
import ./consistency
import ./rows { Body, Message }
import ./state { State }

// What the asker is told of the person asked. Whether they've seen it is withheld from a client.
pub type Status = not_seen | seen | withheld | left_project

pub data OwnQuestion {
  thread_id: Text,
  thread_title: Text,
  number: Size,
  asked: Person,
  written_at: Moment,
  text: Body,
  status: Status,
}

pub fn in_thread(db: State, visit: Visit, all_messages: [Message]) -> List<OwnQuestion> {
  spec thread_id = visit.thread_id
  spec asker_id = visit.reader.id
  proved require db.threads.row(thread_id) == visit.thread
  proved require if consistency.is_numbered(db) {
    all_messages.size == db.count_of(thread_id) and every at, message in all_messages {
      db.messages.row((thread_id, at + 1)) == some(message)
    }
  }

  claim if consistency.is_numbered(db) {
    are_right_for(result, db, asker_id, visit.is_staff, (id, _) => id == thread_id)
  }

  var found = List<OwnQuestion>()
  for done, message in all_messages {
    invariant if consistency.is_numbered(db) {
      are_right_for(
        found,
        db,
        asker_id,
        visit.is_staff,
        (id, number) => id == thread_id and number <= done,
      )
    }

    if own_question(db, visit, message) is some(question) { found.push(question) }
  }

  found
}

fn own_question(db: State, visit: Visit, message: Message) -> OwnQuestion? {
  if not visit.is_author_of(message) { return none }
  asked_id = try message.asked_id
  if db.place_of(visit.thread_id, asked_id).answered.has(message.number) { return none }
  OwnQuestion {
    thread_id: visit.thread_id,
    thread_title: visit.thread.title,
    number: message.number,
    asked: account.person(db, asked_id),
    written_at: message.written_at,
    text: visit.read(message.text),
    status: status_of(db, visit, asked_id, message),
  }
}

fn status_of(db: State, visit: Visit, asked_id: Str, message: Message) -> Status {
  if not db.is_member(visit.thread.project_id, asked_id) { return :left_project }
  has_seen = visit.has_caught_up_on(db, asked_id, message) else return :withheld
  if has_seen { :seen } else { :not_seen }
}

// Those that aren't known to have been seen come first, unless the person asked has left. Within
// each group, the oldest does.
pub fn order(question: OwnQuestion) -> (Bool, Moment) {
  (question.status is :seen | :left_project, question.written_at)
}

// ## What the claims mean
// These read the saved rows themselves, and share no helper with the code above.

// Among the messages that `includes` picks, by thread and number, the rows have each of the asker's
// unanswered questions once. They have nothing else, and all that they say is true.
pub spec fn are_right_for(
  rows: [OwnQuestion],
  db: State,
  asker_id: Text,
  is_for_staff: Bool,
  includes: fn(Text, Int) -> Bool,
) -> Bool {
  rows.all_distinct(row => (row.thread_id, row.number))
    and (every row in rows {
      includes(row.thread_id, row.number)
        and is_unanswered(db, row.thread_id, row.number, asker_id)
        and is_true(row, db, is_for_staff)
    })
    and every thread_id: Text, number: Int {
      if includes(thread_id, number) and is_unanswered(db, thread_id, number, asker_id) {
        any row in rows { row.thread_id == thread_id and row.number == number }
      }
    }
}

spec fn is_unanswered(db: State, thread_id: Text, number: Int, asker_id: Text) -> Bool {
  db.messages.row((thread_id, number)) is some(message)
    and message.author_id == asker_id
    and message.asked_id is some(asked_id)
    and not (db.places.row((thread_id, asked_id)) is some(place)
      and place.answered.has(message.number))
}

pub spec fn is_in_project(db: State, thread_id: Text, person_id: Text) -> Bool {
  db.threads.row(thread_id) is some(thread)
    and db.projects.row(thread.project_id) is some(project)
    and project.member_ids.has(person_id)
}

spec fn is_true(row: OwnQuestion, db: State, is_for_staff: Bool) -> Bool {
  db.messages.row((row.thread_id, row.number)) is some(message)
    and db.threads.row(row.thread_id)?.title == row.thread_title
    and (message.asked_id, message.written_at) == (some(row.asked.id), row.written_at)
    and consistency.text_inside(message.text) == row.text
    and row.status == true_status(db, row.thread_id, row.asked.id, message.version, is_for_staff)
}

spec fn true_status(
  db: State,
  thread_id: Text,
  asked_id: Text,
  version: Int,
  is_for_staff: Bool,
) -> Status {
  if not is_in_project(db, thread_id, asked_id) { return :left_project }
  if not is_for_staff { return :withheld }
  if version <= (db.places.row((thread_id, asked_id))?.caught_up_to else 0) {
    :seen
  } else {
    :not_seen
  }
}

pub spec fn is_in_order(rows: [OwnQuestion]) -> Bool {
  every at in 1..rows.size {
    (earlier, later) = (rows[at - 1], rows[at])
    if comes_first(earlier) == comes_first(later) {
      earlier.written_at <= later.written_at
    } else {
      comes_first(earlier)
    }
  }
}

spec fn comes_first(row: OwnQuestion) -> Bool { row.status is :not_seen | :withheld }
