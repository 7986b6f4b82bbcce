// The questions that someone has asked, and that are still unanswered.
import ./access { Visit }
import ./account
import ./account { Person }
import ./rows { Body, Message }
import ./state { State }

// What the asker is told of the person asked. Whether they've seen it is withheld from a client.
pub type Status = not_seen | seen | withheld | left_project

pub data OwnQuestion {
  thread_id: Text,
  thread_title: Text,
  number: Size,
  asked: Person,
  written_at: Moment,
  text: Body,
  status: Status,
}

pub fn in_thread(db: State, visit: Visit, all_messages: [Message]) -> List<OwnQuestion> {
  all_messages.filter_map(message => own_question(db, visit, message))
}

fn own_question(db: State, visit: Visit, message: Message) -> OwnQuestion? {
  if not visit.is_author_of(message) { return none }
  asked_id = try message.asked_id
  if db.place_of(visit.thread_id, asked_id).answered.has(message.number) { return none }
  OwnQuestion {
    thread_id: visit.thread_id,
    thread_title: visit.thread.title,
    number: message.number,
    asked: account.person(db, asked_id),
    written_at: message.written_at,
    text: visit.read(message.text),
    status: status_of(db, visit, asked_id, message),
  }
}

fn status_of(db: State, visit: Visit, asked_id: Str, message: Message) -> Status {
  if not db.is_member(visit.thread.project_id, asked_id) { return :left_project }
  has_seen = visit.has_caught_up_on(db, asked_id, message) else return :withheld
  if has_seen { :seen } else { :not_seen }
}

// Those that aren't known to have been seen come first, unless the person asked has left. Within
// each group, the oldest does.
pub fn order(question: OwnQuestion) -> (Bool, Moment) {
  (question.status is :seen | :left_project, question.written_at)
}
