// The questions that someone has asked, and that are still unanswered.
import ./access { Visit }
import ./account
import ./account { Person }
import ./rows { Body, Message }
import ./state { State }

pub data OwnQuestion {
  thread_id: Text,
  thread_title: Text,
  number: Size,
  asked: Person,
  written_at: Moment,
  text: Body,
}

pub fn in_thread(db: State, visit: Visit, all_messages: [Message]) -> List<OwnQuestion> {
  all_messages.filter_map(message => own_question(db, visit, message))
}

fn own_question(db: State, visit: Visit, message: Message) -> OwnQuestion? {
  if not visit.is_author_of(message) { return none }
  asked_id = try message.asked_id
  if db.place_of(visit.thread_id, asked_id).answered.has(message.number) { return none }
  OwnQuestion {
    thread_id: visit.thread_id,
    thread_title: visit.thread.title,
    number: message.number,
    asked: account.person(db, asked_id),
    written_at: message.written_at,
    text: visit.read(message.text),
  }
}
