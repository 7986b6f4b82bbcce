// Reading and writing a thread's messages.
import calls { Edit }
import server/backend { Tx, User }
import ../share/versions { no_version }
import ../share/words { word_count }
import ./access
import ./access { Visit }
import ./account
import ./account { Person }
import ./allowance
import ./consistency
import ./rows { Body, Message, Place, Version }
import ./state { State }

// What its author chooses about a message.
pub data Wording {
  text: Body,
  asked_id: Text? = none,

  // Only the page uses this, in site/src/kept_version.stet. It isn't optional, since the drafts
  // that people's devices have kept go by its type.
  written_for: Version = no_version,
}

// A message as someone's screen had it, which may be from before an edit.
pub data SeenMessage { number: Size, version: Version }

pub data ShownMessage {
  key number: Size,
  author: Person,
  is_from_staff: Bool,
  written_at: Moment,
  edited_at: Moment?,
  text: Body,
  text_before: Body?,  // what the person last caught up on or answered, if it's since been edited
  words: Int,
  version: Size,
  reply_to: Int?,
  asked: Person?,
  is_for_me: Bool,
  is_answered: Bool,
  is_unread: Bool,
  may_edit: Bool,
}

// `earlier` and `later` are where the pages on either side begin, if there are any.
pub data MessagePage { messages: List<ShownMessage>, earlier: Int?, later: Int? }

const page_size = 100

pub fn shown(db: State, visit: Visit, message: Message) -> ShownMessage {
  claim result.number == message.number and consistency.text_inside(message.text) == result.text

  is_unread = visit.reader.has_missed(message)
  compared_with = if is_unread {
    visit.last_read_or_answered(db, message.number)
  } else {
    message.version
  }

  ShownMessage {
    number: message.number,
    author: account.person(db, message.author_id),
    is_from_staff: message.is_from_staff,
    written_at: message.written_at,
    edited_at: message.edited_at,
    text: visit.read(message.text),
    text_before: visit.text_at(db, message, compared_with),
    words: message.words,
    version: message.version,
    reply_to: message.reply_to,
    asked: message.asked_id.map(id => account.person(db, id)),
    is_for_me: message.asked_id == visit.reader.id,
    is_answered: message.asked_id is some(id)
      and db.place_of(visit.thread_id, id).answered.has(message.number),
    is_unread,
    may_edit: visit.is_author_of(message),
  }
}

// The page that begins at `from`, or else the latest messages.
export query page(user: User, db: State, thread_id: Text, from: Size?) -> MessagePage {
  visit = access.visit(db, user, thread_id)
  count = visit.thread.message_count
  first = max(1, min(from else count, count - page_size + 1))
  last = first + page_size - 1
  MessagePage {
    messages: visit.stretch(db, first, last).map(message => shown(db, visit, message)),
    earlier: if first > 1 { max(1, first - page_size) } else { none },
    later: if last < count { last + 1 } else { none },
  }
}

// The messages from `first` through `last`.
export query stretch(
  user: User,
  db: State,
  thread_id: Text,
  first: Size,
  last: Size,
) -> List<ShownMessage> {
  visit = access.visit(db, user, thread_id)
  visit.stretch(db, first, last).map(message => shown(db, visit, message))
}

export mutation post(
  user: User,
  edit db: State,
  edit tx: Tx,
  thread_id: Text,
  reply_to: SeenMessage?,
  wording: Wording,
) {
  // A reply answers the question that it's to, if that's for its writer and is still as they saw
  // it. It answers no other.
  claim if succeeds {
    every number: Size {
      has_answered(db, thread_id, user.id, number)
        == (has_answered(old db, thread_id, user.id, number)
          or (reply_to is some(seen)
            and seen.number == number
            and still_asks(old db, thread_id, seen, user.id)))
    }
  }

  visit = access.visit(db, user, thread_id)
  append(edit db, tx, visit, reply_to?.number, wording)
  if reply_to is some(seen)
      and visit.is_person_asked(db, seen.number)
      and is_unchanged(db, visit, seen) {
    note_answer(edit db, visit, seen)
  }
}

// For a question that was answered in some other way, such as on a call.
export mutation mark_answered(user: User, edit db: State, thread_id: Text, seen: SeenMessage) {
  claim succeeds
    == ((old db).admits(thread_id, user.id) and still_asks(old db, thread_id, seen, user.id))
  claim if succeeds {
    every other: Size {
      has_answered(db, thread_id, user.id, other)
        == (has_answered(old db, thread_id, user.id, other) or other == seen.number)
    }
  }

  visit = access.visit(db, user, thread_id)
  if not visit.is_person_asked(db, seen.number) {
    fail calls.forbidden("That isn't a question for you.")
  }

  if not is_unchanged(db, visit, seen) {
    fail calls.invalid("That question has been edited. Read it again before you mark it.")
  }

  note_answer(edit db, visit, seen)
}

fn is_unchanged(db: State, visit: Visit, seen: SeenMessage) -> Bool {
  db.messages.get((visit.thread_id, seen.number))?.version == seen.version
}

spec fn still_asks(db: State, thread_id: Text, seen: SeenMessage, person_id: Text) -> Bool {
  db.messages.row((thread_id, seen.number)) is some(message)
    and message.asked_id == person_id
    and message.version == seen.version
}

spec fn has_answered(db: State, thread_id: Text, person_id: Text, number: Size) -> Bool {
  db.places.row((thread_id, person_id)) is some(place) and place.answered.has(number)
}

fn note_answer(edit db: State, visit: Visit, seen: SeenMessage) {
  var place = copy visit.reader.place
  if not place.answered.has(seen.number) { place.answered.push(seen.number) }
  db.places.put((visit.thread_id, visit.reader.id), place)
  db.answers.put((visit.thread_id, visit.reader.id, seen.number), seen.version)
}

pub fn append(edit db: State, tx: Tx, visit: Visit, reply_to: Size?, wording: Wording) {
  var thread = copy visit.thread
  if reply_to is some(number) and not (1 <= number <= thread.message_count) {
    fail calls.invalid("The message that you're replying to isn't in this thread.")
  }

  check_asked(db, tx, visit, wording.asked_id)
  allowance.spend(edit db, visit.reader.id, tx.now, wording.text)
  thread.message_count += 1
  thread.version += 1
  thread.active_at = tx.now
  message = Message {
    number: thread.message_count,
    author_id: visit.reader.id,
    is_from_staff: visit.is_staff,
    written_at: tx.now,
    reply_to,
    asked_id: wording.asked_id,
    text: visit.seal(wording.text),
    words: word_count(wording.text),
    version: thread.version,
  }

  db.messages.insert((visit.thread_id, message.number), message)
  db.threads.put(visit.thread_id, thread)
}

// The message gets a new version, which is all that it takes to make its summaries stale, and to
// make it unread again.
export mutation reword(
  user: User,
  edit db: State,
  edit tx: Tx,
  thread_id: Text,
  number: Size,
  change: Edit<Wording>,
) -> Wording {
  visit = access.visit(db, user, thread_id)
  var message = visit.message_to_edit(db, number)
  saved = Wording { text: visit.read(message.text), asked_id: message.asked_id }

  // The form's version is no part of the message. Left in, it would make an unchanged save count as
  // an edit, and would go back to the form as if it had been saved.
  wording = Wording { ..change.over(saved), written_for: no_version }
  if wording == saved { return wording }
  if wording.asked_id != saved.asked_id { check_asked(db, tx, visit, wording.asked_id) }

  allowance.spend(edit db, user.id, tx.now, wording.text)
  db.earlier_texts.put((thread_id, number, message.version), message.text)
  var thread = copy visit.thread
  thread.version += 1
  thread.active_at = tx.now
  message.text = visit.seal(wording.text)
  message.words = word_count(wording.text)
  message.asked_id = wording.asked_id
  message.edited_at = tx.now
  message.version = thread.version
  prove message.words == consistency.words_inside(message.text)
  prove db.messages.row((thread_id, number)) != some(message)
  db.messages.put((thread_id, number), message)
  db.threads.put(thread_id, thread)
  if wording.asked_id is some(asked_id) { reopen(edit db, thread_id, asked_id, number) }
  wording
}

// Only the answer of the person who's asked counts. Anyone else's goes if it's turned back to them.
fn reopen(edit db: State, thread_id: Str, asked_id: Str, number: Size) {
  place = db.place_of(thread_id, asked_id)
  if not place.answered.has(number) { return }
  answered = place.answered.filter(it => it != number)
  db.places.put((thread_id, asked_id), Place { ..place, answered })
}

fn check_asked(db: State, tx: Tx, visit: Visit, asked_id: Text?) {
  id = asked_id else return
  if id == visit.reader.id { fail calls.invalid("You can't put a question to yourself.") }
  if not db.is_member(visit.thread.project_id, id) {
    fail calls.invalid("The person you're asking isn't a member of this project.")
  }

  if tx.members.get(id)?.disabled == true {
    name = account.name_of(db, id)
    fail calls.invalid("{name}'s account is disabled, so they can't be asked a question.")
  }
}
