// What a returning reader is shown in a thread, and how they mark themselves caught up.
import calls { Seen }
import server/backend { User }
import ./access
import ./messages
import ./messages { ShownMessage }
import ./plan
import ./plan { Plan, Reader }
import ./rows { Message, Place, Version }
import ./state { State }
import ./summaries
import ./summaries { ShownSummary }

pub type Reading = message(ShownMessage) | summary(ShownSummary)

pub data Entry { key id: Text, reading: Reading }

// How much one reader has to catch up on in one thread.
pub data Backlog {
  unread: Int,
  questions: Int,
  words_in_full: Int,  // what it would take with no summaries
  words_to_read: Int,
}

pub data CatchUp {
  entries: List<Entry>,
  backlog: Backlog,
  caught_up_to: Version,
  newest: Version,  // what the reader will be caught up to, once they've read the entries
}

export query open(user: User, db: State, thread_id: Text) -> CatchUp {
  visit = access.visit(db, user, thread_id)
  (reader, all_messages) = (visit.reader, visit.messages(db))
  shortest = plan.shortest(reader, all_messages, visit.summaries(db))

  summarized = shortest.summaries.map(summary => Entry {
    id: summary.id,
    reading: :summary(summaries.shown(db, visit, all_messages, summary)),
  })

  originals = shortest.messages.map(message => Entry {
    id: "{message.number}",
    reading: :message(messages.shown(db, visit, message)),
  })

  missed = all_messages.filter(message => reader.has_missed(message))
  CatchUp {
    // The sort is stable, so a summary comes before a question that it begins with.
    entries: (summarized + originals).sorted_by(first_number),
    backlog: Backlog(reader, all_messages, shortest),
    caught_up_to: reader.place.caught_up_to,
    newest: missed.map(message => message.version).max() else reader.place.caught_up_to,
  }
}

fn first_number(entry: Entry) -> Int {
  match entry.reading {
    :message(message) => message.number
    :summary(summary) => summary.first
  }
}

pub fn Backlog.new(reader: Reader, all_messages: [Message], shortest: Plan) -> Backlog {
  owed = all_messages.filter(it => reader.has_missed(it) or reader.is_asked_by(it))
  Backlog {
    unread: owed.count(message => reader.has_missed(message)),
    questions: owed.count(message => reader.is_asked_by(message)),
    words_in_full: owed.sum(message => message.words),
    words_to_read: shortest.summaries.sum(it => it.words) + shortest.messages.sum(it => it.words),
  }
}

// `seen` is the `newest` that the reader's screen had, so whatever came later stays unread.
export mutation finish(user: User, edit db: State, thread_id: Text, seen: Seen<Version>) {
  visit = access.visit(db, user, thread_id)
  visit.thread.check_has_reached(seen.value)
  place = visit.reader.place
  caught_up_to = max(place.caught_up_to, seen.value)
  db.places.put((thread_id, user.id), Place { ..place, caught_up_to })
}

// Undoes `finish`. It can only make more messages unread.
export mutation go_back(user: User, edit db: State, thread_id: Text, version: Version) {
  place = access.visit(db, user, thread_id).reader.place
  caught_up_to = min(place.caught_up_to, version)
  db.places.put((thread_id, user.id), Place { ..place, caught_up_to })
}
