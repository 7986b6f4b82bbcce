// What a returning reader is shown in a thread, and how they mark themselves caught up.
part proofs/catch_up

import calls { Seen }
import server/backend { User }
import ../share/words { words_in }
import ./access
import ./access { Visit }
import ./account
import ./account { Person }
import ./consistency
import ./corrections
import ./corrections { Owed }
import ./messages
import ./messages { ShownMessage }
import ./plan
import ./plan { Plan, Reader }
import ./rows { Body, History, Message, Place, Receipts, Summary, Version }
import ./rules
import ./state { State }
import ./summaries
import ./summaries { ShownSummary }

// `text_read` is the revision that the reader last read, unless that's withheld from them.
pub data Correction { summary: ShownSummary, text_read: Body? }

// Says that a summary was wrong, when there's no current revision to put in its place.
pub data Notice {
  id: Text,  // that of the revision which was last marked wrong
  first: Size,
  last: Size,
  marked_by: Person,
  is_withdrawn: Bool,
  text_read: Body?,
}

pub type Reading =
  | message(ShownMessage)
  | summary(ShownSummary)
  | correction(Correction)
  | notice(Notice)

pub data Entry { key id: Text, reading: Reading }

// How much one reader has to catch up on in one thread.
pub data Backlog {
  unread: Int,
  questions: Int,
  corrections: Int = 0,  // notices included
  words_in_full: Int,    // what it would take with no summaries but the corrections
  words_to_read: Int,
}

pub data CatchUp {
  entries: List<Entry>,
  backlog: Backlog,
  caught_up_to: Version,
  newest: Version,  // what the reader will be caught up to, once they've read the entries
  noted: Noted,     // and what they'll have caught up by
}

// What a press of "I'm caught up" covers, besides messages.
pub data Noted { summary_ids: List<Text> = [], notice_ids: List<Text> = [] }

// Where a reader was before they pressed, and what the press noted that no earlier one had.
pub data Undo { caught_up_to: Version, added: Noted }

export query open(user: User, db: State, thread_id: Text) -> CatchUp {
  claim succeeds == db.admits(thread_id, user.id)

  // It shows only saved messages and current summaries, whole, and they cover all that they must.
  claim if succeeds and consistency.is_valid(db) {
    (every entry in result.entries { is_real(entry, db, thread_id, user.id) })
      and leaves_nothing_out(result.entries, db, thread_id, user.id)
  }

  // Whoever was misled is told, by the summary's current revision or else by a notice.
  claim if succeeds and consistency.is_valid(db) {
    tells_all_that_is_owed(result.entries, db, thread_id, user.id)
  }

  // No other mix that did so would have fewer words in its text, besides those same corrections.
  claim if succeeds and consistency.is_valid(db) {
    every other: Plan {
      if would_do(other, db, thread_id, user.id) {
        result.entries.sum(length_unless_owed) <= full_length(other)
      }
    }
  }

  claim if succeeds { is_in_order(result.entries) }

  // Being caught up to `newest` leaves none of this unread. And whatever happens first, it marks
  // nothing as read that these entries didn't show or summarize.
  claim if succeeds and consistency.is_valid(db) {
    (every number: Int {
      if is_unread(db, thread_id, number, user.id) {
        (db.messages.row((thread_id, number))?.version else 0) <= result.newest
      }
    })
      and every later: State {
        if rules.leads_to(db, later) {
          marks_only_what_it_had(result, db, later, thread_id, user.id)
        }
      }
  }

  // The harm to rule out: a press tells whoever asked that a question has been seen, when this
  // screen had an earlier wording of it, a summary, or nothing.
  claim if succeeds and consistency.is_valid(db) {
    every later: State {
      if rules.leads_to(db, later) {
        has_what_it_marks_seen(result, db, later, thread_id, user.id)
      }
    }
  }

  // The page says "You're caught up" if these counts are 0.
  claim if succeeds and consistency.is_valid(db) {
    (result.backlog.unread > 0) == any number: Int { is_unread(db, thread_id, number, user.id) }
  }

  claim if succeeds {
    (result.backlog.corrections > 0) == any first_id: Text {
      corrections.owed_history(db, thread_id, first_id, user.id) is not none
    }
  }

  // A press will record just the summaries and notices that these entries are.
  claim if succeeds { notes_just(result.noted, result.entries) }

  claim if succeeds and consistency.is_valid(db) {
    result.backlog.words_to_read == result.entries.sum(length)
  }

  visit = access.visit(db, user, thread_id)
  (reader, all_messages, published) = (visit.reader, visit.messages(db), visit.summaries(db))
  shortest = plan.shortest(reader, all_messages, published)
  entries = entries_for(db, visit, all_messages, shortest)
  newest = newest_missed(reader, all_messages)
  proof carries_over(entries, shortest, db, thread_id, reader, all_messages, published)
  proof owed_of_the_rows(db, thread_id, reader)
  prove if consistency.is_valid(db) { newest <= db.version_of(thread_id) }
  CatchUp {
    noted: noted_in(entries),
    entries,
    backlog: Backlog(reader, all_messages, shortest),
    caught_up_to: reader.place.caught_up_to,
    newest,
  }
}

fn noted_in(entries: [Entry]) -> Noted {
  claim notes_just(result, entries)

  Noted {
    summary_ids: entries.filter_map(entry => match entry.reading {
      :summary(summary) => some(copy summary.id)
      :correction(correction) => some(copy correction.summary.id)
      else => none
    }),
    notice_ids: entries.filter_map(entry => match entry.reading {
      :notice(notice) => some(copy notice.id)
      else => none
    }),
  }
}

fn newest_missed(reader: Reader, all_messages: [Message]) -> Version {
  claim every message in all_messages {
    if reader.has_missed(message) { message.version <= result }
  }

  claim result == reader.place.caught_up_to
    or any message in all_messages { message.version == result }

  missed = all_messages.filter(message => reader.has_missed(message))
  missed.map(message => message.version).max() else reader.place.caught_up_to
}

fn entries_for(db: State, visit: Visit, all_messages: [Message], chosen: Plan) -> List<Entry> {
  proved require every summary in chosen.summaries { summary.basis.is_current(all_messages) }
  spec owed = visit.reader.owed
  claim if are_current(owed, all_messages) {
    presents(result, chosen, owed) and adds_up(result, chosen, owed)
  }

  claim is_in_order(result)

  told = visit.reader.owed.map(it => entry_for(db, visit, all_messages, it))
  summarized = chosen.summaries.map(summary => Entry {
    id: summary.id,
    reading: :summary(summaries.shown(db, visit, all_messages, summary)),
  })

  originals = chosen.messages.map(message => Entry {
    id: "{message.number}",
    reading: :message(messages.shown(db, visit, message)),
  })

  spec unsorted = (told, summarized, originals)

  // The sort is stable, so a notice or a summary comes before a message that it begins with.
  entries = (told + summarized + originals).sorted_by(first_number)
  proof sorting_loses_nothing(
    entries, unsorted.0, unsorted.1, unsorted.2, chosen, owed, all_messages,
  )
  entries
}

fn entry_for(db: State, visit: Visit, all_messages: [Message], owed: Owed) -> Entry {
  claim if is_still_current(owed, all_messages) { is_of_owed(result, owed) }

  debt = owed.debt
  text_read = visit.summary_text(db, debt.read_id)
  if owed.correction is some(latest) {
    summary = summaries.shown(db, visit, all_messages, latest)
    return Entry { id: latest.id, reading: :correction(Correction { summary, text_read }) }
  }

  notice = Notice {
    id: debt.mark.summary_id,
    first: debt.first,
    last: debt.last,
    marked_by: account.person(db, debt.mark.by_id),
    is_withdrawn: debt.latest_id is none,
    text_read,
  }

  Entry { id: notice.id, reading: :notice(notice) }
}

fn first_number(entry: Entry) -> Int {
  match entry.reading {
    :message(message) => message.number
    :summary(summary) => summary.first
    :correction(correction) => correction.summary.first
    :notice(notice) => notice.first
  }
}

pub fn Backlog.new(reader: Reader, all_messages: [Message], shortest: Plan) -> Backlog {
  claim result.words_to_read
    == reader.owed.sum(it => it.correction?.words else 0) + plan.length(shortest)
  claim result.corrections == reader.owed.size
  claim (result.unread > 0) == any message in all_messages { reader.has_missed(message) }

  in_full = all_messages.filter(it => reader.has_missed(it) or reader.gets_in_full(it))
  corrected_words = reader.owed.sum(it => it.correction?.words else 0)
  Backlog {
    unread: in_full.count(message => reader.has_missed(message)),
    questions: in_full.count(message => reader.counts_as_question(message)),
    corrections: reader.owed.size,
    words_in_full: corrected_words + in_full.sum(message => message.words),
    words_to_read: corrected_words
      + shortest.summaries.sum(it => it.words)
      + shortest.messages.sum(it => it.words),
  }
}

// `seen` and `noted` are the `newest` and `noted` that the reader's screen had, so whatever came
// later stays unread.
export mutation finish(
  user: User,
  edit db: State,
  thread_id: Text,
  seen: Seen<Version>,
  noted: Noted = Noted {},
) -> Undo {
  spec was = (old db).place_of(thread_id, user.id)
  claim succeeds
    == ((old db).admits(thread_id, user.id) and seen.value <= (old db).version_of(thread_id))
  claim if succeeds {
    only_moves(old db, db, (thread_id, user.id), max(was.caught_up_to, seen.value))
  }

  // It records each real summary that the screen had, and no summary or notice that it didn't.
  claim if succeeds {
    adds_just(old db, db, (thread_id, user.id), result.added)
      and result.caught_up_to == was.caught_up_to
      and (every id in result.added.summary_ids { noted.summary_ids.has(id) })
      and (every id in result.added.notice_ids { noted.notice_ids.has(id) })
      and every id in noted.summary_ids {
        if db.summaries.row((thread_id, id)) is not none
            or db.past_summaries.row((thread_id, id)) is not none {
          db.receipts_of(thread_id, user.id).relied_on.has(id)
        }
      }
  }

  visit = access.visit(db, user, thread_id)
  visit.thread.check_has_reached(seen.value)
  place = visit.reader.place
  caught_up_to = max(place.caught_up_to, seen.value)
  db.places.put((thread_id, user.id), Place { ..place, caught_up_to })

  var receipts = db.receipts_of(thread_id, user.id)
  notices_seen = Set.of(noted.notice_ids)
  added = Noted {
    summary_ids: noted.summary_ids.filter(
      id => visit.has_had_summary(db, id) and not receipts.relied_on.has(id)
    ),

    // A notice is out of date if its summary has been marked wrong again.
    notice_ids: visit.reader.owed
      .map(it => it.debt.mark.summary_id)
      .filter(id => notices_seen.has(id) and not receipts.notices.has(id)),
  }

  receipts.relied_on.extend(added.summary_ids)
  receipts.notices.extend(added.notice_ids)
  db.receipts.put((thread_id, user.id), receipts)
  Undo { caught_up_to: place.caught_up_to, added }
}

// Undoes `finish`, given what that returned. It can only move the reader back.
export mutation go_back(
  user: User,
  edit db: State,
  thread_id: Text,
  version: Version,
  added: Noted = Noted {},
) {
  spec was = (old db).place_of(thread_id, user.id)
  claim succeeds == (old db).admits(thread_id, user.id)
  claim if succeeds {
    only_moves(old db, db, (thread_id, user.id), min(was.caught_up_to, version))
  }

  // Straight after a press, it puts back the receipts that the reader had before it.
  claim if succeeds {
    every earlier: State {
      if adds_just(earlier, old db, (thread_id, user.id), added) {
        adds_just(earlier, db, (thread_id, user.id), Noted {})
      }
    }
  }

  place = access.visit(db, user, thread_id).reader.place
  caught_up_to = min(place.caught_up_to, version)
  db.places.put((thread_id, user.id), Place { ..place, caught_up_to })

  var receipts = db.receipts_of(thread_id, user.id)
  receipts.relied_on.remove_all(Set.of(added.summary_ids))
  receipts.notices.remove_all(Set.of(added.notice_ids))
  db.receipts.put((thread_id, user.id), receipts)
}

// ## What the claims mean
// These read the saved rows themselves, and share no helper with the code above.

spec fn is_real(entry: Entry, db: State, thread_id: Text, reader_id: Text) -> Bool {
  match entry.reading {
    :message(shown) => db.messages.row((thread_id, shown.number)) is some(message)
      and consistency.text_inside(message.text) == shown.text
    :summary(shown) => db.summaries.row((thread_id, shown.id)) is some(summary)
      and is_whole(shown, summary)
      and is_current(summary, db, thread_id)
    :correction(_) | :notice(_) => any first_id: Text {
      corrections.owed_history(db, thread_id, first_id, reader_id) is some(history)
        and tells(entry, history, db, thread_id)
    }
  }
}

spec fn is_whole(shown: ShownSummary, summary: Summary) -> Bool {
  (shown.id, shown.first, shown.last) == (summary.id, summary.basis.first, summary.basis.last)
    and shown.text == consistency.text_inside(summary.text)
}

spec fn tells_all_that_is_owed(
  entries: [Entry],
  db: State,
  thread_id: Text,
  reader_id: Text,
) -> Bool {
  every first_id: Text {
    if corrections.owed_history(db, thread_id, first_id, reader_id) is some(history) {
      any entry in entries { tells(entry, history, db, thread_id) }
    }
  }
}

spec fn tells(entry: Entry, history: History, db: State, thread_id: Text) -> Bool {
  match corrections.current_revision(db, thread_id, history.latest_id) {
    some(latest) => entry.reading is :correction(shown) and is_whole(shown.summary, latest)
    none =>
      entry.reading is :notice(shown) and (shown.first, shown.last) == (history.first, history.last)
  }
}

spec fn notes_just(noted: Noted, entries: [Entry]) -> Bool {
  every id: Text {
    is_summary = any entry in entries {
      (entry.reading is :summary(shown) and shown.id == id)
        or (entry.reading is :correction(corrected) and corrected.summary.id == id)
    }

    is_notice = any entry in entries { entry.reading is :notice(shown) and shown.id == id }
    noted.summary_ids.has(id) == is_summary and noted.notice_ids.has(id) == is_notice
  }
}

spec fn is_current(summary: Summary, db: State, thread_id: Text) -> Bool {
  every number in summary.basis.first..=summary.basis.last {
    db.messages.row((thread_id, number)) is some(message) and message.version <= summary.basis.as_of
  }
}

spec fn leaves_nothing_out(entries: [Entry], db: State, thread_id: Text, reader_id: Text) -> Bool {
  every number: Int {
    (if is_open_question(db, thread_id, number, reader_id) {
      any entry in entries { shows(entry, number) }
    })
      and (if is_unread(db, thread_id, number, reader_id) {
        any entry in entries { shows(entry, number) or summarizes(entry, number) }
      })
  }
}

// `screen` was made from `db`, and the reader marks themselves caught up in `later`.
spec fn marks_only_what_it_had(
  screen: CatchUp,
  db: State,
  later: State,
  thread_id: Text,
  reader_id: Text,
) -> Bool {
  from = db.places.row((thread_id, reader_id))?.caught_up_to else 0
  every number: Int {
    if later.messages.row((thread_id, number)) is some(message)
        and message.author_id != reader_id
        and from < message.version <= screen.newest {
      db.messages.row((thread_id, number)) == some(message)
        and any entry in screen.entries { shows(entry, number) or summarizes(entry, number) }
    }
  }
}

// Likewise. It has the latest wording of each question for them that's no newer than their press,
// unless they'd already answered it.
spec fn has_what_it_marks_seen(
  screen: CatchUp,
  db: State,
  later: State,
  thread_id: Text,
  reader_id: Text,
) -> Bool {
  place = db.places.row((thread_id, reader_id)) else Place {}
  every number: Int {
    if later.messages.row((thread_id, number)) is some(message)
        and message.asked_id == reader_id
        and message.version <= screen.newest
        and not place.answered.has(message.number) {
      any entry in screen.entries {
        entry.reading is :message(shown)
          and shown.number == number
          and consistency.text_inside(message.text) == shown.text
      }
    }
  }
}

spec fn shows(entry: Entry, number: Int) -> Bool {
  entry.reading is :message(shown) and shown.number == number
}

spec fn summarizes(entry: Entry, number: Int) -> Bool {
  match entry.reading {
    :summary(shown) => shown.first <= number <= shown.last
    :correction(shown) => shown.summary.first <= number <= shown.summary.last
    :message(_) | :notice(_) => false
  }
}

spec fn is_unread(db: State, thread_id: Text, number: Int, reader_id: Text) -> Bool {
  db.messages.row((thread_id, number)) is some(message)
    and message.author_id != reader_id
    and (message.version > (db.places.row((thread_id, reader_id))?.caught_up_to else 0)
      or is_under_notice(db, thread_id, number, reader_id))
}

spec fn is_under_notice(db: State, thread_id: Text, number: Int, reader_id: Text) -> Bool {
  any first_id: Text {
    corrections.owed_history(db, thread_id, first_id, reader_id) is some(history)
      and corrections.current_revision(db, thread_id, history.latest_id) is none
      and history.first <= number <= history.last
  }
}

spec fn is_corrected(db: State, thread_id: Text, number: Int, reader_id: Text) -> Bool {
  any first_id: Text {
    corrections.owed_history(db, thread_id, first_id, reader_id) is some(history)
      and corrections.current_revision(db, thread_id, history.latest_id) is some(latest)
      and latest.basis.first <= number <= latest.basis.last
  }
}

spec fn is_open_question(db: State, thread_id: Text, number: Int, reader_id: Text) -> Bool {
  message = db.messages.row((thread_id, number)) else return false
  is_answered =
    db.places.row((thread_id, reader_id)) is some(place) and place.answered.has(message.number)
  message.asked_id == reader_id and (is_unread(db, thread_id, number, reader_id) or not is_answered)
}

spec fn is_in_order(entries: [Entry]) -> Bool {
  starts = entries.map(entry => match entry.reading {
    :message(shown) => shown.number
    :summary(shown) => shown.first
    :correction(shown) => shown.summary.first
    :notice(shown) => shown.first
  })

  every at in 1..starts.size { starts[at - 1] <= starts[at] }
}

// Whether these saved rows would catch the reader up as well, along with their corrections.
spec fn would_do(other: Plan, db: State, thread_id: Text, reader_id: Text) -> Bool {
  (every message in other.messages {
    db.messages.row((thread_id, message.number)) == some(message)
  })
    and (every summary in other.summaries {
      db.summaries.row((thread_id, summary.id)) == some(summary)
        and is_current(summary, db, thread_id)
    })
    and every number: Int {
      is_shown = any message in other.messages { message.number == number }
      is_summarized = any summary in other.summaries {
        summary.basis.first <= number <= summary.basis.last
      }

      (if is_open_question(db, thread_id, number, reader_id) { is_shown })
        and (if is_unread(db, thread_id, number, reader_id) {
          is_shown or is_summarized or is_corrected(db, thread_id, number, reader_id)
        })
    }
}

spec fn length(entry: Entry) -> Int {
  match entry.reading {
    :message(shown) => words_in(shown.text)
    :summary(shown) => if shown.text is some(text) { words_in(text) } else { 0 }
    :correction(shown) => if shown.summary.text is some(text) { words_in(text) } else { 0 }
    :notice(_) => 0
  }
}

spec fn length_unless_owed(entry: Entry) -> Int {
  if entry.reading is :correction(_) { 0 } else { length(entry) }
}

spec fn full_length(other: Plan) -> Int {
  other.summaries.sum(it => consistency.words_inside(it.text))
    + other.messages.sum(it => consistency.words_inside(it.text))
}

// Whether one reader is now caught up to `version`, with the same answers, and no other place
// changed.
spec fn only_moves(before: State, after: State, key: (Text, Text), version: Int) -> Bool {
  after.places.differs_only_at(before.places, key)
    and after.places.row(key) is some(place)
    and place.caught_up_to == version
    and place.answered == (before.places.row(key) else Place {}).answered
}

// Whether one reader's receipts have gained these, which they lacked, and are otherwise the same.
spec fn adds_just(before: State, after: State, key: (Text, Text), added: Noted) -> Bool {
  (was, now) = (before.receipts.row(key) else Receipts {}, after.receipts.row(key) else Receipts {})
  every id: Text {
    now.relied_on.has(id) == (was.relied_on.has(id) or added.summary_ids.has(id))
      and now.notices.has(id) == (was.notices.has(id) or added.notice_ids.has(id))
      and not (was.relied_on.has(id) and added.summary_ids.has(id))
      and not (was.notices.has(id) and added.notice_ids.has(id))
  }
}
