// How the saved rows agree with one another. state.stet tests the rows that each change edits, and
// all of them when a new release starts, so every state that's served is `is_valid`.
import server/private_rows { Private }
import ../share/words { word_count, words_in }
import ./rows { Body }
import ./state { State }

pub fn versions_never_go_back(before: State, after: State) -> Bool {
  after.threads.all_changes(before.threads, (id, _, _) => {
    before.version_of(id) <= after.version_of(id)
  })
}

pub fn nothing_is_ahead_of_its_thread(before: State, after: State) -> Bool {
  messages_follow = after.messages.all_changes(before.messages, (key, _, message) => {
    (message?.version else 0) <= after.version_of(key.0)
  })

  drafts_follow = after.drafts.all_changes(before.drafts, (key, _, draft) => {
    (draft?.basis.as_of else 0) <= after.version_of(key.0)
  })

  summaries_follow = after.summaries.all_changes(before.summaries, (key, _, summary) => {
    (summary?.basis.as_of else 0) <= after.version_of(key.0)
  })

  readers_follow = after.places.all_changes(before.places, (key, _, place) => {
    (place?.caught_up_to else 0) <= after.version_of(key.0)
  })

  messages_follow and drafts_follow and summaries_follow and readers_follow
}

pub fn messages_have_no_gaps(before: State, after: State) -> Bool {
  are_counted = after.messages.all_changes(before.messages, ((thread_id, number), _, message) => {
    message?.number == number and 1 <= number <= after.count_of(thread_id)
  })

  are_all_there = after.threads.all_changes(before.threads, (id, _, _) => {
    old_count = before.count_of(id)
    old_count <= after.count_of(id) and has_messages_after(after, id, old_count)
  })

  are_counted and are_all_there
}

fn has_messages_after(db: State, thread_id: Str, start: Size) -> Bool {
  claim result == every number in start + 1..=db.count_of(thread_id) {
    db.messages.row((thread_id, number)) is not none
  }

  every number in start + 1..=db.count_of(thread_id) { db.messages.has((thread_id, number)) }
}

pub fn stretches_are_inside_their_threads(before: State, after: State) -> Bool {
  drafts_are = after.drafts.all_changes(before.drafts, (key, _, draft) => {
    (draft?.basis.last else 0) <= after.count_of(key.0)
  })

  summaries_are = after.summaries.all_changes(before.summaries, (key, _, summary) => {
    (summary?.basis.last else 0) <= after.count_of(key.0)
  })

  drafts_are and summaries_are
}

pub fn ids_match_keys(before: State, after: State) -> Bool {
  after.drafts.all_changes(before.drafts, (key, _, draft) => draft is none or draft?.id == key.1)
    and after.summaries.all_changes(before.summaries, (key, _, it) => it is none or it?.id == key.1)
}

// The catch-up is chosen by these counts, without opening any text.
pub fn word_counts_are_true(before: State, after: State) -> Bool {
  messages_are = after.messages.all_changes(before.messages, (_, _, row) => {
    message = row else return true
    is_count_of(message.words, message.text)
  })

  summaries_are = after.summaries.all_changes(before.summaries, (_, _, row) => {
    summary = row else return true
    is_count_of(summary.words, summary.text)
  })

  messages_are and summaries_are
}

fn is_count_of(words: Size, text: Private<Body>) -> Bool {
  claim result == (words == words_inside(text))
  claim never panics

  text.read(private_rows.read_as(text.owner)) is some(body) and words == word_count(body)
}

// ## What those keep true

pub spec fn is_valid(db: State) -> Bool {
  is_numbered(db)
    and has_real_stretches(db)
    and has_nothing_ahead(db)
    and has_own_ids(db)
    and has_true_counts(db)
}

pub proof fn new_state_is_valid() { claim is_valid(State {}) }

// A thread's messages are numbered from 1 to its count, with no gaps.
pub spec fn is_numbered(db: State) -> Bool {
  every key: (Text, Int) {
    match db.messages.row(key) {
      some(message) => message.number == key.1 and 1 <= key.1 <= db.count_of(key.0)
      none => not (1 <= key.1 <= db.count_of(key.0))
    }
  }
}

// A Basis begins at 1 or later, by its type.
pub spec fn has_real_stretches(db: State) -> Bool {
  every key: (Text, Text) {
    (db.summaries.row(key)?.basis.last else 0) <= db.count_of(key.0)
      and (db.drafts.row(key)?.basis.last else 0) <= db.count_of(key.0)
  }
}

pub spec fn has_nothing_ahead(db: State) -> Bool {
  (every key: (Text, Text) { newest_version_recorded(db, key) <= db.version_of(key.0) })
    and (every key: (Text, Int) {
      (db.messages.row(key)?.version else 0) <= db.version_of(key.0)
    })
}

pub spec fn has_own_ids(db: State) -> Bool {
  every key: (Text, Text) {
    (if db.summaries.row(key) is some(summary) { summary.id == key.1 })
      and (if db.drafts.row(key) is some(draft) { draft.id == key.1 })
  }
}

pub spec fn has_true_counts(db: State) -> Bool {
  (every key: (Text, Int) {
    if db.messages.row(key) is some(message) { message.words == words_inside(message.text) }
  })
    and (every key: (Text, Text) {
      if db.summaries.row(key) is some(summary) { summary.words == words_inside(summary.text) }
    })
}

pub spec fn words_inside(text: Private<Body>) -> Int {
  if text_inside(text) is some(body) { words_in(body) } else { 0 }
}

pub spec fn text_inside(text: Private<Body>) -> Body? {
  text.read(private_rows.read_as(text.owner))
}

// The newest version that a summary, a draft or a reader's place with this key records.
pub spec fn newest_version_recorded(db: State, key: (Text, Text)) -> Int {
  summarized = db.summaries.row(key)?.basis.as_of else 0
  drafted = db.drafts.row(key)?.basis.as_of else 0
  max(max(summarized, drafted), db.places.row(key)?.caught_up_to else 0)
}
