// A thread's published summaries. drafting.stet has how they're written.
import calls
import server/backend { User }
import ./access
import ./access { Visit }
import ./account
import ./account { Person }
import ./consistency
import ./corrections
import ./rows { Body, History, Message, PastSummary, Receipts, Removal, Summary }
import ./state { State }

pub data ShownSummary {
  key id: Text,
  author: Person,
  first: Size,
  last: Size,
  published_at: Moment,
  text: Body?,  // none if it went stale before the reader joined
  words: Int,
  words_replaced: Int,
  edited: List<Size>,  // the messages whose edits have made it stale, if any
}

// `messages` are all of the thread's.
pub fn shown(db: State, visit: Visit, messages: [Message], summary: Summary) -> ShownSummary {
  claim result.id == summary.id
  claim if summary.basis.is_current(messages) {
    result.text is not none and consistency.text_inside(summary.text) == result.text
  }

  claim result.first == summary.basis.first and result.last == summary.basis.last

  basis = summary.basis
  covered = messages[basis.first - 1..basis.last]
  edited = basis.edited_among(covered)
  ShownSummary {
    id: summary.id,
    author: account.person(db, summary.author_id),
    first: basis.first,
    last: basis.last,
    published_at: summary.published_at,
    text: if edited.is_empty() {
      visit.read(summary.text)
    } else {
      visit.summary_text(db, summary.id)
    },
    words: summary.words,
    words_replaced: covered.sum(message => message.words),
    edited,
  }
}

// A published summary never changes, so its id is enough to say what the person saw.
export mutation withdraw(
  user: User,
  edit db: State,
  thread_id: Text,
  summary_id: Text,
  is_wrong: Bool = false,
) {
  claim if succeeds {
    db.summaries.row((thread_id, summary_id)) is none
      and records(old db, db, thread_id, Removal { summary_id, by_id: user.id, is_wrong }, none)
  }

  visit = access.staff_visit(db, user, thread_id)
  summary = visit.summary(db, summary_id)
    else fail calls.invalid("That summary has already been revised or withdrawn.")
  remove(edit db, thread_id, summary, Removal { summary_id, by_id: user.id, is_wrong }, none)
}

// Takes a summary away, but keeps it and what became of it, for those who caught up by it.
pub fn remove(
  edit db: State,
  thread_id: Str,
  summary: Summary,
  removal: Removal,
  replacement_id: Text?,
) {
  past = PastSummary { number: db.past_summaries.size(), basis: summary.basis, text: summary.text }
  db.past_summaries.put((thread_id, removal.summary_id), past)
  history = history_after(db, thread_id, summary, removal, replacement_id)
  db.histories.put((thread_id, summary.first_id()), history)
  db.summaries.remove((thread_id, removal.summary_id))
}

fn history_after(
  db: State,
  thread_id: Str,
  summary: Summary,
  removal: Removal,
  replacement_id: Text?,
) -> History {
  earlier = db.histories.get((thread_id, summary.first_id()))?.removals else []
  History {
    first: summary.basis.first,
    last: summary.basis.last,
    removals: earlier + [copy removal],
    latest_id: replacement_id,
  }
}

// The members who would be owed a correction, if the visitor marked this summary wrong.
pub fn to_tell(
  db: State,
  visit: Visit,
  receipts: [(Text, Receipts)],
  summary: Summary,
) -> List<Person> {
  mark = Removal { summary_id: summary.id, by_id: visit.reader.id, is_wrong: true }
  history = history_after(db, visit.thread_id, summary, mark, none)
  misled = receipts.filter(((id, theirs)) => corrections.debt(history, id, theirs) is not none)
  misled.map(((id, _)) => account.person(db, id))
}

// Whether the history of the summary that was removed has gained just this, and no other changed.
pub spec fn records(
  before: State,
  after: State,
  thread_id: Text,
  removal: Removal,
  latest_id: Text?,
) -> Bool {
  summary = before.summaries.row((thread_id, removal.summary_id)) else return false
  key = (thread_id, summary.first_id())
  after.histories.differs_only_at(before.histories, key)
    and after.histories.row(key) is some(history)
    and history.removals == (before.histories.row(key)?.removals else []) + [removal]
    and history.latest_id == latest_id
}
