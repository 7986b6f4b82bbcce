// Who has to be told that a summary was wrong. Nothing is saved as owed. It follows from the
// summary's history and the reader's receipts, so it doesn't matter which of those changed first.
import ./rows { History, Receipts, Removal, Summary }
import ./rules
import ./state { State }

// What one reader hasn't been told about one summary, however often that has changed.
pub data Debt {
  first: Size,
  last: Size,
  read_id: Text,     // the revision that they last read
  mark: Removal,     // the last time that it was marked wrong
  latest_id: Text?,  // none if it's withdrawn
}

// The correction is the summary's latest revision, if that's current. Otherwise they get a notice.
pub data Owed { debt: Debt, correction: Summary? }

pub fn owed_to(db: State, thread_id: Str, reader_id: Str) -> List<Owed> {
  claim lists_what_is_owed(result, db, thread_id, reader_id)

  receipts = db.receipts_of(thread_id, reader_id)
  first_ids = db.histories.keys_in(:under(thread_id)).map(key => key.1)
  prove every first_id: Text {
    if db.histories.row((thread_id, first_id)) is not none { first_ids.has(first_id) }
  }

  first_ids.filter_map(first_id => owed_of(db, thread_id, first_id, reader_id, receipts))
}

fn owed_of(db: State, thread_id: Str, first_id: Str, reader_id: Str, receipts: Receipts) -> Owed? {
  proved require receipts == db.receipts_of(thread_id, reader_id)
  claim match owed_history(db, thread_id, first_id, reader_id) {
    some(history) => result is some(owed) and is_for(owed, history, db, thread_id)
    none => result is none
  }

  debt = try debt(try db.histories.get((thread_id, first_id)), reader_id, receipts)
  Owed { debt, correction: correction_for(db, thread_id, debt) }
}

fn correction_for(db: State, thread_id: Str, debt: Debt) -> Summary? {
  claim result == current_revision(db, thread_id, debt.latest_id)

  latest = try db.summaries.get((thread_id, try debt.latest_id))
  if rules.has_no_edits_since(db, thread_id, latest.basis) { latest } else { none }
}

pub fn debt(history: History, reader_id: Str, receipts: Receipts) -> Debt? {
  claim (result is not none) == is_owed(history, reader_id, receipts)
  claim if result is some(found) {
    (found.first, found.last, found.latest_id) == (history.first, history.last, history.latest_id)
  }

  removals = history.removals
  marked_at = try removals.find_last_where(it => it.is_wrong)
  relied_at = try removals.find_last_where(it => receipts.relied_on.has(it.summary_id))
  if history.latest_id is some(id) and receipts.relied_on.has(id) { return none }
  if removals[relied_at..].any(it => receipts.notices.has(it.summary_id)) { return none }

  // Whoever replaces a summary has read what they put in its place.
  wrote_at = removals.find_last_where(it => it.by_id == reader_id).map(at => at + 1) else 0
  read_at = max(relied_at, wrote_at)
  if read_at > marked_at { return none }
  Debt {
    first: history.first,
    last: history.last,
    read_id: removals[read_at].summary_id,
    mark: removals[marked_at],
    latest_id: history.latest_id,
  }
}

// ## What the claims mean
// These follow the rule's words, and share no helper with the code above.

// They caught up by one revision, and that or a later one was marked wrong. They haven't since had
// a notice, caught up by a revision after the mark, or changed the summary themselves.
pub spec fn is_owed(history: History, reader_id: Str, receipts: Receipts) -> Bool {
  removals = history.removals
  (if history.latest_id is some(id) { not receipts.relied_on.has(id) })
    and any relied in 0..removals.size {
      any marked in relied..removals.size {
        receipts.relied_on.has(removals[relied].summary_id)
          and removals[marked].is_wrong
          and every later, removal in removals {
            (if later >= relied { not receipts.notices.has(removal.summary_id) })
              and (if later > marked { not receipts.relied_on.has(removal.summary_id) })
              and (if later >= marked { removal.by_id != reader_id })
          }
      }
    }
}

pub spec fn lists_what_is_owed(owed: [Owed], db: State, thread_id: Text, reader_id: Text) -> Bool {
  (every it in owed {
    any first_id: Text {
      owed_history(db, thread_id, first_id, reader_id) is some(history)
        and is_for(it, history, db, thread_id)
    }
  })
    and every first_id: Text {
      if owed_history(db, thread_id, first_id, reader_id) is some(history) {
        any it in owed { is_for(it, history, db, thread_id) }
      }
    }
}

spec fn is_for(owed: Owed, history: History, db: State, thread_id: Text) -> Bool {
  (owed.debt.first, owed.debt.last) == (history.first, history.last)
    and owed.correction == current_revision(db, thread_id, history.latest_id)
}

// The history that's saved under this id, if the reader is owed a correction of it.
pub spec fn owed_history(db: State, thread_id: Text, first_id: Text, reader_id: Text) -> History? {
  history = db.histories.row((thread_id, first_id)) else return none
  receipts = db.receipts.row((thread_id, reader_id)) else Receipts {}
  if is_owed(history, reader_id, receipts) { history } else { none }
}

pub spec fn current_revision(db: State, thread_id: Text, latest_id: Text?) -> Summary? {
  id = latest_id else return none
  summary = db.summaries.row((thread_id, id)) else return none
  is_current = every number in summary.basis.first..=summary.basis.last {
    (db.messages.row((thread_id, number))?.version else 0) <= summary.basis.as_of
  }

  if is_current { summary } else { none }
}

// ## The harm to rule out: someone goes on believing a summary that's known to be wrong

// A colleague removes the latest revision, and nobody has yet seen what takes its place. That tells
// whoever caught up by it, if it was wrong, and cancels nothing that anyone was owed.
pub proof fn others_only_add_debts(
  was: History,
  now: History,
  removal: Removal,
  reader_id: Text,
  receipts: Receipts,
) {
  require now.removals == was.removals + [removal] and was.latest_id == removal.summary_id
  require removal.by_id != reader_id and not receipts.notices.has(removal.summary_id)
  require if now.latest_id is some(id) { not receipts.relied_on.has(id) }
  claim if removal.is_wrong and receipts.relied_on.has(removal.summary_id) {
    is_owed(now, reader_id, receipts)
  }

  claim if is_owed(was, reader_id, receipts) { is_owed(now, reader_id, receipts) }
}

// Catching up only settles it by a notice, or by a revision that nobody has marked wrong since.
pub proof fn only_being_told_settles(
  history: History,
  reader_id: Text,
  was: Receipts,
  now: Receipts,
) {
  require every id: Text {
    if was.relied_on.has(id) { now.relied_on.has(id) }
  }

  require is_owed(history, reader_id, was) and not is_owed(history, reader_id, now)
  claim (history.latest_id is some(id) and now.relied_on.has(id))
    or any at, removal in history.removals {
      (now.notices.has(removal.summary_id) and not was.notices.has(removal.summary_id))
        or (now.relied_on.has(removal.summary_id)
          and every later in at..history.removals.size { not history.removals[later].is_wrong })
    }
}
