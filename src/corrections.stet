// Who has to be told that a summary was wrong. Nothing is saved as owed. It follows from the
// summary's history and the reader's receipts, so it doesn't matter which of those changed first.
import ./rows { History, Receipts, Removal }

// What one reader hasn't been told about one summary, however often that has changed.
pub data Debt {
  first: Size,
  last: Size,
  read_id: Text,     // the revision that they last read
  mark: Removal,     // the last time that it was marked wrong
  latest_id: Text?,  // none if it's withdrawn
}

pub fn debt(history: History, reader_id: Str, receipts: Receipts) -> Debt? {
  claim (result is not none) == is_owed(history, reader_id, receipts)
  claim if result is some(found) {
    (found.first, found.last, found.latest_id) == (history.first, history.last, history.latest_id)
  }

  removals = history.removals
  marked_at = try removals.find_last_where(it => it.is_wrong)
  relied_at = try removals.find_last_where(it => receipts.relied_on.has(it.summary_id))
  if history.latest_id is some(id) and receipts.relied_on.has(id) { return none }
  if removals[relied_at..].any(it => receipts.notices.has(it.summary_id)) { return none }

  // Whoever replaces a summary has read what they put in its place.
  wrote_at = removals.find_last_where(it => it.by_id == reader_id).map(at => at + 1) else 0
  read_at = max(relied_at, wrote_at)
  if read_at > marked_at { return none }
  Debt {
    first: history.first,
    last: history.last,
    read_id: removals[read_at].summary_id,
    mark: removals[marked_at],
    latest_id: history.latest_id,
  }
}

// ## What the claims mean
// This follows the rule's words, and shares no helper with the code above.

// They caught up by one revision, and that or a later one was marked wrong. They haven't since had
// a notice, caught up by a revision after the mark, or changed the summary themselves.
pub spec fn is_owed(history: History, reader_id: Str, receipts: Receipts) -> Bool {
  removals = history.removals
  (if history.latest_id is some(id) { not receipts.relied_on.has(id) })
    and any relied in 0..removals.size {
      any marked in relied..removals.size {
        receipts.relied_on.has(removals[relied].summary_id)
          and removals[marked].is_wrong
          and every later, removal in removals {
            (if later >= relied { not receipts.notices.has(removal.summary_id) })
              and (if later > marked { not receipts.relied_on.has(removal.summary_id) })
              and (if later >= marked { removal.by_id != reader_id })
          }
      }
    }
}
