// A release tests all of the saved rows as if they had just been added to an empty State. These
// give it rows that no change could have saved, as a bad upgrade or an older release might have.
import ./rows { Basis }
import ./state { starting_state }

fn damaged(damage: fn(edit State)) -> State {
  var db = starting_state()
  damage(edit db)
  db
}

fn with_summary_of(basis: Basis) -> State {
  damaged(db => {
    _ = db.summaries.update(("t", "published"), it => { it.basis = basis })
  })
}

test "a release starts on sound rows" {
  (empty, db) = (State {}, starting_state())
  expect messages_have_no_gaps(empty, db) and stretches_are_inside_their_threads(empty, db)
  expect nothing_is_ahead_of_its_thread(empty, db)
}

test "a release doesn't start if a message or its thread is missing" {
  expect not messages_have_no_gaps(State {}, damaged(db => db.messages.remove(("t", 1))))
  expect not messages_have_no_gaps(State {}, damaged(db => db.threads.remove("t")))
}

test "a release doesn't start if a summary runs past its thread's last message" {
  db = with_summary_of(Basis { first: 1, last: 2, as_of: 1 })
  expect not stretches_are_inside_their_threads(State {}, db)
}

test "a release doesn't start if a message or a summary is ahead of its thread" {
  early_message = damaged(db => {
    _ = db.messages.update(("t", 1), it => { it.version = 2 })
  })

  early_summary = with_summary_of(Basis { first: 1, last: 1, as_of: 2 })
  expect not nothing_is_ahead_of_its_thread(State {}, early_message)
  expect not nothing_is_ahead_of_its_thread(State {}, early_summary)
}
