// How much one person may write in a day. Nothing that's written is ever deleted, and the inbox and
// the catch-up load whole threads. So without a limit, one account could break them for every
// member of its projects, or fill the server.
import calls
import time
import ./rows { Tally }
import ./state { State }

pub const bytes_per_day = 5_000_000

// Even the shortest message takes up a row, and may come with a thread.
pub fn cost(text: Str) -> Int { text.size + 1_000 }

pub fn used(db: State, person_id: Str, now: Moment) -> Int {
  tally = db.tallies.get(person_id) else return 0
  if tally.day == time.date(now) { tally.bytes } else { 0 }
}

pub fn spend(edit db: State, person_id: Str, now: Moment, text: Str) {
  bytes = used(db, person_id, now) + cost(text)
  if bytes > bytes_per_day {
    fail calls.invalid(
      "That's more than anyone can write in one day. Try again after midnight UTC."
    )
  }

  db.tallies.put(person_id, Tally { day: time.date(now), bytes })
}
