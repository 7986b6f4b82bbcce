// What has come into a catch-up while it's open. That's marked "Just in", and stops the first press
// of "I'm caught up", so that it isn't marked as read before the reader has noticed it.
import calls
import ../../src/catch_up { CatchUp, Entry }
import ./noticing { stamp_of }

// `has_button` says whether the screen offers "I'm caught up".
pub helper whats_new(missed: CatchUp, has_button: Bool) {
  var opened_with = stamps(missed.entries)
  var put_away = Set<Text>()  // by any press on this screen
  var noticed = Set<Text>()   // what came with the button, or was there when a press was stopped

  // Nobody can have been about to press a button that wasn't there. But a correction or a notice
  // matters too much to go by unread.
  task notice_what_comes_with_the_button {
    run while has_button

    @noticed = stamps(missed.entries.filter(entry => not is_owed(entry)))
  }

  pub fn is_just_in(entry: Entry) -> Bool { not @opened_with.has(stamp(entry)) }

  // This is the whole rule. What Undo brings back was put away, so it stops nothing.
  fn stops_press(entry: Entry) -> Bool {
    if @put_away.has(stamp(entry)) or @noticed.has(stamp(entry)) { return false }
    if is_owed(entry) { is_just_in(entry) } else { true }
  }

  // Fails once each time that the screen has gained something.
  pub fn check_nothing_new(screen: CatchUp) {
    if not screen.entries.any(entry => stops_press(entry)) { return }
    @noticed = stamps(screen.entries)
    fail calls.invalid("Something new came in while you were reading. Read it, and press again.")
  }

  pub fn note_press(screen: CatchUp) { @put_away.extend(screen.entries.map(stamp)) }
}

fn is_owed(entry: Entry) -> Bool { entry.reading is :correction(_) | :notice(_) }

fn stamps(entries: [Entry]) -> Set<Text> { Set.of(entries.map(stamp)) }

// A published summary never changes, so its id will do.
fn stamp(entry: Entry) -> Text {
  match entry.reading {
    :summary(summary) => summary.id
    :correction(correction) => "correction {correction.summary.id}"
    :notice(notice) => "notice {notice.id}"
    :message(message) => stamp_of(message)
  }
}
