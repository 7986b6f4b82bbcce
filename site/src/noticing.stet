// For a button by which a summary's writer confirms that they've read an edit, a replacement or a
// withdrawal. "I'm caught up" has a rule of its own, in whats_new.stet.
//
// calls.deciding_on won't do for either. It takes whatever comes with the answer to a save for the
// person's own change, so it would let through a colleague's edit that arrived during a reply.
import calls
import ../../src/messages { ShownMessage }

// `shown` has a stamp for each thing that there is to read.
pub helper noticing(shown: List<Text>) {
  var noticed = Set.of(shown)

  // Fails once each time that something has been added.
  pub fn check_nothing_new(warning: Str) {
    if shown.all(stamp => @noticed.has(stamp)) { return }
    @noticed = Set.of(shown)
    fail calls.invalid(warning)
  }
}

// Tells a message from the others, and from its own earlier wordings.
pub fn stamp_of(message: ShownMessage) -> Text { "{message.number} at {message.version}" }
