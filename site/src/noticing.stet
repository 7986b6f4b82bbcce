// For a button by which someone says that they've read what's on the screen, or answers it.
//
// calls.deciding_on won't do for that. It takes whatever comes with the answer to a save for the
// person's own change, so it would let through a colleague's edit that arrived during a reply.
import calls
import ../../src/messages { ShownMessage }

// `shown` has a stamp for each thing that there is to read. `arrived` are those that count as added
// already, since they came before the button did.
pub helper noticing(shown: List<Text>, arrived: List<Text> = []) {
  var noticed = Set.of(shown).difference(Set.of(arrived))

  // Fails once each time that something has been added.
  pub fn check_nothing_new(warning: Str) {
    if shown.all(stamp => @noticed.has(stamp)) { return }
    @noticed = Set.of(shown)
    fail calls.invalid(warning)
  }
}

// Tells a message from the others, and from its own earlier wordings.
pub fn stamp_of(message: ShownMessage) -> Text { "{message.number} at {message.version}" }
