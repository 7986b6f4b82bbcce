// The rows that the server saves. state.stet has their tables.
import calls
import time
import server/private_rows { Private }
import ../share/words { word_count }

// A form shows the message that follows each `where`.
pub type UserName = Text
  where not it.is_blank() and it.char_count() <= 100, "Enter a name of up to 100 characters."

pub type Title = Text
  where not it.is_blank() and it.char_count() <= 100, "Enter a title of up to 100 characters."

// "？" has no words, but isn't blank. A few zero-width marks are the reverse, and saved rows may
// have those.
pub type Body = Text
  where it.char_count() <= 10_000 and (not it.is_blank() or word_count(it) > 0),
    "Write something, in up to 10,000 characters."

// A point in a thread's history. A thread's version goes up by one whenever a message is written or
// edited, so versions say what came first even if two things happen at the same moment.
pub type Version = Size

pub data Project { name: Title, member_ids: List<Text> }

pub data Thread {
  project_id: Text,
  title: Title,
  message_count: Size = 0,
  version: Version = 0,
  active_at: Moment,
}

// A version comes from a screen, which may be behind the thread but can't be ahead of it.
pub fn Thread.check_has_reached(self, version: Version) {
  if version > @version {
    fail calls.invalid("This page is out of step. Reload it, and try again.")
  }
}

pub data Message {
  number: Size,  // A thread's messages are numbered from 1, with no gaps.
  author_id: Text,
  is_from_staff: Bool,
  written_at: Moment,
  edited_at: Moment? = none,
  reply_to: Size?,
  asked_id: Text?,      // whom it's a question for
  text: Private<Body>,  // Its owner is the project.
  words: Size,
  version: Version,  // the thread's, when this was written or last edited
}

// What a summary is of: the messages from `first` through `last`, as they were at version `as_of`.
pub data Basis { first: Size, last: Size, as_of: Version } where 1 <= first <= last

pub fn Basis.covers(self, number: Int) -> Bool { @first <= number <= @last }

pub fn Basis.is_outdated_by(self, message: Message) -> Bool {
  @covers(message.number) and message.version > @as_of
}

pub fn Basis.edited_among(self, messages: [Message]) -> List<Size> {
  messages.filter(message => @is_outdated_by(message)).map(message => message.number)
}

// Nothing marks a summary as stale, so no edit can miss one. It follows from the versions.
pub fn Basis.is_current(self, messages: [Message]) -> Bool {
  not messages.any(message => @is_outdated_by(message))
}

// A summary that's still being written. Its text stays on the writer's device until it's published.
pub data SummaryDraft {
  id: Text,
  author_id: Text,
  basis: Basis,
  begun_at: Moment,
  replaces: Text?,  // the id of the summary that it revises, as far as its writer knows

  // The id of the summary whose text a revision's form began with. If that text changed, a reload
  // wouldn't put back what was typed.
  started_from: Text? = none,
  starting_text: Private<Body>? = none,  // what older releases saved in place of that id
}

// It has the id of the draft that it came from.
pub data Summary {
  id: Text,
  author_id: Text,
  basis: Basis,
  published_at: Moment,
  text: Private<Body>,
  words: Size,
  replaced_ids: List<Text> = [],  // the summary that it replaced, and those before that one
}

// The id of the summary that this is a revision of, however many have come between, or else its
// own.
pub fn Summary.first_id(self) -> Text { copy (@replaced_ids.first() else @id) }

// A summary that has been replaced or withdrawn. They're numbered from 0, across all projects, in
// the order that they went.
pub data PastSummary { number: Size, basis: Basis, text: Private<Body> }

// Someone's replacing or withdrawing a summary.
pub data Removal { summary_id: Text, by_id: Text, is_wrong: Bool }

// What has become of a summary and its revisions, which all cover the same stretch.
pub data History {
  first: Size,
  last: Size,
  removals: List<Removal>,  // the oldest first
  latest_id: Text?,         // none once it's withdrawn
}

// How far one person has got in one thread.
pub data Place {
  caught_up_to: Version = 0,
  answered: List<Size> = [],  // the numbers of the questions that they've answered, until an edit
}

// What one person's screens had in one thread, whenever they marked themselves caught up.
pub data Receipts {
  relied_on: Set<Text> = Set(),  // the ids of the summaries, which may have gone since
  notices: Set<Text> = Set(),    // for each notice, the id of the revision last marked wrong
}

// How much of their allowance someone used, on the last day that they wrote or edited a message.
pub data Tally { day: time.Date, bytes: Int }
