// These tests break each rule in `State.rules` on purpose. The mutations never do, so nothing else
// would notice if a rule were weakened or removed.
import time
import ./allowance
import ./rows { Basis, Removal }
import ./summaries

// Maya and Tom are staff in Kenji's project, and Sam is staff who isn't in it. Its thread has one
// message, from Kenji. Maya has published a summary of it, and is drafting another.
pub fn starting_state() -> State {
  var db = State {}
  db.projects.insert("p", Project { name: "Website", member_ids: ["maya", "tom", "kenji"] })
  db.threads.insert("t", Thread { project_id: "p", title: "Launch", active_at: Moment.epoch() })
  write(edit db, 1, "kenji")
  db.summaries.insert(("t", "published"), Summary { ..summary_by("maya"), id: "published" })
  db.drafts.insert(("t", "begun"), draft_by("maya"))
  db
}

fn draft_by(author_id: Str, as_of: Version = 1) -> SummaryDraft {
  basis = Basis { first: 1, last: 1, as_of }
  SummaryDraft { id: "begun", author_id, basis, begun_at: Moment.epoch(), replaces: none }
}

fn summary_by(author_id: Str, as_of: Version = 1) -> Summary {
  Summary {
    id: "begun",
    author_id,
    basis: Basis { first: 1, last: 1, as_of },
    published_at: Moment.epoch(),
    text: Private<Body>("p", "Hi"),
    words: 1,
  }
}

// Adds a message or replaces one, as a mutation would.
fn write(edit db: State, number: Size, author_id: Str, asked_id: Text? = none) {
  charge(edit db, author_id, 2_000)
  if db.messages.get(("t", number)) is some(was) {
    db.earlier_texts.put(("t", number, was.version), was.text)
  }

  _ = db.threads.update("t", thread => {
    thread.version += 1
    thread.message_count = max(thread.message_count, number)
  })

  db.messages.put(("t", number), Message {
    number,
    author_id,
    is_from_staff: false,
    written_at: Moment.epoch(),
    reply_to: none,
    asked_id,
    text: Private<Body>("p", "Hello"),
    words: 1,
    version: db.version_of("t"),
  })
}

fn charge(edit db: State, person_id: Str, bytes: Int) {
  used = allowance.used(db, person_id, Moment.epoch())
  db.tallies.put(person_id, Tally { day: time.date(Moment.epoch()), bytes: used + bytes })
}

// Returns the name of the rule that `user_id` would break by this edit, or "" if it's allowed.
fn broken_by(user_id: Str, make_edit: fn(edit State)) -> Text {
  broken_from(starting_state(), user_id, make_edit)
}

fn broken_from(before: State, user_id: Str, make_edit: fn(edit State)) -> Text {
  role = if user_id == "kenji" { Role.client } else { Role.staff }
  var after = copy before, tx = saved_state.fake_tx(user_id, Moment.epoch(), role.rank())
  make_edit(edit after)
  saved_state.run_rules(before, after, edit tx)
  if tx.broken_rule is some(rule) { "{rule.text()}" } else { "" }
}

test "only staff can set someone else's name" {
  expect broken_by(each("kenji", "maya"), db => db.names.put("kenji", "Ken")) == ""
  expect broken_by("kenji", db => db.names.put("maya", "M")).contains("someone else's name")
}

// Leaves only Kenji in the project, and adds Mal, who's said to have joined at this version.
fn add_mal(edit db: State, joined_at: Version?) {
  db.projects.put("p", Project { name: "Website", member_ids: ["kenji", "mal"] })
  db.past_summaries_at_joining.put(("p", "mal"), db.past_summaries.size())
  if joined_at is some(version) { db.versions_at_joining.put(("t", "mal"), version) }
}

test "each thread's version is saved when someone joins, and only then" {
  expect broken_by("sam", db => add_mal(edit db, each(none, 0, 2))).contains("when someone joins")
  expect broken_by("sam", db => db.versions_at_joining.put(("t", "kenji"), 1))
    .contains("when someone joins")

  var before = starting_state()
  add_mal(edit before, 1)
  expect broken_from(before, "sam", db => db.versions_at_joining.remove(("t", "mal")))
    .contains("joins")
}

test "the number of past summaries is saved when someone joins, and only then" {
  var before = starting_state()
  withdraw(edit before, "maya")
  count: Size? = each(none, 0, 2)
  miscounts = broken_from(before, "sam", db => {
    add_mal(edit db, 1)
    db.past_summaries_at_joining.remove(("p", "mal"))
    if count is some(wrong) { db.past_summaries_at_joining.put(("p", "mal"), wrong) }
  })

  moves_kenji =
    broken_from(before, "sam", db => db.past_summaries_at_joining.put(("p", "kenji"), 1))
  expect [miscounts, moves_kenji].all(it => it.contains("number of past summaries"))
}

test "only staff can change a project" {
  project = Project { name: "Website", member_ids: ["kenji", "mal"] }
  expect broken_by("sam", db => add_mal(edit db, 1)) == ""
  expect broken_by("kenji", db => db.projects.put(each("p", "q"), project)).contains("only staff")
}

test "only a project's members write in it" {
  expect broken_by("tom", db => write(edit db, 2, "tom")) == ""
  expect broken_by("sam", db => write(edit db, 2, "sam")).contains("only a project's members")

  moves_thread = broken_by("tom", db => {
    db.projects.put("q", Project { name: "Other", member_ids: ["tom"] })
    _ = db.threads.update("t", thread => { thread.project_id = "q" })
  })

  expect moves_thread.contains("only a project's members")
}

test "only its author writes or edits a message" {
  expect broken_by("kenji", db => write(edit db, 1, "kenji")) == ""
  expect broken_by("tom", db => write(edit db, 2, "kenji")).contains("only its author")
  expect broken_by("tom", db => write(edit db, 1, each("tom", "kenji"))).contains("only its author")
  expect broken_by("kenji", db => db.messages.remove(("t", 1))).contains("only its author")
}

test "a question is for another member" {
  expect broken_by("tom", db => write(edit db, 2, "tom", "kenji")) == ""
  expect broken_by("tom", db => write(edit db, 2, "tom", Text(each("tom", "sam"))))
    .contains("another member")
}

test "no question is put to a disabled person, but one that they have can be edited" {
  before = with_questions()
  for (number, is_allowed) in [(2, true), (4, false), (5, false)] {
    var after = copy before
    write(edit after, number, "tom", "kenji")
    expect rules.new_questions_can_be_read(before, after, id => id == "kenji") == is_allowed
    expect rules.new_questions_can_be_read(before, after, id => id == "maya")
  }
}

test "a message can't change without a new version, and versions never go back" {
  quiet_edit = broken_by("kenji", db => {
    _ = db.messages.update(("t", 1), it => { it.words = 9 })
  })

  going_back = broken_by("kenji", db => {
    _ = db.threads.update("t", it => { it.version = 0 })
  })

  expect quiet_edit.contains("is newer than") and going_back.contains("never go back")
}

test "writing or editing a message moves no draft, summary or reader forward" {
  with_own_draft = broken_by("maya", db => {
    write(edit db, 2, "maya")
    db.drafts.put(("t", each("begun", "new")), draft_by("maya", as_of: 2))
  })

  with_summary = broken_by("maya", db => {
    write(edit db, 2, "maya")
    db.summaries.put(("t", "begun"), summary_by("maya"))
  })

  with_own_place = broken_by("kenji", db => {
    write(edit db, 1, "kenji")
    db.places.put(("t", "kenji"), Place { caught_up_to: each(1, 2) })
  })

  expect [with_own_draft, with_summary, with_own_place].all(it => it.contains("moves no draft"))
}

// Withdraws a summary as wrong, as a mutation would.
fn withdraw(edit db: State, by_id: Str, summary_id: Str = "published") {
  summary = db.summaries.get(("t", summary_id)) else return
  summaries.remove(edit db, "t", summary, Removal { summary_id, by_id, is_wrong: true }, none)
}

test "only a project's staff write or withdraw summaries" {
  expect broken_by("tom", db => withdraw(edit db, "tom")) == ""
  expect broken_by("kenji", db => db.summaries.remove(("t", "published"))).contains("only staff")
  expect broken_by("sam", db => db.summaries.remove(("t", "published"))).contains("members")
  toms_draft = SummaryDraft { ..draft_by("tom"), id: "new" }
  expect broken_by("tom", db => db.drafts.put(("t", "new"), toms_draft)) == ""
  expect broken_by("kenji", db => db.drafts.put(("t", "new"), draft_by("kenji"))).contains("staff")
  expect broken_by("sam", db => db.drafts.put(("t", "new"), draft_by("sam"))).contains("members")
}

test "only its writer changes a draft" {
  expect broken_by("tom", db => db.drafts.remove(("t", "begun"))).contains("only its writer")
  expect broken_by("tom", db => db.drafts.put(("t", "new"), draft_by("maya"))).contains("writer")
}

test "a summary comes from its writer's draft, and never changes" {
  expect broken_by("maya", db => db.summaries.put(("t", "begun"), summary_by("maya"))) == ""
  for (user_id, id, as_of) in [
    ("maya", "new", 1), ("maya", "published", 0), ("maya", "begun", 0), ("tom", "begun", 1),
  ] {
    expect broken_by(user_id, db => db.summaries.put(("t", id), summary_by(user_id, as_of)))
      .contains("comes from its writer's draft")
  }
}

// Whether Maya may publish her draft as a revision of one summary, while she removes another.
fn may_revise(seen_id: Str, removed_id: Str) -> Bool {
  var before = starting_state()
  before.drafts.put(("t", "begun"), SummaryDraft { ..draft_by("maya"), replaces: Text(seen_id) })
  broken = broken_from(before, "maya", db => {
    withdraw(edit db, "maya", removed_id)
    db.summaries.put(("t", "begun"), summary_by("maya"))
  })

  expect broken == "" or broken.contains("takes the place of")
  broken == ""
}

test "a revision takes the place of the summary that its writer saw" {
  expect may_revise("published", "published")
  expect not may_revise("published", "gone")
  expect not may_revise("gone", each("gone", "published"))
}

// Returns the rule that Tom breaks if he withdraws the summary, and then does this.
fn broken_by_withdrawal(also: fn(edit State)) -> Text {
  broken_by("tom", db => {
    withdraw(edit db, "tom")
    also(edit db)
  })
}

test "a summary that goes is kept as it was" {
  key = ("t", "published")
  forgets_it = broken_by_withdrawal(db => db.past_summaries.remove(key))
  rewords_it = broken_by_withdrawal(db => {
    _ = db.past_summaries.update(key, it => { it.text = Private<Body>("p", "Bye") })
  })

  var before = starting_state()
  withdraw(edit before, "maya")
  before.summaries.put(("t", "begun"), summary_by("maya"))
  erases_it = broken_from(before, "tom", db => db.past_summaries.remove(key))
  backdates_it = broken_from(before, "tom", db => {
    withdraw(edit db, "tom", "begun")
    _ = db.past_summaries.update(("t", "begun"), it => { it.number = 0 })
  })

  expect [forgets_it, rewords_it, erases_it, backdates_it].all(it => it.contains("kept as it was"))
}

test "a summary's history gains each removal, and loses nothing" {
  key = ("t", "published")
  forgets_it = broken_by_withdrawal(db => db.histories.remove(key))
  blames_maya = broken_by("tom", db => withdraw(edit db, "maya"))
  invents_a_revision = broken_by_withdrawal(db => {
    _ = db.histories.update(key, it => { it.latest_id = "begun" })
  })

  var before = starting_state()
  withdraw(edit before, "tom")
  unmarks_it = broken_from(before, "tom", db => {
    _ = db.histories.update(key, it => { it.removals[0].is_wrong = false })
  })

  expect [forgets_it, blames_maya, invents_a_revision, unmarks_it].all(it => it.contains("history"))
}

test "a stale draft can't be published, whichever of its messages was edited" {
  var before = starting_state()
  for number in 2..=5 { write(edit before, number, "kenji") }
  basis = Basis { first: 2, last: 4, as_of: 5 }
  before.drafts.put(("t", "begun"), SummaryDraft { ..draft_by("maya"), basis })
  edited = each(1, 2, 3, 4, 5)
  write(edit before, edited, "kenji")

  summary = Summary { ..summary_by("maya"), basis }
  broken = broken_from(before, "maya", db => db.summaries.put(("t", "begun"), summary))
  expect if edited is 1 | 5 { broken == "" } else { broken.contains("a stale draft") }
}

test "a draft can't be ahead of its thread" {
  expect broken_by("maya", db => db.drafts.put(("t", "begun"), draft_by("maya", as_of: 2)))
    .contains("ahead of its thread")
}

test "a reader moves only their own place, and not past the thread" {
  (read_all, ahead) = (Place { caught_up_to: 1 }, Place { caught_up_to: 2 })
  expect broken_by("tom", db => db.places.put(("t", "tom"), read_all)) == ""
  expect broken_by("tom", db => db.places.put(("t", "maya"), read_all)).contains("someone else")
  expect broken_by("sam", db => db.places.put(("t", "sam"), read_all)).contains("members")
  expect broken_by("tom", db => db.places.put(("t", "tom"), ahead)).contains("ahead of its thread")
}

test "only a member says what they caught up by" {
  receipts = Receipts { relied_on: Set.of([Text("published")]) }
  expect broken_by("tom", db => db.receipts.put(("t", "tom"), receipts)) == ""
  expect broken_by("tom", db => db.receipts.put(("t", "kenji"), receipts)).contains("caught up by")
  expect broken_by("sam", db => db.receipts.put(("t", "sam"), receipts)).contains("caught up by")
}

test "an earlier text is what the message really said" {
  (real, made_up) = (Private<Body>("p", "Hello"), Private<Body>("p", "Goodbye"))
  keeps_real = broken_by("kenji", db => {
    charge(edit db, "kenji", 2_000)
    db.earlier_texts.put(("t", 1, 1), real)
  })

  expect keeps_real == ""
  expect broken_by("kenji", db => db.earlier_texts.put(("t", 1, 1), made_up))
    .contains("really said")
  expect broken_by("kenji", db => db.earlier_texts.put(("t", 1, 0), real)).contains("really said")
}

test "an edit saves the wording that it replaces" {
  forgets_it = broken_by("kenji", db => {
    write(edit db, 1, "kenji")
    db.earlier_texts.remove(("t", 1, 1))
  })

  expect forgets_it.contains("saves the wording")
}

test "text is sealed for its own project" {
  misplaced = Private<Body>("q", "Hello")
  in_message = broken_by("kenji", db => {
    write(edit db, 2, "kenji")
    _ = db.messages.update(("t", 2), message => { message.text = misplaced })
  })

  summary = Summary { ..summary_by("maya"), text: misplaced }
  in_summary = broken_by("maya", db => db.summaries.put(("t", "begun"), summary))
  draft = SummaryDraft { ..draft_by("maya"), starting_text: misplaced }
  in_draft = broken_by("maya", db => db.drafts.put(("t", "begun"), draft))
  expect [in_message, in_summary, in_draft].all(it => it.contains("sealed for its own"))
}

test "a thread's messages are numbered from 1 to its count" {
  skips_one = broken_by("tom", db => write(edit db, each(0, 3), "tom"))
  miscounts = broken_by("tom", db => {
    _ = db.threads.update("t", thread => { thread.message_count = each(0, 2) })
  })

  leaves_uncounted = broken_by("tom", db => {
    write(edit db, 2, "tom")
    _ = db.threads.update("t", thread => { thread.message_count = 1 })
  })

  misnumbers = broken_by("tom", db => {
    write(edit db, 2, "tom")
    _ = db.messages.update(("t", 2), message => { message.number = 1 })
  })

  expect [skips_one, miscounts, leaves_uncounted, misnumbers].all(
    it => it.contains("numbered from 1")
  )
}

test "a draft is of messages that exist" {
  too_long = SummaryDraft { ..draft_by("maya"), basis: Basis { first: 1, last: 2, as_of: 1 } }
  expect broken_by("maya", db => db.drafts.put(("t", "new"), too_long)).contains("that exist")
}

test "a summary or a draft is saved under its own id" {
  summary = Summary { ..summary_by("maya"), id: "other" }
  expect broken_by("maya", db => db.summaries.put(("t", "begun"), summary)).contains("own id")
  expect broken_by("maya", db => db.drafts.put(("t", "new"), draft_by("maya"))).contains("own id")
}

test "a word count is that of its text" {
  in_message = broken_by("kenji", db => {
    write(edit db, 1, "kenji")
    _ = db.messages.update(("t", 1), it => { it.text = Private<Body>("p", "Hello again") })
  })

  summary = Summary { ..summary_by("maya"), words: each(0, 2) }
  in_summary = broken_by("maya", db => db.summaries.put(("t", "begun"), summary))
  expect in_message.contains("word count") and in_summary.contains("word count")
}

// Whether Tom may write "Hello" with this much added to his tally, in a change that does more.
fn may_write(charged: Int, also: fn(edit State)) -> Bool {
  broken = broken_by("tom", db => {
    write(edit db, 2, "tom")
    db.tallies.remove("tom")
    charge(edit db, "tom", charged)
    also(edit db)
  })

  expect broken == "" or broken.contains("daily allowance")
  broken == ""
}

test "messages and edits come out of their author's daily allowance" {
  expect may_write(each(1_005, 5_000_000), _ => {})
  expect not may_write(each(0, 1_004, 5_000_001), _ => {})
  expect not may_write(1_005, db => charge(edit db, "kenji", 1))
  expect not may_write(1_005, db => db.earlier_texts.put(("t", 1, 1), Private<Body>("p", "Hello")))
  expect broken_by("kenji", db => db.tallies.remove("kenji")).contains("daily allowance")
}

// Messages 2 and 3 are Tom's questions for Kenji, who has answered the second. Message 4 is a
// question for Maya.
fn with_questions() -> State {
  var db = starting_state()
  for (number, asked_id) in [(2, "kenji"), (3, "kenji"), (4, "maya")] {
    write(edit db, number, "tom", asked_id)
  }

  db.places.put(("t", "kenji"), Place { answered: [3] })
  db
}

// Whether Kenji may make this his place, in a change that also does something else.
fn may_answer(place: Place, also: fn(edit State)) -> Bool {
  broken = broken_from(with_questions(), "kenji", db => {
    also(edit db)
    db.places.put(("t", "kenji"), place)
    db.answers.put(("t", "kenji", 2), 2)
  })

  expect broken == "" or broken.contains("is only answered")
  broken == ""
}

fn reply(edit db: State, reply_to: Size?) {
  write(edit db, 5, "kenji")
  _ = db.messages.update(("t", 5), message => { message.reply_to = reply_to })
}

test "a question is answered by a reply to it or by a mark, and not along with anything else" {
  both = Place { answered: [3, 2] }
  expect may_answer(both, _ => {}) and may_answer(both, db => reply(edit db, 2))
  expect not may_answer(both, db => reply(edit db, each(none, 1, 3)))
  expect not may_answer(both, db => write(edit db, 1, "kenji"))
  expect not may_answer(Place { ..both, caught_up_to: 4 }, _ => {})
}

test "only a question for that person can be answered, and it stays so without an edit" {
  expect not may_answer(
    Place { answered: each([3, 1], [3, 4], [3, 5], [3, 1, 2], [2], []) },
    _ => {},
  )
}

test "the version of a question is saved when it's answered, and only then" {
  version: Version? = each(none, 1, 3)
  misstates_it = broken_from(with_questions(), "kenji", db => {
    db.places.put(("t", "kenji"), Place { answered: [3, 2] })
    if version is some(wrong) { db.answers.put(("t", "kenji", 2), wrong) }
  })

  invents_one = broken_from(with_questions(), "kenji", db => db.answers.put(("t", "kenji", 2), 2))
  speaks_for_him = broken_from(with_questions(), "tom", db => db.answers.put(("t", "kenji", 3), 3))
  var before = with_questions()
  before.answers.put(("t", "kenji", 3), 3)
  erases_it = broken_from(before, "kenji", db => db.answers.remove(("t", "kenji", 3)))
  expect [misstates_it, invents_one, speaks_for_him, erases_it].all(
    it => it.contains("saved when it's answered")
  )
}

test "an edit leaves a question unanswered, whomever it asked before" {
  var before = with_questions()
  if each(false, true) { write(edit before, 3, "tom", "maya") }
  expect broken_from(before, "tom", db => write(edit db, 3, "tom", "kenji")).contains("unanswered")
  expect broken_from(before, "tom", db => write(edit db, 2, "tom", "kenji")) == ""
}

// Whether Tom may make this Kenji's place, as he edits one of his questions for him.
fn may_reopen(edited: Size, place: Place) -> Bool {
  broken = broken_from(with_questions(), "tom", db => {
    write(edit db, edited, "tom", "kenji")
    db.places.put(("t", "kenji"), place)
  })

  expect broken == "" or broken.contains("someone else")
  broken == ""
}

test "an edit takes away the answer to that question, and changes nothing else in a place" {
  expect may_reopen(3, Place { answered: [] })
  expect not may_reopen(2, Place { answered: [] })
  expect not may_reopen(3, Place { answered: [2] })

  var before = with_questions()
  before.places.put(("t", "kenji"), Place { caught_up_to: 4, answered: [3] })
  moves_him_back = broken_from(before, "tom", db => {
    write(edit db, 3, "tom", "kenji")
    db.places.put(("t", "kenji"), Place {})
  })

  expect moves_him_back.contains("someone else")
}
