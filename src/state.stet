// What the server saves, and the rules that it follows. Rows are held in memory, and each change is
// synced to a log on disk before the reply is sent.
import server/members
import server/private_rows { Private }
import server/saved_state
import server/store
import ./consistency
import ./roles { Role }
import ./rows {
  Body, History, Message, PastSummary, Place, Project, Receipts, Summary, SummaryDraft, Tally,
  Thread, UserName, Version,
}
import ./rules

pub data ProjectIndexes { member: store.Index<Text> }

pub ProjectIndexes is store.Indexes<Text, Project> {
  fn add_keys(edit self, _id: Text, project: Project) {
    claim every id: Text {
      @member.has(id) == ((old @member).has(id) or project.member_ids.has(id))
    }

    for member_id in project.member_ids { @member.add(member_id) }
  }
}

pub data ThreadIndexes { project: store.Index<Text> }

pub ThreadIndexes is store.Indexes<Text, Thread> {
  fn add_keys(edit self, _id: Text, thread: Thread) { @project.add(thread.project_id) }
}

pub type State {
  // By user id. Show these to others, and not email addresses.
  pub names: store.Table<Text, UserName> = store.Table(),
  pub projects: store.Table<Text, Project, store.InMemory, ProjectIndexes> = store.Table(),
  pub threads: store.Table<Text, Thread, store.InMemory, ThreadIndexes> = store.Table(),
  pub messages: store.Table<(Text, Int), Message> = store.Table(),  // by thread and number

  // What each message said before an edit, by thread, number and the version that it had then.
  pub earlier_texts: store.Table<(Text, Int, Int), Private<Body>> = store.Table(),
  pub drafts: store.Table<(Text, Text), SummaryDraft> = store.Table(),  // by thread and id
  pub summaries: store.Table<(Text, Text), Summary> = store.Table(),  // by thread and id
  pub places: store.Table<(Text, Text), Place> = store.Table(),  // by thread and reader
  pub tallies: store.Table<Text, Tally> = store.Table(),  // by user id
  pub past_summaries: store.Table<(Text, Text), PastSummary> = store.Table(),  // by thread and id
  pub histories: store.Table<(Text, Text), History> = store.Table(),  // by thread and first id
  pub receipts: store.Table<(Text, Text), Receipts> = store.Table(),  // by thread and reader

  // The version that a thread had when someone last joined its project, by thread and person.
  pub versions_at_joining: store.Table<(Text, Text), Version> = store.Table(),

  // How many past summaries there were when someone last joined a project, by project and person.
  pub past_summaries_at_joining: store.Table<(Text, Text), Size> = store.Table(),

  // The version of a question that someone last answered, by thread, person and number. An edit
  // takes the answer out of their place, but leaves this.
  pub answers: store.Table<(Text, Text, Int), Version> = store.Table(),
}

pub State is store.Tables {
  // These are the names that they're saved under.
  versions_at_joining as "joinings"
  past_summaries_at_joining as "arrivals"
}

pub fn State.is_member(self, project_id: Str, person_id: Str) -> Bool {
  @projects.get(project_id) is some(project) and project.member_ids.has(person_id)
}

pub fn State.admits(self, thread_id: Str, person_id: Str) -> Bool {
  @threads.get(thread_id) is some(thread) and @is_member(thread.project_id, person_id)
}

pub fn State.version_of(self, thread_id: Str) -> Version { @threads.get(thread_id)?.version else 0 }

pub fn State.count_of(self, thread_id: Str) -> Size {
  @threads.get(thread_id)?.message_count else 0
}

pub fn State.place_of(self, thread_id: Str, person_id: Str) -> Place {
  @places.get((thread_id, person_id)) else Place {}
}

pub fn State.receipts_of(self, thread_id: Str, person_id: Str) -> Receipts {
  @receipts.get((thread_id, person_id)) else Receipts {}
}

// It's 0 for someone who was there before the thread was, or before joinings were saved.
pub fn State.joined_at(self, thread_id: Str, person_id: Str) -> Version {
  @versions_at_joining.get((thread_id, person_id)) else 0
}

// It's 0 if they never have, or only before answers' versions were saved.
pub fn State.answered_at(self, thread_id: Str, person_id: Str, number: Int) -> Version {
  @answers.get((thread_id, person_id, number)) else 0
}

pub fn State.thread_ids_in(self, project_id: Str) -> List<Text> {
  @threads.all_with_key(it => it.project, project_id).keys()
}

pub const database = saved_state.Database<State>.new()

// Users sign in with an email address that they've shown is theirs. Their session is in a cookie.
pub const store_options: saved_state.Options = saved_state.Options {
  members: members.Options {
    token_transport: :cookie,
    names: :confirmed_emails,
    // So that an admin who leaves can be removed by another. Any admin can then demote or disable
    // the rest, so say that in your README.
    top_role: Role.admin.rank(),
  },
}

pub State is saved_state.Stored {
  keeps_members = true
  keeps_jobs = true
  staff_role = Role.staff.rank()  // The lowest rank for an export that takes `Staff`.

  // This runs after every change, whichever mutation or job made it. If a rule is broken,
  // nothing is saved.
  fn rules(before: State, after: State, edit tx: saved_state.Tx) {
    // A new table won't compile until it's listed here.
    State {
      names: _,
      projects: _,
      threads: _,
      messages: _,
      earlier_texts: _,
      drafts: _,
      summaries: _,
      places: _,
      tallies: _,
      past_summaries: _,
      histories: _,
      receipts: _,
      versions_at_joining: _,
      past_summaries_at_joining: _,
      answers: _,
    } = after

    keep_people_and_project_rules(before, after, edit tx)
    keep_message_rules(before, after, edit tx)
    keep_summary_rules(before, after, edit tx)
    keep_reader_rules(before, after, edit tx)
    keep_question_rules(before, after, edit tx)

    if not tx.skips_proof {
      // Every change keeps the rows valid by itself, with no help from the guards below.
      proved require if consistency.is_valid(before) { consistency.is_valid(after) }
      proved require rules.leads_to(before, after)
      proved require if consistency.is_valid(before) {
        rules.edits_outdate_everything(before, after)
          and rules.stale_summaries_stay_stale(before, after)
      }
    }
  }

  // These are also tested on the saved rows when a new release starts.
  fn invariants(before: State, after: State, edit checks: saved_state.Checks) {
    in_order = consistency.versions_never_go_back(before, after)
    kept_order = checks.keeps_rule("versions never go back", in_order)
    proved require kept_order

    none_ahead = consistency.nothing_is_ahead_of_its_thread(before, after)
    checks.guard_rule("no message, summary, draft or reader is ahead of its thread", none_ahead)

    no_gaps = consistency.messages_have_no_gaps(before, after)
    checks.guard_rule("a thread's messages are numbered from 1 to its count", no_gaps)

    inside = consistency.stretches_are_inside_their_threads(before, after)
    checks.guard_rule("a summary or a draft is of messages that exist", inside)

    own_ids = consistency.ids_match_keys(before, after)
    checks.guard_rule("a summary or a draft is saved under its own id", own_ids)

    counted = consistency.word_counts_are_true(before, after)
    kept_counts = checks.keeps_rule("a word count is that of its text", counted)
    proved require kept_counts

    // So a release only starts on rows that are valid, which the proofs in `rules` rely on.
    proved require if consistency.is_valid(before)
        and none_ahead
        and no_gaps
        and inside
        and own_ids
        and counted
        and checks.have_passed() {
      consistency.is_valid(after)
    }
  }
}

// ## The rules, by subject
// Each is tested on every change. One with a `proved require` is also proved of every mutation.

fn keep_people_and_project_rules(before: State, after: State, edit tx: saved_state.Tx) {
  may_rename = rules.only_staff_rename_others(before, after, tx.user_id, is_by_staff(tx))
  tx.guard_rule("only staff can set someone else's name", may_rename)

  staff_run_projects = tx.keeps_rule(
    "only staff can change a project",
    rules.only_staff_change_projects(before, after, is_by_staff(tx)),
  )
  proved require staff_run_projects

  only_members_write = tx.keeps_rule(
    "only a project's members write in it",
    rules.only_members_write(before, after, tx.user_id),
  )
  proved require only_members_write

  text_is_sealed = tx.keeps_rule(
    "text is sealed for its own project",
    rules.text_is_sealed_for_its_project(before, after),
  )
  proved require text_is_sealed

  joining_saves_versions = tx.keeps_rule(
    "each thread's version is saved when someone joins, and only then",
    rules.joining_saves_versions(before, after),
  )
  proved require joining_saves_versions

  joining_saves_count = tx.keeps_rule(
    "the number of past summaries is saved when someone joins, and only then",
    rules.joining_saves_past_summary_count(before, after),
  )
  proved require joining_saves_count
}

fn keep_message_rules(before: State, after: State, edit tx: saved_state.Tx) {
  only_authors_edit = tx.keeps_rule(
    "only its author writes or edits a message",
    rules.only_authors_change_messages(before, after, tx.user_id),
  )
  proved require only_authors_edit

  versions_are_new = tx.keeps_rule(
    "a new or edited message is newer than all that came before",
    rules.changed_messages_get_new_versions(before, after),
  )
  proved require versions_are_new

  nobody_moves_forward = tx.keeps_rule(
    "writing or editing a message moves no draft, summary or reader forward",
    rules.writing_moves_nobody_forward(before, after),
  )
  proved require nobody_moves_forward

  earlier_texts_are_true = tx.keeps_rule(
    "an earlier text is what the message really said",
    rules.earlier_texts_are_true(before, after),
  )
  proved require earlier_texts_are_true

  earlier_texts_are_saved = tx.keeps_rule(
    "an edit saves the wording that it replaces",
    rules.edits_save_earlier_texts(before, after),
  )
  proved require earlier_texts_are_saved

  is_allowed = rules.writing_is_within_the_allowance(before, after, tx.user_id, tx.now)
  tx.guard_rule("messages and edits come out of their author's daily allowance", is_allowed)
}

fn keep_summary_rules(before: State, after: State, edit tx: saved_state.Tx) {
  only_staff_summarize = tx.keeps_rule(
    "only staff write or withdraw summaries",
    rules.only_staff_summarize(before, after, is_by_staff(tx)),
  )
  proved require only_staff_summarize

  drafts_are_their_writers = tx.keeps_rule(
    "only its writer changes a draft",
    rules.only_writers_change_drafts(before, after, tx.user_id),
  )
  proved require drafts_are_their_writers

  summaries_come_from_drafts = tx.keeps_rule(
    "a summary comes from its writer's draft, and never changes",
    rules.summaries_come_from_drafts(before, after, tx.user_id),
  )
  proved require summaries_come_from_drafts

  revisions_replace_what_was_seen = tx.keeps_rule(
    "a revision takes the place of the summary that its writer saw",
    rules.revisions_replace_what_was_seen(before, after),
  )
  proved require revisions_replace_what_was_seen

  past_summaries_are_kept = tx.keeps_rule(
    "a summary that goes is kept as it was",
    rules.past_summaries_are_kept(before, after),
  )
  proved require past_summaries_are_kept

  histories_are_true = tx.keeps_rule(
    "a summary's history gains each removal, and loses nothing",
    rules.histories_are_true(before, after, tx.user_id),
  )
  proved require histories_are_true

  // The proof of this one needs valid rows.
  are_current = rules.summaries_are_published_current(before, after)
  tx.guard_rule("a stale draft can't be published", are_current)
  if not tx.skips_proof {
    proved require if consistency.is_valid(before) { are_current }
  }
}

fn keep_reader_rules(before: State, after: State, edit tx: saved_state.Tx) {
  only_own_place = tx.keeps_rule(
    "nobody marks someone else caught up",
    rules.only_readers_move_their_places(before, after, tx.user_id),
  )
  proved require only_own_place

  only_own_receipts = tx.keeps_rule(
    "only a member says what they caught up by",
    rules.only_readers_change_their_receipts(before, after, tx.user_id),
  )
  proved require only_own_receipts
}

fn keep_question_rules(before: State, after: State, edit tx: saved_state.Tx) {
  asks_another_member = tx.keeps_rule(
    "a question is for another member",
    rules.questions_are_for_other_members(before, after),
  )
  proved require asks_another_member

  can_be_read =
    rules.new_questions_can_be_read(before, after, id => tx.members.get(id)?.disabled == true)
  asks_nobody_disabled = tx.keeps_rule("no question is put to a disabled person", can_be_read)
  proved require asks_nobody_disabled

  answers_are_deliberate = tx.keeps_rule(
    "a question is only answered by a reply or a mark from the person asked",
    rules.answers_are_deliberate(before, after),
  )
  proved require answers_are_deliberate

  answered_versions_are_saved = tx.keeps_rule(
    "the version of a question is saved when it's answered, and only then",
    rules.answered_versions_are_saved(before, after, tx.user_id),
  )
  proved require answered_versions_are_saved

  edits_reopen_questions = tx.keeps_rule(
    "an edit leaves a question unanswered",
    rules.edited_questions_are_open(before, after),
  )
  proved require edits_reopen_questions
}

fn is_by_staff(tx: saved_state.Tx) -> Bool { tx.role >= Role.staff.rank() }
