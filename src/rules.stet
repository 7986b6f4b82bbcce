// The rules about how rows may change. Each compares the state before a change with the one after
// it, and state.stet applies them to every change, in these same groups.
import server/private_rows { Private }
import ./allowance
import ./consistency { newest_version_recorded }
import ./rows { Basis, Body, Place }
import ./state { State }

// ## People and projects

pub fn only_staff_rename_others(before: State, after: State, user_id: Str, is_staff: Bool) -> Bool {
  after.names.all_changes(before.names, (member_id, _, _) => member_id == user_id) or is_staff
}

pub fn only_staff_change_projects(before: State, after: State, is_staff: Bool) -> Bool {
  after.projects.all_changes(before.projects, (_, _, _) => is_staff)
}

pub fn only_members_write(before: State, after: State, user_id: Str) -> Bool {
  in_own_projects = after.threads.all_changes(before.threads, (_, old_thread, new_thread) => {
    thread = new_thread else return false
    before.is_member(thread.project_id, user_id)
      and (old_thread is none or old_thread?.project_id == thread.project_id)
  })

  in_own_projects
    and after.messages.all_changes(before.messages, (key, _, _) => after.admits(key.0, user_id))
    and after.drafts.all_changes(before.drafts, (key, _, _) => after.admits(key.0, user_id))
    and after.summaries.all_changes(before.summaries, (key, _, _) => after.admits(key.0, user_id))
    and after.earlier_texts.all_changes(
      before.earlier_texts,
      (key, _, _) => after.admits(key.0, user_id),
    )
    and after.places.all_changes(before.places, (key, _, _) => after.admits(key.0, user_id))
}

// Otherwise another project's members could open it.
pub fn text_is_sealed_for_its_project(before: State, after: State) -> Bool {
  messages_are = after.messages.all_changes(before.messages, (key, _, message) => {
    message is none or message?.text.owner == after.threads.get(key.0)?.project_id
  })

  summaries_are = after.summaries.all_changes(before.summaries, (key, _, summary) => {
    summary is none or summary?.text.owner == after.threads.get(key.0)?.project_id
  })

  drafts_are = after.drafts.all_changes(before.drafts, (key, was, now) => {
    text = now?.starting_text else return true
    was?.starting_text == text or text.owner == after.threads.get(key.0)?.project_id
  })

  messages_are and summaries_are and drafts_are
}

// What's kept from a newcomer goes by these. A new project has no threads.
pub fn joining_saves_versions(before: State, after: State) -> Bool {
  are_saved = after.projects.all_changes(before.projects, (project_id, was, now) => {
    (some(old_project), some(project)) = (was, now) else return true
    project.member_ids.all(person_id => {
      old_project.member_ids.has(person_id)
        or after.thread_ids_in(project_id)
          .all(id => after.joined_at(id, person_id) == after.version_of(id))
    })
  })

  are_saved
    and after.versions_at_joining.all_changes(
      before.versions_at_joining,
      ((thread_id, person_id), _, version) => {
        version == after.version_of(thread_id) and not before.admits(thread_id, person_id)
      },
    )
}

// A summary can go while its thread's version stays the same, so a joining records this as well.
pub fn joining_saves_past_summary_count(before: State, after: State) -> Bool {
  are_saved = after.projects.all_changes(before.projects, (project_id, was, now) => {
    (some(old_project), some(project)) = (was, now) else return true
    project.member_ids.all(person_id => {
      old_project.member_ids.has(person_id)
        or after.past_summaries_at_joining.get((project_id, person_id))
          == after.past_summaries.size()
    })
  })

  are_saved
    and after.past_summaries_at_joining.all_changes(
      before.past_summaries_at_joining,
      ((project_id, person_id), _, count) => {
        count == after.past_summaries.size() and not before.is_member(project_id, person_id)
      },
    )
}

// ## Messages

pub fn only_authors_change_messages(before: State, after: State, user_id: Str) -> Bool {
  after.messages.all_changes(before.messages, (_, old_message, new_message) => {
    new_message?.author_id == user_id and (old_message is none or old_message?.author_id == user_id)
  })
}

// This is what makes an edit stand out from all that anyone had read or summarized before it.
pub fn changed_messages_get_new_versions(before: State, after: State) -> Bool {
  after.messages.all_changes(before.messages, ((thread_id, _), _, new_message) => {
    message = new_message else return false
    before.version_of(thread_id) < message.version <= after.version_of(thread_id)
  })
}

// Otherwise an edit could leave the editor's own draft current, or a post mark others as read.
pub fn writing_moves_nobody_forward(before: State, after: State) -> Bool {
  drafts_stay = after.drafts.all_changes(before.drafts, (key, was, now) => {
    (now?.basis.as_of else 0) <= (was?.basis.as_of else 0) or is_quiet(before, after, key.0)
  })

  summaries_stay = after.summaries.all_changes(before.summaries, (key, _, now) => {
    now is none or is_quiet(before, after, key.0)
  })

  readers_stay = after.places.all_changes(before.places, (key, was, now) => {
    (now?.caught_up_to else 0) <= (was?.caught_up_to else 0) or is_quiet(before, after, key.0)
  })

  drafts_stay and summaries_stay and readers_stay
}

// Whether the change writes and edits nothing in this thread.
fn is_quiet(before: State, after: State, thread_id: Str) -> Bool {
  after.version_of(thread_id) == before.version_of(thread_id)
}

pub fn earlier_texts_are_true(before: State, after: State) -> Bool {
  after.earlier_texts.all_changes(before.earlier_texts, ((thread_id, number, version), _, text) => {
    message = before.messages.get((thread_id, number)) else return false
    message.version == version and text == message.text
  })
}

// With one missing, the wording before it would seem to have stood for longer than it did.
pub fn edits_save_earlier_texts(before: State, after: State) -> Bool {
  after.messages.all_changes(before.messages, ((thread_id, number), old_message, _) => {
    message = old_message else return true
    after.earlier_texts.has((thread_id, number, message.version))
  })
}

// This measures what the change has saved, so a new way of writing can't forget to count itself.
pub fn writing_is_within_the_allowance(
  before: State,
  after: State,
  user_id: Str,
  now: Moment,
) -> Bool {
  added = after.messages.total_change(before.messages, message => cost_of(message.text))
    + after.earlier_texts.total_change(before.earlier_texts, cost_of)
  used = allowance.used(after, user_id, now)
  added <= used - allowance.used(before, user_id, now)
    and (added == 0 or used <= allowance.bytes_per_day)
    and after.tallies.all_changes(before.tallies, (person_id, _, _) => person_id == user_id)
}

fn cost_of(text: Private<Body>) -> Int {
  allowance.cost(text.read(private_rows.read_as(text.owner)) else panic("its owner can open it"))
}

// ## Summaries

pub fn only_staff_summarize(before: State, after: State, is_staff: Bool) -> Bool {
  after.drafts.all_changes(before.drafts, (_, _, _) => is_staff)
    and after.summaries.all_changes(before.summaries, (_, _, _) => is_staff)
}

pub fn only_writers_change_drafts(before: State, after: State, user_id: Str) -> Bool {
  after.drafts.all_old_rows(before.drafts, draft => draft.author_id == user_id)
    and after.drafts.all_new_values(before.drafts, draft => draft.author_id, id => id == user_id)
}

// So a summary carries the version that its writer had seen, and can't be made current later.
pub fn summaries_come_from_drafts(before: State, after: State, user_id: Str) -> Bool {
  after.summaries.all_changes(before.summaries, (key, old_summary, new_summary) => {
    summary = new_summary else return true
    draft = before.drafts.get(key) else return false
    old_summary is none
      and summary.basis == draft.basis
      and summary.author_id == user_id
      and draft.author_id == user_id
  })
}

// A draft names the summary that its writer has seen. If that has gone, they've missed something.
pub fn revisions_replace_what_was_seen(before: State, after: State) -> Bool {
  after.summaries.all_changes(before.summaries, (key, _, summary) => {
    if summary is none { return true }
    seen_id = before.drafts.get(key)?.replaces else return true
    before.summaries.has((key.0, seen_id)) and not after.summaries.has((key.0, seen_id))
  })
}

pub fn past_summaries_are_kept(before: State, after: State) -> Bool {
  are_kept = after.summaries.all_changes(before.summaries, (key, _, summary) => {
    summary is not none or after.past_summaries.has(key)
  })

  are_kept and after.past_summaries.all_changes(before.past_summaries, (key, _, row) => {
    (some(past), some(summary)) = (row, before.summaries.get(key)) else return false
    not after.summaries.has(key)
      and (past.basis, past.text) == (summary.basis, summary.text)
      and past.number >= before.past_summaries.size()
  })
}

// Who is owed a correction goes by these, so no later change can take back a mark.
pub fn histories_are_true(before: State, after: State, user_id: Str) -> Bool {
  are_recorded = after.summaries.all_changes(before.summaries, (key, was, now) => {
    (some(summary), none) = (was, now) else return true
    after.histories.get((key.0, summary.first_id()))?.removals.last()?.summary_id == key.1
  })

  are_recorded and after.histories.all_changes(before.histories, (key, was, now) => {
    history = now else return false
    removal = history.removals.last() else return false
    removed = before.summaries.get((key.0, removal.summary_id)) else return false
    history.removals == (was?.removals else []) + [copy removal]
      and removal.by_id == user_id
      and not after.summaries.has((key.0, removal.summary_id))
      and (history.first, history.last) == (removed.basis.first, removed.basis.last)
      and history.latest_id.map(id => after.summaries.get((key.0, id))?.first_id() == key.1)
        != false
  })
}

pub fn summaries_are_published_current(before: State, after: State) -> Bool {
  after.summaries.all_changes(before.summaries, (key, _, new_summary) => {
    summary = new_summary else return true
    has_no_edits_since(after, key.0, summary.basis)
  })
}

// This looks up each message itself, so that it doesn't share a mistake with `publish`.
pub fn has_no_edits_since(db: State, thread_id: Str, basis: Basis) -> Bool {
  claim result == every number in basis.first..=basis.last {
    (db.messages.row((thread_id, number))?.version else 0) <= basis.as_of
  }

  every number in basis.first..=basis.last {
    (db.messages.get((thread_id, number))?.version else 0) <= basis.as_of
  }
}

// ## Readers

pub fn only_readers_move_their_places(before: State, after: State, user_id: Str) -> Bool {
  after.places.all_changes(before.places, ((thread_id, person_id), was, now) => {
    person_id == user_id
      or only_reopens(before, after, thread_id, was else Place {}, now else Place {})
  })
}

// Whether a place only loses answers, to messages that the change edits.
fn only_reopens(before: State, after: State, thread_id: Str, was: Place, now: Place) -> Bool {
  now.caught_up_to == was.caught_up_to
    and now.answered.size <= was.answered.size
    and now.answered.all(number => was.answered.has(number))
    and was.answered.all(number => {
      now.answered.has(number)
        or after.messages.get((thread_id, number)) != before.messages.get((thread_id, number))
    })
}

pub fn only_readers_change_their_receipts(before: State, after: State, user_id: Str) -> Bool {
  after.receipts.all_changes(before.receipts, (key, _, _) => {
    key.1 == user_id and after.admits(key.0, user_id)
  })
}

// ## Questions

pub fn questions_are_for_other_members(before: State, after: State) -> Bool {
  after.messages.all_changes(before.messages, ((thread_id, _), old_message, new_message) => {
    message = new_message else return true
    asked_id = message.asked_id else return true
    if old_message?.asked_id == asked_id { return true }
    thread = after.threads.get(thread_id) else return false
    asked_id != message.author_id and after.is_member(thread.project_id, asked_id)
  })
}

// `is_disabled` is asked about each person to whom the change puts a question.
pub fn new_questions_can_be_read(
  before: State,
  after: State,
  is_disabled: fn(Str) -> Bool,
) -> Bool {
  after.messages.all_changes(before.messages, (_, old_message, new_message) => {
    asked_id = new_message?.asked_id else return true
    old_message?.asked_id == asked_id or not is_disabled(asked_id)
  })
}

// A question leaves the catch-up once it's answered, so a change may only add one answer, to a
// question for that person. It has to be their reply, or else all that they did in the thread. So
// catching up or writing something else answers nothing. Only an edit takes an answer away.
pub fn answers_are_deliberate(before: State, after: State) -> Bool {
  after.places.all_changes(before.places, ((thread_id, person_id), old_place, new_place) => {
    (was, now) = (old_place else Place {}, new_place else Place {})
    if now.answered == was.answered or only_reopens(before, after, thread_id, was, now) {
      return true
    }

    number = now.answered.last() else return false
    is_only_marked = is_quiet(before, after, thread_id) and now.caught_up_to == was.caught_up_to
    now.answered == was.answered + [number]
      and before.messages.get((thread_id, number))?.asked_id == person_id
      and (is_only_marked or adds_reply(before, after, thread_id, number))
  })
}

// Whether the change writes a message in reply to this one.
fn adds_reply(before: State, after: State, thread_id: Str, number: Size) -> Bool {
  next = (thread_id, before.count_of(thread_id) + 1)
  after.count_of(thread_id) > before.count_of(thread_id)
    and after.messages.get(next)?.reply_to == number
}

// "What changed" goes by these, so a new way of answering can't leave one out.
pub fn answered_versions_are_saved(before: State, after: State, user_id: Str) -> Bool {
  are_saved = after.places.all_changes(before.places, ((thread_id, person_id), was, now) => {
    number = now?.answered.last() else return true  // A new answer goes at the end.
    was?.answered.has(number) == true
      or after.answers.get((thread_id, person_id, number))
        == before.messages.get((thread_id, number))?.version
  })

  are_saved
    and after.answers.all_changes(before.answers, ((thread_id, person_id, number), _, version) => {
      question = before.messages.get((thread_id, number)) else return false
      person_id == user_id
        and question.asked_id == user_id
        and version == question.version
        and after.place_of(thread_id, person_id).answered.any(it => it == number)
    })
}

// Whoever answered it, and whomever it asked in between, nobody has answered the new wording.
pub fn edited_questions_are_open(before: State, after: State) -> Bool {
  after.messages.all_changes(before.messages, ((thread_id, number), old_message, new_message) => {
    asked_id = new_message?.asked_id else return true
    old_message is none or after.place_of(thread_id, asked_id).answered.all(it => it != number)
  })
}

// ## The spec's rules, which follow from the ones above

// A message that has just changed is newer than every summary, draft and place in its thread, both
// as they were and as the change leaves them. So the summaries and drafts of it are stale, even its
// author's own, and nobody has read it.
pub spec fn edits_outdate_everything(before: State, after: State) -> Bool {
  every thread_id: Text, number: Int, id: Text {
    if after.messages.row((thread_id, number)) is some(message) {
      before.messages.row((thread_id, number)) == some(message)
        or (newest_version_recorded(before, (thread_id, id)) < message.version
          and newest_version_recorded(after, (thread_id, id)) < message.version)
    }
  }
}

// Whatever has been written or edited since `earlier` is newer than its thread was then. That's
// proved of each change, and the lemma below carries it over any number of them.
pub spec fn leads_to(earlier: State, later: State) -> Bool {
  (every thread_id: Text { earlier.version_of(thread_id) <= later.version_of(thread_id) })
    and every key: (Text, Int) {
      if later.messages.row(key) is some(message) {
        earlier.messages.row(key) == some(message) or earlier.version_of(key.0) < message.version
      }
    }
}

pub proof fn changes_add_up(first: State, second: State, third: State) {
  claim leads_to(first, first)
  claim if leads_to(first, second) and leads_to(second, third) { leads_to(first, third) }
}

pub spec fn stale_summaries_stay_stale(before: State, after: State) -> Bool {
  every thread_id: Text, id: Text, number: Int {
    if has_outdated(before, thread_id, number, id) {
      after.summaries.row((thread_id, id)) is none or has_outdated(after, thread_id, number, id)
    }
  }
}

// Whether this message is one of the summary's, and is newer than it.
spec fn has_outdated(db: State, thread_id: Text, number: Int, summary_id: Text) -> Bool {
  db.summaries.row((thread_id, summary_id)) is some(summary)
    and db.messages.row((thread_id, number)) is some(message)
    and summary.basis.first <= number <= summary.basis.last
    and summary.basis.as_of < message.version
}
