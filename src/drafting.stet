// Writing a summary. It begins as a draft, which records the version of the thread that its writer
// had seen. An edit after that makes the draft stale, just as it would a published summary.
// A revision's draft also records the summary that they had seen, and waits for them if that goes.
import calls { Seen }
import server/backend { Tx, User }
import ../share/words { word_count }
import ./access
import ./access { Visit }
import ./account
import ./account { Person }
import ./consistency
import ./messages
import ./messages { ShownMessage }
import ./rows { Basis, Body, Removal, Summary, SummaryDraft, Version }
import ./rules
import ./state { State }
import ./summaries

pub type SummaryText = Body

// Its text is none if it went stale before the writer joined.
pub data Replacement { id: Text, author: Person, text: Body? }

// What has become of the summary that a draft revises.
pub type Clash = replaced(Replacement) | withdrawn

pub data OpenDraft {
  key id: Text,
  first: Size,
  last: Size,
  messages: List<ShownMessage>,
  edited: List<Size>,    // the messages whose edits have made it stale, if any
  newest: Version,       // of its messages
  starting_text: Body?,  // that of the summary which it began from, unless that's withheld
  replaces: Text?,       // the id of the summary that its writer means to replace
  clash: Clash?,         // until its writer has confirmed it
  // if it's published as a correction. It's none with no summary to replace.
  to_tell: List<Person>?,
}

export query open(user: User, db: State, thread_id: Text, draft_id: Text) -> OpenDraft {
  // Confirming `newest` vouches for no edit that comes later, and for none that isn't shown here.
  claim if succeeds and consistency.is_valid(db) {
    result.newest <= db.version_of(thread_id)
      and db.drafts.row((thread_id, draft_id)) is some(begun)
      and every number in begun.basis.first..=begun.basis.last {
        db.messages.row((thread_id, number)) is some(saved)
          and saved.version <= result.newest
          and any shown in result.messages {
            shown.number == number and consistency.text_inside(saved.text) == shown.text
          }
      }
  }

  // The writer is warned just when their summary has gone, and is shown what has taken its place.
  claim if succeeds
      and consistency.is_valid(db)
      and db.drafts.row((thread_id, draft_id))?.replaces is some(id) {
    result.replaces == id and match result.clash {
      none => db.summaries.row((thread_id, id)) is not none
      some(:replaced(shown)) => db.summaries.row((thread_id, id)) is none
        and db.summaries.row((thread_id, shown.id)) is some(saved)
        and saved.replaced_ids.has(id)
        and saved.author_id == shown.author.id
        and db.threads.row(thread_id) is some(thread)
        and shown.text == access.readable_text(db, thread.project_id, thread_id, shown.id, user.id)
      some(:withdrawn) => was_withdrawn(db, thread_id, id)
    }
  }

  visit = access.staff_visit(db, user, thread_id)
  draft = visit.own_draft(db, draft_id)
  covered = visit.stretch(db, draft.basis.first, draft.basis.last)
  replaced = visit.summary_to_replace(db, draft)
  OpenDraft {
    id: draft_id,
    first: draft.basis.first,
    last: draft.basis.last,
    messages: covered.map(message => ShownMessage {
      ..messages.shown(db, visit, message),
      text_before: visit.text_at(db, message, draft.basis.as_of),
    }),
    edited: draft.basis.edited_among(covered),
    newest: covered.map(message => message.version).max() else draft.basis.as_of,
    starting_text: visit.starting_text(db, draft),
    replaces: draft.replaces,
    clash: if replaced?.id == draft.replaces { none } else { clash_with(db, visit, replaced) },
    to_tell: replaced.map(summary => summaries.to_tell(db, visit, visit.all_receipts(db), summary)),
  }
}

fn clash_with(db: State, visit: Visit, replacement: Summary?) -> Clash {
  summary = replacement else return :withdrawn
  author = account.person(db, summary.author_id)
  :replaced(Replacement { id: summary.id, author, text: visit.summary_text(db, summary.id) })
}

// Returns the draft's id. `as_of` is the version that the writer's screen showed, which may be
// behind the thread's.
export mutation begin(
  user: User,
  edit db: State,
  edit tx: Tx,
  thread_id: Text,
  first: Size,
  last: Size,
  as_of: Version,
) -> Text {
  claim succeeds
    == (access.is_staff(user)
      and (old db).admits(thread_id, user.id)
      and as_of <= (old db).version_of(thread_id)
      and 1 <= first <= last <= (old db).count_of(thread_id))
  claim if succeeds {
    db.drafts.row((thread_id, result)) is some(draft)
      and (draft.basis.first, draft.basis.last, draft.basis.as_of) == (first, last, as_of)
  }

  visit = access.staff_visit(db, user, thread_id)
  visit.thread.check_has_reached(as_of)
  if not (1 <= first <= last <= visit.thread.message_count) {
    fail calls.invalid("Choose a stretch of this thread's messages.")
  }

  add_draft(edit db, edit tx, visit, Basis { first, last, as_of }, none)
}

// Returns the id of a draft that will replace this summary. It's as stale as the summary is.
export mutation revise(
  user: User,
  edit db: State,
  edit tx: Tx,
  thread_id: Text,
  summary_id: Text,
) -> Text {
  claim if succeeds {
    db.drafts.row((thread_id, result)) is some(draft)
      and (old db).summaries.row((thread_id, summary_id))?.basis == draft.basis
      and (old db).summaries.row((thread_id, summary_id))?.id == draft.replaces
  }

  visit = access.staff_visit(db, user, thread_id)
  summary = visit.summary(db, summary_id)
    else fail calls.invalid("That summary has been revised or withdrawn.")
  add_draft(edit db, edit tx, visit, summary.basis, summary)
}

fn add_draft(edit db: State, edit tx: Tx, visit: Visit, basis: Basis, revised: Summary?) -> Text {
  id = tx.new_id()
  draft = SummaryDraft {
    id,
    author_id: visit.reader.id,
    basis,
    begun_at: tx.now,
    replaces: revised?.id,
    started_from: revised?.id,
  }

  db.drafts.insert((visit.thread_id, id), draft)
  id
}

// The writer has read the edits up to version `seen`. Any later one leaves the draft stale.
export mutation accept_edits(
  user: User,
  edit db: State,
  thread_id: Text,
  draft_id: Text,
  seen: Seen<Version>,
) {
  claim if succeeds {
    db.drafts.differs_only_at(old db.drafts, (thread_id, draft_id))
      and (old db).drafts.row((thread_id, draft_id)) is some(was)
      and db.drafts.row((thread_id, draft_id))?.basis
        == Basis { ..was.basis, as_of: max(was.basis.as_of, seen.value) }
      and db.drafts.row((thread_id, draft_id))?.replaces == was.replaces
  }

  visit = access.staff_visit(db, user, thread_id)
  var draft = visit.own_draft(db, draft_id)
  visit.thread.check_has_reached(seen.value)
  draft.basis = Basis { ..draft.basis, as_of: max(draft.basis.as_of, seen.value) }
  db.drafts.put((thread_id, draft_id), draft)
}

// The writer has read the replacement whose id is `seen`, or if that's none, knows of the
// withdrawal.
export mutation accept_clash(
  user: User,
  edit db: State,
  thread_id: Text,
  draft_id: Text,
  seen: Seen<Text?>,
) {
  // It confirms no edit, and nothing but what the screen showed. That has to be the latest.
  claim if succeeds and consistency.is_valid(old db) {
    db.drafts.differs_only_at(old db.drafts, (thread_id, draft_id))
      and (old db).drafts.row((thread_id, draft_id)) is some(was)
      and db.drafts.row((thread_id, draft_id)) is some(now)
      and now.basis == was.basis
      and now.replaces == seen.value
      and match (was.replaces, seen.value) {
        (some(id), some(seen_id)) => db.summaries.row((thread_id, seen_id)) is some(saved)
          and (seen_id == id or saved.replaced_ids.has(id))
        (some(id), none) => was_withdrawn(db, thread_id, id)
        (none, _) => seen.value is none
      }
  }

  visit = access.staff_visit(db, user, thread_id)
  var draft = visit.own_draft(db, draft_id)
  if seen.value != visit.summary_to_replace(db, draft)?.id {
    fail calls.invalid("That summary has changed again. See what happened, and press again.")
  }

  draft.replaces = seen.value
  db.drafts.put((thread_id, draft_id), draft)
}

// `seen` and `replaces` are the `newest` and `replaces` that the screen had when it sent the text.
// `is_wrong` is said of the summary that it replaces.
export mutation publish(
  user: User,
  edit db: State,
  edit tx: Tx,
  thread_id: Text,
  draft_id: Text,
  seen: Seen<Version>,
  replaces: Text?,
  text: Body,
  is_wrong: Bool = false,
) {
  // The harm to rule out: readers rely on text that was sent before an edit to its messages.
  claim if succeeds
      and consistency.is_valid(old db)
      and db.summaries.row((thread_id, draft_id)) is some(saved) {
    consistency.text_inside(saved.text) == text
      and every number in saved.basis.first..=saved.basis.last {
        (db.messages.row((thread_id, number))?.version else 0) <= seen.value
      }
  }

  // The other harm: a colleague's summary is lost, though the writer's screen never had it.
  claim if succeeds {
    every id: Text {
      if (old db).summaries.row((thread_id, id)) is not none {
        (db.summaries.row((thread_id, id)) is none) == (replaces == id)
      }
    }
  }

  // Whoever is revising the summary that it replaces, or an earlier one, will be led to this.
  claim if succeeds and consistency.is_valid(old db) and replaces is some(id) {
    (old db).summaries.row((thread_id, id)) is some(was)
      and db.summaries.row((thread_id, draft_id))?.replaced_ids == was.replaced_ids + [id]
  }

  // The summary that it replaces is marked wrong just when that was asked, and the text is new.
  claim if succeeds
      and replaces is some(summary_id)
      and (old db).summaries.row((thread_id, summary_id)) is some(was) {
    is_marked = is_wrong and consistency.text_inside(was.text) != text
    removal = Removal { summary_id, by_id: user.id, is_wrong: is_marked }
    summaries.records(old db, db, thread_id, removal, draft_id)
  }

  // Its writer is only refused if the draft or their screen has missed an edit, a replacement or a
  // withdrawal.
  claim if consistency.is_valid(old db) {
    succeeds
      == (access.is_staff(user)
        and (old db).admits(thread_id, user.id)
        and (old db).drafts.row((thread_id, draft_id)) is some(begun)
        and begun.author_id == user.id
        and begun.replaces == replaces
        and (if replaces is some(id) { (old db).summaries.row((thread_id, id)) is not none })
        and rules.has_no_edits_since(old db, thread_id, begun.basis)
        and rules.has_no_edits_since(old db, thread_id, Basis { ..begun.basis, as_of: seen.value }))
  }

  visit = access.staff_visit(db, user, thread_id)
  draft = visit.own_draft(db, draft_id)

  // An edit may have been confirmed in another tab since this text was sent.
  written_from = Basis { ..draft.basis, as_of: min(draft.basis.as_of, seen.value) }
  if not written_from.is_current(visit.stretch(db, draft.basis.first, draft.basis.last)) {
    fail calls.invalid("Not published, because a message has been edited. Check the edit first.")
  }

  // So may a replacement or a withdrawal, and the draft then names another summary than was sent.
  replaced = if replaces is some(id) { visit.summary(db, id) } else { none }
  if replaces != draft.replaces or (replaces is not none and replaced is none) {
    fail calls.invalid(
      "Not published, because the summary has been replaced or withdrawn. Check that first."
    )
  }

  summary = Summary {
    id: draft_id,
    author_id: visit.reader.id,
    basis: draft.basis,
    published_at: tx.now,
    text: visit.seal(text),
    words: word_count(text),
    replaced_ids: replaced.map(it => it.replaced_ids + [it.id]) else [],
  }

  db.summaries.insert((thread_id, draft_id), summary)
  if (replaces, replaced) is (some(summary_id), some(was)) {
    is_changed = visit.read(was.text) != text
    removal = Removal { summary_id, by_id: user.id, is_wrong: is_wrong and is_changed }
    summaries.remove(edit db, thread_id, was, removal, draft_id)
  }

  db.drafts.remove((thread_id, draft_id))
}

export mutation discard(user: User, edit db: State, thread_id: Text, draft_id: Text) {
  _ = access.staff_visit(db, user, thread_id).own_draft(db, draft_id)
  db.drafts.remove((thread_id, draft_id))
}

// Whether a summary has gone, and so have any that replaced it.
spec fn was_withdrawn(db: State, thread_id: Text, summary_id: Text) -> Bool {
  every id: Text {
    if db.summaries.row((thread_id, id)) is some(summary) {
      id != summary_id and not summary.replaced_ids.has(summary_id)
    }
  }
}
