// What's withheld from someone who joined a project later: the wordings that had been replaced by
// then, and the summaries that had been replaced, withdrawn or made stale.
part of access

// ## Earlier wordings

// What a message said at an earlier version of the thread, if it was there and has changed since.
// Callers choose that version, so a wording that was replaced before the reader joined is withheld.
pub fn Visit.text_at(self, db: State, message: Message, version: Version) -> Body? {
  claim if result is some(text) {
    any written: Int {
      db.earlier_texts.row((@thread_id, message.number, written)) is some(saved)
        and consistency.text_inside(saved) == text
        and not was_replaced_before_joining(db, @thread_id, message, written, @reader.id)
    }
  }

  (thread_id, number) = (@thread_id, message.number)
  if message.version <= version { return none }
  earlier =
    db.earlier_texts.all().from((thread_id, number, 0)).through((thread_id, number, version))
  (_, _, written_at) = try earlier.reversed().limit(1).keys().first()
  if not @was_there_for(db, message, written_at) { return none }
  text = @read(try db.earlier_texts.get((thread_id, number, written_at)))
  if text == @read(message.text) { none } else { text }
}

// Whether the reader had joined before the wording from version `written` was replaced.
fn Visit.was_there_for(self, db: State, message: Message, written: Int) -> Bool {
  claim result == not was_replaced_before_joining(db, @thread_id, message, written, @reader.id)

  joined = db.joined_at(@thread_id, @reader.id)
  if message.version <= joined { return false }
  written >= joined
    or not db.earlier_texts.keys_in(:under((@thread_id, message.number)))
      .any(key => written < key.2 <= joined)
}

// ## Earlier summaries

// The text of a summary, which may have gone. Callers choose the id, so it's withheld if the
// summary was replaced, withdrawn or made stale before the reader joined.
pub fn Visit.summary_text(self, db: State, id: Str) -> Body? {
  claim if consistency.is_numbered(db) {
    result == readable_text(db, @thread.project_id, @thread_id, id, @reader.id)
  }

  if @summary(db, id) is some(summary) {
    return if @came_after_an_edit(db, summary.basis) { none } else { @read(summary.text) }
  }

  past = try db.past_summaries.get((@thread_id, id))
  if past.number < (@past_summaries_at_joining(db) else 0) or @came_after_an_edit(db, past.basis) {
    return none
  }

  @read(past.text)
}

// Whether an edit had made a summary stale by the time that the reader joined.
fn Visit.came_after_an_edit(self, db: State, basis: Basis) -> Bool {
  claim if consistency.is_numbered(db) {
    result == was_stale_before_joining(db, @thread_id, basis, @reader.id)
  }

  if db.joined_at(@thread_id, @reader.id) <= basis.as_of { return false }
  @stretch(db, basis.first, basis.last)
    .any(message => message.version > basis.as_of and not @was_there_for(db, message, basis.as_of))
}

// What a revision's form begins with. An older release's draft doesn't say whose text it saved, so
// that's withheld from a writer who has joined again since.
pub fn Visit.starting_text(self, db: State, draft: SummaryDraft) -> Body? {
  if draft.started_from is some(id) { return @summary_text(db, id) }
  if draft.starting_text is some(text) and @past_summaries_at_joining(db) is none {
    return @read(text)
  }

  @summary_text(db, try @summary_to_replace(db, draft)?.id)
}

// It's none for someone who hasn't been added since these were first saved.
fn Visit.past_summaries_at_joining(self, db: State) -> Size? {
  db.past_summaries_at_joining.get((@thread.project_id, @reader.id))
}

// ## What the claims mean
// These read the saved rows themselves, and share no helper with the code above.

// Whether the message had a newer wording than the one from version `written` when they joined.
spec fn was_replaced_before_joining(
  db: State,
  thread_id: Text,
  message: Message,
  written: Int,
  person_id: Text,
) -> Bool {
  joined = db.versions_at_joining.row((thread_id, person_id)) else 0
  message.version <= joined or any newer: Int {
    written < newer <= joined
      and db.earlier_texts.row((thread_id, message.number, newer)) is not none
  }
}

// What one person may have of a summary's text, going by the saved rows.
pub spec fn readable_text(
  db: State,
  project_id: Text,
  thread_id: Text,
  id: Text,
  person_id: Text,
) -> Body? {
  if db.summaries.row((thread_id, id)) is some(summary) {
    if was_stale_before_joining(db, thread_id, summary.basis, person_id) { return none }
    return consistency.text_inside(summary.text)
  }

  past = db.past_summaries.row((thread_id, id)) else return none
  had_gone =
    db.past_summaries_at_joining.row((project_id, person_id)) is some(count) and past.number < count
  if had_gone or was_stale_before_joining(db, thread_id, past.basis, person_id) { return none }
  consistency.text_inside(past.text)
}

spec fn was_stale_before_joining(
  db: State,
  thread_id: Text,
  basis: Basis,
  person_id: Text,
) -> Bool {
  any number in basis.first..=basis.last {
    db.messages.row((thread_id, number)) is some(message)
      and message.version > basis.as_of
      and was_replaced_before_joining(db, thread_id, message, basis.as_of, person_id)
  }
}
