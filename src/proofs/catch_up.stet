// Why what's proved of plan.shortest is true of the entries that `open` sends, and the saved rows.
part of catch_up

proof fn carries_over(
  entries: [Entry],
  chosen: Plan,
  db: State,
  thread_id: Text,
  reader: Reader,
  thread: [Message],
  published: [Summary],
) {
  require if consistency.is_valid(db) { are_loaded(db, thread_id, reader, thread, published) }
  require is_shortest(chosen, reader, thread, published)
  require if are_current(reader.owed, thread) { presents(entries, chosen, reader.owed) }
  claim if consistency.is_valid(db) {
    is_best(chosen, db, thread_id, reader.id)
      and are_current(reader.owed, thread)
      and full_length(chosen) == plan.length(chosen)
      and reader.owed.sum(owed_length) == reader.owed.sum(it => it.correction?.words else 0)
      and (every entry in entries { is_real(entry, db, thread_id, reader.id) })
      and tells_all_that_is_owed(entries, db, thread_id, reader.id)
      and leaves_nothing_out(entries, db, thread_id, reader.id)
      and unread_are_missed(db, thread_id, reader, thread)
  }

  if not consistency.is_valid(db) { return }
  best_of_the_rows(chosen, db, thread_id, reader, thread, published)
  counts_are_true(chosen, db, thread_id, reader.id)
  owed_of_the_rows(db, thread_id, reader)
  prove are_current(reader.owed, thread)
}

// ## From the lists to the rows

spec fn is_shortest(chosen: Plan, reader: Reader, thread: [Message], published: [Summary]) -> Bool {
  plan.catches_up(chosen, reader, thread, published) and every other: Plan {
    if plan.catches_up(other, reader, thread, published) {
      plan.length(chosen) <= plan.length(other)
    }
  }
}

spec fn is_best(chosen: Plan, db: State, thread_id: Text, reader_id: Text) -> Bool {
  would_do(chosen, db, thread_id, reader_id) and every other: Plan {
    if would_do(other, db, thread_id, reader_id) { full_length(chosen) <= full_length(other) }
  }
}

spec fn are_loaded(
  db: State,
  thread_id: Text,
  reader: Reader,
  thread: [Message],
  published: [Summary],
) -> Bool {
  reader.place == db.place_of(thread_id, reader.id)
    and corrections.lists_what_is_owed(reader.owed, db, thread_id, reader.id)
    and thread.size == db.count_of(thread_id)
    and (every at, message in thread { db.messages.row((thread_id, at + 1)) == some(message) })
    and (every summary in published { db.summaries.row((thread_id, summary.id)) == some(summary) })
    and every id: Text {
      if db.summaries.row((thread_id, id)) is some(summary) { published.has(summary) }
    }
}

proof fn owed_of_the_rows(db: State, thread_id: Text, reader: Reader) {
  require corrections.lists_what_is_owed(reader.owed, db, thread_id, reader.id)
  claim every number: Int {
    is_under_notice(db, thread_id, number, reader.id) == any owed in reader.owed {
      owed.correction is none and owed.debt.first <= number <= owed.debt.last
    }
  }

  claim every number: Int {
    is_corrected(db, thread_id, number, reader.id) == any owed in reader.owed {
      owed.correction is some(summary) and summary.basis.first <= number <= summary.basis.last
    }
  }

  claim (reader.owed.size > 0) == any first_id: Text {
    corrections.owed_history(db, thread_id, first_id, reader.id) is not none
  }

  if reader.owed.first() is some(first) { prove reader.owed.has(first) }
}

proof fn best_of_the_rows(
  chosen: Plan,
  db: State,
  thread_id: Text,
  reader: Reader,
  thread: [Message],
  published: [Summary],
) {
  require consistency.is_valid(db) and are_loaded(db, thread_id, reader, thread, published)
  require is_shortest(chosen, reader, thread, published)
  claim is_best(chosen, db, thread_id, reader.id)

  true_of_the_rows(chosen, db, thread_id, reader, thread, published)
  counts_are_true(chosen, db, thread_id, reader.id)
  prove every other: Plan {
    if would_do(other, db, thread_id, reader.id) { full_length(chosen) <= full_length(other) }
  } by {
    true_of_the_lists(other, db, thread_id, reader, thread, published)
  }
}

proof fn true_of_the_rows(
  mix: Plan,
  db: State,
  thread_id: Text,
  reader: Reader,
  thread: [Message],
  published: [Summary],
) {
  require consistency.is_numbered(db) and consistency.has_real_stretches(db)
  require are_loaded(db, thread_id, reader, thread, published)
  require plan.catches_up(mix, reader, thread, published)
  claim would_do(mix, db, thread_id, reader.id)

  owed_of_the_rows(db, thread_id, reader)
  prove every number in 1..=thread.size {
    db.messages.row((thread_id, number)) == some(thread[number - 1])
  }
}

proof fn true_of_the_lists(
  mix: Plan,
  db: State,
  thread_id: Text,
  reader: Reader,
  thread: [Message],
  published: [Summary],
) {
  require consistency.is_numbered(db) and are_loaded(db, thread_id, reader, thread, published)
  require would_do(mix, db, thread_id, reader.id)
  claim plan.catches_up(mix, reader, thread, published)

  owed_of_the_rows(db, thread_id, reader)
  prove every message in mix.messages {
    1 <= message.number <= thread.size and thread[message.number - 1] == message
  }
}

proof fn counts_are_true(mix: Plan, db: State, thread_id: Text, reader_id: Text) {
  require consistency.has_true_counts(db) and would_do(mix, db, thread_id, reader_id)
  claim full_length(mix) == plan.length(mix)
}

spec fn unread_are_missed(db: State, thread_id: Text, reader: Reader, thread: [Message]) -> Bool {
  (every number: Int {
    if is_unread(db, thread_id, number, reader.id) {
      1 <= number <= thread.size
        and reader.has_missed(thread[number - 1])
        and db.messages.row((thread_id, number)) == some(thread[number - 1])
    }
  })
    and every message in thread {
      if reader.has_missed(message) { is_unread(db, thread_id, message.number, reader.id) }
    }
}

// ## From the plan to the entries

spec fn presents(entries: [Entry], chosen: Plan, owed: [Owed]) -> Bool {
  (every it in owed {
    any entry in entries { is_of_owed(entry, it) }
  })
    and (every summary in chosen.summaries {
      any entry in entries { is_of_summary(entry, summary) }
    })
    and (every message in chosen.messages {
      any entry in entries { is_of_message(entry, message) }
    })
    and every entry in entries {
      (any it in owed { is_of_owed(entry, it) })
        or (any summary in chosen.summaries { is_of_summary(entry, summary) })
        or any message in chosen.messages { is_of_message(entry, message) }
    }
}

spec fn adds_up(entries: [Entry], chosen: Plan, owed: [Owed]) -> Bool {
  entries.sum(length_unless_owed) == full_length(chosen)
    and entries.sum(length) == owed.sum(owed_length) + full_length(chosen)
}

spec fn are_current(owed: [Owed], thread: [Message]) -> Bool {
  every it in owed { is_still_current(it, thread) }
}

spec fn is_still_current(owed: Owed, thread: [Message]) -> Bool {
  if owed.correction is some(summary) { summary.basis.is_current(thread) } else { true }
}

spec fn owed_length(owed: Owed) -> Int {
  if owed.correction is some(summary) { consistency.words_inside(summary.text) } else { 0 }
}

spec fn is_of_owed(entry: Entry, owed: Owed) -> Bool {
  match owed.correction {
    some(summary) => entry.reading is :correction(shown) and is_whole(shown.summary, summary)
    none => entry.reading is :notice(shown)
      and (shown.first, shown.last) == (owed.debt.first, owed.debt.last)
  }
}

spec fn is_of_summary(entry: Entry, summary: Summary) -> Bool {
  entry.reading is :summary(shown) and is_whole(shown, summary)
}

spec fn is_of_message(entry: Entry, message: Message) -> Bool {
  entry.reading is :message(shown)
    and shown.number == message.number
    and consistency.text_inside(message.text) == shown.text
}

proof fn sorting_loses_nothing(
  entries: [Entry],
  told: [Entry],
  summarized: [Entry],
  originals: [Entry],
  chosen: Plan,
  owed: [Owed],
  thread: [Message],
) {
  require is_permutation(entries, told + summarized + originals)
  require told.size == owed.size
  require if are_current(owed, thread) {
    every at, entry in told { is_of_owed(entry, owed[at]) }
  }

  require summarized.size == chosen.summaries.size and originals.size == chosen.messages.size
  require every at, entry in summarized { is_of_summary(entry, chosen.summaries[at]) }
  require every at, entry in originals { is_of_message(entry, chosen.messages[at]) }
  claim if are_current(owed, thread) {
    presents(entries, chosen, owed) and adds_up(entries, chosen, owed)
  }

  if not are_current(owed, thread) { return }
  prove every entry in told { entries.has(entry) }
  prove every entry in originals { entries.has(entry) }
  prove told.map(length) == owed.map(owed_length)
  prove summarized.map(length_unless_owed) == summarized.map(length)
  prove originals.map(length_unless_owed) == originals.map(length)
  prove every entry in summarized { entries.has(entry) }
  prove summarized.map(length) == chosen.summaries.map(it => consistency.words_inside(it.text))
}
