// Decides what one reader has to read in one thread. It goes by numbers, versions and word counts,
// and never opens any text.
part proofs/plan

import ./corrections { Owed }
import ./cover
import ./rows { Message, Place, Summary }

pub data Reader { id: Text, place: Place, owed: List<Owed> = [] }

pub fn Reader.has_missed(self, message: Message) -> Bool {
  claim result == is_unread(message, self)

  (@is_new(message) or @has_notice_of(message.number)) and message.author_id != @id
}

fn Reader.is_new(self, message: Message) -> Bool { message.version > @place.caught_up_to }

fn Reader.has_notice_of(self, number: Int) -> Bool {
  @owed.any(it => it.correction is none and it.debt.first <= number <= it.debt.last)
}

// Whether it's unread, and none of the reader's corrections covers it.
fn Reader.needs(self, message: Message) -> Bool {
  @has_missed(message)
    and not @owed.any(it => it.correction is some(summary) and summary.basis.covers(message.number))
}

// Whether the catch-up has to show it in full: it's a question for the reader that they haven't
// read, or haven't answered.
pub fn Reader.gets_in_full(self, message: Message) -> Bool {
  message.asked_id == @id and (@has_missed(message) or not @place.answered.has(message.number))
}

// Whether it's listed and counted among the reader's questions. Those are the ones that they get
// in full, except an answered one that only a notice has made unread.
pub fn Reader.counts_as_question(self, message: Message) -> Bool {
  @gets_in_full(message) and (@is_new(message) or not @place.answered.has(message.number))
}

// The summaries to read, and the messages to read in full, besides the reader's corrections.
pub data Plan { summaries: List<Summary>, messages: List<Message> }

// `messages` are all of the thread's, in order. `summaries` may include stale ones.
pub fn shortest(reader: Reader, messages: [Message], summaries: [Summary]) -> Plan {
  require every at, message in messages { message.number == at + 1 }
  claim catches_up(result, reader, messages, summaries)
  claim every other: Plan {
    if catches_up(other, reader, messages, summaries) { length(result) <= length(other) }
  }

  // The harm to rule out: a reader relies on a summary that was written before an edit.
  claim every summary in result.summaries {
    every message in messages {
      message.version <= summary.basis.as_of
        or message.number < summary.basis.first
        or message.number > summary.basis.last
    }
  }

  current = summaries.filter(summary => summary.basis.is_current(messages))
  prices = messages.map(message => price(reader, message))
  chosen = cover.cheapest(prices, current)
  shown = messages.filter(message => is_shown(reader, chosen, message))
  plan = Plan { summaries: chosen, messages: shown }

  proof length_of_shown(reader, messages, plan.summaries, messages.size)
  prove every other: Plan {
    if catches_up(other, reader, messages, summaries) { length(plan) <= length(other) }
  } by {
    prove every summary in other.summaries { current.has(summary) }
    length_of_shown(reader, messages, other.summaries, messages.size)
    shows_at_least(reader, messages, other, messages.size)
  }

  plan
}

// What a summary would save by covering this message. A question is shown either way.
fn price(reader: Reader, message: Message) -> Size {
  if reader.needs(message) and not reader.gets_in_full(message) { message.words } else { 0 }
}

fn is_shown(reader: Reader, chosen: [Summary], message: Message) -> Bool {
  reader.gets_in_full(message)
    or (reader.needs(message) and not chosen.any(it => it.basis.covers(message.number)))
}

// ## What the claims mean
// These follow the spec's words, and share no helper with the code above.

pub spec fn catches_up(
  plan: Plan,
  reader: Reader,
  messages: [Message],
  summaries: [Summary],
) -> Bool {
  (every summary in plan.summaries { summaries.has(summary) and is_current(summary, messages) })
    and (every message in plan.messages { messages.has(message) })
    and (every message in messages { is_dealt_with(message, plan, reader) })
}

spec fn is_dealt_with(message: Message, plan: Plan, reader: Reader) -> Bool {
  is_unanswered = not reader.place.answered.has(message.number)
  if message.asked_id == some(reader.id) and (is_unread(message, reader) or is_unanswered) {
    return plan.messages.has(message)
  }

  not is_unread(message, reader)
    or plan.messages.has(message)
    or (any summary in plan.summaries { is_about(summary, message) })
    or any owed in reader.owed {
      owed.correction is some(summary) and is_about(summary, message)
    }
}

spec fn is_unread(message: Message, reader: Reader) -> Bool {
  is_under_notice = any owed in reader.owed {
    owed.correction is none and owed.debt.first <= message.number <= owed.debt.last
  }

  message.author_id != reader.id
    and (message.version > reader.place.caught_up_to or is_under_notice)
}

spec fn is_about(summary: Summary, message: Message) -> Bool {
  summary.basis.first <= message.number <= summary.basis.last
}

spec fn is_current(summary: Summary, messages: [Message]) -> Bool {
  every message in messages {
    if is_about(summary, message) { message.version <= summary.basis.as_of }
  }
}

pub spec fn length(plan: Plan) -> Int {
  plan.summaries.sum(summary => summary.words) + plan.messages.sum(message => message.words)
}
