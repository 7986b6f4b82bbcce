// Why the cheapest cover makes the shortest plan.
part of plan

// The words of the first `count` messages that have to be shown beside these summaries.
spec fn words_shown(reader: Reader, messages: [Message], chosen: [Summary], count: Int) -> Int {
  messages[..count].filter(message => is_shown(reader, chosen, message)).sum(it => it.words)
}

// They're the questions, which are the same for any summaries, and what the cover leaves over.
proof fn length_of_shown(reader: Reader, messages: [Message], chosen: [Summary], count: Int) {
  require every at, message in messages { message.number == at + 1 }
  require 0 <= count <= messages.size
  claim words_shown(reader, messages, chosen, count)
    == messages[..count].sum(it => if reader.gets_in_full(it) { it.words } else { 0 })
      + cover.left_over(messages.map(message => price(reader, message)), chosen, 0, count)

  if count > 0 { length_of_shown(reader, messages, chosen, count - 1) }
}

spec fn words_up_to(shown: [Message], number: Int) -> Int {
  shown.sum(message => if message.number <= number { message.words } else { 0 })
}

// Any plan that catches the reader up has all of those messages, and perhaps more.
proof fn shows_at_least(reader: Reader, messages: [Message], other: Plan, count: Int) {
  require every at, message in messages { message.number == at + 1 }
  require every message in messages { is_dealt_with(message, other, reader) }
  require 0 <= count <= messages.size
  claim words_shown(reader, messages, other.summaries, count) <= words_up_to(other.messages, count)
  claim words_up_to(other.messages, count) <= other.messages.sum(message => message.words)

  if count == 0 { return }
  shows_at_least(reader, messages, other, count - 1)
  prove is_dealt_with(messages[count - 1], other, reader)
  prove words_up_to(other.messages, count - 1) <= words_up_to(other.messages, count)
  if other.messages.find(messages[count - 1]) is some(at) { one_more_shown(other.messages, at) }
}

proof fn one_more_shown(shown: [Message], at: Int) {
  require 0 <= at < shown.size
  claim words_up_to(shown, shown[at].number - 1) + shown[at].words
    <= words_up_to(shown, shown[at].number)
}
