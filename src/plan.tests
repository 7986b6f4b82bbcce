import server/private_rows { Private }
import ./cover { summary_of }
import ./rows { Body }

fn message_of(
  number: Size,
  words: Size,
  author_id: Str = "maya",
  asked_id: Text? = none,
) -> Message {
  Message {
    number,
    author_id,
    is_from_staff: true,
    written_at: Moment.epoch(),
    reply_to: none,
    asked_id,
    text: Private<Body>("project", "A message"),
    words,
    version: number,
  }
}

fn kenji(caught_up_to: Size = 0, answered: List<Size> = []) -> Reader {
  Reader { id: "kenji", place: Place { caught_up_to, answered } }
}

// Gives the summaries' stretches and the messages' numbers.
fn outline(plan: Plan) -> (List<Text>, List<Int>) {
  (plan.summaries.map(it => it.id).sorted(), plan.messages.map(it => Int(it.number)))
}

test "what the reader has read or written is left out, and doesn't make a summary pay" {
  thread = [message_of(1, 50), message_of(2, 50, "kenji"), message_of(3, 9)]
  expect outline(shortest(kenji(0), thread, [summary_of(1, 3, 10)])) == (["1-3"], [])
  expect outline(shortest(kenji(1), thread, [summary_of(1, 3, 10)])) == ([], [3])
  expect outline(shortest(kenji(3), thread, [summary_of(1, 3, 10)])) == ([], [])
}

test "only a question for this reader is shown beside the summary that covers it" {
  thread = [
    message_of(1, 50),
    message_of(2, 50, asked_id: "kenji"),
    message_of(3, 50, asked_id: "tom"),
  ]
  expect outline(shortest(kenji(), thread, [summary_of(1, 3, 10)])) == (["1-3"], [2])
  expect outline(shortest(kenji(0, [2]), thread, [summary_of(1, 3, 10)])) == (["1-3"], [2])
  expect outline(shortest(kenji(3), thread, [summary_of(1, 3, 10)])) == ([], [2])
  expect outline(shortest(kenji(3, [2]), thread, [summary_of(1, 3, 10)])) == ([], [])
}

test "a summary can't pay for itself with a question's words" {
  thread = [message_of(1, 5), message_of(2, 90, asked_id: "kenji")]
  expect outline(shortest(kenji(), thread, [summary_of(1, 2, 10)])) == ([], [1, 2])
}

test "an edit rules out the summaries of that message, even if the reader wrote it" {
  edited = Message { ..message_of(2, 50, each("maya", "kenji")), version: 4 }
  thread = [message_of(1, 50), edited, message_of(3, 50)]
  offers = [summary_of(1, 3, 10, as_of: 3), summary_of(3, 3, 10, as_of: 3)]
  expect outline(shortest(kenji(), thread, offers)).0 == ["3-3"]
}

type Small = Int where 0 <= it <= 7

data DrawnMessage { words: u8, is_own: Bool, is_question: Bool, edited_at: Small? }
data DrawnSummary { first: Small, length: Small, words: u8, as_of: Small }

test "no subset of the summaries is shorter" (
  drawn: [DrawnMessage; 8],
  offers: [DrawnSummary; 6],
  mark: Small,
) {
  thread = List.filled_by(8, i => Message {
    ..message_of(i + 1, drawn[i].words),
    author_id: if drawn[i].is_own { "kenji" } else { "maya" },
    asked_id: if drawn[i].is_question and not drawn[i].is_own { "kenji" } else { none },
    version: if drawn[i].edited_at is some(later) { 9 + later } else { i + 1 },
  })

  summaries =
    offers.map(it => summary_of(it.first + 1, it.first + 1 + it.length, it.words, 9 + it.as_of))
  plan = shortest(kenji(mark), thread, summaries)
  lengths = List.filled_by(64, subset => slow_length(mark, thread, summaries, subset))
  expect plan.summaries.sum(it => it.words) + plan.messages.sum(it => it.words)
    == lengths.filter_map(it => it).min()
}

// The length of reading the summaries whose bits are set, or none if one of them is stale.
fn slow_length(mark: Int, thread: [Message], summaries: [Summary], subset: Int) -> Int? {
  var total = 0, covered = Set<Int>()
  for bit, summary in summaries {
    if ((subset >> bit) & 1) == 0 { continue }
    total += summary.words
    for number in summary.basis.first..=min(summary.basis.last, thread.size) {
      if thread[number - 1].version > summary.basis.as_of { return none }
      covered.add(number)
    }
  }

  for message in thread {
    is_unread = message.author_id != "kenji" and message.version > mark
    if message.asked_id == "kenji" or (is_unread and not covered.has(message.number)) {
      total += message.words
    }
  }

  total
}
