// What a thread's staff need in order to keep it well summarized.
import server/backend { Now, User }
import ./access
import ./access { Visit }
import ./account
import ./account { Person }
import ./catch_up { Backlog }
import ./plan
import ./rows { Basis, Message, Receipts, Summary }
import ./state { State }
import ./summaries
import ./summaries { ShownSummary }

pub data ListedDraft {
  key id: Text,
  author: Person,
  is_mine: Bool,
  first: Size,
  last: Size,
  begun_at: Moment,
  is_stale: Bool,
}

// A run of messages that no current summary covers.
pub data Gap { key first: Size, last: Size, words: Int }

pub data MemberBacklog { member: Person, backlog: Backlog }

// The members who caught up by one summary.
pub data Readership {
  summary_id: Text,
  readers: List<Person> = [],
  earlier_readers: List<Person> = [],  // the others, who did by one that it replaced
  to_tell: List<Person>,               // if the user marked it wrong
}

pub data Coverage {
  summaries: List<ShownSummary>,
  readerships: List<Readership>,
  drafts: List<ListedDraft>,
  gaps: List<Gap>,
  readers: List<MemberBacklog>,
}

// After this long, a colleague's draft shouldn't put anyone off summarizing the same messages.
const draft_patience = 24h

export query of_thread(user: User, now: Now, db: State, thread_id: Text) -> Coverage {
  visit = access.staff_visit(db, user, thread_id)
  (messages, published) = (visit.messages(db), visit.summaries(db))
  shown = published.map(summary => summaries.shown(db, visit, messages, summary))
  drafts = visit.drafts(db).map(draft => ListedDraft {
    id: draft.id,
    author: account.person(db, draft.author_id),
    is_mine: visit.is_writer_of(draft),
    first: draft.basis.first,
    last: draft.basis.last,
    begun_at: draft.begun_at,
    is_stale: not draft.basis.is_current(messages),
  })

  receipts = visit.all_receipts(db)
  Coverage {
    summaries: shown.sorted_by(summary => (summary.first, summary.last)),
    readerships: published.map(summary => readership(db, visit, receipts, summary)),
    drafts: drafts.filter(draft => draft.is_mine or now - draft.begun_at < draft_patience),
    gaps: gaps(messages, published.map(it => it.basis).filter(it => it.is_current(messages))),
    readers: visit.all_readers(db).map(reader => MemberBacklog {
      member: account.person(db, reader.id),
      backlog: Backlog(reader, messages, plan.shortest(reader, messages, published)),
    }),
  }
}

fn readership(
  db: State,
  visit: Visit,
  receipts: [(Text, Receipts)],
  summary: Summary,
) -> Readership {
  to_tell = summaries.to_tell(db, visit, receipts, summary)
  var found = Readership { summary_id: summary.id, to_tell }
  for (member_id, theirs) in receipts {
    if theirs.relied_on.has(summary.id) {
      found.readers.push(account.person(db, member_id))
    } else if summary.replaced_ids.any(id => theirs.relied_on.has(id)) {
      found.earlier_readers.push(account.person(db, member_id))
    }
  }

  found
}

fn gaps(messages: [Message], current: [Basis]) -> List<Gap> {
  var found = List<Gap>()
  for message in messages {
    if current.any(basis => basis.covers(message.number)) { continue }
    if found.last()?.last != message.number - 1 {
      found.push(Gap { first: message.number, last: message.number, words: 0 })
    }

    edit gap = found[found.size - 1]
    gap.last = message.number
    gap.words += message.words
  }

  found
}
