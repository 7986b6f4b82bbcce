// What a thread's staff need in order to keep it well summarized.
import server/backend { Now, User }
import ./access
import ./account
import ./account { Person }
import ./catch_up { Backlog }
import ./plan
import ./rows { Basis, Message }
import ./state { State }
import ./summaries
import ./summaries { ShownSummary }

pub data ListedDraft {
  key id: Text,
  author: Person,
  is_mine: Bool,
  first: Size,
  last: Size,
  begun_at: Moment,
  is_stale: Bool,
}

// A run of messages that no current summary covers.
pub data Gap { key first: Size, last: Size, words: Int }

pub data MemberBacklog { member: Person, backlog: Backlog }

pub data Coverage {
  summaries: List<ShownSummary>,
  drafts: List<ListedDraft>,
  gaps: List<Gap>,
  readers: List<MemberBacklog>,
}

// After this long, a colleague's draft shouldn't put anyone off summarizing the same messages.
const draft_patience = 24h

export query of_thread(user: User, now: Now, db: State, thread_id: Text) -> Coverage {
  visit = access.staff_visit(db, user, thread_id)
  (messages, published) = (visit.messages(db), visit.summaries(db))
  shown = published.map(summary => summaries.shown(db, visit, messages, summary))
  drafts = visit.drafts(db).map(draft => ListedDraft {
    id: draft.id,
    author: account.person(db, draft.author_id),
    is_mine: visit.is_writer_of(draft),
    first: draft.basis.first,
    last: draft.basis.last,
    begun_at: draft.begun_at,
    is_stale: not draft.basis.is_current(messages),
  })

  Coverage {
    summaries: shown.sorted_by(summary => (summary.first, summary.last)),
    drafts: drafts.filter(draft => draft.is_mine or now - draft.begun_at < draft_patience),
    gaps: gaps(messages, published.map(it => it.basis).filter(it => it.is_current(messages))),
    readers: visit.all_readers(db).map(reader => MemberBacklog {
      member: account.person(db, reader.id),
      backlog: Backlog(reader, messages, plan.shortest(reader, messages, published)),
    }),
  }
}

fn gaps(messages: [Message], current: [Basis]) -> List<Gap> {
  var found = List<Gap>()
  for message in messages {
    if current.any(basis => basis.covers(message.number)) { continue }
    if found.last()?.last != message.number - 1 {
      found.push(Gap { first: message.number, last: message.number, words: 0 })
    }

    edit gap = found[found.size - 1]
    gap.last = message.number
    gap.words += message.words
  }

  found
}
