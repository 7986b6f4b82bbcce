// A list of threads, with what there is to read in each.
import widgets/relative_time { RelativeTime }
import ../../src/catch_up { Backlog }
import ../../src/inbox { ListedThread }
import ./phrases

pub view ThreadList(threads: [ListedThread], shows_project: Bool = false, ...ul) {
  <ul class="threads" ...>
    for thread in threads {
      <li class="card">
        <div>
          <h3><a class="cover" href={address(thread)}>{thread.title}</a></h3>
          <small class="muted">
            if shows_project { "{thread.project_name} · " }
            "{phrases.messages(thread.message_count)} · "
            <RelativeTime at={thread.active_at} is_past={true}/>
          </small>
        </div>
        <div class="row needs">
          if thread.stale_summaries > 0 {
            <span class="badge">
              {phrases.counted(thread.stale_summaries, "stale summary", "stale summaries")}
            </span>
          }
          <Needs backlog={thread.backlog}/>
        </div>
      </li>
    }
  </ul>
}

pub fn is_behind(backlog: Backlog) -> Bool { backlog.unread > 0 or backlog.corrections > 0 }

view Needs(backlog: Backlog) {
  if backlog.corrections > 0 {
    <span class="badge danger">{phrases.corrections(backlog.corrections)}</span>
  }
  if backlog.questions > 0 {
    <span class="badge warning">"{phrases.questions(backlog.questions)} for you"</span>
  }
  if backlog.unread > 0 {
    <span class="badge primary">"{backlog.unread.with_commas()} unread"</span>
  }
  if is_behind(backlog) {
    <small class="to-read">
      <strong>{phrases.words(backlog.words_to_read)}</strong>
      if backlog.words_to_read < backlog.words_in_full {
        <span class="muted">" instead of {backlog.words_in_full.with_commas()}"</span>
      }
    </small>
  }
}

// A thread opens at its catch-up if there's anything in that, and otherwise at its last message.
fn address(thread: ListedThread) -> Href {
  if is_behind(thread.backlog) or thread.backlog.questions > 0 { return "/threads/{thread.id}" }
  "/threads/{thread.id}/all#message-{thread.message_count}"
}
