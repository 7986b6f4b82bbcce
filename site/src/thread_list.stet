// A list of threads.
import widgets/relative_time { RelativeTime }
import ../../src/inbox { ListedThread }
import ./phrases

pub view ThreadList(threads: [ListedThread]) {
  <ul class="threads">
    for thread in threads {
      <li class="card">
        <div>
          <h3><a class="cover" href="/threads/{thread.id}/all">{thread.title}</a></h3>
          <small class="muted">
            "{phrases.messages(thread.message_count)} · "
            <RelativeTime at={thread.active_at} is_past={true}/>
          </small>
        </div>
      </li>
    }
  </ul>
}
