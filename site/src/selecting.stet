// How staff choose a stretch of messages to summarize.
import icons { Icon }
import router
import ../../src/drafting
import ../../src/threads { ThreadDetails }
import ./phrases

// The first message that was pressed stays put, and each later press moves the other end.
pub data Selection { anchor: Size, end: Size }

pub fn Selection.first(self) -> Size { min(@anchor, @end) }
pub fn Selection.last(self) -> Size { max(@anchor, @end) }
pub fn Selection.has(self, number: Int) -> Bool { @first() <= number <= @last() }

pub view SelectButton(number: Size, edit selection: Selection?) {
  live label = if @selection is none { "Summarize from" } else { "Summarize to" }

  <button
    class="ghost small"
    aria-label="{@label} #{number}"
    on.click={@selection = Selection { anchor: @selection?.anchor else number, end: number }}
  >
    <Icon name={icons.layers}/>
    "{@label} here"
  </button>
}

pub view SelectionBar(thread: ThreadDetails, selection: Selection, on.cancel) {
  <div class="card row selection-bar" role="status">
    <p>
      <strong>"{phrases.stretch(selection.first(), selection.last())} selected"</strong>
      if selection.anchor == selection.end {
        <span class="muted">" Now choose where it ends."</span>
      }
    </p>
    <div class="row end">
      <button class="ghost" on.click={on.cancel()}>"Cancel"</button>
      <button
        class="primary"
        on.click={await begin_summary(thread, selection.first(), selection.last())}
      >
        "Write summary"
      </button>
    </div>
  </div>
}

pub fn begin_summary(thread: ThreadDetails, first: Size, last: Size) {
  thread_id = copy thread.id
  draft_id = await Server.drafting.begin(thread_id, first, last, thread.version)
  router.push("/threads/{thread_id}/drafts/{draft_id}")
}
