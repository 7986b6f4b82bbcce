// One summary, which opens to show the messages that it replaces.
import icons { Icon }
import locale
import ../../src/catch_up { Notice }
import ../../src/messages
import ../../src/summaries { ShownSummary }
import ../../src/threads { ThreadDetails }
import ./linked_text { LinkedText }
import ./message_card { MessageCard, WhatChanged }
import ./phrases

// `text_read` is what a correction is compared with. `children` are any further buttons.
pub view SummaryCard(
  thread: ThreadDetails,
  summary: ShownSummary,
  is_correction: Bool = false,
  text_read: Str? = none,
  is_just_in: Bool = false,
  children: view(),
  ...article,
) {
  var is_open = false
  live stretch = phrases.stretch(summary.first, summary.last)
  live originals = phrases.messages(summary.last - summary.first + 1)

  <article
    class="summary"
    class.stale={not summary.edited.is_empty()}
    class.correction={is_correction}
    ...
  >
    <header>
      <strong><Icon name={icons.layers}/>"Summary of {@stretch}"</strong>
      <small class="muted">
        "{summary.author.name} · {locale.date_time(summary.published_at)}"
      </small>
      if is_correction { <span class="badge danger">"Correction"</span> }
      if is_just_in { <span class="badge primary">"Just in"</span> }
    </header>
    if not summary.edited.is_empty() {
      <p class="row why-stale">
        <span class="badge warning">"Stale"</span>
        <small>"{phrases.were_edited(summary.edited)}, so readers aren't shown this."</small>
      </p>
    }
    <SummaryText text={summary.text}/>
    if (text_read, summary.text) is (some(before), some(after)) {
      <WhatChanged before={before} after={after}/>
    }
    <footer class="row">
      <button
        class="ghost small opener"
        aria-label="What the summary of {@stretch} replaces"
        aria-expanded={@is_open}
        on.click={@is_open = not @is_open}
      >
        <Icon name={icons.chevron_right}/>
        "Replaces {@originals} ({phrases.words(summary.words_replaced)})"
      </button>
      children()
    </footer>
    if @is_open {
      <Originals thread={thread} summary={summary}/>
    }
  </article>
}

pub view NoticeCard(notice: Notice, is_just_in: Bool) {
  <article class="summary retraction">
    <header>
      <strong>
        <Icon name={icons.triangle_alert}/>
        "The summary of {phrases.stretch(notice.first, notice.last)} was wrong"
      </strong>
      if is_just_in { <span class="badge primary">"Just in"</span> }
    </header>
    <p>
      "{notice.marked_by.name} marked it wrong. "
      if notice.is_withdrawn { "It has been withdrawn" } else { "Its revision is out of date" }
      ", so the messages that it covered are unread again."
    </p>
    if notice.text_read is some(text) {
      <blockquote><small class="muted">"You read:"</small><LinkedText text={text}/></blockquote>
    }
  </article>
}

pub view SummaryText(text: Str?) {
  if text is some(shown) {
    <LinkedText text={shown}/>
  } else {
    <p class="muted withheld">"Its text isn't shown, since it was out of date when you joined."</p>
  }
}

view Originals(thread: ThreadDetails, summary: ShownSummary) {
  live originals = Server.messages.stretch(thread.id, summary.first, summary.last)

  <div class="originals">
    if @originals is some(loaded) {
      for message in loaded {
        <MessageCard thread={thread} message={message} shown_in={summary.id}/>
      }
    } else if @originals.failure is some(failure) {
      <p class="alert danger">{failure.message}</p>
    } else {
      <span class="spinner" role="status" aria-label="Loading"></span>
    }
  </div>
}
