// The staff's view of a thread: what's summarized, what has gone stale and what's left to do.
import icons { Icon }
import router
import widgets/dialog
import widgets/relative_time { RelativeTime }
import ../../src/account { Person }
import ../../src/coverage { Gap, ListedDraft, Readership }
import ../../src/drafting
import ../../src/summaries { ShownSummary }
import ../../src/threads { ThreadDetails }
import ./coverage_map { CoverageMap }
import ./phrases
import ./readers_table { ReadersTable }
import ./selecting { begin_summary }
import ./summary_card { SummaryCard }
import ./thread_layout { ThreadLayout }
import ./wrong_box { WrongBox }

view SummariesScreen(id: Text) at "/threads/{id}/summaries" in ThreadLayout {
  live thread = await Server.threads.one(id)
  live found = await Server.coverage.of_thread(id)
  var withdrawing: ShownSummary? = none

  <div class="reading">
    if not (@found.summaries.is_empty() and @found.drafts.is_empty()) {
      <CoverageMap message_count={@thread.message_count} coverage={@found}/>
    }
    if not (@found.drafts.is_empty() and @found.gaps.is_empty()) {
      <h2>"Still to do"</h2>
      <ul class="list to-do">
        for draft in @found.drafts { <DraftRow thread_id={id} draft={draft}/> }
        for gap in @found.gaps { <GapRow thread={@thread} gap={gap}/> }
      </ul>
    }
    <h2>"Who has what to read"</h2>
    <ReadersTable readers={@found.readers}/>
    <h2>"Published"</h2>
    if @found.summaries.is_empty() {
      <p class="empty">"There are no summaries yet. To choose any stretch, go to All messages."</p>
    }
    for summary in @found.summaries {
      readership = @found.readerships.first_where(it => it.summary_id == summary.id) else continue
      <SummaryCard thread={@thread} summary={summary}>
        <div class="row end">
          <SummaryButtons thread_id={id} summary={summary} on.withdraw={@withdrawing = summary}/>
        </div>
        <ReadBy readership={readership}/>
      </SummaryCard>
    }
  </div>
  if @withdrawing is some(summary) {
    to_tell = @found.readerships.first_where(it => it.summary_id == summary.id)?.to_tell else []
    <WithdrawDialog
      thread_id={id}
      summary={summary}
      to_tell={to_tell}
      on.close={@withdrawing = none}
    />
  }
}

view DraftRow(thread_id: Text, draft: ListedDraft) {
  live stretch = phrases.stretch(draft.first, draft.last)

  <li>
    <div>
      <span class="task">
        if draft.is_mine {
          "Your draft of {@stretch}"
        } else {
          "{draft.author.name} is summarizing {@stretch}"
        }
      </span>
      <small>"Begun " <RelativeTime at={draft.begun_at} is_past={true}/></small>
    </div>
    if draft.is_stale { <span class="badge warning">"Stale"</span> }
    if draft.is_mine {
      <a
        class="button"
        href="/threads/{thread_id}/drafts/{draft.id}"
        aria-label="Continue {@stretch}"
      >
        "Continue"
      </a>
    }
  </li>
}

view GapRow(thread: ThreadDetails, gap: Gap) {
  live stretch = phrases.stretch(gap.first, gap.last)

  <li>
    <div>
      <span class="task">"No current summary of {@stretch}"</span>
      <small>"{phrases.messages(gap.last - gap.first + 1)}, {phrases.words(gap.words)}"</small>
    </div>
    <button
      aria-label="Summarize {@stretch}"
      on.click={await begin_summary(thread, gap.first, gap.last)}
    >
      <Icon name={icons.layers}/>
      "Summarize"
    </button>
  </li>
}

view ReadBy(readership: Readership) {
  <small class="muted read-by">
    if readership.readers.is_empty() {
      "Nobody has caught up by this."
    } else {
      "{phrases.names(readership.readers)} caught up by this."
    }
    if not readership.earlier_readers.is_empty() {
      " {phrases.names(readership.earlier_readers)} caught up by an earlier version."
    }
  </small>
}

view SummaryButtons(thread_id: Text, summary: ShownSummary, on.withdraw) {
  live name = "the summary of {phrases.stretch(summary.first, summary.last)}"

  <button
    class="small"
    class.ghost={summary.edited.is_empty()}
    aria-label="Revise {@name}"
    on.click={
      draft_id = await Server.drafting.revise(thread_id, summary.id)
      router.push("/threads/{thread_id}/drafts/{draft_id}")
    }
  >
    "Revise"
  </button>
  <button class="ghost small" aria-label="Withdraw {@name}" on.click={on.withdraw()}>
    "Withdraw"
  </button>
}

view WithdrawDialog(thread_id: Text, summary: ShownSummary, to_tell: [Person], on.close) {
  live title = "Withdraw the summary of {phrases.stretch(summary.first, summary.last)}?"

  <dialog.AlertDialog aria-label={@title} on.close={on.close()}>
    <form
      on.submit={
        // allow(unchecked-edit): the box starts from no saved value, and a summary never changes
        await Server.summaries.withdraw(thread_id, summary.id, form)
        on.close()
      }
    >
      <h2>{@title}</h2>
      <p>"Readers will get other summaries, or the messages themselves."</p>
      <WrongBox to_tell={to_tell}/>
      <footer>
        <button type="button" autofocus on.click={on.close()}>"Cancel"</button>
        <button class="danger">"Withdraw it"</button>
      </footer>
    </form>
  </dialog.AlertDialog>
}
