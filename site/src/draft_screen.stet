// Writing a summary, beside the messages that it's of.
import calls { Seen }
import drafts
import editing { Draft }
import icons { Icon }
import router
import widgets/dialog
import widgets/toasts
import ../../share/words { word_count }
import ../../src/drafting { Clash, OpenDraft, SummaryText }
import ../../src/threads
import ./message_card { MessageCard }
import ./noticing { noticing, stamp_of }
import ./phrases
import ./shell { Shell }
import ./summary_card
import ./wrong_box { WrongBox }

view DraftScreen(id: Text, draft_id: Text) at "/threads/{id}/drafts/{draft_id}" in Shell {
  live thread = await Server.threads.one(id)
  live draft = await Server.drafting.open(id, draft_id)

  <title>"Summarizing {@thread.title}"</title>
  <header>
    <div>
      <a class="crumb" href="/threads/{id}/summaries">
        <Icon name={icons.chevron_left}/>
        {@thread.title}
      </a>
      <h1>"Summarize {phrases.stretch(@draft.first, @draft.last)}"</h1>
    </div>
  </header>
  <div class="desk">
    <div class="reading">
      for message in @draft.messages {
        <MessageCard
          id="message-{message.number}"
          class.changed={@draft.edited.has(message.number)}
          thread={@thread}
          message={message}
        />
      }
    </div>
    <div class="card stack notepad">
      <h2>"Your summary"</h2>
      if not @draft.edited.is_empty() { <EditWarning thread_id={id} draft={@draft}/> }
      if @draft.clash is some(clash) {
        <ClashWarning thread_id={id} draft_id={draft_id} clash={clash}/>
      }
      <SummaryForm thread_id={id} draft={@draft}/>
    </div>
  </div>
}

view EditWarning(thread_id: Text, draft: OpenDraft) {
  live writer = noticing(draft.messages.map(stamp_of))

  <div class="alert warning stack" role="alert">
    <p>
      <strong>"This summary is stale. "</strong>
      "{phrases.were_edited(draft.edited)} since it was begun. Check that it's still right before you publish it."
    </p>
    <div class="row">
      <button
        class="small"
        on.click={
          @writer.check_nothing_new(another_edit)
          // allow(unchecked-edit): the check above takes the place of deciding_on
          await Server.drafting.accept_edits(thread_id, draft.id, Seen.of(draft.newest))
        }
      >
        "I've read the edits"
      </button>
      <button class="ghost small" on.click={Window.scroll_into_view("message-{draft.edited[0]}")}>
        "Show me"
      </button>
    </div>
  </div>
}

const another_edit = "A message has changed since this warning appeared. Read it, and press again."

view ClashWarning(thread_id: Text, draft_id: Text, clash: Clash) {
  live replacement_id: Text? = if clash is :replaced(replacement) { replacement.id } else { none }
  live writer = noticing([@replacement_id else "withdrawn"])

  <div class="alert warning stack clash" role="alert">
    match clash {
      :replaced(replacement) => {
        <p>
          <strong>"{replacement.author.name} has replaced this summary. "</strong>
          "If you publish, yours will take the place of this one:"
        </p>
        <blockquote><summary_card.SummaryText text={replacement.text}/></blockquote>
      }
      :withdrawn => <p>
        <strong>"This summary has been withdrawn. "</strong>
        "If you publish, yours will stand as a new summary."
      </p>
    }
    <div class="row">
      <button
        class="small"
        on.click={
          @writer.check_nothing_new(another_clash)
          // allow(unchecked-edit): the check above takes the place of deciding_on
          await Server.drafting.accept_clash(thread_id, draft_id, Seen.of(@replacement_id))
        }
      >
        if clash is :withdrawn {
          "I've seen that it's withdrawn"
        } else {
          "I've read the replacement"
        }
      </button>
    </div>
  </div>
}

const another_clash =
  "The summary has changed again since this warning appeared. Read it, and press again."

view SummaryForm(thread_id: Text, draft: OpenDraft) {
  var text = Draft<SummaryText>.blank()
    .preset((edit new) => if draft.starting_text is some(start) { new.set(start) })

  <form
    class="composer"
    edits={edit @text}
    key={draft.id}
    on.submit={
      // allow(unchecked-edit): an edit or a clash disables Publish until it's been confirmed
      await Server.drafting.publish(
        thread_id,
        draft.id,
        Seen.of(draft.newest),
        draft.replaces,
        form,
      )
      toasts.show("Your summary has been published.", kind: :success)
      router.replace("/threads/{thread_id}/summaries")
    }
  >
    <div>
      <textarea
        aria-label="Summary"
        placeholder="What was decided, and what's still open?"
        value={edit @text}
        required
      ></textarea>
    </div>
    <Length words={word_count(@text.text())} draft={draft}/>
    if draft.to_tell is some(people) {
      <WrongBox to_tell={people}>", unless the text is unchanged"</WrongBox>
    }
    <drafts.Autosave name="summary"/>
    <footer>
      <button
        type="button"
        class="ghost"
        on.click={
          if await dialog.confirm(
            "Discard this draft?",
            accept: "Discard it",
            is_destructive: true,
          ) {
            form.reset()
            await Server.drafting.discard(thread_id, draft.id)
            router.replace("/threads/{thread_id}/summaries")
          }
        }
      >
        "Discard"
      </button>
      <button class="primary" disabled={not draft.edited.is_empty() or draft.clash is not none}>
        "Publish"
      </button>
    </footer>
  </form>
}

view Length(words: Int, draft: OpenDraft) {
  live replaced = draft.messages.sum(message => message.words)
  live questions = draft.messages.count(message => message.asked is not none)

  <small class="length" class.danger={words >= @replaced}>
    "{phrases.words(words)} in place of {@replaced.with_commas()}"
    if words >= @replaced { ", so it wouldn't save anyone's time" }
  </small>
  if @questions > 0 {
    <small class="muted">"A question is still shown in full to the person who was asked."</small>
  }
}
