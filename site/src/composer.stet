// The forms in which a message is written.
import calls
import drafts
import editing { Draft }
import icons { Icon }
import router
import widgets/dialog
import widgets/toasts
import ../../share/versions { no_version }
import ../../share/words { word_count }
import ../../src/account { Member }
import ../../src/messages { SeenMessage, ShownMessage, Wording }
import ../../src/threads { Opening, ThreadDetails }
import ./kept_version { keep_version, kept_version }
import ./layout { Field }
import ./linked_text { LinkedText }
import ./phrases

pub view Composer(thread: ThreadDetails, on.sent) {
  var draft = Draft<Wording>.blank()

  <form
    class="card composer"
    edits={edit @draft}
    key={thread.id}
    on.submit={
      await Server.messages.post(thread.id, none, form)
      form.reset()
      await on.sent()
    }
  >
    <WordingFields label="Your message" wording={edit @draft} others={thread.others}>
      <button class="primary"><Icon name={icons.send}/>"Send"</button>
    </WordingFields>
    <drafts.Autosave name="message"/>
  </form>
}

// A message may be on the screen more than once, so `shown_in` tells its forms' drafts apart.
pub view ReplyForm(thread: ThreadDetails, message: ShownMessage, shown_in: Str, on.close) {
  var draft = Draft<Wording>.blank()
  live is_blank = says(@draft, "", none)

  // A reply is begun when its form opens, and erasing it doesn't begin it afresh. So its version
  // moves here whenever there's no draft to keep it in.
  var version_while_blank: Size? = message.version

  // The version that the reply was begun for, or that last stopped it. What an older release kept
  // has none, so any edit stops that.
  live written_for = @version_while_blank else kept_version(@draft) else no_version

  fn set_written_for(version: Size) {
    keep_version(edit @draft, version, is_untouched: @is_blank)
    @version_while_blank = if @is_blank { version } else { none }
  }

  // Autosave runs no handler. A draft that it puts back has its own version, and discarding one
  // begins the reply afresh.
  task follow_autosave {
    restart on @is_blank

    @version_while_blank = if @is_blank { @version_while_blank else message.version } else { none }
  }

  <form
    class="composer"
    edits={edit @draft}
    key={message.number}
    on.input={set_written_for(@written_for)}
    on.submit={
      is_edited = message.edited_at is not none and message.version != @written_for
      set_written_for(message.version)
      if is_edited and message.is_for_me { fail calls.invalid(edited_meanwhile) }
      seen = SeenMessage { number: message.number, version: message.version }
      await Server.messages.post(thread.id, seen, form)
      form.reset()
      toasts.show("Your reply has been sent.", kind: :success)
      await on.close()
    }
  >
    <WordingFields label="Your reply" wording={edit @draft} others={thread.others} autofocus>
      <CancelButton on.cancel={on.close()}/>
      <button class="primary">"Send reply"</button>
    </WordingFields>
    <drafts.Autosave name="reply to {message.number} in {shown_in}"/>
  </form>
}

const edited_meanwhile = "This question has been edited since you began. Read it, and press again."

// `shown_in` is as for a reply.
pub view EditForm(thread: ThreadDetails, message: ShownMessage, shown_in: Str, on.close) {
  var draft = Draft.of(Wording { text: message.text, asked_id: message.asked?.id })
  live is_unchanged = says(@draft, message.text, message.asked?.id)
  live offers = offers_for_edit(thread, message)

  // An unchanged form follows the message, and so is for its latest version on this screen.
  live written_for = min(kept_version(@draft) else message.version, message.version)

  <form
    class="composer"
    edits={edit @draft}
    key={message.number}
    on.input={keep_version(edit @draft, @written_for, is_untouched: @is_unchanged)}
    on.submit={
      await Server.messages.reword(thread.id, message.number, form)
      await on.close()
    }
  >
    // Autosave only tells of a part that was changed in both places, and this of any edit.
    if @written_for < message.version {
      <div class="alert warning stack clash" role="alert">
        <p><strong>"You've edited this elsewhere since you began. "</strong> "It now says:"</p>
        <blockquote><LinkedText text={message.text}/></blockquote>
      </div>
    }
    <WordingFields label="Edited message" wording={edit @draft} others={@offers.people} autofocus>
      <CancelButton on.cancel={on.close()}/>
      <button class="primary">"Save edit"</button>
    </WordingFields>
    <drafts.Autosave name="edit of {message.number} in {shown_in}"/>
    if message.is_answered {
      <small>"This question has been answered. Saving an edit will ask it again."</small>
    }
    <small class="muted">
      "An edit makes every summary of this message stale. People who've read it will be shown what changed. The earlier wording isn't erased: everyone who's in the project now can still see it, but nobody who joins later."
    </small>
  </form>
}

// Whom an edited message can ask. The person whom it asks now stays on offer, even if they've left
// the project or been disabled.
helper offers_for_edit(thread: ThreadDetails, message: ShownMessage) {
  live is_unlisted = message.asked is some(asked) and thread.others.all(it => it.id != asked.id)
  var unlisted: Member? = none

  pub live people = match @unlisted {
    some(asked) if @is_unlisted and asked.id == message.asked?.id => thread.others + [asked]
    else => thread.others
  }

  // A live query would hold up every edit's save until it had loaded.
  task find_unlisted {
    run while @is_unlisted
    restart on message.asked

    @unlisted = await Server.threads.asked(thread.id, message.number)
  }
}

pub view NewThreadDialog(project_id: Text, others: [Member], on.close) {
  var draft = Draft<Opening>.blank()

  <dialog.AlertDialog aria-label="New thread" class="roomy" on.close={on.close()}>
    <form
      class="composer"
      edits={edit @draft}
      key={project_id}
      on.submit={
        id = await Server.threads.start(project_id, form)
        router.push("/threads/{id}/all")
      }
    >
      <h2>"New thread"</h2>
      <Field label="Title" value={edit @draft.title} required autofocus autocomplete="off"/>
      <WordingFields label="First message" wording={edit @draft.wording} others={others}>
        <CancelButton on.cancel={on.close()}/>
        <button class="primary">"Start thread"</button>
      </WordingFields>
      <drafts.Autosave name="new thread"/>
    </form>
  </dialog.AlertDialog>
}

// Whether a form's fields have just this text, and ask just this person.
fn says(draft: Draft<Wording>, text: Str, asked_id: Text?) -> Bool {
  draft.text.text() == text and draft.asked_id.text() == (asked_id else "")
}

// Closing a form without resetting it would keep its draft.
view CancelButton(on.cancel) {
  <button
    type="button"
    class="ghost"
    on.click={
      form.reset()
      on.cancel()
    }
  >
    "Cancel"
  </button>
}

// `children` are the form's buttons.
view WordingFields(
  label: Str,
  edit wording: Draft<Wording>,
  others: [Member],
  children: view(),
  ...textarea,
) {
  live words = word_count(@wording.text.text())
  live chosen_id = @wording.asked_id.text()

  <div>
    <textarea
      aria-label={label}
      placeholder={label}
      value={edit @wording.text}
      required
      ...
    ></textarea>
  </div>
  <div class="row">
    <select aria-label="{label} is a question for" value={edit @wording.asked_id}>
      <option value="">"Not a question"</option>
      for person in others {
        // The mark comes first, since a select cuts off the end of a long name.
        mark = if person.is_client { "Client · " } else { "" }
        <option value={person.id}>"{mark}Question for {person.name}"</option>
      }

      // If they're disabled or removed after being chosen, the server says why they can't be asked.
      if @chosen_id != "" and not others.any(person => person.id == @chosen_id) {
        <option value={@chosen_id}>"Question for someone who can't be asked"</option>
      }
    </select>
    if @words > 0 { <small class="muted">{phrases.words(@words)}</small> }
    <div class="row end">children()</div>
  </div>
}
