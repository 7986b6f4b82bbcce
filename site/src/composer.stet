// The forms in which a message is written.
import calls
import drafts
import editing { Draft }
import icons { Icon }
import router
import widgets/dialog
import widgets/toasts
import ../../share/words { word_count }
import ../../src/account { Member }
import ../../src/messages { SeenMessage, ShownMessage, Wording }
import ../../src/threads { Opening, ThreadDetails }
import ./layout { Field }
import ./linked_text { LinkedText }
import ./phrases

pub view Composer(thread: ThreadDetails, on.sent) {
  var draft = Draft<Wording>.blank()

  <form
    class="card composer"
    edits={edit @draft}
    key={thread.id}
    on.submit={
      await Server.messages.post(thread.id, none, form)
      form.reset()
      await on.sent()
    }
  >
    <WordingFields label="Your message" wording={edit @draft} others={thread.others}>
      <button class="primary"><Icon name={icons.send}/>"Send"</button>
    </WordingFields>
    <drafts.Autosave name="message"/>
  </form>
}

// A message may be on the screen more than once, so `place` tells its forms' drafts apart.
pub view ReplyForm(thread: ThreadDetails, message: ShownMessage, place: Str, on.close) {
  var draft = Draft<Wording>.blank()

  // The version of the message that the reply was begun for, or that last stopped it.
  var written_for = message.version
  var is_erased = false  // by hand, which doesn't begin it afresh
  live is_blank = @draft.text.text() == "" and @draft.asked_id.text() == ""

  // It's kept in the draft, so that it goes wherever the text does. A blank form keeps nothing.
  fn keep_version() {
    @is_erased = @is_blank
    @draft.written_for.set(if @is_blank { 0 } else { @written_for })
  }

  // No handler runs when Autosave puts a draft back, or discards one.
  task follow_draft {
    restart on @draft

    if not @is_blank and @draft.written_for.value() is some(kept) { @written_for = kept }
    if @is_blank and not @is_erased { @written_for = message.version }
  }

  <form
    class="composer"
    edits={edit @draft}
    key={message.number}
    on.input={keep_version()}
    on.submit={
      // What an older release kept has no version, so any edit stops that.
      is_edited = message.edited_at is not none and message.version != @written_for
      @written_for = message.version
      keep_version()
      if is_edited and message.is_for_me { fail calls.invalid(edited_meanwhile) }
      seen = SeenMessage { number: message.number, version: message.version }
      await Server.messages.post(thread.id, seen, form)
      form.reset()
      toasts.show("Your reply has been sent.", kind: :success)
      await on.close()
    }
  >
    <WordingFields label="Your reply" wording={edit @draft} others={thread.others} autofocus>
      <button
        type="button"
        class="ghost"
        on.click={
          form.reset()
          on.close()
        }
      >
        "Cancel"
      </button>
      <button class="primary">"Send reply"</button>
    </WordingFields>
    <drafts.Autosave name="reply to {message.number} in {place}"/>
  </form>
}

const edited_meanwhile = "This question has been edited since you began. Read it, and press again."

// `place` is as for a reply.
pub view EditForm(thread: ThreadDetails, message: ShownMessage, place: Str, on.close) {
  var draft = Draft.of(Wording { text: message.text, asked_id: message.asked?.id })

  // A draft that's put back only stops a save for a part that was changed in both places. This
  // tells of any other edit too.
  live is_overtaken = @draft.written_for.value() is some(kept) and 0 < kept < message.version

  // An unchanged form keeps nothing.
  fn keep_version() {
    entered = (@draft.text.text(), @draft.asked_id.text())
    if entered == (message.text, message.asked?.id else "") {
      @draft.written_for.set(0)
    } else if not @is_overtaken {
      @draft.written_for.set(message.version)
    }
  }

  // The person who was asked stays on offer, even if they've left the project or been disabled.
  live is_unlisted = message.asked is some(asked) and thread.others.all(it => it.id != asked.id)
  var unlisted: Member? = none
  live others = match @unlisted {
    some(asked) if @is_unlisted and asked.id == message.asked?.id => thread.others + [asked]
    else => thread.others
  }

  // A live query would hold up every edit's save until it had loaded.
  task find_unlisted {
    run while @is_unlisted
    restart on message.asked

    @unlisted = await Server.threads.asked(thread.id, message.number)
  }

  <form
    class="composer"
    edits={edit @draft}
    key={message.number}
    on.input={keep_version()}
    on.submit={
      await Server.messages.reword(thread.id, message.number, form)
      await on.close()
    }
  >
    if @is_overtaken {
      <div class="alert warning stack clash" role="alert">
        <p><strong>"You've edited this elsewhere since you began. "</strong> "It now says:"</p>
        <blockquote><LinkedText text={message.text}/></blockquote>
      </div>
    }
    <WordingFields label="Edited message" wording={edit @draft} others={@others} autofocus>
      <button
        type="button"
        class="ghost"
        on.click={
          form.reset()
          on.close()
        }
      >
        "Cancel"
      </button>
      <button class="primary">"Save edit"</button>
    </WordingFields>
    <drafts.Autosave name="edit of {message.number} in {place}"/>
    if message.is_answered {
      <small>"This question has been answered. Saving an edit will ask it again."</small>
    }
    <small class="muted">
      "An edit makes every summary of this message stale. People who've read it will be shown what changed. The earlier wording isn't erased: everyone who's in the project now can still see it, but nobody who joins later."
    </small>
  </form>
}

pub view NewThreadDialog(project_id: Text, others: [Member], on.close) {
  var draft = Draft<Opening>.blank()

  <dialog.AlertDialog aria-label="New thread" class="roomy" on.close={on.close()}>
    <form
      class="composer"
      edits={edit @draft}
      key={project_id}
      on.submit={
        id = await Server.threads.start(project_id, form)
        router.push("/threads/{id}/all")
      }
    >
      <h2>"New thread"</h2>
      <Field label="Title" value={edit @draft.title} required autofocus autocomplete="off"/>
      <WordingFields label="First message" wording={edit @draft.wording} others={others}>
        <button
          type="button"
          class="ghost"
          on.click={
            form.reset()
            on.close()
          }
        >
          "Cancel"
        </button>
        <button class="primary">"Start thread"</button>
      </WordingFields>
      <drafts.Autosave name="new thread"/>
    </form>
  </dialog.AlertDialog>
}

// `children` are the form's buttons.
view WordingFields(
  label: Str,
  edit wording: Draft<Wording>,
  others: [Member],
  children: view(),
  ...textarea,
) {
  live words = word_count(@wording.text.text())
  live chosen_id = @wording.asked_id.text()

  <div>
    <textarea
      aria-label={label}
      placeholder={label}
      value={edit @wording.text}
      required
      ...
    ></textarea>
  </div>
  <div class="row">
    <select aria-label="{label} is a question for" value={edit @wording.asked_id}>
      <option value="">"Not a question"</option>
      for person in others {
        // The mark comes first, since a select cuts off the end of a long name.
        mark = if person.is_client { "Client · " } else { "" }
        <option value={person.id}>"{mark}Question for {person.name}"</option>
      }

      // If they're disabled or removed after being chosen, the server says why they can't be asked.
      if @chosen_id != "" and not others.any(person => person.id == @chosen_id) {
        <option value={@chosen_id}>"Question for someone who can't be asked"</option>
      }
    </select>
    if @words > 0 { <small class="muted">{phrases.words(@words)}</small> }
    <div class="row end">children()</div>
  </div>
}
