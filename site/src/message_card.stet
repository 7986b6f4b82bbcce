// One message, in full.
import avatar { Avatar }
import icons { Icon }
import locale
import extra/diff_view
import extra/prose_diff
import ../../src/messages { SeenMessage, ShownMessage }
import ../../src/threads { ThreadDetails }
import ./composer { EditForm, ReplyForm }
import ./linked_text { LinkedText }

type Activity = reading | replying | editing

// `shown_in` is the id of the summary that it's drawn inside, if any. Unsent text is kept on the
// device under that, so its default mustn't change. `children` are any further buttons.
pub view MessageCard(
  thread: ThreadDetails,
  message: ShownMessage,
  shown_in: Str = "the thread",
  is_just_in: Bool = false,
  children: view(),
  ...article,
) {
  var activity = Activity.reading

  <article
    class="message"
    class.asks-me={awaits_my_answer(message)}
    class.unread={message.is_unread}
    ...
  >
    <Avatar name={message.author.name}/>
    <div class="content">
      <Byline thread_id={thread.id} message={message} is_just_in={is_just_in}/>
      if @activity is not :editing { <MessageText message={message}/> }
      match @activity {
        :reading => <Buttons thread_id={thread.id} message={message} on.begin={@activity = value}>
          children()
        </Buttons>
        :replying => <ReplyForm
          thread={thread}
          message={message}
          shown_in={shown_in}
          on.close={@activity = :reading}
        />
        :editing => <EditForm
          thread={thread}
          message={message}
          shown_in={shown_in}
          on.close={@activity = :reading}
        />
      }
    </div>
  </article>
}

// Someone who saw an earlier wording gets the message as it is now, and can then compare the two.
view MessageText(message: ShownMessage) {
  <LinkedText text={message.text}/>
  if message.text_before is some(before) { <WhatChanged before={before} after={message.text}/> }
}

pub view WhatChanged(before: Str, after: Str) {
  <details class="changes">
    <summary>"What changed"</summary>
    <diff_view.Prose before={prose_diff.from_text(before)} after={prose_diff.from_text(after)}/>
  </details>
}

fn awaits_my_answer(message: ShownMessage) -> Bool { message.is_for_me and not message.is_answered }

view Buttons(thread_id: Text, message: ShownMessage, on.begin: Activity, children: view()) {
  live number = message.number

  <footer class="row">
    if awaits_my_answer(message) {
      <button class="small" aria-label="Answer #{@number}" on.click={on.begin(:replying)}>
        <Icon name={icons.reply}/>
        "Answer"
      </button>
      <button
        class="ghost small"
        aria-label="Mark #{@number} as answered"
        on.click={await Server.messages.mark_answered(thread_id, SeenMessage {
          number: @number,
          version: message.version,
        })}
      >
        "Mark as answered"
      </button>
    } else {
      <button class="ghost small" aria-label="Reply to #{@number}" on.click={on.begin(:replying)}>
        <Icon name={icons.reply}/>
        "Reply"
      </button>
    }
    if message.may_edit {
      <button class="ghost small" aria-label="Edit #{@number}" on.click={on.begin(:editing)}>
        <Icon name={icons.pencil}/>
        "Edit"
      </button>
    }
    children()
  </footer>
}

view Byline(thread_id: Str, message: ShownMessage, is_just_in: Bool) {
  <header>
    if message.is_unread {
      <span class="unread-dot" role="img" aria-label="Unread" data-tip="Unread"></span>
    }
    <strong>{message.author.name}</strong>
    if not message.is_from_staff { <span class="badge">"Client"</span> }
    <small class="muted">
      "#{message.number} · {locale.date_time(message.written_at)}"
      if message.edited_at is some(edited_at) { " · edited {locale.date_time(edited_at)}" }
      if message.reply_to is some(number) {
        " · "
        <MessageLink thread_id={thread_id} number={number}>"reply to #{number}"</MessageLink>
      }
    </small>
    if message.asked is some(asked) {
      <span class="badge question" class.warning={awaits_my_answer(message)}>
        <Icon name={icons.message_circle_question_mark}/>
        if message.is_for_me { "Question for you" } else { "Question for {asked.name}" }
      </span>
    }
    if message.is_answered { <span class="badge success">"Answered"</span> }
    if is_just_in { <span class="badge primary">"Just in"</span> }
  </header>
}

// Opens the whole thread at one message.
pub view MessageLink(thread_id: Str, number: Int, children: view(), ...a) {
  <a href="/threads/{thread_id}/all?from={max(1, number - 10)}#message-{number}" ...>children()</a>
}
