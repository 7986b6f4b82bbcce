// One message, in full.
import avatar { Avatar }
import icons { Icon }
import locale
import ../../src/messages { ShownMessage }
import ../../src/threads { ThreadDetails }
import ./composer { EditForm, ReplyForm }

type Activity = reading | replying | editing

// `children` are any further buttons.
pub view MessageCard(thread: ThreadDetails, message: ShownMessage, children: view(), ...article) {
  var activity = Activity.reading

  <article class="message" class.asks-me={message.is_for_me} data-number={message.number} ...>
    <Avatar name={message.author.name}/>
    <div class="content">
      <Byline thread_id={thread.id} message={message}/>
      if @activity is not :editing { <p class="text">{message.text}</p> }
      match @activity {
        :reading => <Buttons message={message} on.begin={@activity = value}>children()</Buttons>
        :replying => <ReplyForm thread={thread} message={message} on.close={@activity = :reading}/>
        :editing => <EditForm thread={thread} message={message} on.close={@activity = :reading}/>
      }
    </div>
  </article>
}

view Buttons(message: ShownMessage, on.begin: Activity, children: view()) {
  <footer class="row">
    <button
      class="ghost small"
      aria-label="Reply to #{message.number}"
      on.click={on.begin(:replying)}
    >
      <Icon name={icons.reply}/>
      "Reply"
    </button>
    if message.may_edit {
      <button class="ghost small" aria-label="Edit #{message.number}" on.click={on.begin(:editing)}>
        <Icon name={icons.pencil}/>
        "Edit"
      </button>
    }
    children()
  </footer>
}

view Byline(thread_id: Str, message: ShownMessage) {
  <header>
    <strong>{message.author.name}</strong>
    if not message.is_from_staff { <span class="badge">"Client"</span> }
    <small class="muted">
      "#{message.number} · {locale.date_time(message.written_at)}"
      if message.edited_at is some(edited_at) {
        <span title="Edited {locale.date_time(edited_at)}">" · edited"</span>
      }
      if message.reply_to is some(number) {
        " · "
        <MessageLink thread_id={thread_id} number={number}>"reply to #{number}"</MessageLink>
      }
    </small>
    if message.asked is some(asked) {
      <span class="badge question" class.warning={message.is_for_me}>
        <Icon name={icons.message_circle_question_mark}/>
        if message.is_for_me { "Question for you" } else { "Question for {asked.name}" }
      </span>
    }
  </header>
}

// Opens the whole thread at one message.
pub view MessageLink(thread_id: Str, number: Int, children: view()) {
  <a href="/threads/{thread_id}/all?from={max(1, number - 10)}#message-{number}">children()</a>
}
