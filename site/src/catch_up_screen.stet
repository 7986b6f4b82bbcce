// What a returning reader has missed in one thread, in as few words as possible.
import calls { Seen }
import icons { Icon }
import ../../src/catch_up { Backlog, CatchUp }
import ../../src/threads { ThreadDetails }
import ./message_card { MessageCard }
import ./phrases
import ./summary_card { SummaryCard }
import ./thread_layout { ThreadLayout }

view CatchUpScreen(id: Text) at "/threads/{id}" in ThreadLayout {
  live thread = await Server.threads.one(id)
  live missed = await Server.catch_up.open(id)
  var undo_to: Size? = none

  <div class="reading">
    if @missed.backlog.unread > 0 {
      <Overview backlog={@missed.backlog}/>
    } else {
      <CaughtUp thread_id={id} questions={@missed.backlog.questions} undo_to={@undo_to}/>
    }
    <Entries thread={@thread} missed={@missed}/>
    if @missed.backlog.unread > 0 {
      <FinishButton
        thread_id={id}
        newest={@missed.newest}
        on.press={@undo_to = @missed.caught_up_to}
      />
    }
  </div>
}

view Overview(backlog: Backlog) {
  live is_shorter = backlog.words_to_read < backlog.words_in_full

  <div class="overview">
    <h2>"You missed {phrases.messages(backlog.unread)}"</h2>
    <p>
      if @is_shorter {
        "Read {phrases.words(backlog.words_to_read)} instead of {backlog.words_in_full.with_commas()}."
      } else {
        "That's {phrases.words(backlog.words_to_read)}, and no summary would make it shorter."
      }
      if backlog.questions > 0 {
        " "
        <strong>"{phrases.questions(backlog.questions)} for you, in full."</strong>
      }
    </p>
    if @is_shorter {
      percent = (100 * backlog.words_to_read).ceil_div(backlog.words_in_full)
      <div class="saving">
        <div class="track"><div class="kept" style.width="{percent}%"></div></div>
        <strong>"{100 - percent}% shorter"</strong>
      </div>
    }
  </div>
}

// `undo_to` is where the reader was, if they've just caught up.
view CaughtUp(thread_id: Text, questions: Int, undo_to: Size?) {
  <div class="overview done">
    <h2><Icon name={icons.circle_check}/>"You're caught up"</h2>
    if questions > 0 {
      <p>"You still have {phrases.questions(questions)} to answer."</p>
    }
    <div class="row">
      <a class="button" href="/">"Back to your inbox"</a>
      <a class="button ghost" href="/threads/{thread_id}/all">"Write a message"</a>
      if undo_to is some(version) {
        <button class="ghost" on.click={await Server.catch_up.go_back(thread_id, version)}>
          "Undo"
        </button>
      }
    </div>
  </div>
}

view Entries(thread: ThreadDetails, missed: CatchUp) {
  var newest_at_first = missed.newest

  for entry in missed.entries {
    match entry.reading {
      :summary(summary) => <SummaryCard thread={thread} summary={summary}/>
      :message(message) => <MessageCard
        thread={thread}
        message={message}
        is_just_in={message.is_unread and message.version > @newest_at_first}
      />
    }
  }
}

// If a message arrives while they're reading, their first press is stopped, so that it isn't marked
// as read before they've noticed it.
view FinishButton(thread_id: Text, newest: Size, on.press) {
  live decision = calls.deciding_on(newest)

  <div class="finish">
    <button
      class="primary"
      on.click={
        on.press()
        await finish(thread_id, @decision.seen)
      }
    >
      <Icon name={icons.check_check}/>
      "I'm caught up"
    </button>
  </div>
}

fn finish(thread_id: Text, seen: Seen<Size>) {
  await Server.catch_up.finish(thread_id, seen) catch error {
    if error.code != "changed_elsewhere" { fail error }
    fail calls.invalid("Something new came in while you were reading. Read it, and press again.")
  }
}
