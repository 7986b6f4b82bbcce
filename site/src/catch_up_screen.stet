// What a returning reader has missed in one thread, in as few words as possible.
import icons { Icon }
import ../../src/catch_up { Backlog, CatchUp }
import ../../src/threads { ThreadDetails }
import ./message_card { MessageCard }
import ./phrases
import ./presses { presses }
import ./summary_card { NoticeCard, SummaryCard }
import ./thread_layout { ThreadLayout }
import ./thread_list { is_behind }
import ./whats_new { whats_new }

view CatchUpScreen(id: Text) at "/threads/{id}" in ThreadLayout {
  live thread = await Server.threads.one(id)
  live missed = await Server.catch_up.open(id)
  live news = whats_new(@missed, has_button: is_behind(@missed.backlog))
  live pressed = presses(id, on.send: @news.note_press(value))

  <div class="reading">
    if is_behind(@missed.backlog) {
      <Overview backlog={@missed.backlog}/>
      if @pressed.can_undo {
        <div class="row">
          <small class="muted">"You marked yourself caught up earlier."</small>
          <button class="small" on.click={@pressed.undo()}>"Undo"</button>
        </div>
      }
    } else {
      <CaughtUp thread_id={id} questions={@missed.backlog.questions}>
        if @pressed.can_undo {
          <button class="ghost" on.click={@pressed.undo()}>"Undo"</button>
        }
      </CaughtUp>
    }
    <Entries thread={@thread} missed={@missed} news={@news}/>
    if is_behind(@missed.backlog) {
      // A press that followed an Undo would cover what that's about to bring back.
      <FinishButton
        missed={@missed}
        disabled={@pressed.is_undoing}
        on.press={
          @news.check_nothing_new(value)
          @pressed.finish(value)
        }
      />
    }
  </div>
}

view Overview(backlog: Backlog) {
  live is_shorter = backlog.words_to_read < backlog.words_in_full

  <div class="overview">
    <h2>{phrases.missed(backlog.unread, backlog.corrections)}</h2>
    <p>
      if @is_shorter {
        "Read {phrases.words(backlog.words_to_read)} instead of {backlog.words_in_full.with_commas()}."
      } else if backlog.unread == 0 {
        "There are no unread messages."
        if backlog.words_to_read > 0 {
          " That leaves {phrases.words(backlog.words_to_read)} to read."
        }
      } else {
        "That's {phrases.words(backlog.words_to_read)}, and no summary would make it shorter."
      }
      if backlog.questions > 0 {
        " "
        <strong>"{phrases.questions(backlog.questions)} for you, in full."</strong>
      }
    </p>
    if @is_shorter {
      percent = (100 * backlog.words_to_read).ceil_div(backlog.words_in_full)
      <div class="saving">
        <div class="track"><div class="kept" style.width="{percent}%"></div></div>
        <strong>"{100 - percent}% shorter"</strong>
      </div>
    }
  </div>
}

// `children` are any further buttons.
view CaughtUp(thread_id: Text, questions: Int, children: view()) {
  <div class="overview done">
    <h2><Icon name={icons.circle_check}/>"You're caught up"</h2>
    if questions > 0 {
      <p>"You still have {phrases.questions(questions)} to answer."</p>
    }
    <div class="row">
      <a class="button" href="/">"Back to your inbox"</a>
      <a class="button ghost" href="/threads/{thread_id}/all">"Write a message"</a>
      children()
    </div>
  </div>
}

view Entries(thread: ThreadDetails, missed: CatchUp, news: whats_new) {
  for entry in missed.entries {
    is_just_in = news.is_just_in(entry)
    match entry.reading {
      :summary(summary) => <SummaryCard thread={thread} summary={summary} is_just_in={is_just_in}/>
      :correction(correction) => <SummaryCard
        thread={thread}
        summary={correction.summary}
        is_correction={true}
        text_read={correction.text_read}
        is_just_in={is_just_in}
      />
      :notice(notice) => <NoticeCard notice={notice} is_just_in={is_just_in}/>
      :message(message) => <MessageCard thread={thread} message={message} is_just_in={is_just_in}/>
    }
  }
}

// A press is of `missed` as it was last drawn.
view FinishButton(missed: CatchUp, disabled: Bool, on.press: CatchUp) {
  <div class="finish">
    <button class="primary" disabled={disabled} on.click={await on.press(missed)}>
      <Icon name={icons.check_check}/>
      "I'm caught up"
    </button>
  </div>
}
