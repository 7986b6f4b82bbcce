// What a returning reader has missed in one thread, in as few words as possible.
import calls { Seen }
import icons { Icon }
import ../../src/catch_up { Backlog, CatchUp, Entry, Undo }
import ../../src/threads { ThreadDetails }
import ./message_card { MessageCard }
import ./noticing { noticing, stamp_of }
import ./phrases
import ./summary_card { NoticeCard, SummaryCard }
import ./thread_layout { ThreadLayout }
import ./thread_list { is_behind }

view CatchUpScreen(id: Text) at "/threads/{id}" in ThreadLayout {
  live thread = await Server.threads.one(id)
  live missed = await Server.catch_up.open(id)
  live owed = @missed.entries.filter(it => it.reading is :correction(_) | :notice(_)).map(stamp)
  var known = Set.of(@owed)  // those that the screen opened with, or that were just put away
  var undo: Undo? = none

  <div class="reading">
    if is_behind(@missed.backlog) {
      <Overview backlog={@missed.backlog}/>
    } else {
      <CaughtUp thread_id={id} questions={@missed.backlog.questions} undo={@undo}/>
    }
    <Entries thread={@thread} missed={@missed}/>
    if is_behind(@missed.backlog) {
      <FinishButton
        thread_id={id}
        missed={@missed}
        arrived={@owed.filter(it => not @known.has(it))}
        on.press={@known = Set.of(@owed)}
        on.finish={@undo = value}
      />
    }
  </div>
}

view Overview(backlog: Backlog) {
  live is_shorter = backlog.words_to_read < backlog.words_in_full

  <div class="overview">
    <h2>{phrases.missed(backlog.unread, backlog.corrections)}</h2>
    <p>
      if @is_shorter {
        "Read {phrases.words(backlog.words_to_read)} instead of {backlog.words_in_full.with_commas()}."
      } else if backlog.unread == 0 {
        "There are no unread messages."
        if backlog.words_to_read > 0 {
          " That leaves {phrases.words(backlog.words_to_read)} to read."
        }
      } else {
        "That's {phrases.words(backlog.words_to_read)}, and no summary would make it shorter."
      }
      if backlog.questions > 0 {
        " "
        <strong>"{phrases.questions(backlog.questions)} for you, in full."</strong>
      }
    </p>
    if @is_shorter {
      percent = (100 * backlog.words_to_read).ceil_div(backlog.words_in_full)
      <div class="saving">
        <div class="track"><div class="kept" style.width="{percent}%"></div></div>
        <strong>"{100 - percent}% shorter"</strong>
      </div>
    }
  </div>
}

// There's an `undo` if the reader has just caught up.
view CaughtUp(thread_id: Text, questions: Int, undo: Undo?) {
  <div class="overview done">
    <h2><Icon name={icons.circle_check}/>"You're caught up"</h2>
    if questions > 0 {
      <p>"You still have {phrases.questions(questions)} to answer."</p>
    }
    <div class="row">
      <a class="button" href="/">"Back to your inbox"</a>
      <a class="button ghost" href="/threads/{thread_id}/all">"Write a message"</a>
      if undo is some(press) {
        <button
          class="ghost"
          on.click={await Server.catch_up.go_back(thread_id, press.caught_up_to, press.added)}
        >
          "Undo"
        </button>
      }
    </div>
  </div>
}

view Entries(thread: ThreadDetails, missed: CatchUp) {
  var at_first = Set.of(missed.entries.map(stamp))

  for entry in missed.entries {
    is_just_in = not @at_first.has(stamp(entry))
    match entry.reading {
      :summary(summary) => <SummaryCard thread={thread} summary={summary} is_just_in={is_just_in}/>
      :correction(correction) => <SummaryCard
        thread={thread}
        summary={correction.summary}
        is_correction={true}
        text_read={correction.text_read}
        is_just_in={is_just_in}
      />
      :notice(notice) => <NoticeCard notice={notice} is_just_in={is_just_in}/>
      :message(message) => <MessageCard thread={thread} message={message} is_just_in={is_just_in}/>
    }
  }
}

// A published summary never changes, so its id will do.
fn stamp(entry: Entry) -> Text {
  match entry.reading {
    :summary(summary) => summary.id
    :correction(correction) => "correction {correction.summary.id}"
    :notice(notice) => "notice {notice.id}"
    :message(message) => stamp_of(message)
  }
}

// If an entry arrives while they're reading, their first press is stopped, so that it isn't marked
// as read before they've noticed it. So it is for the corrections that `arrived` on a screen which
// had no button until then.
view FinishButton(
  thread_id: Text,
  missed: CatchUp,
  arrived: List<Text>,
  on.press,
  on.finish: Undo,
) {
  live reader = noticing(missed.entries.map(stamp), arrived)

  <div class="finish">
    <button
      class="primary"
      on.click={
        @reader.check_nothing_new(something_new)
        on.press()
        // allow(unchecked-edit): the check above takes the place of deciding_on
        undo = await Server.catch_up.finish(thread_id, Seen.of(missed.newest), missed.noted)
        await on.finish(undo)
      }
    >
      <Icon name={icons.check_check}/>
      "I'm caught up"
    </button>
  </div>
}

const something_new = "Something new came in while you were reading. Read it, and press again."
