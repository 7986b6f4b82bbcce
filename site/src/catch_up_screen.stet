// What a returning reader has missed in one thread, in as few words as possible.
import calls { Seen }
import icons { Icon }
import ../../src/catch_up { Backlog, CatchUp, Entry, Undo }
import ../../src/threads { ThreadDetails }
import ./message_card { MessageCard }
import ./noticing { noticing, stamp_of }
import ./phrases
import ./summary_card { NoticeCard, SummaryCard }
import ./thread_layout { ThreadLayout }
import ./thread_list { is_behind }

view CatchUpScreen(id: Text) at "/threads/{id}" in ThreadLayout {
  live thread = await Server.threads.one(id)
  live missed = await Server.catch_up.open(id)
  live owed = @missed.entries.filter(it => it.reading is :correction(_) | :notice(_)).map(stamp)
  var known = Set.of(@owed)  // those that the screen opened with, and all that was put away here
  var undos = List<Undo>()   // for each press here that hasn't been undone, the latest last

  action finish(screen: CatchUp) {
    skip if running

    @known.extend(screen.entries.map(stamp))

    // allow(unchecked-edit): FinishButton's check takes the place of deciding_on
    press = await Server.catch_up.finish(id, Seen.of(screen.newest), screen.noted)
    @undos.push(press)
  }

  action undo() {
    skip if running

    // A press that's on its way is the latest. If that fails, there's nothing to take back.
    count = @undos.size + (if finish.running { 1 } else { 0 })
    await until not finish.running
    press = @undos.get(count - 1) else return
    await Server.catch_up.go_back(id, press.caught_up_to, press.added)
    _ = @undos.pop()
  }

  <div class="reading">
    if is_behind(@missed.backlog) {
      <Overview backlog={@missed.backlog}/>
      if not @undos.is_empty() {
        <div class="row">
          <small class="muted">"You marked yourself caught up earlier."</small>
          <button class="small" on.click={undo()}>"Undo"</button>
        </div>
      }
    } else {
      <CaughtUp thread_id={id} questions={@missed.backlog.questions}>
        if not @undos.is_empty() { <button class="ghost" on.click={undo()}>"Undo"</button> }
      </CaughtUp>
    }
    <Entries thread={@thread} missed={@missed}/>
    if is_behind(@missed.backlog) {
      // A press that followed an Undo would cover what that's about to bring back.
      <FinishButton
        missed={@missed}
        known={@known}
        owed={@owed}
        disabled={undo.running}
        on.press={finish(value)}
      />
    }
  </div>
}

view Overview(backlog: Backlog) {
  live is_shorter = backlog.words_to_read < backlog.words_in_full

  <div class="overview">
    <h2>{phrases.missed(backlog.unread, backlog.corrections)}</h2>
    <p>
      if @is_shorter {
        "Read {phrases.words(backlog.words_to_read)} instead of {backlog.words_in_full.with_commas()}."
      } else if backlog.unread == 0 {
        "There are no unread messages."
        if backlog.words_to_read > 0 {
          " That leaves {phrases.words(backlog.words_to_read)} to read."
        }
      } else {
        "That's {phrases.words(backlog.words_to_read)}, and no summary would make it shorter."
      }
      if backlog.questions > 0 {
        " "
        <strong>"{phrases.questions(backlog.questions)} for you, in full."</strong>
      }
    </p>
    if @is_shorter {
      percent = (100 * backlog.words_to_read).ceil_div(backlog.words_in_full)
      <div class="saving">
        <div class="track"><div class="kept" style.width="{percent}%"></div></div>
        <strong>"{100 - percent}% shorter"</strong>
      </div>
    }
  </div>
}

// `children` are any further buttons.
view CaughtUp(thread_id: Text, questions: Int, children: view()) {
  <div class="overview done">
    <h2><Icon name={icons.circle_check}/>"You're caught up"</h2>
    if questions > 0 {
      <p>"You still have {phrases.questions(questions)} to answer."</p>
    }
    <div class="row">
      <a class="button" href="/">"Back to your inbox"</a>
      <a class="button ghost" href="/threads/{thread_id}/all">"Write a message"</a>
      children()
    </div>
  </div>
}

view Entries(thread: ThreadDetails, missed: CatchUp) {
  var at_first = Set.of(missed.entries.map(stamp))

  for entry in missed.entries {
    is_just_in = not @at_first.has(stamp(entry))
    match entry.reading {
      :summary(summary) => <SummaryCard thread={thread} summary={summary} is_just_in={is_just_in}/>
      :correction(correction) => <SummaryCard
        thread={thread}
        summary={correction.summary}
        is_correction={true}
        text_read={correction.text_read}
        is_just_in={is_just_in}
      />
      :notice(notice) => <NoticeCard notice={notice} is_just_in={is_just_in}/>
      :message(message) => <MessageCard thread={thread} message={message} is_just_in={is_just_in}/>
    }
  }
}

// A published summary never changes, so its id will do.
fn stamp(entry: Entry) -> Text {
  match entry.reading {
    :summary(summary) => summary.id
    :correction(correction) => "correction {correction.summary.id}"
    :notice(notice) => "notice {notice.id}"
    :message(message) => stamp_of(message)
  }
}

// If an entry arrives while they're reading, their first press is stopped, so that it isn't marked
// as read before they've noticed it. So it is for what they're `owed` on a screen which had no
// button until then. What's `known` stops nothing, so nor does what Undo brings back.
view FinishButton(
  missed: CatchUp,
  known: Set<Text>,
  owed: List<Text>,
  disabled: Bool,
  on.press: CatchUp,
) {
  live reader = noticing(missed.entries.map(stamp).filter(it => not known.has(it)), arrived: owed)

  <div class="finish">
    <button
      class="primary"
      disabled={disabled}
      on.click={
        @reader.check_nothing_new(something_new)
        await on.press(missed)
      }
    >
      <Icon name={icons.check_check}/>
      "I'm caught up"
    </button>
  </div>
}

const something_new = "Something new came in while you were reading. Read it, and press again."
