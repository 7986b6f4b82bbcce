// A reply that was typed for one wording of a question doesn't answer another unnoticed.
import test_tabs { BrowserTab, css }
import server/scenarios { wait }
import ./main { play }
import ./team { Team }

with scenarios, test_tabs

// Kenji has typed a reply to Maya's question in his catch-up, and hasn't sent it.
fn begun_reply() -> (Team, BrowserTab) {
  team = Team("Print 500?", asks_kenji: true)
  tab = team.kenji.open_tab("/threads/{team.thread}")
  tab.click("Answer #1")
  tab.type("Your reply", "Yes, go ahead")
  (team, tab)
}

// Maya edits the question, and that reaches Kenji's screen.
fn ask_instead(team: Team, text: Str) {
  team.reword(team.maya, 1, text, to: team.kenji_id)
  wait(5s)
}

fn expect_stopped(team: Team, tab: BrowserTab, text: Str) {
  before = team.texts()
  tab.click("Send reply")
  expect team.texts() == before and not team.shown_to(team.maya, 1).is_answered
  expect tab.has_text(css(".composer"), "This question has been edited since you began.")
  expect tab.value("Your reply") == text
}

fn expect_sent(team: Team, tab: BrowserTab, text: Str) {
  before = team.texts()
  tab.click("Send reply")
  expect team.texts() == before + [Text(text)] and team.shown_to(team.maya, 1).is_answered
}

test "a reply that's put back after an edit is stopped once" {
  play(() => {
    ((team, tab), is_reload, is_edited) = (begun_reply(), each(true, false), each(true, false))
    if not is_reload { tab.click("All messages") }
    if is_edited { ask_instead(team, "Print 5000?") }
    if is_reload { tab.reload() } else { tab.click("Catch up") }
    tab.click("Answer #1")
    if is_edited { expect_stopped(team, tab, "Yes, go ahead") }
    expect_sent(team, tab, "Yes, go ahead")
  })
}

test "a further edit stops it again, but doesn't stop a reply that's begun afresh" {
  play(() => {
    (team, tab) = begun_reply()
    ask_instead(team, "Print 5000?")
    tab.reload()
    tab.click("Answer #1")
    expect_stopped(team, tab, "Yes, go ahead")

    ask_instead(team, "Print 6000?")
    if each(true, false) {
      tab.reload()
      tab.click("Answer #1")
      expect_stopped(team, tab, "Yes, go ahead")
      expect_sent(team, tab, "Yes, go ahead")
    } else {
      tab.click("Cancel")
      tab.click("Answer #1")
      tab.type("Your reply", "No")
      expect_sent(team, tab, "No")
    }
  })
}

test "a reply that's continued in another tab is stopped, unless it's discarded there" {
  play(() => {
    ((team, first), is_discarded) = (begun_reply(), each(true, false))
    ask_instead(team, "Print 5000?")
    tab = team.kenji.open_tab(first.address())
    tab.click("Answer #1")
    tab.click("Continue here")
    if is_discarded {
      tab.click("Discard")
      tab.type("Your reply", "No")
      expect_sent(team, tab, "No")
    } else {
      expect_stopped(team, tab, "Yes, go ahead")
    }
  })
}

test "a reply whose answer is lost isn't offered again after a reload" {
  play(() => {
    (team, tab) = begun_reply()
    tab.set_network(:lost_reply(1))
    tab.click("Send reply")
    tab.reload()
    wait(20s)
    tab.click("Reply to #1")
    expect tab.value("Your reply") == "" and team.texts() == ["Print 500?", "Yes, go ahead"]
  })
}

// ## Any order of edits, typing and moving about

type Step = edit_question | open | type | erase | cancel | reload | change_tabs | send

// What Kenji knows of his reply. He has begun one if its form is open or it has text.
data Replier {
  is_open: Bool = true,
  text: Text = "Yes, go ahead",
  has_missed_an_edit: Bool = false,
}

test "a press is stopped just if there's been an edit since the reply began, or was last stopped" (
  steps: [Step; 12],
) {
  set_time_limit(5m)
  play(() => {
    (team, tab) = begun_reply()
    var kenji = Replier {}
    for at, step in steps.list() + [Step.send] { kenji.take_step(team, tab, step, at) }
  })
}

fn Replier.take_step(edit self, team: Team, tab: BrowserTab, step: Step, at: Int) {
  match step {
    :edit_question => {
      ask_instead(team, "Print {at}?")
      @has_missed_an_edit = true
    }
    :open => @open(team, tab)
    :type | :erase => {
      @open(team, tab)
      @text = if step is :type { "Yes, {at}" } else { "" }
      tab.type("Your reply", @text)
    }
    :cancel => {
      @open(team, tab)
      tab.click("Cancel")
      (@is_open, @text) = (false, "")
    }
    :reload => {
      tab.reload()
      @is_open = false
    }
    :change_tabs => {
      for label in ["All messages", "Catch up"] { tab.click(label) }
      @is_open = false
    }
    :send => @send(team, tab, at)
  }
}

fn Replier.open(edit self, team: Team, tab: BrowserTab) {
  if not @is_open {
    tab.click(if team.shown_to(team.maya, 1).is_answered { "Reply to #1" } else { "Answer #1" })
    if @text == "" { @has_missed_an_edit = false }
    @is_open = true
  }

  expect tab.value("Your reply") == @text
}

fn Replier.send(edit self, team: Team, tab: BrowserTab, at: Int) {
  if @text == "" { @take_step(team, tab, :type, at) } else { @open(team, tab) }
  if @has_missed_an_edit {
    expect_stopped(team, tab, @text)
    @has_missed_an_edit = false
  } else {
    expect_sent(team, tab, @text)
    (@is_open, @text) = (false, "")
  }

  wait(1s)  // or the next press would be taken for half of a double click
}
