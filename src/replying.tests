// A reply that was typed for one wording of a question doesn't answer another unnoticed.
import test_tabs { BrowserTab, css }
import server/scenarios { wait }
import ./main { play }
import ./team { Team }
import ./messages

with scenarios, test_tabs

// Kenji has typed a reply to Maya's question in his catch-up, and hasn't sent it.
fn begun_reply() -> (Team, BrowserTab) {
  team = Team("Print 500?", asks_kenji: true)
  tab = team.kenji.open_tab("/threads/{team.thread}")
  tab.click("Answer #1")
  tab.type("Your reply", "Yes, go ahead")
  (team, tab)
}

// Maya edits the question, and that reaches Kenji's screen.
fn ask_instead(team: Team, text: Str) {
  team.reword(team.maya, 1, text, to: team.kenji_id)
  wait(5s)
}

fn expect_stopped(team: Team, tab: BrowserTab, text: Str) {
  before = team.texts()
  tab.click("Send reply")
  expect team.texts() == before and not team.shown_to(team.maya, 1).is_answered
  expect tab.has_text(css(".composer"), "This question has been edited since you began.")
  expect tab.value("Your reply") == text
}

fn expect_sent(team: Team, tab: BrowserTab, text: Str) {
  before = team.texts()
  tab.click("Send reply")
  expect team.texts() == before + [Text(text)] and team.shown_to(team.maya, 1).is_answered
}

test "a reply is stopped once, just if it would answer a wording that came while it was being typed" {
  play(() => {
    team = Team()
    choices: List<Text?> = [none, copy team.kenji_id, copy team.maya_id]
    (was_for, is_for, is_edited) = (each(choices), each(choices), each(true, false))
    if not is_edited and was_for != is_for { return }
    team.post(team.tom, "Is Friday good?", to: was_for)
    tab = team.kenji.open_tab("/threads/{team.thread}")
    tab.click(if was_for == team.kenji_id { "Answer #2" } else { "Reply to #2" })
    tab.type("Your reply", "Yes")
    if is_edited {
      team.reword(team.tom, 2, "Do you approve 8,000 more?", to: is_for)
    }

    wait(5s)
    tab.click("Send reply")
    if is_edited and is_for == team.kenji_id {
      expect not team.shown_to(team.tom, 2).is_answered and tab.value("Your reply") == "Yes"
      expect tab.has_text(css(".composer"), "This question has been edited")
      tab.click("Send reply")
    }

    expect team.texts().last() == "Yes"
    expect team.shown_to(team.tom, 2).is_answered == (is_for == team.kenji_id)
  })
}

test "a reply that's put back after an edit is stopped once" {
  play(() => {
    ((team, tab), is_reload, is_edited) = (begun_reply(), each(true, false), each(true, false))
    if not is_reload { tab.click("All messages") }
    if is_edited { ask_instead(team, "Print 5000?") }
    if is_reload { tab.reload() } else { tab.click("Catch up") }
    tab.click("Answer #1")
    if is_edited { expect_stopped(team, tab, "Yes, go ahead") }
    expect_sent(team, tab, "Yes, go ahead")
  })
}

test "so is one to a message that has become a question for its writer" {
  play(() => {
    team = Team("Print 500?")
    tab = team.kenji.open_tab("/threads/{team.thread}")
    tab.click("Reply to #1")
    tab.type("Your reply", "Sounds fine")
    ask_instead(team, "Print 5000?")
    tab.reload()
    tab.click("Answer #1")
    expect_stopped(team, tab, "Sounds fine")
    expect_sent(team, tab, "Sounds fine")
  })
}

test "so is one to a question that was edited and then edited back" {
  play(() => {
    (team, tab) = begun_reply()
    for text in ["Print 5000?", "Print 500?"] { ask_instead(team, text) }
    tab.reload()
    tab.click("Answer #1")
    expect_stopped(team, tab, "Yes, go ahead")
    expect_sent(team, tab, "Yes, go ahead")
  })
}

test "one to a question that has been turned to someone else is sent, and answers nothing" {
  play(() => {
    (team, tab) = begun_reply()
    team.reword(team.maya, 1, "Print 500?", to: team.tom_id)
    tab.reload()
    tab.click("Reply to #1")
    tab.click("Send reply")
    expect team.texts() == ["Print 500?", "Yes, go ahead"]
    expect not team.shown_to(team.maya, 1).is_answered
  })
}

test "a further edit stops it again, but doesn't stop a reply that's begun afresh" {
  play(() => {
    (team, tab) = begun_reply()
    ask_instead(team, "Print 5000?")
    tab.reload()
    tab.click("Answer #1")
    expect_stopped(team, tab, "Yes, go ahead")

    ask_instead(team, "Print 6000?")
    if each(true, false) {
      tab.reload()
      tab.click("Answer #1")
      expect_stopped(team, tab, "Yes, go ahead")
      expect_sent(team, tab, "Yes, go ahead")
    } else {
      tab.click("Cancel")
      tab.click("Answer #1")
      tab.type("Your reply", "No")
      expect_sent(team, tab, "No")
    }
  })
}

test "a reply that's continued in another tab is stopped, unless it's discarded there" {
  play(() => {
    ((team, first), is_discarded) = (begun_reply(), each(true, false))
    ask_instead(team, "Print 5000?")
    tab = team.kenji.open_tab(first.address())
    tab.click("Answer #1")
    if each(false, true) {
      for text in ["Hm", ""] { tab.type("Your reply", text) }
    }

    tab.click("Continue here")
    if is_discarded {
      tab.click("Discard")
      tab.type("Your reply", "No")
      expect_sent(team, tab, "No")
    } else {
      expect_stopped(team, tab, "Yes, go ahead")
    }
  })
}

test "a reply or a mark that an edit overtakes doesn't answer the new question" {
  play(() => {
    (team, is_reply) = (Team(), each(true, false))
    team.post(team.tom, "Is Friday good?", to: team.kenji_id)
    tab = team.kenji.open_tab("/threads/{team.thread}/all")
    if is_reply {
      tab.click("Answer #2")
      tab.type("Your reply", "Yes")
    }

    tab.set_network(:late_request(2s))
    tab.click(if is_reply { "Send reply" } else { "Mark #2 as answered" })
    team.reword(team.tom, 2, "Do you approve 8,000 more?", to: team.kenji_id)
    wait(5s)
    expect not team.tom.send(Server.messages.stretch(team.thread, 2, 2))[0].is_answered
    expect tab.is_visible("Answer #2")
    if is_reply {
      expect team.texts().last() == "Yes"
    } else {
      expect tab.has_text(css("body"), "That question has been edited.")
    }
  })
}

test "a reply whose answer is lost isn't offered again after a reload" {
  play(() => {
    (team, tab) = begun_reply()
    tab.set_network(:lost_reply(1))
    tab.click("Send reply")
    tab.reload()
    wait(20s)
    tab.click("Reply to #1")
    expect tab.value("Your reply") == "" and team.texts() == ["Print 500?", "Yes, go ahead"]
  })
}

test "a reply is kept just for the form that it was typed in" {
  play(() => {
    team = Team("Shall we print five hundred of the large posters?", asks_kenji: true)
    team.post(team.maya, "The printer needs the final artwork by Thursday evening.")
    team.summarize(team.tom, 1, 2, "Posters.")
    tab = team.kenji.open_tab("/threads/{team.thread}")
    tab.click("Answer #1")
    tab.type("Your reply", "Yes")
    tab.reload()

    tab.click("What the summary of #1–2 replaces")
    tab.click(css(".originals button", text: "Answer"))
    expect tab.value("Your reply") == ""
    tab.click("Cancel")
    tab.click(css(".reading > .message button", text: "Answer"))
    expect tab.value("Your reply") == "Yes"

    for label in ["All messages", "Answer #1"] { tab.click(label) }
    expect tab.value("Your reply") == ""
  })
}

// ## Replies that earlier releases kept

// Puts "Yes" on the device as a reply to #1, just as the page has stored one. The first releases
// stored no version with it.
fn store_reply(tab: BrowserTab, has_version: Bool) {
  text = stored_part("text", "text", "", "Yes")
  version = stored_part("written_for", "number", "0", "1")
  (id, path) = ("b32f26fa-86b5-48e2-9b7c-7b255bb876df", tab.address())
  stored = `{"id":"ID","place":"PATH#reply to 1 in the thread","path":"PATH","key":"1[]","presets":[],"changes":[PARTS],"fields":{"text":[{"label":"Your reply","text":"Yes"}]},"changedAt":1803891600000}`
  parts = if has_version { Text("{text},{version}") } else { text }
  filled = stored.replace("ID", id).replace("PATH", path).replace("PARTS", parts)
  tab.store(:unsent, "stet-draft/{id}", filled)
  tab.reload()
}

fn stored_part(name: Str, kind: Str, was: Str, now: Str) -> Text {
  part = `[["NAME"],"{\"kind\":\"KIND\",\"isOptional\":false,\"names\":[],\"parts\":[],\"rowKey\":null,\"hasPassword\":false}",[0,"WAS","WAS",null,false,[]],[0,"NOW","NOW",null,false,[]]]`
  part.replace("NAME", name).replace("KIND", kind).replace("WAS", was).replace("NOW", now)
}

test "a reply that an earlier release kept comes back, and is stopped just if there was an edit" {
  play(() => {
    (team, is_edited) = (Team("Print 500?", asks_kenji: true), each(true, false))
    tab = team.kenji.open_tab("/threads/{team.thread}")
    store_reply(tab, has_version: each(true, false))
    if is_edited { ask_instead(team, "Print 5000?") }
    tab.click("Answer #1")
    expect tab.value("Your reply") == "Yes"

    // Erasing it by hand doesn't begin it afresh.
    if each(false, true) {
      for text in ["", "Yes"] { tab.type("Your reply", text) }
    }

    if is_edited { expect_stopped(team, tab, "Yes") }
    expect_sent(team, tab, "Yes")
  })
}

// ## Any order of edits, typing and moving about

type Step = edit_question | open | type | erase | cancel | reload | change_tabs | send

// What Kenji knows of his reply. He has begun one if its form is open or it has text.
data Replier {
  is_open: Bool = true,
  text: Text = "Yes, go ahead",
  has_missed_an_edit: Bool = false,
}

test "a press is stopped just if there's been an edit since the reply began, or was last stopped" (
  steps: [Step; 12],
) {
  set_time_limit(5m)
  play(() => {
    (team, tab) = begun_reply()
    var kenji = Replier {}
    for at, step in steps.list() + [Step.send] { kenji.take_step(team, tab, step, at) }
  })
}

fn Replier.take_step(edit self, team: Team, tab: BrowserTab, step: Step, at: Int) {
  match step {
    :edit_question => {
      ask_instead(team, "Print {at}?")
      @has_missed_an_edit = true
    }
    :open => @open(team, tab)
    :type | :erase => {
      @open(team, tab)
      @text = if step is :type { "Yes, {at}" } else { "" }
      tab.type("Your reply", @text)
    }
    :cancel => {
      @open(team, tab)
      tab.click("Cancel")
      (@is_open, @text) = (false, "")
    }
    :reload => {
      tab.reload()
      @is_open = false
    }
    :change_tabs => {
      for label in ["All messages", "Catch up"] { tab.click(label) }
      @is_open = false
    }
    :send => @send(team, tab, at)
  }
}

fn Replier.open(edit self, team: Team, tab: BrowserTab) {
  if not @is_open {
    tab.click(if team.shown_to(team.maya, 1).is_answered { "Reply to #1" } else { "Answer #1" })
    if @text == "" { @has_missed_an_edit = false }
    @is_open = true
  }

  expect tab.value("Your reply") == @text
}

fn Replier.send(edit self, team: Team, tab: BrowserTab, at: Int) {
  if @text == "" { @take_step(team, tab, :type, at) } else { @open(team, tab) }
  if @has_missed_an_edit {
    expect_stopped(team, tab, @text)
    @has_missed_an_edit = false
  } else {
    expect_sent(team, tab, @text)
    (@is_open, @text) = (false, "")
  }

  wait(1s)  // or the next press would be taken for half of a double click
}
