import calls { Seen }
import tasks
import test_tabs { css }
import server/scenarios { TestClient, becomes_true, kill, start, wait }
import ./catch_up
import ./catch_up { CatchUp, Undo }
import ./drafting
import ./main { play }
import ./messages
import ./summaries
import ./team { Team, questions_in_inbox, saying }

with scenarios

const dates = "We looked at both dates with the printer, and the launch is now on Monday."
const courier = "The courier can collect the boxes at any time after nine that morning."
pub const friday = "Launch is on Friday."
pub const monday = "Launch is on Monday, not Friday."

// Tom has read the two messages, and Kenji has caught up by Maya's summary of them. Ingrid, who's
// also returned with her id, has read nothing.
pub fn misled_team() -> (Team, TestClient, Text) {
  team = Team(dates)
  (ingrid, ingrid_id) = team.add_ingrid()
  team.post(team.tom, courier)
  team.catch_up(team.tom)
  team.summarize(team.maya, 1, 2, friday)
  team.catch_up(team.kenji)
  (team, ingrid, ingrid_id)
}

// These change the thread's first summary.
pub fn correct(team: Team, writer: TestClient, text: Str, is_wrong: Bool = true) {
  team.revise(writer, team.summaries()[0].id, text, is_wrong)
}

pub fn withdraw(team: Team, writer: TestClient, is_wrong: Bool = true) {
  writer.send(Server.summaries.withdraw(team.thread, team.summaries()[0].id, is_wrong))
}

fn screen(team: Team, reader: TestClient) -> CatchUp {
  reader.send(Server.catch_up.open(team.thread))
}

fn undo(team: Team, reader: TestClient, press: Undo) {
  reader.send(Server.catch_up.go_back(team.thread, press.caught_up_to, press.added))
}

pub fn outline(team: Team, reader: TestClient) -> List<Text> {
  screen(team, reader).entries.map(entry => match entry.reading {
    :message(message) => Text("#{message.number}")
    :summary(summary) => Text("{summary.text else "?"}")
    :correction(it) => correction(it.summary.text else "?", it.text_read else "withheld")
    :notice(it) => notice(it.marked_by.name, it.text_read else "withheld")
  })
}

pub fn correction(text: Str, text_read: Str) -> Text { "{text} corrects {text_read}" }

pub fn notice(name: Str, text_read: Str) -> Text { "{name} retracts {text_read}" }

// The unread messages, the words to read, and the words in full.
fn figures(team: Team, reader: TestClient) -> (Int, Int, Int) {
  backlog = screen(team, reader).backlog
  (backlog.unread, backlog.words_to_read, backlog.words_in_full)
}

test "a correction goes to who caught up by the summary, and Undo brings it back" {
  play(() => {
    (team, ingrid, _) = misled_team()
    correct(team, team.tom, monday)
    kill()
    start([])
    expect outline(team, team.kenji) == [correction(monday, friday)]
    expect figures(team, team.kenji) == (0, 6, 6)
    expect outline(team, ingrid) == [monday] and figures(team, ingrid) == (2, 6, 28)

    press = team.press(team.kenji, screen(team, team.kenji))
    expect outline(team, team.kenji).is_empty()
    undo(team, team.kenji, press)
    expect outline(team, team.kenji) == [correction(monday, friday)]
  })
}

test "only a ticked change of the text marks it wrong, and later ones don't cancel that" {
  play(() => {
    (team, _, _) = misled_team()
    correct(team, team.tom, "The launch is on Friday.", is_wrong: false)
    correct(team, team.maya, "The launch is on Friday.")
    expect outline(team, team.kenji).is_empty()

    correct(team, team.maya, monday)
    correct(team, team.tom, "Launch is on Monday.", is_wrong: false)
    expect outline(team, team.kenji) == [correction("Launch is on Monday.", friday)]

    team.catch_up(team.kenji)
    correct(team, team.maya, "Launch is on Monday at noon.")
    expect outline(team, team.kenji)
      == [correction("Launch is on Monday at noon.", "Launch is on Monday.")]
  })
}

test "going stale is no correction, and a correction covers its stretch even if another is shorter" {
  play(() => {
    (team, ingrid, _) = misled_team()
    team.reword(team.tom, 2, courier.replace("nine", "ten"))
    expect outline(team, team.kenji) == ["#2"]
    team.summarize(team.maya, 2, 2, "Collection after ten.")
    expect outline(team, team.kenji) == ["Collection after ten."]

    both = "Launch is on Monday, with collection after ten."
    correct(team, team.tom, both)
    expect outline(team, team.kenji) == [correction(both, friday)]
    expect figures(team, team.kenji) == (1, 8, 21)
    team.summarize(team.maya, 1, 2, "Monday.")
    expect outline(team, ingrid) == ["Monday."]
    expect outline(team, team.kenji) == [correction(both, friday)]
  })
}

test "a withdrawal is a notice, and its stretch is unread again, unless it's unticked" {
  play(() => {
    ((team, _, _), is_wrong) = (misled_team(), each(true, false))
    withdraw(team, team.maya, is_wrong)
    expect outline(team, team.tom).is_empty()
    if is_wrong {
      expect outline(team, team.kenji) == [notice("Maya", friday), "#1", "#2"]
      expect figures(team, team.kenji) == (2, 28, 28) and team.shown_to(team.kenji, 1).is_unread
    }

    team.summarize(team.tom, 2, 2, "Collection after nine.")
    if is_wrong {
      expect outline(team, team.kenji) == [notice("Maya", friday), "#1", "Collection after nine."]
      expect figures(team, team.kenji) == (2, 18, 28)
      team.catch_up(team.kenji)
    }

    expect outline(team, team.kenji).is_empty() and figures(team, team.kenji) == (0, 0, 0)
  })
}

test "a correction that's stale is a notice, until it's revised" {
  play(() => {
    (team, _, _) = misled_team()
    correct(team, team.tom, monday)
    team.reword(team.maya, 1, dates.replace("Monday", "Tuesday"))
    expect outline(team, team.kenji) == [notice("Tom", friday), "#1", "#2"]
    expect figures(team, team.kenji) == (2, 28, 28)

    correct(team, team.tom, "Launch is on Tuesday.", is_wrong: false)
    expect outline(team, team.kenji) == [correction("Launch is on Tuesday.", friday)]
    expect figures(team, team.kenji) == (1, 4, 19)
  })
}

test "a correction that overtakes a press is owed" {
  play(() => {
    (team, ingrid, _) = misled_team()
    hers = screen(team, ingrid)
    correct(team, team.tom, monday)
    _ = team.press(ingrid, hers)
    expect outline(team, ingrid) == [correction(monday, friday)] and figures(team, ingrid).0 == 0

    his = screen(team, team.kenji)
    correct(team, team.maya, "Launch is on Monday at noon.")
    _ = team.press(team.kenji, his)
    expect outline(team, team.kenji) == [correction("Launch is on Monday at noon.", monday)]
  })
}

test "a notice leaves my own messages read, and my answered questions Answered" {
  play(() => {
    (team, _, _) = misled_team()
    team.post(team.tom, "Kenji, shall we print five hundred of the large posters?", team.kenji_id)
    team.post(team.maya, "The printer needs the final artwork by Thursday evening at the latest.")
    team.kenji.send(Server.messages.post(team.thread, team.seen(3), saying("Yes")))
    team.summarize(team.maya, 3, 5, "Posters agreed.")
    expect outline(team, team.kenji) == ["Posters agreed.", "#3"]
    expect figures(team, team.kenji).1 == 12
    team.catch_up(team.kenji)

    team.maya.send(Server.summaries.withdraw(team.thread, team.summaries()[1].id, true))
    expect outline(team, team.kenji) == [notice("Maya", "Posters agreed."), "#3", "#4"]
    expect figures(team, team.kenji) == (2, 22, 22) and team.shown_to(team.kenji, 3).is_answered
    expect questions_in_inbox(team.kenji).is_empty()
    expect screen(team, team.kenji).backlog.questions == 0
  })
}

test "someone who's added again is still owed it, but without the text that has gone" {
  play(() => {
    (team, ingrid, ingrid_id) = misled_team()
    hers = screen(team, ingrid)
    for id in [copy team.kenji_id, copy ingrid_id] { team.remove(id) }
    correct(team, team.tom, "Launch is on Monday.")
    for id in [copy team.kenji_id, copy ingrid_id] { team.add(id) }
    _ = team.press(ingrid, hers)
    for reader in [copy team.kenji, copy ingrid] {
      expect outline(team, reader) == [correction("Launch is on Monday.", "withheld")]
    }

    team.catch_up(team.kenji)
    withdraw(team, team.maya)
    expect outline(team, team.kenji)[0] == notice("Maya", "Launch is on Monday.")
    expect outline(team, ingrid)[0] == notice("Maya", "withheld")
  })
}

test "whoever changes a summary is owed nothing so far, but is told of a later correction" {
  play(() => {
    (team, _, _) = misled_team()
    team.catch_up(team.maya)
    correct(team, team.tom, monday)
    expect outline(team, team.maya) == [correction(monday, friday)]
    correct(team, team.maya, "Launch is on Monday.", is_wrong: each(true, false))
    expect outline(team, team.maya).is_empty()
    correct(team, team.tom, "Launch is at noon.")
    expect outline(team, team.maya) == [correction("Launch is at noon.", "Launch is on Monday.")]
    withdraw(team, team.maya, is_wrong: each(true, false))
    expect outline(team, team.maya).is_empty()
  })
}

test "a notice ends the matter, unless the summary was marked wrong again before the press came" {
  play(() => {
    ((team, _, _), is_overtaken) = (misled_team(), each(true, false))
    correct(team, team.tom, monday)
    team.reword(team.maya, 1, "Tuesday.")
    with_notice = screen(team, team.kenji)
    if not is_overtaken { _ = team.press(team.kenji, with_notice) }
    correct(team, team.tom, "Launch is on Tuesday.")
    _ = team.press(team.kenji, with_notice)
    expect outline(team, team.kenji)
      == if is_overtaken { [correction("Launch is on Tuesday.", friday)] } else { [] }
  })
}

test "a press from an old screen clears no correction, and nor does undoing it" {
  play(() => {
    (team, ingrid, _) = misled_team()
    old_screen = screen(team, ingrid)
    team.catch_up(ingrid)
    correct(team, team.tom, monday)
    undo(team, ingrid, team.press(ingrid, old_screen))
    expect outline(team, ingrid) == [correction(monday, friday)]

    team.catch_up(ingrid)
    _ = team.press(ingrid, old_screen)
    expect outline(team, ingrid).is_empty()
  })
}

test "when presses race with a correction, each reader is owed it" {
  set_time_limit(2m)
  play(() => {
    (team, ingrid, _) = misled_team()
    (readers, delays) = ([copy ingrid, copy team.maya], [1ms * each(0..=20), 10ms])
    (id, screens) = (copy team.summaries()[0].id, readers.map(it => screen(team, it)))
    draft = team.tom.send(Server.drafting.revise(team.thread, id))
    publishing = Server.drafting.publish(team.thread, draft, Seen.of(2), id, "Monday", true)
    _ = simulate(only: [], () => tasks.map_index(3, i => {
      wait(delays[min(i, 1)])
      if i == 2 { team.tom.send(publishing) } else { _ = team.press(readers[i], screens[i]) }
    }))

    for reader in readers {
      expect outline(team, reader) == [correction("Monday", friday)]
    }
  })
}

// ## Through the page

test "a reader sees what changed in a correction, puts it away, and undoes that" with test_tabs {
  play(() => {
    (team, ingrid, _) = misled_team()
    correct(team, team.tom, "Launch is on Monday.")
    tab = team.kenji.open_tab("/threads/{team.thread}")
    for _ in 0..2 {
      expect tab.texts(css(".overview > *"))
        == ["You have 1 correction", "There are no unread messages. That leaves 4 words to read."]
      expect tab.texts(css(".summary .badge")) == ["Correction"]
      expect tab.texts(css(".text")) == ["Launch is on Monday."]
      tab.click("What changed")
      expect tab.has_text(css("del"), "Friday") and tab.has_text(css("ins"), "Monday")

      tab.click("I'm caught up")
      expect tab.is_visible("You're caught up") and tab.count(css(".summary")) == 0
      tab.click("Undo")
    }

    hers = ingrid.open_tab("/threads/{team.thread}")
    expect hers.texts(css(".text")) == ["Launch is on Monday."]
    expect not hers.is_visible("Correction") and not hers.is_visible("What changed")
  })
}

test "a reader sees who marked a summary wrong, what they read, and its messages" with test_tabs {
  play(() => {
    (team, _, _) = misled_team()
    withdraw(team, team.maya)
    tab = team.kenji.open_tab("/threads/{team.thread}")
    expect tab.is_visible("You have 1 correction and missed 2 messages")
    expect tab.has_text(css(".retraction"), "Maya marked it wrong. It has been withdrawn")
    expect tab.texts(css(".text")) == [friday, dates, courier]
    tab.click("I'm caught up")
    expect tab.is_visible("You're caught up") and tab.count(css(".text")) == 0
    tab.click("Undo")
    expect tab.texts(css(".text")) == [friday, dates, courier]
  })
}

test "a notice says so if the summary's revision is out of date" with test_tabs {
  play(() => {
    (team, _, _) = misled_team()
    correct(team, team.tom, monday)
    team.reword(team.maya, 1, dates.replace("Monday", "Tuesday"))
    tab = team.kenji.open_tab("/threads/{team.thread}")
    expect tab.is_visible("You have 1 correction and missed 2 messages")
    expect tab.texts(css(".retraction > p")) == [
      "Tom marked it wrong. Its revision is out of date, so the messages that it covered are unread again.",
    ]

    expect tab.texts(css(".retraction blockquote .text")) == [friday]
  })
}

test "a correction or a notice that arrives is Just in, and stops the first press" with test_tabs {
  play(() => {
    (team, _, _) = misled_team()
    if each(false, true) { team.post(team.tom, "One more thing") }
    tab = team.kenji.open_tab("/threads/{team.thread}")
    if each(false, true) { withdraw(team, team.maya) } else { correct(team, team.tom, monday) }
    expect becomes_true(5s, () => tab.has_text(css(".summary header"), "Just in"))
    expect not tab.is_visible("You're caught up")

    tab.click("I'm caught up")
    expect tab.has_text(css("body"), "Something new came in while you were reading.")
    expect screen(team, team.kenji).backlog.corrections == 1
    for _ in 0..2 {
      tab.click("I'm caught up")
      expect tab.is_visible("You're caught up")
      tab.click("Undo")
    }
  })
}

test "a press that's overtaken leaves the correction, and one that's sent twice can be undone"
    with test_tabs {
  play(() => {
    (team, ingrid, _) = misled_team()
    tab = ingrid.open_tab("/threads/{team.thread}")
    tab.set_network(:late_request(2s))
    tab.click("I'm caught up")
    correct(team, team.tom, monday)
    expect becomes_true(10s, () => tab.is_visible("You have 1 correction"))
    expect outline(team, ingrid) == [correction(monday, friday)]

    tab.set_network(:ok)
    wait(5s)
    tab.click("I'm caught up")
    tab.set_network(:lost_reply(1))
    tab.click("I'm caught up")
    expect becomes_true(30s, () => tab.is_visible("You're caught up"))
    tab.click("Undo")
    expect outline(team, ingrid) == [correction(monday, friday)]
  })
}

const box = "It was wrong: tell those who read it"

test "a revision names who would be told, and tells them unless it's unticked" with test_tabs {
  play(() => {
    ((team, _, _), is_wrong) = (misled_team(), each(true, false))
    tab = team.tom.open_tab("/threads/{team.thread}/summaries")
    tab.click("Revise the summary of #1–2")
    expect tab.is_checked(box)
    expect tab.texts(css("#to-tell")) == ["Kenji would be told, unless the text is unchanged."]
    tab.type("Summary", monday)
    if not is_wrong { tab.click(box) }
    tab.click("Publish")
    expect team.summaries()[0].text == monday
    expect outline(team, team.kenji) == if is_wrong { [correction(monday, friday)] } else { [] }
  })
}

test "so does a withdrawal, and it never names whoever is withdrawing" with test_tabs {
  play(() => {
    ((team, ingrid, _), is_wrong) = (misled_team(), each(true, false))
    team.catch_up(team.maya)
    tab = team.maya.open_tab("/threads/{team.thread}/summaries")
    tab.click("Withdraw the summary of #1–2")
    expect tab.is_checked(box) and tab.texts(css("#to-tell")) == ["Kenji would be told."]
    team.catch_up(ingrid)
    expect becomes_true(5s, () => tab.is_visible("Kenji and Ingrid would be told."))
    if not is_wrong { tab.click(box) }
    tab.click("Withdraw it")
    expect team.summaries().is_empty() and not tab.is_visible(box)
    expect outline(team, team.kenji).has(notice("Maya", friday)) == is_wrong
    expect outline(team, team.maya).is_empty()
  })
}

test "a summary that replaces none has no box, even if it began as a revision" with test_tabs {
  play(() => {
    (team, _, _) = misled_team()
    tab = team.tom.open_tab("/threads/{team.thread}/summaries")
    tab.click("Revise the summary of #1–2")
    withdraw(team, team.maya, is_wrong: false)
    expect becomes_true(5s, () => not tab.is_visible(box))
    tab.click("I've seen that it's withdrawn")
    tab.type("Summary", monday)
    tab.click("Publish")
    expect team.summaries()[0].text == monday and outline(team, team.kenji).is_empty()
  })
}
