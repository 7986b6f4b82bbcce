import calls { Seen }
import tasks
import test_tabs { css }
import server/scenarios { TestClient, becomes_true, kill, start, wait }
import ./drafting
import ./main { play }
import ./messages
import ./misled { courier, dates, friday, misled_team, monday }
import ./summaries
import ./team { Team, correction, notice, questions_in_inbox, saying, summary_of }

with scenarios

// The unread messages, the words to read, and the words in full.
fn figures(team: Team, reader: TestClient) -> (Int, Int, Int) {
  backlog = team.backlog(reader)
  (backlog.unread, backlog.words_to_read, backlog.words_in_full)
}

test "a correction goes to who caught up by the summary, and Undo brings it back" {
  play(() => {
    (team, ingrid, _) = misled_team()
    team.revise_first_summary(team.tom, monday, is_wrong: true)
    kill()
    start([])
    expect team.outline(team.kenji) == [correction(monday, friday)]
    expect figures(team, team.kenji) == (0, 6, 6)
    expect team.outline(ingrid) == [summary_of(1, 2, monday)]
      and figures(team, ingrid) == (2, 6, 28)

    press = team.press(team.kenji, team.screen(team.kenji))
    expect team.outline(team.kenji).is_empty()
    team.undo(team.kenji, press)
    expect team.outline(team.kenji) == [correction(monday, friday)]
  })
}

test "only a ticked change of the text marks it wrong, and later ones don't cancel that" {
  play(() => {
    (team, _, _) = misled_team()
    team.revise_first_summary(team.tom, "The launch is on Friday.", is_wrong: false)
    team.revise_first_summary(team.maya, "The launch is on Friday.", is_wrong: true)
    expect team.outline(team.kenji).is_empty()

    team.revise_first_summary(team.maya, monday, is_wrong: true)
    team.revise_first_summary(team.tom, "Launch is on Monday.", is_wrong: false)
    expect team.outline(team.kenji) == [correction("Launch is on Monday.", friday)]

    team.catch_up(team.kenji)
    team.revise_first_summary(team.maya, "Launch is on Monday at noon.", is_wrong: true)
    expect team.outline(team.kenji)
      == [correction("Launch is on Monday at noon.", "Launch is on Monday.")]
  })
}

test "going stale is no correction, and a correction covers its stretch even if another is shorter" {
  play(() => {
    (team, ingrid, _) = misled_team()
    team.reword(team.tom, 2, courier.replace("nine", "ten"))
    expect team.outline(team.kenji) == ["#2"]
    team.summarize(team.maya, 2, 2, "Collection after ten.")
    expect team.outline(team.kenji) == [summary_of(2, 2, "Collection after ten.")]

    both = "Launch is on Monday, with collection after ten."
    team.revise_first_summary(team.tom, both, is_wrong: true)
    expect team.outline(team.kenji) == [correction(both, friday)]
    expect figures(team, team.kenji) == (1, 8, 21)
    team.summarize(team.maya, 1, 2, "Monday.")
    expect team.outline(ingrid) == [summary_of(1, 2, "Monday.")]
    expect team.outline(team.kenji) == [correction(both, friday)]
  })
}

test "a withdrawal is a notice, and its stretch is unread again, unless it's unticked" {
  play(() => {
    ((team, _, _), is_wrong) = (misled_team(), each(true, false))
    team.withdraw_first_summary(team.maya, is_wrong)
    expect team.outline(team.tom).is_empty()
    if is_wrong {
      expect team.outline(team.kenji) == [notice("Maya", friday), "#1", "#2"]
      expect figures(team, team.kenji) == (2, 28, 28) and team.shown_to(team.kenji, 1).is_unread
    }

    team.summarize(team.tom, 2, 2, "Collection after nine.")
    if is_wrong {
      expect team.outline(team.kenji)
        == [notice("Maya", friday), "#1", summary_of(2, 2, "Collection after nine.")]
      expect figures(team, team.kenji) == (2, 18, 28)
      team.catch_up(team.kenji)
    }

    expect team.outline(team.kenji).is_empty() and figures(team, team.kenji) == (0, 0, 0)
  })
}

test "a correction that's stale is a notice, until it's revised" {
  play(() => {
    (team, _, _) = misled_team()
    team.revise_first_summary(team.tom, monday, is_wrong: true)
    team.reword(team.maya, 1, dates.replace("Monday", "Tuesday"))
    expect team.outline(team.kenji) == [notice("Tom", friday), "#1", "#2"]
    expect figures(team, team.kenji) == (2, 28, 28)

    team.revise_first_summary(team.tom, "Launch is on Tuesday.", is_wrong: false)
    expect team.outline(team.kenji) == [correction("Launch is on Tuesday.", friday)]
    expect figures(team, team.kenji) == (1, 4, 19)
  })
}

test "a correction that overtakes a press is owed" {
  play(() => {
    (team, ingrid, _) = misled_team()
    hers = team.screen(ingrid)
    team.revise_first_summary(team.tom, monday, is_wrong: true)
    _ = team.press(ingrid, hers)
    expect team.outline(ingrid) == [correction(monday, friday)] and figures(team, ingrid).0 == 0

    his = team.screen(team.kenji)
    team.revise_first_summary(team.maya, "Launch is on Monday at noon.", is_wrong: true)
    _ = team.press(team.kenji, his)
    expect team.outline(team.kenji) == [correction("Launch is on Monday at noon.", monday)]
  })
}

test "a notice leaves my own messages read, and my answered questions Answered" {
  play(() => {
    (team, _, _) = misled_team()
    team.post(team.tom, "Kenji, shall we print five hundred of the large posters?", team.kenji_id)
    team.post(team.maya, "The printer needs the final artwork by Thursday evening at the latest.")
    team.kenji.send(Server.messages.post(team.thread, team.seen(3), saying("Yes")))
    team.summarize(team.maya, 3, 5, "Posters agreed.")
    expect team.outline(team.kenji) == [summary_of(3, 5, "Posters agreed."), "#3"]
    expect figures(team, team.kenji).1 == 12
    team.catch_up(team.kenji)

    team.maya.send(Server.summaries.withdraw(team.thread, team.summaries()[1].id, true))
    expect team.outline(team.kenji) == [notice("Maya", "Posters agreed."), "#3", "#4"]
    expect figures(team, team.kenji) == (2, 22, 22) and team.shown_to(team.kenji, 3).is_answered
    expect questions_in_inbox(team.kenji).is_empty()
    expect team.backlog(team.kenji).questions == 0
  })
}

test "someone who's added again is still owed it, but without the text that has gone" {
  play(() => {
    (team, ingrid, ingrid_id) = misled_team()
    hers = team.screen(ingrid)
    for id in [copy team.kenji_id, copy ingrid_id] { team.remove(id) }
    team.revise_first_summary(team.tom, "Launch is on Monday.", is_wrong: true)
    for id in [copy team.kenji_id, copy ingrid_id] { team.add(id) }
    _ = team.press(ingrid, hers)
    for reader in [copy team.kenji, copy ingrid] {
      expect team.outline(reader) == [correction("Launch is on Monday.", "withheld")]
    }

    team.catch_up(team.kenji)
    team.withdraw_first_summary(team.maya, is_wrong: true)
    expect team.outline(team.kenji)[0] == notice("Maya", "Launch is on Monday.")
    expect team.outline(ingrid)[0] == notice("Maya", "withheld")
  })
}

test "whoever changes a summary is owed nothing so far, but is told of a later correction" {
  play(() => {
    (team, _, _) = misled_team()
    team.catch_up(team.maya)
    team.revise_first_summary(team.tom, monday, is_wrong: true)
    expect team.outline(team.maya) == [correction(monday, friday)]
    team.revise_first_summary(team.maya, "Launch is on Monday.", is_wrong: each(true, false))
    expect team.outline(team.maya).is_empty()
    team.revise_first_summary(team.tom, "Launch is at noon.", is_wrong: true)
    expect team.outline(team.maya) == [correction("Launch is at noon.", "Launch is on Monday.")]
    team.withdraw_first_summary(team.maya, is_wrong: each(true, false))
    expect team.outline(team.maya).is_empty()
  })
}

test "a notice ends the matter, unless the summary was marked wrong again before the press came" {
  play(() => {
    ((team, _, _), is_overtaken) = (misled_team(), each(true, false))
    team.revise_first_summary(team.tom, monday, is_wrong: true)
    team.reword(team.maya, 1, "Tuesday.")
    with_notice = team.screen(team.kenji)
    if not is_overtaken { _ = team.press(team.kenji, with_notice) }
    team.revise_first_summary(team.tom, "Launch is on Tuesday.", is_wrong: true)
    _ = team.press(team.kenji, with_notice)
    expect team.outline(team.kenji)
      == if is_overtaken { [correction("Launch is on Tuesday.", friday)] } else { [] }
  })
}

test "a press from an old screen clears no correction, and nor does undoing it" {
  play(() => {
    (team, ingrid, _) = misled_team()
    old_screen = team.screen(ingrid)
    team.catch_up(ingrid)
    team.revise_first_summary(team.tom, monday, is_wrong: true)
    team.undo(ingrid, team.press(ingrid, old_screen))
    expect team.outline(ingrid) == [correction(monday, friday)]

    team.catch_up(ingrid)
    _ = team.press(ingrid, old_screen)
    expect team.outline(ingrid).is_empty()
  })
}

test "when presses race with a correction, each reader is owed it" {
  set_time_limit(2m)
  play(() => {
    (team, ingrid, _) = misled_team()
    (readers, delays) = ([copy ingrid, copy team.maya], [1ms * each(0..=20), 10ms])
    (id, screens) = (copy team.summaries()[0].id, readers.map(it => team.screen(it)))
    draft = team.tom.send(Server.drafting.revise(team.thread, id))
    publishing = Server.drafting.publish(team.thread, draft, Seen.of(2), id, "Monday", true)
    _ = simulate(only: [], () => tasks.map_index(3, i => {
      wait(delays[min(i, 1)])
      if i == 2 { team.tom.send(publishing) } else { _ = team.press(readers[i], screens[i]) }
    }))

    for reader in readers {
      expect team.outline(reader) == [correction("Monday", friday)]
    }
  })
}

// ## Through the page

test "a reader sees what changed in a correction, puts it away, and undoes that" with test_tabs {
  play(() => {
    (team, ingrid, _) = misled_team()
    team.revise_first_summary(team.tom, "Launch is on Monday.", is_wrong: true)
    tab = team.kenji.open_tab("/threads/{team.thread}")
    for _ in 0..2 {
      expect tab.texts(css(".overview > *"))
        == ["You have 1 correction", "There are no unread messages. That leaves 4 words to read."]
      expect tab.texts(css(".summary .badge")) == ["Correction"]
      expect tab.texts(css(".text")) == ["Launch is on Monday."]
      tab.click("What changed")
      expect tab.has_text(css("del"), "Friday") and tab.has_text(css("ins"), "Monday")

      tab.click("I'm caught up")
      expect tab.is_visible("You're caught up") and tab.count(css(".summary")) == 0
      tab.click("Undo")
    }

    hers = ingrid.open_tab("/threads/{team.thread}")
    expect hers.texts(css(".text")) == ["Launch is on Monday."]
    expect not hers.is_visible("Correction") and not hers.is_visible("What changed")
  })
}

test "a reader sees who marked a summary wrong, what they read, and its messages" with test_tabs {
  play(() => {
    (team, _, _) = misled_team()
    team.withdraw_first_summary(team.maya, is_wrong: true)
    tab = team.kenji.open_tab("/threads/{team.thread}")
    expect tab.is_visible("You have 1 correction and missed 2 messages")
    expect tab.has_text(css(".retraction"), "Maya marked it wrong. It has been withdrawn")
    expect tab.texts(css(".text")) == [friday, dates, courier]
    tab.click("I'm caught up")
    expect tab.is_visible("You're caught up") and tab.count(css(".text")) == 0
    tab.click("Undo")
    expect tab.texts(css(".text")) == [friday, dates, courier]
  })
}

test "a notice says so if the summary's revision is out of date" with test_tabs {
  play(() => {
    (team, _, _) = misled_team()
    team.revise_first_summary(team.tom, monday, is_wrong: true)
    team.reword(team.maya, 1, dates.replace("Monday", "Tuesday"))
    tab = team.kenji.open_tab("/threads/{team.thread}")
    expect tab.is_visible("You have 1 correction and missed 2 messages")
    expect tab.texts(css(".retraction > p")) == [
      "Tom marked it wrong. Its revision is out of date, so the messages that it covered are unread again.",
    ]

    expect tab.texts(css(".retraction blockquote .text")) == [friday]
  })
}

test "a press that's overtaken leaves the correction, and one that's sent twice can be undone"
    with test_tabs {
  play(() => {
    (team, ingrid, _) = misled_team()
    tab = ingrid.open_tab("/threads/{team.thread}")
    tab.set_network(:late_request(2s))
    tab.click("I'm caught up")
    team.revise_first_summary(team.tom, monday, is_wrong: true)
    expect becomes_true(10s, () => tab.is_visible("You have 1 correction"))
    expect team.outline(ingrid) == [correction(monday, friday)]

    tab.set_network(:ok)
    wait(5s)
    tab.click("I'm caught up")
    tab.set_network(:lost_reply(1))
    tab.click("I'm caught up")
    expect becomes_true(30s, () => tab.is_visible("You're caught up"))
    tab.click("Undo")
    expect team.outline(ingrid) == [correction(monday, friday)]
  })
}

const box = "It was wrong: tell those who read it"

test "a revision names who would be told, and tells them unless it's unticked" with test_tabs {
  play(() => {
    ((team, _, _), is_wrong) = (misled_team(), each(true, false))
    tab = team.tom.open_tab("/threads/{team.thread}/summaries")
    tab.click("Revise the summary of #1–2")
    expect tab.is_checked(box)
    expect tab.texts(css("#to-tell")) == ["Kenji would be told, unless the text is unchanged."]
    tab.type("Summary", monday)
    if not is_wrong { tab.click(box) }
    tab.click("Publish")
    expect team.summaries()[0].text == monday
    expect team.outline(team.kenji) == if is_wrong { [correction(monday, friday)] } else { [] }
  })
}

test "so does a withdrawal, and it never names whoever is withdrawing" with test_tabs {
  play(() => {
    ((team, ingrid, _), is_wrong) = (misled_team(), each(true, false))
    team.catch_up(team.maya)
    tab = team.maya.open_tab("/threads/{team.thread}/summaries")
    tab.click("Withdraw the summary of #1–2")
    expect tab.is_checked(box) and tab.texts(css("#to-tell")) == ["Kenji would be told."]
    team.catch_up(ingrid)
    expect becomes_true(5s, () => tab.is_visible("Kenji and Ingrid would be told."))
    if not is_wrong { tab.click(box) }
    tab.click("Withdraw it")
    expect team.summaries().is_empty() and not tab.is_visible(box)
    expect team.outline(team.kenji).has(notice("Maya", friday)) == is_wrong
    expect team.outline(team.maya).is_empty()
  })
}

test "a summary that replaces none has no box, even if it began as a revision" with test_tabs {
  play(() => {
    (team, _, _) = misled_team()
    tab = team.tom.open_tab("/threads/{team.thread}/summaries")
    tab.click("Revise the summary of #1–2")
    team.withdraw_first_summary(team.maya, is_wrong: false)
    expect becomes_true(5s, () => not tab.is_visible(box))
    tab.click("I've seen that it's withdrawn")
    tab.type("Summary", monday)
    tab.click("Publish")
    expect team.summaries()[0].text == monday and team.outline(team.kenji).is_empty()
  })
}
