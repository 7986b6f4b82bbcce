import calls { Seen }
import test_tabs { css }
import server/scenarios { TestClient, becomes_true, kill, start, wait }
import ./main { play }
import ./messages
import ./team { Team, busy_team, filler, questions_in_inbox, saying, summary_of }

with scenarios

test "each reader gets their own shortest mix, in the thread's order" {
  play(() => {
    team = busy_team()
    team.summarize(team.maya, 1, 2, filler(9))
    team.summarize(team.maya, 4, 6, filler(8))
    team.summarize(team.tom, 1, 6, filler(30))
    (early, late) = (summary_of(1, 2, filler(9)), summary_of(4, 6, filler(8)))
    expect team.outline(team.kenji) == [early, "#3", late, "#4"]
    expect team.backlog(team.kenji)
      == Backlog { unread: 6, questions: 1, words_in_full: 60, words_to_read: 37 }

    // Maya wrote the first message, and Tom all the others.
    expect team.outline(team.maya) == [early, "#3", late]
    expect team.outline(team.tom) == [early]
  })
}

test "an edit takes a summary out of the mix, and is unread for those who'd caught up" {
  play(() => {
    team = busy_team()
    team.summarize(team.maya, 1, 6, filler(5))
    team.catch_up(team.maya)
    team.reword(team.tom, 2, "Changed")
    expect team.outline(team.kenji) == ["#1", "#2", "#3", "#4", "#5", "#6"]
    expect team.outline(team.maya) == ["#2"]
  })
}

test "catching up covers only what the screen had, and lasts through a restart" {
  play(() => {
    team = busy_team()
    seen = team.screen(team.maya).newest
    team.post(team.kenji, "One more thing")
    team.reword(team.tom, 2, "Changed")
    _ = team.maya.send(Server.catch_up.finish(team.thread, Seen.of(seen)))
    kill()
    start([])
    expect team.outline(team.maya) == ["#2", "#7"]
    expect team.outline(team.kenji) == ["#1", "#2", "#3", "#4", "#5", "#6"]
  })
}

test "a late request can't move a reader back, and none can move them ahead of the thread" {
  play(() => {
    team = busy_team()
    team.maya.send(Server.catch_up.go_back(team.thread, 6))
    expect team.outline(team.maya) == ["#2", "#3", "#4", "#5", "#6"]
    team.catch_up(team.maya)
    _ = team.maya.send(Server.catch_up.finish(team.thread, Seen.of(2)))
    expect team.outline(team.maya).is_empty()
    expect team.maya.send(Server.catch_up.finish(team.thread, Seen.of(7))) fails e
      and e.kind is :invalid
  })
}

test "a question stays until the person who was asked replies to it, or says it's answered" {
  play(() => {
    team = busy_team()
    team.catch_up(team.kenji)
    team.maya.send(Server.messages.post(team.thread, team.seen(4), saying("I think so")))
    team.post(team.kenji, "Good morning")
    team.catch_up(team.kenji)
    expect team.outline(team.kenji) == ["#4"]
    expect team.maya.send(Server.messages.mark_answered(team.thread, team.seen(4))) fails e
      and e.message == "That isn't a question for you."

    if each(true, false) {
      team.kenji.send(Server.messages.post(team.thread, team.seen(4), saying("Yes")))
    } else {
      team.kenji.send(Server.messages.mark_answered(team.thread, team.seen(4)))
    }

    expect team.outline(team.kenji).is_empty()
    expect team.tom.send(Server.messages.stretch(team.thread, 4, 4))[0].is_answered
  })
}

test "an edit reopens an answered question, until the new wording is answered" {
  play(() => {
    team = Team(filler(10))
    team.post(team.tom, "Is Friday good?", to: team.kenji_id)
    team.kenji.send(Server.messages.post(team.thread, team.seen(2), saying("Yes")))
    team.reword(team.tom, 2, "Is Friday good?", to: team.kenji_id)
    expect team.shown_to(team.tom, 2).is_answered

    team.reword(team.tom, 2, "Do you approve 8,000 more?", to: team.kenji_id)
    expect not team.shown_to(team.tom, 2).is_answered
    expect not team.shown_to(team.kenji, 2).is_answered

    team.summarize(team.maya, 1, 3, "Costs")
    team.catch_up(team.kenji)
    if each(false, true) {
      kill()
      start([])
    }

    expect questions_in_inbox(team.kenji) == ["Do you approve 8,000 more?"]
    expect team.outline(team.kenji) == ["#2"]

    team.kenji.send(Server.messages.mark_answered(team.thread, team.seen(2)))
    expect questions_in_inbox(team.kenji).is_empty() and team.outline(team.kenji).is_empty()
  })
}

test "a question that's turned to someone else and back is open again" {
  play(() => {
    team = Team()
    (ingrid, ingrid_id) = team.add_ingrid()
    team.post(team.tom, "Is Friday good?", to: team.kenji_id)
    team.kenji.send(Server.messages.mark_answered(team.thread, team.seen(2)))
    team.reword(team.tom, 2, "Is Friday good?", to: ingrid_id)
    ingrid.send(Server.messages.mark_answered(team.thread, team.seen(2)))
    team.reword(team.tom, 2, "Is Friday good?", to: team.kenji_id)

    team.catch_up(team.kenji)
    expect not team.shown_to(team.tom, 2).is_answered
    expect questions_in_inbox(team.kenji) == ["Is Friday good?"]
    expect questions_in_inbox(ingrid).is_empty()
  })
}

test "a message that an edit turns into a question is shown in full, even under a summary" {
  play(() => {
    team = busy_team()
    team.reword(team.tom, 2, filler(10), to: team.maya_id)
    team.summarize(team.tom, 1, 6, filler(5))
    expect team.outline(team.maya) == [summary_of(1, 6, filler(5)), "#2"]
  })
}

// ## Through the page

test "a client reads a summary, opens it, answers a question and is caught up" with test_tabs {
  play(() => {
    team = Team("Shall we launch the new site this week?")
    team.post(team.tom, "The checkout still needs two more days of testing.")
    team.post(team.tom, "Is Friday good?", to: team.kenji_id)
    team.post(team.maya, "I'll book the hosting.")
    team.summarize(team.maya, 1, 3, "Launch after testing.")

    tab = team.kenji.open_tab("/threads/{team.thread}")
    expect tab.is_visible("You missed 4 messages")
    expect tab.texts(css(".overview p"))
      == ["Read 10 words instead of 24. 1 question for you, in full."]
    expect tab.is_visible("58% shorter")
      and tab.attribute(css(".saving .kept"), "style")?.contains("42%") == true
    expect tab.texts(css(".text"))
      == ["Launch after testing.", "Is Friday good?", "I'll book the hosting."]

    expect tab.is_visible("Replaces 3 messages (20 words)")
    tab.click("What the summary of #1–3 replaces")
    expect tab.texts(css(".originals .text")) == team.texts()[..3]

    tab.click("I'm caught up")
    expect tab.is_visible("You're caught up")
      and tab.is_visible("You still have 1 question to answer.")
    expect tab.texts(css(".text")) == ["Is Friday good?"]
    tab.click("Answer #3")
    tab.type("Your reply", "It is.")
    tab.click("Send reply")
    expect tab.count(css(".text")) == 0 and tab.is_visible("Your reply has been sent.")
  })
}

test "a summary that goes stale while it's being read gives way to the messages" with test_tabs {
  play(() => {
    team = Team("We will launch on Friday morning.")
    team.summarize(team.tom, 1, 1, "Friday")
    tab = team.kenji.open_tab("/threads/{team.thread}")
    expect tab.texts(css(".text")) == ["Friday"]
    team.reword(team.maya, 1, "We will launch on Monday.")
    expect becomes_true(5s, () => tab.texts(css(".text")) == ["We will launch on Monday."])
    expect tab.is_visible("That's 5 words, and no summary would make it shorter.")
  })
}

test "leaving straight after catching up raises no doubt that it was saved" with test_tabs {
  play(() => {
    team = Team()
    tab = team.kenji.open_tab("/threads/{team.thread}")
    tab.click("I'm caught up")
    tab.reload()
    expect tab.is_visible("You're caught up")
    expect not tab.has_text(css("body"), "may not have been saved")
  })
}

test "a reader can compare an edited message with the wording that they read" with test_tabs {
  play(() => {
    team = Team("We launch on Thursday.")
    team.reword(team.maya, 1, "We launch on Friday.")
    team.catch_up(team.kenji)
    team.reword(team.maya, 1, "We launch on Sunday.")
    team.reword(team.maya, 1, "We launch on Monday.")

    tab = team.kenji.open_tab("/threads/{team.thread}")
    expect tab.texts(css(".text")) == ["We launch on Monday."]
    tab.click("What changed")
    expect tab.has_text(css("del"), "Friday") and tab.has_text(css("ins"), "Monday")

    // Tom never read it, and Maya wrote it.
    for other in [copy team.tom, copy team.maya] {
      expect other.send(Server.messages.stretch(team.thread, 1, 1))[0].text_before is none
    }
  })
}

test "a question can have a reply open both in the catch-up and under its summary" with test_tabs {
  play(() => {
    team = busy_team()
    team.summarize(team.maya, 1, 6, filler(5))
    tab = team.kenji.open_tab("/threads/{team.thread}")
    tab.click("Answer #4")
    tab.click("What the summary of #1–6 replaces")
    tab.click("Answer #4")
    expect tab.count(css("textarea")) == 2
  })
}
