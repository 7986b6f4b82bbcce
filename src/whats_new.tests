// What arrives during a catch-up is marked "Just in", and stops the first "I'm caught up".
import test_tabs { css }
import server/scenarios { becomes_true, wait }
import ./main { play }
import ./misled { misled_team, monday }
import ./team { Team, busy_team, filler }

with scenarios, test_tabs

test "a message that arrives during a catch-up isn't marked as read unnoticed" {
  play(() => {
    team = Team()
    tab = team.kenji.open_tab("/threads/{team.thread}")
    team.post(team.tom, "One more thing")
    expect becomes_true(5s, () => tab.is_visible("Just in"))
    tab.click("I'm caught up")
    expect tab.has_text(css("body"), "Something new came in while you were reading.")
    expect team.outline(team.kenji) == ["#1", "#2"]

    // This press is slow to arrive, and another message overtakes it.
    tab.set_network(:late_request(2s))
    tab.click("I'm caught up")
    team.post(team.tom, "And another")
    expect becomes_true(10s, () => tab.texts(css(".text")) == ["And another"])
  })
}

test "on a screen that had nothing unread, a second message stops the first press" {
  play(() => {
    team = Team()
    team.catch_up(team.kenji)
    tab = team.kenji.open_tab("/threads/{team.thread}")
    for text in ["One more thing", "And another"] {
      team.post(team.maya, text)
      expect becomes_true(5s, () => tab.is_visible(text))
    }

    expect tab.texts(css(".message .badge")) == ["Just in", "Just in"]
    tab.click("I'm caught up")
    expect tab.has_text(css("body"), "Something new came in while you were reading.")
    expect team.outline(team.kenji) == ["#2", "#3"]
    tab.click("I'm caught up")
    expect tab.is_visible("You're caught up")
  })
}

test "an edit that arrives while the reader is answering isn't marked as read unnoticed" {
  play(() => {
    team = Team("We launch on Friday.")
    team.post(team.tom, "Is that good?", to: team.kenji_id)
    tab = team.kenji.open_tab("/threads/{team.thread}")
    tab.set_network(:late_request(2s))
    tab.click("Mark #2 as answered")
    team.reword(team.maya, 1, "We launch on Monday.")
    wait(5s)
    tab.set_network(:ok)
    tab.click("I'm caught up")
    expect team.outline(team.kenji) == ["#1", "#2"]
  })
}

test "a reader whose summary is withdrawn is told before its messages are marked as read" {
  play(() => {
    team = Team("We launch on Friday.")
    team.summarize(team.tom, 1, 1, "Thursday")
    tab = team.kenji.open_tab("/threads/{team.thread}")
    team.withdraw_first_summary(team.tom, is_wrong: false)
    wait(5s)
    tab.click("I'm caught up")
    expect team.outline(team.kenji) == ["#1"]
    expect tab.is_visible("Just in")
  })
}

test "a message that comes back, after a summary had taken its place, stops a press again" {
  play(() => {
    team = Team("We launch on Friday.")
    tab = team.kenji.open_tab("/threads/{team.thread}")
    team.summarize(team.tom, 1, 1, "Thursday")
    wait(5s)
    tab.click("I'm caught up")
    team.withdraw_first_summary(team.tom, is_wrong: false)
    wait(5s)
    tab.click("I'm caught up")
    expect team.outline(team.kenji) == ["#1"] and not tab.is_visible("Just in")
    tab.click("I'm caught up")
    expect tab.is_visible("You're caught up")
  })
}

test "a correction or a notice that arrives is Just in, and stops the first press" {
  play(() => {
    (team, _, _) = misled_team()
    if each(false, true) { team.post(team.tom, "One more thing") }
    tab = team.kenji.open_tab("/threads/{team.thread}")
    if each(false, true) {
      team.withdraw_first_summary(team.maya, is_wrong: true)
    } else {
      team.revise_first_summary(team.tom, monday, is_wrong: true)
    }

    expect becomes_true(5s, () => tab.has_text(css(".summary header"), "Just in"))
    expect not tab.is_visible("You're caught up")

    tab.click("I'm caught up")
    expect tab.has_text(css("body"), "Something new came in while you were reading.")
    expect team.backlog(team.kenji).corrections == 1
    for _ in 0..2 {
      tab.click("I'm caught up")
      expect tab.is_visible("You're caught up")
      tab.click("Undo")
    }
  })
}

// ## Anything that arrives, at any time

type Arrival = nothing | message | rewording | summary | revision | withdrawal
type Timing = while_idle | before_answering | while_answering

test "the first press is stopped just when the catch-up has gained something" {
  set_time_limit(2m)
  play(() => {
    team = busy_team()
    team.summarize(team.maya, 1, 2, filler(5))
    tab = team.kenji.open_tab("/threads/{team.thread}")
    (arrival, timing) = (each(Arrival.all), each(Timing.all))
    if timing is :while_answering {
      tab.set_network(:late_request(2s))
      tab.click("Mark #4 as answered")
    }

    arrive(team, arrival)
    wait(5s)
    tab.set_network(:ok)
    if timing is :before_answering { tab.click("Mark #4 as answered") }
    expect (tab.count(css(".badge", text: "Just in")) > 0) == (arrival is not :nothing)

    tab.click("I'm caught up")
    if arrival is not :nothing {
      expect tab.has_text(css("body"), "Something new came in while you were reading.")
      expect team.screen(team.kenji).caught_up_to == 0
      tab.click("I'm caught up")
    }

    expect tab.is_visible("You're caught up")
  })
}

fn arrive(team: Team, arrival: Arrival) {
  match arrival {
    :nothing => {}
    :message => team.post(team.tom, "One more thing")
    :rewording => team.reword(team.tom, 3, "Changed")
    :summary => team.summarize(team.tom, 5, 6, "Short")
    :revision => team.revise_first_summary(team.tom, "Corrected", is_wrong: false)
    :withdrawal => team.withdraw_first_summary(team.tom, is_wrong: false)
  }
}
