import tasks
import test_tabs { BrowserTab, css }
import server/scenarios { TestClient, becomes_true, consistently, kill, start, wait }
import ./inbox
import ./main { play }
import ./messages
import ./people
import ./projects
import ./team { Team, opening, saying, summary_of }
import ./threads

with scenarios, test_tabs

const five = "Shall we print five hundred posters?"
const six = "Shall we print six hundred posters?"

// Maya has begun "Launch" with a question for Kenji. Ingrid is also returned, with her id.
fn asking_team() -> (Team, TestClient, Text) {
  team = Team(five, asks_kenji: true)
  (ingrid, ingrid_id) = team.add_ingrid()
  (team, ingrid, ingrid_id)
}

fn rows(asker: TestClient) -> List<(Text, Status)> {
  asker.send(Server.inbox.open()).waiting_on.map(it => (it.asked.name, it.status))
}

fn badges(tab: BrowserTab) -> List<Text> { tab.texts(css(".waiting-on .badge")) }

fn comes_to_say(tab: BrowserTab, badge: Str) -> Bool {
  becomes_true(5s, () => badges(tab) == [badge])
}

test "a question is listed for its author alone, and changes none of her counts" {
  play(() => {
    (team, _, _) = asking_team()
    wait(3h)
    tab = team.maya.open_tab("/")
    expect tab.texts(css(".waiting-on .cover")) == ["You asked Kenji in Launch · 3 hours ago"]
    expect tab.texts(css(".waiting-on .text")) == [five]
    expect tab.is_visible("You're caught up on everything.")
    expect tab.texts(css("main h2")) == ["Waiting on others", "Recently read"]
    expect tab.count(css(".needs .badge")) == 0
    for other in [copy team.tom, copy team.kenji] {
      expect not other.open_tab("/").is_visible("Waiting on others")
    }

    team.post(team.tom, "Good question")
    expect becomes_true(5s, () => tab.texts(css(".needs .badge")) == ["1 unread"])
    expect tab.texts(css("main h2")) == ["To catch up on", "Waiting on others"]

    tab.click(css(".waiting-on a"))
    expect tab.address() == "/threads/{team.thread}/all?from=1#message-1"
    tab.click("Inbox")
    expect tab.texts(css(".needs .badge")) == ["1 unread"]
  })
}

test "a row leads to its message, even in the middle of a long thread" {
  play(() => {
    team = Team()
    for number in 2..=130 {
      team.post(team.maya, "Message {number}", to: if number == 20 { team.tom_id } else { none })
    }

    tab = team.maya.open_tab("/")
    tab.click(css(".waiting-on a"))
    expect tab.address().ends_with("#message-20")
    expect tab.texts(css("#message-20 .text")) == ["Message 20"]
  })
}

test "a row goes when the person asked answers, and an edit brings it back" {
  play(() => {
    (team, ingrid, _) = asking_team()
    tab = team.maya.open_tab("/")
    ingrid.send(Server.messages.post(team.thread, team.seen(1), saying("I think so.")))
    expect rows(team.maya) == [("Kenji", :not_seen)]
    team.kenji.send(Server.messages.post(team.thread, team.seen(1), saying("Yes.")))
    expect becomes_true(5s, () => not tab.is_visible("Waiting on others"))
    expect tab.count(css(".waiting-on")) == 0

    team.reword(team.maya, 1, six, to: team.kenji_id)
    expect becomes_true(5s, () => tab.texts(css(".waiting-on .text")) == [six])
    expect badges(tab) == ["Not seen yet"]
    team.catch_up(team.kenji)
    expect comes_to_say(tab, "Seen")
    team.kenji.send(Server.messages.mark_answered(team.thread, team.seen(1)))
    expect becomes_true(5s, () => not tab.is_visible("Waiting on others"))
  })
}

test "someone who's out of the project is sent nothing of their question, until they're back" {
  play(() => {
    (team, _, _) = asking_team()
    tab = team.maya.open_tab("/")
    team.tom.send(Server.projects.remove_member(team.project, team.maya_id))
    expect becomes_true(5s, () => not tab.is_visible("Waiting on others"))
    sent = team.maya.post_call(Server.inbox.open())
    expect sent.status() == 200
    for secret in [Text("Launch"), "posters", "Kenji", copy team.thread] {
      expect not sent.contains(secret)
    }

    team.tom.send(Server.projects.add_member(team.project, team.maya_id))
    expect becomes_true(5s, () => tab.texts(css(".waiting-on .text")) == [five])
  })
}

test "it's seen once the person asked has caught up, and their Undo takes that back" {
  play(() => {
    (team, ingrid, _) = asking_team()
    (hers, his) = (team.maya.open_tab("/"), team.kenji.open_tab("/threads/{team.thread}"))
    for other in [ingrid, copy team.tom, copy team.maya] { team.catch_up(other) }
    expect consistently(5s, () => badges(hers) == ["Not seen yet"])
    his.click("I'm caught up")
    expect comes_to_say(hers, "Seen")
    his.click("Undo")
    expect comes_to_say(hers, "Not seen yet")
    his.click("I'm caught up")
    expect comes_to_say(hers, "Seen")

    kill()
    start([])
    expect badges(team.maya.open_tab("/")) == ["Seen"]
  })
}

test "a press that an edit overtakes doesn't mark the new wording as seen" {
  play(() => {
    (team, _, _) = asking_team()
    (hers, his) = (team.maya.open_tab("/"), team.kenji.open_tab("/threads/{team.thread}"))
    his.set_network(:late_request(2s))
    his.click("I'm caught up")
    team.reword(team.maya, 1, six, to: team.kenji_id)
    expect consistently(10s, () => badges(hers) == ["Not seen yet"])
    expect team.screen(team.kenji).caught_up_to == 1
    expect hers.texts(css(".waiting-on .text")) == [six]
  })
}

test "however a press and an edit race, the new wording isn't seen" {
  set_time_limit(2m)
  play(() => {
    (team, _, _) = asking_team()
    (screen, delay) = (team.screen(team.kenji), 2ms * each(0..=10))
    _ = simulate(only: [], () => tasks.map_index(2, i => {
      if i == 0 { return team.reword(team.maya, 1, six, to: team.kenji_id) }
      wait(delay)
      _ = team.press(team.kenji, screen)
    }))

    expect rows(team.maya) == [("Kenji", :not_seen)]
  })
}

test "those not seen yet come first, and then the oldest, across projects" {
  play(() => {
    (team, _, ingrid_id) = asking_team()
    other = team.maya.send(Server.projects.create("Packaging"))
    team.maya.send(Server.projects.add_member(other, ingrid_id))
    _ = team.maya.send(Server.threads.start(other, opening("Boxes", "Red?", to: ingrid_id)))
    team.post(team.maya, "Is the van booked?", to: team.tom_id)
    (tab, names) = (team.maya.open_tab("/"), css(".waiting-on strong"))
    expect tab.texts(names) == ["Kenji", "Ingrid", "Tom"]
    team.catch_up(team.kenji)
    expect becomes_true(5s, () => tab.texts(names) == ["Ingrid", "Tom", "Kenji"])
    team.reword(team.maya, 1, six, to: team.kenji_id)
    expect becomes_true(5s, () => tab.texts(names) == ["Kenji", "Ingrid", "Tom"])

    // Someone who has left is among the rest, even if they never saw it.
    team.maya.send(Server.projects.remove_member(other, ingrid_id))
    expect rows(team.maya) == [("Kenji", :not_seen), ("Tom", :not_seen), ("Ingrid", :left_project)]
    for reader in [copy team.tom, copy team.kenji] { team.catch_up(reader) }
    expect rows(team.maya) == [("Kenji", :seen), ("Ingrid", :left_project), ("Tom", :seen)]
  })
}

test "a notice that makes the question unread again leaves it seen" {
  play(() => {
    (team, _, _) = asking_team()
    team.post(team.tom, "The courier can collect the boxes at any time after nine that morning.")
    team.summarize(team.tom, 1, 2, "Collection after nine.")
    expect team.outline(team.kenji) == [summary_of(1, 2, "Collection after nine."), "#1"]
    team.catch_up(team.kenji)
    team.withdraw_first_summary(team.tom, is_wrong: true)
    backlog = team.backlog(team.kenji)
    expect (backlog.corrections, backlog.unread) == (1, 2)
    expect badges(team.maya.open_tab("/")) == ["Seen"]
  })
}

test "a row follows who's in the project, and whom the question asks" {
  play(() => {
    (team, _, _) = asking_team()
    tab = team.maya.open_tab("/")
    for reader in [copy team.kenji, copy team.tom] { team.catch_up(reader) }
    team.remove(team.kenji_id)
    expect comes_to_say(tab, "No longer in the project")
    team.add(team.kenji_id)
    expect comes_to_say(tab, "Seen")
    team.maya.send(Server.people.set_disabled(team.kenji_id, true))
    expect rows(team.maya) == [("Kenji", :seen)]

    team.reword(team.maya, 1, five, to: team.tom_id)
    expect comes_to_say(tab, "Not seen yet") and tab.texts(css(".waiting-on strong")) == ["Tom"]
    team.reword(team.maya, 1, five)
    expect becomes_true(5s, () => not tab.is_visible("Waiting on others"))
  })
}

test "a client's list doesn't say what has been seen, by its words or by its order" {
  play(() => {
    (team, ingrid, ingrid_id) = asking_team()
    for id in [copy team.tom_id, ingrid_id, copy team.maya_id] {
      team.post(team.kenji, "Which paper?", to: id)
    }

    team.catch_up(ingrid)
    (tab, names) = (team.kenji.open_tab("/"), css(".waiting-on strong"))
    expect tab.texts(names) == ["Tom", "Ingrid", "Maya"] and badges(tab) == []
    team.remove(team.tom_id)
    expect comes_to_say(tab, "No longer in the project")
    expect tab.texts(names) == ["Ingrid", "Maya", "Tom"]
  })
}
