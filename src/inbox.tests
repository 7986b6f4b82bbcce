import test_tabs { css }
import server/scenarios { becomes_true, wait }
import ./main { play }
import ./misled { misled_team, monday }
import ./people { invited }
import ./team { Team, opening, saying }
import ./projects
import ./threads

with scenarios, test_tabs

test "the inbox adds up what a client missed, across their own projects only" {
  play(() => {
    team = Team("Shall we launch the new site this week?")
    team.post(team.tom, "Is Friday good?", to: team.kenji_id)
    team.post(team.tom, "Can you book it?", to: team.maya_id)
    team.summarize(team.maya, 1, 3, "Launching soon.")
    for (name, is_kenjis) in [("Packaging", true), ("Another client", false)] {
      wait(1m)
      project = team.maya.send(Server.projects.create(opening(name, "-").title))
      if is_kenjis {
        team.maya.send(Server.projects.add_member(project, team.kenji_id))
      }

      _ = team.maya.send(
        Server.threads.start(project, opening("{name} news", "The boxes are here."))
      )
    }

    tab = team.kenji.open_tab("/")
    expect tab.is_visible("You missed 4 messages in 2 threads. Catch up in 9 words instead of 19.")
    expect tab.texts(css(".questions .text")) == ["Is Friday good?"]
    expect tab.texts(css(".behind h3")) == ["Packaging news", "Launch"]
    expect tab.texts(css(".behind .badge")) == ["1 unread", "1 question for you", "3 unread"]
    expect tab.texts(css(".to-read")) == ["4 words", "5 words instead of 15"]

    tab.click("Launch")
    tab.click("I'm caught up")
    tab.click("Back to your inbox")
    expect tab.is_visible("You missed 1 message in 1 thread. That's 4 words.")
    expect tab.texts(css(".quiet h3")) == ["Launch"] and tab.count(css(".questions li")) == 1
  })
}

test "the oldest question comes first, and so does the thread with the newest message" {
  play(() => {
    team = Team()
    wait(1m)
    logo = team.maya.send(Server.threads.start(team.project, opening("Logo", "Here it is.")))
    for (thread, text) in [
      (copy team.thread, "First?"),
      (logo, "Second?"),
      (copy team.thread, "Third?"),
    ] {
      wait(1m)
      team.tom.send(Server.messages.post(thread, none, saying(text, to: team.kenji_id)))
    }

    tab = team.kenji.open_tab("/")
    expect tab.texts(css(".questions .text")) == ["First?", "Second?", "Third?"]
    expect tab.texts(css(".behind h3")) == ["Launch", "Logo"]

    tab.click("Launch")
    tab.click("Mark #2 as answered")
    tab.click("I'm caught up")
    tab.click("Inbox")
    expect tab.texts(css(".questions .text")) == ["Second?", "Third?"]
  })
}

test "the inbox has the eight latest threads that are read, and the project's list has them all" {
  play(() => {
    team = Team()
    team.catch_up(team.kenji)
    for number in 1..=9 {
      wait(1m)
      _ = team.kenji.send(Server.threads.start(team.project, opening("T{number}", "Hello")))
    }

    newest_first = List.filled_by(9, at => Text("T{9 - at}"))
    tab = team.kenji.open_tab("/projects/{team.project}")
    expect tab.texts(css(".threads h3")) == newest_first + [Text("Launch")]
    tab.click("Inbox")
    expect tab.texts(css(".quiet h3")) == newest_first[..8]
    tab.click("T9")
    expect tab.texts(css("h1")) == ["T9"] and tab.address().ends_with("/all#message-1")
  })
}

test "staff are told of a stale summary, and clients aren't" {
  play(() => {
    team = Team()
    team.summarize(team.tom, 1, 1, "Hi")
    (office, client) = (team.tom.open_tab("/"), team.kenji.open_tab("/"))
    expect office.texts(css(".needs .badge")) == ["1 unread"]
    team.reword(team.maya, 1, "Good morning")
    expect becomes_true(5s, () => office.is_visible("1 stale summary"))
    expect client.texts(css(".needs .badge")) == ["1 unread"]
  })
}

test "a newcomer's inbox is empty" {
  play(() => {
    tab = invited("Ingrid").0.open_tab("/")
    expect tab.is_visible("You're caught up on everything.")
      and tab.is_visible("Go to your projects")
  })
}

test "a thread with a correction isn't caught up on, and comes before one with newer messages" {
  play(() => {
    (team, _, _) = misled_team()
    tab = team.kenji.open_tab("/")
    expect tab.is_visible("You're caught up on everything.")
    team.revise_first_summary(team.tom, monday, is_wrong: true)
    expect becomes_true(
      5s,
      () => tab.is_visible("You have 1 correction in 1 thread. That's 6 words."),
    )
    expect tab.count(css(".quiet")) == 0

    wait(1m)
    _ = team.maya.send(Server.threads.start(team.project, opening("Logo", "Here it is.")))
    for address in [Text("/"), "/projects/{team.project}"] {
      tab.visit(address)
      expect tab.texts(css(".threads h3")) == ["Launch", "Logo"]
      expect tab.texts(css(".needs .badge")) == ["1 correction", "1 unread"]
    }

    tab.click("Launch")
    expect tab.is_visible("You have 1 correction")
  })
}

test "a notice counts as a correction, and each summary counts once" {
  play(() => {
    (team, _, _) = misled_team()
    team.post(team.maya, "The artwork is due on Thursday.")
    team.summarize(team.maya, 3, 3, "Artwork Friday.")
    team.catch_up(team.kenji)
    team.revise_first_summary(team.tom, monday, is_wrong: true)
    team.withdraw_first_summary(team.maya, is_wrong: true)
    team.revise_first_summary(team.tom, "Artwork Thursday.", is_wrong: true)
    tab = team.kenji.open_tab("/")
    expect tab.texts(css(".needs .badge")) == ["2 corrections", "2 unread"]
    expect tab.is_visible(
      "You have 2 corrections and missed 2 messages in 1 thread. That's 30 words."
    )
  })
}
