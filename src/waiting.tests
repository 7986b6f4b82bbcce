import test_tabs { css }
import server/scenarios { TestClient, becomes_true, wait }
import ./inbox
import ./main { play }
import ./messages
import ./projects
import ./team { Team, saying }
import ./threads

with scenarios, test_tabs

const five = "Shall we print five hundred posters?"
const six = "Shall we print six hundred posters?"

// Maya has begun "Launch" with a question for Kenji. Ingrid is also returned, with her id.
fn asking_team() -> (Team, TestClient, Text) {
  team = Team(five, asks_kenji: true)
  (ingrid, ingrid_id) = team.add_ingrid()
  (team, ingrid, ingrid_id)
}

fn rows(asker: TestClient) -> List<(Text, Text)> {
  asker.send(Server.inbox.open()).waiting_on.map(it => (it.asked.name, Text(it.text)))
}

test "a question is listed for its author alone, and changes none of her counts" {
  play(() => {
    (team, _, _) = asking_team()
    wait(3h)
    tab = team.maya.open_tab("/")
    expect tab.texts(css(".waiting-on .cover")) == ["Kenji in Launch · 3 hours ago"]
    expect tab.texts(css(".waiting-on .text")) == [five]
    expect tab.is_visible("You're caught up on everything.")
    expect tab.texts(css("main h2")) == ["Waiting on others", "Recently read"]
    expect tab.count(css(".needs .badge")) == 0
    for other in [copy team.tom, copy team.kenji] {
      expect not other.open_tab("/").is_visible("Waiting on others")
    }

    team.post(team.tom, "Good question")
    expect becomes_true(5s, () => tab.texts(css(".needs .badge")) == ["1 unread"])
    expect tab.texts(css("main h2")) == ["To catch up on", "Waiting on others"]

    tab.click(css(".waiting-on a"))
    expect tab.address() == "/threads/{team.thread}/all?from=1#message-1"
    tab.click("Inbox")
    expect tab.texts(css(".needs .badge")) == ["1 unread"]
  })
}

test "a row leads to its message, even in the middle of a long thread" {
  play(() => {
    team = Team()
    for number in 2..=130 {
      team.post(team.maya, "Message {number}", to: if number == 20 { team.tom_id } else { none })
    }

    tab = team.maya.open_tab("/")
    tab.click(css(".waiting-on a"))
    expect tab.address().ends_with("#message-20")
    expect tab.texts(css("#message-20 .text")) == ["Message 20"]
  })
}

test "a row goes when the person asked answers, and an edit brings it back" {
  play(() => {
    (team, ingrid, _) = asking_team()
    tab = team.maya.open_tab("/")
    ingrid.send(Server.messages.post(team.thread, team.seen(1), saying("I think so.")))
    expect rows(team.maya) == [("Kenji", five)]
    team.kenji.send(Server.messages.post(team.thread, team.seen(1), saying("Yes.")))
    expect becomes_true(5s, () => not tab.is_visible("Waiting on others"))
    expect tab.count(css(".waiting-on")) == 0

    team.reword(team.maya, 1, six, to: team.kenji_id)
    expect becomes_true(5s, () => tab.texts(css(".waiting-on .text")) == [six])
    team.kenji.send(Server.messages.mark_answered(team.thread, team.seen(1)))
    expect becomes_true(5s, () => not tab.is_visible("Waiting on others"))
  })
}

test "someone who's out of the project is sent nothing of their question, until they're back" {
  play(() => {
    (team, _, _) = asking_team()
    tab = team.maya.open_tab("/")
    team.tom.send(Server.projects.remove_member(team.project, team.maya_id))
    expect becomes_true(5s, () => not tab.is_visible("Waiting on others"))
    sent = team.maya.post_call(Server.inbox.open())
    expect sent.status() == 200
    for secret in [Text("Launch"), "posters", "Kenji", copy team.thread] {
      expect not sent.contains(secret)
    }

    team.tom.send(Server.projects.add_member(team.project, team.maya_id))
    expect becomes_true(5s, () => tab.texts(css(".waiting-on .text")) == [five])
  })
}
