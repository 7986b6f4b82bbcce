// Each "I'm caught up" can be undone, for as long as the reader stays on that screen.
import test_tabs { BrowserTab, css }
import server/scenarios { wait }
import ./catch_up
import ./catch_up { Backlog }
import ./corrections { correct, friday, monday }
import ./main { play }
import ./team { Team }

with scenarios, test_tabs

fn three_unread() -> Team {
  team = Team("We looked at both dates with the printer.")
  for text in ["The launch is now on Monday.", "The courier comes at nine."] {
    team.post(team.maya, text)
  }

  team
}

fn backlog(team: Team) -> Backlog { team.kenji.send(Server.catch_up.open(team.thread)).backlog }

// This waits for a slow call, and so that the next press isn't taken for half of a double click.
fn press(tab: BrowserTab, label: Str) {
  tab.click(label)
  wait(5s)
}

// Maya writes while Kenji's press is on its way.
fn overtake_press(team: Team, tab: BrowserTab) {
  tab.set_network(:late_request(2s))
  tab.click("I'm caught up")
  team.post(team.maya, "One more thing")
  wait(5s)
  tab.set_network(:ok)
}

test "Undo stays when a message arrives, even while the press is on its way" {
  play(() => {
    team = three_unread()
    tab = team.kenji.open_tab("/threads/{team.thread}")
    if each(false, true) {
      overtake_press(team, tab)
    } else {
      tab.click("I'm caught up")
      team.post(team.maya, "One more thing")
      wait(5s)
    }

    expect tab.is_visible("You missed 1 message")
    press(tab, "Undo")
    expect tab.is_visible("You missed 4 messages") and not tab.is_visible("Undo")
  })
}

test "each Undo takes back the latest press that's left" {
  play(() => {
    team = three_unread()
    tab = team.kenji.open_tab("/threads/{team.thread}")
    tab.click("I'm caught up")
    team.post(team.maya, "One more thing")
    wait(5s)
    press(tab, "I'm caught up")
    press(tab, "Undo")
    expect tab.is_visible("You missed 1 message")
    press(tab, "Undo")
    expect tab.is_visible("You missed 4 messages") and not tab.is_visible("Undo")
  })
}

test "Undo stays when a correction arrives, and then none is owed" {
  play(() => {
    team = three_unread()
    team.summarize(team.tom, 1, 3, friday)
    tab = team.kenji.open_tab("/threads/{team.thread}")
    tab.click("I'm caught up")
    correct(team, team.tom, monday)
    wait(5s)
    expect tab.is_visible("You have 1 correction")
    press(tab, "Undo")
    expect tab.is_visible("You missed 3 messages") and backlog(team).corrections == 0
  })
}
