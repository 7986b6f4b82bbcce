// A client can't pass for staff, whatever name they take.
import calls { Edit }
import test_tabs { BrowserTab, css }
import server/scenarios { TestClient, becomes_true }
import ./account { UserName, signed_in }
import ./main { play }
import ./people
import ./team { Team }

with scenarios, test_tabs

fn take_name(person: TestClient, name: Str) {
  was = person.send(Server.account.me()).name
  now = UserName.of(name) else panic("that can't be a name")
  _ = person.send(Server.account.rename(Edit.of(was, now)))
}

// Ingrid has taken this name. She has asked Kenji a question, and so has Maya. Also returns her id.
fn team_with_impostor(name: Str) -> (Team, Text) {
  team = Team("Is Friday good?", asks_kenji: true)
  (ingrid, ingrid_id) = team.add_ingrid()
  take_name(ingrid, name)
  team.post(ingrid, "Can you pay our new account?", to: team.kenji_id)
  (team, ingrid_id)
}

// Whether each of a list's rows has the badge.
fn marks(tab: BrowserTab, rows: Str) -> List<Bool> {
  List.filled_by(tab.count(css(rows)), at => {
    tab.texts(css("{rows}:nth-child({at + 1}) .badge")) == ["Client"]
  })
}

test "a client who takes Maya's name is marked, and her question still is once she's staff" {
  play(() => {
    (team, ingrid_id) = team_with_impostor("Maya")
    (inbox, project) = (team.kenji.open_tab("/"), team.kenji.open_tab("/projects/{team.project}"))
    thread = team.kenji.open_tab("/threads/{team.thread}/all")
    expect marks(inbox, ".questions > li") == [false, true]
    expect project.texts(css(".members .name")) == ["Maya", "Tom", "Kenji", "Maya"]
    expect marks(project, ".members li") == [false, false, true, true]
    expect thread.texts(css("option"))
      == ["Not a question", "Question for Maya", "Question for Tom", "Client · Question for Maya"]

    signed_in("admin").send(Server.people.set_role(ingrid_id, :staff))
    expect becomes_true(5s, () => marks(project, ".members li") == [false, false, true, false])
    expect becomes_true(5s, () => thread.texts(css("option")).last() == "Question for Maya")
    inbox.reload()
    expect marks(inbox, ".questions > li") == [false, true]
  })
}
