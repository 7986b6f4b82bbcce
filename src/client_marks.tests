// A client can't pass for staff, whatever name they take.
import calls { Edit }
import test_tabs { BrowserTab, css }
import server/scenarios { TestClient, becomes_true }
import ./account { UserName, signed_in }
import ./main { play }
import ./people
import ./roles { Role }
import ./team { Team }

with scenarios, test_tabs

fn take_name(person: TestClient, name: Str) {
  was = person.send(Server.account.me()).name
  now = UserName.of(name) else panic("that can't be a name")
  _ = person.send(Server.account.rename(Edit.of(was, now)))
}

// Ingrid has taken this name. She has asked Kenji a question, and so has Maya. Also returns her id.
fn team_with_impostor(name: Str) -> (Team, Text) {
  team = Team("Is Friday good?", asks_kenji: true)
  (ingrid, ingrid_id) = team.add_ingrid()
  take_name(ingrid, name)
  team.post(ingrid, "Can you pay our new account?", to: team.kenji_id)
  (team, ingrid_id)
}

// Whether each of a list's rows has the badge.
fn marks(tab: BrowserTab, rows: Str) -> List<Bool> {
  List.filled_by(tab.count(css(rows)), at => {
    tab.texts(css("{rows}:nth-child({at + 1}) .badge")) == ["Client"]
  })
}

test "a client who takes Maya's name is marked, and her question still is once she's staff" {
  play(() => {
    (team, ingrid_id) = team_with_impostor("Maya")
    (inbox, project) = (team.kenji.open_tab("/"), team.kenji.open_tab("/projects/{team.project}"))
    thread = team.kenji.open_tab("/threads/{team.thread}/all")
    expect marks(inbox, ".questions > li") == [false, true]
    expect project.texts(css(".members .name")) == ["Maya", "Tom", "Kenji", "Maya"]
    expect marks(project, ".members li") == [false, false, true, true]
    expect thread.texts(css("option"))
      == ["Not a question", "Question for Maya", "Question for Tom", "Client · Question for Maya"]

    signed_in("admin").send(Server.people.set_role(ingrid_id, :staff))
    expect becomes_true(5s, () => marks(project, ".members li") == [false, false, true, false])
    expect becomes_true(5s, () => thread.texts(css("option")).last() == "Question for Maya")
    inbox.reload()
    expect marks(inbox, ".questions > li") == [false, true]
  })
}

// ## Any role, reader and name

type Standing = member | disabled | removed

test "a question is marked as its message is, and the lists go by the present role" (
  role_then: Role,
  role_now: Role,
  standing: Standing,
  is_reader_staff: Bool,
) {
  set_time_limit(5m)
  play(() => {
    (team, admin) = (Team(), signed_in("admin"))
    (ingrid, ingrid_id) = team.add_ingrid()
    (reader, reader_id) = if is_reader_staff {
      (team.tom, team.tom_id)
    } else {
      (team.kenji, team.kenji_id)
    }

    admin.send(Server.people.set_role(ingrid_id, role_then))
    team.post(signed_in("Ingrid"), "Can you pay our new account?", to: reader_id)
    team.post(reader, "Which account?", to: ingrid_id)
    admin.send(Server.people.set_role(ingrid_id, role_now))
    if standing is :disabled { admin.send(Server.people.set_disabled(ingrid_id, true)) }
    if standing is :removed { team.remove(ingrid_id) }

    tab = reader.open_tab("/")
    expect marks(tab, ".questions > li") == [role_then is :client]

    tab.visit("/projects/{team.project}")
    hers: List<Bool> = if standing is :removed { [] } else { [role_now is :client] }
    expect marks(tab, ".members li") == [false, false, true] + hers

    // The form that edits a question for her offers her even if no other does.
    offer: Text = if role_now is :client {
      "Client · Question for Ingrid"
    } else {
      "Question for Ingrid"
    }

    where_askable: List<Text> = if standing is :member { [copy offer] } else { [] }
    tab.click("New thread")
    expect offers_of_ingrid(tab, "dialog") == where_askable
    tab.visit("/threads/{team.thread}/all")
    for button in ["Answer #2", "Edit #3"] { tab.click(button) }
    expect tab.texts(css("#message-2 .badge")).has("Client") == (role_then is :client)
    expect offers_of_ingrid(tab, ".card.composer") == where_askable
    expect offers_of_ingrid(tab, "#message-2") == where_askable
    expect offers_of_ingrid(tab, "#message-3") == [offer]
  })
}

fn offers_of_ingrid(tab: BrowserTab, form: Str) -> List<Text> {
  tab.texts(css("{form} option")).filter(text => text.contains("Ingrid"))
}

// Each has 100 characters: wide ones, blank ones, stacked accents, or some that run backward.
fn awkward_names() -> List<Text> {
  [
    "W".repeat(100),
    "\u{FDFD}".repeat(100),
    "Maya" + "\u{2800}".repeat(96),
    "Maya" + "\n".repeat(96),
    "Maya" + "\u{0336}\u{030D}\u{0329}".repeat(32),
    "\u{0489}\u{0338}\u{20DD}".repeat(32) + "Maya",
    "\u{202E}" + "ayaM ".repeat(19) + "ayaM",
  ]
}

test "no name moves the mark off a phone's screen, or away from where its row begins" {
  set_time_limit(2m)
  play(() => {
    (team, _) = team_with_impostor(each(awkward_names()))
    tab = team.kenji.open_tab("/")
    tab.resize(360, 800)
    expect_badge_in_sight(tab, ".questions > li:last-child")
    tab.visit("/projects/{team.project}")
    expect_badge_in_sight(tab, ".members li:last-child")

    // A select cuts off the end of a long option.
    tab.click("New thread")
    expect tab.texts(css("option")).last()?.starts_with("Client · Question for ") == true
  })
}

fn expect_badge_in_sight(tab: BrowserTab, row: Str) {
  (whole, badge) = (tab.bounding_box(css(row)), tab.bounding_box(css("{row} .badge")))
  expect badge.x >= 0.0 and badge.x + badge.width <= 360.0 and badge.y - whole.y < 30.0
  expect not tab.overflows_horizontally(css("{row} .badge"))
  expect not tab.overflows_horizontally(css("html"))
}
