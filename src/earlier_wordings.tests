// Who is shown what a message said before an edit.
import calls { Seen }
import server/scenarios { TestClient, kill, start }
import ./catch_up
import ./drafting
import ./main { play }
import ./people { invited }
import ./projects
import ./team { Team }

with scenarios

const with_cost = "Our cost is 4,000, so quote 9,000."

// What "What changed" compares the first message with, in the reader's catch-up.
fn compared_with(team: Team, reader: TestClient) -> Text? {
  entries = reader.send(Server.catch_up.open(team.thread)).entries
  :message(message) = entries[0].reading else panic("there's no summary")
  expect message.text_before == team.shown_to(reader, 1).text_before
  message.text_before.map(text => Text(text))
}

fn mark_at(team: Team, reader: TestClient, version: Size) {
  reader.send(Server.catch_up.go_back(team.thread, 0))
  reader.send(Server.catch_up.finish(team.thread, Seen.of(version)))
}

test "a newcomer can't get what was edited out before she joined, but can what's edited later" {
  play(() => {
    team = Team(with_cost)
    team.catch_up(team.kenji)
    team.reword(team.maya, 1, "The quote is 9,000.")
    (ingrid, _) = team.add_ingrid()
    team.maya.send(Server.projects.add_member(team.project, team.kenji_id))
    kill()
    start([])
    for version in 0..=1 {
      mark_at(team, ingrid, version)
      expect compared_with(team, ingrid) is none
    }

    expect compared_with(team, team.kenji) == with_cost

    team.catch_up(ingrid)
    team.reword(team.maya, 1, "The quote is 9,500.")
    expect compared_with(team, ingrid) == "The quote is 9,000."
    mark_at(team, ingrid, 1)
    expect compared_with(team, ingrid) is none
  })
}

test "staff who join can't get it by beginning a draft at an earlier version" {
  play(() => {
    (team, (sam, sam_id)) = (Team(with_cost), invited("Sam", :staff))
    team.reword(team.maya, 1, "The quote is 9,000.")
    sam.send(Server.projects.add_member(team.project, sam_id))
    draft_id = sam.send(Server.drafting.begin(team.thread, 1, 1, 1))
    draft = sam.send(Server.drafting.open(team.thread, draft_id))
    expect draft.edited == [1] and draft.messages[0].text_before is none
  })
}

test "for someone who was removed and added again, the latest joining counts" {
  play(() => {
    team = Team("The code is 1234.")
    team.catch_up(team.kenji)
    team.maya.send(Server.projects.remove_member(team.project, team.kenji_id))
    team.reword(team.maya, 1, "Ask me for the code.")
    team.maya.send(Server.projects.add_member(team.project, team.kenji_id))
    shown = team.shown_to(team.kenji, 1)
    expect shown.is_unread and shown.edited_at is not none
    expect compared_with(team, team.kenji) is none

    draft_id = team.maya.send(Server.drafting.begin(team.thread, 1, 1, 2))
    team.reword(team.maya, 1, "Ask Tom for the code.")
    draft = team.maya.send(Server.drafting.open(team.thread, draft_id))
    expect draft.messages[0].text_before == "Ask me for the code."
    expect compared_with(team, team.kenji) is none
  })
}
