// Who is shown the text of a summary that has been replaced, withdrawn or made stale.
import test_tabs { css }
import server/scenarios
import ./coverage
import ./drafting
import ./main { play }
import ./summaries
import ./team { Team }

with scenarios

// Returns the summary's id too.
fn team_with_a_summary() -> (Team, Text) {
  team = Team("Our cost is 4,000, so quote 9,000.")
  team.summarize(team.maya, 1, 1, "Cost 4,000")
  id = copy team.summaries()[0].id
  (team, id)
}

fn texts_for_tom(team: Team) -> List<Text?> {
  listed = team.tom.send(Server.coverage.of_thread(team.thread)).summaries
  listed.map(summary => summary.text.map(text => Text(text)))
}

test "staff get a stale summary's text only if it was still current when they last joined" {
  play(() => {
    ((team, id), is_stale_first) = (team_with_a_summary(), each(true, false))
    team.remove(team.tom_id)
    team.post(team.maya, "More")
    if is_stale_first { team.reword(team.maya, 1, "The quote is 9,000.") }
    team.add(team.tom_id)
    team.reword(team.maya, 1, "The quote is 9,500.")

    expected: Text? = if is_stale_first { none } else { "Cost 4,000" }
    expect texts_for_tom(team) == [expected]
    draft = team.tom.send(Server.drafting.revise(team.thread, id))
    expect team.tom.send(Server.drafting.open(team.thread, draft)).starting_text == expected
    expect team.summaries()[0].text == "Cost 4,000"
  })
}

test "a draft doesn't give back the text of a summary that went while its writer was away" {
  play(() => {
    ((team, id), was_away) = (team_with_a_summary(), each(true, false))
    draft = team.tom.send(Server.drafting.revise(team.thread, id))
    team.remove(team.tom_id)
    if not was_away { team.add(team.tom_id) }
    if each(true, false) {
      team.revise(team.maya, id, "Quote 9,000", is_wrong: false)
    } else {
      team.maya.send(Server.summaries.withdraw(team.thread, id))
    }

    team.add(team.tom_id)
    starting_text = team.tom.send(Server.drafting.open(team.thread, draft)).starting_text
    expect if was_away { starting_text is none } else { starting_text == "Cost 4,000" }
  })
}

test "nor is its writer shown a replacement that went stale while they were away" {
  play(() => {
    (team, id) = team_with_a_summary()
    draft = team.tom.send(Server.drafting.revise(team.thread, id))
    team.remove(team.tom_id)
    team.revise(team.maya, id, "Our cost is 4,000", is_wrong: false)
    team.reword(team.maya, 1, "The quote is 9,000.")
    team.add(team.tom_id)
    expect team.tom.send(Server.drafting.open(team.thread, draft)).clash is some(:replaced(shown))
      and shown.author.name == "Maya"
      and shown.text is none
  })
}

test "staff revise a withheld summary from a blank form" with test_tabs {
  play(() => {
    (team, _) = team_with_a_summary()
    team.remove(team.tom_id)
    team.reword(team.maya, 1, "The quote is 9,000.")
    team.add(team.tom_id)
    tab = team.tom.open_tab("/threads/{team.thread}/summaries")
    expect tab.has_text(css(".summary.stale"), "it was out of date when you joined")
    tab.click("Revise the summary of #1")
    expect tab.value("Summary") == "" and not tab.screen().contains("4,000")
    tab.click("I've read the edits")
    tab.type("Summary", "Quote 9,000")
    tab.click("Publish")
    expect texts_for_tom(team) == ["Quote 9,000"]
  })
}
