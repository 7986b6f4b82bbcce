import test_tabs { BrowserTab, css }
import server/scenarios { becomes_true, wait }
import ./main { play }
import ./misled { misled_team, monday }
import ./team { Team }
import ./drafting

with scenarios, test_tabs

// It has ten messages of three words each.
fn long_thread() -> Team {
  team = Team("Message number 1")
  for number in 2..=10 { team.post(team.tom, "Message number {number}") }
  team
}

test "staff see what's covered, what's stale, who is writing and what's left" {
  play(() => {
    team = long_thread()
    for (first, last) in [(2, 4), (4, 5), (7, 9)] {
      team.summarize(team.maya, first, last, "Short")
    }

    _ = team.tom.send(Server.drafting.begin(team.thread, 8, 10, 10))
    team.reword(team.tom, 9, "Changed")

    tab = team.maya.open_tab("/threads/{team.thread}")
    tab.click("Summaries")
    expect tab.texts(css(".to-do .task"))
      == ["Tom is summarizing #8–10", "No current summary of #1", "No current summary of #6–10"]
    expect tab.is_visible("1 message, 3 words") and tab.is_visible("5 messages, 13 words")
    expect tab.texts(css(".to-do .badge")) == ["Stale"]
    expect tab.texts(css(".summary.stale header strong")) == ["Summary of #7–9"]
    expect tab.has_text(css(".summary.stale"), "#9 has been edited, so readers aren't shown this.")

    expect tab.texts(css(".lane:nth-child(1) .bar")) == ["#2–4", "#7–9"]
    expect tab.texts(css(".lane:nth-child(2) .bar")) == ["#4–5", "#8–10"]
    expect tab.texts(css(".bar.current")) == ["#2–4", "#4–5"]
    style = tab.attribute(css(".bar.stale"), "style") else ""
    expect style.contains("left: 60") and style.contains("width: 30")
  })
}

test "a stale summary is revised from its old text, and then withdrawn" {
  play(() => {
    team = long_thread()
    team.summarize(team.maya, 1, 10, "All is well")
    team.reword(team.tom, 9, "It's late")
    tab = team.tom.open_tab("/threads/{team.thread}/summaries")
    tab.click("Revise the summary of #1–10")
    expect tab.value("Summary") == "All is well" and tab.is_disabled("Publish")
    tab.click("I've read the edits")
    tab.type("Summary", "All is well, but late")
    tab.click("Publish")
    expect tab.texts(css(".summary:not(.stale) .text")) == ["All is well, but late"]
    expect tab.count(css(".summary")) == 1 and not tab.is_visible("Still to do")

    tab.click("Withdraw the summary of #1–10")
    tab.click("Withdraw it")
    expect tab.texts(css(".to-do .task")) == ["No current summary of #1–10"]
  })
}

test "a draft waits for its writer, but colleagues stop seeing it after a day" {
  play(() => {
    team = long_thread()
    tab = team.maya.open_tab("/threads/{team.thread}/summaries")
    tab.click("Summarize #1–10")
    tab.type("Summary", "Half a thought")
    tab.click("Launch")
    tab.click("Continue #1–10")
    expect tab.value("Summary") == "Half a thought"

    tab.close()
    wait(25h)
    expect team.tom.send(Server.coverage.of_thread(team.thread)).drafts.is_empty()
    expect team.maya.send(Server.coverage.of_thread(team.thread)).drafts.size == 1
  })
}

test "a client has no Summaries tab, and is told why if they try its address" {
  play(() => {
    team = Team()
    tab = team.kenji.open_tab("/threads/{team.thread}")
    expect tab.texts(css("[role=tab]")) == ["Catch up", "All messages"]
    tab.visit("/threads/{team.thread}/summaries")
    expect tab.is_visible("Only the agency's staff work on summaries.")
  })
}

test "staff see how much each member has to read, with the most first" {
  play(() => {
    team = long_thread()
    team.catch_up(team.maya)
    team.post(team.maya, "Is that all right?", to: team.kenji_id)
    team.summarize(team.maya, 1, 9, "All is well")
    tab = team.tom.open_tab("/threads/{team.thread}/summaries")
    expect tab.texts(css("tbody td, tbody th")).chunks(6).map(cells => cells.join(" "))
      == ["Kenji 11 1 34 10 0", "Tom 2 0 7 7 0", "Maya 0 0 0 0 0"]
  })
}

test "staff see who caught up by each summary, opened or not, unless they undid it" {
  play(() => {
    team = long_thread()
    (ingrid, _) = team.add_ingrid()
    team.catch_up(team.maya)
    team.summarize(team.maya, 2, 5, "First half")
    team.catch_up(team.kenji)
    team.revise_first_summary(team.maya, "The first half", is_wrong: false)
    team.summarize(team.maya, 6, 10, "Second half")
    office = team.maya.open_tab("/threads/{team.thread}/summaries")
    before: List<Text> = [
      "Nobody has caught up by this. Kenji caught up by an earlier version.",
      "Nobody has caught up by this.",
    ]

    expect office.texts(css(".read-by")) == before

    tab = ingrid.open_tab("/threads/{team.thread}")
    tab.click("I'm caught up")
    expect becomes_true(
      5s,
      () => office.texts(css(".read-by")) == [
        "Ingrid caught up by this. Kenji caught up by an earlier version.",
        "Ingrid caught up by this.",
      ],
    )

    tab.click("Undo")
    expect becomes_true(5s, () => office.texts(css(".read-by")) == before)
  })
}

test "staff see how many corrections each member is still owed" {
  play(() => {
    (team, _, _) = misled_team()
    team.revise_first_summary(team.tom, monday, is_wrong: true)
    tab = team.maya.open_tab("/threads/{team.thread}/summaries")
    expect owed_in(tab) == ["Ingrid 0", "Kenji 1", "Maya 0", "Tom 0"]
    team.catch_up(team.kenji)
    expect becomes_true(5s, () => owed_in(tab) == ["Ingrid 0", "Kenji 0", "Maya 0", "Tom 0"])
  })
}

fn owed_in(tab: BrowserTab) -> List<Text> {
  tab.texts(css("tbody td, tbody th")).chunks(6).map(row => Text("{row[0]} {row[5]}")).sorted()
}
