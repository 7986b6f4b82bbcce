import calls { Edit, Seen }
import tasks
import test_tabs { BrowserTab, css }
import server/scenarios { TestClient, becomes_true, kill, start, wait }
import ./main { play }
import ./messages
import ./people { invited }
import ./summaries
import ./team { Team, body, saying }
import ./coverage

with scenarios

// Kenji has written messages 2 and 3.
fn team_of_three_messages() -> Team {
  team = Team("Shall we launch this week?")
  team.post(team.kenji, "Friday suits us.")
  team.post(team.kenji, "The morning is best.")
  team
}

// For each summary, the messages whose edits have made it stale.
fn staleness(team: Team) -> List<List<Size>> { team.summaries().map(summary => summary.edited) }

test "an edit makes every summary of that message stale, and no other" {
  play(() => {
    team = team_of_three_messages()
    for (first, last) in [(1, 1), (1, 2), (1, 3), (2, 3), (3, 3)] {
      team.summarize(team.maya, first, last, "Friday")
    }

    team.reword(team.kenji, 2, "Friday suits us.")
    team.post(team.tom, "Noted.")
    expect staleness(team) == [[], [], [], [], []]

    team.reword(team.kenji, 2, "Monday suits us.")
    expect staleness(team) == [[], [2], [2], [2], []]

    team.reword(team.kenji, 2, "Friday suits us.")
    expect staleness(team) == [[], [2], [2], [2], []]
  })
}

test "an edit makes a draft stale, even across a restart, until its writer has read the edit" {
  play(() => {
    team = team_of_three_messages()
    draft = team.maya.send(Server.drafting.begin(team.thread, 1, 3, 3))
    team.reword(team.kenji, 2, "Monday suits us.")
    kill()
    start([])
    expect team.maya.send(
      Server.drafting.publish(team.thread, draft, Seen.of(4), none, "Monday")
    ) fails e and e.message.contains("has been edited")

    // She confirms the first edit just after Kenji makes a second.
    team.reword(team.kenji, 3, "The evening is best.")
    team.maya.send(Server.drafting.accept_edits(team.thread, draft, Seen.of(4)))
    publishing = Server.drafting.publish(team.thread, draft, Seen.of(5), none, "Monday")
    expect team.maya.send(publishing) fails e and e.message.contains("has been edited")

    team.maya.send(Server.drafting.accept_edits(team.thread, draft, Seen.of(5)))
    team.maya.send(publishing)
    expect staleness(team) == [[]]
  })
}

test "a writer's own edit makes their draft stale, and doesn't catch them up" {
  play(() => {
    team = team_of_three_messages()
    draft = team.maya.send(Server.drafting.begin(team.thread, 1, 3, 3))
    team.reword(team.maya, 1, "Shall we launch next week?")
    expect team.maya.send(Server.drafting.open(team.thread, draft)).edited == [1]
    expect team.maya.send(
      Server.drafting.publish(team.thread, draft, Seen.of(4), none, "This Friday")
    ) fails e and e.message.contains("has been edited")
    expect team.backlog(team.maya).unread == 2
  })
}

test "a draft that's begun from a screen that missed an edit is stale from the start" {
  play(() => {
    team = team_of_three_messages()
    team.reword(team.kenji, 2, "Monday suits us.")
    draft = team.maya.send(Server.drafting.begin(team.thread, 1, 3, 3))
    expect team.maya.send(
      Server.drafting.publish(team.thread, draft, Seen.of(4), none, "Friday")
    ) fails _
  })
}

// The gate tries only a few orders of a whole server's tasks. So this runs the race again with each
// head start, from well before the other call arrives until well after it has been saved.
test "when an edit races with publishing, the summary is never left current" {
  set_time_limit(2m)
  play(() => {
    team = team_of_three_messages()
    edit_delay = 1ms * each(0..=20)
    draft = team.maya.send(Server.drafting.begin(team.thread, 1, 3, 3))
    change = Edit.of(saying("Friday suits us."), saying("Monday suits us."))
    publishing = Server.drafting.publish(team.thread, draft, Seen.of(3), none, "Friday")
    (_, was_published) = simulate(
      only: [],
      () => tasks.all(
        () => {
          wait(edit_delay)
          _ = team.kenji.send(Server.messages.reword(team.thread, 2, change))
        },
        () => {
          wait(10ms)
          team.maya.send(publishing) catch refusal {
            expect refusal.message.contains("has been edited")
            return false
          }

          true
        },
      ),
    )

    if was_published { expect staleness(team) == [[2]] } else { expect staleness(team).is_empty() }
  })
}

test "a colleague replaces a stale summary, but only after reading the edit" {
  play(() => {
    team = team_of_three_messages()
    team.summarize(team.maya, 1, 3, "Friday")
    stale_id = copy team.summaries()[0].id
    team.reword(team.kenji, 2, "Monday suits us.")
    draft = team.tom.send(Server.drafting.revise(team.thread, stale_id))
    expect team.tom.send(
      Server.drafting.publish(team.thread, draft, Seen.of(4), stale_id, "Friday")
    ) fails _

    team.tom.send(Server.drafting.accept_edits(team.thread, draft, Seen.of(4)))
    expect staleness(team) == [[2]]
    team.tom.send(Server.drafting.publish(team.thread, draft, Seen.of(4), stale_id, "Monday"))
    [summary] = team.summaries() else never
    expect summary.author.name == "Tom" and summary.text == "Monday" and summary.edited.is_empty()
    expect team.maya.send(Server.summaries.withdraw(team.thread, stale_id)) fails e
      and e.message == "That summary has already been revised or withdrawn."
  })
}

test "nobody can summarize messages or vouch for edits that don't exist yet" {
  play(() => {
    team = team_of_three_messages()
    for (first, last, as_of) in [(0, 2, 3), (3, 2, 3), (1, 4, 3), (1, 3, 4)] {
      beginning = Server.drafting.begin(team.thread, first, last, as_of)
      expect team.maya.send(beginning) fails e and e.kind is :invalid
    }

    draft = team.maya.send(Server.drafting.begin(team.thread, 1, 3, 3))
    expect team.maya.send(Server.drafting.accept_edits(team.thread, draft, Seen.of(4))) fails e
      and e.kind is :invalid
  })
}

test "summaries are for the project's staff, and a draft is for its writer" {
  play(() => {
    team = team_of_three_messages()
    team.summarize(team.maya, 1, 2, "Friday")
    (thread, summary) = (copy team.thread, copy team.summaries()[0].id)
    for other in [copy team.kenji, invited("Sam", :staff).0] {
      expect other.send(Server.drafting.begin(thread, 1, 3, 3)) fails _
      expect other.send(Server.drafting.revise(thread, summary)) fails _
      expect other.send(Server.summaries.withdraw(thread, summary)) fails _
      expect other.send(Server.coverage.of_thread(thread)) fails _
    }

    draft = team.maya.send(Server.drafting.begin(thread, 1, 3, 3))
    expect team.tom.send(Server.drafting.publish(thread, draft, Seen.of(3), none, "Mine")) fails e
      and e.kind is :not_found
    expect team.tom.send(Server.drafting.accept_clash(thread, draft, Seen.of(none))) fails e
      and e.kind is :not_found
    expect team.tom.send(Server.drafting.discard(thread, draft)) fails e and e.kind is :not_found
    expect team.tom.send(Server.drafting.accept_edits(thread, draft, Seen.of(3))) fails e
      and e.kind is :not_found
  })
}

// ## Revisions that clash

const long_message = "We looked at both dates with the printer, and the launch is now on Monday."

// Maya has summarized her message wrongly.
fn team_with_a_summary() -> Team {
  team = Team(long_message)
  team.summarize(team.maya, 1, 1, "Launch is on Friday.")
  team
}

// Returns the id of a draft that revises the thread's first summary.
fn begin_revising(team: Team, writer: TestClient) -> Text {
  writer.send(Server.drafting.revise(team.thread, team.summaries()[0].id))
}

// Sends the text from a screen that's up to date.
fn publish_draft(team: Team, writer: TestClient, draft_id: Str, text: Str) {
  draft = writer.send(Server.drafting.open(team.thread, draft_id))
  writer.send(
    Server.drafting.publish(
      team.thread,
      draft_id,
      Seen.of(draft.newest),
      draft.replaces,
      body(text),
    )
  )
}

fn clash_of(team: Team, draft_id: Str) -> Clash? {
  team.tom.send(Server.drafting.open(team.thread, draft_id)).clash
}

// Tom confirms what a screen showed him, and that may be behind.
fn confirm(team: Team, draft_id: Str, shown: Clash?) {
  seen: Text? = if shown is some(:replaced(replacement)) { replacement.id } else { none }
  team.tom.send(Server.drafting.accept_clash(team.thread, draft_id, Seen.of(seen)))
}

fn published(team: Team) -> List<Text> {
  team.summaries().map(it => Text("{it.author.name}: {it.text else "withheld"}"))
}

test "a revision is refused if its summary has been replaced, even by the same person" {
  play(() => {
    team = team_with_a_summary()
    writer = if each(true, false) { team.tom } else { team.maya }
    (first, second) = (begin_revising(team, team.maya), begin_revising(team, writer))
    publish_draft(team, team.maya, first, "Launch is on Monday, not Friday.")
    expect publish_draft(team, writer, second, "Launch on Friday.") fails e and e.kind is :invalid
    expect published(team) == ["Maya: Launch is on Monday, not Friday."]
      and team.backlog(team.kenji).words_to_read == 6
  })
}

test "a revision doesn't bring back a summary that was withdrawn" {
  play(() => {
    team = team_with_a_summary()
    draft = begin_revising(team, team.tom)
    team.withdraw_first_summary(team.maya, is_wrong: false)
    expect publish_draft(team, team.tom, draft, "Launch on Friday.") fails e and e.kind is :invalid
    expect published(team).is_empty() and team.backlog(team.kenji).words_to_read == 15
  })
}

test "a writer is shown the latest replacement, and once they've confirmed it, theirs takes its place" {
  play(() => {
    team = team_with_a_summary()
    draft = begin_revising(team, team.tom)
    for _ in 0..each(0, 2) {
      team.revise_first_summary(team.maya, "Launch is on Sunday.", is_wrong: false)
    }

    team.revise_first_summary(team.maya, "Launch is on Monday, not Friday.", is_wrong: false)
    kill()
    start([])
    expect clash_of(team, draft) is some(:replaced(shown))
      and (shown.author.name, shown.text) == ("Maya", "Launch is on Monday, not Friday.")

    confirm(team, draft, clash_of(team, draft))
    publish_draft(team, team.tom, draft, "Launch on Monday.")
    expect published(team) == ["Tom: Launch on Monday."]
      and team.backlog(team.kenji).words_to_read == 3
  })
}

test "a further replacement or a withdrawal stops them again, until they've seen that one" {
  play(() => {
    (team, is_withdrawn) = (team_with_a_summary(), each(false, true))
    draft = begin_revising(team, team.tom)
    team.revise_first_summary(team.maya, "Launch is on Monday, not Friday.", is_wrong: false)
    first_clash = clash_of(team, draft)
    confirm(team, draft, first_clash)
    if is_withdrawn {
      team.withdraw_first_summary(team.maya, is_wrong: false)
      expect clash_of(team, draft) is some(:withdrawn)
    } else {
      team.revise_first_summary(team.maya, "Launch is on Monday at noon.", is_wrong: false)
      expect clash_of(team, draft) is some(:replaced(shown))
        and shown.text == "Launch is on Monday at noon."
      expect confirm(team, draft, Clash.withdrawn) fails e and e.kind is :invalid
    }

    expect publish_draft(team, team.tom, draft, "Monday") fails e and e.kind is :invalid
    expect confirm(team, draft, first_clash) fails e and e.kind is :invalid
    expect publish_draft(team, team.tom, draft, "Monday") fails e and e.kind is :invalid

    confirm(team, draft, clash_of(team, draft))
    publish_draft(team, team.tom, draft, "Monday")
    expect published(team) == ["Tom: Monday"]
  })
}

test "confirming an edit doesn't confirm a withdrawal, nor the reverse" {
  play(() => {
    (team, is_edit_first) = (team_with_a_summary(), each(true, false))
    draft = begin_revising(team, team.tom)
    team.withdraw_first_summary(team.maya, is_wrong: false)
    team.reword(team.maya, 1, "The launch is now on Tuesday.")
    accepting_edit = Server.drafting.accept_edits(team.thread, draft, Seen.of(2))
    if is_edit_first {
      team.tom.send(accepting_edit)
    } else {
      confirm(team, draft, Clash.withdrawn)
    }

    expect publish_draft(team, team.tom, draft, "Tuesday") fails e
      and e.message.contains(if is_edit_first { "withdrawn" } else { "edited" })
    expect published(team).is_empty() and team.backlog(team.kenji).words_to_read == 6

    if is_edit_first {
      confirm(team, draft, Clash.withdrawn)
    } else {
      team.tom.send(accepting_edit)
    }

    publish_draft(team, team.tom, draft, "Tuesday")
    expect published(team) == ["Tom: Tuesday"] and staleness(team) == [[]]
  })
}

test "a summary that was begun separately is no replacement, even of the same messages" {
  play(() => {
    team = team_with_a_summary()
    draft = begin_revising(team, team.tom)
    team.withdraw_first_summary(team.maya, is_wrong: false)
    team.summarize(team.maya, 1, 1, "Monday")
    expect clash_of(team, draft) is some(:withdrawn)
    confirm(team, draft, Clash.withdrawn)
    publish_draft(team, team.tom, draft, "On Monday")
    expect published(team).sorted() == ["Maya: Monday", "Tom: On Monday"]
  })
}

test "when two revisions race, just one is published" {
  set_time_limit(2m)
  play(() => {
    team = team_with_a_summary()
    (writers, delays) = ([copy team.maya, copy team.tom], [1ms * each(0..=20), 10ms])
    (old_id, drafts) = (copy team.summaries()[0].id, writers.map(it => begin_revising(team, it)))
    were_published = simulate(only: [], () => tasks.map_index(2, i => {
      wait(delays[i])
      publishing = Server.drafting.publish(team.thread, drafts[i], Seen.of(1), old_id, "Monday")
      writers[i].send(publishing) catch refusal {
        expect refusal.message.contains("has been replaced")
        return false
      }

      true
    }))

    expect were_published[0] != were_published[1]
    expect published(team) == [if were_published[0] { "Maya: Monday" } else { "Tom: Monday" }]
  })
}

// ## Through the page

// Maya selects the messages from the last to the first, and writes about them.
fn begin_writing(team: Team) -> BrowserTab {
  tab = team.maya.open_tab("/threads/{team.thread}/all")
  tab.click("Summarize from #3")
  tab.click("Summarize to #2")
  expect tab.texts(css(".selected .text")) == ["Friday suits us.", "The morning is best."]
  tab.click("Write summary")
  tab.type("Summary", "Friday morning")
  tab
}

test "staff select a stretch, summarize it and publish, but a client isn't offered that"
    with test_tabs {
  play(() => {
    team = team_of_three_messages()
    tab = begin_writing(team)
    expect tab.texts(css(".text")) == ["Friday suits us.", "The morning is best."]
    expect tab.texts(css(".length")) == ["2 words in place of 7"]
    tab.type("Summary", "They would like Friday, in the morning.")
    expect tab.texts(css(".length")) == ["7 words in place of 7, so it wouldn't save anyone's time"]
    tab.click("Publish")
    expect tab.is_visible("Your summary has been published.")
    expect not tab.address().contains("drafts")
    expect team.summaries().map(it => (it.first, it.last, it.words)) == [(2, 3, 7)]
    expect not team.kenji.open_tab("/threads/{team.thread}/all").is_visible("Summarize from #1")
  })
}

test "an edit stops a writer, and reloading keeps their text but doesn't clear the warning"
    with test_tabs {
  play(() => {
    team = team_of_three_messages()
    tab = begin_writing(team)
    team.reword(team.kenji, 2, "Monday suits us.")
    expect becomes_true(5s, () => tab.is_disabled("Publish"))
    tab.reload()
    expect tab.value("Summary") == "Friday morning" and tab.is_disabled("Publish")
    expect tab.has_text(css(".notepad"), "#2 has been edited since it was begun.")
    tab.click("What changed")
    expect tab.has_text(css(".changed del"), "Friday")
      and tab.has_text(css(".changed ins"), "Monday")

    tab.type("Summary", "Monday morning")
    tab.click("I've read the edits")
    tab.click("Publish")
    expect team.summaries()[0].text == "Monday morning" and staleness(team) == [[]]
  })
}

test "a writer who never caught up is shown an edit until they confirm it, and it stays unread"
    with test_tabs {
  play(() => {
    team = Team("We launch on Friday.")
    team.post(team.maya, "The courier comes at nine.")
    tab = team.tom.open_tab("/threads/{team.thread}/summaries")
    tab.click("Summarize #1–2")
    team.reword(team.maya, 1, "We launch on Monday.")
    expect becomes_true(5s, () => tab.is_visible("What changed"))
    tab.click("What changed")
    expect (tab.texts(css("del")), tab.texts(css("ins"))) == (["Friday"], ["Monday"])

    tab.click("I've read the edits")
    expect not tab.is_visible("What changed") and team.shown_to(team.tom, 1).is_unread
  })
}

test "an edit that overtakes Publish is explained, and the text stays" with test_tabs {
  play(() => {
    team = team_of_three_messages()
    tab = begin_writing(team)
    tab.set_network(:late_request(2s))
    tab.click("Publish")
    team.reword(team.kenji, 2, "Monday suits us.")
    expect becomes_true(10s, () => tab.has_text(css(".notepad"), "Not published, because"))
    expect tab.value("Summary") == "Friday morning" and team.summaries().is_empty()
  })
}

test "confirming an edit in one tab doesn't vouch for text that another had sent before it"
    with test_tabs {
  play(() => {
    team = team_of_three_messages()
    tab = begin_writing(team)
    other_tab = team.maya.open_tab(tab.address())
    tab.set_network(:late_request(10s))
    tab.click("Publish")
    team.reword(team.kenji, 2, "Monday suits us.")
    wait(1s)
    other_tab.click("I've read the edits")
    wait(20s)
    expect team.summaries().is_empty()
    expect tab.has_text(css(".notepad"), "Not published, because")
    expect tab.value("Summary") == "Friday morning"
  })
}

test "a second edit isn't accepted along with the one that the writer had read" with test_tabs {
  play(() => {
    team = team_of_three_messages()
    tab = begin_writing(team)
    team.reword(team.kenji, 2, "Monday suits us.")
    expect becomes_true(5s, () => tab.is_disabled("Publish"))
    team.reword(team.kenji, 3, "The evening is best.")
    expect becomes_true(5s, () => tab.has_text(css(".notepad"), "#2 and #3 have been edited"))
    tab.click("I've read the edits")
    expect tab.is_disabled("Publish") and tab.has_text(css("body"), "has changed since")
    tab.click("I've read the edits")
    expect tab.is_enabled("Publish")
  })
}

test "nor is one that arrives while they're saving something else" with test_tabs {
  play(() => {
    team = team_of_three_messages()
    tab = begin_writing(team)
    team.reword(team.kenji, 2, "Monday suits us.")
    wait(5s)
    tab.click("Reply to #2")
    tab.type("Your reply", "Noted.")
    tab.set_network(:late_request(2s))
    tab.click("Send reply")
    team.reword(team.kenji, 3, "The evening is best.")
    wait(5s)
    tab.set_network(:ok)
    tab.click("I've read the edits")
    expect tab.is_disabled("Publish")
  })
}

fn open_revision(team: Team) -> BrowserTab {
  team.tom.open_tab("/threads/{team.thread}/drafts/{begin_revising(team, team.tom)}")
}

test "a correction stops a reviser, who's shown it and keeps their text through a reload"
    with test_tabs {
  play(() => {
    team = team_with_a_summary()
    tab = open_revision(team)
    tab.type("Summary", "Launch on Friday.")
    tab.set_network(:late_request(2s))
    tab.click("Publish")
    team.revise_first_summary(team.maya, "Launch is on Monday, not Friday.", is_wrong: false)
    expect becomes_true(10s, () => tab.has_text(css(".notepad"), "Not published, because"))
    tab.set_network(:ok)
    wait(5s)
    if each(false, true) { tab.reload() }
    expect tab.value("Summary") == "Launch on Friday." and tab.is_disabled("Publish")
    expect tab.has_text(css(".clash"), "Maya has replaced this summary.")
    expect tab.texts(css(".clash .text")) == ["Launch is on Monday, not Friday."]

    tab.click("I've read the replacement")
    expect tab.value("Summary") == "Launch on Friday." and tab.count(css(".clash")) == 0
    tab.type("Summary", "Launch on Monday.")
    tab.click("Publish")
    expect published(team) == ["Tom: Launch on Monday."]
  })
}

test "a reviser confirms a withdrawal and an edit separately, and their form stays as it was"
    with test_tabs {
  play(() => {
    team = team_with_a_summary()
    tab = open_revision(team)
    team.withdraw_first_summary(team.maya, is_wrong: false)
    team.reword(team.maya, 1, "The launch is on Friday after all.")
    wait(5s)
    tab.click("I've read the edits")
    expect tab.is_disabled("Publish") and tab.has_text(css(".clash"), "has been withdrawn.")
    tab.click("I've seen that it's withdrawn")
    tab.click("Publish")
    expect published(team) == ["Tom: Launch is on Friday."] and staleness(team) == [[]]
  })
}

test "a second replacement isn't confirmed along with the one that the writer had read"
    with test_tabs {
  play(() => {
    team = team_with_a_summary()
    tab = open_revision(team)
    for text in ["Launch is on Monday, not Friday.", "Launch is on Monday at noon."] {
      team.revise_first_summary(team.maya, text, is_wrong: false)
      expect becomes_true(5s, () => tab.texts(css(".clash .text")) == [text])
    }

    tab.click("I've read the replacement")
    expect tab.is_disabled("Publish") and tab.has_text(css("body"), "has changed again")
    tab.click("I've read the replacement")
    expect tab.is_enabled("Publish")
  })
}

test "confirming a replacement in one tab doesn't vouch for text that another had sent before it"
    with test_tabs {
  play(() => {
    team = team_with_a_summary()
    tab = open_revision(team)
    other_tab = team.tom.open_tab(tab.address())
    tab.set_network(:late_request(10s))
    tab.click("Publish")
    team.revise_first_summary(team.maya, "Launch is on Monday, not Friday.", is_wrong: false)
    wait(1s)
    other_tab.click("I've read the replacement")
    wait(20s)
    expect published(team) == ["Maya: Launch is on Monday, not Friday."]
    expect tab.has_text(css(".notepad"), "Not published, because")
  })
}

test "a writer discards their draft" with test_tabs {
  play(() => {
    tab = begin_writing(team_of_three_messages())
    address = tab.address()
    tab.click("Discard")
    tab.click("Discard it")
    expect not tab.address().contains("drafts")
    tab.visit(address)
    expect tab.is_visible("That draft has been published or discarded, or isn't yours.")
  })
}
