// Who is shown what a message said before an edit.
import calls { Seen }
import test_tabs { css }
import server/scenarios { TestClient, kill, start }
import ./catch_up
import ./catch_up { CatchUp, Undo }
import ./drafting
import ./main { play }
import ./messages
import ./people { invited }
import ./projects
import ./team { Team, opening, saying }
import ./threads

with scenarios

const with_cost = "Our cost is 4,000, so quote 9,000."

// What "What changed" compares the first message with, in the reader's catch-up.
fn compared_with(team: Team, reader: TestClient) -> Text? {
  entries = team.screen(reader).entries
  :message(message) = entries[0].reading else panic("there's no summary")
  expect message.text_before == team.shown_to(reader, 1).text_before
  message.text_before.map(text => Text(text))
}

fn mark_at(team: Team, reader: TestClient, version: Size) {
  reader.send(Server.catch_up.go_back(team.thread, 0))
  _ = reader.send(Server.catch_up.finish(team.thread, Seen.of(version)))
}

test "a newcomer can't get what was edited out before she joined, but can what's edited later" {
  play(() => {
    team = Team(with_cost)
    team.catch_up(team.kenji)
    team.reword(team.maya, 1, "The quote is 9,000.")
    (ingrid, _) = team.add_ingrid()
    team.add(team.kenji_id)
    kill()
    start([])
    for version in 0..=1 {
      mark_at(team, ingrid, version)
      expect compared_with(team, ingrid) is none
    }

    expect compared_with(team, team.kenji) == with_cost

    team.catch_up(ingrid)
    team.reword(team.maya, 1, "The quote is 9,500.")
    expect compared_with(team, ingrid) == "The quote is 9,000."
    mark_at(team, ingrid, 1)
    expect compared_with(team, ingrid) is none
  })
}

test "staff who join can't get it by beginning a draft at an earlier version" {
  play(() => {
    (team, (sam, sam_id)) = (Team(with_cost), invited("Sam", :staff))
    team.reword(team.maya, 1, "The quote is 9,000.")
    sam.send(Server.projects.add_member(team.project, sam_id))
    draft_id = sam.send(Server.drafting.begin(team.thread, 1, 1, 1))
    draft = sam.send(Server.drafting.open(team.thread, draft_id))
    expect draft.edited == [1] and draft.messages[0].text_before is none
  })
}

test "for someone who was removed and added again, the latest joining counts" {
  play(() => {
    team = Team("The code is 1234.")
    team.catch_up(team.kenji)
    team.remove(team.kenji_id)
    team.reword(team.maya, 1, "Ask me for the code.")
    team.add(team.kenji_id)
    shown = team.shown_to(team.kenji, 1)
    expect shown.is_unread and shown.edited_at is not none
    expect compared_with(team, team.kenji) is none

    draft_id = team.maya.send(Server.drafting.begin(team.thread, 1, 1, 2))
    team.reword(team.maya, 1, "Ask Tom for the code.")
    draft = team.maya.send(Server.drafting.open(team.thread, draft_id))
    expect draft.messages[0].text_before == "Ask me for the code."
    expect compared_with(team, team.kenji) is none
  })
}

test "a withheld wording leaves the message marked as edited, and the edit form says who sees it"
    with test_tabs {
  play(() => {
    team = Team("The code is 1234.")
    team.catch_up(team.kenji)
    team.catch_up(team.tom)
    team.remove(team.kenji_id)
    office = team.maya.open_tab("/threads/{team.thread}/all")
    office.click("Edit #1")
    expect office.has_text(
      css(".message"),
      "in the project now can still see it, but nobody who joins later.",
    )
    office.type("Edited message", "Ask me for the code.")
    office.click("Save edit")
    team.add(team.kenji_id)

    tab = team.kenji.open_tab("/threads/{team.thread}")
    expect tab.texts(css(".unread .text")) == ["Ask me for the code."]
    expect tab.has_text(css(".message header"), "edited") and not tab.is_visible("What changed")
    expect team.tom.open_tab("/threads/{team.thread}").is_visible("What changed")
  })
}

// ## Wordings that were answered

// The words that "What changed" marks as removed, and as added.
fn marked_for(team: Team, reader: TestClient) -> (List<Text>, List<Text>) {
  tab = reader.open_tab("/threads/{team.thread}")
  tab.click("What changed")
  (tab.texts(css("del")), tab.texts(css("ins")))
}

test "a question is compared with the wording that was answered, if that's the later one"
    with test_tabs {
  play(() => {
    team = Team("Print 500 in blue?", asks_kenji: true)
    for reader in [copy team.kenji, copy team.tom] { team.catch_up(reader) }
    team.reword(team.maya, 1, "Print 500 in red?", to: team.kenji_id)
    team.kenji.send(Server.messages.post(team.thread, team.seen(1), saying("Yes")))
    expect team.backlog(team.kenji).unread == 1

    is_back = each(false, true)
    text = if is_back { "Print 500 in blue?" } else { "Print 600 in blue?" }
    team.reword(team.maya, 1, text, to: team.kenji_id)
    kill()
    start([])
    if is_back {
      expect marked_for(team, team.kenji) == (["red"], ["blue"])
      expect compared_with(team, team.tom) is none
    } else {
      expect marked_for(team, team.kenji) == (["500", "red"], ["600", "blue"])
      expect marked_for(team, team.tom) == (["500"], ["600"])
    }
  })
}

test "a wording that was only marked as answered counts too, until it's withheld" with test_tabs {
  play(() => {
    team = Team("Print 500?", asks_kenji: true)
    team.kenji.send(Server.messages.mark_answered(team.thread, team.seen(1)))
    team.reword(team.maya, 1, "Print 5000?", to: team.kenji_id)
    expect marked_for(team, team.kenji) == (["500"], ["5000"])
    expect team.maya.open_tab("/").texts(css(".waiting-on .badge")) == ["Not seen yet"]

    team.remove(team.kenji_id)
    team.add(team.kenji_id)
    tab = team.kenji.open_tab("/", browser: "phone")
    for address in [Text("/threads/{team.thread}"), "/threads/{team.thread}/all"] {
      tab.visit(address)
      expect tab.texts(css(".text")) == ["Print 5000?"] and not tab.is_visible("What changed")
    }

    expect tab.received_text().contains("Print 5000?")
    expect not tab.received_text().contains("Print 500?")
  })
}

// ## Any order of edits, joinings and removals

// Maya writes in either of two threads, and Tom comes and goes.
type Step = edit_first_message(in_other_thread: Bool) | post(in_other_thread: Bool) | add | remove

test "someone gets just the wordings that have stood since they last joined" (steps: [Step; 12]) {
  set_time_limit(5m)
  play(() => {
    team = Team("Wording 0")
    other = team.maya.send(Server.threads.start(team.project, opening("Other", "Wording 0")))
    teams = [copy team, Team { ..team, thread: other }]

    // For each thread, what its first message said at each version, and which of those he may see.
    var pasts: List<List<Text>> = List.filled(2, ["Wording 0"])
    var knowable: List<List<Text>> = copy pasts, is_member = true
    for number, step in steps.list() + [Step.add] {
      match step {
        :edit_first_message(is_other) => {
          at = if is_other { 1 } else { 0 }
          text: Text = "Wording {number + 1}"
          teams[at].reword(team.maya, 1, text)
          pasts[at].push(text)
          knowable[at].push(text)
        }
        :post(is_other) => {
          at = if is_other { 1 } else { 0 }
          teams[at].post(team.maya, "More")
          pasts[at].push(latest(pasts[at]))
        }
        :add => {
          team.add(team.tom_id)
          if not is_member { knowable = pasts.map(past => List.filled(1, latest(past))) }
          is_member = true
        }
        :remove => {
          team.remove(team.tom_id)
          is_member = false
        }
      }
    }

    for at, past in pasts {
      for before, text in past {
        is_shown = text != latest(past) and knowable[at].has(text)
        expect_compared_with(teams[at], before + 1, if is_shown { text } else { none })
      }
    }
  })
}

fn latest(past: [Text]) -> Text { copy past[past.size - 1] }

// Tom says that he has read up to this version, as a reader and as the writer of a draft.
fn expect_compared_with(team: Team, version: Size, expected: Text?) {
  mark_at(team, team.tom, version)
  expect team.shown_to(team.tom, 1).text_before.map(text => Text(text)) == expected
  draft_id = team.tom.send(Server.drafting.begin(team.thread, 1, 1, version))
  draft = team.tom.send(Server.drafting.open(team.thread, draft_id))
  expect draft.messages[0].text_before.map(text => Text(text)) == expected
}

// ## Any order of edits, answers and catch-ups

type Color = red | blue | green

type Move =
  | reword(Color, asks_kenji: Bool)
  | post
  | open_catch_up
  | press
  | undo
  | answer(is_reply: Bool)
  | answer_then_reword(Color, is_reply: Bool)
  | reply_too_late(Color)
  | rejoin

// What Kenji knows of the first message. Its wordings go by their positions in `texts`.
data Knowledge {
  texts: List<Text> = ["red"],
  asks_kenji: Bool = true,
  earliest_allowed: Int = 0,
  caught_up_on: List<Int> = [],  // one for each press that hasn't been undone
  answered: List<Int> = [],
  undos: List<Undo> = [],
  screen: (CatchUp, Int)? = none,
}

test "a message is compared with the latest wording that was caught up on or answered" (
  moves: [Move; 24],
) {
  set_time_limit(5m)
  play(() => {
    team = Team("red", asks_kenji: true)
    var kenji = Knowledge {}
    for move in moves {
      kenji.make_move(team, move)
      expect team.shown_to(team.kenji, 1).text_before.map(text => Text(text)) == kenji.to_compare()
    }
  })
}

fn Knowledge.to_compare(self) -> Text? {
  at = try (@caught_up_on + @answered).max()
  if at < @earliest_allowed or @texts[at] == latest(@texts) { none } else { copy @texts[at] }
}

fn Knowledge.make_move(edit self, team: Team, move: Move) {
  present = @texts.size - 1
  match move {
    :reword(color, asks_kenji) => @reword(team, color, asks_kenji)
    :post => team.post(team.tom, "More")
    :open_catch_up => @screen = (team.screen(team.kenji), present)
    :press => {
      if @screen is none { @make_move(team, :open_catch_up) }
      (screen, shown) = @screen.take() else never
      @undos.push(team.press(team.kenji, screen))
      @caught_up_on.push(shown)
    }
    :undo => if @undos.pop() is some(undo) {
      team.undo(team.kenji, undo)
      _ = @caught_up_on.pop()
    }
    :answer(is_reply) => {
      if is_reply {
        team.kenji.send(Server.messages.post(team.thread, team.seen(1), saying("Yes")))
      } else if @asks_kenji {
        team.kenji.send(Server.messages.mark_answered(team.thread, team.seen(1)))
      }

      if @asks_kenji { @answered.push(present) }
    }
    :answer_then_reword(color, is_reply) => {
      @make_move(team, :answer(is_reply))
      @reword(team, color, true)
    }
    :reply_too_late(color) => if color.name != latest(@texts) {
      seen = team.seen(1)
      @reword(team, color, true)
      team.kenji.send(Server.messages.post(team.thread, seen, saying("Yes")))
    }
    :rejoin => {
      team.remove(team.kenji_id)
      team.add(team.kenji_id)
      @earliest_allowed = present
    }
  }
}

fn Knowledge.reword(edit self, team: Team, color: Color, asks_kenji: Bool) {
  team.reword(team.maya, 1, color.name, to: if asks_kenji { team.kenji_id } else { none })
  if color.name != latest(@texts) or asks_kenji != @asks_kenji { @texts.push(color.name) }
  @asks_kenji = asks_kenji
}
