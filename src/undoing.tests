// Each "I'm caught up" can be undone, for as long as the reader stays on that screen.
import test_tabs { BrowserTab, css }
import server/scenarios { wait }
import ./main { play }
import ./misled { friday, monday }
import ./team { Team }

with scenarios, test_tabs

fn three_unread() -> Team {
  team = Team("We looked at both dates with the printer.")
  for text in ["The launch is now on Monday.", "The courier comes at nine."] {
    team.post(team.maya, text)
  }

  team
}

// This waits for a slow call, and so that the next press isn't taken for half of a double click.
fn press(tab: BrowserTab, label: Str) {
  tab.click(label)
  wait(5s)
}

// Maya writes while Kenji's press is on its way.
fn overtake_press(team: Team, tab: BrowserTab) {
  tab.set_network(:late_request(2s))
  tab.click("I'm caught up")
  team.post(team.maya, "One more thing")
  wait(5s)
  tab.set_network(:ok)
}

test "a reader undoes being caught up, back to where they were" {
  play(() => {
    team = Team()
    team.catch_up(team.kenji)
    team.post(team.tom, "News")
    tab = team.kenji.open_tab("/threads/{team.thread}")
    tab.click("I'm caught up")
    tab.click("Undo")
    expect tab.texts(css(".text")) == ["News"]
    tab.click("All messages")
    expect tab.texts(css(".text")) == ["Hello", "News"]
    expect tab.texts(css(".unread .text")) == ["News"]
  })
}

test "Undo stays when a message arrives, even while the press is on its way" {
  play(() => {
    team = three_unread()
    tab = team.kenji.open_tab("/threads/{team.thread}")
    if each(false, true) {
      overtake_press(team, tab)
    } else {
      tab.click("I'm caught up")
      team.post(team.maya, "One more thing")
      wait(5s)
    }

    expect tab.is_visible("You missed 1 message")
    press(tab, "Undo")
    expect tab.is_visible("You missed 4 messages") and not tab.is_visible("Undo")
  })
}

test "each Undo takes back the latest press that's left" {
  play(() => {
    team = three_unread()
    tab = team.kenji.open_tab("/threads/{team.thread}")
    tab.click("I'm caught up")
    team.post(team.maya, "One more thing")
    wait(5s)
    press(tab, "I'm caught up")
    press(tab, "Undo")
    expect tab.is_visible("You missed 1 message")
    press(tab, "Undo")
    expect tab.is_visible("You missed 4 messages") and not tab.is_visible("Undo")
  })
}

test "Undo stays when a correction arrives, and then none is owed" {
  play(() => {
    team = three_unread()
    team.summarize(team.tom, 1, 3, friday)
    tab = team.kenji.open_tab("/threads/{team.thread}")
    tab.click("I'm caught up")
    team.revise_first_summary(team.tom, monday, is_wrong: true)
    wait(5s)
    expect tab.is_visible("You have 1 correction")
    press(tab, "Undo")
    expect tab.is_visible("You missed 3 messages") and team.backlog(team.kenji).corrections == 0
  })
}

test "what Undo brings back doesn't stop the next press, but what has just come in does" {
  play(() => {
    (team, has_news) = (three_unread(), each(false, true))
    tab = team.kenji.open_tab("/threads/{team.thread}")
    tab.click("I'm caught up")
    for _ in 0..(if has_news { 2 } else { 1 }) {
      team.post(team.maya, "One more thing")
      wait(5s)
    }

    press(tab, "Undo")
    press(tab, "I'm caught up")
    expect team.backlog(team.kenji).unread == if has_news { 5 } else { 0 }
  })
}

test "what Undo brings back is only Just in if it came while the screen was open" {
  play(() => {
    team = Team()
    tab = team.kenji.open_tab("/threads/{team.thread}")
    press(tab, "I'm caught up")
    team.post(team.maya, "One more thing")
    wait(5s)
    just_in = css(".message:has(.badge.primary) .text")
    expect tab.is_visible("Just in") and tab.texts(just_in) == ["One more thing"]
    press(tab, "I'm caught up")
    expect tab.is_visible("You're caught up")

    for _ in 0..2 { press(tab, "Undo") }
    expect tab.texts(css(".text")) == ["Hello", "One more thing"]
    expect tab.texts(just_in) == ["One more thing"]
    press(tab, "I'm caught up")
    expect tab.is_visible("You're caught up")
  })
}

test "an Undo that fails can be pressed again, and no press can follow one that's on its way" {
  play(() => {
    team = three_unread()
    tab = team.kenji.open_tab("/threads/{team.thread}")
    overtake_press(team, tab)
    tab.set_network(:offline)
    tab.click("Undo")
    expect tab.is_disabled("I'm caught up")
    wait(1m)
    tab.set_network(:ok)
    wait(5s)
    expect team.backlog(team.kenji).unread == 1
    press(tab, "Undo")
    expect team.backlog(team.kenji).unread == 4 and tab.is_enabled("I'm caught up")
  })
}

test "an Undo that's meant for a press which then fails takes back no other" {
  play(() => {
    team = three_unread()
    tab = team.kenji.open_tab("/threads/{team.thread}")
    tab.click("I'm caught up")
    team.post(team.maya, "One more thing")
    wait(5s)
    tab.set_network(:offline)
    for label in ["I'm caught up", "Undo"] { tab.click(label) }
    wait(40s)
    tab.set_network(:ok)
    wait(1m)
    expect team.backlog(team.kenji).unread == 1 and tab.is_visible("Undo")
  })
}

// ## Any order of presses and arrivals

type Step =
  | post
  | edit_first
  | press
  | overtaken_press
  | press_and_undo_at_once
  | undo
  | catch_up_elsewhere
  | leave_and_return

// Kenji's unread messages, and what each of his presses on this screen would put back.
data Unread {
  count: Int = 3,
  now: Set<Int> = Set.of([1, 2, 3]),
  before_presses: List<Set<Int>> = [],
}

test "there's an Undo for each press on the screen, which puts back what was unread" (
  steps: [Step; 16],
) {
  set_time_limit(5m)
  play(() => {
    team = three_unread()
    tab = team.kenji.open_tab("/threads/{team.thread}")
    var unread = Unread {}
    for at, step in steps {
      unread.take_step(team, tab, step, at)
      wait(5s)
      expect tab.is_visible("Undo") == not unread.before_presses.is_empty()
      expect tab.texts(css(".unread .text"))
        == unread.now.keys().sorted().map(it => team.texts()[it - 1])
    }
  })
}

fn Unread.take_step(edit self, team: Team, tab: BrowserTab, step: Step, at: Int) {
  match step {
    :post => @post(team)
    :edit_first => {
      team.reword(team.maya, 1, "Wording {at}")
      @gain(1)
    }
    :press | :overtaken_press | :press_and_undo_at_once => if not @now.is_empty() {
      tab.set_network(:late_request(2s))
      tab.click("I'm caught up")
      if tab.has_text(css("body"), "Something new came in") { tab.click("I'm caught up") }
      has_undo = not @before_presses.is_empty()
      @before_presses.push(replace(edit @now, Set()))
      if step is :overtaken_press { @post(team) }
      if step is :press_and_undo_at_once and has_undo { @undo(tab) }
      wait(5s)
      tab.set_network(:ok)
    }
    :undo => @undo(tab)
    :catch_up_elsewhere => {
      team.catch_up(team.kenji)
      @now = Set()
    }
    :leave_and_return => {
      for label in ["All messages", "Catch up"] { tab.click(label) }
      @before_presses = []
    }
  }
}

fn Unread.post(edit self, team: Team) {
  @count += 1
  team.post(team.maya, "Message {@count}")
  @gain(@count)
}

fn Unread.gain(edit self, number: Int) {
  @now.add(number)
  for edit earlier in @before_presses { earlier.add(number) }
}

fn Unread.undo(edit self, tab: BrowserTab) {
  @now = @before_presses.pop() else return
  tab.click("Undo")
}
