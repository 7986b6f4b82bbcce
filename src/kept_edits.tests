// What's typed in an edit is kept until it's saved or canceled.
import calls { Edit }
import test_tabs { BrowserTab, css }
import server/scenarios { wait }
import ./main { play }
import ./messages
import ./messages { Wording }
import ./team { Team, saying }

with scenarios, test_tabs

const text_field = "Edited message"
const asked_field = "Edited message is a question for"

// Maya has rewritten her message as a question for Kenji, and hasn't saved it.
fn begun_edit() -> (Team, BrowserTab) {
  team = Team("Friday.")
  tab = team.maya.open_tab("/threads/{team.thread}/all")
  tab.click("Edit #1")
  tab.type(text_field, "Is Monday good?")
  tab.type(asked_field, "Client · Question for Kenji")
  (team, tab)
}

fn in_form(tab: BrowserTab) -> (Text, Text) { (tab.value(text_field), tab.value(asked_field)) }

fn saved(team: Team) -> (Text, Text) {
  message = team.shown_to(team.kenji, 1)
  (Text(message.text), message.asked?.id else "")
}

fn leave_and_return(tab: BrowserTab, is_reload: Bool) {
  if is_reload { return tab.reload() }
  for label in ["Catch up", "All messages"] { tab.click(label) }
}

test "an edit comes back with whom it asks, until it's saved or canceled" {
  play(() => {
    ((team, tab), is_reload, is_saved) = (begun_edit(), each(true, false), each(true, false))
    leave_and_return(tab, is_reload)
    tab.click("Edit #1")
    expect in_form(tab) == ("Is Monday good?", team.kenji_id) and saved(team) == ("Friday.", "")

    tab.click(if is_saved { "Save edit" } else { "Cancel" })
    expect saved(team)
      == if is_saved { ("Is Monday good?", team.kenji_id) } else { ("Friday.", "") }
    leave_and_return(tab, is_reload)
    tab.click("Edit #1")
    expect in_form(tab) == saved(team) and not tab.has_text(css("body"), "hasn't been saved")
  })
}

test "what was kept doesn't replace an edit from another device without her being told" {
  play(() => {
    (team, tab) = begun_edit()
    leave_and_return(tab, each(true, false))
    team.reword(team.maya, 1, "Tuesday.")
    wait(5s)
    tab.click("Edit #1")
    expect in_form(tab) == ("Is Monday good?", team.kenji_id)
    tab.click("Save edit")
    expect saved(team) == ("Tuesday.", "") and tab.has_text(css("#message-1"), "Tuesday.")
  })
}

test "an edit that's brought back can be saved at once, even on a poor connection" {
  play(() => {
    (team, tab) = begun_edit()
    tab.reload()
    tab.set_network(:offline)
    for label in ["Edit #1", "Save edit"] { tab.click(label) }
    tab.set_network(:ok)
    wait(20s)
    expect saved(team) == ("Is Monday good?", team.kenji_id)
  })
}

test "an edit that's typed and then taken back by hand saves and keeps nothing" {
  play(() => {
    (team, tab) = begun_edit()
    tab.type(text_field, "Friday.")
    tab.type(asked_field, "Not a question")
    tab.reload()
    expect not tab.has_text(css("body"), "hasn't been saved")

    unchanged = Edit.of(saying("Friday."), Wording { ..saying("Friday."), written_for: 1 })
    _ = team.maya.send(Server.messages.reword(team.thread, 1, unchanged))
    expect team.shown_to(team.kenji, 1).edited_at is none
  })
}

// ## Any order of typing, moving about and editing elsewhere

type Step =
  | type
  | ask_kenji
  | reword_elsewhere
  | turn_elsewhere
  | leave(is_reload: Bool)
  | cancel
  | save

// What Maya has changed in the form, and whether she has edited the message elsewhere since.
data Unsaved { text: Text? = none, asked_id: Text? = none, is_overtaken: Bool = false }

test "an edit has what was last entered, and says if it has been overtaken" (steps: [Step; 12]) {
  set_time_limit(5m)
  play(() => {
    (team, tab) = begun_edit()
    var unsaved = Unsaved { text: "Is Monday good?", asked_id: team.kenji_id }
    for at, step in steps {
      unsaved.take_step(team, tab, step, at)
      wait(5s)
      if tab.is_visible("Edit #1") { tab.click("Edit #1") }
      (text, asked_id) = saved(team)
      expect in_form(tab) == (unsaved.text else text, unsaved.asked_id else asked_id)
      warnings = tab.texts(css("#message-1 .alert"))
      expect warnings.any(it => it.contains("elsewhere") and it.contains(text))
        == unsaved.is_overtaken
    }
  })
}

fn Unsaved.take_step(edit self, team: Team, tab: BrowserTab, step: Step, at: Int) {
  (text, asked_id) = saved(team)
  match step {
    :type => {
      tab.type(text_field, "Typed {at}")
      @text = "Typed {at}"
    }
    :ask_kenji => if asked_id != team.kenji_id {
      tab.type(asked_field, "Client · Question for Kenji")
      @asked_id = team.kenji_id
    }
    :reword_elsewhere | :turn_elsewhere => {
      if step is :reword_elsewhere {
        team.reword(team.maya, 1, "Saved {at}", to: team.shown_to(team.maya, 1).asked?.id)
      } else {
        team.reword(team.maya, 1, text, to: if asked_id == "" { team.tom_id } else { none })
      }

      @is_overtaken = @text is not none or @asked_id is not none
    }
    :leave(is_reload) => leave_and_return(tab, is_reload)
    :cancel => {
      tab.click("Cancel")
      expect saved(team) == (text, asked_id)
      self = Unsaved {}
    }
    :save => {
      entered = in_form(tab)
      tab.click("Save edit")
      if @is_overtaken and tab.is_visible("Save edit") { insist(tab) }
      expect saved(team) == entered
      self = Unsaved {}
    }
  }
}

fn insist(tab: BrowserTab) {
  wait(1s)
  for field in ["textarea", "select"] {
    choice = css("div:has(> {field}) button", text: "Keep mine")
    if tab.count(choice) > 0 { tab.click(choice) }
  }

  tab.click("Save edit")
}
