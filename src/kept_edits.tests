// What's typed in an edit is kept until it's saved or canceled.
import test_tabs { BrowserTab, css }
import server/scenarios { wait }
import ./main { play }
import ./team { Team }

with scenarios, test_tabs

const text_field = "Edited message"
const asked_field = "Edited message is a question for"

// Maya has rewritten her message as a question for Kenji, and hasn't saved it.
fn begun_edit() -> (Team, BrowserTab) {
  team = Team("Friday.")
  tab = team.maya.open_tab("/threads/{team.thread}/all")
  tab.click("Edit #1")
  tab.type(text_field, "Is Monday good?")
  tab.type(asked_field, "Client · Question for Kenji")
  (team, tab)
}

fn in_form(tab: BrowserTab) -> (Text, Text) { (tab.value(text_field), tab.value(asked_field)) }

fn saved(team: Team) -> (Text, Text) {
  message = team.shown_to(team.kenji, 1)
  (Text(message.text), message.asked?.id else "")
}

fn leave_and_return(tab: BrowserTab, is_reload: Bool) {
  if is_reload { return tab.reload() }
  for label in ["Catch up", "All messages"] { tab.click(label) }
}

test "an edit comes back with whom it asks, until it's saved or canceled" {
  play(() => {
    ((team, tab), is_reload, is_saved) = (begun_edit(), each(true, false), each(true, false))
    leave_and_return(tab, is_reload)
    tab.click("Edit #1")
    expect in_form(tab) == ("Is Monday good?", team.kenji_id) and saved(team) == ("Friday.", "")

    tab.click(if is_saved { "Save edit" } else { "Cancel" })
    expect saved(team)
      == if is_saved { ("Is Monday good?", team.kenji_id) } else { ("Friday.", "") }
    leave_and_return(tab, is_reload)
    tab.click("Edit #1")
    expect in_form(tab) == saved(team) and not tab.has_text(css("body"), "hasn't been saved")
  })
}

test "what was kept doesn't replace an edit from another device without her being told" {
  play(() => {
    (team, tab) = begun_edit()
    leave_and_return(tab, each(true, false))
    team.reword(team.maya, 1, "Tuesday.")
    wait(5s)
    tab.click("Edit #1")
    expect in_form(tab) == ("Is Monday good?", team.kenji_id)
    tab.click("Save edit")
    expect saved(team) == ("Tuesday.", "") and tab.has_text(css("#message-1"), "Tuesday.")
  })
}
