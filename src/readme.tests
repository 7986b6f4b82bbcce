// README.md's example, step by step. If this has to change, so does that.
import test_tabs { BrowserTab, css, open_tab }
import server/scenarios { checkpoint }
import ./account { mailed_code, sign_in_by_form }
import ./main { play }

with scenarios, test_tabs

const dates = "We looked at both dates with the printer, and the launch is now on Monday."
const courier = "The courier can collect the boxes at any time after nine that morning."
const question = "Shall we print five hundred posters?"
const summary = "Launch Monday, collection after nine."

test "an admin goes from a new server to a client's catch-up by a summary" {
  set_time_limit(2m)
  play(() => {
    (office, since) = (open_tab("/"), checkpoint())
    sign_in_by_form(office, "admin", "a-password")
    invite_kenji_to_a_project(office)
    write_and_summarize(office)

    tab = open_tab("/reset#{mailed_code("Kenji", since)}", browser: "private")
    tab.type("Password", "a-password")
    for label in ["Set password", "Sign in with it"] { tab.click(label) }
    sign_in_by_form(tab, "Kenji", "a-password")
    expect tab.is_visible("You missed 3 messages in 1 thread. Catch up in 11 words instead of 34.")

    tab.click("Launch")
    expect tab.texts(css(".overview p"))
      == ["Read 11 words instead of 34. 1 question for you, in full."]
    expect tab.is_visible("67% shorter") and tab.texts(css(".text")) == [summary, question]
    tab.click(css("button", text: "Replaces 2 messages (28 words)"))
    expect tab.texts(css(".originals .text")) == [dates, courier]
    tab.click("I'm caught up")
    expect tab.is_visible("You're caught up") and tab.texts(css(".text")) == [question]
  })
}

fn invite_kenji_to_a_project(office: BrowserTab) {
  for label in ["People", "Invite someone"] { office.click(label) }
  office.type("Their name", "Kenji")
  office.type("Their email", "kenji@example.com")
  for label in ["Invite", "Projects", "New project"] { office.click(label) }
  office.type("Project name", "Website")
  office.click("Create project")
  office.type("Add a member", "Kenji")
  office.press("enter")
}

fn write_and_summarize(office: BrowserTab) {
  office.click("New thread")
  office.type("Title", "Launch")
  office.type("First message", dates)
  office.click("Start thread")
  office.type("Your message", courier)
  office.click("Send")
  office.type("Your message", question)
  office.type("Your message is a question for", "Client · Question for Kenji")
  for label in ["Send", "Summarize from #1", "Summarize to #2", "Write summary"] {
    office.click(label)
  }

  office.type("Summary", summary)
  office.click("Publish")
}
