import calls { Edit }
import tasks
import test_tabs { css, open_blank_tab }
import server/scenarios { anonymous, becomes_true, kill, start, wait }
import ./account { sign_in_by_form, signed_in }
import ./main { play }
import ./people { invited }
import ./team { Team, opening, questions_in_inbox, saying }
import ./threads { Opening }

with scenarios

test "staff and clients write messages, which are numbered in order" {
  play(() => {
    team = Team("Is Friday good?")
    team.post(team.kenji, "What time on Friday?", to: team.tom_id)
    [first, second] = team.tom.send(Server.messages.stretch(team.thread, 1, 9)) else never
    expect (first.number, first.author.name, first.is_from_staff) == (1, "Maya", true)
    expect (second.number, second.author.name, second.is_from_staff) == (2, "Kenji", false)
    expect (first.words, second.words) == (3, 4)
    expect first.asked is none and second.asked?.name == "Tom"
  })
}

test "a question is for another member, and a reply is to a message that exists" {
  play(() => {
    (team, (_, stranger_id)) = (Team(), invited("Mal"))
    expect team.post(team.tom, "Well?", to: stranger_id) fails e
      and e.message == "The person you're asking isn't a member of this project."
    expect team.post(team.tom, "Well?", to: team.tom_id) fails e
      and e.message == "You can't put a question to yourself."
    missing = SeenMessage { number: each(0, 2), version: 1 }
    expect team.tom.send(Server.messages.post(team.thread, missing, saying("Yes"))) fails e
      and e.kind is :invalid
  })
}

test "a stranger, other staff and someone who was removed can neither read nor write" {
  play(() => {
    team = Team()
    team.remove(team.kenji_id)
    for outsider in [invited("Mal").0, invited("Sam", :staff).0, copy team.kenji] {
      expect outsider.send(Server.threads.one(team.thread)) fails e and e.kind is :not_found
      expect outsider.send(Server.messages.stretch(team.thread, 1, 1)) fails e
        and e.kind is :not_found
      expect team.post(outsider, "Hi") fails e and e.kind is :not_found
      expect outsider.send(Server.threads.start(team.project, opening("Hi", "Hi"))) fails e
        and e.kind is :not_found
    }

    expect team.post(anonymous(), "Hi") fails e and e.kind is :signed_out
  })
}

test "when three people write at once, every message is kept" {
  set_time_limit(2m)
  play(() => {
    team = Team()
    writers = [copy team.maya, copy team.tom, copy team.kenji]
    stagger = 1ms * each(0..=10)
    _ = simulate(only: [], () => tasks.map_index(3, i => {
      wait(stagger * i)
      team.post(writers[i], "From {i}")
    }))

    expect team.texts().sorted() == ["From 0", "From 1", "From 2", "Hello"]
  })
}

test "a message is saved once, even if it's sent again after the server is killed" {
  play(() => {
    team = Team()
    same_call = team.kenji.with_header("idempotency-key", "k1")
    team.post(same_call, "Thanks")
    kill()
    start([])
    team.post(same_call, "Thanks")
    expect team.texts() == ["Hello", "Thanks"]
  })
}

test "only its author can edit a message, and not from a screen that's out of date" {
  play(() => {
    team = Team("Friday")
    expect team.reword(team.tom, 1, "Never") fails e
      and e.message == "Only its author can edit a message."
    expect not team.tom.send(Server.messages.stretch(team.thread, 1, 1))[0].may_edit

    team.reword(team.maya, 1, "Monday")
    late = Server.messages.reword(team.thread, 1, Edit.of(saying("Friday"), saying("Sunday")))
    expect team.maya.send(late) fails e and e.code == "changed_elsewhere"
    expect team.texts() == ["Monday"]
  })
}

test "when an edit races with an answer, the new wording is never left answered" {
  set_time_limit(2m)
  play(() => {
    team = Team()
    team.post(team.tom, "Is Friday good?", to: team.kenji_id)
    (edit_delay, replying) =
      (1ms * each(0..=20), Server.messages.post(team.thread, team.seen(2), saying("Yes")))
    change = Edit.of(saying("Is Friday good?", team.kenji_id), saying("Monday?", team.kenji_id))
    _ = simulate(
      only: [],
      () => tasks.all(
        () => {
          wait(edit_delay)
          _ = team.tom.send(Server.messages.reword(team.thread, 2, change))
        },
        () => {
          wait(10ms)
          team.kenji.send(replying)
        },
      ),
    )

    expect team.texts() == ["Hello", "Monday?", "Yes"]
    expect not team.shown_to(team.tom, 2).is_answered
  })
}

test "an edit can't put a question to someone outside the project" {
  play(() => {
    team = Team()
    expect team.reword(team.maya, 1, "Hello?", to: invited("Mal").1) fails e and e.kind is :invalid
  })
}

// Ingrid has been added and asked "Approved?" in message 2, and her account is then disabled.
fn team_with_disabled_ingrid() -> (Team, Text) {
  team = Team()
  (_, ingrid_id) = team.add_ingrid()
  team.post(team.maya, "Approved?", to: ingrid_id)
  team.maya.send(Server.people.set_disabled(ingrid_id, true))
  (team, ingrid_id)
}

const cant_be_asked = "Ingrid's account is disabled, so they can't be asked a question."

test "a disabled person gets no new question, but keeps those that they had" {
  play(() => {
    (team, ingrid_id) = team_with_disabled_ingrid()
    expect team.post(team.maya, "And this?", to: ingrid_id) fails e and e.message == cant_be_asked
    team.reword(team.maya, 2, "Approved now?", to: ingrid_id)

    team.maya.send(Server.people.set_disabled(ingrid_id, false))
    team.post(team.maya, "And this?", to: ingrid_id)
    expect questions_in_inbox(signed_in("Ingrid")) == ["Approved now?", "And this?"]
  })
}

type Asking =
  | in_a_message
  | in_a_reply
  | in_a_new_thread
  | by_editing_a_message
  | by_editing_a_question

test "each way of asking someone is refused with the reason, just while they're disabled" {
  play(() => {
    ((team, ingrid_id), way) = (team_with_disabled_ingrid(), each(Asking.all))
    team.post(team.maya, "Is Friday good?", to: team.kenji_id)
    expect ask(team, way, ingrid_id) fails e and e.message == cant_be_asked

    team.maya.send(Server.people.set_disabled(ingrid_id, false))
    ask(team, way, ingrid_id)
    expect questions_in_inbox(signed_in("Ingrid")).sorted() == ["Approved?", "Well?"]
  })
}

fn ask(team: Team, way: Asking, asked_id: Text) {
  wording = saying("Well?", asked_id)
  match way {
    :in_a_message => team.post(team.maya, "Well?", to: asked_id)
    :in_a_reply => team.kenji.send(Server.messages.post(team.thread, team.seen(3), wording))
    :in_a_new_thread => {
      _ = team.tom.send(Server.threads.start(team.project, Opening { title: "Logo", wording }))
    }
    :by_editing_a_message => team.reword(team.maya, 1, "Well?", to: asked_id)
    :by_editing_a_question => team.reword(team.maya, 3, "Well?", to: asked_id)
  }
}

// ## Through the page

test "no form offers a disabled person, except to edit a question that they have" with test_tabs {
  play(() => {
    (team, ingrid_id) = team_with_disabled_ingrid()
    tab = team.maya.open_tab("/threads/{team.thread}/all")
    form = each("Your message", "Reply to #1", "Edit #1", "Edit #2", "New thread")
    if form == "New thread" { tab.visit("/projects/{team.project}") }
    if form != "Your message" { tab.click(form) }
    offers = css("option", text: "Client · Question for Ingrid")
    expect tab.count(offers) == (if form == "Edit #2" { 1 } else { 0 })

    team.tom.send(Server.people.set_disabled(ingrid_id, false))
    expect becomes_true(5s, () => tab.count(offers) == tab.count(css("select")))
  })
}

test "someone who's writing to a person as they're disabled is told why, and keeps their text"
    with test_tabs {
  play(() => {
    team = Team()
    (_, ingrid_id) = team.add_ingrid()
    tab = team.maya.open_tab("/threads/{team.thread}/all")
    tab.type("Your message", "Approved?")
    tab.type("Your message is a question for", "Client · Question for Ingrid")
    team.tom.send(Server.people.set_disabled(ingrid_id, true))
    wait(5s)
    tab.click("Send")
    expect tab.has_text(css(".composer"), cant_be_asked) and team.texts() == ["Hello"]

    tab.type("Your message is a question for", "Client · Question for Kenji")
    expect tab.texts(css("option"))
      == ["Not a question", "Question for Tom", "Client · Question for Kenji"]
    tab.click("Send")
    expect questions_in_inbox(team.kenji) == ["Approved?"]
  })
}

test "a client starts a thread with a question, and sees the reply arrive" with test_tabs {
  play(() => {
    team = Team()
    client = team.kenji.open_tab("/projects/{team.project}")
    client.click("New thread")
    client.type("Title", "Logo")
    client.type("First message", "Can it be blue?")
    client.type("First message is a question for", "Question for Tom")
    expect client.is_visible("4 words")
    client.click("Start thread")
    expect client.texts(css(".message .question")) == ["Question for Tom"]

    office = team.tom.open_tab("/projects/{team.project}")
    expect office.texts(css(".threads h3")) == ["Logo", "Launch"]
    office.visit(client.address())
    expect office.texts(css(".message .question")) == ["Question for you"]
    expect office.texts(css("option"))
      == ["Not a question", "Question for Maya", "Client · Question for Kenji"]
    office.click("Answer #1")
    office.type("Your reply", "It can.")
    office.click("Send reply")
    expect becomes_true(5s, () => client.texts(css(".text")) == ["Can it be blue?", "It can."])
    expect client.is_visible("reply to #1")
    expect office.texts(css(".message .badge")) == ["Client", "Question for you", "Answered"]
    expect not office.is_visible("Answer #1")
  })
}

test "a message is sent once whatever the network does, and a blank one isn't" with test_tabs {
  play(() => {
    team = Team()
    tab = team.kenji.open_tab("/threads/{team.thread}/all")
    tab.type("Your message", " ")
    tab.click("Send")
    expect tab.is_visible("Write something, in up to 10,000 characters.")
    tab.type("Your message", "Thanks")
    tab.set_network(each(:lost_request(1), :lost_reply(1), :repeat(5s)))
    tab.click("Send")
    wait(45s)
    expect team.texts() == ["Hello", "Thanks"] and tab.value("Your message") == ""
  })
}

test "a new message comes back with whom it asks, until it's sent" with test_tabs {
  play(() => {
    team = Team()
    tab = team.kenji.open_tab("/threads/{team.thread}/all")
    fields = ["Your message", "Your message is a question for"]
    tab.type(fields[0], "Is Friday good?")
    tab.type(fields[1], "Question for Tom")
    tab.reload()
    expect fields.map(field => tab.value(field)) == ["Is Friday good?", team.tom_id]

    tab.click("Send")
    tab.reload()
    expect fields.map(field => tab.value(field)) == ["", ""]
    expect questions_in_inbox(team.tom) == ["Is Friday good?"]
  })
}

test "so does a new thread, with its title, until it's canceled" with test_tabs {
  play(() => {
    team = Team()
    tab = team.kenji.open_tab("/projects/{team.project}")
    fields = ["Title", "First message", "First message is a question for"]
    tab.click("New thread")
    for at, text in ["Logo", "Which one?", "Question for Tom"] { tab.type(fields[at], text) }
    tab.reload()
    tab.click("New thread")
    expect fields.map(field => tab.value(field)) == ["Logo", "Which one?", team.tom_id]

    tab.click("Cancel")
    tab.reload()
    tab.click("New thread")
    expect fields.map(field => tab.value(field)) == ["", "", ""]
  })
}

test "a full-width question mark is a message, as a plain one is" with test_tabs {
  play(() => {
    (team, text) = (Team(), each("?", "？", "。。。"))
    tab = team.kenji.open_tab("/threads/{team.thread}/all")
    tab.type("Your message", "\u{3000}")
    tab.click("Send")
    expect tab.is_visible("Write something, in up to 10,000 characters.")
    tab.type("Your message", text)
    tab.click("Send")
    expect team.texts() == ["Hello", text]
    expect team.maya.open_tab("/threads/{team.thread}").texts(css(".text")) == [text]
  })
}

test "a long thread is shown a hundred messages at a time" with test_tabs {
  set_time_limit(2m)
  play(() => {
    team = Team("1")
    for number in 2..=205 { team.post(team.maya, "{number}") }
    tab = team.kenji.open_tab("/threads/{team.thread}/all")
    for (link, first) in [("Earlier", 6), ("Earlier", 1), ("Later", 101), ("Later", 106)] {
      tab.click("{link} messages")
      expect tab.texts(css(".text")) == List.filled_by(100, i => Text("{first + i}"))
    }

    expect not tab.is_visible("Later messages")

    team.maya.send(Server.messages.post(team.thread, team.seen(50), saying("About that")))
    tab.visit("/threads/{team.thread}/all")
    tab.click("reply to #50")
    expect tab.texts(css("#message-50 .text")) == ["50"]
  })
}

test "an author edits their question, even after the person asked has left" with test_tabs {
  play(() => {
    team = Team()
    team.post(team.tom, "Is Firday good?", to: team.kenji_id)
    team.remove(team.kenji_id)
    tab = team.tom.open_tab("/threads/{team.thread}/all")
    expect not tab.is_visible("Edit #1")

    tab.click("Edit #2")
    tab.click("Save edit")
    expect not tab.has_text(css("main"), "edited")

    tab.click("Edit #2")
    tab.type("Edited message", "Is Friday good?")
    tab.click("Save edit")
    expect tab.texts(css(".text")) == ["Hello", "Is Friday good?"]
    expect tab.has_text(css("main"), "edited")
    expect tab.texts(css(".message .question")) == ["Question for Kenji"]
  })
}

test "the edit form of an answered question says that saving will ask it again" with test_tabs {
  play(() => {
    team = Team()
    team.post(team.tom, "Is Friday good?", to: team.kenji_id)
    team.kenji.send(Server.messages.mark_answered(team.thread, team.seen(2)))
    address: Text = "/threads/{team.thread}/all"
    (office, client) = (team.tom.open_tab(address), team.kenji.open_tab(address))
    office.click("Edit #2")
    expect office.is_visible("This question has been answered. Saving an edit will ask it again.")
    office.type("Edited message", "Do you approve 8,000 more?")
    office.click("Save edit")
    expect becomes_true(5s, () => client.is_visible("Answer #2"))
    expect not office.is_visible("Answered") and not client.is_visible("Answered")

    office.click("Edit #2")
    expect not office.has_text(css("main"), "ask it again")
  })
}

test "the time of an edit can be seen without a mouse" with test_tabs {
  play(() => {
    team = Team()
    wait(90m)
    team.reword(team.maya, 1, "Good morning")
    tab = team.kenji.open_tab("/threads/{team.thread}")
    expect tab.has_text(css(".message header"), "edited Mar 1, 2027, 10:30")
  })
}

test "a web address is a link, and markup is only text" with test_tabs {
  play(() => {
    text = "<b>See</b> https://staging.example/shop, not javascript:alert(1)"
    team = Team(text)
    tab = team.kenji.open_tab("/threads/{team.thread}")
    expect tab.texts(css(".text")) == [text]
    expect tab.attribute(css(".text a"), "href") == "https://staging.example/shop"
  })
}

test "a message's time is shown in the reader's own zone" with test_tabs {
  play(() => {
    team = Team()
    tab = open_blank_tab()
    tab.set_time_zone("Asia/Tokyo")
    tab.visit("/threads/{team.thread}/all")
    sign_in_by_form(tab, "Kenji", "a-password")
    expect tab.has_text(css(".message header"), "Mar 1, 2027, 6:00")
  })
}
