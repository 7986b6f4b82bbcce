// The people and the thread that most scenes begin with.
import calls { Edit, Seen }
import server/scenarios { TestClient }
import ./messages { SeenMessage, ShownMessage, Wording }
import ./people { invited }
import ./projects
import ./rows { Body, Title }
import ./summaries
import ./summaries { ShownSummary }
import ./threads { Opening }
import ./drafting
import ./catch_up
import ./catch_up { Backlog, CatchUp, Undo }
import ./coverage
import ./inbox

// Maya and Tom are staff, and Kenji is their client.
pub data Team {
  maya: TestClient,
  tom: TestClient,
  kenji: TestClient,
  maya_id: Text,
  tom_id: Text,
  kenji_id: Text,
  project: Text,
  thread: Text,
}

// Their thread is called "Launch", and Maya has written its first message.
pub fn Team.new(first_message: Str = "Hello", asks_kenji: Bool = false) -> Team {
  ((maya, maya_id), (tom, tom_id)) = (invited("Maya", :staff), invited("Tom", :staff))
  (kenji, kenji_id) = invited("Kenji")
  project = maya.send(Server.projects.create("Website"))
  for id in [copy tom_id, copy kenji_id] { maya.send(Server.projects.add_member(project, id)) }
  first = opening("Launch", first_message, to: if asks_kenji { kenji_id } else { none })
  thread = maya.send(Server.threads.start(project, first))
  Team { maya, tom, kenji, maya_id, tom_id, kenji_id, project, thread }
}

// Messages 1 to 6 have ten words each, and the fourth is a question for Kenji.
pub fn busy_team() -> Team {
  team = Team(filler(10))
  for number in 2..=6 {
    team.post(team.tom, filler(10), to: if number == 4 { team.kenji_id } else { none })
  }

  team
}

pub fn Team.add(self, person_id: Str) {
  @maya.send(Server.projects.add_member(@project, person_id))
}

pub fn Team.remove(self, person_id: Str) {
  @maya.send(Server.projects.remove_member(@project, person_id))
}

// Invites a second client, and adds her to the project. Also returns her id.
pub fn Team.add_ingrid(self) -> (TestClient, Text) {
  (ingrid, id) = invited("Ingrid")
  @add(id)
  (ingrid, id)
}

// ## Messages

pub fn body(text: Str) -> Body { Body.of(text) else panic("that can't be a message") }

pub fn filler(words: Size) -> Text { "word ".repeat(words) }

pub fn saying(text: Str, to: Text? = none) -> Wording { Wording { text: body(text), asked_id: to } }

pub fn opening(title: Str, text: Str, to: Text? = none) -> Opening {
  Opening { title: Title.of(title) else panic("that can't be a title"), wording: saying(text, to) }
}

pub fn Team.post(self, author: TestClient, text: Str, to: Text? = none) {
  author.send(Server.messages.post(@thread, none, saying(text, to)))
}

pub fn Team.reword(self, author: TestClient, number: Size, text: Str, to: Text? = none) {
  saved = copy @maya.send(Server.messages.stretch(@thread, number, number))[0]
  was = Wording { text: saved.text, asked_id: saved.asked?.id }
  _ = author.send(Server.messages.reword(@thread, number, Edit.of(was, saying(text, to))))
}

// A message as a screen that's up to date has it.
pub fn Team.seen(self, number: Size) -> SeenMessage {
  version = @maya.send(Server.messages.stretch(@thread, number, number))[0].version
  SeenMessage { number, version }
}

pub fn Team.texts(self) -> List<Text> {
  @maya.send(Server.messages.stretch(@thread, 1, 1_000)).map(message => Text(message.text))
}

pub fn Team.shown_to(self, reader: TestClient, number: Size) -> ShownMessage {
  copy reader.send(Server.messages.stretch(@thread, number, number))[0]
}

pub fn questions_in_inbox(reader: TestClient) -> List<Text> {
  reader.send(Server.inbox.open()).questions.map(question => Text(question.message.text))
}

// ## Summaries

pub fn Team.summarize(self, writer: TestClient, first: Size, last: Size, text: Str) {
  version = writer.send(Server.threads.one(@thread)).version
  draft = writer.send(Server.drafting.begin(@thread, first, last, version))
  writer.send(Server.drafting.publish(@thread, draft, Seen.of(version), none, body(text)))
}

// Revises a summary from a screen that's up to date, and confirms any edits on the way.
pub fn Team.revise(self, writer: TestClient, summary_id: Str, text: Str, is_wrong: Bool) {
  draft = writer.send(Server.drafting.revise(@thread, summary_id))
  seen = Seen.of(writer.send(Server.drafting.open(@thread, draft)).newest)
  writer.send(Server.drafting.accept_edits(@thread, draft, seen))
  writer.send(Server.drafting.publish(@thread, draft, seen, Text(summary_id), body(text), is_wrong))
}

pub fn Team.summaries(self) -> List<ShownSummary> {
  @maya.send(Server.coverage.of_thread(@thread)).summaries
}

// The first summary is the one whose stretch begins first.
pub fn Team.revise_first_summary(self, writer: TestClient, text: Str, is_wrong: Bool) {
  @revise(writer, @summaries()[0].id, text, is_wrong)
}

pub fn Team.withdraw_first_summary(self, writer: TestClient, is_wrong: Bool) {
  writer.send(Server.summaries.withdraw(@thread, @summaries()[0].id, is_wrong))
}

// ## Catching up

pub fn Team.screen(self, reader: TestClient) -> CatchUp {
  reader.send(Server.catch_up.open(@thread))
}

pub fn Team.backlog(self, reader: TestClient) -> Backlog { @screen(reader).backlog }

pub fn Team.catch_up(self, reader: TestClient) { _ = @press(reader, @screen(reader)) }

// Presses "I'm caught up" on a screen that may be behind.
pub fn Team.press(self, reader: TestClient, screen: CatchUp) -> Undo {
  reader.send(Server.catch_up.finish(@thread, Seen.of(screen.newest), screen.noted))
}

pub fn Team.undo(self, reader: TestClient, press: Undo) {
  reader.send(Server.catch_up.go_back(@thread, press.caught_up_to, press.added))
}

// A line for each entry in a catch-up. A message's is its number, as in "#2", and the functions
// below give the others'.
pub fn Team.outline(self, reader: TestClient) -> List<Text> {
  @screen(reader).entries.map(entry => match entry.reading {
    :message(message) => Text("#{message.number}")
    :summary(it) => summary_of(it.first, it.last, it.text else "?")
    :correction(it) => correction(it.summary.text else "?", it.text_read else "withheld")
    :notice(it) => notice(it.marked_by.name, it.text_read else "withheld")
  })
}

pub fn summary_of(first: Int, last: Int, text: Str) -> Text { "#{first}-{last}: {text}" }

pub fn correction(text: Str, text_read: Str) -> Text { "{text} corrects {text_read}" }

pub fn notice(name: Str, text_read: Str) -> Text { "{name} retracts {text_read}" }
