// Runs generated steps on the server and on a plain model of NOTES.md, and compares the two after
// each. The model has no versions: an edit goes round and marks what it has made unread or stale.
import calls { Seen }
import server/scenarios { TestClient, kill, start }
import ./catch_up
import ./drafting
import ./main { play }
import ./messages
import ./summaries
import ./team { Team, body, saying }
import ./threads

type Who = maya | tom | kenji

// A Pick chooses among the messages, drafts or summaries that there are by then.
type Pick = Int where 0 <= it <= 11
type Words = Int where 1 <= it <= 9

type Step =
  | post(Who, Words, asked: Who?, reply_to: Pick?)
  | reword(Pick, Words, asked: Who?)
  | mark_answered(Who, Pick)
  | answer_then_edit(Pick, Words, asked: Who?)
  | answer_too_late(Who, Pick, is_reply: Bool)
  | open_catch_up(Who)
  | finish(Who)
  | begin(Pick, Pick)
  | open_draft(Pick)
  | accept_edits(Pick)
  | accept_edits_in_another_tab(Pick)
  | publish(Pick, Words)
  | revise(Pick)
  | withdraw(Pick)
  | revise_too_late(Pick, correction: Words?)
  | accept_clash(Pick)
  | accept_clash_in_another_tab(Pick)

data PlainMessage {
  author: Who,
  text: Text,
  words: Int,
  asked: Who?,
  unread_by: List<Who>,
  answered_by: List<Who> = [],
}

// What a screen had when it was opened, less whatever has been edited since.
data Screen { newest: Size = 0, numbers: List<Int> = [] }

// The summary that publishing a draft would remove, and whether its writer has yet to confirm that.
data Target { id: Text? = none, is_unconfirmed: Bool = false }

// A summary or a draft. `edited` are the messages whose edits its writer hasn't confirmed.
data Stretch {
  id: Text,
  first: Int,
  last: Int,
  edited: List<Int> = [],
  words: Int = 0,
  target: Target = Target {},
  screen: Screen = Screen {},
  target_on_screen: Target = Target {},
  replaces_on_screen: Text? = none,
}

data Model {
  messages: List<PlainMessage>,
  drafts: List<Stretch> = [],
  summaries: List<Stretch> = [],
  screens: List<Screen>,
}

test "the server agrees with a model that has no versions" (steps: [Step; 40]) with scenarios {
  set_time_limit(5m)
  play(() => {
    team = Team(filler(5))
    var model = Model { messages: [written(:maya, 5, none)], screens: Who.all.map(_ => Screen {}) }
    for words in [7, 8, 9] { model.post(team, :tom, words, none, none) }
    model.post(team, :tom, 3, :kenji, none)
    for step in [Step.begin(1, 2), :publish(0, 9)] { model.take_step(team, step) }

    for step in steps {
      model.take_step(team, step)
      model.compare(team)
    }

    kill()
    start([])
    model.compare(team)
  })
}

fn Model.take_step(edit self, team: Team, step: Step) {
  match step {
    :post(who, words, asked, reply_to) =>
      @post(team, who, words, asked, reply_to.map(pick => @number(pick)))
    :reword(pick, words, asked) => @reword(team, @number(pick), words, asked)
    :mark_answered(who, pick) => {
      number = @number(pick)
      marking = Server.messages.mark_answered(team.thread, team.seen(number))
      if @messages[number - 1].asked == who {
        client(team, who).send(marking)
      } else {
        expect client(team, who).send(marking) fails e and e.kind is :forbidden
      }

      @answer(who, number)
    }
    :answer_then_edit(pick, words, asked) => {
      was_asked = @messages[@number(pick) - 1].asked
      if was_asked is some(who) { @take_step(team, :mark_answered(who, pick)) }
      @reword(team, @number(pick), words, asked else was_asked)
    }
    :answer_too_late(who, pick, is_reply) => @answer_too_late(team, who, @number(pick), is_reply)
    :open_catch_up(who) => {
      newest = client(team, who).send(Server.catch_up.open(team.thread)).newest
      @screens[Int(who)] = Screen { newest, numbers: @numbers() }
    }
    :finish(who) => {
      screen = copy @screens[Int(who)]
      _ = client(team, who).send(Server.catch_up.finish(team.thread, Seen.of(screen.newest)))
      for number in screen.numbers { @messages[number - 1].unread_by.retain(it => it != who) }
    }
    :begin(one, other) => {
      (first, last) = (min(@number(one), @number(other)), max(@number(one), @number(other)))
      version = team.maya.send(Server.threads.one(team.thread)).version
      id = team.maya.send(Server.drafting.begin(team.thread, first, last, version))
      @drafts.push(Stretch {
        id,
        first,
        last,
        screen: Screen { newest: version, numbers: @numbers() },
      })
    }
    :open_draft(pick) => if choose(@drafts, pick) is some(at) { @open_draft(team, at) }
    :accept_edits(pick) => if choose(@drafts, pick) is some(at) {
      Stretch { id, screen, .. } = copy @drafts[at]
      team.maya.send(Server.drafting.accept_edits(team.thread, id, Seen.of(screen.newest)))
      @drafts[at].edited.retain(number => not screen.numbers.has(number))
    }
    :accept_edits_in_another_tab(pick) => if choose(@drafts, pick) is some(at) {
      id = copy @drafts[at].id
      newest = team.maya.send(Server.drafting.open(team.thread, id)).newest
      team.maya.send(Server.drafting.accept_edits(team.thread, id, Seen.of(newest)))
      @drafts[at].edited.clear()
    }
    :publish(pick, words) => if choose(@drafts, pick) is some(at) { @publish(team, at, words) }
    :revise(pick) => if choose(@summaries, pick) is some(at) {
      Stretch { id: old_id, first, last, edited, .. } = copy @summaries[at]
      id = team.maya.send(Server.drafting.revise(team.thread, old_id))
      @drafts.push(Stretch { id, first, last, edited, target: Target { id: old_id } })
      @open_draft(team, @drafts.size - 1)
    }
    :withdraw(pick) => if choose(@summaries, pick) is some(at) {
      id = copy @summaries[at].id
      team.tom.send(Server.summaries.withdraw(team.thread, id))
      @remove_summary(id, none)
    }
    // A revision is begun, and its summary is then corrected or withdrawn.
    :revise_too_late(pick, correction) => if not @summaries.is_empty() {
      @take_step(team, :revise(pick))
      words = correction else return @take_step(team, :withdraw(pick))
      @take_step(team, :revise(pick))
      @publish(team, @drafts.size - 1, words)
    }
    :accept_clash(pick) => if choose(@drafts, pick) is some(at) {
      if @accept_clash(team, at, copy @drafts[at].target_on_screen.id) { @open_draft(team, at) }
    }
    :accept_clash_in_another_tab(pick) => if choose(@drafts, pick) is some(at) {
      _ = @accept_clash(team, at, copy @drafts[at].target.id)
    }
  }
}

fn Model.post(edit self, team: Team, who: Who, words: Size, asked: Who?, reply_to: Size?) {
  message = written(who, words, asked)
  wording = saying(message.text, id_of(team, message.asked))
  seen = reply_to.map(number => team.seen(number))
  client(team, who).send(Server.messages.post(team.thread, seen, wording))
  @messages.push(message)
  if reply_to is some(number) { @answer(who, number) }
}

fn Model.answer(edit self, who: Who, number: Int) {
  edit message = @messages[number - 1]
  if message.asked == who { message.answered_by.push(who) }
}

// An edit makes the message a new question for them, just before their reply or mark arrives.
fn Model.answer_too_late(edit self, team: Team, who: Who, number: Size, is_reply: Bool) {
  if @messages[number - 1].author == who { return }
  seen = team.seen(number)
  @reword(team, number, if @messages[number - 1].words == 1 { 2 } else { 1 }, who)
  if is_reply {
    client(team, who).send(Server.messages.post(team.thread, seen, saying(filler(1))))
    @messages.push(written(who, 1, none))
  } else {
    expect client(team, who).send(Server.messages.mark_answered(team.thread, seen)) fails e
      and e.message.contains("has been edited")
  }
}

fn Model.reword(edit self, team: Team, number: Size, words: Size, asked: Who?) {
  was = copy @messages[number - 1]
  now = written(was.author, words, asked)
  team.reword(client(team, now.author), number, now.text, id_of(team, now.asked))
  if (now.text, now.asked) == (was.text, was.asked) { return }

  @messages[number - 1] = now
  for edit screen in @screens { screen.numbers.retain(it => it != number) }
  for edit summary in @summaries { summary.note_edit(number) }
  for edit draft in @drafts { draft.note_edit(number) }
}

fn Stretch.note_edit(edit self, number: Int) {
  if @has(number) and not @edited.has(number) { @edited.push(number) }
  @screen.numbers.retain(it => it != number)
}

fn Stretch.has(self, number: Int) -> Bool { @first <= number <= @last }

fn Model.open_draft(edit self, team: Team, at: Int) {
  opened = team.maya.send(Server.drafting.open(team.thread, @drafts[at].id))
  expect opened.edited.map(it => Int(it)) == @drafts[at].edited.sorted()
  expect @drafts[at].target == match opened.clash {
    none => Target { id: opened.replaces }
    some(:replaced(replacement)) => Target { id: replacement.id, is_unconfirmed: true }
    some(:withdrawn) => Target { is_unconfirmed: true }
  }

  @drafts[at].screen = Screen { newest: opened.newest, numbers: @numbers() }
  @drafts[at].target_on_screen = @drafts[at].target
  @drafts[at].replaces_on_screen = opened.replaces
}

// Returns whether the server accepted it.
fn Model.accept_clash(edit self, team: Team, at: Int, seen_id: Text?) -> Bool {
  accepting = Server.drafting.accept_clash(team.thread, @drafts[at].id, Seen.of(seen_id))
  if seen_id != @drafts[at].target.id {
    expect team.maya.send(accepting) fails e and e.message.contains("has changed again")
    return false
  }

  team.maya.send(accepting)
  @drafts[at].target.is_unconfirmed = false
  true
}

// Takes a summary away, and tells each draft of it what has taken its place.
fn Model.remove_summary(edit self, id: Str, replacement_id: Text?) {
  @summaries.retain(summary => summary.id != id)
  for edit draft in @drafts {
    if draft.target.id == id {
      draft.target = Target { id: replacement_id, is_unconfirmed: true }
    }
  }
}

fn Model.publish(edit self, team: Team, at: Int, words: Size) {
  draft = copy @drafts[at]
  seen = Seen.of(draft.screen.newest)
  publishing = Server.drafting.publish(
    team.thread,
    draft.id,
    seen,
    draft.replaces_on_screen,
    body(filler(words)),
  )
  is_screen_behind = @numbers().any(it => draft.has(it) and not draft.screen.numbers.has(it))
  if is_screen_behind or not draft.edited.is_empty() {
    expect team.maya.send(publishing) fails e and e.message.contains("has been edited")
    return
  }

  if draft.target.is_unconfirmed or draft.target_on_screen != draft.target {
    expect team.maya.send(publishing) fails e and e.message.contains("replaced or withdrawn")
    return
  }

  team.maya.send(publishing)
  @drafts.remove(at)
  if draft.target.id is some(id) { @remove_summary(id, draft.id) }
  @summaries.push(Stretch { ..draft, words })
}

// ## Comparing

fn Model.compare(self, team: Team) {
  expect team.summaries().map(it => (it.id, it.edited.map(number => Int(number)))).sorted()
    == @summaries.map(it => (it.id, it.edited.sorted())).sorted()
  for who in Who.all { @compare_catch_up(team, who) }
}

fn Model.compare_catch_up(self, team: Team, who: Who) {
  missed = client(team, who).send(Server.catch_up.open(team.thread))
  var chosen = List<Stretch>(), shown = List<Int>()
  for entry in missed.entries {
    match entry.reading {
      :summary(summary) => chosen.append(@summaries.filter(it => it.id == summary.id))
      :correction(_) | :notice(_) => panic("the model marks nothing wrong")
      :message(message) => {
        expect message.text == @messages[message.number - 1].text
        expect message.is_answered == @messages[message.number - 1].is_answered()
        shown.push(message.number)
      }
    }
  }

  expect chosen.all(summary => summary.edited.is_empty())
  expect shown == @to_show(who, chosen)
  expect @length(who, chosen)
    == @least_length(who, [], @summaries.filter(it => it.edited.is_empty()))
  expect missed.backlog.words_to_read == @length(who, chosen)
  expect missed.backlog.words_in_full == @length(who, [])
  expect missed.backlog.unread == @messages.count(message => message.unread_by.has(who))
  expect missed.backlog.questions == @messages.count(message => message.is_open_question_for(who))
}

fn PlainMessage.is_answered(self) -> Bool { @asked is some(who) and @answered_by.has(who) }

fn PlainMessage.is_open_question_for(self, who: Who) -> Bool {
  @asked == who and (@unread_by.has(who) or not @answered_by.has(who))
}

fn Model.to_show(self, who: Who, chosen: [Stretch]) -> List<Int> {
  @numbers().filter(number => {
    message = @messages[number - 1]
    message.is_open_question_for(who)
      or (message.unread_by.has(who) and not chosen.any(it => it.has(number)))
  })
}

fn Model.length(self, who: Who, chosen: [Stretch]) -> Int {
  chosen.sum(it => it.words) + @to_show(who, chosen).sum(number => @messages[number - 1].words)
}

// Tries every subset of `offers`.
fn Model.least_length(self, who: Who, chosen: [Stretch], offers: [Stretch]) -> Int {
  offer = offers.first() else return @length(who, chosen)
  min(
    @least_length(who, chosen, offers[1..]),
    @least_length(who, chosen + [copy offer], offers[1..]),
  )
}

// ## Helpers

fn Model.numbers(self) -> List<Int> { List.filled_by(@messages.size, at => at + 1) }

fn Model.number(self, pick: Pick) -> Size { 1 + pick % @messages.size }

fn choose(among: [Stretch], pick: Pick) -> Int? {
  if among.is_empty() { none } else { pick % among.size }
}

fn filler(words: Size) -> Text { "word ".repeat(words) }

// Nobody can ask themselves, so that stands for a message that's no question.
fn written(author: Who, words: Size, asked: Who?) -> PlainMessage {
  PlainMessage {
    author,
    text: filler(words),
    words,
    asked: if asked == author { none } else { asked },
    unread_by: Who.all.filter(who => who != author),
  }
}

fn client(team: Team, who: Who) -> TestClient { copy [team.maya, team.tom, team.kenji][Int(who)] }

fn id_of(team: Team, who: Who?) -> Text? {
  copy [team.maya_id, team.tom_id, team.kenji_id][Int(try who)]
}
