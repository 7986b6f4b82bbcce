// Runs generated steps on the server and on a plain model of NOTES.md, and compares the two after
// each. The model has no versions: an edit goes round and marks what it has made unread or stale.
// Nor does it keep histories: a change to a summary goes round and tells whoever relied on it.
import calls { Seen }
import server/scenarios { TestClient, kill, start }
import ./catch_up
import ./catch_up { CatchUp, Noted, Undo }
import ./coverage
import ./drafting
import ./inbox
import ./main { play }
import ./messages
import ./summaries
import ./team { Team, body, filler, saying }
import ./threads
import ./waiting { Status }

type Who = maya | tom | kenji

// A Pick chooses among the messages, drafts or summaries that there are by then.
type Pick = Int where 0 <= it <= 11
type Words = Int where 1 <= it <= 9

type Step =
  | post(Who, Words, asked: Who?, reply_to: Pick?)
  | reword(Pick, Words, asked: Who?)
  | mark_answered(Who, Pick)
  | answer_then_edit(Pick, Words, asked: Who?)
  | answer_too_late(Who, Pick, is_reply: Bool)
  | open_catch_up(Who)
  | finish(Who)
  | begin(Pick, Pick)
  | open_draft(Pick)
  | accept_edits(Pick)
  | accept_edits_in_another_tab(Pick)
  | publish(Pick, Words, is_wrong: Bool)
  | revise(Pick)
  | withdraw(Pick, is_wrong: Bool)
  | revise_too_late(Pick, correction: Words?)
  | accept_clash(Pick)
  | accept_clash_in_another_tab(Pick)

// The steps above seldom get far enough into a correction.
type CorrectionStep =
  | edit_message(Pick, Words)
  | summarize(Pick, Pick, Words)
  | open_catch_up(Who)
  | finish(Who)
  | catch_up(Who)
  | undo(Who)
  | correct(Pick, Words, is_by_tom: Bool)
  | revise(Pick, Words, is_by_tom: Bool)
  | withdraw(Pick, is_wrong: Bool)
  | add_kenji_again

data PlainMessage {
  author: Who,
  text: Text,
  words: Int,
  asked: Who?,
  unread_by: List<Who>,
  answered_by: List<Who> = [],
}

// What a screen had when it was opened, less whatever has been edited since.
data Screen {
  newest: Size = 0,
  numbers: List<Int> = [],
  noted: Noted = Noted {},
  summaries: List<Reliance> = [],
  notices: List<Text> = [],  // by origin
}

// Someone's having read a summary. Its origin is the id that it had before any revision.
data Reliance { origin: Text, read: Stretch, marked_by: Who? = none }

// What Undo would put back.
data Press { undo: Undo, unread: List<Int>, relied_on: List<Reliance> }

data PlainReader { relied_on: List<Reliance> = [], presses: List<Press> = [] }

// The summary that publishing a draft would remove, and whether its writer has yet to confirm that.
data Target { id: Text? = none, is_unconfirmed: Bool = false }

// A summary or a draft. `edited` are the messages whose edits its writer hasn't confirmed.
data Stretch {
  id: Text,
  first: Int,
  last: Int,
  edited: List<Int> = [],
  words: Int = 0,
  origin: Text = "",
  target: Target = Target {},
  screen: Screen = Screen {},
  target_on_screen: Target = Target {},
  replaces_on_screen: Text? = none,
}

data Model {
  messages: List<PlainMessage>,
  drafts: List<Stretch> = [],
  summaries: List<Stretch> = [],
  screens: List<Screen>,
  readers: List<PlainReader> = List.filled(3, PlainReader {}),
  gone_ids: List<Text> = [],
  withheld_from_kenji: List<Text> = [],
}

fn Model.new(team: Team) -> Model {
  var model = Model { messages: [written(:maya, 5, none)], screens: Who.all.map(_ => Screen {}) }
  for words in [7, 8, 9] { model.post(team, :tom, words, none, none) }
  model.post(team, :tom, 3, :kenji, none)
  for step in [Step.begin(1, 2), :publish(0, 9, false)] { model.take_step(team, step) }
  model
}

test "the server agrees with a model that has no versions" (steps: [Step; 40]) with scenarios {
  set_time_limit(5m)
  play(() => {
    team = Team(filler(5))
    var model = Model(team)
    for step in steps {
      model.take_step(team, step)
      model.compare(team)
    }

    kill()
    start([])
    model.compare(team)
  })
}

test "it agrees about who is owed which corrections" (steps: [CorrectionStep; 40]) with scenarios {
  set_time_limit(5m)
  play(() => {
    team = Team(filler(5))
    var model = Model(team)
    for step in [CorrectionStep.summarize(3, 4, 2), :catch_up(:kenji), :catch_up(:maya)] {
      model.take_correction_step(team, step)
    }

    for step in steps {
      model.take_correction_step(team, step)
      model.compare(team)
    }
  })
}

fn Model.take_correction_step(edit self, team: Team, step: CorrectionStep) {
  match step {
    :edit_message(pick, words) => {
      number = @number(pick)
      @reword(team, number, words, copy @messages[number - 1].asked)
    }
    // The model tries every subset of the summaries, so there can't be many.
    :summarize(one, other, words) => if @summaries.size < 6 {
      @take_step(team, :begin(one, other))
      @publish(team, @drafts.size - 1, words, false)
    }
    :open_catch_up(who) => @open_catch_up(team, who)
    :finish(who) => @finish(team, who)
    :catch_up(who) => {
      @open_catch_up(team, who)
      @finish(team, who)
    }
    :undo(who) => @undo(team, who)
    :correct(pick, words, is_by_tom) => @revise(team, pick, words, is_by_tom, true)
    :revise(pick, words, is_by_tom) => @revise(team, pick, words, is_by_tom, false)
    :withdraw(pick, is_wrong) => @take_step(team, :withdraw(pick, is_wrong))
    :add_kenji_again => {
      team.remove(team.kenji_id)
      team.add(team.kenji_id)
      stale = @summaries.filter(it => not it.edited.is_empty())
      @withheld_from_kenji = @gone_ids + stale.map(it => it.id)
    }
  }
}

fn Model.take_step(edit self, team: Team, step: Step) {
  match step {
    :post(who, words, asked, reply_to) =>
      @post(team, who, words, asked, reply_to.map(pick => @number(pick)))
    :reword(pick, words, asked) => @reword(team, @number(pick), words, asked)
    :mark_answered(who, pick) => {
      number = @number(pick)
      marking = Server.messages.mark_answered(team.thread, team.seen(number))
      if @messages[number - 1].asked == who {
        client(team, who).send(marking)
      } else {
        expect client(team, who).send(marking) fails e and e.kind is :forbidden
      }

      @answer(who, number)
    }
    :answer_then_edit(pick, words, asked) => {
      was_asked = @messages[@number(pick) - 1].asked
      if was_asked is some(who) { @take_step(team, :mark_answered(who, pick)) }
      @reword(team, @number(pick), words, asked else was_asked)
    }
    :answer_too_late(who, pick, is_reply) => @answer_too_late(team, who, @number(pick), is_reply)
    :open_catch_up(who) => @open_catch_up(team, who)
    :finish(who) => @finish(team, who)
    :begin(one, other) => {
      (first, last) = (min(@number(one), @number(other)), max(@number(one), @number(other)))
      version = team.maya.send(Server.threads.one(team.thread)).version
      id = team.maya.send(Server.drafting.begin(team.thread, first, last, version))
      @drafts.push(Stretch {
        id,
        first,
        last,
        screen: Screen { newest: version, numbers: @numbers() },
      })
    }
    :open_draft(pick) => if choose(@drafts, pick) is some(at) { @open_draft(team, at) }
    :accept_edits(pick) => if choose(@drafts, pick) is some(at) {
      Stretch { id, screen, .. } = copy @drafts[at]
      team.maya.send(Server.drafting.accept_edits(team.thread, id, Seen.of(screen.newest)))
      @drafts[at].edited.retain(number => not screen.numbers.has(number))
    }
    :accept_edits_in_another_tab(pick) => if choose(@drafts, pick) is some(at) {
      id = copy @drafts[at].id
      newest = team.maya.send(Server.drafting.open(team.thread, id)).newest
      team.maya.send(Server.drafting.accept_edits(team.thread, id, Seen.of(newest)))
      @drafts[at].edited.clear()
    }
    :publish(pick, words, is_wrong) => if choose(@drafts, pick) is some(at) {
      @publish(team, at, words, is_wrong)
    }
    :revise(pick) => if choose(@summaries, pick) is some(at) {
      Stretch { id: old_id, first, last, edited, .. } = copy @summaries[at]
      id = team.maya.send(Server.drafting.revise(team.thread, old_id))
      @drafts.push(Stretch { id, first, last, edited, target: Target { id: old_id } })
      @open_draft(team, @drafts.size - 1)
    }
    :withdraw(pick, is_wrong) => if choose(@summaries, pick) is some(at) {
      id = copy @summaries[at].id
      team.tom.send(Server.summaries.withdraw(team.thread, id, is_wrong))
      @remove_summary(id, :tom, is_wrong, none)
    }
    // A revision is begun, and its summary is then corrected or withdrawn.
    :revise_too_late(pick, correction) => if not @summaries.is_empty() {
      @take_step(team, :revise(pick))
      words = correction else return @take_step(team, :withdraw(pick, true))
      @take_step(team, :revise(pick))
      @publish(team, @drafts.size - 1, words, true)
    }
    :accept_clash(pick) => if choose(@drafts, pick) is some(at) {
      if @accept_clash(team, at, copy @drafts[at].target_on_screen.id) { @open_draft(team, at) }
    }
    :accept_clash_in_another_tab(pick) => if choose(@drafts, pick) is some(at) {
      _ = @accept_clash(team, at, copy @drafts[at].target.id)
    }
  }
}

fn Model.open_catch_up(edit self, team: Team, who: Who) {
  missed = team.screen(client(team, who))
  shown = @ordinary_summaries(missed) + @corrections(who)
  @screens[Int(who)] = Screen {
    newest: missed.newest,
    numbers: @numbers(),
    noted: missed.noted,
    summaries: shown.map(summary => Reliance { origin: summary.origin, read: summary }),
    notices: @notices(who).map(it => it.origin),
  }
}

fn Model.finish(edit self, team: Team, who: Who) {
  screen = copy @screens[Int(who)]
  finishing = Server.catch_up.finish(team.thread, Seen.of(screen.newest), screen.noted)
  undo = client(team, who).send(finishing)
  unread = @numbers().filter(number => @messages[number - 1].unread_by.has(who))
  for number in screen.numbers { @messages[number - 1].unread_by.retain(it => it != who) }

  edit reader = @readers[Int(who)]
  reader.presses.push(Press { undo, unread, relied_on: reader.relied_on })
  reader.relied_on.retain(mine => {
    not screen.notices.has(mine.origin) and screen.summaries.all(it => it.origin != mine.origin)
  })

  reader.relied_on.append(screen.summaries)
}

fn Model.undo(edit self, team: Team, who: Who) {
  Press { undo, unread, relied_on } = @readers[Int(who)].presses.pop() else return
  team.undo(client(team, who), undo)
  for number in unread { @messages[number - 1].unread_by.push(who) }
  @readers[Int(who)].relied_on = relied_on
  @open_catch_up(team, who)
}

// Revises a summary all at once, and confirms any edits.
fn Model.revise(edit self, team: Team, pick: Pick, words: Size, is_by_tom: Bool, is_ticked: Bool) {
  at = choose(@summaries, pick) else return
  (was, who) = (copy @summaries[at], if is_by_tom { Who.tom } else { Who.maya })
  team.revise(client(team, who), was.id, filler(words), is_ticked)
  added = team.summaries().filter(listed => @summaries.all(it => it.id != listed.id))
  revision = Stretch { ..was, id: added[0].id, words, edited: [] }
  @remove_summary(was.id, who, is_ticked, revision)
  @summaries.push(revision)
}

fn Model.post(edit self, team: Team, who: Who, words: Size, asked: Who?, reply_to: Size?) {
  message = written(who, words, asked)
  wording = saying(message.text, id_of(team, message.asked))
  seen = reply_to.map(number => team.seen(number))
  client(team, who).send(Server.messages.post(team.thread, seen, wording))
  @messages.push(message)
  if reply_to is some(number) { @answer(who, number) }
}

fn Model.answer(edit self, who: Who, number: Int) {
  edit message = @messages[number - 1]
  if message.asked == who { message.answered_by.push(who) }
}

// An edit makes the message a new question for them, just before their reply or mark arrives.
fn Model.answer_too_late(edit self, team: Team, who: Who, number: Size, is_reply: Bool) {
  if @messages[number - 1].author == who { return }
  seen = team.seen(number)
  @reword(team, number, if @messages[number - 1].words == 1 { 2 } else { 1 }, who)
  if is_reply {
    client(team, who).send(Server.messages.post(team.thread, seen, saying(filler(1))))
    @messages.push(written(who, 1, none))
  } else {
    expect client(team, who).send(Server.messages.mark_answered(team.thread, seen)) fails e
      and e.message.contains("has been edited")
  }
}

fn Model.reword(edit self, team: Team, number: Size, words: Size, asked: Who?) {
  was = copy @messages[number - 1]
  now = written(was.author, words, asked)
  team.reword(client(team, now.author), number, now.text, id_of(team, now.asked))
  if (now.text, now.asked) == (was.text, was.asked) { return }

  @messages[number - 1] = now
  for edit screen in @screens { screen.numbers.retain(it => it != number) }
  for edit summary in @summaries { summary.note_edit(number) }
  for edit draft in @drafts { draft.note_edit(number) }
}

fn Stretch.note_edit(edit self, number: Int) {
  if @has(number) and not @edited.has(number) { @edited.push(number) }
  @screen.numbers.retain(it => it != number)
}

fn Stretch.has(self, number: Int) -> Bool { @first <= number <= @last }

fn Model.open_draft(edit self, team: Team, at: Int) {
  opened = team.maya.send(Server.drafting.open(team.thread, @drafts[at].id))
  expect opened.edited.map(it => Int(it)) == @drafts[at].edited.sorted()
  expect @drafts[at].target == match opened.clash {
    none => Target { id: opened.replaces }
    some(:replaced(replacement)) => Target { id: replacement.id, is_unconfirmed: true }
    some(:withdrawn) => Target { is_unconfirmed: true }
  }

  @drafts[at].screen = Screen { newest: opened.newest, numbers: @numbers() }
  @drafts[at].target_on_screen = @drafts[at].target
  @drafts[at].replaces_on_screen = opened.replaces
}

// Returns whether the server accepted it.
fn Model.accept_clash(edit self, team: Team, at: Int, seen_id: Text?) -> Bool {
  accepting = Server.drafting.accept_clash(team.thread, @drafts[at].id, Seen.of(seen_id))
  if seen_id != @drafts[at].target.id {
    expect team.maya.send(accepting) fails e and e.message.contains("has changed again")
    return false
  }

  team.maya.send(accepting)
  @drafts[at].target.is_unconfirmed = false
  true
}

// Takes a summary away, and tells each draft and reader of it what has taken its place.
fn Model.remove_summary(edit self, id: Str, by: Who, is_ticked: Bool, replacement: Stretch?) {
  was = copy (@summaries.first_where(summary => summary.id == id) else panic("it has gone"))
  change = Change {
    origin: was.origin,
    by,
    is_wrong: is_ticked and replacement?.words != was.words,
    replacement,
  }

  for who in Who.all {
    edit reader = @readers[Int(who)]
    change.tell(who, edit reader.relied_on)
    for edit press in reader.presses { change.tell(who, edit press.relied_on) }
    edit screen = @screens[Int(who)]
    change.tell(who, edit screen.summaries)
    if change.is_wrong or who == by { screen.notices.retain(origin => origin != was.origin) }
  }

  @gone_ids.push(was.id)
  @summaries.retain(summary => summary.id != id)
  for edit draft in @drafts {
    if draft.target.id == id {
      draft.target = Target { id: replacement?.id, is_unconfirmed: true }
    }
  }
}

data Change { origin: Text, by: Who, is_wrong: Bool, replacement: Stretch? }

fn Change.tell(self, who: Who, edit reliances: List<Reliance>) {
  for edit reliance in reliances {
    if reliance.origin != @origin { continue }
    if who == @by {
      reliance.marked_by = none
      if @replacement is some(own) { reliance.read = own }
    } else if @is_wrong {
      reliance.marked_by = @by
    }
  }
}

fn Model.publish(edit self, team: Team, at: Int, words: Size, is_ticked: Bool) {
  draft = copy @drafts[at]
  seen = Seen.of(draft.screen.newest)
  publishing = Server.drafting.publish(
    team.thread,
    draft.id,
    seen,
    draft.replaces_on_screen,
    body(filler(words)),
    is_ticked,
  )
  is_screen_behind = @numbers().any(it => draft.has(it) and not draft.screen.numbers.has(it))
  if is_screen_behind or not draft.edited.is_empty() {
    expect team.maya.send(publishing) fails e and e.message.contains("has been edited")
    return
  }

  if draft.target.is_unconfirmed or draft.target_on_screen != draft.target {
    expect team.maya.send(publishing) fails e and e.message.contains("replaced or withdrawn")
    return
  }

  team.maya.send(publishing)
  @drafts.remove(at)
  origin = copy (@summaries.first_where(it => draft.target.id == it.id)?.origin else draft.id)
  summary = Stretch { ..draft, words, origin }
  if draft.target.id is some(id) { @remove_summary(id, :maya, is_ticked, summary) }
  @summaries.push(summary)
}

// ## Comparing

fn Model.compare(self, team: Team) {
  expect team.summaries().map(it => (it.id, it.edited.map(number => Int(number)))).sorted()
    == @summaries.map(it => (it.id, it.edited.sorted())).sorted()
  for who in Who.all {
    @compare_catch_up(team, who)
    listed = client(team, who).send(Server.inbox.open()).waiting_on
    expect listed.map(it => (Int(it.number), it.asked.id, Text(it.text), it.status))
      == @waiting_on(team, who)
  }

  coverage = team.maya.send(Server.coverage.of_thread(team.thread))
  expect coverage.readers.map(it => it.backlog.corrections) == Who.all.map(who => @owed(who).size)
  for summary in @summaries {
    told = [Who.tom, :kenji].filter(who => {
      @readers[Int(who)].relied_on.any(it => it.origin == summary.origin)
    })

    listed = coverage.readerships.filter(it => it.summary_id == summary.id)
    expect listed[0].to_tell.map(it => it.name.lower_ascii()) == told.map(who => Text(who.name))
  }
}

fn Model.compare_catch_up(self, team: Team, who: Who) {
  missed = team.screen(client(team, who))
  chosen = @ordinary_summaries(missed)
  var shown = List<Int>(), told = List<Text>()
  for entry in missed.entries {
    match entry.reading {
      :summary(_) => {}
      :correction(it) => told.push("{it.summary.id} after {it.text_read else "?"}")
      :notice(it) => told.push(
        "{it.first}-{it.last} by {it.marked_by.name.lower_ascii()} after {it.text_read else "?"}"
      )
      :message(message) => {
        expect message.text == @messages[message.number - 1].text
        expect message.is_answered == @messages[message.number - 1].is_answered()
        shown.push(message.number)
      }
    }
  }

  expect told.sorted() == @owed(who).map(it => @to_tell(who, it)).sorted()
  expect missed.backlog.corrections == told.size
  expect chosen.all(summary => summary.edited.is_empty())
  expect shown == @to_show(who, chosen)
  expect @length(who, chosen)
    == @least_length(who, [], @summaries.filter(it => it.edited.is_empty()))
  expect missed.backlog.words_to_read == @length(who, chosen)
  in_full =
    @numbers().filter(it => @is_unread(who, it) or @messages[it - 1].is_open_question_for(who))
  expect missed.backlog.words_in_full
    == @corrections(who).sum(it => it.words) + in_full.sum(number => @messages[number - 1].words)
  expect missed.backlog.unread == @numbers().count(number => @is_unread(who, number))
  expect missed.backlog.questions == @messages.count(message => message.is_open_question_for(who))
}

// A message leaves `unread_by` when they press on a screen that has it, and no notice puts it back.
fn Model.waiting_on(self, team: Team, who: Who) -> List<(Int, Text, Text, Status)> {
  var rows = List<(Int, Text, Text, Status)>()
  for at, message in @messages {
    if message.author != who or message.is_answered() { continue }
    (some(asked), some(id)) = (message.asked, id_of(team, message.asked)) else continue
    for_staff: Status = if message.unread_by.has(asked) { :not_seen } else { :seen }
    rows.push((at + 1, id, message.text, if who is :kenji { :withheld } else { for_staff }))
  }

  rows.filter(it => it.3 is not :seen) + rows.filter(it => it.3 is :seen)
}

fn Model.ordinary_summaries(self, missed: CatchUp) -> List<Stretch> {
  @summaries.filter(summary => {
    missed.entries.any(entry => entry.reading is :summary(shown) and shown.id == summary.id)
  })
}

fn Model.owed(self, who: Who) -> List<Reliance> {
  @readers[Int(who)].relied_on.filter(it => it.marked_by is not none)
}

fn Model.correction_of(self, owed: Reliance) -> Stretch? {
  copy @summaries.first_where(it => it.origin == owed.origin and it.edited.is_empty())
}

fn Model.corrections(self, who: Who) -> List<Stretch> {
  @owed(who).filter_map(it => @correction_of(it))
}

fn Model.notices(self, who: Who) -> List<Reliance> {
  @owed(who).filter(it => @correction_of(it) is none)
}

fn Model.to_tell(self, who: Who, owed: Reliance) -> Text {
  is_withheld = who is :kenji and @withheld_from_kenji.has(owed.read.id)
  text_read = if is_withheld { Text("?") } else { filler(Size(owed.read.words)) }
  if @correction_of(owed) is some(latest) { return "{latest.id} after {text_read}" }
  "{owed.read.first}-{owed.read.last} by {owed.marked_by?.name else "?"} after {text_read}"
}

fn Model.is_unread(self, who: Who, number: Int) -> Bool {
  message = @messages[number - 1]
  message.unread_by.has(who)
    or (message.author != who and @notices(who).any(it => it.read.has(number)))
}

fn PlainMessage.is_answered(self) -> Bool { @asked is some(who) and @answered_by.has(who) }

fn PlainMessage.is_open_question_for(self, who: Who) -> Bool {
  @asked == who and (@unread_by.has(who) or not @answered_by.has(who))
}

fn Model.to_show(self, who: Who, chosen: [Stretch]) -> List<Int> {
  summaries = @corrections(who) + chosen
  @numbers().filter(number => {
    message = @messages[number - 1]
    is_covered = message.asked != who and summaries.any(it => it.has(number))
    message.is_open_question_for(who) or (@is_unread(who, number) and not is_covered)
  })
}

fn Model.length(self, who: Who, chosen: [Stretch]) -> Int {
  (@corrections(who) + chosen).sum(it => it.words)
    + @to_show(who, chosen).sum(number => @messages[number - 1].words)
}

// Tries every subset of `offers`.
fn Model.least_length(self, who: Who, chosen: [Stretch], offers: [Stretch]) -> Int {
  offer = offers.first() else return @length(who, chosen)
  min(
    @least_length(who, chosen, offers[1..]),
    @least_length(who, chosen + [copy offer], offers[1..]),
  )
}

// ## Helpers

fn Model.numbers(self) -> List<Int> { List.filled_by(@messages.size, at => at + 1) }

fn Model.number(self, pick: Pick) -> Size { 1 + pick % @messages.size }

fn choose(among: [Stretch], pick: Pick) -> Int? {
  if among.is_empty() { none } else { pick % among.size }
}

// Nobody can ask themselves, so that stands for a message that's no question.
fn written(author: Who, words: Size, asked: Who?) -> PlainMessage {
  PlainMessage {
    author,
    text: filler(words),
    words,
    asked: if asked == author { none } else { asked },
    unread_by: Who.all.filter(who => who != author),
  }
}

fn client(team: Team, who: Who) -> TestClient { copy [team.maya, team.tom, team.kenji][Int(who)] }

fn id_of(team: Team, who: Who?) -> Text? {
  copy [team.maya_id, team.tom_id, team.kenji_id][Int(try who)]
}
