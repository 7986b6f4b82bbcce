// The inbox, which has all that's waiting for someone across their projects.
import avatar { Avatar }
import widgets/relative_time { RelativeTime }
import ../../src/account
import ../../src/inbox { ListedThread, OpenQuestion }
import ../../src/waiting { OwnQuestion }
import ./message_card { MessageLink }
import ./phrases
import ./shell { Shell }
import ./thread_list { ThreadList, is_behind }

const quiet_threads_shown = 8

view HomeScreen() at "/" in Shell {
  live me = await Server.account.me()
  live inbox = await Server.inbox.open()
  live behind = @inbox.threads.filter(thread => is_behind(thread.backlog))
  live quiet = @inbox.threads.filter(thread => not is_behind(thread.backlog))

  <title>"Inbox"</title>
  <div class="dawn">
    <h1>"Hello, {@me.name}"</h1>
    <p>{headline(@behind)}</p>
  </div>
  if @inbox.threads.is_empty() {
    <div class="empty">
      <p>"Your projects' threads will be listed here."</p>
      <a class="button" href="/projects">"Go to your projects"</a>
    </div>
  }
  if not @inbox.questions.is_empty() {
    <h2>"Questions for you"</h2>
    <ul class="threads questions">
      for question in @inbox.questions key (question.thread_id, question.message.number) {
        <QuestionRow question={question}/>
      }
    </ul>
  }
  if not @behind.is_empty() {
    <h2>"To catch up on"</h2>
    <ThreadList class="behind" threads={@behind} shows_project={true}/>
  }
  if not @inbox.waiting_on.is_empty() {
    <h2>"Waiting on others"</h2>
    <ul class="threads waiting-on">
      for question in @inbox.waiting_on key (question.thread_id, question.number) {
        <OwnQuestionRow question={question}/>
      }
    </ul>
  }
  if not @quiet.is_empty() {
    <h2>"Recently read"</h2>
    <ThreadList
      class="quiet"
      threads={@quiet[..min(quiet_threads_shown, @quiet.size)]}
      shows_project={true}
    />
  }
}

fn headline(behind: [ListedThread]) -> Text {
  if behind.is_empty() { return "You're caught up on everything." }
  unread = behind.sum(thread => thread.backlog.unread)
  corrections = behind.sum(thread => thread.backlog.corrections)
  missed =
    "{phrases.missed(unread, corrections)} in {phrases.counted(behind.size, "thread", "threads")}."
  to_read = behind.sum(thread => thread.backlog.words_to_read)
  in_full = behind.sum(thread => thread.backlog.words_in_full)
  if to_read == in_full { return "{missed} That's {phrases.words(to_read)}." }
  "{missed} Catch up in {phrases.words(to_read)} instead of {in_full.with_commas()}."
}

view QuestionRow(question: OpenQuestion) {
  live message = question.message

  <li class="message asks-me">
    <Avatar name={@message.author.name}/>
    <div class="content">
      <a class="cover" href="/threads/{question.thread_id}">
        // The badge comes first, so that no name can push it away.
        if not @message.is_from_staff { <span class="badge">"Client"</span> " " }
        <strong>{@message.author.name}</strong>
        " in {question.thread_title}"
        <small class="muted">" · " <RelativeTime at={@message.written_at} is_past={true}/></small>
      </a>
      <p class="text">{@message.text}</p>
    </div>
  </li>
}

view OwnQuestionRow(question: OwnQuestion) {
  <li class="card message">
    <Avatar name={question.asked.name}/>
    <div class="content">
      <MessageLink class="cover" thread_id={question.thread_id} number={question.number}>
        "You asked "
        <strong>{question.asked.name}</strong>
        " in {question.thread_title}"
        <small class="muted">" · " <RelativeTime at={question.written_at} is_past={true}/></small>
      </MessageLink>
      <p class="text">{question.text}</p>
      match question.status {
        :not_seen => <span class="badge">"Not seen yet"</span>
        :seen => <span class="badge success">"Seen"</span>
        :left_project => <span class="badge warning">"No longer in the project"</span>
        :withheld => {}
      }
    </div>
  </li>
}
