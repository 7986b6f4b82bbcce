// All of a thread's messages, a page at a time.
import router
import ../../src/messages { MessagePage }
import ../../src/threads
import ./composer { Composer }
import ./message_card { MessageCard }
import ./selecting { SelectButton, Selection, SelectionBar }
import ./thread_layout { ThreadLayout }

view MessagesScreen(id: Text, from: Size? = none) at "/threads/{id}/all" in ThreadLayout {
  live thread = await Server.threads.one(id)
  live page = await Server.messages.page(id, from)
  var selection: Selection? = none

  <div class="reading">
    if @page.earlier is some(earlier) {
      <a class="button" href="/threads/{id}/all?from={earlier}">"Earlier messages"</a>
    }
    for message in @page.messages {
      <MessageCard
        id="message-{message.number}"
        class.selected={@selection?.has(message.number) == true}
        thread={@thread}
        message={message}
      >
        if @thread.may_summarize {
          <SelectButton number={message.number} selection={edit @selection}/>
        }
      </MessageCard>
    }
    if @page.later is some(later) {
      <a class="button" href="/threads/{id}/all?from={later}">"Later messages"</a>
    }
    if @page.messages.any(message => message.is_unread) {
      <p class="muted unread-hint">
        "Messages with a dot stay unread until you "
        <a href="/threads/{id}">"catch up"</a>
        "."
      </p>
    }
    <Composer
      thread={@thread}
      on.sent={if @page.later is not none { router.push("/threads/{id}/all") }}
    />
    if @selection is some(chosen) {
      <SelectionBar thread={@thread} selection={chosen} on.cancel={@selection = none}/>
    }
  </div>
}
