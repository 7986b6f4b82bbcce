// The rules about how rows may change. Each compares the state before a change with the one after
// it, and state.stet applies them to every change.
import ./state { State }

pub fn only_members_write(before: State, after: State, user_id: Str) -> Bool {
  in_own_projects = after.threads.all_changes(before.threads, (_, old_thread, new_thread) => {
    thread = new_thread else return false
    before.is_member(thread.project_id, user_id)
      and (old_thread is none or old_thread?.project_id == thread.project_id)
  })

  in_own_projects and after.messages.all_changes(before.messages, ((thread_id, _), _, _) => {
    after.threads.get(thread_id) is some(thread) and before.is_member(thread.project_id, user_id)
  })
}

pub fn only_authors_change_messages(before: State, after: State, user_id: Str) -> Bool {
  after.messages.all_changes(before.messages, (_, old_message, new_message) => {
    new_message?.author_id == user_id and (old_message is none or old_message?.author_id == user_id)
  })
}

pub fn questions_are_for_other_members(before: State, after: State) -> Bool {
  after.messages.all_changes(before.messages, ((thread_id, _), old_message, new_message) => {
    message = new_message else return true
    asked_id = message.asked_id else return true
    if old_message?.asked_id == asked_id { return true }
    thread = after.threads.get(thread_id) else return false
    asked_id != message.author_id and after.is_member(thread.project_id, asked_id)
  })
}

// This is what makes an edit stand out from all that anyone had read or summarized before it.
pub fn changed_messages_get_new_versions(before: State, after: State) -> Bool {
  only_forward = after.threads.all_changes(before.threads, (id, _, _) => {
    before.version_of(id) <= after.version_of(id)
  })

  only_forward and after.messages.all_changes(before.messages, ((thread_id, _), _, new_message) => {
    message = new_message else return false
    before.version_of(thread_id) < message.version <= after.version_of(thread_id)
  })
}
