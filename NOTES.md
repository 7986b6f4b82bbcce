# Notes

## Rules that must always hold

### Who may do what
| | Client | Staff | Admin |
|-|-|-|-|
| Read a project's threads, start one, write, ask and answer | if a member | if a member | if a member |
| Edit a message | their own | their own | their own |
| Write summaries, and revise or withdraw anyone's | no | if a member | if a member |
| See how far others have read, what they caught up by and what they're owed | no | if a member | if a member |
| See every project's name and members, create one, choose its members | no | yes | yes |
| Invite and disable people | no | clients | anyone else |
| Give roles | no | no | yes |

- Nobody gets an account without an invitation.
- Only a project's members can read or write in it. A client can't tell that another project exists.
- Nobody writes in someone else's name, or marks someone else caught up.
- By no screen or call does anybody, staff included, get a wording that was replaced before they last joined the project. Nor do they get the text of a summary that had by then been replaced, withdrawn or made stale. Adding a present member isn't a joining.

### Catching up
- Every message that I haven't read is either shown to me or covered by a current summary. An edited message is unread again.
- A question for me is shown in full while it's unread or unanswered, even if a summary covers it or I've marked myself caught up.
- No other mix of summaries and messages that includes my corrections would do that in fewer words.
- "I'm caught up" covers only what my screen had. Whatever was written or edited since stays unread. It records the summaries that my screen had, opened or not, even if they've gone by the time that the press arrives.
- Until I leave the screen, I can undo each "I'm caught up" that I pressed on it, whatever arrives. Each Undo takes back the latest press that's left, even one that's still on its way, and puts back what was unread, what I was owed and what I'd relied on. Messages that I've since caught up on elsewhere become unread too.
- "What changed" compares a message with the latest wording that I caught up on or answered, whether by a reply or by "Mark as answered". A reply that an edit overtook doesn't count, since it answered nothing. If that wording is withheld from me, the message is only marked as edited. Beside a summary's draft, it shows the edits that the writer has yet to confirm.

### Questions
- A question is for another member of the project. A new one for a disabled person, or an edit that turns a message to them, is refused with the reason.
- A question is only answered once the person asked replies to it, or marks it as answered, from a screen that has its latest wording. A reply that an edit overtakes is still posted.
- Any edit reopens a question, even a typo's, or changing whom it asks and changing it back.
- If a message that now asks me has been edited since I began my reply, my first press of Send is stopped and my text stays, wherever I've been in between. A further edit stops me again. After Cancel or Discard, a reply is begun afresh. One that an older release kept is stopped if the question was ever edited.
- "Waiting on others" has each of my unanswered questions in my projects, once, and nothing else.
- For staff, a row there says "Seen" just when the person asked has marked themselves caught up from a screen that had its latest wording, and otherwise "Not seen yet", even if their account has been disabled. Their Undo takes "Seen" back, but a notice doesn't. A client's rows say neither, and their order doesn't depend on it. While the person asked is out of the project, the row says "No longer in the project" instead, to clients too.

### Summaries
- Editing a message makes every summary of it stale, including one that's still being written, even by the editor.
- A stale summary is never shown in a catch-up, and never becomes current again. It can only be replaced or withdrawn.
- A stale draft can't be published until its writer has confirmed that they've read the edits. Nor can a revision be published over a replacement or a withdrawal, even their own, until they've confirmed that. Confirming one doesn't confirm the other. Text that was sent from a screen that had missed either is refused too, and what they typed stays in the form.

### Corrections
- Publishing a revision or withdrawing a summary marks it wrong if the box is left ticked, unless the revision's text is unchanged. Going stale marks nothing.
- If I caught up by a summary, and it or a later revision of it is marked wrong, my catch-up has one entry for it. That stays until I catch up from a screen that had it, or revise or withdraw the summary myself. Unticked changes don't cancel it, and nor does being removed and added again.
- If the latest revision is current, that entry is a correction, in full, even if it saves no words. It covers its stretch, and its words count in both totals. Catching up by it counts as relying on it.
- Otherwise it's a notice, which counts as no words. While it is, the stretch is unread again, except my own messages. An answered question there is shown in full, but stays Answered, and isn't listed or counted as a question for me.
- Catching up by a notice ends the matter, unless the summary is marked wrong again while my press is on its way.
- The text that I read is only for comparison, and covers nothing.
- No screen says that I'm caught up while I'm owed a correction or a notice.

### Saved rows
- A thread's messages are numbered from 1 with no gaps, and a summary or a draft is only of messages that exist.
- A message's or a summary's word count is that of its text.

## Other rules

### Reading
- My own messages are never unread. Writing or answering one marks nothing as read.
- Someone who joins a project has all of its messages to catch up on.
- A summary that isn't a correction for me is only picked if it saves words, and it may also cover messages that I've read.
- If my catch-up gains a message, an edit, a summary, a correction or a notice while it's open, that's marked "Just in", and my first press of "I'm caught up" is stopped. If the screen had no such button, a message or a summary that brings the button doesn't stop it. Nor does what Undo brings back.
- Threads with corrections come first in the inbox and in the project's list. A notice counts as a correction there.
- "Waiting on others" is below "To catch up on", unless it's empty. Each row has whom I asked, the thread's title, when I wrote it and its present text, and leads to that message. Rows that say "Seen" or "No longer in the project" come after the others. Within each of the two groups the oldest is first, by when it was written, not edited.

### Writing and editing
- What's typed in a reply or an edit is kept on the device with whom it asks, until I send or cancel it. It comes back when I open that form on the same screen, and under the same summary if it was under one.
- If I've meanwhile edited that message elsewhere, the edit form says so and shows its present text. If I changed the same part in both places, saving asks which to keep. A part that I only changed elsewhere stays as it was saved.
- Saving a message unchanged isn't an edit. Changing whom it asks is one.
- The edit form says who can still see the earlier wording, and for an answered question, that saving will ask it again.
- No message can be deleted. Earlier wordings, and summaries that were replaced or withdrawn, are kept and can't be erased.
- A message or a summary has up to 10,000 characters, and a title or a name up to 100.
- The daily allowance is for each person, and its day ends at midnight UTC. A message or an edit counts as its text and 1,000 bytes more, so that's about 3,800 ordinary messages, or 121 of the largest.
- Each Chinese or Japanese character counts as a word.

### Writing and revising summaries
- What's typed for an unpublished summary is kept only on its writer's device. Colleagues see that it's being written, for its first day.
- A revision is in the reviser's name, and covers the same stretch. Its draft keeps the text that it began with, even if that summary is withdrawn. If that text is withheld from its writer, the form is blank.
- If the summary that I'm revising is replaced, I'm shown the latest replacement and its writer, and once I've confirmed that, mine takes its place. If it's withdrawn, or an older release replaced it, I'm told that it's withdrawn, and mine stands as a new summary. That marks nothing wrong, and doesn't take the place of anyone's notice.
- The box names the present members who would be told, including any who are owed a correction of that summary already. Staff see who caught up by an earlier revision apart from who caught up by the latest.
- If I revise a summary that I'd caught up by, and it's marked wrong after that, I'm told, and the text that I last read is my own revision.

### People
- Someone whose account is disabled stays in their projects until staff remove them, and isn't offered as someone to ask. The questions that they already have stay, and can still be edited.
- Every reader sees a client's mark, and no name can hide it. On a message and in "Questions for you", it goes by the author's role when it was written. The members' list and the list of whom to ask go by the present role.
