# Notes

## Open questions about the spec
- **Should a reply that an edit overtook count for "What changed"?** Here it doesn't, since it answered nothing. So if Maya's edit reaches the server just before Kenji's yes, the question stays open, and is compared with what he had caught up on or answered before. The alternative is to compare it with the wording that he was replying to.

## Rules that must always hold

### Who may do what
| | Client | Staff | Admin |
|-|-|-|-|
| Read a project's threads, start one, write, ask and answer | if a member | if a member | if a member |
| Edit a message | their own | their own | their own |
| Write, revise and withdraw summaries, and see who is behind, who caught up by each and who is owed corrections | no | if a member | if a member |
| See every project's name and members, create one, choose its members | no | yes | yes |
| Invite and disable people | no | clients | anyone else |
| Give roles | no | no | yes |

- Nobody gets an account without an invitation.
- Only a project's members can read or write in it. A client can't tell that another project exists.
- Nobody writes in someone else's name, and only its author can edit a message.
- A question is for another member of the project. A new one for a disabled person, or an edit that turns a message to them, is refused with the reason.
- Nobody, staff included, gets a wording that was replaced before they last joined the project. Adding a present member changes nothing.
- Nor does anybody, staff included, get the text of a summary that was replaced, withdrawn or made stale before they last joined, by any screen or call.

### Catching up
- Every message that I haven't read is either shown to me or covered by a current summary.
- A question for me is shown in full while it's unread or unanswered, even if a summary covers it. Marking myself caught up doesn't put it away.
- No other mix of summaries and messages that includes my corrections would do that in fewer words.
- An edited message is unread again.
- Marking myself caught up covers only what my screen had. Whatever was written or edited since stays unread.
- Until I leave the screen, I can undo each "I'm caught up" that I pressed on it.
- A question only counts as answered once the person who was asked replies to it, or marks it as answered, from a screen that has its latest wording.
- An answer is only to the wording that was answered. Any edit reopens the question, even a typo's, or changing whom it asks and changing it back. An answer that an older release saved stands until the next edit.
- A reply that I began before a question was edited never answers it without my first being stopped.
- "What changed" compares with the latest wording that I caught up on or answered, and never gives one that's withheld from me.
- Nobody else can mark me caught up, and only the project's staff can see how far I've read, what I caught up by or what I'm owed.

### Waiting on others
- My list has each of my unanswered questions in my projects, once, and nothing else.
- A question is never marked "Seen" unless the person asked has caught up on its latest wording.

### Corrections
- Marking myself caught up records the summaries that my screen had, opened or not, even if they've gone by the time that the press arrives.
- Publishing a revision or withdrawing a summary marks it wrong if the box is left ticked, unless the revision's text is unchanged. Going stale marks nothing.
- If I caught up by a summary, and it or a later revision of it is marked wrong, my catch-up has one entry for it. That stays until I catch up from a screen that had it, or revise or withdraw the summary myself. Unticked changes don't cancel it, and nor does being removed and added again.
- If the latest revision is current, that entry is a correction, in full, even if it saves no words. It covers its stretch, and its words count in both totals.
- Otherwise it's a notice, which counts as no words. While it is, the stretch is unread again, except my own messages. Answered questions stay Answered.
- The text that I read is only for comparison, and covers nothing.
- Catching up by a correction counts as relying on it, and a notice ends the matter. Undo puts back what I was owed and what I'd relied on.
- No screen says that I'm caught up while I'm owed a correction or a notice.

### Summaries
- Editing a message makes every summary of it stale, including one that's still being written, even by the editor.
- A stale draft can't be published until its writer has confirmed that they've read the edits, and what they typed stays in the form. Text that was sent from a screen that had missed an edit is refused too.
- A stale summary is never shown in a catch-up, and never becomes current again. It can only be replaced.
- A revision is never published over a replacement or a withdrawal that its writer hasn't seen, even their own. Nor is text that was sent from a screen that had missed one.
- Confirming a replacement or a withdrawal confirms no edit to a message, nor the reverse.

### Saved rows
- A thread's messages are numbered from 1 with no gaps, and a summary or a draft is only of messages that exist.
- A message's or a summary's word count is that of its text.

## Other rules
- My own messages are never unread. Writing one doesn't mark the others as read.
- Someone who joins a project has all of its messages to catch up on.
- A summary that isn't a correction for me is only picked if it saves words, and it may also cover messages that I've read.
- What's typed in an edit is kept on the device with whom it asks, for the place where it was typed, as a reply's is. Pressing Edit there brings it back, until I save or cancel.
- If I've meanwhile edited that message elsewhere, the form says so and shows its present text. If I changed the same part in both places, saving asks which to keep. A part that I only changed elsewhere stays as it was saved.
- Saving a message unchanged isn't an edit. Changing whom it asks is one, and so is changing it back.
- The edit form says who can still see the earlier wording, and for an answered question, that saving will ask it again.
- Where the wording that I last caught up on or answered is withheld from me, the message shows as it is now, marked as edited, without "What changed".
- A reply and "Mark as answered" both count for "What changed", unless an older release saved them. Neither marks anything as read, or as "Seen". Beside a summary's draft, "What changed" shows the edits that its writer has yet to confirm.
- No message can be deleted, and no earlier wording erased.
- If a question for me has been edited since I began my reply, my first press of Send is stopped and my text stays, wherever I've been in between. A further edit stops me again. After Cancel or Discard, a reply is begun afresh. One that an older release kept is stopped if the question was ever edited.
- If the edit hasn't reached my screen when I press, the reply is still sent, but doesn't answer the question.
- If my catch-up gains a message, an edit, a summary, a correction or a notice while it's open, that's marked "Just in", and my first press of "I'm caught up" is stopped. On a screen that had no such button until something arrived, only a correction or a notice has to stop it.
- Undo stays whatever arrives. Each takes back the latest press on that screen that I haven't yet undone, even one that's still on its way. Messages that I've since caught up on elsewhere become unread too.
- If a summary is marked wrong again while my press on its notice is on its way, I'm still owed that. An unticked change in that time doesn't keep the matter open.
- If I revise a summary that I'd caught up by, and it's marked wrong after that, I'm told, and the text that I last read is my own revision.
- An answered question that a notice makes unread is shown in full in the catch-up, but isn't listed or counted as a question for me again.
- Threads with corrections come first in the inbox and in the project's list. A notice counts as a correction there.
- "Waiting on others" is in the inbox, below "To catch up on", unless it's empty. Each row has whom I asked, the thread's title, when I wrote it and its present text, and leads to that message. It changes none of the inbox's counts, nor its headline, and marks nothing as read.
- For staff, a row there says "Seen" once the person asked has marked themselves caught up from a screen that had its latest wording, and otherwise "Not seen yet". Their Undo takes that back, but a notice doesn't.
- A client isn't told whether their question has been seen. Their rows say neither, and their order doesn't depend on it.
- While the person asked is out of the project, the row says "No longer in the project" instead, to clients too. Disabling their account doesn't change the row.
- Rows that say "Seen" or "No longer in the project" come after the others. Within each of the two groups the oldest is first, by when it was written, not edited.
- A withdrawn or replaced summary's text is kept, and can't be erased.
- The box names the present members who would be told, including any who are owed a correction of that summary already. Staff see who caught up by an earlier revision apart from who caught up by the latest.
- What's typed for an unpublished summary is kept only on its writer's device. A revision's draft keeps the text that it began with, even if that summary is withdrawn, unless it's withheld from its writer. Colleagues see that a summary is being written, for its first day.
- Someone whose account is disabled stays in their projects until staff remove them, and isn't offered as someone to ask. The questions that they already have stay, and can still be edited.
- Any of a project's staff can revise or withdraw a colleague's summary. A revision is in the reviser's name, and covers the same stretch.
- If the summary that I'm revising is replaced or withdrawn, my form keeps its text, and I'm shown the latest replacement and its writer, or told of the withdrawal. Once I've confirmed that, mine takes the place of that replacement, or stands as a new summary.
- Staff can withdraw a summary that went stale before they joined, or revise it from a blank form.
- Summaries that were begun separately may overlap freely. So may revisions of a withdrawn summary, since each stands as a new one. Such a revision marks nothing wrong, and doesn't take the place of anyone's notice.
- If an older release replaced the summary that a draft revises, it counts as withdrawn.
- Each person can write 5 MB of messages and edits in a day, which ends at midnight UTC. Each counts as its text and 1,000 bytes more, so that's about 3,800 ordinary messages, or 121 of the largest.
- Anyone can take any name, even someone else's. So every reader sees a client marked as one in "Questions for you", the members' list and the list of whom to ask, where no name can hide it.
- "Questions for you" agrees with the message's own Client badge, which goes by its author's role when it was written. The two lists go by the person's present role.
- Each Chinese or Japanese character counts as a word. Other scripts are counted by their spaces.
- A message or a summary has up to 10,000 characters, and a title or a name up to 100.
