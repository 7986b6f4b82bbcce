# Catch Up

A project discussion board for an agency and its overseas clients. Staff summarize any stretch of a thread, and each returning reader gets the mix of summaries and original messages that covers what they missed in the fewest words. If a summary turns out to be wrong, whoever caught up by it is told. The inbox lists the questions that you're waiting on, and tells staff whether theirs have been seen. SPEC.md is the brief, and NOTES.md has the rules and the open question.

    ADMIN_EMAIL=you@example.com ADMIN_PASSWORD=… stet run    # at http://127.0.0.1:8080

Sign in as that admin, invite people from People, and add them to a project. `stet run` prints each invitation's link in place of mailing it. It needs Node 22.15 or later. The tests also need Chromium and Python 3.

    stet prove --thorough
    stet test --thorough --scripts

## How it works
Each thread has a version, which goes up whenever a message is written or edited. A message, a summary, a draft and a reader's place each record one. A message is unread if it's newer than the reader's place, and a summary is stale if one of its messages is newer than it is. Joining a project records each thread's version too, which says what had been edited out by then. A question has been seen if it's no newer than the place of the person asked. Answering one records its version, and "What changed" goes by the later of that and the reader's place. An unsent reply or edit keeps the version that it was written for with its text, on the device. A revision's draft names the summary that its writer saw, and a summary lists those that it replaced.

A summary that's replaced or withdrawn is kept, and its history says who removed each revision, and whether it was wrong. A reader's receipts list the summaries and notices that they've caught up by. What they're owed is worked out from those two whenever it's needed, so a press and a correction can arrive in either order. Joining a project records how many summaries had gone by then.

- src/rows.stet has the saved rows, src/rules.stet how they may change, and src/consistency.stet how they agree with one another. src/state.stet applies those to every change.
- src/plan.stet and src/cover.stet choose a catch-up, and src/catch_up.stet sends it. Their lemmas are in src/proofs/.
- src/corrections.stet says who is owed a correction or a notice.
- src/waiting.stet says which questions someone is waiting on.
- src/access.stet says who may see and do what. The page is in site/, and calls the exports in src/.

## Limits
- **Earlier wordings.** Older releases didn't save when people joined. So whoever was in a project at the upgrade counts as there from the start, and can get all of its earlier wordings, until they're removed and added again. A reply or a current summary that repeats what was edited out isn't withheld from anyone.
- **Answers.** Older releases didn't save which wording was answered, so their answers don't count for "What changed". They also refuse data that has those, so going back to one takes a backup.
- **Corrections.** Catch-ups before there were corrections recorded no summaries, so nobody is told if one that they read then is marked wrong. A page that was opened before the upgrade records none and marks nothing wrong, until it's reloaded.
- **Earlier summaries.** A revision that was begun before the upgrade keeps the text that it began with, even if that summary went while its writer was out of the project. It's withheld once they're next added again.
- **The daily allowance** of 5 MB slows a flood, but doesn't end it. Someone who uses all of it in one thread can make its catch-up too large to load in 8 days, along with the inbox of whoever they ask. In 19 days they can do that to every member's inbox. Staff can disable them, but can't remove what they wrote.
- **Names** needn't be unique. Anyone can take another's, and it then shows on all that they've written. A client is marked on their messages, in "Questions for you", in the members' list and in the list of whom to ask. Elsewhere, as in "Waiting on others", there's only the name, and nothing tells two clients or two staff apart.
- **Thai** is counted by its spaces, as is any script but Chinese and Japanese. So a whole sentence may count as one word, and a summary of it is seldom picked.

## What's proved
A reader's *place* is how far they've caught up in a thread, and their *receipts* are the summaries and notices that they caught up by. The proofs are of the server, so where a rule goes by what the page sent, it's only tested that the page sends what the person saw.

**Of the catch-up that the server sends** (`catch_up.open`), going by the saved rows:
- A member always gets one, and nobody else does.
- Every unread message is shown, or covered by a summary or a correction that's shown. That includes the stretch of a notice. A question for the reader is shown in full while it's unread or unanswered.
- For each summary that the reader is owed a correction of, it has the latest revision if that's current, and otherwise a notice. It has no other corrections or notices.
- Each entry but a notice has the whole saved text of a message or a summary, and they're all in the thread's order. No summary is older than an edit to a message that it covers.
- No other mix that does all that, with the same corrections, has fewer words in its text. The total of words that's sent with it is right. Its counts of unread messages and of corrections are each 0 just when there are none.
- Catching up from it marks its new and edited messages as read, and no others, whatever has been written or edited in between. That it also puts a notice away, so that the notice's stretch is no longer unread, is only tested.
- Catching up from it only marks an unanswered question "Seen" if it had that question's latest wording, in full.
- Catching up and undoing it answer no question.
- What it gives the page to send back with "I'm caught up" lists just the summaries, corrections and notices that it has.

**Of the "Waiting on others" that the server sends** (`inbox.open`), going by the saved rows:
- It has each of the user's unanswered questions in their projects, once, and nothing else.
- Each row has the id of the person asked, the thread's title, when it was written and its present text.
- A row says "No longer in the project" just when that person isn't a member. Otherwise it tells staff "Seen" if they're caught up to its latest wording, and "Not seen yet" if they aren't. It tells a client neither.
- Rows that say "Seen" or "No longer in the project" come after the others, and within each of the two groups the oldest is first.

**Of who is owed a correction,** going by a summary's history and a reader's receipts:
- A reader is owed one if they caught up by a summary, and it or a later revision of it was marked wrong. That ends once they've caught up by a notice or by a revision after the mark, or have revised or withdrawn it themselves.
- Someone else's revision or withdrawal cancels nothing that they're owed. Catching up only settles it by a notice, or by a revision that hasn't been marked wrong since.

**Of the saved rows,** after every change. A release also tests these on the rows that it finds, and won't start if one is false:
- A thread's messages are numbered from 1 to its count, with no gaps, and each summary or draft is of messages among them.
- A message's or a summary's word count is that of its text.
- No message, summary, draft or reader's place is ahead of its thread.

**Of every change that the server can make,** including mutations that are added later:
- A message that's written or edited is newer than every summary, draft and reader's place in its thread, its author's own included. That's what makes them stale, or makes it unread. The same change moves none of them forward.
- A stale draft can't be published. A stale summary stays stale.
- A summary has the stretch, the version and the writer of its draft, and never changes once it's published.
- A revision is only published while the summary that its draft names is still there, and that one is then removed.
- Only the person who was asked can answer a question. Catching up, or writing anything but a reply to it, doesn't answer it. Any edit of it leaves it unanswered, and nothing else takes an answer away.
- When a question becomes answered, its version is saved. Only the person asked can change that record, to the present version of a question that counts as answered, and nothing removes it.
- Only a project's members write in it, and only staff change projects, drafts and summaries. Only its author edits a message, only its writer changes a draft, and nobody changes how far someone else has read.
- A question is put to another member of the project, whose account isn't disabled at the time.
- Each edit saves the wording that it replaces, and an earlier wording is what the message really said.
- Adding someone to a project saves the version that each of its threads is at, and how many summaries have gone. Neither changes while they're a member.
- A summary that's replaced or withdrawn has its text and its stretch kept, and its history says who removed it. Nothing in a history is taken back, and nobody changes someone else's receipts.

**Of today's mutations,** and not of any that's added later:
- A draft begins at the version that the page sent, or at that of the summary which it revises. Confirming edits moves it no further than the version that was sent.
- Publishing is only refused to a draft's writer if they're no longer staff in the project, or if the draft or their screen has missed an edit, a replacement or a withdrawal.
- If publishing saves a summary, that has the text that was sent, and none of its messages is newer than the version that was sent with it. That it does save one is proved of a revision, and only tested of a new summary.
- A revision's draft begins by naming the summary that it revises. Its writer is sent a warning just when that has gone. If it was replaced, the warning has the replacement's writer, and its text unless that's withheld. Otherwise it says that it was withdrawn.
- Confirming that warning makes the draft name the replacement that the page sent, which has to be there still, or none if it was withdrawn. It confirms no edit, and confirming an edit doesn't change which summary is named.
- Publishing removes the summary that the page sent with the text, and no other in that thread. It's refused unless the draft names the same one.
- Withdrawing a summary marks it wrong just when the page asked for that. So does publishing a revision, unless the text is unchanged.
- Catching up records each of the thread's summaries that the page sent, even one that has gone, and no summary or notice that it didn't send. Undo, straight afterward, puts the reader's place and receipts back as they were.
- A reply from the person asked answers that question and no other, and so does marking it as answered. Neither does if it has been edited since the version that the page sent.

**Of who can see what:**
- The text of a message or a summary can only be opened for a member of its project, or by the rules that check a change, which return nothing. Titles and names aren't sealed in that way.
- The function that opens earlier wordings (`Visit.text_at`) gives none that had been replaced when the reader last joined. That no export gets one in another way is only tested.
- The function that opens a stale or earlier summary (`Visit.summary_text`) withholds just those that had been replaced, withdrawn or made stale when the reader last joined. That no export gets one in another way is only tested.
- Someone outside a project gets the same refusal from a query about one of its threads as if nothing had ever been saved. So does a client outside it, from a query about the project. src/privacy.stet lists those queries, and a new one has to be added there. For those that read the accounts (`threads.one`, `threads.asked`, `projects.one` and `projects.askable`), it's proved of the function that each passes them to.
- What a client gets from a thread's queries, other than the catch-up, doesn't depend on how far anyone else has read in it, or what they caught up by.

The proofs stop at the server's exports, and take the store and the sign-in on trust. They say nothing of timing, or of a call that panics, runs out of room or is turned away by the server's own limits.

## What's only checked as it runs
- That only staff can set someone else's name is checked on every change.
- So is that each message and edit comes out of its author's daily allowance, in src/allowance.stet.

## What's only tested
- The page: that it draws the entries that it's sent, and sends back the version that the person saw when they begin or publish a summary, confirm an edit, answer a question or mark themselves caught up. So are sending back the replacement, summaries and notices that they saw, the box that marks a summary wrong, keeping what they typed, and stopping their first press after something new has come in.
- That a reply is stopped after an edit wherever its writer has been, that an unsaved edit is kept and warns of one made elsewhere, and that each press on a screen can be undone there.
- Who is marked as a client, and that no name hides the mark on a phone.
- The versions that the server gives the page for beginning a summary and for answering a question.
- Which characters part words, and which are words by themselves. The counting is proved, given those.
- That a message or an edit is accepted, and saved with the text that was sent and as a question for the person who was chosen. So are which summary a withdrawal removes, and that a tie goes to the original messages.
- All that's shown beside a message's text: its author, whom it asks, whether it's answered and which earlier wording it's compared with.
- That a summary has just one correction or notice, which text that's compared with, and whom a notice names. So are that catching up puts a notice away, but not one that was marked wrong again meanwhile, and who is named as having caught up by a summary, or as someone to tell.
- Who is offered as someone to ask, and that adding or removing someone changes the project's members. The proofs go by the members that are saved.
- In "Waiting on others": the name of the person asked, the words that the page has for each status, where a row leads, and that the list keeps up without a reload.
- The other figures, such as the words that a catch-up saves, and those in the inbox and the staff's view.
- That outsiders learn nothing from lists, such as the rest of the inbox, or from mutations, and that a client's catch-up and inbox don't show how far others have read, or what they're owed.
- Accounts and the screens, including with lost replies, restarts and people acting at once.

src/model.tests compares the server with a plain model that has no versions, on generated posts, edits, answers, drafts, revisions, corrections, catch-ups, undoings and rejoinings. src/earlier_wordings.tests does the same for which wording a message is compared with. In the page, src/replying.tests, src/kept_edits.tests and src/undoing.tests do it for what's typed and pressed, with reloads and changes of tab.

All the data is in memory. On our machine a catch-up on 3,000 messages and 300 summaries takes about 15 ms (test/long_thread.py). The inbox reads every message in a person's projects after each change, which took 35 to 65 ms for 40,000. A person's own questions add to that, by 6 ms for 4,900 answered ones in one thread, and that grows with the square of their number. Each call about a thread also reads the stretch of each correction that its caller is owed there, which took 200 ms for 300 corrections of 3,000 messages each.

## Stet's parts
It uses the starter's look, data_table, diff_view, tabs, dialog, menus, toasts, tooltips, combobox, relative_time, avatar and icons. We left three that might have fitted:
- calls.deciding_on, for "I'm caught up", a reply to a question, and confirming an edit, a replacement or a withdrawal. It lets through a change that arrives during the person's own save, so site/src/noticing.stet takes its place. A reply's check is in its form, since that has to outlast a reload.
- MultiSelect, for a project's members. Removing one asks first, and clients see the same list without its controls.
- panes, for the summary editor. The page scrolls past a form that stays in view, and the two stack on a phone.

## Putting it online
Stet's pages are experimental. After a change to the saved types, run `stet accept` and commit what it writes. A release that counts words differently has to upgrade the saved counts too, or it won't start.

For a hosting service, run `stet release --verify --target x86_64-linux-gnu` and then `stet deploy docker`, which adds a Dockerfile and out/backup. Ship everything in out/, and give it these settings. `stet doc DEPLOY BACKUPS` has the rest.
- HOST=0.0.0.0 serves other machines, and PORT is 8080 by default. HOSTS lists the names that people call it by, separated by commas, such as notes.example.com or a router's nas.lan or nas.fritz.box. The server refuses any other, apart from an address or a local name such as localhost.
- STET_BEHIND_PROXY=https says that a proxy in front of it handles TLS. With no proxy, as on a local network, set it to `none`. Passwords and cookies then travel unencrypted.
- DATA is the folder that it saves in, which has to be on a disk that lasts. After the first start, set DATA_THERE=1, so that it won't start empty if that disk is missing. Back it up with `out/backup --from FOLDER --to NEW_FOLDER`, and never with cp.
- ADMIN_EMAIL and ADMIN_PASSWORD add an admin. Use an address that's yours, since its mail can reset the password. If no admin can sign in, a new address adds another. Admins give roles, and can demote or disable each other.
- SMTP is the mail relay's HOST:PORT, and SMTP_LOGIN is user:password@HOST if it needs a login. MAIL_FROM is the sender's address, and SITE_URL is where a mail's links lead.
