# Catch Up

Catch Up is a discussion board for an agency and its overseas clients, who wake up to long threads. Staff summarize any stretch of a thread. Each returning reader then gets the mix of summaries and original messages that covers what they missed in the fewest words, with any question for them in full.

Editing a message makes its summaries stale, and readers stop getting them. If staff mark a summary as wrong, whoever caught up by it is told. The inbox also lists the questions that you're waiting on. SPEC.md is the brief, and NOTES.md has the rules.

## Try it
You need Stet, and Node 22.15 or later. Start the server from this folder, where it saves in data/.

    ADMIN_EMAIL=admin@example.com ADMIN_PASSWORD=a-long-password stet run

1. Once it prints `ready 8080`, open http://127.0.0.1:8080, and sign in with that address and password.
2. In People, press "Invite someone", and invite Kenji at kenji@example.com as a client. The server prints his invitation's link in place of mailing it.
3. In Projects, press "New project", and call it Website. Choose Kenji under "Add a member".
4. Press "New thread", and call it Launch. Start it with the first of these messages, and then send the other two. Before you send the last, change "Not a question" to "Client · Question for Kenji".
   - We looked at both dates with the printer, and the launch is now on Monday.
   - The courier can collect the boxes at any time after nine that morning.
   - Shall we print five hundred posters?
5. Press "Summarize from here" on #1, "Summarize to here" on #2, and then "Write summary". Type "Launch Monday, collection after nine." and press Publish.
6. Open Kenji's link in a private window, choose a password, and sign in as kenji@example.com. His inbox says "You missed 3 messages in 1 thread. Catch up in 11 words instead of 34."
7. Open Launch. He gets the summary and then the question, which is "67% shorter". "Replaces 2 messages (28 words)" opens the originals.
8. Press "I'm caught up". The summary goes, and the question stays until he answers it.

## What's proved
These promises are proved of the server, for every input.

- **You miss nothing.** Your catch-up shows each unread message, or covers it with a summary. A question for you is shown in full while it's unread or unanswered.
- **You read as little as you can.** No other mix that does that, and has the same corrections, has fewer words.
- **You get no stale summary.** No summary in a catch-up is older than an edit to one of its messages. An edit makes a draft stale too, and a stale draft can't be published.
- **Catching up only covers what you were sent.** Whatever others write or edit after your catch-up was sent stays unread, and catching up answers no question.
- **You're told of a wrong summary.** If you caught up by one that's then marked wrong, your catch-up has its current revision, or else a notice. That lasts until you've caught up by one of those, or have revised or withdrawn the summary yourself.
- **A project's text stays in the project.** The text of a message or a summary can only be opened for a member, or by the checks on a change, which return nothing. Titles and names aren't sealed in that way.

These are proved too.

- Only members write in a project, and only staff change projects and summaries. Only its author edits a message, and nobody changes how far someone else has read.
- A question is put to another member, whose account isn't disabled at the time. Only they can answer it, by a reply or a mark that's for its latest wording, and any edit reopens it.
- "Waiting on others" has each of your unanswered questions in your projects, once and in order, and nothing else. It tells staff "Seen" just when the person asked is a member who has caught up on the latest wording. It never tells a client that.
- A published summary never changes, and a stale one stays stale. A revision removes just the summary of its thread that the page named, and is refused if that has gone. A summary that's replaced or withdrawn is kept. It's marked wrong just when the page asked for that, unless a revision left its text unchanged.
- Undo, straight after a press, puts back how far you had read and what you had caught up by.
- Each edit saves the wording that it replaces, and each answer saves which wording it was to. The two functions that open earlier wordings and summaries give none that was already out of date when you last joined.
- Someone outside a project gets the same refusal from a query about one of its threads as if nothing had ever been saved. So does a client outside it, from a query about the project. A client's queries about a thread, other than the catch-up, don't depend on what others have read. This covers the queries in src/privacy.stet, and for the four that read the accounts, it covers the function that each calls.
- A thread's messages are numbered with no gaps, a summary is of messages that exist, and each saved word count is that of its text.

The proofs go by the saved rows and by what the page sent, and take the store and the sign-in on trust. They say nothing of timing, or of a call that panics, runs out of room or is turned away by the server's own limits. Two rules aren't proved, but are checked on every change: only staff can set someone else's name, and writing comes out of a daily allowance.

## What's only tested
- The whole page is only tested. That includes drawing what it's sent, sending back what the person saw, keeping unsent text, stopping a press after something new, offering Undo and marking clients. So are the versions that the server gives it for beginning a summary and for answering.
- Tests check that a message, an edit or a new summary is saved as it was sent, that a withdrawal removes only its own summary, and that adding or removing someone changes the members.
- Tests check what's shown beside the text: names, whom a message asks, whether it's answered, and what "What changed" compares with. They also check who is offered as someone to ask, and who is named as having read a summary.
- Tests check that a summary has just one correction or notice, and that catching up puts a notice away.
- A catch-up's total of words is proved, but the other figures are only tested. So are which characters make a word, and that a tie goes to the original messages.
- Tests check that outsiders learn nothing from lists or mutations, that no call gets withheld text in some other way, and that a client's catch-up and inbox don't show what others have read or are owed.
- Accounts are only tested, and so are lost replies, restarts and people acting at once.

src/model.tests compares the server with a plain model on generated histories, and src/readme.tests follows the example above. These commands run all the proofs and tests, and need Chromium and Python 3 as well.

    stet prove --thorough
    stet test --thorough --scripts

## Limits
- **The daily allowance** of 5 MB slows a flood, but doesn't end it. Someone who uses all of it in one thread can make its catch-up too large to load in 8 days, along with the inbox of whoever they ask. In 19 days they can do that to every member's inbox. Staff can disable them, but can't remove what they wrote.
- **Names** needn't be unique. Anyone can take another's, and it then shows on all that they've written. A client is marked on their messages, in "Questions for you", in the members' list and in the list of whom to ask. Elsewhere there's only the name, and nothing tells two clients or two staff apart.
- **What's edited out** can still reach a newcomer, if a reply or a current summary repeats it.
- **Thai** is counted by its spaces, as is any script but Chinese and Japanese. So is half-width katakana. A whole sentence may then count as one word, and a summary of it is seldom picked.
- **Right-to-left text** with a Latin word in it is laid out in the wrong order in the inbox, and in the box where it's typed.
- **A link is cut short** at any character that isn't ASCII, and loses a closing bracket at its end. It may then lead to another page or host.
- **"To answer"** in the staff's table still counts an answered question until its reader has caught up on it. So does their "Questions for you".
- **On a phone,** a long name in a message's "Question for" badge makes the page too wide, and pushes the navigation off the screen.
- **In a long thread,** "Write a message" leaves you at the top of the last 100 messages, far above the box. Sending from an earlier page does too, and nothing says that the message was sent.
- **A double-click** gets past a stopped "I'm caught up" or "Send reply", before the warning can be read.
- **An invitation that the mail relay refuses** looks like any other. Only the server's log says that it wasn't sent.
- **Unsent text** stays in the browser's storage after signing out. The next person isn't shown it, but could read it with the browser's own tools.
- **All the data is in memory.** On our machine a catch-up on 3,000 messages and 300 summaries takes about 15 ms. The inbox reads every message in a person's projects after each change, which took 35 to 65 ms for 40,000. Their own answered questions add 6 ms for 4,900 in one thread, and that grows with the square of their number. Being owed 300 corrections of 3,000 messages each added 200 ms to each call about that thread.

Data from older releases has some limits of its own, since they saved less.

- Whoever was in a project before joinings were saved can get all of its earlier wordings, until they're removed and added again.
- An older answer doesn't count for "What changed". It stands until the next edit, even if the question was edited after it. Those releases refuse data that has the newer answers, so going back to one takes a backup.
- Catch-ups from before there were corrections recorded no summaries, so nobody is told if one that they read then is marked wrong. A page that has been open since then records none and marks nothing wrong, until it's reloaded.
- An older revision's draft keeps the text that it began with, even if that summary went while its writer was out of the project. It's withheld once they're next added again.

## How it works
Each thread has a version, which goes up whenever a message is written or edited. A message is unread if it's newer than the version that its reader caught up to, and a summary is stale if one of its messages is newer than it is. Corrections are worked out from each summary's history and from what each reader caught up by, so a press and a correction can arrive in either order.

- src/rows.stet has the saved rows, src/rules.stet how they may change, and src/consistency.stet how they agree with one another. src/state.stet applies those to every change.
- src/plan.stet and src/cover.stet choose a catch-up, and src/catch_up.stet sends it. Their lemmas are in src/proofs/.
- src/corrections.stet says who is owed a correction, and src/waiting.stet which questions someone is waiting on.
- src/access.stet says who may see and do what, and src/withholding.stet what's kept from someone who joined later.
- The page is in site/, and calls the exports in src/.

## Stet's parts
The page uses the starter's look, data_table, diff_view, tabs, dialog, menus, toasts, tooltips, combobox, relative_time, avatar and icons. Three others might have fitted.
- We left calls.deciding_on for "I'm caught up", a reply to a question, and confirming an edit, a replacement or a withdrawal. It lets through a change that arrives during the person's own save, so site/src/whats_new.stet and site/src/noticing.stet take its place. A reply's check is in its form, since that has to outlast a reload.
- We left MultiSelect for a project's members. Removing one asks first, and clients see the same list without its controls.
- We left panes for the summary editor. The page scrolls past a form that stays in view, and the two stack on a phone.

## Putting it online
Stet's pages are experimental. After a change to the saved types, run `stet accept` and commit what it writes. A release that counts words differently has to upgrade the saved counts too, or it won't start.

For a hosting service, run `stet release --verify --target x86_64-linux-gnu` and then `stet deploy docker`, which adds a Dockerfile and out/backup. Ship everything in out/, and give it these settings. `stet doc DEPLOY BACKUPS` has the rest.
- HOST=0.0.0.0 serves other machines, and PORT is 8080 by default. HOSTS lists the names that people call it by, separated by commas, such as notes.example.com or a router's nas.lan or nas.fritz.box. The server refuses any other, apart from an address or a local name such as localhost.
- STET_BEHIND_PROXY=https says that a proxy in front of it handles TLS. With no proxy, as on a local network, set it to `none`. Passwords and cookies then travel unencrypted.
- DATA is the folder that it saves in, which has to be on a disk that lasts. After the first start, set DATA_THERE=1, so that it won't start empty if that disk is missing. Back it up with `out/backup --from FOLDER --to NEW_FOLDER`, and never with cp.
- ADMIN_EMAIL and ADMIN_PASSWORD add an admin. Use an address that's yours, since its mail can reset the password. If no admin can sign in, a new address adds another. Admins give roles, and can demote or disable each other.
- SMTP is the mail relay's HOST:PORT, and SMTP_LOGIN is user:password@HOST if it needs a login. MAIL_FROM is the sender's address, and SITE_URL is where a mail's links lead.
