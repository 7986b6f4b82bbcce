# Catch Up

A project discussion board for an agency and its overseas clients. Staff summarize any stretch of a thread, and each returning reader gets the mix of summaries and original messages that covers what they missed in the fewest words. SPEC.md is the brief, and NOTES.md has the rules and the open questions.

    ADMIN_EMAIL=you@example.com ADMIN_PASSWORD=… stet run    # at http://127.0.0.1:8080

Sign in as that admin, invite people from People, and add them to a project. `stet run` prints each invitation's link in place of mailing it. It needs Node 22.15 or later. The tests also need Chromium and Python 3.

    stet prove --thorough
    stet test --thorough --scripts

## How it works
Each thread has a version, which goes up whenever a message is written or edited. A message, a summary, a draft and a reader's place each record one. A message is unread if it's newer than the reader's place, and a summary is stale if one of its messages is newer than it is.

- src/rows.stet has the saved rows, and src/state.stet and src/rules.stet the rules for changing them.
- src/plan.stet and src/cover.stet choose a catch-up. Their lemmas are in src/proofs/.
- src/access.stet says who may see and do what. The page is in site/, and calls the exports in src/.

## What's proved
Of the function that chooses a catch-up, given a thread's messages and summaries and the reader's place:
- Every unread message is shown, or covered by a summary that's chosen.
- No chosen summary is older than an edit to a message that it covers.
- A question for the reader is shown in full while it's unread or unanswered.
- No other mix that does all that has fewer words, going by the saved word counts.

Of every change that the server can make:
- A message that's written or edited is newer than every summary, draft and reader's place that its thread already had. That's what makes them stale, or makes it unread. It rests on none of those being ahead of the thread, which is checked on every change.
- A summary has the stretch, the version and the writer of its draft, and never changes once it's published.
- Only a project's members write in it, and only staff change projects, drafts and summaries. Only its author edits a message, only its writer changes a draft, and nobody moves someone else's place.
- A question is put to another member of the project, and an earlier wording is what the message really said.

The saved text of a project's messages and summaries can only be opened for one of its members. The proofs take the store and the sign-in on trust.

## What's only tested
- Counting words, loading a thread's rows for that function, and putting its answer in order on the screen.
- That the page sends the version that the person saw, when they begin a summary, confirm an edit or mark themselves caught up. Also that a stale draft can't be published.
- That outsiders learn nothing else, such as a thread's title, and that clients can't see how far others have read.
- Accounts, and the screens and their figures, including with lost replies, restarts and people acting at once.

All the data is in memory. On our machine a catch-up on 3,000 messages and 300 summaries takes about 15 ms (test/long_thread.py). The inbox reads every message in a person's projects after each change, which took about 35 ms for 40,000.

## Stet's parts
It uses the starter's look, data_table, diff_view, tabs, dialog, menus, toasts, tooltips, combobox, relative_time, avatar and icons. We left two that might have fitted:
- MultiSelect, for a project's members. Removing one asks first, and clients see the same list without its controls.
- panes, for the summary editor. The page scrolls past a form that stays in view, and the two stack on a phone.

## Putting it online
Stet's pages are experimental. After a change to the saved types, run `stet accept` and commit what it writes.

For a hosting service, run `stet release --verify --target x86_64-linux-gnu` and then `stet deploy docker`, which adds a Dockerfile and out/backup. Ship everything in out/, and give it these settings. `stet doc DEPLOY BACKUPS` has the rest.
- HOST=0.0.0.0 serves other machines, and PORT is 8080 by default. HOSTS lists the names that people call it by, separated by commas, such as notes.example.com or a router's nas.lan or nas.fritz.box. The server refuses any other, apart from an address or a local name such as localhost.
- STET_BEHIND_PROXY=https says that a proxy in front of it handles TLS. With no proxy, as on a local network, set it to `none`. Passwords and cookies then travel unencrypted.
- DATA is the folder that it saves in, which has to be on a disk that lasts. After the first start, set DATA_THERE=1, so that it won't start empty if that disk is missing. Back it up with `out/backup --from FOLDER --to NEW_FOLDER`, and never with cp.
- ADMIN_EMAIL and ADMIN_PASSWORD add an admin. Use an address that's yours, since its mail can reset the password. If no admin can sign in, a new address adds another. Admins give roles, and can demote or disable each other.
- SMTP is the mail relay's HOST:PORT, and SMTP_LOGIN is user:password@HOST if it needs a login. MAIL_FROM is the sender's address, and SITE_URL is where a mail's links lead.
