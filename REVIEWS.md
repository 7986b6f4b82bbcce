# Reviews

## 2027-01-09, of cab0cb2
I found five bugs, none of them grave. No saved data was lost, no text reached the wrong person, and no catch-up was incomplete or longer than it had to be.

### What I tried
- The built server against a model that I wrote from NOTES.md: 151 random histories of posts, edits, answers, drafts, revisions, withdrawals, late presses, Undo and rejoining, with 16 kills. All 48,000 catch-ups and inboxes agreed with it, and no reply had withheld text.
- A press, a reply, two revisions and an edit at once, 150 times. A kill while three people wrote, a second server on the same data, a journal cut short, and data from an older release.
- Strangers, disabled people, staff inviting or withdrawing those above them, odd ids and ranges, and the largest text.
- The page in Chromium: 3,000 messages (1.6 s), odd names, "What changed", links, and forms whose message leaves the screen, whose text is always quoted back. In scenes, lost replies and an outage.

### Bugs, worst first
1. **Undo is lost as soon as anything new arrives.**
   - Input: Kenji has three unread messages, and presses "I'm caught up" by mistake. While he's still on that screen, Maya posts #4.
   - Right: he can still undo it. NOTES.md says "I can undo being caught up until I leave that screen."
   - Seen: Undo disappears. If he catches up on #4 it returns, but only undoes that second press. No screen can make #1–3 unread again. If #4 arrives while his press is on its way, Undo is never offered.
2. **Some web addresses link to the wrong place.**
   - Input and what it links to:

     | In a message | The link |
     |-|-|
     | `https://en.wikipedia.org/wiki/Mercury_(planet)` | `https://en.wikipedia.org/wiki/Mercury_(planet` |
     | `https://example.com/café/menu` | `https://example.com/caf` |
     | `https://ja.wikipedia.org/wiki/東京` | `https://ja.wikipedia.org/wiki/` |
     | `https://münchen.de/x` | `https://m/` |
   - Right: the link leads to the address that was written, or there's no link. A comment in the code explains ending one where Japanese begins, so the third may be meant, but the others aren't that case.
   - Seen: the whole address is shown, and clicking it opens another page or another host.
3. **An answered question is counted under "To answer".**
   - Input: Maya asks Kenji #1. He presses Answer in All messages and sends "Yes", without marking himself caught up. Tom opens the Summaries tab.
   - Right: Kenji has 1 unread and 0 to answer, since he has answered it.
   - Seen: "To answer" is 1. Kenji's inbox also still lists it under "Questions for you", with nothing to say that it's answered. That may be meant, since it's unread.
4. **On a screen that says "You're caught up", a new message or an edit doesn't stop the first press.**
   - Input: Kenji's catch-up is open, with only his unanswered question "Print five hundred?". Maya edits it to "Print six hundred?". He presses "I'm caught up" once. A new message does the same.
   - Right: that press is stopped, as it is for a correction on the same screen. NOTES.md says so of any message or edit that a catch-up gains while it's open.
   - Seen: it's marked "Just in", but the press goes through. The harm is small, since the button only appears with it, so the rule could be narrowed instead.
5. **Half-width katakana isn't counted by its characters.**
   - Input: the message `ｽｹｼﾞｭｰﾙｦｶｸﾆﾝｼﾃｸﾀﾞｻｲ`, with the summary `要確認`.
   - Right: the summary is picked, at 3 words against at least 17. NOTES.md says "Each Chinese or Japanese character counts as a word."
   - Seen: the message counts as 1 word, and the summary isn't picked.

### Known gaps that could hurt, for the owner to decide
README.md or NOTES.md names each of these, and I reproduced them.
- **One client can break others' inboxes for good, and sooner than README.md estimated.** I used a new account for each day's allowance. With questions of 10,000 control characters, the catch-up and the inbox of the person asked were both refused (507) on day 8. With 10,000 emoji, the catch-up was on day 14, and the inbox of a member who wasn't asked on day 19. One day of questions with 5,000 lines each made the inbox take 8 s to draw. Nothing can be deleted. Should staff be able to remove a message?
- **A client can pass for staff.** Ingrid renames herself "Maya", and asks Kenji to pay a new account. His inbox shows "Maya in Invoice" and her text, with no Client badge. The members' list has no badge either, and the list of whom to ask has two identical "Question for Maya".
- **A reader is only told of a wrong summary if they pressed the button.** Kenji reads "Friday launch." and goes back to his inbox. Tom withdraws it as wrong. Kenji later gets the original message, but nothing says that what he read was wrong.
- **What's edited out can still reach a newcomer,** through a current summary of other messages that repeats it. So it can for someone who joined after the edit but before the upgrade, who got "Our cost is 4,000" by calling the server.
- **Data from older releases.** A question that was answered as "Friday?" and then edited to "Approve 8,000?" is still Answered, so it isn't in "Waiting on others". Someone who caught up before the upgrade isn't told when that summary is withdrawn as wrong.
- **A question for someone whose account is then disabled** says "Not seen yet", with no sign that they can't see it.
- **Thai.** A message of 1,200 characters with no spaces counts as 1 word, so its three-word summary isn't picked.

## 2027-01-09, of a9801e7
A second review of the same code, which looked where the first didn't. I found six more bugs, all in what the page shows or keeps. The first two can get a client's "Yes" to something that they didn't notice. No saved data was lost, and no text reached the wrong person.

### What I tried
- The built server with Chromium: reloading or changing tabs with each form half filled in, double-clicks, ten tabs, typing on or cancelling while a call is slow or offline, and a restart with pages open. Two people sharing a browser, and being disabled, removed or demoted while typing.
- A phone's width, right-to-left text, odd whitespace, choosing a stretch across pages, where links land, and "What changed" on the largest rewrites (3.6 s for five). Three people clicking at random in a scene.
- Accounts and mail: two admins demoting each other at once, disabled and withdrawn invitations, odd addresses, and changing ADMIN_EMAIL. A relay that refuses, defers or hangs, and a kill with mail waiting.
- 64 members, 6,000 messages, 600 summaries, 500 revisions of one, and 3,000 threads. The slowest query took 0.4 s. The editor for a summary of all 6,000 took 4 s to open, and 0.2 s for each key.
- `stet release` passes. I couldn't try its `--verify`, the Dockerfile or a backup, since the tools for those aren't installed here.

### Bugs, worst first
1. **"What changed" can leave out a change to the question that someone answered.**
   - Input: Maya asks Kenji "Print 500 in blue?", and he catches up. She edits it to "Print 500 in red?". He answers "Yes" from his catch-up, and leaves without pressing "I'm caught up". She edits it to "Print 600 in blue?".
   - Right: he's shown that red has become blue, as well as the number. The edit form says "People who've read it will be shown what changed", and he read and answered the red wording.
   - Seen: "What changed" marks only 500 to 600, and shows "in blue" as unchanged. If he answers a new question and never presses the button, its edit comes back with no "What changed" at all.
2. **A reply that was typed for the old wording answers the new one without being stopped.**
   - Input: Kenji presses Answer on "Print 500?", and types "Yes, go ahead". Maya edits it to "Print 5000?", and that reaches his screen. He goes to All messages and back, or reloads. He presses Answer, which puts his text back, and then "Send reply" once.
   - Right: that press is stopped, as it is if he stays on the screen. NOTES.md says "If the edit reaches my screen while I'm typing the reply, my first press of Send is stopped."
   - Seen: it's sent with no warning, and "Print 5000?" is Answered. So it is if the edit comes while he's on the other tab.
3. **What's typed in an edit is lost without warning.**
   - Input: in All messages, Maya presses Edit on her message and rewrites it. Before saving, she looks at the "Catch up" tab and comes back, or reloads.
   - Right: her text is kept, as it is for a new message, a reply and a summary, or else she's asked first.
   - Seen: it's gone. Nothing asks her or quotes it, and Edit opens with the saved wording.
4. **The inbox scrambles an Arabic or Hebrew question that has a Latin word in it.**
   - Input: Maya asks Kenji `هل نرسل الشحنة إلى Tokyo أم إلى Osaka؟` ("Shall we send the shipment to Tokyo or to Osaka?").
   - Right: it runs from right to left, as it does in the thread.
   - Seen: "Questions for you" lays its parts out from left to right, so it reads "? Osaka or to Tokyo shall we send the shipment to". "Waiting on others" and the box that it's typed in do the same.
5. **On a phone, a long name or title pushes the navigation off the screen.**
   - Input: a screen 360 pixels wide. Open All messages in a thread with a question for "María Fernández-Villaverde (Acme)". Or open the inbox of someone who has a question in "Checkout_and_launch_date_for_the_spring_campaign_2027_final_v3".
   - Right: the name or title wraps, as the thread's heading does.
   - Seen: it runs off the edge, and makes the page 391 or 514 pixels wide. The bar with Inbox and Projects is then below the screen.
6. **In a long thread, writing a message leaves the writer 100 messages away from it.**
   - Input: a thread has 250 messages. Maya presses "Write a message" on its caught-up screen. Or she follows her "Waiting on others" row to #120, and sends a message from there.
   - Right: she sees the box to write in, or the message that she sent.
   - Seen: she's at the top of the last page, about 11,000 pixels above either, and nothing says that her message was sent.

### For the owner to decide
None of these breaks a written rule, and I reproduced each.
- **A double-click gets past a stopped press.** The first click is stopped and the second goes through, so the warning is gone before it can be read. That's so for "I'm caught up" and for "Send reply".
- **An old Undo takes back later presses too.** Kenji catches up, and leaves that tab open. On another device he catches up on three later messages. The first tab offers Undo again, and that makes all four unread.
- **An invitation that the relay refuses looks like any other.** Inviting succeeds, and only the server's log says that the mail was never sent.
- **Unsent text stays in the browser's storage after signing out.** The next person to sign in isn't shown it, but could read it with the browser's own tools.
