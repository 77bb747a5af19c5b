# Reviews

## January 8, 2027, at 7d2e111
One small bug, and nothing that lost saved data, showed a problem to an outsider or crashed. In the cases below, Ann reports to Lee, Lee to Hana, and Hana to the director.

### Bug
**A leaver who is brought back is credited with passing up problems that they never passed up.**
- **Input:** On March 1 Ann raises a problem dated March 20, and Lee owns it and promises March 2. He does nothing more. On March 4 the director marks him as left, and then brings him back. He opens his roll-up for the week of March 1.
- **Right answer:** 0 passed up. Passing up is a manager's own decision, with a summary, and Lee made none. NOTES.md keeps a send up apart from "what they passed up" for that reason.
- **What it did:** It counted "Passed up 1", and listed the problem under that heading. Only the item's small print says that the director moved it. The same happens if Lee never decided at all, and then My desk lists it under "Passed up" with no word of the leaving. src/model.tests expects this answer too.

### For the owner to decide
Each of these follows NOTES.md, and could still hurt someone.
1. **The manager who has to decide may not see "Raised before".** Ann's problem closes on Lee's desk, Lee leaves, and she says that it's back. It goes to Hana, whose page has no mark and no link, so it looks new. That's what the ticket set out to stop. It's the open question in NOTES.md, and it arises without any pass up.
2. **Words that are put aside with Escape can be lost with no notice.** Lee types a plan in "Own it", presses Escape, follows "See the earlier problem" and goes Back. The plan is gone. A reload loses it too, though with the form open the page quotes it. The new link makes this likelier.
3. **A reported fix that nobody answers is never chased.** Lee misses his promise, and then reports a fix. The director can no longer read the problem, and weeks later sees only a count under "Fix reported". Monday's reminder goes to Lee, and not to Ann, whose answer is awaited. He can report a fix again after each dispute.
4. **Nothing says that an author has left.** Lee's card and page still say "Fix for Ann to confirm" after she has gone. His only hint is a "Close it unconfirmed" button on the page.

A director can still take any open problem and close it unconfirmed, by marking people as left. The owner has already accepted that.

### What was tried
- **The built server:** strangers and outsiders, 16 tries at once to raise one problem again, a kill and restart, a store that was cut short, and a bad time zone. A mail relay that put off one address and refused another held up nobody else, and the 20 delayed mails each came once after a crash.
- **Size:** 2,000 people, and 3,000 full-length problems on one desk. That desk and its roll-up each opened in Chromium in about 2 seconds, and marking its holder as left took 0.13.
- **Odd input:** markup, control characters, Japanese, Arabic, many lines, the longest words, invisible padding, the years 0 and 9999, and other spellings of an address that's taken.
- **The page:** a reload, Back, a closed tab, a lost reply, an outage and a change of manager while a form was open. Also a screen left open for two days, a reader in another time zone, a problem that returns to a desk, a phone and printing.
- **The proofs:** four slips planted in a copy still passed `stet prove` on the three files that they were in. They never offered "Own it", gave a page the wrong version to send back, dropped the promise while a fix awaits its answer, and told every reader that a problem was with them. README.md now calls those parts only tested.

## January 8, 2027, second review, at b4f8888
One serious bug: anyone on the staff can lock their manager out of the app. It takes ill will, but no script. The people are as above, and Bo also reports to Lee.

### Bug
**Invisible words get past the limit of 1,200 characters, and enough of them lock a manager out.**
- **Input:** Ann raises a problem and withdraws it. Into "Anything to add?" she pastes 660,000 zero-width spaces (U+200B) and nothing else, which is about 2 MB. She does that 68 times, which is within her 100 for the day. Lee then opens the app.
- **Right answer:** Each withdrawal is refused, as one with 1,201 letters is, or is saved with no words. NOTES.md allows at most 1,200 characters, and says that invisible characters alone count as none. Either way, Lee can still work.
- **What it did:** The form said "1,200 characters left", and the server saved all 660,000 each time. After the 68th, Lee got "Something went wrong." on every screen that was tried: the first one, My desk, his account, and an unrelated open problem of Bo's. So did Ann. The server answered his `account/me`, `problems/received` and `roll_up/for_week` with 507. A restart didn't help, nor did marking Ann as left, and nobody can remove a problem. When Hana did the same, the director lost All desks and People.
- **Also:** The server saved the same 660,000 characters for confirming a fix, closing one unconfirmed and giving a date. A single withdrawal with 5,000 lines, each one zero-width space, made Lee's roll-up about 107,000 pixels tall.

### For the owner to decide
None of these breaks a rule in NOTES.md, and each could still hurt someone.
1. **An invitee can wait for mail that never comes.** "Forgot your password?" says that a link is on its way, but sends none to someone who hasn't accepted yet. An invitee who is marked as left and brought back has a dead link, and gets no new one until a director chooses "Invite again". And inviting `a%b@example.com` succeeds, though nothing is sent and only the server's log says so.
2. **An address belongs to one account for good.** Nobody can change theirs, and a leaver's can't be given to a new person. So whoever takes over an address such as warehouse@example.com needs another to be invited.
3. **An author's roll-up can be empty when things are at their worst.** On Monday, March 29, Lee has just missed his promise on one of Ann's problems, and another has stalled on his desk. Her roll-up lists neither, since nobody took a step that week, and the page calls an empty one "A quiet week, with nothing to report." She does get Monday's reminder, which links to her own problems.

### What was tried
Apart from the above, all of this worked.
- **Accounts, on the built server:** a password that's too short for an invitation, a stranger's reset request for an invitee, a leaver's old session after their return, a handover between directors, and 16 odd addresses. Also restarts with DIRECTOR_EMAIL set to a leaver, a member and a new address, a SITE_URL with a path, and no mail settings.
- **People, in Chromium:** dragging, dragging someone who is being edited, partial and unknown managers, invisible and overlong names, and 600 people.
- **A shared computer:** signing out and going Back, a draft in a second tab, and a session that ends while a summary is being typed.
- **Other screens:** "Compare with…" on paragraphs, numbers, Japanese, markup, emoji and moved text. Also canceling "It's back", and searching and paging through 60 closed problems.
- **An upgrade from the first release (f021e04):** seven problems that it wrote, including a leaver's, kept their trails and stages.
- **The night that Berlin's clocks go forward, in a scene:** the week ended and a promise was missed at local midnight, and Monday's reminders went at 08:00.

Backing up and restoring wasn't tried.
