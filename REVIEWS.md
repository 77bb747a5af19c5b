# Reviews

## January 8, 2027, at 7d2e111
One small bug, and nothing that lost saved data, showed a problem to an outsider or crashed. In the cases below, Ann reports to Lee, Lee to Hana, and Hana to the director.

### Bug
**A leaver who is brought back is credited with passing up problems that they never passed up.**
- **Input:** On March 1 Ann raises a problem dated March 20, and Lee owns it and promises March 2. He does nothing more. On March 4 the director marks him as left, and then brings him back. He opens his roll-up for the week of March 1.
- **Right answer:** 0 passed up. Passing up is a manager's own decision, with a summary, and Lee made none. NOTES.md keeps a send up apart from "what they passed up" for that reason.
- **What it did:** It counted "Passed up 1", and listed the problem under that heading. Only the item's small print says that the director moved it. The same happens if Lee never decided at all, and then My desk lists it under "Passed up" with no word of the leaving. src/model.tests expects this answer too.

### For the owner to decide
Each of these follows NOTES.md, and could still hurt someone.
1. **The manager who has to decide may not see "Raised before".** Ann's problem closes on Lee's desk, Lee leaves, and she says that it's back. It goes to Hana, whose page has no mark and no link, so it looks new. That's what the ticket set out to stop. It's the open question in NOTES.md, and it arises without any pass up.
2. **Words that are put aside with Escape can be lost with no notice.** Lee types a plan in "Own it", presses Escape, follows "See the earlier problem" and goes Back. The plan is gone. A reload loses it too, though with the form open the page quotes it. The new link makes this likelier.
3. **A reported fix that nobody answers is never chased.** Lee misses his promise, and then reports a fix. The director can no longer read the problem, and weeks later sees only a count under "Fix reported". Monday's reminder goes to Lee, and not to Ann, whose answer is awaited. He can report a fix again after each dispute.
4. **Nothing says that an author has left.** Lee's card and page still say "Fix for Ann to confirm" after she has gone. His only hint is a "Close it unconfirmed" button on the page.

A director can still take any open problem and close it unconfirmed, by marking people as left. The owner has already accepted that.

### What was tried
- **The built server:** strangers and outsiders, 16 tries at once to raise one problem again, a kill and restart, a store that was cut short, and a bad time zone. A mail relay that put off one address and refused another held up nobody else, and the 20 delayed mails each came once after a crash.
- **Size:** 2,000 people, and 3,000 full-length problems on one desk. That desk and its roll-up each opened in Chromium in about 2 seconds, and marking its holder as left took 0.13.
- **Odd input:** markup, control characters, Japanese, Arabic, many lines, the longest words, invisible padding, the years 0 and 9999, and other spellings of an address that's taken.
- **The page:** a reload, Back, a closed tab, a lost reply, an outage and a change of manager while a form was open. Also a screen left open for two days, a reader in another time zone, a problem that returns to a desk, a phone and printing.
- **The proofs:** four slips planted in a copy still passed `stet prove` on the three files that they were in. They never offered "Own it", gave a page the wrong version to send back, dropped the promise while a fix awaits its answer, and told every reader that a problem was with them. README.md now calls those parts only tested.
