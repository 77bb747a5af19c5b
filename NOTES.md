# Notes

## Open questions
There are none.

## Rules that always hold
Who may see and do what:
- Only people whom a director has invited can sign in.
- Anyone who has a manager can raise a problem. Its author reads everything that's written about it, at every level.
- The person whom a problem rests with can own it, pass it up, and report a fix once they own it. They can still read it after it has moved on.
- A director sets the reporting lines, and sees how many problems rest at each desk. They read only what has reached them, and any other problem for as long as it's overdue or missed.
- Nobody else can read a problem, and only a director can tell that it exists.

Problems:
- Every open problem rests with exactly one person, who still works here.
- A problem starts with its author's manager, and climbs one level at a time.
- A report, a pass up or a send up reaches the person whom its writer was shown, one level up, or is refused.
- Only the person whom it rests with can own it or pass it up.
- Only its author can send a problem up, only while it's stalled, and by one level, with its wording and date unchanged.
- No promise is altered in the trail, and a missed one stays missed until a fix is reported, or the problem closes or changes desks.
- A holder who has a manager can always pass up an open problem that has no fix awaiting confirmation.
- Each summary is shorter than the wording that it sums up. A wording of one character goes up as it stands, with no summary, and the trail says that it went up unchanged. Any longer wording needs a summary.
- No step is saved with more than 1,200 characters, of any kind.
- A step that needs words has some that can be seen. Invisible characters alone count as none.
- Nobody can change or remove words once they're written, or write in someone else's name.
- Each step keeps the names that its writer and its holder had when it was taken. No change to people alters those, or its words.
- A problem's date never changes, whoever passes it up.
- Only its author can confirm a fix, say that it didn't work, or withdraw the problem.
- A reported fix awaits its author's answer whoever holds it, and nobody owns a problem without having chosen to.
- Only its author and its holder can add a note.
- Each step in a trail says what really happened, and when.
- A closed problem stays closed, even one that was closed as unconfirmed and whose author has returned.
- Only its author can raise a problem again, only after it has closed, and only once, whatever becomes of the new one.
- Raising a problem again changes nothing in the earlier one's trail, and a link never changes once it's made.
- A roll-up lists every problem that its reader raised and that was open at the end of that week.
- Nobody is shown as having passed up a problem unless they did.
- Nobody writes more than 100 problems, reported fixes and notes in any 24 hours. Other steps are never limited.

People:
- Only a director can change the reporting lines.
- Someone who is brought back isn't a director, even if they were when they left.
- Nobody reports to themselves, directly or through others, or to someone who has left.

## Other rules
- A problem's date can be today or any day after it. It has passed once the next day begins, in the server's time zone.
- A problem is *overdue* when its date has passed and the person who has it now hasn't decided. Passing it up is a decision only for the desk that it leaves.
- Owning a problem needs a *promise*, which is a date for its fix. That's no earlier than today, and no later than 30 days from today or the problem's own date, whichever is later. It ends when the problem changes desks or closes, even if a leaver's fix is still to be confirmed.
- An owner can move their promise once, earlier or later, to a different date within that day's limits, and has to give a reason. They can't while it's missed or a fix awaits confirmation. The trail keeps both dates, and each new promise has a move of its own.
- A promise is *missed* when its day has ended, in the server's time zone, and the problem is owned with no fix awaiting confirmation. Its owner can still report a fix or pass it up. A missed promise isn't overdue.
- The page, cards and roll-up show a promise, how many days it falls after the problem's date, and whether it's missed. The overview counts missed promises as part of Owned, and lists them, longest missed first.
- A problem that was owned before there were promises says "No date promised", and is treated as missed once its own date has passed. Its owner can give it a date, with or without words, unless a fix awaits confirmation. That isn't their one move.
- A problem is *stalled* if it's missed, or if it's overdue and has been undecided for at least seven calendar days. Those count from when it reached its desk, or from when a leaver's fix was disputed there. An overdue problem's page and card show the count, or "Undecided since today".
- Its author can *send up* a stalled problem to its holder's manager, with a reason that isn't a summary. It arrives undecided. If it's stalled with someone who has no manager, the author is told why it can't go higher. An author's list begins with those that they can send up, and the page of each highlights "Send it up" in place of "It's fixed".
- The trail says whose desk a problem was sent up from. That person's roll-up and desk list it apart from what they passed up.
- Each wording has to keep 10 characters for each desk that it could still reach, so that a terse manager can't stop a climb. If the line grows longer afterward, that minimum gives way, down to one character for each desk.
- The spaces around a step's words are dropped. More than 1,200 characters are then refused, visible or not, and the form says that they're too long. Within that, optional words with nothing visible are saved as no words, and an upgrade drops any such words from old steps. Owning a problem, reporting a fix and disputing one each need a few words.
- An owner can still pass a problem up, until they report a fix. Its author can confirm a fix as soon as someone owns it, and a disputed fix goes back to its owner, with the same promise. If it has changed desks since it was reported, the problem becomes undecided instead, with its original date.
- Nobody confirms a fix for an author who has left. Once one has been reported, the holder may close the problem as *unconfirmed*, which never counts as fixed.
- While an open problem's author has left, its page and cards say so, and a reported fix reads "Fix reported". Neither they nor its forms say that the author will confirm a fix, send it up or read a summary. A leaver gets no reminder. If they're brought back, all of that is as it was.
- However a problem closed, its page offers its author "It's back". That opens the form for raising one, with their original report and no date. What they send is a new problem under all the usual rules, so it starts with today's manager. Cancel saves nothing, and goes back to the earlier page.
- The new problem's page says when and how the earlier one closed, and its cards and roll-up items say "Raised before". The earlier one's page says when it was raised again. Each page links to the other.
- A link lets nobody read more. It's shown only to someone who may read both problems. A director who may read just one is told only that the other exists, and anyone else is told nothing.
- A holder who has to decide, but can't pass a problem up, is told why.
- The author and the holder can each add up to 50 notes to an open problem.
- Wherever a step names someone who has been renamed since, it shows both names, as "Lee (now Lee Park)". That includes who raised a problem, and the desks that it has passed. The chart, and whoever has a problem or is to act on it, go by today's names. A step from before names were saved keeps those that it showed at the upgrade.
- The trail marks each step from the author's account as the author's, with a badge that no name can imitate.
- Escape closes a step's form, and keeps its words while that problem is on the screen. Cancel discards them.
- A step is refused if anything has been added to the problem since the person read it.
- If a report, a pass up or a send up is refused because the manager above has changed, the form keeps what was typed and says who would get it now. Sending it again then works, if it's long enough for the new line. A rename isn't such a change, and nor is one that the screen already shows.
- Only a director can be without a manager, and only a director can change a name. There can be several directors, so that one can hand over to another.
- Someone who hasn't accepted their invitation can be a manager. Until they accept, each open problem that rests with them says so on its page and its card, and so does their desk in the director's overview. It stays there and falls overdue as usual, and they get no mail about it.
- Problems don't move when the reporting lines do. Each stays on its desk, and its next climb follows the new lines.
- A director is trusted with the lines, and their changes to people have no record of their own. They can mark a holder as left to get their problems, or an author to close theirs unconfirmed, and then bring them back.
- When someone leaves, their team and their open problems go to their manager. A reported fix stays a fix to confirm, however many holders leave, and the manager has to decide on the rest afresh. Bringing them back returns neither their team nor their problems. Their roll-up and desk then list those under "Moved on leaving", a heading and a count that appear only when there are some. A problem that has left one desk twice goes by the later time.
- A roll-up's week runs from Monday to Sunday, and an earlier week shows each problem as it stood at its end, so a promise for that Sunday isn't missed yet. It lists a leaver's fix apart from what its new holder owns. A problem that has moved on shows its present owner's promise.
- Under "Your own problems", a roll-up lists each that its reader raised and that was open at the week's end, or is open now if the week isn't over, and each that closed in that week. They show their latest step other than a note, and any promise, as those stood then.
- A problem's author and holder are each mailed a link when the other takes a step, and so is whoever it reaches or is sent up from. Nobody is mailed about their own step. When someone leaves, their manager gets one mail for the whole desk, and each problem's author gets its link, unless they marked the leaver themselves. Anyone who holds an open problem is reminded on Mondays at 08:00, and so is any author who has a fix to confirm or can send a problem up. Nobody gets two: a holder's links to their roll-up, and anyone else's links to their own problems and says which of those they can do. If the server is off then, they're reminded when it starts, unless Monday is over. No mail has a problem's words.
