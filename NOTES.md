# Notes

## Rules that always hold

### People
- Only people whom a director has invited can sign in.
- Only a director can change the reporting lines.
- Nobody reports to themselves, directly or through others, or to someone who has left.
- Someone who is brought back isn't a director, even if they were when they left.

### Who may read a problem
- Its author reads everything that's written about it, at every level, and so does anyone who holds it or has held it.
- A director sees how many problems rest at each desk, and can also read any problem for as long as it's overdue or missed.
- Nobody else can read a problem, and only a director can tell that it exists. So a link between two problems is shown only to someone who may read both, and a director who may read just one is told only that the other exists.

### Desks
- Every open problem rests with exactly one person, its *holder*, who still works here.
- Anyone who has a manager can raise a problem. It starts with that manager, and climbs one level at a time.
- A report, a pass up or a send up reaches the person whom its writer was shown, or is refused.

### Who may take a step
- Only its holder can own a problem, pass it up, or report a fix once they own it. Nobody owns a problem without having chosen to.
- A holder who has a manager can always pass up an open problem, even one that they own or whose promise they've missed, unless a fix awaits confirmation.
- Only its author can *send up* a problem, which takes it to its holder's manager, undecided and with its wording unchanged. That needs a reason, and is allowed only while it's stalled.
- Only its author can confirm a fix, dispute one or withdraw the problem. A reported fix awaits their answer, whoever holds it. If they have left, its holder may close it as *unconfirmed*, which never counts as fixed.
- Only its author and its holder can add a note, and each can add up to 50.
- Nobody writes more than 100 problems, reported fixes and notes in any 24 hours. That limit holds up no other step.

### The trail
- A problem is never removed, and its date never changes.
- Nobody can change or remove words or a promise once they're in the trail, or write in someone else's name.
- Each step says what really happened, and when, so nobody is shown as having passed up a problem unless they did.
- Each step keeps the names that its writer and its holder had when it was taken, whatever happens to those people.
- A closed problem stays closed, even one that was closed as unconfirmed and whose author has returned.
- Only its author can raise a problem again, only after it has closed, and only once, whatever becomes of the new one. That changes nothing in the earlier one's trail, and the link between them never changes.

### Words
- A step has at most 1,200 characters, visible or not, once the spaces around them are dropped. Within that limit, words with nothing visible count as none. They're optional for giving a date, confirming a fix, withdrawing and closing as unconfirmed, and every other step that someone writes needs some.
- Each summary is shorter than the wording that it sums up. So a wording of one character goes up with no summary, and the trail says that it went up unchanged.

### Promises and roll-ups
- A promise is *missed* when its day has ended and the problem is owned with no fix awaiting confirmation. It can't be moved then, and stays missed until a fix is reported, or the problem closes or changes desks.
- Under "Your own problems", a roll-up lists every problem that its reader raised and that was open at any time in that week, with its promise and its latest step other than a note.

## Other rules

### Dates
- A problem's date can be today or any later day, and has passed once the next day begins.
- A problem is *overdue* when its date has passed and its present holder hasn't decided. Passing it up is a decision only for the desk that it leaves.
- A problem is *stalled* if it's missed, or if it's overdue and has been undecided for at least seven calendar days. Those count from when it reached its desk, or from when a leaver's fix was disputed there. An overdue problem's page and card show the count, or "Undecided since today".
- On a problem's own date, its card and page say "Hurts from today" and mark it as hurting. A roll-up marks it only once that date has passed.
- A card leaves the year out of an open problem's dates if they're less than 180 days from today. A roll-up always gives it.

### Promises
- Owning a problem needs a *promise*, which is a date for its fix. That's no earlier than today, and no later than 30 days from today or the problem's own date, whichever is later. It ends when the problem changes desks or closes, even if a leaver's fix is still to be confirmed.
- An owner can move each promise once, earlier or later, to a different date within that day's limits, unless a fix awaits confirmation. They have to give a reason, and the trail keeps both dates.
- The page, cards and roll-up show the present owner's promise, how many days it falls after the problem's date, and whether it's missed. The overview counts missed promises under Owned and not as overdue, and lists them, longest missed first.
- A problem that was owned before there were promises says "No date promised", and is treated as missed once its own date has passed. Its owner can give it a date, unless a fix awaits confirmation. That isn't their one move.

### Climbing
- Each wording has to keep 10 characters for each desk that it could still reach, so that a terse manager can't stop a climb. If the line grows longer afterward, that minimum gives way, down to one character for each desk.
- A holder who has to decide but can't pass a problem up is told why, and so is an author whose problem has stalled at the top of the line.
- An author's list begins with the problems that they can send up, and the page of each highlights "Send it up" in place of "It's fixed". The trail says whose desk a problem was sent up from.
- Problems don't move when the reporting lines do. Each stays on its desk, and its next climb follows the new lines.

### Fixes, and problems that come back
- An author can confirm a fix as soon as someone owns the problem.
- A disputed fix goes back to its owner, with the same promise. If it has changed desks since it was reported, the problem becomes undecided instead.
- However a problem closed, its page offers its author "It's back". That opens the form for raising one, with their original report and no date, and the new problem starts with today's manager. Cancel saves nothing, and goes back to the earlier page.
- The new problem's page says when and how the earlier one closed, and its cards and roll-up items say "Raised before". The earlier one's page says when it was raised again. Each page links to the other.

### People and their names
- Only a director can be without a manager, and only a director can change a name. There can be several directors, so that one can hand over to another.
- Someone who hasn't accepted their invitation can be a manager. Until they accept, each open problem that rests with them says so on its page and its card, and so does their desk in the overview.
- Wherever a step names someone who has been renamed since, it shows both names, as "Lee (now Lee Park)". That includes who raised a problem, and the desks that it has passed. The chart, and whoever has a problem or is to act on it, go by today's names. A step from before names were saved keeps those that it showed at the upgrade.
- The trail marks each step from the author's account as the author's, with a badge that no name can imitate.

### Leavers
- When someone leaves, their team and their open problems go to their manager. A reported fix stays a fix to confirm, however many holders leave, and the manager has to decide on the rest afresh. Bringing them back returns neither their team nor their problems.
- While an open problem's author has left, its page and cards say so, and a reported fix reads "Fix reported". Neither they nor its forms say that the author will confirm a fix, send it up or read a summary.

### Roll-ups and desks
- A roll-up's week runs from Monday to Sunday. An earlier week shows each problem as it stood at its end, so a promise for that Sunday isn't missed yet.
- A roll-up and a desk list what has left that desk by how it left: "Passed up", "Sent up by author" or "Moved on leaving". The last two appear only when there are some. A problem that has left one desk twice goes by the later time.
- A roll-up lists a leaver's fix apart from what its new holder owns.

### Forms
- A form counts the characters that are left, and says when its words are too long or too short.
- Escape closes a step's form, and keeps its words while that problem is on the screen. Cancel discards them.
- A step is refused if anything has been added to the problem since the person read it.
- If a report, a pass up or a send up is refused because the manager above has changed, the form keeps what was typed and says who would get it now. Sending it again then works, if it's long enough for the new line. A rename isn't such a change, and nor is one that the screen already shows.

### Mail
- No mail has a problem's words. Leavers, and invitees who haven't accepted, get no news or reminders.
- A problem's author and holder are each mailed a link when the other takes a step, and so is whoever it reaches or is sent up from. Nobody is mailed about their own step.
- When someone leaves, their manager gets one mail for the whole desk, and each problem's author gets its link, unless they marked the leaver themselves.
- Anyone who holds an open problem is reminded on Mondays at 08:00, and so is any author who has a fix to confirm or can send a problem up. Nobody gets two: a holder's links to their roll-up, and anyone else's links to their own problems and says which of those they can do. If the server is off then, they're reminded when it starts, unless Monday is over.
