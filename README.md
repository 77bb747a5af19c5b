# Where Bad News Stops

A weekly status roll-up in which each manager has to own a reported problem or pass it up, so that its author can see how far it got.

- **Staff** raise a problem with the date when it will start to hurt. They follow its climb, compare each rewording with the one before, send it up if it stalls, and confirm the fix. If it comes back, they raise it again, and the two are linked.
- **Managers** have a desk of problems to decide on, and a roll-up for every week. To own one, they promise a date for its fix.
- **The director** invites people, draws the reporting lines, and sees how many problems rest at each desk and which are overdue or have missed their promise.

NOTES.md has the rules.

## Starting it
You need Stet, and Node 22.15 or later. A few tests need Chromium.

    DIRECTOR_EMAIL=you@example.com DIRECTOR_PASSWORD=choose-one stet run --watch

Sign in at http://127.0.0.1:8081, and go to People to enter your name and invite the others. `stet run` prints their invitations instead of mailing them. To check a change, run `stet prove` and `stet test --scripts`.

## What's proved, and what's tested
The proofs are about what the server saves and answers. All that the page draws or sends is only tested.

### Proved of every change that the server can save
- A problem is never removed, and its date and author never change.
- Words and promises are never altered or removed once they're in the trail. Each step is saved under its writer's account, with the time and the names that its writer and holder had then. No change to people alters those names, or the ones shown for a step from before names were saved.
- A problem starts with its author's manager, and only ever moves to its holder's manager. That takes a pass up by the holder, a send up by the author, or a director's marking the holder as left.
- A pass up has a summary that's shorter than the last wording. A wording of one character goes up with none.
- A problem that's sent up arrives undecided, and the trail saves whose desk it left.
- Nobody takes a problem on without promising a date. That promise ends when the problem changes desks or closes. Until then only its owner can move it, once, and not while a fix awaits confirmation. A date can be added later only if none was promised.
- A report, a plan, a reason, a note or a step's optional words have at most 1,200 characters, visible or not. A summary is held to that by being shorter than the last wording.
- A report, a summary, a plan, a reason or a note has at least one visible character, and so have any optional words that are saved. Which characters count as visible is only tested.
- A step does what the trail says it did. For example, a pass up leaves its desk, a confirmed fix closes the problem as fixed, and a note changes neither its stage nor its desk.
- Only its holder can own a problem, pass it up or report a fix. Only its author can send it up, confirm a fix, dispute one or withdraw it. Only those two can add a note, and each step comes only at a stage where NOTES.md allows it.
- A reported fix awaits its author's answer, whoever holds it, unless they have left. If they dispute it, it goes back to being owned when its holder had chosen to own it, and is otherwise undecided.
- A problem is closed as unconfirmed only by its holder, after a fix was reported and its author has left. A closed problem is never reopened.
- Only its author raises a problem again, only after it has closed, and only once. That adds nothing to the earlier one's trail, and a link is never changed, dropped or added later.
- Only a director changes the reporting lines.
- Nobody adds a problem, a fix or a note once 100 of theirs have been counted in 24 hours. Counting them is only tested.

### Proved of raising a problem and taking a step
- What's saved is the step, the words and the date that were sent, apart from any spaces around the words. Optional words with nothing visible are saved as none. Raising a problem also saves its link, and leaves every other problem as it was.
- A report, a pass up or a send up reaches the person whom the page said it was for, or is refused.
- A promise is refused unless it's from today to 30 days on, or to the problem's own date if that's later.
- A missed promise can't be moved. It stays missed until a fix is reported, or the problem closes or changes desks.
- A problem is sent up only while it's stalled, and keeps its wording.
- A summary has to keep 10 characters for each desk above its writer, if the last wording had 10 more than that. Otherwise it has to keep one for each, where it can. Spaces and invisible characters inside it count.

The server also accepts what it should, if it comes from an up-to-date screen and its words and date are within the limits. A report, a fix or a note also has to be within the day's 100.
- Anyone who works here and has a manager can raise a problem, or raise a closed one of theirs again, once.
- A holder can own a waiting problem, and an author can confirm or dispute a reported fix on any desk. The same goes for every other step that NOTES.md allows them.
- A holder who has a manager can pass up any open problem that has no fix awaiting confirmation. A summary that's one character shorter always fits, and so does any shorter one that keeps 10 characters for each desk above.

### Proved of what people are sent
- A problem's page goes to its author, to those who have held it, and to a director while it's overdue or missed. Everyone else is refused.
- That page has its holder's name, its stage, its date, whether it's overdue, whether its holder has yet to accept their invitation, and while it's open, whether its author has left. While it's owned with no fix to confirm, it also has the promise, how late that is and whether it's missed.
- It has the whole trail: each step's action, time, words and promised dates, whether the author took it, and whose desk a send up left. People have their names from then, and today's too if those differ.
- It links to an earlier or later problem, with that one's stage and times, only for those who may read both. A director who can't is told only that the other exists, and anyone else gets no link and no mark.
- It offers "Pass it up" to a holder who may do that, and "Send it up" to the author of a stalled problem, who is told why if it can't go higher. It names the person whom either would reach, as the form for a report does.
- It offers "It's back", with the original report, to just an author whose problem has closed and hasn't been raised again.
- No step is offered with limits that no words could meet.
- An author's list misses no problem that they raised, and a desk's misses none that rests there.
- A roll-up for any week that has begun lists, as the reader's own, every problem that they raised and that was open at that week's end, or is open now if the week isn't over.
- A roll-up or a card marks a problem as passed up by its reader only if a pass up took it off their desk.
- The overview goes only to a director, and lists every overdue problem and every missed one. It counts each open problem once, at its desk and under its stage, with the missed as part of Owned. Each desk says whether its holder has accepted their invitation.

The proofs take Stet's word for who is signed in, what day it is and how rows are stored. They say nothing of a call that panics, can't be saved, or is turned away by a store that's too busy to read.

### Checked on every change
A change is refused if it would break one of these. The first two are also checked on all the saved data when a new release starts, and the overview's proofs rely on them.
- Every open problem rests with one person, who still works here.
- Nobody reports to themselves, directly or through others, and nobody who works here reports to a leaver.
- Nobody comes back as a director.

The compiler checks that nobody is invited without a check of the mail settings.

### Only tested
- Anything in a page, a list or the overview that isn't named above. That includes whether the other steps are offered, such as "Own it", and whether a page that has just loaded counts as up to date. It also includes "Waiting for you", days undecided, a promise whose fix awaits confirmation, and a list's order and what else its cards say.
- The rest of the roll-up, the badges, and bringing someone back. src/model.tests compares the server with a plain model, over random weeks.
- That no list, other reply or refusal gives a problem away to an outsider.
- That earlier releases' data opens, with no change to a trail but the loss of invisible words. src/upgrade.tests starts on two small stores that they wrote.
- Signing in, who is made a director, mail and who is reminded, time zones, the limit of 50 notes, races and crashes.

A director is trusted with the lines. By redrawing them, or marking people as left, they can bring any open problem to their own desk, and close it unconfirmed. Its trail shows those steps, under the names that people had at the time. Any director can remove another.

## Reading the code
Start with src/trails.stet, which has the data, src/state.stet, which has the rules, and src/access.stet, which says who may see and do what. The other files in src/ export what the screens in site/src/ call, and share/ has what both sides use.

The page uses Stet's look, data table, tree, diff view, dialogs, toasts and combobox. It leaves out tabs and menus: a desk's groups are meant to be seen together, and a manager's choices shouldn't be hidden.

## Putting it online
Stet's pages are experimental, and `stet doc KNOWN.pages` lists their known bugs.

Take a backup before an upgrade. A release from before there were promises won't start on data that has one, or a send up. On the first start with promises, every owned problem whose date has passed is treated as missed, so directors can read it and its author can send it up, until its owner gives a date. A release from before "It's back" won't start once a problem has been raised again. Upgrading from a release that let invisible words past the limit drops them from old steps, and going back to one takes the backup.

For a hosting service, run `stet release --verify --target x86_64-linux-gnu` and then `stet deploy docker`, which adds a Dockerfile and out/backup. Ship everything in out/, and give it these settings. `stet doc DEPLOY BACKUPS` has the rest.
- HOST=0.0.0.0 serves other machines, and PORT is 8080 by default. HOSTS lists the names that people call it by, separated by commas, such as notes.example.com or a router's nas.lan or nas.fritz.box. The server refuses any other, apart from an address or a local name such as localhost.
- STET_BEHIND_PROXY=https says that a proxy in front of it handles TLS. With no proxy, as on a local network, set it to `none`. Passwords and cookies then travel unencrypted.
- DATA is the folder that it saves in, which has to be on a disk that lasts. After the first start, set DATA_THERE=1, so that it won't start empty if that disk is missing. Back it up with `out/backup --from FOLDER --to NEW_FOLDER`, and never with cp.
- DIRECTOR_EMAIL and DIRECTOR_PASSWORD add a director. Use an address that's yours, since its mail can reset the password. If no director can sign in, a new address adds another.
- TZ is the company's time zone, such as Europe/Berlin, which decides when a date has passed and a week has ended. It's the machine's by default.
- SMTP is the mail relay's HOST:PORT, and SMTP_LOGIN is user:password@HOST if it needs a login. MAIL_FROM is the sender's address, and SITE_URL is where a mail's links lead. Nobody can be invited without mail, so to try a built server, set SMTP=log.
