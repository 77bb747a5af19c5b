# Where Bad News Stops

A weekly status roll-up in which each manager has to own a reported problem or pass it up, so that its author can see how far it got.

- **Staff** raise a problem with the date when it will start to hurt. They follow its climb, compare each rewording with the one before, send it up if it stalls, and confirm the fix. If it comes back, they raise it again, and the two are linked.
- **Managers** have a desk of problems to decide on, and a roll-up for every week. To own one, they promise a date for its fix.
- **The director** invites people, draws the reporting lines, and sees how many problems rest at each desk and which are overdue or have missed their promise.

NOTES.md has the rules.

## Starting it
You need Stet, and Node 22.15 or later. A few tests need Chromium.

    DIRECTOR_EMAIL=you@example.com DIRECTOR_PASSWORD=choose-one stet run --watch

Sign in at http://127.0.0.1:8081, and go to People to enter your name and invite the others. `stet run` prints their invitations instead of mailing them. To check a change, run `stet prove` and `stet test --scripts`.

## What's proved, and what's tested
These are **proved** of every change that the server can save:
- A problem is never removed, and its date and author never change.
- Words and promises are never altered or removed once they're in the trail. Each step is saved under its writer's account, with the names that its writer and holder had, and dated when it was taken. No change to people alters those names, or the ones shown for a step from before names were saved.
- A problem starts with its author's manager, and only ever moves to its holder's manager. That takes a pass up by the holder, a send up by the author, or a director's marking them as left. A pass up has a summary that's shorter than the last wording, unless that's down to one character, when it has none. A send up arrives undecided, and saves the name of the holder whom it left.
- Owning a problem always comes with a promise, which ends when the problem changes desks or closes. Until then its date changes only if its owner moves it, which they can do once, and not while a fix awaits confirmation. A date can be given later only where none was promised.
- A report, a summary, a plan, a reason or a note has at least one visible character. Which characters count as visible is only tested.
- A step does what the trail says it did. A pass up leaves its desk, a confirmed fix closes the problem as fixed, and a note changes neither its stage nor its desk.
- Only its holder can own a problem, pass it up or report a fix. Only its author can send it up, confirm a fix, dispute one or withdraw it. Only those two can add a note, and each step comes only at a stage where NOTES.md allows it.
- A reported fix stays one, whoever holds it, until its author answers or withdraws it, or has left and it's closed as unconfirmed. A disputed fix is owned again just if its holder had chosen to own it since it reached them, and is otherwise undecided.
- A problem is closed as unconfirmed only by its holder, after a fix was reported and its author has left. A closed problem is never reopened.
- Only its author raises a problem again, only after it has closed, and only once. That adds nothing to the earlier one's trail, and a link is never changed, dropped or added later.
- Every open problem rests with one person, who still works here. Nobody who works here reports to a leaver, and nobody is their own manager. These proofs rely on checks that run at each change, and on the saved rows when a new release starts.
- Only a director changes the reporting lines.
- Nobody adds a problem, a fix or a note once 100 of theirs have been counted in 24 hours. Counting them is only tested.

The store's rules don't know the company's time zone, so these are **proved** of the one call that people take steps with:
- A promise is saved as it was sent, and is refused unless it's from today to 30 days on, or to the problem's own date if that's later.
- A missed promise can't be moved. It stays missed until a fix is reported, or the problem closes or changes desks.
- A problem is sent up only while it's stalled, and keeps its wording.

These are **proved** of the server's answers:
- A problem's page is sent to its author, to those who have held it, and to a director while it's overdue or missed, and is refused to everyone else. It says who has the problem, at what stage, whether it's overdue, what its owner has promised, how late that is and whether it's missed, and whether it's open with someone who hasn't accepted their invitation. It has the whole trail, with each step's action, time and words, and whether it came from the author's account. A promise has its date, a move has both, and a send up says whose desk it left. Its writer and holder have their names from then, and today's too if those differ.
- A problem's page says whether it was raised before or again, with the other one's link, stage and times, to just those who may read that one too. Any other director is told only that it exists, and anyone else gets no link and no mark. How the page words those is only tested.
- Its author is offered to raise a problem again, with their original report, just when it has closed and hasn't been raised again.
- An author's list has every problem that they raised, and a desk's has every one that rests there.
- A director gets every overdue problem and every missed one. Their counts have each open problem exactly once, at the desk where it rests and under its stage, with the missed as part of Owned. Each desk says whether its holder has accepted their invitation. Nobody else gets that overview.
- Anyone who works here and has a manager can raise a problem, if their screen names that manager, its length and date are within the limits and they haven't used up that day's 100. Raising a closed one again is accepted on the same terms. It saves the link that was sent, and leaves every other problem as it was.
- A holder can always own a waiting problem, and an author can confirm or dispute a reported fix on any desk, given an up-to-date screen, and words and any date within the limits. The same goes for the other steps that NOTES.md allows them, such as moving a promise or sending up, though a fix or a note also has to be within the day's 100.
- A holder who has a manager can always pass up an open problem that has no fix awaiting confirmation, given an up-to-date screen. A wording of one character is accepted with no summary. For any other, a summary that's one character shorter is always accepted, and so is any shorter one that leaves 10 characters for each desk above. No step is offered with limits that no words could meet.
- The author of a stalled problem is offered to send it up, or is given a reason if its holder has no manager.
- A summary is refused unless it leaves room for the desks above, if its writer was left any.
- A report, a pass up or a send up reaches the account that the page sent back, or is refused. The server gives the page that account along with its name. That the page shows the one and sends the other is only tested.
- What's saved is the step, the words and the date that were sent, apart from any spaces around the words.

The compiler checks that nobody is invited without a check of the mail settings.

The proofs stop at the server's queries and mutations. Those for the lists, a problem's page and the overview cover each whole answer, from fetching the rows and accounts to the result that's returned. The proofs take Stet's word for who is signed in, what day it is and how rows are stored, and say nothing of a call that panics, can't be saved, or is turned away by a store that's too busy to read.

Two rules are only **checked on every change**, which is refused if it breaks one: nobody reports to themselves through others, and nobody comes back as a director.

The rest is **only tested**:
- The roll-up, the rest of a card, such as its days undecided or "Raised before" in a list, the order of the lists, the badges, and bringing someone back. src/model.tests compares these with a plain model, over random weeks.
- That no other reply, and no refusal, gives a problem away to an outsider.
- That the last release's data opens. src/upgrade.tests starts on a small store that it wrote.
- The page, signing in, who is made a director, mail and who is reminded, time zones, the limit of 50 notes, races and crashes.

A director is trusted with the lines. By redrawing them, or marking people as left, they can bring any open problem to their own desk, and close it unconfirmed. Its trail shows those steps, under the names that people had at the time. Any director can remove another.

## Reading the code
Start with src/problem.stet, which has the data, src/state.stet, which has the rules, and src/access.stet, which says who may see and do what. The other files in src/ export what the screens in site/src/ call, and share/ has what both sides use.

The page uses Stet's look, data table, tree, diff view, dialogs, toasts and combobox. It leaves out tabs and menus: a desk's groups are meant to be seen together, and a manager's choices shouldn't be hidden.

## Putting it online
Stet's pages are experimental, and `stet doc KNOWN.pages` lists their known bugs.

Take a backup before an upgrade. A release from before there were promises won't start on data that has one, or a send up. On the first start with promises, every owned problem whose date has passed is treated as missed, so directors can read it and its author can send it up, until its owner gives a date. A release from before "It's back" won't start once a problem has been raised again.

For a hosting service, run `stet release --verify --target x86_64-linux-gnu` and then `stet deploy docker`, which adds a Dockerfile and out/backup. Ship everything in out/, and give it these settings. `stet doc DEPLOY BACKUPS` has the rest.
- HOST=0.0.0.0 serves other machines, and PORT is 8080 by default. HOSTS lists the names that people call it by, separated by commas, such as notes.example.com or a router's nas.lan or nas.fritz.box. The server refuses any other, apart from an address or a local name such as localhost.
- STET_BEHIND_PROXY=https says that a proxy in front of it handles TLS. With no proxy, as on a local network, set it to `none`. Passwords and cookies then travel unencrypted.
- DATA is the folder that it saves in, which has to be on a disk that lasts. After the first start, set DATA_THERE=1, so that it won't start empty if that disk is missing. Back it up with `out/backup --from FOLDER --to NEW_FOLDER`, and never with cp.
- DIRECTOR_EMAIL and DIRECTOR_PASSWORD add a director. Use an address that's yours, since its mail can reset the password. If no director can sign in, a new address adds another.
- TZ is the company's time zone, such as Europe/Berlin, which decides when a date has passed and a week has ended. It's the machine's by default.
- SMTP is the mail relay's HOST:PORT, and SMTP_LOGIN is user:password@HOST if it needs a login. MAIL_FROM is the sender's address, and SITE_URL is where a mail's links lead. Nobody can be invited without mail, so to try a built server, set SMTP=log.
