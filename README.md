# Where Bad News Stops

A weekly status roll-up in which each manager has to own a reported problem or pass it up, so that its author can see how far it got.

- **Staff** raise a problem with the date when it will start to hurt. They follow its climb, compare each rewording with the one before, and confirm the fix.
- **Managers** have a desk of problems to decide on, and a roll-up for every week.
- **The director** invites people, draws the reporting lines, and sees how many problems rest at each desk and which are overdue.

NOTES.md has the rules, and the questions that the brief leaves open.

## Starting it
You need Stet, and Node 22.15 or later. A few tests need Chromium.

    DIRECTOR_EMAIL=you@example.com DIRECTOR_PASSWORD=choose-one stet run --watch

Sign in at http://127.0.0.1:8081, and go to People to enter your name and invite the others. `stet run` prints their invitations instead of mailing them. To check a change, run `stet prove` and `stet test --scripts`.

## What's proved, and what's tested
These are **proved** of every change that the server can save:
- A problem is never removed, and its date and author never change.
- Words are never altered or removed once they're written, and are always in their writer's name.
- A problem starts with its author's manager, and only ever moves to its holder's manager. That takes a shorter summary from the holder, or a director's marking them as left. Looking up the manager and the last wording is only tested.
- Nobody becomes a problem's owner except by their own step, while it's on their desk.
- Only its author can confirm a fix or withdraw it. It can't be closed in any other way while they work here, and it's never reopened.
- Only a director changes the reporting lines.

These are proved of the functions that decide. What's passed to them, and done with their answers, is only tested:
- A problem can be read only by its author, those who have held it, and a director while it's overdue.
- A holder may always own a waiting problem, or pass it up if they have a manager. An author may always confirm or dispute a reported fix.
- A manager who was left room for a summary has to leave room for the desks above.

These are **checked on every change**, which is refused if it breaks one: an open problem rests with someone who still works here, the lines have no loops, and nobody reports to a leaver.

The rest is **only tested**. That includes the page, the director's counts, the roll-up, mail, time zones, races and crashes, and that no reply gives a problem away to an outsider.

A director is trusted with the lines. By redrawing them, or marking people as left, they can bring any open problem to their own desk, though its trail will show that. Any director can remove another.

## Reading the code
Start with src/problem.stet, which has the data, src/state.stet, which has the rules, and src/access.stet, which says who may see and do what. The other files in src/ export what the screens in site/src/ call, and share/ has what both sides use.

The page uses Stet's look, data table, tree, diff view, dialogs, toasts and combobox. It leaves out tabs and menus: a desk's groups are meant to be seen together, and a manager's choices shouldn't be hidden.

## Putting it online
Stet's pages are experimental, and `stet doc KNOWN.pages` lists their known bugs.

For a hosting service, run `stet release --verify --target x86_64-linux-gnu` and then `stet deploy docker`, which adds a Dockerfile and out/backup. Ship everything in out/, and give it these settings. `stet doc DEPLOY BACKUPS` has the rest.
- HOST=0.0.0.0 serves other machines, and PORT is 8080 by default. HOSTS lists the names that people call it by, separated by commas, such as notes.example.com or a router's nas.lan or nas.fritz.box. The server refuses any other, apart from an address or a local name such as localhost.
- STET_BEHIND_PROXY=https says that a proxy in front of it handles TLS. With no proxy, as on a local network, set it to `none`. Passwords and cookies then travel unencrypted.
- DATA is the folder that it saves in, which has to be on a disk that lasts. After the first start, set DATA_THERE=1, so that it won't start empty if that disk is missing. Back it up with `out/backup --from FOLDER --to NEW_FOLDER`, and never with cp.
- DIRECTOR_EMAIL and DIRECTOR_PASSWORD add a director. Use an address that's yours, since its mail can reset the password. If no director can sign in, a new address adds another.
- TZ is the company's time zone, such as Europe/Berlin, which decides when a date has passed and a week has ended. It's the machine's by default.
- SMTP is the mail relay's HOST:PORT, and SMTP_LOGIN is user:password@HOST if it needs a login. MAIL_FROM is the sender's address, and SITE_URL is where a mail's links lead. Nobody can be invited without mail, so to try a built server, set SMTP=log.
