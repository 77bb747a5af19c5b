# Where Bad News Stops

This is a web app that keeps bad news from getting lost on its way up a company. Staff raise a problem, with the date when it will start to hurt. Their manager has to own it and promise a date for the fix, or pass it up with a shorter summary, and the next manager does the same. The author reads every rewording, can send the problem up if it stalls, and is the only one who can confirm the fix.

Everyone has a weekly roll-up. The director draws the reporting lines, and sees how many problems rest at each desk and which are overdue or have missed their promise. NOTES.md has the rules in full.

## Trying it
You need Stet, and Node 22.15 or later. Start the server from this folder, and it will save its data in data/.

    DIRECTOR_EMAIL=you@example.com DIRECTOR_PASSWORD=choose-one stet run

You'll play three people, so sign out before you sign in as the next.

1. Open http://127.0.0.1:8080, and sign in with that address and password. You're called Director until you change your name.
2. Go to **People**, and choose **Invite someone**. Invite Lee, at lee@example.com, with Director as his manager. Then invite Ann, at ann@example.com, with Lee as hers.
3. The server prints both invitations in place of mailing them. Open each one's link, set a password such as `choose-one`, and choose **Sign in with it**.
4. Sign in as Ann, and choose **Raise a problem**. Write "The roof leaks over bay 4, and the stock there is wet after each rain", pick tomorrow's date, and choose **Send to Lee**.
5. Sign in as Lee, open the problem on his desk, and choose **Pass it up**. Send the summary "Bay 4 needs a new roof".
6. Sign in as the director, open the problem under **My desk**, and choose **Own it**. Send "I'll call the roofer", with tomorrow's date. Then choose **Report a fix**, and send "The roof is new".
7. Sign in as Ann, open the problem, choose **It's fixed**, and then **Send**. Its page now says "Fixed", and shows all five steps.

## Limits
- An address belongs to one account for good. Nobody can change theirs, and a leaver's can't be given to someone else.
- An invitee who has no working link needs a director to choose **Invite again** under People. That happens if the link has expired, or if they were marked as left and brought back. "Forgot your password?" sends them nothing.
- Desks and roll-ups aren't paged, so each is sent whole, and a very large one is slow to open.

A director is trusted with the lines, and their changes to people have no record of their own. By redrawing the lines, or marking people as left, they can bring any open problem to their own desk and close it unconfirmed, though its trail shows those steps. Any director can remove another.

## What's proved, and what's only tested
These things are proved of the server:
- A problem is never removed or reopened, and its date, its author and the steps in its trail never change.
- A problem starts with its author's manager, and only ever moves to its holder's manager. Each summary is shorter than the last wording, and no other words have more than 1,200 characters.
- Only its holder can own a problem, pass it up or report a fix. Only its author can confirm a fix, withdraw it, send it up once it has stalled, or raise it again once it has closed. Only a director can change the reporting lines.
- Owning a problem takes a promise, which can be moved only once, and not after it's missed.
- A report or a step that the rules allow is accepted, if it comes from an up-to-date screen. For a summary, that's proved only if it's one character shorter than the last wording, or keeps 10 characters for each desk above.
- A problem's page, with its whole trail, goes only to its author, to those who have held it, and to a director while it's overdue or missed.
- An author's list and a desk's list miss none of their problems, and a roll-up misses none that its reader raised and that was still open. The overview counts each open problem once, at its desk, and lists every one that's overdue or missed.

The proofs take Stet's word for who is signed in, what day it is and how rows are stored, and they say nothing of a call that panics or that the store can't serve. Some rely on rules that aren't proved, but are checked on every change: each open problem rests with someone who works here, and the reporting lines have no loops and lead to no leaver.

Everything that the browser draws or sends is only tested. So are signing in, mail and reminders, most of the roll-up, which characters count as visible, counting toward the daily limit, time zones, races, crashes, opening an earlier release's data, and that no other reply gives a problem away. One test compares the server with a plain model of the company, over random weeks.

## Working on it
Run `stet prove` and `stet test --scripts` to check a change. A few tests need Chromium. AGENTS.md says where things are in the code.

The page uses Stet's look, data table, tree, diff view, dialogs, toasts and combobox. It leaves out tabs and menus, since a desk's groups are meant to be seen together, and a manager's choices shouldn't be hidden.

## Putting it online
Stet's pages are experimental, and `stet doc KNOWN.pages` lists their known bugs.

Take a backup before an upgrade. A release from before there were promises won't start on data that has one, or a send up. On the first start with promises, every owned problem whose date has passed is treated as missed, so directors can read it and its author can send it up, until its owner gives a date. A release from before "It's back" won't start once a problem has been raised again. Upgrading from a release that let invisible words past the limit drops them from old steps, and going back to one takes the backup.

For a hosting service, run `stet release --verify --target x86_64-linux-gnu` and then `stet deploy docker`, which adds a Dockerfile and out/backup. Ship everything in out/, and give it these settings. `stet doc DEPLOY BACKUPS` has the rest.
- HOST=0.0.0.0 serves other machines, and PORT is 8080 by default. HOSTS lists the names that people call it by, separated by commas, such as notes.example.com or a router's nas.lan or nas.fritz.box. The server refuses any other, apart from an address or a local name such as localhost.
- STET_BEHIND_PROXY=https says that a proxy in front of it handles TLS. With no proxy, as on a local network, set it to `none`. Passwords and cookies then travel unencrypted.
- DATA is the folder that it saves in, which has to be on a disk that lasts. After the first start, set DATA_THERE=1, so that it won't start empty if that disk is missing. Back it up with `out/backup --from FOLDER --to NEW_FOLDER`, and never with cp.
- DIRECTOR_EMAIL and DIRECTOR_PASSWORD add a director. Use an address that's yours, since its mail can reset the password. If no director can sign in, a new address adds another.
- TZ is the company's time zone, such as Europe/Berlin, which decides when a date has passed and a week has ended. It's the machine's by default.
- SMTP is the mail relay's HOST:PORT, and SMTP_LOGIN is user:password@HOST if it needs a login. MAIL_FROM is the sender's address, and SITE_URL is where a mail's links lead. Nobody can be invited without mail, so to try a built server, set SMTP=log.
