// Mail that brings people back to a problem. It has only a link, since mail can be forwarded.
import error
import json { Json }
import smtp
import time { Date }
import server/backend { ServerZone, Tx }
import server/jobs
import server/mail
import ./access
import ./mail_settings { Mailer }
import ./state { database, State }
import ./trails { Step }

type Reason = arrival | news | handover | monday | stalled | fix | fix_and_stalled

table subject(reason: Reason) -> Str {
  :arrival         => "A problem has reached your desk"
  :news            => "There's news of a problem"
  :handover        => "Problems from a leaver's desk have reached yours"
  :monday          => "Your weekly roll-up has open problems"
  :stalled         => "Weekly reminder: you can send a stalled problem up"
  :fix             => "Weekly reminder: you have a fix to confirm"
  :fix_and_stalled => "Weekly reminder: you have a fix to confirm, and can send a stalled problem up"
}

data Notice { person_id: Text, reason: Reason, problem_id: Text = "" }
Notice is Json { is_saved = true }

data Notices {}

Notices is jobs.Queue {
  name = "notices"
  Value = Notice
}

fn enqueue(edit tx: Tx, notice: Notice) { Notices {}.add(edit tx, notice.person_id, notice) }

// Tells a problem's holder and its author of a step, unless they took it themselves.
pub fn tell_of_step(edit tx: Tx, problem_id: Str, author_id: Str, step: Step) {
  if step.holder_id != step.by_id {
    reason = if step.action.is_arrival() { Reason.arrival } else { Reason.news }
    enqueue(edit tx, Notice { person_id: step.holder_id, reason, problem_id })
  }

  if author_id != step.by_id and author_id != step.holder_id {
    enqueue(edit tx, Notice { person_id: author_id, reason: :news, problem_id })
  }
}

// Tells someone that a problem has been sent up from their desk, unless they sent it themselves.
pub fn tell_old_holder(edit tx: Tx, problem_id: Str, person_id: Str) {
  if person_id != tx.user_id {
    enqueue(edit tx, Notice { person_id, reason: :news, problem_id })
  }
}

// The manager gets one mail for a leaver's whole desk, and each author one for their own problem.
pub fn tell_of_handover(edit tx: Tx, db: State, leaver_id: Str, manager_id: Str) {
  if db.open_at(leaver_id) > 0 {
    enqueue(edit tx, Notice { person_id: manager_id, reason: :handover })
  }

  for row in db.problems.all_with_key(it => it.desk, leaver_id) {
    author_id = row.value().owner
    if author_id != tx.user_id {
      enqueue(edit tx, Notice { person_id: author_id, reason: :news, problem_id: row.key() })
    }
  }
}

const reminder_hour = 8

// This runs until the server stops.
pub fn remind_on_mondays() {
  zone = backend.server_zone() catch _ { panic("the server starts only if it has a time zone") }
  jobs.daily(
    database,
    "monday reminders",
    zone,
    (db, tx) => remind(db, edit tx, zone),
    hour: reminder_hour,
  )
}

fn remind(db: State, edit tx: Tx, zone: ServerZone) {
  // After an outage, Sunday's run may be made early on Monday.
  local = zone.to_local(tx.now)
  if local.date.weekday() != 1 or local.time.hour < reminder_hour { return }
  Authors { with_fix, with_stalled } = authors_to_remind(db, local.date, zone)
  for person_id in db.people.all().keys() {
    is_holder = db.open_at(person_id) > 0
    if reminder(is_holder, with_fix.has(person_id), with_stalled.has(person_id)) is some(reason) {
      enqueue(edit tx, Notice { person_id, reason })
    }
  }
}

// The ids of the authors who have a fix to confirm, and of those who can send a problem up.
data Authors { with_fix: Set<Text> = Set(), with_stalled: Set<Text> = Set() }

fn authors_to_remind(db: State, today: Date, zone: ServerZone) -> Authors {
  var found = Authors {}
  for id in db.open_ids() {
    stored = db.problems.get(id) else panic("the index has just found it")
    may = access.author_may(db.people, stored, today, zone) else continue
    if may.answer_fix { found.with_fix.add(stored.owner) }
    if may.send_up { found.with_stalled.add(stored.owner) }
  }

  found
}

table reminder(is_holder: Bool, has_fix: Bool, has_stalled: Bool) -> Reason? {
  true  | _     | _     => :monday
  false | true  | true  => :fix_and_stalled
  false | true  | false => :fix
  false | false | true  => :stalled
  false | false | false => none
}

// This runs until the server stops. `account_mail.send_links` logs what's wrong with the settings.
pub fn send_queued() {
  (mailer, site_url) = (mail_settings.mailer(), mail_settings.site_url()) catch _ { return }
  Notices {}.run_calls(database, :one_peer, job => send(mailer, site_url, job))
}

fn send(mailer: Mailer, site_url: Href, job: jobs.Job<Notice>) {
  Notice { person_id, reason, problem_id } = job.value
  member = database.members().get(person_id) else return
  if member.disabled or member.invited { return }

  link: Href = match reason {
    :arrival | :news => "{site_url}/problems/{problem_id}"
    :handover => "{site_url}/desk"
    :monday => "{site_url}/roll-up"
    :stalled | :fix | :fix_and_stalled => "{site_url}/raised"
  }

  address =
    smtp.Address.parse_international(member.name) else fail jobs.give_up(error.other("bad address"))
  message = smtp.Mail {
    sender: smtp.Mailbox { name: "Where Bad News Stops", address: mailer.sender },
    to: [smtp.Mailbox { name: "", address }],
    subject: subject(reason),
    text: "{subject(reason)}:\n\n{link}\n",
  }

  jobs.require_sent(mail.try_send_smtp(mailer.relay, job.idempotency_key, message))
}
