// Owning a problem, passing it up, and every other step that follows raising it.
import calls { Seen }
import time { Date }
import unicode
import server/backend { ServerZone, Tx, User }
import ../share/steps { Action }
import ../share/wording { Limits, characters }
import ./access
import ./chart { Chart }
import ./notices
import ./promises
import ./signatures { Signature }
import ./state { State }
import ./trails { Problem }

// A trail only grows, so its length says exactly what someone had read when they decided.
pub data Version { id: Text, step_count: Int }

// `recipient` is the id of whoever the screen said a pass up or a send up would reach, and
// `promised_for` is the date that an owner chose. Other steps ignore those.
export mutation take_step(
  user: User,
  edit db: State,
  edit tx: Tx,
  zone: ServerZone,
  seen: Seen<Version>,
  recipient: Seen<Text?>,
  action: Action,
  words: Text,
  promised_for: Date?,
) {
  // The rules in state.stet would all hold if every step were refused, or another were saved.
  spec typed = unicode.trim(words)
  spec length = wording.saved_length(typed)
  spec today = zone.to_local(old tx.now).date
  spec is_fair = user.id == old tx.user_id
    and trails.saved_in((old db).problems, seen.value.id) is some(was)
    and was.trail.size == seen.value.step_count
    and (action is not (:pass_up | :send_up)
      or recipient.value == chart.manager_of((old db).people, was.holder_id()))
    and (length > 0 or typed.is_empty() or (action is not :pass_up and typed.char_count() <= 1_200))
    and must_accept((old db).people, user.id, was, action, length)
    and is_timely(was, action, today, zone, promised_for)
  spec has_ration = (old db).ration_used(old tx.user_id, old tx.now) < 100
  claim if is_fair and (has_ration or action is not (:add_note | :report_fix)) { succeeds }
  claim if succeeds {
    trails.saved_in(db.problems, seen.value.id) is some(now)
      and now.trail.size == seen.value.step_count + 1
      and now.newest().action == action
      and now.newest().words == (if wording.is_legible(typed) { typed } else { "" })
      and (action is not (:pass_up | :send_up) or recipient.value == now.holder_id())
      and (action is not (:own | :give_date | :move_promise) or now.promise() == promised_for)
  }

  // The rules don't know the company's time zone, so what depends on today's date is claimed here.
  claim if succeeds and trails.saved_in((old db).problems, seen.value.id) is some(was) {
    is_timely(was, action, today, zone, promised_for)
  }

  // No step gets an owner out of a promise that they've missed, while they still owe the fix.
  claim if succeeds
      and (old db).is_valid()
      and trails.saved_in((old db).problems, seen.value.id) is some(was)
      and was.promise() is not none
      and trails.has_missed(was, today)
      and trails.saved_in(db.problems, seen.value.id) is some(now) {
    trails.has_missed(now, today)
      or action is :report_fix
      or not now.is_open()
      or now.holder_id() != was.holder_id()
  }

  // An author's reason never takes the place of what the next manager has to sum up.
  claim if succeeds
      and action is :send_up
      and trails.saved_in((old db).problems, seen.value.id) is some(was) {
    trails.saved_in(db.problems, seen.value.id)?.wording() == was.wording()
  }

  claim if succeeds and action is not :pass_up { typed.char_count() <= 1_200 }
  claim if succeeds
      and length == 0
      and trails.saved_in((old db).problems, seen.value.id) is some(was) {
    action is :give_date | :confirm_fix | :withdraw | :close_unconfirmed
      or (action is :pass_up and was.wording().char_count() <= 1)
  }

  // Nobody who was left room for the desks above can take it from them.
  claim if succeeds
      and action is :pass_up
      and trails.saved_in((old db).problems, seen.value.id) is some(was) {
    (given, desks) =
      (was.wording().char_count(), chart.line_above((old db).people, was.holder_id()).size)
    (if given > desks { length >= desks })
      and (if given >= 10 * (desks + 1) { length >= 10 * desks })
  }

  id = seen.value.id
  viewer = access.viewer(user, tx.now, zone)
  saved = access.find(db, viewer, id)
  seen.check_unchanged(
    Version { id, step_count: saved.trail.size },
    message: "This problem has changed since you opened it. Read what's new, and then decide.",
  )
  if access.refusal(db.people, tx.user_id, saved, action, viewer.today, zone) is some(reason) {
    fail calls.forbidden(reason)
  }

  holder_id = holder_after(db.people, saved, action)
  from_name = chart.name_of(db.people, saved.holder_id())
  if action is :pass_up { access.check_recipient(db.people, recipient, holder_id) }
  if action is :send_up {
    access.check_recipient(db.people, recipient, holder_id, whose: "{from_name}'s")
  }

  if action.is_rationed() { access.check_ration(db, tx.user_id, tx.now) }
  written = checked_words(action, words, limits_for(db.people, saved, action))
  step = Signature(db.people, tx, holder_id).step(
    action,
    saved.stage_after(action),
    words: written,
    promised_for: promise_after(saved, action, viewer.today, promised_for),
    from_name: if action is :send_up { from_name } else { none },
  )

  notices.tell_of_step(edit tx, id, saved.author_id, step)
  if action is :send_up { notices.tell_old_holder(edit tx, id, saved.holder_id()) }
  db.add_step(id, saved, step)
}

// The steps that have to be accepted, by NOTES.md, if they come with this many characters. It
// repeats the limits, so that it can't follow a mistake in them.
spec fn must_accept(
  people: Chart,
  person_id: Str,
  saved: Problem,
  action: Action,
  length: Int,
) -> Bool {
  (is_author, is_holder) = (saved.author_id == person_id, saved.holder_id() == person_id)
  notes = saved.trail.count(step => step.by_id == person_id and step.action is :add_note)
  match (action, saved.stage()) {
    (:own, :waiting) | (:report_fix, :owned) => is_holder and 1 <= length <= 1_200
    (:give_date, :owned) => is_holder and saved.promise() is none and length <= 1_200
    (:move_promise, :owned) => is_holder
      and saved.promise() is not none
      and not saved.has_moved_promise()
      and 1 <= length <= 1_200
    (:send_up, :waiting | :owned) =>
      is_author and chart.manager_of(people, saved.holder_id()) is not none and 1 <= length <= 1_200
    (:pass_up, :waiting | :owned) => {
      (given, desks) = (saved.wording().char_count(), chart.line_above(people, person_id).size)
      is_fair_summary = 1 <= length < given and (length >= 10 * desks or length == given - 1)
      is_holder and desks > 0 and if given <= 1 { length == 0 } else { is_fair_summary }
    }
    (:confirm_fix, :owned | :fix_reported) | (:withdraw, :waiting | :owned | :fix_reported) =>
      is_author and length <= 1_200
    (:dispute_fix, :fix_reported) => is_author and 1 <= length <= 1_200
    (:close_unconfirmed, :fix_reported) =>
      is_holder and not chart.works_here(people, saved.author_id) and length <= 1_200
    (:add_note, :waiting | :owned | :fix_reported) =>
      (is_author or is_holder) and notes < 50 and 1 <= length <= 1_200
    else => false
  }
}

// Whether this step can be taken today, with the date that was chosen.
spec fn is_timely(
  saved: Problem,
  action: Action,
  today: Date,
  zone: ServerZone,
  chosen: Date?,
) -> Bool {
  is_new_date =
    chosen is some(day) and promises.is_in_limits(saved, today, day) and saved.promise() != day
  match action {
    :own | :give_date => is_new_date
    :move_promise => is_new_date and not trails.has_missed(saved, today)
    :send_up => trails.has_stalled(saved, today, zone)
    else => true
  }
}

// Being offered a step is no use unless some words will do for it.
pub proof fn a_holder_can_always_pass_up(people: Chart, saved: Problem) {
  claim if saved.is_open()
      and saved.stage() is not :fix_reported
      and chart.manager_of(people, saved.holder_id()) is not none {
    must_accept(
      people,
      saved.holder_id(),
      saved,
      :pass_up,
      max(saved.wording().char_count() - 1, 0),
    )
  }
}

pub fn limits_for(people: Chart, saved: Problem, action: Action) -> Limits {
  match action {
    :pass_up => {
      desks = chart.line_above(people, saved.holder_id()).size
      wording.limits_for_summary(saved.wording().char_count(), desks)
    }
    :give_date | :confirm_fix | :withdraw | :close_unconfirmed => Limits {
      shortest: 0,
      longest: wording.max_length,
    }
    else => Limits { shortest: 1, longest: wording.max_length }
  }
}

// Returns the words as they're to be saved, if they fit.
fn checked_words(action: Action, typed: Str, limits: Limits) -> Text {
  fit = limits.fit(typed)
  if fit is :fits(words, _) { return words }
  if limits.longest == 0 {
    fail calls.invalid("It's too short to shorten, so pass it up with no summary.", field: "words")
  }

  message: Text = match (action is :pass_up, fit is :too_long(_)) {
    (true, true) =>
      "A summary has to be shorter than what you were given: {characters(limits.longest)} at most."
    (true, false) =>
      "Write at least {characters(limits.shortest)}, so that there's enough to go on."
    (false, true) => "Keep it to {limits.longest.with_commas()} characters."
    (false, false) => "Write a few words first."
  }

  fail calls.invalid(message, field: "words")
}

fn holder_after(people: Chart, saved: Problem, action: Action) -> Text {
  if not action.has_recipient() { return saved.holder_id() }
  chart.manager_of(people, saved.holder_id()) else panic("no problem may go up from the top")
}

fn promise_after(saved: Problem, action: Action, today: Date, chosen: Date?) -> Date? {
  claim if succeeds and action.needs_date() {
    result is not none and result == chosen and result != saved.promise()
  }

  claim if not action.needs_date() {
    succeeds
      and if action.is_arrival() or not saved.stage_after(action).is_open() {
        result is none
      } else {
        result == saved.promise()
      }
  }

  if action.needs_date() { return promises.checked(saved, today, chosen) }
  has_ended = action.is_arrival() or not saved.stage_after(action).is_open()
  if has_ended { none } else { saved.promise() }
}
