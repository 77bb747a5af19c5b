// Who may see and do what. Problems are private rows, so queries and mutations can only get them
// from these functions.
import calls { Seen }
import time { Date }
import server/backend { ServerZone, User }
import server/private_rows { Private }
import ../share/steps { Action, Stage }
import ./chart { Chart }
import ./roles
import ./state { State }
import ./trails { Problem, Problems }

// Who is asking, and on which day. Only this module can make one, so no query can ask as someone
// else.
pub check Viewer {
  pub readonly id: Text,
  pub readonly is_director: Bool,
  pub readonly today: Date,
  pub readonly zone: ServerZone,
}

pub fn viewer(user: User, now: Moment, zone: ServerZone) -> Viewer {
  claim result.id == user.id and result.today == zone.to_local(now).date
  claim identical(result.zone, zone)
  claim result.is_director == roles.is_director(user.role)

  Viewer {
    id: user.id,
    is_director: roles.is_director(user.role),
    today: zone.to_local(now).date,
    zone,
  }
}

// ## Reading

pub spec fn may_read(person_id: Str, is_director: Bool, today: Date, saved: Problem) -> Bool {
  saved.author_id == person_id
    or (any step in saved.trail { step.holder_id == person_id })
    or (is_director and saved.stage() is :waiting and saved.hurts_on < today)
    or (is_director and trails.has_missed(saved, today))
}

// Returns none if the viewer may not read this problem.
pub fn readable(reader: Viewer, stored: Private<Problem>) -> Problem? {
  claim trails.inside(stored) is some(whole)
    and if may_read(reader.id, reader.is_director, reader.today, whole) {
      identical(result, some(whole))
    } else {
      result is none
    }

  saved = try stored.read(private_rows.read_as(stored.owner))
  is_shown =
    saved.involves(reader.id) or (reader.is_director and saved.is_overdue_or_missed(reader.today))
  if is_shown { saved } else { none }
}

// The refusal is the same whether or not the problem exists.
pub fn find(db: State, reader: Viewer, id: Str) -> Problem {
  claim if succeeds { identical(trails.saved_in(db.problems, id), some(result)) }
  claim succeeds
    == (trails.saved_in(db.problems, id) is some(saved)
      and may_read(reader.id, reader.is_director, reader.today, saved))

  if db.problems.get(id) is some(stored) and readable(reader, stored) is some(found) {
    return found
  }

  fail calls.not_found("There's no problem here for you to read.")
}

// The problem at the other end of a link. A director who can't read it may still know that it
// exists.
pub type Link = readable(id: Text, stage: Stage, raised_at: Moment, changed_at: Moment) | unreadable

// Returns none if there's no such problem, or if the viewer may not tell that there is.
pub fn link_to(db: State, reader: Viewer, other_id: Text?) -> Link? {
  claim is_link_to(result, db.problems, reader.id, reader.is_director, reader.today, other_id)

  id = try other_id
  if readable(reader, try db.problems.get(id)) is some(other) {
    return Link.readable(id, other.stage(), other.trail[0].at, other.newest().at)
  }

  if reader.is_director { Link.unreadable } else { none }
}

pub spec fn is_link_to(
  shown: Link?,
  problems: Problems,
  person_id: Str,
  is_director: Bool,
  today: Date,
  other_id: Text?,
) -> Bool {
  id = other_id else return shown is none
  other = trails.saved_in(problems, id) else return shown is none
  if may_read(person_id, is_director, today, other) {
    shown == Link.readable(id, other.stage(), other.trail[0].at, other.newest().at)
  } else if is_director {
    shown == Link.unreadable
  } else {
    shown is none
  }
}

pub data Filed { id: Text, problem: Problem }

pub spec fn is_listed(listed: [Filed], id: Str, saved: Problem) -> Bool {
  any filed in listed { filed.id == id and identical(filed.problem, saved) }
}

// The problems that the viewer raised, or has ever had on their desk, oldest first.
pub fn involving(db: State, reader: Viewer) -> List<Filed> {
  claim every id: Text {
    if trails.saved_in(db.problems, id) is some(saved) and saved.involves(reader.id) {
      is_listed(result, id, saved)
    }
  }

  only_readable(db, reader, db.problems.all_with_key(it => it.involved, reader.id).keys())
}

pub fn overdue_or_missed(db: State, reader: Viewer) -> List<Filed> {
  claim every filed in result { filed.problem.is_overdue_or_missed(reader.today) }
  claim if db.is_valid() and reader.is_director {
    every id: Text {
      if trails.saved_in(db.problems, id) is some(saved)
          and saved.is_overdue_or_missed(reader.today) {
        is_listed(result, id, saved)
      }
    }
  }

  only_readable(db, reader, db.open_ids())
    .filter(filed => filed.problem.is_overdue_or_missed(reader.today))
}

fn only_readable(db: State, reader: Viewer, ids: [Text]) -> List<Filed> {
  ids.filter_map(id => Filed { id, problem: try readable(reader, try db.problems.get(id)) })
}

// All that a director may know of an open problem that they can't read.
pub data Resting { holder_id: Text, stage: Stage, hurts_on: Date, due_on: Date }

pub fn all_resting(db: State, reader: Viewer) -> List<Resting> {
  claim succeeds == reader.is_director
  claim if succeeds and db.is_valid() { is_permutation(result, every_resting(db.problems)) }

  if not reader.is_director { fail calls.forbidden("Only a director can see every desk.") }
  ids = db.open_ids()
  resting = ids.map(id => {
    stored = db.problems.get(id) else panic("the index has just found it")
    saved = stored.read(private_rows.read_as(stored.owner)) else never
    Resting {
      holder_id: saved.holder_id(),
      stage: saved.stage(),
      hurts_on: saved.hurts_on,
      due_on: saved.due_on(),
    }
  })

  prove identical(resting, ids.map(id => resting_in(db.problems, id)))
  proof permutation_map(ids, trails.every_open_id(db.problems), id => resting_in(db.problems, id))
  resting
}

// One for each open problem in the table.
pub spec fn every_resting(problems: Problems) -> [Resting] {
  trails.every_open_id(problems).map(id => resting_in(problems, id))
}

spec fn resting_in(problems: Problems, id: Str) -> Resting {
  saved = trails.saved_in(problems, id) else never
  Resting {
    holder_id: saved.holder_id(),
    stage: saved.stage(),
    hurts_on: saved.hurts_on,
    due_on: saved.promise() else saved.hurts_on,
  }
}

// ## Acting

pub fn check_ration(db: State, person_id: Str, now: Moment) {
  if db.ration_used(person_id, now) >= state.daily_ration {
    fail calls.forbidden(
      "You've written {state.daily_ration} reports and notes in 24 hours. Try again tomorrow."
    )
  }
}

// Refuses words that would reach anyone but the person whom their writer's screen named.
pub fn check_recipient(people: Chart, shown: Seen<Text?>, recipient_id: Text, whose: Str = "Your") {
  name = chart.name_of(people, recipient_id)
  shown.check_unchanged(
    recipient_id,
    message: "{whose} manager has changed, so this would now go to {name}. It hasn't been sent.",
  )
}

pub spec fn may_raise_again(problems: Problems, person_id: Str, id: Str) -> Bool {
  trails.saved_in(problems, id) is some(saved)
    and saved.author_id == person_id
    and saved.stage() is :fixed | :withdrawn | :unconfirmed
    and not trails.was_raised_again(problems, id)
}

// Returns why this person may not raise this problem again, or none if they may. The order matters,
// since anyone but its author may have no right to know of the newer one.
pub fn refusal_to_raise_again(db: State, person_id: Str, id: Str, saved: Problem) -> Str? {
  claim if identical(trails.saved_in(db.problems, id), some(saved)) {
    (result is none) == may_raise_again(db.problems, person_id, id)
  }

  if saved.author_id != person_id { return "Only its author can raise it again." }
  if saved.is_open() { return "It can be raised again only once it has closed." }
  if db.times_raised_again(id) > 0 { return "You've already raised this problem again." }
  none
}

// Each step is saved along with all the earlier ones, so a trail has to stay short.
const max_notes_each = 50

// Returns why this person may not take this step, or none if they may. A problem's screen asks this
// too, so it offers only what the server would allow.
pub fn refusal(
  people: Chart,
  person_id: Str,
  saved: Problem,
  action: Action,
  today: Date,
  zone: ServerZone,
) -> Str? {
  // The rules in state.stet would all hold if every step were refused. These say that no problem is
  // left with nobody allowed to act on it.
  spec is_deciding = saved.holder_id() == person_id and saved.stage() is :waiting
  spec is_checking = saved.author_id == person_id and saved.stage() is :fix_reported
  spec has_manager = chart.manager_of(people, person_id) is not none
  spec is_holding = saved.holder_id() == person_id and saved.stage() is :waiting | :owned
  claim if is_deciding and action is :own { result is none }
  claim if is_holding and action is :pass_up { (result is none) == has_manager }
  claim if is_checking and action is :confirm_fix | :dispute_fix { result is none }
  claim if action is :send_up {
    (result is none)
      == (saved.author_id == person_id
        and trails.has_stalled(saved, today, zone)
        and chart.manager_of(people, saved.holder_id()) is not none)
  }

  claim if result is none and action is :give_date | :move_promise {
    saved.stage() is :owned
      and (action is :give_date) == (saved.promise() is none)
      and (action is :give_date or not trails.has_missed(saved, today))
  }

  if not saved.is_open() { return "This problem has been closed." }
  (is_author, is_holder) = (saved.author_id == person_id, saved.holder_id() == person_id)
  if person_refusal(action, is_author, is_holder) is some(reason) { return reason }
  if stage_refusal(action, saved.stage()) is some(reason) { return reason }

  match action {
    :pass_up if chart.manager_of(people, person_id) is none =>
      "There's nobody above you, so it stops here."
    :send_up if not saved.is_stalled(today, zone) => "It can be sent up only once it has stalled."
    :send_up if chart.manager_of(people, saved.holder_id()) is none =>
      "It has stalled at the top of the line, so there's nobody higher to send it to."
    :give_date if saved.promise() is not none => "You've already promised a date."
    :move_promise if saved.promise() is none => "No date has been promised."
    :move_promise if saved.is_missed(today) => "A promise can't be moved once it's missed."
    :move_promise if saved.has_moved_promise() => "You've already moved this promise once."
    :close_unconfirmed if chart.works_here(people, saved.author_id) =>
      "Its author is still here, so it's theirs to confirm."
    :add_note if saved.notes_by(person_id) >= max_notes_each =>
      "You can't add any more notes to this problem."
    else => none
  }
}

// The steps that the viewer may take.
pub fn allowed(people: Chart, reader: Viewer, saved: Problem) -> List<Action> {
  claim every action: Action {
    result.has(action)
      == (refusal(people, reader.id, saved, action, reader.today, reader.zone) is none)
  }

  Action.all.filter(
    action => refusal(people, reader.id, saved, action, reader.today, reader.zone) is none
  )
}

pub fn can_send_up(people: Chart, author: Viewer, saved: Problem) -> Bool {
  refusal(people, author.id, saved, :send_up, author.today, author.zone) is none
}

pub data AuthorMay { answer_fix: Bool, send_up: Bool }

// A reminder has no viewer, so this looks at a problem as its author would, and gives away nothing
// else about it. A claim in main.stet keeps other code from using this.
pub fn author_may(
  people: Chart,
  stored: Private<Problem>,
  today: Date,
  zone: ServerZone,
) -> AuthorMay? {
  author = Viewer { id: stored.owner, is_director: false, today, zone }
  saved = try readable(author, stored)
  AuthorMay {
    answer_fix: saved.stage() is :fix_reported,
    send_up: can_send_up(people, author, saved),
  }
}

// In both of these tables, the first row that matches wins.
table person_refusal(action: Action, is_author: Bool, is_holder: Bool) -> Str? {
  :own or :pass_up or :report_fix or :close_unconfirmed | _ | false => "It isn't on your desk."
  :give_date or :move_promise               | _             | false => "It isn't on your desk."
  :send_up                                  | false         | _     => "Only its author can do that."
  :confirm_fix or :dispute_fix or :withdraw | false         | _     => "Only its author can do that."
  :add_note                                 | false         | false => "It isn't on your desk."
  :raise or :hand_on                        | _             | _     => "That isn't a step to choose."
  _                                         | _             | _     => none
}

table stage_refusal(action: Action, stage: Stage) -> Str? {
  :own                               | :owned             => "You already own it."
  :own or :pass_up or :report_fix    | :fix_reported      => "A fix has already been reported."
  :give_date or :move_promise        | :fix_reported      => "A fix has already been reported."
  :report_fix or :confirm_fix        | :waiting           => "Nobody has taken it on yet."
  :give_date or :move_promise        | :waiting           => "Nobody has taken it on yet."
  :dispute_fix or :close_unconfirmed | :waiting or :owned => "No fix has been reported."
  _                                  | _                  => none
}
