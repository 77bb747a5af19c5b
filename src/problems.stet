// Raising a problem, and following it.
import calls { Seen }
import time { Date }
import unicode
import server/backend { Now, Request, ServerZone, Tx, User }
import server/members { Members }
import server/private_rows { Private }
import server/saved_state
import ../share/steps { Action }
import ../share/wording { Limits }
import ./access { Filed, Link }
import ./cards { Card }
import ./chart { Chart, Person }
import ./decisions { Version }
import ./notices
import ./problem { Problem, Step }
import ./promises { Dates }
import ./roles
import ./state { database, State }

// `recipient` is the id of whoever the screen said it would reach, and `earlier_id` is the closed
// problem that this raises again, if any. Returns the new problem's id.
export mutation raise(
  user: User,
  edit db: State,
  edit tx: Tx,
  zone: ServerZone,
  recipient: Seen<Text?>,
  words: Text,
  hurts_on: Date,
  earlier_id: Text? = none,
) -> Text {
  spec desks = chart.line_above((old db).people, old tx.user_id).size
  spec has_fair_words = min(10 * desks, 1_200) <= wording.length(unicode.trim(words)) <= 1_200
  spec has_manager = desks > 0 and chart.works_here((old db).people, old tx.user_id)
  spec has_fair_date = hurts_on >= zone.to_local(old tx.now).date
  spec has_ration = (old db).ration_used(old tx.user_id, old tx.now) < 100
  spec was_shown = recipient.value == chart.manager_of((old db).people, old tx.user_id)
  spec is_fair = has_manager and was_shown and has_fair_words and has_fair_date and has_ration
  claim if earlier_id is none { succeeds == is_fair }

  // The user is always the change's, but a proof doesn't know that.
  claim if earlier_id is some(id) and user.id == old tx.user_id {
    succeeds == (is_fair and access.may_raise_again((old db).problems, user.id, id))
  }

  claim if succeeds {
    problem.saved_in(db.problems, result) is some(saved)
      and saved.hurts_on == hurts_on
      and recipient.value == saved.holder_id()
      and saved.trail[0].words == unicode.trim(words)
      and saved.earlier_id == earlier_id
  }

  // No problem that was already there is touched, whether or not it's the one that's back.
  claim every id: Text {
    if (old db).problems.row(id) is some(row) { identical(db.problems.row(id), some(row)) }
  }

  // A leaver can't sign in, but a proof doesn't know that, and their old manager may have left too.
  if not chart.works_here(db.people, tx.user_id) {
    fail calls.forbidden("You no longer work here.")
  }

  viewer = access.viewer(user, tx.now, zone)
  if earlier_id is some(closed_id) {
    earlier = access.find(db, viewer, closed_id)
    if access.refusal_to_raise_again(db, tx.user_id, closed_id, earlier) is some(reason) {
      fail calls.forbidden(reason)
    }
  }

  manager_id = chart.manager_of(db.people, tx.user_id) else fail calls.forbidden(
    "You're at the top of the line, so there's nobody to raise this with."
  )

  access.check_recipient(db.people, recipient, manager_id)
  prove recipient.value == manager_id
  report = wording.tidied(words)
  limits = wording.limits_for_report(chart.line_above(db.people, tx.user_id).size)
  if not limits.allow(report) {
    fail calls.invalid(
      "Describe it in {limits.shortest} to {limits.longest.with_commas()} characters.",
      field: "words",
    )
  }

  // An earlier date would put it straight on the director's list, before anyone could decide.
  today = viewer.today
  if hurts_on < today {
    fail calls.invalid(
      "That date has passed at the company. If it's already hurting, choose {today}.",
      field: "hurts_on",
    )
  }

  access.check_ration(db, tx.user_id, tx.now)
  first = Step {
    action: :raise,
    by_id: tx.user_id,
    at: tx.now,
    words: report,
    holder_id: manager_id,
    stage: :waiting,
    by_name: chart.name_of(db.people, tx.user_id),
    holder_name: chart.name_of(db.people, manager_id),
  }

  id = tx.new_id()
  notices.tell_of_step(edit tx, id, user.id, first)
  db.problems.insert(id, Private(tx.user_id, Problem {
    author_id: tx.user_id,
    hurts_on,
    trail: [first],
    earlier_id,
  }))

  id
}

// Only a person's account knows whether they've accepted their invitation, and a query that takes
// `db` can't read accounts. So each query that has cards passes both to a function that does the
// work. The query's own claims carry that function's over to the whole answer: it's given the
// store's data and this call's arguments, its result is sent untouched, and nothing else fails
// unless the store can't be read.

// The problems that the user has raised.
export query raised(request: Request, user: User, now: Now, zone: ServerZone) -> List<Card> {
  claim before raised_in(db, known, asker, at, local) {
    state.are_fetched(db, known) and identical(asker, user) and at == now and identical(local, zone)
  }

  claim if succeeds {
    any raised_in returned answer { identical(answer, result) }
  }

  claim if fails { saved_state.Database.read failed }

  accounts = database.members()
  database.read(request, db => {
    claim succeeds

    raised_in(db, accounts, user, now, zone)
  })
}

fn raised_in(
  db: State,
  accounts: Members,
  user: User,
  now: Moment,
  zone: ServerZone,
) -> List<Card> {
  claim succeeds and every id: Text {
    if problem.saved_in(db.problems, id)?.author_id == user.id {
      any card in result { card.id == id }
    }
  }

  viewer = access.viewer(user, now, zone)
  cards.by_date(db, accounts, viewer, access.involving(db, viewer)).filter(card => card.is_mine)
}

// The problems that have ever been on the user's desk.
export query received(request: Request, user: User, now: Now, zone: ServerZone) -> List<Card> {
  claim before received_in(db, known, asker, at, local) {
    state.are_fetched(db, known) and identical(asker, user) and at == now and identical(local, zone)
  }

  claim if succeeds {
    any received_in returned answer { identical(answer, result) }
  }

  claim if fails { saved_state.Database.read failed }

  accounts = database.members()
  database.read(request, db => {
    claim succeeds

    received_in(db, accounts, user, now, zone)
  })
}

fn received_in(
  db: State,
  accounts: Members,
  user: User,
  now: Moment,
  zone: ServerZone,
) -> List<Card> {
  claim succeeds and every id: Text {
    if problem.saved_in(db.problems, id) is some(saved) and saved.holder_id() == user.id {
      any card in result {
        card.id == id and card.is_with_me and card.stage == saved.stage()
      }
    }
  }

  viewer = access.viewer(user, now, zone)
  reached = access.involving(db, viewer).filter(filed => filed.problem.has_reached(viewer.id))
  cards.by_date(db, accounts, viewer, reached)
}

// One step of a problem's trail. `holder` is who had the problem afterward.
pub data Entry {
  action: Action,
  writer: Text,
  holder: Text,
  signed_as: Text,  // This is the writer's name at the time, without today's.
  is_by_author: Bool,
  at: Moment,
  words: Text,
  promised_for: Date?,  // This is the date that was chosen in this step.
  moved_from: Date?,
  sent_from: Text?,  // This is whose desk it was sent up from.
}

pub fn Entry.new(people: Chart, saved: Problem, position: Int) -> Entry {
  (step, earlier) = (saved.trail[position], saved.trail[max(position - 1, 0)])
  Entry {
    action: step.action,
    writer: chart.credit(people, step.by_id, step.by_name),
    holder: chart.credit(people, step.holder_id, step.holder_name),
    signed_as: chart.name_then(people, step.by_id, step.by_name),
    is_by_author: step.by_id == saved.author_id,
    at: step.at,
    words: step.words,
    promised_for: if step.action.needs_date() { step.promised_for } else { none },
    moved_from: if step.action is :move_promise { earlier.promised_for } else { none },
    sent_from: if step.action is :send_up {
      chart.credit(people, earlier.holder_id, step.from_name)
    } else {
      none
    },
  }
}

spec fn shows(people: Chart, entry: Entry, author_id: Str, step: Step) -> Bool {
  entry.action == step.action
    and entry.words == step.words
    and entry.at == step.at
    and entry.is_by_author == (step.by_id == author_id)
    and credits(entry.writer, people.row(step.by_id), step.by_name)
    and credits(entry.holder, people.row(step.holder_id), step.holder_name)
}

// `earlier` is the step before.
spec fn shows_change(people: Chart, entry: Entry, earlier: Step, step: Step) -> Bool {
  match step.action {
    :own | :give_date => entry.promised_for == step.promised_for
    :move_promise =>
      entry.promised_for == step.promised_for and entry.moved_from == earlier.promised_for
    :send_up =>
      entry.sent_from is some(name) and credits(name, people.row(earlier.holder_id), step.from_name)
    else => entry.promised_for is none
  }
}

spec fn credits(shown: Str, person: Person?, kept: Text?) -> Bool {
  now = person?.name else ""
  then = kept else person?.original_name else now
  if then == now { shown == then } else { shown == "{then} (now {now})" }
}

// A step that the user may take, and how much they may write with it.
pub data Choice { action: Action, limits: Limits }

pub data Story {
  version: Version,
  card: Card,
  trail: List<Entry>,
  choices: List<Choice>,
  is_taken_on: Bool,
  dates: Dates,          // These are what its holder could promise.
  recipient_id: Text?,   // This is who the user could pass it up or send it up to.
  why_it_stops: Text?,   // This is for someone who could move it up, if there were anyone above.
  why_not_again: Text?,  // This is none if the user may raise it again.
  earlier: Link?,
  later: Link?,
}

export query story(request: Request, user: User, now: Now, zone: ServerZone, id: Text) -> Story {
  claim before story_in(db, known, asker, at, local, asked_id) {
    state.are_fetched(db, known)
      and identical(asker, user)
      and at == now
      and identical(local, zone)
      and asked_id == id
  }

  claim if succeeds {
    any story_in returned answer { identical(answer, result) }
  }

  claim if fails { saved_state.Database.read failed }

  accounts = database.members()
  database.read(request, db => {
    claim if fails { story_in failed }

    story_in(db, accounts, user, now, zone, id)
  })
}

fn story_in(
  db: State,
  accounts: Members,
  user: User,
  now: Moment,
  zone: ServerZone,
  id: Str,
) -> Story {
  spec stored = problem.saved_in(db.problems, id)
  spec today = zone.to_local(now).date
  claim succeeds
    == (stored is some(whole)
      and access.may_read(user.id, roles.is_director(user.role), today, whole))

  // Whoever may read a problem gets all of it.
  claim if succeeds and stored is some(whole) {
    result.card.hurts_on == whole.hurts_on
      and result.trail.size == whole.trail.size
      and every i, step in whole.trail { shows(db.people, result.trail[i], whole.author_id, step) }
  }

  claim if succeeds and stored is some(whole) {
    every i in 1..whole.trail.size {
      shows_change(db.people, result.trail[i], whole.trail[i - 1], whole.trail[i])
    }
  }

  claim if succeeds and stored is some(whole) {
    promises.is_shown_as(result.card.promise, whole, today)
  }

  // Its heading says where it really rests, and whether anyone has taken it on.
  claim if succeeds and stored is some(whole) {
    result.card.holder == (db.people.row(whole.holder_id())?.name else "")
      and result.card.stage == whole.stage()
      and result.card.is_overdue == (whole.stage() is :waiting and whole.hurts_on < today)
      and result.card.is_with_invitee
        == (whole.is_open() and accounts.get(whole.holder_id())?.invited == true)
  }

  // Nobody is left waiting for an author who has gone.
  claim if succeeds and stored is some(whole) and db.people.row(whole.author_id) is some(author) {
    result.card.has_author_left == (whole.is_open() and author.has_left)
  }

  // A holder who may pass it up is offered that, with the id that `take_step` will accept.
  claim if succeeds
      and stored is some(whole)
      and whole.holder_id() == user.id
      and whole.stage() is :waiting | :owned
      and chart.manager_of(db.people, user.id) is some(manager_id) {
    result.choices.any(it => it.action is :pass_up) and result.recipient_id == manager_id
  }

  // The same goes for an author whose problem has stalled, unless they're told why it stops.
  claim if succeeds
      and stored is some(whole)
      and whole.author_id == user.id
      and problem.has_stalled(whole, today, zone) {
    if chart.manager_of(db.people, whole.holder_id()) is some(manager_id) {
      result.choices.any(it => it.action is :send_up) and result.recipient_id == manager_id
    } else {
      result.why_it_stops is not none
    }
  }

  // The id that either one sends back is that of the person whom its form names.
  claim if succeeds and result.recipient_id is some(next_id) {
    result.card.desks_above.first() == (db.people.row(next_id)?.name else "")
  }

  // "It's back" is offered to just those who may raise it again, with their own report.
  claim if succeeds and stored is some(whole) {
    (result.why_not_again is none) == access.may_raise_again(db.problems, user.id, id)
      and (whole.author_id != user.id or result.card.words == whole.trail[0].words)
  }

  // Each link says as much of the other problem as this reader may know, and no more.
  spec is_director = roles.is_director(user.role)
  claim if succeeds and stored is some(whole) {
    access.is_link_to(result.earlier, db.problems, user.id, is_director, today, whole.earlier_id)
      and access.is_link_to(result.later, db.problems, user.id, is_director, today, db.later_id(id))
      and result.card.was_raised_before == (result.earlier is not none)
  }

  // No step is offered that no words would do for.
  claim if succeeds {
    result.choices.all(it => it.limits.shortest <= it.limits.longest)
  }

  viewer = access.viewer(user, now, zone)
  saved = access.find(db, viewer, id)
  allowed = access.allowed(db.people, viewer, saved)
  is_stuck = saved.author_id == user.id and saved.is_stalled(viewer.today, zone)
  Story {
    version: Version { id, step_count: saved.trail.size },
    card: cards.card(db, accounts, viewer, Filed { id, problem: saved }),
    trail: List.filled_by(saved.trail.size, position => Entry(db.people, saved, position)),
    choices: with_limits(db.people, saved, allowed),
    is_taken_on: saved.is_taken_on(),
    dates: promises.allowed_dates(saved, viewer.today),
    recipient_id: if allowed.any(it => it.has_recipient()) {
      chart.manager_of(db.people, saved.holder_id())
    } else {
      none
    },
    why_it_stops: if allowed.has(:own) {
      access.refusal(db.people, user.id, saved, :pass_up, viewer.today, zone)
    } else if is_stuck {
      access.refusal(db.people, user.id, saved, :send_up, viewer.today, zone)
    } else {
      none
    },
    why_not_again: access.refusal_to_raise_again(db, user.id, id, saved),
    earlier: access.link_to(db, viewer, saved.earlier_id),
    later: access.link_to(db, viewer, db.later_id(id)),
  }
}

fn with_limits(people: Chart, saved: Problem, actions: [Action]) -> List<Choice> {
  claim every action in actions { result.any(it => it.action == action) }
  claim result.all(it => it.limits.shortest <= it.limits.longest)

  actions.map(action => Choice { action, limits: decisions.limits_for(people, saved, action) })
}
