// A problem as a list shows it.
import time { Date }
import server/members { Members }
import ../share/steps { Action, Stage }
import ./access { Filed, Viewer }
import ./chart { Chart }
import ./promises { Promise }
import ./state { State }
import ./trails { Problem }

pub data Card {
  key id: Text,
  words: Text,
  author: Text,
  raised_by: Text,  // This credits the report, while `author` and `holder` are today's names.
  holder: Text,
  stage: Stage,
  hurts_on: Date,
  days_left: Int,  // This is negative once the date has passed.
  is_overdue: Bool,
  days_undecided: Int?,  // This is for an overdue problem.
  promise: Promise?,
  is_mine: Bool,
  is_with_me: Bool,
  is_with_invitee: Bool,  // It's open, and its holder hasn't accepted their invitation.
  has_author_left: Bool,  // This is false once it has closed.
  can_send_up: Bool,
  left_me_by: Action?,      // This is the step that took it off the viewer's desk.
  was_raised_before: Bool,  // This is false for someone who may not know of the earlier problem.
  desks_passed: List<Text>,
  desks_above: List<Text>,
  changed_at: Moment,
}

pub fn card(db: State, accounts: Members, viewer: Viewer, filed: Filed) -> Card {
  // A pass up's form names the first of these.
  claim if chart.manager_of(db.people, filed.problem.holder_id()) is some(next_id) {
    result.desks_above.first() == (db.people.row(next_id)?.name else "")
  }

  // A desk lists these under "Passed up".
  claim if result.left_me_by == :pass_up { trails.was_passed_up_by(filed.problem, viewer.id) }

  Filed { id, problem: saved } = filed
  people = db.people
  is_mine = saved.author_id == viewer.id
  Card {
    id,
    // An author knows a problem by their own words, and everyone else by its latest wording.
    words: if is_mine { saved.trail[0].words } else { saved.wording() },
    author: chart.name_of(people, saved.author_id),
    raised_by: chart.credit(people, saved.author_id, saved.trail[0].by_name),
    holder: chart.name_of(people, saved.holder_id()),
    stage: saved.stage(),
    hurts_on: saved.hurts_on,
    days_left: saved.hurts_on.day_number() - viewer.today.day_number(),
    is_overdue: saved.is_overdue(viewer.today),
    days_undecided: saved.days_undecided(viewer.today, viewer.zone),
    promise: promises.shown(saved, viewer.today),
    is_mine,
    is_with_me: saved.holder_id() == viewer.id,
    is_with_invitee: saved.is_open() and is_invited(accounts, saved.holder_id()),
    has_author_left: saved.is_open() and not chart.works_here(people, saved.author_id),
    can_send_up: access.can_send_up(people, viewer, saved),
    left_me_by: saved.departure_from(viewer.id).map(position => saved.trail[position].action),
    was_raised_before: access.link_to(db, viewer, saved.earlier_id) is not none,
    desks_passed: desks_passed(people, saved),
    desks_above: chart.names_of(people, chart.line_above(people, saved.holder_id())),
    changed_at: saved.newest().at,
  }
}

pub fn is_invited(accounts: Members, id: Str) -> Bool { accounts.get(id)?.invited == true }

// Those that will hurt soonest come first.
pub fn by_date(db: State, accounts: Members, viewer: Viewer, listed: [Filed]) -> List<Card> {
  listed.map(filed => card(db, accounts, viewer, filed)).sorted_by(it => it.hurts_on)
}

// Those who had it before its present holder.
fn desks_passed(people: Chart, saved: Problem) -> List<Text> {
  var arrivals = saved.trail.filter(step => step.action.is_arrival())
  _ = arrivals.pop()
  arrivals.map(step => chart.credit(people, step.holder_id, step.holder_name))
}
