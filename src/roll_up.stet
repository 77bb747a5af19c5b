// One person's week, from Monday to Sunday. It's worked out from the trails, so a past week shows
// each problem as it stood then.
import calls
import time { Date }
import server/backend { Now, ServerZone, User }
import ./access { Filed, Viewer }
import ./entries { Entry }
import ./promises { Promise }
import ./state { State }
import ./trails { Problem, Problems, Step }

// What had become of a problem by the end of the week. `own_problem` is for one that the user
// raised. `inherited` is for a leaver's fix, which the user holds but hasn't chosen to own.
pub type Section =
  | undecided
  | owned
  | inherited
  | passed_up
  | sent_up
  | moved_on_leaving
  | closed
  | own_problem

// `entry` is the step that put the problem in this section, and `words` is how it read before that.
pub data Item {
  id: Text,
  section: Section,
  words: Text,
  hurts_on: Date,
  is_open: Bool,
  was_raised_before: Bool,
  promise: Promise?,
  entry: Entry,
}

// `last_day` is the Sunday, or today if the week isn't over.
pub data RollUp { monday: Date, last_day: Date, is_this_week: Bool, items: List<Item> }

// `day` is any day of the week that's wanted, or none for this one.
export query for_week(user: User, db: State, now: Now, zone: ServerZone, day: Date?) -> RollUp {
  spec today = zone.to_local(now).date
  spec monday = (day else today).monday()
  claim succeeds == (monday <= today)

  // No bad news of the reader's own is left out, however long nobody has touched it.
  claim if succeeds {
    every id: Text {
      if trails.saved_in(db.problems, id) is some(saved)
          and saved.author_id == user.id
          and was_open_after(saved, monday, zone) {
        result.items.any(it => it.id == id and it.section is :own_problem)
      }
    }
  }

  claim if succeeds {
    result.items.all(it => gives_due_credit(it, db.problems, user.id))
  }

  viewer = access.viewer(user, now, zone)
  week = Week { monday: (day else viewer.today).monday(), zone }
  if week.monday > viewer.today { fail calls.not_found("That week hasn't begun.") }

  last_day = min(week.monday.plus_days(6) else viewer.today, viewer.today)
  var items = List<Item>()
  involved = access.involving(db, viewer)
  for done, filed in involved {
    invariant every earlier in involved[..done] {
      if earlier.problem.author_id == user.id and was_open_after(earlier.problem, monday, zone) {
        items.any(it => it.id == earlier.id and it.section is :own_problem)
      }
    }

    invariant items.all(it => gives_due_credit(it, db.problems, user.id))

    then = Filed { id: filed.id, problem: week.as_it_ended(filed.problem) else continue }
    if on_desk(then.problem, viewer.id, week) is some((section, position)) {
      items.push(item(db, viewer, then, section, position, last_day))
    }

    if then.problem.author_id == viewer.id and week.saw_open(then.problem) {
      items.push(item(db, viewer, then, :own_problem, last_move(then.problem), last_day))
    }
  }

  items.sort_by(it => it.hurts_on)
  RollUp {
    monday: week.monday,
    last_day,
    is_this_week: week.monday == viewer.today.monday(),
    items,
  }
}

// Whether it had been raised by the end of this Monday's week, and hadn't closed.
spec fn was_open_after(saved: Problem, monday: Date, zone: ServerZone) -> Bool {
  zone.to_local(saved.trail[0].at).date.monday() <= monday and every step in saved.trail {
    step.stage is :waiting | :owned | :fix_reported or zone.to_local(step.at).date.monday() > monday
  }
}

// Nobody is shown as having passed up a problem unless they did.
spec fn gives_due_credit(shown: Item, problems: Problems, person_id: Str) -> Bool {
  shown.section is not :passed_up
    or (trails.saved_in(problems, shown.id) is some(saved)
      and trails.was_passed_up_by(saved, person_id))
}

data Week { monday: Date, zone: ServerZone }

fn Week.monday_of(self, step: Step) -> Date { @zone.to_local(step.at).date.monday() }

fn Week.has(self, step: Step) -> Bool { @monday_of(step) == @monday }

// Returns none if the problem was raised after this week.
fn Week.as_it_ended(self, saved: Problem) -> Problem? {
  count = saved.trail.find_where(step => @monday_of(step) > @monday) else saved.trail.size
  if count == 0 { none } else { Problem { ..saved, trail: saved.trail[..count] } }
}

// Whether it was open at any time in this week. `then` is the problem as the week left it.
fn Week.saw_open(self, then: Problem) -> Bool { then.is_open() or @has(then.newest()) }

// Returns a problem's section, and the position of the step that put it there.
fn on_desk(then: Problem, person_id: Str, week: Week) -> (Section, Int)? {
  if then.holder_id() != person_id {
    position = try then.departure_from(person_id)
    if not week.has(then.trail[position]) { return none }
    return match then.trail[position].action {
      :pass_up => (:passed_up, position)
      :send_up => (:sent_up, position)
      :hand_on => (:moved_on_leaving, position)
      else => panic("the rules let no other step change desks")
    }
  }

  match then.stage() {
    :waiting => (:undecided, last_move(then))
    :fix_reported if not then.is_taken_on() => (:inherited, last_move(then))
    :owned | :fix_reported => (:owned, last_move(then))
    else => if week.has(then.newest()) { (:closed, last_move(then)) } else { none }
  }
}

// The position of the last step that did more than add a note.
fn last_move(then: Problem) -> Int {
  then.trail.find_last_where(step => step.action is not :add_note) else panic("it was raised")
}

fn item(
  db: State,
  viewer: Viewer,
  then: Filed,
  section: Section,
  position: Int,
  last_day: Date,
) -> Item {
  Item {
    id: then.id,
    section,
    words: if section is :own_problem {
      then.problem.trail[0].words
    } else {
      then.problem.wording_before(position)
    },
    hurts_on: then.problem.hurts_on,
    is_open: then.problem.is_open(),
    was_raised_before: access.link_to(db, viewer, then.problem.earlier_id) is not none,
    promise: promises.shown(then.problem, last_day),
    entry: Entry(db.people, then.problem, position),
  }
}
