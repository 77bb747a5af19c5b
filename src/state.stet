// What the server saves, and the rules that every change has to follow. Rows are held in memory,
// and each change is synced to a log on disk before the reply is sent.
import server/members
import server/private_rows { Private }
import server/saved_state
import server/store
import ../share/steps { Action, Stage }
import ../share/wording
import ./chart { Chart }
import ./roles { Role }
import ./trails { Problem, Problems, Step }

pub type State { pub people: Chart = store.Table(), pub problems: Problems = store.Table() }

pub State is store.Tables

// How many open problems rest with this person.
pub fn State.open_at(self, person_id: Str) -> Int { @problems.count_by(it => it.desk, person_id) }

// How many problems raise this one again.
pub fn State.times_raised_again(self, id: Str) -> Int { @problems.count_by(it => it.earlier, id) }

// The id of the problem that raises this one again.
pub fn State.later_id(self, id: Str) -> Text? {
  claim if result is some(later_id) {
    trails.saved_in(@problems, later_id)?.earlier_id == id
  } else {
    not trails.was_raised_again(@problems, id)
  }

  @problems.all_with_key(it => it.earlier, id).keys().first()
}

// Nothing is ever removed, so without a limit one person could make a desk too large to read.
pub const daily_ration = 100

// How many problems, fixes and notes this person has written in the last 24 hours.
pub fn State.ration_used(self, person_id: Str, now: Moment) -> Int {
  @problems.all_by(it => it.rationed).under(person_id).from((person_id, now - 24h)).count()
}

// The ids of all the open problems. This goes desk by desk, since a proof can't follow one walk of
// the whole index.
pub fn State.open_ids(self) -> List<Text> {
  claim if @is_valid() { is_permutation(result, trails.every_open_id(@problems)) }

  var ids = List<Text>()
  everyone = @people.all().keys()
  for done, person_id in everyone {
    invariant ids.all_distinct(id => id)
    invariant every id: Text {
      ids.has(id)
        == (trails.saved_in(@problems, id) is some(saved)
          and saved.is_open()
          and everyone[..done].has(saved.holder_id()))
    }

    ids.append(@problems.all_with_key(it => it.desk, person_id).keys())
  }

  proof same_once_each(ids, trails.every_open_id(@problems))
  ids
}

proof fn same_once_each<T: Exact>(a: [T], b: [T]) {
  claim if a.all_distinct(id => id)
      and b.all_distinct(id => id)
      and a.all(id => b.count_of(id) > 0)
      and b.all(id => a.count_of(id) > 0) {
    is_permutation(a, b)
  }
}

pub fn State.add_step(edit self, id: Str, take saved: Problem, take step: Step) {
  // Nearly every rule's proof needs this, and would take minutes to find it.
  claim trails.saved_in(@problems, id) is some(now)
    and identical(now.newest(), old step)
    and now.promise() == (old step).promised_for
    and now.author_id == (old saved).author_id
    and now.hurts_on == (old saved).hurts_on
    and now.earlier_id == (old saved).earlier_id
    and now.trail[..now.trail.size - 1] == (old saved).trail

  saved.trail.push(step)
  @problems.put(id, Private(saved.author_id, saved))
}

pub const database = saved_state.Database<State>.new()

// Whether these are the rows and accounts that the store has given to this call.
pub spec fn are_fetched(db: State, accounts: members.Members) -> Bool {
  (any saved_state.Store<State>.state returned rows { identical(rows.value, db) })
    and (any saved_state.Store<State>.members returned all { identical(all.value, accounts) })
}

// People sign in with an email address that they've shown is theirs. Their session is in a cookie.
pub const store_options: saved_state.Options = saved_state.Options {
  members: members.Options {
    token_transport: :cookie,
    names: :confirmed_emails,
    top_role: Role.director.rank(),  // This lets a director's successor see them out.
  },
}

pub State is saved_state.Stored {
  keeps_members = true
  keeps_jobs = true
  staff_role = Role.director.rank()  // Only a director can call an export that takes `Staff`.

  // This runs after every change, whichever mutation or job made it. If a rule is broken, nothing
  // is saved, and the log names the first. state.tests takes the subjects in this order too.
  fn rules(before: State, after: State, edit tx: saved_state.Tx) {
    State { people: _, problems: _ } = after  // A new table won't compile until it's listed here.

    rules_on_people(before, after, edit tx)
    rules_on_history(before, after, edit tx)
    rules_on_names(before, after, edit tx)
    rules_on_links(before, after, edit tx)
    rules_on_desks(before, after, edit tx)
    rules_on_stages(before, after, edit tx)
    rules_on_words(before, after, edit tx)
    rules_on_promises(before, after, edit tx)

    // The one rule on the ration stays here. This function needs a `proved require` of its own, or
    // it wouldn't pass the others on to each mutation and job to prove (stet doc SPEC.18.2).
    adds_nothing_rationed = every_new_problem(before, after, _ => false)
      and every_edit(
        before,
        after,
        (_, now) => now.newest().action is not (:add_note | :report_fix),
      )
    ration = adds_nothing_rationed or before.ration_used(tx.user_id, tx.now) < daily_ration
    kept_ration = tx.keeps_rule("nobody writes more than a day's ration", ration)
    proved require kept_ration
  }

  // These run after every change too, and on all the rows when a new release starts.
  fn invariants(before: State, after: State, edit checks: saved_state.Checks) {
    State { people, problems } = after

    // The second implies the first, but a proof can't follow its loop.
    none_manage_themselves =
      people.all_changes(before.people, (id, _, row) => row?.manager_id != id)
    has_no_loops =
      people.all_changes(before.people, (id, _, _) => not chart.line_above(people, id).has(id))
    checks.guard_rule("nobody reports to themselves", none_manage_themselves and has_no_loops)

    managers_are_here = people.all_changes(before.people, (_, _, row) => {
      person = row else return true
      person.has_left or chart.works_here(people, person.manager_id else return true)
    })

    leavers_teams_have_moved = people.all_changes(before.people, (id, _, _) => {
      chart.works_here(people, id) or chart.reports_of(people, id).is_empty()
    })

    checks.guard_rule(
      "nobody reports to someone who has left",
      managers_are_here and leavers_teams_have_moved,
    )

    // This could be broken by moving a problem, or by someone's leaving.
    holders_are_here = problems.all_changes(before.problems, (_, _, row) => {
      stored = row else return true
      now = stored.read(private_rows.read_as(stored.owner)) else return false
      not now.is_open() or chart.works_here(people, now.holder_id())
    })

    leavers_desks_are_clear = people.all_changes(before.people, (id, _, _) => {
      chart.works_here(people, id) or after.open_at(id) == 0
    })

    checks.guard_rule(
      "every open problem rests with someone who works here",
      holders_are_here and leavers_desks_are_clear,
    )

    proved require if before.is_valid() and checks.have_passed() { after.is_valid() }
  }
}

// The invariants look only at the rows that changed. This is what they keep true of all the rows.
pub spec fn State.is_valid(self) -> Bool {
  has_real_managers(@people) and has_real_holders(@people, @problems)
}

spec fn has_real_managers(people: Chart) -> Bool {
  every id: Text {
    if people.row(id) is some(person) and person.manager_id is some(manager_id) {
      manager_id != id and (person.has_left or people.row(manager_id)?.has_left == false)
    }
  }
}

spec fn has_real_holders(people: Chart, problems: Problems) -> Bool {
  every id: Text {
    if trails.saved_in(problems, id) is some(saved) and saved.is_open() {
      people.row(saved.holder_id())?.has_left == false
    }
  }
}

pub proof fn new_state_is_valid() { claim State {}.is_valid() }

// ## People

// Who may change the chart.
fn rules_on_people(before: State, after: State, edit tx: saved_state.Tx) {
  safe_lines =
    roles.is_director(tx.role) or after.people.all_changes(before.people, (_, _, _) => false)
  kept_safe_lines = tx.keeps_rule("only a director can change the reporting lines", safe_lines)
  proved require kept_safe_lines

  plain_returns = after.people.all_changes(before.people, (id, was, now) => {
    has_returned = was?.has_left == true and now?.has_left == false
    not (has_returned and roles.is_director(tx.members.get(id)?.role else 0))
  })

  tx.guard_rule("nobody comes back as a director", plain_returns)
}

// ## History

// What has happened stays as it was.
fn rules_on_history(before: State, after: State, edit tx: saved_state.Tx) {
  no_removals = after.problems.all_changes(before.problems, (_, _, row) => row is not none)
  kept_no_removals = tx.keeps_rule("no problem is ever removed", no_removals)
  proved require kept_no_removals

  same_dates = every_edit(before, after, (was, now) => now.hurts_on == was.hurts_on)
  kept_same_dates = tx.keeps_rule("a problem's date never changes", same_dates)
  proved require kept_same_dates

  // An edit adds exactly one step, so the other rules need only look at the newest.
  same_trails = every_edit(before, after, (was, now) => {
    now.author_id == was.author_id
      and now.trail.size == was.trail.size + 1
      and now.trail[..was.trail.size] == was.trail
  })

  kept_same_trails = tx.keeps_rule("what's been written is never changed", same_trails)
  proved require kept_same_trails

  no_reopening = every_edit(before, after, (was, _) => was.is_open())
  kept_no_reopening = tx.keeps_rule("a closed problem stays closed", no_reopening)
  proved require kept_no_reopening

  // A step's time decides which week's roll-up it's in.
  true_times = every_new_problem(before, after, new => new.newest().at == tx.now)
    and every_edit(before, after, (_, now) => now.newest().at == tx.now)
  kept_true_times = tx.keeps_rule("a step is dated when it's taken", true_times)
  proved require kept_true_times
}

// ## Names

// Whose names a step has.
fn rules_on_names(before: State, after: State, edit tx: saved_state.Tx) {
  own_name = every_edit(before, after, (_, now) => now.newest().by_id == tx.user_id)
  kept_own_name = tx.keeps_rule("nobody writes in someone else's name", own_name)
  proved require kept_own_name

  both_names = every_new_problem(before, after, new => has_names(before.people, new.newest()))
    and every_edit(before, after, (_, now) => has_names(before.people, now.newest()))
  kept_both_names = tx.keeps_rule("a step has its writer's and its holder's names", both_names)
  proved require kept_both_names

  desk_name = every_edit(before, after, (was, now) => {
    now.newest().action is not :send_up
      or now.newest().from_name == (before.people.get(was.holder_id())?.name else "")
  })

  kept_desk_name = tx.keeps_rule("a send up names the desk that it left", desk_name)
  proved require kept_desk_name

  // A step that was saved with no names is shown with these.
  original_names = after.people.all_changes(before.people, (_, old_row, new_row) => {
    was = old_row else return true
    now = new_row else return false
    (now.original_name else now.name) == (was.original_name else was.name)
  })

  kept_original_names = tx.keeps_rule("nobody's original name is lost", original_names)
  proved require kept_original_names
}

fn has_names(people: Chart, step: Step) -> Bool {
  step.by_name == (people.get(step.by_id)?.name else "")
    and step.holder_name == (people.get(step.holder_id)?.name else "")
}

// ## Links

// Raising a problem again.
fn rules_on_links(before: State, after: State, edit tx: saved_state.Tx) {
  same_links = every_edit(before, after, (was, now) => now.earlier_id == was.earlier_id)
  kept_same_links = tx.keeps_rule("a link never changes", same_links)
  proved require kept_same_links

  author_links = every_new_problem(before, after, new => {
    earlier_id = new.earlier_id else return true
    stored = before.problems.get(earlier_id) else return false
    opened(stored).author_id == tx.user_id and not opened(stored).is_open()
  })

  kept_author_links =
    tx.keeps_rule("only its author raises a problem again, once closed", author_links)
  proved require kept_author_links

  one_link = every_new_problem(before, after, new => {
    after.times_raised_again(new.earlier_id else return true) <= 1
  })

  kept_one_link = tx.keeps_rule("a problem is raised again only once", one_link)
  proved require kept_one_link
}

// ## Desks

// Where a problem starts, and who may move it where.
fn rules_on_desks(before: State, after: State, edit tx: saved_state.Tx) {
  first_desk = every_new_problem(before, after, new => {
    new.author_id == tx.user_id
      and new.trail.size == 1
      and new.newest().by_id == tx.user_id
      and new.stage() is :waiting
      and chart.manager_of(before.people, tx.user_id) == new.holder_id()
  })

  kept_first_desk = tx.keeps_rule("a problem starts with its author's manager", first_desk)
  proved require kept_first_desk

  one_level = every_edit(before, after, (was, now) => {
    now.holder_id() == was.holder_id()
      or chart.manager_of(before.people, was.holder_id()) == now.holder_id()
  })

  kept_one_level = tx.keeps_rule("a problem climbs one level at a time", one_level)
  proved require kept_one_level

  right_mover = every_edit(before, after, (was, now) => {
    now.holder_id() == was.holder_id()
      or (was.holder_id() == tx.user_id and now.newest().action is :pass_up)
      or (was.author_id == tx.user_id and now.newest().action is :send_up)
      or (roles.is_director(tx.role) and not chart.works_here(after.people, was.holder_id()))
  })

  kept_right_mover = tx.keeps_rule("only its holder, its author or a leaving moves it", right_mover)
  proved require kept_right_mover

  true_moves = every_edit(before, after, (was, now) => {
    (now.holder_id() != was.holder_id()) == (now.newest().action is :pass_up | :send_up | :hand_on)
  })

  // A pass up would stay on its desk if its holder were their own manager, so this one proof has to
  // assume a valid state, which `keeps_rule` can't. The `if` does by hand what `keeps_rule` does
  // for the others, and leaves out the tests that break a rule on purpose. package.stet lets no
  // other code skip a proof.
  tx.guard_rule("a step changes desks just when its action says so", true_moves)
  if not tx.skips_proof {
    proved require if before.is_valid() { true_moves }
  }
}

// ## Stages

// Who may take each step, at which stage, and where that leaves the problem.
fn rules_on_stages(before: State, after: State, edit tx: saved_state.Tx) {
  // An author who disputes a fix can only give it back to someone who had chosen to own it.
  right_owner = every_edit(before, after, (was, now) => {
    is_same_desk = now.holder_id() == was.holder_id()
    match (was.stage(), now.stage()) {
      (:fix_reported, :fix_reported) => true
      (:fix_reported, :owned) => is_same_desk and was.is_taken_on()
      (:owned, :owned) => is_same_desk
      (_, :owned | :fix_reported) => is_same_desk and was.holder_id() == tx.user_id
      else => true
    }
  })

  kept_right_owner = tx.keeps_rule("only its holder can own a problem or report a fix", right_owner)
  proved require kept_right_owner

  right_closer = every_edit(before, after, (was, now) => match now.stage() {
    :fixed | :withdrawn => was.author_id == tx.user_id
    :unconfirmed => not chart.works_here(before.people, was.author_id)
    :waiting | :owned | :fix_reported => true
  })

  kept_right_closer = tx.keeps_rule("only its author can confirm a fix or withdraw", right_closer)
  proved require kept_right_closer

  // The trail shows each step's action, so that has to be what really happened.
  true_stages = every_new_problem(before, after, new => new.newest().action is :raise)
    and every_edit(before, after, (was, now) => {
      leads_to(now.newest().action, was.stage(), was.is_taken_on(), now.stage())
    })

  kept_true_stages = tx.keeps_rule("a step leaves the stage that its action says", true_stages)
  proved require kept_true_stages

  right_person = every_edit(before, after, (was, now) => {
    (is_author, is_holder) = (was.author_id == tx.user_id, was.holder_id() == tx.user_id)
    match now.newest().action {
      :own | :give_date | :move_promise | :pass_up | :report_fix | :close_unconfirmed => is_holder
      :raise | :send_up | :confirm_fix | :dispute_fix | :withdraw => is_author
      :add_note => is_author or is_holder
      :hand_on => roles.is_director(tx.role)
    }
  })

  kept_right_person = tx.keeps_rule("a step is taken only by the person it's for", right_person)
  proved require kept_right_person

  right_stage =
    every_edit(before, after, (was, now) => may_follow(now.newest().action, was.stage()))
  kept_right_stage = tx.keeps_rule("a step is taken only at the stage it's for", right_stage)
  proved require kept_right_stage

  awaited_fixes = every_edit(before, after, (was, now) => {
    was.stage() is not :fix_reported
      or now.stage() is :fix_reported
      or (was.author_id == tx.user_id
        and now.newest().action is :confirm_fix | :dispute_fix | :withdraw)
      or (now.stage() is :unconfirmed and not chart.works_here(before.people, was.author_id))
  })

  kept_awaited_fixes = tx.keeps_rule("a reported fix awaits its author's answer", awaited_fixes)
  proved require kept_awaited_fixes
}

// This doesn't call `steps.stage_after`, or a mistake there would change the rule too.
table leads_to(action: Action, was: Stage, is_taken_on: Bool, now: Stage) -> Bool {
  :hand_on                    | :fix_reported | _     | :fix_reported => true
  :dispute_fix                | _             | false | _             => now is :waiting
  :pass_up or :hand_on        | _             | _     | :waiting      => true
  :send_up                    | _             | _     | :waiting      => true
  :own or :dispute_fix        | _             | _     | :owned        => true
  :give_date or :move_promise | _             | _     | :owned        => true
  :report_fix                 | _             | _     | :fix_reported => true
  :confirm_fix                | _             | _     | :fixed        => true
  :withdraw                   | _             | _     | :withdrawn    => true
  :close_unconfirmed          | _             | _     | :unconfirmed  => true
  :add_note                   | _             | _     | _             => now == was
  _                           | _             | _     | _             => false
}

table may_follow(action: Action, was: Stage) -> Bool {
  :own                               | :waiting                            => true
  :pass_up or :send_up               | :waiting or :owned                  => true
  :report_fix or :give_date or :move_promise | :owned                      => true
  :confirm_fix                       | :owned or :fix_reported             => true
  :dispute_fix or :close_unconfirmed | :fix_reported                       => true
  :withdraw or :add_note or :hand_on | :waiting or :owned or :fix_reported => true
  _                                  | _                                   => false
}

// ## Words

// How long a step's words are, and whether they can be seen.
fn rules_on_words(before: State, after: State, edit tx: saved_state.Tx) {
  shorter_summary = every_edit(before, after, (was, now) => {
    not now.newest().action.is_wording(now.newest().words)
      or now.newest().words.char_count() < was.wording().char_count()
  })

  kept_shorter_summary =
    tx.keeps_rule("each summary is shorter than the last wording", shorter_summary)
  proved require kept_shorter_summary

  // This counts every character, seen or not. A summary is shorter still, by the rule above.
  word_limit = every_new_problem(before, after, new => new.newest().words.char_count() <= 1_200)
    and every_edit(before, after, (_, now) => {
      now.newest().action is :pass_up or now.newest().words.char_count() <= 1_200
    })

  kept_word_limit = tx.keeps_rule("no step has more than 1,200 characters", word_limit)
  proved require kept_word_limit

  needed_words = every_new_problem(before, after, new => wording.is_legible(new.newest().words))
    and every_edit(before, after, (was, now) => match now.newest().action {
      :give_date | :confirm_fix | :withdraw | :close_unconfirmed | :hand_on => true
      :pass_up if was.wording().char_count() <= 1 => now.newest().words.is_empty()
      else => wording.is_legible(now.newest().words)
    })

  kept_needed_words =
    tx.keeps_rule("a step that needs words has some that can be seen", needed_words)
  proved require kept_needed_words

  visible_words = every_edit(before, after, (_, now) => {
    now.newest().words.is_empty() or wording.is_legible(now.newest().words)
  })

  kept_visible_words = tx.keeps_rule("words with nothing visible are never saved", visible_words)
  proved require kept_visible_words
}

// ## Promises

// How a promise is made, moved and ended.
fn rules_on_promises(before: State, after: State, edit tx: saved_state.Tx) {
  true_promises = every_new_problem(before, after, new => new.promise() is none)
    and every_edit(before, after, (was, now) => {
      if not now.is_open() { return now.promise() is none }
      match now.newest().action {
        :pass_up | :send_up | :hand_on => now.promise() is none
        :own => now.promise() is not none
        :give_date => was.promise() is none and now.promise() is not none
        :move_promise =>
          was.promise() is some(first) and now.promise() is some(second) and second != first
        else => now.promise() == was.promise()
      }
    })

  kept_true_promises = tx.keeps_rule("a promise changes only as its step says", true_promises)
  proved require kept_true_promises

  one_move = every_edit(before, after, (was, now) => {
    now.newest().action is not :move_promise or not was.has_moved_promise()
  })

  kept_one_move = tx.keeps_rule("a promise is moved only once", one_move)
  proved require kept_one_move
}

// ## Reading a change

fn every_new_problem(before: State, after: State, holds: fn(Problem) -> Bool) -> Bool {
  after.problems.all_changes(before.problems, (_, old_row, new_row) => {
    (none, some(new)) = (old_row, new_row) else return true
    holds(opened(new))
  })
}

// Tests each problem that has been edited, as it was and as it is now.
fn every_edit(before: State, after: State, holds: fn(Problem, Problem) -> Bool) -> Bool {
  after.problems.all_changes(before.problems, (_, old_row, new_row) => {
    (some(was), some(now)) = (old_row, new_row) else return true
    holds(opened(was), opened(now))
  })
}

// The rules have to look inside every row. A claim in main.stet keeps other code from using this.
fn opened(stored: Private<Problem>) -> read Problem {
  stored.read(private_rows.read_as(stored.owner)) else never
}
