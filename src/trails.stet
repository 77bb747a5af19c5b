// A problem as it's saved. All that happens to it is a step in its trail, and the newest step says
// where it stands, so it can't be on two desks or on none.
import time { Date }
import server/backend { ServerZone }
import server/private_rows { Private }
import server/store
import ../share/steps { Action, Stage }
import ../share/wording

// `holder_id`, `stage` and `promised_for` are as this step left them. The names are as they were
// when it was taken. Early releases didn't save those, so show them with `chart.credit`.
pub data Step {
  action: Action,
  by_id: Text,
  at: Moment,
  words: Text,
  holder_id: Text,
  stage: Stage,
  by_name: Text? = none,
  holder_name: Text? = none,
  promised_for: Date? = none,
  from_name: Text? = none,  // A send up names whoever had the problem before it.
}

pub Step is store.Row {
  version = 2

  // Version 1 could have any number of invisible characters as a step's optional words.
  fn upgrade(take was: StepV1) -> Step {
    spec words = (old was).words
    claim if wording.is_legible(words) { result.words == words }
    claim result.action is :raise | :pass_up or result.words.is_empty() != wording.is_legible(words)

    // Early releases accepted an invisible summary, within the limit. Without it, that pass up
    // would read as unchanged.
    is_kept = was.action.is_wording(was.words) or wording.is_legible(was.words)
    Step {
      action: was.action,
      by_id: was.by_id,
      at: was.at,
      words: if is_kept { was.words } else { "" },
      holder_id: was.holder_id,
      stage: was.stage,
      by_name: was.by_name,
      holder_name: was.holder_name,
      promised_for: was.promised_for,
      from_name: was.from_name,
    }
  }
}

data StepV1 {
  action: Action,
  by_id: Text,
  at: Moment,
  words: Text,
  holder_id: Text,
  stage: Stage,
  by_name: Text? = none,
  holder_name: Text? = none,
  promised_for: Date? = none,
  from_name: Text? = none,
}

pub StepV1 is store.Row

// `earlier_id` is the closed problem that this one raises again. Only the newer of the two has the
// link, so making one doesn't touch the earlier one.
pub data Problem { author_id: Text, hurts_on: Date, trail: List<Step>, earlier_id: Text? = none }
  where trail.size >= 1

// The rules in state.stet read a problem through the functions from here to `has_moved_promise`,
// and so does the code that they judge. A mistake in one would change both, so each that the rules
// call has a claim of its own.
pub fn Problem.newest(self) -> read Step {
  claim @trail.last() == result

  @trail[@trail.size - 1]
}

pub fn Problem.holder_id(self) -> Str {
  claim @trail.last()?.holder_id == result

  @newest().holder_id
}

pub fn Problem.stage(self) -> Stage {
  claim @trail.last()?.stage == result

  @newest().stage
}

// The date that its owner has promised for the fix. Early releases didn't ask for one.
pub fn Problem.promise(self) -> Date? {
  claim @trail.last() is some(step) and step.promised_for == result

  @newest().promised_for
}

pub fn Problem.is_open(self) -> Bool {
  claim result == (@stage() is not (:fixed | :withdrawn | :unconfirmed))

  @stage().is_open()
}

// The problem as it was put to the person who has it now.
pub fn Problem.wording(self) -> Text {
  // It's the words of the last step that raised it or summed it up, whatever was remarked since.
  claim every i, step in @trail {
    is_last = every later in i + 1..@trail.size { not states_it(@trail[later]) }
    if is_last and states_it(step) { result == step.words }
  }

  @wording_before(@trail.size)
}

// How it read before the step at this position, or for the first step, its report.
pub fn Problem.wording_before(self, position: Int) -> Text {
  (@trail[..position].last_where(step => step.action.is_wording(step.words)) else @trail[0]).words
}

spec fn states_it(step: Step) -> Bool {
  step.action is :raise or (step.action is :pass_up and step.words != "")
}

// Whether its holder has chosen to own it. A leaver's fix rests with someone who hasn't.
pub fn Problem.is_taken_on(self) -> Bool {
  claim result == any i, step in @trail {
    step.action is :own and every later in i + 1..@trail.size {
      @trail[later].action is not (:raise | :pass_up | :send_up | :hand_on)
    }
  }

  @trail.last_where(step => step.action is :own or step.action.is_arrival())?.action == :own
}

// Whether the promise has been moved since the problem was last owned.
pub fn Problem.has_moved_promise(self) -> Bool {
  claim result == any i, step in @trail {
    step.action is :move_promise
      and every later in i + 1..@trail.size { @trail[later].action is not :own }
  }

  @trail.last_where(step => step.action is :own | :move_promise)?.action == :move_promise
}

pub fn Problem.stage_after(self, action: Action) -> Stage {
  steps.stage_after(action, @stage(), @is_taken_on())
}

// The last day for an owned problem's fix.
pub fn Problem.due_on(self) -> Date { @promise() else @hurts_on }

pub fn Problem.has_reached(self, person_id: Str) -> Bool {
  @trail.any(step => step.holder_id == person_id)
}

// The position of the step that took it off this person's desk, the last time that it was there.
// Returns none if it's there now, or never was.
pub fn Problem.departure_from(self, person_id: Str) -> Int? {
  next = 1 + (try @trail.find_last_where(step => step.holder_id == person_id))
  if next < @trail.size { next } else { none }
}

// The rules let only its holder pass a problem up, so this person did that themselves.
pub spec fn was_passed_up_by(saved: Problem, person_id: Str) -> Bool {
  any i in 1..saved.trail.size {
    saved.trail[i].action is :pass_up and saved.trail[i - 1].holder_id == person_id
  }
}

pub fn Problem.involves(self, person_id: Str) -> Bool {
  @author_id == person_id or @has_reached(person_id)
}

pub fn Problem.notes_by(self, person_id: Str) -> Int {
  @trail.count(step => step.action is :add_note and step.by_id == person_id)
}

// Whether it has passed its date without a decision from the person who has it now.
pub fn Problem.is_overdue(self, today: Date) -> Bool { @stage() is :waiting and @hurts_on < today }

// Whether it's owned, with no fix to confirm, after the day that was promised. If it has no
// promise, its own date stands in.
pub fn Problem.is_missed(self, today: Date) -> Bool { @stage() is :owned and @due_on() < today }

// When it last became undecided on its present desk, or none if it has been decided.
pub fn Problem.undecided_since(self) -> Moment? {
  claim (result is none) == (@stage() is not :waiting)
  claim every i, step in @trail {
    has_waited_since = every later in i..@trail.size { waits_at(@trail[later], @holder_id()) }
    if has_waited_since and (i == 0 or not waits_at(@trail[i - 1], @holder_id())) {
      result == step.at
    }
  }

  before =
    @trail.find_last_where(step => step.stage is not :waiting or step.holder_id != @holder_id())
  @trail.get((before else -1) + 1)?.at
}

spec fn waits_at(step: Step, holder_id: Str) -> Bool {
  step.stage is :waiting and step.holder_id == holder_id
}

// In calendar days. Returns none unless it's overdue.
pub fn Problem.days_undecided(self, today: Date, zone: ServerZone) -> Int? {
  if not @is_overdue(today) { return none }
  today.day_number() - zone.to_local(try @undecided_since()).date.day_number()
}

const days_to_stall = 7

// Its author may send it up for as long as this is true.
pub fn Problem.is_stalled(self, today: Date, zone: ServerZone) -> Bool {
  @is_missed(today) or (@days_undecided(today, zone) is some(days) and days >= days_to_stall)
}

// A director may read a problem for as long as this is true.
pub fn Problem.is_overdue_or_missed(self, today: Date) -> Bool {
  @is_overdue(today) or @is_missed(today)
}

// Claims use this in place of `is_missed`, so that they can't follow a mistake in it.
pub spec fn has_missed(saved: Problem, today: Date) -> Bool {
  saved.stage() is :owned
    and if saved.promise() is some(day) { day < today } else { saved.hurts_on < today }
}

pub proof fn waiting_never_ends_a_miss(saved: Problem, today: Date, later: Date) {
  claim if has_missed(saved, today) and today <= later { saved.is_missed(later) }
}

// Likewise for `is_stalled`.
pub spec fn has_stalled(saved: Problem, today: Date, zone: ServerZone) -> Bool {
  has_missed(saved, today)
    or (saved.hurts_on < today
      and saved.undecided_since() is some(since)
      and zone.to_local(since).date.day_number() + 7 <= today.day_number())
}

// `involved` finds a problem by its author and by each of its holders. `desk` finds an open one by
// the person whom it rests with. `rationed` has the writer, time and position of each such step.
// `earlier` finds one by the problem that it raises again.
pub data ProblemIndexes {
  involved: store.Index<Text>,
  desk: store.Index<Text>,
  rationed: store.Index<(Text, Moment, Int)>,
  earlier: store.Index<Text>,
}

pub ProblemIndexes is store.Indexes<Text, Private<Problem>> {
  fn add_keys(edit self, _id: Text, stored: Private<Problem>) {
    spec row = stored.read_for_index(old @involved)
    claim every id: Text {
      @involved.has(id) == ((old @involved).has(id) or row.involves(id))
    }

    claim every id: Text {
      @desk.has(id) == ((old @desk).has(id) or (row.is_open() and row.holder_id() == id))
    }

    claim every id: Text {
      @earlier.has(id) == ((old @earlier).has(id) or row.earlier_id == id)
    }

    problem = stored.read_for_index(@involved)
    if problem.earlier_id is some(earlier_id) { @earlier.add(earlier_id) }
    var people = Set.of(problem.trail.map(step => step.holder_id))
    people.add(problem.author_id)
    for person_id in people { @involved.add(person_id) }
    if problem.is_open() { @desk.add(problem.holder_id()) }
    for position, step in problem.trail {
      if step.action.is_rationed() { @rationed.add((step.by_id, step.at, position)) }
    }
  }
}

// By id. Each row's owner is the problem's author.
pub type Problems = store.Table<Text, Private<Problem>, store.InMemory, ProblemIndexes>

// These two let a claim read a problem, whoever is asking. Code can't call them.
pub spec fn inside(stored: Private<Problem>) -> Problem? {
  stored.read(private_rows.read_as(stored.owner))
}

pub spec fn saved_in(problems: Problems, id: Str) -> Problem? { inside(try problems.row(id)) }

pub spec fn is_open_in(problems: Problems, id: Str) -> Bool {
  saved_in(problems, id) is some(saved) and saved.is_open()
}

// These two look at every row, so they don't depend on an index.
pub spec fn was_raised_again(problems: Problems, id: Str) -> Bool {
  any later_id: Text { saved_in(problems, later_id)?.earlier_id == id }
}

pub spec fn every_open_id(problems: Problems) -> [Text] {
  claim result.all_distinct(id => id)
  claim every id: Text { result.has(id) == is_open_in(problems, id) }

  problems.entries().map(entry => entry.0).filter(id => is_open_in(problems, id))
}
