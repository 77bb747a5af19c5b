// These tests break each rule on purpose. The mutations never do, so nothing else would notice if a
// rule were weakened or removed. The sections follow the subjects of `State.rules`.
import time
import ./chart { Person }

// Ann and Bo report to Lee, who reports to Hana, who reports to Dee, the director. Lee has a
// problem of Ann's to decide on.
fn sample_state() -> State {
  var sample = State {}
  place(edit sample, "dee", none)
  for (id, manager_id) in [("hana", "dee"), ("lee", "hana"), ("ann", "lee"), ("bo", "lee")] {
    place(edit sample, id, manager_id)
  }

  save(edit sample, raised("ann", "lee"))
  sample
}

fn place(edit db: State, id: Str, manager_id: Text?) {
  db.people.put(id, Person { name: "Someone", manager_id })
}

fn see_out(edit db: State, id: Str) {
  _ = db.people.update(id, person => { person.has_left = true })
}

fn name_in_sample(id: Str) -> Text {
  if id.is_empty() { "" } else { "Someone" }
}

fn step(action: Action, by_id: Text, holder_id: Text, stage: Stage, words: Text = "Leak") -> Step {
  (by_name, holder_name) = (name_in_sample(by_id), name_in_sample(holder_id))
  is_promised = holder_id == "lee" and stage is :owned | :fix_reported
  promised_for = if is_promised { some(day(5)) } else { none }
  at = Moment.epoch()
  Step { action, by_id, at, words, holder_id, stage, by_name, holder_name, promised_for }
}

fn day(number: Int) -> time.Date { time.date(Moment.epoch() + 24h * number) }

fn raised(author_id: Text, holder_id: Text, stage: Stage = :waiting) -> Problem {
  first = step(:raise, author_id, holder_id, stage, words: "The roof leaks")
  Problem { author_id, hurts_on: time.date(Moment.epoch()), trail: [first] }
}

fn save(edit db: State, saved: Problem, id: Str = "roof") {
  db.problems.put(id, Private(saved.author_id, saved))
}

fn roof(db: State) -> Problem {
  copy opened(db.problems.get("roof") else panic("no such problem"))
}

// Adds a step with none of the mutations' checks.
fn force(edit db: State, added: Step) { db.add_step("roof", roof(db), added) }

fn sent(by_id: Text, holder_id: Text = "hana", stage: Stage = :waiting) -> Step {
  Step {
    ..step(:send_up, by_id, holder_id, stage, words: "Nobody has looked at it"),
    from_name: "Someone",
  }
}

// Lee leaves, and his problem goes to Hana at this stage.
fn hand_on(edit db: State, stage: Stage) {
  force(edit db, step(:hand_on, "dee", "hana", stage))
  for id in ["ann", "bo"] { place(edit db, id, "hana") }
  see_out(edit db, "lee")
}

// `from` is the stage that the problem has reached on Lee's desk.
fn rule_against(added: Step, from: Stage = :waiting) -> Text {
  broken_rule(added.by_id, db => force(edit db, added), before: sample_at(from))
}

fn sample_at(stage: Stage) -> State {
  var sample = sample_state()
  if stage is not :waiting { force(edit sample, step(:own, "lee", "lee", :owned)) }
  if stage is :fix_reported { force(edit sample, step(:report_fix, "lee", "lee", stage)) }
  sample
}

// Returns the name of the first rule that this edit would break, or "" if it breaks none.
fn broken_rule(user_id: Str, make_edit: fn(edit State), before: State = sample_state()) -> Text {
  role = if user_id == "dee" { Role.director } else { Role.member }
  var after = copy before, tx = saved_state.fake_tx(user_id, Moment.epoch(), role.rank())
  make_edit(edit after)
  first_broken(before, after, edit tx)
}

fn first_broken(before: State, after: State, edit tx: saved_state.Tx) -> Text {
  saved_state.run_rules(before, after, edit tx)
  "{(tx.broken_rule else return "").text()}"
}

const wrong_person = "a step is taken only by the person it's for"
const wrong_stage = "a step is taken only at the stage it's for"

// ## People

test "only a director can change the reporting lines" {
  expect broken_rule("dee", db => place(edit db, "ann", "hana")) == ""
  expect broken_rule(each("ann", "lee", "hana", ""), db => place(edit db, "ann", "hana"))
    == "only a director can change the reporting lines"
}

test "nobody comes back as a director" {
  (role, rule) = each((Role.member, ""), (Role.director, "nobody comes back as a director"))
  var tx = saved_state.fake_tx("dee", Moment.epoch(), Role.director.rank())
  id = members.add_account(edit tx, "cy", members.no_password(), database).id
  members.set_role(edit tx, id, role.rank(), members.allowed_by_app(), database)

  var after = sample_state()
  place(edit after, id, "dee")
  var before = copy after
  see_out(edit before, id)
  expect first_broken(before, after, edit tx) == rule
}

// ## History

test "no problem is ever removed" {
  expect broken_rule(each("ann", "lee", "dee"), db => db.problems.remove("roof"))
    == "no problem is ever removed"
}

test "passing a problem up can't reset its date" {
  rule = broken_rule("lee", db => {
    force(edit db, step(:pass_up, "lee", "hana", :waiting))
    save(edit db, Problem { ..roof(db), hurts_on: time.date(Moment.epoch() + 24h) })
  })

  expect rule == "a problem's date never changes"
}

test "a manager can't alter the words below, or whose they are" {
  (author_id, words) = each(("ann", "The roof is a little damp"), ("bo", "The roof leaks"))
  trail = [step(:raise, "ann", "lee", :waiting, words: words), step(:own, "lee", "lee", :owned)]
  expect broken_rule("lee", db => save(edit db, Problem { ..roof(db), author_id, trail }))
    == "what's been written is never changed"
}

test "a closed problem stays closed" {
  var closed = sample_state()
  force(edit closed, step(:withdraw, "ann", "lee", each(Stage.fixed, :withdrawn, :unconfirmed)))
  reopening = step(:add_note, "ann", "lee", :waiting)
  expect broken_rule("ann", db => force(edit db, reopening), before: closed)
    == "a closed problem stays closed"
}

test "a step can't be dated into another week" {
  (rule, at) = ("a step is dated when it's taken", Moment.epoch() + 168h)
  expect rule_against(Step { ..step(:own, "lee", "lee", :owned), at }) == rule
  first = Step { ..step(:raise, "bo", "lee", :waiting), at }
  expect broken_rule(
    "bo",
    db => save(edit db, Problem { ..raised("bo", "lee"), trail: [first] }, id: "new"),
  ) == rule
}

// ## Names

test "nobody writes in someone else's name" {
  expect broken_rule("lee", db => force(edit db, step(:add_note, "ann", "lee", :waiting)))
    == "nobody writes in someone else's name"
}

test "a step has its writer's and its holder's names" {
  (rule, name) = ("a step has its writer's and its holder's names", each(some(Text("Ann")), none))
  passing = step(:pass_up, "lee", "hana", :waiting)
  expect rule_against(Step { ..passing, by_name: name }) == rule
  expect rule_against(Step { ..passing, holder_name: name }) == rule
  var unsigned = raised("bo", "lee")
  unsigned.trail[0].by_name = name
  expect broken_rule("bo", db => save(edit db, unsigned, id: "new")) == rule
}

test "a send up names the desk that it left" {
  expect rule_against(Step { ..sent("ann"), from_name: each(some(Text("Ann")), none) })
    == "a send up names the desk that it left"
}

test "nobody's original name is lost" {
  lee = sample_state().people.get("lee") else never
  expect broken_rule("dee", db => db.people.put("lee", lee.renamed("Ann").renamed("Al"))) == ""
  for careless in [Person { ..lee, name: "Ann" }, Person { ..lee, original_name: "Ann" }] {
    expect broken_rule("dee", db => db.people.put("lee", careless))
      == "nobody's original name is lost"
  }
}

// ## Links

fn sample_closed(stage: Stage = :withdrawn) -> State {
  var sample = sample_state()
  force(edit sample, step(:withdraw, "ann", "lee", stage))
  sample
}

fn save_linked(edit db: State, author_id: Text, earlier_id: Text = "roof", id: Str = "again") {
  save(edit db, Problem { ..raised(author_id, "lee"), earlier_id }, id: id)
}

test "a link is never added later, changed or dropped" {
  (was, now): (Text?, Text?) = each((none, "door"), ("door", "van"), ("door", none))
  var sample = sample_state()
  save(edit sample, Problem { ..roof(sample), earlier_id: was })
  noting = step(:add_note, "ann", "lee", :waiting)
  expect broken_rule("ann", db => force(edit db, noting), before: sample) == ""
  rule = broken_rule("ann", before: sample, db => {
    db.add_step("roof", Problem { ..roof(db), earlier_id: now }, noting)
  })

  expect rule == "a link never changes"
}

test "only its author raises a problem again, once it has closed" {
  rule = "only its author raises a problem again, once closed"
  closed = sample_closed(each(Stage.fixed, :withdrawn, :unconfirmed))
  expect broken_rule("ann", db => save_linked(edit db, "ann"), before: closed) == ""
  expect broken_rule("bo", db => save_linked(edit db, "bo"), before: closed) == rule
  for earlier_id in ["nothing", "again"] {
    expect broken_rule("ann", db => save_linked(edit db, "ann", earlier_id), before: closed) == rule
  }

  for stage in [Stage.waiting, :owned, :fix_reported] {
    expect broken_rule("ann", db => save_linked(edit db, "ann"), before: sample_at(stage)) == rule
  }
}

test "a problem is raised again only once, even within one change" {
  rule = "a problem is raised again only once"
  var sample = sample_closed()
  twice = broken_rule("ann", before: sample, db => {
    for id in ["second", "third"] { save_linked(edit db, "ann", id: id) }
  })

  expect twice == rule
  save_linked(edit sample, "ann", id: "second")
  expect broken_rule("ann", db => save_linked(edit db, "ann"), before: sample) == rule
}

test "raising a problem again can't add to the earlier one's trail" {
  rule = broken_rule("ann", before: sample_closed(), db => {
    save_linked(edit db, "ann")
    force(edit db, step(:add_note, "ann", "lee", :withdrawn))
  })

  expect rule == "a closed problem stays closed"
}

// ## Desks

test "a problem starts undecided with its author's manager" {
  expect broken_rule("bo", db => save(edit db, raised("bo", "lee"), id: "new")) == ""
  wrong = each(raised("bo", "hana"), raised("ann", "lee"), raised("bo", "lee", stage: :owned))
  expect broken_rule("bo", db => save(edit db, wrong, id: "new"))
    == "a problem starts with its author's manager"
}

test "a problem climbs one level at a time" {
  expect rule_against(step(:pass_up, "lee", "hana", :waiting)) == ""
  expect rule_against(step(:pass_up, "lee", each("dee", "ann", "bo"), :waiting))
    == "a problem climbs one level at a time"
}

test "only its holder passes a problem up, and only with a summary" {
  by_another = step(:pass_up, each("ann", "hana", "dee"), "hana", :waiting)
  expect rule_against(each(by_another, step(:add_note, "lee", "hana", :waiting)))
    == "only its holder, its author or a leaving moves it"
}

test "only its author sends a problem up, by one level, undecided and with a reason" {
  expect rule_against(sent("ann"), from: each(Stage.waiting, :owned)) == ""
  expect rule_against(sent("ann"), from: :fix_reported) == wrong_stage
  expect rule_against(sent(each("lee", "bo", "hana", "dee")))
    == "only its holder, its author or a leaving moves it"
  expect rule_against(sent("ann", holder_id: "dee")) == "a problem climbs one level at a time"
  expect rule_against(sent("ann", holder_id: "lee"))
    == "a step changes desks just when its action says so"
  expect rule_against(sent("ann", stage: :owned))
    == "only its holder can own a problem or report a fix"
  expect rule_against(Step { ..sent("ann"), words: "" })
    == "a step that needs words has some that can be seen"
}

test "a director hands on a problem only as its holder leaves" {
  handing_on = step(:hand_on, "dee", "hana", :waiting)
  expect rule_against(handing_on) == "only its holder, its author or a leaving moves it"
  expect broken_rule("dee", db => hand_on(edit db, :waiting)) == ""
}

test "nobody can put an owned problem back to waiting on the same desk" {
  by_id = each("ann", "bo", "lee", "dee")
  expect rule_against(step(:add_note, by_id, "lee", :waiting), from: :owned)
    == "a step leaves the stage that its action says"
  expect rule_against(step(each(Action.pass_up, :hand_on), by_id, "lee", :waiting), from: :owned)
    == "a step changes desks just when its action says so"
}

// ## Stages

test "nobody is made to own a problem, or to have fixed it" {
  rule = "only its holder can own a problem or report a fix"
  stage = each(Stage.owned, :fix_reported)
  expect rule_against(step(:own, "lee", "lee", :owned)) == ""
  expect rule_against(step(:report_fix, "lee", "lee", :fix_reported), from: :owned) == ""
  expect rule_against(step(:own, each("ann", "dee"), "lee", stage)) == rule
  expect rule_against(step(:pass_up, "lee", "hana", stage)) == rule
}

test "only its author can close a problem" {
  expect rule_against(step(:confirm_fix, "ann", "lee", :fixed), from: :owned) == ""
  stage = each(Stage.fixed, :withdrawn, :unconfirmed)
  expect rule_against(step(:confirm_fix, each("lee", "dee"), "lee", stage))
    == "only its author can confirm a fix or withdraw"
}

test "a step can't read as one thing and do another" {
  rule = "a step leaves the stage that its action says"
  mislabeled = each(Action.confirm_fix, :withdraw, :close_unconfirmed, :report_fix, :raise)
  expect rule_against(step(mislabeled, "lee", "lee", each(Stage.waiting, :owned))) == rule
  expect rule_against(step(:own, "lee", "lee", :fix_reported)) == rule
  expect rule_against(step(:confirm_fix, "ann", "lee", :withdrawn), from: :owned) == rule
  expect rule_against(step(:dispute_fix, "ann", "lee", :waiting), from: :fix_reported) == rule
}

test "a trail begins with raising the problem" {
  begun = Problem { ..raised("bo", "lee"), trail: [step(:confirm_fix, "bo", "lee", :waiting)] }
  expect broken_rule("bo", db => save(edit db, begun, id: "new"))
    == "a step leaves the stage that its action says"
}

test "only its author can dispute a fix, and only one that's been reported" {
  disputing = step(:dispute_fix, "ann", "lee", :owned)
  expect rule_against(disputing, from: :fix_reported) == ""
  expect rule_against(disputing, from: :owned) == wrong_stage
  by_another = step(:dispute_fix, each("bo", "lee", "hana", "dee", ""), "lee", :owned)
  expect rule_against(by_another, from: :fix_reported) == wrong_person
}

test "only its author and its holder can add a note" {
  expect rule_against(step(:add_note, each("ann", "lee"), "lee", :waiting)) == ""
  expect rule_against(step(:add_note, each("bo", "hana", "dee", ""), "lee", :waiting))
    == wrong_person
}

test "a leaver's problem is closed only by its owner, who has reported a fix" {
  (by_id, stage, rule) = each(
    ("lee", Stage.fix_reported, ""),
    ("lee", Stage.waiting, wrong_stage),
    ("lee", Stage.owned, wrong_stage),
    ("bo", Stage.fix_reported, wrong_person),
    ("dee", Stage.fix_reported, wrong_person),
  )

  var without_ann = sample_at(stage)
  see_out(edit without_ann, "ann")
  closing = step(:close_unconfirmed, by_id, "lee", :unconfirmed)
  expect broken_rule(by_id, db => force(edit db, closing), before: without_ann) == rule
}

test "no step skips a stage or repeats one" {
  expect rule_against(step(:report_fix, "lee", "lee", :fix_reported)) == wrong_stage
  expect rule_against(step(:confirm_fix, "ann", "lee", :fixed)) == wrong_stage
  expect rule_against(step(:own, "lee", "lee", :owned), from: each(Stage.owned, :fix_reported))
    == wrong_stage
  expect rule_against(step(:pass_up, "lee", "hana", :waiting), from: :fix_reported) == wrong_stage
}

test "a reported fix awaits its author's answer, and nobody is made to own it" {
  var sample = sample_at(:fix_reported)
  expect broken_rule("dee", db => hand_on(edit db, :fix_reported), before: sample) == ""
  expect broken_rule("dee", db => hand_on(edit db, :waiting), before: sample)
    == "a reported fix awaits its author's answer"

  hand_on(edit sample, :fix_reported)
  (stage, rule) =
    each((Stage.waiting, ""), (Stage.owned, "only its holder can own a problem or report a fix"))
  disputing = step(:dispute_fix, "ann", "hana", stage)
  expect broken_rule("ann", db => force(edit db, disputing), before: sample) == rule
}

// ## Words

test "each summary is shorter than the last wording" {
  expect rule_against(step(:pass_up, "lee", "hana", :waiting, words: "The roof drips"))
    == "each summary is shorter than the last wording"
}

test "only a wording of one character goes up with no summary" {
  (given, words, rule) = each(
    ("x", "", ""),
    ("x", "x", "each summary is shorter than the last wording"),
    ("xy", "", "a step that needs words has some that can be seen"),
  )

  var sample = sample_state()
  force(edit sample, step(:pass_up, "lee", "hana", :waiting, words: given))
  passing = step(:pass_up, "hana", "dee", :waiting, words: words)
  expect broken_rule("hana", db => force(edit db, passing), before: sample) == rule
}

test "no step has more than 1,200 characters, seen or not" {
  (rule, character) = ("no step has more than 1,200 characters", each("é", "\u{200b}"))
  (longest, too_long) = ("x" + character.repeat(1_199), character.repeat(1_201))
  for added in [step(:withdraw, "ann", "lee", :withdrawn), step(:own, "lee", "lee", :owned)] {
    expect rule_against(Step { ..added, words: longest }) == ""
    expect rule_against(Step { ..added, words: too_long }) == rule
  }

  expect rule_against(step(:pass_up, "lee", "hana", :waiting, words: too_long))
    == "each summary is shorter than the last wording"
  var report = raised("bo", "lee")
  report.trail[0].words = too_long
  expect broken_rule("bo", db => save(edit db, report, id: "new")) == rule
}

test "a step that needs words has some that can be seen" {
  (rule, words) = ("a step that needs words has some that can be seen", each("", " \u{200b}"))
  expect rule_against(step(:pass_up, "lee", "hana", :waiting, words: words)) == rule
  expect rule_against(step(:own, "lee", "lee", :owned, words: words)) == rule
  expect rule_against(step(:withdraw, "ann", "lee", :withdrawn, words: "")) == ""
  blank = Problem {
    ..raised("bo", "lee"),
    trail: [step(:raise, "bo", "lee", :waiting, words: words)],
  }

  expect broken_rule("bo", db => save(edit db, blank, id: "new")) == rule
}

test "words with nothing visible are never saved" {
  added = each(step(:withdraw, "ann", "lee", :withdrawn), step(:confirm_fix, "ann", "lee", :fixed))
  expect rule_against(Step { ..added, words: "\u{200b}x" }, from: :owned) == ""
  expect rule_against(Step { ..added, words: " \u{200b}" }, from: :owned)
    == "words with nothing visible are never saved"
}

// ## Promises

const wrong_promise = "a promise changes only as its step says"

fn dated(action: Action, number: Int?, by_id: Text = "lee") -> Step {
  Step { ..step(action, by_id, "lee", :owned), promised_for: number.map(day) }
}

test "owning needs a promise, and nothing else makes one" {
  expect rule_against(Step { ..step(:own, "lee", "lee", :owned), promised_for: none })
    == wrong_promise
  expect rule_against(Step { ..step(:add_note, "ann", "lee", :waiting), promised_for: day(5) })
    == wrong_promise
  var eager = raised("bo", "lee")
  eager.trail[0].promised_for = day(5)
  expect broken_rule("bo", db => save(edit db, eager, id: "new")) == wrong_promise
}

test "no other step changes a promise or drops it" {
  (added, from) = each(
    (step(:add_note, "lee", "lee", :owned), Stage.owned),
    (step(:report_fix, "lee", "lee", :fix_reported), Stage.owned),
    (step(:dispute_fix, "ann", "lee", :owned), Stage.fix_reported),
  )

  expect rule_against(added, from: from) == ""
  expect rule_against(Step { ..added, promised_for: each(some(day(6)), none) }, from: from)
    == wrong_promise
}

test "only its owner moves a promise, to another date, for a reason, and with no fix to confirm" {
  expect rule_against(dated(:move_promise, 6), from: :owned) == ""
  expect rule_against(dated(:move_promise, each(some(5), none)), from: :owned) == wrong_promise
  expect rule_against(dated(:move_promise, 6, by_id: each("ann", "dee")), from: :owned)
    == wrong_person
  expect rule_against(dated(:move_promise, 6), from: each(Stage.waiting, :fix_reported))
    == wrong_stage
  expect rule_against(Step { ..dated(:move_promise, 6), words: "" }, from: :owned)
    == "a step that needs words has some that can be seen"
}

test "a date is given only where none was promised, and only a promise is moved" {
  expect rule_against(dated(:give_date, 6), from: :owned) == wrong_promise
  var undated = sample_state()
  force(edit undated, dated(:own, none))
  (added, rule) = each(
    (dated(:give_date, 6), ""),
    (dated(:give_date, none), wrong_promise),
    (dated(:give_date, 6, by_id: "ann"), wrong_person),
    (dated(:move_promise, 6), wrong_promise),
  )

  expect broken_rule(added.by_id, db => force(edit db, added), before: undated) == rule
}

test "a promise ends when its problem changes desks or closes" {
  added = each(step(:pass_up, "lee", "hana", :waiting), step(:confirm_fix, "ann", "lee", :fixed))
  expect rule_against(added, from: :owned) == ""
  expect rule_against(Step { ..added, promised_for: day(5) }, from: :owned) == wrong_promise
}

test "a promise is moved only once" {
  var sample = sample_at(:owned)
  force(edit sample, dated(:move_promise, 6))
  force(edit sample, dated(:add_note, 6))
  expect broken_rule("lee", db => force(edit db, dated(:move_promise, 7)), before: sample)
    == "a promise is moved only once"
}

// ## Ration

test "nobody writes more than a day's ration" {
  (count, age, rule) =
    each((99, 0h, ""), (100, 23h, "nobody writes more than a day's ration"), (100, 25h, ""))
  var busy = sample_state()
  first = Step { ..step(:raise, "lee", "hana", :waiting), at: Moment.epoch() - age }
  for n in 0..count {
    save(edit busy, Problem { ..raised("lee", "hana"), trail: [first] }, id: "{n}")
  }

  (owning, noting) = (step(:own, "lee", "lee", :owned), step(:add_note, "lee", "lee", :waiting))
  expect broken_rule("lee", db => save(edit db, raised("lee", "hana"), id: "new"), before: busy)
    == rule
  expect broken_rule("lee", db => force(edit db, noting), before: busy) == rule
  expect broken_rule("lee", db => force(edit db, owning), before: busy) == ""
  expect broken_rule("bo", db => save(edit db, raised("bo", "lee"), id: "new"), before: busy) == ""
}

// ## Invariants

test "nobody reports to themselves, directly or through others" {
  expect broken_rule("dee", db => place(edit db, "hana", each("hana", "lee", "ann")))
    == "nobody reports to themselves"
}

test "nobody reports to someone who has left, or who was never here" {
  rule = "nobody reports to someone who has left"
  expect broken_rule("dee", db => see_out(edit db, "bo")) == ""
  expect broken_rule("dee", db => see_out(edit db, "hana")) == rule
  expect broken_rule("dee", db => db.people.remove("hana")) == "nobody's original name is lost"
  expect broken_rule("dee", db => place(edit db, "ann", "nobody")) == rule
}

test "every open problem rests with someone who works here" {
  rule = broken_rule("dee", db => {
    for id in ["ann", "bo"] { place(edit db, id, "hana") }
    see_out(edit db, "lee")
  })

  expect rule == "every open problem rests with someone who works here"
}

test "a problem can't be raised with someone who has left" {
  var without_lee = sample_state()
  see_out(edit without_lee, "lee")
  expect broken_rule("bo", db => save(edit db, raised("bo", "lee"), id: "new"), before: without_lee)
    == "every open problem rests with someone who works here"
}
