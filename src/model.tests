// Plays random weeks at a small company, on the server and on a plain model, and compares what each
// person is shown. The model is written from NOTES.md. It notes each week's roll-up as it goes,
// where the server works that out afterward.
import random
import time { Date }
import server/scenarios { TestClient, checkpoint, kill, start, wait }
import ../share/steps { Action, Stage }
import ./access { Link }
import ./account
import ./helpers {
  act, bring_back, company, mail_since, march, put_under, rename, roof, see_out, signed_in,
  to_manager,
}
import ./main { play }
import ./overview
import ./problems
import ./promises { Promise }
import ./roll_up { Section }

table Who  | title: Str {
  director | "Director"
  hana     | "Hana"
  lee      | "Lee"
  ann      | "Ann"
}

// Someone, and what they were called at the time.
data Named { who: Who, name: Text }

data Case {
  id: Text,
  author: Who,
  holder: Who,
  hurts_on: Int,  // in days since the scene began
  report: Text,
  wording: Text,
  wording_before: Text,           // before its last step, other than a note
  bylines: List<(Named, Named)>,  // each step's writer and holder
  desks: List<Named>,             // each that it has reached, including its holder's
  stage: Stage = :waiting,
  promise: Int? = none,
  has_move_left: Bool = false,
  undecided_from: Int,
  earlier: Int? = none,  // These two are positions among the cases.
  later: Int? = none,
  has_fix_moved: Bool = false,                        // since it was reported
  departures: List<(Who, Action)> = [],               // each desk that it has left, and how
  passed_this_week: List<(Who, Text, Section)> = [],  // with the wording that each had
  moved_this_week: Bool = true,
}

type Summary = List<(Text, Section, Text, Promise?, Bool)>

data Model {
  managers: Map<Who, Who>,
  new_names: Map<Who, Text> = Map(),
  leavers: Set<Who> = Set(),
  cases: List<Case> = [],
  today: Int = 0,
  past_weeks: List<(Who, Int, Summary)> = [],
}

type Event =
  | raise(Who, days: Int, earlier: Int?)
  | step(Who, position: Int, Action)
  | promise(Who, position: Int, Action, day: Int)
  | move(Who, under: Who)
  | rename(Who, like: Who)
  | leave(Who)
  | come_back(Who)
  | pass_days(Int)

fn date(day: Int) -> Date { march(1).plus_days(day) else panic("a scene is short") }

// ## The model

fn Model.present(self) -> List<Who> { Who.all.filter(who => not @leavers.has(who)) }

fn Model.line(self, who: Who) -> List<Who> {
  manager = @managers.get(who) else return []
  [manager] + @line(manager)
}

fn Model.name(self, who: Who) -> Text { @new_names.get(who) else who.title }

fn Model.named(self, who: Who) -> Named { Named { who, name: @name(who) } }

fn Model.credit(self, then: Named) -> Text {
  if @name(then.who) == then.name { then.name } else { "{then.name} (now {@name(then.who)})" }
}

fn Model.is_overdue(self, case: Case) -> Bool { case.stage is :waiting and @today > case.hurts_on }

fn Model.is_missed(self, case: Case) -> Bool {
  case.stage is :owned and case.promise is some(day) and @today > day
}

fn Model.is_stalled(self, case: Case) -> Bool {
  @is_missed(case) or (@is_overdue(case) and @today - case.undecided_from >= 7)
}

fn Model.promise(self, case: Case) -> Promise? {
  day = try case.promise
  Promise {
    day: date(day),
    days_after_date: if day > case.hurts_on { day - case.hurts_on } else { 0 },
    is_missed: @is_missed(case),
  }
}

fn Model.may_promise(self, case: Case, day: Int) -> Bool {
  case.promise != day and day >= @today and (day <= @today + 30 or day <= case.hurts_on)
}

fn Case.has_reached(self, who: Who) -> Bool { @desks.any(it => it.who == who) }

fn Model.may_read(self, who: Who, case: Case) -> Bool {
  case.author == who
    or case.has_reached(who)
    or (who is :director and (@is_overdue(case) or @is_missed(case)))
}

fn Case.may_come_back(self, who: Who) -> Bool {
  who == @author and @stage is :fixed | :withdrawn | :unconfirmed and @later is none
}

// What someone is told of a linked problem.
type Told = nothing | that_it_exists | all(id: Text, Stage)

fn Model.told(self, who: Who, position: Int?) -> Told {
  other = @cases[position else return :nothing]
  if @may_read(who, other) { return :all(other.id, other.stage) }
  if who is :director { :that_it_exists } else { :nothing }
}

fn Model.choices(self, who: Who, case: Case) -> List<Action> {
  if case.stage is :fixed | :withdrawn | :unconfirmed { return [] }
  Action.all.filter(action => match (action, case.stage) {
    (:own, :waiting) | (:report_fix, :owned) => who == case.holder
    (:pass_up, :waiting | :owned) => who == case.holder and @managers.has(who)
    (:send_up, _) => who == case.author and @is_stalled(case) and @managers.has(case.holder)
    (:move_promise, :owned) => who == case.holder and case.has_move_left and not @is_missed(case)
    (:close_unconfirmed, :fix_reported) => who == case.holder and @leavers.has(case.author)
    (:confirm_fix, :owned | :fix_reported) | (:dispute_fix, :fix_reported) => who == case.author
    (:withdraw, _) => who == case.author
    (:add_note, _) => who == case.author or who == case.holder
    else => false
  })
}

fn Model.take_step(edit self, writer: Who, position: Int, action: Action, words: Str) {
  was_with = @cases[position].holder
  holder =
    @named(if action is :pass_up | :send_up | :hand_on { @line(was_with)[0] } else { was_with })
  @cases[position].bylines.push((@named(writer), holder))
  @cases[position].record(action, words, holder)
  if action is :pass_up | :send_up | :hand_on | :dispute_fix {
    @cases[position].undecided_from = @today
  }
}

fn Case.record(edit self, action: Action, words: Str, holder: Named) {
  if action is :add_note { return }
  @moved_this_week = true
  @wording_before = @wording
  if action is :pass_up | :send_up | :hand_on {
    @desks.push(holder)
    @departures.push((@holder, action))
    @passed_this_week.push(
      (
        @holder,
        @wording,
        match action {
          :pass_up => :passed_up
          :send_up => :sent_up
          else => :moved_on_leaving
        },
      )
    )
    @holder = holder.who
  }

  if action is :pass_up | :send_up | :hand_on | :confirm_fix | :withdraw | :close_unconfirmed {
    @promise = none
  }

  if action is :pass_up { @wording = words.trim() }
  if action is :report_fix | :hand_on { @has_fix_moved = action is :hand_on }
  @stage = match action {
    :hand_on if @stage is :fix_reported => :fix_reported
    :dispute_fix if @has_fix_moved => :waiting
    :own | :move_promise | :dispute_fix => :owned
    :report_fix => :fix_reported
    :confirm_fix => :fixed
    :withdraw => :withdrawn
    :close_unconfirmed => :unconfirmed
    else => :waiting
  }
}

fn Model.this_week(self, who: Who) -> Summary {
  var lines: Summary = []
  for case in @cases.sorted_by(it => it.hurts_on) {
    is_marked = @told(who, case.earlier) is not :nothing
    if case.holder == who {
      section: Section = match case.stage {
        :waiting => :undecided
        :fix_reported if case.has_fix_moved => :inherited
        :owned | :fix_reported => :owned
        else => :closed
      }

      if section is not :closed or case.moved_this_week {
        lines.push((case.id, section, case.wording_before, @promise(case), is_marked))
      }
    } else if case.passed_this_week.last_where(it => it.0 == who) is some((_, given, section)) {
      lines.push((case.id, section, given, @promise(case), is_marked))
    }

    is_open = case.stage is :waiting | :owned | :fix_reported
    if case.author == who and (is_open or case.moved_this_week) {
      lines.push((case.id, :own_problem, case.report, @promise(case), is_marked))
    }
  }

  lines
}

// On a Monday, everyone whose move it is gets one mail.
fn Model.reminders(self) -> List<Text> {
  @present().filter_map(who => {
    if @cases.any(it => it.holder == who and it.stage is :waiting | :owned | :fix_reported) {
      return "{who.name}: Your weekly roll-up has open problems: https://app.example/roll-up"
    }

    choices = @cases.flat_map(case => @choices(who, case))
    to_do = match (choices.has(:dispute_fix), choices.has(:send_up)) {
      (true, true) => "have a fix to confirm, and can send a stalled problem up"
      (true, false) => "have a fix to confirm"
      (false, true) => "can send a stalled problem up"
      (false, false) => return none
    }

    Text("{who.name}: Weekly reminder: you {to_do}: https://app.example/raised")
  })
}

// Everything that could happen next, in groups that are equally likely. Steps that keep a problem
// open come up most, so that it has a long life.
fn Model.possible(self) -> List<List<Event>> {
  var raises = List<Event>(), moves = List<Event>(), ends = List<Event>(), lines = List<Event>()
  var sends = List<Event>(), repeats = List<Event>()
  for who in @present() {
    for position, case in @cases {
      if case.may_come_back(who) and @cases.size < 7 {
        for days in [0, 9] { repeats.push(:raise(who, days, position)) }
      }

      for action in @choices(who, case) {
        edit group = if action is :confirm_fix | :withdraw | :add_note { ends } else { moves }
        if action is :own | :move_promise {
          for days in [-1, 0, 0, 1, 2, 5, 30, 31] {
            group.push(:promise(who, position, action, @today + days))
          }
        } else if action is :send_up {
          sends.push(:step(who, position, action))
        } else {
          for _ in 0..6 { group.push(:step(who, position, action)) }
        }
      }
    }

    if who is :director { continue }
    for days in [0, 2, 9, 40] {
      if @cases.size < 4 { raises.push(:raise(who, days, none)) }
    }

    lines.push(:leave(who))
    for other in @present() { lines.push(:move(who, other)) }
  }

  renames = @present().flat_map(who => Who.all.map(other => Event.rename(who, other)))
  returns = Who.all.filter(who => @leavers.has(who)).map(who => Event.come_back(who))
  waits = [1, 3, 6].map(days => Event.pass_days(days))
  [
    raises,
    repeats,
    repeats,
    moves,
    moves,
    moves,
    moves,
    sends,
    sends,
    ends,
    lines,
    lines,
    renames,
    returns,
    waits,
    waits,
  ].filter(it => not it.is_empty())
}

// ## Playing it on both

fn happen(edit model: Model, edit clients: List<TestClient>, event: Event) {
  director = copy clients[Int(Who.director)]
  match event {
    :raise(author, days, earlier) => {
      (report, hurts_on) = (Text("{roof}, says {author.title}"), model.today + days)
      client = clients[Int(author)]
      earlier_id = earlier.map(position => model.cases[position].id)
      id = client.send(
        Server.problems.raise(to_manager(client), report, date(hurts_on), earlier_id)
      )
      if earlier is some(position) { model.cases[position].later = model.cases.size }
      holder = model.line(author)[0]
      model.cases.push(Case {
        id,
        author,
        holder,
        hurts_on,
        report,
        wording: report,
        wording_before: report,
        bylines: [(model.named(author), model.named(holder))],
        desks: [model.named(holder)],
        undecided_from: model.today,
        earlier,
      })
    }
    :step(who, position, action) => {
      case = model.cases[position]
      words = Text(case.wording.first_bytes(case.wording.size - 1))
      act(clients[Int(who)], case.id, action, words: words)
      model.take_step(who, position, action, words)
    }
    :promise(who, position, action, day) => {
      case = copy model.cases[position]
      if model.may_promise(case, day) {
        act(clients[Int(who)], case.id, action, day: date(day))
        model.take_step(who, position, action, "Noted")
        model.cases[position].promise = day
        model.cases[position].has_move_left = action is :own
      } else {
        expect act(clients[Int(who)], case.id, action, day: date(day)) fails e
          and e.field == "promised_for"
      }
    }
    :move(who, under) => if under == who or model.line(under).has(who) {
      expect put_under(director, who.title, under.title) fails e and e.kind is :invalid
    } else {
      put_under(director, who.title, under.title)
      model.managers[who] = under
    }
    :rename(who, like) => {
      rename(director, who.title, like.title)
      model.new_names[who] = like.title
    }
    :leave(who) => {
      see_out(director, who.title)
      manager = model.line(who)[0]
      for position, case in copy model.cases {
        if case.holder == who and case.stage is :waiting | :owned | :fix_reported {
          model.take_step(:director, position, :hand_on, "")
        }
      }

      for other in model.present() {
        if model.managers.get(other) == who { model.managers[other] = manager }
      }

      model.leavers.add(who)
    }
    :come_back(who) => {
      bring_back(director, who.title)
      clients[Int(who)] = signed_in(who.name)
      if model.leavers.has(model.line(who)[0]) { model.managers[who] = :director }
      model.leavers.swap_remove(who)
    }
    :pass_days(days) => {
      var due = List<Text>()
      for _ in 0..days {
        model.end_day()
        if model.today % 7 == 0 { due.append(model.reminders()) }
      }

      since = checkpoint()
      wait(24h * days)
      reminders = mail_since(since).filter(mail => mail.lower_ascii().contains("weekly"))
      expect reminders.sorted() == due.sorted()

      // A scene can outlast a session.
      for who in model.present() { clients[Int(who)] = signed_in(who.name) }
    }
  }
}

fn Model.end_day(edit self) {
  if @today % 7 == 6 {
    for who in Who.all { @past_weeks.push((who, @today, @this_week(who))) }
    for edit case in @cases {
      case.passed_this_week.clear()
      case.moved_this_week = false
    }
  }

  @today += 1
}

fn roll_up_for(client: TestClient, day: Int) -> Summary {
  client.send(Server.roll_up.for_week(date(day))).items
    .map(it => (it.id, it.section, it.words, it.promise, it.was_raised_before))
}

fn expect_same_lists(model: Model, who: Who, client: TestClient) {
  cases = model.cases.sorted_by(it => it.hurts_on)
  me = client.send(Server.account.me())
  expect me.line == model.line(who).map(it => model.name(it))
  expect me.to_decide == cases.count(it => it.holder == who and it.stage is :waiting)
  expect me.to_confirm == cases.count(it => it.author == who and it.stage is :fix_reported)
  expect client.send(Server.problems.raised()).map(it => it.id)
    == cases.filter(it => it.author == who).map(it => it.id)
  expect client.send(Server.problems.received()).map(it => it.id)
    == cases.filter(it => it.has_reached(who)).map(it => it.id)
  expect roll_up_for(client, model.today) == model.this_week(who)
  if who is :director {
    whole = client.send(Server.overview.whole())
    missed = cases.filter(it => model.is_missed(it)).sorted_by(it => it.promise else 0)
    expect whole.missed.map(it => it.promise) == missed.map(it => model.promise(it))
    expect whole.missed.map(it => it.id).sorted() == missed.map(it => it.id).sorted()
    expect whole.total.missed == missed.size
  }
}

fn expect_same_story(model: Model, who: Who, client: TestClient, case: Case) {
  reading = Server.problems.story(case.id)
  if not model.may_read(who, case) {
    expect client.send(reading) fails e and e.kind is :not_found
    return
  }

  story = client.send(reading)
  card = story.card
  expect story.choices.map(it => it.action) == model.choices(who, case)
  expect story.trail.map(it => (it.writer, it.holder))
    == case.bylines.map(it => (model.credit(it.0), model.credit(it.1)))
  expect story.trail.map(it => it.is_by_author) == case.bylines.map(it => it.0.who == case.author)
  expect card.raised_by == model.credit(case.bylines[0].0)
  expect (card.author, card.holder, card.stage)
    == (model.name(case.author), model.name(case.holder), case.stage)
  expect card.words == if who == case.author { case.report } else { case.wording }
  expect card.days_left == case.hurts_on - model.today and card.is_overdue == model.is_overdue(case)
  expect card.days_undecided
    == if model.is_overdue(case) { some(model.today - case.undecided_from) } else { none }
  expect card.can_send_up == model.choices(who, case).has(:send_up)
  last_left = case.departures.last_where(it => it.0 == who).map(it => it.1)
  expect card.left_me_by == if case.holder == who { none } else { last_left }
  expect card.has_author_left
    == (model.leavers.has(case.author) and case.stage is :waiting | :owned | :fix_reported)
  expect card.promise == model.promise(case)
  expect card.desks_passed == case.desks[..case.desks.size - 1].map(it => model.credit(it))
  expect card.desks_above == model.line(case.holder).map(it => model.name(it))
  expect (story.why_not_again is none) == case.may_come_back(who)
  expect told_by(story.earlier) == model.told(who, case.earlier)
  expect told_by(story.later) == model.told(who, case.later)
  expect card.was_raised_before == (model.told(who, case.earlier) is not :nothing)
}

fn told_by(link: Link?) -> Told {
  match link {
    some(:readable(id, stage, _, _)) => :all(id, stage)
    some(:unreadable) => :that_it_exists
    none => :nothing
  }
}

test "the server agrees with a plain model of the company" (seed: u16) with scenarios {
  set_time_limit(5m)
  play(() => {
    _ = company()
    var clients = Who.all.map(who => signed_in(who.name)), rng = random.new(seed)
    var model = Model {
      managers: Map.of([Who.hana, :lee, :ann], who => (who, Who.all[Int(who) - 1])),
    }

    for _ in 0..44 {
      groups = model.possible()
      events = groups[rng.below(groups.size)]
      happen(edit model, edit clients, events[rng.below(events.size)])
      for who in model.present() {
        expect_same_lists(model, who, clients[Int(who)])
        for case in model.cases { expect_same_story(model, who, clients[Int(who)], case) }
      }
    }

    // Nothing that has happened since, even a restart, changes an earlier week.
    kill()
    start([])
    for (who, day, summary) in model.past_weeks {
      if not model.leavers.has(who) { expect roll_up_for(clients[Int(who)], day) == summary }
    }
  })
}
