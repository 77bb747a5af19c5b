// The people who work here, and who reports to whom.
import server/store

// A form shows the message that follows a `where`.
pub type Name = Text
  where not it.is_blank() and it.char_count() <= 100, "Enter a name of up to 100 characters."

// Someone with no manager is at the top of their line. A leaver's row stays, so that their steps
// can still be credited.
pub data Person {
  name: Name,
  manager_id: Text?,
  has_left: Bool = false,
  original_name: Name? = none,  // This is set by their first rename, for steps that have no names.
}

pub fn Person.renamed(self, name: Name) -> Person {
  if name == @name {
    self
  } else {
    Person { ..self, name, original_name: @original_name else @name }
  }
}

// By account id.
pub type Chart = store.Table<Text, Person>

pub fn name_of(people: Chart, id: Str) -> Text { people.get(id)?.name else "" }

pub fn names_of(people: Chart, ids: [Text]) -> List<Text> { ids.map(id => name_of(people, id)) }

// How a step names someone, as in "Lee" or "Lee (now Lee Park)". `kept` is the name in that step.
pub fn credit(people: Chart, id: Str, kept: Text?) -> Text {
  (then, now) = (name_then(people, id, kept), name_of(people, id))
  if then == now { now } else { "{then} (now {now})" }
}

pub fn name_then(people: Chart, id: Str, kept: Text?) -> Text {
  kept else people.get(id)?.original_name else name_of(people, id)
}

pub fn manager_of(people: Chart, id: Str) -> Text? {
  // The rules in state.stet call this too, so they wouldn't notice if it skipped a level.
  claim if people.row(id) is some(person) { result == person.manager_id } else { result is none }

  (try people.get(id)).manager_id
}

pub fn works_here(people: Chart, id: Str) -> Bool {
  claim result == (people.row(id)?.has_left == false)

  people.get(id) is some(person) and not person.has_left
}

// The ids of someone's direct reports, without those who have left.
pub fn reports_of(people: Chart, id: Str) -> List<Text> {
  claim every other: Text { result.has(other) == reports_to(people.row(other), id) }

  people.all().keys().filter(other => works_here(people, other) and manager_of(people, other) == id)
}

spec fn reports_to(row: Person?, manager_id: Str) -> Bool {
  row is some(person) and not person.has_left and person.manager_id == manager_id
}

// Puts one manager's direct reports under another.
pub fn move_team(edit people: Chart, from_id: Str, to_id: Text) {
  claim people.has_same_origin(old people)
  claim every id: Text {
    people.row(id) == after_move((old people).row(id), from_id, to_id)
  }

  team = reports_of(people, from_id)
  for done, report_id in team {
    invariant every id: Text {
      was = (old people).row(id)
      people.row(id) == if team[..done].has(id) { after_move(was, from_id, to_id) } else { was }
    }

    _ = people.update(report_id, report => { report.manager_id = to_id })
  }
}

spec fn after_move(row: Person?, from_id: Str, to_id: Text) -> Person? {
  if reports_to(row, from_id) { Person { ..(try row), manager_id: to_id } } else { row }
}

// The ids of everyone above someone, from their own manager to the top. It ends even if the line
// loops, since the rule against loops relies on it.
pub fn line_above(people: Chart, id: Str) -> List<Text> {
  claim result.first() == manager_of(people, id)
  claim every i in 1..result.size { manager_of(people, result[i - 1]) == result[i] }
  claim if result.last() is some(top) {
    manager_of(people, top) is none or result.size == people.size()
  }

  var line = List<Text>(), next = manager_of(people, id)
  for done in 0..people.size() {
    invariant line.size == done and next == manager_of(people, line.last() else id)

    manager_id = copy (next else break)
    next = manager_of(people, manager_id)
    line.push(manager_id)
  }

  line
}
