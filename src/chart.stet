// The people who work here, and who reports to whom.
import server/store

// A form shows the message that follows a `where`.
pub type Name = Text
  where not it.is_blank() and it.char_count() <= 100, "Enter a name of up to 100 characters."

// Someone with no manager is at the top of their line. A leaver's row stays, so that what they
// wrote keeps their name.
pub data Person { name: Name, manager_id: Text?, has_left: Bool = false }

// By account id.
pub type Chart = store.Table<Text, Person>

pub fn name_of(people: Chart, id: Str) -> Text { people.get(id)?.name else "" }

pub fn names_of(people: Chart, ids: [Text]) -> List<Text> { ids.map(id => name_of(people, id)) }

pub fn manager_of(people: Chart, id: Str) -> Text? { (try people.get(id)).manager_id }

pub fn works_here(people: Chart, id: Str) -> Bool {
  people.get(id) is some(person) and not person.has_left
}

// The ids of someone's direct reports, without those who have left.
pub fn reports_of(people: Chart, id: Str) -> List<Text> {
  people.all().keys().filter(other => works_here(people, other) and manager_of(people, other) == id)
}

// The ids of everyone above someone, from their own manager to the top. It ends even if the line
// loops, since the rule against loops relies on it.
pub fn line_above(people: Chart, id: Str) -> List<Text> {
  var line = List<Text>(), next = manager_of(people, id)
  for _ in 0..people.size() {
    manager_id = copy (next else break)
    next = manager_of(people, manager_id)
    line.push(manager_id)
  }

  line
}
