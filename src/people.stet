// What a director does to people's accounts and reporting lines.
//
// Nothing here sets a password or an address, since whoever can do that can sign in as anyone, and
// confirm a fix in their name. People choose their own passwords, by a link that's mailed to them.
import calls { Edit, Seen }
import server/backend { After, Staff, Tx }
import server/members
import ./account_mail { CanSend }
import ./chart { Person }
import ./roles { Role }
import ./state { database, State }

pub type Name = chart.Name

// If the role went to whoever came first, a stranger could take over a new server. If no director
// can sign in, a new DIRECTOR_EMAIL adds another.
pub fn add_first_director() {
  members.add_admin_from_env_with(
    "DIRECTOR_EMAIL",
    "DIRECTOR_PASSWORD",
    database,
    Role.director.rank(),
    (draft, director) => {
      if not roles.is_director(draft.tx.role) { panic("this change is made as the new director") }
      draft.state.people.insert(director.id, Person { name: "Director", manager_id: none })
    },
  )
}

pub data Details { name: Name, manager_id: Text? }

pub fn Details.new(person: Person) -> Details {
  Details { name: person.name, manager_id: person.manager_id }
}

pub data Colleague {
  key id: Text,
  details: Details,
  email: Text,
  is_director: Bool,
  is_invited: Bool,
  has_left: Bool,
  is_me: Bool,
}

export query list(director: Staff) -> List<Colleague> {
  database.members().list().items.filter_map(member => {
    person = try database.state().people.get(member.id)
    Colleague {
      id: member.id,
      details: Details(person),
      email: member.name,
      is_director: roles.is_director(member.role),
      is_invited: member.invited,
      has_left: person.has_left,
      is_me: member.id == director.id,
    }
  })
}

// Adds someone under a manager, mails them a link, and returns their id. Checking the mail settings
// needs a port, which a transaction can't use. So this returns `After`, and Invitation's `save` is
// the transaction.
export mutation invite(
  _: Staff,
  name: Name,
  email: Text,
  manager_id: Text,
) -> After<Invitation, Text> {
  After(Invitation { mail: account_mail.check_can_send(), name, email, manager_id })
}

data Invitation { mail: CanSend, name: Name, email: Text, manager_id: Text }

Invitation is backend.Change {
  fn save(self, director: Staff, edit db: State, edit tx: Tx) -> Text {
    check_can_manage(db, @manager_id)
    if tx.members.by_name(@email) is not none {
      fail calls.invalid("Someone here already has that address.", field: "email")
    }

    id = @mail.invite(director, edit tx, @email)
    db.people.insert(id, Person { name: @name, manager_id: @manager_id })
    id
  }
}

// Problems stay on the desks where they are. Only their next climb follows the new line.
export mutation update(
  _: Staff,
  edit db: State,
  edit tx: Tx,
  id: Text,
  change: Edit<Details>,
) -> Details {
  saved = present(db, id)
  details = change.over(Details(saved))
  check_line(db, tx, id, details.manager_id)
  db.people.put(id, Person { ..saved.renamed(details.name), manager_id: details.manager_id })
  details
}

// This is for a person who has been dragged in the chart. `seen` is how it showed them.
export mutation move(
  _: Staff,
  edit db: State,
  edit tx: Tx,
  id: Text,
  seen: Seen<Details>,
  manager_id: Text?,
) {
  saved = present(db, id)
  seen.check_unchanged(Details(saved))
  check_line(db, tx, id, manager_id)
  db.people.put(id, Person { ..saved, manager_id })
}

// Nobody can change their own role, so a director is always left.
export mutation set_director(
  director: Staff,
  edit db: State,
  edit tx: Tx,
  id: Text,
  is_director: Bool,
) {
  if present(db, id).manager_id is none and not is_director { fail needs_manager() }
  role = if is_director { Role.director } else { Role.member }
  members.set_role(edit tx, id, role.rank(), members.as_staff(director), database)
}

pub fn present(db: State, id: Str) -> Person {
  if db.people.get(id) is some(person) and not person.has_left { return person }
  fail calls.not_found("They no longer work here.")
}

fn check_line(db: State, tx: Tx, id: Str, new_manager_id: Text?) {
  manager_id = new_manager_id else {
    if roles.is_director(tx.members.get(id)?.role else 0) { return }
    fail needs_manager()
  }

  check_can_manage(db, manager_id)
  if manager_id == id or chart.line_above(db.people, manager_id).has(id) {
    fail calls.invalid(
      "Nobody can report to themselves, or to someone below them.",
      field: "manager_id",
    )
  }
}

fn needs_manager() -> calls.CallError {
  calls.invalid("Everyone but a director has to report to someone.")
}

fn check_can_manage(db: State, manager_id: Str) {
  if not chart.works_here(db.people, manager_id) {
    fail calls.invalid("Choose a manager who still works here.", field: "manager_id")
  }
}
