// Signing in, and a person's own account.
import server/backend { Now, Password, ServerZone, Session, User }
import ./access
import ./chart
import ./roles
import ./state { database, State }

pub data Me {
  name: Text,
  is_director: Bool,
  line: List<Text>,  // These are the people above them, starting with their own manager.
  manager_id: Text?,
  has_desk: Bool,
  has_raised: Bool,
  to_decide: Int,
  to_confirm: Int,
}

export query me(user: User, db: State, now: Now, zone: ServerZone) -> Me {
  claim if succeeds { result.manager_id == db.people.row(user.id)?.manager_id }

  // The id that a report sends back is that of the person whom its form names.
  claim if succeeds and result.manager_id is some(id) {
    result.line.first() == (db.people.row(id)?.name else "")
  }

  involving = access.involving(db, access.viewer(user, now, zone)).map(filed => filed.problem)
  Me {
    name: chart.name_of(db.people, user.id),
    is_director: roles.is_director(user.role),
    line: chart.names_of(db.people, chart.line_above(db.people, user.id)),
    manager_id: chart.manager_of(db.people, user.id),
    // Someone whose team has been moved away may still have its problems.
    has_desk: involving.any(it => it.has_reached(user.id))
      or not chart.reports_of(db.people, user.id).is_empty(),
    has_raised: involving.any(it => it.author_id == user.id),
    to_decide: involving.count(it => it.holder_id() == user.id and it.stage() is :waiting),
    to_confirm: involving.count(it => it.author_id == user.id and it.stage() is :fix_reported),
  }
}

export mutation sign_in(edit session: Session, email: Text, password: Password) by anyone {
  safe to repeat

  backend.sign_in(edit session, email, password, database)
}

export mutation change_password(
  edit session: Session,
  user: User,
  old_password: Password,
  new_password: Password,
) {
  backend.change_password(edit session, user, old_password, new_password, database, (_, _) => {})
}
