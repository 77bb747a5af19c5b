// Signing in, and a person's own account.
import server/backend { Password, Session, User }
import ./chart
import ./roles
import ./state { database, State }

// `line` has the names of the people above them, starting with their own manager.
pub data Me { name: Text, is_director: Bool, line: List<Text> }

export query me(user: User, db: State) -> Me {
  Me {
    name: chart.name_of(db.people, user.id),
    is_director: roles.is_director(user.role),
    line: chart.names_of(db.people, chart.line_above(db.people, user.id)),
  }
}

export mutation sign_in(edit session: Session, email: Text, password: Password) by anyone {
  safe to repeat

  backend.sign_in(edit session, email, password, database)
}

export mutation change_password(
  edit session: Session,
  user: User,
  old_password: Password,
  new_password: Password,
) {
  backend.change_password(edit session, user, old_password, new_password, database, (_, _) => {})
}
