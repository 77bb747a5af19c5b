// Who may see and do what. Problems are private rows, so queries and mutations can only get them
// from these functions.
import calls
import time { Date }
import server/backend { ServerZone, User }
import server/private_rows { Private }
import ./problem { Problem }
import ./roles
import ./state { State }

// Who is asking, and on which day. Only this module can make one, so no query can ask as someone
// else.
pub check Viewer { pub readonly id: Text, is_director: Bool, pub readonly today: Date }

pub fn viewer(user: User, now: Moment, zone: ServerZone) -> Viewer {
  Viewer { id: user.id, is_director: roles.is_director(user.role), today: zone.to_local(now).date }
}

// Returns none if the viewer may not read this problem.
pub fn readable(reader: Viewer, stored: Private<Problem>) -> Problem? {
  claim if result is some(shown) {
    shown.author_id == reader.id
      or (any step in shown.trail { step.holder_id == reader.id })
      or (reader.is_director and shown.stage() is :waiting and shown.hurts_on < reader.today)
  }

  saved = try stored.read(private_rows.read_as(stored.owner))
  is_shown = saved.involves(reader.id) or (reader.is_director and saved.is_overdue(reader.today))
  if is_shown { saved } else { none }
}

// The refusal is the same whether or not the problem exists.
pub fn find(db: State, reader: Viewer, id: Str) -> Problem {
  if db.problems.get(id) is some(stored) and readable(reader, stored) is some(found) {
    return found
  }

  fail calls.not_found("There's no problem here for you to read.")
}

pub data Filed { id: Text, problem: Problem }

// The problems that the viewer raised, or has ever had on their desk, oldest first.
pub fn involving(db: State, reader: Viewer) -> List<Filed> {
  only_readable(db, reader, db.problems.all_with_key(it => it.involved, reader.id).keys())
}

fn only_readable(db: State, reader: Viewer, ids: [Text]) -> List<Filed> {
  ids.filter_map(id => Filed { id, problem: try readable(reader, try db.problems.get(id)) })
}
