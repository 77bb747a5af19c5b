// What the server saves, and the rules that every change has to follow. Rows are held in memory,
// and each change is synced to a log on disk before the reply is sent.
import server/members
import server/saved_state
import server/store
import ./chart { Chart }
import ./roles { Role }

pub type State { pub people: Chart = store.Table() }

pub State is store.Tables

pub const database = saved_state.Database<State>.new()

// People sign in with an email address that they've shown is theirs. Their session is in a cookie.
pub const store_options: saved_state.Options = saved_state.Options {
  members: members.Options {
    token_transport: :cookie,
    names: :confirmed_emails,
    top_role: Role.director.rank(),  // This lets a director's successor see them out.
  },
}

pub State is saved_state.Stored {
  keeps_members = true
  keeps_jobs = true
  staff_role = Role.director.rank()  // Only a director can call an export that takes `Staff`.

  // This runs after every change, whichever mutation or job made it. If a rule is broken, nothing
  // is saved.
  fn rules(before: State, after: State, edit tx: saved_state.Tx) {
    State { people } = after

    lines_are_safe =
      roles.is_director(tx.role) or people.all_changes(before.people, (_, _, _) => false)
    kept_lines = tx.keeps_rule("only a director can change the reporting lines", lines_are_safe)
    proved require kept_lines
  }

  // These run after every change too, and on all the rows when a new release starts.
  fn invariants(before: State, after: State, edit checks: saved_state.Checks) {
    State { people } = after

    has_no_loops =
      people.all_changes(before.people, (id, _, _) => not chart.line_above(people, id).has(id))
    checks.guard_rule("nobody reports to themselves", has_no_loops)

    managers_are_here = people.all_changes(before.people, (id, _, _) => {
      if not chart.works_here(people, id) { return chart.reports_of(people, id).is_empty() }
      chart.works_here(people, chart.manager_of(people, id) else return true)
    })

    checks.guard_rule("nobody reports to someone who has left", managers_are_here)
  }
}
