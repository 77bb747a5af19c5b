// Owning a problem, passing it up, and every other step that follows raising it.
import calls { Seen }
import server/backend { ServerZone, Tx, User }
import ../share/steps { Action }
import ../share/wording { Limits }
import ./access
import ./chart { Chart }
import ./notices
import ./problem { Problem, Step }
import ./state { State }

// A trail only grows, so its length says exactly what someone had read when they decided.
pub data Version { id: Text, step_count: Int }

export mutation take_step(
  user: User,
  edit db: State,
  edit tx: Tx,
  zone: ServerZone,
  seen: Seen<Version>,
  action: Action,
  words: Text,
) {
  id = seen.value.id
  saved = access.find(db, access.viewer(user, tx.now, zone), id)
  seen.check_unchanged(
    Version { id, step_count: saved.trail.size },
    message: "This problem has changed since you opened it. Read what's new, and then decide.",
  )
  if access.refusal(db.people, tx.user_id, saved, action) is some(reason) {
    fail calls.forbidden(reason)
  }

  written = wording.tidied(words)
  check_length(action, written.char_count(), limits_for(db.people, saved, action))
  step = Step {
    action,
    by_id: tx.user_id,
    at: tx.now,
    words: written,
    holder_id: holder_after(db.people, saved, action),
    stage: steps.stage_after(action, saved.stage()),
  }

  notices.tell_of_step(edit tx, id, saved.author_id, step)
  db.add_step(id, saved, step)
}

pub fn limits_for(people: Chart, saved: Problem, action: Action) -> Limits {
  match action {
    :pass_up => {
      desks = chart.line_above(people, saved.holder_id()).size
      wording.limits_for_summary(saved.wording().char_count(), desks)
    }
    :confirm_fix | :withdraw | :close_unconfirmed => Limits {
      shortest: 0,
      longest: wording.max_length,
    }
    else => Limits { shortest: 1, longest: wording.max_length }
  }
}

fn check_length(action: Action, length: Int, limits: Limits) {
  if limits.allow(length) { return }
  message: Text = match (action is :pass_up, length > limits.longest) {
    (true, true) => "A summary has to be shorter than what you were given: {limits.longest.with_commas()} characters at most."
    (true, false) => "Write at least {limits.shortest} characters, so that there's enough to go on."
    (false, true) => "Keep it to {limits.longest.with_commas()} characters."
    (false, false) => "Write a few words first."
  }

  fail calls.invalid(message, field: "words")
}

fn holder_after(people: Chart, saved: Problem, action: Action) -> Text {
  if action is not :pass_up { return saved.holder_id() }
  chart.manager_of(people, saved.holder_id()) else panic("nobody at the top may pass a problem up")
}
