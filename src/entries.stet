// A step as a problem's page or a roll-up shows it.
import time { Date }
import ../share/steps { Action }
import ./chart { Chart, Person }
import ./trails { Problem, Step }

// `holder` is who had the problem afterward.
pub data Entry {
  action: Action,
  writer: Text,
  holder: Text,
  signed_as: Text,  // This is the writer's name at the time, without today's.
  is_by_author: Bool,
  at: Moment,
  words: Text,
  promised_for: Date?,  // This is the date that was chosen in this step.
  moved_from: Date?,
  sent_from: Text?,  // This is whose desk it was sent up from.
}

pub fn Entry.new(people: Chart, saved: Problem, position: Int) -> Entry {
  (step, earlier) = (saved.trail[position], saved.trail[max(position - 1, 0)])
  Entry {
    action: step.action,
    writer: chart.credit(people, step.by_id, step.by_name),
    holder: chart.credit(people, step.holder_id, step.holder_name),
    signed_as: chart.name_then(people, step.by_id, step.by_name),
    is_by_author: step.by_id == saved.author_id,
    at: step.at,
    words: step.words,
    promised_for: if step.action.needs_date() { step.promised_for } else { none },
    moved_from: if step.action is :move_promise { earlier.promised_for } else { none },
    sent_from: if step.action is :send_up {
      chart.credit(people, earlier.holder_id, step.from_name)
    } else {
      none
    },
  }
}

pub spec fn shows(people: Chart, entry: Entry, author_id: Str, step: Step) -> Bool {
  entry.action == step.action
    and entry.words == step.words
    and entry.at == step.at
    and entry.is_by_author == (step.by_id == author_id)
    and credits(entry.writer, people.row(step.by_id), step.by_name)
    and credits(entry.holder, people.row(step.holder_id), step.holder_name)
}

// `earlier` is the step before.
pub spec fn shows_change(people: Chart, entry: Entry, earlier: Step, step: Step) -> Bool {
  match step.action {
    :own | :give_date => entry.promised_for == step.promised_for
    :move_promise =>
      entry.promised_for == step.promised_for and entry.moved_from == earlier.promised_for
    :send_up =>
      entry.sent_from is some(name) and credits(name, people.row(earlier.holder_id), step.from_name)
    else => entry.promised_for is none
  }
}

spec fn credits(shown: Str, person: Person?, kept: Text?) -> Bool {
  now = person?.name else ""
  then = kept else person?.original_name else now
  if then == now { shown == then } else { shown == "{then} (now {now})" }
}
