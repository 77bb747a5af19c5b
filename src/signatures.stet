// Every step is made here, so that none is saved without its time and its names.
import time { Date }
import server/backend { Tx }
import ../share/steps { Action, Stage }
import ./chart { Chart }
import ./trails { Step }

// Who is taking a step, when, and who has the problem afterward.
pub data Signature { by_id: Text, by_name: Text, at: Moment, holder_id: Text, holder_name: Text }

pub fn Signature.new(people: Chart, tx: Tx, holder_id: Str) -> Signature {
  Signature {
    by_id: tx.user_id,
    by_name: chart.name_of(people, tx.user_id),
    at: tx.now,
    holder_id,
    holder_name: chart.name_of(people, holder_id),
  }
}

pub fn Signature.step(
  self,
  action: Action,
  stage: Stage,
  words: Str = "",
  promised_for: Date? = none,
  from_name: Text? = none,
) -> Step {
  Step {
    action,
    by_id: @by_id,
    at: @at,
    words,
    holder_id: @holder_id,
    stage,
    by_name: @by_name,
    holder_name: @holder_name,
    promised_for,
    from_name,
  }
}
