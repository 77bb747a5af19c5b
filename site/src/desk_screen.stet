// A manager's desk: what they have to decide on, what they own, and what they've passed up.
import ../../src/problems
import ./closed_table { ClosedTable }
import ./layout { Shell }
import ./problem_card { CardList }

view DeskScreen() at "/desk" in Shell {
  live received = await Server.problems.received()
  live here = @received.filter(card => card.is_with_me)
  live above = @received.filter(card => card.stage.is_open() and not card.is_with_me)

  <title>"My desk"</title>
  <header>
    <hgroup>
      <h1>"My desk"</h1>
      <p>"Own each problem that reaches you, or pass it up."</p>
    </hgroup>
  </header>
  <CardList
    title="To decide"
    listed={@here.filter(card => card.stage is :waiting)}
    if_empty="Nobody is waiting for a decision from you."
  />
  <CardList title="Yours to fix" listed={@here.filter(card => card.stage is :owned)}/>
  <CardList
    title="Fixes to be confirmed"
    listed={@here.filter(card => card.stage is :fix_reported)}
  />
  <CardList title="Passed up" listed={@above.filter(card => card.left_me_by == :pass_up)}/>
  <CardList title="Sent up by author" listed={@above.filter(card => card.left_me_by == :send_up)}/>
  <CardList title="Moved on leaving" listed={@above.filter(card => card.left_me_by == :hand_on)}/>
  <ClosedTable listed={@received}/>
}
