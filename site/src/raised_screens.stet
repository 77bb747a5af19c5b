// The problems that someone has raised, and the form for raising another.
import calls { Seen }
import icons { Icon }
import router
import ../../share/wording
import ../../src/account
import ../../src/problems
import ./closed_table { ClosedTable }
import ./layout { Shell }
import ./problem_card { CardList }
import ./words_field { WordsField }

const nothing_open =
  "Nothing of yours is on its way up. If you can see trouble coming, raise it early."

view RaisedScreen() at "/raised" in Shell {
  live raised = await Server.problems.raised()
  live stalled = @raised.filter(card => card.can_send_up)

  <title>"My problems"</title>
  <header>
    <hgroup>
      <h1>"My problems"</h1>
      <p>"What you've raised, and how far each one has got."</p>
    </hgroup>
    <a class="button primary" href="/raised/new"><Icon name={icons.plus}/>"Raise a problem"</a>
  </header>
  <CardList title="Stalled, and yours to send up" listed={@stalled}/>
  <CardList title="Is it fixed?" listed={@raised.filter(card => card.stage is :fix_reported)}/>
  <CardList
    title="Still open"
    listed={@raised.filter(card => card.stage is :waiting | :owned and not card.can_send_up)}
    if_empty={if @stalled.is_empty() { some(nothing_open) } else { none }}
  />
  <ClosedTable listed={@raised}/>
}

view RaiseScreen() at "/raised/new" in Shell {
  live me = await Server.account.me()

  <title>"Raise a problem"</title>
  <h1>"Raise a problem"</h1>
  if @me.line.first() is some(manager) {
    <RaiseForm manager={manager} manager_id={@me.manager_id} desks={@me.line.size}/>
  } else {
    <p class="nothing">"You're at the top of the line, so there's nobody to raise one with."</p>
  }
}

view RaiseForm(manager: Str, manager_id: Text?, desks: Size) {
  var typed = ""

  <form
    class="card long-form"
    on.submit={
      // allow(unchecked-edit): The button that was pressed has this manager's name on it.
      _ = await Server.problems.raise(Seen.of(manager_id), form)
      router.push("/raised")
    }
  >
    <WordsField
      label="What's wrong?"
      placeholder="Say what you've seen, and what will happen if nobody acts."
      limits={wording.limits_for_report(desks)}
      typed={edit @typed}
    />
    <div>
      <label class="date-field">
        "When will it start to hurt?" <input name="hurts_on" type="date" required/>
      </label>
    </div>
    <p class="muted">
      "This goes to {manager}, who has to own it or pass it up. Everyone it reaches can read it, and so can the director if it passes its date undecided, or a promised fix is missed. Once it's sent, not even you can change the words or the date."
    </p>
    <footer>
      <button type="button" on.click={router.push("/raised")}>"Cancel"</button>
      <button class="primary">"Send to {manager}"</button>
    </footer>
  </form>
}
