// The problems that someone has raised, and the form for raising another, or one that's back.
import calls { Seen }
import icons { Icon }
import router
import ../../share/wording
import ../../src/account
import ../../src/problems
import ./closed_table { ClosedTable }
import ./layout { Shell }
import ./problem_card { CardList }
import ./words_field { WordsField }

const nothing_open =
  "Nothing of yours is on its way up. If you can see trouble coming, raise it early."

view RaisedScreen() at "/raised" in Shell {
  live raised = await Server.problems.raised()
  live stalled = @raised.filter(card => card.can_send_up)

  <title>"My problems"</title>
  <header>
    <hgroup>
      <h1>"My problems"</h1>
      <p>"What you've raised, and how far each one has got."</p>
    </hgroup>
    <a class="button primary" href="/raised/new"><Icon name={icons.plus}/>"Raise a problem"</a>
  </header>
  <CardList title="Stalled, and yours to send up" listed={@stalled}/>
  <CardList title="Is it fixed?" listed={@raised.filter(card => card.stage is :fix_reported)}/>
  <CardList
    title="Still open"
    listed={@raised.filter(card => card.stage is :waiting | :owned and not card.can_send_up)}
    if_empty={if @stalled.is_empty() { some(nothing_open) } else { none }}
  />
  <ClosedTable listed={@raised}/>
}

view RaiseScreen() at "/raised/new" in Shell {
  live me = await Server.account.me()

  <title>"Raise a problem"</title>
  <h1>"Raise a problem"</h1>
  <RaiseForm me={@me}/>
}

view RaiseAgainScreen(id: Text) at "/raised/again/{id}" in Shell {
  live me = await Server.account.me()
  live story = await Server.problems.story(id)

  // A form that's open keeps what's been typed, even if another tab raises the problem first.
  var was_offered = @story.why_not_again is none

  <title>"Raise a problem again"</title>
  <h1>"Raise a problem again"</h1>
  if not @was_offered and @story.why_not_again is some(reason) {
    <p class="nothing">{reason}</p>
  } else {
    <RaiseForm me={@me} earlier_id={id} report={@story.card.words}/>
  }
}

// `earlier_id` is the closed problem that's being raised again, and `report` is what it said.
view RaiseForm(me: account.Me, earlier_id: Text? = none, report: Text = "") {
  var typed = report

  fn cancel() {
    if earlier_id is some(id) { router.push("/problems/{id}") } else { router.push("/raised") }
  }

  if me.line.is_empty() {
    <p class="nothing">"You're at the top of the line, so there's nobody to raise one with."</p>
  }

  manager = me.line.first() else return

  <form
    class="card long-form"
    on.submit={
      // allow(unchecked-edit): The button that was pressed has this manager's name on it.
      _ = await Server.problems.raise(Seen.of(me.manager_id), form, earlier_id: earlier_id)
      router.push("/raised")
    }
  >
    <WordsField
      label="What's wrong?"
      placeholder="Say what you've seen, and what will happen if nobody acts."
      limits={wording.limits_for_report(me.line.size)}
      typed={edit @typed}
    />
    <div>
      <label class="date-field">
        "When will it start to hurt?" <input name="hurts_on" type="date" required/>
      </label>
    </div>
    <p class="muted">
      "This goes to {manager}, who has to own it or pass it up. Everyone it reaches can read it, and so can the director if it passes its date undecided, or a promised fix is missed. Once it's sent, not even you can change the words or the date."
    </p>
    <footer>
      <button type="button" on.click={cancel()}>"Cancel"</button>
      <button class="primary">"Send to {manager}"</button>
    </footer>
  </form>
}
