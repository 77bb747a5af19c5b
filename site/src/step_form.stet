// The buttons for what someone may do about a problem, and the form that each one opens.
import calls { Seen }
import locale
import router
import time { Date }
import widgets/dialog
import ../../share/steps { Action }
import ../../share/wording { Limits }
import ../../src/cards { Card }
import ../../src/decisions
import ../../src/entries { Entry }
import ../../src/problems { Choice, Story }
import ../../src/promises { Dates }
import ./phrases
import ./words_field { WordsField }

table verb(action: Action) -> Str {
  :pass_up           => "Pass it up"
  :send_up           => "Send it up"
  :own               => "Own it"
  :report_fix        => "Report a fix"
  :give_date         => "Promise a date"
  :move_promise      => "Move the date"
  :confirm_fix       => "It's fixed"
  :dispute_fix       => "It isn't fixed"
  :withdraw          => "Withdraw it"
  :close_unconfirmed => "Close it unconfirmed"
  :add_note          => "Add a note"
  :raise or :hand_on => ""  // Nobody is offered these.
}

table question(action: Action) -> Str {
  :pass_up      => "Your shorter summary"
  :send_up      => "Why are you sending it up?"
  :own          => "What will you do about it?"
  :move_promise => "Why does it have to move?"
  :report_fix   => "What was done?"
  :dispute_fix  => "What's still wrong?"
  :add_note     => "Your note"
  else          => "Anything to add? (optional)"
}

table emphasis(action: Action, can_send_up: Bool) -> Literal {
  :own or :report_fix or :send_up | _     => "primary"
  :confirm_fix                    | false => "primary"
  :withdraw or :add_note          | _     => "ghost"
  _                               | _     => ""
}

fn consequence(action: Action, limits: Limits, story: Story) -> Text {
  card = story.card
  manager = card.desks_above.first() else "your manager"
  match action {
    :pass_up if limits.longest == 0 =>
      "It's too short to shorten, so it goes to {manager} as it stands, with the same date."
    :pass_up =>
      "It goes to {manager} with the same date{and_author(card, "will read your summary")}."
    :send_up => "It goes to {manager} undecided, with the same wording and date, and {card.holder} will be told."
    :own => "It stays on your desk until {end_of_owning(card)}. You can move your date once. {if_missed(card)}"
    :give_date => "You can move this date once. {if_missed(card)}"
    :move_promise => "You can move it only once, and the trail keeps both dates."
    :report_fix => after_fix(card)
    :dispute_fix if story.is_taken_on => "It goes back to {card.holder}, who still owns it."
    :dispute_fix => "It keeps its date, and {card.holder} has to own it or pass it up."
    :confirm_fix | :withdraw | :close_unconfirmed => "This closes the problem for good."
    :add_note | :raise | :hand_on =>
      "Everyone who can read this problem will see it, and it can't be changed."
  }
}

// These are all the parts of those sentences that change while a problem's author has left.

fn and_author(card: Card, deed: Str) -> Text {
  if card.has_author_left { "" } else { ", and {card.author} {deed}" }
}

fn if_missed(card: Card) -> Text {
  "If you miss it, the director can read the problem{and_author(card, "can send it up")}."
}

fn end_of_owning(card: Card) -> Text {
  if card.has_author_left {
    return "you report a fix and close it unconfirmed, or pass it up"
  }

  "{card.author} confirms a fix, or you pass it up"
}

fn after_fix(card: Card) -> Text {
  if not card.has_author_left { return "It stays open until {card.author} confirms the fix." }
  "{card.author} has left, so it stays open until you close it unconfirmed."
}

pub view NextSteps(story: Story) {
  live decision = calls.deciding_on(story.version)

  // This is a copy, so that what's been typed stays if someone else's step takes the choice away.
  var chosen: Choice? = none
  var steps_read: Size = 0

  // If the lines change while a summary or a reason is being written, a new name in small print is
  // easy to miss.
  var first_recipient_id: Text? = none
  live is_redirected = story.recipient_id is some(id) and id != @first_recipient_id

  // By action. These outlast the dialog, so that someone can press Escape to read the trail.
  var unsent = List.filled(Action.all.size, Text(""))
  var unsent_date: Date? = none

  fn choose(choice: Choice) {
    @chosen = choice
    @steps_read = story.trail.size
    @first_recipient_id = story.recipient_id
  }

  fn save(action: Action, words: Text = "", promised_for: Date? = none) {
    // allow(unchecked-edit): The form names the recipient, and draws attention to a new one.
    await Server.decisions.take_step(
      @decision.seen,
      Seen.of(story.recipient_id),
      action,
      words,
      promised_for,
    )
    finish(action)
  }

  fn finish(action: Action) {
    @unsent[Int(action)] = ""
    if action.needs_date() { @unsent_date = none }
    @chosen = none
  }

  <div class="row next-steps">
    for choice in story.choices key choice.action {
      <button class={emphasis(choice.action, story.card.can_send_up)} on.click={choose(choice)}>
        {verb(choice.action)}
      </button>
    }
    if story.why_not_again is none {
      <button on.click={router.push("/raised/again/{story.card.id}")}>"It's back"</button>
    }
    if story.why_it_stops is some(reason) { <small class="muted">{reason}</small> }
  </div>
  if @chosen is some(Choice { action, limits }) {
    <dialog.AlertDialog class="step-dialog" aria-label={verb(action)} on.close={@chosen = none}>
      // allow(unchecked-edit): Its fields start empty, and a step replaces nothing.
      <form on.submit={await save(action, form)}>
        <h2>{verb(action)}</h2>
        if action is :pass_up { <WordingToShorten story={story}/> }
        if limits.longest > 0 {
          // allow(old-index): Each action's words have a fixed place in the list.
          <WordsField label={question(action)} limits={limits} typed={edit @unsent[Int(action)]}/>
        }
        if action.needs_date() { <DateField dates={story.dates} day={edit @unsent_date}/> }
        <p
          class={if action.has_recipient() and @is_redirected { "alert warning" } else { "muted" }}
        >
          {consequence(action, limits, story)}
        </p>
        for i, entry in story.trail if i >= @steps_read key i { <Meanwhile entry={entry}/> }
        <footer>
          <button type="button" on.click={finish(action)}>"Cancel"</button>
          <button class="primary">"Send"</button>
        </footer>
      </form>
    </dialog.AlertDialog>
  }
}

view DateField(dates: Dates, edit day: Date?) {
  <div>
    <label class="date-field">
      "When will it be fixed?"
      <input name="promised_for" type="date" value={edit @day} required/>
    </label>
    <small class="muted">"From {locale.date(dates.earliest)} to {locale.date(dates.latest)}"</small>
  </div>
}

// The dialog covers the trail, so a step that's taken while it's open is shown inside it.
view Meanwhile(entry: Entry) {
  <div class="alert warning" role="status">
    <div class="meanwhile">
      <strong>"While you were writing, {entry.writer} {phrases.deed(entry)}."</strong>
      <p class="remark">{entry.words}</p>
    </div>
  </div>
}

view WordingToShorten(story: Story) {
  given = phrases.last_wording(story.trail) else return

  <div class="given">
    <small class="muted">"{given.writer} wrote"</small>
    <p class="wording">{given.words}</p>
  </div>
}
