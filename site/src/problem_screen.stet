// One problem: where it stands, and all that's been written about it.
import avatar { Avatar }
import locale
import ../../src/problems { Entry }
import ./layout { Shell }
import ./problem_card { Climb, Standing }

view ProblemScreen(id: Text) at "/problems/{id}" in Shell {
  live story = await Server.problems.story(id)
  live card = @story.card
  live heading: Text = if @card.is_mine { "Your problem" } else { "A problem from {@card.author}" }

  <title>{@heading}</title>
  <div class="story">
    <h1>{@heading}</h1>
    <div class="card problem" class.overdue={@card.is_overdue}>
      <Standing card={@card}/>
      <Climb card={@card}/>
    </div>
    <ol class="trail" aria-label="What's been written">
      for i, entry in @story.trail key i { <TrailEntry entry={entry}/> }
    </ol>
  </div>
}

view TrailEntry(entry: Entry) {
  <li>
    <Avatar name={entry.writer}/>
    <div class="entry">
      <p class="byline">
        <span class="deed"><strong>{entry.writer}</strong> " {deed(entry)}"</span>
        <small class="muted">{locale.date_time(entry.at)}</small>
      </p>
      if entry.action.is_wording() {
        <div class="card"><p class="wording">{entry.words}</p></div>
      } else if not entry.words.is_empty() {
        <p class="remark">{entry.words}</p>
      }
    </div>
  </li>
}

fn deed(entry: Entry) -> Text {
  match entry.action {
    :raise => "raised it with {entry.holder}"
    :pass_up => "passed it up to {entry.holder}"
    :own => "took responsibility for it"
    :report_fix => "reported a fix"
    :confirm_fix => "confirmed that it's fixed"
    :dispute_fix => "said that it isn't fixed"
    :withdraw => "withdrew it"
    :close_unconfirmed => "closed it unconfirmed, since its author has left"
    :add_note => "added a note"
    :hand_on => "recorded that its holder has left, so it went up to {entry.holder}"
  }
}
