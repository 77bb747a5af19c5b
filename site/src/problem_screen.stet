// One problem: where it stands, and all that's been written about it.
import avatar { Avatar }
import icons { Icon }
import locale
import extra/diff_view
import extra/prose_diff
import ../../src/access { Link }
import ../../src/entries { Entry }
import ../../src/problems
import ./layout { Shell }
import ./phrases
import ./problem_card { Climb, Standing, is_overdue_or_missed }
import ./step_form { NextSteps }

view ProblemScreen(id: Text) at "/problems/{id}" in Shell {
  live story = await Server.problems.story(id)
  live card = @story.card
  live heading: Text = if @card.is_mine {
    "Your problem"
  } else {
    "A problem from {@card.raised_by}"
  }

  <title>{@heading}</title>
  <div class="story">
    <h1>{@heading}</h1>
    <div class="card problem" class.overdue-or-missed={is_overdue_or_missed(@card)}>
      <Standing card={@card}/>
      if @story.earlier is some(link) {
        <LinkLine link={link} words={phrases.earlier(link)} label="See the earlier problem"/>
      }
      if @story.later is some(link) {
        <LinkLine link={link} words={phrases.later(link)} label="See the new problem"/>
      }
      <Climb card={@card}/>
      <NextSteps story={@story}/>
    </div>
    <ol class="trail" aria-label="What's been written">
      for i, entry in @story.trail key i { <TrailEntry entry={entry} earlier={@story.trail[..i]}/> }
    </ol>
  </div>
}

view LinkLine(link: Link, words: Str, label: Str) {
  <p class="linked">
    {words}
    if link is :readable(id, _, _, _) { " " <a href="/problems/{id}">{label}</a> }
  </p>
}

view TrailEntry(entry: Entry, earlier: [Entry]) {
  <li>
    <Avatar name={entry.signed_as}/>
    <div class="entry">
      <p class="byline">
        <span class="deed"><strong>{entry.writer}</strong> " {phrases.deed(entry)}"</span>
        <span class="row">
          <small class="muted">{locale.date_time(entry.at)}</small>
          // This comes after the time, where no name can be, even for a screen reader.
          if entry.is_by_author {
            <span class="badge primary author-mark"><Icon name={icons.megaphone}/>"Author"</span>
          }
        </span>
      </p>
      if phrases.dates(entry) is some(dates) {
        <p class="promise"><Icon name={icons.calendar_check}/>{dates}</p>
      }
      if entry.action.is_wording(entry.words) {
        <Wording words={entry.words} given={phrases.last_wording(earlier)}/>
      } else if not entry.words.is_empty() {
        <p class="remark">{entry.words}</p>
      }
    </div>
  </li>
}

// `given` is the wording that this one sums up, if there is one.
view Wording(words: Str, given: Entry?) {
  var is_comparing = false

  <div class="card stack wording-card">
    if @is_comparing and given is some(longer) {
      <diff_view.Prose
        class="wording"
        before={prose_diff.from_text(longer.words)}
        after={prose_diff.from_text(words)}
        whole_text
      />
    } else {
      <p class="wording">{words}</p>
    }
    if given is some(longer) {
      <div class="row">
        <small class="muted">
          "Cut from {longer.words.char_count().with_commas()} characters to {words.char_count().with_commas()}"
        </small>
        <button
          class="small end"
          aria-pressed={@is_comparing}
          on.click={@is_comparing = not @is_comparing}
        >
          "Compare with {longer.writer}'s words"
        </button>
      </div>
    }
  </div>
}
