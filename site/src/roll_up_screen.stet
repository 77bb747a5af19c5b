// The weekly roll-up, to read on a Monday or to print for a meeting.
import icons { Icon }
import locale
import time { Date }
import ../../src/account
import ../../src/roll_up { Item, RollUp, Section }
import ./layout { Shell }
import ./phrases
import ./problem_card { DeadlineLine, PromiseLine, RaisedBefore }

table heading(section: Section) -> Str {
  :undecided        => "Undecided"
  :owned            => "Owned"
  :inherited        => "Leavers' fixes"
  :passed_up        => "Passed up"
  :sent_up          => "Sent up by author"
  :moved_on_leaving => "Moved on leaving"
  :closed           => "Closed"
  :own_problem      => "Your own problems"
}

view RollUpScreen(week: Date? = none) at "/roll-up" in Shell {
  live me = await Server.account.me()
  live shown = await Server.roll_up.for_week(week)

  <title>"Weekly roll-up"</title>
  <header>
    <hgroup>
      <h1>"Week of {locale.date(@shown.monday, :long)}"</h1>
      <p>
        "{@me.name}'s roll-up, "
        if @shown.is_this_week { "so far." } else { "as things stood that Sunday night." }
      </p>
    </hgroup>
    <WeekLinks shown={@shown}/>
  </header>
  if @me.has_desk {
    <dl class="stats">
      for section in Section.all if section is not :own_problem {
        count = @shown.items.count(it => it.section == section)
        if section is :inherited | :sent_up | :moved_on_leaving and count == 0 { continue }
        <div><dt>{heading(section)}</dt><dd>"{count}"</dd></div>
      }
    </dl>
  }
  if @shown.items.is_empty() {
    <p class="nothing">"A quiet week, with nothing to report."</p>
  }
  for section in Section.all {
    <Items
      title={heading(section)}
      items={@shown.items.filter(it => it.section == section)}
      last_day={@shown.last_day}
    />
  }
}

view WeekLinks(shown: RollUp) {
  <nav class="row" aria-label="Weeks">
    if shown.monday.plus_days(-7) is some(earlier) {
      <a class="button" href="/roll-up?week={earlier}">
        <Icon name={icons.chevron_left}/>"Week before"
      </a>
    }
    if not shown.is_this_week and shown.monday.plus_days(7) is some(later) {
      <a class="button" href="/roll-up?week={later}">
        "Week after" <Icon name={icons.chevron_right}/>
      </a>
    }
  </nav>
}

view Items(title: Str, items: [Item], last_day: Date) {
  if items.is_empty() { return }
  <section class="group" aria-label={title}>
    <h2>{title}</h2>
    for item in items key item.id { <ItemCard item={item} last_day={last_day}/> }
  </section>
}

view ItemCard(item: Item, last_day: Date) {
  live entry = item.entry

  <article class="card problem">
    <div class="entry">
      <a class="wording" href="/problems/{item.id}">{item.words}</a>
      if item.was_raised_before { <RaisedBefore/> }
      <DeadlineLine deadline={phrases.deadline_in_roll_up(item, last_day)}/>
      if item.promise is some(promise) { <PromiseLine promise={promise} has_year/> }
    </div>
    <div class="entry outcome">
      <small class="muted deed">
        "{@entry.writer} {phrases.deed(@entry)} on {locale.moment_date(@entry.at, :month_and_day)}"
      </small>
      if @entry.words != item.words and not @entry.words.is_empty() {
        <p class="remark">{@entry.words}</p>
      }
    </div>
  </article>
}
