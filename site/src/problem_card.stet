// A problem in a list, and the parts of that which its own screen shows too.
import icons { Icon }
import ../../share/steps { Stage }
import ../../src/cards { Card }
import ../../src/promises { Promise }
import ./phrases { Deadline }

// Draws nothing if there are no problems, unless it's given something to say.
pub view CardList(title: Str, listed: [Card], if_empty: Str? = none) {
  if listed.is_empty() and if_empty is none { return }
  <section class="group" aria-label={title}>
    <h2>"{title} " <span class="count">"{listed.size}"</span></h2>
    if listed.is_empty() { <p class="nothing">{if_empty else ""}</p> }
    for card in listed { <ProblemCard card={card}/> }
  </section>
}

view ProblemCard(card: Card) {
  <article class="card problem" class.overdue-or-missed={is_overdue_or_missed(card)}>
    <a class="wording" href="/problems/{card.id}">{card.words}</a>
    <Standing card={card}/>
    <Climb card={card}/>
  </article>
}

pub fn is_overdue_or_missed(card: Card) -> Bool {
  card.is_overdue or card.promise?.is_missed == true
}

table tone(stage: Stage) -> Literal {
  :waiting                   => "warning"
  :owned                     => "primary"
  :fix_reported or :fixed    => "success"
  :withdrawn or :unconfirmed => ""
}

pub view Standing(card: Card) {
  <p class="row standing">
    if card.is_overdue { <span class="badge danger">"Overdue"</span> }
    <span class="badge {tone(card.stage)}">{phrases.standing(card)}</span>
    if card.has_author_left { <span class="author-left">"{card.author} has left"</span> }
    if card.was_raised_before { <RaisedBefore/> }
    if card.days_undecided is some(count) {
      <span class="undecided">{phrases.undecided(count)}</span>
    }
    if card.is_with_invitee {
      <span class="invitee">"{card.holder} hasn't accepted their invitation"</span>
    }
    <DeadlineLine deadline={phrases.deadline(card)}/>
    if card.promise is some(promise) {
      <PromiseLine
        promise={promise}
        has_year={promise.day is some(day) and phrases.is_far_off(card, day)}
      />
    }
  </p>
}

pub view RaisedBefore() {
  <span class="badge raised-before"><Icon name={icons.repeat}/>"Raised before"</span>
}

pub view DeadlineLine(deadline: Deadline) {
  <span class="deadline" class.hurting={deadline.is_hurting}>
    <Icon name={icons.calendar_clock}/>
    {deadline.words}
  </span>
}

pub view PromiseLine(promise: Promise, has_year: Bool) {
  <span class="promise">
    if promise.is_missed {
      <span class="badge danger">
        if promise.day is none { "Treated as missed" } else { "Promise missed" }
      </span>
    }
    <Icon name={icons.calendar_check}/>
    {phrases.promise(promise, has_year)}
  </span>
}

// The line from the author to the top, which shows how far along it the problem has got.
pub view Climb(card: Card) {
  <ol class="climb" aria-label="Its climb">
    <li class="passed">{card.raised_by}</li>
    for i, name in card.desks_passed key i { <li class="passed">{name}</li> }
    <li aria-current="step">{card.holder}</li>
    for i, name in card.desks_above key i { <li class="above">{name}</li> }
  </ol>
}
