// How the page words where a problem stands.
import locale
import time { Date }
import ../../src/access { Link }
import ../../src/cards { Card }
import ../../src/entries { Entry }
import ../../src/promises { Promise }
import ../../src/roll_up { Item }

pub fn standing(card: Card) -> Text {
  match (card.stage, card.is_with_me) {
    (:waiting, true) => "Waiting for you"
    (:waiting, false) => "Waiting for {card.holder}"
    (:owned, true) => "Owned by you"
    (:owned, false) => "Owned by {card.holder}"
    (:fix_reported, _) if card.is_mine => "Fix for you to confirm"
    (:fix_reported, _) if card.has_author_left => "Fix reported"
    (:fix_reported, _) => "Fix for {card.author} to confirm"
    (:fixed, _) => "Fixed"
    (:withdrawn, _) => "Withdrawn"
    (:unconfirmed, _) => "Closed unconfirmed"
  }
}

// What's said of a problem's date, and whether to mark it as hurting.
pub data Deadline { words: Text, is_hurting: Bool }

// A card is read now, to decide what to do next, so it warns on the day itself.
pub fn deadline(card: Card) -> Deadline {
  if not card.stage.is_open() { return lapsed(card.hurts_on) }
  day = date(card.hurts_on, has_year: is_far_off(card, card.hurts_on))
  words: Text = match card.days_left {
    0 => "Hurts from today"
    1 => "Hurts from tomorrow"
    left if left > 0 => "Hurts in {days(left)}, on {day}"
    left => "Hurting for {days(-left)}, since {day}"
  }

  Deadline { words, is_hurting: card.days_left <= 0 }
}

// A roll-up is a record, which may be printed or read weeks later, so it never says "today". And it
// marks only a date that had passed by its last day, as it does a missed promise. So it differs
// from a card on the day itself, on purpose.
pub fn deadline_in_roll_up(item: Item, last_day: Date) -> Deadline {
  if not item.is_open { return lapsed(item.hurts_on) }
  (day, is_hurting) = (date(item.hurts_on), item.hurts_on < last_day)
  Deadline {
    words: if is_hurting { "Hurting since {day}" } else { "Hurts from {day}" },
    is_hurting,
  }
}

fn lapsed(hurts_on: Date) -> Deadline {
  Deadline { words: "Was to hurt from {date(hurts_on)}", is_hurting: false }
}

fn date(day: Date, has_year: Bool = true) -> Text {
  locale.date(day, if has_year { :medium } else { :month_and_day })
}

const near_days = 180

// Whether a date on this card is so far from today that it needs its year.
pub fn is_far_off(card: Card, day: Date) -> Bool {
  // Today is the company's, which the browser's clock may not agree with. A card has it only as
  // `days_left`.
  today = card.hurts_on.day_number() - card.days_left
  (day.day_number() - today).abs() >= near_days
}

pub fn undecided(day_count: Int) -> Text {
  if day_count == 0 { "Undecided since today" } else { "Undecided for {days(day_count)}" }
}

pub fn promise(shown: Promise, has_year: Bool) -> Text {
  day = date(shown.day else return "No date promised", has_year: has_year)
  if shown.days_after_date == 0 { return "Fix promised for {day}" }
  "Fix promised for {day}, {days(shown.days_after_date)} after it starts to hurt"
}

pub fn days(count: Int) -> Text { count.with_noun("day", "days") }

pub fn earlier(link: Link) -> Text {
  :readable(_, stage, _, closed_at) =
    link else return "The earlier problem isn't one that you can read."

  day = locale.moment_date(closed_at)
  match stage {
    :fixed => "The earlier problem closed as fixed on {day}."
    :withdrawn => "The earlier problem was withdrawn on {day}."
    :unconfirmed => "The earlier problem closed as unconfirmed on {day}."
    :waiting | :owned | :fix_reported => panic("only a closed problem is raised again")
  }
}

pub fn later(link: Link) -> Text {
  match link {
    :readable(_, _, raised_at, _) =>
      "This problem was raised again on {locale.moment_date(raised_at)}."
    :unreadable => "This problem was raised again, as a problem that you can't read."
  }
}

// The last of these steps that states the problem. The page has no `Problem` to ask for its
// wording.
pub fn last_wording(trail: [Entry]) -> read Entry? {
  trail.last_where(entry => entry.action.is_wording(entry.words))
}

// What the writer of this step did.
pub fn deed(entry: Entry) -> Text {
  match entry.action {
    :raise => "raised it with {entry.holder}"
    :pass_up if entry.words.is_empty() => "passed it up unchanged to {entry.holder}"
    :pass_up => "passed it up to {entry.holder}"
    :send_up => "sent it up from {entry.sent_from else ""}'s desk to {entry.holder}"
    :own => "took responsibility for it"
    :give_date => "promised a date"
    :move_promise => "moved the promised date"
    :report_fix => "reported a fix"
    :confirm_fix => "confirmed that it's fixed"
    :dispute_fix => "said that it isn't fixed"
    :withdraw => "withdrew it"
    :close_unconfirmed => "closed it unconfirmed"
    :add_note => "added a note"
    :hand_on => "moved it from a leaver's desk up to {entry.holder}"
  }
}

// The date that was chosen in this step, and any that it replaced.
pub fn dates(entry: Entry) -> Text? {
  day = locale.date(try entry.promised_for)
  first = entry.moved_from else return "Fix promised for {day}"
  "From {locale.date(first)} to {day}"
}
