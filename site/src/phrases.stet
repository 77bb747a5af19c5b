// How the page words where a problem stands.
import locale
import ../../src/cards { Card }

pub fn standing(card: Card) -> Text {
  match (card.stage, card.is_with_me) {
    (:waiting, true) => "Waiting for you"
    (:waiting, false) => "Waiting for {card.holder}"
    (:owned, true) => "Owned by you"
    (:owned, false) => "Owned by {card.holder}"
    (:fix_reported, _) if card.is_mine => "Fix for you to confirm"
    (:fix_reported, _) => "Fix for {card.author} to confirm"
    (:fixed, _) => "Fixed"
    (:withdrawn, _) => "Withdrawn"
    (:unconfirmed, _) => "Closed unconfirmed"
  }
}

pub fn deadline(card: Card) -> Text {
  if not card.stage.is_open() { return "Was to hurt from {locale.date(card.hurts_on)}" }
  day = locale.date(
    card.hurts_on,
    if card.days_left.abs() < 180 { :month_and_day } else { :medium },
  )
  if card.days_left < 0 { return "Hurting for {days(-card.days_left)}, since {day}" }
  match card.days_left {
    0 => "Hurts from today"
    1 => "Hurts from tomorrow"
    else => "Hurts in {days(card.days_left)}, on {day}"
  }
}

pub fn days(count: Int) -> Text { count.with_noun("day", "days") }
