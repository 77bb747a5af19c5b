// The date that an owner promises for a fix: which they may choose, and how it's shown.
import calls
import json { Json }
import time { Date }
import ./trails { Problem }

const days_ahead = 30

// With both ends allowed.
pub data Dates { earliest: Date, latest: Date }

pub fn allowed_dates(saved: Problem, today: Date) -> Dates {
  month_on = today.plus_days(days_ahead) else panic("the calendar ends in the year 9999")
  Dates { earliest: today, latest: max(month_on, saved.hurts_on) }
}

// This repeats the limits, so that a claim can't follow a mistake in them.
pub spec fn is_in_limits(saved: Problem, today: Date, day: Date) -> Bool {
  today <= day and (day.day_number() <= today.day_number() + 30 or day <= saved.hurts_on)
}

// Returns the chosen date, if the problem's holder may promise it.
pub fn checked(saved: Problem, today: Date, chosen: Date?) -> Date {
  Dates { earliest, latest } = allowed_dates(saved, today)
  if chosen is some(day) and earliest <= day <= latest {
    if saved.promise() != day { return day }
    fail calls.invalid("That's the date that you've already promised.", field: "promised_for")
  }

  fail calls.invalid("Promise a date from {earliest} to {latest}.", field: "promised_for")
}

// What an owner has promised. A problem that was owned before there were promises may have no day.
pub data Promise {
  day: Date?,
  days_after_date: Int,  // This is 0 unless the day is after the problem's own date.
  is_missed: Bool,
}

// Pages that are already open know the field by this name.
pub Promise is Json { days_after_date as "days_late" }

// Returns none unless the problem is open, and its holder has chosen to own it.
pub fn shown(saved: Problem, today: Date) -> Promise? {
  has_owner = saved.stage() is :owned or (saved.stage() is :fix_reported and saved.is_taken_on())
  if not has_owner { return none }
  Promise {
    day: saved.promise(),
    days_after_date: max(saved.due_on().day_number() - saved.hurts_on.day_number(), 0),
    is_missed: saved.is_missed(today),
  }
}

pub spec fn is_shown_as(shown: Promise?, saved: Problem, today: Date) -> Bool {
  promise = shown else return saved.stage() is not :owned
  gap = (saved.promise() else saved.hurts_on).day_number() - saved.hurts_on.day_number()
  promise.day == saved.promise()
    and promise.days_after_date == (if gap > 0 { gap } else { 0 })
    and promise.is_missed == trails.has_missed(saved, today)
}
