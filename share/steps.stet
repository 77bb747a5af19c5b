// What can happen to a problem, and where that leaves it.

pub type Action =
  | raise
  | pass_up
  | send_up  // It has stalled, so its author takes it to its holder's manager.
  | own
  | report_fix
  | give_date  // It was owned before there were promises, and its owner now makes one.
  | move_promise
  | confirm_fix
  | dispute_fix
  | withdraw
  | close_unconfirmed
  | add_note
  | hand_on  // Its holder has left, so it goes to their manager.

// A problem is `waiting` until the person whom it rests with decides on it.
pub type Stage = waiting | owned | fix_reported | fixed | withdrawn | unconfirmed

pub fn Stage.is_open(self) -> Bool { self is :waiting | :owned | :fix_reported }

// Whether this step's words state the problem itself, and aren't a remark about it. A pass up that
// has no words leaves the wording as it was.
pub fn Action.is_wording(self, words: Str) -> Bool {
  self is :raise or (self is :pass_up and not words.is_empty())
}

// Whether this step puts the problem on a desk where it wasn't before.
pub fn Action.is_arrival(self) -> Bool { self is :raise | :pass_up | :send_up | :hand_on }

// Whether this step's writer moves it up a level, to someone whom their screen has named.
pub fn Action.has_recipient(self) -> Bool { self is :pass_up | :send_up }

// Whether its writer has to choose a date for the fix.
pub fn Action.needs_date(self) -> Bool { self is :own | :give_date | :move_promise }

// Whether this step counts toward its writer's limit for a day. Every other step answers one of
// these or moves a problem on, so nobody can keep repeating it.
pub fn Action.is_rationed(self) -> Bool { self is :raise | :add_note | :report_fix }

// `is_taken_on` is whether the problem's holder has chosen to own it. The first row that fits wins.
pub table stage_after(action: Action, stage: Stage, is_taken_on: Bool) -> Stage {
  :hand_on                       | :fix_reported | _     => :fix_reported
  :dispute_fix                   | _             | false => :waiting
  :raise or :pass_up or :hand_on | _             | _     => :waiting
  :send_up                       | _             | _     => :waiting
  :own or :dispute_fix           | _             | _     => :owned
  :give_date or :move_promise    | _             | _     => :owned
  :report_fix                    | _             | _     => :fix_reported
  :confirm_fix                   | _             | _     => :fixed
  :withdraw                      | _             | _     => :withdrawn
  :close_unconfirmed             | _             | _     => :unconfirmed
  :add_note                      | _             | _     => stage
}
