// Raising a problem, or raising a closed one again.
part of problems

// `recipient` is the id of whoever the screen said it would reach, and `earlier_id` is the closed
// problem that this raises again, if any. Returns the new problem's id.
export mutation raise(
  user: User,
  edit db: State,
  edit tx: Tx,
  zone: ServerZone,
  recipient: Seen<Text?>,
  words: Text,
  hurts_on: Date,
  earlier_id: Text? = none,
) -> Text {
  spec desks = chart.line_above((old db).people, old tx.user_id).size
  spec has_fair_words = min(10 * desks, 1_200) <= wording.saved_length(unicode.trim(words)) <= 1_200
  spec has_manager = desks > 0 and chart.works_here((old db).people, old tx.user_id)
  spec has_fair_date = hurts_on >= zone.to_local(old tx.now).date
  spec has_ration = (old db).ration_used(old tx.user_id, old tx.now) < 100
  spec was_shown = recipient.value == chart.manager_of((old db).people, old tx.user_id)
  spec is_fair = has_manager and was_shown and has_fair_words and has_fair_date and has_ration
  claim if earlier_id is none { succeeds == is_fair }

  // The user is always the change's, but a proof doesn't know that.
  claim if earlier_id is some(id) and user.id == old tx.user_id {
    succeeds == (is_fair and access.may_raise_again((old db).problems, user.id, id))
  }

  claim if succeeds {
    trails.saved_in(db.problems, result) is some(saved)
      and saved.hurts_on == hurts_on
      and recipient.value == saved.holder_id()
      and saved.trail[0].words == unicode.trim(words)
      and saved.earlier_id == earlier_id
  }

  // No problem that was already there is touched, whether or not it's the one that's back.
  claim every id: Text {
    if (old db).problems.row(id) is some(row) { identical(db.problems.row(id), some(row)) }
  }

  // A leaver can't sign in, but a proof doesn't know that, and their old manager may have left too.
  if not chart.works_here(db.people, tx.user_id) {
    fail calls.forbidden("You no longer work here.")
  }

  viewer = access.viewer(user, tx.now, zone)
  if earlier_id is some(closed_id) {
    earlier = access.find(db, viewer, closed_id)
    if access.refusal_to_raise_again(db, tx.user_id, closed_id, earlier) is some(reason) {
      fail calls.forbidden(reason)
    }
  }

  manager_id = chart.manager_of(db.people, tx.user_id) else fail calls.forbidden(
    "You're at the top of the line, so there's nobody to raise this with."
  )

  access.check_recipient(db.people, recipient, manager_id)
  prove recipient.value == manager_id
  limits = wording.limits_for_report(chart.line_above(db.people, tx.user_id).size)
  :fits(report, _) = limits.fit(words) else fail calls.invalid(
    "Describe it in {limits.shortest} to {limits.longest.with_commas()} characters.",
    field: "words",
  )

  // An earlier date would put it straight on the director's list, before anyone could decide.
  today = viewer.today
  if hurts_on < today {
    fail calls.invalid(
      "That date has passed at the company. If it's already hurting, choose {today}.",
      field: "hurts_on",
    )
  }

  access.check_ration(db, tx.user_id, tx.now)
  first = Signature(db.people, tx, manager_id).step(:raise, :waiting, words: report)
  id = tx.new_id()
  notices.tell_of_step(edit tx, id, user.id, first)
  db.problems.insert(id, Private(tx.user_id, Problem {
    author_id: tx.user_id,
    hurts_on,
    trail: [first],
    earlier_id,
  }))

  id
}
