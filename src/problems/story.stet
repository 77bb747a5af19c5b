// A problem's page: where it stands, its whole trail, and what its reader may do next.
part of problems

// A step that the user may take, and how much they may write with it.
pub data Choice { action: Action, limits: Limits }

pub data Story {
  version: Version,
  card: Card,
  trail: List<Entry>,
  choices: List<Choice>,
  is_taken_on: Bool,
  dates: Dates,          // These are what its holder could promise.
  recipient_id: Text?,   // This is who the user could pass it up or send it up to.
  why_it_stops: Text?,   // This is for someone who could move it up, if there were anyone above.
  why_not_again: Text?,  // This is none if the user may raise it again.
  earlier: Link?,
  later: Link?,
}

// Its claims carry those of `story_in` over to the whole answer, as lists.stet explains.
export query story(request: Request, user: User, now: Now, zone: ServerZone, id: Text) -> Story {
  claim before story_in(db, known, asker, at, local, asked_id) {
    state.are_fetched(db, known)
      and identical(asker, user)
      and at == now
      and identical(local, zone)
      and asked_id == id
  }

  claim if succeeds {
    any story_in returned answer { identical(answer, result) }
  }

  claim if fails { saved_state.Database.read failed }

  accounts = database.members()
  database.read(request, db => {
    claim if fails { story_in failed }

    story_in(db, accounts, user, now, zone, id)
  })
}

fn story_in(
  db: State,
  accounts: Members,
  user: User,
  now: Moment,
  zone: ServerZone,
  id: Str,
) -> Story {
  spec stored = trails.saved_in(db.problems, id)
  spec today = zone.to_local(now).date
  claim succeeds
    == (stored is some(whole)
      and access.may_read(user.id, roles.is_director(user.role), today, whole))

  // Whoever may read a problem gets all of it.
  claim if succeeds and stored is some(whole) {
    result.card.hurts_on == whole.hurts_on
      and result.trail.size == whole.trail.size
      and every i, step in whole.trail {
        entries.shows(db.people, result.trail[i], whole.author_id, step)
      }
  }

  claim if succeeds and stored is some(whole) {
    every i in 1..whole.trail.size {
      entries.shows_change(db.people, result.trail[i], whole.trail[i - 1], whole.trail[i])
    }
  }

  claim if succeeds and stored is some(whole) {
    promises.is_shown_as(result.card.promise, whole, today)
  }

  // Its heading says where it really rests, and whether anyone has taken it on.
  claim if succeeds and stored is some(whole) {
    result.card.holder == (db.people.row(whole.holder_id())?.name else "")
      and result.card.stage == whole.stage()
      and result.card.is_overdue == (whole.stage() is :waiting and whole.hurts_on < today)
      and result.card.is_with_invitee
        == (whole.is_open() and accounts.get(whole.holder_id())?.invited == true)
  }

  // Nobody is left waiting for an author who has gone.
  claim if succeeds and stored is some(whole) and db.people.row(whole.author_id) is some(author) {
    result.card.has_author_left == (whole.is_open() and author.has_left)
  }

  // A holder who may pass it up is offered that, with the id that `take_step` will accept.
  claim if succeeds
      and stored is some(whole)
      and whole.holder_id() == user.id
      and whole.stage() is :waiting | :owned
      and chart.manager_of(db.people, user.id) is some(manager_id) {
    result.choices.any(it => it.action is :pass_up) and result.recipient_id == manager_id
  }

  // The same goes for an author whose problem has stalled, unless they're told why it stops.
  claim if succeeds
      and stored is some(whole)
      and whole.author_id == user.id
      and trails.has_stalled(whole, today, zone) {
    if chart.manager_of(db.people, whole.holder_id()) is some(manager_id) {
      result.choices.any(it => it.action is :send_up) and result.recipient_id == manager_id
    } else {
      result.why_it_stops is not none
    }
  }

  // The id that either one sends back is that of the person whom its form names.
  claim if succeeds and result.recipient_id is some(next_id) {
    result.card.desks_above.first() == (db.people.row(next_id)?.name else "")
  }

  // "It's back" is offered to just those who may raise it again, with their own report.
  claim if succeeds and stored is some(whole) {
    (result.why_not_again is none) == access.may_raise_again(db.problems, user.id, id)
      and (whole.author_id != user.id or result.card.words == whole.trail[0].words)
  }

  // Each link says as much of the other problem as this reader may know, and no more.
  spec is_director = roles.is_director(user.role)
  claim if succeeds and stored is some(whole) {
    access.is_link_to(result.earlier, db.problems, user.id, is_director, today, whole.earlier_id)
      and access.is_link_to(result.later, db.problems, user.id, is_director, today, db.later_id(id))
      and result.card.was_raised_before == (result.earlier is not none)
  }

  // No step is offered that no words would do for.
  claim if succeeds {
    result.choices.all(it => it.limits.shortest <= it.limits.longest)
  }

  viewer = access.viewer(user, now, zone)
  saved = access.find(db, viewer, id)
  allowed = access.allowed(db.people, viewer, saved)
  is_stuck = saved.author_id == user.id and saved.is_stalled(viewer.today, zone)
  Story {
    version: Version { id, step_count: saved.trail.size },
    card: cards.card(db, accounts, viewer, Filed { id, problem: saved }),
    trail: List.filled_by(saved.trail.size, position => Entry(db.people, saved, position)),
    choices: with_limits(db.people, saved, allowed),
    is_taken_on: saved.is_taken_on(),
    dates: promises.allowed_dates(saved, viewer.today),
    recipient_id: if allowed.any(it => it.has_recipient()) {
      chart.manager_of(db.people, saved.holder_id())
    } else {
      none
    },
    why_it_stops: if allowed.has(:own) {
      access.refusal(db.people, user.id, saved, :pass_up, viewer.today, zone)
    } else if is_stuck {
      access.refusal(db.people, user.id, saved, :send_up, viewer.today, zone)
    } else {
      none
    },
    why_not_again: access.refusal_to_raise_again(db, user.id, id, saved),
    earlier: access.link_to(db, viewer, saved.earlier_id),
    later: access.link_to(db, viewer, db.later_id(id)),
  }
}

fn with_limits(people: Chart, saved: Problem, actions: [Action]) -> List<Choice> {
  claim every action in actions { result.any(it => it.action == action) }
  claim result.all(it => it.limits.shortest <= it.limits.longest)

  actions.map(action => Choice { action, limits: decisions.limits_for(people, saved, action) })
}
