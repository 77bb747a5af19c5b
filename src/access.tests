import calls { Edit, Seen }
import test_tabs
import server/access_test { Customer }
import server/scenarios { anonymous, wait }
import server/two_worlds
import ../share/steps { Action }
import ./decisions
import ./helpers {
  Company, act, as_raised, card_for, colleague, company, id_of, listed, march, newcomer, post,
  post_again, put_under, roof, roof_by_lee, see_out, signed_in, to_manager, to_nobody, van,
}
import ./leavers
import ./main { play }
import ./people { Details }
import ./problems

// This fails if someone can see or change what's another's, or use what's only for a director. It
// finds each export by itself.
test "each route keeps teams apart" with scenarios {
  set_time_limit(5m)
  access_test.run(play, set_up_team, [:shared("/_calls/reset/*")])
}

// These play a scene twice, changing only a secret, and fail if any route then sends an outsider
// something different.
test "only a director can tell what someone's email address is" with scenarios {
  set_time_limit(5m)
  two_worlds.run(play, worlds => {
    (director, bo) = (signed_in("director"), newcomer("Bo"))
    bo_id = id_of(director, "Bo")
    _ = post(bo)  // This shows the test whom a report has to name.
    _ = worlds.secretly_either(
      owner: director,
      outsiders: [bo, anonymous()],
      () => director.post_call(Server.people.invite("Ann", "ann@example.com", bo_id)),
      () => director.post_call(Server.people.invite("Ann", "amy@example.com", bo_id)),
    )
  })
}

test "neither a teammate nor a higher manager can tell that a problem exists" with scenarios {
  set_time_limit(5m)
  two_worlds.run(play, worlds => {
    Company { hana, ann, .. } = company()
    _ = worlds.secretly(
      owner: ann,
      outsiders: [hana, newcomer("Bo", under: "Lee"), anonymous()],
      () => ann.post_call(Server.problems.raise(to_manager(ann), roof, march(1))),
    )
    wait(24h)  // Its being overdue makes no difference to them.
  })
}

test "a director can't tell what a problem says while it's in time and below them" with scenarios {
  set_time_limit(5m)
  two_worlds.run(play, worlds => {
    Company { director, ann, .. } = company()
    _ = worlds.secretly_either(
      owner: ann,
      outsiders: [director],
      () => ann.post_call(Server.problems.raise(to_manager(ann), roof, march(5))),
      () => ann.post_call(Server.problems.raise(to_manager(ann), van, march(5))),
    )
  })
}

test "an outsider can't tell that a problem has climbed, or how it ended" with scenarios {
  set_time_limit(5m)
  two_worlds.run(play, worlds => {
    Company { hana, lee, ann, .. } = company()
    outsiders = [newcomer("Bo", under: "Lee"), newcomer("Cy", under: "Hana"), anonymous()]
    _ = worlds.secretly(owner: ann, outsiders: outsiders, () => {
      (fixed, owned) = (post(ann), post(ann))
      act(lee, fixed, :pass_up, words: roof_by_lee)
      for action in [Action.own, :add_note, :report_fix] { act(hana, fixed, action) }
      for action in [Action.dispute_fix, :confirm_fix] { act(ann, fixed, action) }
      act(lee, owned, :own)
      ann.post_call(Server.problems.story(fixed))
    })
  })
}

test "a director can't tell what's said of an owned problem that's hurting" with scenarios {
  set_time_limit(5m)
  two_worlds.run(play, worlds => {
    Company { director, lee, ann, .. } = company()
    seen = as_raised(post(ann, day: 1))
    _ = worlds.secretly_either(
      owner: lee,
      outsiders: [director],
      () => lee.post_call(
        Server.decisions.take_step(seen, to_nobody(), :own, "A bucket will do", march(5))
      ),
      () => lee.post_call(
        Server.decisions.take_step(seen, to_nobody(), :own, "I'll call the roofer", march(5))
      ),
    )
    wait(24h)
  })
}

test "a missed promise is opened to no manager who hasn't held the problem" with scenarios {
  set_time_limit(5m)
  two_worlds.run(play, worlds => {
    Company { hana, lee, ann, .. } = company()
    seen = as_raised(post(ann))
    _ = worlds.secretly(
      owner: lee,
      outsiders: [hana, anonymous()],
      () => lee.post_call(Server.decisions.take_step(seen, to_nobody(), :own, "Mine", march(1))),
    )
    wait(24h)
  })
}

test "a manager who held a closed problem can't tell that it's been raised again" with scenarios {
  set_time_limit(5m)
  two_worlds.run(play, worlds => {
    Company { hana, lee, ann, .. } = company()
    id = post(ann)
    act(lee, id, :pass_up, words: roof_by_lee)
    act(ann, id, :withdraw)
    _ = (card_for(hana, id), post(hana))  // These show the test what she can ask for.
    _ = worlds.secretly(
      owner: ann,
      outsiders: [hana],
      () => ann.post_call(Server.problems.raise(to_manager(ann), roof, march(5), earlier_id: id)),
    )
  })
}

test "an open screen gets no more news once its reader has lost access" with scenarios, test_tabs {
  play(() => {
    Company { director, hana, lee, ann } = company()
    (id, hana_id) = (post(ann, day: 1), id_of(director, "Hana"))
    director.send(Server.people.set_director(hana_id, true))
    wait(24h)
    tabs = [hana.open_tab("/problems/{id}"), lee.open_tab("/problems/{id}")]
    wait(3s)
    for tab in tabs { expect tab.is_visible(roof) }

    director.send(Server.people.set_director(hana_id, false))
    put_under(director, "Lee", "Director")
    see_out(director, "Lee")
    act(ann, id, :add_note, words: "It's reached the fuse box")
    wait(1m)
    for tab in tabs {
      expect not tab.is_visible(roof) and not tab.received_text().contains("fuse box")
    }
  })
}

// This is called for each of two teams on one server. Each has a manager and someone who reports to
// them, and they take a problem through every kind of step.
fn set_up_team(name: Str) -> Customer {
  manager = newcomer("lead-{name}")
  author = newcomer(name, under: "lead-{name}")
  (signed_out, director) = (newcomer("old-{name}"), signed_in("director"))
  expect signed_out.post("/_calls/sign_out", "").status() == 204
  (leaver, listed) =
    (newcomer("left-{name}", under: "lead-{name}"), colleague(director, "left-{name}"))
  leaving = director.new_call(Server.leavers.mark_left(listed.id, Seen.of(listed.details)))
  _ = post(leaver, words: "The alarm is faulty, says one who is leaving {name}")

  id = post(author, words: "The roof leaks on {name}")
  act(author, id, :add_note, words: "It still drips on {name}")
  act(manager, id, :own, day: march(5))
  for action in [Action.move_promise, :report_fix] { act(manager, id, action) }
  for action in [Action.dispute_fix, :confirm_fix] { act(author, id, action) }
  _ = post_again(author, id, words: "The roof leaks on {name} once more")
  act(manager, post(author, words: "The door sticks for {name}"), :pass_up, words: "{name}'s door")
  gone = newcomer("gone-{name}", under: "lead-{name}")
  orphan = post(gone, words: "The lift has stuck with {name} in it")
  see_out(director, "gone-{name}")
  for action in [Action.own, :report_fix, :close_unconfirmed] { act(manager, orphan, action) }
  _ = post(author, words: "The van has failed {name}")
  stalled = post(author, words: "The gate won't lock for {name}", day: 31)
  today = manager.send(Server.problems.story(stalled)).dates.earliest
  act(manager, stalled, :own, day: today)
  wait(24h)
  act(author, stalled, :send_up, words: "Nobody came to {name}")
  _ = post(manager, words: "There's no cover for {name}")

  // These two only work once, so they have to come after all that the team does.
  moved = colleague(director, "old-{name}")
  under_lead = Details { ..moved.details, manager_id: id_of(director, "lead-{name}") }
  _ = director.send(Server.people.update(moved.id, Edit.of(moved.details, under_lead)))
  put_under(director, "old-{name}", "Director")

  Customer {
    people: [manager, author],
    staff: [director],
    staff_only: ["/_calls/leavers/*", "/_calls/overview/*", "/_calls/people/*"],
    refused: [(signed_out, "/_calls/account/me")],
    leavers: [(leaver, leaving)],
  }
}
