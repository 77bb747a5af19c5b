import calls { Seen }
import server/access_test { Customer }
import server/scenarios { anonymous }
import server/two_worlds
import ../share/steps { Action }
import ./account { signed_in }
import ./decisions { act }
import ./main { play }
import ./people { colleague, id_of, newcomer, put_under }
import ./problems { post }
import ./leavers

// This fails if someone can see or change what's another's, or use what's only for a director. It
// finds each export by itself.
test "each route keeps teams apart" with scenarios {
  set_time_limit(5m)
  access_test.run(play, set_up_team, [:shared("/_calls/reset/*")])
}

// This plays a scene twice, changing only a secret, and fails if any route then sends an outsider
// something different.
test "only a director can tell what someone's email address is" with scenarios {
  set_time_limit(5m)
  two_worlds.run(play, worlds => {
    (director, bo) = (signed_in("director"), newcomer("Bo"))
    bo_id = id_of(director, "Bo")
    _ = worlds.secretly_either(
      owner: director,
      outsiders: [bo, anonymous()],
      () => director.post_call(Server.people.invite("Ann", "ann@example.com", bo_id)),
      () => director.post_call(Server.people.invite("Ann", "amy@example.com", bo_id)),
    )
  })
}

// This is called for each of two teams on one server. Each has a manager and someone who reports to
// them, and they take a problem through every kind of step.
fn set_up_team(name: Str) -> Customer {
  manager = newcomer("lead-{name}")
  author = newcomer(name)
  (signed_out, director) = (newcomer("old-{name}"), signed_in("director"))
  expect signed_out.post("/_calls/sign_out", "").status() == 204
  (leaver, listed) = (newcomer("left-{name}"), colleague(director, "left-{name}"))
  leaving = director.new_call(Server.leavers.mark_left(listed.id, Seen.of(listed.details)))
  put_under(director, name, "lead-{name}")

  id = post(author, words: "The roof leaks on {name}")
  act(author, id, :add_note, words: "It still drips on {name}")
  for action in [Action.own, :report_fix] { act(manager, id, action) }
  for action in [Action.dispute_fix, :confirm_fix] { act(author, id, action) }
  act(manager, post(author, words: "The door sticks for {name}"), :pass_up, words: "{name}'s door")
  _ = post(author, words: "The van has failed {name}")
  _ = post(manager, words: "There's no cover for {name}")

  Customer {
    people: [manager, author],
    staff: [director],
    staff_only: ["/_calls/leavers/*", "/_calls/overview/*", "/_calls/people/*"],
    refused: [(signed_out, "/_calls/account/me")],
    leavers: [(leaver, leaving)],
  }
}
