import server/access_test { Customer }
import server/scenarios { anonymous }
import server/two_worlds
import ./account { signed_in }
import ./main { play }
import ./people { id_of, newcomer }
import ./problems { post }

// This fails if someone can see or change what's another's, or use what's only for a director. It
// finds each export by itself.
test "each route keeps users apart" with scenarios {
  set_time_limit(5m)
  access_test.run(play, set_up_users, [:shared("/_calls/reset/*")])
}

// This plays a scene twice, changing only a secret, and fails if any route then sends an outsider
// something different.
test "only a director can tell what someone's email address is" with scenarios {
  set_time_limit(5m)
  two_worlds.run(play, worlds => {
    (director, bo) = (signed_in("director"), newcomer("Bo"))
    bo_id = id_of(director, "Bo")
    _ = worlds.secretly_either(
      owner: director,
      outsiders: [bo, anonymous()],
      () => director.post_call(Server.people.invite("Ann", "ann@example.com", bo_id)),
      () => director.post_call(Server.people.invite("Ann", "amy@example.com", bo_id)),
    )
  })
}

// This is called for each of two users, on one server.
fn set_up_users(name: Str) -> Customer {
  (user, signed_out, director) = (newcomer(name), newcomer("old-{name}"), signed_in("director"))
  expect signed_out.post("/_calls/sign_out", "").status() == 204
  _ = post(user, words: "The roof leaks on {name}")
  Customer {
    people: [user],
    staff: [director],
    staff_only: ["/_calls/people/*"],
    refused: [(signed_out, "/_calls/account/me")],
  }
}
