import server/scenarios { checkpoint, kill, start, wait }
import ../share/steps { Action }
import ./helpers {
  Company, act, can_send_up, company, fix_and_send_up, fix_to_confirm, mail_since, march,
  open_problems, own_and_report_fix, post, promised_by_lee, put_under, reminders_on, roof_by_lee,
  see_out, wait_until,
}
import ./main { play }

with scenarios

test "the holder and the author are mailed a link, and none of the words" {
  play(() => {
    Company { director, lee, ann, .. } = company()
    var since = checkpoint()
    id = post(ann)
    link = "https://app.example/problems/{id}"
    expect mail_since(since) == ["lee: A problem has reached your desk: {link}"]

    since = checkpoint()
    act(lee, id, :pass_up, words: roof_by_lee)
    expect mail_since(since)
      == ["ann: There's news of a problem: {link}", "hana: A problem has reached your desk: {link}"]

    since = checkpoint()
    for leaver in ["Ann", "Hana"] { see_out(director, leaver) }
    act(director, id, :own)
    expect mail_since(since)
      == ["director: Problems from a leaver's desk have reached yours: https://app.example/desk"]
  })
}

test "a holder hears of each of the author's steps, and an earlier holder doesn't" {
  play(() => {
    Company { hana, lee, ann, .. } = company()
    id = post(ann)
    act(lee, id, :pass_up, words: roof_by_lee)
    own_and_report_fix(hana, id)
    wait(1m)
    for action in [Action.add_note, :dispute_fix, :confirm_fix] {
      since = checkpoint()
      act(ann, id, action)
      expect mail_since(since)
        == ["hana: There's news of a problem: https://app.example/problems/{id}"]
    }
  })
}

test "an author whose own problem climbs to their desk is mailed once" {
  play(() => {
    Company { director, lee, ann, .. } = company()
    id = post(ann)
    put_under(director, "Ann", "Hana")
    put_under(director, "Lee", "Ann")
    wait(1m)
    since = checkpoint()
    act(lee, id, :pass_up, words: roof_by_lee)
    expect mail_since(since)
      == ["ann: A problem has reached your desk: https://app.example/problems/{id}"]
  })
}

test "each author is mailed about each problem that leaves a leaver's desk, even for their own" {
  play(() => {
    Company { director, hana, ann, .. } = company()
    put_under(director, "Lee", "Director")
    put_under(director, "Hana", "Lee")
    (first, second, hanas) = (post(ann), post(ann), post(hana))
    act(ann, post(ann), :withdraw)
    put_under(director, "Hana", "Director")
    put_under(director, "Lee", "Hana")
    wait(1m)
    since = checkpoint()
    see_out(director, "Lee")
    expect mail_since(since).sorted() == [
      "ann: There's news of a problem: https://app.example/problems/{first}",
      "ann: There's news of a problem: https://app.example/problems/{second}",
      "hana: Problems from a leaver's desk have reached yours: https://app.example/desk",
      "hana: There's news of a problem: https://app.example/problems/{hanas}",
    ]
  })
}

test "Monday brings one reminder for a whole desk, and none for what has left it" {
  set_time_limit(2m)
  play(() => {
    Company { hana, lee, ann, .. } = company()
    passed = post(ann)
    act(lee, passed, :pass_up, words: roof_by_lee)
    act(ann, post(ann), :withdraw)
    for id in [passed, post(lee)] { act(hana, id, :own) }
    wait(1m)
    since = checkpoint()
    wait(168h)
    expect mail_since(since) == ["hana: {open_problems}"]
  })
}

// A problem that Ann raises on the first Monday has stalled by the second.
const both_reminders: List<Text> = ["ann: {can_send_up}", "lee: {open_problems}"]

test "on Monday morning, whoever holds an open problem is reminded, even after a restart" {
  set_time_limit(2m)
  play(() => {
    _ = post(company().ann)
    wait(1m)
    kill()
    start([])
    since = checkpoint()
    wait(166h)
    expect mail_since(since).is_empty()
    wait(2h)
    expect mail_since(since) == both_reminders
  })
}

test "a server that was off for the weekend sends one reminder each on Monday" {
  set_time_limit(2m)
  play(() => {
    _ = post(company().ann)
    wait(105h)  // It's now 18:00 on Friday.
    kill()
    wait(61h)
    since = checkpoint()
    start([])
    expect mail_since(since).is_empty()
    wait(1h)
    expect mail_since(since) == both_reminders
  })
}

// The hours count from 08:00 on the next Monday, which is 167 hours into the scene.
test "whatever the outage, there's one reminder each if the server is up on Monday after eight" {
  set_time_limit(2m)
  (stops, starts) = (each(-62h, -25h, -23h), each(-9h, -7h, -1m, 1m, 15h, 17h))
  play(() => {
    _ = post(company().ann)
    wait(167h + stops)
    kill()
    wait(starts - stops)
    since = checkpoint()
    start([])
    wait(48h - starts)
    expect mail_since(since) == if starts < 16h { both_reminders } else { [] }
  })
}

test "an author is reminded of a reported fix every Monday, until they answer" {
  set_time_limit(2m)
  play(() => {
    staff = company()
    id = promised_by_lee(staff)
    wait_until(6)
    act(staff.lee, id, :report_fix)
    for monday in [8, 15] {
      expect reminders_on(monday) == ["ann: {fix_to_confirm}", "lee: {open_problems}"]
    }

    wait_until(16)
    act(staff.ann, id, :confirm_fix)
    expect reminders_on(22).is_empty()
  })
}

test "an author who also holds a problem, or can also send one up, gets just one reminder" {
  set_time_limit(2m)
  play(() => {
    staff = company()
    Company { hana, lee, .. } = staff
    (first, _, by_lee) = (promised_by_lee(staff), promised_by_lee(staff), post(lee, day: 4))
    act(hana, by_lee, :own, day: march(5))
    wait_until(2)
    act(lee, first, :report_fix)
    act(hana, by_lee, :report_fix)
    expect reminders_on(8)
      == ["ann: {fix_and_send_up}", "lee: {open_problems}", "hana: {open_problems}"]
  })
}
