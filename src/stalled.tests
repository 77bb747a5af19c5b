// An author sends up a problem that has stalled. Each scene starts on Monday, March 1, 2027.
import calls { Seen }
import tasks
import test_tabs { css }
import server/scenarios { TestClient, checkpoint, wait }
import ../share/steps { Action }
import ./decisions
import ./helpers {
  Company, act, answer, can_send_up, card_for, company, counts, door, expect_only, fix_to_confirm,
  listed, mail_since, march, open_problems, own_and_report_fix, post, promised_by_lee, put_under,
  rename, roof, roof_by_lee, van, wait_until, while_behind,
}
import ./main { play }
import ./overview
import ./problems

with scenarios

// Checks that its author can't send it up until this day begins, and then can.
fn expect_stalls_on(author: TestClient, id: Str, day: Int) {
  wait_until(day - 1, time: 24h - 1m)
  expect act(author, id, :send_up) fails e
    and e.message == "It can be sent up only once it has stalled."
  wait(1m)
  expect author.send(Server.problems.story(id)).choices.any(it => it.action is :send_up)
}

test "an author sends up a missed promise, with its wording and date" with test_tabs {
  set_time_limit(2m)
  play(() => {
    staff = company()
    Company { director, hana, lee, ann } = staff
    id = promised_by_lee(staff)
    expect_stalls_on(ann, id, 6)
    for other in [lee, director] {
      expect act(other, id, :send_up) fails e and e.message == "Only its author can do that."
    }

    for words in [" ", "x".repeat(1_201)] {
      expect act(ann, id, :send_up, words: words) fails e and e.field == "words"
    }

    (since, link) = (checkpoint(), Text("https://app.example/problems/{id}"))
    act(ann, id, :send_up, words: "x".repeat(1_200))
    expect mail_since(since)
      == ["lee: There's news of a problem: {link}", "hana: A problem has reached your desk: {link}"]

    card = card_for(hana, id)
    expect card.is_with_me and card.stage is :waiting and card.is_overdue and card.promise is none
    expect card.words == roof and card.hurts_on == march(4) and card.desks_passed == ["Lee"]
    expect act(hana, id, :pass_up, words: roof) fails e
      and e.message.ends_with("68 characters at most.")
    expect_only(lee, id, [])

    tab = lee.open_tab("/roll-up")
    expect counts(tab)
      == ["Undecided 0", "Owned 0", "Passed up 0", "Sent up by author 1", "Closed 0"]
    expect tab.texts(css(".deed")) == ["Ann sent it up from Lee's desk to Hana on Mar 6"]
    tab.visit("/desk")
    expect listed(tab, "Sent up by author") == [roof] and listed(tab, "Passed up").is_empty()
    tab.close()
    expect_stalls_on(ann, id, 13)
  })
}

test "sending up is highlighted while it's offered, and leaves it undecided since today"
    with test_tabs {
  set_time_limit(2m)
  play(() => {
    staff = company()
    (id, highlighted) = (promised_by_lee(staff), css(".next-steps .primary"))
    in_time = staff.ann.open_tab("/problems/{id}")
    expect in_time.texts(highlighted) == ["It's fixed"]
    in_time.close()

    wait_until(6)
    tab = staff.ann.open_tab("/problems/{id}")
    expect tab.texts(highlighted) == ["Send it up"] and tab.is_visible("It's fixed")

    answer(tab, "Send it up", "Nobody came")
    tab.close()
    for (day, count) in [(6, "Undecided since today"), (7, "Undecided for 1 day")] {
      wait_until(day, time: 10h)
      for path in [Text("/problems/{id}"), "/raised"] {
        screen = staff.ann.open_tab(path)
        expect screen.texts(css(".undecided")) == [count]
        screen.close()
      }
    }
  })
}

test "an undecided problem stalls once it's overdue and has waited seven days, despite notes" {
  set_time_limit(2m)
  play(() => {
    Company { lee, ann, .. } = company()
    (soon, later) = (post(ann, day: 4), post(ann, day: 20))
    wait_until(6)
    act(lee, soon, :add_note)
    wait_until(7)
    expect card_for(ann, soon).is_overdue and card_for(ann, soon).days_undecided == 6
    expect_stalls_on(ann, soon, 8)
    expect_stalls_on(ann, later, 21)
  })
}

test "a reported fix can't be sent up until it's disputed, and a summary stays the wording" {
  play(() => {
    Company { director, hana, lee, ann } = company()
    id = post(ann, day: 4)
    act(lee, id, :pass_up, words: roof_by_lee)
    act(hana, id, :own, day: march(5))
    wait_until(6)
    act(hana, id, :report_fix)
    expect_only(ann, id, [:confirm_fix, :dispute_fix, :withdraw, :add_note])
    wait_until(7)
    act(ann, id, :dispute_fix)
    act(ann, id, :send_up)
    expect card_for(director, id).is_with_me and card_for(director, id).words == roof_by_lee
    expect card_for(lee, id).left_me_by == :pass_up and card_for(hana, id).left_me_by == :send_up
  })
}

test "a send up reaches the person whom its form named, and stops at the top" with test_tabs {
  set_time_limit(2m)
  play(() => {
    staff = company()
    Company { director, ann, .. } = staff
    id = promised_by_lee(staff)
    wait_until(6)
    (tab, field) = (ann.open_tab("/problems/{id}"), "Why are you sending it up?")
    tab.click("Send it up")
    tab.type(field, "Nobody came")
    expect tab.has_text(css("form"), "It goes to Hana undecided")
    while_behind(tab, () => put_under(director, "Lee", "Director"))
    since = checkpoint()
    tab.click("Send")
    expect tab.has_text(css("form"), "Lee's manager has changed, so this would now go to Director.")
    expect tab.value(field) == "Nobody came" and mail_since(since).is_empty()
    expect ann.send(Server.problems.story(id)).trail.size == 2

    tab.click("Send")
    expect card_for(director, id).is_with_me
    tab.close()
    act(director, id, :own, day: march(7))
    expect ann.send(Server.problems.story(id)).why_it_stops is none
    wait_until(8)
    expect director.send(Server.overview.whole()).missed.map(it => it.id) == [id]
    expect_only(ann, id, [:confirm_fix, :withdraw, :add_note])
    expect ann.open_tab("/problems/{id}")
      .is_visible("It has stalled at the top of the line, so there's nobody higher to send it to.")
  })
}

test "the trail keeps the name that the old holder had when it was sent up" with test_tabs {
  play(() => {
    staff = company()
    id = promised_by_lee(staff)
    wait_until(6)
    rename(staff.director, "Lee", "Lee Park")
    tab = staff.ann.open_tab("/problems/{id}")
    answer(tab, "Send it up", "Nobody came")
    rename(staff.director, "Lee", "Kim")
    wait(3s)
    expect tab.texts(css(".deed")).last() == "Ann sent it up from Lee Park (now Kim)'s desk to Hana"
    expect tab.texts(css(".wording")) == [roof]
      and tab.texts(css(".remark")).last() == "Nobody came"
  })
}

test "a problem climbs once, if it's sent up just as its owner passes it up or reports a fix" {
  set_time_limit(2m)
  play(() => {
    Company { lee, ann, .. } = company()
    id = post(ann)
    act(lee, id, :own, day: march(1))
    wait_until(2, time: 1m)
    story = ann.send(Server.problems.story(id))
    (seen, to_hana) = (Seen.of(story.version), Seen.of(story.recipient_id))
    simulate(only: [], () => {
      racers = [
        (copy ann, Action.send_up),
        (copy lee, Action.pass_up),
        (copy lee, Action.report_fix),
      ]
      replies = tasks.map_index(racers.size, i => {
        (racer, action) = racers[i]
        racer.post_call(Server.decisions.take_step(seen, to_hana, action, roof_by_lee, none))
      })

      expect replies.count(reply => reply.status() == 200) == 1
      expect ann.send(Server.problems.story(id)).trail.size == 3
      expect card_for(ann, id).holder == if replies[2].status() == 200 { "Lee" } else { "Hana" }
    })
  })
}

test "an author's list begins with the problems that they can send up" with test_tabs {
  play(() => {
    staff = company()
    Company { lee, ann, .. } = staff
    _ = promised_by_lee(staff)
    others = [post(ann, words: van, day: 1), post(ann, words: door, day: 1)]
    own_and_report_fix(lee, others[1])
    wait_until(6)
    tab = ann.open_tab("/raised")
    expect tab.texts(css("a.wording")) == [roof, door, van]
    expect listed(tab, "Stalled, and yours to send up") == [roof]

    act(ann, others[0], :withdraw)
    wait(3s)
    expect tab.count(css(".nothing")) == 0
  })
}

test "an author is reminded on Monday while they can send something up, and nobody twice" {
  set_time_limit(2m)
  play(() => {
    staff = company()
    Company { hana, lee, ann, .. } = staff
    ids = [promised_by_lee(staff), promised_by_lee(staff)]
    _ = post(hana)  // This stalls too, but at the top.
    by_lee = post(lee)
    wait_until(7)
    var since = checkpoint()
    wait_until(8)
    expect mail_since(since) == [
      "ann: {can_send_up}",
      "lee: {open_problems}",
      "hana: {open_problems}",
      "director: {open_problems}",
    ]

    act(lee, by_lee, :withdraw)
    for id in ids { act(lee, id, :report_fix) }
    wait_until(14)
    since = checkpoint()
    wait_until(15)
    expect mail_since(since)
      == ["ann: {fix_to_confirm}", "lee: {open_problems}", "director: {open_problems}"]
  })
}
