// Each scene starts on Monday, March 1, 2027.
import server/scenarios { anonymous, kill, start, wait }
import ./helpers {
  Company, act, card_for, company, march, newcomer, no_more_today, post, roof, to_manager,
}
import ./main { play, play_in_zone }
import ./problems

with scenarios

test "a new problem waits with its author's manager, and only those two can read it" {
  play(() => {
    Company { director, hana, lee, ann } = company()
    id = post(ann, words: "  {roof}\n")
    card = card_for(lee, id)
    expect (card.words, card.author, card.holder) == (roof, "Ann", "Lee")
    expect card.stage is :waiting and card.days_left == 4
    expect card.desks_passed.is_empty() and card.desks_above == ["Hana", "Director"]
    expect ann.send(Server.problems.raised()).map(it => it.id) == [id]
    expect lee.send(Server.problems.raised()).is_empty()

    for outsider in [director, hana, newcomer("Bo", under: "Lee")] {
      expect card_for(outsider, id) fails e and e.kind is :not_found
    }

    expect card_for(anonymous(), id) fails e and e.kind is :signed_out
  })
}

test "a problem needs enough words, a date that hasn't passed, and someone to go to" {
  play(() => {
    Company { director, ann, .. } = company()
    for words in [" ".repeat(50), "é".repeat(29), "x".repeat(1_201)] {
      expect post(ann, words: words) fails e
        and e.message == "Describe it in 30 to 1,200 characters."
    }

    expect ann.send(
      Server.problems.raise(to_manager(ann), roof, march(1).plus_days(-1) else never)
    ) fails e and e.message.starts_with("That date has passed at the company.")
    expect post(director) fails e and e.message.starts_with("You're at the top of the line")

    _ = ann.send(
      Server.problems.raise(to_manager(ann), "x".repeat(1_200), Date.of(9999, 12, 31) else never)
    )
    _ = post(ann, words: "é".repeat(30), day: 1)
    expect ann.send(Server.problems.raised()).map(it => it.hurts_on.year) == [2027, 9999]
  })
}

test "in any zone, refusing a date names the first one that would be accepted" {
  (zone, today) = each(("HST10", 1), ("UTC0", 1), ("JST-9", 2), ("LINT-14", 2))
  play_in_zone(zone, () => {
    ann = newcomer("Ann")
    wait(7h)
    for days in [-1, -400] {
      passed = march(today).plus_days(days) else never
      expect ann.send(Server.problems.raise(to_manager(ann), roof, passed)) fails e
        and e.message.contains("{march(today)}")
    }

    _ = post(ann, day: today)
  })
}

test "a problem is raised once, even if it's sent again after a crash" {
  play(() => {
    ann = newcomer("Ann")
    same_call = ann.with_header("idempotency-key", "first-problem")
    id = post(same_call)
    kill()
    start([])
    expect post(same_call) == id
    expect ann.send(Server.problems.raised()).size == 1
  })
}

test "someone can enter a long backlog, but can't bury their manager's desk" {
  set_time_limit(2m)
  play(() => {
    Company { lee, ann, .. } = company()
    ids = List.filled_by(100, _ => post(ann))
    expect post(ann) fails e and e.message == no_more_today
    expect act(ann, ids[0], :add_note) fails e and e.message == no_more_today

    // That holds up nobody else, and none of her decisions.
    _ = post(lee)
    for action in [Action.own, :add_note, :report_fix] { act(lee, ids[0], action) }
    for action in [Action.dispute_fix, :confirm_fix] { act(ann, ids[0], action) }
    act(ann, ids[1], :withdraw)

    kill()
    start([])
    wait(23h)
    expect post(ann) fails e and e.message == no_more_today
    wait(1h)
    _ = post(ann)
  })
}
