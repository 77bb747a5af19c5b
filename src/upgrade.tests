// These scenes start on data that earlier releases saved.
import test_tabs { css }
import server/scenarios { TestClient, wait }
import ./helpers {
  act, answer, card_for, expect_invisible_words_limited, expect_nothing_awaited_of_leaver,
  expect_only, is_missed, listed, march, roof, see_out, signed_in, van, wait_until,
}
import ./main { play_in_zone }
import ./problems
import ./promises { Promise }

with scenarios, test_tabs

// The rules won't save either of these now, so each is what an earlier release saved in a scene of
// its own, on March 1. Both have `company()`, and two problems of Ann's.
//
// Here Lee owns both, with no promise. `roof` is dated March 4, and `van` is dated March 1 and has
// a reported fix.
const before_promises = embed "before_promises/"

// Here she has withdrawn `roof` at 09:00, with 5,000 lines of one zero-width space each. At 10:00
// she raised `van`, and withdrew it with "Sorted itself out."
const with_invisible_words = embed "with_invisible_words/"

fn play_on(old_data: [(Str, [u8])], scene: fn()) {
  paths = old_data.map(file => Text("data/{file.0}"))
  files: List<(Str, [u8])> = List.filled_by(paths.size, i => (paths[i][..], old_data[i].1))
  play_in_zone("UTC0", files: files, () => {
    // Every scene's calls have the same idempotency keys, so the saved ones have to expire first.
    wait_until(3)
    scene()
  })
}

fn id_for(author: TestClient, words: Str) -> Text {
  raised = author.send(Server.problems.raised())
  raised.first_where(it => it.words == words)?.id else panic("it was saved")
}

test "a problem that was already owned is treated as missed, until it's given a date" {
  set_time_limit(2m)
  play_on(before_promises, () => {
    (director, lee, ann) = (signed_in("director"), signed_in("lee"), signed_in("ann"))
    id = id_for(ann, roof)
    wait_until(4, time: 24h - 5m)
    expect ann.open_tab("/raised").texts(css(".promise"))
      == ["No date promised", "No date promised"]
    expect card_for(director, id) fails e and e.kind is :not_found

    wait_until(5)
    overview = director.open_tab("/overview")
    expect listed(overview, "Missed promises") == [roof] and is_missed(director, id)
    expect overview.texts(css(".promise .badge")) == ["Treated as missed"]
    expect_only(lee, id, [:pass_up, :report_fix, :give_date, :add_note])
    expect ann.send(Server.problems.story(id)).choices.any(it => it.action is :send_up)
    expect act(lee, id, :give_date, day: march(4)) fails e and e.field == "promised_for"

    tab = lee.open_tab("/problems/{id}")
    answer(tab, "Promise a date", "", day: "2027-03-10")
    expect tab.texts(css(".trail .promise")) == ["Fix promised for Mar 10, 2027"]
    expect card_for(ann, id).promise
      == Promise { day: march(10), days_after_date: 6, is_missed: false }
    expect card_for(director, id) fails e and e.kind is :not_found

    act(lee, id, :move_promise, day: march(11))
    expect_only(lee, id, [:pass_up, :report_fix, :add_note])
  })
}

test "a fix that was already reported isn't missed, and has no date if it's disputed" {
  play_on(before_promises, () => {
    (lee, ann) = (signed_in("lee"), signed_in("ann"))
    id = id_for(ann, van)
    expect card_for(ann, id).promise == Promise { day: none, days_after_date: 0, is_missed: false }
    expect_only(lee, id, [:add_note])
    act(ann, id, :dispute_fix)
    expect card_for(ann, id).promise == Promise { day: none, days_after_date: 0, is_missed: true }
  })
}

test "giving a date refuses invisible words past the limit, and saves none within it" {
  set_time_limit(2m)
  play_on(before_promises, () => {
    (lee, id) = (signed_in("lee"), id_for(signed_in("ann"), roof))
    expect_invisible_words_limited(lee, id, :give_date, "Promise a date", day: "2027-03-10")
  })
}

test "giving a date doesn't say that an author who has left can send it up" {
  set_time_limit(2m)
  play_on(before_promises, () => {
    id = id_for(signed_in("ann"), roof)
    expect_nothing_awaited_of_leaver(signed_in("director"), id)
  })
}

test "the form for giving a date says what follows a miss" {
  play_on(before_promises, () => {
    tab = signed_in("lee").open_tab("/problems/{id_for(signed_in("ann"), roof)}")
    tab.click("Promise a date")
    expect tab.texts(css("dialog form > p")) == [
      "You can move this date once. If you miss it, the director can read the problem, and Ann can send it up.",
    ]
    see_out(signed_in("director"), "Ann")
    wait(3s)
    expect tab.texts(css("dialog form > p"))
      == ["You can move this date once. If you miss it, the director can read the problem."]
  })
}

test "invisible words that were already saved are dropped, and the rest of each trail stays" {
  play_on(with_invisible_words, () => {
    (lee, ann) = (signed_in("lee"), signed_in("ann"))
    for (report, time, words) in [(roof, "9:00 AM", ""), (van, "10:00 AM", "Sorted itself out.")] {
      id = id_for(ann, report)
      story = lee.send(Server.problems.story(id))
      expect story.card.stage is :withdrawn and story.card.hurts_on == march(4)
      expect story.trail.map(it => it.words) == [report, words]
      tab = lee.open_tab("/problems/{id}")
      expect tab.texts(css(".deed")) == ["Ann raised it with Lee", "Ann withdrew it"]
      expect tab.texts(css(".byline small")) == ["Mar 1, 2027, {time}", "Mar 1, 2027, {time}"]
    }

    expect lee.open_tab("/roll-up").texts(css(".remark")) == ["Sorted itself out."]
  })
}
