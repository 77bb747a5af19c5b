// Problems that were owned before there were promises.
import test_tabs { css }
import server/scenarios { TestClient }
import ./account { signed_in }
import ./cards { listed, van }
import ./decisions { act, answer, expect_only }
import ./main { play_in_zone }
import ./problems { card_for, march, roof }
import ./promises { Promise, is_missed, wait_until }

with scenarios, test_tabs

// The rules won't save an owner with no promise, so these scenes start on what the last release
// saved in one of its own, on March 1. It has `company()`, and two problems of Ann's that Lee owns.
// `roof` is dated March 4, and `van` is dated March 1 and has a reported fix.
const old_data = embed "before_promises/"

fn play_on_old_data(scene: fn()) {
  paths = old_data.map(file => Text("data/{file.0}"))
  files: List<(Str, [u8])> = List.filled_by(paths.size, i => (paths[i][..], old_data[i].1))
  play_in_zone("UTC0", files: files, () => {
    // Every scene's calls have the same idempotency keys, so the saved ones have to expire first.
    wait_until(3)
    scene()
  })
}

fn id_for(author: TestClient, words: Str) -> Text {
  raised = author.send(Server.problems.raised())
  raised.first_where(it => it.words == words)?.id else panic("it was saved")
}

test "a problem that was already owned is treated as missed, until it's given a date" {
  set_time_limit(2m)
  play_on_old_data(() => {
    (director, lee, ann) = (signed_in("director"), signed_in("lee"), signed_in("ann"))
    id = id_for(ann, roof)
    wait_until(4, time: 24h - 5m)
    expect ann.open_tab("/raised").texts(css(".promise"))
      == ["No date promised", "No date promised"]
    expect card_for(director, id) fails e and e.kind is :not_found

    wait_until(5)
    overview = director.open_tab("/overview")
    expect listed(overview, "Missed promises") == [roof] and is_missed(director, id)
    expect overview.texts(css(".promise .badge")) == ["Treated as missed"]
    expect_only(lee, id, [:pass_up, :report_fix, :give_date, :add_note])
    expect ann.send(Server.problems.story(id)).choices.any(it => it.action is :send_up)
    expect act(lee, id, :give_date, day: march(4)) fails e and e.field == "promised_for"

    tab = lee.open_tab("/problems/{id}")
    answer(tab, "Promise a date", "", day: "2027-03-10")
    expect tab.texts(css(".trail .promise")) == ["Fix promised for Mar 10, 2027"]
    expect card_for(ann, id).promise == Promise { day: march(10), days_late: 6, is_missed: false }
    expect card_for(director, id) fails e and e.kind is :not_found

    act(lee, id, :move_promise, day: march(11))
    expect_only(lee, id, [:pass_up, :report_fix, :add_note])
  })
}

test "a fix that was already reported isn't missed, and has no date if it's disputed" {
  play_on_old_data(() => {
    (lee, ann) = (signed_in("lee"), signed_in("ann"))
    id = id_for(ann, van)
    expect card_for(ann, id).promise == Promise { day: none, days_late: 0, is_missed: false }
    expect_only(lee, id, [:add_note])
    act(ann, id, :dispute_fix)
    expect card_for(ann, id).promise == Promise { day: none, days_late: 0, is_missed: true }
  })
}
