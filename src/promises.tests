// Each scene starts on Monday, March 1, 2027.
import test_tabs { css }
import server/scenarios { wait }
import ./decisions
import ./helpers {
  Company, act, answer, as_raised, card_for, company, counts, door, expect_only, is_missed, listed,
  march, post, promised_by_lee, roof, roof_by_lee, see_out, to_manager, to_nobody, van, wait_until,
}
import ./main { play, play_in_zone }
import ./overview
import ./problems
import ./roll_up

with scenarios

fn date(text: Str) -> Date { Date.parse(text) else panic("no such day") }

test "owning needs a date from today to 30 days on" with test_tabs {
  play(() => {
    Company { lee, ann, .. } = company()
    id = post(ann, day: 4)
    for day in [none, some(date("2027-02-28")), some(date("2027-04-01"))] {
      expect lee.send(
        Server.decisions.take_step(as_raised(id), to_nobody(), :own, "Will look.", day)
      ) fails e and e.message == "Promise a date from 2027-03-01 to 2027-03-31."
    }

    act(lee, id, :own, day: march(31))
    line = "Fix promised for Mar 31, 27 days after it starts to hurt"
    for tab in [ann.open_tab("/raised"), lee.open_tab("/desk"), ann.open_tab("/problems/{id}")] {
      expect tab.texts(css(".standing .promise")) == [line]
    }

    expect lee.open_tab("/roll-up").texts(css(".promise"))
      == ["Fix promised for Mar 31, 2027, 27 days after it starts to hurt"]
  })
}

test "a problem that's further off can be promised up to its own date" with test_tabs {
  play(() => {
    Company { lee, ann, .. } = company()
    (june, last) = (date("2027-06-01"), date("9999-12-31"))
    ids = [june, june, last].map(day => ann.send(Server.problems.raise(to_manager(ann), roof, day)))
    expect act(lee, ids[0], :own, day: date("2027-06-02")) fails e and e.field == "promised_for"
    for i, day in [june, march(1), last] { act(lee, ids[i], :own, day: day) }
    expect ann.open_tab("/raised").texts(css(".promise"))
      == ["Fix promised for Jun 1", "Fix promised for Mar 1", "Fix promised for Dec 31, 9999"]
  })
}

test "a card gives the year of a date that's 180 days off, and a roll-up always does"
    with test_tabs {
  play(() => {
    Company { lee, ann, .. } = company()
    for day in [date("2027-08-27"), date("2027-08-28")] {
      act(lee, ann.send(Server.problems.raise(to_manager(ann), roof, day)), :own, day: day)
    }

    tab = ann.open_tab("/raised")
    expect tab.texts(css(".deadline"))
      == ["Hurts in 179 days, on Aug 27", "Hurts in 180 days, on Aug 28, 2027"]
    expect tab.texts(css(".promise"))
      == ["Fix promised for Aug 27", "Fix promised for Aug 28, 2027"]
    expect ann.open_tab("/roll-up").texts(css(".promise"))
      == ["Fix promised for Aug 27, 2027", "Fix promised for Aug 28, 2027"]
  })
}

test "an owner is told which dates will do, and keeps what they typed" with test_tabs {
  play(() => {
    Company { lee, ann, .. } = company()
    tab = lee.open_tab("/problems/{post(ann, day: 4)}")
    answer(tab, "Own it", "Will look.", day: "2027-04-01")
    expect tab.is_visible("From Mar 1, 2027 to Mar 31, 2027")
    expect tab.is_visible("Promise a date from 2027-03-01 to 2027-03-31.")
    tab.press("escape")
    tab.click("Own it")
    expect tab.value("When will it be fixed?") == "2027-04-01"
    tab.type("When will it be fixed?", "2027-03-05")
    tab.click("Send")
    expect tab.texts(css(".remark")) == ["Will look."]
    expect tab.texts(css(".promise"))
      == ["Fix promised for Mar 5, 1 day after it starts to hurt", "Fix promised for Mar 5, 2027"]
  })
}

test "a promise ends when its problem changes desks or closes, and stays in the trail" {
  play(() => {
    Company { director, lee, ann, .. } = company()
    ids = List.filled_by(4, _ => post(ann))
    for id in ids { act(lee, id, :own, day: march(9)) }
    act(lee, ids[0], :pass_up, words: roof_by_lee)
    act(ann, ids[1], :confirm_fix)
    act(lee, ids[2], :report_fix)
    expect card_for(ann, ids[2]).promise
      == Promise { day: march(9), days_after_date: 4, is_missed: false }

    see_out(director, "Lee")
    for id in ids {
      story = ann.send(Server.problems.story(id))
      expect story.card.promise is none
      expect story.trail.filter_map(it => it.promised_for) == [march(9)]
    }
  })
}

test "a promise is missed once its day has ended at the company, and opens to the director" {
  (zone, midnight) = each(("UTC0", 24h), ("JST-9", 15h), ("EST5", 29h))
  play_in_zone(zone, () => {
    staff = company()
    Company { director, hana, lee, ann } = staff
    id = promised_by_lee(staff)
    wait_until(5, time: midnight - 1m)
    expect not is_missed(ann, id) and director.send(Server.overview.whole()).missed.is_empty()
    expect card_for(director, id) fails e and e.kind is :not_found

    wait(1m)
    expect is_missed(director, id) and not card_for(director, id).is_overdue
    expect card_for(hana, id) fails e and e.kind is :not_found
    expect_only(director, id, [])
    expect_only(lee, id, [:pass_up, :report_fix, :add_note])

    whole = director.send(Server.overview.whole())
    expect whole.missed.map(it => it.id) == [id] and whole.overdue.is_empty()
    tally = (whole.desks.first_where(it => it.name == "Lee") else panic("he has a desk")).tally
    expect (tally.open, tally.owned, tally.missed, tally.overdue) == (1, 1, 1, 0)
  })
}

test "a reported fix isn't missed, until it's disputed" {
  play(() => {
    staff = company()
    Company { director, lee, ann, .. } = staff
    id = promised_by_lee(staff)
    wait_until(6)
    act(lee, id, :report_fix)
    expect not is_missed(ann, id)
    expect card_for(director, id) fails e and e.kind is :not_found

    wait_until(7)
    act(ann, id, :dispute_fix)
    expect card_for(director, id).promise
      == Promise { day: march(5), days_after_date: 1, is_missed: true }
  })
}

test "the overview lists the longest missed first, and every screen marks them" with test_tabs {
  play(() => {
    Company { director, hana, lee, ann } = company()
    act(lee, post(ann, day: 1), :own, day: march(4))
    act(lee, post(ann, words: van, day: 20), :own, day: march(2))
    act(lee, post(ann, day: 2), :own, day: march(5))
    act(hana, post(lee, words: door, day: 3), :own, day: march(3))
    wait_until(5)

    tab = director.open_tab("/overview")
    expect listed(tab, "Missed promises") == [van, door, roof]
    expect listed(tab, "Past their date with no decision").is_empty()
    expect counts(tab)
      == ["Overdue 0", "Waiting, in time 0", "Owned 4 3 already hurting 3 missed", "Fix reported 0"]
    expect tab.texts(css("tbody td")).chunks(6).map(row => row[4])
      == ["3 2 hurting 2 missed", "1 1 hurting 1 missed", "0"]
    for address in ["/raised", "/roll-up"] {
      expect ann.open_tab(address).texts(css(".problem:has(.promise .badge) a")) == [roof, van]
    }

    tab.click(van)
    expect tab.texts(css(".standing .badge")) == ["Owned by Lee", "Promise missed"]
  })
}

test "two fields that were renamed are still sent under the names that open pages know" {
  play(() => {
    staff = company()
    _ = promised_by_lee(staff)
    wait_until(6)
    reply = staff.director.post_call(Server.overview.whole())
    expect reply.contains(`"owned_late":1`) and reply.contains(`"days_late":1`)
  })
}

test "a past week shows each promise as it stood on that Sunday" {
  play(() => {
    Company { lee, ann, .. } = company()
    ids = [post(ann, day: 1), post(ann, day: 2)]
    for i, day in [6, 7] { act(lee, ids[i], :own, day: march(day)) }
    wait_until(8)
    act(lee, ids[0], :report_fix)
    for (day, marks) in [(1, [true, false]), (8, [false, true])] {
      items = lee.send(Server.roll_up.for_week(march(day))).items
      expect items.map(it => it.promise?.is_missed == true) == marks
    }
  })
}

test "a promise is moved once, for a reason, and the trail keeps both dates" with test_tabs {
  set_time_limit(2m)
  play(() => {
    staff = company()
    Company { lee, ann, .. } = staff
    id = promised_by_lee(staff)
    wait_until(5)
    for day in [march(4), march(5), date("2027-04-05")] {
      expect act(lee, id, :move_promise, day: day) fails e and e.field == "promised_for"
    }

    expect act(lee, id, :move_promise, words: " ") fails e and e.field == "words"
    tab = lee.open_tab("/problems/{id}")
    answer(tab, "Move the date", "The roofer is ill", day: "2027-03-12")
    expect tab.texts(css(".deed")).last() == "Lee moved the promised date"
    expect tab.texts(css(".trail .promise"))
      == ["Fix promised for Mar 5, 2027", "From Mar 5, 2027 to Mar 12, 2027"]
    expect tab.texts(css(".remark")) == ["Will look.", "The roofer is ill"]
    expect act(lee, id, :move_promise) fails e
      and e.message == "You've already moved this promise once."
    tab.close()

    wait_until(12, time: 24h - 1m)
    expect not is_missed(ann, id)
    wait(1m)
    expect is_missed(ann, id)
    wait_until(15)
    expect lee.open_tab("/roll-up?week=2027-03-01").texts(css(".promise"))
      == ["Fix promised for Mar 12, 2027, 8 days after it starts to hurt"]
  })
}

test "a missed promise can't be moved, even by way of a reported fix" {
  play(() => {
    staff = company()
    Company { lee, ann, .. } = staff
    id = promised_by_lee(staff)
    wait_until(6)
    too_late = "A promise can't be moved once it's missed."
    expect act(lee, id, :move_promise) fails e and e.message == too_late
    act(lee, id, :report_fix)
    expect act(lee, id, :move_promise) fails e and e.message == "A fix has already been reported."
    act(ann, id, :dispute_fix)
    expect act(lee, id, :move_promise) fails e and e.message == too_late
  })
}

test "a disputed fix gives back no move, but the next owner has one of their own" {
  play(() => {
    staff = company()
    Company { hana, lee, ann, .. } = staff
    id = promised_by_lee(staff)
    act(lee, id, :move_promise, day: march(2))
    act(lee, id, :report_fix)
    act(ann, id, :dispute_fix)
    expect_only(lee, id, [:pass_up, :report_fix, :add_note])
    act(lee, id, :pass_up, words: roof_by_lee)
    act(hana, id, :own, day: march(2))
    act(hana, id, :move_promise, day: march(3))
  })
}
