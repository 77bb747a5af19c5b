import tasks
import test_tabs { css, open_tab }
import server/scenarios { anonymous, checkpoint, start, wait }
import ./account
import ./decisions
import ./helpers {
  Company, act, as_raised, bring_back, card_for, colleague, company, counts, expect_only, id_of,
  listed, mail_since, mailed_code, march, own_and_report_fix, post, put_under, roof, roof_by_hana,
  roof_by_lee, see_out, signed_in, to_manager, to_nobody, van, wait_until,
}
import ./leavers
import ./main { play }
import ./people
import ./problems
import ./reset

with scenarios

test "a leaver's team and open problems go up one level, undecided and with their dates" {
  play(() => {
    Company { director, hana, lee, ann } = company()
    (waiting, owned, closed) = (post(ann), post(ann), post(ann))
    act(lee, owned, :own)
    act(ann, closed, :withdraw)
    see_out(director, "Lee")

    for id in [waiting, owned] {
      card = card_for(hana, id)
      expect card.is_with_me and card.stage is :waiting and card.desks_passed == ["Lee"]
      expect card.words == roof and card.hurts_on == march(5)
    }

    expect card_for(hana, closed) fails e and e.kind is :not_found
    expect ann.send(Server.account.me()).line == ["Hana", "Director"]
    expect lee.send(Server.account.me()) fails e and e.kind is :signed_out
    expect see_out(director, "Director") fails e and e.message.starts_with("Give them a manager")
  })
}

test "someone who is brought back has what moved on leaving apart from what they passed up"
    with test_tabs {
  set_time_limit(2m)
  play(() => {
    Company { director, hana, lee, ann } = company()
    act(lee, post(ann, day: 4), :pass_up, words: roof_by_lee)
    act(lee, post(ann, words: van, day: 4), :own)
    wait_until(4)
    see_out(director, "Lee")
    bring_back(director, "Lee")

    tab = signed_in("lee").open_tab("/roll-up")
    expect counts(tab)
      == ["Undecided 0", "Owned 0", "Passed up 1", "Moved on leaving 1", "Closed 0"]
    expect listed(tab, "Passed up") == [roof] and listed(tab, "Moved on leaving") == [van]
    tab.visit("/desk")
    expect listed(tab, "Passed up") == [roof_by_lee] and listed(tab, "Moved on leaving") == [van]

    above = hana.open_tab("/roll-up")
    expect counts(above) == ["Undecided 2", "Owned 0", "Passed up 0", "Closed 0"]
    expect not above.screen().contains("Moved on leaving")
    above.visit("/desk")
    expect not above.screen().contains("Moved on leaving")
  })
}

test "a problem that has left one desk twice is listed by the later time" with test_tabs {
  set_time_limit(2m)
  play(() => {
    Company { director, hana, lee, ann } = company()
    id = post(ann, day: 4)
    act(lee, id, :pass_up, words: roof_by_lee)
    put_under(director, "Lee", "Director")
    put_under(director, "Hana", "Lee")
    act(hana, id, :pass_up, words: roof_by_hana)
    before = lee.open_tab("/roll-up")
    expect counts(before) == ["Undecided 1", "Owned 0", "Passed up 0", "Closed 0"]
    before.close()

    see_out(director, "Lee")
    bring_back(director, "Lee")
    tab = signed_in("lee").open_tab("/roll-up")
    expect counts(tab)
      == ["Undecided 0", "Owned 0", "Passed up 0", "Moved on leaving 1", "Closed 0"]
    for path in ["/roll-up", "/desk"] {
      tab.visit(path)
      expect listed(tab, "Moved on leaving") == [roof_by_hana] and tab.count(css("a.wording")) == 1
    }

    expect counts(hana.open_tab("/roll-up"))
      == ["Undecided 0", "Owned 0", "Passed up 1", "Closed 0"]
  })
}

// Returns the id of a problem of Ann's that's dated March 1, whose fix she has yet to confirm.
fn fix_reported_by_lee(staff: Company) -> Text {
  id = post(staff.ann, day: 1)
  own_and_report_fix(staff.lee, id)
  id
}

test "a leaver's reported fix moves up for its author to confirm, and she's mailed" {
  play(() => {
    staff = company()
    Company { director, hana, ann, .. } = staff
    id = fix_reported_by_lee(staff)
    wait(24h)
    since = checkpoint()
    see_out(director, "Lee")

    card = card_for(hana, id)
    expect card.is_with_me and card.stage is :fix_reported and not card.is_overdue
    expect card_for(director, id) fails e and e.kind is :not_found
    expect mail_since(since) == [
      "ann: There's news of a problem: https://app.example/problems/{id}",
      "hana: Problems from a leaver's desk have reached yours: https://app.example/desk",
    ]
    act(ann, id, :confirm_fix)
    expect card_for(ann, id).stage is :fixed
  })
}

test "a leaver's fix that's disputed is undecided, and has its first date" with test_tabs {
  play(() => {
    staff = company()
    Company { director, hana, ann, .. } = staff
    id = fix_reported_by_lee(staff)
    wait(24h)
    see_out(director, "Lee")
    wait(48h)
    act(hana, id, :add_note)
    expect_only(hana, id, [:add_note])
    week = hana.open_tab("/roll-up")
    expect listed(week, "Leavers' fixes") == [roof]
    expect counts(week) == ["Undecided 0", "Owned 0", "Leavers' fixes 1", "Passed up 0", "Closed 0"]

    tab = ann.open_tab("/problems/{id}")
    tab.click("It isn't fixed")
    expect tab.is_visible("It keeps its date, and Hana has to own it or pass it up.")
    tab.type("What's still wrong?", "It still drips")
    tab.click("Send")
    card = card_for(director, id)
    expect card.is_overdue and card.holder == "Hana" and card.hurts_on == march(1)
    expect card.days_undecided == 0
    expect_only(hana, id, [:pass_up, :own, :add_note])

    // A fix of her own comes back to her as usual.
    own_and_report_fix(hana, id)
    act(ann, id, :dispute_fix)
    expect card_for(ann, id).stage is :owned
  })
}

test "a fix outlasts any number of leavers, and their other problems are undecided" {
  play(() => {
    staff = company()
    Company { director, lee, ann, .. } = staff
    ids = [fix_reported_by_lee(staff), post(ann)]
    act(lee, ids[1], :own)
    for leaver in ["Lee", "Hana"] { see_out(director, leaver) }
    expect ids.map(id => card_for(ann, id)).map(it => (it.holder, it.stage))
      == [("Director", :fix_reported), ("Director", :waiting)]

    expect act(director, ids[0], :close_unconfirmed) fails e and e.kind is :forbidden
    see_out(director, "Ann")
    act(director, ids[0], :close_unconfirmed)
    bring_back(director, "Ann")
    expect_only(signed_in("ann"), ids[0], [])
  })
}

test "a fix that finds its way back to whoever reported it has still changed desks" {
  play(() => {
    staff = company()
    (director, id) = (copy staff.director, fix_reported_by_lee(staff))
    see_out(director, "Lee")
    bring_back(director, "Lee")
    put_under(director, "Lee", "Director")
    put_under(director, "Hana", "Lee")
    see_out(director, "Hana")
    act(staff.ann, id, :dispute_fix)
    expect card_for(staff.ann, id).holder == "Lee" and card_for(staff.ann, id).stage is :waiting
  })
}

test "a fix that's disputed just as its owner leaves is never owned by the next manager" {
  set_time_limit(2m)
  play(() => {
    staff = company()
    Company { director, ann, .. } = staff
    (id, lee) = (fix_reported_by_lee(staff), colleague(director, "Lee"))
    seen = Seen.of(ann.send(Server.problems.story(id)).version)
    simulate(only: [], () => {
      replies = tasks.map_index(2, i => if i == 0 {
        ann.post_call(
          Server.decisions.take_step(seen, to_nobody(), :dispute_fix, "It still drips", none)
        )
      } else {
        director.post_call(Server.leavers.mark_left(lee.id, Seen.of(lee.details)))
      })

      card = card_for(ann, id)
      expect card.holder == "Hana"
      expect card.stage == if replies[0].status() == 200 { :waiting } else { :fix_reported }
    })
  })
}

test "a problem that's passed up just as the next manager leaves isn't stranded" {
  set_time_limit(2m)
  play(() => {
    Company { director, lee, ann, .. } = company()
    (id, hana, to_hana) = (post(ann), colleague(director, "Hana"), to_manager(lee))
    simulate(only: [], () => {
      replies = tasks.map_index(2, i => if i == 0 {
        lee.post_call(
          Server.decisions.take_step(as_raised(id), to_hana, :pass_up, roof_by_lee, none)
        )
      } else {
        director.post_call(Server.leavers.mark_left(hana.id, Seen.of(hana.details)))
      })

      // Either Hana got it and it was handed on, or Lee was told that she wouldn't get it.
      expect replies[1].status() == 200
      story = ann.send(Server.problems.story(id))
      if replies[0].status() == 200 {
        expect story.trail.map(it => it.holder) == ["Lee", "Hana", "Director"]
      } else {
        expect replies[0].contains("would now go to Director") and story.trail.size == 1
        act(lee, id, :pass_up, words: roof_by_lee)
      }

      expect card_for(director, id).is_with_me
    })
  })
}

test "a fix for someone who has left can be closed, but never confirmed" {
  play(() => {
    Company { director, lee, ann, .. } = company()
    id = post(ann)
    see_out(director, "Ann")
    expect act(lee, id, :close_unconfirmed) fails e and e.message == "No fix has been reported."
    own_and_report_fix(lee, id)
    expect act(lee, id, :confirm_fix) fails e and e.message == "Only its author can do that."
    act(lee, id, :close_unconfirmed)
    expect card_for(lee, id).stage is :unconfirmed
  })
}

test "a director who has left doesn't get their powers back just by returning" {
  play(() => {
    director = company().director
    hana_id = id_of(director, "Hana")
    director.send(Server.people.set_director(hana_id, true))
    see_out(director, "Hana")
    bring_back(director, "Hana")

    hana = signed_in("hana")
    expect hana.send(Server.people.list()) fails e and e.kind is :forbidden
    director.send(Server.people.set_director(hana_id, true))
    bring_back(director, "Hana")  // A late second press changes nothing.
    expect hana.send(Server.account.me()).is_director
  })
}

test "an invitation can be sent again, and lets nobody in once they're marked as left" {
  play(() => {
    (director, first) = (signed_in("director"), checkpoint())
    id = director.send(Server.people.invite("Cy", "cy@example.com", id_of(director, "Director")))
    _ = mailed_code("cy", first)
    second = checkpoint()
    director.send(Server.leavers.invite_again(id))
    code = mailed_code("cy", second)
    see_out(director, "Cy")
    expect anonymous().send(Server.reset.set_password(code, "a-password")) fails _
  })
}

test "an invitee who leaves keeps their address, and needs inviting again once they're back"
    with test_tabs {
  set_time_limit(2m)
  play(() => {
    (director, first) = (company().director, checkpoint())
    hana_id = id_of(director, "Hana")
    ned_id = director.send(Server.people.invite("Ned", "ned@example.com", hana_id))
    first_code = mailed_code("ned", first)
    see_out(director, "Ned")
    expect director.send(Server.people.invite("Nia", "ned@example.com", hana_id)) fails e
      and e.message == "Someone here already has that address."

    since = checkpoint()
    bring_back(director, "Ned")
    visitor = open_tab("/")
    visitor.click("Forgot your password?")
    visitor.type("Email", "ned@example.com")
    visitor.click("Send a link")
    expect visitor.has_text(css("form"), "If that address has an account")
    wait(1m)
    expect since.outgoing_calls("MAIL ned@example.com").is_empty()
    expect anonymous().send(Server.reset.set_password(first_code, "a-password")) fails e
      and e.kind is :invalid

    director.open_tab("/people?person={ned_id}").click("Invite again")
    anonymous().send(Server.reset.set_password(mailed_code("ned", since), "a-password"))
    expect signed_in("ned").send(Server.account.me()).line == ["Hana", "Director"]
  })
}

test "an invitation isn't replaced while mail can't be sent" {
  play(() => {
    (director, since) = (signed_in("director"), checkpoint())
    id = director.send(Server.people.invite("Cy", "cy@example.com", id_of(director, "Director")))
    code = mailed_code("cy", since)
    start(["MAIL_FROM=nobody"])

    expect director.send(Server.people.invite("Bo", "bo@example.com", id)) fails e
      and e.message == "This site can't send email yet."
    expect director.send(Server.leavers.invite_again(id)) fails e
      and e.message == "This site can't send email yet."
    anonymous().send(Server.reset.set_password(code, "a-password"))
  })
}

test "a director marks someone as left, and brings them back after their manager has gone"
    with test_tabs {
  play(() => {
    director = company().director
    tab = director.open_tab("/people?person={id_of(director, "Ann")}")
    tab.click("Mark as left")
    tab.click("They've left")
    expect tab.texts(css(".person-name")) == ["Director", "Hana", "Lee"]
    see_out(director, "Lee")
    wait(5s)
    tab.click("Bring back Ann")
    expect signed_in("ann").send(Server.account.me()).line == ["Director"]
  })
}
