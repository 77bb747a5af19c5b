import test_tabs { css }
import server/scenarios { wait }
import ./helpers {
  Company, act, company, counts, door, listed, march, newcomer, post, promised_by_lee, roof,
  roof_by_hana, roof_by_lee, signed_in, van, wait_until,
}
import ./main { play }
import ./roll_up

with scenarios

test "each week's roll-up shows a desk as it stood when that week ended" with test_tabs {
  set_time_limit(2m)
  play(() => {
    Company { hana, lee, ann, .. } = company()
    (roof_id, van_id, door_id) = (post(ann), post(ann, words: van, day: 9), post(ann, words: door))
    act(lee, roof_id, :pass_up, words: roof_by_lee)
    wait(158h)  // It's now 23:00 on Sunday.
    act(lee, door_id, :own, words: "I'll call the locksmith")
    act(ann, door_id, :add_note)
    wait(2h)
    act(lee, van_id, :own)
    act(ann, door_id, :confirm_fix)
    act(hana, roof_id, :pass_up, words: roof_by_hana)
    _ = (post(ann, day: 20), post(ann, day: 21))

    tab = lee.open_tab("/roll-up")
    expect tab.is_visible("Week of March 8, 2027") and not tab.is_visible("Week after")
    expect counts(tab) == ["Undecided 2", "Owned 1", "Passed up 0", "Closed 1"]
    expect listed(tab, "Owned") == [van] and listed(tab, "Closed") == [door]
    expect tab.count(css(".hurting")) == 0

    tab.click("Week before")
    expect counts(tab) == ["Undecided 1", "Owned 1", "Passed up 1", "Closed 0"]
    expect tab.texts(css(".deadline"))
      == ["Hurts from Mar 9, 2027", "Hurting since Mar 5, 2027", "Hurting since Mar 5, 2027"]
    expect tab.texts(css("a.wording")) == [van, door, roof]
    expect tab.texts(css(".remark")) == ["I'll call the locksmith", roof_by_lee]
    expect tab.texts(css(".deed")) == [
      "Ann raised it with Lee on Mar 1",
      "Lee took responsibility for it on Mar 7",
      "Lee passed it up to Hana on Mar 1",
    ]
    tab.click("Week before")
    expect tab.is_visible("A quiet week, with nothing to report.")
    tab.close()

    wait(168h)
    expect lee.send(Server.roll_up.for_week(none)).items.map(it => it.section)
      == [:owned, :undecided, :undecided]
    expect ann.send(Server.roll_up.for_week(none)).items.map(it => (it.words, it.entry.action))
      == [(roof, :pass_up), (van, :own), (roof, :raise), (roof, :raise)]
  })
}

test "an author's roll-up has the latest step of each of their problems" with test_tabs {
  play(() => {
    Company { hana, lee, ann, .. } = company()
    id = post(ann)
    act(lee, id, :pass_up, words: roof_by_lee)
    act(hana, id, :pass_up, words: roof_by_hana)
    tab = ann.open_tab("/roll-up")
    expect listed(tab, "Your own problems") == [roof]
    expect tab.texts(css(".remark")) == [roof_by_hana] and tab.count(css(".stats")) == 0
  })
}

const quiet = "A quiet week, with nothing to report."

test "an author's roll-up lists their problems each week until they close" with test_tabs {
  set_time_limit(2m)
  play(() => {
    Company { lee, ann, .. } = company()
    ids = [post(ann, day: 4), post(ann, words: van, day: 4)]
    act(lee, ids[0], :own, day: march(28))
    wait_until(29)
    act(ann, ids[1], :add_note)
    for (address, badges) in [("/roll-up", 1), ("/roll-up?week=2027-03-22", 0)] {
      tab = ann.open_tab(address)
      expect not tab.is_visible(quiet) and listed(tab, "Your own problems") == [roof, van]
      expect tab.texts(css(".deed"))
        == ["Lee took responsibility for it on Mar 1", "Ann raised it with Lee on Mar 1"]
      expect tab.count(css(".promise")) == 1
      expect tab.has_text(css(".promise"), "Fix promised for Mar 28, 2027")
      expect tab.count(css("article:first-of-type .badge", text: "Promise missed")) == badges
      tab.close()
    }

    wait_until(30)
    for id in ids { act(ann, id, :withdraw) }
    wait(144h)
    later = signed_in("ann").open_tab("/roll-up")
    expect later.is_visible("Week of April 5, 2027") and later.is_visible(quiet)
    later.click("Week before")
    expect listed(later, "Your own problems") == [roof, van]
    expect later.texts(css(".deed")) == ["Ann withdrew it on Mar 30", "Ann withdrew it on Mar 30"]
    later.click("Week before")
    expect later.texts(css(".deed"))
      == ["Lee took responsibility for it on Mar 1", "Ann raised it with Lee on Mar 1"]
  })
}

test "a holder's roll-up has the fix that they have yet to confirm" with test_tabs {
  set_time_limit(2m)
  play(() => {
    staff = company()
    Company { hana, lee, .. } = staff
    (first, _) = (promised_by_lee(staff), promised_by_lee(staff))
    by_lee = post(lee, words: van, day: 4)
    act(hana, by_lee, :own, day: march(5))
    wait_until(2)
    act(lee, first, :report_fix)
    act(hana, by_lee, :report_fix)
    wait_until(8)
    tab = lee.open_tab("/roll-up")
    expect counts(tab) == ["Undecided 0", "Owned 2", "Passed up 0", "Closed 0"]
    expect listed(tab, "Owned") == [roof, roof] and listed(tab, "Your own problems") == [van]
    expect tab.texts(css(".deed")).last() == "Hana reported a fix on Mar 2"
  })
}

test "a week that hasn't begun has no roll-up" {
  play(() => {
    ann = newcomer("Ann")
    expect ann.send(Server.roll_up.for_week(march(7))).monday == march(1)
    expect ann.send(Server.roll_up.for_week(march(8))) fails e
      and e.message == "That week hasn't begun."
  })
}
