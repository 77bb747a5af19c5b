// An author says that a closed problem is back. Each scene starts on Monday, March 1, 2027.
import tasks
import test_tabs { BrowserTab, css }
import server/scenarios { TestClient, checkpoint, wait }
import ./helpers {
  Company, act, bring_back, card_for, company, counts, id_of, listed, mail_since, march, newcomer,
  no_more_today, post, post_again, put_under, roof, roof_again, roof_by_hana, roof_by_lee, see_out,
  signed_in, to_manager, wait_until,
}
import ./main { play }
import ./overview
import ./people
import ./problems
import ./roll_up

with scenarios

// Returns the id of a problem of Ann's, once Lee has reported its fix on March 2.
fn fix_reported_on_march_2(staff: Company) -> Text {
  id = post(staff.ann, day: 4)
  act(staff.lee, id, :own, day: march(3))
  wait_until(2)
  act(staff.lee, id, :report_fix)
  id
}

// Ann confirms that fix on March 3, and it's then March 10.
fn fix_confirmed_a_week_ago(staff: Company) -> Text {
  id = fix_reported_on_march_2(staff)
  wait_until(3)
  act(staff.ann, id, :confirm_fix)
  wait_until(10)
  id
}

fn count_raised(author: TestClient) -> Int { author.send(Server.problems.raised()).size }

// What a problem's page says of the problems before and after it, and where those lines lead.
fn links_on(reader: TestClient, id: Str) -> List<(Text, Text?)> {
  tab = reader.open_tab("/problems/{id}")
  expect tab.count(css(".trail")) == 1
  lines = tab.texts(css(".linked")).map(line => {
    (words, label) = line.cut_text(" See ")
    address = if label is some(rest) { tab.attribute("See {rest}", "href") } else { none }
    (Text(words), address)
  })

  tab.close()
  lines
}

fn page_of(id: Str) -> Text? { "/problems/{id}" }

// How many problems this screen marks as raised before.
fn marks_on(reader: TestClient, path: Str) -> Int {
  tab = reader.open_tab(path)
  count = tab.count(css(".raised-before", text: "Raised before"))
  tab.close()
  count
}

fn is_offered(reader: TestClient, id: Str) -> Bool {
  tab = reader.open_tab("/problems/{id}")
  expect tab.count(css(".trail")) == 1
  has_button = tab.is_visible("It's back")
  tab.close()
  has_button
}

fn open_form(author: TestClient, id: Str) -> BrowserTab {
  tab = author.open_tab("/problems/{id}")
  tab.click("It's back")
  tab
}

fn send_form(tab: BrowserTab, day: Str = "2027-03-20") {
  tab.type("When will it start to hurt?", day)
  tab.click("Send to Lee")
}

const raised_on_march_10 = "This problem was raised again on Mar 10, 2027."

test "an author says that it's back, edits their report, and the two are linked" with test_tabs {
  set_time_limit(2m)
  play(() => {
    staff = company()
    Company { lee, ann, .. } = staff
    first = fix_confirmed_a_week_ago(staff)
    (trail, since) = (ann.send(Server.problems.story(first)).trail, checkpoint())
    tab = open_form(ann, first)
    expect tab.value("What's wrong?") == roof and tab.value("When will it start to hurt?") == ""
    tab.type("What's wrong?", roof_again)
    send_form(tab)
    expect listed(tab, "Still open") == [roof_again]
    expect tab.texts(css(".standing > span"))
      == ["Waiting for Lee", "Raised before", "Hurts in 10 days, on Mar 20"]
    expect marks_on(lee, "/desk") == 1

    second = ann.send(Server.problems.raised())[1].id
    expect mail_since(since)
      == ["lee: A problem has reached your desk: https://app.example/problems/{second}"]
    story = lee.send(Server.problems.story(second))
    expect story.trail.map(it => (it.action, it.words)) == [(:raise, roof_again)]
    expect story.card.hurts_on == march(20) and story.card.promise is none
    for reader in [lee, ann] {
      expect links_on(reader, second)
        == [("The earlier problem closed as fixed on Mar 3, 2027.", page_of(first))]
      expect links_on(reader, first) == [(raised_on_march_10, page_of(second))]
      earlier = reader.send(Server.problems.story(first))
      expect earlier.card.stage is :fixed and earlier.trail == trail and trail.size == 4
    }
  })
}

test "a form that's refused and then canceled saves nothing" with test_tabs {
  set_time_limit(2m)
  play(() => {
    staff = company()
    first = fix_confirmed_a_week_ago(staff)
    tab = open_form(staff.ann, first)
    send_form(tab, day: "2027-03-09")
    expect tab.has_text(css("form"), "That date has passed at the company.")
    tab.type("What's wrong?", "x".repeat(29))
    send_form(tab)
    expect tab.is_visible("Describe it in 30 to 1,200 characters.")

    tab.click("Cancel")
    expect tab.address() == "/problems/{first}" and count_raised(staff.ann) == 1
    expect tab.count(css(".linked")) == 0
    wait(3s)  // The page ignores a click on a button that has only just appeared.
    tab.click("It's back")
    expect tab.value("What's wrong?") == roof
  })
}

test "a second tab is refused, and withdrawing the new problem gives no second try" with test_tabs {
  set_time_limit(2m)
  play(() => {
    staff = company()
    (ann, first) = (staff.ann, fix_confirmed_a_week_ago(staff))
    tabs = [open_form(ann, first), open_form(ann, first)]
    tabs[1].type("What's wrong?", roof_again)
    send_form(tabs[0])
    wait(1m)
    since = checkpoint()
    send_form(tabs[1])
    refusal = "You've already raised this problem again."
    expect tabs[1].has_text(css("form"), refusal) and tabs[1].value("What's wrong?") == roof_again
    expect count_raised(ann) == 2 and mail_since(since).is_empty()

    act(ann, ann.send(Server.problems.raised())[1].id, :withdraw)
    expect not is_offered(ann, first)
    expect post_again(ann, first) fails e and e.message == refusal
    expect ann.open_tab("/raised/again/{first}").texts(css(".nothing")) == [refusal]
  })
}

test "a third time starts from the second problem, and from its author's own words" with test_tabs {
  set_time_limit(2m)
  is_passed_up = each(false, true)
  play(() => {
    staff = company()
    (ann, first) = (staff.ann, fix_confirmed_a_week_ago(staff))
    second = post_again(ann, first)
    if is_passed_up { act(staff.lee, second, :pass_up, words: roof_by_lee) }
    wait_until(11)
    act(ann, second, :withdraw)
    wait_until(12)
    tab = open_form(ann, second)
    expect tab.value("What's wrong?") == roof_again
    send_form(tab)

    third = ann.send(Server.problems.raised())[2].id
    expect links_on(ann, third)
      == [("The earlier problem was withdrawn on Mar 11, 2027.", page_of(second))]
    expect links_on(ann, second) == [
      ("The earlier problem closed as fixed on Mar 3, 2027.", page_of(first)),
      ("This problem was raised again on Mar 12, 2027.", page_of(third)),
    ]
  })
}

test "only its author raises a problem again, and only after it has closed" with test_tabs {
  set_time_limit(2m)
  play(() => {
    staff = company()
    Company { director, hana, lee, ann } = staff
    id = fix_reported_on_march_2(staff)
    expect not is_offered(ann, id)
    expect post_again(ann, id) fails e
      and e.message == "It can be raised again only once it has closed."

    wait_until(3)
    act(ann, id, :confirm_fix)
    wait_until(10)
    expect is_offered(ann, id) and not is_offered(lee, id)
    expect lee.open_tab("/raised/again/{id}").texts(css(".nothing"))
      == ["Only its author can raise it again."]
    for has_come_back in [false, true] {
      if has_come_back { _ = post_again(ann, id) }
      expect post_again(lee, id) fails e and e.message == "Only its author can raise it again."
      for outsider in [hana, director] {
        expect post_again(outsider, id) fails e and e.kind is :not_found
      }
    }

    expect post_again(ann, "nothing") fails e and e.kind is :not_found
    expect (count_raised(ann), count_raised(lee)) == (2, 0)
  })
}

test "a problem that's back goes to today's manager, and is counted like any other" {
  play(() => {
    staff = company()
    Company { director, hana, lee, ann } = staff
    first = fix_confirmed_a_week_ago(staff)
    put_under(director, "Ann", "Hana")
    (trail, since) = (ann.send(Server.problems.story(first)).trail, checkpoint())
    second = post_again(ann, first)
    expect mail_since(since)
      == ["hana: A problem has reached your desk: https://app.example/problems/{second}"]
    expect card_for(hana, second).is_with_me and card_for(hana, second).words == roof_again
    expect ann.send(Server.problems.story(first)).trail == trail
    expect card_for(lee, first).stage is :fixed

    total = director.send(Server.overview.whole()).total
    expect (total.open, total.waiting) == (1, 1)
  })
}

test "an author who has returned can raise again what was closed unconfirmed" with test_tabs {
  play(() => {
    staff = company()
    Company { director, lee, .. } = staff
    first = fix_reported_on_march_2(staff)
    see_out(director, "Ann")
    act(lee, first, :close_unconfirmed)
    bring_back(director, "Ann")
    ann = signed_in("ann")
    expect is_offered(ann, first)
    second = post_again(ann, first)
    expect (card_for(lee, first).stage, card_for(lee, second).stage) == (:unconfirmed, :waiting)
    expect links_on(lee, second)
      == [("The earlier problem closed as unconfirmed on Mar 2, 2027.", page_of(first))]
  })
}

test "an author who is now at the top is told that there's nobody to raise it with" with test_tabs {
  play(() => {
    (director, ann) = (signed_in("director"), newcomer("Ann"))
    id = post(ann)
    act(ann, id, :withdraw)
    director.send(Server.people.set_director(id_of(director, "Ann"), true))
    put_under(director, "Ann", none)
    expect open_form(ann, id).texts(css(".nothing"))
      == ["You're at the top of the line, so there's nobody to raise one with."]
    expect post_again(ann, id) fails e and e.message.starts_with("You're at the top of the line")
  })
}

test "raising a problem again counts toward the day's 100" {
  set_time_limit(2m)
  play(() => {
    ann = newcomer("Ann")
    var id = post(ann)
    for _ in 1..100 {
      act(ann, id, :withdraw)
      id = post_again(ann, id)
    }

    act(ann, id, :withdraw)
    expect post_again(ann, id) fails e and e.message == no_more_today
  })
}

test "a problem that's raised again twice at the same moment comes back once" {
  set_time_limit(2m)
  play(() => {
    ann = newcomer("Ann")
    id = post(ann)
    act(ann, id, :withdraw)
    raising = Server.problems.raise(to_manager(ann), roof_again, march(20), earlier_id: id)
    simulate(only: [], () => {
      replies = tasks.map_index(2, _ => ann.post_call(raising))
      expect replies.map(it => it.status()).sorted() == [200, 403]
      expect count_raised(ann) == 2
    })
  })
}

test "a roll-up marks the new problem, and the earlier one's week reads as it did" with test_tabs {
  set_time_limit(2m)
  play(() => {
    staff = company()
    Company { lee, ann, .. } = staff
    first = fix_confirmed_a_week_ago(staff)
    first_weeks = [lee, ann].map(it => it.send(Server.roll_up.for_week(march(1))))
    _ = post_again(ann, first)
    wait_until(15)
    expect [lee, ann].map(it => it.send(Server.roll_up.for_week(march(1)))) == first_weeks
    expect marks_on(ann, "/roll-up?week=2027-03-08") == 1

    tab = lee.open_tab("/roll-up?week=2027-03-08")
    expect counts(tab) == ["Undecided 1", "Owned 0", "Passed up 0", "Closed 0"]
    expect listed(tab, "Undecided") == [roof_again]
    expect tab.texts(css(".raised-before")) == ["Raised before"]
    tab.click("Week before")
    expect counts(tab) == ["Undecided 0", "Owned 0", "Passed up 0", "Closed 1"]
    expect listed(tab, "Closed") == [roof]
    expect tab.count(css(".raised-before")) == 0
  })
}

test "a manager who has held only the new problem isn't told of the earlier" with test_tabs {
  set_time_limit(2m)
  play(() => {
    staff = company()
    Company { hana, lee, ann, .. } = staff
    first = fix_confirmed_a_week_ago(staff)
    second = post_again(ann, first)
    act(lee, second, :pass_up, words: roof_by_lee)
    expect links_on(hana, second).is_empty()
    expect card_for(hana, first) fails e and e.kind is :not_found
    for path in [Text("/desk"), "/roll-up", "/problems/{second}"] {
      expect (marks_on(lee, path), marks_on(hana, path)) == (1, 0)
    }
  })
}

test "a manager who held the earlier problem hears of the new one if it reaches them"
    with test_tabs {
  set_time_limit(2m)
  play(() => {
    Company { hana, lee, ann, .. } = company()
    first = post(ann)
    act(lee, first, :pass_up, words: roof_by_lee)
    act(ann, first, :withdraw)
    wait_until(10)
    second = post_again(ann, first)
    expect links_on(hana, first).is_empty()

    wait_until(11)
    act(lee, second, :pass_up, words: roof_by_lee)
    expect links_on(hana, first) == [(raised_on_march_10, page_of(second))]
    expect marks_on(hana, "/desk") == 1
  })
}

test "a director who can't read the earlier problem is told only that it exists" with test_tabs {
  set_time_limit(2m)
  play(() => {
    staff = company()
    first = fix_confirmed_a_week_ago(staff)
    second = post_again(staff.ann, first, day: 10)
    wait_until(11)
    expect marks_on(staff.director, "/overview") == 1
    expect links_on(staff.director, second)
      == [("The earlier problem isn't one that you can read.", none)]
    expect card_for(staff.director, first) fails e and e.kind is :not_found
  })
}

test "a director's link to a new problem below them lasts only while it's overdue" with test_tabs {
  set_time_limit(2m)
  play(() => {
    Company { director, hana, lee, ann } = company()
    first = post(ann)
    act(lee, first, :pass_up, words: roof_by_lee)
    act(hana, first, :pass_up, words: roof_by_hana)
    act(ann, first, :withdraw)
    wait_until(10)
    second = post_again(ann, first, day: 10)
    unreadable: (Text, Text?) =
      ("This problem was raised again, as a problem that you can't read.", none)
    expect links_on(director, first) == [unreadable]
    wait_until(11)
    expect links_on(director, first) == [(raised_on_march_10, page_of(second))]
    act(lee, second, :own)
    expect links_on(director, first) == [unreadable]
  })
}
