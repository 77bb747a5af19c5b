// These scenes read back what the page's lists show.
import test_tabs { css }
import server/scenarios { TestClient, checkpoint, wait }
import ./helpers {
  Company, act, card_for, company, door, listed, mail_since, own_and_report_fix, post, put_under,
  rename, roof, roof_by_hana, roof_by_lee, van, wait_until, while_behind,
}
import ./main { play, play_in_zone }
import ./problems

with scenarios, test_tabs

test "someone raises a problem, is told of their mistakes, and keeps what they typed" {
  play(() => {
    tab = company().ann.open_tab("/raised")
    expect tab.has_text(css(".nothing"), "Nothing of yours is on its way up.")
    tab.click("Raise a problem")
    tab.type("What's wrong?", "The roof leaks")
    expect tab.is_visible("16 characters too short")
    tab.type("When will it start to hurt?", "2027-02-28")
    tab.click("Send to Lee")
    expect tab.is_visible("Describe it in 30 to 1,200 characters.")
    tab.type("What's wrong?", roof)
    tab.click("Send to Lee")
    expect tab.is_visible(
      "That date has passed at the company. If it's already hurting, choose 2027-03-01."
    )

    tab.type("When will it start to hurt?", "2027-03-05")
    tab.set_network(:lost_reply(1))
    tab.click("Send to Lee")
    wait(45s)
    expect listed(tab, "Still open") == [roof]
    expect tab.texts(css(".standing > span")) == ["Waiting for Lee", "Hurts in 4 days, on Mar 5"]
  })
}

test "a report is refused if it would reach someone whom the screen didn't name" {
  play(() => {
    Company { director, ann, .. } = company()
    tab = ann.open_tab("/raised/new")
    report = "The roof leaks over bay 4, and the stock gets wet after rain"
    tab.type("What's wrong?", report)
    tab.type("When will it start to hurt?", "2027-03-05")
    while_behind(tab, () => put_under(director, "Ann", "Hana"))
    since = checkpoint()
    tab.click("Send to Lee")
    expect ann.send(Server.problems.raised()).is_empty()
    expect tab.has_text(css("form"), "Your manager has changed, so this would now go to Hana.")
    expect tab.value("What's wrong?") == report
    expect tab.value("When will it start to hurt?") == "2027-03-05"
    expect tab.is_visible("Send to Hana") and mail_since(since).is_empty()

    tab.click("Send to Hana")
    expect ann.send(Server.problems.raised()).map(it => (it.words, it.holder)) == [(report, "Hana")]
  })
}

test "someone whose today is the company's yesterday is told which date to choose" {
  play_in_zone("JST-9", () => {
    ann = company().ann
    wait(7h)  // It's now 16:00 on March 1 in her browser, and March 2 in Japan.
    tab = ann.open_tab("/raised/new")
    tab.type("What's wrong?", roof)
    tab.type("When will it start to hurt?", "2027-03-01")
    tab.click("Send to Lee")
    expect tab.has_text(css("form"), "2027-03-02")
  })
}

test "an author's list is in order of date, and shows how far each problem has climbed" {
  play(() => {
    Company { lee, ann, .. } = company()
    act(lee, post(ann, day: 4), :pass_up, words: roof_by_lee)
    _ = post(ann, words: van, day: 1)
    act(ann, post(ann, words: door), :withdraw)
    wait(48h)

    tab = ann.open_tab("/raised")
    expect listed(tab, "Still open") == [van, roof]
    expect tab.texts(css(".standing > span")) == [
      "Overdue",
      "Waiting for Lee",
      "Undecided for 2 days",
      "Hurting for 2 days, since Mar 1",
      "Waiting for Hana",
      "Hurts from tomorrow",
    ]
    expect tab.texts(css(".climb .passed")) == ["Ann", "Ann", "Lee"]
    expect tab.texts(css(".climb [aria-current]")) == ["Lee", "Hana"]
    expect tab.texts(css(".climb .above")) == ["Hana", "Director", "Director"]
    expect tab.texts(css("tbody td")) == [door, "Ann", "Lee", "Withdrawn", "Mar 1, 2027"]
  })
}

test "an overdue problem's days undecided are the company's, and start again on each desk" {
  // A scene starts at 18:00 in Japan.
  play_in_zone("JST-9", () => {
    Company { lee, ann, .. } = company()
    id = post(ann, day: 1)
    expect card_for(ann, id).days_undecided is none
    wait(7h)
    act(lee, id, :add_note)
    expect ann.open_tab("/problems/{id}").is_visible("Undecided for 1 day")

    act(lee, id, :pass_up, words: roof_by_lee)
    wait(22h)
    expect card_for(ann, id).days_undecided == 0
    wait(1h)
    expect card_for(ann, id).days_undecided == 1
  })
}

test "a manager's desk sorts what has reached them, and leaves out what they raised" {
  play(() => {
    Company { lee, ann, .. } = company()
    (rota, scanner) =
      ("Nobody is on the rota for the Easter weekend", "Two of the three scanners have died")
    act(lee, post(ann), :pass_up, words: roof_by_lee)
    act(lee, post(ann, words: van), :own)
    door_id = post(ann, words: door)
    own_and_report_fix(lee, door_id)
    _ = (post(ann, words: rota, day: 20), post(ann, words: scanner, day: 2))
    _ = post(lee, words: "We're two people short until June")

    tab = lee.open_tab("/")
    expect tab.address() == "/desk" and tab.texts(css(".to-do")) == ["2"]
    expect listed(tab, "To decide") == [scanner, rota]
    expect listed(tab, "Yours to fix") == [van]
    expect listed(tab, "Fixes to be confirmed") == [door]
    expect listed(tab, "Passed up") == [roof_by_lee]
  })
}

test "the author and the manager are each told whose move it is" {
  play(() => {
    Company { lee, ann, .. } = company()
    _ = post(ann, day: 1)
    act(lee, post(ann, day: 2), :own)
    reported = post(ann, day: 3)
    own_and_report_fix(lee, reported)

    (author, manager) = (ann.open_tab("/raised"), lee.open_tab("/desk"))
    badges = css(".standing .badge")
    expect author.texts(badges) == ["Fix for you to confirm", "Waiting for Lee", "Owned by Lee"]
    expect manager.texts(badges) == ["Waiting for you", "Owned by you", "Fix for Ann to confirm"]
    expect manager.texts(css(".hurting")) == ["Hurts from today"]
  })
}

test "every screen credits words to both names, and says who has a problem by today's" {
  play(() => {
    Company { director, hana, lee, ann } = company()
    (id, closed) = (post(ann), post(ann, words: door))
    for passed in [id, closed] { act(lee, passed, :pass_up, words: roof_by_hana) }
    act(ann, closed, :withdraw)
    for (name, new_name) in [("Ann", "Ann Wu"), ("Lee", "Lee Park"), ("Hana", "Hana Roy")] {
      rename(director, name, new_name)
    }

    author = ann.open_tab("/raised")
    expect author.texts(css(".standing .badge")) == ["Waiting for Hana Roy"]
    expect author.texts(css(".climb li"))
      == ["Ann (now Ann Wu)", "Lee (now Lee Park)", "Hana Roy", "Director"]
    expect author.texts(css("tbody td"))[1..3] == ["Ann (now Ann Wu)", "Hana Roy"]
    expect lee.open_tab("/roll-up").texts(css(".deed"))[0]
      == "Lee (now Lee Park) passed it up to Hana (now Hana Roy) on Mar 1"

    holder = hana.open_tab("/problems/{id}")
    expect holder.is_visible("A problem from Ann (now Ann Wu)")
    expect holder.is_visible("Compare with Ann (now Ann Wu)'s words")
    holder.click("Pass it up")
    expect holder.is_visible("Lee (now Lee Park) wrote")
  })
}

// How this screen words each problem's date, and how many of those it marks as hurting.
fn deadlines(reader: TestClient, path: Str) -> (List<Text>, Int) {
  tab = reader.open_tab(path)
  shown = (tab.texts(css(".deadline")), tab.count(css(".hurting")))
  tab.close()
  shown
}

test "a card says that a problem hurts on its own date, and a roll-up only once that has passed" {
  set_time_limit(2m)
  play(() => {
    Company { lee, ann, .. } = company()
    id = post(ann, day: 4)
    wait_until(4)
    expect deadlines(lee, "/desk") == (["Hurts from today"], 1)
    expect deadlines(lee, "/roll-up") == (["Hurts from Mar 4, 2027"], 0)

    wait_until(5)
    expect deadlines(lee, "/desk") == (["Hurting for 1 day, since Mar 4"], 1)
    expect deadlines(lee, "/roll-up") == (["Hurting since Mar 4, 2027"], 1)

    act(ann, id, :withdraw)
    for path in [Text("/problems/{id}"), "/roll-up"] {
      expect deadlines(lee, path) == (["Was to hurt from Mar 4, 2027"], 0)
    }
  })
}

test "closed problems are listed with the last to close first, and can be searched" {
  play(() => {
    Company { lee, ann, .. } = company()
    (roof_id, van_id) = (post(ann, day: 4), post(ann, words: van))
    act(lee, van_id, :own)
    wait_until(2)
    act(ann, roof_id, :withdraw)
    wait_until(3)
    act(ann, van_id, :confirm_fix)

    tab = ann.open_tab("/raised")
    expect tab.texts(css("tbody td")).chunks(5).map(row => row.join(" | "))
      == ["{van} | Ann | Lee | Fixed | Mar 3, 2027", "{roof} | Ann | Lee | Withdrawn | Mar 2, 2027"]
    tab.type(css("input[type=search]"), "roof")
    wait(3s)
    expect listed(tab, "Closed") == [roof]
  })
}
