import tasks
import test_tabs { css }
import server/scenarios { TestClient, becomes_true, wait }
import ./decisions
import ./helpers {
  Company, act, answer, as_raised, card_for, company, expect_only, listed, march, newcomer,
  no_more_today, own_and_report_fix, post, put_under, rename, roof, roof_by_hana, roof_by_lee,
  see_out, signed_in, to_manager, to_nobody, while_behind,
}
import ./main { play }
import ./problems

with scenarios

test "a problem climbs one desk at a time, with its date and every wording" {
  play(() => {
    Company { director, hana, lee, ann } = company()
    id = post(ann)
    wait(48h)
    act(lee, id, :pass_up, words: roof_by_lee)
    expect card_for(ann, id).holder == "Hana" and card_for(hana, id).words == roof_by_lee
    act(hana, id, :pass_up, words: roof_by_hana)

    story = ann.send(Server.problems.story(id))
    expect story.trail.map(it => (it.writer, it.words, it.holder))
      == [("Ann", roof, "Lee"), ("Lee", roof_by_lee, "Hana"), ("Hana", roof_by_hana, "Director")]
    expect story.card.hurts_on == march(5) and story.card.days_left == 2
    expect story.card.words == roof and story.card.desks_passed == ["Lee", "Hana"]
    expect_only(lee, id, [])
    expect_only(director, id, [:own, :add_note])
  })
}

test "at each stage, the author and the holder can do just what's theirs to do" {
  play(() => {
    Company { lee, ann, .. } = company()
    id = post(ann)
    expect_only(lee, id, [:pass_up, :own, :add_note])
    expect_only(ann, id, [:withdraw, :add_note])

    act(lee, id, :own)
    expect_only(lee, id, [:pass_up, :report_fix, :move_promise, :add_note])
    expect_only(ann, id, [:confirm_fix, :withdraw, :add_note])

    act(lee, id, :report_fix)
    expect_only(lee, id, [:add_note])
    expect_only(ann, id, [:confirm_fix, :dispute_fix, :withdraw, :add_note])

    act(ann, id, :confirm_fix, words: "")
    expect card_for(lee, id).stage is :fixed
    for person in [lee, ann] { expect_only(person, id, []) }
  })
}

test "a disputed fix goes back to its owner, who can then pass it up undecided" {
  play(() => {
    Company { lee, ann, .. } = company()
    id = post(ann)
    own_and_report_fix(lee, id)
    act(ann, id, :dispute_fix)
    expect card_for(ann, id).stage is :owned
    act(lee, id, :pass_up, words: roof_by_lee)
    expect card_for(ann, id).stage is :waiting and card_for(ann, id).holder == "Hana"
  })
}

test "a summary is shorter than the last wording, but leaves room for the desks above" {
  play(() => {
    Company { hana, lee, ann, .. } = company()
    id = post(ann)
    expect act(lee, id, :pass_up, words: roof) fails e
      and e.message.ends_with("68 characters at most.")
    expect act(lee, id, :pass_up, words: "Roof" + " ".repeat(20)) fails e
      and e.message.starts_with("Write at least 20 characters")
    expect act(lee, id, :own, words: " ") fails e and e.message == "Write a few words first."

    // A long note mustn't buy the next manager a longer summary.
    act(lee, id, :pass_up, words: "é".repeat(20))
    act(ann, id, :add_note, words: roof)
    expect act(hana, id, :pass_up, words: "x".repeat(20)) fails e
      and e.message.ends_with("19 characters at most.")
    act(hana, id, :pass_up, words: "é".repeat(19))
  })
}

test "words that can't be seen don't count as words" {
  play(() => {
    Company { lee, ann, .. } = company()
    id = post(ann)
    for unseen in ["\u{200b}", "\u{ad}", "\u{200e} ", "\u{3164}", "\u{2800}", "\u{0}"] {
      words = unseen.repeat(30)
      expect act(lee, id, :pass_up, words: words) fails e and e.field == "words"
      expect act(lee, id, :own, words: words) fails e and e.field == "words"
      expect post(ann, words: words) fails e and e.field == "words"
    }

    // Persian and emoji need such characters, so they're kept among other words.
    plan = "سقف را درست می\u{200c}کنم \u{2764}\u{fe0f}"
    act(lee, id, :own, words: plan)
    expect ann.send(Server.problems.story(id)).trail.map(it => it.words) == [roof, plan]
  })
}

// Puts a new manager between this person and the director.
fn new_manager_over(name: Str, manager: Text) -> TestClient {
  added = newcomer(manager)
  put_under(signed_in("director"), name, manager)
  added
}

// The line grows twice as a problem climbs, so Kit is left 10 characters with two desks above.
data Squeezed { id: Text, kit: TestClient, noor: TestClient }

fn squeezed() -> Squeezed {
  Company { hana, lee, ann, .. } = company()
  id = post(ann)
  act(lee, id, :pass_up, words: "Bay 4's roof is weak")
  kit = new_manager_over("Hana", "Kit")
  act(hana, id, :pass_up, words: "Roof leaks")
  Squeezed { id, kit, noor: new_manager_over("Kit", "Noor") }
}

test "a manager with little room still can't stop the climb above them" {
  play(() => {
    Squeezed { id, kit, noor } = squeezed()
    expect act(kit, id, :pass_up, words: "R") fails e
      and e.message.starts_with("Write at least 2 characters")
    act(kit, id, :pass_up, words: "Rf")
    act(noor, id, :pass_up, words: "R")
    expect card_for(kit, id).holder == "Director"
  })
}

test "an outsider can't act on a problem, and nor can anyone whose screen is behind" {
  play(() => {
    Company { director, hana, lee, ann } = company()
    id = post(ann)
    owning = Server.decisions.take_step(as_raised(id), to_nobody(), :own, "Mine", march(5))
    for outsider in [director, hana] {
      expect outsider.send(owning) fails e and e.kind is :not_found
    }

    act(ann, id, :add_note, words: "It's reached the fuse box")
    expect lee.send(owning) fails e and e.message.starts_with("This problem has changed")
  })
}

test "of three decisions at the same moment, exactly one is saved" {
  set_time_limit(2m)
  play(() => {
    Company { lee, ann, .. } = company()
    (id, to_hana) = (post(ann), to_manager(lee))
    simulate(only: [], () => {
      racers = [(copy lee, Action.pass_up), (copy lee, Action.own), (copy ann, Action.withdraw)]
      replies = tasks.map_index(racers.size, i => {
        (racer, action) = racers[i]
        racer.post_call(
          Server.decisions.take_step(as_raised(id), to_hana, action, roof_by_lee, march(5))
        )
      })

      expect replies.count(reply => reply.status() == 200) == 1
      expect ann.send(Server.problems.story(id)).trail.size == 2
    })
  })
}

test "a problem climbs only once, even if the server crashes or its disk fails" {
  set_time_limit(2m)
  play(() => {
    Company { lee, ann, .. } = company()
    id = post(ann)
    passing =
      Server.decisions.take_step(as_raised(id), to_manager(lee), :pass_up, roof_by_lee, none)
    same_call = lee.with_header("idempotency-key", "first-pass")
    _ = simulate(() => same_call.post_call(passing))
    same_call.send(passing)
    expect ann.send(Server.problems.story(id)).trail.map(it => it.holder) == ["Lee", "Hana"]
  })
}

test "a trail that's full of notes can still be decided on" {
  play(() => {
    (hana, lee) = (newcomer("Hana"), newcomer("Lee", under: "Hana"))
    id = post(lee)
    for _ in 0..50 { act(hana, id, :add_note) }
    expect_only(hana, id, [:pass_up, :own])
    act(lee, id, :add_note)
  })
}

test "an author who holds their own problem can't keep fixing it and disputing that" {
  set_time_limit(2m)
  play(() => {
    Company { director, lee, ann, .. } = company()
    id = post(ann)
    put_under(director, "Ann", "Hana")
    put_under(director, "Lee", "Ann")
    act(lee, id, :pass_up, words: roof_by_lee)
    act(ann, id, :own)
    for _ in 0..96 { _ = post(ann) }
    for _ in 0..3 {
      for action in [Action.report_fix, :dispute_fix] { act(ann, id, action) }
    }

    expect act(ann, id, :report_fix) fails e and e.message == no_more_today
  })
}

// ## Through the page

test "an author watches their problem climb, and reads each rewording" with test_tabs {
  play(() => {
    Company { lee, ann, .. } = company()
    (watching, desk) = (ann.open_tab("/problems/{post(ann)}"), lee.open_tab("/desk"))
    desk.click(roof)
    answer(desk, "Pass it up", roof)
    expect desk.is_visible("1 character too long")
    expect desk.has_text(css("dialog"), "A summary has to be shorter than what you were given")
    desk.type("Your shorter summary", roof_by_lee)
    desk.set_network(:lost_reply(1))
    desk.click("Send")
    wait(45s)

    expect desk.count(css("dialog")) == 0 and desk.count(css(".next-steps button")) == 0
    expect watching.texts(css(".deed")) == ["Ann raised it with Lee", "Lee passed it up to Hana"]
    expect watching.texts(css(".wording")) == [roof, roof_by_lee]
    expect watching.is_visible("Cut from 69 characters to 39")
    watching.click("Compare with Ann's words")
    expect watching.texts(css("del")).join(" ").contains("after each rain")
  })
}

test "a manager who is given the author's name doesn't pass for the author" with test_tabs {
  play(() => {
    Company { director, lee, ann, .. } = company()
    id = post(ann)
    act(lee, id, :pass_up, words: roof_by_lee)
    rename(director, "Lee", "Ann")
    tab = ann.open_tab("/problems/{id}")
    expect tab.texts(css(".deed"))
      == ["Ann raised it with Lee (now Ann)", "Lee (now Ann) passed it up to Hana"]
    expect tab.texts(css(".trail > li:has(.author-mark) .wording")) == [roof]

    rename(director, "Lee", "Lee")
    wait(3s)
    expect tab.texts(css(".deed")) == ["Ann raised it with Lee", "Lee passed it up to Hana"]
  })
}

test "a fix is reported, disputed, reported again and confirmed" with test_tabs {
  play(() => {
    Company { lee, ann, .. } = company()
    (manager, author) = (lee.open_tab("/problems/{post(ann)}"), ann.open_tab("/"))
    answer(manager, "Own it", "I'll call the roofer", day: "2027-03-05")
    answer(manager, "Report a fix", "It's been patched")
    expect becomes_true(5s, () => listed(author, "Is it fixed?") == [roof])
    expect author.texts(css(".to-do")) == ["1"]

    wait(3s)
    author.click(roof)
    answer(author, "It isn't fixed", "It still drips")
    wait(3s)
    manager.reload()
    answer(manager, "Report a fix", "The sheet is new")
    wait(3s)
    author.reload()
    answer(author, "It's fixed", "")
    expect author.texts(css(".remark"))
      == ["I'll call the roofer", "It's been patched", "It still drips", "The sheet is new"]
    expect author.texts(css(".standing .badge")) == ["Fixed"]
  })
}

test "a manager is stopped once if the problem changes while they're writing" with test_tabs {
  play(() => {
    Company { lee, ann, .. } = company()
    id = post(ann)
    tab = lee.open_tab("/problems/{id}")
    tab.click("Own it")
    tab.type("What will you do about it?", "A bucket will do")
    tab.type("When will it be fixed?", "2027-03-05")
    act(ann, id, :add_note, words: "It's reached the fuse box")
    wait(3s)
    expect tab.texts(css(".meanwhile > *"))
      == ["While you were writing, Ann added a note.", "It's reached the fuse box"]
    tab.click("Send")
    expect tab.has_text(css("dialog"), "changed since") and card_for(ann, id).stage is :waiting
    tab.click("Send")
    expect card_for(ann, id).stage is :owned
  })
}

type LineChange = is_moved | manager_leaves | gets_namesake | manager_is_renamed | manager_is_moved

// Lee's screen names Hana. He writes a report of his own, or a summary of Ann's.
test "whatever has changed, words reach the person who was shown or are refused" with test_tabs {
  set_time_limit(2m)
  (is_report, change) = (each(true, false), LineChange.all[each(0..LineChange.all.size)])
  play(() => {
    Company { director, hana, lee, ann } = company()
    (kit, id, field) = (newcomer("Kit"), post(ann), css("textarea"))
    tab = lee.open_tab(if is_report { "/raised/new" } else { "/problems/{id}" })
    if is_report {
      tab.type("When will it start to hurt?", "2027-03-05")
    } else {
      tab.click("Pass it up")
    }

    tab.type(field, roof_by_lee)
    expect tab.has_text(css("form"), "goes to Hana")
    while_behind(tab, () => match change {
      :is_moved => put_under(director, "Lee", "Director")
      :manager_leaves => see_out(director, "Hana")
      :gets_namesake => {
        rename(director, "Kit", "Hana")
        put_under(director, "Lee", "Kit")
      }
      :manager_is_renamed => rename(director, "Hana", "Hana Roy")
      :manager_is_moved => put_under(director, "Hana", "Kit")
    })

    send = css("form button.primary")
    tab.click(send)
    (reader, new_name): (TestClient, Str?) = match change {
      :is_moved | :manager_leaves => (director, some("Director"))
      :gets_namesake => (kit, some("Hana"))
      :manager_is_renamed | :manager_is_moved => (hana, none)
    }

    if new_name is some(name) {
      expect reader.send(Server.problems.received()).is_empty()
      expect card_for(ann, id).holder == "Lee" and tab.value(field) == roof_by_lee
      expect tab.has_text(css("form"), "this would now go to {name}.")
      tab.click(send)
    }

    wait(20s)
    expect reader.send(Server.problems.received()).map(it => it.words) == [roof_by_lee]
  })
}

test "a new recipient stands out in a pass up's form, and holds up no other step" with test_tabs {
  play(() => {
    Company { director, lee, ann, .. } = company()
    (passed, owned) = (post(ann), post(ann))
    tab = lee.open_tab("/problems/{passed}")
    tab.click("Pass it up")
    tab.type("Your shorter summary", roof_by_lee)
    to_hana = to_manager(lee)
    put_under(director, "Lee", "Director")
    wait(3s)
    expect tab.has_text(css("dialog .warning"), "It goes to Director with the same date")
    tab.click("Send")
    expect card_for(ann, passed).holder == "Director"

    unnamed = Server.decisions.take_step(as_raised(owned), to_nobody(), :pass_up, roof_by_lee, none)
    expect lee.send(unnamed) fails e and e.code == "changed_elsewhere"
    lee.send(Server.decisions.take_step(as_raised(owned), to_hana, :own, "Mine", march(5)))
  })
}

test "Escape keeps each form's words, until they're sent or canceled" with test_tabs {
  play(() => {
    Company { lee, ann, .. } = company()
    (tab, field) = (lee.open_tab("/problems/{post(ann)}"), css("textarea"))
    drafts = [("Pass it up", roof_by_lee, "Cancel"), ("Add a note", "Which end?", "Send")]
    for (button, words, _) in drafts {
      tab.click(button)
      expect tab.value(field) == ""
      tab.type(field, words)
      tab.press("escape")
    }

    for (button, words, ending) in drafts {
      tab.click(button)
      expect tab.value(field) == words
      tab.click(ending)
      tab.click(button)
      expect tab.value(field) == ""
      tab.press("escape")
    }
  })
}

type Interruption = escape | reload | back | outage | withdrawal

test "a step's unsent words can be got back after any interruption" with test_tabs {
  interruption = Interruption.all[each(0..Interruption.all.size)]
  play(() => {
    Company { lee, ann, .. } = company()
    (id, tab, field) = (post(ann), lee.open_tab("/desk"), css("dialog textarea"))
    tab.click(roof)
    wait(3s)
    tab.click("Pass it up")
    tab.type(field, roof_by_lee)
    match interruption {
      :escape => {
        tab.press("escape")
        tab.click("Pass it up")
      }
      :reload => tab.reload()
      :back => {
        tab.back()
        tab.forward()
      }
      :outage => {
        tab.set_network(:offline)
        tab.click("Send")
      }
      :withdrawal => act(ann, id, :withdraw)
    }

    // If the dialog has gone, the page quotes them in a notice.
    wait(1m)
    shown = if tab.count(field) == 1 { tab.value(field) } else { tab.screen() }
    expect shown.contains(roof_by_lee)
  })
}

test "a holder who was given one letter passes it up as it stands" with test_tabs {
  play(() => {
    Squeezed { id, kit, noor } = squeezed()
    act(kit, id, :pass_up, words: "xy")
    omar = new_manager_over("Noor", "Omar")
    for words in ["", "xy"] {
      expect act(noor, id, :pass_up, words: words) fails e and e.field == "words"
    }

    act(noor, id, :pass_up, words: "x")
    expect_only(omar, id, [:pass_up, :own, :add_note])
    for words in ["x", "y", "\u{200b}"] {
      expect act(omar, id, :pass_up, words: words) fails e and e.field == "words"
    }

    tab = omar.open_tab("/problems/{id}")
    tab.click("Pass it up")
    expect tab.count(css("textarea")) == 0
    tab.click("Send")
    expect tab.texts(css(".deed")).last() == "Omar passed it up unchanged to Director"
    expect tab.texts(css(".trail .wording"))[3..] == ["xy", "x"]

    director = signed_in("director")
    card = card_for(director, id)
    expect card.is_with_me and card.stage is :waiting
    expect card.words == "x" and card.hurts_on == march(5)
    expect director.open_tab("/problems/{id}").texts(css(".next-steps > *"))
      == ["Own it", "Add a note", "There's nobody above you, so it stops here."]
  })
}

test "one letter climbs any number of desks, and is still credited to its writer" with test_tabs {
  play(() => {
    Squeezed { id, kit, noor } = squeezed()
    act(kit, id, :pass_up, words: "xy")
    omar = new_manager_over("Noor", "Omar")
    act(noor, id, :pass_up, words: "x")
    pia = new_manager_over("Omar", "Pia")
    act(omar, id, :pass_up, words: "")
    act(pia, id, :own)

    tab = pia.open_tab("/problems/{id}")
    tab.click("Pass it up")
    expect tab.texts(css(".given > *")) == ["Noor wrote", "x"]
    tab.click("Send")
    for reader in [omar, pia, signed_in("director")] {
      expect reader.open_tab("/roll-up").texts(css("a.wording")) == ["x"]
    }
  })
}
