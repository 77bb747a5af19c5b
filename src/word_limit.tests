// How long a step's words may be, whether or not they can be seen.
import test_tabs
import server/scenarios
import ../share/steps { Action }
import ./helpers {
  Company, act, company, expect_invisible_words_limited, over_the_limit, own_and_report_fix,
  paste_words, post, see_out, under_field, zero_width,
}
import ./main { play }
import ./problems

with scenarios

test "optional words that can't be seen are refused past the limit, and are none within it"
    with test_tabs {
  set_time_limit(2m)
  (action, button) = each(
    (Action.withdraw, "Withdraw it"),
    (Action.confirm_fix, "It's fixed"),
    (Action.close_unconfirmed, "Close it unconfirmed"),
  )

  play(() => {
    Company { director, lee, ann, .. } = company()
    id = post(ann, day: 4)
    if action is not :withdraw { own_and_report_fix(lee, id) }
    if action is :close_unconfirmed { see_out(director, "Ann") }
    writer = if action is :close_unconfirmed { lee } else { ann }
    expect_invisible_words_limited(writer, id, action, button)
  })
}

test "a step that needs words says that too many are too long, seen or not" with test_tabs {
  set_time_limit(2m)
  play(() => {
    Company { lee, ann, .. } = company()
    id = post(ann)
    for words in [zero_width.repeat(1_201), "x" + zero_width.repeat(1_200)] {
      for action in [Action.own, :add_note] {
        expect act(lee, id, action, words: words) fails e and e.message == over_the_limit
      }

      expect act(lee, id, :pass_up, words: words) fails e
        and e.message.ends_with("68 characters at most.")
      expect post(ann, words: words) fails e
        and e.message == "Describe it in 30 to 1,200 characters."
    }

    tab = ann.open_tab("/raised/new")
    paste_words(tab, zero_width.repeat(1_201))
    expect under_field(tab) == ["1 character too long"]

    // Among visible words, they're kept.
    longest = "x" + zero_width.repeat(1_199)
    act(ann, id, :withdraw, words: longest)
    expect ann.send(Server.problems.story(id)).trail[1].words == longest
  })
}

test "a summary's form counts what's missing, and then what's left" with test_tabs {
  play(() => {
    Company { lee, ann, .. } = company()
    tab = lee.open_tab("/problems/{post(ann, day: 4)}")
    tab.click("Pass it up")
    for (words, count) in [
      ("x".repeat(19), "1 character too short"),
      ("x".repeat(20), "48 characters left"),
      ("x".repeat(67), "1 character left"),
      ("x".repeat(68), "0 characters left"),
      (zero_width.repeat(30), "38 characters left"),
    ] {
      paste_words(tab, words)
      expect under_field(tab) == [count]
    }

    tab.click("Send")
    expect under_field(tab)
      == ["Write at least 20 characters, so that there's enough to go on.", "38 characters left"]
  })
}
