// What a problem says while its author has left. Each scene starts on Monday, March 1, 2027.
import test_tabs { css }
import server/scenarios
import ../share/steps { Action }
import ./helpers {
  Company, act, bring_back, company, expect_nothing_awaited_of_leaver, fix_to_confirm,
  open_problems, post, promised_by_lee, reminders_on, see_out, signed_in, wait_until,
}
import ./main { play }

with scenarios, test_tabs

test "a holder is told that a fix's author has left, and she's awaited again once she's back" {
  set_time_limit(2m)
  play(() => {
    staff = company()
    Company { director, lee, .. } = staff
    id = promised_by_lee(staff)
    wait_until(2)
    act(lee, id, :report_fix)
    wait_until(3)
    see_out(director, "Ann")
    for path in [Text("/desk"), "/problems/{id}"] {
      tab = lee.open_tab(path)
      expect tab.is_visible("Ann has left") and not tab.screen().contains("Ann to confirm")
      expect tab.is_visible("Close it unconfirmed") == (path != "/desk")
      tab.close()
    }

    expect reminders_on(8) == ["lee: {open_problems}"]
    wait_until(9)
    bring_back(director, "Ann")
    for path in [Text("/desk"), "/problems/{id}"] {
      tab = lee.open_tab(path)
      expect tab.is_visible("Fix for Ann to confirm") and not tab.is_visible("Ann has left")
      tab.close()
    }

    expect reminders_on(15) == ["ann: {fix_to_confirm}", "lee: {open_problems}"]
  })
}

test "at every stage, all that's said of an author who has left is that she has" {
  set_time_limit(2m)
  step_count = each(0..=2)
  play(() => {
    Company { director, lee, ann, .. } = company()
    id = post(ann)
    for action in [Action.own, :report_fix][..step_count] { act(lee, id, action) }
    expect_nothing_awaited_of_leaver(director, id)
  })
}

// What the form behind each of these buttons tells Lee will follow.
fn consequences(id: Str, buttons: [Str]) -> List<Text> {
  tab = signed_in("lee").open_tab("/problems/{id}")
  var told = List<Text>()
  for button in buttons {
    tab.click(button)
    told.append(tab.texts(css("dialog form > p")))
    tab.click("Cancel")
  }

  tab.close()
  told
}

test "each form says what will follow, with the author here and without her" {
  set_time_limit(2m)
  play(() => {
    Company { director, lee, ann, .. } = company()
    id = post(ann, day: 4)
    expect consequences(id, ["Pass it up", "Own it"]) == [
      "It goes to Hana with the same date, and Ann will read your summary.",
      "It stays on your desk until Ann confirms a fix, or you pass it up. You can move your date once. If you miss it, the director can read the problem, and Ann can send it up.",
    ]

    see_out(director, "Ann")
    expect consequences(id, ["Pass it up", "Own it"]) == [
      "It goes to Hana with the same date.",
      "It stays on your desk until you report a fix and close it unconfirmed, or pass it up. You can move your date once. If you miss it, the director can read the problem.",
    ]

    act(lee, id, :own)
    expect consequences(id, ["Report a fix"])
      == ["Ann has left, so it stays open until you close it unconfirmed."]
    bring_back(director, "Ann")
    expect consequences(id, ["Report a fix"]) == ["It stays open until Ann confirms the fix."]
  })
}
