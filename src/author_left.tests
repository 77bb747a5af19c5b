// What a problem says while its author has left. Each scene starts on Monday, March 1, 2027.
import test_tabs { css }
import server/scenarios { TestClient, wait }
import ../share/steps { Action }
import ./account { signed_in }
import ./decisions { act }
import ./leavers { see_out }
import ./main { play }
import ./notices { fix_to_confirm, open_problems, reminders_on }
import ./people { Company, company, id_of }
import ./problems { post }
import ./promises { promised_by_lee, wait_until }

with scenarios, test_tabs

test "a holder is told that a fix's author has left, and she's awaited again once she's back" {
  set_time_limit(2m)
  play(() => {
    staff = company()
    Company { director, lee, .. } = staff
    id = promised_by_lee(staff)
    wait_until(2)
    act(lee, id, :report_fix)
    wait_until(3)
    see_out(director, "Ann")
    for path in [Text("/desk"), "/problems/{id}"] {
      tab = lee.open_tab(path)
      expect tab.is_visible("Ann has left") and not tab.screen().contains("Ann to confirm")
      expect tab.is_visible("Close it unconfirmed") == (path != "/desk")
      tab.close()
    }

    expect reminders_on(8) == ["lee: {open_problems}"]
    wait_until(9)
    director.send(Server.leavers.bring_back(id_of(director, "Ann")))
    for path in [Text("/desk"), "/problems/{id}"] {
      tab = lee.open_tab(path)
      expect tab.is_visible("Fix for Ann to confirm") and not tab.is_visible("Ann has left")
      tab.close()
    }

    expect reminders_on(15) == ["ann: {fix_to_confirm}", "lee: {open_problems}"]
  })
}

// Where Lee's card and his page say that it stands, and then what each form says will follow.
fn told_to_lee(id: Str) -> List<Text> {
  tab = signed_in("lee").open_tab("/desk")
  var told = tab.texts(css(".standing"))
  tab.visit("/problems/{id}")
  told.append(tab.texts(css(".standing")))
  wait(3s)
  for button in tab.texts(css(".next-steps button")) {
    tab.click(button)
    told.append(tab.texts(css("dialog form > p")))
    tab.click("Cancel")
  }

  tab.close()
  told
}

// `id` is an open problem of Ann's that Lee holds.
pub fn expect_nothing_awaited_of_leaver(director: TestClient, id: Str) {
  before = told_to_lee(id)
  expect before.size > 2 and not before.any(it => it.contains("has left"))
  see_out(director, "Ann")
  told = told_to_lee(id)
  expect told.size >= before.size and told[..2].all(it => it.contains("Ann has left"))
  expect told.filter(it => it.replace("Ann has left", "").contains("Ann")) == []
  director.send(Server.leavers.bring_back(id_of(director, "Ann")))
  expect told_to_lee(id) == before
}

test "at every stage, all that's said of an author who has left is that she has" {
  set_time_limit(2m)
  step_count = each(0..=2)
  play(() => {
    Company { director, lee, ann, .. } = company()
    id = post(ann)
    for action in [Action.own, :report_fix][..step_count] { act(lee, id, action) }
    expect_nothing_awaited_of_leaver(director, id)
  })
}
