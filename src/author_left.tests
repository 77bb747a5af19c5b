// What a problem says while its author has left. Each scene starts on Monday, March 1, 2027.
import test_tabs { css }
import server/scenarios
import ./decisions { act }
import ./leavers { see_out }
import ./main { play }
import ./notices { fix_to_confirm, open_problems, reminders_on }
import ./people { Company, company, id_of }
import ./promises { promised_by_lee, wait_until }

with scenarios, test_tabs

test "a holder is told that a fix's author has left, and she's awaited again once she's back" {
  set_time_limit(2m)
  play(() => {
    staff = company()
    Company { director, lee, .. } = staff
    id = promised_by_lee(staff)
    wait_until(2)
    act(lee, id, :report_fix)
    wait_until(3)
    see_out(director, "Ann")
    for path in [Text("/desk"), "/problems/{id}"] {
      tab = lee.open_tab(path)
      expect tab.is_visible("Ann has left") and not tab.screen().contains("Ann to confirm")
      expect tab.is_visible("Close it unconfirmed") == (path != "/desk")
      tab.close()
    }

    expect reminders_on(8) == ["lee: {open_problems}"]
    wait_until(9)
    director.send(Server.leavers.bring_back(id_of(director, "Ann")))
    for path in [Text("/desk"), "/problems/{id}"] {
      tab = lee.open_tab(path)
      expect tab.is_visible("Fix for Ann to confirm") and not tab.is_visible("Ann has left")
      tab.close()
    }

    expect reminders_on(15) == ["ann: {fix_to_confirm}", "lee: {open_problems}"]
  })
}
