// Each scene starts on Monday, March 1, 2027.
import calls { Seen }
import test_tabs { css }
import server/scenarios { wait }
import ./decisions { act, answer, as_raised, to_nobody }
import ./leavers { see_out }
import ./main { play }
import ./people { Company, company }
import ./problems { card_for, march, post, roof, roof_by_lee, to_manager }

with scenarios

fn date(text: Str) -> Date { Date.parse(text) else panic("no such day") }

test "owning needs a date from today to 30 days on" with test_tabs {
  play(() => {
    Company { lee, ann, .. } = company()
    id = post(ann, day: 4)
    for day in [none, some(date("2027-02-28")), some(date("2027-04-01"))] {
      expect lee.send(
        Server.decisions.take_step(as_raised(id), to_nobody(), :own, "Will look.", day)
      ) fails e and e.message == "Promise a date from 2027-03-01 to 2027-03-31."
    }

    act(lee, id, :own, day: march(31))
    line = "Fix promised for Mar 31, 27 days after it starts to hurt"
    for tab in [ann.open_tab("/raised"), lee.open_tab("/desk"), ann.open_tab("/problems/{id}")] {
      expect tab.texts(css(".standing .promise")) == [line]
    }

    expect lee.open_tab("/roll-up").texts(css(".promise"))
      == ["Fix promised for Mar 31, 2027, 27 days after it starts to hurt"]
  })
}

test "a problem that's further off can be promised up to its own date" with test_tabs {
  play(() => {
    Company { lee, ann, .. } = company()
    (june, last) = (date("2027-06-01"), date("9999-12-31"))
    ids = [june, june, last].map(day => ann.send(Server.problems.raise(to_manager(ann), roof, day)))
    expect act(lee, ids[0], :own, day: date("2027-06-02")) fails e and e.field == "promised_for"
    for i, day in [june, march(1), last] { act(lee, ids[i], :own, day: day) }
    expect ann.open_tab("/raised").texts(css(".promise"))
      == ["Fix promised for Jun 1", "Fix promised for Mar 1", "Fix promised for Dec 31, 9999"]
  })
}

test "an owner is told which dates will do, and keeps what they typed" with test_tabs {
  play(() => {
    Company { lee, ann, .. } = company()
    tab = lee.open_tab("/problems/{post(ann, day: 4)}")
    answer(tab, "Own it", "Will look.", day: "2027-04-01")
    expect tab.is_visible("From Mar 1, 2027 to Mar 31, 2027")
    expect tab.is_visible("Promise a date from 2027-03-01 to 2027-03-31.")
    tab.press("escape")
    tab.click("Own it")
    expect tab.value("When will it be fixed?") == "2027-04-01"
    tab.type("When will it be fixed?", "2027-03-05")
    tab.click("Send")
    expect tab.texts(css(".remark")) == ["Will look."]
    expect tab.texts(css(".promise"))
      == ["Fix promised for Mar 5, 1 day after it starts to hurt", "Fix promised for Mar 5, 2027"]
  })
}

test "a promise ends when its problem changes desks or closes, and stays in the trail" {
  play(() => {
    Company { director, lee, ann, .. } = company()
    ids = List.filled_by(4, _ => post(ann))
    for id in ids { act(lee, id, :own, day: march(9)) }
    act(lee, ids[0], :pass_up, words: roof_by_lee)
    act(ann, ids[1], :confirm_fix)
    act(lee, ids[2], :report_fix)
    expect card_for(ann, ids[2]).promise == Promise { day: march(9), days_late: 4 }

    see_out(director, "Lee")
    for id in ids {
      story = ann.send(Server.problems.story(id))
      expect story.card.promise is none
      expect story.trail.filter_map(it => it.promised_for) == [march(9)]
    }
  })
}
