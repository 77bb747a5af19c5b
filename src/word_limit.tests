// No step has more than 1,200 characters, whether or not they can be seen.
import test_tabs { css }
import server/scenarios { TestClient }
import ../share/steps { Action }
import ./decisions { act, answer }
import ./leavers { see_out }
import ./main { play }
import ./people { Company, company }
import ./problems { post }

with scenarios

pub const zero_width = "\u{200b}"

// `button` opens the form for `action`, a step whose words are optional.
pub fn expect_invisible_words_limited(
  person: TestClient,
  id: Str,
  action: Action,
  button: Str,
  day: Str? = none,
) {
  before = person.send(Server.problems.story(id))
  for words in [
    zero_width.repeat(1_201),
    zero_width.repeat(660_000),
    "{zero_width}\n".repeat(5_000),
  ] {
    expect act(person, id, action, words: words) fails e
      and e.message == "Keep it to 1,200 characters."
  }

  (tab, field, count) =
    (person.open_tab("/problems/{id}"), css("textarea"), css(".words-field > small"))
  answer(tab, button, zero_width.repeat(1_201), day: day)
  expect tab.texts(count) == ["1 character too long"]
  expect tab.is_visible("Keep it to 1,200 characters.")
  tab.type(field, zero_width.repeat(660_000))
  expect tab.texts(count) == ["658,800 characters too long"]
  tab.type(field, "{zero_width}\n".repeat(5_000))
  expect tab.texts(count) == ["8,799 characters too long"]
  expect person.send(Server.problems.story(id)) == before

  tab.type(field, " {zero_width.repeat(1_200)}\n")
  expect tab.texts(count) == ["0 characters left"]
  tab.click("Send")
  added = person.send(Server.problems.story(id)).trail[before.trail.size..]
  expect added.map(it => (it.action, it.words)) == [(action, "")]
}

test "optional words that can't be seen are refused past the limit, and are none within it"
    with test_tabs {
  set_time_limit(2m)
  (action, button) = each(
    (Action.withdraw, "Withdraw it"),
    (Action.confirm_fix, "It's fixed"),
    (Action.close_unconfirmed, "Close it unconfirmed"),
  )

  play(() => {
    Company { director, lee, ann, .. } = company()
    id = post(ann, day: 4)
    if action is not :withdraw {
      for earlier in [Action.own, :report_fix] { act(lee, id, earlier) }
    }

    if action is :close_unconfirmed { see_out(director, "Ann") }
    writer = if action is :close_unconfirmed { lee } else { ann }
    expect_invisible_words_limited(writer, id, action, button)
  })
}
