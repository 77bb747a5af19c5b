// No step has more than 1,200 characters, whether or not they can be seen.
import test_tabs { BrowserTab, css }
import server/scenarios { TestClient }
import ../share/steps { Action }
import ./decisions { act }
import ./leavers { see_out }
import ./main { play }
import ./people { Company, company }
import ./problems { post }

with scenarios

const zero_width = "\u{200b}"
const refusal = "Keep it to 1,200 characters."

fn paste_words(tab: BrowserTab, words: Str) {
  tab.type(css("textarea"), "")
  tab.paste(css("textarea"), words)
}

fn under_field(tab: BrowserTab) -> List<Text> { tab.texts(css(".words-field > small")) }

// `button` opens the form for `action`, a step whose words are optional.
pub fn expect_invisible_words_limited(
  person: TestClient,
  id: Str,
  action: Action,
  button: Str,
  day: Str? = none,
) {
  before = person.send(Server.problems.story(id))
  tab = person.open_tab("/problems/{id}")
  tab.click(button)
  if day is some(typed) { tab.type("When will it be fixed?", typed) }
  for (words, excess) in [
    (zero_width.repeat(1_201), "1 character"),
    (zero_width.repeat(660_000), "658,800 characters"),
    ("{zero_width}\n".repeat(5_000), "8,799 characters"),
  ] {
    expect act(person, id, action, words: words) fails e and e.message == refusal
    paste_words(tab, words)
    tab.click("Send")
    expect under_field(tab) == [refusal, "{excess} too long"]
    expect person.send(Server.problems.story(id)) == before
  }

  paste_words(tab, " {zero_width.repeat(1_200)}\n")
  expect under_field(tab) == ["0 characters left"]
  tab.click("Send")
  added = person.send(Server.problems.story(id)).trail[before.trail.size..]
  expect added.map(it => (it.action, it.words)) == [(action, "")]
}

test "optional words that can't be seen are refused past the limit, and are none within it"
    with test_tabs {
  set_time_limit(2m)
  (action, button) = each(
    (Action.withdraw, "Withdraw it"),
    (Action.confirm_fix, "It's fixed"),
    (Action.close_unconfirmed, "Close it unconfirmed"),
  )

  play(() => {
    Company { director, lee, ann, .. } = company()
    id = post(ann, day: 4)
    if action is not :withdraw {
      for earlier in [Action.own, :report_fix] { act(lee, id, earlier) }
    }

    if action is :close_unconfirmed { see_out(director, "Ann") }
    writer = if action is :close_unconfirmed { lee } else { ann }
    expect_invisible_words_limited(writer, id, action, button)
  })
}

test "a step that needs words says that too many are too long, seen or not" with test_tabs {
  set_time_limit(2m)
  play(() => {
    Company { lee, ann, .. } = company()
    id = post(ann)
    for words in [zero_width.repeat(1_201), "x" + zero_width.repeat(1_200)] {
      for action in [Action.own, :add_note] {
        expect act(lee, id, action, words: words) fails e and e.message == refusal
      }

      expect act(lee, id, :pass_up, words: words) fails e
        and e.message.ends_with("68 characters at most.")
      expect post(ann, words: words) fails e
        and e.message == "Describe it in 30 to 1,200 characters."
    }

    tab = ann.open_tab("/raised/new")
    paste_words(tab, zero_width.repeat(1_201))
    expect under_field(tab) == ["1 character too long"]

    // Among visible words, they're kept.
    longest = "x" + zero_width.repeat(1_199)
    act(ann, id, :withdraw, words: longest)
    expect ann.send(Server.problems.story(id)).trail[1].words == longest
  })
}
