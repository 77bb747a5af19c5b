import test_tabs { BrowserTab, css }
import server/scenarios { TestClient, anonymous, checkpoint, wait }
import ../share/steps { Action }
import ./helpers {
  Company, act, card_for, company, counts, door, id_of, listed, mailed_code, newcomer,
  own_and_report_fix, post, put_under, roof, roof_by_lee, see_out, signed_in, van,
}
import ./main { play, play_in_zone }
import ./overview
import ./people
import ./reset

with scenarios

test "the director sees each desk's count, and which problems are overdue" with test_tabs {
  play(() => {
    Company { director, lee, ann, .. } = company()
    act(lee, post(ann, day: 2), :pass_up, words: roof_by_lee)
    _ = post(ann, words: van, day: 1)
    for day in [3, 4, 5, 6] { _ = post(ann, day: day) }
    for day in [2, 3, 9] { act(lee, post(ann, words: door, day: day), :own) }
    (reported, fixed) = (post(ann, day: 1), post(ann, day: 1))
    own_and_report_fix(lee, reported)
    act(lee, fixed, :own)
    act(ann, fixed, :confirm_fix)
    act(ann, post(ann, day: 1), :withdraw)
    wait(48h)

    tab = director.open_tab("/")
    expect counts(tab)
      == ["Overdue 2", "Waiting, in time 4", "Owned 3 1 already hurting", "Fix reported 1"]
    expect tab.texts(css("tbody td")).chunks(6).map(row => row.join(" | ")) == [
      "Lee under Hana | 9 | 1 | 4 | 3 1 hurting | 1",
      "Hana under Director | 1 | 1 | 0 | 0 | 0",
      "Director | 0 | 0 | 0 | 0 | 0",
    ]
    for part, end in [9, 8, 5, 1] {
      bar = css("tr[aria-rowindex=\"2\"] rect:nth-child({part + 1})")
      expect tab.attribute(bar, "width") == "{end}"
    }

    expect listed(tab, "Past their date with no decision") == [van, roof_by_lee]
  })
}

test "a problem is counted where it rests, after its holder has lost their team or left" {
  play(() => {
    Company { director, ann, .. } = company()
    id = post(ann, day: 1)
    put_under(director, "Ann", "Director")
    wait(24h)
    expect open_counts(director) == [("Director", 0), ("Hana", 0), ("Lee", 1)]
    for leaver in ["Ann", "Lee"] { see_out(director, leaver) }
    expect open_counts(director) == [("Director", 0), ("Hana", 1)]
    expect director.send(Server.overview.whole()).overdue.map(it => it.id) == [id]
  })
}

fn open_counts(director: TestClient) -> List<(Text, Int)> {
  director.send(Server.overview.whole()).desks.map(it => (it.name, it.tally.open)).sorted()
}

test "a new company's overview says what to do first" with test_tabs {
  play(() => {
    tab = signed_in("director").open_tab("/overview")
    expect tab.is_visible("There are no desks yet. Go to People to invite your staff.")
    expect tab.is_visible("Nothing has passed its date without a decision.")
  })
}

test "only the director can read a problem for being overdue, and can't decide it" {
  play(() => {
    Company { director, hana, lee, ann } = company()
    id = post(ann, day: 1)
    expect card_for(director, id) fails e and e.kind is :not_found
    wait(24h)
    expect card_for(director, id).is_overdue
    for action in Action.all {
      expect act(director, id, action) fails e and e.kind is :forbidden
    }

    expect card_for(hana, id) fails e and e.kind is :not_found
    expect hana.send(Server.overview.whole()) fails e and e.kind is :forbidden

    act(lee, id, :pass_up, words: roof_by_lee)
    expect card_for(director, id).is_overdue
    act(hana, id, :own)
    expect card_for(director, id) fails e and e.kind is :not_found
  })
}

test "a date passes at the company's own midnight" {
  // A scene starts at 18:00 in Japan.
  play_in_zone("JST-9", () => {
    ann = newcomer("Ann")
    id = post(ann, day: 1)
    wait(5h + 58m)
    expect not card_for(ann, id).is_overdue
    wait(3m)
    expect card_for(ann, id).is_overdue
    expect post(ann, day: 1) fails e and e.field == "hurts_on"
  })
}

// Invites Ned under Hana, and returns the code with which he can choose a password.
fn invite_ned(director: TestClient) -> Text {
  since = checkpoint()
  _ = director.send(Server.people.invite("Ned", "ned@example.com", id_of(director, "Hana")))
  mailed_code("ned", since)
}

const not_accepted = "Ned hasn't accepted their invitation"

test "a problem on an invitee's desk says so, until they've chosen a password" with test_tabs {
  play(() => {
    Company { director, ann, .. } = company()
    code = invite_ned(director)
    put_under(director, "Ann", "Ned")
    id = post(ann, day: 1)
    (page, list) = (ann.open_tab("/problems/{id}"), ann.open_tab("/raised"))
    overview = director.open_tab("/overview")
    expect page.is_visible(not_accepted) and list.is_visible(not_accepted)
    expect overview.texts(css("tbody td")).filter(it => it.contains("invitation"))
      == ["Ned under Hana Hasn't accepted their invitation"]
    wait(24h)
    expect card_for(director, id).is_overdue and card_for(director, id).holder == "Ned"

    anonymous().send(Server.reset.set_password(code, "a-password"))
    wait(5s)
    for tab in [page, list, overview] { expect not tab.screen().contains("invitation") }
    expect listed(signed_in("ned").open_tab("/desk"), "To decide") == [roof]
  })
}

type Route = raised | passed_up | handed_on | handed_on_fixed

test "however a problem reaches an invitee, each of its readers is told" with test_tabs {
  set_time_limit(2m)
  route = Route.all[each(0..Route.all.size)]
  play(() => {
    Company { director, lee, ann, .. } = company()
    _ = invite_ned(director)
    put_under(director, if route is :raised { "Ann" } else { "Lee" }, "Ned")
    id = post(ann, day: 1)
    if route is :passed_up { act(lee, id, :pass_up, words: roof_by_lee) }
    if route is :handed_on_fixed { own_and_report_fix(lee, id) }
    if route is :handed_on | :handed_on_fixed { see_out(director, "Lee") }
    wait(24h)
    var tabs: List<BrowserTab> = [ann.open_tab("/raised"), ann.open_tab("/problems/{id}")]
    if route is :passed_up { tabs.push(lee.open_tab("/desk")) }
    if route is not :handed_on_fixed { tabs.push(director.open_tab("/overview")) }
    for tab in tabs { expect tab.is_visible(not_accepted) }

    // A closed problem isn't waiting for anyone.
    act(ann, id, :withdraw)
    wait(5s)
    for tab in tabs { expect not tab.is_visible(not_accepted) }
  })
}
