// An author says that a closed problem is back. Each scene starts on Monday, March 1, 2027.
import tasks
import server/scenarios { TestClient, checkpoint }
import ./account { signed_in }
import ./decisions { act }
import ./leavers { see_out }
import ./main { play }
import ./notices { mail_since }
import ./people { Company, company, id_of, newcomer, put_under }
import ./problems { card_for, march, no_more_today, post, roof, to_manager }
import ./promises { wait_until }
import ./overview

with scenarios

pub const roof_again = "{roof}. It's dripping again."

// Returns the new problem's id.
pub fn post_again(author: TestClient, id: Text, words: Str = roof_again, day: Int = 20) -> Text {
  author.send(Server.problems.raise(to_manager(author), words, march(day), earlier_id: id))
}

// Returns the id of a problem of Ann's, once Lee has reported its fix on March 2.
fn reported_by_lee(staff: Company) -> Text {
  id = post(staff.ann, day: 4)
  act(staff.lee, id, :own, day: march(3))
  wait_until(2)
  act(staff.lee, id, :report_fix)
  id
}

// Ann confirms that fix on March 3, and it's then March 10.
fn fixed_by_lee(staff: Company) -> Text {
  id = reported_by_lee(staff)
  wait_until(3)
  act(staff.ann, id, :confirm_fix)
  wait_until(10)
  id
}

fn count_raised(author: TestClient) -> Int { author.send(Server.problems.raised()).size }

test "only its author raises a problem again, and only after it has closed" {
  play(() => {
    staff = company()
    Company { director, hana, lee, ann } = staff
    id = reported_by_lee(staff)
    expect post_again(ann, id) fails e
      and e.message == "It can be raised again only once it has closed."

    wait_until(3)
    act(ann, id, :confirm_fix)
    wait_until(10)
    for has_come_back in [false, true] {
      if has_come_back { _ = post_again(ann, id) }
      expect post_again(lee, id) fails e and e.message == "Only its author can raise it again."
      for outsider in [hana, director] {
        expect post_again(outsider, id) fails e and e.kind is :not_found
      }
    }

    expect post_again(ann, "nothing") fails e and e.kind is :not_found
    expect (count_raised(ann), count_raised(lee)) == (2, 0)
  })
}

test "a problem that's back goes to today's manager, and is counted like any other" {
  play(() => {
    staff = company()
    Company { director, hana, lee, ann } = staff
    first = fixed_by_lee(staff)
    put_under(director, "Ann", "Hana")
    (trail, since) = (ann.send(Server.problems.story(first)).trail, checkpoint())
    second = post_again(ann, first)
    expect mail_since(since)
      == ["hana: A problem has reached your desk: https://app.example/problems/{second}"]
    expect card_for(hana, second).is_with_me and card_for(hana, second).words == roof_again
    expect ann.send(Server.problems.story(first)).trail == trail
    expect card_for(lee, first).stage is :fixed

    total = director.send(Server.overview.whole()).total
    expect (total.open, total.waiting) == (1, 1)
  })
}

test "an author who has returned can raise again what was closed unconfirmed" {
  play(() => {
    staff = company()
    Company { director, lee, .. } = staff
    first = reported_by_lee(staff)
    see_out(director, "Ann")
    act(lee, first, :close_unconfirmed)
    director.send(Server.leavers.bring_back(id_of(director, "Ann")))
    second = post_again(signed_in("ann"), first)
    expect (card_for(lee, first).stage, card_for(lee, second).stage) == (:unconfirmed, :waiting)
  })
}

test "raising a problem again counts toward the day's 100" {
  set_time_limit(2m)
  play(() => {
    ann = newcomer("Ann")
    var id = post(ann)
    for _ in 1..100 {
      act(ann, id, :withdraw)
      id = post_again(ann, id)
    }

    act(ann, id, :withdraw)
    expect post_again(ann, id) fails e and e.message == no_more_today
  })
}

test "a problem that's raised again twice at the same moment comes back once" {
  set_time_limit(2m)
  play(() => {
    ann = newcomer("Ann")
    id = post(ann)
    act(ann, id, :withdraw)
    raising = Server.problems.raise(to_manager(ann), roof_again, march(20), earlier_id: id)
    simulate(only: [], () => {
      replies = tasks.map_index(2, _ => ann.post_call(raising))
      expect replies.map(it => it.status()).sorted() == [200, 403]
      expect count_raised(ann) == 2
    })
  })
}
