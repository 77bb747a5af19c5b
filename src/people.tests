import tasks
import test_tabs { css }
import server/scenarios
import ./account
import ./helpers {
  Company, act, card_for, colleague, company, id_of, newcomer, post, put_under, roof_by_lee,
  signed_in,
}
import ./main { play }
import ./people

with scenarios

test "each person's line runs from their own manager to the director" {
  play(() => {
    Company { director, ann, .. } = company()
    expect ann.send(Server.account.me()).line == ["Lee", "Hana", "Director"]
    expect director.send(Server.account.me()).line.is_empty()
  })
}

test "only a director invites, to a new address and under someone who works here" {
  play(() => {
    (director, hana) = (signed_in("director"), newcomer("Hana"))
    hana_id = id_of(director, "Hana")
    expect hana.send(Server.people.invite("Cy", "cy@example.com", hana_id)) fails e
      and e.kind is :forbidden
    expect director.send(Server.people.invite("Cy", "cy@example.com", "nobody")) fails e
      and e.message == "Choose a manager who still works here."
    _ = director.send(Server.people.invite("Cy", "cy@example.com", hana_id))
    expect director.send(Server.people.invite("Cyd", "CY@example.com", hana_id)) fails e
      and e.message == "Someone here already has that address."
  })
}

test "the lines can't loop, leave anyone adrift, or be changed from a chart that's behind" {
  play(() => {
    director = company().director
    for manager in ["Hana", "Ann"] {
      expect put_under(director, "Hana", manager) fails e
        and e.message.starts_with("Nobody can report to themselves")
    }

    expect put_under(director, "Lee", none) fails e and e.message.starts_with("Everyone but")

    ann = colleague(director, "Ann")
    put_under(director, "Ann", "Hana")
    late = Server.people.move(ann.id, Seen.of(ann.details), id_of(director, "Director"))
    expect director.send(late) fails e and e.code == "changed_elsewhere"
  })
}

test "a problem stays put when the lines change, and then climbs the new ones" {
  play(() => {
    Company { director, hana, lee, ann } = company()
    id = post(ann)
    put_under(director, "Ann", "Hana")
    put_under(director, "Lee", "Director")
    expect card_for(ann, id).holder == "Lee" and lee.send(Server.account.me()).has_desk
    act(lee, id, :pass_up, words: roof_by_lee)
    expect card_for(ann, id).holder == "Director"
    expect card_for(hana, id) fails e and e.kind is :not_found
  })
}

test "a director hands over to a successor" {
  play(() => {
    (first, hana) = (signed_in("director"), newcomer("Hana"))
    demoting = Server.people.set_director(id_of(first, "Director"), false)
    first.send(Server.people.set_director(id_of(first, "Hana"), true))
    expect hana.send(demoting) fails e and e.message.starts_with("Everyone but a director")
    put_under(hana, "Hana", none)
    put_under(hana, "Director", "Hana")
    expect first.send(demoting) fails e and e.kind is :forbidden
    hana.send(demoting)
    expect first.send(Server.people.list()) fails e and e.kind is :forbidden
  })
}

test "two moves at the same moment can't close a loop between them" {
  set_time_limit(2m)
  play(() => {
    director = signed_in("director")
    for (name, manager) in [("A", "Director"), ("B", "A"), ("C", "Director"), ("D", "C")] {
      _ = director.send(Server.people.invite(name, "{name}@example.com", id_of(director, manager)))
    }

    moves = [("A", "D"), ("C", "B")].map(it => (colleague(director, it.0), id_of(director, it.1)))
    simulate(only: [], () => {
      replies = tasks.map_index(2, i => {
        (moved, manager_id) = moves[i]
        director.post_call(Server.people.move(moved.id, Seen.of(moved.details), manager_id))
      })

      expect replies.map(it => it.status()).sorted() == [200, 400]
    })
  })
}

test "one director is left if two remove each other at the same moment" {
  set_time_limit(2m)
  play(() => {
    (first, rivals) = (signed_in("director"), [newcomer("Hana"), newcomer("Lee")])
    targets = [id_of(first, "Lee"), id_of(first, "Hana")]
    for id in targets { first.send(Server.people.set_director(id, true)) }
    simulate(only: [], () => {
      _ = tasks.map_index(
        2,
        i => rivals[i].post_call(Server.people.set_director(targets[i], false)),
      )
      expect rivals.count(it => it.send(Server.account.me()).is_director) == 1
    })
  })
}

test "a director invites someone, and then renames and moves them" with test_tabs {
  play(() => {
    tab = company().director.open_tab("/people")
    tab.click("Invite someone")
    tab.type("Their name", "Cy")
    tab.type("Their email", "cy@example.com")
    tab.type("Their manager", "Lee")
    tab.click("Send the invitation")
    expect tab.texts(css(".person-name")) == ["Director", "Hana", "Lee", "Ann", "Cy"]
    chosen_row = css("[role=treeitem][aria-selected=true]")
    expect tab.attribute(chosen_row, "aria-level") == "4"

    tab.type("Name", "Cyrus")
    tab.type("Reports to", "Hana")
    tab.click("Save")
    expect tab.texts(css(".person-name")) == ["Director", "Hana", "Cyrus", "Lee", "Ann"]
    expect tab.attribute(chosen_row, "aria-level") == "3"

    tab.press_in(css("[role=tree]"), "alt+shift+arrowleft")
    tab.reload()
    expect tab.attribute(chosen_row, "aria-level") == "2"
  })
}

test "two managers with one name are told apart by their addresses" with test_tabs {
  set_time_limit(2m)
  play(() => {
    (director, _) = (signed_in("director"), newcomer("Lee"))
    other_lee =
      director.send(Server.people.invite("Lee", "lee2@example.com", id_of(director, "Lee")))
    tab = director.open_tab("/people")
    tab.click("Invite someone")
    tab.type("Their name", "Cy")
    tab.type("Their email", "cy@example.com")
    tab.type("Their manager", "Lee (lee2@example.com)")
    tab.click("Send the invitation")
    expect colleague(director, "Cy").details.manager_id == other_lee
  })
}

test "managers whose names only look the same are told apart too" with test_tabs {
  set_time_limit(2m)
  play(() => {
    director = signed_in("director")
    top = id_of(director, "Director")
    for n, name in ["Lee Wu", "Lee Wu ", "Lee  Wu", "Zo\u{eb}", "Zoe\u{308}"] {
      _ = director.send(Server.people.invite(name, "{n}@example.com", top))
    }

    tab = director.open_tab("/people")
    tab.click("Invite someone")
    tab.press_in("Their manager", "arrowdown")
    labels = tab.texts(css("[role=option]"))
    expect labels.size == 6 and labels.filter(it => not it.contains("@")) == ["Director"]
  })
}
