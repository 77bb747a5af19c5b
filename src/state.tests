// These tests break each rule on purpose. The mutations never do, so nothing else would notice if a
// rule were weakened or removed.
import ./chart { Person }

// Ann and Bo report to Lee, who reports to Hana, who reports to Dee, the director.
fn sample_state() -> State {
  var sample = State {}
  place(edit sample, "dee", none)
  for (id, manager_id) in [("hana", "dee"), ("lee", "hana"), ("ann", "lee"), ("bo", "lee")] {
    place(edit sample, id, manager_id)
  }

  sample
}

fn place(edit db: State, id: Str, manager_id: Text?) {
  db.people.put(id, Person { name: "Someone", manager_id })
}

fn see_out(edit db: State, id: Str) {
  _ = db.people.update(id, person => { person.has_left = true })
}

// Returns the name of the first rule that this edit would break, or "" if it breaks none.
fn broken_rule(user_id: Str, make_edit: fn(edit State), before: State = sample_state()) -> Text {
  role = if user_id == "dee" { Role.director } else { Role.member }
  var after = copy before, tx = saved_state.fake_tx(user_id, Moment.epoch(), role.rank())
  make_edit(edit after)
  saved_state.run_rules(before, after, edit tx)
  "{(tx.broken_rule else return "").text()}"
}

test "only a director can change the reporting lines" {
  expect broken_rule("dee", db => place(edit db, "ann", "hana")) == ""
  expect broken_rule(each("ann", "lee", "hana", ""), db => place(edit db, "ann", "hana"))
    == "only a director can change the reporting lines"
}

test "nobody reports to themselves, directly or through others" {
  expect broken_rule("dee", db => place(edit db, "hana", each("hana", "lee", "ann")))
    == "nobody reports to themselves"
}

test "nobody reports to someone who has left, or who was never here" {
  rule = "nobody reports to someone who has left"
  expect broken_rule("dee", db => see_out(edit db, "bo")) == ""
  expect broken_rule("dee", db => see_out(edit db, "hana")) == rule
  expect broken_rule("dee", db => db.people.remove("hana")) == rule
  expect broken_rule("dee", db => place(edit db, "ann", "nobody")) == rule
}
