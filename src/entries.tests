import server/store
import ./chart { Name }
import ./helpers { march }

test "a step that an early release saved with no names keeps those that it showed" {
  var people: Chart = store.Table()
  people.put("lee", Person { name: "Lee", manager_id: none })
  at = Moment.epoch()
  step = Step { action: :own, by_id: "lee", at, words: "Mine", holder_id: "lee", stage: :owned }
  renames: [(Name, Str)] = [
    ("Lee", "Lee"), ("Ann", "Lee (now Ann)"), ("Al", "Lee (now Al)"), ("Lee", "Lee"),
  ]
  for (name, credit) in renames {
    people.put("lee", (people.get("lee") else never).renamed(name))
    entry = Entry(people, Problem { author_id: "ann", hurts_on: march(5), trail: [step] }, 0)
    expect (entry.writer, entry.holder, entry.signed_as) == (credit, credit, "Lee")
  }
}
