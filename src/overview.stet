// What the director sees: how many problems rest at each desk, and which are overdue.
import time { Date }
import server/backend { Now, ServerZone, User }
import ./access { Resting }
import ./cards { Card }
import ./chart
import ./state { State }

// Each open problem is in exactly one of the first four. `owned_late` is a part of `owned`.
pub data Tally {
  overdue: Int,
  waiting: Int,
  owned: Int,
  fix_reported: Int,
  owned_late: Int,
  open: Int,
}

pub data Desk { key id: Text, name: Text, manager: Text?, tally: Tally }

pub data Overview { today: Date, total: Tally, desks: List<Desk>, overdue: List<Card> }

export query whole(user: User, db: State, now: Now, zone: ServerZone) -> Overview {
  viewer = access.viewer(user, now, zone)
  resting = access.all_resting(db, viewer)
  Overview {
    today: viewer.today,
    total: tally(resting, viewer.today),
    desks: desks(db, resting, viewer.today),
    overdue: cards.by_date(db.people, viewer, access.overdue(db, viewer)),
  }
}

// Every manager has a desk, even an empty one. So does anyone else who still holds a problem.
fn desks(db: State, resting: [Resting], today: Date) -> List<Desk> {
  var piles = Map<Text, List<Resting>>()
  for person in db.people.all().values() {
    if not person.has_left and person.manager_id is some(id) { piles[id] = [] }
  }

  for problem in resting { piles.get_or_insert(problem.holder_id, []).push(problem) }

  piles.map((id, pile) => Desk {
    id,
    name: chart.name_of(db.people, id),
    manager: chart.manager_of(db.people, id).map(above => chart.name_of(db.people, above)),
    tally: tally(pile, today),
  })
}

fn tally(pile: [Resting], today: Date) -> Tally {
  Tally {
    overdue: pile.count(it => it.stage is :waiting and it.hurts_on < today),
    waiting: pile.count(it => it.stage is :waiting and it.hurts_on >= today),
    owned: pile.count(it => it.stage is :owned),
    fix_reported: pile.count(it => it.stage is :fix_reported),
    owned_late: pile.count(it => it.stage is :owned and it.hurts_on < today),
    open: pile.size,
  }
}
