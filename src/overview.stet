// What the director sees: how many problems rest at each desk, and which are overdue or missed.
import json { Json }
import time { Date }
import server/backend { Now, Request, ServerZone, User }
import server/members { Members }
import server/saved_state
import ./access { Resting, Viewer }
import ./cards { Card }
import ./chart
import ./roles
import ./state { database, State }
import ./trails

// Each open problem is in exactly one of the first four. `owned_hurting` and `missed` are each a
// part of `owned`.
pub data Tally {
  overdue: Int,
  waiting: Int,
  owned: Int,
  fix_reported: Int,
  owned_hurting: Int,  // These have passed their own date, whatever was promised.
  missed: Int,
  open: Int,
}

// Pages that are already open know the field by this name.
pub Tally is Json { owned_hurting as "owned_late" }

pub data Desk { key id: Text, name: Text, manager: Text?, is_invited: Bool, tally: Tally }

pub data Overview {
  today: Date,
  total: Tally,
  desks: List<Desk>,
  overdue: List<Card>,
  missed: List<Card>,
}

// Its claims carry those of `whole_in` over to the whole answer, as problems/lists.stet explains.
export query whole(request: Request, user: User, now: Now, zone: ServerZone) -> Overview {
  claim before whole_in(db, known, asker, at, local) {
    state.are_fetched(db, known) and identical(asker, user) and at == now and identical(local, zone)
  }

  claim if succeeds {
    any whole_in returned answer { identical(answer, result) }
  }

  claim if fails { saved_state.Database.read failed }

  accounts = database.members()
  database.read(request, db => {
    claim if fails { whole_in failed }

    whole_in(db, accounts, user, now, zone)
  })
}

fn whole_in(db: State, accounts: Members, user: User, now: Moment, zone: ServerZone) -> Overview {
  spec today = zone.to_local(now).date
  spec open = access.every_resting(db.problems)
  claim succeeds == roles.is_director(user.role)
  claim if succeeds and db.is_valid() { is_tally_of(result.total, open, today) }
  claim if succeeds and db.is_valid() { count_each_once(result.desks, open, today) }
  claim if succeeds {
    result.desks.all(desk => desk.is_invited == (accounts.get(desk.id)?.invited == true))
  }

  claim if succeeds {
    result.overdue.all(card => card.stage is :waiting and card.hurts_on < today)
  }

  claim if succeeds and db.is_valid() {
    every id: Text {
      if trails.saved_in(db.problems, id) is some(saved)
          and saved.stage() is :waiting
          and saved.hurts_on < today {
        any card in result.overdue { card.id == id }
      }
    }
  }

  claim if succeeds {
    result.missed.all(card => card.stage is :owned and due_on(card) < today)
  }

  claim if succeeds and db.is_valid() {
    every id: Text {
      if trails.saved_in(db.problems, id) is some(saved) and trails.has_missed(saved, today) {
        any card in result.missed { card.id == id }
      }
    }
  }

  viewer = access.viewer(user, now, zone)
  resting = access.all_resting(db, viewer)
  listed = desks(db, accounts, resting, viewer.today)
  proof order_is_ignored(listed, resting, open, today)
  readable = overdue_or_missed_cards(db, accounts, viewer)
  Overview {
    today: viewer.today,
    total: tally(resting, viewer.today),
    desks: listed,
    overdue: readable.filter(card => card.is_overdue),
    missed: readable.filter(is_missed).sorted_by(due_on),
  }
}

fn overdue_or_missed_cards(db: State, accounts: Members, viewer: Viewer) -> List<Card> {
  claim every card in result {
    if card.is_overdue {
      card.stage is :waiting and card.hurts_on < viewer.today and not is_missed(card)
    } else {
      card.stage is :owned and due_on(card) < viewer.today and is_missed(card)
    }
  }

  claim if db.is_valid() and viewer.is_director {
    every id: Text {
      if trails.saved_in(db.problems, id) is some(saved)
          and saved.is_overdue_or_missed(viewer.today) {
        any card in result {
          card.id == id and card.is_overdue == (saved.stage() is :waiting)
        }
      }
    }
  }

  cards.by_date(db, accounts, viewer, access.overdue_or_missed(db, viewer))
}

fn is_missed(card: Card) -> Bool { card.promise?.is_missed == true }

fn due_on(card: Card) -> Date { card.promise?.day else card.hurts_on }

// Every manager has a desk, even an empty one. So does anyone else who still holds a problem.
fn desks(db: State, accounts: Members, resting: [Resting], today: Date) -> List<Desk> {
  claim count_each_once(result, resting, today)
  claim result.all(desk => desk.is_invited == cards.is_invited(accounts, desk.id))

  var piles = Map<Text, List<Resting>>()
  for person in db.people.all().values() {
    invariant every _, pile in piles { pile.is_empty() }

    if not person.has_left and person.manager_id is some(id) { piles[id] = [] }
  }

  for done, open in resting {
    invariant every earlier in resting[..done] { piles.has(earlier.holder_id) }
    invariant every id, pile in piles { identical(pile, at_desk(resting[..done], id)) }

    piles.get_or_insert(open.holder_id, []).push(open)
  }

  piles.map((id, pile) => Desk {
    id,
    name: chart.name_of(db.people, id),
    manager: chart.manager_of(db.people, id).map(above => chart.name_of(db.people, above)),
    is_invited: cards.is_invited(accounts, id),
    tally: tally(pile, today),
  })
}

fn tally(pile: [Resting], today: Date) -> Tally {
  claim is_tally_of(result, pile, today)

  Tally {
    overdue: pile.count(it => it.stage is :waiting and it.hurts_on < today),
    waiting: pile.count(it => it.stage is :waiting and it.hurts_on >= today),
    owned: pile.count(it => it.stage is :owned),
    fix_reported: pile.count(it => it.stage is :fix_reported),
    owned_hurting: pile.count(it => it.stage is :owned and it.hurts_on < today),
    missed: pile.count(it => it.stage is :owned and it.due_on < today),
    open: pile.size,
  }
}

// Each holder has one desk, which counts just the problems that rest with them.
spec fn count_each_once(listed: [Desk], open: [Resting], today: Date) -> Bool {
  listed.all_distinct(desk => desk.id)
    and open.all(it => listed.any(desk => desk.id == it.holder_id))
    and listed.all(desk => is_tally_of(desk.tally, at_desk(open, desk.id), today))
}

spec fn is_tally_of(counts: Tally, pile: [Resting], today: Date) -> Bool {
  counts.open == pile.size
    and counts.overdue == pile.count(it => it.stage is :waiting and it.hurts_on < today)
    and counts.overdue + counts.waiting == pile.count(it => it.stage is :waiting)
    and counts.owned == pile.count(it => it.stage is :owned)
    and counts.owned_hurting == pile.count(it => it.stage is :owned and it.hurts_on < today)
    and counts.missed == pile.count(it => it.stage is :owned and it.due_on < today)
    and counts.fix_reported == pile.count(it => it.stage is :fix_reported)
}

spec fn at_desk(open: [Resting], id: Str) -> [Resting] { open.filter(it => it.holder_id == id) }

// The index gives the problems desk by desk, and the claims list them by id.
proof fn order_is_ignored(listed: [Desk], a: [Resting], b: [Resting], today: Date) {
  claim if is_permutation(a, b) and count_each_once(listed, a, today) {
    count_each_once(listed, b, today)
  }

  if is_permutation(a, b) and count_each_once(listed, a, today) {
    prove every desk in listed { is_tally_of(desk.tally, at_desk(b, desk.id), today) } by {
      permutation_filter(a, b, it => it.holder_id == desk.id)
    }
  }
}
