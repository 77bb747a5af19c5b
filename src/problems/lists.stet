// The cards in an author's list, and those on a desk.
part of problems

// Only a person's account knows whether they've accepted their invitation, and a query that takes
// `db` can't read accounts. So each query that has cards passes both to a function that does the
// work. The query's own claims carry that function's over to the whole answer: it's given the
// store's data and this call's arguments, its result is sent untouched, and nothing else fails
// unless the store can't be read.

// The problems that the user has raised.
export query raised(request: Request, user: User, now: Now, zone: ServerZone) -> List<Card> {
  claim before raised_in(db, known, asker, at, local) {
    state.are_fetched(db, known) and identical(asker, user) and at == now and identical(local, zone)
  }

  claim if succeeds {
    any raised_in returned answer { identical(answer, result) }
  }

  claim if fails { saved_state.Database.read failed }

  accounts = database.members()
  database.read(request, db => {
    claim succeeds

    raised_in(db, accounts, user, now, zone)
  })
}

fn raised_in(
  db: State,
  accounts: Members,
  user: User,
  now: Moment,
  zone: ServerZone,
) -> List<Card> {
  claim succeeds and every id: Text {
    if trails.saved_in(db.problems, id)?.author_id == user.id {
      any card in result { card.id == id }
    }
  }

  viewer = access.viewer(user, now, zone)
  cards.by_date(db, accounts, viewer, access.involving(db, viewer)).filter(card => card.is_mine)
}

// The problems that have ever been on the user's desk.
export query received(request: Request, user: User, now: Now, zone: ServerZone) -> List<Card> {
  claim before received_in(db, known, asker, at, local) {
    state.are_fetched(db, known) and identical(asker, user) and at == now and identical(local, zone)
  }

  claim if succeeds {
    any received_in returned answer { identical(answer, result) }
  }

  claim if fails { saved_state.Database.read failed }

  accounts = database.members()
  database.read(request, db => {
    claim succeeds

    received_in(db, accounts, user, now, zone)
  })
}

fn received_in(
  db: State,
  accounts: Members,
  user: User,
  now: Moment,
  zone: ServerZone,
) -> List<Card> {
  claim succeeds and every id: Text {
    if trails.saved_in(db.problems, id) is some(saved) and saved.holder_id() == user.id {
      any card in result {
        card.id == id and card.is_with_me and card.stage == saved.stage()
      }
    }
  }

  viewer = access.viewer(user, now, zone)
  reached = access.involving(db, viewer).filter(filed => filed.problem.has_reached(viewer.id))
  cards.by_date(db, accounts, viewer, reached)
}
