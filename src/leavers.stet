// What happens when someone leaves, comes back, or never takes up their invitation.
import calls { Seen }
import server/backend { After, Staff, Tx }
import server/members
import ./account_mail { CanSend }
import ./chart { Person }
import ./handover
import ./notices
import ./people { Details }
import ./roles { Role }
import ./signatures { Signature }
import ./state { database, State }

// They're signed out, and their team and their open problems go to their manager. What they wrote
// stays.
export mutation mark_left(
  director: Staff,
  edit db: State,
  edit tx: Tx,
  id: Text,
  seen: Seen<Details>,
) {
  leaver = people.present(db, id)
  seen.check_unchanged(Details(leaver))
  manager_id = leaver.manager_id
    else fail calls.invalid("Give them a manager first, to take over their team and their desk.")
  if chart.manager_of(db.people, manager_id) == id { panic("the lines have no loops") }

  members.disable(edit tx, id, members.as_staff(director), database)
  notices.tell_of_handover(edit tx, db, id, manager_id)
  handover.clear_desk(edit db.problems, id, Signature(db.people, tx, manager_id))
  chart.move_team(edit db.people, id, manager_id)
  db.people.put(id, Person { ..leaver, has_left: true })
}

// They go back under their old manager, or under the director if that manager has left too. Making
// them a director again is a decision of its own.
export mutation bring_back(director: Staff, edit db: State, edit tx: Tx, id: Text) {
  person = db.people.get(id) else fail calls.not_found("There's no such person.")
  if not person.has_left { return }

  manager_id = if person.manager_id is some(former) and chart.works_here(db.people, former) {
    former
  } else {
    director.id
  }

  members.enable(edit tx, id, members.as_staff(director), database)
  members.set_role(edit tx, id, Role.member.rank(), members.as_staff(director), database)
  db.people.put(id, Person { ..person, manager_id, has_left: false })
}

// This ends the link that they were sent before.
export mutation invite_again(_: Staff, id: Text) -> After<NewLink, ()> {
  After(NewLink { mail: account_mail.check_can_send(), id })
}

data NewLink { mail: CanSend, id: Text }

NewLink is backend.Change {
  fn save(self, director: Staff, edit db: State, edit tx: Tx) {
    _ = people.present(db, @id)
    member = tx.members.get(@id) else panic("everyone in the chart has an account")
    if not member.invited {
      fail calls.invalid("They've already accepted their invitation.")
    }

    _ = @mail.invite(director, edit tx, member.name)
  }
}
