// Taking someone off the active roster. Their entry stays, so that past counts still name them.
import calls
import server/backend { Staff, Tx }
import server/members
import ./offers
import ./state { database, State, Volunteer }

// This ends their offers, and removes their sign-in.
export mutation retire(staff: Staff, edit db: State, edit tx: Tx, id: Text) {
  volunteer = db.volunteer(id)
  open = state.open_counts(db.counts, tx.now)
  if open.first_where(it => it.seats.has(id)) is some(planned) {
    fail calls.invalid(
      "{volunteer.name} has a seat at “{planned.details.title}”. Reseat that first."
    )
  }

  offers.end(edit db, :by_reserve(id))
  if volunteer.account_id is some(account_id) {
    members.remove_account(edit tx, account_id, members.as_staff(staff), database)
  }

  db.volunteers.put(id, Volunteer { ..volunteer, account_id: none, is_retired: true })
}

export mutation bring_back(_: Staff, edit db: State, id: Text) {
  db.volunteers.put(id, Volunteer { ..db.volunteer(id), is_retired: false })
}
