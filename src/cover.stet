// What a volunteer does on the substitute board, always in their own name.
import calls { Seen }
import server/backend { Tx, User }
import ./access
import ./count { Details, Note }
import ./offers
import ./postings
import ./state { State }

export mutation post(user: User, edit db: State, edit tx: Tx, count_id: Text, reason: Note) {
  postings.post(edit db, edit tx, count_id, access.viewer(db, user).id, reason)
}

export mutation take_back(user: User, edit db: State, edit tx: Tx, count_id: Text) {
  postings.take_back(edit db, edit tx, count_id, access.viewer(db, user).id)
}

// `seen` is the count as the reserve saw it, so that nobody offers for a day that has changed.
export mutation offer(
  user: User,
  edit db: State,
  edit tx: Tx,
  count_id: Text,
  seen: Seen<Details>,
  counter_id: Text,
) {
  viewer = access.viewer(db, user)
  seen.check_unchanged(db.published_count(count_id, tx.now).details)
  offers.make(edit db, edit tx, count_id, counter_id, viewer.id)
}

export mutation withdraw_offer(
  user: User,
  edit db: State,
  edit tx: Tx,
  count_id: Text,
  counter_id: Text,
) {
  offers.withdraw(edit db, edit tx, count_id, counter_id, access.viewer(db, user).id)
}
