// What a volunteer does on the substitute board, always in their own name.
import calls { Seen }
import server/backend { Tx, User }
import ./access { Viewer }
import ./count { Details, Note }
import ./offers
import ./postings
import ./state { State }

// Each posting and offer sends mail, so nobody may keep taking one back and making it again.
const max_times_per_place = 5

export mutation post(user: User, edit db: State, edit tx: Tx, count_id: Text, reason: Note) {
  viewer = access.viewer(db, user)
  postings.post(edit db, edit tx, count_id, viewer.id, reason)
  add_to_tally(edit db, viewer, count_id, viewer.id)
}

export mutation take_back(user: User, edit db: State, edit tx: Tx, count_id: Text) {
  postings.take_back(edit db, edit tx, count_id, access.viewer(db, user).id)
}

export mutation offer(
  user: User,
  edit db: State,
  edit tx: Tx,
  count_id: Text,
  seen: Seen<Details>,
  counter_id: Text,
) {
  viewer = access.viewer(db, user)
  is_new = not db.offers.has((count_id, counter_id, viewer.id))
  offers.make(edit db, edit tx, count_id, seen, counter_id, viewer.id)
  if is_new { add_to_tally(edit db, viewer, count_id, counter_id) }
}

export mutation withdraw_offer(
  user: User,
  edit db: State,
  edit tx: Tx,
  count_id: Text,
  counter_id: Text,
) {
  offers.withdraw(edit db, edit tx, count_id, counter_id, access.viewer(db, user).id)
}

fn add_to_tally(edit db: State, viewer: Viewer, count_id: Text, counter_id: Text) {
  key = (count_id, counter_id, viewer.id)
  so_far = db.tallies.get(key) else 0
  if so_far >= max_times_per_place {
    fail calls.invalid(
      "You've done that {max_times_per_place} times already. Please phone the clerk."
    )
  }

  db.tallies.put(key, so_far + 1)
}
