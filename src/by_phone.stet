// What a clerk records for a volunteer who phones, or who has no sign-in.
import calls { Seen }
import server/backend { Staff, Tx }
import ./count { Details, Note }
import ./offers
import ./plans
import ./postings
import ./state { State }

// `seen` has the id of whoever the clerk saw in that seat.
export mutation post(
  _: Staff,
  edit db: State,
  edit tx: Tx,
  count_id: Text,
  seen: Seen<Text?>,
  seat: Size,
  reason: Note,
) {
  claim plans.has_same_seats(old db, db)

  // It posts that counter's place and no other, and only if they still have that seat.
  claim if succeeds {
    seen.value is some(id)
      and plans.seats_at(db, count_id).get(seat) == some(seen.value)
      and db.postings.has((count_id, id))
  }

  claim before postings.post(_, _, about, id, _) { about == count_id and seen.value == id }

  seen.check_unchanged(db.published_count(count_id, tx.now).seats.get(seat) else none)
  counter_id =
    seen.value else fail calls.invalid("That seat is empty, so there's no place to post.")
  postings.post(edit db, edit tx, count_id, counter_id, reason)
}

export mutation take_back(_: Staff, edit db: State, edit tx: Tx, count_id: Text, counter_id: Text) {
  claim plans.has_same_seats(old db, db)

  postings.take_back(edit db, edit tx, count_id, counter_id)
}

export mutation offer(
  _: Staff,
  edit db: State,
  edit tx: Tx,
  count_id: Text,
  seen: Seen<Details>,
  counter_id: Text,
  reserve_id: Text,
) {
  claim plans.has_same_seats(old db, db)

  _ = db.active_volunteer(reserve_id)
  offers.make(edit db, edit tx, count_id, seen, counter_id, reserve_id)
}

export mutation withdraw_offer(
  _: Staff,
  edit db: State,
  edit tx: Tx,
  count_id: Text,
  counter_id: Text,
  reserve_id: Text,
) {
  claim plans.has_same_seats(old db, db)

  offers.withdraw(edit db, edit tx, count_id, counter_id, reserve_id)
}
