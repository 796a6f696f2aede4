// What a clerk records for a volunteer who phones, or who has no sign-in.
import calls { Seen }
import server/backend { Staff, Tx }
import ./count { Details, Note }
import ./offers
import ./plans
import ./postings
import ./state { State }

export mutation post(
  _: Staff,
  edit db: State,
  edit tx: Tx,
  count_id: Text,
  counter_id: Text,
  reason: Note,
) {
  claim plans.has_same_seats(old db, db)

  postings.post(edit db, edit tx, count_id, counter_id, reason)
}

export mutation take_back(_: Staff, edit db: State, edit tx: Tx, count_id: Text, counter_id: Text) {
  claim plans.has_same_seats(old db, db)

  postings.take_back(edit db, edit tx, count_id, counter_id)
}

export mutation offer(
  _: Staff,
  edit db: State,
  edit tx: Tx,
  count_id: Text,
  seen: Seen<Details>,
  counter_id: Text,
  reserve_id: Text,
) {
  claim plans.has_same_seats(old db, db)

  _ = db.active_volunteer(reserve_id)
  offers.make(edit db, edit tx, count_id, seen, counter_id, reserve_id)
}

export mutation withdraw_offer(
  _: Staff,
  edit db: State,
  edit tx: Tx,
  count_id: Text,
  counter_id: Text,
  reserve_id: Text,
) {
  claim plans.has_same_seats(old db, db)

  offers.withdraw(edit db, edit tx, count_id, counter_id, reserve_id)
}
