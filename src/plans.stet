// Every count is added, changed and deleted here.
import calls
import server/backend { Staff, Tx }
import /share/places { any_place }
import /share/tables { table_of }
import ./access
import ./count { Count, double_booking }
import ./history
import ./letters
import ./notices
import ./offer_key { OfferKey, count_of, counter_of, reserve_of }
import ./offers
import ./postings
import ./seating { partner_at, seats_nobody_twice, unmixed_seat }
import ./state { State, Accepted }
import ./undoing
import ./warnings

// A count that doesn't exist has no seats.
pub spec fn seats_at(db: State, id: Str) -> [Text?] {
  if db.counts.row(id) is some(planned) { planned.seats } else { [] }
}

pub spec fn has_same_seats(before: State, after: State) -> Bool {
  every id: Text { seats_at(after, id) == seats_at(before, id) }
}

// Whoever had a seat, at any count, still has that one.
pub spec fn keeps_everyone_in_place(before: State, after: State) -> Bool {
  every id: Text {
    (was, is_now) = (seats_at(before, id), seats_at(after, id))
    every seat in 0..was.size {
      if was[seat] is not none { seat < is_now.size and is_now[seat] == was[seat] }
    }
  }
}

// A new count is an empty draft, so nobody has to be told of it.
pub fn add_draft(edit db: State, edit tx: Tx, staff: Staff, take draft: Count) -> Text {
  proved require draft.status is :draft and draft.seats.all(it => it is none)

  id = tx.new_id()
  db.counts.insert(id, draft)
  check_all(db, staff, tx.now)
  id
}

// Nobody has heard of a draft, so it has no postings, offers or notices to settle.
pub fn delete_draft(edit db: State, id: Str) {
  proved require db.counts.row(id)?.status == :draft

  db.counts.remove(id)
}

// Saves a change to a count, and settles all that follows from it. If the change is an Undo,
// `undone` is its Accept.
pub fn save(
  edit db: State,
  edit tx: Tx,
  staff: Staff,
  id: Str,
  take proposed: Count,
  undone: Accepted? = none,
) {
  claim db.counts.differs_only_at(old db.counts, id)
  claim if succeeds {
    db.counts.row(id) is some(saved)
      and identical(saved, Count { ..proposed, excused: saved.excused })
  }

  // It may close a posting, but doesn't add or edit one.
  claim every key: (Text, Text) {
    not db.postings.has(key) or identical(db.postings.row(key), (old db).postings.row(key))
  }

  // It closes only the postings of those who have no seat, and doesn't add or edit an offer.
  claim every counter_id: Text {
    if proposed.seats.has(counter_id) {
      identical(db.postings.row((id, counter_id)), (old db).postings.row((id, counter_id)))
    }
  }

  claim every key: OfferKey {
    not db.offers.has(key) or db.offers.row(key) == (old db).offers.row(key)
  }

  // Those who are affected are always told, going by the count as it was and as it's saved.
  claim if succeeds { notices.settle called }
  claim before notices.settle(_, _, about, was, is_now, cause) {
    about == id
      and cause == undone
      and (old db).counts.row(id) is some(saved)
      and identical(was, saved)
      and identical(is_now, Count { ..proposed, excused: is_now.excused })
  }

  claim if succeeds and (old db).counts.row(id) is some(was) and db.counts.row(id) is some(is_now) {
    every volunteer_id: Text {
      if notices.is_affected(was, is_now, volunteer_id) { db.notices.has((id, volunteer_id)) }
    }
  }

  // Nobody is left thinking that they're still offering, for any place or for one that still needs
  // cover.
  claim if succeeds and db.counts.row(id)?.status == :published {
    every key: OfferKey {
      // The prover can't tell that no counter has `any_place` for an id.
      is_for_any = counter_of(key) == any_place and not (old db).postings.has((id, any_place))
      if count_of(key) == id
          and (old db).offers.has(key)
          and (is_for_any or db.postings.has((id, counter_of(key)))) {
        db.offers.has(key)
          or seats_at(db, id).has(reserve_of(key))
          or letters.to_volunteer(volunteer_id: reserve_of(key)) called
      }
    }
  }

  // Whoever it seats with an offer standing is warned, unless they've offered since the count was
  // last given another time or venue.
  claim if succeeds and proposed.status is :published {
    every volunteer_id: Text {
      if proposed.seats.has(volunteer_id)
          and not seats_at(old db, id).has(volunteer_id)
          and warnings.has_only_older(old db, id, volunteer_id, proposed.revision) {
        warnings.is_warned(db, id, volunteer_id)
      }
    }
  }

  // The steps below end offers and replace the count, so these are read first.
  (earlier, standing) = (db.count(id), offers.keys_at(db, id))

  // Closing a posting excuses its counter, so this step finishes the count that's to be saved.
  var changed = proposed
  postings.settle(edit db, id, earlier, edit changed)
  offers.settle(edit db, id, earlier, changed)
  undoing.settle(edit db, id, earlier, changed)

  // A warning is a mark on a notice, so the notices come first.
  notices.settle(edit db, edit tx, id, earlier, changed, undone)
  warnings.settle(edit db, id, earlier, changed, standing, undone)
  history.record(edit db, edit tx, id, earlier, changed, undone)

  // The check and the search for free reserves both read the saved counts, so they come last.
  db.counts.put(id, changed)
  check_all(db, staff, tx.now)
  if offers.are_all_ended_by(earlier, changed) { offers.ask_again(db, edit tx, id, standing) }
}

// Call this after a change. If it fails, the change isn't saved. `State.rules` would stop a bad one
// anyway, but this tells the clerk whom it's about.
pub fn check_all(db: State, staff: Staff, now: Moment) {
  spec counts = state.open_counts(db.counts, now)
  claim if succeeds {
    state.are_all_mixed(counts, state.read_affiliations(db.affiliations))
  }

  claim if succeeds { state.have_one_seat_each(counts) }

  (open, affiliations) = (state.open_counts(db.counts, now), access.affiliations(db, staff))
  for planned in open {
    if not seats_nobody_twice(planned.seats) {
      fail calls.invalid("That would seat someone twice.")
    }

    if unmixed_seat(planned.seats, affiliations) is some(seat) { fail unmixed(db, planned, seat) }
  }

  if double_booking(open) is some((volunteer_id, one, other)) {
    name = db.volunteer(volunteer_id).name
    fail calls.invalid("{name} would be seated at both “{one}” and “{other}”, which overlap.")
  }
}

fn unmixed(db: State, planned: Count, seat: Size) -> calls.CallError {
  names = [planned.seats[seat], partner_at(planned.seats, seat)].filter_map(id => db.name_of(id))
  table = "Table {table_of(seat)} at “{planned.details.title}”"
  calls.invalid("{names.join(" and ")} would share {table} with the same affiliation.")
}
