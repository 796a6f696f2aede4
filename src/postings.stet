// Posting a place, and taking it back. Callers have checked who is asking. None of this changes a
// seat, or looks at an affiliation.
import calls
import server/backend { Staff, Tx }
import server/private_rows { Private }
import ./access
import ./availability
import ./count { Count, Note }
import ./letters
import ./offer_key { OfferKey, count_of, counter_of, reserve_of }
import ./offers
import ./seating { seat_of }
import ./state { Posting, State }
import ./undoing

pub fn post(edit db: State, edit tx: Tx, count_id: Str, counter_id: Str, reason: Note) {
  // Every free reserve is mailed, whether they'd fit or not, and no other volunteer is.
  claim before letters.to_volunteer(_, _, id, about, topic) {
    (old db).counts.row(count_id) is some(saved)
      and availability.is_free_reserve(old db, saved, (old tx).now, id)
      and about == count_id
      and topic == :cover_wanted(counter_id)
  }

  claim if succeeds and (old db).counts.row(count_id) is some(saved) {
    every id: Text {
      if availability.is_free_reserve(old db, saved, (old tx).now, id) {
        letters.to_volunteer(volunteer_id: id) called
      }
    }
  }

  // No offer that the counter made for those hours is left for a clerk to accept later.
  claim if succeeds and db.counts.row(count_id) is some(saved) {
    every key: OfferKey {
      if db.counts.row(count_of(key)) is some(other) and other.hours.overlaps(saved.hours) {
        reserve_of(key) != counter_id or not db.offers.has(key)
      }
    }
  }

  planned = db.published_count(count_id, tx.now)
  seat = seat_of(planned.seats, counter_id)
    else fail calls.invalid("There's no place to post, since the seating has changed.")
  if db.postings.has((count_id, counter_id)) { fail calls.invalid("That place is already posted.") }
  reserve_ids = availability.reserve_ids(db, planned, tx.now)
  add(edit db, count_id, planned, counter_id, Posting { reason, at: tx.now })
  undoing.settle_posting(edit db, count_id, seat)

  // Asking only those who'd fit would tell them the partner's affiliation.
  for done, reserve_id in reserve_ids {
    invariant every id in reserve_ids[..done] { letters.to_volunteer(volunteer_id: id) called }

    letters.to_volunteer(db, edit tx, reserve_id, count_id, :cover_wanted(counter_id))
  }

  letters.to_clerks(db, edit tx, count_id, :posted(counter_id))
}

// Saves a posting, and ends its counter's own offers for those hours. It mails nobody.
pub fn add(edit db: State, count_id: Str, planned: Count, counter_id: Str, posting: Posting) {
  same_time = availability.overlapping_ids(db, planned)
  db.postings.insert((count_id, counter_id), Private(counter_id, posting))
  offers.end(edit db, :by_reserve_at(counter_id, same_time))
}

pub fn take_back(edit db: State, edit tx: Tx, count_id: Str, counter_id: Str) {
  planned = db.published_count(count_id, tx.now)
  if seat_of(planned.seats, counter_id) is none {
    fail calls.invalid("It's too late to take that back, since the place has been given up.")
  }

  remove(edit db, count_id, counter_id)
}

// The ids of the counters whose places are posted.
pub fn posted_ids(db: State, count_id: Str) -> List<Text> {
  claim every id: Text { result.has(id) == db.postings.has((count_id, id)) }

  db.postings.all().under(count_id).keys().map(((_, counter_id)) => counter_id)
}

// Only a clerk may read a posting, since it has the reason.
pub fn get(db: State, staff: Staff, count_id: Str, counter_id: Str) -> Posting? {
  access.open_as_clerk(staff, try db.postings.get((count_id, counter_id)))
}

// Closes the postings of those who no longer have a seat in `changed`, and notes them as excused.
pub fn settle(edit db: State, count_id: Str, earlier: Count, edit changed: Count) {
  // Only the offers for a posting that it closes are ended.
  claim every key: OfferKey {
    if db.postings.has((count_of(key), counter_of(key)))
        or not (old db).postings.has((count_of(key), counter_of(key))) {
      db.offers.row(key) == (old db).offers.row(key)
    }
  }

  claim every key: OfferKey {
    not db.offers.has(key) or db.offers.row(key) == (old db).offers.row(key)
  }

  // Someone who couldn't come on one day may be free on another.
  if changed.details.day != earlier.details.day { changed.excused = [] }

  for counter_id in posted_ids(db, count_id) {
    if seat_of(changed.seats, counter_id) is none {
      remove(edit db, count_id, counter_id)
      changed.excused.push(counter_id)
    }
  }

  changed.excused = changed.excused.filter(id => seat_of(changed.seats, id) is none)
}

fn remove(edit db: State, count_id: Str, counter_id: Str) {
  offers.end(edit db, :for_place(count_id, counter_id))
  db.postings.remove((count_id, counter_id))
}
