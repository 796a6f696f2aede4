// Undoing a count's latest Accept. What that changed is kept for as long as it can be undone.
import calls { Seen }
import server/backend { Now, Staff, Tx }
import server/jobs
import server/private_rows { Private }
import /share/tables { table_of }
import ./count { Count }
import ./letters
import ./notices
import ./offer_key { OfferKey, count_of }
import ./offers
import ./plans
import ./postings
import ./seating { has_same_occupants }
import ./state { database, Accepted, Displaced, Posting, State, has_reason }
import ./warnings

// A counter whom Undo would put back. One who wasn't released was moved.
pub data Returner { name: Text, table: Int, was_released: Bool }

// `reserves` has the names of those who would be reserves again. Both lists are in table order.
pub data Undo { accept_id: Text, counters: List<Returner>, reserves: List<Text> }

export query offered(_: Staff, now: Now, db: State, count_id: Text) -> Undo? {
  planned = db.count(count_id)
  accepted = try undoable(db, count_id, now)
  var counters = List<Returner>(), reserves = List<Text>()
  for seat, displaced in accepted.displaced {
    counters.push(Returner {
      name: db.volunteer(displaced.counter_id).name,
      table: table_of(seat),
      was_released: displaced.posted_at is not none,
    })

    newcomer_id = planned.seats[seat] else panic("an Accept leaves no seat empty")
    is_mover = accepted.displaced.any((_, it) => it.counter_id == newcomer_id)
    if not is_mover { reserves.push(db.volunteer(newcomer_id).name) }
  }

  Undo { accept_id: accepted.id, counters, reserves }
}

// `seen` has the id of the Accept that the clerk's screen showed.
export mutation undo(staff: Staff, edit db: State, edit tx: Tx, count_id: Text, seen: Seen<Text>) {
  spec was = plans.seats_at(old db, count_id)
  spec latest = (old db).accepts.row(count_id)

  // It's for the Accept that was shown, within the hour, and leaves nothing to undo again.
  claim if succeeds {
    latest is some(it) and it.id == seen.value and (old tx).now < it.at + 1h
  }

  claim if succeeds { not db.accepts.has(count_id) }

  // It gives back every seat that the Accept changed, and no other changes, at any count.
  claim db.counts.differs_only_at(old db.counts, count_id)
  claim if succeeds and latest is some(it) {
    gives_back(it.displaced, was, plans.seats_at(db, count_id))
  }

  // Each released counter's place is posted as of its old date, with no reason.
  claim if succeeds and latest is some(it) {
    every _, counter in it.displaced { is_posted_again(db, count_id, counter) }
  }

  // Each counter whom it puts back at a table is warned if the count has moved since the Accept.
  claim if succeeds
      and latest is some(it)
      and (old db).counts.row(count_id) is some(earlier)
      and db.counts.row(count_id) is some(changed) {
    every _, counter in it.displaced {
      if earlier.revision != it.revision
          and notices.is_affected(earlier, changed, counter.counter_id) {
        warnings.is_warned(db, count_id, counter.counter_id)
      }
    }
  }

  // Nobody is left with an offer that they didn't make, or with a new date for one.
  claim every key: OfferKey {
    not db.offers.has(key)
      or db.offers.row(key) == (old db).offers.row(key)
      or db.offers.row(key) == (old db).ended_offers.row(key)
  }

  claim identical(db.tallies, (old db).tallies)

  // The only letters are those for one change of seats.
  claim if succeeds { plans.save(id: count_id) called }
  claim before plans.save(_, _, _, _, _, undone) { undone == latest }
  claim plans.save.calls.size <= 1 and notices.settle.calls.size <= 1
  claim if succeeds and (old db).counts.row(count_id) is some(saved) {
    db.counts.row(count_id) is some(it)
      and identical(it, Count { ..saved, seats: it.seats, excused: it.excused })
  }

  claim postings.post never called and offers.ask_again never called
  claim letters.to_clerks never called

  var planned = db.published_count(count_id, tx.now)
  accepted =
    undoable(db, count_id, tx.now) else fail calls.invalid("That Accept can no longer be undone.")
  if accepted.id != seen.value {
    fail calls.invalid("There has been another Accept since, and only the latest can be undone.")
  }

  planned.seats = seats_before(accepted, planned.seats)
  planned.excused = accepted.excused
  post_again(edit db, count_id, planned, accepted.displaced.values())
  offer_again(edit db, count_id)
  forget(edit db, count_id)
  plans.save(edit db, edit tx, staff, count_id, planned, undone: accepted)
}

spec fn gives_back(displaced: Map<Size, Displaced>, before: [Text?], after: [Text?]) -> Bool {
  after.size == before.size
    and (every seat, it in displaced { seat < after.size and after[seat] == it.counter_id })
    and every seat in 0..before.size { displaced.has(seat) or after[seat] == before[seat] }
}

fn undoable(db: State, count_id: Str, now: Moment) -> Accepted? {
  accepted = try db.accepts.get(count_id)
  if db.is_over(count_id, now) or now >= accepted.until() { return none }
  accepted
}

fn seats_before(accepted: Accepted, seats: [Text?]) -> List<Text?> {
  claim gives_back(accepted.displaced, seats, result)

  var restored: List<Text?> = seats
  for seat, displaced in accepted.displaced { restored[seat] = displaced.counter_id }
  restored
}

fn post_again(edit db: State, count_id: Str, planned: Count, counters: [Displaced]) {
  claim if succeeds {
    every it in counters { is_posted_again(db, count_id, it) }
  }

  claim every key: (Text, Text) {
    identical(db.postings.row(key), (old db).postings.row(key))
      or (key.0 == count_id and db.postings.row(key) is some(stored) and not has_reason(stored))
  }

  claim every key: OfferKey {
    (not db.offers.has(key) or db.offers.row(key) == (old db).offers.row(key))
      and (not db.ended_offers.has(key)
        or db.ended_offers.row(key) == (old db).ended_offers.row(key))
  }

  for counter in counters {
    at = counter.posted_at else continue
    _ = db.active_volunteer(counter.counter_id)
    postings.add(edit db, count_id, planned, counter.counter_id, Posting { reason: "", at })
  }
}

spec fn is_posted_again(db: State, count_id: Str, counter: Displaced) -> Bool {
  if counter.posted_at is some(at) {
    db.postings.row((count_id, counter.counter_id))
      == Private(counter.counter_id, Posting { reason: "", at })
  }
}

fn offer_again(edit db: State, count_id: Str) {
  claim every key: OfferKey {
    db.offers.row(key)
      == if count_of(key) == count_id and db.ended_offers.has(key) {
        db.ended_offers.row(key)
      } else {
        (old db).offers.row(key)
      }
  }

  keys = db.ended_offers.all().under(count_id).keys()
  for done, key in keys {
    invariant every other: OfferKey {
      db.offers.row(other)
        == if keys[..done].has(other) {
          db.ended_offers.row(other)
        } else {
          (old db).offers.row(other)
        }
    }

    db.offers.put(key, db.ended_offers.get(key) else panic("it has just been listed"))
  }
}

// ## Keeping what an Accept changed

// Saves the seats that an Accept leads to, so that it can be undone.
pub fn save_accept(edit db: State, edit tx: Tx, staff: Staff, count_id: Str, seats: List<Text?>) {
  claim identical(db.affiliations, (old db).affiliations)
  claim if succeeds { plans.seats_at(db, count_id) == seats }

  (earlier, standing) = (db.count(count_id), db.offers.all().under(count_id).to_list())
  displaced = displaced_by(db, staff, count_id, earlier.seats, seats)
  plans.save(edit db, edit tx, staff, count_id, Count { ..copy earlier, seats })
  if has_same_occupants(earlier.seats, seats) { return }
  db.accepts.put(count_id, Accepted {
    id: tx.new_id(),
    at: tx.now,
    count_ends: earlier.hours.until,
    displaced,
    excused: earlier.excused,
    revision: earlier.revision,
  })

  for (key, at) in standing {
    if not db.offers.has(key) { db.ended_offers.put(key, at) }
  }
}

fn displaced_by(
  db: State,
  staff: Staff,
  count_id: Str,
  before: [Text?],
  after: [Text?],
) -> Map<Size, Displaced> {
  claim if before.size == after.size { state.is_record_of(result, before, after) }

  var found = Map<Size, Displaced>()
  for seat, occupant in before {
    if after[seat] == occupant { continue }
    counter_id = occupant else panic("an Accept leaves empty seats empty")
    posted_at = postings.get(db, staff, count_id, counter_id)?.at
    found[seat] = Displaced { counter_id, posted_at }
  }

  found
}

// ## When Undo goes

// Call this for each change to a count.
pub fn settle(edit db: State, count_id: Str, earlier: Count, changed: Count) {
  if not has_same_occupants(earlier.seats, changed.seats) {
    forget(edit db, count_id)
    return
  }

  _ = db.accepts.update(count_id, accepted => {
    accepted.count_ends = changed.hours.until
    if changed.details.day != earlier.details.day { accepted.excused = [] }
  })
}

// Undo goes for good once someone whom the Accept seated or moved has posted their place.
pub fn settle_posting(edit db: State, count_id: Str, seat: Size) {
  if db.accepts.get(count_id)?.displaced.has(seat) == true { forget(edit db, count_id) }
}

// This runs until the server stops. Its change is what takes Undo off a screen that's left open.
pub fn keep_forgetting() {
  jobs.when_due(
    database,
    db => db.accepts.times(it => it.until),
    (db, _, id) => forget(edit db, id),
  )
}

fn forget(edit db: State, count_id: Str) {
  db.accepts.remove(count_id)
  _ = db.ended_offers.remove_range(:under(count_id))
}
