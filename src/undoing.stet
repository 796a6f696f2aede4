// Undoing a count's latest Accept. What that changed is kept for as long as it can be undone.
import calls { Seen }
import server/backend { Now, Staff, Tx }
import server/jobs
import ./access
import ./count { Count }
import ./plans
import ./postings
import ./seating { has_same_occupants, table_of }
import ./state { database, Accepted, Displaced, Posting, State }

// A counter whom Undo would put back. One who wasn't released was moved.
pub data Returner { name: Text, table: Int, was_released: Bool }

// `reserves` has the names of those who would be reserves again. Both lists are in table order.
pub data Undo { accept_id: Text, counters: List<Returner>, reserves: List<Text> }

export query offered(_: Staff, now: Now, db: State, count_id: Text) -> Undo? {
  planned = db.count(count_id)
  accepted = try undoable(db, count_id, now)
  var counters = List<Returner>(), reserves = List<Text>()
  for seat, displaced in accepted.displaced {
    counters.push(Returner {
      name: db.volunteer(displaced.counter_id).name,
      table: table_of(seat),
      was_released: displaced.posted_at is not none,
    })

    newcomer_id = planned.seats[seat] else panic("an Accept leaves no seat empty")
    is_mover = accepted.displaced.any((_, it) => it.counter_id == newcomer_id)
    if not is_mover { reserves.push(db.volunteer(newcomer_id).name) }
  }

  Undo { accept_id: accepted.id, counters, reserves }
}

// `seen` has the id of the Accept that the clerk's screen showed.
export mutation undo(staff: Staff, edit db: State, edit tx: Tx, count_id: Text, seen: Seen<Text>) {
  var planned = db.published_count(count_id, tx.now)
  accepted =
    undoable(db, count_id, tx.now) else fail calls.invalid("That Accept can no longer be undone.")
  if accepted.id != seen.value {
    fail calls.invalid("There has been another Accept since, and only the latest can be undone.")
  }

  planned.seats = seats_before(accepted, planned.seats)
  planned.excused = accepted.excused
  for _, displaced in accepted.displaced {
    at = displaced.posted_at else continue
    _ = db.active_volunteer(displaced.counter_id)
    postings.add(edit db, count_id, planned, displaced.counter_id, Posting { reason: "", at })
  }

  for (key, at) in db.ended_offers.all().under(count_id).to_list() { db.offers.put(key, at) }
  forget(edit db, count_id)
  plans.save(edit db, edit tx, staff, count_id, planned, is_undo: true)
}

fn undoable(db: State, count_id: Str, now: Moment) -> Accepted? {
  accepted = try db.accepts.get(count_id)
  if db.is_over(count_id, now) or now >= accepted.until() { return none }
  accepted
}

fn seats_before(accepted: Accepted, seats: [Text?]) -> List<Text?> {
  var restored: List<Text?> = seats
  for seat, displaced in accepted.displaced { restored[seat] = displaced.counter_id }
  restored
}

// ## Keeping what an Accept changed

// Saves the seats that an Accept leads to, so that it can be undone.
pub fn save_accept(edit db: State, edit tx: Tx, staff: Staff, count_id: Str, seats: List<Text?>) {
  (earlier, standing) = (db.count(count_id), db.offers.all().under(count_id).to_list())
  displaced = displaced_by(db, staff, count_id, earlier.seats, seats)
  plans.save(edit db, edit tx, staff, count_id, Count { ..copy earlier, seats })
  if displaced.is_empty() { return }
  db.accepts.put(count_id, Accepted {
    id: tx.new_id(),
    at: tx.now,
    count_ends: earlier.hours.until,
    displaced,
    excused: earlier.excused,
  })

  for (key, at) in standing {
    if not db.offers.has(key) { db.ended_offers.put(key, at) }
  }
}

fn displaced_by(
  db: State,
  staff: Staff,
  count_id: Str,
  before: [Text?],
  after: [Text?],
) -> Map<Size, Displaced> {
  var found = Map<Size, Displaced>()
  for seat, occupant in before {
    if after[seat] == occupant { continue }
    counter_id = occupant else panic("an Accept leaves empty seats empty")
    posted_at =
      db.postings.get((count_id, counter_id)).map(it => access.open_as_clerk(staff, it).at)
    found[seat] = Displaced { counter_id, posted_at }
  }

  found
}

// ## When Undo goes

// Call this for each change to a count.
pub fn settle(edit db: State, count_id: Str, earlier: Count, changed: Count) {
  if not has_same_occupants(earlier.seats, changed.seats) {
    forget(edit db, count_id)
    return
  }

  _ = db.accepts.update(count_id, accepted => {
    accepted.count_ends = changed.hours.until
    if changed.details.day != earlier.details.day { accepted.excused = [] }
  })
}

// Undo goes for good once someone whom the Accept seated or moved has posted their place.
pub fn settle_posting(edit db: State, count_id: Str, seat: Size) {
  if db.accepts.get(count_id)?.displaced.has(seat) == true { forget(edit db, count_id) }
}

// This runs until the server stops. Its change is what takes Undo off a screen that's left open.
pub fn keep_forgetting() {
  jobs.when_due(
    database,
    db => db.accepts.times(it => it.until),
    (db, _, id) => forget(edit db, id),
  )
}

fn forget(edit db: State, count_id: Str) {
  db.accepts.remove(count_id)
  _ = db.ended_offers.remove_range(:under(count_id))
}
