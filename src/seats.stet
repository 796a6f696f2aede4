// Seating a count.
import calls { Seen }
import extra/text_order
import server/backend { Now, Staff, Tx }
import /share/tables { max_tables, table_of, TableCount }
import ./access
import ./availability
import ./filling
import ./plans
import ./roster { Person, people }
import ./seating { has_nobody_twice, seat_of, unmixed_seat, with_seated }
import ./state { State }

// Why someone can't be given a seat.
pub type Obstacle = unmixed_table(Int) | seated_elsewhere

// Someone who has a `table` already would trade places with the seat's occupant.
pub data Candidate { person: Person, table: Int?, obstacle: Obstacle?, cannot_come: Bool }

export query plan(staff: Staff, db: State, id: Text) -> List<Person?> {
  everyone = people(db, staff)
  db.count(id).seats.map(occupant => everyone.get(try occupant))
}

// Lists reserves, then counters, then those who've said that they can't come, and then those who
// can't have the seat.
export query candidates(
  staff: Staff,
  now: Now,
  db: State,
  id: Text,
  seat: Size,
) -> List<Candidate> {
  planned = db.open_count(id, now)
  check_has_seat(planned.seats, seat)
  (affiliations, busy) =
    (access.affiliations(db, staff), availability.busy_during(db, planned, now))
  away = availability.away_during(db, planned)
  var found = List<Candidate>()
  for _, person in people(db, staff) {
    table = seat_of(planned.seats, person.id).map(from => table_of(from))
    if table == table_of(seat) or db.volunteer(person.id).is_retired { continue }
    unmixed = unmixed_seat(with_seated(planned.seats, seat, person.id), affiliations)
    obstacle: Obstacle? = if table is none and busy.has(person.id) {
      :seated_elsewhere
    } else {
      unmixed.map(at => Obstacle.unmixed_table(table_of(at)))
    }

    found.push(Candidate { person, table, obstacle, cannot_come: away.has(person.id) })
  }

  text_order.sort_by(edit found, it => it.person.name)
  found.sorted_by(it => (it.obstacle is not none, it.cannot_come, it.table is not none))
}

// Gives a seat to a volunteer, or empties it. `seen` has the ids in the plan that the clerk saw.
export mutation assign(
  staff: Staff,
  edit db: State,
  edit tx: Tx,
  id: Text,
  seen: Seen<List<Text?>>,
  seat: Size,
  volunteer_id: Text?,
) {
  claim if succeeds { plans.save(id: id) called }

  // Only that seat changes, and the newcomer's old one, which goes to whoever they replace.
  spec was = plans.seats_at(old db, id)
  claim db.counts.differs_only_at(old db.counts, id)
  claim if succeeds and has_nobody_twice(was) {
    is_now = plans.seats_at(db, id)
    is_now.size == was.size
      and seat < was.size
      and is_now[seat] == volunteer_id
      and every other in 0..was.size {
        if other != seat {
          is_now[other]
            == if was[other] is not none and was[other] == volunteer_id {
              was[seat]
            } else {
              was[other]
            }
        }
      }
  }

  var planned = db.open_count(id, tx.now)
  seen.check_unchanged(planned.seats)
  check_has_seat(planned.seats, seat)
  if volunteer_id is some(newcomer) {
    _ = db.active_volunteer(newcomer)
    planned.seats = with_seated(planned.seats, seat, newcomer)
  } else {
    planned.seats[seat] = none
  }

  plans.save(edit db, edit tx, staff, id, planned)
}

// Seats reserves wherever they fit, and returns how many.
export mutation fill(staff: Staff, edit db: State, edit tx: Tx, id: Text) -> Int {
  claim if succeeds { plans.keeps_everyone_in_place(old db, db) }
  claim if succeeds { plans.save(id: id) called }

  // It seats nobody who has retired, is needed elsewhere or has said that they can't come.
  claim db.counts.differs_only_at(old db.counts, id)
  claim if succeeds and (old db).counts.row(id) is some(saved) {
    every occupant in plans.seats_at(db, id) {
      if occupant is some(counter_id) and not saved.seats.has(counter_id) {
        availability.is_free_reserve(old db, saved, (old tx).now, counter_id)
      }
    }
  }

  var planned = db.open_count(id, tx.now)
  was_empty = planned.seats.count(it => it is none)
  reserve_ids = availability.reserve_ids(db, planned, tx.now)
  planned.seats = filling.filled(planned.seats, reserve_ids, access.affiliations(db, staff))
  plans.save(edit db, edit tx, staff, id, planned)
  was_empty - planned.seats.count(it => it is none)
}

pub type TableChange = add | remove

// A table is added or removed at the end, so that nobody's table gets a new number. `seen` has the
// number of tables that the clerk's screen showed.
export mutation change_tables(
  staff: Staff,
  edit db: State,
  edit tx: Tx,
  id: Text,
  seen: Seen<Int>,
  change: TableChange,
) {
  claim if succeeds { plans.keeps_everyone_in_place(old db, db) }
  claim if succeeds { plans.save(id: id) called }

  // The count had the tables that were shown, and gains or loses just one.
  spec had = plans.seats_at(old db, id).size / 2
  claim db.counts.differs_only_at(old db.counts, id)
  claim if succeeds {
    had == seen.value
      and plans.seats_at(db, id).size / 2 - had == if change is :add { 1 } else { -1 }
  }

  var planned = db.open_count(id, tx.now)
  current = planned.seats.size / 2
  seen.check_unchanged(current)
  tables = TableCount.of(if change is :add { current + 1 } else { current - 1 })
    else fail calls.invalid("A count has from 1 to {max_tables} tables.")
  if planned.seats.find_last_where(it => it is not none) is some(last) and table_of(last) > tables {
    fail calls.invalid("Someone is seated at Table {table_of(last)}, so it can't be removed.")
  }

  planned.seats = List.filled_by(tables * 2, seat => planned.seats.get(seat) else none)
  plans.save(edit db, edit tx, staff, id, planned)
}

fn check_has_seat(seats: [Text?], seat: Size) {
  if seat >= seats.size { fail calls.not_found("That table has been removed.") }
}
