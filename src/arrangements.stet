// The ways to fill a posted place. A reserve either takes it directly, or takes the seat of one
// other counter, who moves over to it.
import /share/tables { table_of }
import ./seating {
  Affiliations, has_nobody_twice, has_only_mixed_tables, may_share, partner_at, seat_of,
}

// `mover_seat` is where the counter who changes tables sits now. A direct substitution has none.
pub data Arrangement { reserve_id: Text, mover_seat: Size? = none }

// A posted place, in the plan as it stands. `posted` has everyone who has posted their place, since
// it's no use moving someone who can't come either.
pub data Vacancy { seats: List<Text?>, seat: Size, posted: List<Text>, affiliations: Affiliations }
  where seat < seats.size

// A mover comes from another table, and is someone who will be there.
fn Vacancy.can_move_from(self, seat: Size) -> Bool {
  // The search's claims rest on this, and would pass if it let nobody move.
  claim result
    == (seat < @seats.size
      and table_of(seat) != table_of(@seat)
      and @seats[seat] is not none
      and every id in @posted { @seats[seat] != id })

  seat < @seats.size
    and seat / 2 != @seat / 2
    and @seats[seat] is some(mover)
    and not @posted.has(mover)
}

spec fn Vacancy.is_acceptable(self, seats: [Text?]) -> Bool {
  has_only_mixed_tables(seats, @affiliations) and has_nobody_twice(seats)
}

// Returns the plan once the arrangement has been made.
pub fn Vacancy.filled_by(self, arrangement: Arrangement) -> List<Text?> {
  require (arrangement.mover_seat else @seat) < @seats.size
  spec reserve_seat = arrangement.mover_seat else @seat
  claim result.size == @seats.size and result[reserve_seat] == arrangement.reserve_id
  claim if reserve_seat != @seat { result[@seat] == @seats[reserve_seat] }
  claim every other in 0..@seats.size {
    if other != @seat and other != reserve_seat { result[other] == @seats[other] }
  }

  var seats = copy @seats
  if arrangement.mover_seat is some(from) { seats[@seat] = @seats[from] }
  seats[arrangement.mover_seat else @seat] = arrangement.reserve_id
  seats
}

// This looks only at the one or two tables that change. The claim says that's enough.
pub fn Vacancy.works(self, arrangement: Arrangement) -> Bool {
  claim if @is_acceptable(@seats) {
    result
      == (seat_of(@seats, arrangement.reserve_id) is none
        and (arrangement.mover_seat is none or @can_move_from(arrangement.mover_seat else 0))
        and @is_acceptable(@filled_by(arrangement)))
  }

  // Covering for one counter releases that one, and never costs another their seat.
  claim if result and has_nobody_twice(@seats) {
    every seat in 0..@seats.size {
      if @seats[seat] is not none { @filled_by(arrangement).has(@seats[seat]) == (seat != @seat) }
    }
  }

  // Nobody who can't come is sent to fill another's place.
  claim if result and arrangement.mover_seat is some(mover_seat) {
    every id in @posted { @seats[mover_seat] != id }
  }

  seat_of(@seats, arrangement.reserve_id) is none and @fits(arrangement)
}

fn Vacancy.fits(self, arrangement: Arrangement) -> Bool {
  from = arrangement.mover_seat else return @suits(@seat, arrangement.reserve_id)
  @can_move_from(from) and @suits(@seat, @seats[from]) and @suits(from, arrangement.reserve_id)
}

fn Vacancy.suits(self, seat: Size, newcomer: Text?) -> Bool {
  may_share(@affiliations, newcomer, partner_at(@seats, seat))
}

// Lists the ways to use one reserve's offer, best first.
pub fn Vacancy.arrangements(self, reserve_id: Text) -> List<Arrangement> {
  // Whatever is listed works, and is for this reserve.
  claim every listed in result { @works(listed) and listed.reserve_id == reserve_id }

  // Nobody is moved for a reserve who fits directly. For any other, no move is missed.
  claim if @works(Arrangement { reserve_id }) {
    result == [Arrangement { reserve_id }]
  } else {
    every from in 0..@seats.size {
      move = Arrangement { reserve_id, mover_seat: from }
      if @works(move) { result.has(move) }
    }
  }

  // The mover from the nearer table comes first.
  claim every j in 0..result.size {
    every i in 0..j {
      result[i].mover_seat is some(first)
        and result[j].mover_seat is some(second)
        and (table_of(first) - table_of(@seat)).abs() <= (table_of(second) - table_of(@seat)).abs()
    }
  }

  if seat_of(@seats, reserve_id) is not none { return [] }
  direct = Arrangement { reserve_id }
  if @fits(direct) { return [direct] }
  candidates = List.filled_by(@seats.size, from => Arrangement { reserve_id, mover_seat: from })
  candidates.filter(move => @fits(move)).sorted_by(move => @tables_walked(move))
}

fn Vacancy.tables_walked(self, arrangement: Arrangement) -> Int {
  ((arrangement.mover_seat else @seat) / 2 - @seat / 2).abs()
}
