// What the claims about proposals are written in terms of. None of this is built, and it shares no
// code with `pairing_at`, so that one slip can't change both.
part of proposals

pub spec fn Pairing.describes(self, seats: [Text?], seat: Int) -> Bool {
  across = if seat % 2 == 0 { seat + 1 } else { seat - 1 }
  0 <= seat < seats.size
    and seats[seat] == @person.id
    and @table == seat / 2 + 1
    and @partner?.id == if across < seats.size { seats[across] } else { none }
}

pub spec fn Pairing.is_in(self, seats: [Text?]) -> Bool {
  any seat in 0..seats.size { @describes(seats, seat) }
}

pub spec fn Proposal.describes(self, vacancy: Vacancy, arrangement: Arrangement) -> Bool {
  if (arrangement.mover_seat else vacancy.seat) >= vacancy.seats.size { return false }
  seats = vacancy.filled_by(arrangement)
  vacancy.seats[vacancy.seat] == @counter_id
    and @reserve.describes(seats, arrangement.mover_seat else vacancy.seat)
    and match @mover {
      none => arrangement.mover_seat is none
      some(mover) => arrangement.mover_seat is not none and mover.describes(seats, vacancy.seat)
    }
}

// The seats that accepting this leads to, going only by the people whom it names.
pub spec fn Proposal.turns(self, before: [Text?], after: [Text?]) -> Bool {
  after.size == before.size and every seat in 0..before.size {
    if before[seat] == @counter_id {
      after[seat] == (@mover?.person.id else @reserve.person.id)
    } else if @mover is some(mover) and before[seat] == mover.person.id {
      after[seat] == @reserve.person.id
    } else {
      after[seat] == before[seat]
    }
  }
}
