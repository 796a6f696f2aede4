// What the claims about the board are written in terms of. None of this is built.
part of board

// ## What the clerk is shown

// A posted place shows every offer that stands, best first, each with all that it allows.
spec fn PostedPlace.is_true_to(
  self,
  db: State,
  count_id: Str,
  planned: Count,
  now: Moment,
) -> Bool {
  counter_id = @counter.person.id
  seat = seat_of(planned.seats, counter_id) else return false
  vacancy = Vacancy {
    seats: planned.seats,
    seat,
    posted: postings.posted_ids(db, count_id),
    affiliations: state.read_affiliations(db.affiliations),
  }

  @counter.describes(planned.seats, seat)
    and (every offer in @offers { offer.shows_search(vacancy) })
    and (every id: Text {
      @offers.any(it => it.reserve.id == id)
        == (db.offers.has((count_id, counter_id, id)) and not plans.is_busy(db, planned, now, id))
    })
    and every j in 0..@offers.size {
      every i in 0..j { @offers[i].may_precede(@offers[j], db, count_id, counter_id) }
    }
}

// Direct substitutions come first, then moves, then the rest. Among equals, the earlier offer does.
spec fn Offer.may_precede(self, next: Offer, db: State, count_id: Str, counter_id: Str) -> Bool {
  match (@fit, next.fit) {
    (:direct, :with_move | :unusable) | (:with_move, :unusable) => true
    _ => @fit == next.fit
      and db.offers.row((count_id, counter_id, @reserve.id)) is some(made)
      and db.offers.row((count_id, counter_id, next.reserve.id)) is some(next_made)
      and made <= next_made
  }
}

// An offer has a proposal for each arrangement that the search finds, in the search's order.
spec fn Offer.shows_search(self, vacancy: Vacancy) -> Bool {
  found = vacancy.arrangements(@reserve.id)
  fits_directly = vacancy.works(Arrangement { reserve_id: @reserve.id })
  @proposals.size == found.size
    and (every i in 0..found.size { @proposals[i].describes(vacancy, found[i]) })
    and (@fit is :direct) == fits_directly
    and (@fit is :unusable) == found.is_empty()
}

spec fn Proposal.describes(self, vacancy: Vacancy, arrangement: Arrangement) -> Bool {
  if (arrangement.mover_seat else vacancy.seat) >= vacancy.seats.size { return false }
  seats = vacancy.filled_by(arrangement)
  vacancy.seats[vacancy.seat] == @counter_id
    and @reserve.describes(seats, arrangement.mover_seat else vacancy.seat)
    and match @mover {
      none => arrangement.mover_seat is none
      some(mover) => arrangement.mover_seat is not none and mover.describes(seats, vacancy.seat)
    }
}

spec fn Pairing.describes(self, seats: [Text?], seat: Int) -> Bool {
  across = if seat % 2 == 0 { seat + 1 } else { seat - 1 }
  0 <= seat < seats.size
    and seats[seat] == @person.id
    and @table == seat / 2 + 1
    and @partner?.id == if across < seats.size { seats[across] } else { none }
}

// ## What Accept saves

// The seats that accepting this leads to, going only by the people whom it names.
spec fn Proposal.turns(self, before: [Text?], after: [Text?]) -> Bool {
  after.size == before.size and every seat in 0..before.size {
    if before[seat] == @counter_id {
      after[seat] == (@mover?.person.id else @reserve.person.id)
    } else if @mover is some(mover) and before[seat] == mover.person.id {
      after[seat] == @reserve.person.id
    } else {
      after[seat] == before[seat]
    }
  }
}

spec fn Pairing.is_in(self, seats: [Text?]) -> Bool {
  any seat in 0..seats.size { @describes(seats, seat) }
}
