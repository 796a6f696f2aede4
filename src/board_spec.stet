// What the claims about the board are written in terms of. None of this is built.
part of board

import ./availability

// A posted place shows every offer that stands, best first, each with its best arrangement.
spec fn PostedPlace.is_true_to(
  self,
  db: State,
  count_id: Str,
  planned: Count,
  now: Moment,
) -> Bool {
  counter_id = @counter.person.id
  vacancy = vacancy_of(db, count_id, planned, counter_id) else return false
  @counter.describes(planned.seats, vacancy.seat)
    and (every offer in @offers { offer.shows_best(vacancy) })
    and (every id: Text {
      @offers.any(it => it.reserve.id == id)
        == (offers.has_offered(db, count_id, counter_id, id)
          and not availability.is_busy(db, planned, now, id))
    })
    and every j in 0..@offers.size {
      every i in 0..j { @offers[i].may_precede(@offers[j], db, count_id, counter_id) }
    }
}

spec fn vacancy_of(db: State, count_id: Str, planned: Count, counter_id: Str) -> Vacancy? {
  Vacancy {
    seats: planned.seats,
    seat: try seat_of(planned.seats, counter_id),
    posted: postings.posted_ids(db, count_id),
    affiliations: state.read_affiliations(db.affiliations),
  }
}

// Direct substitutions come first, then moves, then the rest. Among equals, the earlier offer does.
spec fn Offer.may_precede(self, next: Offer, db: State, count_id: Str, counter_id: Str) -> Bool {
  match (@fit, next.fit) {
    (:direct, :with_move | :unusable) | (:with_move, :unusable) => true
    _ => @fit == next.fit
      and offers.made_at(db, count_id, counter_id, @reserve.id) is some(made)
      and offers.made_at(db, count_id, counter_id, next.reserve.id) is some(next_made)
      and made <= next_made
  }
}

// An offer has the first arrangement that the search finds, and says whether there are more.
spec fn Offer.shows_best(self, vacancy: Vacancy) -> Bool {
  found = vacancy.arrangements(@reserve.id)
  fits_directly = vacancy.works(Arrangement { reserve_id: @reserve.id })
  (@best is none) == found.is_empty()
    and (if @best is some(best) { best.describes(vacancy, found[0]) })
    and @has_other_moves == (found.size > 1)
    and (@fit is :direct) == fits_directly
    and (@fit is :unusable) == found.is_empty()
}

// There's a proposal for each arrangement that the search finds, in the search's order.
spec fn show_search(shown: [Proposal], vacancy: Vacancy, reserve_id: Text) -> Bool {
  found = vacancy.arrangements(reserve_id)
  shown.size == found.size and every i in 0..found.size { shown[i].describes(vacancy, found[i]) }
}
