// What the claims about lineups are written in terms of. None of this is built.
part of lineups

import ./availability

// The lineup can be made as things stand, and `after` is the plan that it leads to.
spec fn is_sound(
  shown: [Proposal],
  after: [Text?],
  db: State,
  count_id: Str,
  planned: Count,
  now: Moment,
) -> Bool {
  changes_what_it_shows(shown, planned.seats, after)
    and uses_who_can_come(shown, db, count_id, planned, now)
    and (any covering: List<Text> { is_cover(covering, shown, db, count_id) })
    and has_only_mixed_tables(after, state.read_affiliations(db.affiliations))
    and has_nobody_twice(after)
}

spec fn Lineup.names_whom_it_releases(self) -> Bool {
  @released.size == @proposals.size
    and every i in 0..@released.size { @released[i].id == @proposals[i].counter_id }
}

// Everyone whom it seats gets the table and the partner that it shows, and no other seat changes.
spec fn changes_what_it_shows(shown: [Proposal], before: [Text?], after: [Text?]) -> Bool {
  after.size == before.size
    and (every it in shown { is_made(it, before, after) })
    and every seat in 0..before.size {
      after[seat] == before[seat] or any it in shown {
        before[seat] == it.counter_id
          or (it.mover is some(mover) and before[seat] == mover.person.id)
      }
    }
}

// The released seat goes to the reserve, or to a mover from another table, whose seat they get.
spec fn is_made(proposal: Proposal, before: [Text?], after: [Text?]) -> Bool {
  any seat in 0..before.size {
    before[seat] == proposal.counter_id and match proposal.mover {
      none => proposal.reserve.describes(after, seat)
      some(mover) => mover.describes(after, seat) and any from in 0..before.size {
        before[from] == mover.person.id
          and from / 2 != seat / 2
          and proposal.reserve.describes(after, from)
      }
    }
  }
}

// It releases only those who have posted, moves none of them, and brings in only those who are
// free.
spec fn uses_who_can_come(
  shown: [Proposal],
  db: State,
  count_id: Str,
  planned: Count,
  now: Moment,
) -> Bool {
  every it in shown {
    db.postings.has((count_id, it.counter_id))
      and not availability.is_busy(db, planned, now, it.reserve.person.id)
      and if it.mover is some(mover) { not db.postings.has((count_id, mover.person.id)) }
  }
}

// `covering` has a different one of the lineup's reserves for each released counter, with an offer
// for that place.
spec fn is_cover(covering: [Text], shown: [Proposal], db: State, count_id: Str) -> Bool {
  covering.size == shown.size and every i in 0..shown.size {
    (any it in shown { it.reserve.person.id == covering[i] })
      and offers.has_offered(db, count_id, shown[i].counter_id, covering[i])
      and every j in 0..i { covering[j] != covering[i] }
  }
}
