// Lineups, which cover several posted places in one change. A lineup has a proposal for each seat
// that it releases, which says who would take that seat, whoever they offered for.
part lineups_spec

import calls { Seen }
import server/backend { Now, Staff, Tx }
import /share/places { exact_up_to }
import /share/tables { table_of }
import ./access
import ./availability
import ./count { Count }
import ./lineup_search { Shortage }
import ./matching { numbers }
import ./offer_key { reserve_of }
import ./offers
import ./plans
import ./postings
import ./proposals { Pairing, Proposal, pairing_at }
import ./roster { Person, people, person_in }
import ./seating {
  has_nobody_twice, has_only_mixed_tables, partner_at, seat_of, seats_nobody_twice, unmixed_seat,
}
import ./state { State }
import ./undoing

// Each list has the oldest posting first.
pub data Lineup { proposals: List<Proposal>, released: List<Person>, uncovered: List<Person> }

// `may_fall_short` says that too many places are posted to be sure that these are the best.
pub data Suggestions { lineups: List<Lineup>, may_fall_short: Bool }

export query suggested(staff: Staff, now: Now, db: State, count_id: Text) -> Suggestions {
  claim if succeeds and db.counts.row(count_id) is some(saved) {
    every lineup in result.lineups {
      is_sound(
        lineup.proposals,
        plan_after(saved.seats, lineup.proposals),
        db,
        count_id,
        saved,
        now,
      )
    }
  }

  claim if succeeds {
    every lineup in result.lineups { lineup.names_whom_it_releases() }
  }

  planned = db.count(count_id)
  if planned.is_over(now) { return Suggestions { lineups: [], may_fall_short: false } }
  (shortage, everyone) = (shortage_at(db, staff, count_id, planned, now), people(db, staff))
  lineups = shortage.best_plans().map(plan => described(shortage, plan, everyone))
  for lineup in lineups {
    _ = checked_plan(db, staff, count_id, planned, lineup.proposals, now) catch _ {
      panic("the search only proposes what can be accepted")
    }
  }

  Suggestions { lineups, may_fall_short: shortage.posted.size > exact_up_to }
}

// The lineup only has to be sound still, and not the best, so a newer offer doesn't stop it.
export mutation accept(
  staff: Staff,
  edit db: State,
  edit tx: Tx,
  count_id: Text,
  seen: Seen<List<Proposal>>,
) {
  // It's all one change, so nobody is told twice.
  claim if succeeds { plans.save(id: count_id) called }
  claim plans.save.calls.size <= 1

  claim db.counts.differs_only_at(old db.counts, count_id)
  claim if succeeds {
    (old db).counts.row(count_id) is some(saved)
      and is_sound(seen.value, plans.seats_at(db, count_id), old db, count_id, saved, (old tx).now)
  }

  // Nobody loses their seat but the counters whom it releases, and none of those keeps one.
  spec was = plans.seats_at(old db, count_id)
  claim if succeeds and has_nobody_twice(was) {
    every occupant in was {
      if occupant is some(id) {
        plans.seats_at(db, count_id).has(id) == not seen.value.any(it => it.counter_id == id)
      }
    }
  }

  planned = db.published_count(count_id, tx.now)
  seats = checked_plan(db, staff, count_id, planned, seen.value, tx.now)
  prove if has_nobody_twice(planned.seats) {
    every it in seen.value { not seats.has(it.counter_id) }
  }

  undoing.save_accept(edit db, edit tx, staff, count_id, seats)
}

// ## Asking the search

fn shortage_at(db: State, staff: Staff, count_id: Str, planned: Count, now: Moment) -> Shortage {
  counter_ids = postings.posted_ids(db, count_id).sorted_by(id => {
    postings.get(db, staff, count_id, id)?.at else panic("it has just been listed")
  })

  busy = availability.busy_during(db, planned, now)
  in_order = db.offers.all().under(count_id).to_list().sorted_by(((_, at)) => at)
  reserve_ids =
    Set.of(in_order.map(((key, _)) => Text(reserve_of(key)))).keys().filter(id => not busy.has(id))
  Shortage {
    seats: planned.seats,
    posted: counter_ids.map(
      id => seat_of(planned.seats, id) else panic("a posted place is still its counter's")
    ),
    offered_for: offered_for(db, count_id, reserve_ids, counter_ids),
    reserve_ids,
    affiliations: access.affiliations(db, staff),
  }
}

// For each reserve, the positions of the counters whose places they've offered to cover.
fn offered_for(
  db: State,
  count_id: Str,
  reserve_ids: [Text],
  counter_ids: [Text],
) -> List<List<Size>> {
  reserve_ids.map(id => {
    numbers(counter_ids.size)
      .filter(place => offers.made_at(db, count_id, counter_ids[place], id) is not none)
  })
}

fn described(shortage: Shortage, plan: [Text?], everyone: Map<Text, Person>) -> Lineup {
  claim result.names_whom_it_releases()

  var lineup = Lineup { proposals: [], released: [], uncovered: [] }
  for seat in shortage.posted {
    invariant lineup.names_whom_it_releases()

    counter = person_in(everyone, shortage.seats[seat] else panic("a posted seat is filled"))
    if plan[seat] == counter.id {
      lineup.uncovered.push(counter)
      continue
    }

    newcomer = pairing_at(plan, seat, everyone)
    lineup.proposals.push(match seat_of(shortage.seats, newcomer.person.id) {
      some(from) => Proposal {
        counter_id: counter.id,
        reserve: pairing_at(plan, from, everyone),
        mover: newcomer,
      }
      none => Proposal { counter_id: counter.id, reserve: newcomer, mover: none }
    })

    lineup.released.push(counter)
  }

  lineup
}

// ## Checking a lineup

// Returns the plan that a lineup leads to, or says why it can't be made as things stand.
fn checked_plan(
  db: State,
  staff: Staff,
  count_id: Str,
  planned: Count,
  shown: [Proposal],
  now: Moment,
) -> List<Text?> {
  claim if succeeds {
    result == plan_after(planned.seats, shown)
      and is_sound(shown, result, db, count_id, planned, now)
  }

  if not shown.all(it => db.postings.has((count_id, it.counter_id))) {
    fail calls.invalid("A place in that lineup no longer needs cover.")
  }

  busy = availability.busy_during(db, planned, now)
  if shown.any(it => busy.has(it.reserve.person.id)) {
    fail calls.invalid("A reserve in that lineup has been seated elsewhere.")
  }

  if shown.any(it => it.mover is some(mover) and db.postings.has((count_id, mover.person.id))) {
    fail calls.invalid("Someone whom that lineup moves has posted their own place.")
  }

  if covering_reserves(db, count_id, shown) is none {
    fail calls.invalid("An offer that the lineup needs has been withdrawn, or ended by a new time.")
  }

  seats = plan_after(planned.seats, shown)
  if not shown.all(it => is_as_shown(it, planned.seats, seats))
      or not seats_nobody_twice(seats)
      or unmixed_seat(seats, access.affiliations(db, staff)) is not none {
    fail calls.invalid("The tables have changed since you saw that lineup. Look again.")
  }

  seats
}

// Returns a different one of the lineup's reserves for each released counter, who has offered for
// that place. Any such matching will do, so a lineup outlasts an offer that it can do without.
fn covering_reserves(db: State, count_id: Str, shown: [Proposal]) -> List<Text>? {
  claim if result is some(covering) { is_cover(covering, shown, db, count_id) }

  (reserve_ids, all) = (shown.map(it => it.reserve.person.id), numbers(shown.size))
  places = offered_for(db, count_id, reserve_ids, shown.map(it => it.counter_id))
  covering =
    matching.matched(all, all, places, shown.size).filter_map(it => some(copy reserve_ids[try it]))
  if covering.size != shown.size { return none }
  for i, id in covering {
    is_own = reserve_ids.has(id) and not covering[..i].has(id)
    if not is_own or offers.made_at(db, count_id, shown[i].counter_id, id) is none { return none }
  }

  covering
}

fn plan_after(seats: [Text?], shown: [Proposal]) -> List<Text?> {
  seats.map(occupant => successor(occupant, shown))
}

fn successor(occupant: Text?, shown: [Proposal]) -> Text? {
  for it in shown {
    if occupant == it.counter_id { return it.mover?.person.id else it.reserve.person.id }
    if it.mover is some(mover) and occupant == mover.person.id { return it.reserve.person.id }
  }

  occupant
}

fn is_as_shown(proposal: Proposal, before: [Text?], after: [Text?]) -> Bool {
  seat = seat_of(before, proposal.counter_id) else return false
  mover = proposal.mover else return sits_at(proposal.reserve, after, seat)
  from = seat_of(before, mover.person.id) else return false
  table_of(from) != table_of(seat)
    and sits_at(mover, after, seat)
    and sits_at(proposal.reserve, after, from)
}

fn sits_at(pairing: Pairing, seats: [Text?], seat: Size) -> Bool {
  seats[seat] == pairing.person.id
    and pairing.table == table_of(seat)
    and pairing.partner?.id == partner_at(seats, seat)
}
