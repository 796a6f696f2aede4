// The substitute board as a clerk sees it: each posted place, and how each offer could fill it.
part board_spec

import calls { Seen }
import extra/text_order
import server/backend { Now, Staff, Tx }
import /share/places { any_place }
import ./access
import ./arrangements { Arrangement, Vacancy }
import ./availability
import ./count { Count }
import ./offers
import ./plans
import ./postings
import ./proposals { Pairing, Proposal, pairing_at }
import ./roster { Person, people, person_in }
import ./seating { has_nobody_twice, may_share, seat_of }
import ./state { State }
import ./undoing

pub type Fit = direct | with_move | unusable

// `best` is none for an offer that's unusable. There can be a move for nearly every counter, so the
// others wait until the clerk asks `proposals` for them. If it isn't by name, it's for any place.
pub data Offer {
  reserve: Person,
  fit: Fit,
  best: Proposal?,
  has_other_moves: Bool,
  is_by_name: Bool,
}

// A reserve who hasn't offered, and how they'd fit if they did.
pub data Lead { reserve: Person, fit: Fit }

// `offers` and `leads` have the best first.
pub data PostedPlace {
  counter: Pairing,
  reason: Text,
  posted_at: Moment,
  offers: List<Offer>,
  leads: List<Lead>,
}

// Someone who has said that they can't come isn't asked to cover, but may still phone and offer.
pub data Caller { person: Person, cannot_come: Bool }

// Those who have offered for any place, earliest first, and those who could, by name.
pub data AnyPlace { offered: List<Person>, could_offer: List<Caller> }

// A posted place, with what's needed to put names to its arrangements.
type PlaceToCover {
  counter_id: Text,
  vacancy: Vacancy,
  offered: List<Text>,
  offered_by_name: List<Text>,
  everyone: Map<Text, Person>,
}
  claim @vacancy.seats[@vacancy.seat] == @counter_id
  claim every id, person in @everyone { person.id == id }

export query posted(staff: Staff, now: Now, db: State, count_id: Text) -> List<PostedPlace> {
  claim if succeeds and db.counts.row(count_id) is some(saved) and not saved.is_over(now) {
    every id: Text {
      result.any(place => place.counter.person.id == id) == db.postings.has((count_id, id))
    }
  }

  claim if succeeds and db.counts.row(count_id) is some(saved) {
    every place in result { place.is_true_to(db, count_id, saved, now) }
  }

  planned = db.count(count_id)
  if planned.is_over(now) { return [] }
  reserve_ids = availability.reserve_ids(db, planned, now)
  places = postings.posted_ids(db, count_id)
    .map(counter_id => posted_place(db, staff, count_id, planned, counter_id, reserve_ids, now))
  places.sorted_by(place => place.posted_at)
}

fn posted_place(
  db: State,
  staff: Staff,
  count_id: Str,
  planned: Count,
  counter_id: Text,
  reserve_ids: [Text],
  now: Moment,
) -> PostedPlace {
  claim if succeeds { result.counter.person.id == counter_id }
  claim if succeeds { result.is_true_to(db, count_id, planned, now) }

  place = PlaceToCover(db, staff, count_id, planned, counter_id, now)
  posting = postings.get(db, staff, count_id, counter_id) else panic("the place is posted")
  PostedPlace {
    counter: pairing_at(planned.seats, place.vacancy.seat, place.everyone),
    reason: posting.reason,
    posted_at: posting.at,
    offers: place.ranked(place.offered),
    leads: place.leads(reserve_ids),
  }
}

export query for_any_place(staff: Staff, now: Now, db: State, count_id: Text) -> AnyPlace {
  planned = db.count(count_id)
  if planned.is_over(now) { return AnyPlace { offered: [], could_offer: [] } }
  (busy, away) = (availability.busy_during(db, planned, now), availability.away_during(db, planned))
  (offered, everyone) = (offers.standing(db, count_id, any_place, busy), people(db, staff))
  var could_offer = db.active_ids()
    .filter(id => not busy.has(id) and not offered.has(id))
    .map(id => Caller { person: person_in(everyone, id), cannot_come: away.has(id) })
  text_order.sort_by(edit could_offer, it => it.person.name)
  AnyPlace { offered: offered.map(id => person_in(everyone, id)), could_offer }
}

// Every way to use one offer, best first. There are none once the offer has ended.
export query proposals(
  staff: Staff,
  now: Now,
  db: State,
  count_id: Text,
  counter_id: Text,
  reserve_id: Text,
) -> List<Proposal> {
  claim if succeeds and db.counts.row(count_id) is some(saved) {
    if saved.is_over(now)
        or not db.postings.has((count_id, counter_id))
        or not offers.has_offered(db, count_id, counter_id, reserve_id)
        or availability.is_busy(db, saved, now, reserve_id) {
      result.is_empty()
    } else {
      vacancy_of(db, count_id, saved, counter_id) is some(vacancy)
        and show_search(result, vacancy, reserve_id)
    }
  }

  planned = db.count(count_id)
  if planned.is_over(now) or not db.postings.has((count_id, counter_id)) { return [] }
  place = PlaceToCover(db, staff, count_id, planned, counter_id, now)
  if not place.offered.has(reserve_id) { return [] }
  place.vacancy.arrangements(reserve_id).map(it => place.proposal(it))
}

// The arrangements are worked out again, so the browser can only choose among those that work now.
export mutation accept(
  staff: Staff,
  edit db: State,
  edit tx: Tx,
  count_id: Text,
  seen: Seen<Proposal>,
) {
  spec shown = seen.value
  spec was = plans.seats_at(old db, count_id)

  claim if succeeds { plans.save(id: count_id) called }

  // It only takes up an offer that was made for a posted place, by name or as any place.
  claim if succeeds {
    (old db).postings.has((count_id, shown.counter_id))
      and offers.has_offered(old db, count_id, shown.counter_id, shown.reserve.person.id)
  }

  // It changes just the seats that the proposal names, and no other count.
  claim db.counts.differs_only_at(old db.counts, count_id)
  claim if succeeds and has_nobody_twice(was) { shown.turns(was, plans.seats_at(db, count_id)) }

  // The reserve and the mover get the tables and the partners that the clerk saw.
  claim if succeeds { shown.reserve.is_in(plans.seats_at(db, count_id)) }
  claim if succeeds and shown.mover is some(mover) { mover.is_in(plans.seats_at(db, count_id)) }

  // The counter is released, and nobody else loses their seat.
  claim if succeeds and has_nobody_twice(was) {
    every id: Text {
      plans.seats_at(db, count_id).has(id)
        == (id == shown.reserve.person.id or (was.has(id) and id != shown.counter_id))
    }
  }

  // A mover changes tables, can come, and makes way for a reserve who couldn't have sat straight
  // down.
  claim if succeeds and has_nobody_twice(was) and shown.mover is some(mover) {
    mover.table != shown.reserve.table
      and not (old db).postings.has((count_id, mover.person.id))
      and mover.partner is some(partner)
      and not may_share(
        state.read_affiliations(db.affiliations),
        shown.reserve.person.id,
        partner.id,
      )
  }

  planned = db.published_count(count_id, tx.now)
  Proposal { counter_id, reserve, .. } = seen.value
  if not db.postings.has((count_id, counter_id)) {
    fail calls.invalid("That place no longer needs cover.")
  }

  place = PlaceToCover(db, staff, count_id, planned, counter_id, tx.now)
  if not place.offered.has(reserve.person.id) {
    fail calls.invalid(
      "That offer has been withdrawn or ended by a new time, or its reserve has been seated elsewhere."
    )
  }

  arrangement = place.vacancy.arrangements(reserve.person.id)
      .first_where(it => place.proposal(it) == seen.value)
    else fail calls.invalid("The tables have changed since you saw that arrangement. Look again.")
  seats = place.vacancy.filled_by(arrangement)
  undoing.save_accept(edit db, edit tx, staff, count_id, seats)
}

fn PlaceToCover.new(
  db: State,
  staff: Staff,
  count_id: Str,
  planned: Count,
  counter_id: Str,
  now: Moment,
) -> PlaceToCover {
  vacancy = Vacancy {
    seats: planned.seats,
    seat: seat_of(planned.seats, counter_id) else panic("a posted place is still its counter's"),
    posted: postings.posted_ids(db, count_id),
    affiliations: access.affiliations(db, staff),
  }

  offered = offers.standing(db, count_id, counter_id, availability.busy_during(db, planned, now))
  offered_by_name = offered.filter(id => db.offers.has((count_id, counter_id, id)))
  PlaceToCover { counter_id, vacancy, offered, offered_by_name, everyone: people(db, staff) }
}

// Those who fit directly come first, and those who can't be used come last. Equals keep their
// order.
fn PlaceToCover.ranked(self, reserve_ids: [Text]) -> List<Offer> {
  claim every offer in result { offer.shows_best(@vacancy) }
  claim every id: Text { result.any(it => it.reserve.id == id) == reserve_ids.has(id) }
  claim every j in 0..result.size {
    every i in 0..j {
      Int(result[i].fit) < Int(result[j].fit)
        or (result[i].fit == result[j].fit
          and appears_before(reserve_ids, result[i].reserve.id, result[j].reserve.id))
    }
  }

  reserve_ids.map(id => @offer(id)).sorted_by(offer => Int(offer.fit))
}

fn PlaceToCover.offer(self, reserve_id: Text) -> Offer {
  claim result.reserve.id == reserve_id and result.shows_best(@vacancy)

  found = @vacancy.arrangements(reserve_id)
  best = found.first().map(it => @proposal(it))
  Offer {
    reserve: person_in(@everyone, reserve_id),
    fit: fit_of(best),
    best,
    has_other_moves: found.size > 1,
    is_by_name: @offered_by_name.has(reserve_id),
  }
}

fn PlaceToCover.leads(self, reserve_ids: [Text]) -> List<Lead> {
  offers_if_asked = @ranked(reserve_ids.filter(id => not @offered.has(id)))
  offers_if_asked.map(offer => Lead { reserve: offer.reserve, fit: offer.fit })
}

fn fit_of(best: Proposal?) -> Fit {
  proposal = best else return :unusable
  if proposal.mover is none { :direct } else { :with_move }
}

// This reads the plan that accepting would save, so the two can't disagree.
fn PlaceToCover.proposal(self, arrangement: Arrangement) -> Proposal {
  seats = @vacancy.filled_by(arrangement)
  Proposal {
    counter_id: @counter_id,
    reserve: pairing_at(seats, arrangement.mover_seat else @vacancy.seat, @everyone),
    mover: arrangement.mover_seat.map(_ => pairing_at(seats, @vacancy.seat, @everyone)),
  }
}
