// The rules that every change has to follow, whichever mutation or job made it. If one is broken,
// nothing is saved. Those with `proved require` are also proved never to be broken.
part of state

pub State is saved_state.Stored {
  keeps_members = true
  keeps_jobs = true
  staff_role = Role.clerk.rank()  // The lowest rank for an export that takes `Staff`.

  fn rules(before: State, after: State, edit tx: saved_state.Tx) {
    // A new table won't compile until it's listed here.
    State {
      clerks,
      counts,
      affiliations,
      history,
      invited_by,
      parties: _,
      volunteers: _,
      postings: _,
      offers: _,
      offer_revisions: _,
      notices: _,
      tallies: _,
      accepts: _,
      ended_offers: _,
    } = after

    is_clerk = tx.role >= Role.clerk.rank()

    same_plans = has_same_plans(before, after)
    all_mixed =
      same_plans or are_all_mixed(open_counts(counts, tx.now), read_affiliations(affiliations))
    kept_mixed = tx.keeps_rule("no table has two people of one affiliation", all_mixed)
    proved require kept_mixed

    one_seat_each = same_plans or have_one_seat_each(open_counts(counts, tx.now))
    kept_one_seat = tx.keeps_rule("nobody is seated twice", one_seat_each)
    proved require kept_one_seat

    one_zone = adds_no_time_zone(before, after, tx.now)
    kept_zone = tx.keeps_rule("the coming counts don't gain a time zone", one_zone)
    proved require kept_zone

    only_active = seats_only_the_active(before, after, tx.now)
    tx.guard_rule("only an active volunteer has a seat at a coming count", only_active)

    same_counts = counts.all_changes(before.counts, (_, _, _) => false)
    kept_seats = tx.keeps_rule("only a clerk changes who sits where", is_clerk or same_counts)
    proved require kept_seats

    only_open = counts.all_old_rows(before.counts, earlier => not earlier.is_over(tx.now))
    kept_past = tx.keeps_rule("a count that's over stays as it was", only_open)
    proved require kept_past

    roster_ok = is_clerk or has_same_roster(before, after)
    kept_roster = tx.keeps_rule("only a clerk changes the roster", roster_ok)
    proved require kept_roster

    postings_ok = is_clerk or changes_own_postings(before, after, tx.user_id, tx.now)
    kept_postings = tx.keeps_rule("only its counter or a clerk posts a place", postings_ok)
    proved require kept_postings

    no_reason_left = leaves_no_spent_reason(before, after, tx.now)
    kept_no_reason =
      tx.keeps_rule("no change leaves a reason at a count that's over", no_reason_left)
    proved require kept_no_reason

    offers_ok = is_clerk or changes_own_offers(before, after, tx.user_id)
    kept_offers = tx.keeps_rule("only its reserve or a clerk makes an offer", offers_ok)
    proved require kept_offers

    still_agreed = keeps_offers_agreed(before, after)
    kept_agreed = tx.keeps_rule("no offer outlasts a new day or longer hours", still_agreed)
    proved require kept_agreed

    revisions_ok = keeps_revisions_true(before, after)
    kept_revisions =
      tx.keeps_rule("a revision tells whether the time or venue has changed", revisions_ok)
    proved require kept_revisions

    undo_is_true = keeps_undo_true(before, after)
    kept_undo_true = tx.keeps_rule("an Undo is for just the seats that last changed", undo_is_true)
    proved require kept_undo_true

    undo_ok = is_clerk or adds_nothing_to_undo(before, after)
    kept_undo = tx.keeps_rule("only a clerk saves what Undo brings back", undo_ok)
    proved require kept_undo

    tallied = is_clerk or tallies_own_requests(before, after, tx.user_id, tx.now)
    tx.guard_rule("each of a volunteer's postings and offers adds to their own tally", tallied)

    notices_ok = is_clerk or clears_own_notices(before, after, tx.user_id)
    kept_notices = tx.keeps_rule("a volunteer can only clear their own notice", notices_ok)
    proved require kept_notices

    only_added = history.all_changes(before.history, (_, was, _) => is_clerk and was is none)
    kept_history = tx.keeps_rule("the history is only added to, and only by a clerk", only_added)
    proved require kept_history

    // The first clerk is added at the server's start, in a change of their own.
    only_self = clerks.all_changes(before.clerks, (id, _, _) => id == tx.user_id)
    tx.guard_rule("only a clerk names another clerk", only_self or is_clerk)

    in_own_name = invited_by.all_changes(before.invited_by, (_, _, sender_id) => {
      is_clerk and (sender_id is none or sender_id == tx.user_id)
    })

    kept_sender = tx.keeps_rule("a clerk's invitation is in its sender's name", in_own_name)
    proved require kept_sender

    senders_enabled = invited_by.all().to_list().all(((id, sender_id)) => {
      tx.members.get(id)?.invited != true or tx.members.get(sender_id)?.disabled == false
    })

    tx.guard_rule("no invitation to be a clerk is from one who is disabled", senders_enabled)
  }

  fn invariants(before: State, after: State, edit checks: saved_state.Checks) {
    all_affiliated = keeps_everyone_affiliated(before, after)
    kept_affiliated = checks.keeps_rule("every volunteer has an affiliation", all_affiliated)
    proved require kept_affiliated

    checks.guard_rule("a posted place is still its counter's", keeps_posters_seated(before, after))
    checks.guard_rule(
      "an offer by name is for a place that's posted",
      keeps_offers_posted(before, after),
    )
  }
}

// ## Seating

// A change that only deletes counts, or leaves them and their people alone, can't spoil one.
fn has_same_plans(before: State, after: State) -> Bool {
  after.counts.all_changes(before.counts, (_, _, changed) => changed is none)
    and after.affiliations.all_old_rows(before.affiliations, _ => false)
}

pub fn are_all_mixed(counts: [Count], affiliations: Affiliations) -> Bool {
  counts.all(it => unmixed_seat(it.seats, affiliations) is none)
}

pub fn have_one_seat_each(counts: [Count]) -> Bool {
  counts.all(it => seats_nobody_twice(it.seats)) and double_booking(counts) is none
}

// Screens show each count's times with no zone, so counts in two zones could show the same hours
// and not overlap. An earlier release may have saved some, and those keep their zones.
fn adds_no_time_zone(before: State, after: State, now: Moment) -> Bool {
  after.counts.all_changes(before.counts, (_, earlier, changed) => {
    planned = changed else return true
    if earlier is some(saved) { return planned.zone_name == saved.zone_name }
    coming = open_counts(before.counts, now)
    coming.is_empty() or coming.any(it => it.zone_name == planned.zone_name)
  })
}

// Someone who wasn't on the roster would have no affiliation, and so would seem to fit anywhere.
fn seats_only_the_active(before: State, after: State, now: Moment) -> Bool {
  seated_are_active = after.counts.all_changes(before.counts, (_, _, changed) => {
    planned = changed else return true
    planned.seats.filter_map(id => id).all(id => after.volunteers.get(id)?.is_retired == false)
  })

  leavers_have_no_seat = after.volunteers.all_changes(before.volunteers, (id, _, volunteer) => {
    volunteer?.is_retired == false or open_counts(after.counts, now).all(it => not it.seats.has(id))
  })

  seated_are_active and leavers_have_no_seat
}

// ## Offers

// An offer is made for a count as it stands, so the count can't then take up any other time. That
// goes for one that Undo would bring back too.
fn keeps_offers_agreed(before: State, after: State) -> Bool {
  after.counts.all_changes(before.counts, (id, earlier, changed) => {
    (some(agreed), some(planned)) = (earlier, changed) else return true
    (after.offers.count_under(id) == 0 and after.ended_offers.count_under(id) == 0)
      or (planned.details.day == agreed.details.day
        and agreed.hours.from <= planned.hours.from
        and planned.hours.until <= agreed.hours.until)
  })
}

// ## Revisions

// So an offer has its count's revision only if the time and venue have stayed since it was made.
// `is_undo_true` sees to an Accept's.
fn keeps_revisions_true(before: State, after: State) -> Bool {
  counts_are = after.counts.all_changes(before.counts, (_, earlier, changed) => {
    (some(was), some(planned)) = (earlier, changed) else return true
    if planned.hours == was.hours and planned.details.venue == was.details.venue {
      planned.revision == was.revision
    } else {
      planned.revision > was.revision
    }
  })

  offers_are = after.offer_revisions.all_changes(before.offer_revisions, (key, _, revision) => {
    after.offers.has(key)
      and not before.offers.has(key)
      and revision == after.counts.get(count_of(key))?.revision
  })

  counts_are and offers_are
}

// ## Undo

fn keeps_undo_true(before: State, after: State) -> Bool {
  old_ones_are = after.counts.all_changes(before.counts, (id, earlier, changed) => {
    earlier is none or changed is none or is_undo_true(before, after, id)
  })

  old_ones_are
    and after.accepts.all_changes(before.accepts, (id, _, _) => is_undo_true(before, after, id))
}

// An Undo is only made by the change of seats that it reverses, and doesn't outlast another.
fn is_undo_true(before: State, after: State, count_id: Str) -> Bool {
  accepted = after.accepts.get(count_id) else return true
  (some(earlier), some(changed)) =
    (before.counts.get(count_id), after.counts.get(count_id)) else return false
  if not has_same_occupants(earlier.seats, changed.seats) {
    return is_record_of(accepted.displaced, earlier.seats, changed.seats)
      and accepted.revision == earlier.revision
  }

  before.accepts.get(count_id) is some(kept)
    and (kept.id, kept.at, kept.revision) == (accepted.id, accepted.at, accepted.revision)
    and kept.displaced == accepted.displaced
}

// Whether `displaced` has the earlier occupant of each seat that changed, and nothing else.
pub fn is_record_of(displaced: Map<Size, Displaced>, before: [Text?], after: [Text?]) -> Bool {
  if after.size != before.size or displaced.any((seat, _) => seat >= before.size) { return false }
  for seat, occupant in before {
    if displaced.has(seat) == (after[seat] == occupant) { return false }
    if displaced.get(seat) is some(it) and occupant != it.counter_id { return false }
  }

  true
}

fn adds_nothing_to_undo(before: State, after: State) -> Bool {
  after.accepts.all_changes(before.accepts, (_, _, accepted) => accepted is none)
    and after.ended_offers.all_changes(before.ended_offers, (_, _, offer) => offer is none)
}

// ## Reasons for being away

// A count that just reaches its end isn't changed, so that's left to reasons.stet.
fn leaves_no_spent_reason(before: State, after: State, now: Moment) -> Bool {
  none_added = after.postings.all_changes(before.postings, (key, _, _) => {
    not after.has_spent_reason(key, now)
  })

  none_left = after.counts.all_changes(before.counts, (id, _, _) => {
    not after.is_over(id, now)
      or after.postings.all().under(id).keys().all(key => not after.has_spent_reason(key, now))
  })

  none_added and none_left
}

fn State.has_spent_reason(self, key: (Text, Text), now: Moment) -> Bool {
  @is_over(key.0, now) and @postings.get(key) is some(stored) and has_reason(stored)
}

// The server does this by itself, in nobody's name.
fn only_deletes_spent_reason(before: State, after: State, key: (Text, Text), now: Moment) -> Bool {
  after.is_over(key.0, now)
    and before.postings.get(key) is some(stored)
    and after.postings.get(key) == without_reason(stored)
}

// ## What a volunteer may change

fn has_same_roster(before: State, after: State) -> Bool {
  after.parties.all_changes(before.parties, (_, _, _) => false)
    and after.volunteers.all_changes(before.volunteers, (_, _, _) => false)
    and after.affiliations.all_changes(before.affiliations, (_, _, _) => false)
}

fn changes_own_postings(before: State, after: State, account_id: Str, now: Moment) -> Bool {
  after.postings.all_changes(before.postings, (key, _, _) => {
    before.signs_in_as(key.1, account_id) or only_deletes_spent_reason(before, after, key, now)
  })
}

// A counter who takes their posting back takes its offers with it, and can't drop one otherwise.
fn changes_own_offers(before: State, after: State, account_id: Str) -> Bool {
  after.offers.all_changes(before.offers, ((count_id, counter_id, reserve_id), _, offer) => {
    before.signs_in_as(reserve_id, account_id)
      or (offer is none
        and before.signs_in_as(counter_id, account_id)
        and not after.postings.has((count_id, counter_id)))
  })
}

// Each posting and offer sends mail, and the tallies are what limits that.
fn tallies_own_requests(before: State, after: State, account_id: Str, now: Moment) -> Bool {
  postings_are = after.postings.all_changes(before.postings, ((count_id, id), _, posting) => {
    posting is none
      or is_tallied(before, after, (count_id, id, id))
      or only_deletes_spent_reason(before, after, (count_id, id), now)
  })

  offers_are = after.offers.all_changes(before.offers, (key, _, offer) => {
    offer is none or is_tallied(before, after, key)
  })

  only_own = after.tallies.all_changes(before.tallies, (key, _, _) => {
    before.signs_in_as(reserve_of(key), account_id) and is_tallied(before, after, key)
  })

  postings_are and offers_are and only_own
}

fn is_tallied(before: State, after: State, key: OfferKey) -> Bool {
  (after.tallies.get(key) else 0) > (before.tallies.get(key) else 0)
}

fn clears_own_notices(before: State, after: State, account_id: Str) -> Bool {
  after.notices.all_changes(before.notices, ((_, volunteer_id), _, notice) => {
    notice is none and before.signs_in_as(volunteer_id, account_id)
  })
}

fn State.signs_in_as(self, volunteer_id: Str, account_id: Str) -> Bool {
  @volunteers.get(volunteer_id)?.account_id == account_id
}

// ## How the tables agree
// Each of these can be broken from either of two tables, and so has two halves.

// A counting table is judged by its affiliations, so a missing one could make it look mixed.
fn keeps_everyone_affiliated(before: State, after: State) -> Bool {
  newcomers_have_one = after.volunteers.all_changes(before.volunteers, (id, was, _) => {
    was is not none or after.affiliations.has(id)
  })

  newcomers_have_one
    and after.affiliations.all_changes(before.affiliations, (id, _, stored) => stored?.owner == id)
}

fn keeps_posters_seated(before: State, after: State) -> Bool {
  new_ones_are = after.postings.all_changes(before.postings, (key, _, posting) => {
    posting is none or after.is_seated(key)
  })

  old_ones_stay = after.counts.all_changes(before.counts, (id, _, _) => {
    after.postings.all().under(id).keys().all(key => after.is_seated(key))
  })

  new_ones_are and old_ones_stay
}

fn State.is_seated(self, posting_key: (Text, Text)) -> Bool {
  (count_id, counter_id) = posting_key
  @counts.get(count_id) is some(planned) and planned.seats.has(counter_id)
}

fn keeps_offers_posted(before: State, after: State) -> Bool {
  new_ones_are = after.offers.all_changes(before.offers, ((count_id, counter_id, _), _, offer) => {
    offer is none or counter_id == any_place or after.postings.has((count_id, counter_id))
  })

  old_ones_stay = after.postings.all_changes(before.postings, (key, _, posting) => {
    posting is not none or after.offers.count_under(key) == 0
  })

  new_ones_are and old_ones_stay
}
