// The rules that every change has to follow, whichever mutation or job made it. If one is broken,
// nothing is saved. Those with `proved require` are also proved never to be broken.
//
// The central ones are here, and each other subject has a file in rules/. A file states its rules,
// and then has their checks in the same order. The test file beside it breaks them in that order
// too, under the same words.
part of state

pub State is saved_state.Stored {
  keeps_members = true
  keeps_jobs = true
  staff_role = Role.clerk.rank()  // The lowest rank for an export that takes `Staff`.

  fn rules(before: State, after: State, edit tx: saved_state.Tx) {
    // A new table won't compile until it's listed here.
    State {
      clerks: _,
      invited_by: _,
      parties: _,
      volunteers: _,
      affiliations: _,
      counts: _,
      offers: _,
      offer_revisions: _,
      notices: _,
      history: _,
      postings: _,
      tallies: _,
      accepts: _,
      ended_offers: _,
    } = after

    // The app's two promises. Keep a `proved require` in this function itself, since that's what
    // hands those of the functions below on to each route and job (stet doc SPEC.18.2).
    same_plans = has_same_plans(before, after)
    all_mixed = same_plans
      or are_all_mixed(open_counts(after.counts, tx.now), read_affiliations(after.affiliations))
    kept_mixed = tx.keeps_rule("no table has two people of one affiliation", all_mixed)
    proved require kept_mixed

    one_seat_each = same_plans or have_one_seat_each(open_counts(after.counts, tx.now))
    kept_one_seat = tx.keeps_rule("nobody is seated twice", one_seat_each)
    proved require kept_one_seat

    count_rules(before, after, edit tx)
    posting_rules(before, after, edit tx)
    offer_rules(before, after, edit tx)
    undo_rules(before, after, edit tx)
    record_rules(before, after, edit tx)
    people_rules(before, after, edit tx)
  }

  // How the tables agree. These are also checked of the saved rows as the server starts.
  fn invariants(before: State, after: State, edit checks: saved_state.Checks) {
    all_affiliated = keeps_everyone_affiliated(before, after)
    kept_affiliated = checks.keeps_rule("every volunteer has an affiliation", all_affiliated)
    proved require kept_affiliated

    checks.guard_rule("a posted place is still its counter's", keeps_posters_seated(before, after))
    checks.guard_rule(
      "an offer by name is for a place that's posted",
      keeps_offers_posted(before, after),
    )
  }
}

// ## The two promises

// A change that only deletes counts, or leaves them and their people alone, can't spoil one.
fn has_same_plans(before: State, after: State) -> Bool {
  after.counts.all_changes(before.counts, (_, _, changed) => changed is none)
    and after.affiliations.all_old_rows(before.affiliations, _ => false)
}

pub fn are_all_mixed(counts: [Count], affiliations: Affiliations) -> Bool {
  counts.all(it => unmixed_seat(it.seats, affiliations) is none)
}

pub fn have_one_seat_each(counts: [Count]) -> Bool {
  counts.all(it => seats_nobody_twice(it.seats)) and double_booking(counts) is none
}

// ## How the tables agree
// Each of these can be broken from either of two tables, and so has two halves.

// A counting table is judged by its affiliations, so a missing one could make it look mixed.
fn keeps_everyone_affiliated(before: State, after: State) -> Bool {
  newcomers_have_one = after.volunteers.all_changes(before.volunteers, (id, was, _) => {
    was is not none or after.affiliations.has(id)
  })

  newcomers_have_one
    and after.affiliations.all_changes(before.affiliations, (id, _, stored) => stored?.owner == id)
}

fn keeps_posters_seated(before: State, after: State) -> Bool {
  new_ones_are = after.postings.all_changes(before.postings, (key, _, posting) => {
    posting is none or after.is_seated(key)
  })

  old_ones_stay = after.counts.all_changes(before.counts, (id, _, _) => {
    after.postings.all().under(id).keys().all(key => after.is_seated(key))
  })

  new_ones_are and old_ones_stay
}

fn State.is_seated(self, posting_key: (Text, Text)) -> Bool {
  (count_id, counter_id) = posting_key
  @counts.get(count_id) is some(planned) and planned.seats.has(counter_id)
}

fn keeps_offers_posted(before: State, after: State) -> Bool {
  new_ones_are = after.offers.all_changes(before.offers, ((count_id, counter_id, _), _, offer) => {
    offer is none or counter_id == any_place or after.postings.has((count_id, counter_id))
  })

  old_ones_stay = after.postings.all_changes(before.postings, (key, _, posting) => {
    posting is not none or after.offers.count_under(key) == 0
  })

  new_ones_are and old_ones_stay
}

// ## Who is asking

fn is_clerk(tx: saved_state.Tx) -> Bool { tx.role >= Role.clerk.rank() }

fn State.signs_in_as(self, volunteer_id: Str, account_id: Str) -> Bool {
  @volunteers.get(volunteer_id)?.account_id == account_id
}
