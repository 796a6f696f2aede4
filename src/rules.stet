// The rules that every change has to follow, whichever mutation or job made it. If one is broken,
// nothing is saved. Those with `proved require` are also proved never to be broken.
part of state

pub State is saved_state.Stored {
  keeps_members = true
  keeps_jobs = true
  staff_role = Role.clerk.rank()  // The lowest rank for an export that takes `Staff`.

  fn rules(before: State, after: State, edit tx: saved_state.Tx) {
    // A new table won't compile until it's listed here.
    State {
      clerks,
      parties,
      volunteers,
      affiliations,
      counts,
      postings,
      offers,
      notices,
      history,
    } = after

    is_clerk = tx.role >= Role.clerk.rank()

    // The first clerk is added at the server's start, in a change of their own.
    only_self = clerks.all_changes(before.clerks, (id, _, _) => id == tx.user_id)
    tx.guard_rule("only a clerk names another clerk", only_self or is_clerk)

    same_roster = parties.all_changes(before.parties, (_, _, _) => false)
      and volunteers.all_changes(before.volunteers, (_, _, _) => false)
      and affiliations.all_changes(before.affiliations, (_, _, _) => false)
    kept_roster = tx.keeps_rule("only a clerk changes the roster", is_clerk or same_roster)
    proved require kept_roster

    same_counts = counts.all_changes(before.counts, (_, _, _) => false)
    kept_seats = tx.keeps_rule("only a clerk changes who sits where", is_clerk or same_counts)
    proved require kept_seats

    only_open = counts.all_old_rows(before.counts, earlier => not earlier.is_over(tx.now))
    kept_past = tx.keeps_rule("a count that's over stays as it was", only_open)
    proved require kept_past

    // A change that only deletes counts, or leaves them and their people alone, can't spoil one.
    same_plans = counts.all_changes(before.counts, (_, _, changed) => changed is none)
      and affiliations.all_old_rows(before.affiliations, _ => false)

    all_mixed =
      same_plans or are_all_mixed(open_counts(counts, tx.now), read_affiliations(affiliations))
    kept_mixed = tx.keeps_rule("no table has two people of one affiliation", all_mixed)
    proved require kept_mixed

    one_seat_each = same_plans or have_one_seat_each(open_counts(counts, tx.now))
    kept_one_seat = tx.keeps_rule("nobody is seated twice", one_seat_each)
    proved require kept_one_seat

    own_postings = postings.all_changes(before.postings, ((_, counter_id), _, _) => {
      before.signs_in_as(counter_id, tx.user_id)
    })

    kept_postings =
      tx.keeps_rule("only its counter or a clerk posts a place", is_clerk or own_postings)
    proved require kept_postings

    // A counter who takes their posting back takes its offers with it.
    own_offers = offers.all_changes(before.offers, ((_, counter_id, reserve_id), _, offer) => {
      before.signs_in_as(reserve_id, tx.user_id)
        or (offer is none and before.signs_in_as(counter_id, tx.user_id))
    })

    kept_offers =
      tx.keeps_rule("only its reserve or a clerk makes an offer", is_clerk or own_offers)
    proved require kept_offers

    own_notices = notices.all_changes(before.notices, ((_, volunteer_id), _, notice) => {
      notice is none and before.signs_in_as(volunteer_id, tx.user_id)
    })

    kept_notices =
      tx.keeps_rule("a volunteer can only clear their own notice", is_clerk or own_notices)
    proved require kept_notices

    only_added =
      history.all_changes(before.history, (_, earlier, _) => is_clerk and earlier is none)
    kept_history = tx.keeps_rule("the history is only added to, and only by a clerk", only_added)
    proved require kept_history
  }

  fn invariants(before: State, after: State, edit checks: saved_state.Checks) {
    State { volunteers, affiliations, counts, postings, offers, .. } = after

    // A table is judged by its affiliations, so one that was missing could hide an unmixed table.
    all_affiliated = volunteers.all_changes(
      before.volunteers,
      (id, earlier, _) => earlier is not none or affiliations.has(id),
    ) and affiliations.all_changes(before.affiliations, (id, _, stored) => stored?.owner == id)
    kept_affiliated = checks.keeps_rule("every volunteer has an affiliation", all_affiliated)
    proved require kept_affiliated

    still_seated = postings.all_changes(
      before.postings,
      (key, _, posting) => posting is none or after.is_seated(key),
    )
      and counts.all_changes(
        before.counts,
        (id, _, _) => postings.all().under(id).keys().all(key => after.is_seated(key)),
      )
    checks.guard_rule("a posted place is still its counter's", still_seated)

    for_postings = offers.all_changes(
      before.offers,
      (key, _, offer) => offer is none or postings.has((key.0, key.1)),
    )
      and postings.all_changes(
        before.postings,
        (key, _, posting) => posting is not none or offers.count_under(key) == 0,
      )
    checks.guard_rule("an offer is for a place that's posted", for_postings)
  }
}

pub fn are_all_mixed(counts: [Count], affiliations: Affiliations) -> Bool {
  counts.all(it => unmixed_seat(it.seats, affiliations) is none)
}

pub fn have_one_seat_each(counts: [Count]) -> Bool {
  counts.all(it => seats_nobody_twice(it.seats)) and double_booking(counts) is none
}

fn State.signs_in_as(self, volunteer_id: Str, account_id: Str) -> Bool {
  @volunteers.get(volunteer_id)?.account_id == account_id
}

fn State.is_seated(self, posting_key: (Text, Text)) -> Bool {
  (count_id, counter_id) = posting_key
  @counts.get(count_id) is some(planned) and planned.seats.has(counter_id)
}
