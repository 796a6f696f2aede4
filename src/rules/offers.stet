// The rules about offers to cover.
part of state

fn offer_rules(before: State, after: State, edit tx: saved_state.Tx) {
  offers_ok = is_clerk(tx) or changes_own_offers(before, after, tx.user_id)
  kept_offers = tx.keeps_rule("only its reserve or a clerk makes an offer", offers_ok)
  proved require kept_offers

  still_agreed = keeps_offers_agreed(before, after)
  kept_agreed = tx.keeps_rule("no offer outlasts a new day or longer hours", still_agreed)
  proved require kept_agreed

  revisions_ok = keeps_revisions_true(before, after)
  kept_revisions =
    tx.keeps_rule("a revision tells whether the time or venue has changed", revisions_ok)
  proved require kept_revisions

  tallied = is_clerk(tx) or tallies_own_requests(before, after, tx.user_id, tx.now)
  tx.guard_rule("each of a volunteer's postings and offers adds to their own tally", tallied)
}

// A counter who takes their posting back takes its offers with it, and can't drop one otherwise.
fn changes_own_offers(before: State, after: State, account_id: Str) -> Bool {
  after.offers.all_changes(before.offers, ((count_id, counter_id, reserve_id), _, offer) => {
    before.signs_in_as(reserve_id, account_id)
      or (offer is none
        and before.signs_in_as(counter_id, account_id)
        and not after.postings.has((count_id, counter_id)))
  })
}

// An offer is made for a count as it stands, so the count can't then take up any other time. That
// goes for one that Undo would bring back too.
fn keeps_offers_agreed(before: State, after: State) -> Bool {
  after.counts.all_changes(before.counts, (id, earlier, changed) => {
    (some(agreed), some(planned)) = (earlier, changed) else return true
    (after.offers.count_under(id) == 0 and after.ended_offers.count_under(id) == 0)
      or (planned.details.day == agreed.details.day
        and agreed.hours.from <= planned.hours.from
        and planned.hours.until <= agreed.hours.until)
  })
}

// So an offer has its count's revision only if the time and venue have stayed since it was made.
// `is_undo_true`, in undo.stet, sees to an Accept's.
fn keeps_revisions_true(before: State, after: State) -> Bool {
  counts_are = after.counts.all_changes(before.counts, (_, earlier, changed) => {
    (some(was), some(planned)) = (earlier, changed) else return true
    if planned.hours == was.hours and planned.details.venue == was.details.venue {
      planned.revision == was.revision
    } else {
      planned.revision > was.revision
    }
  })

  offers_are = after.offer_revisions.all_changes(before.offer_revisions, (key, _, revision) => {
    after.offers.has(key)
      and not before.offers.has(key)
      and revision == after.counts.get(count_of(key))?.revision
  })

  counts_are and offers_are
}

// Each posting and offer sends mail, and the tallies are what limits that.
fn tallies_own_requests(before: State, after: State, account_id: Str, now: Moment) -> Bool {
  postings_are = after.postings.all_changes(before.postings, ((count_id, id), _, posting) => {
    posting is none
      or is_tallied(before, after, (count_id, id, id))
      or only_deletes_spent_reason(before, after, (count_id, id), now)
  })

  offers_are = after.offers.all_changes(before.offers, (key, _, offer) => {
    offer is none or is_tallied(before, after, key)
  })

  only_own = after.tallies.all_changes(before.tallies, (key, _, _) => {
    before.signs_in_as(reserve_of(key), account_id) and is_tallied(before, after, key)
  })

  postings_are and offers_are and only_own
}

fn is_tallied(before: State, after: State, key: OfferKey) -> Bool {
  (after.tallies.get(key) else 0) > (before.tallies.get(key) else 0)
}
