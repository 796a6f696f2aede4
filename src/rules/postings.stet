// The rules about posted places, and the reasons that are given for them.
part of state

fn posting_rules(before: State, after: State, edit tx: saved_state.Tx) {
  postings_ok = is_clerk(tx) or changes_own_postings(before, after, tx.user_id, tx.now)
  kept_postings = tx.keeps_rule("only its counter or a clerk posts a place", postings_ok)
  proved require kept_postings

  no_reason_left = leaves_no_spent_reason(before, after, tx.now)
  kept_no_reason = tx.keeps_rule("no change leaves a reason at a count that's over", no_reason_left)
  proved require kept_no_reason
}

fn changes_own_postings(before: State, after: State, account_id: Str, now: Moment) -> Bool {
  after.postings.all_changes(before.postings, (key, _, _) => {
    before.signs_in_as(key.1, account_id) or only_deletes_spent_reason(before, after, key, now)
  })
}

// The server does this by itself, in nobody's name.
fn only_deletes_spent_reason(before: State, after: State, key: (Text, Text), now: Moment) -> Bool {
  after.is_over(key.0, now)
    and before.postings.get(key) is some(stored)
    and after.postings.get(key) == without_reason(stored)
}

// A count that just reaches its end isn't changed, so that's left to reasons.stet.
fn leaves_no_spent_reason(before: State, after: State, now: Moment) -> Bool {
  none_added = after.postings.all_changes(before.postings, (key, _, _) => {
    not after.has_spent_reason(key, now)
  })

  none_left = after.counts.all_changes(before.counts, (id, _, _) => {
    not after.is_over(id, now)
      or after.postings.all().under(id).keys().all(key => not after.has_spent_reason(key, now))
  })

  none_added and none_left
}

fn State.has_spent_reason(self, key: (Text, Text), now: Moment) -> Bool {
  @is_over(key.0, now) and @postings.get(key) is some(stored) and has_reason(stored)
}
