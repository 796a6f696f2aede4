// The rules about the notices and the history that a change of seats leaves.
part of state

fn record_rules(before: State, after: State, edit tx: saved_state.Tx) {
  notices_ok = is_clerk(tx) or clears_own_notices(before, after, tx.user_id)
  kept_notices = tx.keeps_rule("a volunteer can only clear their own notice", notices_ok)
  proved require kept_notices

  only_added =
    after.history.all_changes(before.history, (_, was, _) => is_clerk(tx) and was is none)
  kept_history = tx.keeps_rule("the history is only added to, and only by a clerk", only_added)
  proved require kept_history
}

fn clears_own_notices(before: State, after: State, account_id: Str) -> Bool {
  after.notices.all_changes(before.notices, ((_, volunteer_id), _, notice) => {
    notice is none and before.signs_in_as(volunteer_id, account_id)
  })
}
