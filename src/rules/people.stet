// The rules about the roster and the clerks' accounts.
part of state

fn people_rules(before: State, after: State, edit tx: saved_state.Tx) {
  roster_ok = is_clerk(tx) or has_same_roster(before, after)
  kept_roster = tx.keeps_rule("only a clerk changes the roster", roster_ok)
  proved require kept_roster

  // The first clerk is added at the server's start, in a change of their own.
  only_self = after.clerks.all_changes(before.clerks, (id, _, _) => id == tx.user_id)
  tx.guard_rule("only a clerk names another clerk", only_self or is_clerk(tx))

  in_own_name = after.invited_by.all_changes(before.invited_by, (_, _, sender_id) => {
    is_clerk(tx) and (sender_id is none or sender_id == tx.user_id)
  })

  kept_sender = tx.keeps_rule("a clerk's invitation is in its sender's name", in_own_name)
  proved require kept_sender

  senders_enabled = after.invited_by.all().to_list().all(((id, sender_id)) => {
    tx.members.get(id)?.invited != true or tx.members.get(sender_id)?.disabled == false
  })

  tx.guard_rule("no invitation to be a clerk is from one who is disabled", senders_enabled)
}

fn has_same_roster(before: State, after: State) -> Bool {
  after.parties.all_changes(before.parties, (_, _, _) => false)
    and after.volunteers.all_changes(before.volunteers, (_, _, _) => false)
    and after.affiliations.all_changes(before.affiliations, (_, _, _) => false)
}
