// The rules about counts and their seats.
part of state

fn count_rules(before: State, after: State, edit tx: saved_state.Tx) {
  one_zone = adds_no_time_zone(before, after, tx.now)
  kept_zone = tx.keeps_rule("the coming counts don't gain a time zone", one_zone)
  proved require kept_zone

  only_active = seats_only_the_active(before, after, tx.now)
  tx.guard_rule("only an active volunteer has a seat at a coming count", only_active)

  same_counts = after.counts.all_changes(before.counts, (_, _, _) => false)
  kept_seats = tx.keeps_rule("only a clerk changes who sits where", is_clerk(tx) or same_counts)
  proved require kept_seats

  only_open = after.counts.all_old_rows(before.counts, earlier => not earlier.is_over(tx.now))
  kept_past = tx.keeps_rule("a count that's over stays as it was", only_open)
  proved require kept_past
}

// Screens show each count's times with no zone, so counts in two zones could show the same hours
// and not overlap. An earlier release may have saved some, and those keep their zones.
fn adds_no_time_zone(before: State, after: State, now: Moment) -> Bool {
  after.counts.all_changes(before.counts, (_, earlier, changed) => {
    planned = changed else return true
    if earlier is some(saved) { return planned.zone_name == saved.zone_name }
    coming = open_counts(before.counts, now)
    coming.is_empty() or coming.any(it => it.zone_name == planned.zone_name)
  })
}

// Someone who wasn't on the roster would have no affiliation, and so would seem to fit anywhere.
fn seats_only_the_active(before: State, after: State, now: Moment) -> Bool {
  seated_are_active = after.counts.all_changes(before.counts, (_, _, changed) => {
    planned = changed else return true
    planned.seats.filter_map(id => id).all(id => after.volunteers.get(id)?.is_retired == false)
  })

  leavers_have_no_seat = after.volunteers.all_changes(before.volunteers, (id, _, volunteer) => {
    volunteer?.is_retired == false or open_counts(after.counts, now).all(it => not it.seats.has(id))
  })

  seated_are_active and leavers_have_no_seat
}
