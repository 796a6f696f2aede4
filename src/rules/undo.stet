// The rules about what an Accept saves for Undo.
part of state

fn undo_rules(before: State, after: State, edit tx: saved_state.Tx) {
  undo_is_true = keeps_undo_true(before, after)
  kept_undo_true = tx.keeps_rule("an Undo is for just the seats that last changed", undo_is_true)
  proved require kept_undo_true

  undo_ok = is_clerk(tx) or adds_nothing_to_undo(before, after)
  kept_undo = tx.keeps_rule("only a clerk saves what Undo brings back", undo_ok)
  proved require kept_undo
}

fn keeps_undo_true(before: State, after: State) -> Bool {
  old_ones_are = after.counts.all_changes(before.counts, (id, earlier, changed) => {
    earlier is none or changed is none or is_undo_true(before, after, id)
  })

  old_ones_are
    and after.accepts.all_changes(before.accepts, (id, _, _) => is_undo_true(before, after, id))
}

// An Undo is only made by the change of seats that it reverses, and doesn't outlast another.
fn is_undo_true(before: State, after: State, count_id: Str) -> Bool {
  accepted = after.accepts.get(count_id) else return true
  (some(earlier), some(changed)) =
    (before.counts.get(count_id), after.counts.get(count_id)) else return false
  if not has_same_occupants(earlier.seats, changed.seats) {
    return is_record_of(accepted.displaced, earlier.seats, changed.seats)
      and accepted.revision == earlier.revision
  }

  before.accepts.get(count_id) is some(kept)
    and (kept.id, kept.at, kept.revision) == (accepted.id, accepted.at, accepted.revision)
    and kept.displaced == accepted.displaced
}

// Whether `displaced` has the earlier occupant of each seat that changed, and nothing else.
pub fn is_record_of(displaced: Map<Size, Displaced>, before: [Text?], after: [Text?]) -> Bool {
  if after.size != before.size or displaced.any((seat, _) => seat >= before.size) { return false }
  for seat, occupant in before {
    if displaced.has(seat) == (after[seat] == occupant) { return false }
    if displaced.get(seat) is some(it) and occupant != it.counter_id { return false }
  }

  true
}

fn adds_nothing_to_undo(before: State, after: State) -> Bool {
  after.accepts.all_changes(before.accepts, (_, _, accepted) => accepted is none)
    and after.ended_offers.all_changes(before.ended_offers, (_, _, offer) => offer is none)
}
