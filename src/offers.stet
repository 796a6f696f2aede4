// Offering to cover a posted place, or any place. Callers have checked who is asking. Nothing here
// looks at an affiliation, so no refusal can tell a reserve whether they'd fit.
import calls { Seen }
import server/backend { Tx }
import server/store
import /share/places { any_place }
import ./availability
import ./count { Count, Details }
import ./letters { Topic }
import ./offer_key { OfferKey, count_of, counter_of, reserve_of, reserves_of }
import ./seating { seat_of }
import ./state { State }

// `seen` is the count as it was put to the reserve, so that nobody offers for a day that has
// changed.
pub fn make(
  edit db: State,
  edit tx: Tx,
  count_id: Str,
  seen: Seen<Details>,
  counter_id: Str,
  reserve_id: Str,
) {
  claim if succeeds { db.counts.row(count_id)?.details == seen.value }

  planned = db.published_count(count_id, tx.now)
  seen.check_unchanged(planned.details)
  if counter_id != any_place and not db.postings.has((count_id, counter_id)) {
    fail calls.invalid("That place no longer needs cover.")
  }

  if availability.busy_during(db, planned, tx.now).has(reserve_id) {
    fail calls.invalid("{db.volunteer(reserve_id).name} already has a seat at that time.")
  }

  // Offering again doesn't cost anyone their place in line.
  key = (Text(count_id), Text(counter_id), Text(reserve_id))
  if db.offers.has(key) { return }
  db.offers.insert(key, tx.now)
  db.offer_revisions.put(key, planned.revision)
  letters.to_clerks(db, edit tx, count_id, :offered(counter_id, reserve_id))
}

pub fn withdraw(edit db: State, edit tx: Tx, count_id: Str, counter_id: Str, reserve_id: Str) {
  if seat_of(db.published_count(count_id, tx.now).seats, reserve_id) is not none {
    name = db.volunteer(reserve_id).name
    fail calls.invalid("{name} has already been given a seat. To give it up, post that place.")
  }

  end(edit db, :one((count_id, counter_id, reserve_id)))
}

// ## Ending offers

pub type Selection =
  | one(OfferKey)
  | at_count(count_id: Text)
  | for_place(count_id: Text, counter_id: Text)
  | by_reserve(reserve_id: Text)
  | by_reserve_at(reserve_id: Text, count_ids: List<Text>)

fn Selection.has(self, key: OfferKey) -> Bool {
  match self {
    :one(only) => key == only
    :at_count(count_id) => count_of(key) == count_id
    :for_place(count_id, counter_id) => count_of(key) == count_id and counter_of(key) == counter_id
    :by_reserve(reserve_id) => reserve_of(key) == reserve_id
    :by_reserve_at(reserve_id, count_ids) =>
      reserve_of(key) == reserve_id and count_ids.has(count_of(key))
  }
}

// Every offer ends here. That includes any which an Accept has ended already, so that Undo doesn't
// bring them back.
pub fn end(edit db: State, selection: Selection) {
  remove_from(edit db.offers, selection)
  remove_from(edit db.ended_offers, selection)
}

// This takes just one table, so that secrecy.stet can tell that its loop reads no other.
fn remove_from(edit table: store.Table<OfferKey, Moment>, selection: Selection) {
  claim every key: OfferKey {
    table.row(key) == if selection.has(key) { none } else { (old table).row(key) }
  }

  match selection {
    :one(key) => table.remove(key)
    :at_count(count_id) => _ = table.remove_range(:under(count_id))
    :for_place(count_id, counter_id) => _ = table.remove_range(:under((count_id, counter_id)))
    :by_reserve(_) | :by_reserve_at(_, _) => {
      keys = table.all().keys().filter(key => selection.has(key))
      for done, key in keys {
        invariant every other: OfferKey {
          table.row(other) == if keys[..done].has(other) { none } else { (old table).row(other) }
        }

        table.remove(key)
      }
    }
  }
}

// A new day, an earlier start or a later end asks for time that no reserve has agreed to.
pub fn are_all_ended_by(earlier: Count, changed: Count) -> Bool {
  changed.details.day != earlier.details.day
    or changed.hours.from < earlier.hours.from
    or changed.hours.until > earlier.hours.until
}

// Ends the offers that a new time has overtaken, and those whose reserve has been seated.
pub fn settle(edit db: State, count_id: Str, earlier: Count, changed: Count) {
  claim every key: OfferKey {
    if not are_all_ended_by(earlier, changed) and not changed.seats.has(reserve_of(key)) {
      db.offers.row(key) == (old db).offers.row(key)
    }
  }

  claim every key: OfferKey {
    not db.offers.has(key) or db.offers.row(key) == (old db).offers.row(key)
  }

  if are_all_ended_by(earlier, changed) {
    end(edit db, :at_count(count_id))
    return
  }

  for key in keys_at(db, count_id) {
    if seat_of(changed.seats, reserve_of(key)) is not none { end(edit db, :one(key)) }
  }
}

// ## Who has offered

// Whether a reserve has offered to cover this place, either by name or as any place.
pub spec fn has_offered(db: State, count_id: Str, counter_id: Str, reserve_id: Str) -> Bool {
  db.offers.has((count_id, counter_id, reserve_id))
    or db.offers.has((count_id, any_place, reserve_id))
}

// When they did. If they've offered both ways, it's the earlier.
pub fn made_at(db: State, count_id: Str, counter_id: Str, reserve_id: Str) -> Moment? {
  spec times = [
    db.offers.row((count_id, counter_id, reserve_id)),
    db.offers.row((count_id, any_place, reserve_id)),
  ]
  claim times.has(result)
  claim every time in times {
    if time is some(at) { result is some(earliest) and earliest <= at }
  }

  match (
    db.offers.get((count_id, counter_id, reserve_id)),
    db.offers.get((count_id, any_place, reserve_id)),
  ) {
    (some(by_name), some(for_any)) => min(by_name, for_any)
    (some(only), none) | (none, some(only)) => only
    (none, none) => none
  }
}

// The reserves who have offered to cover a place, and are still free to. The earliest comes first.
pub fn standing(db: State, count_id: Str, counter_id: Str, busy: Set<Text>) -> List<Text> {
  claim every id: Text {
    result.has(id) == (has_offered(db, count_id, counter_id, id) and not busy.has(id))
  }

  claim every j in 0..result.size {
    every i in 0..j {
      result[i] != result[j]
        and made_at(db, count_id, counter_id, result[i]) is some(first)
        and made_at(db, count_id, counter_id, result[j]) is some(second)
        and first <= second
    }
  }

  offered = Set.of(ids_under(db, count_id, counter_id) + ids_under(db, count_id, any_place))
  free = offered.keys().filter(id => not busy.has(id))
  free.sorted_by(id => made_at(db, count_id, counter_id, id) else panic("they have offered"))
}

// Those whose offers are saved under this counter's id, or under `any_place`.
fn ids_under(db: State, count_id: Str, counter_id: Str) -> List<Text> {
  claim every id: Text { result.has(id) == db.offers.has((count_id, counter_id, id)) }

  reserves_of(db.offers.all().under((count_id, counter_id)).keys())
}

// Every offer at this count, even those whose reserve is now needed at another.
pub fn keys_at(db: State, count_id: Str) -> List<OfferKey> {
  claim every key: OfferKey {
    result.has(key) == (db.offers.has(key) and count_of(key) == count_id)
  }

  db.offers.all().under(count_id).keys()
}

// ## Asking again

// Asks for offers in place of those that a new time has `ended`. Who is free depends on that time,
// so save the count first.
pub fn ask_again(db: State, edit tx: Tx, count_id: Str, ended: [OfferKey]) {
  spec had_offered = reserves_of(ended)
  spec had_offered_any = reserves_of(ended.filter(key => counter_of(key) == any_place))
  spec is_cover_wanted = db.postings.count_under(count_id) > 0

  // If a place is posted, every free reserve is mailed, whether they'd fit or not, and so is
  // whoever had offered. Otherwise it's only those who had offered for any place.
  claim before letters.to_volunteer(_, _, id, about, topic) {
    about == count_id
      and if had_offered_any.has(id) {
        topic == :offer_for_any_ended
      } else {
        is_cover_wanted
          and db.counts.row(count_id) is some(saved)
          and (availability.is_free_reserve(db, saved, (old tx).now, id) or had_offered.has(id))
          and topic == :offers_ended
      }
  }

  claim if succeeds and db.counts.row(count_id) is some(saved) and is_cover_wanted {
    every id: Text {
      if availability.is_free_reserve(db, saved, (old tx).now, id) or had_offered.has(id) {
        letters.to_volunteer(volunteer_id: id) called
      }
    }
  }

  // The same for those who had offered, in the terms that `plans.save` needs.
  claim if succeeds and (any counter_id: Text { db.postings.has((count_id, counter_id)) }) {
    every id in had_offered { letters.to_volunteer(volunteer_id: id) called }
  }

  claim if succeeds {
    every id in had_offered_any { letters.to_volunteer(volunteer_id: id) called }
  }

  // Nobody is mailed twice.
  claim before letters.to_volunteer(_, _, id, _, _) {
    letters.to_volunteer(volunteer_id: id) never called
  }

  for_any_place = reserves_of(ended.filter(key => counter_of(key) == any_place))
  var asked = Set.of(for_any_place)
  if db.postings.count_under(count_id) > 0 {
    asked.extend(availability.reserve_ids(db, db.count(count_id), tx.now) + reserves_of(ended))
  }

  for id in asked {
    invariant every done in asked {
      if not _rest.has(done) { letters.to_volunteer(volunteer_id: done) called }
    }

    topic: Topic = if for_any_place.has(id) { :offer_for_any_ended } else { :offers_ended }
    letters.to_volunteer(db, edit tx, id, count_id, topic)
  }
}
