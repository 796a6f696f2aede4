// Planning a count: its day, its venue, and whether volunteers can see it yet.
import calls { Edit, Seen }
import server/backend { Now, Staff, Tx }
import /share/tables { TableCount }
import ./count { Count, Details, Hours, Status }
import ./plans
import ./reasons
import ./state { State }

// What a clerk is deciding on when they publish or cancel a count.
pub data Heading { key id: Text, details: Details, status: Status }

pub data Summary {
  heading: Heading,
  zone_name: Text,
  is_over: Bool,
  table_count: Int,
  empty_seats: Int,
  posted_places: Int,
  has_offers: Bool,
}

// The soonest count comes first.
export query list(_: Staff, now: Now, db: State) -> List<Summary> {
  by_start = db.counts.all().to_list().sorted_by(((_, saved)) => saved.hours.from)
  by_start.map(((id, saved)) => summary(db, id, saved, now))
}

export query one(_: Staff, now: Now, db: State, id: Text) -> Summary {
  summary(db, id, db.count(id), now)
}

// `zone_name` is the time zone of the clerk's device.
export mutation add(
  staff: Staff,
  edit db: State,
  edit tx: Tx,
  zone_name: Text,
  tables: TableCount,
  details: Details,
) -> Text {
  zone = town_zone(db, tx.now) else zone_name
  hours = future_hours(details, zone, tx.now)
  draft = Count { details, zone_name: zone, hours, seats: List.filled(tables * 2, none) }
  plans.add_draft(edit db, edit tx, staff, draft)
}

// The time zone of the soonest count that isn't over. A clerk's device may be set to any other.
fn town_zone(db: State, now: Moment) -> Text? {
  state.open_counts(db.counts, now).min_by(it => it.hours.from)?.zone_name
}

export mutation update(
  staff: Staff,
  edit db: State,
  edit tx: Tx,
  id: Text,
  change: Edit<Details>,
) -> Details {
  claim if succeeds { plans.has_same_seats(old db, db) }
  claim if succeeds { plans.save(id: id) called }

  saved = db.open_count(id, tx.now)
  details = change.over(saved.details)
  hours = future_hours(details, saved.zone_name, tx.now)
  var changed = Count { ..copy saved, details, hours }
  if not changed.has_time_and_venue_of(saved) { changed.revision += 1 }
  plans.save(edit db, edit tx, staff, id, changed)
  details
}

export mutation publish(staff: Staff, edit db: State, edit tx: Tx, seen: Seen<Heading>) {
  claim if succeeds { plans.has_same_seats(old db, db) }
  claim if succeeds { plans.save(id: seen.value.id) called }

  id = seen.value.id
  saved = db.open_count(id, tx.now)
  seen.check_unchanged(heading(id, saved))
  if saved.hours.until <= tx.now {
    fail calls.invalid("This count's day has gone by. Give it a new one before you publish it.")
  }

  plans.save(edit db, edit tx, staff, id, Count { ..saved, status: :published })
}

// A draft is deleted, since nobody has heard of it. A published count stays, marked as canceled.
export mutation cancel(staff: Staff, edit db: State, edit tx: Tx, seen: Seen<Heading>) {
  claim db.counts.differs_only_at(old db.counts, seen.value.id)
  claim if succeeds and (old db).counts.row(seen.value.id)?.status != :draft {
    plans.has_same_seats(old db, db) and plans.save(id: seen.value.id) called
  }

  id = seen.value.id
  saved = db.open_count(id, tx.now)
  seen.check_unchanged(heading(id, saved))
  if saved.status is :draft {
    plans.delete_draft(edit db, id)
  } else {
    plans.save(edit db, edit tx, staff, id, Count { ..saved, status: :canceled })
    reasons.delete_spent(edit db, tx.now)
  }
}

fn heading(id: Str, saved: Count) -> Heading {
  Heading { id, details: saved.details, status: saved.status }
}

fn summary(db: State, id: Str, saved: Count, now: Moment) -> Summary {
  Summary {
    heading: heading(id, saved),
    zone_name: saved.zone_name,
    is_over: saved.is_over(now),
    table_count: saved.seats.size / 2,
    empty_seats: saved.seats.count(occupant => occupant is none),
    posted_places: db.postings.count_under(id),
    has_offers: db.offers.count_under(id) > 0,
  }
}

fn future_hours(details: Details, zone_name: Str, now: Moment) -> Hours {
  hours = details.hours_in(zone_name) else fail calls.invalid(
    "That day can't be placed in your time zone. Check your device's clock."
  )
  if hours.until <= now {
    fail calls.invalid("That time has already passed.", field: "day")
  }

  // Such a count would overlap nothing, so its counters could be seated elsewhere too.
  if hours.until <= hours.from {
    fail calls.invalid("The clocks go forward that night, so choose a later end.", field: "end")
  }

  hours
}
