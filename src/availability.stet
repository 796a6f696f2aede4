// Who could be asked to take a seat during a count's hours. Someone is *busy* if they have a seat
// then, and *away* if they've said that they can't come. A reserve who is neither is *free*.
import ./count { Count }
import ./postings
import ./state { State }

// Whether they have a seat at this count, or at a coming one that overlaps it.
pub spec fn is_busy(db: State, planned: Count, now: Moment, volunteer_id: Text) -> Bool {
  planned.seats.has(volunteer_id) or any id: Text {
    db.counts.row(id) is some(other)
      and not other.is_over(now)
      and other.hours.overlaps(planned.hours)
      and other.seats.has(volunteer_id)
  }
}

pub fn busy_during(db: State, planned: Count, now: Moment) -> Set<Text> {
  claim every id: Text { result.has(id) == is_busy(db, planned, now, id) }

  open = state.open_counts(db.counts, now)
  overlapping = open.filter(it => it.hours.overlaps(planned.hours))
  seats = overlapping.flat_map(it => it.seats)
  prove every id: Text {
    seats.has(id) == any it in overlapping { it.seats.has(id) }
  }

  prove every id: Text {
    seats.has(id) == any it in open { it.hours.overlaps(planned.hours) and it.seats.has(id) }
  }

  prove every id: Text {
    (seats + planned.seats).has(id) == is_busy(db, planned, now, id)
  }

  Set.of((seats + planned.seats).filter_map(id => id))
}

// Whether they've said that they can't come, to this count or to any that overlaps it. That's still
// so if the other count has been canceled.
pub spec fn is_away(db: State, planned: Count, volunteer_id: Text) -> Bool {
  planned.excused.has(volunteer_id) or any id: Text {
    db.counts.row(id) is some(other)
      and other.hours.overlaps(planned.hours)
      and (other.excused.has(volunteer_id) or db.postings.has((id, volunteer_id)))
  }
}

// The ids of the counts that overlap this one, whether or not they're over.
pub fn overlapping_ids(db: State, planned: Count) -> List<Text> {
  claim every id: Text {
    result.has(id) == (db.counts.row(id) is some(other) and other.hours.overlaps(planned.hours))
  }

  db.counts.all().keys().filter(id => db.counts.get(id)?.hours.overlaps(planned.hours) == true)
}

pub fn away_during(db: State, planned: Count) -> Set<Text> {
  claim every id: Text { result.has(id) == is_away(db, planned, id) }

  count_ids = overlapping_ids(db, planned)
  away = count_ids.flat_map(count_id => away_from(db, count_id))
  prove every id: Text {
    away.has(id) == any count_id in count_ids { away_from(db, count_id).has(id) }
  }

  prove every id: Text { (away + planned.excused).has(id) == is_away(db, planned, id) }

  Set.of(away + planned.excused)
}

fn away_from(db: State, count_id: Str) -> List<Text> {
  claim every id: Text {
    result.has(id)
      == (db.postings.has((count_id, id))
        or (db.counts.row(count_id) is some(saved) and saved.excused.has(id)))
  }

  (db.counts.get(count_id)?.excused else []) + postings.posted_ids(db, count_id)
}

pub spec fn is_free_reserve(db: State, planned: Count, now: Moment, volunteer_id: Text) -> Bool {
  db.volunteers.row(volunteer_id)?.is_retired == false
    and not is_busy(db, planned, now, volunteer_id)
    and not is_away(db, planned, volunteer_id)
}

// Everyone who could be asked to take a seat at this count.
pub fn reserve_ids(db: State, planned: Count, now: Moment) -> List<Text> {
  claim every id: Text { result.has(id) == is_free_reserve(db, planned, now, id) }

  (busy, away) = (busy_during(db, planned, now), away_during(db, planned))
  db.active_ids().filter(id => not busy.has(id) and not away.has(id))
}
