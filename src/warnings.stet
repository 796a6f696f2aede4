// Who is warned that a count's time or venue has changed. A warning is a mark on someone's notice.
// It mails nobody, but a letter that's waiting will include it.
import ./count { Count }
import ./offer_key { OfferKey, count_of, reserve_of, reserves_of }
import ./state { Accepted, Notice, State }

// `standing` has the count's offers from before this change.
pub fn settle(
  edit db: State,
  count_id: Str,
  earlier: Count,
  changed: Count,
  standing: [OfferKey],
  undone: Accepted?,
) {
  // Everyone who is still to hear, as the count moves. That includes anyone who hasn't heard that
  // they've lost their seat, since they may get one again.
  if changed.reschedules(earlier) {
    warn(edit db, count_id, db.notices.all().under(count_id).keys().map(((_, id)) => id))
  }

  // A reserve who is seated, if the count has moved since their latest offer.
  outdated = outdated_ids(db, standing, changed.revision)
  warn(edit db, count_id, outdated.filter(id => changed.seats.has(id)))

  // The counters whom Undo puts back, if it has moved since the Accept.
  if undone is some(accepted) and accepted.revision != changed.revision {
    warn(edit db, count_id, accepted.displaced.values().map(it => it.counter_id))
  }
}

// The reserves who made none of their offers at this revision.
fn outdated_ids(db: State, offers: [OfferKey], revision: Int) -> List<Text> {
  claim every id: Text {
    result.has(id)
      == ((any key in offers { reserve_of(key) == id }) and every key in offers {
        reserve_of(key) != id or db.revision_of_offer(key) != revision
      })
  }

  up_to_date = Set.of(reserves_of(offers.filter(key => db.revision_of_offer(key) == revision)))
  reserves_of(offers).filter(id => not up_to_date.has(id))
}

fn warn(edit db: State, count_id: Str, volunteer_ids: [Text]) {
  claim every key: (Text, Text) {
    db.notices.row(key)
      == if key.0 == count_id
          and volunteer_ids.has(key.1)
          and (old db).notices.row(key) is some(notice) {
            some(Notice { ..notice, is_rescheduled: true })
          } else {
            (old db).notices.row(key)
          }
  }

  for id in volunteer_ids {
    _ = db.notices.update((count_id, id), notice => { notice.is_rescheduled = true })
  }
}

// ## What the claims are written in terms of

pub spec fn is_warned(db: State, count_id: Str, volunteer_id: Text) -> Bool {
  db.notices.row((count_id, volunteer_id))?.is_rescheduled == true
}

// Whether a reserve has offers at this count, and made none of them at this revision of it.
pub spec fn has_only_older(db: State, count_id: Str, reserve_id: Text, revision: Int) -> Bool {
  (any key: OfferKey {
    db.offers.has(key) and count_of(key) == count_id and reserve_of(key) == reserve_id
  })
    and every key: OfferKey {
      if db.offers.has(key) and count_of(key) == count_id and reserve_of(key) == reserve_id {
        db.revision_of_offer(key) != revision
      }
    }
}
