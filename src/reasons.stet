// Deletes the reasons for being away once their count is over. Each posting stays, since its
// counter is still away during those hours.
import server/jobs
import ./state { database, State, has_reason, without_reason }

// No reason may outlast its count by an hour, and this leaves time for a late or failed try.
const period = 15m

// This runs until the server stops.
pub fn keep_deleting() {
  jobs.every(database, "delete reasons", period, (db, tx) => delete_spent(edit db, tx.now))
}

pub fn delete_spent(edit db: State, now: Moment) {
  claim every key: (Text, Text) {
    if db.is_over(key.0, now) and db.postings.row(key) is some(stored) { not has_reason(stored) }
  }

  // No place is posted or taken back, a coming count keeps its reasons, and nothing else changes.
  claim every key: (Text, Text) {
    identical(db.postings.row(key), (old db).postings.row(key))
      or (db.is_over(key.0, now)
        and (old db).postings.row(key) is some(stored)
        and db.postings.row(key) == without_reason(stored))
  }

  claim identical(db, State { ..old db, postings: db.postings })

  for key in db.postings.all().keys() {
    if not db.is_over(key.0, now) { continue }
    stored = db.postings.get(key) else panic("it has just been listed")
    if stored != without_reason(stored) { db.postings.put(key, without_reason(stored)) }
  }
}
