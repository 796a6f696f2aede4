// A small State, and edits to it, with which the tests in rules/ break each rule on purpose. The
// mutations never do, so nothing else would notice if a rule were weakened or removed.
import server/private_rows { Private }
import server/saved_state
import /share/places { any_place }
import ../count { Count, Hours, Note }
import ../roles { Role }
import ../state { Accepted, Affiliation, Displaced, Notice, Posting, Record, State, Volunteer }
import ./plain_seats { plan }
import ./planning { details }

// Returns the rule that this edit breaks, or "" if it's allowed. Anyone but "clerk" is a volunteer.
pub fn broken_by(user_id: Str, make_edit: fn(edit State)) -> Text {
  broken_from(sample_state(), user_id, make_edit)
}

pub fn broken_from(before: State, user_id: Str, make_edit: fn(edit State)) -> Text {
  role = if user_id == "clerk" { Role.clerk } else { Role.volunteer }
  var after = copy before, tx = saved_state.fake_tx(user_id, Moment.epoch(), role.rank())
  make_edit(edit after)
  saved_state.run_rules(before, after, edit tx)
  tx.broken_rule.map(rule => "{rule.text()}") else ""
}

// The first letter of a volunteer's id is their affiliation, and their account has the same id.
pub fn sample_state() -> State {
  var sample = State {}
  for id in ["d1", "d2", "r1", "r2"] { enroll(edit sample, id) }
  sample.counts.put("tonight", published_count("d1 r1 - -", 0h))
  sample.counts.put("yesterday", published_count("d2 r2", -24h))
  post(edit sample, "r1")
  give_reason(edit sample, "tonight", "r1", "Surgery")
  give_reason(edit sample, "yesterday", "d2", "Fishing")
  offer(edit sample, "r1", "r2")
  sample.notices.put(("tonight", "d1"), Notice { known_table: none, at: Moment.epoch() })
  sample.history.put(("tonight", "1"), Record { at: Moment.epoch(), clerk: "C", text: "Moved." })
  sample
}

// A published count that lasts three hours. The time in these tests is the epoch.
pub fn published_count(seats: Str, starts_in: Duration) -> Count {
  from = Moment.epoch() + starts_in
  Count {
    details: details("A count"),
    zone_name: "UTC",
    hours: Hours { from, until: from + 3h },
    seats: plan(seats),
    status: :published,
  }
}

pub fn post(edit db: State, id: Str) {
  db.postings.put(("tonight", id), Private(id, Posting { reason: "", at: Moment.epoch() }))
  db.tallies.put(("tonight", id, id), 1)
}

pub fn give_reason(edit db: State, count_id: Str, id: Str, reason: Note) {
  db.postings.put((count_id, id), Private(id, Posting { reason, at: Moment.epoch() }))
}

pub fn offer(edit db: State, counter_id: Str, reserve_id: Str) {
  db.offers.put(("tonight", counter_id, reserve_id), Moment.epoch())
  db.tallies.put(("tonight", counter_id, reserve_id), 1)
}

pub fn reseat(edit db: State, id: Str, seats: Str) {
  _ = db.counts.update(id, it => it.seats = plan(seats))
}

pub fn shift(edit db: State, start_by: Duration, end_by: Duration) {
  _ = db.counts.update("tonight", it => {
    it.hours = Hours { from: it.hours.from + start_by, until: it.hours.until + end_by }
    it.revision += 1
  })
}

pub fn enroll(edit db: State, id: Str) {
  db.volunteers.put(id, Volunteer { name: "Someone", phone: "", account_id: id })
  set_party(edit db, id, id.first_bytes(1))
}

pub fn retire(edit db: State, id: Str) { _ = db.volunteers.update(id, it => it.is_retired = true) }

pub fn set_party(edit db: State, id: Str, party_id: Str) {
  db.affiliations.put(id, Private(id, Affiliation { party_id }))
}

pub fn move_to_the_gym(edit db: State, revision: Int) {
  _ = db.counts.update("tonight", it => {
    it.details.venue = "Gym"
    it.revision = revision
  })
}

pub fn allow_undo(edit db: State, seats: [Size], counter_id: Str = "d1") {
  displaced = Map.of(seats, seat => (seat, Displaced { counter_id, posted_at: none }))
  (at, count_ends) = (Moment.epoch(), Moment.epoch() + 3h)
  db.accepts.put("tonight", Accepted { id: "1", at, count_ends, displaced, excused: [] })
}

pub fn replace_d1(edit db: State, seats: [Size] = [0], counter_id: Str = "d1") {
  reseat(edit db, "tonight", "d2 r1 - -")
  allow_undo(edit db, seats, counter_id: counter_id)
}

pub fn after_an_accept() -> State {
  var sample = sample_state()
  replace_d1(edit sample)
  sample.offers.remove(("tonight", "r1", "r2"))
  sample.ended_offers.put(("tonight", any_place, "d2"), Moment.epoch())
  sample
}
