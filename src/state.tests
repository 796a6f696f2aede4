// These tests break each rule on purpose. The mutations never do, so nothing else would notice if a
// rule were weakened or removed.

import ./count { Hours }
import ./support/accounts { invited_account }
import ./support/plain_seats { plan }
import ./support/planning { details }

// The first letter of a volunteer's id is their affiliation, and their account has the same id.
fn sample_state() -> State {
  var sample = State {}
  for id in ["d1", "d2", "r1", "r2"] { enroll(edit sample, id) }
  sample.counts.put("tonight", published_count("d1 r1 - -", 0h))
  sample.counts.put("yesterday", published_count("d2 r2", -24h))
  post(edit sample, "r1")
  give_reason(edit sample, "tonight", "r1", "Surgery")
  give_reason(edit sample, "yesterday", "d2", "Fishing")
  offer(edit sample, "r1", "r2")
  sample.notices.put(("tonight", "d1"), Notice { known_table: none, at: Moment.epoch() })
  sample.history.put(("tonight", "1"), Record { at: Moment.epoch(), clerk: "C", text: "Moved." })
  sample
}

// A published count that lasts three hours. The time in these tests is the epoch.
fn published_count(seats: Str, starts_in: Duration) -> Count {
  from = Moment.epoch() + starts_in
  Count {
    details: details("A count"),
    zone_name: "UTC",
    hours: Hours { from, until: from + 3h },
    seats: plan(seats),
    status: :published,
  }
}

fn post(edit db: State, id: Str) {
  db.postings.put(("tonight", id), Private(id, Posting { reason: "", at: Moment.epoch() }))
  db.tallies.put(("tonight", id, id), 1)
}

fn give_reason(edit db: State, count_id: Str, id: Str, reason: Note) {
  db.postings.put((count_id, id), Private(id, Posting { reason, at: Moment.epoch() }))
}

fn offer(edit db: State, counter_id: Str, reserve_id: Str) {
  db.offers.put(("tonight", counter_id, reserve_id), Moment.epoch())
  db.tallies.put(("tonight", counter_id, reserve_id), 1)
}

fn reseat(edit db: State, id: Str, seats: Str) {
  _ = db.counts.update(id, it => it.seats = plan(seats))
}

fn shift(edit db: State, start_by: Duration, end_by: Duration) {
  _ = db.counts.update("tonight", it => {
    it.hours = Hours { from: it.hours.from + start_by, until: it.hours.until + end_by }
    it.revision += 1
  })
}

fn enroll(edit db: State, id: Str) {
  db.volunteers.put(id, Volunteer { name: "Someone", phone: "", account_id: id })
  set_party(edit db, id, id.first_bytes(1))
}

fn retire(edit db: State, id: Str) { _ = db.volunteers.update(id, it => it.is_retired = true) }

fn set_party(edit db: State, id: Str, party_id: Str) {
  db.affiliations.put(id, Private(id, Affiliation { party_id }))
}

// Returns the rule that this edit breaks, or "" if it's allowed. Anyone but "clerk" is a volunteer.
fn broken_by(user_id: Str, make_edit: fn(edit State)) -> Text {
  broken_from(sample_state(), user_id, make_edit)
}

fn broken_from(before: State, user_id: Str, make_edit: fn(edit State)) -> Text {
  role = if user_id == "clerk" { Role.clerk } else { Role.volunteer }
  var after = copy before, tx = saved_state.fake_tx(user_id, Moment.epoch(), role.rank())
  make_edit(edit after)
  saved_state.run_rules(before, after, edit tx)
  tx.broken_rule.map(rule => "{rule.text()}") else ""
}

test "only a clerk names another clerk" {
  expect broken_by("clerk", db => db.clerks.put("dee", "Dee")) == ""
  expect broken_by("d1", db => db.clerks.put("dee", "Dee")) == "only a clerk names another clerk"
}

test "a clerk's invitation is in its sender's name" {
  rule = "a clerk's invitation is in its sender's name"
  expect broken_by("clerk", db => db.invited_by.put("dee", "clerk")) == ""
  expect broken_by("clerk", db => db.invited_by.put("dee", "gil")) == rule
  expect broken_by("d1", db => db.invited_by.put("dee", "d1")) == rule
}

test "no invitation to be a clerk is from one who is disabled" {
  var db = State {}, tx = saved_state.fake_tx("clerk", Moment.epoch(), Role.clerk.rank())
  sender_id = invited_account(edit tx, "gil")
  db.invited_by.put(invited_account(edit tx, "ann"), sender_id)
  saved_state.run_rules(db, db, edit tx)
  expect tx.broken_rule is none

  members.disable(edit tx, sender_id, members.allowed_by_app(), database)
  saved_state.run_rules(db, db, edit tx)
  expect tx.broken_rule.map(rule => "{rule.text()}")
    == "no invitation to be a clerk is from one who is disabled"
}

test "only a clerk changes the roster" {
  rule = "only a clerk changes the roster"
  expect broken_by("clerk", db => enroll(edit db, "g1")) == ""
  expect broken_by("d1", db => db.parties.put("g", "Green")) == rule
  expect broken_by("d1", db => set_party(edit db, "d1", "g")) == rule
  expect broken_by("d1", db => _ = db.volunteers.update("d1", it => it.name = "Me")) == rule
}

test "every volunteer has an affiliation" {
  rule = "every volunteer has an affiliation"
  expect broken_by("clerk", db => db.affiliations.remove("r2")) == rule
  expect broken_by("clerk", db => db.volunteers.put("g1", Volunteer { name: "G", phone: "" }))
    == rule
}

test "only a clerk changes who sits where" {
  rule = "only a clerk changes who sits where"
  expect broken_by("clerk", db => reseat(edit db, "tonight", "d2 r1 - -")) == ""
  expect broken_by(each("d1", "d2"), db => reseat(edit db, "tonight", "d2 r1 - -")) == rule
}

test "a count that's over stays as it was" {
  rule = "a count that's over stays as it was"
  expect broken_by("clerk", db => reseat(edit db, "yesterday", "d1 r2")) == rule
  expect broken_by("clerk", db => db.counts.remove("yesterday")) == rule
}

test "no table has two people of one affiliation" {
  rule = "no table has two people of one affiliation"
  expect broken_by("clerk", db => reseat(edit db, "tonight", "d1 r1 r2 d2")) == ""
  expect broken_by("clerk", db => reseat(edit db, "tonight", "d1 - r1 r2")) == rule
  expect broken_by("clerk", db => db.counts.put("new", published_count("d1 d2", 9h))) == rule
  expect broken_by("clerk", db => set_party(edit db, "r1", "d")) == rule
  expect broken_by("clerk", db => set_party(edit db, "r2", "d")) == ""  // Their count is over.
}

test "nobody is seated twice" {
  rule = "nobody is seated twice"
  expect broken_by("clerk", db => reseat(edit db, "tonight", "d1 r1 - d1")) == rule
  expect broken_by("clerk", db => db.counts.put("new", published_count("- r1", 2h))) == rule
  expect broken_by("clerk", db => db.counts.put("new", published_count("- r1", 3h))) == ""
}

test "the coming counts don't gain a time zone" {
  rule = "the coming counts don't gain a time zone"
  abroad = Count { ..published_count("- -", 9h), zone_name: "Europe/Paris" }
  expect broken_by("clerk", db => db.counts.put("new", published_count("- -", 9h))) == ""
  expect broken_by("clerk", db => db.counts.put("new", abroad)) == rule
  expect broken_by(
    "clerk",
    db => _ = db.counts.update("tonight", it => it.zone_name = "Europe/Paris"),
  ) == rule

  var all_over = sample_state()
  _ = all_over.counts.update("tonight", it => it.status = :canceled)
  expect broken_from(all_over, "clerk", db => db.counts.put("new", abroad)) == ""
}

test "only an active volunteer has a seat at a coming count" {
  rule = "only an active volunteer has a seat at a coming count"
  expect broken_by("clerk", db => reseat(edit db, "tonight", "d1 r1 stranger -")) == rule
  expect broken_by("clerk", db => db.volunteers.remove("d1")) == rule
  expect broken_by("clerk", db => retire(edit db, "d1")) == rule
  expect broken_by("clerk", db => retire(edit db, "d2")) == ""  // Their count is over.
}

test "only its counter or a clerk posts a place" {
  rule = "only its counter or a clerk posts a place"
  expect broken_by(each("d1", "clerk"), db => post(edit db, "d1")) == ""
  expect broken_by("r1", db => post(edit db, "d1")) == rule
  expect broken_by("d1", db => db.postings.remove(("tonight", "r1"))) == rule
}

test "a posted place is still its counter's" {
  rule = "a posted place is still its counter's"
  expect broken_by("d2", db => post(edit db, "d2")) == rule
  expect broken_by("clerk", db => reseat(edit db, "tonight", "d1 r2 - -")) == rule
}

test "no change leaves a reason at a count that's over" {
  rule = "no change leaves a reason at a count that's over"
  expect broken_by("clerk", db => give_reason(edit db, "tonight", "r1", "Flu")) == ""
  expect broken_by("clerk", db => give_reason(edit db, "yesterday", "r2", "Flu")) == rule
  expect broken_by("clerk", db => {
    give_reason(edit db, "tonight", "r1", "Flu")
    _ = db.counts.update("tonight", it => it.status = :canceled)
  }) == rule
}

test "the server may delete a reason once its count is over, and do no more than that" {
  rule = "only its counter or a clerk posts a place"
  expect broken_by("", db => give_reason(edit db, "yesterday", "d2", "")) == ""
  expect broken_by("", db => give_reason(edit db, "tonight", "r1", "")) == rule
  expect broken_by("", db => give_reason(edit db, "yesterday", "r2", "")) == rule
  expect broken_by("", db => db.postings.remove(("yesterday", "d2"))) == rule
}

test "only its reserve or a clerk makes an offer" {
  rule = "only its reserve or a clerk makes an offer"
  expect broken_by(each("d2", "clerk"), db => offer(edit db, "r1", "d2")) == ""
  expect broken_by(each("d1", "r1"), db => offer(edit db, "r1", "d2")) == rule
  expect broken_by("r1", db => offer(edit db, any_place, "d2")) == rule
  expect broken_by(each("d2", "r1"), db => db.offers.remove(("tonight", "r1", "r2"))) == rule
  expect broken_by("r1", db => {
    db.offers.remove(("tonight", "r1", "r2"))
    db.postings.remove(("tonight", "r1"))
  }) == ""
}

test "an offer by name is for a place that's posted" {
  rule = "an offer by name is for a place that's posted"
  expect broken_by("d2", db => offer(edit db, any_place, "d2")) == ""
  expect broken_by("d2", db => offer(edit db, "d1", "d2")) == rule
  expect broken_by("r1", db => db.postings.remove(("tonight", "r1"))) == rule
}

test "no offer outlasts a new day or longer hours" {
  rule = "no offer outlasts a new day or longer hours"
  next_week = details("A count", "2027-03-09")
  expect broken_by("clerk", db => _ = db.counts.update("tonight", it => it.details = next_week))
    == rule
  expect broken_by("clerk", db => shift(edit db, -1m, 0m)) == rule
  expect broken_by("clerk", db => shift(edit db, 0m, 1m)) == rule
  expect broken_by("clerk", db => shift(edit db, 1m, -1m)) == ""
  expect broken_by("clerk", db => {
    shift(edit db, 12h, 12h)
    db.offers.remove(("tonight", "r1", "r2"))
  }) == ""
}

test "each of a volunteer's postings and offers adds to their own tally" {
  rule = "each of a volunteer's postings and offers adds to their own tally"
  expect broken_by("d1", db => {
    post(edit db, "d1")
    db.tallies.remove(("tonight", "d1", "d1"))
  }) == rule

  expect broken_by("d2", db => db.offers.put(("tonight", "r1", "d2"), Moment.epoch())) == rule
  expect broken_by("r1", db => db.tallies.remove(("tonight", "r1", "r1"))) == rule
  expect broken_by("d1", db => db.tallies.put(("tonight", "r1", "r1"), 5)) == rule
}

test "a volunteer can only clear their own notice" {
  rule = "a volunteer can only clear their own notice"
  expect broken_by(each("d1", "clerk"), db => db.notices.remove(("tonight", "d1"))) == ""
  expect broken_by("r1", db => db.notices.remove(("tonight", "d1"))) == rule
}

test "the history is only added to, and only by a clerk" {
  rule = "the history is only added to, and only by a clerk"
  record = Record { at: Moment.epoch(), clerk: "C", text: "Released." }
  expect broken_by("clerk", db => db.history.put(("tonight", "2"), record)) == ""
  expect broken_by("d1", db => db.history.put(("tonight", "2"), record)) == rule
  expect broken_by("clerk", db => db.history.put(("tonight", "1"), record)) == rule
}

// ## Undo

fn allow_undo(edit db: State, seats: [Size], counter_id: Str = "d1") {
  displaced = Map.of(seats, seat => (seat, Displaced { counter_id, posted_at: none }))
  (at, count_ends) = (Moment.epoch(), Moment.epoch() + 3h)
  db.accepts.put("tonight", Accepted { id: "1", at, count_ends, displaced, excused: [] })
}

fn replace_d1(edit db: State, seats: [Size] = [0], counter_id: Str = "d1") {
  reseat(edit db, "tonight", "d2 r1 - -")
  allow_undo(edit db, seats, counter_id: counter_id)
}

fn after_an_accept() -> State {
  var sample = sample_state()
  replace_d1(edit sample)
  sample.offers.remove(("tonight", "r1", "r2"))
  sample.ended_offers.put(("tonight", any_place, "d2"), Moment.epoch())
  sample
}

test "an Undo is for just the seats that last changed" {
  rule = "an Undo is for just the seats that last changed"
  expect broken_by("clerk", db => replace_d1(edit db)) == ""
  expect broken_by("clerk", db => replace_d1(edit db, seats: [])) == rule
  expect broken_by("clerk", db => replace_d1(edit db, seats: [0, each(1, 4)])) == rule
  expect broken_by("clerk", db => replace_d1(edit db, counter_id: "r2")) == rule
  expect broken_by("clerk", db => allow_undo(edit db, [0])) == rule

  accepted = after_an_accept()
  expect broken_from(accepted, "clerk", db => reseat(edit db, "tonight", "d2 r1")) == ""
  expect broken_from(accepted, "clerk", db => reseat(edit db, "tonight", "d2 r1 r2 -")) == rule
  expect broken_from(accepted, "clerk", db => allow_undo(edit db, [0, 1])) == rule
  expect broken_from(accepted, "clerk", db => _ = db.accepts.update("tonight", it => it.at += 1m))
    == rule
}

test "only a clerk saves what Undo brings back" {
  (rule, accepted) = ("only a clerk saves what Undo brings back", after_an_accept())
  expect broken_from(accepted, "d2", db => db.accepts.remove("tonight")) == ""
  expect broken_from(accepted, "d2", db => _ =
      db.accepts.update("tonight", it => it.excused = ["r2"]))
    == rule
  expect broken_by("d2", db => db.ended_offers.put(("tonight", "r1", "d2"), Moment.epoch())) == rule
}

test "an offer that Undo would bring back doesn't outlast longer hours" {
  expect broken_from(after_an_accept(), "clerk", db => shift(edit db, 0m, -1m)) == ""
  expect broken_from(after_an_accept(), "clerk", db => shift(edit db, 0m, 1m))
    == "no offer outlasts a new day or longer hours"
}

// ## Revisions

fn move_to_the_gym(edit db: State, revision: Int) {
  _ = db.counts.update("tonight", it => {
    it.details.venue = "Gym"
    it.revision = revision
  })
}

test "a revision tells whether the time or venue has changed" {
  rule = "a revision tells whether the time or venue has changed"
  expect broken_by("clerk", db => move_to_the_gym(edit db, 1)) == ""
  expect broken_by("clerk", db => move_to_the_gym(edit db, 0)) == rule
  expect broken_by("clerk", db => _ = db.counts.update("tonight", it => it.hours.from += 1m))
    == rule
  expect broken_by("clerk", db => _ = db.counts.update("tonight", it => it.revision = 1)) == rule

  var moved = sample_state()
  move_to_the_gym(edit moved, 1)
  expect broken_from(moved, "r2", db => db.offer_revisions.put(("tonight", "r1", "r2"), 1)) == rule
  for revision in 0..=2 {
    expect broken_from(moved, "d2", db => {
      offer(edit db, "r1", "d2")
      db.offer_revisions.put(("tonight", "r1", "d2"), revision)
    }) == if revision == 1 { "" } else { rule }
  }
}

test "an Accept is saved with its count's revision, and keeps it" {
  rule = "an Undo is for just the seats that last changed"
  var moved = after_an_accept()
  move_to_the_gym(edit moved, 1)
  expect broken_from(moved, "clerk", db => _ = db.accepts.update("tonight", it => it.revision = 1))
    == rule
  for revision in 0..=2 {
    expect broken_from(moved, "clerk", db => {
      reseat(edit db, "tonight", "d1 r1 - -")
      allow_undo(edit db, [0], counter_id: "d2")
      _ = db.accepts.update("tonight", it => it.revision = revision)
    }) == if revision == 1 { "" } else { rule }
  }
}
