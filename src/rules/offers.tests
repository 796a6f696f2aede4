import ../support/planning { details }
import ../support/sample_state {
  after_an_accept, broken_by, broken_from, move_to_the_gym, offer, post, sample_state, shift,
}

test "only its reserve or a clerk makes an offer" {
  rule = "only its reserve or a clerk makes an offer"
  expect broken_by(each("d2", "clerk"), db => offer(edit db, "r1", "d2")) == ""
  expect broken_by(each("d1", "r1"), db => offer(edit db, "r1", "d2")) == rule
  expect broken_by("r1", db => offer(edit db, any_place, "d2")) == rule
  expect broken_by(each("d2", "r1"), db => db.offers.remove(("tonight", "r1", "r2"))) == rule
  expect broken_by("r1", db => {
    db.offers.remove(("tonight", "r1", "r2"))
    db.postings.remove(("tonight", "r1"))
  }) == ""
}

test "no offer outlasts a new day or longer hours" {
  rule = "no offer outlasts a new day or longer hours"
  next_week = details("A count", "2027-03-09")
  expect broken_by("clerk", db => _ = db.counts.update("tonight", it => it.details = next_week))
    == rule
  expect broken_by("clerk", db => shift(edit db, -1m, 0m)) == rule
  expect broken_by("clerk", db => shift(edit db, 0m, 1m)) == rule
  expect broken_by("clerk", db => shift(edit db, 1m, -1m)) == ""
  expect broken_by("clerk", db => {
    shift(edit db, 12h, 12h)
    db.offers.remove(("tonight", "r1", "r2"))
  }) == ""
}

test "an offer that Undo would bring back doesn't outlast longer hours" {
  expect broken_from(after_an_accept(), "clerk", db => shift(edit db, 0m, -1m)) == ""
  expect broken_from(after_an_accept(), "clerk", db => shift(edit db, 0m, 1m))
    == "no offer outlasts a new day or longer hours"
}

test "a revision tells whether the time or venue has changed" {
  rule = "a revision tells whether the time or venue has changed"
  expect broken_by("clerk", db => move_to_the_gym(edit db, 1)) == ""
  expect broken_by("clerk", db => move_to_the_gym(edit db, 0)) == rule
  expect broken_by("clerk", db => _ = db.counts.update("tonight", it => it.hours.from += 1m))
    == rule
  expect broken_by("clerk", db => _ = db.counts.update("tonight", it => it.revision = 1)) == rule

  var moved = sample_state()
  move_to_the_gym(edit moved, 1)
  expect broken_from(moved, "r2", db => db.offer_revisions.put(("tonight", "r1", "r2"), 1)) == rule
  for revision in 0..=2 {
    expect broken_from(moved, "d2", db => {
      offer(edit db, "r1", "d2")
      db.offer_revisions.put(("tonight", "r1", "d2"), revision)
    }) == if revision == 1 { "" } else { rule }
  }
}

test "each of a volunteer's postings and offers adds to their own tally" {
  rule = "each of a volunteer's postings and offers adds to their own tally"
  expect broken_by("d1", db => {
    post(edit db, "d1")
    db.tallies.remove(("tonight", "d1", "d1"))
  }) == rule

  expect broken_by("d2", db => db.offers.put(("tonight", "r1", "d2"), Moment.epoch())) == rule
  expect broken_by("r1", db => db.tallies.remove(("tonight", "r1", "r1"))) == rule
  expect broken_by("d1", db => db.tallies.put(("tonight", "r1", "r1"), 5)) == rule
}
