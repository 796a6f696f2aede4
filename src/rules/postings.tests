import ../support/sample_state { broken_by, give_reason, post }

test "only its counter or a clerk posts a place" {
  rule = "only its counter or a clerk posts a place"
  expect broken_by(each("d1", "clerk"), db => post(edit db, "d1")) == ""
  expect broken_by("r1", db => post(edit db, "d1")) == rule
  expect broken_by("d1", db => db.postings.remove(("tonight", "r1"))) == rule
}

test "the server may delete a reason once its count is over, and do no more than that" {
  rule = "only its counter or a clerk posts a place"
  expect broken_by("", db => give_reason(edit db, "yesterday", "d2", "")) == ""
  expect broken_by("", db => give_reason(edit db, "tonight", "r1", "")) == rule
  expect broken_by("", db => give_reason(edit db, "yesterday", "r2", "")) == rule
  expect broken_by("", db => db.postings.remove(("yesterday", "d2"))) == rule
}

test "no change leaves a reason at a count that's over" {
  rule = "no change leaves a reason at a count that's over"
  expect broken_by("clerk", db => give_reason(edit db, "tonight", "r1", "Flu")) == ""
  expect broken_by("clerk", db => give_reason(edit db, "yesterday", "r2", "Flu")) == rule
  expect broken_by("clerk", db => {
    give_reason(edit db, "tonight", "r1", "Flu")
    _ = db.counts.update("tonight", it => it.status = :canceled)
  }) == rule
}
