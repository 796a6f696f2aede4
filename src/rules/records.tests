import ../support/sample_state { broken_by }

test "a volunteer can only clear their own notice" {
  rule = "a volunteer can only clear their own notice"
  expect broken_by(each("d1", "clerk"), db => db.notices.remove(("tonight", "d1"))) == ""
  expect broken_by("r1", db => db.notices.remove(("tonight", "d1"))) == rule
}

test "the history is only added to, and only by a clerk" {
  rule = "the history is only added to, and only by a clerk"
  record = Record { at: Moment.epoch(), clerk: "C", text: "Released." }
  expect broken_by("clerk", db => db.history.put(("tonight", "2"), record)) == ""
  expect broken_by("d1", db => db.history.put(("tonight", "2"), record)) == rule
  expect broken_by("clerk", db => db.history.put(("tonight", "1"), record)) == rule
}
