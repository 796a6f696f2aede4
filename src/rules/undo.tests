import ../support/sample_state {
  after_an_accept, allow_undo, broken_by, broken_from, move_to_the_gym, replace_d1, reseat,
}

test "an Undo is for just the seats that last changed" {
  rule = "an Undo is for just the seats that last changed"
  expect broken_by("clerk", db => replace_d1(edit db)) == ""
  expect broken_by("clerk", db => replace_d1(edit db, seats: [])) == rule
  expect broken_by("clerk", db => replace_d1(edit db, seats: [0, each(1, 4)])) == rule
  expect broken_by("clerk", db => replace_d1(edit db, counter_id: "r2")) == rule
  expect broken_by("clerk", db => allow_undo(edit db, [0])) == rule

  accepted = after_an_accept()
  expect broken_from(accepted, "clerk", db => reseat(edit db, "tonight", "d2 r1")) == ""
  expect broken_from(accepted, "clerk", db => reseat(edit db, "tonight", "d2 r1 r2 -")) == rule
  expect broken_from(accepted, "clerk", db => allow_undo(edit db, [0, 1])) == rule
  expect broken_from(accepted, "clerk", db => _ = db.accepts.update("tonight", it => it.at += 1m))
    == rule
}

test "an Accept is saved with its count's revision, and keeps it" {
  rule = "an Undo is for just the seats that last changed"
  var moved = after_an_accept()
  move_to_the_gym(edit moved, 1)
  expect broken_from(moved, "clerk", db => _ = db.accepts.update("tonight", it => it.revision = 1))
    == rule
  for revision in 0..=2 {
    expect broken_from(moved, "clerk", db => {
      reseat(edit db, "tonight", "d1 r1 - -")
      allow_undo(edit db, [0], counter_id: "d2")
      _ = db.accepts.update("tonight", it => it.revision = revision)
    }) == if revision == 1 { "" } else { rule }
  }
}

test "only a clerk saves what Undo brings back" {
  (rule, accepted) = ("only a clerk saves what Undo brings back", after_an_accept())
  expect broken_from(accepted, "d2", db => db.accepts.remove("tonight")) == ""
  expect broken_from(accepted, "d2", db => _ =
      db.accepts.update("tonight", it => it.excused = ["r2"]))
    == rule
  expect broken_by("d2", db => db.ended_offers.put(("tonight", "r1", "d2"), Moment.epoch())) == rule
}
