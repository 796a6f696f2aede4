// These tests break each rule on purpose. The mutations never do, so nothing else would notice if a
// rule were weakened or removed.

// The first letter of a volunteer's id is their affiliation.
fn sample_state() -> State {
  var sample = State {}
  for id in ["d1", "d2", "r1", "r2"] { enroll(edit sample, id) }
  sample
}

fn enroll(edit db: State, id: Str) {
  db.volunteers.put(id, Volunteer { name: "Someone", phone: "" })
  set_party(edit db, id, id.first_bytes(1))
}

fn set_party(edit db: State, id: Str, party_id: Str) {
  db.affiliations.put(id, Private(id, Affiliation { party_id }))
}

// Returns the rule that this edit breaks, or "" if it's allowed. Anyone but "clerk" is a volunteer.
fn broken_by(user_id: Str, make_edit: fn(edit State)) -> Text {
  before = sample_state()
  role = if user_id == "clerk" { Role.clerk } else { Role.volunteer }
  var after = copy before, tx = saved_state.fake_tx(user_id, Moment.epoch(), role.rank())
  make_edit(edit after)
  saved_state.run_rules(before, after, edit tx)
  tx.broken_rule.map(rule => "{rule.text()}") else ""
}

test "only a clerk names another clerk" {
  expect broken_by("clerk", db => db.clerks.put("dee", "Dee")) == ""
  expect broken_by("d1", db => db.clerks.put("dee", "Dee")) == "only a clerk names another clerk"
}

test "only a clerk changes the roster" {
  rule = "only a clerk changes the roster"
  expect broken_by("clerk", db => enroll(edit db, "g1")) == ""
  expect broken_by("d1", db => db.parties.put("g", "Green")) == rule
  expect broken_by("d1", db => set_party(edit db, "d1", "g")) == rule
  expect broken_by("d1", db => _ = db.volunteers.update("d1", it => it.name = "Me")) == rule
}

test "every volunteer has an affiliation" {
  rule = "every volunteer has an affiliation"
  expect broken_by("clerk", db => db.affiliations.remove("r2")) == rule
  expect broken_by("clerk", db => db.volunteers.put("g1", Volunteer { name: "G", phone: "" }))
    == rule
}
