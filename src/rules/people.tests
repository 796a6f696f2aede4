import ../support/accounts { invited_account }
import ../support/sample_state { broken_by, enroll, set_party }

test "only a clerk changes the roster" {
  rule = "only a clerk changes the roster"
  expect broken_by("clerk", db => enroll(edit db, "g1")) == ""
  expect broken_by("d1", db => db.parties.put("g", "Green")) == rule
  expect broken_by("d1", db => set_party(edit db, "d1", "g")) == rule
  expect broken_by("d1", db => _ = db.volunteers.update("d1", it => it.name = "Me")) == rule
}

test "only a clerk names another clerk" {
  expect broken_by("clerk", db => db.clerks.put("dee", "Dee")) == ""
  expect broken_by("d1", db => db.clerks.put("dee", "Dee")) == "only a clerk names another clerk"
}

test "a clerk's invitation is in its sender's name" {
  rule = "a clerk's invitation is in its sender's name"
  expect broken_by("clerk", db => db.invited_by.put("dee", "clerk")) == ""
  expect broken_by("clerk", db => db.invited_by.put("dee", "gil")) == rule
  expect broken_by("d1", db => db.invited_by.put("dee", "d1")) == rule
}

test "no invitation to be a clerk is from one who is disabled" {
  var db = State {}, tx = saved_state.fake_tx("clerk", Moment.epoch(), Role.clerk.rank())
  sender_id = invited_account(edit tx, "gil")
  db.invited_by.put(invited_account(edit tx, "ann"), sender_id)
  saved_state.run_rules(db, db, edit tx)
  expect tx.broken_rule is none

  members.disable(edit tx, sender_id, members.allowed_by_app(), database)
  saved_state.run_rules(db, db, edit tx)
  expect tx.broken_rule.map(rule => "{rule.text()}")
    == "no invitation to be a clerk is from one who is disabled"
}
