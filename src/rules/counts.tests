import ../support/sample_state {
  broken_by, broken_from, published_count, reseat, retire, sample_state,
}

test "the coming counts don't gain a time zone" {
  rule = "the coming counts don't gain a time zone"
  abroad = Count { ..published_count("- -", 9h), zone_name: "Europe/Paris" }
  expect broken_by("clerk", db => db.counts.put("new", published_count("- -", 9h))) == ""
  expect broken_by("clerk", db => db.counts.put("new", abroad)) == rule
  expect broken_by(
    "clerk",
    db => _ = db.counts.update("tonight", it => it.zone_name = "Europe/Paris"),
  ) == rule

  var all_over = sample_state()
  _ = all_over.counts.update("tonight", it => it.status = :canceled)
  expect broken_from(all_over, "clerk", db => db.counts.put("new", abroad)) == ""
}

test "only an active volunteer has a seat at a coming count" {
  rule = "only an active volunteer has a seat at a coming count"
  expect broken_by("clerk", db => reseat(edit db, "tonight", "d1 r1 stranger -")) == rule
  expect broken_by("clerk", db => db.volunteers.remove("d1")) == rule
  expect broken_by("clerk", db => retire(edit db, "d1")) == rule
  expect broken_by("clerk", db => retire(edit db, "d2")) == ""  // Their count is over.
}

test "only a clerk changes who sits where" {
  rule = "only a clerk changes who sits where"
  expect broken_by("clerk", db => reseat(edit db, "tonight", "d2 r1 - -")) == ""
  expect broken_by(each("d1", "d2"), db => reseat(edit db, "tonight", "d2 r1 - -")) == rule
}

test "a count that's over stays as it was" {
  rule = "a count that's over stays as it was"
  expect broken_by("clerk", db => reseat(edit db, "yesterday", "d1 r2")) == rule
  expect broken_by("clerk", db => db.counts.remove("yesterday")) == rule
}
