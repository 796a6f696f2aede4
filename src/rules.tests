import ./support/sample_state { broken_by, offer, post, published_count, reseat, set_party }

test "no table has two people of one affiliation" {
  rule = "no table has two people of one affiliation"
  expect broken_by("clerk", db => reseat(edit db, "tonight", "d1 r1 r2 d2")) == ""
  expect broken_by("clerk", db => reseat(edit db, "tonight", "d1 - r1 r2")) == rule
  expect broken_by("clerk", db => db.counts.put("new", published_count("d1 d2", 9h))) == rule
  expect broken_by("clerk", db => set_party(edit db, "r1", "d")) == rule
  expect broken_by("clerk", db => set_party(edit db, "r2", "d")) == ""  // Their count is over.
}

test "nobody is seated twice" {
  rule = "nobody is seated twice"
  expect broken_by("clerk", db => reseat(edit db, "tonight", "d1 r1 - d1")) == rule
  expect broken_by("clerk", db => db.counts.put("new", published_count("- r1", 2h))) == rule
  expect broken_by("clerk", db => db.counts.put("new", published_count("- r1", 3h))) == ""
}

// ## How the tables agree

test "every volunteer has an affiliation" {
  rule = "every volunteer has an affiliation"
  expect broken_by("clerk", db => db.affiliations.remove("r2")) == rule
  expect broken_by("clerk", db => db.volunteers.put("g1", Volunteer { name: "G", phone: "" }))
    == rule
}

test "a posted place is still its counter's" {
  rule = "a posted place is still its counter's"
  expect broken_by("d2", db => post(edit db, "d2")) == rule
  expect broken_by("clerk", db => reseat(edit db, "tonight", "d1 r2 - -")) == rule
}

test "an offer by name is for a place that's posted" {
  rule = "an offer by name is for a place that's posted"
  expect broken_by("d2", db => offer(edit db, any_place, "d2")) == ""
  expect broken_by("d2", db => offer(edit db, "d1", "d2")) == rule
  expect broken_by("r1", db => db.postings.remove(("tonight", "r1"))) == rule
}
