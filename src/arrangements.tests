import ./seating
import ./support/plain_seats { by_first_letter, plan }

// Returns the plan that each arrangement leads to, in the order that they're listed.
fn outcomes(seats: Str, posted: Str, reserve: Str) -> List<Text> {
  posted_ids = posted.words().list().map(id => Text(id))
  vacancy = Vacancy {
    seats: plan(seats),
    seat: seat_of(plan(seats), posted_ids[0]) else panic("they're seated"),
    posted: posted_ids,
    affiliations: by_first_letter("{seats} {reserve}"),
  }

  vacancy.arrangements(reserve)
    .map(arrangement => vacancy.filled_by(arrangement).map(id => Text(id else "-")).join(" "))
}

test "a reserve who differs from the partner sits straight down, and nobody is moved" {
  expect outcomes("d1 r1 d2 u1", "d1", "u9") == ["u9 r1 d2 u1"]
}

test "a reserve who matches the partner can trade with a counter at another table" {
  expect outcomes("d1 r1 d2 u1", "d1", "r9") == ["d2 r1 r9 u1", "u1 r1 d2 r9"]
}

test "with only two parties at full tables, no move helps" {
  expect outcomes("d1 r1 d2 r2 r3 d3", "d1", "r9") == []
}

test "the nearest table is asked first" {
  listed = outcomes("d2 - r2 d3 u1 - d1 r1 r3 d4", "d1", "r9")
  expect listed == ["d2 - r2 d3 r9 - u1 r1 r3 d4", "r9 - r2 d3 u1 - d2 r1 r3 d4"]
}

test "someone who has posted their own place isn't moved, but still counts as a partner" {
  expect outcomes("d1 r1 d2 u1", "d1 d2", "r9") == ["u1 r1 d2 r9"]
  expect outcomes("d1 r1 d2 r2", "d1 r2", "r9") == []
}

test "anyone fits across from an empty seat, unless they're seated already" {
  expect outcomes("d1 - d2 r1", "d1", "d9") == ["d9 - d2 r1"]
  expect outcomes("d1 - d2 r1", "d1", "r1") == []
}
