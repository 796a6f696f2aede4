import ./seating { seats_nobody_twice, unmixed_seat }
import ./support/plain_seats { by_first_letter, plan }

fn outcome(seats: Str, reserves: Str) -> Text {
  reserve_ids = reserves.words().list().map(id => Text(id))
  result = filled(plan(seats), reserve_ids, by_first_letter("{seats} {reserves}"))
  result.map(id => Text(id else "-")).join(" ")
}

test "a lone counter gets a partner before an empty table gets anyone" {
  expect outcome("- - d1 -", "d2 r1") == "- - d1 r1"
  expect outcome("- - - d1", "r1 d2 r2") == "d2 r2 r1 d1"
}

test "the only reserve who suits one lone counter isn't spent on another" {
  expect outcome("u1 - r1 -", "d1 r2") == "u1 r2 r1 d1"
}

test "seats stay empty when nobody suits them" {
  expect outcome("d1 - - -", "d2 d3") == "d1 - - -"
  expect outcome("- -", "") == "- -"
}

type Few = Int where 0 <= it <= 8

test "an empty room gets as many mixed tables as there can be" (
  d: Few,
  r: Few,
  u: Few,
  tables: Few,
) {
  ids = List.filled_by(u, i => "u{i}")
    + List.filled_by(r, i => "r{i}")
    + List.filled_by(d, i => "d{i}")
  affiliations = by_first_letter(ids.join(" "))
  result = filled(List.filled(tables * 2, none), ids, affiliations)

  // Each table takes two people, at least one of whom is from outside the largest affiliation.
  most = min(tables, min(ids.size / 2, ids.size - max(d, max(r, u))))
  expect result.count(id => id is not none) == most * 2
  expect unmixed_seat(result, affiliations) is none and seats_nobody_twice(result)
}

type Party = d | r | u | g

// Tries every way to complete these tables, each of which has one counter or nobody.
fn most_pairs(tables: [Party?], reserves: [Party]) -> Int {
  if tables.is_empty() { return 0 }
  var most = most_pairs(tables[1..], reserves)
  for i, reserve in reserves {
    others = reserves[..i] + reserves[i + 1..]
    if tables[0] is none {
      most = max(most, most_pairs([some(reserve)] + tables[1..], others))
    } else if tables[0] != reserve {
      most = max(most, 1 + most_pairs(tables[1..], others))
    }
  }

  most
}

type Room = List<Party?> where it.size <= 4
type Reserves = List<Party> where it.size <= 6

test "any room gets as many pairs as there can be" (tables: Room, reserves: Reserves) {
  counters = List.filled_by(tables.size, i => tables[i].map(party => "{party.name}{i}") else "-")
  seats = counters.map(counter => "{counter} -").join(" ")
  waiting = List.filled_by(reserves.size, i => "{reserves[i].name}{i + 10}").join(" ")
  result = plan(outcome(seats, waiting))

  expect result.chunks(2).list().count(pair => not pair.has(none)) == most_pairs(tables, reserves)
  expect unmixed_seat(result, by_first_letter("{seats} {waiting}")) is none
  expect seats_nobody_twice(result)
}
