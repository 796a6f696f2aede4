import ./seating { by_first_letter, plan, seats_nobody_twice, unmixed_seat }

fn outcome(seats: Str, reserves: Str) -> Text {
  reserve_ids = reserves.words().list().map(id => Text(id))
  result = filled(plan(seats), reserve_ids, by_first_letter("{seats} {reserves}"))
  result.map(id => Text(id else "-")).join(" ")
}

test "a lone counter gets a partner before an empty table gets anyone" {
  expect outcome("- - d1 -", "d2 r1") == "- - d1 r1"
  expect outcome("- - - d1", "r1 d2 r2") == "d2 r2 r1 d1"
}

test "the only reserve who suits one lone counter isn't spent on another" {
  expect outcome("u1 - r1 -", "d1 r2") == "u1 r2 r1 d1"
}

test "seats stay empty when nobody suits them" {
  expect outcome("d1 - - -", "d2 d3") == "d1 - - -"
  expect outcome("- -", "") == "- -"
}

type Few = Int where 0 <= it <= 8

test "an empty room gets as many mixed tables as there can be" (
  d: Few,
  r: Few,
  u: Few,
  tables: Few,
) {
  ids = List.filled_by(u, i => "u{i}")
    + List.filled_by(r, i => "r{i}")
    + List.filled_by(d, i => "d{i}")
  affiliations = by_first_letter(ids.join(" "))
  result = filled(List.filled(tables * 2, none), ids, affiliations)

  // Each table takes two people, at least one of whom is from outside the largest affiliation.
  most = min(tables, min(ids.size / 2, ids.size - max(d, max(r, u))))
  expect result.count(id => id is not none) == most * 2
  expect unmixed_seat(result, affiliations) is none and seats_nobody_twice(result)
}
