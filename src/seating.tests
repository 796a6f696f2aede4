import /share/tables { table_of }
import ./support/plain_seats { by_first_letter, plan }

fn unmixed_table(text: Str) -> Int? {
  unmixed_seat(plan(text), by_first_letter(text)).map(seat => table_of(seat))
}

expect unmixed_table("") is none
expect unmixed_table("d1 r1 r2 u1") is none  // r1 and r2 are neighbors, at different tables.
expect unmixed_table("d1 - - d2 - -") is none
expect unmixed_table("d1 r1 u1 u2") == 2

expect seats_nobody_twice(plan("d1 r1 - -"))
expect not seats_nobody_twice(plan("d1 r1 r2 d1"))

expect partner_at(plan("d1 r1 r2 u1"), 2) == "u1"
expect partner_at(plan("d1 r1 r2 u1"), 1) == "d1"
