// Seats 0 and 1 are Table 1, seats 2 and 3 are Table 2, and so on.

pub const max_tables = 100

pub type TableCount = Int where 1 <= it <= max_tables, "Choose from 1 to 100 tables."

pub fn table_of(seat: Size) -> Int { seat / 2 + 1 }

pub fn across_from(seat: Size) -> Int {
  claim result != seat and result / 2 == seat / 2 and result >= 0

  if seat % 2 == 0 { seat + 1 } else { seat - 1 }
}
