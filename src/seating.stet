// A seating plan, and what makes one acceptable. A plan is a list of seats, each of which holds a
// volunteer's id or is empty.
import /share/tables { across_from }

// Each volunteer's affiliation, by their id.
pub type Affiliations = Map<Text, Text>

pub fn partner_at(seats: [Text?], seat: Size) -> Text? { seats.get(across_from(seat)) else none }

pub fn seat_of(seats: [Text?], volunteer_id: Str) -> Size? {
  claim match result {
    some(seat) => seat < seats.size and seats[seat] == volunteer_id
    none => every occupant in seats { occupant != volunteer_id }
  }

  seats.find_where(occupant => occupant == volunteer_id)
}

// Adding or removing empty tables changes nobody's seat.
pub fn has_same_occupants(one: [Text?], other: [Text?]) -> Bool {
  claim result == every seat: Size { (one.get(seat) else none) == (other.get(seat) else none) }

  for seat in 0..max(one.size, other.size) {
    if (one.get(seat) else none) != (other.get(seat) else none) { return false }
  }

  true
}

// Anyone may sit across from an empty seat.
pub fn may_share(affiliations: Affiliations, one: Text?, other: Text?) -> Bool {
  (some(one_id), some(other_id)) = (one, other) else return true
  affiliations.get(one_id) != affiliations.get(other_id)
}

// The claims are written in terms of these two, which share no code with the checks below.
pub spec fn has_only_mixed_tables(seats: [Text?], affiliations: Affiliations) -> Bool {
  every i in 0..seats.size {
    every j in 0..seats.size {
      if i != j and i / 2 == j / 2 and seats[i] is some(one) and seats[j] is some(other) {
        affiliations.get(one) != affiliations.get(other)
      }
    }
  }
}

pub spec fn has_nobody_twice(seats: [Text?]) -> Bool {
  every i in 0..seats.size {
    every j in 0..seats.size {
      if i != j and seats[i] is not none { seats[i] != seats[j] }
    }
  }
}

// Returns a seat whose occupant has the same affiliation as their partner.
pub fn unmixed_seat(seats: [Text?], affiliations: Affiliations) -> Size? {
  claim (result is none) == has_only_mixed_tables(seats, affiliations)

  for seat, occupant in seats {
    if not may_share(affiliations, occupant, partner_at(seats, seat)) { return seat }
  }

  none
}

pub fn seats_nobody_twice(seats: [Text?]) -> Bool {
  claim result == has_nobody_twice(seats)

  for seat, occupant in seats {
    if occupant is some(id) and seat_of(seats[..seat], id) is not none { return false }
  }

  true
}

// Puts a volunteer in a seat. If they had another, its occupant gets that one in return.
pub fn with_seated(seats: [Text?], seat: Size, volunteer_id: Str) -> List<Text?> {
  require seat < seats.size
  claim result.size == seats.size and result[seat] == volunteer_id
  claim if has_nobody_twice(seats) { has_nobody_twice(result) }

  var changed: List<Text?> = seats
  match seat_of(seats, volunteer_id) {
    some(from) => changed.swap(from, seat)
    none => changed[seat] = volunteer_id
  }

  changed
}
