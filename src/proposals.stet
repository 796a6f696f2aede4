// An arrangement as the clerk is shown it, whether in a place's list or in a lineup.
part proposals_spec

import /share/tables { table_of }
import ./arrangements { Arrangement, Vacancy }
import ./roster { Person, person_in }
import ./seating { partner_at }

// Where someone would sit, and with whom.
pub data Pairing { person: Person, table: Int, partner: Person? }

// An arrangement, with all that the clerk's decision depends on.
pub data Proposal { counter_id: Text, reserve: Pairing, mover: Pairing? }

pub fn pairing_at(seats: [Text?], seat: Size, everyone: Map<Text, Person>) -> Pairing {
  Pairing {
    person: person_in(everyone, seats[seat] else panic("only a filled seat is described")),
    table: table_of(seat),
    partner: partner_at(seats, seat).map(id => person_in(everyone, id)),
  }
}
