// A list to print for the door. Anyone there may read it, so it has no affiliations.
import fields
import server/backend { Staff }
import /share/tables { table_of }
import ./state { State }

pub data Arrival { name: Text, table: Int }

pub Arrival is fields.Fields

export query of_count(_: Staff, db: State, count_id: Text) -> List<Arrival> {
  var arrivals = List<Arrival>()
  for seat, occupant in db.count(count_id).seats {
    if db.name_of(occupant) is some(name) { arrivals.push(Arrival { name, table: table_of(seat) }) }
  }

  arrivals
}
