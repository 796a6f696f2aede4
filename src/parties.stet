// The list of affiliations that a clerk chooses from.
import calls
import unicode
import extra/text_order
import server/backend { Staff, Tx }
import ./state { State }

pub type PartyName = state.PartyName
pub data Party { key id: Text, name: PartyName }

export query list(_: Staff, db: State) -> List<Party> {
  var found = db.parties.all().map(row => Party { id: row.key(), name: row.value() })
  text_order.sort_by(edit found, party => party.name)
  found
}

export mutation add(_: Staff, edit db: State, edit tx: Tx, name: PartyName) -> Text {
  id = tx.new_id()
  check_is_new(db, id, name)
  db.parties.insert(id, name)
  id
}

// Two entries for one party would let its members share a table.
fn check_is_new(db: State, id: Str, name: Str) {
  for row in db.parties.all() {
    if row.key() != id and unicode.name_key(row.value()) == unicode.name_key(name) {
      fail calls.invalid("“{row.value()}” is already on the list.", field: "name")
    }
  }
}
