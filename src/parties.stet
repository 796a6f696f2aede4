// The list of affiliations that a clerk chooses from.
import calls { Edit }
import extra/text_order
import server/backend { Staff, Tx }
import ./access
import ./names
import ./state { State }

pub type PartyName = state.PartyName
pub data Party { key id: Text, name: PartyName, volunteer_count: Int }

export query list(staff: Staff, db: State) -> List<Party> {
  in_use = access.affiliations(db, staff).values()
  var found = db.parties.all().to_list().map(((id, name)) => Party {
    id,
    name,
    volunteer_count: in_use.count(party_id => party_id == id),
  })

  text_order.sort_by(edit found, party => party.name)
  found
}

export mutation add(_: Staff, edit db: State, edit tx: Tx, name: PartyName) -> Text {
  id = tx.new_id()
  check_is_new(db, id, name)
  db.parties.insert(id, name)
  id
}

export mutation rename(_: Staff, edit db: State, id: Text, change: Edit<PartyName>) -> PartyName {
  name =
    change.over(db.parties.get(id) else fail calls.not_found("That affiliation has been removed."))
  check_is_new(db, id, name)
  db.parties.put(id, name)
  name
}

export mutation remove(staff: Staff, edit db: State, id: Text) {
  if access.affiliations(db, staff).values().has(id) {
    fail calls.invalid("Someone on the roster has that affiliation, so it can't be removed.")
  }

  db.parties.remove(id)
}

fn check_is_new(db: State, id: Str, name: Str) {
  for row in db.parties.all() {
    if row.key() != id and names.key_of(row.value()) == names.key_of(name) {
      fail calls.invalid("“{row.value()}” is already on the list.")
    }
  }
}
