// Who may see and do what. An export that takes `Staff` is for clerks, who may see everything. Any
// other export gets its rows from here, and doesn't test the user itself.
import server/backend { Staff }
import server/private_rows { Private }
import ./seating { Affiliations }
import ./state { State }

// ## Clerks

// Only a request from a clerk has a `Staff` to pass.
pub fn open_as_clerk<T>(_: Staff, stored: Private<T>) -> read T {
  from stored

  stored.read(private_rows.read_as(stored.owner)) else never
}

pub fn affiliations(db: State, staff: Staff) -> Affiliations {
  Map.of(
    db.affiliations.all().to_list(),
    ((id, stored)) => (id, open_as_clerk(staff, stored).party_id),
  )
}
