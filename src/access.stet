// Who may see and do what. An export that takes `Staff` is for clerks, who may see everything. Any
// other export gets its rows from here, and doesn't test the user itself.
import calls
import server/backend { Staff, User }
import server/private_rows { Private }
import ./roles { Role }
import ./seating { Affiliations }
import ./state { State }

// ## Clerks

pub fn is_clerk(user: User) -> Bool { user.role >= Role.clerk.rank() }

// Only a request from a clerk has a `Staff` to pass.
pub fn open_as_clerk<T>(_: Staff, stored: Private<T>) -> read T {
  from stored

  stored.read(private_rows.read_as(stored.owner)) else never
}

pub fn affiliations(db: State, _: Staff) -> Affiliations {
  state.read_affiliations(db.affiliations)
}

// ## Volunteers

// The volunteer who is calling. Only this module can make one, so nobody can ask as someone else.
pub check Viewer { pub readonly id: Text, pub readonly name: Text }

pub fn viewer(db: State, user: User) -> Viewer {
  (id, volunteer) = db.volunteers.find(it => it.account, user.id)
    else fail calls.forbidden("That's for volunteers, and you aren't on the roster.")
  Viewer { id, name: volunteer.name }
}
