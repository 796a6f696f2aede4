// Who may see and do what. An export that takes `Staff` is for clerks, who may see everything. Any
// other export gets its rows from here, and doesn't test the user itself.
import calls
import server/backend { Staff, User }
import server/private_rows { Private }
import /share/tables { table_of }
import ./count { Count }
import ./roles { Role }
import ./seating { Affiliations, partner_at, seat_of }
import ./state { State }

// ## Clerks

pub fn is_clerk(user: User) -> Bool { user.role >= Role.clerk.rank() }

// Only a request from a clerk has a `Staff` to pass.
pub fn open_as_clerk<T>(_: Staff, stored: Private<T>) -> read T {
  from stored

  stored.read(private_rows.read_as(stored.owner)) else never
}

pub fn affiliations(db: State, _: Staff) -> Affiliations {
  state.read_affiliations(db.affiliations)
}

// ## Volunteers

// The volunteer who is calling. Only this module can make one, so nobody can ask as someone else.
pub check Viewer { pub readonly id: Text, pub readonly name: Text }

pub fn viewer(db: State, user: User) -> Viewer {
  claim if succeeds { db.volunteers.row(result.id)?.account_id == user.id }

  (id, volunteer) = db.volunteers.find(it => it.account, user.id)
    else fail calls.forbidden("That's for volunteers, and you aren't on the roster.")
  Viewer { id, name: volunteer.name }
}

// Returns none if the row is someone else's.
pub fn open_own<T>(volunteer: Viewer, stored: Private<T>) -> read T? {
  from stored

  claim if result is not none { stored.owner == volunteer.id }

  stored.read(private_rows.read_as(volunteer.id))
}

pub fn own_affiliation(db: State, volunteer: Viewer) -> Text {
  stored = db.affiliations.get(volunteer.id) else panic("every volunteer has an affiliation")
  db.party_name((open_own(volunteer, stored) else panic("it's saved as theirs")).party_id)
}

// The counts that have been published and haven't ended, with their ids. The soonest comes first.
pub fn coming_counts(db: State, _: Viewer, now: Moment) -> List<(Text, Count)> {
  coming =
    db.counts.all().to_list().filter(((_, it)) => it.status is not :draft and now < it.hours.until)
  coming.sorted_by(((_, it)) => it.hours.from)
}

// This is all that a volunteer learns of a seating plan, apart from who has posted a place.
// With the whole plan, they could work out most affiliations from who sits with whom.
pub data Place { table: Int, partner: Text? }

pub fn own_place(db: State, volunteer: Viewer, planned: Count) -> Place? {
  seat = try seat_of(planned.seats, volunteer.id)
  Place { table: table_of(seat), partner: db.name_of(partner_at(planned.seats, seat)) }
}
