// The clerk's roster of volunteers, with their affiliations.
import calls { Edit }
import fields
import server/backend { Staff, Tx }
import server/http
import server/members { Members }
import server/private_rows { Private }
import ./access
import ./names
import ./plans
import ./sign_ins
import ./state { database, Affiliation, Name, Phone, State, Volunteer }

// What a clerk types about a volunteer.
pub data Details { name: Name, party_id: Text, phone: Phone }

pub type Standing = online | invited | phone_only | retired

pub data Entry { key id: Text, details: Details, affiliation: Text, standing: Standing }

pub Details is fields.Fields
pub Entry is fields.Fields

// A volunteer as a clerk sees them on other screens. `party_number` picks the affiliation's color.
pub data Person { key id: Text, name: Text, phone: Text, affiliation: Text, party_number: Int }

// Returns everyone on the roster, by id.
pub fn people(db: State, staff: Staff) -> Map<Text, Person> {
  claim if succeeds {
    every id, person in result { person.id == id }
  }

  party_ids = db.parties.all().keys()
  Map.of(db.volunteers.all().keys(), id => {
    details = details_of(db, staff, id)
    affiliation = db.party_name(details.party_id)
    party_number = party_ids.find(details.party_id) else panic("it has just been named")
    (id, Person { id, name: details.name, phone: details.phone, affiliation, party_number })
  })
}

pub fn person_in(everyone: Map<Text, Person>, id: Str) -> Person {
  everyone.get(id) else panic("they're on the roster")
}

export query list(staff: Staff, request: http.Request) -> List<Entry> {
  accounts = database.members()
  database.read(request, db => db.volunteers.all().keys().map(id => entry(db, staff, accounts, id)))
}

export query one(staff: Staff, request: http.Request, id: Text) -> Entry {
  accounts = database.members()
  database.read(request, db => entry(db, staff, accounts, id))
}

export mutation add(staff: Staff, edit db: State, edit tx: Tx, details: Details) -> Text {
  id = tx.new_id()
  check_details(db, id, details)
  db.volunteers.insert(id, Volunteer { name: details.name, phone: details.phone })
  db.affiliations.insert(id, Private(id, Affiliation { party_id: details.party_id }))
  id
}

export mutation update(
  staff: Staff,
  edit db: State,
  edit tx: Tx,
  id: Text,
  change: Edit<Details>,
) -> Details {
  details = change.over(details_of(db, staff, id))
  check_details(db, id, details)
  db.volunteers.put(id, Volunteer { ..db.volunteer(id), name: details.name, phone: details.phone })
  db.affiliations.put(id, Private(id, Affiliation { party_id: details.party_id }))
  plans.check_all(db, staff, tx.now)
  details
}

fn entry(db: State, staff: Staff, accounts: Members, id: Str) -> Entry {
  details = details_of(db, staff, id)
  Entry {
    id,
    details,
    affiliation: db.party_name(details.party_id),
    standing: standing_of(db.volunteer(id), accounts),
  }
}

fn details_of(db: State, staff: Staff, id: Str) -> Details {
  volunteer = db.volunteer(id)
  stored = db.affiliations.get(id) else panic("every volunteer has an affiliation")
  party_id = access.open_as_clerk(staff, stored).party_id
  Details { name: volunteer.name, party_id, phone: volunteer.phone }
}

fn standing_of(volunteer: Volunteer, accounts: Members) -> Standing {
  if volunteer.is_retired { return :retired }
  if volunteer.account_id is none { return :phone_only }
  if sign_ins.is_online(accounts, volunteer.account_id) { :online } else { :invited }
}

fn check_details(db: State, id: Str, details: Details) {
  if not db.parties.has(details.party_id) {
    fail calls.invalid("Choose an affiliation from the list.", field: "party_id")
  }

  name_key = names.key_of(details.name)
  for row in db.volunteers.all() {
    if row.key() != id and names.key_of(row.value().name) == name_key {
      fail calls.invalid(
        "{row.value().name} is already on the roster. If this is someone else, add a middle initial.",
        field: "name",
      )
    }
  }
}
