// A town for scenes to play in, with its roster and the seats at its counts.
import calls { Edit, ExportCall, Seen }
import server/scenarios { TestClient }
import /share/places { any_place }
import ./accounts { sign_in_for, town_clerk }
import ../by_phone
import ../count { Details, Note }
import ../counts
import ../cover
import ../parties
import ./planning { details, publish_count, seen_heading }
import ../roster
import ./scene { Scene }
import ../seats { TableChange }
import ../sign_ins

// `ids` has each volunteer's id, by name.
pub data Town { clerk: TestClient, ids: Map<Text, Text> }

// Each name begins with the same letter as that person's affiliation.
pub fn Town.new(names: Str = "Dan Dee Dot Ray Rex Rita Uma Uri") -> Town {
  clerk = town_clerk()
  var ids = Map<Text, Text>()
  for name in names.words() {
    ids[name] = enroll(clerk, name, party_of(name), "555-01{ids.size.zero_pad(2)}")
  }

  Town { clerk, ids }
}

table party_of_initial(initial: Str) -> Str {
  "D"  => "Democratic"
  "R"  => "Republican"
  else => "Unaffiliated"
}

fn party_of(name: Str) -> Str { party_of_initial(name.first_bytes(1)) }

pub fn Town.id(self, name: Str) -> Text { @ids.get(name) else panic("{name} isn't in town") }

// What an offer is for, given a counter's name or "any".
pub fn Town.place(self, name: Str) -> Text {
  if name == "any" { any_place } else { @id(name) }
}

pub fn Town.invite(self, name: Str) {
  @clerk.send(Server.sign_ins.invite(@id(name), "{name.lower_ascii()}@example.com"))
}

pub fn Town.sign_in(self, name: Str) -> TestClient { sign_in_for(@clerk, @id(name)) }

// ## Seats

// Plans a count with these people in its seats, where "-" is an empty one. Returns its id.
pub fn Town.draft(self, names: Str, planned: Details = details("Town election")) -> Text {
  seats = names.words().list()
  id = @clerk.send(Server.counts.add("UTC", seats.size / 2, planned))
  for seat, name in seats {
    if name != "-" { @assign(id, seat, name) }
  }

  id
}

pub fn Town.published(self, names: Str, planned: Details = details("Town election")) -> Text {
  id = @draft(names, planned)
  publish_count(@clerk, id)
  id
}

pub fn Town.seen_plan(self, id: Str) -> Seen<List<Text?>> {
  Seen.of(@clerk.send(Server.seats.plan(id)).map(person => person?.id))
}

pub fn Town.assign(self, id: Str, seat: Size, name: Str) {
  @clerk.send(Server.seats.assign(id, @seen_plan(id), seat, @ids.get(name)))
}

pub fn Town.change_tables(self, id: Str, change: TableChange) {
  @clerk.send(Server.seats.change_tables(id, Seen.of(@seen_plan(id).value.size / 2), change))
}

// The names in a count's seats, written as `draft` takes them.
pub fn Town.seating(self, id: Str) -> Text {
  @clerk.send(Server.seats.plan(id)).map(person => Text(person?.name else "-")).join(" ")
}

// The scene at a count that a test has planned itself. Only the clerk can act in it.
pub fn Town.at(self, id: Str) -> Scene { Scene { town: self, id } }

// ## Postings and offers
// Each of these returns a call, for a test to send.

// A clerk posts someone's place. If they have none, it's for a seat that nobody has.
pub fn Town.posting(self, id: Str, name: Str, reason: Note = "") -> ExportCall<()> {
  seats = @seen_plan(id).value
  seat = seats.find(@id(name)) else seats.size
  Server.by_phone.post(id, Seen.of(seats.get(seat) else none), seat, reason)
}

// A signed-in reserve offers to cover for the counter who has this name, or for "any".
pub fn Town.offering(self, id: Str, counter: Str) -> ExportCall<()> {
  Server.cover.offer(id, @seen_details(id), @place(counter))
}

// A clerk records that a reserve has said yes.
pub fn Town.offering_by_phone(self, id: Str, counter: Str, reserve: Str) -> ExportCall<()> {
  Server.by_phone.offer(id, @seen_details(id), @place(counter), @id(reserve))
}

fn Town.seen_details(self, id: Str) -> Seen<Details> {
  Seen.of(seen_heading(@clerk, id).value.details)
}

// ## The roster, for a test that needs other names or affiliations

// Returns the id of the affiliation that has this name, which is added if it's new.
pub fn party_id(clerk: TestClient, name: Str) -> Text {
  listed = clerk.send(Server.parties.list())
  listed.first_where(party => party.name == name)?.id else clerk.send(Server.parties.add(name))
}

// Puts someone on the roster, and returns their id.
pub fn enroll(clerk: TestClient, name: Str, party: Str, phone: Str = "") -> Text {
  clerk.send(Server.roster.add(roster.Details { name, party_id: party_id(clerk, party), phone }))
}

pub fn change_party(clerk: TestClient, id: Str, party: Str) {
  was = clerk.send(Server.roster.one(id)).details
  now = roster.Details { ..was, party_id: party_id(clerk, party) }
  _ = clerk.send(Server.roster.update(id, Edit.of(was, now)))
}
