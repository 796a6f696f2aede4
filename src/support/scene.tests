// One count in a town, and the steps of finding cover at it. People go by their names.
import server/scenarios { Checkpoint, TestClient }
import ../board
import ../count { Details, Note }
import ../cover
import ./mail { all_mail_to }
import ./planning { details }
import ./town { Town }

// `online` has those who have chosen a password, by name.
pub data Scene { town: Town, id: Text, online: Map<Text, TestClient> = Map() }

// Publishes a count in a new town. Everyone is online, except that those in `invited` haven't
// answered their invitations.
pub fn Scene.new(
  seats: Str,
  reserves: Str,
  planned: Details = details("Town election"),
  invited: [Str] = [],
) -> Scene {
  town = Town("{seats.replace("-", "")} {reserves}")
  var online = Map<Text, TestClient>()
  for name, _ in town.ids {
    if invited.has(name) { town.invite(name) } else { online[name] = town.sign_in(name) }
  }

  Scene { id: town.published(seats, planned), town, online }
}

pub fn Scene.client(self, name: Str) -> TestClient {
  @online.get(name) else panic("{name} isn't online")
}

pub fn Scene.seating(self) -> Text { @town.seating(@id) }

// ## Postings and offers

pub fn Scene.post(self, counters: Str, reason: Note = "") {
  for name in counters.words() { @client(name).send(Server.cover.post(@id, reason)) }
}

pub fn Scene.take_back(self, counter: Str) { @client(counter).send(Server.cover.take_back(@id)) }

// `place` is a counter's name, or "any".
pub fn Scene.offer(self, reserves: Str, place: Str) {
  for name in reserves.words() { @client(name).send(@town.offering(@id, place)) }
}

pub fn Scene.withdraw(self, reserve: Str, place: Str) {
  @client(reserve).send(Server.cover.withdraw_offer(@id, @town.place(place)))
}

// Each posted place with its offers in order, as in "Dan: Dee Dot".
pub fn Scene.places(self) -> List<Text> {
  @town.clerk.send(Server.board.posted(@id)).map(place => {
    "{place.counter.person.name}:{place.offers.map(it => " {it.reserve.name}").join("")}"
  })
}

// ## Who is told

// The name of each volunteer who has been mailed, once for each mail.
pub fn Scene.mailed(self, since: Checkpoint) -> Text {
  @town.ids.keys().flat_map(name => all_mail_to(name, since).map(_ => name)).sorted().join(" ")
}
