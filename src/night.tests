// A scene to start from: a published count, in a town where everyone is online.
import calls { ExportCall }
import server/scenarios { Checkpoint, TestClient, checkpoint, wait }
import ./board
import ./cover
import ./support/mail { all_mail_to }
import ./support/town { Town }

pub data Night { town: Town, id: Text, online: Map<Text, TestClient> }

pub fn Night.new(seats: Str, reserves: Str) -> Night {
  town = Town("{seats.replace("-", "")} {reserves}")
  online = Map.of(town.ids.keys(), name => (name, town.sign_in(name)))
  Night { id: town.published(seats), town, online }
}

pub fn Night.client(self, name: Str) -> TestClient {
  @online.get(name) else panic("{name} isn't in town")
}

pub fn Night.post(self, counters: Str) {
  for name in counters.words() { @client(name).send(Server.cover.post(@id, "")) }
}

pub fn Night.take_back(self, counter: Str) { @client(counter).send(Server.cover.take_back(@id)) }

// `place` is a counter's name, or "any".
pub fn Night.offer(self, reserves: Str, place: Str) {
  for name in reserves.words() { @client(name).send(@town.offering(@id, place)) }
}

pub fn Night.withdraw(self, reserve: Str, place: Str) {
  @client(reserve).send(Server.cover.withdraw_offer(@id, @town.place(place)))
}

// Each posted place with its offers in order, as in "Dan: Dee Dot".
pub fn Night.places(self) -> List<Text> {
  @town.clerk.send(Server.board.posted(@id)).map(place => {
    "{place.counter.person.name}:{place.offers.map(it => " {it.reserve.name}").join("")}"
  })
}

// The name of each volunteer who has been mailed, once for each mail.
pub fn Night.mailed(self, since: Checkpoint) -> Text {
  @town.ids.keys().flat_map(name => all_mail_to(name, since).map(_ => name)).sorted().join(" ")
}
