// One count in a town, and the steps of finding cover at it. People go by their names.
// A step that ends in "-ing" returns its call without sending it, so that a test can send it late,
// twice or as someone else.
import calls { ExportCall, Seen }
import server/scenarios { Checkpoint, TestClient }
import ../board
import ../count { Details, Note }
import ../cover
import ../lineups { Lineup }
import ./mail { all_mail_to }
import ../notices { News, Untold }
import ./planning { details }
import ./town { Town }
import ../undoing { Undo }

// `online` has those who have chosen a password, by name.
pub data Scene { town: Town, id: Text, online: Map<Text, TestClient> = Map() }

// Publishes a count in a new town. Everyone is online, except that those in `invited` haven't
// answered their invitations.
pub fn Scene.new(
  seats: Str,
  reserves: Str,
  planned: Details = details("Town election"),
  invited: [Str] = [],
) -> Scene {
  town = Town("{seats.replace("-", "")} {reserves}")
  var online = Map<Text, TestClient>()
  for name, _ in town.ids {
    if invited.has(name) { town.invite(name) } else { online[name] = town.sign_in(name) }
  }

  Scene { id: town.published(seats, planned), town, online }
}

pub fn Scene.client(self, name: Str) -> TestClient {
  @online.get(name) else panic("{name} isn't online")
}

pub fn Scene.seating(self) -> Text { @town.seating(@id) }

// ## Postings and offers

pub fn Scene.post(self, counters: Str, reason: Note = "") {
  for name in counters.words() { @client(name).send(Server.cover.post(@id, reason)) }
}

pub fn Scene.take_back(self, counter: Str) { @client(counter).send(Server.cover.take_back(@id)) }

// `place` is a counter's name, or "any".
pub fn Scene.offer(self, reserves: Str, place: Str) {
  for name in reserves.words() { @client(name).send(@town.offering(@id, place)) }
}

pub fn Scene.withdraw(self, reserve: Str, place: Str) {
  @client(reserve).send(Server.cover.withdraw_offer(@id, @town.place(place)))
}

// Each posted place with its offers in order, as in "Dan: Dee Dot".
pub fn Scene.places(self) -> List<Text> {
  @town.clerk.send(Server.board.posted(@id)).map(place => {
    "{place.counter.person.name}:{place.offers.map(it => " {it.reserve.name}").join("")}"
  })
}

// The reserves who have offered for any place, in order.
pub fn Scene.offers_for_any(self) -> Text {
  @town.clerk.send(Server.board.for_any_place(@id)).offered.map(it => it.name).join(" ")
}

// ## Accept and Undo

// This is for the offer's best proposal. `place` and `rank` are positions on the board.
pub fn Scene.accepting_offer(self, place: Int = 0, rank: Int = 0) -> ExportCall<()> {
  places = @town.clerk.send(Server.board.posted(@id))
  Server.board.accept(@id, Seen.of(places[place].offers[rank].best else panic("it's usable")))
}

pub fn Scene.accept_offer(self, place: Int = 0, rank: Int = 0) {
  @town.clerk.send(@accepting_offer(place: place, rank: rank))
}

pub fn Scene.lineups(self) -> List<Lineup> {
  @town.clerk.send(Server.lineups.suggested(@id)).lineups
}

pub fn Scene.accepting_lineup(self, rank: Int = 0) -> ExportCall<()> {
  Server.lineups.accept(@id, Seen.of(@lineups()[rank].proposals))
}

pub fn Scene.accept_lineup(self, rank: Int = 0) { @town.clerk.send(@accepting_lineup(rank: rank)) }

pub fn Scene.offered_undo(self) -> Undo? { @town.clerk.send(Server.undoing.offered(@id)) }

pub fn Scene.undoing(self) -> ExportCall<()> {
  shown = @offered_undo() else panic("Undo is offered")
  Server.undoing.undo(@id, Seen.of(shown.accept_id))
}

pub fn Scene.undo(self) { @town.clerk.send(@undoing()) }

// ## Who is told

// The clerk's list of that name.
pub fn Scene.still_to_hear(self) -> List<Untold> { @town.clerk.send(Server.notices.untold(@id)) }

pub fn Scene.news_for(self, name: Str) -> News? {
  @still_to_hear().first_where(it => it.person.name == name)?.news
}

// Presses "I've told them", if they're still to hear.
pub fn Scene.tell(self, name: Str) {
  news = @news_for(name) else return
  @town.clerk.send(Server.notices.mark_told(@id, @town.id(name), Seen.of(news)))
}

pub fn Scene.tell_everyone(self) {
  for entry in @still_to_hear() { @tell(entry.person.name) }
}

// The name of each volunteer who has been mailed, once for each mail.
pub fn Scene.mailed(self, since: Checkpoint) -> Text {
  @town.ids.keys().flat_map(name => all_mail_to(name, since).map(_ => name)).sorted().join(" ")
}
