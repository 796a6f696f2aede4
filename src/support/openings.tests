// The situations that tests of several features start from.
import ../cover
import ./town { Town }

// Publishes a count, at which Dan posts his place and these reserves offer in turn.
pub fn dan_posts(town: Town, seats: Str, reserves: Str) -> Text {
  id = town.published(seats)
  town.sign_in("Dan").send(Server.cover.post(id, "Knee surgery"))
  for name in reserves.words() { town.sign_in(name).send(town.offering(id, "Dan")) }
  id
}
