// A scene to start from. A count on March 4, from 8 to 11 am, has Dan and Ray at its one table. Dan
// has posted his place with the note "Surgery", and Dee and then Dot have offered to cover it.
import server/scenarios { Checkpoint, TestClient, wait }
import ./board
import ./cover
import ./support/mail { all_mail_to }
import ./support/planning { march }
import ./support/town { Town }

// `online` has those who have chosen a password, by name.
pub data Morning { town: Town, id: Text, online: Map<Text, TestClient> }

// Those in `invited` haven't answered their invitations.
pub fn Morning.new(invited: [Str] = []) -> Morning {
  town = Town("Dan Dee Dot Ray Rex")
  var online = Map<Text, TestClient>()
  for name, _ in town.ids {
    if invited.has(name) { town.invite(name) } else { online[name] = town.sign_in(name) }
  }

  id = town.published("Dan Ray", march(4, "08:00", "11:00"))
  morning = Morning { town, id, online }
  morning.client("Dan").send(Server.cover.post(id, "Surgery"))
  for name in ["Dee", "Dot"] { morning.offer(name, "Dan") }
  wait(5s)  // for the mail to go out
  morning
}

pub fn Morning.client(self, name: Str) -> TestClient {
  @online.get(name) else panic("{name} isn't online")
}

pub fn Morning.offer(self, reserve: Str, counter: Str) {
  @client(reserve).send(@town.offering(@id, counter))
}

// Each posted place with its offers in order, as in "Dan: Dee Dot".
pub fn Morning.places(self) -> List<Text> {
  @town.clerk.send(Server.board.posted(@id)).map(place => {
    "{place.counter.person.name}:{place.offers.map(it => " {it.reserve.name}").join("")}"
  })
}

// The name of each volunteer who has been mailed, once for each mail.
pub fn Morning.mailed(self, since: Checkpoint) -> Text {
  @town.ids.keys().flat_map(name => all_mail_to(name, since).map(_ => name)).join(" ")
}
