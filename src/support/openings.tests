// The situations that tests of several features start from.
import server/scenarios { wait }
import ../cover
import ./planning { march }
import ./scene { Scene }
import ./town { Town }

// Publishes a count, at which Dan posts his place and these reserves offer in turn.
pub fn dan_posts(town: Town, seats: Str, reserves: Str) -> Text {
  id = town.published(seats)
  town.sign_in("Dan").send(Server.cover.post(id, "Knee surgery"))
  for name in reserves.words() { town.sign_in(name).send(town.offering(id, "Dan")) }
  id
}

// A count on March 4, from 8 to 11 am, has Dan and Ray at its one table. Dan has posted his place
// with the note "Surgery", and Dee and then Dot have offered to cover it.
pub fn morning(invited: [Str] = []) -> Scene {
  scene = Scene("Dan Ray", "Dee Dot Rex", planned: march(4, "08:00", "11:00"), invited: invited)
  scene.post("Dan", reason: "Surgery")
  scene.offer("Dee Dot", "Dan")
  wait(5s)  // for the mail to go out
  scene
}

// Dan and Dee have posted. Dot fits either place, and Rex only if Don moves from Table 3.
pub fn needing_a_move() -> Scene {
  scene = Scene("Dan Ray Dee Rita Don Uma", "Dot Rex Uri")
  scene.post("Dan Dee")
  scene.offer("Dot Rex", "any")
  scene
}

// Rex has offered for Dan's place, and fits only if Dee moves there from Table 2.
pub fn dee_sits_alone() -> Scene {
  scene = Scene("Dan Ray Dee -", "Rex")
  scene.post("Dan")
  scene.offer("Rex", "Dan")
  scene
}
