// Each test plays a scene twice, changing only a secret, and fails if any route then sends an
// outsider something different.
import calls { Edit }
import server/scenarios { anonymous }
import server/two_worlds
import ./by_phone
import ./cover
import ./main { play }
import ./offers { offer }
import ./parties { party_id }
import ./roster { Details }
import ./seats
import ./sign_ins
import ./town { Town }

with scenarios

// Rex would fit across from Ray in one world, and not in the other.
test "neither a partner, a poster nor a reserve can tell what someone's affiliation is" {
  set_time_limit(5m)
  two_worlds.run(play, worlds => {
    town = Town("Dan Ray Rex Uma")
    (id, dan, rex) = (town.published("Dan Ray"), town.sign_in("Dan"), town.sign_in("Rex"))
    ray = town.clerk.send(Server.roster.one(town.id("Ray")))
    unaffiliated = Details { ..ray.details, party_id: party_id(town.clerk, "Unaffiliated") }
    _ = worlds.secretly(owner: town.clerk, outsiders: [copy dan, copy rex, anonymous()], () => {
      town.clerk.post_call(Server.roster.update(ray.id, Edit.of(ray.details, unaffiliated)))
    })

    dan.send(Server.cover.post(id, ""))
    offer(town, rex, id, "Dan")
  })
}

test "no other volunteer can tell why someone can't come" {
  set_time_limit(5m)
  two_worlds.run(play, worlds => {
    town = Town("Dan Ray Rex")
    (id, rex) = (town.published("Dan Ray"), town.sign_in("Rex"))
    _ = worlds.secretly_either(
      owner: town.clerk,
      outsiders: [town.sign_in("Ray"), copy rex],
      () => town.clerk.post_call(Server.by_phone.post(id, town.id("Dan"), "Surgery")),
      () => town.clerk.post_call(Server.by_phone.post(id, town.id("Dan"), "Fishing")),
    )

    offer(town, rex, id, "Dan")
  })
}

test "a volunteer can't tell who sits at another table" {
  set_time_limit(5m)
  two_worlds.run(play, worlds => {
    town = Town("Dan Dee Dot Ray Rex")
    id = town.published("Dan Ray - Rex")
    seen = town.seen_plan(id)
    _ = worlds.secretly_either(
      owner: town.clerk,
      outsiders: [town.sign_in("Dan")],
      () => town.clerk.post_call(Server.seats.assign(id, seen, 2, town.id("Dee"))),
      () => town.clerk.post_call(Server.seats.assign(id, seen, 2, town.id("Dot"))),
    )
  })
}

test "only a clerk can tell what a volunteer's email address is" {
  set_time_limit(5m)
  two_worlds.run(play, worlds => {
    town = Town("Dan Ray")
    _ = town.published("Dan Ray")
    _ = worlds.secretly_either(
      owner: town.clerk,
      outsiders: [town.sign_in("Dan"), anonymous()],
      () => town.clerk.post_call(Server.sign_ins.invite(town.id("Ray"), "ray@example.com")),
      () => town.clerk.post_call(Server.sign_ins.invite(town.id("Ray"), "roy@example.com")),
    )
  })
}
