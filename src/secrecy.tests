// Each test plays a scene twice, changing only a secret, and fails if any route then sends an
// outsider something different.
import calls { Edit, Seen }
import server/scenarios { TestClient, anonymous }
import server/two_worlds
import /share/places { any_place }
import ./board
import ./by_phone
import ./cover
import ./lineups
import ./proposals { Pairing, Proposal }
import ./roster { Details, Person }
import ./seats
import ./sign_ins
import ./undoing
import ./support/planning { details }
import ./support/play { play }
import ./support/town { Town, party_id }

with scenarios

// two_worlds can't make up these calls, whose arguments have to agree. So each outsider sends them
// in the scene, about Dan's place and Rex's offer for it.
fn try_calls(town: Town, id: Str, outsiders: [TestClient]) {
  (dan, rex) = (town.id("Dan"), town.id("Rex"))
  person = Person { id: rex, name: "Rex", phone: "", affiliation: "Republican", party_number: 1 }
  proposal = Proposal {
    counter_id: dan,
    reserve: Pairing { person, table: 1, partner: none },
    mover: none,
  }

  writes = [
    Server.cover.post(id, ""),
    Server.cover.offer(id, Seen.of(details("Town election")), dan),
    Server.cover.offer(id, Seen.of(details("Town election")), any_place),
    Server.by_phone.post(id, Seen.of(some(dan)), 0, ""),
    Server.by_phone.offer(id, Seen.of(details("Town election")), dan, rex),
    Server.board.accept(id, Seen.of(proposal)),
    Server.lineups.accept(id, Seen.of([proposal])),
    Server.undoing.undo(id, Seen.of(id)),
    Server.by_phone.withdraw_offer(id, dan, rex),
    Server.by_phone.take_back(id, dan),
    Server.cover.withdraw_offer(id, dan),
    Server.cover.withdraw_offer(id, any_place),
  ]

  for outsider in outsiders {
    _ = outsider.post_call(Server.board.proposals(id, dan, rex))
    for write in writes { _ = outsider.post_call(write) }
  }
}

// Rex would fit across from Ray in one world, and not in the other.
test "neither a partner, a poster nor a reserve can tell what someone's affiliation is" {
  set_time_limit(5m)
  two_worlds.run(play, worlds => {
    town = Town("Dan Ray Rex Uma")
    (id, dan, rex) = (town.published("Dan Ray"), town.sign_in("Dan"), town.sign_in("Rex"))
    ray = town.clerk.send(Server.roster.one(town.id("Ray")))
    unaffiliated = Details { ..ray.details, party_id: party_id(town.clerk, "Unaffiliated") }
    _ = worlds.secretly(owner: town.clerk, outsiders: [copy dan, copy rex, anonymous()], () => {
      town.clerk.post_call(Server.roster.update(ray.id, Edit.of(ray.details, unaffiliated)))
    })

    dan.send(Server.cover.post(id, ""))
    rex.send(town.offering(id, "Dan"))
    try_calls(town, id, [dan, rex, anonymous()])
  })
}

test "no other volunteer can tell why someone can't come" {
  set_time_limit(5m)
  two_worlds.run(play, worlds => {
    town = Town("Dan Ray Rex")
    (id, ray, rex) = (town.published("Dan Ray"), town.sign_in("Ray"), town.sign_in("Rex"))
    _ = worlds.secretly_either(
      owner: town.clerk,
      outsiders: [copy ray, copy rex],
      () => town.clerk.post_call(town.posting(id, "Dan", reason: "Surgery")),
      () => town.clerk.post_call(town.posting(id, "Dan", reason: "Fishing")),
    )

    try_calls(town, id, [ray, copy rex])
    rex.send(town.offering(id, "Dan"))
  })
}

test "a volunteer can't tell who sits at another table" {
  set_time_limit(5m)
  two_worlds.run(play, worlds => {
    town = Town("Dan Dee Dot Ray Rex Uma")
    id = town.published("Dan Ray - Rex")
    (seen, outsiders) = (town.seen_plan(id), [town.sign_in("Dan"), town.sign_in("Uma")])
    _ = worlds.secretly_either(
      owner: town.clerk,
      outsiders: outsiders,
      () => town.clerk.post_call(Server.seats.assign(id, seen, 2, town.id("Dee"))),
      () => town.clerk.post_call(Server.seats.assign(id, seen, 2, town.id("Dot"))),
    )

    try_calls(town, id, outsiders)
  })
}

test "only a clerk can tell what a volunteer's email address is" {
  set_time_limit(5m)
  two_worlds.run(play, worlds => {
    town = Town("Dan Ray Rex")
    (id, outsiders) =
      (town.published("Dan Ray"), [town.sign_in("Dan"), town.sign_in("Rex"), anonymous()])
    _ = worlds.secretly_either(
      owner: town.clerk,
      outsiders: outsiders,
      () => town.clerk.post_call(Server.sign_ins.invite(town.id("Ray"), "ray@example.com")),
      () => town.clerk.post_call(Server.sign_ins.invite(town.id("Ray"), "roy@example.com")),
    )

    try_calls(town, id, outsiders)
  })
}

test "neither the poster nor another reserve can tell that someone has offered" {
  set_time_limit(5m)
  place = each("Dan", "any")
  two_worlds.run(play, worlds => {
    town = Town("Dan Ray Rex Uma")
    (id, outsiders) = (town.published("Dan Ray"), [town.sign_in("Dan"), town.sign_in("Uma")])
    town.clerk.send(town.posting(id, "Dan"))
    offering = town.offering_by_phone(id, place, "Rex")
    _ = worlds.secretly(
      owner: town.clerk,
      outsiders: outsiders,
      () => town.clerk.post_call(offering),
    )

    try_calls(town, id, outsiders)
  })
}
