import tasks
import test_tabs { css }
import server/scenarios { becomes_true, kill, start, wait }
import ./cover
import ./support/accounts { deputy }
import ./support/openings { dan_posts, dee_sits_alone }
import ./support/planning { details }
import ./support/play { play }
import ./support/town { Town, change_party }

with scenarios

// Who could move so that this reserve can cover for Dan.
fn movers_for(town: Town, id: Str, reserve: Str) -> List<Text?> {
  found = town.clerk.send(Server.board.proposals(id, town.id("Dan"), town.id(reserve)))
  found.map(it => it.mover?.person.name)
}

test "offers that fit directly come first, then those that need a move, then the rest" {
  play(() => {
    town = Town()
    id = dan_posts(town, "Dan Ray Dee Uma", "Rex Uri Dot")
    listed = copy town.clerk.send(Server.board.posted(id))[0].offers
    expect listed.map(it => it.reserve.name) == ["Uri", "Dot", "Rex"]
    expect listed.map(it => it.has_other_moves) == [false, false, true]
    expect movers_for(town, id, "Rex") == ["Dee", "Uma"]
    expect movers_for(town, id, "Rita") == []  // She hasn't offered.

    town.assign(id, 3, "Rita")
    expect town.clerk.send(Server.board.posted(id))[0].offers.map(it => it.best is not none)
      == [true, true, false]
    expect ["Uri", "Dot", "Rex"].map(name => movers_for(town, id, name).size) == [1, 1, 0]
  })
}

test "a later offer that fits directly is listed ahead of an earlier one that needs a move" {
  play(() => {
    town = Town()
    id = dan_posts(town, "Dan Ray Dee Uma", "")
    expect town.clerk.send(Server.board.posted(id))[0].offers.is_empty()

    for name in ["Rex", "Dot"] { town.sign_in(name).send(town.offering(id, "Dan")) }
    town.at(id).accept_offer()
    expect town.seating(id) == "Dot Ray Dee Uma"
  })
}

test "accepting a move seats the reserve, moves one counter, and closes the posting" {
  play(() => {
    town = Town()
    id = dan_posts(town, "Dan Ray Dee Uma Rita Dot", "Rex")
    town.at(id).accept_offer()
    expect town.seating(id) == "Dee Ray Rex Uma Rita Dot"
    expect town.clerk.send(Server.board.posted(id)).is_empty()
  })
}

test "an arrangement isn't accepted once the tables or an affiliation have changed under it" {
  play(() => {
    town = Town()
    id = dan_posts(town, "Dan Ray Dee Uma", "Rex")
    stale = town.at(id).accepting_offer()
    match each("mover reseated", "partner changed", "affiliation changed", "mover posted") {
      "mover reseated" => town.assign(id, 2, "Dot")
      "partner changed" => town.assign(id, 3, "Uri")
      "affiliation changed" => change_party(town.clerk, town.id("Uma"), "Republican")
      else => town.sign_in("Dee").send(Server.cover.post(id, ""))
    }

    expect town.clerk.send(stale) fails e and e.message.starts_with("The tables have changed")
    expect town.seating(id).starts_with("Dan Ray")
  })
}

test "an arrangement isn't accepted once its offer, its posting or its count has ended" {
  play(() => {
    town = Town()
    (id, dan, dee) = (town.published("Dan Ray"), town.sign_in("Dan"), town.sign_in("Dee"))
    dan.send(Server.cover.post(id, ""))
    dee.send(town.offering(id, "Dan"))
    stale = town.at(id).accepting_offer()

    dee.send(Server.cover.withdraw_offer(id, town.id("Dan")))
    expect town.clerk.send(stale) fails e and e.message.starts_with("That offer has been withdrawn")
    dee.send(town.offering(id, "Dan"))
    _ = town.draft("Dee -", details("Absentee"))
    expect town.clerk.send(stale) fails e and e.message.ends_with("seated elsewhere.")
    dan.send(Server.cover.take_back(id))
    expect town.clerk.send(stale) fails e and e.message == "That place no longer needs cover."
    wait(48h)
    expect town.clerk.send(stale) fails e and e.message.starts_with("This count is over")
    expect town.seating(id) == "Dan Ray"
  })
}

test "two clerks race to give one reserve two places, and just one succeeds" {
  play(() => {
    town = Town()
    (id, dot) = (dan_posts(town, "Dan Ray Dee Rex", ""), town.sign_in("Dot"))
    town.sign_in("Dee").send(Server.cover.post(id, ""))
    for name in ["Dan", "Dee"] { dot.send(town.offering(id, name)) }
    clerks = [copy town.clerk, deputy("deputy").0]
    accepts = [town.at(id).accepting_offer(place: 0), town.at(id).accepting_offer(place: 1)]

    replies = simulate(only: [], () => tasks.map_index(2, i => clerks[i].post_call(accepts[i])))
    expect replies.count(reply => reply.status() == 200) == 1
    expect town.seating(id)
      == if replies[0].status() == 200 { "Dot Ray Dee Rex" } else { "Dan Ray Dot Rex" }
  })
}

test "a counter takes their place back just as the clerk accepts cover, and one of them is told" {
  play(() => {
    town = Town()
    (id, dan) = (town.published("Dan Ray"), town.sign_in("Dan"))
    dan.send(Server.cover.post(id, ""))
    town.sign_in("Dee").send(town.offering(id, "Dan"))
    (callers, requests) =
      ([copy town.clerk, dan], [town.at(id).accepting_offer(), Server.cover.take_back(id)])

    replies = simulate(only: [], () => tasks.map_index(2, i => callers[i].post_call(requests[i])))
    expect replies.count(reply => reply.status() == 200) == 1
    expect town.seating(id) == if replies[0].status() == 200 { "Dee Ray" } else { "Dan Ray" }
  })
}

test "a move is saved whole and once, even if the server crashes or its disk fails" {
  play(() => {
    town = Town("Dan Dee Ray Rex Uma")
    id = dan_posts(town, "Dan Ray Dee Uma", "Rex")
    (same_call, accept) =
      (town.clerk.with_header("idempotency-key", "k1"), town.at(id).accepting_offer())
    _ = simulate(() => same_call.post_call(accept))
    same_call.send(accept)
    kill()
    start([])
    expect town.seating(id) == "Dee Ray Rex Uma"
  })
}

// ## Through the page

test "the board shows how each offer fits, and a direct substitution reaches everyone"
    with test_tabs {
  play(() => {
    town = Town()
    _ = dan_posts(town, "Uma Dee Ray Dan", "Rex Uri")
    (desk, ray) = (town.clerk.open_tab("/"), town.sign_in("Ray").open_tab("/"))
    expect desk.is_visible("1 can't come")
    desk.click(css(".count-link"))
    expect desk.texts(css(".posted-seat")) == ["Table 2, with Ray Republican"]
    expect desk.texts(css(".reason")) == ["“Knee surgery”"]
    expect desk.texts(css(".seat.posted .seat-name")) == ["Dan"]
    expect desk.texts(css(".offer-heading > *"))
      == ["Uri", "Fits directly", "Rex", "Needs one move"]
    expect desk.texts(css(".pairing span")) == [
      "Table 2", "Uri joins", "Unaffiliated", "with Ray", "Republican",
      "Table 2", "Uma moves from Table 1", "Unaffiliated", "with Ray", "Republican",
      "Table 1", "Rex joins", "Republican", "with Dee", "Democratic",
    ]

    desk.click("Accept Uri for Dan")
    expect desk.is_visible("Uri is covering for Dan.")
      and desk.is_visible("Nobody has posted their place.")
    expect desk.texts(css(".seat-name")) == ["Uma", "Dee", "Ray", "Uri"]
    expect becomes_true(5s, () => ray.texts(css(".place-card dd")) == ["2", "Uri"])
  })
}

test "a counter who is alone at their table can move, which leaves the reserve alone there"
    with test_tabs {
  play(() => {
    scene = dee_sits_alone()
    desk = scene.town.clerk.open_tab("/counts/{scene.id}")
    expect desk.texts(css(".offer-heading > *")) == ["Rex", "Needs one move"]
    expect desk.texts(css(".pairing span")) == [
      "Table 1", "Dee moves from Table 2", "Democratic", "with Ray", "Republican",
      "Table 2", "Rex joins", "Republican", "with no partner yet",
    ]

    desk.click("Accept Rex for Dan")
    expect scene.seating() == "Dee Ray Rex -"
  })
}

test "the clerk chooses who moves, and it's saved once whatever the network does" with test_tabs {
  play(() => {
    town = Town()
    id = dan_posts(town, "Dan Ray Dee Uma", "Rex")
    desk = town.clerk.open_tab("/counts/{id}")
    desk.click("Show other moves for Rex to cover for Dan")
    expect desk.texts(css(".mover-choice option")) == ["Dee, Table 2", "Uma, Table 2"]
    desk.type("Who moves for Rex", town.id("Uma"))
    expect desk.texts(css(".newcomer")) == ["Uma moves from Table 2", "Rex joins"]
    desk.set_network(each(:ok, :lost_request(1), :lost_reply(1)))
    desk.click("Accept Rex for Dan")
    expect becomes_true(45s, () => desk.is_visible("Rex is covering for Dan."))
    expect town.seating(id) == "Uma Ray Dee Rex"
  })
}

test "an offer that no move can use is explained, and can't be accepted" with test_tabs {
  play(() => {
    town = Town()
    desk = town.clerk.open_tab("/counts/{dan_posts(town, "Dan Ray Dee Rita", "Rex")}")
    expect desk.texts(css(".offer-heading > *")) == ["Rex", "Doesn't fit"]
    expect desk.is_visible("Republican, like Ray, and no single move keeps every table mixed.")
    expect not desk.is_visible("Accept Rex for Dan")
  })
}

test "Accept is stopped once if the arrangement changes under the clerk's eyes" with test_tabs {
  play(() => {
    town = Town()
    id = dan_posts(town, "Dan Ray Dee Uma", "Rex")
    desk = town.clerk.open_tab("/counts/{id}")
    town.assign(id, 2, "Dot")
    expect becomes_true(5s, () => desk.is_visible("Dot moves from Table 2"))
    desk.click("Accept Rex for Dan")
    expect desk.has_text(css("body"), "has changed since") and town.seating(id) == "Dan Ray Dot Uma"
    desk.click("Accept Rex for Dan")
    expect town.seating(id) == "Dot Ray Rex Uma"
  })
}

test "Accept is stopped once if the chosen mover posts, and then shows who moves instead"
    with test_tabs {
  play(() => {
    town = Town()
    id = dan_posts(town, "Dan Ray Dee Uma", "Rex")
    desk = town.clerk.open_tab("/counts/{id}")
    desk.click("Show other moves for Rex to cover for Dan")
    desk.type("Who moves for Rex", town.id("Uma"))
    town.sign_in("Uma").send(Server.cover.post(id, ""))
    expect becomes_true(5s, () => desk.is_visible("Dee moves from Table 2"))
    desk.click("Accept Rex for Dan")
    expect desk.has_text(css("body"), "has changed since") and town.seating(id) == "Dan Ray Dee Uma"
  })
}
