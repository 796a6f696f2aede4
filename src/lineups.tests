import calls
import tasks
import test_tabs { css }
import server/scenarios { becomes_true, kill, start, wait }
import ./agenda
import ./board
import ./cover
import ./history
import ./roster
import ./support/accounts { deputy }
import ./support/mail { from_now }
import ./support/openings { needing_a_move }
import ./support/planning { cancel_count, details, reschedule }
import ./support/play { play }
import ./support/scene { Scene }
import ./support/town { change_party }

with scenarios

fn names(people: [Person]) -> Text { people.map(it => it.name).join(" ") }

fn pairing_text(pairing: Pairing) -> Text {
  "{pairing.person.name} at {pairing.table} with {pairing.partner?.name else "-"}"
}

// Each lineup, as in "Dan goes: Dot at 1 with Ray. Dee stays".
fn shown(scene: Scene) -> List<Text> {
  scene.lineups().map(lineup => {
    changes = lineup.proposals.map(it => {
      "{it.mover.map(mover => "moving {pairing_text(mover)}, ") else ""}{pairing_text(it.reserve)}"
    })

    left = if lineup.uncovered.is_empty() { "" } else { ". {names(lineup.uncovered)} stays" }
    "{names(lineup.released)} goes: {changes.join(", ")}{left}"
  })
}

// Uri is the first to offer for Dan, but is Rita's only hope.
fn only_hope() -> Scene {
  scene = Scene("Dan Ray Dee Rita", "Uri Dot")
  scene.post("Dan Rita")
  scene.offer("Uri Dot", "Dan")
  scene.offer("Uri", "Rita")
  scene
}

test "a lineup saves a reserve for the place that has no other, and each place keeps its own list" {
  play(() => {
    scene = only_hope()
    expect scene.places() == ["Dan: Uri Dot", "Rita: Uri"]
    expect shown(scene) == ["Dan Rita goes: Dot at 1 with Ray, Uri at 2 with Dee"]
  })
}

test "two reserves who fit neither place can replace a whole table, and one alone can't" {
  play(() => {
    scene = Scene("Dan Ray", "Rex Dot")
    scene.post("Dan Ray")
    scene.offer("Rex", "Dan")
    scene.offer("Dot", "Ray")
    places = scene.town.clerk.send(Server.board.posted(scene.id))
    expect places.flat_map(place => place.offers.map(it => it.fit)) == [:unusable, :unusable]
    expect shown(scene) == ["Dan Ray goes: Rex at 1 with Dot, Dot at 1 with Rex"]
    scene.withdraw("Dot", "Ray")
    expect shown(scene) == []
  })
}

test "a reserve may take any released seat, whoever they offered for" {
  play(() => {
    scene = Scene("Dan Ray Dee Rita", "Rex Dot")
    scene.post("Dan Rita")
    scene.offer("Rex", "Dan")
    scene.offer("Dot", "Rita")
    expect shown(scene) == ["Dan Rita goes: Dot at 1 with Ray, Rex at 2 with Dee"]
  })
}

test "a lineup with a move comes second, and only if it covers more" {
  play(() => {
    scene = needing_a_move()
    expect shown(scene) == [
      "Dan goes: Dot at 1 with Ray. Dee stays",
      "Dan Dee goes: Dot at 1 with Ray, moving Don at 2 with Rita, Rex at 3 with Uma",
    ]

    scene.offer("Uri", "any")
    expect shown(scene) == ["Dan Dee goes: Dot at 1 with Ray, Uri at 2 with Rita"]
  })
}

test "ties go to the oldest posting, and then to the earliest offerer" {
  play(() => {
    scene = Scene("Dan Ray Dee Rita", "Dora Dave Dot")
    scene.post("Dee Dan")
    scene.offer("Dot", "any")
    expect shown(scene) == ["Dee goes: Dot at 2 with Rita. Dan stays"]
    scene.offer("Dave", "Dee")
    scene.offer("Dora", "any")
    expect shown(scene) == ["Dee Dan goes: Dave at 2 with Rita, Dot at 1 with Ray"]
  })
}

test "a reserve dates from their earliest standing offer, even one for a place that stays uncovered" {
  play(() => {
    scene = Scene("Dan Ray Dee Rita", "Don Dot")
    scene.post("Dan Rita")
    scene.offer("Dot", "Rita")
    scene.offer("Don Dot", "Dan")
    expect shown(scene) == ["Dan goes: Dot at 1 with Ray. Rita stays"]
    scene.withdraw("Dot", "Rita")
    expect shown(scene) == ["Dan goes: Don at 1 with Ray. Rita stays"]
  })
}

test "there's no lineup for one place, a reserve who is needed elsewhere, or a count that's over" {
  play(() => {
    scene = Scene("Dan Ray Dee Rita", "Dot")
    scene.offer("Dot", "any")
    scene.post("Dan")
    expect shown(scene) == []
    scene.post("Dee")
    expect shown(scene).size == 1
    if each(true, false) {
      _ = scene.town.draft("Dot -", details("Absentee"))
    } else {
      cancel_count(scene.town.clerk, scene.id)
    }

    expect shown(scene) == []
  })
}

// ## Accepting

test "one Accept covers both places, excuses both counters, and tells each person once" {
  play(() => {
    scene = only_hope()
    Scene { town, id, .. } = scene
    scene.tell_everyone()
    since = from_now()
    scene.accept_lineup()
    expect town.seating(id) == "Dot Ray Dee Uri" and scene.places() == []
    for name in ["Dan", "Rita"] {
      expect scene.client(name).send(Server.agenda.mine())?.sittings[0].part is some(:excused(_))
    }

    expect names(scene.still_to_hear().map(it => it.person)) == "Dan Dot Rita Uri"
    expect scene.mailed(since) == "Dan Dot Rita Uri"
    expect town.clerk.send(Server.history.of_count(id)).map(it => it.text) == [
      "Dan was released from Table 1. Rita was released from Table 2. Dot was seated at Table 1. Uri was seated at Table 2.",
    ]
  })
}

test "a lineup that has gone stale is refused, changes nothing and sends no mail" {
  (event, refusal) = each(
    ("withdrawn", "An offer that the lineup needs"),
    ("new time", "An offer that the lineup needs"),
    ("taken back", "A place in that lineup"),
    ("mover posted", "Someone whom that lineup moves"),
    ("seated elsewhere", "A reserve in that lineup"),
    ("new partner", "The tables have changed"),
    ("mover reseated", "The tables have changed"),
    ("new affiliation", "The tables have changed"),
    ("canceled", "This count has been canceled"),
  )

  play(() => {
    scene = needing_a_move()
    Scene { town, id, .. } = scene
    stale = scene.accepting_lineup(rank: 1)
    match event {
      "withdrawn" => scene.withdraw("Rex", "any")
      "new time" => reschedule(town.clerk, id, details("Town election", end: "23:30"))
      "taken back" => scene.take_back("Dee")
      "mover posted" => scene.post("Don")
      "seated elsewhere" => _ = town.published("Rex -", details("Absentee"))
      "new partner" => town.assign(id, 1, "Uri")
      "mover reseated" => town.assign(id, 2, "Don")
      "new affiliation" => change_party(town.clerk, town.id("Dot"), "Republican")
      else => cancel_count(town.clerk, id)
    }

    (seating, since) = (town.seating(id), from_now())
    expect town.clerk.send(stale) fails e and e.message.starts_with(refusal)
    expect town.seating(id) == seating and seating.starts_with("Dan ")
    expect scene.mailed(since) == ""
  })
}

test "a newer offer or posting doesn't stop a lineup, and an offer that it doesn't use still stands" {
  play(() => {
    scene = needing_a_move()
    as_shown = scene.accepting_lineup(rank: 1)
    scene.offer("Uri", "any")
    scene.post("Ray")
    scene.town.clerk.send(as_shown)
    expect scene.seating() == "Dot Ray Don Rita Rex Uma"
    expect scene.places() == ["Ray: Uri"]
  })
}

test "a lineup outlasts an offer that it can do without, but not two reserves left with one place" {
  play(() => {
    scene = Scene("Dan Ray Dee Rita", "Dot Don")
    scene.post("Dan Dee")
    for place in ["Dan", "Dee"] { scene.offer("Dot Don", place) }
    as_shown = scene.accepting_lineup()
    for name in ["Dot", "Don"] { scene.withdraw(name, "Dan") }
    expect scene.town.clerk.send(as_shown) fails e and e.message.starts_with("An offer")
    scene.offer("Don", "Dan")
    scene.town.clerk.send(as_shown)
    expect scene.seating() == "Dot Ray Don Rita"
  })
}

test "a made-up lineup can't use a reserve or a mover twice, or leave out a move" {
  play(() => {
    scene = needing_a_move()
    [direct, move] = scene.lineups()[1].proposals else panic("it covers two places")
    dot_again = Pairing { ..move.mover else never, person: direct.reserve.person }
    made_up: List<List<Proposal>> = [
      [direct, direct],
      [direct, Proposal { ..move, reserve: dot_again, mover: none }],
      [Proposal { ..direct, mover: move.mover }, move],
      [Proposal { ..move, mover: none }],
    ]

    for proposals in made_up {
      expect scene.town.clerk.send(Server.lineups.accept(scene.id, Seen.of(proposals))) fails e
        and e.kind is :invalid
    }

    expect scene.seating() == "Dan Ray Dee Rita Don Uma"
  })
}

test "two clerks race to accept different lineups, and just one is made" {
  play(() => {
    scene = needing_a_move()
    clerks = [copy scene.town.clerk, deputy("gil").0]
    accepts = [scene.accepting_lineup(rank: 0), scene.accepting_lineup(rank: 1)]
    replies = simulate(only: [], () => tasks.map_index(2, i => clerks[i].post_call(accepts[i])))
    expect replies.count(reply => reply.status() == 200) == 1
    expect scene.seating()
      == if replies[0].status() == 200 {
        "Dot Ray Dee Rita Don Uma"
      } else {
        "Dot Ray Don Rita Rex Uma"
      }
  })
}

test "a reserve withdraws just as the clerk accepts, and one of them is told" {
  play(() => {
    scene = only_hope()
    callers = [copy scene.town.clerk, scene.client("Uri")]
    requests = [
      scene.accepting_lineup(),
      Server.cover.withdraw_offer(scene.id, scene.town.id("Rita")),
    ]
    replies = simulate(only: [], () => tasks.map_index(2, i => callers[i].post_call(requests[i])))
    expect replies.count(reply => reply.status() == 200) == 1
    expect scene.seating()
      == if replies[0].status() == 200 { "Dot Ray Dee Uri" } else { "Dan Ray Dee Rita" }
  })
}

test "a lineup is saved whole and once, even if the server crashes or its disk fails" {
  set_time_limit(3m)
  play(() => {
    scene = only_hope()
    (same_call, accept) =
      (scene.town.clerk.with_header("idempotency-key", "k1"), scene.accepting_lineup())
    _ = from_now()
    _ = simulate(() => same_call.post_call(accept))
    same_call.send(accept)
    kill()
    start([])
    expect scene.seating() == "Dot Ray Dee Uri"
    expect scene.town.clerk.send(Server.history.of_count(scene.id)).size == 1
  })
}

// ## Through the page

test "the board shows each lineup above the places, and one press makes it, whatever the network does"
    with test_tabs {
  play(() => {
    scene = needing_a_move()
    desk = scene.town.clerk.open_tab("/counts/{scene.id}")
    expect desk.texts(css(".card h3")) == [
      "Lineup: cover 1 of 2 places, and move nobody",
      "Lineup: cover 2 of 2 places, and move 1 counter",
      "Dan can't come",
      "Dee can't come",
      "Offers for any place",
    ]

    expect desk.texts(css(".lineup p")) == [
      "Would release: Dan",
      "Still uncovered: Dee",
      "Would release: Dan, Dee",
      "Every posted place is covered.",
    ]
    expect desk.texts(css(".lineup .pairing span")) == [
      "Table 1", "Dot joins", "Democratic", "with Ray", "Republican",
      "Table 1", "Dot joins", "Democratic", "with Ray", "Republican",
      "Table 2", "Don moves from Table 3", "Democratic", "with Rita", "Republican",
      "Table 3", "Rex joins", "Republican", "with Uma", "Unaffiliated",
    ]

    for name in ["Dan", "Don", "Rex"] {
      expect not scene.client(name).open_tab("/").screen().contains("ineup")
    }

    desk.set_network(each(:ok, :lost_request(1), :lost_reply(1)))
    desk.click("Accept the lineup that moves 1 counter")
    expect becomes_true(45s, () => desk.is_visible("The lineup is made, and covers 2 places."))
    expect desk.texts(css(".seat-name")) == ["Dot", "Ray", "Don", "Rita", "Rex", "Uma"]
    expect desk.count(css(".lineup")) == 0
  })
}

test "a newer offer or posting doesn't stop the press, unless it changes the lineup on the screen"
    with test_tabs {
  is_changed = each(false, true)
  play(() => {
    scene = Scene("Dan Ray Dee Rita Dax Ron", "Dot Don Rex")
    scene.post("Dan Dee")
    scene.offer("Dot", "any")
    desk = scene.town.clerk.open_tab("/counts/{scene.id}")
    scene.post("Dax")
    scene.offer(if is_changed { "Don" } else { "Rex" }, "any")
    wait(5s)
    desk.click("Accept the lineup that moves nobody")
    if is_changed {
      expect desk.has_text(css("body"), "has changed since")
      expect scene.seating() == "Dan Ray Dee Rita Dax Ron"
      desk.click("Accept the lineup that moves nobody")
    }

    expect scene.seating() == "Dot Ray {if is_changed { "Don" } else { "Dee" }} Rita Dax Ron"
  })
}

test "the board warns that lineups may fall short once seven places are posted" with test_tabs {
  play(() => {
    scene = Scene("Dan Ray Dee Rita Don Rob Dax Ron", "")
    scene.post("Dan Ray Dee Rita Don Rob")
    desk = scene.town.clerk.open_tab("/counts/{scene.id}")
    expect desk.texts(css(".alert")) == []
    scene.post("Dax")
    warning =
      "More than six places are posted, so there may be a better lineup than the board can find."
    expect becomes_true(5s, () => desk.texts(css(".alert")) == [warning])
  })
}
