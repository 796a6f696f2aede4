import server/scenarios
import ./counts { details, seen_heading }
import ./main { play }
import ./night { Night }

with scenarios

fn suggestions(scene: Night) -> Suggestions {
  scene.town.clerk.send(Server.lineups.suggested(scene.id))
}

fn names(people: [Person]) -> Text { people.map(it => it.name).join(" ") }

fn pairing_text(pairing: Pairing) -> Text {
  "{pairing.person.name} at {pairing.table} with {pairing.partner?.name else "-"}"
}

// Each lineup, as in "Dan goes: Dot at 1 with Ray. Dee stays".
fn shown(scene: Night) -> List<Text> {
  suggestions(scene).lineups.map(lineup => {
    changes = lineup.proposals.map(it => {
      "{it.mover.map(mover => "moving {pairing_text(mover)}, ") else ""}{pairing_text(it.reserve)}"
    })

    left = if lineup.uncovered.is_empty() { "" } else { ". {names(lineup.uncovered)} stays" }
    "{names(lineup.released)} goes: {changes.join(", ")}{left}"
  })
}

// Uri is the first to offer for Dan, but is Rita's only hope.
fn only_hope() -> Night {
  scene = Night("Dan Ray Dee Rita", "Uri Dot")
  scene.post("Dan Rita")
  scene.offer("Uri Dot", "Dan")
  scene.offer("Uri", "Rita")
  scene
}

// Dot fits either place, and Rex only if someone moves from Table 3.
fn needing_a_move() -> Night {
  scene = Night("Dan Ray Dee Rita Don Uma", "Dot Rex Uri")
  scene.post("Dan Dee")
  scene.offer("Dot Rex", "any")
  scene
}

test "a lineup saves a reserve for the place that has no other, and each place keeps its own list" {
  play(() => {
    scene = only_hope()
    expect scene.places() == ["Dan: Uri Dot", "Rita: Uri"]
    expect shown(scene) == ["Dan Rita goes: Dot at 1 with Ray, Uri at 2 with Dee"]
  })
}

test "two reserves who fit neither place can replace a whole table, and one alone can't" {
  play(() => {
    scene = Night("Dan Ray", "Rex Dot")
    scene.post("Dan Ray")
    scene.offer("Rex", "Dan")
    scene.offer("Dot", "Ray")
    places = scene.town.clerk.send(Server.board.posted(scene.id))
    expect places.flat_map(place => place.offers.map(it => it.fit)) == [:unusable, :unusable]
    expect shown(scene) == ["Dan Ray goes: Rex at 1 with Dot, Dot at 1 with Rex"]
    scene.withdraw("Dot", "Ray")
    expect shown(scene) == []
  })
}

test "a reserve may take any released seat, whoever they offered for" {
  play(() => {
    scene = Night("Dan Ray Dee Rita", "Rex Dot")
    scene.post("Dan Rita")
    scene.offer("Rex", "Dan")
    scene.offer("Dot", "Rita")
    expect shown(scene) == ["Dan Rita goes: Dot at 1 with Ray, Rex at 2 with Dee"]
  })
}

test "a lineup with a move comes second, and only if it covers more" {
  play(() => {
    scene = needing_a_move()
    expect shown(scene) == [
      "Dan goes: Dot at 1 with Ray. Dee stays",
      "Dan Dee goes: Dot at 1 with Ray, moving Don at 2 with Rita, Rex at 3 with Uma",
    ]

    scene.offer("Uri", "any")
    expect shown(scene) == ["Dan Dee goes: Dot at 1 with Ray, Uri at 2 with Rita"]
  })
}

test "ties go to the oldest posting, and then to the earliest offerer" {
  play(() => {
    scene = Night("Dan Ray Dee Rita", "Dora Dave Dot")
    scene.post("Dee Dan")
    scene.offer("Dot", "any")
    expect shown(scene) == ["Dee goes: Dot at 2 with Rita. Dan stays"]
    scene.offer("Dave", "Dee")
    scene.offer("Dora", "any")
    expect shown(scene) == ["Dee Dan goes: Dave at 2 with Rita, Dot at 1 with Ray"]
  })
}

test "a reserve dates from their earliest standing offer, even one for a place that stays uncovered" {
  play(() => {
    scene = Night("Dan Ray Dee Rita", "Don Dot")
    scene.post("Dan Rita")
    scene.offer("Dot", "Rita")
    scene.offer("Don Dot", "Dan")
    expect shown(scene) == ["Dan goes: Dot at 1 with Ray. Rita stays"]
    scene.withdraw("Dot", "Rita")
    expect shown(scene) == ["Dan goes: Don at 1 with Ray. Rita stays"]
  })
}

test "there's no lineup for one place, a reserve who is needed elsewhere, or a count that's over" {
  play(() => {
    scene = Night("Dan Ray Dee Rita", "Dot")
    scene.offer("Dot", "any")
    scene.post("Dan")
    expect shown(scene) == []
    scene.post("Dee")
    expect shown(scene).size == 1
    if each(true, false) {
      _ = scene.town.draft("Dot -", details("Absentee"))
    } else {
      scene.town.clerk.send(Server.counts.cancel(seen_heading(scene.town.clerk, scene.id)))
    }

    expect shown(scene) == []
  })
}
