// A clerk's press acts on the person or table that they were shown, or changes nothing.
import calls { Seen }
import tasks
import test_tabs { css }
import server/scenarios { wait }
import ./by_phone
import ./counts
import ./seats
import ./support/accounts { deputy }
import ./support/mail { all_mail_to, from_now }
import ./support/openings { dee_sits_alone }
import ./support/play { play }
import ./support/scene { Scene }
import ./support/town { Town }

with scenarios, test_tabs

// ## Posting a place

// Accepting Rex would move Don to Table 1, and seat Rex at Table 3.
fn rex_offers() -> Scene {
  scene = Scene("Dan Ray Dee Rita Don Uma", "Rex Uri")
  scene.post("Dan")
  scene.offer("Rex", "any")
  scene
}

test "“Post it for cover” is stopped if an Accept has given the seat to someone else" {
  play(() => {
    scene = rex_offers()
    Scene { town, id, .. } = scene
    desk = deputy("gil").0.open_tab("/counts/{id}")
    desk.click("Don at Table 3")
    scene.accept_offer()
    expect town.seating(id) == "Don Ray Dee Rita Rex Uma"
    since = from_now()
    desk.click("Post it for cover")
    expect scene.places() == [] and desk.has_text(css("body"), "has changed since")
    expect scene.mailed(since) == "" and all_mail_to("clerk", since).is_empty()
    expect scene.offered_undo() is not none

    desk.click("Close")
    desk.click("Don at Table 1")
    desk.click("Post it for cover")
    expect scene.places() == ["Don:"]
  })
}

type Meanwhile = nothing | accept | replace | trade | empty_and_refill

fn let_happen(scene: Scene, event: Meanwhile) {
  Scene { town, id, .. } = scene
  match event {
    :nothing => {}
    :accept => scene.accept_offer()
    :replace => town.assign(id, 3, "Uri")
    :trade => town.assign(id, 2, "Don")
    :empty_and_refill => {
      town.assign(id, 3, "-")
      wait(3s)
      town.assign(id, 3, "Uri")
    }
  }
}

// The change either reaches the screen before the press, or reaches the server ahead of it.
test "whatever happens once a seat is opened, a press posts its counter only if they still have it" {
  set_time_limit(2m)
  (seat, is_late) = each((0, false), (3, false), (4, false), (3, true), (4, true))
  event = each(Meanwhile.nothing, :accept, :replace, :trade, :empty_and_refill)
  if seat == 0 and event != :accept { return }  // Until then Dan's seat has no such button.
  play(() => {
    scene = rex_offers()
    Scene { town, id, .. } = scene
    (desk, shown) = (deputy("gil").0.open_tab("/counts/{id}"), occupant(scene, seat))
    desk.click("{shown} at Table {seat / 2 + 1}")
    if is_late {
      desk.set_network(:offline)
      desk.click("Post it for cover")
    }

    let_happen(scene, event)
    (posted, since) = (posted_names(scene), from_now())
    if is_late { desk.set_network(:ok) } else { desk.click("Post it for cover") }
    wait(10s)
    if occupant(scene, seat) != shown {
      expect posted_names(scene) == posted and scene.mailed(since) == ""
      expect desk.has_text(css("body"), "has changed since")
      desk.click("Post it for cover")  // Now they've looked again.
    }

    expect posted_names(scene) == posted + [occupant(scene, seat)]
  })
}

test "only a published seat that isn't empty or posted can be posted" {
  play(() => {
    scene = Scene("Dan Ray Dee -", "Uma")
    scene.post("Dan")
    desk = scene.town.clerk.open_tab("/counts/{scene.town.draft("Uma -")}")
    desk.click("Uma at Table 1")
    expect not desk.is_visible("Post it for cover")
    for seat in ["Dan at Table 1", "Ray at Table 1", "Empty seat at Table 2"] {
      desk.visit("/counts/{scene.id}")
      desk.click(seat)
      expect desk.is_visible("Post it for cover") == seat.starts_with("Ray")
    }
  })
}

test "a request to post an empty seat is refused, mails nobody and leaves Undo" {
  play(() => {
    scene = dee_sits_alone()
    scene.accept_offer()
    since = from_now()
    expect scene.town.clerk.send(Server.by_phone.post(scene.id, Seen.of(none), 3, "")) fails e
      and e.message == "That seat is empty, so there's no place to post."
    expect scene.mailed(since) == "" and all_mail_to("clerk", since).is_empty()
    scene.undo()
    expect scene.seating() == "Dan Ray Dee -"
  })
}

fn occupant(scene: Scene, seat: Size) -> Text { scene.seating().words().list()[seat] }

fn posted_names(scene: Scene) -> List<Text> { scene.places().map(it => Text(it.cut(':').0)) }

// ## Adding and removing a table

fn table_count(town: Town, id: Str) -> Int { town.clerk.send(Server.counts.one(id)).table_count }

test "a late press that adds or removes a table is refused if the count has grown" {
  (seats, button, grown) = each(("- -", "Add a table", 5), ("- - - -", "Remove Table 2", 6))
  play(() => {
    town = Town("")
    id = town.published(seats)
    (desk, other) = (town.clerk.open_tab("/counts/{id}"), deputy("gil").0.open_tab("/counts/{id}"))
    desk.set_network(:offline)
    desk.click(button)
    for _ in 0..4 { other.click("Add a table") }
    desk.set_network(:ok)
    wait(10s)
    expect table_count(town, id) == grown and desk.count(css(".counting-table")) == grown
    expect desk.has_text(css("body"), "has changed since")
  })
}

test "a new counter doesn't stop a late “Add a table”, and a lost reply doesn't add two" {
  play(() => {
    town = Town("Dan Ray")
    id = town.published("Dan -")
    desk = deputy("gil").0.open_tab("/counts/{id}")
    desk.set_network(:offline)
    desk.click("Add a table")
    town.assign(id, 1, "Ray")
    desk.set_network(:ok)
    wait(10s)
    expect town.seating(id) == "Dan Ray - -"

    desk.set_network(:lost_reply(1))
    desk.click("Add a table")
    wait(1m)
    expect town.seating(id) == "Dan Ray - - - -" and desk.count(css(".counting-table")) == 3
    expect not desk.has_text(css("body"), "has changed since")
  })
}

test "whatever the count has come to, a press adds or removes one table of those shown, or none" {
  (button, step) = each(("Add a table", 1), ("Remove Table 3", -1))
  meanwhile = each([], [1], [1, 1], [-1], [-1, -1], [1, -1])
  play(() => {
    town = Town("")
    id = town.published("- - - - - -")
    (desk, other) = (town.clerk.open_tab("/counts/{id}"), deputy("gil").0.open_tab("/counts/{id}"))
    desk.set_network(:offline)
    desk.click(button)
    for change in meanwhile {
      other.click(if change > 0 { "Add a table" } else { "Remove Table {table_count(town, id)}" })
    }

    desk.set_network(:ok)
    wait(10s)
    is_as_shown = meanwhile.sum() == 0
    expected = 3 + if is_as_shown { step } else { meanwhile.sum() }
    expect table_count(town, id) == expected
    expect desk.has_text(css("body"), "has changed since") == not is_as_shown

    // Both screens have caught up, so neither is stopped.
    for tab in [copy desk, copy other] {
      tab.click("Add a table")
      wait(3s)
    }

    expect table_count(town, id) == expected + 2
  })
}

test "two clerks add a table at once, and one of them is told" {
  play(() => {
    town = Town("")
    (id, clerks) = (town.published("- -"), [copy town.clerk, deputy("gil").0])
    press = Server.seats.change_tables(id, Seen.of(1), :add)
    replies = simulate(only: [], () => tasks.map_index(2, i => clerks[i].post_call(press)))
    expect replies.map(reply => reply.status()).sorted() == [200, 400]
    expect replies.any(reply => reply.contains("changed_elsewhere"))
    expect table_count(town, id) == 2
  })
}
