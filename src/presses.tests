// A clerk's press acts on the person or table that they were shown, or changes nothing.
import calls { Seen }
import test_tabs { css }
import server/scenarios { wait }
import ./board { accepting }
import ./clerks { deputy }
import ./letters { all_mail_to }
import ./main { play }
import ./night { Night, from_now }
import ./undoing

with scenarios, test_tabs

// ## Posting a place

// Accepting Rex would move Don to Table 1, and seat Rex at Table 3.
fn rex_offers() -> Night {
  scene = Night("Dan Ray Dee Rita Don Uma", "Rex Uri")
  scene.post("Dan")
  scene.offer("Rex", "any")
  scene
}

test "“Post it for cover” is stopped if an Accept has given the seat to someone else" {
  play(() => {
    scene = rex_offers()
    Night { town, id, .. } = scene
    desk = deputy("gil").0.open_tab("/counts/{id}")
    desk.click("Don at Table 3")
    town.clerk.send(accepting(town, id))
    expect town.seating(id) == "Don Ray Dee Rita Rex Uma"
    since = from_now()
    desk.click("Post it for cover")
    expect scene.places() == [] and desk.has_text(css("body"), "has changed since")
    expect scene.mailed(since) == "" and all_mail_to("clerk", since).is_empty()
    expect town.clerk.send(Server.undoing.offered(id)) is not none

    desk.click("Close")
    desk.click("Don at Table 1")
    desk.click("Post it for cover")
    expect scene.places() == ["Don:"]
  })
}

type Meanwhile = nothing | accept | replace | trade | empty_and_refill

fn let_happen(scene: Night, event: Meanwhile) {
  Night { town, id, .. } = scene
  match event {
    :nothing => {}
    :accept => town.clerk.send(accepting(town, id))
    :replace => town.assign(id, 3, "Uri")
    :trade => town.assign(id, 2, "Don")
    :empty_and_refill => {
      town.assign(id, 3, "-")
      wait(3s)
      town.assign(id, 3, "Uri")
    }
  }
}

// The change either reaches the screen before the press, or reaches the server ahead of it.
test "whatever happens once a seat is opened, a press posts its counter only if they still have it" {
  set_time_limit(2m)
  (seat, is_late) = each((0, false), (3, false), (4, false), (3, true), (4, true))
  event = each(Meanwhile.nothing, :accept, :replace, :trade, :empty_and_refill)
  if seat == 0 and event != :accept { return }  // Until then Dan's seat has no such button.
  play(() => {
    scene = rex_offers()
    Night { town, id, .. } = scene
    (desk, shown) = (deputy("gil").0.open_tab("/counts/{id}"), occupant(scene, seat))
    desk.click("{shown} at Table {seat / 2 + 1}")
    if is_late {
      desk.set_network(:offline)
      desk.click("Post it for cover")
    }

    let_happen(scene, event)
    (posted, since) = (posted_names(scene), from_now())
    if is_late { desk.set_network(:ok) } else { desk.click("Post it for cover") }
    wait(10s)
    if occupant(scene, seat) != shown {
      expect posted_names(scene) == posted and scene.mailed(since) == ""
      expect desk.has_text(css("body"), "has changed since")
      desk.click("Post it for cover")  // Now they've looked again.
    }

    expect posted_names(scene) == posted + [occupant(scene, seat)]
  })
}

test "only a published seat that isn't empty or posted can be posted" {
  play(() => {
    scene = Night("Dan Ray Dee -", "Uma")
    scene.post("Dan")
    desk = scene.town.clerk.open_tab("/counts/{scene.town.draft("Uma -")}")
    desk.click("Uma at Table 1")
    expect not desk.is_visible("Post it for cover")
    for seat in ["Dan at Table 1", "Ray at Table 1", "Empty seat at Table 2"] {
      desk.visit("/counts/{scene.id}")
      desk.click(seat)
      expect desk.is_visible("Post it for cover") == seat.starts_with("Ray")
    }
  })
}

fn occupant(scene: Night, seat: Size) -> Text { scene.town.seating(scene.id).words().list()[seat] }

fn posted_names(scene: Night) -> List<Text> { scene.places().map(it => Text(it.cut(':').0)) }
