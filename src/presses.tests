// A clerk's press acts on the person or table that they were shown, or changes nothing.
import calls { Seen }
import test_tabs { css }
import server/scenarios { wait }
import ./board { accepting }
import ./clerks { deputy }
import ./letters { all_mail_to }
import ./main { play }
import ./night { Night, from_now }
import ./undoing

with scenarios, test_tabs

// ## Posting a place

// Accepting Rex would move Don to Table 1, and seat Rex at Table 3.
fn rex_offers() -> Night {
  scene = Night("Dan Ray Dee Rita Don Uma", "Rex Uri")
  scene.post("Dan")
  scene.offer("Rex", "any")
  scene
}

test "“Post it for cover” is stopped if an Accept has given the seat to someone else" {
  play(() => {
    scene = rex_offers()
    Night { town, id, .. } = scene
    desk = deputy("gil").0.open_tab("/counts/{id}")
    desk.click("Don at Table 3")
    town.clerk.send(accepting(town, id))
    expect town.seating(id) == "Don Ray Dee Rita Rex Uma"
    since = from_now()
    desk.click("Post it for cover")
    expect scene.places() == [] and desk.has_text(css("body"), "has changed since")
    expect scene.mailed(since) == "" and all_mail_to("clerk", since).is_empty()
    expect town.clerk.send(Server.undoing.offered(id)) is not none

    desk.click("Close")
    desk.click("Don at Table 1")
    desk.click("Post it for cover")
    expect scene.places() == ["Don:"]
  })
}
