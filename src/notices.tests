import test_tabs { css }
import server/scenarios { becomes_true, wait }
import ./board { dan_posts }
import ./counts { details, reschedule, seen_heading }
import ./main { play }
import ./town { Town }

with scenarios

fn tell_everyone(town: Town, id: Str) {
  for entry in town.clerk.send(Server.notices.untold(id)) {
    town.clerk.send(Server.notices.mark_told(id, entry.person.id, Seen.of(entry.news)))
  }
}

test "after a move, the three people whose seats changed are listed until they've heard"
    with test_tabs {
  play(() => {
    town = Town()
    id = dan_posts(town, "Dan Ray Dee Uma", "Rex")
    tell_everyone(town, id)
    desk = town.clerk.open_tab("/counts/{id}")
    expect desk.is_visible("Everyone knows where they're expected.")

    desk.click("Accept Rex for Dan")
    expect desk.texts(css(".untold strong")) == ["Dee", "Dan", "Rex"]
    expect desk.texts(css(".untold .change"))
      == ["moves from Table 2 to Table 1", "needn't come", "is at Table 2"]
    expect desk.texts(css(".untold li:first-child .badge")) == ["Phone only"]
    desk.click("I've told Dan")

    dee = town.sign_in("Dee").open_tab("/")
    expect dee.is_visible("You've been moved from Table 2 to Table 1.")
    expect dee.texts(css(".place-card dd")) == ["1", "Ray"]
    dee.click("Got it")
    expect dee.count(css(".news")) == 0
    expect becomes_true(5s, () => desk.texts(css(".untold strong")) == ["Rex"])
  })
}

test "nobody is told of a draft, and every counter is once it's published, moved or canceled" {
  play(() => {
    town = Town()
    expect town.clerk.send(Server.notices.untold(town.draft("Dee Rex"))).is_empty()

    id = town.published("Dan Ray - -")
    expect changes(town, id) == [(:seated(1), false), (:seated(1), false)]
    tell_everyone(town, id)
    reschedule(town.clerk, id, details("Only a new title"))
    expect changes(town, id).is_empty()

    // Dan's move mustn't hide that he has yet to hear of the new time.
    reschedule(town.clerk, id, details("Town election", start: "19:00"))
    town.assign(id, 2, "Dan")
    expect changes(town, id) == [(:moved(1, 2), true), (:seated(1), true)]

    town.clerk.send(Server.counts.cancel(seen_heading(town.clerk, id)))
    expect changes(town, id) == [(:canceled, false), (:canceled, false)]
    wait(48h)
    expect changes(town, id).is_empty()
  })
}

fn changes(town: Town, id: Str) -> List<(Change, Bool)> {
  town.clerk.send(Server.notices.untold(id)).map(it => (it.news.change, it.news.is_rescheduled))
}

test "a late “Got it” doesn't clear a newer change" {
  play(() => {
    town = Town()
    (id, dan) = (town.published("Dan - - -"), town.sign_in("Dan"))
    first = Seen.of(town.clerk.send(Server.notices.untold(id))[0].news)
    town.assign(id, 2, "Dan")
    expect dan.send(Server.notices.acknowledge(id, first)) fails e and e.code == "changed_elsewhere"
    expect changes(town, id) == [(:seated(2), false)]
  })
}

test "a counter who is out of their seat while the day changes is still told of the new day" {
  play(() => {
    town = Town("Dan")
    id = town.published("Dan -")
    tell_everyone(town, id)
    town.assign(id, 0, "-")
    reschedule(town.clerk, id, details("Town election", "2027-03-09"))
    town.assign(id, 0, "Dan")
    expect changes(town, id) == [(:seated(1), true)]
  })
}
