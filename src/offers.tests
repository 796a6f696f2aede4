import calls { Seen }
import test_tabs { css }
import server/scenarios { TestClient, becomes_true }
import ./agenda
import ./cover
import ./support/planning { details, reschedule }
import ./support/play { play }
import ./support/town { Town }

with scenarios

fn has_offered(reserve: TestClient) -> List<Bool> {
  sittings = (reserve.send(Server.agenda.mine()) else panic("they're a volunteer")).sittings
  :reserve(openings) = sittings[0].part else panic("they're a reserve")
  openings.map(opening => opening.is_offered)
}

test "a reserve sees each posted place, offers for one, and withdraws" with test_tabs {
  play(() => {
    town = Town()
    id = town.published("Dan Ray Uma Dee")
    tab = town.sign_in("Rex").open_tab("/")
    expect tab.is_visible("Nobody needs cover right now.")

    town.sign_in("Dan").send(Server.cover.post(id, "Knee surgery"))
    town.sign_in("Dee").send(Server.cover.post(id, ""))
    expect becomes_true(
      5s,
      () => tab.texts(css(".openings strong")) == ["Dan can't come", "Dee can't come"],
    )
    expect not tab.screen().contains("Knee")

    tab.click("Offer to cover for Dee")
    expect tab.is_visible("Withdraw your offer to cover for Dee")
      and tab.is_visible("Offer to cover for Dan")
    expect town.seating(id) == "Dan Ray Uma Dee"
    tab.click("Withdraw your offer to cover for Dee")
    expect tab.is_visible("Offer to cover for Dee")
  })
}

test "offers end when the posting is taken back, or the count moves to another day" {
  play(() => {
    town = Town()
    (id, dan, dee) = (town.published("Dan Ray"), town.sign_in("Dan"), town.sign_in("Dee"))
    dan.send(Server.cover.post(id, ""))
    dee.send(town.offering(id, "Dan"))
    dan.send(Server.cover.take_back(id))
    expect dee.send(town.offering(id, "Dan")) fails e
      and e.message == "That place no longer needs cover."
    dan.send(Server.cover.post(id, ""))
    expect has_offered(dee) == [false]

    dee.send(town.offering(id, "Dan"))
    reschedule(town.clerk, id, details("Town election", end: "22:30"))
    expect has_offered(dee) == [true]
    reschedule(town.clerk, id, details("Town election", "2027-03-09"))
    expect has_offered(dee) == [false]

    for_the_old_day = Server.cover.offer(id, Seen.of(details("Town election")), town.id("Dan"))
    expect dee.send(for_the_old_day) fails e and e.code == "changed_elsewhere"
  })
}

test "a reserve may offer for every posted place, and five times for each" {
  play(() => {
    (town, counters) = (Town(), "Dan Ray Dee Rex Dot Rita")
    (id, uma) = (town.published(counters), town.sign_in("Uma"))
    for name in counters.words() {
      town.clerk.send(town.posting(id, name))
      for _ in 0..5 {
        uma.send(Server.cover.withdraw_offer(id, town.id(name)))
        uma.send(town.offering(id, name))
        uma.send(town.offering(id, name))  // An offer that already stands isn't counted again.
      }
    }

    uma.send(Server.cover.withdraw_offer(id, town.id("Dan")))
    expect uma.send(town.offering(id, "Dan")) fails e
      and e.message.ends_with("Please phone the clerk.")
    expect has_offered(uma) == [false, true, true, true, true, true]
  })
}

test "someone who has a seat at that time can't offer, or back out by withdrawing" {
  play(() => {
    town = Town()
    id = town.published("Dan Ray - -")
    _ = town.published("Dot Rex", details("Absentee"))
    (dan, dee) = (town.sign_in("Dan"), town.sign_in("Dee"))
    dan.send(Server.cover.post(id, ""))
    expect dan.send(town.offering(id, "Dan")) fails e
      and e.message == "Dan already has a seat at that time."
    expect town.sign_in("Dot").send(town.offering(id, "Dan")) fails e
      and e.message == "Dot already has a seat at that time."

    dee.send(town.offering(id, "Dan"))
    town.assign(id, 2, "Dee")
    expect dee.send(Server.cover.withdraw_offer(id, town.id("Dan"))) fails e
      and e.message.starts_with("Dee has already been given a seat.")
    town.assign(id, 2, "-")
    expect has_offered(dee) == [false]
  })
}
