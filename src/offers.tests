import calls { Seen }
import test_tabs { css }
import server/scenarios { TestClient, becomes_true }
import ./agenda
import ./by_phone
import ./counts { details, reschedule, seen_heading }
import ./cover
import ./main { play }
import ./town { Town }

with scenarios

// Has a signed-in reserve offer to cover for the counter who has this name, or for "any".
pub fn offer(town: Town, reserve: TestClient, count_id: Str, name: Str) {
  seen = Seen.of(seen_heading(town.clerk, count_id).value.details)
  reserve.send(Server.cover.offer(count_id, seen, town.place(name)))
}

// Returns the call by which a clerk records that a reserve has said yes.
pub fn said_yes(town: Town, count_id: Str, counter: Str, reserve: Str) -> calls.ExportCall<()> {
  seen = Seen.of(seen_heading(town.clerk, count_id).value.details)
  Server.by_phone.offer(count_id, seen, town.place(counter), town.id(reserve))
}

fn has_offered(reserve: TestClient) -> List<Bool> {
  sittings = (reserve.send(Server.agenda.mine()) else panic("they're a volunteer")).sittings
  :reserve(openings) = sittings[0].part else panic("they're a reserve")
  openings.map(opening => opening.is_offered)
}

test "a reserve sees each posted place, offers for one, and withdraws" with test_tabs {
  play(() => {
    town = Town()
    id = town.published("Dan Ray Uma Dee")
    tab = town.sign_in("Rex").open_tab("/")
    expect tab.is_visible("Nobody needs cover right now.")

    town.sign_in("Dan").send(Server.cover.post(id, "Knee surgery"))
    town.sign_in("Dee").send(Server.cover.post(id, ""))
    expect becomes_true(
      5s,
      () => tab.texts(css(".openings strong")) == ["Dan can't come", "Dee can't come"],
    )
    expect not tab.screen().contains("Knee")

    tab.click("Offer to cover for Dee")
    expect tab.is_visible("Withdraw your offer to cover for Dee")
      and tab.is_visible("Offer to cover for Dan")
    expect town.seating(id) == "Dan Ray Uma Dee"
    tab.click("Withdraw your offer to cover for Dee")
    expect tab.is_visible("Offer to cover for Dee")
  })
}

test "offers end when the posting is taken back, or the count moves to another day" {
  play(() => {
    town = Town()
    (id, dan, dee) = (town.published("Dan Ray"), town.sign_in("Dan"), town.sign_in("Dee"))
    dan.send(Server.cover.post(id, ""))
    offer(town, dee, id, "Dan")
    dan.send(Server.cover.take_back(id))
    expect offer(town, dee, id, "Dan") fails e and e.message == "That place no longer needs cover."
    dan.send(Server.cover.post(id, ""))
    expect has_offered(dee) == [false]

    offer(town, dee, id, "Dan")
    reschedule(town.clerk, id, details("Town election", end: "22:30"))
    expect has_offered(dee) == [true]
    reschedule(town.clerk, id, details("Town election", "2027-03-09"))
    expect has_offered(dee) == [false]

    for_the_old_day = Server.cover.offer(id, Seen.of(details("Town election")), town.id("Dan"))
    expect dee.send(for_the_old_day) fails e and e.code == "changed_elsewhere"
  })
}

test "a reserve may offer for every posted place, and five times for each" {
  play(() => {
    (town, counters) = (Town(), "Dan Ray Dee Rex Dot Rita")
    (id, uma) = (town.published(counters), town.sign_in("Uma"))
    for name in counters.words() {
      town.clerk.send(town.posting(id, name))
      for _ in 0..5 {
        uma.send(Server.cover.withdraw_offer(id, town.id(name)))
        offer(town, uma, id, name)
        offer(town, uma, id, name)  // An offer that already stands isn't counted again.
      }
    }

    uma.send(Server.cover.withdraw_offer(id, town.id("Dan")))
    expect offer(town, uma, id, "Dan") fails e and e.message.ends_with("Please phone the clerk.")
    expect has_offered(uma) == [false, true, true, true, true, true]
  })
}

test "someone who has a seat at that time can't offer, or back out by withdrawing" {
  play(() => {
    town = Town()
    id = town.published("Dan Ray - -")
    _ = town.published("Dot Rex", details("Absentee"))
    (dan, dee) = (town.sign_in("Dan"), town.sign_in("Dee"))
    dan.send(Server.cover.post(id, ""))
    expect offer(town, dan, id, "Dan") fails e
      and e.message == "Dan already has a seat at that time."
    expect offer(town, town.sign_in("Dot"), id, "Dan") fails e
      and e.message == "Dot already has a seat at that time."

    offer(town, dee, id, "Dan")
    town.assign(id, 2, "Dee")
    expect dee.send(Server.cover.withdraw_offer(id, town.id("Dan"))) fails e
      and e.message.starts_with("Dee has already been given a seat.")
    town.assign(id, 2, "-")
    expect has_offered(dee) == [false]
  })
}
