import test_tabs { css }
import server/scenarios
import ./account
import ./board
import ./seats
import ./sign_ins
import ./support/openings { dan_posts }
import ./support/play { play }
import ./support/town { Town }

with scenarios

test "a clerk retires a volunteer who has no seat, and can bring them back" with test_tabs {
  play(() => {
    town = Town("Dan Dee Ray")
    _ = (town.published("Dan -"), town.sign_in("Dan"))
    tab = town.clerk.open_tab("/roster/{town.id("Dan")}")
    tab.click("Retire")
    tab.click("Retire Dan")
    expect tab.has_text(css("body"), "Dan has a seat at “Town election”. Reseat that first.")

    tab.visit("/roster/{town.id("Dee")}")
    tab.click("Retire")
    tab.click("Retire Dee")
    tab.visit("/roster")
    expect tab.texts(css("tbody td:last-child")) == ["Online", "Retired", "Phone only"]

    tab.click("Dee")
    tab.click("Bring back")
    expect tab.is_visible("Send an invitation")
  })
}

test "someone who has retired is signed out, loses their offers, and can't be seated" {
  play(() => {
    town = Town("Dan Dee Ray")
    (id, dee, dee_id) = (dan_posts(town, "Dan Ray - -", ""), town.sign_in("Dee"), town.id("Dee"))
    dee.send(town.offering(id, "Dan"))
    town.clerk.send(Server.retiring.retire(dee_id))

    expect dee.send(Server.account.me()) fails e and e.kind is :signed_out
    place = copy town.clerk.send(Server.board.posted(id))[0]
    expect place.offers.is_empty() and place.leads.is_empty()
    expect town.clerk.send(Server.seats.candidates(id, 2)).map(it => it.person.name)
      == ["Ray", "Dan"]

    refusal = "Dee has retired from the roster."
    expect town.assign(id, 2, "Dee") fails e and e.message == refusal
    expect town.clerk.send(town.offering_by_phone(id, "Dan", "Dee")) fails e
      and e.message == refusal
    expect town.clerk.send(Server.sign_ins.invite(dee_id, "dee@example.com")) fails e
      and e.message == refusal
  })
}
