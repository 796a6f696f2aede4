import test_tabs { css }
import server/scenarios { wait }
import ./support/planning { details, reschedule }
import ./support/play { play }
import ./support/town { Town, change_party }

with scenarios

test "two people of the same affiliation can't be seated together, even if unaffiliated" {
  play(() => {
    town = Town()
    id = town.draft("Dan Ray Uma -")
    expect town.assign(id, 3, "Uri") fails e
      and e.message
        == "Uma and Uri would share Table 2 at “Town election” with the same affiliation."
    expect town.seating(id) == "Dan Ray Uma -"
  })
}

test "a counter who is given another seat trades places, if both tables stay mixed" {
  play(() => {
    town = Town()
    id = town.draft("Dan Ray Uma Dee")
    expect town.assign(id, 0, "Uma") fails e
      and e.message.starts_with("Dan and Dee would share Table 2")
    town.assign(id, 1, "Uma")
    expect town.seating(id) == "Dan Uma Ray Dee"
  })
}

test "nobody is seated at two counts that overlap, but one may follow another" {
  play(() => {
    town = Town()
    _ = town.draft("Dan Ray")
    overlapping = town.draft("- -", details("Absentee", start: "18:00", end: "20:01"))
    expect town.assign(overlapping, 0, "Ray") fails e
      and e.message == "Ray would be seated at both “Town election” and “Absentee”, which overlap."

    earlier = town.draft("Dan Ray", details("Early", start: "17:00", end: "20:00"))
    expect reschedule(town.clerk, earlier, details("Early", start: "17:00", end: "21:00")) fails e
      and e.message.contains("which overlap")
  })
}

test "an affiliation can't be changed to a partner's until their count is over" {
  play(() => {
    town = Town()
    _ = town.published("Dan Ray")
    expect change_party(town.clerk, town.id("Dan"), "Republican") fails e
      and e.message.starts_with("Dan and Ray would share Table 1")
    change_party(town.clerk, town.id("Dan"), "Unaffiliated")
    wait(48h)
    change_party(town.clerk, town.id("Dan"), "Republican")
  })
}

test "a seat isn't assigned from a plan that's out of date, or to someone unknown" {
  play(() => {
    town = Town()
    id = town.draft("Dan -")
    stale = town.seen_plan(id)
    town.assign(id, 1, "Ray")
    expect town.clerk.send(Server.seats.assign(id, stale, 1, town.id("Uma"))) fails e
      and e.code == "changed_elsewhere"
    expect town.clerk.send(Server.seats.assign(id, town.seen_plan(id), 1, "nobody")) fails e
      and e.kind is :not_found
    expect town.assign(id, 2, "Uma") fails e and e.message == "That table has been removed."
  })
}

test "only empty tables at the end can be removed" {
  play(() => {
    town = Town()
    id = town.draft("- - Dan - - -")
    town.change_tables(id, :remove)
    expect town.change_tables(id, :remove) fails e
      and e.message == "Someone is seated at Table 2, so it can't be removed."
    expect town.seating(id) == "- - Dan -"
  })
}

test "a count keeps from 1 to 100 tables" {
  (tables, change) = each((2, TableChange.remove), (99, TableChange.add))
  play(() => {
    town = Town("")
    id = town.draft("- - ".repeat(tables))
    town.change_tables(id, change)
    expect town.change_tables(id, change) fails e
      and e.message == "A count has from 1 to 100 tables."
  })
}

// ## Through the page

test "a clerk sees who can have a seat and why not, and fills it" with test_tabs {
  play(() => {
    town = Town()
    _ = town.draft("Uri -", details("Absentee"))
    tab = town.clerk.open_tab("/counts/{town.draft("Dan Ray Uma Rex Dee -")}")
    expect tab.texts(css(".seats-filled")) == ["5 of 6 seats filled"]
    expect tab.texts(css(".seat .party-tag"))
      == ["Democratic", "Republican", "Unaffiliated", "Republican", "Democratic"]

    expect tab.texts(css(".seat .tint-0")) == ["Democratic", "Democratic"]

    tab.click("Ray at Table 1")
    expect tab.texts(css("dialog hgroup > *"))
      == ["Ray's seat at Table 1", "Across from Dan Democratic"]
    expect tab.texts(css(".candidate-name")) == ["Rita", "Rex", "Dot", "Uri", "Dee", "Uma"]
    expect tab.texts(css(".candidate-note")) == [
      "Reserve",
      "Trades from Table 2",
      "Same as the partner",
      "At another count",
      "Same as the partner",
      "A trade would unmix Table 2",
    ]

    tab.click("Empty this seat")
    tab.click("Empty seat at Table 3")
    tab.type("Find a volunteer", "rit")
    tab.press("enter")
    expect tab.texts(css(".seat-name")) == ["Dan", "Empty seat", "Uma", "Rex", "Dee", "Rita"]
  })
}

test "a clerk adds a table and removes it, until the count is over" with test_tabs {
  play(() => {
    town = Town("Dan Ray")
    tab = town.clerk.open_tab("/counts/{town.published("Dan Ray")}")
    tab.click("Add a table")
    expect tab.texts(css(".tabletop")) == ["Table 1", "Table 2"]
    tab.click("Remove Table 2")
    expect tab.texts(css(".tabletop")) == ["Table 1"]

    tab.close()
    wait(48h)
    later = town.clerk.open_tab("/counts")
    later.click(css(".count-link"))
    expect later.is_disabled("Dan at Table 1") and not later.is_visible("Add a table")
    expect later.texts(css(".seat")) == ["Dan", "Ray"]
  })
}

test "“Add a table” is disabled while there are 100" with test_tabs {
  play(() => {
    town = Town("")
    tab = town.clerk.open_tab("/counts/{town.draft("- - ".repeat(100))}")
    expect tab.is_disabled("Add a table")
    tab.click("Remove Table 100")
    expect not tab.is_disabled("Add a table") and tab.is_visible("Remove Table 99")
  })
}

test "a clerk fills the empty seats from those who are free" with test_tabs {
  play(() => {
    town = Town("Dan Dee Dot Ray Rex Uma")
    _ = town.draft("Rex -", details("Absentee"))
    id = town.draft("Dan - - - - -")
    tab = town.clerk.open_tab("/counts/{id}")
    tab.click("Fill empty seats")
    expect tab.is_visible("Seated 3 reserves.") and town.seating(id) == "Dan Ray Dee Uma - -"
    tab.click("Fill empty seats")
    expect tab.is_visible("No reserves could be seated without leaving a table unmixed.")
  })
}

test "at a published count, the clerk is asked before someone is released" with test_tabs {
  play(() => {
    town = Town("Dan Dee Ray Rex")
    id = town.published("Dan Ray Dee -")
    town.clerk.send(town.posting(id, "Dee"))
    tab = town.clerk.open_tab("/counts/{id}")
    tab.click("Dan at Table 1")
    expect tab.texts(css(".candidate-note")) == ["Said they can't come", "Same as the partner"]
    tab.click("Empty this seat")
    tab.click("Cancel")
    expect town.seating(id) == "Dan Ray Dee -"
    tab.click("Empty this seat")
    tab.click("Release")
    expect town.seating(id) == "- Ray Dee -"
  })
}
