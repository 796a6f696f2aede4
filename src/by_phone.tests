import test_tabs { css }
import server/scenarios { wait }
import ./support/accounts { deputy }
import ./support/openings { dan_posts }
import ./support/planning { details, reschedule }
import ./support/play { play }
import ./support/town { Town }

with scenarios, test_tabs

test "a clerk arranges cover for people who have no sign-in" {
  play(() => {
    town = Town()
    id = town.published("Dan Ray Dee Uma")
    _ = town.draft("Rita -", details("Absentee"))
    desk = town.clerk.open_tab("/counts/{id}")
    desk.click("Dan at Table 1")
    desk.click("Post it for cover")
    desk.click("Reserves to phone (3)")
    expect desk.texts(css(".phone-list strong")) == ["Dot", "Uri", "Rex"]
    expect desk.texts(css(".phone-list .phone")) == ["555-0102", "555-0107", "555-0104"]
    expect desk.texts(css(".phone-list .badge"))
      == ["Fits directly", "Fits directly", "Needs one move"]

    desk.click("Uri said yes")
    expect desk.texts(css(".phone-list strong")) == ["Dot", "Rex"]
    desk.click("Accept Uri for Dan")
    expect town.seating(id) == "Uri Ray Dee Uma"
  })
}

test "a clerk withdraws an offer, and then a posting" {
  play(() => {
    town = Town("Dan Dee Ray Rex")
    id = dan_posts(town, "Dan Ray", "Dee")
    desk = town.clerk.open_tab("/counts/{id}")
    desk.click("Withdraw Dee's offer for Dan")
    desk.click("Reserves to phone (2)")
    expect desk.is_visible("No offers yet.")
    expect desk.texts(css(".phone-list .badge")) == ["Fits directly", "Doesn't fit"]

    desk.click("Take back the posting for Dan")
    desk.click("Take it back")
    expect desk.is_visible("Nobody has posted their place.") and town.seating(id) == "Dan Ray"
  })
}

test "“Said yes” is stopped once if another clerk has moved the count to another day" {
  play(() => {
    town = Town("Dan Dee Ray")
    id = dan_posts(town, "Dan Ray", "")
    desk = town.clerk.open_tab("/counts/{id}")
    desk.click("Reserves to phone (1)")
    reschedule(deputy("gil").0, id, details("Town election", "2027-03-09"))
    wait(5s)
    desk.click("Dee said yes")
    expect desk.has_text(css("body"), "has changed since") and desk.is_visible("No offers yet.")
    desk.click("Dee said yes")
    expect desk.is_visible("Accept Dee for Dan")
  })
}

test "a clerk's own edit of the count doesn't stop “Said yes”" {
  play(() => {
    town = Town("Dan Dee Ray")
    desk = town.clerk.open_tab("/counts/{dan_posts(town, "Dan Ray", "")}")
    desk.click("More")
    desk.click("Edit the details")
    desk.type("Venue", "School gym")
    desk.click("Save")
    desk.click("Reserves to phone (1)")
    desk.click("Dee said yes")
    expect desk.is_visible("Accept Dee for Dan")
  })
}
