import test_tabs { css }
import server/scenarios
import ./support/accounts { town_clerk }
import ./support/openings { dan_posts }
import ./support/play { play }
import ./support/town { Town, party_id }

test "the clerk's and the volunteers' screens fit a phone and a tablet" with scenarios, test_tabs {
  set_time_limit(2m)
  play(() => {
    long_name = "Rexford-{"x".repeat(40)}"
    town = Town("Dan Dee Dot Ray Uma Uri {long_name} {long_name}2")
    id = dan_posts(town, "Dan Ray Dee Uma {long_name}2 -", long_name)
    town.clerk.send(town.posting(id, "{long_name}2"))
    town.clerk.send(town.offering_by_phone(id, "{long_name}2", "Uri"))
    town.at(id).accept_offer(place: 1)  // So that the count's screen has an Undo.
    town.clerk.send(town.posting(id, "Uma"))
    town.clerk.send(town.offering_by_phone(id, "any", long_name))
    desk = town.clerk.open_tab("/")
    for width in [360, 700, 800] {
      desk.resize(width, 800)
      for path in [
        "/counts",
        "/counts/{id}",
        "/roster",
        "/roster/{town.id(long_name)}",
        "/clerks",
      ] {
        desk.visit(path)
        expect desk.count(css("h1")) == 1 and not desk.overflows_horizontally(css("html"))
      }
    }

    for name in ["Dee", "Dot"] {
      phone = town.sign_in(name).open_tab("/")
      phone.resize(360, 800)
      expect phone.count(css(".sitting")) == 1 and not phone.overflows_horizontally(css("html"))
    }
  })
}

test "the example in README.md runs as shown" with scenarios, test_tabs {
  set_time_limit(2m)
  play(() => {
    clerk = town_clerk()
    tab = clerk.open_tab("/")
    tab.click("Affiliations")
    for party in ["Democratic", "Republican", "Unaffiliated"] {
      tab.type("New affiliation", party)
      tab.click("Add")
    }

    tab.click("Roster")
    for (name, party) in [
      ("Dan", "Democratic"), ("Dee", "Democratic"), ("Ray", "Republican"), ("Rex", "Republican"),
      ("Uma", "Unaffiliated"),
    ] {
      tab.click("Add a volunteer")
      tab.type("Name", name)
      tab.type(css("dialog select"), party_id(clerk, party))
      tab.click("Add")
    }

    tab.click("Counts")
    tab.click("Plan a count")
    for (field, value) in [
      ("Title", "Town election"), ("Venue", "Town Hall"), ("Day", "2027-03-02"),
      ("Starts", "20:00"), ("Over by", "23:00"), ("Tables", "2"),
    ] {
      tab.type(field, value)
    }

    tab.click("Create")
    for (table, seat, name) in [(1, 1, "Dan"), (1, 2, "Ray"), (2, 1, "Dee"), (2, 2, "Uma")] {
      tab.click(css(".counting-table:nth-child({table}) .seat:nth-child({seat})"))
      tab.click(css(".candidate-name", text: name))
    }

    for button in [
      "Publish",
      "Publish it",
      "Dan at Table 1",
      "Post it for cover",
      "Reserves to phone (1)",
      "Rex said yes",
    ] {
      tab.click(button)
    }

    expect tab.texts(css(".offer-heading > *")) == ["Rex", "Needs one move"]
    expect tab.texts(css(".newcomer")) == ["Dee moves from Table 2", "Rex joins"]
    tab.click("Accept Rex for Dan")
    expect tab.texts(css(".seat-name")) == ["Dee", "Ray", "Rex", "Uma"]
    expect tab.texts(css(".untold strong")) == ["Dan", "Dee", "Ray", "Rex", "Uma"]
    expect tab.is_visible("Undo")
  })
}
