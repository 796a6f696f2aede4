import test_tabs { css }
import server/scenarios
import ./support/openings { dan_posts }
import ./support/play { play }
import ./support/town { Town }

test "the clerk's and the volunteers' screens fit a phone and a tablet" with scenarios, test_tabs {
  set_time_limit(2m)
  play(() => {
    long_name = "Rexford-{"x".repeat(40)}"
    town = Town("Dan Dee Dot Ray Uma Uri {long_name} {long_name}2")
    id = dan_posts(town, "Dan Ray Dee Uma {long_name}2 -", long_name)
    town.clerk.send(town.posting(id, "{long_name}2"))
    town.clerk.send(town.offering_by_phone(id, "{long_name}2", "Uri"))
    town.at(id).accept_offer(place: 1)  // So that the count's screen has an Undo.
    town.clerk.send(town.posting(id, "Uma"))
    town.clerk.send(town.offering_by_phone(id, "any", long_name))
    desk = town.clerk.open_tab("/")
    for width in [360, 700, 800] {
      desk.resize(width, 800)
      for path in [
        "/counts",
        "/counts/{id}",
        "/roster",
        "/roster/{town.id(long_name)}",
        "/clerks",
      ] {
        desk.visit(path)
        expect desk.count(css("h1")) == 1 and not desk.overflows_horizontally(css("html"))
      }
    }

    for name in ["Dee", "Dot"] {
      phone = town.sign_in(name).open_tab("/")
      phone.resize(360, 800)
      expect phone.count(css(".sitting")) == 1 and not phone.overflows_horizontally(css("html"))
    }
  })
}
