import test_tabs { css }
import server/scenarios { wait }
import ./support/accounts { deputy }
import ./support/openings { dan_posts }
import ./support/play { play }
import ./support/town { Town }

test "each change of seats since publishing is recorded, with its clerk and its time"
    with scenarios, test_tabs {
  play(() => {
    town = Town()
    id = dan_posts(town, "Dan Ray Dee Uma", "Rex")
    deputy("gil").0.send(town.at(id).accepting_offer())
    wait(2h)
    town.change_tables(id, :add)
    town.assign(id, 4, "Dot")

    desk = town.clerk.open_tab("/counts/{id}")
    expect desk.texts(css(".history p")) == [
      "Dot was seated at Table 3.",
      "Dan was released from Table 1. Dee moved from Table 2 to Table 1. Rex was seated at Table 2.",
    ]
    expect desk.texts(css(".history small"))
      == ["Town Clerk, Mar 1, 2027, 11:00 AM", "gil, Mar 1, 2027, 9:00 AM"]
  })
}
