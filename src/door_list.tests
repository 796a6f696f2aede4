import test_tabs { css }
import server/scenarios
import ./support/play { play }
import ./support/town { Town }

test "the door list has each counter's table, by name, and no affiliations"
    with scenarios, test_tabs {
  play(() => {
    town = Town()
    tab = town.clerk.open_tab("/counts/{town.published("Ray Dee - - Uma Dan")}")
    expect tab.screen().contains("Democratic")
    tab.click("More")
    tab.click("Print a door list")
    expect tab.texts(css("tbody td:nth-child(1):not(:only-child)")) == ["Dan", "Dee", "Ray", "Uma"]
    expect tab.texts(css("tbody td:nth-child(2)")) == ["3", "1", "1", "3"]
    expect not tab.screen().contains("Democratic")
  })
}
