import test_tabs { css }
import server/scenarios
import ./account { town_clerk }
import ./main { play }

with scenarios

test "affiliations are listed in order, and none can be added twice" with test_tabs {
  play(() => {
    tab = town_clerk().open_tab("/affiliations")
    for name in ["Republican", "Democratic", " republican"] {
      tab.type("New affiliation", name)
      tab.click("Add")
    }

    expect tab.is_visible("“Republican” is already on the list.")
    expect tab.texts(css(".party-name")) == ["Democratic", "Republican"]
  })
}
