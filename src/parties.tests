import test_tabs { css }
import server/scenarios
import ./support/accounts { town_clerk }
import ./support/play { play }
import ./support/town { Town, party_id }

with scenarios

test "affiliations are listed in order, and none can be added twice" with test_tabs {
  play(() => {
    tab = town_clerk().open_tab("/affiliations")
    for name in ["Republican", "Democratic", " republican"] {
      tab.type("New affiliation", name)
      tab.click("Add")
    }

    expect tab.is_visible("“Republican” is already on the list.")
    expect tab.texts(css(".party-name")) == ["Democratic", "Republican"]
  })
}

test "an affiliation can be renamed, and removed only while nobody has it" with test_tabs {
  play(() => {
    clerk = Town("Dan Dee Ray").clerk
    _ = party_id(clerk, "Whig")
    tab = clerk.open_tab("/affiliations")
    expect tab.texts(css(".list small")) == ["2 volunteers", "1 volunteer", "0 volunteers"]
    tab.click("Remove Whig")
    tab.click("Rename Democratic")
    tab.type("Name", "REPUBLICAN")
    tab.click("Save")
    expect tab.is_visible("“Republican” is already on the list.")
    tab.type("Name", "Democrat")
    tab.click("Save")
    expect tab.texts(css(".party-name")) == ["Democrat", "Republican"]

    expect not tab.is_visible("Remove Republican")
    expect clerk.send(Server.parties.remove(party_id(clerk, "Republican"))) fails e
      and e.message.starts_with("Someone on the roster has that affiliation")
  })
}
