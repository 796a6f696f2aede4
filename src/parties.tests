import test_tabs { css }
import server/scenarios { TestClient }
import ./account { town_clerk }
import ./main { play }

with scenarios

// Returns the id of the affiliation that has this name, which is added if it's new.
pub fn party_id(clerk: TestClient, name: Str) -> Text {
  listed = clerk.send(Server.parties.list())
  listed.first_where(party => party.name == name)?.id else clerk.send(Server.parties.add(name))
}

test "affiliations are listed in order, and none can be added twice" with test_tabs {
  play(() => {
    tab = town_clerk().open_tab("/affiliations")
    for name in ["Republican", "Democratic", " republican"] {
      tab.type("New affiliation", name)
      tab.click("Add")
    }

    expect tab.is_visible("“Republican” is already on the list.")
    expect tab.texts(css(".party-name")) == ["Democratic", "Republican"]
  })
}
