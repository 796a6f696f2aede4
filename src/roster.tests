import test_tabs { css }
import server/scenarios
import ./support/accounts { town_clerk }
import ./support/play { play }
import ./support/town { change_party, enroll, party_id }

with scenarios

test "a clerk adds a volunteer, and corrects their affiliation" with test_tabs {
  play(() => {
    clerk = town_clerk()
    _ = enroll(clerk, "Zoe", "Democratic")
    green = party_id(clerk, "Green")
    tab = clerk.open_tab("/roster")
    tab.click("Add a volunteer")
    tab.type("Name", "Abe")
    tab.type(css("dialog select"), green)
    tab.type("Phone (optional)", "555-0101")
    tab.click("Add")
    expect tab.texts(css("tbody td:not(:last-child)"))
      == ["Abe", "Green", "555-0101", "Zoe", "Democratic", ""]

    tab.click("Invite them")
    expect tab.texts(css("h1")) == ["Abe"] and tab.is_visible("Send an invitation")

    tab.visit("/roster")
    tab.click("Zoe")
    tab.type("Affiliation", green)
    tab.click("Save")
    tab.visit("/roster")
    expect tab.texts(css("tbody td:nth-child(2)")) == ["Green", "Green"]
  })
}

test "an empty roster points to the list of affiliations" with test_tabs {
  play(() => {
    tab = town_clerk().open_tab("/roster")
    tab.click("List the affiliations")
    expect tab.address() == "/affiliations"
  })
}

test "nobody is on the roster twice, or with an affiliation that isn't listed" {
  play(() => {
    clerk = town_clerk()
    _ = enroll(clerk, "Ann Lee", "Green")
    expect enroll(clerk, " ann lee", "Democratic") fails e
      and e.message.starts_with("Ann Lee is already on the roster.")
    expect clerk.send(Server.roster.add(Details {
      name: "Bo",
      party_id: "made-up",
      phone: "",
    })) fails e and e.message == "Choose an affiliation from the list."
  })
}

test "an edit from an out-of-date screen doesn't undo another clerk's correction" {
  play(() => {
    clerk = town_clerk()
    id = enroll(clerk, "Ann", "Green")
    was = clerk.send(Server.roster.one(id)).details
    change_party(clerk, id, "Democratic")
    late = Server.roster.update(id, Edit.of(was, Details { ..was, phone: "555-0101" }))
    expect clerk.send(late) fails e and e.code == "changed_elsewhere"
  })
}

test "an extra space doesn't put a person on the roster twice, or a party on the list twice" {
  play(() => {
    clerk = town_clerk()
    _ = enroll(clerk, "Ann Lee", "Green Party")
    expect enroll(clerk, "Ann  Lee", "Democratic") fails e
      and e.message.starts_with("Ann Lee is already on the roster.")
    expect enroll(clerk, "Bo", "Green  Party") fails e
      and e.message == "“Green Party” is already on the list."
  })
}
