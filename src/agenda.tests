import test_tabs { css }
import server/scenarios { becomes_true, wait }
import ./support/planning { cancel_count, details }
import ./support/play { play }
import ./support/town { Town }

with scenarios, test_tabs

test "a counter sees their table and partner, and follows a change without reloading" {
  play(() => {
    town = Town()
    id = town.published("Dan Ray Uma Dee Rex -")
    tab = town.sign_in("Dee").open_tab("/")
    expect tab.texts(css(".place-card dd")) == ["2", "Uma"]
    expect tab.texts(css(".own-affiliation")) == ["Democratic"]
    expect not tab.screen().contains("Unaffiliated") and not tab.screen().contains("Ray")

    town.assign(id, 5, "Dee")
    expect becomes_true(5s, () => tab.texts(css(".place-card dd")) == ["3", "Rex"])
    town.assign(id, 4, "-")
    expect becomes_true(5s, () => tab.texts(css(".place-card dd")) == ["3", "Not chosen yet"])
  })
}

test "a volunteer sees their part in each published count, soonest first, until it ends" {
  play(() => {
    town = Town()
    canceled = town.published("Dan Ray", details("Recount", "2027-03-04"))
    cancel_count(town.clerk, canceled)
    _ = town.published("Dan Ray")
    _ = town.published("Dee Rex", details("Absentee", start: "19:00"))
    _ = town.published("Dee Rex", details("Special", "2027-03-03"))
    _ = town.draft("Dan Ray", details("Secret draft", "2027-03-05"))

    dan = town.sign_in("Dan")
    tab = dan.open_tab("/")
    expect tab.texts(css(".sitting h2")) == ["Absentee", "Town election", "Special", "Recount"]
    expect tab.texts(css(".standing")) == [
      "You're needed at another count during this one.",
      "You're a reserve for this count.",
      "This count has been canceled.",
    ]

    tab.close()
    wait(120h)
    expect dan.open_tab("/").has_text(css(".empty"), "No count is coming up.")
  })
}
