import test_tabs { css }
import server/scenarios { becomes_true, wait }
import ./board
import ./seats
import ./support/planning { cancel_count, details, reschedule }
import ./support/play { play }
import ./support/town { Town }

with scenarios

test "a counter who posts their place keeps it, and can take the posting back" with test_tabs {
  play(() => {
    town = Town()
    id = town.published("Dan Ray")
    tab = town.sign_in("Dan").open_tab("/")
    tab.click("I can't come")
    tab.click("Post my place")
    expect tab.is_visible("Your place is posted, and it's still yours.")
    expect tab.texts(css(".place-card dd")) == ["1", "Ray"] and town.seating(id) == "Dan Ray"

    tab.click("I can come after all")
    expect tab.is_visible("I can't come") and not tab.is_visible("Post my place")
  })
}

test "a posting follows its counter to another table, and ends when they lose their seat"
    with test_tabs {
  play(() => {
    town = Town()
    (id, dan) = (town.published("Dan Ray - -"), town.sign_in("Dan"))
    dan.send(Server.cover.post(id, ""))
    town.assign(id, 2, "Dan")
    tab = dan.open_tab("/")
    expect tab.is_visible("Your place is posted, and it's still yours.")

    town.assign(id, 2, "Dee")
    expect becomes_true(
      5s,
      () => tab.texts(css(".standing")) == ["You're excused from this count."],
    )
    expect dan.send(Server.cover.take_back(id)) fails e and e.message.starts_with("It's too late")

    town.assign(id, 0, "Dan")
    expect becomes_true(5s, () => tab.is_visible("I can't come"))
  })
}

test "someone who has been excused isn't used to fill a seat, unless the day changes" {
  play(() => {
    town = Town("Dan Ray")
    id = town.published("Dan Ray")
    town.sign_in("Dan").send(Server.cover.post(id, ""))
    town.assign(id, 0, "-")
    expect town.clerk.send(Server.seats.fill(id)) == 0
    expect town.clerk.send(Server.seats.candidates(id, 0)).map(it => it.cannot_come) == [true]

    reschedule(town.clerk, id, details("Town election", "2027-03-09"))
    expect town.clerk.send(Server.seats.fill(id)) == 1
  })
}

test "someone who has said that they can't come isn't used to fill a seat at an overlapping count" {
  play(() => {
    town = Town("Dan Ray Rex")
    (id, other) = (town.published("Dan Ray"), town.published("- Rex", details("Absentee")))
    town.clerk.send(town.posting(id, "Dan", reason: "Knee surgery"))
    if each(true, false) { town.assign(id, 0, "-") } else { cancel_count(town.clerk, id) }

    expect town.clerk.send(Server.seats.fill(other)) == 0
    candidates = town.clerk.send(Server.seats.candidates(other, 0))
    expect candidates.filter(it => it.cannot_come).map(it => it.person.name) == ["Dan"]
  })
}

test "an offer doesn't come back once its reserve has said that they can't come at that time" {
  play(() => {
    town = Town("Dan Dee Ray Rex")
    other = town.published("Dee Rex", details("Absentee"))
    town.clerk.send(town.posting(other, "Dee"))
    town.clerk.send(town.offering_by_phone(other, "Dee", "Dan"))

    id = town.published("Dan Ray")
    town.sign_in("Dan").send(Server.cover.post(id, "Knee surgery"))
    town.assign(id, 0, "-")
    place = copy town.clerk.send(Server.board.posted(other))[0]
    expect place.offers.is_empty() and place.leads.is_empty()
  })
}

test "after five postings of one place, its counter has to phone the clerk" with test_tabs {
  play(() => {
    town = Town("Dan Ray")
    (id, dan) = (town.published("Dan Ray"), town.sign_in("Dan"))
    for _ in 0..5 {
      dan.send(Server.cover.post(id, ""))
      dan.send(Server.cover.take_back(id))
    }

    tab = dan.open_tab("/")
    tab.click("I can't come")
    tab.click("Post my place")
    expect tab.is_visible("You've done that 5 times already. Please phone the clerk.")
    expect town.clerk.send(Server.board.posted(id)).is_empty()
    expect town.clerk.send(town.posting(id, "Dan")) succeeds
    expect dan.send(
      Server.cover.post(town.published("Dan Ray", details("Next", "2027-03-09")), "")
    ) succeeds
  })
}

test "only a counter can post, once, and only at a published count that isn't over" {
  play(() => {
    town = Town()
    (id, dan) = (town.published("Dan Ray"), town.sign_in("Dan"))
    expect town.sign_in("Uma").send(Server.cover.post(id, "")) fails e
      and e.message.starts_with("There's no place to post")
    expect town.clerk.send(Server.cover.post(id, "")) fails e and e.kind is :forbidden
    dan.send(Server.cover.post(id, ""))
    expect dan.send(Server.cover.post(id, "")) fails e
      and e.message == "That place is already posted."

    draft = town.draft("Dan Ray", details("Draft", "2027-03-03"))
    expect dan.send(Server.cover.post(draft, "")) fails e and e.message == "There's no such count."

    canceled = town.published("Dan Ray", details("Canceled", "2027-03-04"))
    cancel_count(town.clerk, canceled)
    expect dan.send(Server.cover.post(canceled, "")) fails e
      and e.message == "This count has been canceled."

    wait(48h)
    expect dan.send(Server.cover.take_back(id)) fails e
      and e.message.starts_with("This count is over")
  })
}
