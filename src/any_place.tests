// Offers to cover any place.
import calls { Seen }
import test_tabs { css }
import server/scenarios { becomes_true }
import /share/places { any_place }
import ./cover
import ./retiring
import ./support/mail { all_mail_to, from_now, mail_to }
import ./support/planning { cancel_count, details, reschedule }
import ./support/play { play }
import ./support/scene { Scene }

with scenarios

test "a reserve offers for any place before one is posted, and withdraws" with test_tabs {
  play(() => {
    scene = Scene("Dan Ray", "Dot")
    (tab, since) = (scene.client("Dot").open_tab("/"), from_now())
    tab.click("Offer to cover any place")
    expect tab.is_visible("You've offered to cover any place")
    expect all_mail_to("clerk", since).map(it => it.lines()[0])
      == ["Dot has offered to cover any place. The board shows whether they fit."]
    expect scene.mailed(since) == ""

    scene.post("Dan")
    expect becomes_true(5s, () => tab.is_visible("Your offer for any place includes this one."))
    expect scene.places() == ["Dan: Dot"]
    tab.click("Withdraw your offer to cover any place")
    expect tab.is_visible("Offer to cover any place") and scene.places() == ["Dan:"]
  })
}

test "someone who offers both ways is listed by the earlier, and withdrawing one leaves the other" {
  (first, second) = each(("any", "Dan"), ("Dan", "any"))
  play(() => {
    scene = Scene("Dan Ray", "Don Dot")
    scene.post("Dan")
    scene.offer("Dot", first)
    scene.offer("Don", "Dan")
    scene.offer("Dot", second)
    expect scene.places() == ["Dan: Dot Don"]
    scene.withdraw("Dot", first)
    expect scene.places() == ["Dan: Don Dot"]
    scene.withdraw("Dot", second)
    expect scene.places() == ["Dan: Don"]
  })
}

test "an offer for any place outlasts a covered posting, and ends when its reserve is seated" {
  play(() => {
    scene = Scene("Dan Ray Dee Rita", "Dot Don")
    scene.offer("Dot Don", "any")
    scene.post("Dan")
    scene.accept_offer()
    expect scene.seating() == "Dot Ray Dee Rita"

    scene.town.assign(scene.id, 0, "-")
    scene.post("Dee")
    expect scene.places() == ["Dee: Don"]
  })
}

test "it's hidden while its reserve is seated elsewhere, and ends if they post there or retire" {
  play(() => {
    scene = Scene("Dan Ray", "Dot Don Dee")
    Scene { town, id, .. } = scene
    scene.offer("Dot Don Dee", "any")
    scene.post("Dan")
    other = town.published("Dot - Don -", details("Absentee"))
    expect scene.places() == ["Dan: Dee"]

    scene.client("Don").send(Server.cover.post(other, ""))
    for seat in [0, 2] { town.assign(other, seat, "-") }
    town.clerk.send(Server.retiring.retire(town.id("Dee")))
    expect scene.places() == ["Dan: Dot"]
  })
}

test "it shows again, in its old order, once the other count is canceled" {
  play(() => {
    scene = Scene("Dan Ray", "Dave Dot")
    scene.post("Dan")
    scene.offer("Dave Dot", "any")
    other = scene.town.published("Dave -", details("Absentee"))
    expect scene.places() == ["Dan: Dot"]
    cancel_count(scene.town.clerk, other)
    expect scene.places() == ["Dan: Dave Dot"]
  })
}

test "it's refused from a counter, for other hours, and at a count that isn't open" {
  play(() => {
    scene = Scene("Dan Ray", "Dot")
    (town, dot) = (copy scene.town, scene.client("Dot"))
    expect scene.offer("Dan", "any") fails e and e.message == "Dan already has a seat at that time."

    next_week = details("Town election", "2027-03-09")
    expect dot.send(Server.cover.offer(scene.id, Seen.of(next_week), any_place)) fails e
      and e.code == "changed_elsewhere"
    draft = town.draft("Dan Ray", next_week)
    expect dot.send(Server.cover.offer(draft, Seen.of(next_week), any_place)) fails e
      and e.message == "There's no such count."
    cancel_count(town.clerk, scene.id)
    expect scene.offer("Dot", "any") fails e and e.message == "This count has been canceled."
  })
}

test "it has its own limit of five times, after which a clerk can still record it" {
  play(() => {
    scene = Scene("Dan Ray", "Dot")
    scene.post("Dan")
    for place in ["any", "Dan"] {
      for _ in 0..5 {
        scene.offer("Dot Dot", place)  // An offer that already stands isn't counted again.
        scene.withdraw("Dot", place)
      }

      expect scene.offer("Dot", place) fails e and e.message.ends_with("Please phone the clerk.")
    }

    scene.town.clerk.send(scene.town.offering_by_phone(scene.id, "any", "Dot"))
    expect scene.places() == ["Dan: Dot"]
  })
}

test "someone who is excused may still offer for any place" with test_tabs {
  play(() => {
    scene = Scene("Dan Ray", "")
    scene.post("Dan")
    scene.town.assign(scene.id, 0, "-")
    tab = scene.client("Dan").open_tab("/")
    expect tab.texts(css(".standing")) == ["You're excused from this count."]
    tab.click("Offer to cover any place")
    scene.post("Ray")
    expect scene.places() == ["Ray: Dan"]
  })
}

// ## On the clerk's desk

test "an offer for any place is seen by the clerk alone, and outlasts postings but not a later end"
    with test_tabs {
  play(() => {
    scene = Scene("Dan Ray", "Don Dot")
    (desk, first) = (scene.town.clerk.open_tab("/counts/{scene.id}"), from_now())
    expect desk.is_visible("Nobody has offered to cover any place.")
    scene.offer("Dot", "any")
    expect all_mail_to("clerk", first).size == 1
    expect desk.texts(css(".any-place-offers strong")) == ["Dot"]
    for name in ["Dan", "Ray", "Don"] {
      expect not scene.client(name).open_tab("/").screen().contains("Dot")
    }

    scene.post("Dan")
    scene.offer("Don", "Dan")
    expect scene.places() == ["Dan: Dot Don"]
    expect becomes_true(5s, () => desk.is_visible("Accept Don for Dan"))
      and desk.count(css(".lineup")) == 0
    scene.take_back("Dan")
    scene.post("Dan")
    expect scene.places() == ["Dan: Dot"]
    scene.offer("Dot", "Dan")
    expect scene.places() == ["Dan: Dot"]

    scene.take_back("Dan")
    second = from_now()
    reschedule(scene.town.clerk, scene.id, details("Town election", end: "00:00"))
    expect scene.mailed(second) == "Dan Dot Ray"
    expect mail_to("Dot", second).contains("from 8:00 PM to 12:00 AM")
    expect desk.is_visible("Nobody has offered to cover any place.")
  })
}

test "a clerk records an offer for any place, and withdraws it apart from one by name"
    with test_tabs {
  play(() => {
    scene = Scene("Dan Ray Dee -", "Uri Dot Rex")
    scene.post("Dee")
    scene.town.assign(scene.id, 2, "-")
    _ = scene.town.draft("Rex -", details("Absentee"))
    desk = scene.town.clerk.open_tab("/counts/{scene.id}")
    desk.click("Record one by phone")
    expect desk.texts(css(".candidate-name")) == ["Dee", "Dot", "Uri"]
    expect desk.texts(css(".candidate-note")) == ["Said they can't come", "555-0104", "555-0103"]
    desk.click(css(".candidate-name", text: "Uri"))
    desk.click("Record one by phone")
    expect desk.texts(css(".candidate-name")) == ["Dee", "Dot"]
    desk.click(css(".candidate-name", text: "Dot"))
    expect desk.texts(css(".any-place-offers strong")) == ["Uri", "Dot"]

    scene.post("Dan")
    scene.offer("Dot", "Dan")
    expect becomes_true(5s, () => desk.is_visible("Withdraw Dot's offer for Dan"))
    expect desk.texts(css(".offer-heading > *"))
      == ["Uri", "Fits directly", "Offered for any place", "Dot", "Fits directly"]
    expect not desk.is_visible("Withdraw Uri's offer for Dan")
    for name in ["Uri", "Dot"] { desk.click("Withdraw {name}'s offer for any place") }
    expect scene.places() == ["Dan: Dot"]
  })
}

// ## A new time

test "a later end ends it, and its reserve is mailed though nothing is posted" {
  play(() => {
    scene = Scene("Dan Ray", "Don Dot")
    scene.offer("Dot", "any")
    since = from_now()
    reschedule(scene.town.clerk, scene.id, details("Town election", end: "23:30"))
    expect scene.mailed(since) == "Dan Dot Ray"
    expect mail_to("Dot", since).lines()[..4] == [
      "The count has a new time. Earlier offers have ended, and must be made again.",
      "",
      "If you could cover on Tuesday, March 2, from 8:00 PM to 11:30 PM, please make an offer.",
      "",
    ]

    scene.post("Dan")
    expect scene.places() == ["Dan:"]
  })
}

test "it outlasts shorter hours, and someone who offered both ways gets the usual letter once" {
  play(() => {
    scene = Scene("Dan Ray", "Don Dot")
    scene.post("Dan")
    scene.offer("Dot", "any")
    reschedule(scene.town.clerk, scene.id, details("Town election", end: "22:00"))
    expect scene.places() == ["Dan: Dot"]

    scene.offer("Dot", "Dan")
    since = from_now()
    reschedule(scene.town.clerk, scene.id, details("Town election", "2027-03-09"))
    expect scene.places() == ["Dan:"] and scene.mailed(since) == "Dan Don Dot Ray"
    expect mail_to("Dot", since) == mail_to("Don", since)
  })
}
