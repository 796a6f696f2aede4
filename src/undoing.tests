import calls
import tasks
import test_tabs { css }
import server/scenarios { becomes_true, kill, start, stored_rows, wait }
import ./agenda
import ./board
import ./cover
import ./history
import ./lineups
import ./retiring
import ./seats
import ./support/accounts { deputy }
import ./support/mail { all_mail_to, from_now, mail_to }
import ./support/openings { needing_a_move }
import ./support/planning { cancel_count, details, reschedule }
import ./support/play { play }
import ./support/scene { Scene }
import ./support/town { change_party }

with scenarios

fn sitting_of(scene: Scene, name: Str) -> agenda.Sitting {
  mine = scene.client(name).send(Server.agenda.mine()) else panic("they're a volunteer")
  mine.sittings.first_where(it => it.id == scene.id) else panic("it's coming up")
}

fn is_excused(scene: Scene, name: Str) -> Bool { sitting_of(scene, name).part is :excused(_) }

// The seats in `needing_a_move`, before and after its lineup with a move.
const as_planned = "Dan Ray Dee Rita Don Uma"
const as_accepted = "Dot Ray Don Rita Rex Uma"

fn after_a_lineup() -> Scene {
  scene = needing_a_move()
  scene.accept_lineup(rank: 1)
  scene
}

// ## Seats and postings

fn posting_dates(scene: Scene) -> List<Moment> {
  scene.town.clerk.send(Server.board.posted(scene.id)).map(it => it.posted_at)
}

test "Undo says whom it would put back, and gives them their seats and their postings' dates" {
  play(() => {
    scene = needing_a_move()
    dates = posting_dates(scene)
    expect scene.offered_undo() is none
    scene.accept_lineup(rank: 1)
    expect scene.offered_undo()?.reserves == ["Dot", "Rex"]
    expect scene.offered_undo()?.counters == [
      Returner { name: "Dan", table: 1, was_released: true },
      Returner { name: "Dee", table: 2, was_released: true },
      Returner { name: "Don", table: 3, was_released: false },
    ]

    wait(10m)
    scene.undo()
    expect scene.seating() == as_planned and posting_dates(scene) == dates
    expect sitting_of(scene, "Dot").part is :reserve(_)

    // If he were still excused, he'd be so again once his seat was emptied.
    scene.take_back("Dan")
    scene.town.assign(scene.id, 0, "-")
    expect not is_excused(scene, "Dan")
  })
}

test "a reserve who had been excused is so again, unless the day has changed" {
  is_new_day = each(false, true)
  play(() => {
    scene = Scene("Dan Ray Dot -", "")
    scene.post("Dan Dot")
    scene.town.assign(scene.id, 2, "-")
    scene.offer("Dot", "Dan")
    scene.accept_offer()
    if is_new_day {
      reschedule(scene.town.clerk, scene.id, details("Election", "2027-03-09"))
    }

    scene.undo()
    expect is_excused(scene, "Dot") == not is_new_day
  })
}

// ## Offers

// Dave is accepted for Dan, which ends Dot's offer too.
fn after_a_single() -> Scene {
  scene = Scene("Dan Ray", "Dot Dave")
  scene.post("Dan", reason: "Flu")
  scene.offer("Dot Dave", "Dan")
  scene.accept_offer(rank: 1)
  scene
}

test "a place comes back with its offers and no reason, and another offer can be accepted" {
  play(() => {
    scene = after_a_single()
    expect not stored_rows().any(row => row.value.contains("Flu"))
    since = from_now()
    scene.undo()
    expect scene.seating() == "Dan Ray" and scene.places() == ["Dan: Dot Dave"]
    expect scene.town.clerk.send(Server.board.posted(scene.id))[0].reason == ""
    expect sitting_of(scene, "Dot").part is :reserve([opening]) and opening.is_offered
    expect scene.mailed(since) == "Dan Dave"
    scene.accept_offer()
    expect scene.seating() == "Dot Ray"
  })
}

test "after a lineup is undone, the board is just as it was" {
  play(() => {
    scene = needing_a_move()
    (places, shown) = (scene.town.clerk.send(Server.board.posted(scene.id)), scene.lineups())
    scene.accept_lineup(rank: 1)
    since = from_now()
    scene.undo()
    expect scene.seating() == as_planned and scene.places() == ["Dan: Dot Rex", "Dee: Dot Rex"]
    expect scene.town.clerk.send(Server.board.posted(scene.id)) == places
    expect scene.lineups() == shown and shown.size == 2
    expect scene.mailed(since) == "Dan Dee Don Dot Rex"
  })
}

test "later postings and offers stay, behind those that come back" {
  play(() => {
    scene = after_a_lineup()
    scene.post("Ray")
    scene.offer("Uri", "any")
    scene.undo()
    expect scene.places().map(it => it.first_bytes(3)) == ["Dan", "Dee", "Ray"]
    expect scene.offers_for_any() == "Dot Rex Uri"
  })
}

test "a counter who is put back loses their offers for those hours, and keeps the rest" {
  play(() => {
    scene = after_a_lineup()
    at_count = ["2027-03-02", "2027-03-09"].map(day => Scene {
      ..copy scene,
      id: scene.town.published("- -", details("Absentee", day)),
    })

    for it in [copy scene] + at_count { it.offer("Dan Uri", "any") }
    scene.undo()
    scene.town.assign(scene.id, 0, "-")  // While he's seated, an offer of his wouldn't show.
    expect scene.offers_for_any() == "Dot Rex Uri"
    expect at_count.map(it => it.offers_for_any()) == ["Uri", "Dan Uri"]
  })
}

test "an offer that comes back doesn't count toward the five times" {
  play(() => {
    scene = Scene("Dan Ray", "Dot")
    scene.post("Dan")
    for time in 1..=4 {
      if time > 1 { scene.withdraw("Dot", "any") }
      scene.offer("Dot", "any")
    }

    scene.accept_offer()
    scene.undo()
    expect scene.offers_for_any() == "Dot"
    scene.withdraw("Dot", "any")
    scene.offer("Dot", "any")
    scene.withdraw("Dot", "any")
    expect scene.offer("Dot", "any") fails e and e.message.starts_with("You've done that 5 times")
  })
}

test "an offer doesn't come back if it would have ended since" {
  (event, place) = each(
    ("withdrawn", "Dan: Dave"),
    ("retired", "Dan: Dave"),
    ("posted elsewhere", "Dan: Dave"),
    ("longer, and back", "Dan:"),
    ("shorter", "Dan: Dot Dave"),
  )

  play(() => {
    scene = after_a_single()
    Scene { town, id, .. } = scene
    match event {
      "withdrawn" => scene.withdraw("Dot", "Dan")
      "retired" => {
        town.clerk.send(Server.retiring.retire(town.id("Dot")))
        town.clerk.send(Server.retiring.bring_back(town.id("Dot")))
      }
      "posted elsewhere" => {
        other = town.published("Dot -", details("Absentee"))
        scene.client("Dot").send(Server.cover.post(other, ""))
        town.assign(other, 0, "-")
      }
      "longer, and back" => for end in ["23:30", "23:00"] {
        reschedule(town.clerk, id, details("Town election", end: end))
      }
      else => reschedule(town.clerk, id, details("Town election", end: "22:00"))
    }

    scene.undo()
    expect scene.seating() == "Dan Ray" and scene.places() == [place]
  })
}

test "an offer by name comes back though its reserve has withdrawn their offer for any place" {
  play(() => {
    scene = Scene("Dan Ray", "Dot Dave")
    scene.post("Dan")
    for place in ["Dan", "any"] { scene.offer("Dot", place) }
    scene.offer("Dave", "Dan")
    scene.accept_offer(rank: 1)
    scene.withdraw("Dot", "any")
    since = from_now()
    scene.undo()
    expect scene.places() == ["Dan: Dot Dave"] and scene.offers_for_any() == ""
    expect scene.mailed(since) == "Dan Dave" and all_mail_to("clerk", since).is_empty()
  })
}

test "a reserve's offer for another place comes back, unless that posting has been taken back" {
  is_taken_back = each(false, true)
  play(() => {
    scene = Scene("Dan Ray Dee Rita", "Dot")
    scene.post("Dan Dee")
    for place in ["Dan", "Dee"] { scene.offer("Dot", place) }
    scene.accept_offer()
    if is_taken_back {
      scene.take_back("Dee")
      scene.post("Dee")
    }

    scene.undo()
    expect scene.places() == ["Dan: Dot", if is_taken_back { "Dee:" } else { "Dee: Dot" }]
  })
}

// ## Who is told

test "each person whose seat changes gets one notice and one letter, and no clerk gets any" {
  play(() => {
    (scene, _) = (after_a_lineup(), deputy("gil"))
    since = from_now()
    scene.tell_everyone()
    scene.undo()
    expect scene.still_to_hear().map(it => Text(it.person.name))
      == ["Dan", "Dee", "Don", "Dot", "Rex"]
    expect scene.still_to_hear().map(it => it.news.change)
      == [:seated(1), :seated(2), :moved(2, 3), :released, :released]

    posted = "Your place is posted again, and is yours until it's covered."
    expect scene.mailed(since) == "Dan Dee Don Dot Rex" and mail_to("gil", since) == ""
    expect mail_to("Dan", since).starts_with("You're seated at Table 1. {posted} Please")
    expect mail_to("Dee", since).starts_with("You're seated at Table 2. {posted} Please")
    expect mail_to("Don", since).starts_with("You've been moved from Table 2 to Table 3. Please")
    expect mail_to("Dot", since).starts_with("You no longer have a seat")
  })
}

test "the history keeps the Accept, and says who undid it" {
  play(() => {
    scene = after_a_lineup()
    deputy("gil").0.send(scene.undoing())
    expect scene.town.clerk.send(Server.history.of_count(scene.id))
        .map(it => "{it.clerk}: {it.text}")
      == [
        "gil: The last Accept was undone. Dot was released from Table 1. Don moved from Table 2 to Table 3. Rex was released from Table 3. Dan was seated at Table 1. Dee was seated at Table 2.",
        "Town Clerk: Dan was released from Table 1. Dee was released from Table 2. Don moved from Table 3 to Table 2. Dot was seated at Table 1. Rex was seated at Table 3.",
      ]
  })
}

// ## When it goes

test "an Undo that has gone is refused, changes nothing and sends no mail" {
  event = each("Dot posts", "Don posts", "taken back", "emptied", "refilled", "canceled", "late")
  play(() => {
    scene = after_a_lineup()
    Scene { town, id, .. } = scene
    stale = scene.undoing()
    match event {
      "Dot posts" => scene.post("Dot")
      "Don posts" => scene.post("Don")
      "taken back" => {
        town.clerk.send(town.posting(id, "Rex"))
        scene.take_back("Rex")
      }
      "emptied" => town.assign(id, 5, "-")
      "refilled" => for name in ["-", "Uma"] { town.assign(id, 5, name) }
      "canceled" => cancel_count(town.clerk, id)
      else => wait(61m)
    }

    (seats, since) = (scene.seating(), from_now())
    expect scene.offered_undo() is none
    expect town.clerk.send(stale) fails e and e.kind is :invalid
    expect scene.seating() == seats and not seats.contains("Dan")
    expect scene.mailed(since) == ""
  })
}

test "Undo lasts an hour, across a restart" {
  play(() => {
    scene = after_a_lineup()
    as_shown = scene.undoing()
    wait(30m)
    kill()
    start([])
    wait(29m)
    scene.town.clerk.send(as_shown)
    expect scene.seating() == as_planned
  })
}

test "Undo goes when the count ends" {
  play(() => {
    scene = after_a_lineup()
    stale = scene.undoing()
    reschedule(scene.town.clerk, scene.id, details("Election", "2027-03-01", "08:00", "09:30"))
    expect scene.offered_undo() is not none
    wait(30m)
    expect scene.offered_undo() is none
    expect scene.town.clerk.send(stale) fails e and e.message.starts_with("This count is over")
  })
}

test "Undo outlasts a change that leaves everyone in their seat" {
  play(() => {
    scene = needing_a_move()
    Scene { town, id, .. } = scene
    for _ in 0..2 { town.change_tables(id, :add) }
    scene.accept_lineup(rank: 1)
    as_shown = scene.undoing()
    for change in [seats.TableChange.remove, :remove, :add] { town.change_tables(id, change) }
    town.assign(id, 0, "Dot")
    town.clerk.send(Server.lineups.accept(id, Seen.of([])))
    _ = town.published("Dan Ray", details("Recount", "2027-03-09"))
    town.clerk.send(as_shown)
    expect scene.seating() == "{as_planned} - -"
  })
}

test "only the latest Accept can be undone" {
  play(() => {
    scene = Scene("Dan Ray Dee Rita", "Dot Dave")
    scene.post("Dan Dee")
    scene.offer("Dot Dave", "any")
    scene.accept_offer()
    first = scene.undoing()
    scene.accept_offer()
    expect scene.town.clerk.send(first) fails e and e.message.starts_with("There has been another")
    scene.undo()
    expect scene.seating() == "Dot Ray Dee Rita" and scene.offered_undo() is none
    expect scene.offers_for_any() == "Dave" and scene.places() == ["Dee: Dave"]
    expect scene.town.clerk.send(first) fails e and e.kind is :invalid
  })
}

test "Undo is refused for as long as it would break a rule of seating" {
  (event, refusal) = each(
    ("affiliation", "Dee and Rita would share Table 2"),
    ("elsewhere", "Dee would be seated at both"),
    ("retired", "Dee has retired"),
  )

  play(() => {
    scene = after_a_lineup()
    Scene { town, id, .. } = scene
    (dee, other) = (town.id("Dee"), town.draft("- -", details("Absentee")))
    match event {
      "affiliation" => change_party(town.clerk, dee, "Republican")
      "elsewhere" => town.assign(other, 0, "Dee")
      else => town.clerk.send(Server.retiring.retire(dee))
    }

    since = from_now()
    expect town.clerk.send(scene.undoing()) fails e and e.message.starts_with(refusal)
    expect scene.seating() == as_accepted and scene.places() == [] and scene.mailed(since) == ""

    change_party(town.clerk, dee, "Democratic")
    town.assign(other, 0, "-")
    town.clerk.send(Server.retiring.bring_back(dee))
    scene.undo()
    expect scene.seating() == as_planned
  })
}

// ## At the same time

test "two clerks press Undo at once, and it happens once" {
  play(() => {
    scene = after_a_lineup()
    (clerks, press) = ([copy scene.town.clerk, deputy("gil").0], scene.undoing())
    since = from_now()
    replies = simulate(only: [], () => tasks.map_index(2, i => clerks[i].post_call(press)))
    expect replies.map(reply => reply.status()).sorted() == [200, 400]
    expect scene.seating() == as_planned and scene.mailed(since) == "Dan Dee Don Dot Rex"
  })
}

test "a reserve posts their new place just as the clerk undoes, and one of them is told" {
  play(() => {
    scene = after_a_lineup()
    callers = [copy scene.town.clerk, scene.client("Dot")]
    requests = [scene.undoing(), Server.cover.post(scene.id, "")]
    replies = simulate(only: [], () => tasks.map_index(2, i => callers[i].post_call(requests[i])))
    expect replies.map(reply => reply.status()).sorted() == [200, 400]
    expect scene.seating() == if replies[0].status() == 200 { as_planned } else { as_accepted }
  })
}

test "an Undo is saved whole and once, even if the server crashes or its disk fails" {
  set_time_limit(3m)
  play(() => {
    scene = after_a_single()
    (same_call, press) = (scene.town.clerk.with_header("idempotency-key", "k1"), scene.undoing())
    _ = from_now()
    _ = simulate(() => same_call.post_call(press))
    same_call.send(press)
    kill()
    start([])
    expect scene.seating() == "Dan Ray" and scene.places() == ["Dan: Dot Dave"]
    expect scene.town.clerk.send(Server.history.of_count(scene.id)).size == 2
  })
}

// ## Who may

test "a volunteer can neither see an Undo nor ask for one" {
  play(() => {
    scene = after_a_lineup()
    dan = scene.client("Dan")
    expect dan.send(Server.undoing.offered(scene.id)) fails e and e.kind is :forbidden
    expect dan.send(scene.undoing()) fails e and e.kind is :forbidden
    expect scene.seating() == as_accepted
  })
}

// ## Through the page

test "every clerk's screen says whom Undo would put back, and one press does it, whatever the network does"
    with test_tabs {
  play(() => {
    scene = needing_a_move()
    desk = scene.town.clerk.open_tab("/counts/{scene.id}")
    expect not desk.is_visible("Undo")
    desk.click("Accept the lineup that moves 1 counter")
    for tab in [copy desk, deputy("gil").0.open_tab("/counts/{scene.id}")] {
      expect tab.texts(css(".undo p")) == [
        "Would put back: Dan at Table 1, Dee at Table 2, Don at Table 3",
        "Would be posted again: Dan, Dee",
        "Would go back to the reserves: Dot, Rex",
      ]
    }

    for name in ["Dan", "Don", "Dot"] {
      expect not scene.client(name).open_tab("/").screen().contains("Undo")
    }

    desk.set_network(each(:ok, :lost_request(1), :lost_reply(1)))
    desk.click("Undo")
    expect becomes_true(45s, () => desk.is_visible("The Accept is undone."))
    expect desk.texts(css(".seat-name")).join(" ") == as_planned and not desk.is_visible("Undo")
    expect desk.texts(css(".posted-place h3")) == ["Dan can't come", "Dee can't come"]
    expect desk.count(css(".lineup")) == 2 and desk.count(css(".history p")) == 2

    dan = scene.client("Dan").open_tab("/")
    expect dan.is_visible("You're seated at Table 1.")
    expect dan.is_visible("Your place is posted, and it's still yours.")
    expect scene.client("Dot").open_tab("/").is_visible("You've offered to cover any place")
  })
}

test "another clerk's later Accept stops the next press, and a clerk's own doesn't" with test_tabs {
  is_own = each(false, true)
  play(() => {
    scene = Scene("Dan Ray Dee Rita", "Dot Dave")
    scene.post("Dan Dee")
    scene.offer("Dot Dave", "any")
    desk = scene.town.clerk.open_tab("/counts/{scene.id}")
    desk.click("Accept Dot for Dan")
    if is_own {
      desk.click("Accept Dave for Dee")
    } else {
      deputy("gil").0.send(scene.accepting_offer())
      wait(5s)
      desk.click("Undo")
      expect desk.has_text(css("body"), "has changed since")
    }

    expect scene.seating() == "Dot Ray Dave Rita"
    expect desk.is_visible("Would put back: Dee at Table 2")
    desk.click("Undo")
    expect scene.seating() == "Dot Ray Dee Rita" and not desk.is_visible("Undo")
  })
}

test "Undo leaves an open screen after an hour, or when the count ends" with test_tabs {
  set_time_limit(2m)
  (end, time_left) = each(("23:00", 60m), ("09:25", 23m))
  play(() => {
    scene = needing_a_move()
    wait(2m)  // So that the job which deletes reasons doesn't happen to refresh the screen.
    scene.accept_offer()
    reschedule(scene.town.clerk, scene.id, details("Election", "2027-03-01", "08:00", end))
    desk = scene.town.clerk.open_tab("/counts/{scene.id}")
    wait(time_left - 1m)
    expect desk.is_visible("Undo")
    wait(1m)
    expect becomes_true(5s, () => not desk.is_visible("Undo"))
  })
}

test "a press that arrives after Undo has gone is refused, and the clerk is told" with test_tabs {
  play(() => {
    scene = after_a_lineup()
    desk = scene.town.clerk.open_tab("/counts/{scene.id}")
    desk.set_network(:late_request(5s))
    desk.click("Undo")
    scene.post("Dot")
    expect becomes_true(30s, () => desk.has_text(css("body"), "can no longer be undone"))
    wait(1m)  // The page gave up on its first try, which is still on its way.
    expect scene.seating() == as_accepted
  })
}
