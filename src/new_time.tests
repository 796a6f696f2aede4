// What becomes of a count's offers when it gets a new time.
import calls { Edit, Seen }
import tasks
import test_tabs { css }
import server/scenarios { becomes_true, checkpoint, wait }
import ./count { Details }
import ./counts
import ./cover
import ./support/accounts { deputy }
import ./support/mail { mail_to }
import ./support/openings { morning }
import ./support/planning { march, reschedule }
import ./support/play { play }
import ./support/scene { Scene }

with scenarios

test "an offer for the morning can't be accepted for the night" {
  play(() => {
    scene = morning()
    Scene { town, id, .. } = scene
    accept_dee = scene.accepting_offer()
    reschedule(deputy("gil").0, id, march(4, "20:00", "23:00"))
    expect town.clerk.send(accept_dee) fails e and e.message.contains("ended by a new time")
    expect town.seating(id) == "Dan Ray" and scene.places() == ["Dan:"]

    scene.offer("Dot Dee", "Dan")
    expect scene.places() == ["Dan: Dot Dee"]
  })
}

test "offers outlast shorter hours and a new venue, title or note, but not the old hours' return" {
  play(() => {
    scene = morning()
    shorter = Details { ..march(4, "09:00", "10:30"), venue: "Gym", title: "Recount", note: "Hi" }
    reschedule(scene.town.clerk, scene.id, shorter)
    expect scene.places() == ["Dan: Dee Dot"]

    longer = Details { ..shorter, end: march(4, "09:00", "11:00").end }
    reschedule(scene.town.clerk, scene.id, longer)
    expect scene.places() == ["Dan:"]
  })
}

test "an end after midnight is later than one before it" {
  play(() => {
    scene = morning()
    reschedule(scene.town.clerk, scene.id, march(4, "20:00", "01:00"))
    scene.offer("Dee", "Dan")
    reschedule(scene.town.clerk, scene.id, march(4, "20:00", "23:30"))
    expect scene.places() == ["Dan: Dee"]
    reschedule(scene.town.clerk, scene.id, march(4, "20:00", "00:15"))
    expect scene.places() == ["Dan:"]
  })
}

test "one more minute ends offers, and so does a new day that's within the old hours" {
  changed = each(march(4, "19:59", "01:00"), march(4, "20:00", "01:01"), march(5, "00:00", "01:00"))
  play(() => {
    scene = morning()
    reschedule(scene.town.clerk, scene.id, march(4, "20:00", "01:00"))
    scene.offer("Dee", "Dan")
    reschedule(scene.town.clerk, scene.id, changed)
    expect scene.places() == ["Dan:"]
  })
}

test "the clerk's form says which changes end offers, for as long as there are any" with test_tabs {
  play(() => {
    scene = morning()
    desk = scene.town.clerk.open_tab("/counts/{scene.id}")
    warning = "A new day, an earlier start or a later end will end every offer to cover. "
      + "Shorter hours, or a new venue, title or note, will leave them standing."
    desk.click("More")
    desk.click("Edit the details")
    expect desk.texts(css("dialog .alert")) == [warning]
    desk.type("Over by", "11:30")
    desk.click("Save")
    expect desk.is_visible("Dan can't come") and desk.is_visible("No offers yet.")

    desk.click("More")
    desk.click("Edit the details")
    expect desk.count(css("dialog .alert")) == 0
    scene.offer("Rex", "Dan")
    expect becomes_true(5s, () => desk.texts(css("dialog .alert")) == [warning])
  })
}

test "an offer that's made just as the hours change doesn't stand, whichever is saved first" {
  play(() => {
    (scene, was) = (morning(), march(4, "08:00", "11:00"))
    offering = Server.cover.offer(scene.id, Seen.of(was), scene.town.id("Dan"))
    moving = Server.counts.update(scene.id, Edit.of(was, march(4, "20:00", "23:00")))
    _ = simulate(only: [], () => tasks.map_index(2, i => {
      if i == 0 {
        scene.client("Rex").post_call(offering)
      } else {
        scene.town.clerk.post_call(moving)
      }
    }))

    expect scene.places() == ["Dan:"]
  })
}

// ## Asking again

test "when offers end, the reserves are asked again, and the counters get their usual notice" {
  play(() => {
    (scene, since) = (morning(), checkpoint())
    reschedule(scene.town.clerk, scene.id, march(4, "20:00", "23:00"))
    expect scene.mailed(since) == "Dan Dee Dot Ray Rex"
    expect mail_to("Dee", since).lines() == [
      "Cover is wanted at a new time. Earlier offers have ended, and must be made again.",
      "",
      "Dan can't come.",
      "",
      "If you could cover on Thursday, March 4, from 8:00 PM to 11:00 PM, please make an offer.",
      "",
      "Town election",
      "Thursday, March 4, 2027, at 8:00 PM",
      "Town Hall",
      "",
      "https://app.example",
    ]

    // Rex wouldn't fit, and hadn't offered.
    for name in ["Dot", "Rex"] { expect mail_to(name, since) == mail_to("Dee", since) }
    for name in ["Dan", "Ray"] {
      expect mail_to(name, since).starts_with("You're seated at Table 1. The time or the venue")
    }
  })
}

test "no reserve is mailed about shorter hours or a new venue, and each is about a later end" {
  play(() => {
    (scene, first) = (morning(), checkpoint())
    reschedule(scene.town.clerk, scene.id, Details { ..march(4, "09:00", "10:30"), venue: "Gym" })
    expect scene.mailed(first) == "Dan Ray"

    second = checkpoint()
    reschedule(scene.town.clerk, scene.id, Details { ..march(4, "09:00", "11:00"), venue: "Gym" })
    expect scene.mailed(second) == "Dan Dee Dot Ray Rex"
    expect mail_to("Dee", second).contains("from 9:00 AM to 11:00 AM")
  })
}

test "one letter names every posted place, and there's none if no place is posted" {
  play(() => {
    scene = morning()
    scene.post("Ray")
    scene.offer("Rex Dee", "Ray")
    wait(5s)
    first = checkpoint()
    reschedule(scene.town.clerk, scene.id, march(5, "08:00", "11:00"))
    expect scene.places() == ["Dan:", "Ray:"]
    expect scene.mailed(first) == "Dan Dee Dot Ray Rex"
    for name in ["Dee", "Dot", "Rex"] {
      expect mail_to(name, first).lines()[2..4] == ["Dan can't come.", "Ray can't come."]
    }

    for name in ["Dan", "Ray"] { scene.take_back(name) }
    second = checkpoint()
    reschedule(scene.town.clerk, scene.id, march(6, "08:00", "11:00"))
    expect scene.mailed(second) == "Dan Ray"
  })
}

test "someone who is needed elsewhere at the new time is mailed only if they had offered" {
  play(() => {
    (scene, since) = (morning(), checkpoint())
    _ = scene.town.draft("Dee Rex", march(5, "10:00", "12:00"))
    reschedule(scene.town.clerk, scene.id, march(5, "08:00", "11:00"))
    expect scene.mailed(since) == "Dan Dee Dot Ray"
  })
}
