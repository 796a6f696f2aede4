// What becomes of a count's offers when it gets a new time.
import test_tabs { css }
import server/scenarios { becomes_true }
import ./board { accepting }
import ./clerks { deputy }
import ./count { Details }
import ./counts { reschedule }
import ./main { play }
import ./morning { Morning, march }

with scenarios

test "an offer for the morning can't be accepted for the night" {
  play(() => {
    scene = Morning()
    Morning { town, id, .. } = scene
    accept_dee = accepting(town, id)
    reschedule(deputy("gil").0, id, march(4, "20:00", "23:00"))
    expect town.clerk.send(accept_dee) fails e and e.message.contains("ended by a new time")
    expect town.seating(id) == "Dan Ray" and scene.places() == ["Dan:"]

    for name in ["Dot", "Dee"] { scene.offer(name, "Dan") }
    expect scene.places() == ["Dan: Dot Dee"]
  })
}

test "offers outlast shorter hours and a new venue, title or note, but not the old hours' return" {
  play(() => {
    scene = Morning()
    shorter = Details { ..march(4, "09:00", "10:30"), venue: "Gym", title: "Recount", note: "Hi" }
    reschedule(scene.town.clerk, scene.id, shorter)
    expect scene.places() == ["Dan: Dee Dot"]

    longer = Details { ..shorter, end: march(4, "09:00", "11:00").end }
    reschedule(scene.town.clerk, scene.id, longer)
    expect scene.places() == ["Dan:"]
  })
}

test "an end after midnight is later than one before it" {
  play(() => {
    scene = Morning()
    reschedule(scene.town.clerk, scene.id, march(4, "20:00", "01:00"))
    scene.offer("Dee", "Dan")
    reschedule(scene.town.clerk, scene.id, march(4, "20:00", "23:30"))
    expect scene.places() == ["Dan: Dee"]
    reschedule(scene.town.clerk, scene.id, march(4, "20:00", "00:15"))
    expect scene.places() == ["Dan:"]
  })
}

test "one more minute ends offers, and so does a new day that's within the old hours" {
  changed = each(march(4, "19:59", "01:00"), march(4, "20:00", "01:01"), march(5, "00:00", "01:00"))
  play(() => {
    scene = Morning()
    reschedule(scene.town.clerk, scene.id, march(4, "20:00", "01:00"))
    scene.offer("Dee", "Dan")
    reschedule(scene.town.clerk, scene.id, changed)
    expect scene.places() == ["Dan:"]
  })
}

test "the clerk's form says which changes end offers, for as long as there are any" with test_tabs {
  play(() => {
    scene = Morning()
    desk = scene.town.clerk.open_tab("/counts/{scene.id}")
    warning = "A new day, an earlier start or a later end will end every offer to cover. "
      + "Shorter hours, or a new venue, title or note, will leave them standing."
    desk.click("More")
    desk.click("Edit the details")
    expect desk.texts(css("dialog .alert")) == [warning]
    desk.type("Over by", "11:30")
    desk.click("Save")
    expect desk.is_visible("Dan can't come") and desk.is_visible("No offers yet.")

    desk.click("More")
    desk.click("Edit the details")
    expect desk.count(css("dialog .alert")) == 0
    scene.offer("Rex", "Dan")
    expect becomes_true(5s, () => desk.texts(css("dialog .alert")) == [warning])
  })
}
