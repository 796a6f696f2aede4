import test_tabs { BrowserTab, css, open_blank_tab }
import time
import server/scenarios { wait }
import ./support/accounts { sign_in_by_form, town_clerk }
import ./support/planning { cancel_count, details, publish_count, reschedule, seen_heading }
import ./support/play { play }
import ./support/town { Town }

with scenarios

test "a clerk plans a count, publishes it, edits it and cancels it" with test_tabs {
  play(() => {
    tab = town_clerk().open_tab("/")
    tab.click("Plan a count")
    tab.type("Title", "Town election")
    tab.type("Venue", "Town Hall")
    tab.type("Day", "2027-03-02")
    tab.type("Starts", "20:00")
    tab.type("Over by", "01:00")
    tab.type("Tables", "3")
    tab.click("Create")
    expect tab.texts(css(".stage")) == ["Draft"]
    expect tab.texts(css(".when")) == ["Tuesday, March 2, 2027", "8:00 PM to 1:00 AM"]

    tab.click("Publish")
    tab.click("Publish it")
    expect tab.texts(css(".stage")) == ["Published"]

    tab.click("More")
    tab.click("Edit the details")
    tab.type("Venue", "School gym")
    tab.click("Save")
    expect tab.is_visible("School gym")

    tab.click("More")
    tab.click("Cancel this count")
    tab.click("Cancel the count")
    expect tab.texts(css(".stage")) == ["Canceled"]
  })
}

test "counts are listed soonest first, with those that are over set apart" with test_tabs {
  play(() => {
    clerk = town_clerk()
    _ = clerk.send(Server.counts.add("UTC", 4, details("Recount", "2027-03-09")))
    _ = clerk.send(Server.counts.add("UTC", 1, details("Primary", "2027-03-05")))
    publish_count(clerk, clerk.send(Server.counts.add("UTC", 2, details("Special"))))
    wait(48h)
    tab = clerk.open_tab("/counts")
    expect tab.texts(css(".upcoming strong")) == ["Primary", "Recount"]
    expect tab.texts(css(".upcoming .badge"))
      == ["2 empty seats", "Draft", "8 empty seats", "Draft"]
    expect tab.texts(css(".upcoming p")) == [
      "Friday, March 5, 2027, 8:00 PM to 11:00 PM · 1 table",
      "Tuesday, March 9, 2027, 8:00 PM to 11:00 PM · 4 tables",
    ]
    expect tab.texts(css(".past strong")) == ["Special"]
  })
}

test "a count ends by the town's clock, even after midnight, and then can't be changed" {
  play(() => {
    clerk = town_clerk()
    overnight = details("Late", "2027-03-01", "20:00", "01:00")  // That ends at 06:00 UTC.
    id = clerk.send(Server.counts.add("America/New_York", 1, overnight))
    publish_count(clerk, id)
    wait(20h + 50m)
    expect not clerk.send(Server.counts.one(id)).is_over
    wait(20m)
    expect clerk.send(Server.counts.one(id)).is_over
    expect reschedule(clerk, id, details("Late", "2027-03-09")) fails e
      and e.message == "This count is over, so it can't be changed."
  })
}

test "a count can't be planned or published for a time that has passed" {
  play(() => {
    clerk = town_clerk()
    expect clerk.send(Server.counts.add("UTC", 1, details("Old", "2027-02-28"))) fails e
      and e.message == "That time has already passed."
    expect clerk.send(Server.counts.add("Nowhere", 1, details("Lost"))) fails e
      and e.kind is :invalid

    id = clerk.send(Server.counts.add("UTC", 1, details("Forgotten")))
    wait(48h)
    expect publish_count(clerk, id) fails e and e.message.contains("has gone by")
    reschedule(clerk, id, details("Forgotten", "2027-03-09"))
    publish_count(clerk, id)
  })
}

test "a draft can be deleted, but not from a screen that hasn't seen it published" {
  play(() => {
    clerk = town_clerk()
    (first, second) = (details("First"), details("Second"))
    (kept, gone) = (
      clerk.send(Server.counts.add("UTC", 1, first)),
      clerk.send(Server.counts.add("UTC", 1, second)),
    )
    as_draft = seen_heading(clerk, kept)
    publish_count(clerk, kept)
    expect clerk.send(Server.counts.cancel(as_draft)) fails e and e.code == "changed_elsewhere"
    cancel_count(clerk, gone)
    expect clerk.send(Server.counts.list()).map(listed => listed.heading.id) == [kept]
  })
}

test "a count can't end before it starts on the night when the clocks go forward" {
  play(() => {
    skipped = details("Small hours", "2027-03-14", "02:30", "03:00")
    expect town_clerk().send(Server.counts.add("America/New_York", 1, skipped)) fails e
      and e.message.starts_with("The clocks go forward")
  })
}

test "deleting a draft goes back to the list" with test_tabs {
  play(() => {
    clerk = town_clerk()
    tab = clerk.open_tab("/counts/{clerk.send(Server.counts.add("UTC", 1, details("Mistake")))}")
    tab.click("More")
    tab.click("Delete this draft")
    tab.click("Delete")
    expect tab.address() == "/counts" and tab.is_visible("No count is coming up.")
  })
}

// ## Time zones

const may_4 = "2027-05-04"

// Returns the id of a count for May 4, from 8 to 11 PM, and the screen that it was planned on.
fn plan_from_device(zone_name: Str, title: Str) -> (Text, BrowserTab) {
  tab = open_blank_tab(browser: title)
  tab.set_time_zone(zone_name)
  tab.visit("/")
  sign_in_by_form(tab, "clerk", "a-password")
  tab.click("Plan a count")
  tab.type("Title", title)
  tab.type("Venue", "Town Hall")
  tab.type("Day", may_4)
  tab.type("Starts", "20:00")
  tab.type("Over by", "23:00")
  tab.click("Create")
  (Text(tab.address().strip_prefix("/counts/") else panic("it's on its screen")), tab)
}

test "a count that's planned from a device in another zone keeps the town's time" with test_tabs {
  play(() => {
    town = Town("Dan")
    first = town.clerk.send(Server.counts.add("America/New_York", 1, details("First", may_4)))
    town.assign(first, 0, "Dan")
    (second, tab) = plan_from_device("UTC", "Second")
    expect town.assign(second, 0, "Dan") fails e
      and e.message == "Dan would be seated at both “First” and “Second”, which overlap."
    for id in [first, second] {
      tab.visit("/counts/{id}")
      expect tab.texts(css(".zone")) == ["Time zone: America/New_York"]
    }

    tab.close()
    publish_count(town.clerk, second)
    for (moment, is_over) in [
      ("2027-05-04T22:59:00-04:00", false), ("2027-05-04T23:01:00-04:00", true),
    ] {
      scenarios.move_clock((time.parse(moment) else panic("not a time")) - Clock.now())
      expect town_clerk().send(Server.counts.one(second)).is_over == is_over
    }
  })
}

test "a count takes the device's zone if every other is over" with test_tabs {
  device = each("UTC", "America/Chicago")
  play(() => {
    clerk = town_clerk()
    first = clerk.send(Server.counts.add("America/New_York", 1, details("First", may_4)))
    publish_count(clerk, first)
    cancel_count(clerk, first)
    expect plan_from_device(device, "Second").1.texts(css(".zone")) == ["Time zone: {device}"]
  })
}

test "a zone that only drafts have goes once they're all deleted" with test_tabs {
  play(() => {
    drafts = ["America/New_York", "UTC"].map(device => plan_from_device(device, "From {device}"))
    for (id, tab) in drafts {
      expect tab.texts(css(".zone")) == ["Time zone: America/New_York"]
      tab.close()
      cancel_count(town_clerk(), id)
    }

    expect plan_from_device("UTC", "Third").1.texts(css(".zone")) == ["Time zone: UTC"]
  })
}

// An earlier release may have saved counts in several zones.
test "the town's zone is that of the soonest count that isn't over, even a draft whose day has gone" {
  var db = State {}
  now = Moment.epoch()
  expect town_zone(db, now) is none

  // Each is added in turn, and ends with the town's zone by then.
  added: List<(Text, Status, Duration, Text, Text?)> = [
    ("a", :published, -3h, "Asia/Tokyo", none),
    ("b", :canceled, 1h, "Asia/Dubai", none),
    ("c", :published, 48h, "UTC", "UTC"),
    ("d", :draft, 24h, "America/New_York", "America/New_York"),
    ("e", :published, 72h, "Europe/Paris", "America/New_York"),
    ("f", :published, -1h, "America/Denver", "America/Denver"),
    ("g", :draft, -48h, "America/Chicago", "America/Chicago"),
  ]

  for (id, status, starts_in, zone_name, expected) in added {
    hours = Hours { from: now + starts_in, until: now + starts_in + 3h }
    db.counts.put(id, Count { details: details(id), zone_name, hours, seats: [], status })
    expect town_zone(db, now) == expected
  }
}
