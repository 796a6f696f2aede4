import time
import server/scenarios { checkpoint, count_files_containing, kill, start, stored_rows, wait }
import ./board
import ./counts
import ./history
import ./seats
import ./support/openings { morning }
import ./support/planning { cancel_count, march, reschedule }
import ./support/play { play }
import ./support/scene { Scene }
import ./support/town { Town }

with scenarios

fn is_saved(reason: Str) -> Bool { stored_rows().any(row => row.value.contains(reason)) }

fn wait_until(when: Str) {
  moment = time.parse("2027-{when}:00Z") else panic("not a time")
  wait(Duration.from_ms(moment.ms() - checkpoint().at))
}

test "canceling a count deletes its reasons, and whoever posted is still away" {
  play(() => {
    scene = morning()
    Scene { town, id, .. } = scene
    expect is_saved("Surgery")
    cancel_count(town.clerk, id)
    expect not is_saved("Surgery")

    other = town.published("Dee Ray Dot Rex - -", march(4, "10:00", "12:00"))
    town.assign(other, 4, "Rex")
    wait(5s)
    since = checkpoint()
    town.clerk.send(town.posting(other, "Dee"))
    expect scene.mailed(since) == ""
    expect town.clerk.send(Server.board.posted(other))[0].leads.is_empty()
    expect town.clerk.send(Server.seats.fill(other)) == 0
  })
}

test "a reason is deleted within an hour of its count's end, and leaves the files within a day" {
  play(() => {
    Scene { town, id, .. } = morning()
    town.assign(id, 1, "Rex")
    lines = town.clerk.send(Server.history.of_count(id))
    wait_until("03-04T10:59")
    expect is_saved("Surgery")
    wait_until("03-04T12:00")
    expect not is_saved("Surgery")
    expect town.seating(id) == "Dan Rex" and town.clerk.send(Server.history.of_count(id)) == lines

    if each(false, true) { start([]) }
    wait(23h)
    expect count_files_containing("Surgery") == 0
  })
}

test "if the server was off when the count ended, a reason is deleted within an hour of starting" {
  play(() => {
    _ = morning()
    wait_until("03-04T09:00")
    kill()
    wait(24h)
    expect is_saved("Surgery")

    // It mustn't depend on the mail's being set up.
    start(each([], ["MAIL_FROM=nobody"]))
    wait(1h)
    expect not is_saved("Surgery")
  })
}

// A minute of the scene's first day, from 9:05 am to 3 pm.
type Minute = Int where 545 <= it <= 900

fn clock(minute: Int) -> Text { "{(minute / 60).zero_pad(2)}:{(minute % 60).zero_pad(2)}" }

test "whenever a count ends, its reasons last until then, and no other count's are touched" (
  planned_end: Minute,
  end: Minute,
  outage: Minute?,
) {
  set_time_limit(2m)
  play(() => {
    town = Town("Dan Ray")
    id = town.published("Dan Ray", march(1, "08:00", clock(planned_end)))
    later = town.published("Dan Ray", march(9, "08:00", "11:00"))
    for name in ["Dan", "Ray"] {
      town.clerk.send(town.posting(id, name, reason: "Surgery"))
      town.clerk.send(town.posting(later, name, reason: "Fishing"))
    }

    reschedule(town.clerk, id, march(1, "08:00", clock(end)))
    wait_until("03-01T{clock(end - 1)}")
    expect is_saved("Surgery")
    if outage is some(minutes) {
      kill()
      wait(1m * minutes)
      start([])
    }

    wait(1h)
    expect not is_saved("Surgery")
    expect town.clerk.send(Server.counts.one(id)).posted_places == 2
    expect town.clerk.send(Server.board.posted(later)).map(it => it.reason)
      == ["Fishing", "Fishing"]
  })
}
