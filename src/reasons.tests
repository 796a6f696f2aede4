import time
import server/scenarios { checkpoint, count_files_containing, kill, start, stored_rows, wait }
import ./board
import ./by_phone
import ./counts { seen_heading }
import ./history
import ./main { play }
import ./morning { Morning, march }
import ./seats

with scenarios

fn is_saved(reason: Str) -> Bool { stored_rows().any(row => row.value.contains(reason)) }

fn wait_until(when: Str) {
  moment = time.parse("2027-{when}:00Z") else panic("not a time")
  wait(Duration.from_ms(moment.ms() - checkpoint().at))
}

test "canceling a count deletes its reasons, and whoever posted is still away" {
  play(() => {
    scene = Morning()
    Morning { town, id, .. } = scene
    expect is_saved("Surgery")
    town.clerk.send(Server.counts.cancel(seen_heading(town.clerk, id)))
    expect not is_saved("Surgery")

    other = town.published("Dee Ray Dot Rex - -", march(4, "10:00", "12:00"))
    town.assign(other, 4, "Rex")
    wait(5s)
    since = checkpoint()
    town.clerk.send(Server.by_phone.post(other, town.id("Dee"), ""))
    expect scene.mailed(since) == ""
    expect town.clerk.send(Server.board.posted(other))[0].leads.is_empty()
    expect town.clerk.send(Server.seats.fill(other)) == 0
  })
}

test "a reason is deleted within an hour of its count's end, and leaves the files within a day" {
  play(() => {
    Morning { town, id, .. } = Morning()
    town.assign(id, 1, "Rex")
    lines = town.clerk.send(Server.history.of_count(id))
    wait_until("03-04T10:59")
    expect is_saved("Surgery")
    wait_until("03-04T12:00")
    expect not is_saved("Surgery")
    expect town.seating(id) == "Dan Rex" and town.clerk.send(Server.history.of_count(id)) == lines

    wait(23h)
    expect count_files_containing("Surgery") == 0
  })
}

test "if the server was off when the count ended, a reason is deleted within an hour of starting" {
  play(() => {
    _ = Morning()
    wait_until("03-04T09:00")
    kill()
    wait(24h)
    expect is_saved("Surgery")

    // It mustn't depend on the mail's being set up.
    start(each([], ["MAIL_FROM=nobody"]))
    wait(1h)
    expect not is_saved("Surgery")
  })
}
