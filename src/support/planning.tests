// A count's details, and what a clerk does to a count as a whole.
import calls { Edit, Seen }
import time
import server/scenarios { TestClient }
import ../count { Details }
import ../counts { Heading }

// A scene starts on 2027-03-01 at 09:00 UTC.
pub fn details(
  title: Str,
  day: Str = "2027-03-02",
  start: Str = "20:00",
  end: Str = "23:00",
) -> Details {
  Details {
    title,
    venue: "Town Hall",
    day: time.Date.parse(day) else panic("not a day"),
    start: time.TimeOfDay.parse(start) else panic("not a time"),
    end: time.TimeOfDay.parse(end) else panic("not a time"),
    note: "",
  }
}

pub fn march(day: Int, start: Str, end: Str) -> Details {
  details("Town election", "2027-03-{day.zero_pad(2)}", start, end)
}

pub fn seen_heading(clerk: TestClient, id: Str) -> Seen<Heading> {
  Seen.of(clerk.send(Server.counts.one(id)).heading)
}

pub fn publish_count(clerk: TestClient, id: Str) {
  clerk.send(Server.counts.publish(seen_heading(clerk, id)))
}

pub fn reschedule(clerk: TestClient, id: Str, changed: Details) {
  was = seen_heading(clerk, id).value.details
  _ = clerk.send(Server.counts.update(id, Edit.of(was, changed)))
}

pub fn cancel_count(clerk: TestClient, id: Str) {
  clerk.send(Server.counts.cancel(seen_heading(clerk, id)))
}
