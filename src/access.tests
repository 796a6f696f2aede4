import server/access_test { Customer }
import server/scenarios
import ./clerks { deputy }
import ./counts { details }
import ./cover
import ./main { play }
import ./offers { offer }
import ./roster { enroll }
import ./town { Town }

// This finds each export by itself. It fails if a volunteer can use what's only for clerks, or a
// clerk who has left can use anything. A town's volunteers all share one board, and are mailed
// about each other's postings, so it's `State.rules` that keeps each to their own.
test "only clerks can use the clerks' routes" with scenarios {
  set_time_limit(5m)
  access_test.run(play, set_up_volunteers, [:shared("/*")])
}

// What a volunteer may use comes after `except`, so that a route that's added later is refused too.
const only_for_clerks = """
  /_calls/* except /_calls/account/* /_calls/agenda/* /_calls/cover/* /_calls/reset/*
  /_calls/notices/acknowledge /_calls/session /_calls/sign_out
  """

const only_for_members = """
  /_calls/* except /_calls/account/sign_in /_calls/reset/* /_calls/session /_calls/sign_out
  """

// This is called for each of two groups of volunteers, on one server.
fn set_up_volunteers(name: Str) -> Customer {
  (counter, reserve) = ("counter-{name}", "reserve-{name}")
  var town = Town("")
  for each_name in [counter, reserve] {
    town.ids[each_name] = enroll(town.clerk, each_name, "Party of {each_name}")
  }

  id = town.published("{counter} -", details("Count of {name}"))
  (poster, offerer) = (town.sign_in(counter), town.sign_in(reserve))
  poster.send(Server.cover.post(id, "Reason of {name}"))
  offer(town, offerer, id, counter)

  (leaver, leaver_id) = deputy("left-{name}")
  town.clerk.send(Server.clerks.set_disabled(leaver_id, true))
  Customer {
    people: [copy poster, copy offerer],
    staff: [copy town.clerk],
    staff_only: [only_for_clerks],
    refused: [(poster, only_for_clerks), (offerer, only_for_clerks), (leaver, only_for_members)],
  }
}
