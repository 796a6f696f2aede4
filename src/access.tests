import server/access_test { Customer }
import server/scenarios
import ./account { town_clerk }
import ./clerks { deputy }
import ./main { play }
import ./roster { enroll }
import ./sign_ins { sign_in_for }

// This finds each export by itself. It fails if a volunteer can see or change what's another's, or
// use what's only for clerks.
test "each route keeps volunteers apart" with scenarios {
  set_time_limit(5m)
  access_test.run(play, set_up_volunteer, [:shared("/_calls/reset/*")])
}

// What a volunteer may use comes after `except`, so that a route that's added later is refused too.
const only_for_clerks = """
  /_calls/* except /_calls/account/* /_calls/agenda/* /_calls/cover/*
  /_calls/reset/* /_calls/session /_calls/sign_out
  """

// This is called for each of two volunteers, on one server.
fn set_up_volunteer(name: Str) -> Customer {
  clerk = town_clerk()
  volunteer = sign_in_for(clerk, enroll(clerk, name, "Party of {name}"))
  (leaver, leaver_id) = deputy("left-{name}")
  Customer {
    people: [volunteer],
    staff: [copy clerk],
    staff_only: [only_for_clerks],
    leavers: [(leaver, clerk.new_call(Server.clerks.set_disabled(leaver_id, true)))],
  }
}
