import server/access_test { Customer }
import server/scenarios
import ./account { town_clerk }
import ./clerks { deputy }
import ./main { play }
import ./roster { enroll }

// This finds each export by itself, and fails if someone can use one that isn't for them.
test "each route keeps users apart" with scenarios {
  set_time_limit(5m)
  access_test.run(play, set_up_users, [:shared("/*")])
}

fn set_up_users(name: Str) -> Customer {
  ((clerk, _), (leaver, leaver_id)) = (deputy(name), deputy("left-{name}"))
  town_clerk().send(Server.clerks.set_disabled(leaver_id, true))
  _ = enroll(clerk, name, "Party of {name}")
  Customer {
    people: [clerk],
    refused: [(leaver, "/_calls/clerks/* /_calls/parties/* /_calls/roster/*")],
  }
}
