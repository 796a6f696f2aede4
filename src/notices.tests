import random
import test_tabs { css }
import server/scenarios { becomes_true, wait }
import ./count { Details }
import ./support/openings { dan_posts }
import ./support/planning { cancel_count, details, reschedule, seen_heading }
import ./support/play { play }
import ./support/town { Town }

with scenarios

test "after a move, the three people whose seats changed are listed until they've heard"
    with test_tabs {
  play(() => {
    town = Town()
    id = dan_posts(town, "Dan Ray Dee Uma", "Rex")
    town.at(id).tell_everyone()
    desk = town.clerk.open_tab("/counts/{id}")
    expect desk.is_visible("Everyone knows where they're expected.")

    desk.click("Accept Rex for Dan")
    expect desk.texts(css(".untold strong")) == ["Dee", "Dan", "Rex"]
    expect desk.texts(css(".untold .change"))
      == ["moves from Table 2 to Table 1", "needn't come", "is at Table 2"]
    expect desk.texts(css(".untold li:first-child .badge")) == ["Phone only"]
    desk.click("I've told Dan")

    dee = town.sign_in("Dee").open_tab("/")
    expect dee.is_visible("You've been moved from Table 2 to Table 1.")
    expect dee.texts(css(".place-card dd")) == ["1", "Ray"]
    dee.click("Got it")
    expect dee.count(css(".news")) == 0
    expect becomes_true(5s, () => desk.texts(css(".untold strong")) == ["Rex"])
  })
}

test "nobody is told of a draft, and every counter is once it's published, moved or canceled" {
  play(() => {
    town = Town()
    expect town.at(town.draft("Dee Rex")).still_to_hear().is_empty()

    id = town.published("Dan Ray - -")
    expect changes(town, id) == [(:seated(1), false), (:seated(1), false)]
    town.at(id).tell_everyone()
    reschedule(town.clerk, id, details("Only a new title"))
    expect changes(town, id).is_empty()

    // Dan's move mustn't hide that he has yet to hear of the new time.
    reschedule(town.clerk, id, details("Town election", start: "19:00"))
    town.assign(id, 2, "Dan")
    expect changes(town, id) == [(:moved(1, 2), true), (:seated(1), true)]

    cancel_count(town.clerk, id)
    expect changes(town, id) == [(:canceled, false), (:canceled, false)]
    wait(48h)
    expect changes(town, id).is_empty()
  })
}

fn changes(town: Town, id: Str) -> List<(Change, Bool)> {
  town.at(id).still_to_hear().map(it => (it.news.change, it.news.is_rescheduled))
}

test "a late “Got it” doesn't clear a newer change" {
  play(() => {
    town = Town()
    (id, dan) = (town.published("Dan - - -"), town.sign_in("Dan"))
    first = Seen.of(town.at(id).still_to_hear()[0].news)
    town.assign(id, 2, "Dan")
    expect dan.send(Server.notices.acknowledge(id, first)) fails e and e.code == "changed_elsewhere"
    expect changes(town, id) == [(:seated(2), false)]
  })
}

test "a counter who is out of their seat while the day changes is still told of the new day" {
  play(() => {
    town = Town("Dan")
    id = town.published("Dan -")
    town.at(id).tell_everyone()
    town.assign(id, 0, "-")
    reschedule(town.clerk, id, details("Town election", "2027-03-09"))
    town.assign(id, 0, "Dan")
    expect changes(town, id) == [(:seated(1), true)]
  })
}

// ## What people believe

// Where and when someone thinks that they're expected.
data Belief { table: Int, details: Details }

fn truth_for(town: Town, id: Str, name: Str) -> Belief? {
  seat = try town.seating(id).words().list().find(name)
  Belief { table: seat / 2 + 1, details: seen_heading(town.clerk, id).value.details }
}

// Whoever has it wrong is on the clerk's list, with all that they need to hear.
fn check_is_put_right(believed: Belief?, truth: Belief?, news: News?) {
  if believed == truth { return }
  change: Change = match (believed?.table, truth?.table) {
    (_, none) => :released
    (some(from), some(to)) if from != to => :moved(from, to)
    (_, some(table)) => :seated(table)
  }

  expect news?.change == change
  if believed is some(old_plan)
      and truth is some(new_plan)
      and old_plan.details != new_plan.details {
    expect news?.is_rescheduled == true
  }
}

test "through any run of changes, nobody is left with the wrong table, time or venue" {
  seed = each(1..=4)
  play(() => {
    (town, names) = (Town("Dan Ray Uma"), ["Dan", "Ray", "Uma", "-"])
    (id, usual) = (town.published("- - - -"), details("Town election"))
    plans = [copy usual, details("Town election", "2027-03-09"), Details { ..usual, venue: "Gym" }]
    var rng = random.new(seed), beliefs = Map<Text, Belief?>()
    for _ in 0..80 {
      name = names[rng.below(names.size)]
      match rng.below(4) {
        0 => reschedule(town.clerk, id, plans[rng.below(plans.size)])
        1 if name != "-" => {
          town.at(id).tell(name)
          beliefs[name] = truth_for(town, id, name)
        }
        else => town.assign(id, rng.below(4), name)
      }

      for person in town.ids.keys() {
        believed = beliefs.get(person) else none
        check_is_put_right(believed, truth_for(town, id, person), town.at(id).news_for(person))
      }
    }
  })
}
