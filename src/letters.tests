import calls { ExportCall, Seen }
import random
import server/private_rows { Private }
import server/scenarios { checkpoint, wait }
import ./cover
import ./state { Notice, Posting }
import ./support/mail { mail_to }
import ./support/planning { cancel_count, details }
import ./support/play { play }
import ./support/town { Town }

with scenarios

test "a posting is mailed to the clerk, and to every reserve whether they'd fit or not" {
  play(() => {
    town = Town()
    for name in ["Ray", "Rex", "Dee"] { _ = town.sign_in(name) }
    (dan, id) = (town.sign_in("Dan"), town.published("Dan Ray"))
    wait(5s)
    since = checkpoint()
    dan.send(Server.cover.post(id, "Knee surgery"))

    expect mail_to("dee", since).lines() == [
      "Dan can't come. If you could cover, please make an offer.",
      "",
      "Town election",
      "Tuesday, March 2, 2027, at 8:00 PM",
      "Town Hall",
      "",
      "https://app.example",
    ]
    expect mail_to("rex", since) == mail_to("dee", since)
    expect mail_to("clerk", since).starts_with("Dan can't come. The place stays theirs")
    expect mail_to("ray", since) == "" and mail_to("dan", since) == ""
  })
}

test "the clerk hears of an offer, and those whose seats change hear of the arrangement" {
  play(() => {
    town = Town()
    for name in ["Ray", "Dee"] { _ = town.sign_in(name) }
    (dan, rex, id) = (town.sign_in("Dan"), town.sign_in("Rex"), town.published("Dan Ray Dee Uma"))
    dan.send(Server.cover.post(id, ""))
    wait(5s)
    since = checkpoint()
    rex.send(town.offering(id, "Dan"))
    expect mail_to("clerk", since).starts_with("Rex has offered to cover for Dan.")

    town.at(id).accept_offer()
    expect mail_to("dan", since).starts_with("You no longer have a seat")
    expect mail_to("rex", since).starts_with("You're seated at Table 2.")
    expect mail_to("dee", since).contains("Table 1.") and mail_to("ray", since) == ""

    cancel_count(town.clerk, id)
    expect mail_to("ray", since).starts_with("The count has been canceled.")
  })
}

test "a counter who keeps posting and taking back can't flood the reserves with mail" {
  play(() => {
    town = Town("Dan Ray Rex")
    _ = town.sign_in("Rex")
    (dan, id, since) = (town.sign_in("Dan"), town.published("Dan Ray"), checkpoint())
    for _ in 0..20 {
      _ = dan.post_call(Server.cover.post(id, ""))
      wait(5s)
      dan.send(Server.cover.take_back(id))
    }

    expect since.outgoing_calls("MAIL rex@example.com").size == 5
  })
}

test "a line break in a title doesn't stop the mail" {
  play(() => {
    town = Town("Dan")
    _ = town.sign_in("Dan")
    since = checkpoint()
    _ = town.published("Dan -", details("Town\r\nelection"))
    expect mail_to("dan", since).starts_with("You're seated at Table 1.")
  })
}

test "a letter that's held up gives the latest table, and is dropped once it's no use" {
  planned = details("Town election")
  hours = planned.hours_in("UTC") else panic("UTC is known")
  seats: List<Text?> = [none, none, "dan", none]
  var db = State {}
  db.counts.put("c", Count { details: planned, zone_name: "UTC", hours, seats, status: :published })
  db.notices.put(("c", "dan"), Notice { known_table: none, at: hours.from })

  letter = Letter { account_id: "a", count_id: "c", topic: :own_seat("dan") }
  expect wording(db, letter, hours.from)?.subject == "Town election: You're seated at Table 2"
  expect wording(db, letter, hours.until) is none
  expect wording(db, Letter { ..letter, topic: :cover_wanted("dan") }, hours.from) is none
  expect wording(db, Letter { ..letter, topic: :offers_ended }, hours.from) is none
  expect wording(db, Letter { ..letter, topic: :offer_for_any_ended }, hours.from)?.subject
    == "Town election: The count has a new time"

  // A letter about an Undo only says that the place is posted while that's so.
  about_undo = Letter { ..copy letter, topic: :posted_again("dan") }
  expect wording(db, about_undo, hours.from) == wording(db, letter, hours.from)
  db.postings.put(("c", "dan"), Private("dan", Posting { reason: "", at: hours.from }))
  expect wording(db, about_undo, hours.from)?.text.contains("posted again") == true
  _ = db.counts.update("c", it => it.status = :canceled)
  expect wording(db, about_undo, hours.from) == wording(db, letter, hours.from)
}

// ## What one volunteer can cost

// Everything that a volunteer can change, about Dan's place, Ray's and any place.
fn volunteers_writes(town: Town, id: Str) -> List<ExportCall<()>> {
  seen = Seen.of(details("Town election"))
  about_others = ["Dan", "Ray", "any"].map(name => town.place(name)).flat_map(counter_id => [
    Server.cover.offer(id, seen, counter_id),
    Server.cover.withdraw_offer(id, counter_id),
  ])

  about_others + [Server.cover.post(id, ""), Server.cover.take_back(id)]
}

test "however long volunteers go on, they can cause only so much mail" {
  set_time_limit(2m)
  seed = each(1..=4)
  play(() => {
    town = Town("Dan Ray Rex Uma")
    (id, _) = (town.published("Dan Ray"), town.sign_in("Uma"))
    town.clerk.send(town.posting(id, "Ray"))
    (callers, writes) = ([town.sign_in("Dan"), town.sign_in("Rex")], volunteers_writes(town, id))
    wait(5s)
    since = checkpoint()
    var rng = random.new(seed)
    for _ in 0..400 {
      _ = callers[rng.below(callers.size)].post_call(writes[rng.below(writes.size)])
      wait(5s)
    }

    // Dan can post one place five times, and Rex can offer five times for each of three.
    expect since.outgoing_calls("MAIL uma@example.com").size == 5
    expect 15 <= since.outgoing_calls("MAIL clerk@example.com").size <= 20
  })
}
