import calls { Edit, Seen }
import server/access_test { Customer }
import server/request_search
import server/scenarios
import ./board
import ./by_phone
import ./clerks
import ./counts
import ./cover
import ./lineups
import ./parties
import ./proposals { Proposal }
import ./retiring
import ./seats
import ./sign_ins
import ./support/accounts { deputy }
import ./support/planning { details }
import ./support/play { play }
import ./support/town { Town, enroll, party_id }

// This finds each export by itself. It fails if a volunteer is sent what is another's, changes
// another's rows or can use what's only for clerks, or if anyone who has left can use anything.
test "each volunteer is kept to their own, and only clerks can use the clerks' routes"
    with scenarios {
  set_time_limit(5m)
  lead = each(Lead.poster, Lead.reserve)
  access_test.run(play_with_a_count, name => set_up_volunteers(name, lead), open_to_all)
}

// Some rules are only checked as a change is saved. This looks for a route that would break one, or
// panic, where it should have refused.
test "no request breaks a rule" (seed: request_search.Seed) with scenarios {
  set_time_limit(5m)
  request_search.run(play_with_a_count, seed, name => set_up_volunteers(name, :poster), except: [
    needs_a_mailed_code,
  ])
}

const needs_a_mailed_code = "POST /_calls/reset/set_password"

// Only the first of a group's people looks for another group's data, and a poster and a reserve
// have different screens. So each takes a turn at being first.
type Lead = poster | reserve

// Any reserve may offer for any place that's posted, and take that offer back.
const open_to_all: List<access_test.Exception> = [:shared_input(offering, "counter_id")]

const offering = "/_calls/cover/offer /_calls/cover/withdraw_offer"

// What a volunteer may use comes after `except`, so that a route that's added later is refused too.
const only_for_clerks = """
  /_calls/* except /_calls/account/* /_calls/agenda/* /_calls/cover/* /_calls/reset/*
  /_calls/notices/acknowledge /_calls/session /_calls/sign_out
  """

const only_for_members = """
  /_calls/* except /_calls/account/sign_in /_calls/reset/* /_calls/session /_calls/sign_out
  """

fn play_with_a_count(scene: fn()) {
  play(() => {
    _ = Town("").published("- - - -")
    scene()
  })
}

// This is called for each of two groups of volunteers, who have a table each at one count. The test
// knows a leak by the group's name, so that's in all that is private: affiliations, phones, a
// reason, a draft, and the names of a partner and of a reserve. A poster's name is for everyone.
fn set_up_volunteers(name: Str, lead: Lead) -> Customer {
  is_first = name == access_test.names[0]
  counter = if is_first { "first-poster" } else { "second-poster" }
  (partner, reserve, retiree) = ("partner-{name}", "reserve-{name}", "retiree-{name}")
  var town = Town("")
  for each_name in [Text(counter), partner, reserve, retiree] {
    town.ids[each_name] =
      enroll(town.clerk, each_name, "{name}'s party for {each_name}", "Phone of {name}")
  }

  spare = party_id(town.clerk, "Spare of {name}")
  _ = town.clerk.send(Server.parties.rename(spare, Edit.of("Spare of {name}", "Rest of {name}")))

  // The partner never answers, so this is an invitation that the test can send again.
  town.clerk.send(Server.sign_ins.invite(town.id(partner), "{partner}@example.com"))
  (poster, offerer, retired) = (town.sign_in(counter), town.sign_in(reserve), town.sign_in(retiree))
  town.clerk.send(Server.retiring.retire(town.id(retiree)))
  (leaver, leaver_id) = deputy("left-{name}")
  town.clerk.send(Server.clerks.set_disabled(leaver_id, true))

  // What only works once comes last, so that all of those people can try it first.
  id = town.clerk.send(Server.counts.list())[0].heading.id
  lineup = proposals_to_seat(edit town, id, if is_first { 0 } else { 2 }, counter)
  town.clerk.send(Server.lineups.accept(id, Seen.of(lineup)))
  single = proposals_to_seat(edit town, id, if is_first { 1 } else { 3 }, partner)
  town.clerk.send(Server.board.accept(id, Seen.of(single[0])))
  town.at(id).undo()
  town.clerk.send(Server.board.accept(id, Seen.of(single[0])))
  draft_id = town.draft("{reserve} -", details("Draft of {name}", "2027-03-09"))
  for change in [seats.TableChange.add, :remove] { town.change_tables(draft_id, change) }
  town.clerk.send(town.posting(id, counter))
  town.clerk.send(town.offering_by_phone(id, counter, reserve))
  town.clerk.send(Server.by_phone.withdraw_offer(id, town.id(counter), town.id(reserve)))
  poster.send(Server.cover.take_back(id))
  poster.send(Server.cover.post(id, "Reason of {name}"))
  offerer.send(town.offering(id, counter))
  offerer.send(town.offering(id, "any"))
  Customer {
    people: if lead is :poster { [copy poster, copy offerer] } else { [copy offerer, copy poster] },
    staff: [copy town.clerk],
    staff_only: [only_for_clerks],
    refused: [
      (poster, only_for_clerks),
      (offerer, only_for_clerks),
      (leaver, only_for_members),
      (retired, only_for_members),
    ],
  }
}

// The test can't make up a proposal that would be accepted, so the counters get their seats that
// way.
fn proposals_to_seat(edit town: Town, id: Str, seat: Size, counter: Str) -> List<Proposal> {
  absentee = "absentee-{seat}"
  town.ids[absentee] = enroll(town.clerk, absentee, "Party of {absentee}", "")
  town.assign(id, seat, absentee)
  town.clerk.send(town.posting(id, absentee))
  town.clerk.send(town.offering_by_phone(id, "any", counter))
  town.clerk.send(Server.board.proposals(id, town.id(absentee), town.id(counter)))
}
