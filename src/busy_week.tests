// Plays a week of random requests against the server, from the clerk and from volunteers. After
// each, it compares every count's seats, its board, its lineups, its Undo, who is still to hear and
// every volunteer's screen with a plain model. After a new time or an Undo, it also compares who is
// mailed.
import calls { ExportCall, Seen }
import random
import server/scenarios { Checkpoint, TestClient, checkpoint, kill, start, wait }
import ./agenda { Opening, Part }
import ./board { Offer, PostedPlace }
import ./by_phone
import ./count { Details }
import ./cover
import ./lineups { Lineup }
import ./plain_model { Model, Refusal, Request, Sitting, Slot, Swap }
import ./proposals { Pairing, Proposal }
import ./retiring
import ./roster
import ./undoing
import ./support/mail { all_mail_to, from_now }
import ./support/planning { cancel_count, details, publish_count, reschedule }
import ./support/play { play }
import ./support/town { Town, change_party }

with scenarios

const roster_names = "Dan Dee Dot Don Dax Ray Rex Rita Ron Rob Uma Uri Ulf Una"
const online_names = "Dan Dee Dot Don Ray Rex Rita Ron Uma Uri Ulf"
const invited_names = "Dax Una"
const party_names: List<Text> = ["Democratic", "Republican", "Unaffiliated"]

// The first three are on March 2. The second overlaps both of the others, which only touch.
// The last takes in the two before it.
const slots: List<Slot> = [
  Slot { from: 66, until: 69 },
  Slot { from: 68, until: 71 },
  Slot { from: 69, until: 71 },
  Slot { from: 90, until: 93 },
  Slot { from: 92, until: 95 },
  Slot { from: 90, until: 95 },
]

// `ids` has the counts' ids. `shown` has the latest proposals that the clerk has seen at each, some
// of which are stale by now. So has `shown_lineups`. `accept_ids` goes by the model's numbers.
data Week {
  town: Town,
  model: Model,
  rng: random.Rng,
  ids: List<Text> = [],
  shown: List<List<Proposal>> = [],
  shown_lineups: List<List<Lineup>> = [],
  online: Map<Text, TestClient> = Map(),
  accept_ids: Map<Int, Text> = Map(),
  moves_made: Int = 0,
  lineups_made: Int = 0,
  undos_made: Int = 0,
}

fn Week.new(seed: Int) -> Week {
  town = Town(roster_names)
  parties =
    Map.of(town.clerk.send(Server.roster.list()), it => (Text(it.details.name), it.affiliation))
  var week = Week { town, model: Model { now: 33, parties }, rng: random.new(seed) }
  for name in online_names.words() { week.online[name] = week.town.sign_in(name) }
  for name in invited_names.words() { week.town.invite(name) }
  week.plan("Dan Ray Uma Dee - Rex Uri Dot", slots[0], :published)
  week.plan("Don Rita Ulf -", slots[1], :published)
  week.plan("Dan - Ron Una", slots[3], :draft)
  week
}

fn Week.plan(edit self, names: Str, slot: Slot, stage: plain_model.Stage) {
  id = @town.draft(names, details_for(slot))
  @ids.push(id)
  @shown.push([])
  @shown_lineups.push([])
  seats = names.words().list().map(it => Text(it))
  @model.sittings.push(Sitting { slot, stage: :draft, seats })
  if stage is :published {
    publish_count(@town.clerk, id)
    expect @model.answer(:publish(@ids.size - 1)) is none
  }
}

fn details_for(slot: Slot, venue: Str = "Town Hall") -> Details {
  (start, end) = ("{slot.from % 24}:00", "{slot.until % 24}:00")
  Details { ..details("A count", "2027-03-0{slot.from / 24}", start, end), venue }
}

// ## Choosing a request

// This usually picks one of the likely names, and sometimes anyone.
fn Week.someone(edit self, likely: [Text]) -> Text {
  named = likely.filter(name => name != "-")
  choices = if named.is_empty() or @rng.below(6) == 0 { @model.parties.keys() } else { named }
  choices[@rng.below(choices.size)]
}

fn Week.next_request(edit self) -> Request {
  at: Size = [0, 0, 0, 1, 1, 2][@rng.below(6)]
  sitting = copy @model.sittings[at]
  (counter, offerers) = (@someone(sitting.posted), sitting.offers.map(it => it.1))
  reserve = @someone(@model.free_reserves(sitting) + sitting.excused)
  match @rng.below(52) {
    0..=5 => :post(at, @someone(sitting.seats))
    6 => :take_back(at, counter)
    7..=8 => :withdraw(at, counter, @someone(offerers))
    9..=13 if not @shown[at].is_empty() => {
      :accept(at, @proposal_text(@shown[at][@rng.below(@shown[at].size)]))
    }
    14..=17 => :assign(at, @rng.below(sitting.seats.size), @someone([]))
    18 => :assign(at, @rng.below(sitting.seats.size), "-")
    19..=21 => :correct(@someone([]), party_names[@rng.below(3)])
    22..=23 => :reschedule(at, slots[@rng.below(slots.size)])
    24 => :retire(@someone(offerers))
    25 => :bring_back(@someone(copy @model.retired))
    26..=30 => :offer(at, "any", reserve)
    31 => :withdraw(at, "any", @someone(offerers))
    32..=35 if not @shown_lineups[at].is_empty() => {
      :accept_lineup(at, @swaps(@shown_lineups[at][@rng.below(@shown_lineups[at].size)]))
    }
    36..=37 => :undo(at, @model.accepts_made - @rng.below(2))
    else => :offer(at, counter, reserve)
  }
}

// ## Sending it

// Someone who has a sign-in usually acts for themselves, and otherwise phones the clerk.
fn Week.send_as(edit self, name: Str, own: ExportCall<()>, by_phone: ExportCall<()>) {
  if @rng.below(4) > 0 and @online.get(name) is some(client) {
    client.send(own)
  } else {
    @town.clerk.send(by_phone)
  }
}

fn Week.send(edit self, request: Request) {
  (town, ids) = (copy @town, copy @ids)
  match request {
    :post(at, name) => @send_as(name, Server.cover.post(ids[at], ""), town.posting(ids[at], name))
    :take_back(at, name) => @send_as(
      name,
      Server.cover.take_back(ids[at]),
      Server.by_phone.take_back(ids[at], town.id(name)),
    )
    :offer(at, counter, name) => @send_as(
      name,
      Server.cover.offer(
        ids[at],
        Seen.of(details_for(@model.sittings[at].slot, @model.sittings[at].venue)),
        town.place(counter),
      ),
      town.offering_by_phone(ids[at], counter, name),
    )
    :withdraw(at, counter, name) => @send_as(
      name,
      Server.cover.withdraw_offer(ids[at], town.place(counter)),
      Server.by_phone.withdraw_offer(ids[at], town.place(counter), town.id(name)),
    )
    :accept(at, text) => {
      proposal = @shown[at].first_where(it => @proposal_text(it) == text) else panic("it was shown")
      town.clerk.send(Server.board.accept(ids[at], Seen.of(proposal)))
    }
    :accept_lineup(at, swaps) => {
      lineup = @shown_lineups[at].first_where(it => @swaps(it) == swaps) else panic("it was shown")
      town.clerk.send(Server.lineups.accept(ids[at], Seen.of(lineup.proposals)))
    }
    :undo(at, number) => {
      town.clerk.send(Server.undoing.undo(ids[at], Seen.of(@accept_ids.get(number) else "")))
    }
    :assign(at, seat, name) => town.assign(ids[at], seat, name)
    :reschedule(at, slot) =>
      reschedule(town.clerk, ids[at], details_for(slot, @model.sittings[at].venue))
    :relocate(at, venue) =>
      reschedule(town.clerk, ids[at], details_for(@model.sittings[at].slot, venue))
    :tell(at, name) => town.at(ids[at]).tell(name)
    :publish(at) => publish_count(town.clerk, ids[at])
    :cancel(at) => cancel_count(town.clerk, ids[at])
    :correct(name, party) => change_party(town.clerk, town.id(name), party)
    :retire(name) => {
      town.clerk.send(Server.retiring.retire(town.id(name)))
      if @online.swap_remove(name) is some(client) {
        expect client.send(Server.agenda.mine()) fails e and e.kind is :signed_out
      }
    }
    :bring_back(name) => town.clerk.send(Server.retiring.bring_back(town.id(name)))
  }
}

// A refusal has to be one that explains itself, and not a broken rule or a panic.
fn Week.answer(edit self, request: Request) -> Refusal? {
  @send(request) catch refusal {
    expect refusal.kind is :invalid | :not_found
    return if refusal.kind is :invalid { :invalid } else { :not_found }
  }

  none
}

// ## Comparing what everyone sees

fn pairing_text(pairing: Pairing) -> Text {
  Pairing { person, table, partner } = pairing
  "{person.name} {person.affiliation} at {table} with {partner?.name else "-"} {partner?.affiliation else ""}"
}

fn Week.proposal_text(self, proposal: Proposal) -> Text {
  counter =
    @town.ids.keys().first_where(it => @town.id(it) == proposal.counter_id) else panic("in town")
  move = proposal.mover.map(mover => ", moving {pairing_text(mover)}") else ""
  "for {counter}, {pairing_text(proposal.reserve)}{move}"
}

// The board has only an offer's best proposal, so this asks for them all.
fn Week.proposals(self, id: Str, place: PostedPlace, offer: Offer) -> List<Proposal> {
  all = @town.clerk.send(Server.board.proposals(id, place.counter.person.id, offer.reserve.id))
  expect offer.best == all.first() and offer.has_other_moves == (all.size > 1)
  all
}

fn Week.place_lines(self, id: Str, place: PostedPlace) -> List<Text> {
  var lines: List<Text> = ["posted {pairing_text(place.counter)}"]
  for offer in place.offers {
    lines.push("offer {offer.reserve.name} {offer.fit.name}, by name {offer.is_by_name}")
    lines.extend(@proposals(id, place, offer).map(it => @proposal_text(it)))
  }

  lines + place.leads.map(lead => "lead {lead.reserve.name} {lead.fit.name}")
}

// A corrected affiliation doesn't stop a lineup whose tables are still mixed, so this has none.
fn place_text(pairing: Pairing) -> Text {
  "{pairing.person.name} at {pairing.table} with {pairing.partner?.name else "-"}"
}

fn Week.swaps(self, lineup: Lineup) -> List<Swap> {
  List.filled_by(lineup.proposals.size, i => {
    Proposal { reserve, mover, .. } = lineup.proposals[i]
    Swap {
      counter: lineup.released[i].name,
      reserve: reserve.person.name,
      mover: mover?.person.name,
      text: [some(reserve), mover].filter_map(it => some(place_text(try it))).join(", moving "),
    }
  })
}

fn lineup_text(lineup: Lineup) -> Text {
  reserves = lineup.proposals.map(it => Text(it.reserve.person.name)).sorted().join(" ")
  moves = lineup.proposals.count(it => it.mover is not none)
  "{reserves} for {lineup.released.map(it => it.name).join(" ")}, with {moves} moves"
}

fn openings_text(openings: [Opening]) -> Text {
  openings.map(it => "{it.name} {it.is_offered}").sorted().join(", ")
}

fn part_text(part: Part) -> Text {
  match part {
    :counter(place, is_posted) =>
      "at {place.table} with {place.partner else "-"}, posted {is_posted}"
    :reserve(openings) => "reserve: {openings_text(openings)}"
    :excused(openings) => "excused: {openings_text(openings)}"
    :elsewhere => "elsewhere"
    :canceled => "canceled"
  }
}

fn Week.check_count(edit self, at: Size) {
  (id, sitting) = (copy @ids[at], copy @model.sittings[at])
  expect @town.seating(id) == sitting.seats.join(" ")
  places = @town.clerk.send(Server.board.posted(id))
  for_any =
    @town.clerk.send(Server.board.for_any_place(id)).offered.map(it => "any place {it.name}")
  expect places.flat_map(place => @place_lines(id, place)) + for_any == @model.board(sitting)

  suggested = @town.clerk.send(Server.lineups.suggested(id))
  expect suggested.may_fall_short == (places.size > 6)
  if places.size <= 6 {
    expect suggested.lineups.map(lineup_text) == @model.lineups(sitting)
  }

  for lineup in suggested.lineups {
    var trial = copy @model
    expect trial.answer(:accept_lineup(at, @swaps(lineup))) is none
    expect lineup.uncovered.map(it => Text(it.name)) == trial.sittings[at].posted
    for it in lineup.proposals {
      people = [some(it.reserve.person), it.reserve.partner, it.mover?.person, it.mover?.partner]
      expect people.all(person => person?.affiliation == @model.parties.get(person?.name else ""))
    }
  }

  untold = @town.at(id).still_to_hear()
  for entry in untold { expect entry.is_online == @online.has(entry.person.name) }
  for name in @town.ids.keys() {
    is_warned = untold.first_where(it => it.person.name == name)?.news.is_rescheduled
    expect (name, is_warned) == (name, @model.warning(at, name))
  }

  // The clerk doesn't always look again before they press Accept.
  if @shown[at].is_empty() or @rng.below(3) == 0 {
    @shown[at] =
      places.flat_map(place => place.offers.flat_map(offer => @proposals(id, place, offer)))
  }

  if @shown_lineups[at].is_empty() or @rng.below(3) == 0 { @shown_lineups[at] = suggested.lineups }
}

fn Week.check_undo(edit self, at: Size) {
  shown = @town.at(@ids[at]).offered_undo()
  counters =
    (shown?.counters else []).map(it => "{it.name} at {it.table}, released {it.was_released}")
  expect counters + (shown?.reserves else []) == @model.undo_lines(at)
  if shown is some(undo) and @model.latest.get(at) is some(latest) {
    @accept_ids[latest.number] = undo.accept_id
  }
}

fn Week.check_screen(self, name: Str, client: TestClient) {
  mine = client.send(Server.agenda.mine()) else panic("they're a volunteer")
  expect mine.name == name and mine.affiliation == @model.parties.get(name)
  parts = @ids.map(id => mine.sittings.first_where(it => it.id == id).map(it => part_text(it.part)))
  expect (name, parts) == (name, @model.sittings.map(sitting => @model.part(sitting, name)))
  for at, id in @ids {
    if mine.sittings.first_where(it => it.id == id) is some(seen) {
      expect seen.offers_any_place == @model.sittings[at].offers.has(("any", name))
      expect (name, seen.news?.is_rescheduled) == (name, @model.warning(at, name))
    }
  }
}

fn Week.check_asked_again(self, was: Sitting, sitting: Sitting, since: Checkpoint) {
  wait(5s)
  for name in @town.ids.keys() {
    sent = since.outgoing_calls("MAIL {name.lower_ascii()}@example.com")
    letters = sent.count(it => it.body.contains("offers have ended"))
    is_owed = @online.has(name) and @model.asks_again(was, sitting, name)
    expect (name, letters) == (name, if is_owed { 1 } else { 0 })
  }
}

fn Week.check_told_of_undo(self, was: Sitting, sitting: Sitting, since: Checkpoint) {
  wait(5s)
  for name in @town.ids.keys() {
    sent = since.outgoing_calls("MAIL {name.lower_ascii()}@example.com")
    is_owed = @online.has(name) and was.seats.find(name) != sitting.seats.find(name)
    owed: List<Bool> = if is_owed { [not was.seats.has(name)] } else { [] }
    expect (name, sent.map(it => it.body.contains("posted again"))) == (name, owed)
  }
}

fn Week.step(edit self, request: Request) {
  earlier = copy @model.sittings
  since = if request is :undo(_, _) { from_now() } else { checkpoint() }
  answer = @answer(request)
  expected = @model.answer(request)
  expect (request, answer) == (request, expected)
  if answer is none and request is :accept(_, text) and text.contains("moving") { @moves_made += 1 }
  if answer is none and request is :accept_lineup(_, _) { @lineups_made += 1 }
  if answer is none and request is :undo(_, _) { @undos_made += 1 }
  if request is :undo(at, _) { @check_told_of_undo(earlier[at], @model.sittings[at], since) }
  if request is :reschedule(at, _) | :relocate(at, _) {
    @check_asked_again(earlier[at], @model.sittings[at], since)
  }

  for at in 0..@ids.size {
    @check_count(at)
    @check_undo(at)
  }

  for name, client in @online { @check_screen(name, client) }
}

// Chance alone seldom leads to a move, so this sets one up if the first count allows any.
fn Week.try_a_move(edit self) {
  sitting = copy @model.sittings[0]
  pairs = sitting.seats.flat_map(counter => @model.free_reserves(sitting).map(it => (counter, it)))
  awkward = pairs.filter(((counter, reserve)) => @model.needs_a_move(sitting, counter, reserve))
  if awkward.is_empty() { return }
  (counter, reserve) = awkward[@rng.below(awkward.size)]
  @step(:post(0, counter))
  @shown[0].clear()
  @step(:offer(0, counter, reserve))
  moves = @shown[0].filter(it => it.mover is not none)
  if moves.is_empty() { return }
  @step(:accept(0, @proposal_text(moves[@rng.below(moves.size)])))
}

// Nor does it often lead to a lineup. Another request comes between showing this one and accepting
// it.
fn Week.try_a_lineup(edit self) {
  for _ in 0..2 {
    @step(:post(0, @someone(copy @model.sittings[0].seats)))
    @shown_lineups[0].clear()
    @step(:offer(0, "any", @someone(@model.free_reserves(@model.sittings[0]))))
  }

  swaps = @swaps(@shown_lineups[0].last() else return)
  shown = copy @shown_lineups[0]
  @step(@next_request())
  @shown_lineups[0] = shown
  @step(:accept_lineup(0, swaps))
}

// Nor to an Undo that's still there. A few other requests come between the Accept and this.
fn Week.try_an_undo(edit self) {
  number = @model.latest.get(0)?.number else return
  for _ in 0..@rng.below(5) { @step(@next_request()) }
  @step(:undo(0, number))
}

fn Week.go_on(edit self, steps: Int) {
  for taken in 0..steps {
    if taken % 20 == 0 { @try_a_move() }
    if taken % 20 == 10 { @try_a_lineup() }
    if taken % 10 == 0 and @rng.below(2) == 0 { @try_an_undo() }
    @step(@next_request())
  }
}

test "the server agrees with a plain model through a busy week" {
  set_time_limit(3m)
  seed = each(1, 2, 3, 4, 5, 6, 7, 8, 9, 10, 11, 12, 30)  // 30 corrects an affiliation in a lineup.
  play(() => {
    since = checkpoint()
    var week = Week(seed)
    week.go_on(70)
    week.step(:publish(2))
    week.go_on(50)
    kill()
    start([])

    // By ten at night on March 2, a count in the first slot is over.
    wait(37h)
    week.model.now += 37
    week.go_on(20)
    week.step(:cancel(1))
    week.go_on(20)

    // Otherwise the week was too quiet to show much.
    expect week.moves_made > 0 and week.lineups_made > 0 and week.undos_made > 0
    for name in invited_names.words() {
      expect all_mail_to(name, since).all(it => it.contains("To choose a password"))
    }
  })
}

// ## A count that keeps moving

// Most of these are about one count, whose venue and hours go back and forth.
fn Week.next_restless_request(edit self) -> Request {
  sitting = copy @model.sittings[0]
  offerer = @someone(sitting.offers.map(it => it.1))
  match @rng.below(12) {
    0..=2 => :relocate(0, ["Town Hall", "Gym"][@rng.below(2)])
    3 => :reschedule(0, slots[@rng.below(slots.size)])
    4..=6 => :offer(0, "any", @someone(@model.free_reserves(sitting) + sitting.excused))
    7 => :withdraw(0, "any", offerer)
    8 => :assign(0, @rng.below(sitting.seats.size), offerer)
    else => @next_request()
  }
}

// A notice that's still unheard may have a warning already, which would hide a missing one.
fn Week.drift(edit self) {
  for _ in 0..@rng.below(4) { @step(@next_restless_request()) }
  for (at, name) in @model.untold.keys() {
    if at == 0 and @rng.below(4) > 0 { @step(:tell(at, name)) }
  }
}

test "however a count moves, just those whom the model warns are warned as they're seated" {
  set_time_limit(3m)
  seed = each(1..=6)
  play(() => {
    var week = Week(seed)
    for _ in 0..15 {
      counter = week.someone(copy week.model.sittings[0].seats)
      week.step(:post(0, counter))
      week.shown[0].clear()
      sitting = copy week.model.sittings[0]
      week.step(
        :offer(0, counter, week.someone(week.model.free_reserves(sitting) + sitting.excused))
      )
      week.drift()
      if week.shown[0].last() is some(it) { week.step(:accept(0, week.proposal_text(it))) }
      week.drift()
      week.step(:undo(0, week.model.accepts_made))
    }

    expect week.undos_made > 0  // Otherwise it was too quiet to show much.
  })
}
