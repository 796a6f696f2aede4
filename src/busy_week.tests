// Plays random steps against the server, and compares its board after each with a slow, plain
// model.
import calls { Seen }
import random
import server/scenarios
import ./board { Fit }
import ./by_phone
import ./main { play }
import ./town { Town }

const names: List<Text> = ["Dan", "Dee", "Dot", "Ray", "Rex", "Rita", "Uma", "Uri", "Ulf"]

// `seats` has "-" for an empty one, and `offers` has (counter, reserve) in the order they were
// made.
data Model { seats: List<Text>, posted: List<Text> = [], offers: List<(Text, Text)> = [] }

fn is_mixed(seats: [Text]) -> Bool {
  seats.chunks(2).all(pair => pair[0] == "-" or pair[0][0] != pair[1][0])
}

// Tries the reserve in the counter's seat, and then trades them with everyone else in turn.
fn Model.outcomes(self, counter: Str, reserve: Str) -> (Fit, List<List<Text>>) {
  place = @seats.find(counter) else panic("they're seated")
  var direct = copy @seats
  direct[place] = reserve
  if is_mixed(direct) { return (:direct, [direct]) }

  var moves = List<List<Text>>()
  for seat, mover in @seats {
    var moved = copy direct
    moved.swap(place, seat)
    if mover != "-" and not @posted.has(mover) and is_mixed(moved) { moves.push(moved) }
  }

  (if moves.is_empty() { :unusable } else { :with_move }, moves)
}

fn Model.reseat(edit self, seats: List<Text>) {
  @seats = seats
  @posted.retain(name => seats.has(name))
  posted = copy @posted
  @offers.retain(((counter, reserve)) => posted.has(counter) and not seats.has(reserve))
}

fn check_board(town: Town, id: Str, model: Model) {
  expect town.seating(id) == model.seats.join(" ")
  places = town.clerk.send(Server.board.posted(id))
  expect places.map(place => place.counter.person.name) == model.posted
  for place in places {
    counter = place.counter.person.name
    expected = model.offers.filter(it => it.0 == counter).map(((_, reserve)) => {
      (fit, outcomes) = model.outcomes(counter, reserve)
      (reserve, fit, outcomes.size)
    })

    shown = place.offers.map(offer => (offer.reserve.name, offer.fit, offer.proposals.size))
    expect shown == expected.sorted_by(it => Int(it.1))
  }
}

// Accepts one of the arrangements on the board, if there are any.
fn accept_any(town: Town, id: Str, edit model: Model, choice: Size) {
  places = town.clerk.send(Server.board.posted(id))
  proposals = places.flat_map(place => place.offers.flat_map(offer => offer.proposals))
  if proposals.is_empty() { return }
  chosen = proposals[choice % proposals.size]
  town.clerk.send(Server.board.accept(id, Seen.of(chosen)))

  counter = names.first_where(name => town.id(name) == chosen.counter_id) else panic("in town")
  seats = town.seating(id).words().list().map(name => Text(name))
  expect model.outcomes(counter, chosen.reserve.person.name).1.has(seats)
  expect (seats.find(chosen.reserve.person.name) else -2) / 2 + 1 == chosen.reserve.table
  model.reseat(seats)
}

fn take_step(town: Town, id: Str, edit model: Model, edit rng: random.Rng) {
  (name, other) = (names[rng.below(names.size)], names[rng.below(names.size)])
  match rng.below(12) {
    0..=2 => {
      is_allowed = model.seats.has(name) and not model.posted.has(name)
      expect is_saved(town, Server.by_phone.post(id, town.id(name), "")) == is_allowed
      if is_allowed { model.posted.push(name) }
    }
    3 => {
      expect is_saved(town, Server.by_phone.take_back(id, town.id(name))) == model.seats.has(name)
      model.posted.retain(it => it != name)
      model.reseat(copy model.seats)
    }
    4 => accept_any(town, id, edit model, rng.below(1000))
    else => {
      counter = Text(model.posted.get(rng.below(3)) else other)
      is_allowed = model.posted.has(counter) and not model.seats.has(name)
      expect is_saved(town, Server.by_phone.offer(id, town.id(counter), town.id(name)))
        == is_allowed
      if is_allowed and not model.offers.has((counter, name)) { model.offers.push((counter, name)) }
    }
  }
}

// A refusal has to be one that explains itself, and not a broken rule or a panic.
fn is_saved(town: Town, call: calls.ExportCall<()>) -> Bool {
  town.clerk.send(call) catch refusal {
    expect refusal.kind is :invalid
    return false
  }

  true
}

test "the board agrees with a plain model through a week of postings and offers" with scenarios {
  set_time_limit(2m)
  var rng = random.new(each(1..=6))
  play(() => {
    town = Town(names.join(" "))
    start = "Dan Ray Uma Dee - Rex"
    id = town.published(start)
    var model = Model { seats: start.words().list().map(name => Text(name)) }
    for _ in 0..80 {
      take_step(town, id, edit model, edit rng)
      check_board(town, id, model)
    }
  })
}
