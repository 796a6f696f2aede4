// Finds the best lineups. What it proposes is checked in lineups.stet before it's shown.
//
// It never tries seatings, since counting is enough. Reserves can be seated in a set of released
// places unless one affiliation has more of them than there are tables open to it, and only one can
// be crowded in that way. Each move opens one more table to it. So the search chooses the places,
// then the reserves, and seats them last.
import /share/places { exact_up_to }
import /share/tables { across_from }
import ./matching { numbers }
import ./seating { Affiliations, may_share }

// A place goes by its position in `posted`, which has the posted seats, oldest first. A reserve
// goes by theirs in `reserve_ids`, which has the earliest offerer first. `offered_for` has their
// places.
pub data Shortage {
  seats: List<Text?>,
  posted: List<Size>,
  reserve_ids: List<Text>,
  offered_for: List<List<Size>>,
  affiliations: Affiliations,
}

// Returns the plan that each lineup leads to. The best that moves nobody is first, and then the
// best with moves, if that covers more.
pub fn Shortage.best_plans(self) -> List<List<Text?>> {
  if @posted.size < 2 { return [] }
  still = @improved(@first_guess(), may_move: false)
  moving = @improved(still, may_move: true)
  shown: List<Choice> = if moving.moves == 0 { [moving] } else { [still, moving] }
  shown.filter(it => not it.places.is_empty()).map(it => @plan_for(it))
}

// ## Which places

// The places to release, oldest first, and the fewest moves that it takes to fill them.
data Choice { places: List<Size>, moves: Int }

fn Choice.beats(self, other: Choice) -> Bool {
  if @places.size != other.places.size { return @places.size > other.places.size }
  (@moves, @places[..]) < (other.moves, other.places[..])
}

// Many places may only be fillable all together, so this starts from all that the offers cover.
fn Shortage.first_guess(self) -> Choice {
  all = numbers(@posted.size)
  found = matching.matched(all, numbers(@reserve_ids.size), @offered_for, @posted.size)
  var places = all.filter(place => found[place] is not none)
  while @fewest_moves(places) != 0 { _ = places.pop() }
  Choice { places, moves: 0 }
}

// Tries every choice within each batch of places, until that gains nothing. So no place can then be
// added.
fn Shortage.improved(self, start: Choice, may_move: Bool) -> Choice {
  var best = copy start
  loop {
    was = copy best
    uncovered_first = numbers(@posted.size).sorted_by(place => was.places.has(place))
    for batch in uncovered_first.chunks(exact_up_to) {
      settled = best.places.filter(place => not batch.has(place))
      for subset in subsets(batch) {
        if settled.size + subset.size < best.places.size { continue }
        places = (settled + subset).sorted()
        if not Choice { places, moves: 0 }.beats(best) { continue }
        moves = @fewest_moves(places) else continue
        choice = Choice { places, moves }
        if (may_move or moves == 0) and choice.beats(best) { best = choice }
      }
    }

    if best == was { return best }
  }
}

// The fuller ones come early, which saves trying most of the others.
fn subsets(items: [Size]) -> List<List<Size>> {
  var found: List<List<Size>> = [[]]
  for item in reverse items { found = found.map(subset => copy subset + [item]) + found }
  found
}

// Returns none if no moves would do.
fn Shortage.fewest_moves(self, places: [Size]) -> Int? {
  earliest = try @reserves_for(places, numbers(@reserve_ids.size))
  crowded = @crowded_party(places, earliest) else return 0
  sparing = try @reserves_for(places, @with_last(crowded, numbers(@reserve_ids.size)))
  room = @room_for(crowded, places)
  moves = max(0, @members(crowded, sparing) - room.released)
  if moves <= room.by_moving { moves } else { none }
}

// The tables at which nobody of one affiliation would be staying. Those that have no released seat
// need a counter who can move.
data Room { released: Int = 0, by_moving: Int = 0 }

fn Shortage.room_for(self, party: Str, places: [Size]) -> Room {
  var roles: List<Role> =
    @seats.map(occupant => if occupant is none { Role.empty } else { Role.movable })
  for seat in @posted { roles[seat] = :posted }
  for place in places { roles[@posted[place]] = :released }

  var room = Room {}
  for first in 0..@seats.size by 2 {
    table = [first, first + 1]
    if table.any(seat => roles[seat] is not :released and @is_member(party, @seats[seat])) {
      continue
    }

    if table.any(seat => roles[seat] is :released) {
      room.released += 1
    } else if table.any(seat => roles[seat] is :movable) {
      room.by_moving += 1
    }
  }

  room
}

type Role = empty | movable | posted | released

fn Shortage.crowded_party(self, places: [Size], reserves: [Size]) -> Text? {
  parties = Set.of(reserves.filter_map(reserve => @affiliations.get(@reserve_ids[reserve])))
  parties.keys().first_where(party => @members(party, reserves) > @room_for(party, places).released)
}

// ## Which reserves

// Returns one for each place, preferring those who come first in `order`.
fn Shortage.reserves_for(self, places: [Size], order: [Size]) -> List<Size>? {
  found = matching.matched(places, order, @offered_for, @posted.size).filter_map(it => it)
  if found.size == places.size { found } else { none }
}

// Keeps each reserve in turn, if later ones could fill the other places without crowding.
fn Shortage.earliest_reserves(self, choice: Choice) -> List<Size> {
  (places, everyone) = (choice.places, numbers(@reserve_ids.size))
  earliest = @reserves_for(places, everyone) else panic("these places can be covered")
  crowded = @crowded_party(places, earliest) else return earliest
  limit = @room_for(crowded, places).released + choice.moves

  var kept = List<Size>()
  for reserve in everyone {
    order = copy kept + [reserve] + @with_last(crowded, everyone[reserve + 1..])
    if @reserves_for(places, order) is some(found)
        and found.has(reserve)
        and @members(crowded, found) <= limit {
      kept.push(reserve)
    }
  }

  @reserves_for(places, kept) else panic("each was kept only if the rest could be found")
}

fn Shortage.with_last(self, party: Str, reserves: [Size]) -> List<Size> {
  reserves.filter(it => not @is_member(party, @reserve_ids[it]))
    + reserves.filter(it => @is_member(party, @reserve_ids[it]))
}

fn Shortage.members(self, party: Str, reserves: [Size]) -> Int {
  reserves.count(reserve => @is_member(party, @reserve_ids[reserve]))
}

fn Shortage.is_member(self, party: Str, occupant: Text?) -> Bool {
  occupant is some(id) and @affiliations.get(id) == party
}

// ## Which seats

// Each reserve starts in a place that they offered for. One who clashes there trades with someone
// at a table that has nobody of their affiliation: a newcomer if possible, and else the nearest
// counter.
fn Shortage.plan_for(self, choice: Choice) -> List<Text?> {
  released = choice.places.map(place => @posted[place])
  var plan = copy @seats
  for i, reserve in @earliest_reserves(choice) { plan[released[i]] = @reserve_ids[reserve] }

  movable = numbers(plan.size).filter(seat => plan[seat] is not none and not @posted.has(seat))
  for seat in released {
    if may_share(@affiliations, plan[seat], plan[across_from(seat)]) { continue }
    others = copy released + movable.sorted_by(other => (other / 2 - seat / 2).abs())
    other = others.first_where(other => {
      [other, across_from(other)].all(it => may_share(@affiliations, plan[seat], plan[it]))
    })

    plan.swap(seat, other else panic("the tables that are open to them have been counted"))
  }

  plan
}
