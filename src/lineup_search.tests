import random
import ./seating { seat_of, seats_nobody_twice, unmixed_seat }
import ./support/plain_seats { by_first_letter, plan }

// `offers` has the earliest first, each as "reserve:counter,counter" or "reserve:any".
fn shortage_of(seats: Str, posted: Str, offers: Str) -> Shortage {
  (counters, made) = (posted.words().list(), offers.words().list().map(it => it.cut(':')))
  reserve_ids = made.map(it => Text(it.0))
  Shortage {
    seats: plan(seats),
    posted: counters.map(id => seat_of(plan(seats), id) else panic("they're seated")),
    reserve_ids,
    offered_for: made.map(((_, places)) => {
      named = (places else "").split(',').list()
      numbers(counters.size).filter(place => named.has("any") or named.has(counters[place]))
    }),
    affiliations: by_first_letter("{seats} {reserve_ids.join(" ")}"),
  }
}

fn outcomes(seats: Str, posted: Str, offers: Str) -> List<Text> {
  shortage_of(seats, posted, offers)
    .best_plans()
    .map(it => it.map(id => Text(id else "-")).join(" "))
}

test "a reserve who is one place's only hope isn't spent on another" {
  expect outcomes("d1 r1 d2 r2", "d1 r2", "u9:d1,r2 d9:d1") == ["d9 r1 d2 u9"]
}

test "two reserves can each take the seat that the other offered for" {
  expect outcomes("d1 r1 d2 r2", "d1 r2", "r9:d1 d9:r2") == ["d9 r1 d2 r9"]
}

test "there's no lineup for one place, or when nothing can be covered" {
  expect outcomes("d1 r1 d2 r2", "d1", "d9:any") == []
  expect outcomes("d1 r1 d2 r2", "d1 d2", each("", "r9:any r8:any")) == []
}

test "a mover comes from the nearest table, and a lineup with moves may be the only one" {
  expect outcomes("d3 u1 - - d1 r1 - u2 d2 r2", "d1 d2", "r9:d1") == ["d3 u1 - - u2 r1 - r9 d2 r2"]
}

test "an earlier offerer is passed over to save a move" {
  expect outcomes("d1 r1 d2 r2 d3 u1", "d1 d2", "r9:any d9:any u9:any") == ["d9 r1 u9 r2 d3 u1"]
}

test "twelve places that can only be filled crosswise are all covered" {
  seats = numbers(13).map(i => "d{i} r{i}").join(" ")
  posted = numbers(13).map(i => if i < 6 { "d{i}" } else { "r{i}" }).join(" ")
  offers = numbers(12).map(i => if i < 6 { "r9{i}:d{i}" } else { "d9{i}:r{i}" }).join(" ")
  night = shortage_of(seats, posted, offers)
  expect night.best_plans().map(it => night.rank_of(it).uncovered) == [1]
}

// ## Against a search of every lineup, written from the ticket's words

// A lower rank is better. The lists say whether each posting and each offerer is left out.
data Rank { uncovered: Int, moves: Int, stays: List<Bool>, is_unused: List<Bool> }

Rank is Ordered

fn Shortage.rank_of(self, after: [Text?]) -> Rank {
  stays = @posted.map(seat => after[seat] == @seats[seat])
  Rank {
    uncovered: stays.count(it => it),
    moves: numbers(after.size).count(seat => after[seat] != @seats[seat] and not @posted.has(seat)),
    stays,
    is_unused: @reserve_ids.map(id => not after.has(id)),
  }
}

// Whether each of these places can have a different one of these reserves.
fn Shortage.can_match(self, places: [Size], reserves: [Size]) -> Bool {
  place = places.first() else return true
  reserves.any(reserve => {
    @offered_for[reserve].has(place)
      and @can_match(places[1..], reserves.filter(it => it != reserve))
  })
}

fn Shortage.is_allowed(self, after: [Text?]) -> Bool {
  unmixed_seat(after, @affiliations) is none
    and seats_nobody_twice(after)
    and @can_match(
      numbers(@posted.size).filter(place => not after.has(@seats[@posted[place]])),
      numbers(@reserve_ids.size).filter(reserve => after.has(@reserve_ids[reserve])),
    )
}

// Adds every allowed plan. Each place from `next` on is kept, or goes to a reserve or to a mover.
fn Shortage.add_lineups(self, so_far: [Text?], next: Size, edit found: List<List<Text?>>) {
  seat = @posted.get(next) else {
    if @is_allowed(so_far) { found.push(so_far) }
    return
  }

  @add_lineups(so_far, next + 1, edit found)
  for id in @reserve_ids {
    if so_far.has(id) { continue }
    var after: List<Text?> = so_far
    after[seat] = id
    @add_lineups(after, next + 1, edit found)
    for from, mover in @seats {
      if mover is none or so_far[from] != mover or @posted.has(from) or from / 2 == seat / 2 {
        continue
      }

      after.swap(seat, from)
      @add_lineups(after, next + 1, edit found)
      after.swap(seat, from)
    }
  }
}

// One affiliation is the commonest, so that it's often crowded.
fn drawn(seed: Int, tables: Size, posted_count: Size, reserve_count: Size) -> Shortage {
  var rng = random.new(seed)
  letters = ["dr", "dru", "drru", "drrrug"][rng.below(4)]
  var seats = List<Text>(), offers = List<Text>()
  while seats.size < tables * 2 {
    letter = Char(letters[rng.below(letters.size)])
    if seats.size % 2 == 1 and seats[seats.size - 1].starts_with("{letter}") { continue }
    seats.push(if rng.below(12) == 0 { "-" } else { "{letter}{seats.size}" })
  }

  var posted = seats.filter(id => id != "-")
  rng.shuffle(edit posted)
  posted.truncate(posted_count)
  for i in 0..reserve_count {
    places = if rng.below(4) == 0 { "any" } else { posted.filter(_ => rng.below(3) == 0).join(",") }
    offers.push("{Char(letters[rng.below(letters.size)])}{i + 900}:{places}")
  }

  shortage_of(seats.join(" "), posted.join(" "), offers.join(" "))
}

test "with up to six places, the lineups are the best of all that there are" {
  set_time_limit(3m)
  (tables, posted, reserves, nights) = each(
    (3, 2, 4, 900),
    (4, 3, 6, 900),
    (4, 4, 5, 400),
    (3, 5, 5, 300),
    (5, 6, 4, 100),
    (4, 6, 6, 40),
  )
  for seed in 0..nights {
    night = drawn(seed, tables, posted, reserves)
    var all = List<List<Text?>>()
    night.add_lineups(night.seats, 0, edit all)
    ranks = all.map(it => night.rank_of(it))
    still = ranks.filter(it => it.moves == 0).min() else panic("changing nothing is allowed")
    best = ranks.min() else never
    expected: List<Rank> = if best.uncovered < still.uncovered { [still, best] } else { [still] }

    found = night.best_plans()
    expect found.all(it => all.has(it))
    expect found.map(it => night.rank_of(it))
      == expected.filter(it => night.posted.size > 1 and it.uncovered < night.posted.size)
  }
}

test "with more, none is unsound, or leaves a place that an unused offer could cover directly" {
  set_time_limit(3m)
  (tables, posted, reserves) = each((5, 7, 6), (8, 9, 12), (14, 15, 8))
  for seed in 0..200 {
    night = drawn(seed, tables, posted, reserves)
    found = night.best_plans()
    ranks = found.map(it => night.rank_of(it))
    expect found.all(it => night.is_allowed(it)) and found.size <= 2
    if ranks is [still, moving] {
      expect still.moves == 0 and moving.moves > 0 and moving.uncovered < still.uncovered
    }

    // If no lineup is shown that moves nobody, the plan as it stands has to pass too.
    for after in found + if ranks.any(it => it.moves == 0) { [] } else { [night.seats] } {
      for reserve, id in night.reserve_ids {
        for place in night.offered_for[reserve] {
          seat = night.posted[place]
          expect after.has(id)
            or after[seat] != night.seats[seat]
            or not may_share(night.affiliations, id, after[across_from(seat)])
        }
      }
    }
  }
}
