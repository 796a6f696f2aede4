// A slow, plain model of the whole board, written from NOTES.md. It goes by names, and shares no
// code with the server. busy_week.tests compares the two.

// Times are in hours from the start of February 28, so that `from / 24` is the day in March.
pub data Slot { from: Int, until: Int }

fn Slot.overlaps(self, other: Slot) -> Bool { @from < other.until and other.from < @until }

fn Slot.goes_beyond(self, other: Slot) -> Bool {
  for hour in @from..@until {
    if not (other.from <= hour < other.until) { return true }
  }

  @from / 24 != other.from / 24
}

pub type Stage = draft | published | canceled

// `seats` has "-" for an empty one. `posted` and `offers`, which has (counter, reserve), are in the
// order that they were made. An offer for any place has "any" for its counter. `fresh_offers` has
// those that were made since the time or the venue last changed.
pub data Sitting {
  slot: Slot,
  stage: Stage,
  seats: List<Text>,
  posted: List<Text> = [],
  offers: List<(Text, Text)> = [],
  excused: List<Text> = [],
  venue: Text = "Town Hall",
  fresh_offers: List<(Text, Text)> = [],
}

// An Accept that can be undone. `without` is its count as it would be by now if that had never been
// made. Accepts are numbered from 1.
pub data Latest { number: Int, at: Int, without: Sitting, has_count_moved: Bool = false }

// `parties` has each person's affiliation, in the order that they joined the roster. `latest` goes
// by a count's position in `sittings`. `untold` has those who are still to hear at each, and
// whether that has to include a new time or venue.
pub data Model {
  now: Int,
  parties: Map<Text, Text>,
  sittings: List<Sitting> = [],
  retired: List<Text> = [],
  accepts_made: Int = 0,
  latest: Map<Size, Latest> = Map(),
  untold: Map<(Size, Text), Bool> = Map(),
}

// ## The rules

fn Model.is_open(self, sitting: Sitting) -> Bool {
  sitting.stage is :draft or (sitting.stage is :published and @now < sitting.slot.until)
}

fn Model.is_mixed(self, seats: [Text]) -> Bool {
  seats.chunks(2).all(pair => pair.has("-") or @parties.get(pair[0]) != @parties.get(pair[1]))
}

// How many seats someone has during these hours.
fn Model.seats_held(self, name: Str, slot: Slot) -> Int {
  during = @sittings.filter(it => @is_open(it) and it.slot.overlaps(slot))
  during.sum(it => it.seats.count(occupant => occupant == name))
}

fn Model.is_acceptable(self) -> Bool {
  @sittings.filter(it => @is_open(it)).all(sitting => {
    @is_mixed(sitting.seats) and sitting.seats.all(name => {
      name == "-" or (@seats_held(name, sitting.slot) == 1 and not @retired.has(name))
    })
  })
}

// Whether they've said that they can't come at some time during these hours.
fn Model.is_away(self, name: Str, slot: Slot) -> Bool {
  @sittings.any(it => it.slot.overlaps(slot) and (it.posted + it.excused).has(name))
}

pub fn Model.free_reserves(self, sitting: Sitting) -> List<Text> {
  @parties.keys().filter(name => {
    @seats_held(name, sitting.slot) == 0
      and not @retired.has(name)
      and not @is_away(name, sitting.slot)
  })
}

// ## What people do

// One released seat of a lineup. `text` has the tables and the partners that the clerk saw.
pub data Swap { counter: Text, reserve: Text, mover: Text?, text: Text }

pub type Request =
  | post(at: Size, counter: Text)
  | take_back(at: Size, counter: Text)
  | offer(at: Size, counter: Text, reserve: Text)
  | withdraw(at: Size, counter: Text, reserve: Text)
  | accept(at: Size, shown: Text)
  | accept_lineup(at: Size, shown: List<Swap>)
  | undo(at: Size, accept_number: Int)
  | assign(at: Size, seat: Size, name: Text)
  | reschedule(at: Size, slot: Slot)
  | relocate(at: Size, venue: Text)
  | tell(at: Size, name: Text)
  | publish(at: Size)
  | cancel(at: Size)
  | correct(name: Text, party: Text)
  | retire(name: Text)
  | bring_back(name: Text)

pub type Refusal = invalid | not_found

// A request that's refused changes nothing.
pub fn Model.answer(edit self, request: Request) -> Refusal? {
  var changed = copy self
  changed.apply(request) catch refusal { return refusal }
  if not changed.is_acceptable() { return :invalid }
  for at in 0..@sittings.size { changed.note_news(self, at, request is :undo(_, _)) }
  self = changed
  none
}

fn insist(condition: Bool) {
  if not condition { fail Refusal.invalid }
}

fn Model.open(self, at: Size) -> Sitting {
  insist(@is_open(@sittings[at]))
  @sittings[at]
}

fn Model.published(self, at: Size) -> Sitting {
  if @sittings[at].stage is :draft { fail Refusal.not_found }
  @open(at)
}

// Changes a count, and what Undo would bring back there.
fn Model.change(edit self, at: Size, make_edit: fn(edit Sitting)) {
  make_edit(edit @sittings[at])
  if edit @latest.get(at) is some(latest) { make_edit(edit latest.without) }
}

fn Model.apply(edit self, request: Request) {
  match request {
    :post(at, counter) => @post(at, counter)
    :take_back(at, counter) => {
      insist(@published(at).seats.has(counter))
      @change(at, sitting => {
        sitting.posted.retain(it => it != counter)
        sitting.offers.retain(it => it.0 != counter)
      })
    }
    :offer(at, counter, reserve) => @offer(at, counter, reserve)
    :withdraw(at, counter, reserve) => {
      insist(not @published(at).seats.has(reserve))
      @change(at, sitting => sitting.offers.retain(it => it != (counter, reserve)))
    }
    :accept(at, shown) => @accept(at, shown)
    :accept_lineup(at, shown) => @accept_lineup(at, shown)
    :undo(at, accept_number) => @undo(at, accept_number)
    :assign(at, seat, name) => @assign(at, seat, name)
    :reschedule(at, slot) => @reschedule(at, slot)
    :relocate(at, venue) => {
      _ = @open(at)
      @change(at, sitting => sitting.venue = venue)
    }
    :tell(at, name) => _ = @untold.swap_remove((at, name))
    :publish(at) => {
      insist(@open(at).slot.until > @now)
      @sittings[at].stage = :published
    }
    :cancel(at) => @sittings[at] = Sitting { ..@published(at), stage: :canceled }
    :correct(name, party) => @parties[name] = party
    :retire(name) => {
      @retired.push(name)
      for at in 0..@sittings.size { @end_offers(at, name) }
    }
    :bring_back(name) => @retired.retain(it => it != name)
  }
}

fn Model.post(edit self, at: Size, counter: Text) {
  sitting = @published(at)
  insist(sitting.seats.has(counter) and not sitting.posted.has(counter))
  @change(at, it => it.posted.push(counter))
  @end_offers_during(sitting.slot, counter)
  if @latest.get(at) is some(latest)
      and latest.without.seats.find(counter) != sitting.seats.find(counter) {
    _ = @latest.swap_remove(at)
  }
}

fn Model.end_offers(edit self, at: Size, reserve: Str) {
  @change(at, sitting => sitting.offers.retain(it => it.1 != reserve))
}

fn Model.end_offers_during(edit self, slot: Slot, reserve: Str) {
  for at in 0..@sittings.size {
    if @sittings[at].slot.overlaps(slot) { @end_offers(at, reserve) }
  }
}

fn Model.offer(edit self, at: Size, counter: Text, reserve: Text) {
  insist(not @retired.has(reserve))
  sitting = @published(at)
  insist(
    (counter == "any" or sitting.posted.has(counter)) and @seats_held(reserve, sitting.slot) == 0
  )
  if not sitting.offers.has((counter, reserve)) {
    @change(at, it => {
      it.offers.push((counter, reserve))
      it.fresh_offers.push((counter, reserve))
    })
  }
}

// An arrangement is accepted if the board would show it now, word for word.
fn Model.accept(edit self, at: Size, shown: Str) {
  sitting = @published(at)
  on_offer = sitting.posted.flat_map(counter => {
    @standing(sitting, counter).flat_map(reserve => @ways(sitting, counter, reserve))
  })

  chosen = on_offer.first_where(way => way.text == shown) else fail Refusal.invalid
  @accept_seats(at, chosen.seats)
}

fn Model.accept_lineup(edit self, at: Size, shown: [Swap]) {
  sitting = @published(at)
  insist(sitting.can_match(shown.map(it => it.counter), shown.map(it => it.reserve)))
  var seats = copy sitting.seats
  for swap in shown {
    insist(sitting.posted.has(swap.counter) and @seats_held(swap.reserve, sitting.slot) == 0)
    place = seats.find(swap.counter) else panic("they're seated")
    seats[place] = swap.reserve
    if swap.mover is some(mover) {
      insist(not sitting.posted.has(mover))
      seats.swap(place, seats.find(mover) else fail Refusal.invalid)
    }
  }

  for swap in shown {
    pairings = [some(swap.reserve), swap.mover].filter_map(name => {
      seat = try seats.find(try name)
      some("{seats[seat]} at {seat / 2 + 1} with {seats[seat ^ 1]}")
    })

    insist(pairings.join(", moving ") == swap.text)
  }

  @accept_seats(at, seats)
}

fn Model.accept_seats(edit self, at: Size, seats: List<Text>) {
  @accepts_made += 1
  @latest[at] = Latest { number: @accepts_made, at: @now, without: @sittings[at] }
  @sittings[at].reseat(seats)
}

fn Model.undoable(self, at: Size) -> Latest? {
  latest = try @latest.get(at)
  if @is_open(@sittings[at]) and @now < latest.at + 1 { latest } else { none }
}

fn Model.undo(edit self, at: Size, accept_number: Int) {
  sitting = @published(at)
  latest = @undoable(at) else fail Refusal.invalid
  insist(latest.number == accept_number)
  _ = @latest.swap_remove(at)
  @sittings[at] = latest.without
  for name in latest.without.seats {
    if name != "-" and not sitting.seats.has(name) { @end_offers_during(sitting.slot, name) }
  }
}

// Whether each of these counters can have a different one of these reserves, who has offered.
fn Sitting.can_match(self, counters: [Text], reserves: [Text]) -> Bool {
  counter = counters.first() else return true
  reserves.any(reserve => {
    (@offers.has((counter, reserve)) or @offers.has(("any", reserve)))
      and @can_match(counters[1..], reserves.filter(it => it != reserve))
  })
}

fn Model.assign(edit self, at: Size, seat: Size, name: Text) {
  var seats = @open(at).seats
  if name != "-" and seats.find(name) is some(from) { seats[from] = seats[seat] }
  seats[seat] = name
  if seats != @sittings[at].seats { _ = @latest.swap_remove(at) }
  @sittings[at].reseat(seats)
}

fn Model.reschedule(edit self, at: Size, slot: Slot) {
  was = @open(at).slot
  insist(slot.until > @now)
  @change(at, sitting => {
    sitting.slot = slot
    if slot.goes_beyond(was) { sitting.offers = [] }
    if was.from / 24 != slot.from / 24 { sitting.excused = [] }
  })
}

fn Sitting.reseat(edit self, seats: List<Text>) {
  posted = @posted.filter(name => seats.has(name))
  @excused = (@excused + @posted).filter(name => not seats.has(name))
  @offers.retain(
    ((counter, reserve)) => (counter == "any" or posted.has(counter)) and not seats.has(reserve)
  )
  @posted = posted
  @seats = seats
}

// ## Who is still to hear

fn Sitting.table_for(self, name: Str) -> Int? {
  if @stage is :published { (try @seats.find(name)) / 2 } else { none }
}

// `before` is the model as it was before the request.
fn Model.note_news(edit self, before: Model, at: Size, is_undo: Bool) {
  (was, sitting) = (before.sittings[at], copy @sittings[at])
  has_moved = was.stage is :published and (was.slot, was.venue) != (sitting.slot, sitting.venue)
  if has_moved {
    @change(at, it => it.fresh_offers = [])
    if edit @latest.get(at) is some(latest) { latest.has_count_moved = true }
  }

  for name in before.parties.keys() {
    (is_reseated, is_expected) =
      (was.table_for(name) != sitting.table_for(name), sitting.table_for(name) is not none)
    if is_reseated { _ = @untold.get_or_insert((at, name), false) }
    offers = was.offers.filter(it => it.1 == name)
    is_behind = if is_undo {
      before.latest.get(at)?.has_count_moved == true
    } else {
      not offers.is_empty() and not offers.any(it => was.fresh_offers.has(it))
    }

    if (has_moved and (is_expected or @untold.has((at, name))))
        or (is_reseated and is_expected and is_behind) {
      @untold[(at, name)] = true
    }
  }
}

// Whether their notice warns of a new time or venue. Returns none if they have no notice.
pub fn Model.warning(self, at: Size, name: Text) -> Bool? {
  if @sittings[at].slot.until <= @now { return none }
  (try @untold.get((at, name))) and @sittings[at].table_for(name) is not none
}

// ## What the clerk sees

// One way to use an offer, with the seats that it leads to.
data Way { text: Text, seats: List<Text>, is_move: Bool }

fn Model.pairing(self, seats: [Text], seat: Size) -> Text {
  (name, partner) = (seats[seat], seats[seat ^ 1])
  "{name} {@parties.get(name) else ""} at {seat / 2 + 1} with {partner} {@parties.get(partner) else ""}"
}

// Tries the reserve in the counter's seat, and then trades them with everyone else, working outward
// from that table.
fn Model.ways(self, sitting: Sitting, counter: Str, reserve: Str) -> List<Way> {
  place = sitting.seats.find(counter) else panic("they're seated")
  var direct = copy sitting.seats
  direct[place] = reserve
  if @is_mixed(direct) {
    return [Way { text: "for {counter}, {@pairing(direct, place)}", seats: direct, is_move: false }]
  }

  var moves = List<Way>()
  for distance in 1..direct.size {
    for seat, mover in direct {
      if (seat / 2 - place / 2).abs() != distance { continue }
      var seats = copy direct
      seats.swap(place, seat)
      if mover != "-" and not sitting.posted.has(mover) and @is_mixed(seats) {
        text = "for {counter}, {@pairing(seats, seat)}, moving {@pairing(seats, place)}"
        moves.push(Way { text, seats, is_move: true })
      }
    }
  }

  moves
}

pub fn Model.needs_a_move(self, sitting: Sitting, counter: Str, reserve: Str) -> Bool {
  counter != "-" and @ways(sitting, counter, reserve).any(way => way.is_move)
}

fn Model.standing(self, sitting: Sitting, counter: Str) -> List<Text> {
  reserves = sitting.offers.filter(it => it.0 == counter or it.0 == "any").map(it => it.1)
  Set.of(reserves).keys().filter(name => @seats_held(name, sitting.slot) == 0)
}

// Returns each reserve with how they fit, best first.
fn Model.ranked(self, sitting: Sitting, counter: Str, reserves: [Text]) -> List<(Text, Text)> {
  fits: List<(Text, Text)> = reserves.map(reserve => {
    match @ways(sitting, counter, reserve).first()?.is_move {
      some(false) => (reserve, "direct")
      some(true) => (reserve, "with_move")
      none => (reserve, "unusable")
    }
  })

  ["direct", "with_move", "unusable"].flat_map(fit => fits.filter(it => it.1 == fit))
}

pub fn Model.board(self, sitting: Sitting) -> List<Text> {
  if not @is_open(sitting) { return [] }
  var lines = List<Text>()
  for counter in sitting.posted {
    lines.push("posted {@pairing(sitting.seats, sitting.seats.find(counter) else panic("seated"))}")
    offered = @standing(sitting, counter)
    for (reserve, fit) in @ranked(sitting, counter, offered) {
      lines.push("offer {reserve} {fit}, by name {sitting.offers.has((counter, reserve))}")
      lines.extend(@ways(sitting, counter, reserve).map(way => way.text))
    }

    to_phone = @free_reserves(sitting).filter(name => not offered.has(name))
    for (reserve, fit) in @ranked(sitting, counter, to_phone) { lines.push("lead {reserve} {fit}") }
  }

  lines + @standing(sitting, "any").map(reserve => "any place {reserve}")
}

// Whom Undo would put back, and then who would be a reserve again. It's empty if there's no Undo.
pub fn Model.undo_lines(self, at: Size) -> List<Text> {
  (was, seats) = ((@undoable(at) else return []).without.seats, @sittings[at].seats)
  var lines = List<Text>()
  for seat, name in was {
    if seats[seat] != name {
      lines.push("{name} at {seat / 2 + 1}, released {not seats.has(name)}")
    }
  }

  lines + seats.filter(name => not was.has(name))
}

// Every seating that the places from `next` on could lead to, mixed or not.
fn Sitting.seatings(self, so_far: [Text], next: Size, reserves: [Text]) -> List<List<Text>> {
  counter = @posted.get(next) else return [so_far]
  place = so_far.find(counter) else panic("they're seated")
  var found = @seatings(so_far, next + 1, reserves)
  for reserve in reserves.filter(it => not so_far.has(it)) {
    for from, name in @seats {
      can_move =
        name != "-" and so_far[from] == name and not @posted.has(name) and from / 2 != place / 2
      if from != place and not can_move { continue }
      var seats: List<Text> = so_far
      seats[place] = reserve
      seats.swap(place, from)
      found.append(@seatings(seats, next + 1, reserves))
    }
  }

  found
}

// The best lineups, as far as the rules settle them. That leaves out who sits where.
pub fn Model.lineups(self, sitting: Sitting) -> List<Text> {
  if not @is_open(sitting) or sitting.posted.size < 2 { return [] }
  reserves =
    Set.of(sitting.offers.map(it => it.1)).keys().filter(it => @seats_held(it, sitting.slot) == 0)
  mixed = sitting.seatings(sitting.seats, 0, reserves).filter(seats => @is_mixed(seats))
  ranked = mixed.filter_map(seats => {
    (released, used) =
      (sitting.posted.filter(it => not seats.has(it)), reserves.filter(it => seats.has(it)))
    if not sitting.can_match(released, used) { return none }
    moves = sitting.seats.count(it => seats.has(it) and seats.find(it) != sitting.seats.find(it))
    ties = (sitting.posted.map(it => seats.has(it)), reserves.map(it => not seats.has(it)))
    some(
      (
        -released.size,
        moves,
        ties,
        "{used.sorted().join(" ")} for {released.join(" ")}, with {moves} moves",
      )
    )
  })

  best = ranked.min() else panic("changing nothing is allowed")
  still = ranked.filter(it => it.1 == 0).min() else never
  (if still.0 < 0 { [still.3] } else { List<Text>() })
    + (if best.0 < still.0 { [best.3] } else { List<Text>() })
}

// ## What a volunteer sees

// Returns none for a count that isn't on their screen.
pub fn Model.part(self, sitting: Sitting, name: Str) -> Text? {
  if sitting.stage is :draft or sitting.slot.until <= @now { return none }
  if sitting.stage is :canceled { return "canceled" }
  if sitting.seats.find(name) is some(seat) {
    return "at {seat / 2 + 1} with {sitting.seats[seat ^ 1]}, posted {sitting.posted.has(name)}"
  }

  if @seats_held(name, sitting.slot) > 0 { return "elsewhere" }
  openings = sitting.posted.sorted().map(it => "{it} {sitting.offers.has((it, name))}")
  "{if @is_away(name, sitting.slot) { "excused" } else { "reserve" }}: {openings.join(", ")}"
}

// ## Who is mailed

// Whether a count's new time calls for asking this volunteer again. `was` is that count beforehand.
pub fn Model.asks_again(self, was: Sitting, sitting: Sitting, name: Text) -> Bool {
  if not sitting.slot.goes_beyond(was.slot) { return false }
  if sitting.posted.is_empty() { return was.offers.has(("any", name)) }
  @free_reserves(sitting).has(name) or was.offers.any(it => it.1 == name)
}
