// The posted places of one count, where the clerk weighs the offers.
import widgets/dialog
import widgets/relative_time { RelativeTime }
import ../../src/board { AnyPlace, Offer, PostedPlace }
import ../../src/by_phone
import ../../src/count { Details }
import ../../src/lineups { Suggestions }
import ../../src/roster { Person }
import ../../src/undoing { Undo }
import ./any_place_offers { AnyPlaceOffers }
import ./lineup_cards { LineupCards }
import ./offer_row { Moves, OfferRow }
import ./person_parts { PartyTag }
import ./phone_list { PhoneList }
import ./undo_banner { UndoBanner }

// A board with more offers than this draws only those that are near the screen. An offer for any
// place is in every place's list, so there can be thousands.
const most_drawn_at_once = 300

pub view CoverBoard(
  count_id: Text,
  details: Details,
  places: List<PostedPlace>,
  suggestions: Suggestions,
  any_place: AnyPlace,
  undo: Undo?,
) {
  live is_large = places.sum(place => place.offers.size) > most_drawn_at_once

  <section tabindex="-1">
    <hgroup>
      <h2>"Cover wanted"</h2>
      if places.is_empty() {
        <p>"Nobody has posted their place."</p>
      } else {
        <p>"Each counter stays responsible for their place until you accept an arrangement."</p>
      }
    </hgroup>
    if undo is some(offered) { <UndoBanner count_id={count_id} undo={offered}/> }
    <LineupCards count_id={count_id} suggestions={suggestions}/>
    for place in places key place.counter.person.id {
      <PlaceCard count_id={count_id} details={details} place={place} is_on_large_board={@is_large}/>
    }
    <AnyPlaceOffers count_id={count_id} details={details} reserves={any_place}/>
  </section>
}

view PlaceCard(count_id: Text, details: Details, place: PostedPlace, is_on_large_board: Bool) {
  // By reserve. A row can't keep its own, since it may stop being drawn.
  var moves = Map<Text, Moves>()
  counter = place.counter

  <div class="card stack posted-place">
    <div class="posted-heading">
      <Posting place={place}/>
      <TakeBackButton count_id={count_id} counter={counter.person}/>
    </div>
    if place.offers.is_empty() {
      <p class="muted">"No offers yet."</p>
    } else {
      <OfferList offers={place.offers} is_on_large_board={is_on_large_board}>
        view row(rank, offer) {
          <OfferRow
            count_id={count_id}
            counter={counter}
            offer={offer}
            is_best={rank == 0}
            moves={@moves.get(offer.reserve.id) else :best_only}
            on.change={@moves[offer.reserve.id] = value}
          />
        }
      </OfferList>
    }
    if not place.leads.is_empty() {
      <PhoneList
        count_id={count_id}
        details={details}
        counter_id={counter.person.id}
        leads={place.leads}
      />
    }
  </div>
}

view OfferList(offers: List<Offer>, is_on_large_board: Bool, row: view(Int, Offer)) {
  <ol class="offers">
    if is_on_large_board {
      for rank, offer in offers key offer.reserve.id row_height 110 { row(rank, offer) }
    } else {
      for rank, offer in offers key offer.reserve.id { row(rank, offer) }
    }
  </ol>
}

view Posting(place: PostedPlace) {
  counter = place.counter

  <div>
    <h3>"{counter.person.name} can't come"</h3>
    <p class="facts">
      <span class="posted-seat">
        if counter.partner is some(partner) {
          "Table {counter.table}, with {partner.name} "
          <PartyTag person={partner}/>
        } else {
          "Table {counter.table}, with no partner yet"
        }
      </span>
      <span>"Posted " <RelativeTime at={place.posted_at} is_past={true}/></span>
    </p>
    if not place.reason.is_blank() { <p class="reason">"“{place.reason}”"</p> }
  </div>
}

view TakeBackButton(count_id: Text, counter: Person) {
  <button
    class="small"
    aria-label="Take back the posting for {counter.name}"
    on.click={
      question = "Take back {counter.name}'s posting?"
      if await dialog.confirm(
        question,
        "Offers for just this place are dropped.",
        accept: "Take it back",
      ) {
        await Server.by_phone.take_back(count_id, counter.id)
      }
    }
  >
    "Take back the posting"
  </button>
}
