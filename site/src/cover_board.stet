// The posted places of one count, where the clerk weighs the offers.
import widgets/dialog
import widgets/relative_time { RelativeTime }
import ../../src/board { AnyPlace, PostedPlace }
import ../../src/by_phone
import ../../src/count { Details }
import ../../src/lineups { Suggestions }
import ../../src/roster { Person }
import ./any_place_offers { AnyPlaceOffers }
import ./lineup_cards { LineupCards }
import ./offer_row { OfferRow }
import ./person_parts { PartyTag }
import ./phone_list { PhoneList }

pub view CoverBoard(
  count_id: Text,
  details: Details,
  places: List<PostedPlace>,
  suggestions: Suggestions,
  any_place: AnyPlace,
) {
  <section tabindex="-1">
    <hgroup>
      <h2>"Cover wanted"</h2>
      if places.is_empty() {
        <p>"Nobody has posted their place."</p>
      } else {
        <p>"Each counter stays responsible for their place until you accept an arrangement."</p>
      }
    </hgroup>
    <LineupCards count_id={count_id} suggestions={suggestions}/>
    for place in places key place.counter.person.id {
      <PlaceCard count_id={count_id} details={details} place={place}/>
    }
    <AnyPlaceOffers count_id={count_id} details={details} reserves={any_place}/>
  </section>
}

view PlaceCard(count_id: Text, details: Details, place: PostedPlace) {
  counter = place.counter

  <div class="card stack posted-place">
    <div class="posted-heading">
      <Posting place={place}/>
      <TakeBackButton count_id={count_id} counter={counter.person}/>
    </div>
    if place.offers.is_empty() {
      <p class="muted">"No offers yet."</p>
    } else {
      <ol class="offers">
        for rank, offer in place.offers key offer.reserve.id {
          <OfferRow count_id={count_id} counter={counter} offer={offer} is_best={rank == 0}/>
        }
      </ol>
    }
    if not place.leads.is_empty() {
      <PhoneList
        count_id={count_id}
        details={details}
        counter_id={counter.person.id}
        leads={place.leads}
      />
    }
  </div>
}

view Posting(place: PostedPlace) {
  counter = place.counter

  <div>
    <h3>"{counter.person.name} can't come"</h3>
    <p class="facts">
      <span class="posted-seat">
        if counter.partner is some(partner) {
          "Table {counter.table}, with {partner.name} "
          <PartyTag person={partner}/>
        } else {
          "Table {counter.table}, with no partner yet"
        }
      </span>
      <span>"Posted " <RelativeTime at={place.posted_at} is_past={true}/></span>
    </p>
    if not place.reason.is_blank() { <p class="reason">"“{place.reason}”"</p> }
  </div>
}

view TakeBackButton(count_id: Text, counter: Person) {
  <button
    class="small"
    aria-label="Take back the posting for {counter.name}"
    on.click={
      question = "Take back {counter.name}'s posting?"
      if await dialog.confirm(
        question,
        "Offers for just this place are dropped.",
        accept: "Take it back",
      ) {
        await Server.by_phone.take_back(count_id, counter.id)
      }
    }
  >
    "Take back the posting"
  </button>
}
