// One reserve's offer, with the tables as they'd be if the clerk accepted it.
import calls
import widgets/toasts
import ../../src/board { Offer }
import ../../src/by_phone
import ../../src/proposals { Pairing, Proposal }
import ./person_parts { FitBadge, PartyTag }

// An offer shows just its best move until the clerk has the others listed, and can then pick one.
pub type Moves = best_only | listed | picked(mover_id: Text)

pub view OfferRow(
  count_id: Text,
  counter: Pairing,
  offer: Offer,
  is_best: Bool,
  moves: Moves,
  on.change: Moves,
) {
  <li class="offer" tabindex="-1">
    <div class="offer-heading">
      <strong>{offer.reserve.name}</strong>
      <FitBadge fit={offer.fit}/>
      if not offer.is_by_name { <small class="muted">"Offered for any place"</small> }
    </div>
    if moves is :best_only {
      <Preview counter={counter} offer={offer} shown={offer.best}>
        <OtherMovesButton counter={counter} offer={offer} on.click={on.change(:listed)}/>
      </Preview>
      <OfferButtons
        count_id={count_id}
        counter={counter}
        offer={offer}
        shown={offer.best}
        is_best={is_best}
      />
    } else {
      <WithOtherMoves
        count_id={count_id}
        counter={counter}
        offer={offer}
        is_best={is_best}
        moves={moves}
        on.change={on.change(value)}
      />
    }
  </li>
}

// This is a view of its own so that the moves are only fetched once the clerk asks for them.
view WithOtherMoves(
  count_id: Text,
  counter: Pairing,
  offer: Offer,
  is_best: Bool,
  moves: Moves,
  on.change: Moves,
) {
  live fetched = Server.board.proposals(count_id, counter.person.id, offer.reserve.id)
  live proposals = @fetched else []
  live shown =
    @proposals.first_where(it => moves is :picked(id) and it.mover?.person.id == id) else offer.best

  <Preview counter={counter} offer={offer} shown={@shown}>
    if @proposals.size > 1 and @shown is some(chosen) {
      <MoverChoice proposals={@proposals} chosen={chosen} on.change={on.change(:picked(value))}/>
    } else {
      <OtherMovesButton counter={counter} offer={offer} on.click={on.change(:listed)}/>
    }
  </Preview>

  // The clerk's own pick starts the buttons afresh, so it doesn't stop their Accept.
  <OfferButtons
    key={moves}
    count_id={count_id}
    counter={counter}
    offer={offer}
    shown={@shown}
    is_best={is_best}
  />
}

// `shown` is none for an offer that can't be used.
view Preview(counter: Pairing, offer: Offer, shown: Proposal?, children: view()) {
  if shown is some(proposal) {
    <div class="outcome"><Outcomes proposal={proposal}/>children()</div>
  } else {
    <p class="muted">
      "{offer.reserve.affiliation}, like {counter.partner?.name else "the partner"}, and no single move keeps every table mixed."
    </p>
  }
}

view OtherMovesButton(counter: Pairing, offer: Offer, ...button) {
  if offer.has_other_moves {
    <button
      class="link other-moves"
      aria-label="Show other moves for {offer.reserve.name} to cover for {counter.person.name}"
      ...
    >
      "Show other moves"
    </button>
  }
}

pub view Outcomes(proposal: Proposal) {
  if proposal.mover is some(mover) {
    <Outcome pairing={mover} verb="moves from Table {proposal.reserve.table}"/>
  }
  <Outcome pairing={proposal.reserve} verb="joins"/>
}

view Outcome(pairing: Pairing, verb: Str) {
  <div class="pairing">
    <span class="tabletop">"Table {pairing.table}"</span>
    <div>
      <span class="newcomer"><b>{pairing.person.name}</b>" {verb}"</span>
      <PartyTag person={pairing.person}/>
    </div>
    <div>
      if pairing.partner is some(partner) {
        <span class="stays">"with {partner.name}"</span>
        <PartyTag person={partner}/>
      } else {
        <span class="stays muted">"with no partner yet"</span>
      }
    </div>
  </div>
}

view MoverChoice(proposals: [Proposal], chosen: Proposal, on.change: Text) {
  <label class="mover-choice">
    <span>"Who moves"</span>
    <select
      aria-label="Who moves for {chosen.reserve.person.name}"
      value={chosen.mover?.person.id else ""}
      on.change={on.change(value)}
    >
      for proposal in proposals key proposal.mover?.person.id else "" {
        mover = proposal.mover else continue
        <option value={mover.person.id}>
          "{mover.person.name}, Table {proposal.reserve.table}"
        </option>
      }
    </select>
  </label>
}

view OfferButtons(count_id: Text, counter: Pairing, offer: Offer, shown: Proposal?, is_best: Bool) {
  <div class="offer-buttons">
    if shown is some(proposal) {
      <AcceptButton count_id={count_id} counter={counter} proposal={proposal} is_best={is_best}/>
    }
    if offer.is_by_name {
      <button
        class="ghost"
        aria-label="Withdraw {offer.reserve.name}'s offer for {counter.person.name}"
        on.click={
          await Server.by_phone.withdraw_offer(count_id, counter.person.id, offer.reserve.id)
        }
      >
        "Withdraw"
      </button>
    }
  </div>
}

// If someone else's change alters the proposal, the next press is stopped so that the clerk can
// look again.
view AcceptButton(count_id: Text, counter: Pairing, proposal: Proposal, is_best: Bool) {
  live decision = calls.deciding_on(proposal)

  <button
    class.primary={is_best}
    aria-label="Accept {proposal.reserve.person.name} for {counter.person.name}"
    on.click={
      done = "{proposal.reserve.person.name} is covering for {counter.person.name}."
      await Server.board.accept(count_id, @decision.seen)
      toasts.show(done, kind: :success)
    }
  >
    "Accept"
  </button>
}
