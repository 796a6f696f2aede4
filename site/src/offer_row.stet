// One reserve's offer, with the tables as they'd be if the clerk accepted it.
import calls
import widgets/toasts
import ../../src/board { Offer }
import ../../src/by_phone
import ../../src/proposals { Pairing, Proposal }
import ./person_parts { FitBadge, PartyTag }

// `mover_id` is none until the clerk asks for the other moves, and "" until they choose one.
pub view OfferRow(
  count_id: Text,
  counter: Pairing,
  offer: Offer,
  is_best: Bool,
  mover_id: Text?,
  on.choose: Text,
) {
  <li class="offer" tabindex="-1">
    <div class="offer-heading">
      <strong>{offer.reserve.name}</strong>
      <FitBadge fit={offer.fit}/>
      if not offer.is_by_name { <small class="muted">"Offered for any place"</small> }
    </div>
    if mover_id is some(id) {
      <WithOtherMoves
        count_id={count_id}
        counter={counter}
        offer={offer}
        is_best={is_best}
        mover_id={id}
        on.choose={on.choose(value)}
      />
    } else {
      <Arrangement
        count_id={count_id}
        counter={counter}
        offer={offer}
        is_best={is_best}
        on.choose={on.choose(value)}
      />
    }
  </li>
}

// This is a view of its own so that the moves are only fetched once the clerk asks for them.
view WithOtherMoves(
  count_id: Text,
  counter: Pairing,
  offer: Offer,
  is_best: Bool,
  mover_id: Text,
  on.choose: Text,
) {
  live moves = Server.board.proposals(count_id, counter.person.id, offer.reserve.id)

  <Arrangement
    count_id={count_id}
    counter={counter}
    offer={offer}
    is_best={is_best}
    moves={@moves else []}
    mover_id={mover_id}
    on.choose={on.choose(value)}
  />
}

view Arrangement(
  count_id: Text,
  counter: Pairing,
  offer: Offer,
  is_best: Bool,
  moves: [Proposal] = [],
  mover_id: Text = "",
  on.choose: Text,
) {
  live chosen = moves.first_where(it => it.mover?.person.id == mover_id) else offer.best

  if @chosen is some(proposal) {
    <div class="outcome">
      <Outcomes proposal={proposal}/>
      if moves.size > 1 {
        <MoverChoice moves={moves} chosen={proposal} on.change={on.choose(value)}/>
      } else if offer.has_other_moves {
        <button
          class="link other-moves"
          aria-label="Show other moves for {offer.reserve.name} to cover for {counter.person.name}"
          on.click={on.choose("")}
        >
          "Show other moves"
        </button>
      }
    </div>
  } else {
    <p class="muted">
      "{offer.reserve.affiliation}, like {counter.partner?.name else "the partner"}, and no single move keeps every table mixed."
    </p>
  }
  <div class="offer-buttons">
    if @chosen is some(proposal) {
      <AcceptButton
        key={mover_id}
        count_id={count_id}
        counter={counter}
        proposal={proposal}
        is_best={is_best}
      />
    }
    if offer.is_by_name {
      <button
        class="ghost"
        aria-label="Withdraw {offer.reserve.name}'s offer for {counter.person.name}"
        on.click={
          await Server.by_phone.withdraw_offer(count_id, counter.person.id, offer.reserve.id)
        }
      >
        "Withdraw"
      </button>
    }
  </div>
}

pub view Outcomes(proposal: Proposal) {
  if proposal.mover is some(mover) {
    <Outcome pairing={mover} verb="moves from Table {proposal.reserve.table}"/>
  }
  <Outcome pairing={proposal.reserve} verb="joins"/>
}

view Outcome(pairing: Pairing, verb: Str) {
  <div class="pairing">
    <span class="tabletop">"Table {pairing.table}"</span>
    <div>
      <span class="newcomer"><b>{pairing.person.name}</b>" {verb}"</span>
      <PartyTag person={pairing.person}/>
    </div>
    <div>
      if pairing.partner is some(partner) {
        <span class="stays">"with {partner.name}"</span>
        <PartyTag person={partner}/>
      } else {
        <span class="stays muted">"with no partner yet"</span>
      }
    </div>
  </div>
}

view MoverChoice(moves: [Proposal], chosen: Proposal, on.change: Text) {
  <label class="mover-choice">
    <span>"Who moves"</span>
    <select
      aria-label="Who moves for {chosen.reserve.person.name}"
      value={chosen.mover?.person.id else ""}
      on.change={on.change(value)}
    >
      for proposal in moves key proposal.mover?.person.id else "" {
        mover = proposal.mover else continue
        <option value={mover.person.id}>
          "{mover.person.name}, Table {proposal.reserve.table}"
        </option>
      }
    </select>
  </label>
}

// If someone else's change alters the proposal, the next press is stopped so that the clerk can
// look again. Their own choice of a mover gives this a new key, and so stops nothing.
view AcceptButton(count_id: Text, counter: Pairing, proposal: Proposal, is_best: Bool) {
  live decision = calls.deciding_on(proposal)

  <button
    class.primary={is_best}
    aria-label="Accept {proposal.reserve.person.name} for {counter.person.name}"
    on.click={
      done = "{proposal.reserve.person.name} is covering for {counter.person.name}."
      await Server.board.accept(count_id, @decision.seen)
      toasts.show(done, kind: :success)
    }
  >
    "Accept"
  </button>
}
