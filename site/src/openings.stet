// The places that a reserve could offer to cover.
import calls
import icons { Icon }
import ../../share/places { any_place }
import ../../src/agenda { Opening, Sitting }
import ../../src/cover

pub view Openings(sitting: Sitting, openings: List<Opening>) {
  if openings.is_empty() {
    <p class="muted">"Nobody needs cover right now."</p>
  } else {
    <ul class="openings">
      for opening in openings { <OpeningRow sitting={sitting} opening={opening}/> }
    </ul>
  }
  <AnyPlace sitting={sitting}/>
}

view AnyPlace(sitting: Sitting) {
  live decision = calls.deciding_on(sitting.details)

  <div class="callout any-place" class.good={sitting.offers_any_place} tabindex="-1">
    <Icon name={if sitting.offers_any_place { icons.check } else { icons.users }}/>
    if sitting.offers_any_place {
      <div>
        <strong>"You've offered to cover any place"</strong>
        <p>
          "That includes places that are posted later. You aren't seated unless the clerk accepts."
        </p>
      </div>
      <button
        aria-label="Withdraw your offer to cover any place"
        on.click={await Server.cover.withdraw_offer(sitting.id, any_place)}
      >
        "Withdraw"
      </button>
    } else {
      <div>
        <strong>"Could you cover for anyone?"</strong>
        <p>"One offer counts for every place that's posted, now or later."</p>
      </div>
      <button on.click={await Server.cover.offer(sitting.id, @decision.seen, any_place)}>
        <Icon name={icons.hand}/>"Offer to cover any place"
      </button>
    }
  </div>
}

view OpeningRow(sitting: Sitting, opening: Opening) {
  live decision = calls.deciding_on(sitting.details)

  <li class="callout" class.good={opening.is_offered} tabindex="-1">
    <Icon name={if opening.is_offered { icons.check } else { icons.armchair }}/>
    <div>
      <strong>"{opening.name} can't come"</strong>
      if opening.is_offered {
        <p>"You've offered. You aren't seated unless the clerk accepts."</p>
      } else if sitting.offers_any_place {
        <p>"Your offer for any place includes this one."</p>
      } else {
        <p>"You may be seated at their table, or at another."</p>
      }
    </div>
    if opening.is_offered {
      <button
        aria-label="Withdraw your offer to cover for {opening.name}"
        on.click={await Server.cover.withdraw_offer(sitting.id, opening.counter_id)}
      >
        "Withdraw"
      </button>
    } else {
      <button
        class.primary={not sitting.offers_any_place}
        aria-label="Offer to cover for {opening.name}"
        on.click={await Server.cover.offer(sitting.id, @decision.seen, opening.counter_id)}
      >
        <Icon name={icons.hand}/>"Offer to cover"
      </button>
    }
  </li>
}
