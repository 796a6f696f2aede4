// The places that a reserve could offer to cover.
import calls
import icons { Icon }
import ../../src/agenda { Opening, Sitting }
import ../../src/cover

pub view Openings(sitting: Sitting, openings: List<Opening>) {
  if openings.is_empty() {
    <p class="muted">"Nobody needs cover right now."</p>
  } else {
    <ul class="openings">
      for opening in openings { <OpeningRow sitting={sitting} opening={opening}/> }
    </ul>
  }
}

view OpeningRow(sitting: Sitting, opening: Opening) {
  live decision = calls.deciding_on(sitting.details)

  <li class="callout" class.good={opening.is_offered} tabindex="-1">
    <Icon name={if opening.is_offered { icons.check } else { icons.armchair }}/>
    <div>
      <strong>"{opening.name} can't come"</strong>
      if opening.is_offered {
        <p>"You've offered. You aren't seated unless the clerk accepts."</p>
      } else {
        <p>"You may be seated at their table, or at another."</p>
      }
    </div>
    if opening.is_offered {
      <button
        aria-label="Withdraw your offer to cover for {opening.name}"
        on.click={await Server.cover.withdraw_offer(sitting.id, opening.counter_id)}
      >
        "Withdraw"
      </button>
    } else {
      <button
        class="primary"
        aria-label="Offer to cover for {opening.name}"
        on.click={await Server.cover.offer(sitting.id, @decision.seen, opening.counter_id)}
      >
        <Icon name={icons.hand}/>"Offer to cover"
      </button>
    }
  </li>
}
