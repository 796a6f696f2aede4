// The reserves who haven't offered for a place, with those who'd fit it first.
import calls
import ../../src/board { Lead }
import ../../src/by_phone
import ../../src/count { Details }
import ./person_parts { FitBadge, PartyTag }

pub view PhoneList(count_id: Text, details: Details, counter_id: Text, leads: List<Lead>) {
  live decision = calls.deciding_on(details)
  var was_opened = false

  <details class="phone-list" on.toggle={@was_opened = true}>
    <summary>"Reserves to phone ({leads.size})"</summary>
    <ul class="calls">
      // Every posted place has this list, and drawing them all would hold up a large board.
      for lead in leads if @was_opened key lead.reserve.id {
        reserve = lead.reserve
        <li>
          <div><strong>{reserve.name}</strong><PartyTag person={reserve}/></div>
          <span class="phone">{reserve.phone}</span>
          <FitBadge fit={lead.fit}/>
          <button
            class="small"
            aria-label="{reserve.name} said yes"
            on.click={await Server.by_phone.offer(count_id, @decision.seen, counter_id, reserve.id)}
          >
            "Said yes"
          </button>
        </li>
      }
    </ul>
  </details>
}
