// The offers to cover any place, which the clerk sees whether or not one is posted.
import calls
import text_search
import widgets/combobox
import widgets/dialog
import ../../share/places { any_place }
import ../../src/board { AnyPlace, Caller }
import ../../src/by_phone
import ../../src/count { Details }
import ./person_parts { PartyTag }

pub view AnyPlaceOffers(count_id: Text, details: Details, reserves: AnyPlace) {
  live decision = calls.deciding_on(details)
  var is_recording = false

  <div class="card stack any-place-offers" tabindex="-1">
    <div class="posted-heading">
      <div>
        <h3>"Offers for any place"</h3>
        if reserves.offered.is_empty() {
          <p class="muted">"Nobody has offered to cover any place."</p>
        }
      </div>
      <button class="small" on.click={@is_recording = true}>"Record one by phone"</button>
    </div>
    if not reserves.offered.is_empty() {
      <ol class="calls">
        for reserve in reserves.offered {
          <li>
            <div><strong>{reserve.name}</strong><PartyTag person={reserve}/></div>
            <span class="phone">{reserve.phone}</span>
            <button
              class="small ghost"
              aria-label="Withdraw {reserve.name}'s offer for any place"
              on.click={await Server.by_phone.withdraw_offer(count_id, any_place, reserve.id)}
            >
              "Withdraw"
            </button>
          </li>
        }
      </ol>
    }
    if @is_recording {
      <CallerDialog
        callers={reserves.could_offer}
        on.pick={
          await Server.by_phone.offer(count_id, @decision.seen, any_place, value)
          @is_recording = false
        }
        on.close={@is_recording = false}
      />
    }
  </div>
}

view CallerDialog(callers: List<Caller>, on.pick: Text, on.close) {
  var search = ""
  live matches = callers.filter(it => text_search.contains(it.person.name, @search))

  <dialog.Dialog
    aria-label="Record an offer for any place"
    class="seat-dialog"
    on.close={on.close()}
  >
    <div class="stack">
      <h2>"Who will cover any place?"</h2>
      <combobox.Combobox
        aria-label="Find a reserve"
        placeholder="Find a reserve"
        mode={:always_open}
        text={@search}
        options={@matches}
        on.input={@search = value}
        on.pick={await on.pick(value.person.id)}
      >
        view row(caller) {
          <span class="candidate-name">{caller.person.name}</span>
          <PartyTag person={caller.person}/>
          <small class="candidate-note">
            if caller.cannot_come { "Said they can't come" } else { {caller.person.phone} }
          </small>
        }
      </combobox.Combobox>
      if callers.is_empty() {
        <p class="muted">"Everyone else has a seat, or has offered already."</p>
      }
      <div class="row"><button class="end" on.click={on.close()}>"Close"</button></div>
    </div>
  </dialog.Dialog>
}
