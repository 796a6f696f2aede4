// Where a clerk chooses who sits in one seat.
import calls
import text_search
import widgets/combobox
import widgets/dialog
import ../../share/tables { across_from, table_of }
import ../../src/by_phone
import ../../src/roster { Person }
import ../../src/seats { Candidate }
import ./person_parts { PartyTag }

pub view SeatDialog(
  id: Text,
  plan: List<Person?>,
  seat: Size,
  is_published: Bool,
  posted_ids: List<Text>,
  on.close,
) {
  live candidates = Server.seats.candidates(id, seat)
  live occupant = plan.get(seat) else none
  live can_post = is_published and @occupant is some(counter) and not posted_ids.has(counter.id)
  live partner = plan.get(across_from(seat)) else none
  live table = table_of(seat)
  var search = ""
  live matches = (@candidates else []).filter(it => text_search.contains(it.person.name, @search))

  // Someone else's change to any seat stops a press that fills or empties this one. A press that
  // posts it is only stopped if this seat has changed hands.
  live plan_decision = calls.deciding_on(plan.map(person => person?.id))
  live occupant_decision = calls.deciding_on(@occupant?.id)

  action assign(volunteer_id: Text?) {
    skip if running

    // A slip here would mail someone to say that they needn't come.
    is_trade = volunteer_id is some(newcomer) and plan.any(person => person?.id == newcomer)
    if is_published and not is_trade and @occupant?.name is some(name) {
      detail = "They'll be told that they needn't come."
      if not await dialog.confirm("Release {name}?", detail, accept: "Release") { return }
    }

    await Server.seats.assign(id, @plan_decision.seen, seat, volunteer_id)
    on.close()
  }

  <dialog.Dialog aria-label="Choose a counter" class="seat-dialog" on.close={on.close()}>
    <div class="stack">
      <hgroup>
        <h2>
          if @occupant is some(counter) { "{counter.name}'s seat" } else { "An empty seat" }
          " at Table {@table}"
        </h2>
        if @partner is some(other) {
          <p>"Across from {other.name} " <PartyTag person={other}/></p>
        }
      </hgroup>
      <combobox.Combobox
        aria-label="Find a volunteer"
        placeholder="Find a volunteer"
        mode={:always_open}
        text={@search}
        options={@matches}
        disabled={@matches.filter(it => it.obstacle is not none)}
        on.input={@search = value}
        on.pick={assign(value.person.id)}
      >
        view row(candidate) { <CandidateRow candidate={candidate} table={@table}/> }
      </combobox.Combobox>
      if @candidates?.is_empty() == true {
        <p class="muted">"There's nobody else on the roster."</p>
      }
      <div class="row">
        // Say that the clerk opens a posted seat, and another clerk then gives it to a reserve.
        // This button shows up, and its next press has to be stopped. But `deciding_on` lets a
        // press through if the change is what first drew its button. So it's always drawn, and
        // hidden.
        <button
          hidden={not @can_post}
          on.click={
            await Server.by_phone.post(id, @occupant_decision.seen, seat, "")
            await on.close()
          }
        >
          "Post it for cover"
        </button>
        if @occupant is not none { <button on.click={assign(none)}>"Empty this seat"</button> }
        <button class="end" on.click={on.close()}>"Close"</button>
      </div>
    </div>
  </dialog.Dialog>
}

view CandidateRow(candidate: Candidate, table: Int) {
  <span class="candidate-name">{candidate.person.name}</span>
  <PartyTag person={candidate.person}/>
  <small class="candidate-note">
    match (candidate.obstacle, candidate.table) {
      (some(:seated_elsewhere), _) => "At another count"
      (some(:unmixed_table(at)), _) if at == table => "Same as the partner"
      (some(:unmixed_table(at)), _) => "A trade would unmix Table {at}"
      (none, _) if candidate.cannot_come => "Said they can't come"
      (none, some(from)) => "Trades from Table {from}"
      (none, none) => "Reserve"
    }
  </small>
}
