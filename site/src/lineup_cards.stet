// The lineups that the board suggests, each with the tables as they'd be if the clerk accepted it.
import calls
import widgets/toasts
import ../../share/places { exact_up_to }
import ../../src/lineups { Lineup, Suggestions }
import ../../src/roster { Person }
import ./offer_row { Outcomes }

const number_words = [
  "zero", "one", "two", "three", "four", "five", "six", "seven", "eight", "nine",
]

pub view LineupCards(count_id: Text, suggestions: Suggestions) {
  if suggestions.may_fall_short {
    <p class="alert warning">
      "More than {number_words[exact_up_to]} places are posted, so there may be a better lineup than the board can find."
    </p>
  }

  // By position, so that a lineup which takes another's place on the screen stops the next press.
  for rank, lineup in suggestions.lineups key rank {
    <LineupCard count_id={count_id} lineup={lineup} is_first={rank == 0}/>
  }
}

view LineupCard(count_id: Text, lineup: Lineup, is_first: Bool) {
  live decision = calls.deciding_on(lineup.proposals)
  live moves = lineup.proposals.count(it => it.mover is not none)
  live moved = if @moves == 0 { "nobody" } else { @moves.with_noun("counter", "counters") }

  <div class="card stack lineup">
    <div>
      <h3>
        "Lineup: cover {lineup.released.size} of {lineup.released.size + lineup.uncovered.size} places, and move {@moved}"
      </h3>
      <p class="released">"Would release: {names(lineup.released)}"</p>
    </div>
    <div class="outcome">
      for proposal in lineup.proposals key proposal.counter_id { <Outcomes proposal={proposal}/> }
    </div>
    <div class="row">
      <p class="uncovered" class.warning={not lineup.uncovered.is_empty()}>
        if lineup.uncovered.is_empty() {
          "Every posted place is covered."
        } else {
          "Still uncovered: {names(lineup.uncovered)}"
        }
      </p>
      <button
        class="end"
        class.primary={is_first}
        aria-label="Accept the lineup that moves {@moved}"
        on.click={
          done =
            "The lineup is made, and covers {lineup.released.size.with_noun("place", "places")}."
          await Server.lineups.accept(count_id, @decision.seen)
          toasts.show(done, kind: :success)
        }
      >
        "Accept the lineup"
      </button>
    </div>
  </div>
}

fn names(people: [Person]) -> Text { people.map(it => it.name).join(", ") }
