// The pieces that show a volunteer to a clerk.
import ../../src/board { Fit }
import ../../src/roster { Person }

pub view PartyTag(person: Person) {
  <span class="party-tag tint-{person.party_number % 6}">{person.affiliation}</span>
}

pub view FitBadge(fit: Fit) {
  match fit {
    :direct => <span class="badge success">"Fits directly"</span>
    :with_move => <span class="badge warning">"Needs one move"</span>
    :unusable => <span class="badge">"Doesn't fit"</span>
  }
}
