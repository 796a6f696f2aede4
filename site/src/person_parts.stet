// The pieces that show a volunteer to a clerk.
import ../../src/roster { Person }

pub view PartyTag(person: Person) {
  <span class="party-tag tint-{person.party_number % 6}">{person.affiliation}</span>
}
