// A proof that a volunteer's screen doesn't depend on anyone else's affiliation. Nothing calls
// this.
import server/backend { Now, User }
import server/private_rows { Private }
import ./agenda
import ./state { Affiliation, State }

type Outcome<T, E> = replied(T) | refused(E)

fn outcome<T, E>(call: fn() -> T fails E) -> Outcome<T, E> {
  :replied(call() catch refusal { return :refused(refusal) })
}

pub fn hides_affiliations(
  edit db: State,
  user: User,
  now: Now,
  other_id: Str,
  party_id: Text,
) -> ProofOnly<Bool> fails nothing {
  claim result

  if db.volunteers.find(it => it.account, user.id) is some((own_id, _)) and own_id == other_id {
    return proof_only(true)
  }

  before = outcome(() => agenda.mine(user, now, db))
  db.affiliations.put(other_id, Private(other_id, Affiliation { party_id }))
  after = outcome(() => agenda.mine(user, now, db))
  proof_only(identical(before, after))
}
