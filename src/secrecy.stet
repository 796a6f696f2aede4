// Proofs that nothing a volunteer is sent depends on anyone else's affiliation. Each makes one call
// twice, with different affiliations, and compares what comes of it. Nothing calls these. When you
// add an export that a volunteer can use, add a proof for it here.
import calls { Seen }
import server/backend { Now, Tx, User }
import server/private_rows { Private }
import server/store
import ./account
import ./agenda
import ./count { Note }
import ./cover
import ./letters { Letter }
import ./notices { News }
import ./state { Affiliation, State }

type Outcome<T, E> = replied(T) | refused(E)

fn outcome<T, E>(call: fn() -> T fails E) -> Outcome<T, E> {
  :replied(call() catch refusal { return :refused(refusal) })
}

// Any affiliations at all, to put in place of the saved ones.
type Others = store.Table<Text, Private<Affiliation>>

fn with_others(db: State, others: Others) -> State {
  State { ..copy db, affiliations: copy others }
}

// ## What they read

pub fn agenda_hides_affiliations(
  edit db: State,
  user: User,
  now: Now,
  other_id: Str,
  party_id: Text,
) -> ProofOnly<Bool> fails nothing {
  claim result

  if db.volunteers.find(it => it.account, user.id) is some((own_id, _)) and own_id == other_id {
    return proof_only(true)
  }

  before = outcome(() => agenda.mine(user, now, db))
  db.affiliations.put(other_id, Private(other_id, Affiliation { party_id }))
  after = outcome(() => agenda.mine(user, now, db))
  proof_only(identical(before, after))
}

pub fn own_account_hides_affiliations(db: State, others: Others, user: User) -> ProofOnly<Bool>
    fails nothing {
  claim result

  one = outcome(() => account.me(user, db))
  other = outcome(() => account.me(user, with_others(db, others)))
  proof_only(identical(one, other))
}

// This covers whether a letter is still sent, as well as what it says.
pub fn wording_hides_affiliations(
  db: State,
  others: Others,
  letter: Letter,
  now: Moment,
) -> ProofOnly<Bool> fails nothing {
  claim result

  one = letters.wording(db, letter, now)
  other = letters.wording(with_others(db, others), letter, now)
  proof_only(identical(one, other))
}

// ## What they write
// Each write is refused in the same words, or else saves the same rows, so that no later reply can
// differ either. Who is mailed is claimed where the letters are queued.

// The rows that a write would leave, apart from the affiliations, which a volunteer can't change.
inline fn saved_by<E>(
  take db: State,
  take tx: Tx,
  write: fn(edit State, edit Tx) fails E,
) -> Outcome<State, E> {
  var changed = db, changed_tx = tx

  // allow(lost-edit): this is a dry run.
  write(edit changed, edit changed_tx) catch refusal { return :refused(refusal) }
  changed.affiliations = store.Table()
  :replied(changed)
}

inline fn ignores_affiliations<E>(
  db: State,
  tx: Tx,
  others: Others,
  write: fn(edit State, edit Tx) fails E,
) -> ProofOnly<Bool> {
  one = saved_by(copy db, copy tx, write)
  other = saved_by(with_others(db, others), copy tx, write)
  proof_only(identical(one, other))
}

pub fn posting_hides_affiliations(
  saved: State,
  start: Tx,
  others: Others,
  user: User,
  count_id: Text,
  reason: Note,
) -> ProofOnly<Bool> fails nothing {
  claim result

  ignores_affiliations(
    saved,
    start,
    others,
    (db, tx) => cover.post(user, edit db, edit tx, count_id, reason),
  )
}

pub fn taking_back_hides_affiliations(
  saved: State,
  start: Tx,
  others: Others,
  user: User,
  count_id: Text,
) -> ProofOnly<Bool> fails nothing {
  claim result

  ignores_affiliations(
    saved,
    start,
    others,
    (db, tx) => cover.take_back(user, edit db, edit tx, count_id),
  )
}

pub fn offering_hides_affiliations(
  saved: State,
  start: Tx,
  others: Others,
  user: User,
  count_id: Text,
  seen: Seen<count.Details>,
  counter_id: Text,
) -> ProofOnly<Bool> fails nothing {
  claim result

  ignores_affiliations(
    saved,
    start,
    others,
    (db, tx) => cover.offer(user, edit db, edit tx, count_id, seen, counter_id),
  )
}

pub fn withdrawing_hides_affiliations(
  saved: State,
  start: Tx,
  others: Others,
  user: User,
  count_id: Text,
  counter_id: Text,
) -> ProofOnly<Bool> fails nothing {
  claim result

  ignores_affiliations(
    saved,
    start,
    others,
    (db, tx) => cover.withdraw_offer(user, edit db, edit tx, count_id, counter_id),
  )
}

pub fn acknowledging_hides_affiliations(
  saved: State,
  start: Tx,
  others: Others,
  user: User,
  count_id: Text,
  seen: Seen<News>,
) -> ProofOnly<Bool> fails nothing {
  claim result

  ignores_affiliations(
    saved,
    start,
    others,
    (db, _) => notices.acknowledge(user, edit db, count_id, seen),
  )
}
