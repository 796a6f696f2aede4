// What the server saves. Rows are held in memory, and each change is synced to a log on disk before
// the reply is sent. rules.stet lists the rules that they follow.
part rules, rules/counts, rules/postings, rules/offers, rules/undo, rules/records, rules/people

import calls
import server/members
import server/private_rows { Private }
import server/saved_state
import server/store
import /share/places { any_place }
import ./count { Count, Note, double_booking }
import ./offer_key { OfferKey, count_of, reserve_of }
import ./roles { Role }
import ./seating { Affiliations, has_same_occupants, seats_nobody_twice, unmixed_seat }

// A form shows the message that follows each `where`.
pub type Name = Text
  where not it.is_blank() and it.char_count() <= 100, "Enter a name of up to 100 characters."

pub type PartyName = Text
  where not it.is_blank() and it.char_count() <= 40, "Enter an affiliation of up to 40 characters."

pub type Phone = Text where it.char_count() <= 40, "Enter a phone number of up to 40 characters."

pub data Volunteer { name: Name, phone: Phone, account_id: Text? = none, is_retired: Bool = false }
pub data VolunteerIndexes { account: store.Index<Text> }

pub VolunteerIndexes is store.Indexes<Text, Volunteer> {
  fn add_keys(edit self, _id: Text, volunteer: Volunteer) {
    if volunteer.account_id is some(account_id) { @account.add_unique(account_id) }
  }
}

pub data Affiliation { party_id: Text }

// A place that its counter has posted for cover. Only a clerk reads the reason.
pub data Posting { reason: Note, at: Moment }

// Says that a volunteer has yet to hear of a change. `known_table` is where they last knew that
// they were seated.
pub data Notice { known_table: Int?, is_rescheduled: Bool = false, at: Moment }

// A change of seats, in words, with the names that people had at the time.
pub data Record { at: Moment, clerk: Text, text: Text }

// A counter whom an Accept took from their seat. If it released them, `posted_at` is when they had
// posted. Their reason isn't kept.
pub data Displaced { counter_id: Text, posted_at: Moment? }

// What it takes to undo an Accept. `displaced` has each seat that it changed, in order, and
// `excused` and `revision` are as the count had them beforehand.
pub data Accepted {
  id: Text,
  at: Moment,
  count_ends: Moment,
  displaced: Map<Size, Displaced>,
  excused: List<Text>,
  revision: Int = 0,
}

pub fn Accepted.until(self) -> Moment { min(@at + 1h, @count_ends) }

pub fn Accepted.has_released(self, counter_id: Str) -> Bool {
  @displaced.any((_, it) => it.counter_id == counter_id and it.posted_at is not none)
}

pub data AcceptedIndexes { until: store.Due }

pub AcceptedIndexes is store.Indexes<Text, Accepted> {
  fn add_keys(edit self, _count_id: Text, accepted: Accepted) { @until.add(accepted.until()) }
}

pub type State {
  pub clerks: store.Table<Text, Name> = store.Table(),  // by account id

  // Who last invited each clerk, by account id. An earlier release didn't save that.
  pub invited_by: store.Table<Text, Text> = store.Table(),

  // The affiliations that a clerk can choose from, by id. People are compared by these ids, so no
  // difference in spelling can make a table look mixed.
  pub parties: store.Table<Text, PartyName> = store.Table(),

  pub volunteers: store.Table<Text, Volunteer, store.InMemory, VolunteerIndexes> = store.Table(),
  pub affiliations: store.Table<Text, Private<Affiliation>> = store.Table(),  // by volunteer

  pub counts: store.Table<Text, Count> = store.Table(),

  // When each offer was made.
  pub offers: store.Table<OfferKey, Moment> = store.Table(),

  // The count's revision when each of those was last made. A row outlasts its offer, which Undo may
  // bring back.
  pub offer_revisions: store.Table<OfferKey, Int> = store.Table(),

  pub notices: store.Table<(Text, Text), Notice> = store.Table(),  // by count and volunteer
  pub history: store.Table<(Text, Text), Record> = store.Table(),  // by count and id

  // by count and counter
  pub postings: store.Table<(Text, Text), Private<Posting>> = store.Table(),

  // How often a volunteer has offered for a place. Their postings are under the key of an offer for
  // their own place.
  pub tallies: store.Table<OfferKey, Int> = store.Table(),

  // Each count's latest Accept, until its Undo goes.
  pub accepts: store.Table<Text, Accepted, store.InMemory, AcceptedIndexes> = store.Table(),

  // The rows of `offers` that it ended, which Undo brings back. `offers.end` removes any that
  // would have ended since.
  pub ended_offers: store.Table<OfferKey, Moment> = store.Table(),
}

pub State is store.Tables

pub const database = saved_state.Database<State>.new()

// Users sign in with an email address that they've shown is theirs. Their session is in a cookie.
pub const store_options: saved_state.Options = saved_state.Options {
  members: members.Options {
    token_transport: :cookie,
    names: :confirmed_emails,
    // So that a clerk who leaves can be disabled by another.
    top_role: Role.clerk.rank(),
  },
}

pub fn State.volunteer(self, id: Str) -> Volunteer {
  @volunteers.get(id) else fail calls.not_found("That volunteer isn't on the roster.")
}

pub fn State.active_volunteer(self, id: Str) -> Volunteer {
  found = @volunteer(id)
  if found.is_retired {
    fail calls.invalid("{found.name} has retired from the roster.")
  }

  found
}

pub fn State.active_ids(self) -> List<Text> {
  @volunteers.all().keys().filter(id => @volunteers.get(id)?.is_retired == false)
}

pub fn State.name_of(self, volunteer_id: Text?) -> Text? { @volunteers.get(try volunteer_id)?.name }

// An offer that an earlier release saved has no row, and every count was then at revision 0.
pub fn State.revision_of_offer(self, key: OfferKey) -> Int { @offer_revisions.get(key) else 0 }

pub fn State.party_name(self, id: Str) -> Text {
  @parties.get(id) else panic("an affiliation that's in use can't be removed")
}

pub fn State.count(self, id: Str) -> Count { @counts.get(id) else fail no_such_count() }

pub fn no_such_count() -> calls.CallError { calls.not_found("There's no such count.") }

pub fn State.is_over(self, count_id: Str, now: Moment) -> Bool {
  @counts.get(count_id)?.is_over(now) == true
}

// Returns a count that can still be changed.
pub fn State.open_count(self, id: Str, now: Moment) -> Count {
  found = @count(id)
  if found.status is :canceled { fail calls.invalid("This count has been canceled.") }
  if found.is_over(now) {
    fail calls.invalid("This count is over, so it can't be changed.")
  }

  found
}

// A draft gets the same answer as a count that doesn't exist, since volunteers can't see it.
pub fn State.published_count(self, id: Str, now: Moment) -> Count {
  if @count(id).status is :draft { fail no_such_count() }
  @open_count(id, now)
}

pub fn open_counts(counts: store.Table<Text, Count>, now: Moment) -> List<Count> {
  // The rules look at these and no others, so none that's open may be left out.
  claim every id: Text {
    if counts.row(id) is some(planned) and not planned.is_over(now) {
      any it in result { identical(it, planned) }
    }
  }

  claim every it in result {
    not it.is_over(now)
      and any id: Text { counts.row(id) is some(planned) and identical(it, planned) }
  }

  counts.all().values().filter(it => not it.is_over(now))
}

// A claim in main.stet keeps this to the rules and to `access.affiliations`.
pub fn read_affiliations(table: store.Table<Text, Private<Affiliation>>) -> Affiliations {
  claim every id: Text {
    if table.row(id) is some(stored) {
      result.get(id) == stored.read(private_rows.read_as(stored.owner))?.party_id
    }
  }

  Map.of(table.all().to_list(), ((id, stored)) => {
    (id, (stored.read(private_rows.read_as(stored.owner)) else never).party_id)
  })
}

pub fn has_reason(stored: Private<Posting>) -> Bool {
  (stored.read(private_rows.read_as(stored.owner)) else never).reason != ""
}

// Any code may call this, since its result says nothing of the reason.
pub fn without_reason(stored: Private<Posting>) -> Private<Posting> {
  claim result.owner == stored.owner and not has_reason(result)

  posting = stored.read(private_rows.read_as(stored.owner)) else never
  Private(stored.owner, Posting { reason: "", at: posting.at })
}
