// What a volunteer sees: each count that's coming up, and their own part in it.
import server/backend { Now, User }
import /share/places { any_place }
import ./access { Place, Viewer }
import ./availability
import ./count { Count, Details }
import ./notices { News }
import ./postings
import ./state { State }

// A posted place. It doesn't say where that is, or whether this reserve would fit there.
// `is_offered` is for an offer by name.
pub data Opening { key counter_id: Text, name: Text, is_offered: Bool }

// `elsewhere` is for someone who is seated at another count during this one.
pub type Part =
  | counter(place: Place, is_posted: Bool)
  | reserve(List<Opening>)
  | excused(List<Opening>)
  | elsewhere
  | canceled

pub data Sitting { key id: Text, details: Details, part: Part, offers_any_place: Bool, news: News? }
pub data Agenda { name: Text, affiliation: Text, sittings: List<Sitting> }

// A clerk has no agenda.
export query mine(user: User, now: Now, db: State) -> Agenda? {
  if access.is_clerk(user) { return none }
  viewer = access.viewer(db, user)
  sittings = access.coming_counts(db, viewer, now).map(((id, planned)) => Sitting {
    id,
    details: planned.details,
    part: part_in(db, viewer, id, planned, now),
    offers_any_place: db.offers.has((id, any_place, viewer.id)),
    news: notices.news_for(db, id, viewer.id),
  })

  Agenda { name: viewer.name, affiliation: access.own_affiliation(db, viewer), sittings }
}

fn part_in(db: State, viewer: Viewer, id: Str, planned: Count, now: Moment) -> Part {
  if planned.status is :canceled { return :canceled }
  if access.own_place(db, viewer, planned) is some(place) {
    return :counter(place, db.postings.has((id, viewer.id)))
  }

  if availability.busy_during(db, planned, now).has(viewer.id) { return :elsewhere }
  openings = postings.posted_ids(db, id).map(counter_id => Opening {
    counter_id,
    name: db.volunteer(counter_id).name,
    is_offered: db.offers.has((id, counter_id, viewer.id)),
  })

  is_away = availability.away_during(db, planned).has(viewer.id)
  if is_away { :excused(openings) } else { :reserve(openings) }
}
