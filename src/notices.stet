// Keeps track of who hasn't yet heard of a change to their own seat. A notice stays until its
// volunteer says that they've seen it, or a clerk says that they've told them.
import calls { Seen }
import json { Json }
import server/backend { Now, Staff, Tx, User }
import server/http
import server/members { Members }
import /share/tables { table_of }
import ./access
import ./count { Count }
import ./letters { Topic }
import ./roster { Person, people }
import ./seating { seat_of }
import ./sign_ins
import ./state { database, Accepted, Notice, State }

pub type Change = seated(Int) | moved(from: Int, to: Int) | released | canceled

// `is_rescheduled` says that the count's day, hours or venue has changed too.
pub data News { change: Change, is_rescheduled: Bool, at: Moment }

pub data Untold { person: Person, news: News, is_online: Bool }

// A page that was opened before an upgrade still reads this field by its old name.
pub Untold is Json { is_online as "has_sign_in" }

export query untold(staff: Staff, now: Now, request: http.Request, count_id: Text) -> List<Untold> {
  accounts = database.members()
  database.read(request, db => untold_at(db, staff, accounts, count_id, now))
}

// Those who can only be reached by phone come first.
fn untold_at(
  db: State,
  staff: Staff,
  accounts: Members,
  count_id: Str,
  now: Moment,
) -> List<Untold> {
  if now >= db.count(count_id).hours.until { return [] }
  found = people(db, staff).values().filter_map(person => some(Untold {
    person,
    news: try news_for(db, count_id, person.id),
    is_online: sign_ins.is_online(accounts, db.volunteer(person.id).account_id),
  }))

  found.sorted_by(it => (it.is_online, it.person.name[..]))
}

export mutation mark_told(
  _: Staff,
  edit db: State,
  count_id: Text,
  volunteer_id: Text,
  seen: Seen<News>,
) {
  clear(edit db, count_id, volunteer_id, seen)
}

export mutation acknowledge(user: User, edit db: State, count_id: Text, seen: Seen<News>) {
  clear(edit db, count_id, access.viewer(db, user).id, seen)
}

fn clear(edit db: State, count_id: Str, volunteer_id: Str, seen: Seen<News>) {
  seen.check_unchanged(news_for(db, count_id, volunteer_id) else return)
  db.notices.remove((count_id, volunteer_id))
}

pub fn news_for(db: State, count_id: Str, volunteer_id: Str) -> News? {
  notice = try db.notices.get((count_id, volunteer_id))
  planned = try db.counts.get(count_id)
  change: Change = match (notice.known_table, table_for(planned, volunteer_id)) {
    _ if planned.status is :canceled => :canceled
    (_, none) => :released
    (some(from), some(to)) if from != to => :moved(from, to)
    (_, some(table)) => :seated(table)
  }

  is_coming = change is :seated(_) | :moved(_, _)
  News { change, is_rescheduled: is_coming and notice.is_rescheduled, at: notice.at }
}

// Gives a notice to everyone who now has to be somewhere else. A new partner doesn't call for one.
pub fn settle(
  edit db: State,
  edit tx: Tx,
  count_id: Str,
  earlier: Count,
  changed: Count,
  undone: Accepted?,
) {
  claim before letters.to_volunteer(_, _, id, about, topic) {
    is_put_back = undone is some(accepted)
      and any _, it in accepted.displaced { it.counter_id == id and it.posted_at is not none }
    is_affected(earlier, changed, id)
      and about == count_id
      and topic == if is_put_back { :posted_again(id) } else { :own_seat(id) }
  }

  claim every id: Text {
    if is_affected(earlier, changed, id) { letters.to_volunteer(volunteer_id: id) called }
  }

  // Nobody is mailed twice.
  claim before letters.to_volunteer(_, _, id, _, _) {
    letters.to_volunteer(volunteer_id: id) never called
  }

  claim every id: Text {
    if is_affected(earlier, changed, id) { db.notices.has((count_id, id)) }
  }

  is_rescheduled = changed.reschedules(earlier)
  seated = Set.of((earlier.seats + changed.seats).filter_map(id => id))
  for id in seated {
    invariant every done in seated {
      if not _rest.has(done) and is_affected(earlier, changed, done) {
        db.notices.has((count_id, done)) and letters.to_volunteer(volunteer_id: done) called
      }
    }

    (was, is_now) = (table_for(earlier, id), table_for(changed, id))
    if was == is_now and (is_now is none or not is_rescheduled) { continue }

    var notice = db.notices.get((count_id, id)) else Notice { known_table: was, at: tx.now }
    notice.at = tx.now
    db.notices.put((count_id, id), notice)

    is_posted_again = undone?.has_released(id) == true
    topic: Topic = if is_posted_again { :posted_again(id) } else { :own_seat(id) }
    letters.to_volunteer(db, edit tx, id, count_id, topic)
  }
}

// Their table has changed, or else they're still expected, at another time or venue.
pub spec fn is_affected(earlier: Count, changed: Count, id: Text) -> Bool {
  table_for(earlier, id) != table_for(changed, id)
    or (table_for(changed, id) is not none
      and (earlier.hours != changed.hours or earlier.details.venue != changed.details.venue))
}

// Nobody is expected at a draft, or at a count that has been canceled.
fn table_for(planned: Count, volunteer_id: Str) -> Int? {
  claim (result is not none) == (planned.status is :published and planned.seats.has(volunteer_id))
  claim if result is some(table) {
    any seat in 0..planned.seats.size {
      planned.seats[seat] == volunteer_id and seat / 2 + 1 == table
    }
  }

  if planned.status is not :published { return none }
  table_of(try seat_of(planned.seats, volunteer_id))
}
