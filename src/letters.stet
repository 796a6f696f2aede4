// The mail about a count. A letter is worded when it's sent, from how things stand by then, so one
// that's late can't give a table that has since changed. None has an affiliation or a reason in it.
import error
import json { Json }
import zone
import server/backend { Tx }
import server/jobs
import /share/places { any_place }
import ./count { Count, Details }
import ./notices { News }
import ./postings
import ./sign_ins
import ./state { database, State }

pub type Topic =
  | own_seat(volunteer_id: Text)
  | cover_wanted(counter_id: Text)
  | posted(counter_id: Text)
  | offered(counter_id: Text, reserve_id: Text)
  | offers_ended
  | offer_for_any_ended
  | posted_again(counter_id: Text)

pub data Letter { account_id: Text, count_id: Text, topic: Topic }

pub Topic is Json { is_saved = true }
pub Letter is Json { is_saved = true }

// This is private so that `queue` is the only way to add a letter.
data Outbox {}

Outbox is jobs.Queue {
  name = "letters"
  Value = Letter
}

// This does nothing for a volunteer who isn't online, so what they miss isn't sent later.
pub fn to_volunteer(db: State, edit tx: Tx, volunteer_id: Str, count_id: Str, topic: Topic) {
  spec account = db.volunteers.row(volunteer_id)?.account_id
  claim before queue(_, letter) {
    letter.account_id == account and letter.count_id == count_id and letter.topic == topic
  }

  spec has_password = account is some(id) and (old tx).members.get(id)?.invited == false
  claim queue.calls.size == if has_password { 1 } else { 0 }

  account_id = db.volunteers.get(volunteer_id)?.account_id else return
  if not sign_ins.is_online(tx.members, account_id) { return }
  queue(edit tx, Letter { account_id, count_id, topic })
}

// A clerk isn't told of what they've just done themselves.
pub fn to_clerks(db: State, edit tx: Tx, count_id: Str, topic: Topic) {
  claim before queue(_, letter) { db.clerks.has(letter.account_id) }

  for account_id in db.clerks.all().keys() {
    if account_id == tx.user_id or not sign_ins.is_online(tx.members, account_id) { continue }
    queue(edit tx, Letter { account_id, count_id, topic })
  }
}

fn queue(edit tx: Tx, letter: Letter) {
  // No letter is for someone who hasn't chosen a password.
  proved require tx.members.get(letter.account_id)?.invited == false

  Outbox {}.add(edit tx, letter.count_id, letter)
}

// Passes each waiting letter to `send`, until the server stops.
pub fn deliver(send: concurrent fn(Letter) fails error.Error) {
  Outbox {}.run_calls(database, :one_peer, job => send(job.value))
}

pub data Wording { subject: Text, text: Text }

// Returns none if there's no longer anything to say.
pub fn wording(db: State, letter: Letter, now: Moment) -> Wording? {
  planned = try db.counts.get(letter.count_id)
  if now >= planned.hours.until { return none }
  (headline, advice) = try message(db, letter.count_id, planned, letter.topic)
  Wording {
    subject: "{planned.details.title}: {headline}",
    text: "{headline}. {advice}\n\n{particulars(planned.details)}",
  }
}

fn message(db: State, count_id: Str, planned: Count, topic: Topic) -> (Text, Text)? {
  match topic {
    :own_seat(id) => seat_message(try notices.news_for(db, count_id, id))
    :posted_again(id) => {
      seat_message(
        try notices.news_for(db, count_id, id),
        is_posted_again: db.postings.has((count_id, id)),
      )
    }
    _ if planned.status is :canceled => none
    :cover_wanted(id) if db.postings.has((count_id, id)) =>
      ("{try db.name_of(id)} can't come", "If you could cover, please make an offer.")
    :posted(id) if db.postings.has((count_id, id)) =>
      ("{try db.name_of(id)} can't come", "The place stays theirs until you accept cover.")
    :offered(id, reserve_id) if db.offers.has((count_id, id, reserve_id)) => {
      place = if id == any_place { "any place" } else { "for {try db.name_of(id)}" }
      (
        "{try db.name_of(reserve_id)} has offered to cover {place}",
        "The board shows whether they fit.",
      )
    }
    :offers_ended if db.postings.count_under(count_id) > 0 =>
      new_time_message(db, count_id, planned.details)
    :offer_for_any_ended => new_time_message(db, count_id, planned.details)
    else => none
  }
}

fn new_time_message(db: State, count_id: Str, details: Details) -> (Text, Text) {
  names = postings.posted_ids(db, count_id).filter_map(id => db.name_of(id))
  (start, end) = (details.day.at(details.start), details.day.at(details.end))
  when = "{zone.format("%A, %B %-d, from %-I:%M %p", start)} to {zone.format("%-I:%M %p", end)}"
  paragraphs: List<Text> = [
    "Earlier offers have ended, and must be made again.",
    names.map(name => "{name} can't come.").join("\n"),
    "If you could cover on {when}, please make an offer.",
  ]

  headline: Text = if names.is_empty() {
    "The count has a new time"
  } else {
    "Cover is wanted at a new time"
  }

  (headline, paragraphs.filter(it => not it.is_empty()).join("\n\n"))
}

fn seat_message(news: News, is_posted_again: Bool = false) -> (Text, Text) {
  headline: Text = match news.change {
    :seated(table) => "You're seated at Table {table}"
    :moved(from, to) => "You've been moved from Table {from} to Table {to}"
    :released => "You no longer have a seat, so you needn't come"
    :canceled => "The count has been canceled"
  }

  posted = if is_posted_again and news.change is not :canceled {
    "Your place is posted again, and is yours until it's covered. "
  } else {
    ""
  }

  warning = if news.is_rescheduled { "The time or the venue has changed. " } else { "" }
  (headline, "{posted}{warning}Please sign in and press “Got it”, so that the clerk knows.")
}

fn particulars(details: Details) -> Text {
  start = zone.format("%A, %B %-d, %Y, at %-I:%M %p", details.day.at(details.start))
  "{details.title}\n{start}\n{details.venue}"
}
