// The record of each change to a published count's seating, which shows when a place stopped being
// someone's responsibility, and on whose word.
import server/backend { Staff, Tx }
import /share/tables { table_of }
import ./count { Count }
import ./seating { seat_of }
import ./state { Accepted, Record, State }

pub data Line { key id: Text, at: Moment, clerk: Text, text: Text }

// The newest comes first.
export query of_count(_: Staff, db: State, count_id: Text) -> List<Line> {
  db.history.all().under(count_id).reversed().to_list().map(((key, record)) => Line {
    id: key.1,
    at: record.at,
    clerk: record.clerk,
    text: record.text,
  })
}

pub fn record(
  edit db: State,
  edit tx: Tx,
  count_id: Str,
  earlier: Count,
  changed: Count,
  undone: Accepted?,
) {
  if earlier.status is :draft { return }
  ids = Set.of((earlier.seats + changed.seats).filter_map(id => id))
  var sentences = List<Text>()
  if undone is not none { sentences.push("The last Accept was undone.") }
  for id in ids {
    if describe(earlier, changed, id) is some(what) {
      sentences.push("{db.volunteer(id).name} {what}.")
    }
  }

  if sentences.is_empty() { return }
  clerk = db.clerks.get(tx.user_id) else panic("only a clerk changes who sits where")
  db.history.insert((count_id, tx.new_id()), Record {
    at: tx.now,
    clerk,
    text: sentences.join(" "),
  })
}

fn describe(earlier: Count, changed: Count, id: Str) -> Text? {
  was = seat_of(earlier.seats, id).map(seat => table_of(seat))
  match (was, seat_of(changed.seats, id).map(seat => table_of(seat))) {
    (some(from), some(to)) if from != to => "moved from Table {from} to Table {to}"
    (some(from), none) => "was released from Table {from}"
    (none, some(to)) => "was seated at Table {to}"
    else => none
  }
}
