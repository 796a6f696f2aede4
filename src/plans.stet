// Every change to a count is saved here.
import ./count { Count }
import ./state { State }

pub fn save(edit db: State, id: Str, changed: Count) { db.counts.put(id, changed) }
