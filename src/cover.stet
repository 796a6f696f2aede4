// What a volunteer does on the substitute board, always in their own name.
import server/backend { Tx, User }
import ./access
import ./count { Note }
import ./postings
import ./state { State }

export mutation post(user: User, edit db: State, edit tx: Tx, count_id: Text, reason: Note) {
  postings.post(edit db, edit tx, count_id, access.viewer(db, user).id, reason)
}

export mutation take_back(user: User, edit db: State, edit tx: Tx, count_id: Text) {
  postings.take_back(edit db, edit tx, count_id, access.viewer(db, user).id)
}
