// Signing in, and a user's own account. Nobody joins by themselves: a clerk invites them.
import calls
import server/backend { Password, Session, User }
import ./access
import ./state { database, State }

pub data Me { name: state.Name, is_clerk: Bool }

export query me(user: User, db: State) -> Me {
  if not access.is_clerk(user) {
    return Me { name: access.viewer(db, user).name, is_clerk: false }
  }

  Me { name: db.clerks.get(user.id) else fail calls.not_found(), is_clerk: true }
}

export mutation sign_in(edit session: Session, email: Text, password: Password) by anyone {
  safe to repeat

  backend.sign_in(edit session, email, password, database)
}

export mutation change_password(
  edit session: Session,
  user: User,
  old_password: Password,
  new_password: Password,
) {
  backend.change_password(edit session, user, old_password, new_password, database, (_, _) => {})
}
