// Volunteers' accounts. Someone can be on the roster without one, and deal with the clerk by phone.
import calls { Seen }
import server/backend { After, Staff, Tx }
import server/members { Members }
import server/password_reset
import ./account_mail
import ./state { database, State, Volunteer }

// Someone is online once they've chosen a password. Until then, their address may be a stranger's.
pub fn is_online(accounts: Members, account_id: Text?) -> Bool {
  account_id is some(id) and accounts.get(id)?.invited == false
}

// `has_accepted` is false until they've chosen a password.
pub data SignIn { account_id: Text, email: Text, has_accepted: Bool }

export query of_volunteer(_: Staff, id: Text) -> SignIn? {
  account_id = try database.state().volunteer(id).account_id
  member = try database.members().get(account_id)
  SignIn { account_id, email: member.name, has_accepted: not member.invited }
}

// Mails them a link to choose a password. Until they've used it, this can send another.
export mutation invite(_: Staff, id: Text, email: Text) -> After<Invitation, ()> {
  account_mail.check_can_send()
  After(Invitation { id, email })
}

data Invitation { id: Text, email: Text }

Invitation is backend.Change {
  fn save(self, staff: Staff, edit db: State, edit tx: Tx) {
    volunteer = db.active_volunteer(@id)
    if tx.members.by_name(@email)?.id != volunteer.account_id {
      if volunteer.account_id is not none {
        fail calls.invalid("{volunteer.name} already has a sign-in. Remove that one first.")
      }

      fail calls.invalid("Someone else already signs in with that address.", field: "email")
    }

    member = password_reset.invite(edit tx, @email, members.as_staff(staff), database)
    db.volunteers.put(@id, Volunteer { ..volunteer, account_id: member.id })
  }
}

// Signs them out for good, and frees their address. They stay on the roster, and keep their seats.
export mutation remove(
  staff: Staff,
  edit db: State,
  edit tx: Tx,
  id: Text,
  account_id: Seen<Text>,
) {
  volunteer = db.volunteer(id)
  current = volunteer.account_id else return
  account_id.check_unchanged(current)
  members.remove_account(edit tx, current, members.as_staff(staff), database)
  db.volunteers.put(id, Volunteer { ..volunteer, account_id: none })
}
