// The clerks' own accounts. Any clerk can invite or disable another, but none can disable
// themselves, so one is always left.
//
// Nothing here sets a password or an address, since whoever can do that can sign in as anyone.
// People choose their own passwords, by a link that's mailed to them.
import calls { Edit }
import server/backend { After, Staff, Tx }
import server/members { Members }
import server/password_reset
import ./account_mail
import ./roles { Role }
import ./state { database, State }

pub type Name = state.Name

// If the role went to whoever came first, a stranger could take over a new server. If no clerk can
// sign in, a new ADMIN_EMAIL adds another, who can then disable the old ones.
pub fn add_first() {
  members.add_admin_from_env_with(
    "ADMIN_EMAIL",
    "ADMIN_PASSWORD",
    database,
    Role.clerk.rank(),
    (draft, clerk) => { draft.state.clerks.insert(clerk.id, "Town Clerk") },
  )
}

pub data Clerk {
  key id: Text,
  name: Text,
  email: Text,
  is_invited: Bool,
  is_disabled: Bool,
  is_me: Bool,
}

export query list(staff: Staff) -> List<Clerk> {
  database.members().list().items.filter_map(member => some(Clerk {
    id: member.id,
    name: try database.state().clerks.get(member.id),
    email: member.name,
    is_invited: member.invited,
    is_disabled: member.disabled,
    is_me: member.id == staff.id,
  }))
}

export mutation rename_self(staff: Staff, edit db: State, name: Edit<Name>) -> Name {
  new_name = name.over(db.clerks.get(staff.id) else fail calls.not_found())
  db.clerks.put(staff.id, new_name)
  new_name
}

// Adds a clerk, and mails them a link. Until they've used it, inviting them again sends a new one.
// Checking the mail settings needs a port, which a transaction can't use. So this returns `After`,
// and Invitation's `save` is the transaction.
export mutation invite(_: Staff, name: Name, email: Text) -> After<Invitation, ()> {
  account_mail.check_can_send()
  After(Invitation { name, email })
}

data Invitation { name: Name, email: Text }

Invitation is backend.Change {
  fn save(self, staff: Staff, edit db: State, edit tx: Tx) {
    if tx.members.by_name(@email) is some(known) and not db.clerks.has(known.id) {
      fail calls.invalid("That address is a volunteer's. A clerk needs another.", field: "email")
    }

    member = password_reset.invite(edit tx, @email, members.as_staff(staff), database)
    members.set_role(edit tx, member.id, Role.clerk.rank(), members.as_staff(staff), database)
    db.clerks.put(member.id, @name)
    db.invited_by.put(member.id, tx.user_id)
  }
}

// Removes someone who hasn't accepted, which ends their link and frees their address.
export mutation withdraw(staff: Staff, edit db: State, edit tx: Tx, id: Text) {
  check_is_clerk(db, id)
  members.withdraw_invitation(edit tx, id, members.as_staff(staff), database)
  db.clerks.remove(id)
  db.invited_by.remove(id)
}

// For a clerk who has left. They're signed out, and can't sign in or come back by an invitation of
// their own.
export mutation set_disabled(
  staff: Staff,
  edit db: State,
  edit tx: Tx,
  id: Text,
  is_disabled: Bool,
) {
  check_is_clerk(db, id)
  if is_disabled {
    members.disable(edit tx, id, members.as_staff(staff), database)
    for invited_id in unused_invitations(db, tx.members, id) {
      withdraw(staff, edit db, edit tx, invited_id)
    }
  } else {
    members.enable(edit tx, id, members.as_staff(staff), database)
  }
}

// Those whom this clerk has invited to be clerks, and who haven't chosen a password. An invitation
// whose sender isn't known may be anyone's.
fn unused_invitations(db: State, accounts: Members, sender_id: Text) -> List<Text> {
  db.clerks.all().keys().filter(id => {
    accounts.get(id)?.invited == true and (db.invited_by.get(id) else sender_id) == sender_id
  })
}

fn check_is_clerk(db: State, id: Str) {
  if not db.clerks.has(id) { fail calls.not_found("That clerk has been removed.") }
}
