// What the server saves, and the rules that it follows. Rows are held in memory, and each change is
// synced to a log on disk before the reply is sent.
import server/members
import server/saved_state
import server/store
import ./roles { Role }

// A form shows the message that follows each `where`.
pub type Name = Text
  where not it.is_blank() and it.char_count() <= 100, "Enter a name of up to 100 characters."

pub type PartyName = Text
  where not it.is_blank() and it.char_count() <= 40, "Enter an affiliation of up to 40 characters."

pub type State {
  pub clerks: store.Table<Text, Name> = store.Table(),  // by account id

  // The affiliations that a clerk can choose from, by id. People are compared by these ids, so no
  // difference in spelling can make a table look mixed.
  pub parties: store.Table<Text, PartyName> = store.Table(),
}

pub State is store.Tables

pub const database = saved_state.Database<State>.new()

// Users sign in with an email address that they've shown is theirs. Their session is in a cookie.
pub const store_options: saved_state.Options = saved_state.Options {
  members: members.Options {
    token_transport: :cookie,
    names: :confirmed_emails,
    // So that a clerk who leaves can be disabled by another.
    top_role: Role.clerk.rank(),
  },
}

pub State is saved_state.Stored {
  keeps_members = true
  keeps_jobs = true
  staff_role = Role.clerk.rank()  // The lowest rank for an export that takes `Staff`.

  // This runs after every change, whichever mutation, job or sign-up made it. If a rule is broken,
  // nothing is saved.
  fn rules(before: State, after: State, edit tx: saved_state.Tx) {
    State { clerks, parties } = after
    is_clerk = tx.role >= Role.clerk.rank()

    // The first clerk is added at the server's start, in a change of their own.
    only_self = clerks.all_changes(before.clerks, (id, _, _) => id == tx.user_id)
    tx.guard_rule("only a clerk names another clerk", only_self or is_clerk)

    same_parties = parties.all_changes(before.parties, (_, _, _) => false)
    tx.guard_rule("only a clerk changes the list of affiliations", same_parties or is_clerk)
  }
}
