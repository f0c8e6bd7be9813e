// What the server saves, and the rules that it follows. Rows are held in memory, and each change is
// synced to a log on disk before the reply is sent.
import server/members
import server/private_rows { Private }
import server/saved_state
import server/store
import ../share/details { Details }
import ./roles { Role }
import ./seating { Seating }

// A form shows the message that follows each `where`.
pub type UserName = Text
  where not it.is_blank() and it.char_count() <= 100, "Enter a name of up to 100 characters."

// `starts` is the moment at which the venue's clocks show the day and time in `details`.
pub data Session { facilitator_id: Text, details: Details, starts: Moment }

// Someone who is no longer a facilitator doesn't manage the sessions that they posted.
pub fn Session.is_managed_by(self, user_id: Str, rank: Int) -> Bool {
  rank >= Role.admin.rank() or (rank >= Role.facilitator.rank() and user_id == @facilitator_id)
}

pub data SessionIndexes { starts: store.Index<Moment> }

pub SessionIndexes is store.Indexes<Text, Session> {
  fn add_keys(edit self, _id: Text, session: Session) { @starts.add(session.starts) }
}

pub type State {
  pub names: store.Table<Text, UserName> = store.Table(),  // by user id
  pub sessions: store.Table<Text, Session, store.InMemory, SessionIndexes> = store.Table(),

  // By session id. Each belongs to its session's facilitator.
  pub seatings: store.Table<Text, Private<Seating>> = store.Table(),
}

pub State is store.Tables

pub const database = saved_state.Database<State>.new()

// Users sign in with an email address that they've shown is theirs. Their session is in a cookie.
pub const store_options: saved_state.Options = saved_state.Options {
  members: members.Options {
    token_transport: :cookie,
    names: :confirmed_emails,
    // So that an admin who leaves can be removed by another.
    top_role: Role.admin.rank(),
  },
}

pub State is saved_state.Stored {
  keeps_members = true
  keeps_jobs = true
  staff_role = Role.admin.rank()  // The lowest rank for an export that takes `Staff`.

  // This runs after every change, whichever mutation, job or sign-up made it. If a rule is broken,
  // nothing is saved.
  fn rules(before: State, after: State, edit tx: saved_state.Tx) {
    State { names, sessions, seatings: _ } = after

    only_own_name = names.all_changes(before.names, (member_id, _, _) => member_id == tx.user_id)
    tx.guard_rule(
      "only an admin can set someone else's name",
      only_own_name or tx.role >= Role.admin.rank(),
    )

    only_managers = sessions.all_changes(before.sessions, (_, old_session, new_session) => {
      session = new_session else return false
      facilitator_id = old_session?.facilitator_id else tx.user_id
      session.facilitator_id == facilitator_id and session.is_managed_by(tx.user_id, tx.role)
    })

    kept_only_managers =
      tx.keeps_rule("only its facilitator or an admin can post or change a session", only_managers)
    proved require kept_only_managers
  }

  fn invariants(before: State, after: State, edit checks: saved_state.Checks) {
    State { sessions, seatings, .. } = after
    paired = sessions.all_changes(before.sessions, (id, _, _) => seatings.has(id))
      and seatings.all_changes(before.seatings, (id, _, _) => sessions.has(id) and seatings.has(id))
    checks.guard_rule("every session has a seating", paired)
  }
}
