// What the server saves. Rows are held in memory, and each change is synced to a log on disk before
// the reply is sent. The rules that every change has to pass are in state/rules, by topic.
import server/members
import server/private_rows { Private }
import server/saved_state
import server/store
import ../share/background { Background }
import ../share/details { Details }
import ./letters { Outbox }
import ./roles { Role }
import ./seating { Guest, Seating, backgrounds, sends_nobody_back }

part state/session, state/lookups, state/words
part state/rules/owners, state/rules/lists, state/rules/overlaps, state/rules/details
part state/rules/reopening

// A form shows the message that follows each `where`.
pub type UserName = Text
  where not it.is_blank() and it.char_count() <= 100, "Enter a name of up to 100 characters."

pub data Profile { background: Background }

pub type State {
  pub names: store.Table<Text, UserName> = store.Table(),             // by user id
  pub profiles: store.Table<Text, Private<Profile>> = store.Table(),  // by user id
  pub sessions: store.Table<Text, Session, store.InMemory, SessionIndexes> = store.Table(),

  // By session id. Each belongs to its session's facilitator.
  pub seatings: store.Table<Text, Private<Seating>, store.InMemory, SeatingIndexes> = store.Table(),
  pub outbox: Outbox = store.Table(),
}

pub State is store.Tables

pub const database = saved_state.Database<State>.new()

// Users sign in with an email address that they've shown is theirs. Their session is in a cookie.
pub const store_options: saved_state.Options = saved_state.Options {
  members: members.Options {
    token_transport: :cookie,
    names: :confirmed_emails,
    // So that an admin who leaves can be removed by another.
    top_role: Role.admin.rank(),
  },
}

pub State is saved_state.Stored {
  keeps_members = true
  keeps_jobs = true
  staff_role = Role.admin.rank()  // The lowest rank for an export that takes `Staff`.

  // This runs after every change, whichever mutation, job or sign-up made it. If a rule is broken,
  // nothing is saved.
  fn rules(before: State, after: State, edit tx: saved_state.Tx) {
    // A new table won't compile until it's listed here.
    State { names: _, profiles: _, sessions: _, seatings: _, outbox: _ } = after

    check_owners(before, after, edit tx)
    check_lists(before, after, edit tx)
    check_overlaps(before, after, edit tx)
    check_details(before, after, edit tx)
    check_reopening(before, after, edit tx)

    if not tx.skips_proof {
      proved require if before.counts_everyone_as_saved(tx.now) {
        after.counts_everyone_as_saved(tx.now)
      }
    }
  }

  fn invariants(before: State, after: State, edit checks: saved_state.Checks) {
    State { sessions, seatings, .. } = after
    paired = sessions.all_changes(before.sessions, (id, _, _) => seatings.has(id))
      and seatings.all_changes(before.seatings, (id, _, _) => sessions.has(id) and seatings.has(id))
    checks.guard_rule("every session has a seating", paired)
  }
}

// Only the rules and claims can call this, since main.stet doesn't list it.
fn opened<T>(stored: Private<T>) -> read T {
  from stored

  stored.read(private_rows.read_as(stored.owner)) else never
}
