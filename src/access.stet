// Who may see and do what. Queries and mutations get private rows from these functions, and don't
// test the user themselves.
import calls
import server/backend { User }
import server/private_rows { Private }
import ../share/mix { Mix }
import ./roles { Role }
import ./seating { Seating }
import ./state { Session, State }

// ## Sessions

pub fn check_facilitator(user: User) {
  claim succeeds == (user.role >= Role.facilitator.rank())

  if user.role < Role.facilitator.rank() { fail calls.forbidden("That's only for facilitators.") }
}

// Anyone may read a session.
pub fn session(db: State, id: Str) -> Session {
  db.sessions.get(id) else fail calls.not_found("There's no such session.")
}

// ## Seatings

fn stored_seating(db: State, session_id: Str) -> Private<Seating> {
  db.seatings.get(session_id) else panic("every session has a seating")
}

// All that the public may know about a table. Which groups it lacks isn't here, since a change in
// those would give away the details of whoever had just sat down.
pub data Availability { mix: Mix, seated: Int, waiting: Int }

pub fn availability(db: State, session_id: Str) -> Availability {
  stored = stored_seating(db, session_id)
  seating = stored.read(private_rows.read_as(stored.owner)) else never
  Availability { mix: seating.mix, seated: seating.seated.size, waiting: seating.waiting.size }
}
