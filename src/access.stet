// Who may see and do what. Queries and mutations get private rows from these functions, and don't
// test the user themselves.
import calls
import server/backend { User }
import server/private_rows { Private }
import ../share/background { Background }
import ../share/mix { Mix }
import ./needs { Needs }
import ./roles { Role }
import ./seating { Place, Seating }
import ./state { Session, State }

// ## Sessions

pub fn check_facilitator(user: User) {
  claim succeeds == (user.role >= Role.facilitator.rank())

  if user.role < Role.facilitator.rank() { fail calls.forbidden("That's only for facilitators.") }
}

// Anyone may read a session.
pub fn session(db: State, id: Str) -> Session { db.sessions.get(id) else fail no_such_session() }

fn no_such_session() -> calls.CallError { calls.not_found("There's no such session.") }

pub fn may_manage(user: User, found: Session) -> Bool {
  claim if result { user.role >= Role.facilitator.rank() }
  claim if result and user.role < Role.admin.rank() { user.id == found.facilitator_id }

  found.is_managed_by(user.id, user.role)
}

pub fn may_reopen(user: User, found: Session, now: Moment) -> Bool {
  may_manage(user, found) and found.can_reopen(now)
}

pub fn check_manager(db: State, user: User, id: Str) {
  check_facilitator(user)
  if not may_manage(user, session(db, id)) {
    fail calls.forbidden("That's only for this session's own facilitator.")
  }
}

// Returns a session that can still be changed or signed up for.
pub fn open_session(db: State, id: Str, now: Moment) -> Session {
  found = session(db, id)
  match found.phase(now) {
    :open => found
    :under_way | :ended => fail calls.invalid("This session has already started.")
    :canceled => fail calls.invalid("This session has been canceled.")
  }
}

// ## Residents' details

pub fn own_background(db: State, user: User) -> Background? {
  claim result
    == if db.profiles.row(user.id)?.owner == user.id { db.details_of(user.id) } else { none }

  stored = try db.profiles.get(user.id)
  stored.read(private_rows.read_as(user.id))?.background
}

// This tells anyone's details, so only the functions that main.stet lists can call it.
pub fn saved_details(db: State, user_ids: [Text]) -> Map<Text, Background> {
  claim every id: Text {
    result.get(id) == if user_ids.has(id) { db.details_of(id) } else { none }
  }

  var found = Map<Text, Background>()
  for done, id in user_ids {
    invariant every other: Text {
      found.get(other) == if user_ids[..done].has(other) { db.details_of(other) } else { none }
    }

    stored = db.profiles.get(id) else continue
    found[id] = (stored.read(private_rows.read_as(stored.owner)) else never).background
  }

  found
}

// ## Seatings

fn stored_seating(db: State, session_id: Str) -> Private<Seating> {
  db.seatings.get(session_id) else fail no_such_session()
}

// All that the public may know about a table. Which groups it lacks isn't here, since a change in
// those would give away the details of whoever had just sat down.
pub data Availability { mix: Mix, seated: Int, waiting: Int }

pub spec fn Availability.is_true_of(self, seating: Seating) -> Bool {
  @mix == seating.mix and @seated == seating.seated.size and @waiting == seating.waiting.size
}

pub fn availability(db: State, session_id: Str) -> Availability {
  claim if succeeds {
    db.seating(session_id) is some(seating) and result.is_true_of(seating)
  }

  stored = stored_seating(db, session_id)
  seating = stored.read(private_rows.read_as(stored.owner)) else never
  Availability { mix: seating.mix, seated: seating.seated.size, waiting: seating.waiting.size }
}

// Where the user stands at a table. It's unknown until they've given their details. A position in
// line counts from 1.
pub type Standing = unknown | would_be_seated | would_wait | seated | waiting(position: Int)

pub spec fn Standing.is_true_of(self, db: State, user: User, session_id: Str) -> Bool {
  db.seating(session_id) is some(saved) and match self {
    :seated => saved.is_seated(user.id)
    :waiting(position) => saved.waiting.get(position - 1)?.id == user.id
    :unknown => not saved.has(user.id) and own_background(db, user) is none
    :would_be_seated | :would_wait => not saved.has(user.id)
      and db.details_of(user.id) is some(details)
      and saved.has_room_for(details) == (self is :would_be_seated)
  }
}

pub fn standing(db: State, user: User, session_id: Str) -> Standing {
  claim if succeeds { result.is_true_of(db, user, session_id) }

  stored = stored_seating(db, session_id)
  seating = stored.read(private_rows.read_as(stored.owner)) else never
  if seating.is_seated(user.id) { return :seated }
  if seating.waiting.find_where(it => it.id == user.id) is some(ahead) {
    return :waiting(ahead + 1)
  }

  background = own_background(db, user) else return :unknown
  if seating.has_room_for(background) { :would_be_seated } else { :would_wait }
}

// This tells where anyone is, so only the functions that main.stet lists can call it.
pub fn place_of(db: State, guest_id: Str, session_id: Str) -> Place? {
  claim result == db.seating(session_id)?.place_of(guest_id)

  stored = try db.seatings.get(session_id)
  (stored.read(private_rows.read_as(stored.owner)) else never).place_of(guest_id)
}

pub spec fn are_busy_in_line(ids: [Text], db: State, session_id: Str) -> Bool {
  every id: Text {
    ids.has(id)
      == (db.has_place(id, session_id)
        and not db.has_seat(id, session_id)
        and not db.is_free_for(id, session_id))
  }
}

// Returns the ids of those in line who have a seat at an overlapping session. Only the functions
// that main.stet lists can call it.
pub fn busy_in_line(db: State, session_id: Str) -> List<Text> {
  claim are_busy_in_line(result, db, session_id)

  stored = db.seatings.get(session_id) else return []
  seating = stored.read(private_rows.read_as(stored.owner)) else never
  prove every id: Text {
    seating.waiting.any(guest => guest.id == id)
      == (db.has_place(id, session_id) and not db.has_seat(id, session_id))
  }

  seating.waiting
    .map(guest => guest.id)
    .filter(id => not db.overlapping_seats(id, session_id).is_empty())
}

pub spec fn manages(db: State, user: User, session_id: Str) -> Bool {
  db.sessions.row(session_id) is some(found) and may_manage(user, found)
}

pub fn needs(db: State, user: User, session_id: Str) -> Needs {
  claim succeeds
    == (user.role >= Role.facilitator.rank() and db.seatings.row(session_id) is not none)
  claim if succeeds {
    db.seating(session_id) is some(seating)
      and result.is_true_of(seating, manages(db, user, session_id))
  }

  check_facilitator(user)
  stored = stored_seating(db, session_id)
  is_manager = db.sessions.get(session_id) is some(found) and may_manage(user, found)
  Needs(stored.read(private_rows.read_as(stored.owner)) else never, is_manager)
}

// This is the only way for a reply to have another person's details.
pub fn managed_seating(db: State, user: User, session_id: Str) -> Seating {
  claim if succeeds {
    db.sessions.row(session_id) is some(found) and may_manage(user, found)
  }

  claim if succeeds { db.seating(session_id) == result }

  check_manager(db, user, session_id)
  stored = stored_seating(db, session_id)
  stored.read(private_rows.read_as(stored.owner)) else never
}

// Saves what `change` makes of the seating, and returns the ids of those whom that has seated. Only
// the functions that main.stet lists can call this.
pub fn rewrite_seating<E>(
  edit db: State,
  session_id: Str,
  change: fn(Seating) -> Seating fails E,
) -> List<Text> {
  stored = stored_seating(db, session_id)
  before = stored.read(private_rows.read_as(stored.owner)) else never
  after = change(before)
  seated = after.seated_since(before)
  db.seatings.put(session_id, Private(stored.owner, after))
  seated
}
