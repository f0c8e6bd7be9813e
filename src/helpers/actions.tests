// What people do and read, by the calls that the page would make. A helper whose name ends in "ing"
// only returns the call, so that a test can send it as anyone, late, or twice.
import calls { Edit, ExportCall, Seen }
import time
import server/scenarios { TestClient, anonymous, wait }
import ../../share/details { Description, Details, Minutes, Title, Venue }
import ../../share/mix { Mix, Seats }
import ../access { Standing }
import ../hosting { Plan }
import ../seating { Place }
import ../seats
import ../sessions
import ../tables
import ./plans { date_of, time_of }
import ./users { resident }

pub fn post(host: TestClient, plan: Plan) -> Text { host.send(Server.hosting.post(plan)) }

// Changes just what's given in the session's saved plan.
pub fn edit_plan(
  host: TestClient,
  id: Str,
  title: Title? = none,
  description: Description? = none,
  venue: Venue? = none,
  day: Str? = none,
  at: Str? = none,
  minutes: Minutes? = none,
  mix: Mix? = none,
  seats: Seats? = none,
) {
  saved = host.send(Server.hosting.saved_plan(id))
  var plan = copy saved
  if title is some(given) { plan.details.title = given }
  if description is some(given) { plan.details.description = given }
  if venue is some(given) { plan.details.venue = given }
  if day is some(given) { plan.details.day = date_of(given) }
  if at is some(given) { plan.details.starts_at = time_of(given) }
  if minutes is some(given) { plan.details.minutes = given }
  if mix is some(given) { plan.mix = given }
  if seats is some(given) { plan.mix.seats = given }
  _ = host.send(Server.hosting.update(id, Edit.of(saved, plan)))
}

// What someone who looks at the session now would be deciding on.
fn seen_now(id: Str) -> Seen<Details> { Seen.of(anonymous().send(Server.sessions.one(id)).details) }

pub fn canceling(id: Str) -> ExportCall<()> { Server.hosting.cancel(id, seen_now(id)) }

pub fn reopening(id: Str) -> ExportCall<()> { Server.hosting.reopen(id, seen_now(id)) }

pub fn asking_for(id: Str) -> ExportCall<Bool> { Server.seats.ask(id, seen_now(id)) }

// Has a newcomer by each of these names ask for a seat, and returns them.
pub fn asked_by(names: Str, id: Str) -> List<TestClient> {
  people = names.words().list().map(name => resident(name))
  for guest in people { _ = guest.send(asking_for(id)) }
  people
}

// Returns the confirmation of a move, as the session's page would offer it now.
pub fn moving(guest: TestClient, id: Str) -> ExportCall<()> {
  (listing, overlaps) =
    (guest.send(Server.sessions.one(id)), guest.send(Server.sessions.overlaps(id)))
  Server.seats.move_here(id, Seen.of(listing.details), Seen.of(overlaps.seats))
}

pub fn leaving(id: Str, place: Place) -> ExportCall<()> { Server.seats.leave(id, Seen.of(place)) }

pub fn standing_of(person: TestClient, id: Str) -> Standing {
  person.send(Server.sessions.one(id)).standing
}

// Returns the names of those who are seated, and then of those in line, as in "ann bo | cy".
pub fn lists(host: TestClient, id: Str) -> Text {
  found = host.send(Server.tables.guest_list(id))
  (seated, waiting) = (found.seated.map(it => it.name), found.waiting.map(it => it.name))
  (seated + ["|"] + waiting).join(" ")
}

pub fn wait_until(clock: Str) {
  wait((time.parse("2030-03-10T{clock}:00-03:00") else never) - Clock.now())
}
