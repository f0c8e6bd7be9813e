// What people do and read, by the calls that the page would make. A helper whose name ends in "ing"
// only returns the call, so that a test can send it as anyone, late, or twice.
import calls { Edit, ExportCall, Seen }
import time
import server/scenarios { TestClient, anonymous, wait }
import ../../share/mix { small_mix }
import ../access { Standing }
import ../hosting { Plan }
import ../seating { Place }
import ../seats
import ../sessions
import ../tables
import ./plans { plan_for }
import ./users { resident }

pub fn post(host: TestClient, plan: Plan) -> Text { host.send(Server.hosting.post(plan)) }

pub fn changing(id: Str, plan: Plan) -> calls.ExportCall<Plan> {
  Server.hosting.update(id, Edit.of(plan_for("Water", mix: small_mix), plan))
}

pub fn reschedule(host: TestClient, id: Str, clock: Str, seats: Int = 2) {
  plan = host.send(Server.hosting.saved_plan(id))
  var changed = copy plan
  changed.details.starts_at = time.TimeOfDay.parse(clock) else panic("that isn't a time")
  changed.mix.seats = seats
  _ = host.send(Server.hosting.update(id, Edit.of(plan, changed)))
}

pub fn canceling(id: Str) -> calls.ExportCall<()> {
  Server.hosting.cancel(id, Seen.of(plan_for("Water", mix: small_mix).details))
}

pub fn cancel(host: TestClient, id: Str) {
  details = copy host.send(Server.sessions.one(id)).details
  host.send(Server.hosting.cancel(id, Seen.of(details)))
}

pub fn reopening(id: Str) -> ExportCall<()> {
  Server.hosting.reopen(id, Seen.of(anonymous().send(Server.sessions.one(id)).details))
}

pub fn asking_for(id: Str) -> ExportCall<Bool> {
  Server.seats.ask(id, Seen.of(anonymous().send(Server.sessions.one(id)).details))
}

// Has a newcomer by each of these names ask for a seat, and returns them.
pub fn asked_by(names: Str, id: Str) -> List<TestClient> {
  people = names.words().list().map(name => resident(name))
  for guest in people { _ = guest.send(asking_for(id)) }
  people
}

// Returns the confirmation of a move, as the session's page would offer it now.
pub fn moving(guest: TestClient, id: Str) -> ExportCall<()> {
  (listing, overlaps) =
    (guest.send(Server.sessions.one(id)), guest.send(Server.sessions.overlaps(id)))
  Server.seats.move_here(id, Seen.of(listing.details), Seen.of(overlaps.seats))
}

pub fn leaving(id: Str, place: Place) -> ExportCall<()> { Server.seats.leave(id, Seen.of(place)) }

pub fn standing_of(person: TestClient, id: Str) -> Standing {
  person.send(Server.sessions.one(id)).standing
}

// Returns the names of those who are seated, and then of those in line, as in "ann bo | cy".
pub fn lists(host: TestClient, id: Str) -> Text {
  found = host.send(Server.tables.guest_list(id))
  (seated, waiting) = (found.seated.map(it => it.name), found.waiting.map(it => it.name))
  (seated + ["|"] + waiting).join(" ")
}

pub fn wait_until(clock: Str) {
  wait((time.parse("2030-03-10T{clock}:00-03:00") else never) - Clock.now())
}
