// What facilitators do to sessions.
import calls
import server/backend { Tx, User }
import server/private_rows { Private }
import ../share/details { Details }
import ../share/mix { Mix }
import ./access
import ./local_time
import ./seating { Seating }
import ./state { Session, State }

// All that a facilitator fills in.
pub data Plan { details: Details, mix: Mix }

// Returns the new session's id.
export mutation post(user: User, edit db: State, edit tx: Tx, plan: Plan) -> Text {
  access.check_facilitator(user)
  starts = future_start(plan.details, tx.now)
  seating = Seating.empty(plan.mix) else fail too_few_seats()
  id = tx.new_id()
  db.sessions.insert(id, Session { facilitator_id: user.id, details: plan.details, starts })
  db.seatings.insert(id, Private(user.id, seating))
  id
}

fn future_start(details: Details, now: Moment) -> Moment {
  starts = local_time.start_of(details)
  if starts <= now {
    fail calls.invalid("That day and time have already passed.", field: "details.day")
  }

  starts
}

fn too_few_seats() -> calls.CallError {
  calls.invalid("The minimums by age, or those by district, add up to more than the seats.")
}
