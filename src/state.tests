// These tests break each rule in `State.rules` on purpose. The mutations never do, so nothing else
// would notice if a rule were weakened or removed.

import ../share/mix { small_mix }
import ./hosting { details_on }

const frans_session = Session {
  facilitator_id: "fran",
  details: details_on("2027-03-10"),
  starts: Moment.epoch() + 24h,
}

// Fran facilitates the session "1".
fn sample_state() -> State {
  var sample = State {}
  post(edit sample, "1", frans_session)
  sample
}

fn post(edit current: State, id: Str, session: Session) {
  current.sessions.put(id, session)
  current.seatings.put(id, Private(session.facilitator_id, Seating.empty(small_mix) else never))
}

// Returns whether the rules let this user make this edit to the sample.
fn is_allowed(user_id: Str, role: Role = :resident, make_edit: fn(edit State)) -> Bool {
  before = sample_state()
  var after = copy before, tx = saved_state.fake_tx(user_id, Moment.epoch(), role.rank())
  make_edit(edit after)
  saved_state.run_rules(before, after, edit tx)
  tx.broken_rule is none
}

test "only an admin can set someone else's name" {
  expect is_allowed("ann", current => current.names.put("ann", "Ann"))
  expect not is_allowed("bo", current => current.names.put("ann", "Ann"))
  expect not is_allowed("bo", :facilitator, current => current.names.put("ann", "Ann"))
  expect is_allowed("bo", :admin, current => current.names.put("ann", "Ann"))
}

test "only its facilitator or an admin can post or change a session" {
  expect is_allowed("fran", :facilitator, current => post(edit current, "2", frans_session))
  expect not is_allowed("fran", current => post(edit current, "2", frans_session))
  expect not is_allowed("gabi", :facilitator, current => post(edit current, "2", frans_session))

  later = Session { ..frans_session, starts: frans_session.starts + 1h }
  expect is_allowed("fran", :facilitator, current => current.sessions.put("1", later))
  expect is_allowed("gabi", :admin, current => current.sessions.put("1", later))
  expect not is_allowed("gabi", :facilitator, current => current.sessions.put("1", later))

  taken_over = Session { ..frans_session, facilitator_id: "gabi" }
  expect not is_allowed("gabi", :facilitator, current => current.sessions.put("1", taken_over))
}

test "every session has a seating" {
  expect not is_allowed("fran", :facilitator, current => current.sessions.put("2", frans_session))
  expect not is_allowed("fran", :facilitator, current => current.seatings.remove("1"))
}
