// These tests break each rule in `State.rules` on purpose. The mutations never do, so nothing else
// would notice if a rule were weakened or removed.

import random
import ../share/mix { Mix, person, small_mix }
import ./access
import ./helpers/plans { plan_for }
import ./letters { Letter }
import ./seating { Guest, Step, after_step, with_long_line }
import ./serving { serve_table, resume_table }

const frans_session = Session {
  facilitator_id: "fran",
  details: plan_for("Water").details,
  starts: Moment.epoch() + 24h,
}

const older_neighbor = person(:from_60, :maipu)
const outsider = person(:from_30, :renca)

// Fran facilitates the session "1", where Ann has a seat. They and Bo have saved their details.
fn sample_state() -> State {
  var sample = State {}
  post(edit sample, "1", frans_session)
  for id in ["ann", "bo", "fran"] { save_details(edit sample, id, older_neighbor) }
  seat(edit sample, "ann")
  sample
}

fn save_details(edit current: State, id: Str, background: Background) {
  current.profiles.put(id, Private(id, Profile { background }))
}

fn post(edit current: State, id: Str, session: Session) {
  current.sessions.put(id, session)
  current.seatings.put(id, Private(session.facilitator_id, Seating.empty(small_mix) else never))
}

// Returns the name of the first rule that this user would break by this edit, or "" if none.
fn rule_broken(
  before: State,
  user_id: Str,
  role: Role = :resident,
  after_waiting: Duration = 0s,
  make_edit: fn(edit State),
) -> Text {
  var after = copy before
  var tx = saved_state.fake_tx(user_id, Moment.epoch() + after_waiting, role.rank())
  make_edit(edit after)
  saved_state.run_rules(before, after, edit tx)
  tx.broken_rule.map(rule => "{rule.text()}") else ""
}

// Returns whether the rules let this user make this edit to the sample.
fn is_allowed(
  user_id: Str,
  role: Role = :resident,
  after_waiting: Duration = 0s,
  make_edit: fn(edit State),
) -> Bool {
  rule_broken(sample_state(), user_id, role, after_waiting, make_edit) == ""
}

test "only an admin can set someone else's name" {
  expect is_allowed("ann", current => current.names.put("ann", "Ann"))
  expect not is_allowed("bo", current => current.names.put("ann", "Ann"))
  expect not is_allowed("bo", :facilitator, current => current.names.put("ann", "Ann"))
  expect is_allowed("bo", :admin, current => current.names.put("ann", "Ann"))
}

test "only its facilitator or an admin can post or change a session" {
  expect is_allowed("fran", :facilitator, current => post(edit current, "2", frans_session))
  expect not is_allowed("fran", current => post(edit current, "2", frans_session))
  expect not is_allowed("gabi", :facilitator, current => post(edit current, "2", frans_session))

  later = Session { ..frans_session, starts: frans_session.starts + 1h }
  expect is_allowed("fran", :facilitator, current => current.sessions.put("1", later))
  expect is_allowed("gabi", :admin, current => current.sessions.put("1", later))
  expect not is_allowed("gabi", :facilitator, current => current.sessions.put("1", later))

  taken_over = Session { ..frans_session, facilitator_id: "gabi" }
  expect not is_allowed("gabi", :facilitator, current => current.sessions.put("1", taken_over))
}

test "every session has a seating" {
  expect not is_allowed("fran", :facilitator, current => current.sessions.put("2", frans_session))
  expect not is_allowed("fran", :facilitator, current => current.seatings.remove("1"))
}

test "only a resident can set their own details" {
  details = Private(each("bo", "ann"), Profile { background: outsider })
  is_own = details.owner == "bo"
  expect is_allowed("bo", current => current.profiles.put("bo", details)) == is_own
  expect not is_allowed("ann", :admin, current => current.profiles.put("bo", details))
}

fn seat(
  edit current: State,
  id: Str,
  background: Background = older_neighbor,
  session_id: Str = "1",
) {
  guest = Guest { id, background }
  _ = access.rewrite_seating(edit current, session_id, seating => seating.with_request(guest))
}

fn correct(edit current: State, id: Str, background: Background, session_id: Str = "1") {
  guest = Guest { id, background }
  _ = access.rewrite_seating(edit current, session_id, it => it.with_correction(guest) else never)
}

test "only an open session can change" {
  expect is_allowed("bo", after_waiting: 24h - 1ms, current => seat(edit current, "bo"))
  expect not is_allowed("bo", after_waiting: 24h, current => seat(edit current, "bo"))

  later = Session { ..frans_session, starts: frans_session.starts + 1h }
  expect not is_allowed("fran", :admin, 24h, current => current.sessions.put("1", later))
}

fn unseat(edit current: State, id: Str) {
  _ = access.rewrite_seating(edit current, "1", seating => seating.without(id))
}

test "nobody changes another's place, but a facilitator can remove it" {
  expect not is_allowed("fran", each(:resident, :admin), current => seat(edit current, "bo"))
  expect is_allowed("ann", current => unseat(edit current, "ann"))
  expect is_allowed("fran", :facilitator, current => unseat(edit current, "ann"))
  expect not is_allowed("bo", :facilitator, current => unseat(edit current, "ann"))

  younger = person(:from_18, :maipu)
  expect rule_broken(
    sample_state(),
    "fran",
    :admin,
    current => correct(edit current, "ann", younger),
  ) == "nobody changes another's place, but a facilitator can remove it"
}

test "only whoever manages a session changes its mix" {
  user_id = each("fran", "ann")
  is_changed = is_allowed(user_id, :facilitator, current => {
    _ = access.rewrite_seating(
      edit current,
      "1",
      it => it.with_mix(Mix { ..small_mix, seats: 9 }) else never,
    )
  })

  expect is_changed == (user_id == "fran")
}

test "nobody is sent from their seat back to the line" {
  (ann, bo) = (
    Guest { id: "ann", background: person(:from_30, :renca) },
    Guest { id: "bo", background: person(:from_30, :renca) },
  )
  empty = Seating.empty(small_mix) else never
  overtaken = empty.with_request(bo).with_request(ann)
  expect not State {}.is_fair_change(
    "1",
    empty.with_request(ann),
    overtaken,
    "bo",
    each(true, false),
  )
}

// Returns the table that these guests would make by asking in this order.
fn asked_by(guests: [Guest], mix: Mix = small_mix) -> Seating {
  var seating = Seating.empty(mix) else never
  for guest in guests { seating = seating.with_request(guest) }
  seating
}

// None of these counts toward a minimum, so the first has the spare seat, and the others wait.
fn outsiders(ids: Str) -> Seating {
  asked_by(ids.words().list().map(id => Guest { id, background: outsider }))
}

// Returns whether the rules let this user turn one such table into another.
fn may_rearrange(user_id: Str, role: Role, from: Str, to: Str) -> Bool {
  var before = sample_state()
  for id in to.words() { save_details(edit before, id, outsider) }
  before.seatings.put("1", Private("fran", outsiders(from)))
  broken = rule_broken(before, user_id, role, current => {
    current.seatings.put("1", Private("fran", outsiders(to)))
  })

  expect broken is "" | "the line keeps its order, and nobody is passed over"
  broken == ""
}

test may_rearrange {
  "di", :resident, "ann bo cy", "ann bo cy di" => true
  "di", :resident, "ann bo cy", "ann bo di cy" => false
  "cy", :resident, "ann bo cy", "ann cy bo"    => false
  "fran", :admin, "ann bo cy", "ann cy bo"     => false
  "ann", :resident, "ann bo cy", "bo cy"       => true
  "ann", :resident, "ann bo cy", "cy bo"       => false
  "fran", :admin, "ann bo cy", "bo cy"         => true
  "fran", :admin, "ann bo cy", "cy bo"         => false
}

test "the line's rule allows what each step does, and no other order of the same guests" (
  steps: List<Step>,
  seed: u64,
) {
  var before = outsiders("0 1 2"), shuffler = random.new(seed)
  for step in steps {
    after = after_step(before, step)
    expect keeps_turns(before, after)

    var guests = after.guests()
    shuffler.shuffle(edit guests)
    rearranged = asked_by(guests, mix: after.mix)
    expect keeps_turns(before, rearranged) == (rearranged == after)
    before = after
  }
}

test "nobody takes a seat, or a place in line, under details that they haven't saved" {
  var before = sample_state()
  save_details(edit before, "cy", outsider)
  seat(edit before, "cy", outsider)  // The seats that are left are now all kept.
  save_details(edit before, "di", outsider)
  expect rule_broken(before, "di", current => seat(edit current, "di", outsider)) == ""

  refusal = "a guest is put on a list under their saved details"
  pretended = each(person(:from_18, :maipu), person(:from_30, :maipu), person(:from_45, :renca))
  expect rule_broken(before, "di", current => seat(edit current, "di", pretended)) == refusal
  expect rule_broken(before, "ed", current => seat(edit current, "ed", pretended)) == refusal
  expect rule_broken(before, "cy", current => correct(edit current, "cy", pretended)) == refusal
}

test "new details count at every open table, and no closed one" {
  var before = sample_state()
  post(edit before, "2", Session { ..frans_session, starts: frans_session.starts + 24h })
  seat(edit before, "ann", session_id: "2")
  corrected_at = each("", "1", "2", "1 2")
  waited = each(0s, 24h)
  broken = rule_broken(before, "ann", after_waiting: waited, current => {
    save_details(edit current, "ann", outsider)
    for id in corrected_at.words() { correct(edit current, "ann", outsider, session_id: id) }
  })

  expect broken == match (waited == 0s, corrected_at) {
    (true, "1 2") | (false, "2") => ""
    (false, "1") | (false, "1 2") => "only an open session's lists can change"
    else => "new details count at every open table"
  }
}

test "nobody is given a seat that overlaps another of theirs" {
  (later_by, is_canceled) = (each(0m, 119m, 120m), each(false, true))
  var before = sample_state()
  post(edit before, "2", Session { ..frans_session, starts: frans_session.starts + later_by })
  before.sessions.put("1", Session { ..frans_session, is_canceled })
  expect rule_broken(before, "ann", current => seat(edit current, "ann", session_id: "2"))
    == if is_canceled or later_by == 120m {
      ""
    } else {
      "nobody is given a seat that overlaps another of theirs"
    }
}

// Cy waits at "2", behind Di, and has no place at "1".
fn with_second_table(later_by: Duration) -> State {
  var sample = sample_state()
  post(edit sample, "2", Session { ..frans_session, starts: frans_session.starts + later_by })
  for id in ["di", "cy"] {
    save_details(edit sample, id, outsider)
    seat(edit sample, id, outsider, session_id: "2")
  }

  sample
}

fn drop_from_line(edit current: State, id: Str) {
  _ = access.rewrite_seating(edit current, "2", it => it.without_waiting([id]))
}

test "whoever gets a seat leaves each open line that overlaps it" {
  (later_by, is_left) = (each(119m, 120m), each(true, false))
  broken = rule_broken(with_second_table(later_by), "cy", current => {
    seat(edit current, "cy", outsider)
    if is_left { drop_from_line(edit current, "cy") }
  })

  expect broken
    == if is_left or later_by == 120m {
      ""
    } else {
      "whoever gets a seat leaves each open line that overlaps it"
    }
}

test "someone else's change only costs a place in line, and only for a seat that overlaps it" {
  later_by = each(119m, 120m)
  var before = with_second_table(later_by)
  for id in ["bo", "cy"] {
    save_details(edit before, id, outsider)
    seat(edit before, id, outsider)
  }

  refusal = "nobody changes another's place, but a facilitator can remove it"
  expect rule_broken(before, "bo", current => drop_from_line(edit current, "cy")) == refusal
  expect rule_broken(before, "bo", current => {
    unseat(edit current, "bo")  // Cy moves up.
    drop_from_line(edit current, "cy")
  }) == if later_by == 119m { "" } else { refusal }

  seat(edit before, "ann", session_id: "2")
  expect rule_broken(before, "bo", current => unseat(edit current, "ann")) == refusal
}

test "a guest's details can't be erased while an open table counts them" {
  expect rule_broken(sample_state(), "ann", current => current.profiles.remove("ann"))
    == "new details count at every open table"
  expect is_allowed("bo", current => current.profiles.remove("bo"))
}

test "each kind of change to a long line gets through the rules in time" {
  var before = sample_state()
  before.seatings.put("1", Private("fran", with_long_line()))
  expect rule_broken(before, "bo", current => seat(edit current, "bo")) == ""
  expect rule_broken(before, "0", current => unseat(edit current, "0")) == ""
  expect rule_broken(before, "7", current => {
    save_details(edit current, "7", older_neighbor)
    correct(edit current, "7", older_neighbor)
  }) == ""

  expect rule_broken(before, "fran", :facilitator, current => {
    _ = access.rewrite_seating(
      edit current,
      "1",
      it => it.with_mix(Mix { ..small_mix, seats: 40 }) else never,
    )
  }) == ""
}

test "a seat is given out in time when two long lines overlap" {
  set_time_limit(2m)
  var before = sample_state()
  post(edit before, "2", frans_session)
  for id in ["1", "2"] { before.seatings.put(id, Private("fran", with_long_line())) }
  broken = rule_broken(before, "0", current => {
    letters = serve_table(edit current, "1", :departure("0"), Moment.epoch()) else never
    expect letters
      == [Letter { guest_id: "1", session_id: "1", news: [:seated], lines_left: ["2"] }]
  })

  expect broken == ""
}

// ## Reopening

fn canceled(take current: State) -> State {
  current.sessions.put("1", Session { ..frans_session, is_canceled: true })
  current
}

fn reopen(edit current: State) { current.sessions.put("1", frans_session) }

test "a canceled session stays as it is, unless whoever manages it reopens it in time" {
  before = canceled(sample_state())
  expect rule_broken(before, "fran", :facilitator, 24h - 1ms, reopen) == ""
  expect rule_broken(before, "gabi", :admin, reopen) == ""
  for (user_id, role) in [("gabi", Role.facilitator), ("fran", Role.resident)] {
    expect rule_broken(before, user_id, role, reopen)
      == "only its facilitator or an admin can post or change a session"
  }

  refusal = "only an open session can change, but a canceled one can be reopened in time"
  expect rule_broken(before, "fran", :admin, 24h, reopen) == refusal
  later = Session {
    ..frans_session,
    starts: frans_session.starts + 1h,
    is_canceled: each(true, false),
  }

  expect rule_broken(before, "fran", :admin, current => current.sessions.put("1", later)) == refusal
  expect rule_broken(before, "fran", :admin, current => seat(edit current, "fran"))
    == "only an open session's lists can change"
}

test "a reopening adds nobody, sends nobody back to the line, and leaves the mix alone" {
  var before = canceled(sample_state())
  for id in ["ann", "bo", "cy", "fran"] { save_details(edit before, id, outsider) }
  before.seatings.put("1", Private("fran", outsiders("ann bo cy")))
  unfair = "nobody changes another's place, but a facilitator can remove it"
  (seating, refusal) = each(
    (outsiders("bo cy"), ""),
    (outsiders("ann bo cy fran"), unfair),
    (outsiders("bo ann cy"), unfair),
    (outsiders("ann bo cy").with_mix(Mix { ..small_mix, seats: 5 }) else never, unfair),
    (outsiders("ann cy bo"), "the line keeps its order, and nobody is passed over"),
  )
  expect rule_broken(before, "fran", :facilitator, current => {
    reopen(edit current)
    current.seatings.put("1", Private("fran", seating))
  }) == refusal
}

const not_afresh =
  "a reopened table has its guests' saved details, and gives back no seat that overlaps another"

test "a reopened table counts its guests by the details that they have saved since" {
  var before = canceled(sample_state())
  save_details(edit before, "ann", outsider)
  expect rule_broken(before, "fran", :facilitator, reopen) == not_afresh
  expect rule_broken(before, "fran", :facilitator, current => {
    reopen(edit current)
    correct(edit current, "ann", outsider)
  }) == ""
}

test "nobody gets back a seat that overlaps another, or stays in a line that overlaps it" {
  (later_by, background) = (each(119m, 120m), each(older_neighbor, outsider))
  var before = canceled(with_second_table(later_by))
  save_details(edit before, "ann", background)
  correct(edit before, "ann", background)
  seat(edit before, "ann", background, session_id: "2")
  expect rule_broken(before, "fran", :facilitator, reopen)
    == if later_by == 120m {
      ""
    } else if background == older_neighbor {
      not_afresh
    } else {
      "whoever gets a seat back leaves each open line that overlaps it"
    }
}

test "a table with a long line is reopened in time" {
  set_time_limit(2m)
  var before = canceled(sample_state())
  before.seatings.put("1", Private("fran", with_long_line()))
  ids = with_long_line().guests().map(guest => guest.id)
  for id in ids { save_details(edit before, id, older_neighbor) }
  broken = rule_broken(before, "fran", :facilitator, current => {
    reopen(edit current)
    letters = resume_table(edit current, "1", ids, Moment.epoch())
    expect letters.size == ids.size and access.availability(current, "1").seated == 3
    expect letters.all(it => it.news == [:reopened])
  })

  expect broken == ""
}
