// A change to one table, and what it does to the lines at others. Each change to a table's lists
// goes through here.
import ./access
import ./seating { Change }
import ./state { State }

// What happened to someone who was waiting. They're passed over if they have a seat at that time.
pub type Outcome = moved_up(lines_left: List<Text>) | passed_over
pub data Turn { guest_id: Text, outcome: Outcome }

// Whether the change has been made at this table, whoever it seated has left each open line that
// overlaps it, and nothing else has happened to any table.
pub spec fn is_made(
  before: State,
  after: State,
  session_id: Str,
  change: Change,
  now: Moment,
) -> Bool {
  was = before.seating(session_id) else return false
  made = was.after(change, access.busy_in_line(before, session_id)) else return false
  after.is_reseated(before, session_id, made) and every id: Text {
    if before.is_open(id, now)
        and before.are_at_once(session_id, id)
        and before.seating(id) is some(other) {
      after.is_reseated(before, id, other.without_waiting(made.seated_since(was)))
    } else {
      id == session_id or identical(after.seatings.row(id), before.seatings.row(id))
    }
  }
}

// Returns those whose turn came, so that they can be told, or none if the table can't keep its
// promise after this change. Only the functions that main.stet lists can call this.
pub fn change_table(edit db: State, session_id: Str, change: Change, now: Moment) -> List<Turn>? {
  claim if succeeds and result is not none { is_made(old db, db, session_id, change, now) }

  busy = access.busy_in_line(db, session_id)
  shift = access.change_seating(
    edit db,
    session_id,
    it => it.after(change, busy) else fail OutOfReach {},
  ) catch OutOfReach(_) {
    return none
  }

  moved_up = shift.moved_up.map(guest_id => {
    Turn { guest_id, outcome: :moved_up(db.lines_during(guest_id, session_id, now)) }
  })

  passed_over = busy
    .filter(id => change != :departure(id) and not db.sessions_of(id).has(session_id))
    .map(guest_id => Turn { guest_id, outcome: :passed_over })

  leave_lines(edit db, shift.seated, session_id, now)
  moved_up + passed_over
}

type OutOfReach {}

// Nobody who waits could take a seat, so a shorter line seats nobody, and this goes no further.
// Saving a table takes as long as its line, so each is saved once, however many leave it.
fn leave_lines(edit db: State, guest_ids: [Text], session_id: Str, now: Moment) {
  for id in Set.of(guest_ids.flat_map(guest_id => db.lines_during(guest_id, session_id, now))) {
    _ = access.change_seating(edit db, id, it => it.without_waiting(guest_ids))
  }
}
