// What a reopening has to bring up to date.
part of state

fn check_reopening(before: State, after: State, edit tx: saved_state.Tx) {
  State { sessions, seatings, .. } = after

  // The other rules only look at what's new on a list. A canceled table's lists can fall behind
  // its guests' details and other seats, so a reopening has to treat all of them as new.
  reopened_afresh = sessions.all_changes(before.sessions, (id, _, _) => {
    not after.reopens(before, id)
      or (seatings.get(id) is some(stored) and after.could_list_afresh(id, opened(stored)))
  })

  kept_reopened_afresh = tx.keeps_rule(
    "a reopened table has its guests' saved details, and gives back no seat that overlaps another",
    reopened_afresh,
  )
  proved require kept_reopened_afresh

  returns_leave_lines = sessions.all_changes(before.sessions, (id, _, _) => {
    if not after.reopens(before, id) { return true }
    stored = seatings.get(id) else return false
    opened(stored).seated.all(guest => after.overlapping_lines(guest.id, id, tx.now).is_empty())
  })

  tx.guard_rule(
    "whoever gets a seat back leaves each open line that overlaps it",
    returns_leave_lines,
  )
}

fn State.reopens(self, before: State, session_id: Str) -> Bool {
  before.sessions.get(session_id)?.is_canceled == true
    and @sessions.get(session_id)?.is_canceled == false
}

fn State.could_list_afresh(self, session_id: Str, seating: Seating) -> Bool {
  claim result
    == (every guest: Guest { not seating.lists(guest) or @has_saved(guest) }
      and every id: Text { not seating.is_seated(id) or @is_free_for(id, session_id) })

  seating.guests().all(guest => @has_saved(guest))
    and seating.seated.all(guest => @overlapping_seats(guest.id, session_id).is_empty())
}

// A reopening may give guests their saved details, and take some off the lists, but adds nobody.
fn picks_up_from(before: Seating, after: Seating) -> Bool {
  claim result
    == (after.mix == before.mix
      and every guest: Guest { not after.lists(guest) or before.has(guest.id) }
      and every guest in after.waiting { not before.is_seated(guest.id) })

  ids = Set.of(before.guests().map(guest => guest.id))
  after.mix == before.mix
    and after.guests().all(guest => ids.has(guest.id))
    and after.waiting.all(guest => not before.is_seated(guest.id))
}
