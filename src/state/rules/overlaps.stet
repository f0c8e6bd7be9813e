// Nobody is given two seats at the same time.
part of state

fn check_overlaps(before: State, after: State, edit tx: saved_state.Tx) {
  State { seatings, .. } = after

  // Seats that overlap may already be saved, and an edit can make more, so this is only about
  // those that are given.
  no_new_overlap = seatings.all_changes(before.seatings, (id, old_row, new_row) => {
    (some(was), some(stored)) = (old_row, new_row) else return true
    after.seats_only_the_free(id, opened(was), opened(stored))
  })

  kept_no_new_overlap =
    tx.keeps_rule("nobody is given a seat that overlaps another of theirs", no_new_overlap)
  proved require kept_no_new_overlap

  leaves_other_lines = seatings.all_changes(before.seatings, (id, old_row, new_row) => {
    (some(was), some(stored)) = (old_row, new_row) else return true
    opened(stored)
      .seated_since(opened(was))
      .all(guest_id => { after.overlapping_lines(guest_id, id, tx.now).is_empty() })
  })

  tx.guard_rule("whoever gets a seat leaves each open line that overlaps it", leaves_other_lines)
}

fn State.seats_only_the_free(self, session_id: Str, before: Seating, after: Seating) -> Bool {
  claim result == every id: Text {
    before.is_seated(id) or not after.is_seated(id) or @is_free_for(id, session_id)
  }

  after.seated_since(before).all(id => @overlapping_seats(id, session_id).is_empty())
}
