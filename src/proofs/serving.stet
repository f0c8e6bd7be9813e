// Lemmas that lead from one table's change to the rules in state/rules.
part of serving

proof fn one_change_harms_nobody(
  before: State,
  after: State,
  session_id: Str,
  change: Change,
  busy: [Text],
  now: Moment,
) {
  require may_make(before, session_id, change, now)
    and is_made(before, after, session_id, change, busy, now)
  require identical(after, State { ..before, seatings: after.seatings })
  claim harms_nobody(before, after, change, now)
  claim every id: Text { id == session_id or seats_the_same(before, after, id) }

  prove every id: Text { id == session_id or seats_the_same(before, after, id) }
  prove every id: Text {
    if (before.seating(id), after.seating(id)) is (some(was), some(made)) {
      change.allows(was, made)
    }
  }

  prove every id: Text, other: Text {
    after.are_overlapping(id, other) == before.are_overlapping(other, id)
  }

  prove every guest_id: Text {
    after.is_free_for(guest_id, session_id) == before.is_free_for(guest_id, session_id)
  }

  prove every guest_id: Text {
    if after.has_seat(guest_id, session_id) and not before.has_seat(guest_id, session_id) {
      before.is_free_for(guest_id, session_id)
    }
  }

  prove every id: Text, guest_id: Text {
    if id != session_id and before.has_place(guest_id, id) and not after.has_place(guest_id, id) {
      after.has_seat(guest_id, session_id) and after.are_overlapping(id, session_id)
    }
  }

  prove every guest_id: Text {
    if before.has_place(guest_id, session_id) and not after.has_place(guest_id, session_id) {
      change == :departure(guest_id) or not before.is_free_for(guest_id, session_id)
    }
  }
}

pub proof fn mail_changes_no_table(
  before: State,
  made: State,
  mailed: State,
  session_id: Str,
  change: Change,
  now: Moment,
) {
  require is_made_safely(before, made, session_id, change, now)
  require identical(mailed, State { ..made, outbox: mailed.outbox })
  claim is_made_safely(before, mailed, session_id, change, now)
}

pub proof fn harmless_changes_add_up(
  first: State,
  second: State,
  third: State,
  change: Change,
  now: Moment,
) {
  require change is :departure(_) | :correction(_)
  require harms_nobody(first, second, change, now) and harms_nobody(second, third, change, now)
  claim harms_nobody(first, third, change, now)

  prove every id: Text, other: Text {
    third.are_overlapping(id, other) == second.are_overlapping(other, id)
  }

  prove every id: Text, guest_id: Text {
    if second.has_seat(guest_id, id) and change != :departure(guest_id) {
      third.has_seat(guest_id, id)
    }
  }
}

pub proof fn harmless_change_keeps_the_rules(
  before: State,
  after: State,
  change: Change,
  user: User,
  now: Moment,
) {
  require harms_nobody(before, after, change, now)
  require match change {
    :request(guest) | :correction(guest) =>
      guest.id == user.id and before.details_of(user.id) == guest.background
    :departure(leaver) => leaver == user.id or every id: Text {
      before.is_open(id, now) == false
        or access.manages(before, user, id)
        or after.has_place(leaver, id) == before.has_place(leaver, id)
    }
    :new_mix(_) => every id: Text {
      access.manages(before, user, id) or after.seating(id)?.mix == before.seating(id)?.mix
    }
  }

  claim after.keeps_list_rules(before, user.id, user.role, now)
  claim identical(after, State { ..before, seatings: after.seatings, outbox: after.outbox })

  prove every id: Text {
    if (before.seating(id), after.seating(id)) is (some(was), some(made)) {
      sends_nobody_back(was, made)
    }
  }
}

// A move is some departures and then a request.
pub proof fn move_keeps_the_rules(
  before: State,
  between: State,
  after: State,
  mover: Guest,
  user: User,
  session_id: Str,
  now: Moment,
) {
  require mover.id == user.id and before.details_of(user.id) == mover.background
  require harms_nobody(before, between, :departure(user.id), now)
  require harms_nobody(between, after, :request(mover), now)
  require not before.has_place(user.id, session_id)
  require every id: Text {
    id == session_id or between.has_place(user.id, id) or not after.has_place(user.id, id)
  }

  claim after.keeps_list_rules(before, user.id, user.role, now)
  claim identical(after, State { ..before, seatings: after.seatings, outbox: after.outbox })

  prove every id: Text, other: Text {
    after.are_overlapping(id, other) == between.are_overlapping(other, id)
  }

  prove every id: Text, guest_id: Text {
    if between.has_seat(guest_id, id) { after.has_seat(guest_id, id) }
  }

  prove every id: Text, guest_id: Text {
    if after.has_seat(guest_id, id) and not before.has_seat(guest_id, id) {
      after.is_free_for(guest_id, id)
    }
  }

  prove every id: Text {
    if (before.seating(id), after.seating(id)) is (some(was), some(made)) {
      sends_nobody_back(was, made)
    }
  }

  prove every id: Text {
    if (before.seating(id), after.seating(id)) is (some(was), some(made)) {
      after.is_fair(id, was, made, user.id, false)
    }
  }
}

pub proof fn one_more_table(
  before: State,
  between: State,
  after: State,
  ids: [Text],
  change: Change,
  now: Moment,
) {
  require ids.size > 0 and is_made_in_order(before, between, ids[..ids.size - 1], change, now)
  require is_made_safely(between, after, ids[ids.size - 1], change, now)
  claim is_made_in_order(before, after, ids, change, now)
}

proof fn reopening_is_fair(
  before: State,
  session_id: Str,
  made: Seating,
  guest_ids: [Text],
  saved: Map<Text, Background>,
  busy: [Text],
) {
  require before.seating(session_id) is some(was) and made.is_resumed_from(was, saved, busy)
  require every id: Text {
    saved.get(id) == if guest_ids.has(id) { before.details_of(id) } else { none }
  }

  require every id: Text {
    busy.has(id) == (guest_ids.has(id) and not before.is_free_for(id, session_id))
  }

  claim is_fair_reopening(before, session_id, made, guest_ids)
}

proof fn leaving_lines_harms_nobody(
  before: State,
  after: State,
  session_id: Str,
  seated: [Text],
  id: Str,
  now: Moment,
) {
  require id != session_id and identical(after.sessions, before.sessions)
  require have_left_lines(before, after, session_id, seated, now)
  require every guest_id in seated { after.has_seat(guest_id, session_id) }
  claim only_busy_have_left(before, after, id, now)

  prove after.are_overlapping(id, session_id) == before.are_overlapping(session_id, id)
}
