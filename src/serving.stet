// Serving a table after a change or a reopening: its free seats go to its line, and whoever is
// seated leaves the lines that overlap it. This returns the letters to send, and its callers queue
// them.
import server/backend { User }
import ../share/background { Background }
import ./access
import ./letters { Letter }
import ./seating { Change, Guest, Seating, sends_nobody_back }
import ./state { State }

part proofs/serving

// Whether the change has been made at this table, whoever it seated has left each open line that
// overlaps it, and nothing else has happened to any table.
spec fn is_made(
  before: State,
  after: State,
  session_id: Str,
  change: Change,
  busy: [Text],
  now: Moment,
) -> Bool {
  opaque
  was = before.seating(session_id) else return false
  made = was.after(change, busy) else return false
  access.are_busy_in_line(busy, before, session_id)
    and after.is_reseated(before, session_id, made)
    and have_left_lines(before, after, session_id, made.seated_since(was), now)
}

// Whether these guests have left each open line that overlaps this table, and that's all that has
// happened at the others.
spec fn have_left_lines(
  before: State,
  after: State,
  session_id: Str,
  guest_ids: [Text],
  now: Moment,
) -> Bool {
  every id: Text {
    if before.is_open(id, now)
        and before.are_overlapping(session_id, id)
        and before.seating(id) is some(other) {
      after.is_reseated(before, id, other.without_waiting(guest_ids))
    } else {
      id == session_id or identical(after.seatings.row(id), before.seatings.row(id))
    }
  }
}

// All that can come of making the change at any number of open tables, one after another. This
// says what mustn't happen to anyone, without speaking of turns.
pub spec fn harms_nobody(before: State, after: State, change: Change, now: Moment) -> Bool {
  opaque
  identical(after, State { ..before, seatings: after.seatings, outbox: after.outbox })
    and every id: Text {
      match (before.seating(id), after.seating(id)) {
        (some(was), some(made)) => change.allows(was, made)
          and after.seatings.row(id)?.owner == before.seatings.row(id)?.owner
        (was, made) => was is none and made is none
      }
    }
    and every id: Text {
      before.is_open(id, now) or identical(after.seatings.row(id), before.seatings.row(id))
    }
    // Nobody is given a seat that overlaps another of theirs.
    and every id: Text, guest_id: Text {
      if after.has_seat(guest_id, id) and not before.has_seat(guest_id, id) {
        after.is_free_for(guest_id, id)
      }
    }
    // Nobody else loses a place, unless they have a seat at the same time.
    and every id: Text, guest_id: Text {
      if before.has_place(guest_id, id) and not after.has_place(guest_id, id) {
        change == :departure(guest_id) or not after.is_free_for(guest_id, id)
      }
    }
}

// Whether the table is open, and anyone who is new to it has no seat at the same time.
pub spec fn may_make(db: State, session_id: Str, change: Change, now: Moment) -> Bool {
  db.is_open(session_id, now)
    and if change is :request(guest) {
      db.has_place(guest.id, session_id) or db.is_free_for(guest.id, session_id)
    }
}

// Whether the same people are seated at this table as before.
pub spec fn seats_the_same(before: State, after: State, id: Str) -> Bool {
  identical(after.seating(id)?.seated, before.seating(id)?.seated)
}

pub spec fn is_made_safely(
  before: State,
  after: State,
  session_id: Str,
  change: Change,
  now: Moment,
) -> Bool {
  opaque
  any busy: List<Text> { is_made(before, after, session_id, change, busy, now) }
    and harms_nobody(before, after, change, now)
    and after.seating(session_id) is some(made)
    and change.is_done_at(made)
    and every id: Text { id == session_id or seats_the_same(before, after, id) }
}

// Whether the change has been made at each of these tables, one after another, and nothing else.
pub spec fn is_made_in_order(
  before: State,
  after: State,
  ids: [Text],
  change: Change,
  now: Moment,
) -> Bool {
  last = ids.last() else return identical(after, before)
  any between: State {
    is_made_in_order(before, between, ids[..ids.size - 1], change, now)
      and is_made_safely(between, after, last, change, now)
  }
}

// Makes the change, and returns a letter for each guest whose turn came. Returns none if the table
// couldn't keep its promise. Only the functions that main.stet lists can call this.
pub fn serve_table(edit db: State, session_id: Str, change: Change, now: Moment) -> List<Letter>? {
  proved require may_make(db, session_id, change, now)
  claim if succeeds and result is not none { is_made_safely(old db, db, session_id, change, now) }
  claim identical(db, State { ..old db, seatings: db.seatings })

  busy = access.busy_in_line(db, session_id)
  seated = access.rewrite_seating(
    edit db,
    session_id,
    it => it.after(change, busy) else fail OutOfReach {},
  ) catch OutOfReach(_) {
    return none
  }

  // Someone who asks is answered at once. Any other change only seats people from the line.
  from_line = if change is :request(_) { [] } else { seated[..] }
  moved_up = from_line.map(guest_id => {
    lines_left = db.overlapping_lines(guest_id, session_id, now)
    Letter { guest_id, session_id, news: [:seated], lines_left }
  })

  passed_over = busy
    .filter(id => change != :departure(id) and not db.sessions_of(id).has(session_id))
    .map(guest_id => Letter { guest_id, session_id, news: [:passed_over] })

  spec so_far = db
  prove (old db).seating(session_id) is some(was)
    and was.after(change, busy) is some(made)
    and db.is_reseated(old db, session_id, made)
    and identical(seated, made.seated_since(was))
  prove db.seatings.differs_only_at((old db).seatings, session_id)
  prove every id: Text {
    db.is_open(id, now) == (old db).is_open(id, now)
      and db.are_overlapping(session_id, id) == (old db).are_overlapping(session_id, id)
  }

  leave_lines(edit db, seated, session_id, now)
  prove identical(db.seatings.row(session_id), so_far.seatings.row(session_id))
  prove is_made(old db, db, session_id, change, busy, now)
  proof one_change_harms_nobody(old db, db, session_id, change, busy, now)
  moved_up + passed_over
}

type OutOfReach {}

// Whether this table has picked up from its lists, whoever is now seated there has left each open
// line that overlaps it, and nothing else has happened to any table.
pub spec fn is_resumed(
  before: State,
  after: State,
  session_id: Str,
  guest_ids: [Text],
  now: Moment,
) -> Bool {
  identical(after, State { ..before, seatings: after.seatings, outbox: after.outbox })
    and after.seating(session_id) is some(made)
    and after.is_reseated(before, session_id, made)
    and is_fair_reopening(before, session_id, made, guest_ids)
    and every id: Text { not made.is_seated(id) or after.is_free_for(id, session_id) }
    and every id: Text {
      id == session_id or only_busy_have_left(before, after, id, now)
    }
    and any seated: List<Text> {
      every id: Text { seated.has(id) == made.is_seated(id) }
        and have_left_lines(before, after, session_id, seated, now)
    }
}

// Whether all that this table has lost is people in its line who have a seat at the same time.
spec fn only_busy_have_left(before: State, after: State, id: Str, now: Moment) -> Bool {
  if identical(after.seatings.row(id), before.seatings.row(id)) { return true }
  (some(was), some(made)) = (before.seating(id), after.seating(id)) else return false
  before.is_open(id, now)
    and after.is_reseated(before, id, made)
    and made.mix == was.mix
    and made.seated == was.seated
    and sends_nobody_back(was, made)
    and every guest: Guest {
      made.lists(guest) == was.lists(guest)
        or (was.lists(guest)
          and not was.is_seated(guest.id)
          and not after.is_free_for(guest.id, id))
    }
}

spec fn is_fair_reopening(
  before: State,
  session_id: Str,
  made: Seating,
  guest_ids: [Text],
) -> Bool {
  opaque
  was = before.seating(session_id) else return false
  made.mix == was.mix
    // Nobody is added, or counted by old details, or sent from a seat to the line.
    and every guest: Guest {
      not made.lists(guest)
        or (was.has(guest.id)
          and guest_ids.has(guest.id)
          and before.details_of(guest.id) == guest.background)
    }
    and every guest in made.waiting { not was.is_seated(guest.id) }
    // Whoever is free to come keeps their place, unless they've stopped counting toward a minimum.
    and every guest in was.seated {
      if is_free_to_come(before, session_id, guest_ids, guest.id)
          and before.details_of(guest.id) is some(details) {
        made.is_seated(guest.id) or not was.mix.still_counts(guest.background, details)
      }
    }
    and every guest in was.waiting {
      made.has(guest.id) or not is_free_to_come(before, session_id, guest_ids, guest.id)
    }
}

spec fn is_free_to_come(db: State, session_id: Str, guest_ids: [Text], id: Str) -> Bool {
  guest_ids.has(id) and db.details_of(id) is not none and db.is_free_for(id, session_id)
}

// Brings the lists of a session that has just been reopened up to date, and returns a letter for
// each of `guest_ids`. Anyone else is taken off the lists. Only the functions that main.stet lists
// can call this.
pub fn resume_table(
  edit db: State,
  session_id: Str,
  guest_ids: [Text],
  now: Moment,
) -> List<Letter> {
  claim if succeeds { is_resumed(old db, db, session_id, guest_ids, now) }
  claim if succeeds { result.map(it => it.guest_id) == guest_ids }

  saved = access.saved_details(db, guest_ids)
  busy = guest_ids.filter(id => not db.overlapping_seats(id, session_id).is_empty())
  prove every id: Text {
    busy.has(id) == (guest_ids.has(id) and not db.is_free_for(id, session_id))
  }

  _ = access.rewrite_seating(edit db, session_id, it => it.resumed(saved, busy))
  spec so_far = db
  prove (old db).seating(session_id) is some(was)
    and db.is_reseated(old db, session_id, was.resumed(saved, busy))
  prove db.seatings.differs_only_at((old db).seatings, session_id)
  prove every id: Text {
    db.is_open(id, now) == (old db).is_open(id, now)
      and db.are_overlapping(session_id, id) == (old db).are_overlapping(session_id, id)
  }

  seated = guest_ids.filter(id => db.seats_of(id).has(session_id))
  prove every id: Text { seated.has(id) == db.has_seat(id, session_id) }
  letters = guest_ids.map(guest_id => reopening_letter(db, guest_id, session_id, now))
  leave_lines(edit db, seated, session_id, now)
  prove identical(db.seatings.row(session_id), so_far.seatings.row(session_id))
  prove have_left_lines(old db, db, session_id, seated, now)
  proof reopening_is_fair(
    old db,
    session_id,
    db.seating(session_id) else never,
    guest_ids,
    saved,
    busy,
  )
  prove every id: Text { id == session_id or only_busy_have_left(old db, db, id, now) } by {
    if id != session_id {
      leaving_lines_harms_nobody(old db, db, session_id, seated, id, now)
    }
  }

  prove every id: Text { id == session_id or seats_the_same(old db, db, id) }
  prove every id: Text {
    db.is_free_for(id, session_id) == (old db).is_free_for(id, session_id)
  }

  letters
}

// Call this once the table has picked up, but before its guests have left their other lines.
fn reopening_letter(db: State, guest_id: Str, session_id: Str, now: Moment) -> Letter {
  var letter = Letter { guest_id, session_id, news: [:reopened] }
  if db.seats_of(guest_id).has(session_id) {
    letter.lines_left = db.overlapping_lines(guest_id, session_id, now)
  } else if not db.sessions_of(guest_id).has(session_id) {
    is_free = db.overlapping_seats(guest_id, session_id).is_empty()
    letter.news.push(if is_free { :was_unfit } else { :was_busy })
  }

  letter
}

// Nobody who waits could take a seat, so a shorter line seats nobody, and this goes no further.
// Saving a table takes as long as its line, so each is saved once, however many leave it.
fn leave_lines(edit db: State, guest_ids: [Text], session_id: Str, now: Moment) {
  spec before = old db
  claim identical(db, State { ..before, seatings: db.seatings })
  claim if succeeds {
    every id: Text {
      if before.is_open(id, now)
          and before.are_overlapping(session_id, id)
          and before.seating(id) is some(other) {
        db.is_reseated(before, id, other.without_waiting(guest_ids))
      } else {
        identical(db.seatings.row(id), before.seatings.row(id))
      }
    }
  }

  lines = Set.of(guest_ids.flat_map(guest_id => db.overlapping_lines(guest_id, session_id, now)))
  prove every id: Text {
    lines.has(id)
      == (before.are_overlapping(session_id, id)
        and guest_ids.any(guest_id => before.is_waiting(guest_id, id, now)))
  }

  for id in lines {
    invariant identical(db, State { ..before, seatings: db.seatings })
    invariant every other: Text {
      if lines.has(other) and not _rest.has(other) {
        db.is_reseated(before, other, before.seating(other)?.without_waiting(guest_ids))
      } else {
        identical(db.seatings.row(other), before.seatings.row(other))
      }
    }

    spec so_far = db
    prove identical(db.seatings.row(id), before.seatings.row(id))
    _ = access.rewrite_seating(edit db, id, it => it.without_waiting(guest_ids))
    prove db.is_reseated(before, id, before.seating(id)?.without_waiting(guest_ids))
    prove db.seatings.differs_only_at(so_far.seatings, id)
  }
}
