// A resident's details, and their requests for seats.
import calls { Seen }
import server/backend { Tx, User }
import server/private_rows { Private }
import ../share/background { Background }
import ../share/details { Details }
import ./access
import ./outbox
import ./seating { Change, Guest, Place }
import ./sessions
import ./sessions { Overlap }
import ./state { Profile, State }
import ./serving

export query my_background(user: User?, db: State) -> Background? by anyone {
  access.own_background(db, try user)
}

// Each open session that they've signed up for counts them by the new details. Otherwise someone
// could take a kept seat, and then stop being who it was kept for.
export mutation set_background(user: User, edit db: State, edit tx: Tx, background: Background) {
  claim if succeeds { db.details_of(user.id) == background }
  claim if succeeds {
    every id: Text {
      if db.is_open(id, (old tx).now) and db.seating(id) is some(seating) {
        every guest: Guest {
          not seating.lists(guest) or guest.id != user.id or guest.background == background
        }
      }
    }
  }

  claim if succeeds {
    db.keeps_list_rules(old db, user.id, user.role, (old tx).now)
  }

  claim if succeeds {
    is_changed_everywhere(
      State { ..old db, profiles: db.profiles },
      db,
      user.id,
      :correction(Guest { id: user.id, background }),
      (old tx).now,
    )
  }

  db.profiles.put(user.id, Private(user.id, Profile { background }))
  spec saved = db
  change = Change.correction(Guest { id: user.id, background })
  change_everywhere(edit db, edit tx, user.id, change)
  proof serving.harmless_change_keeps_the_rules(saved, db, change, user, tx.now)
}

// Whether the change has been made at each of this person's open tables in order, so that it has
// reached them all, and has seated nobody at any other.
pub spec fn is_changed_everywhere(
  before: State,
  after: State,
  user_id: Str,
  change: Change,
  now: Moment,
) -> Bool {
  opaque
  is_made_at_each = any ids: List<Text> {
    every id: Text { ids.has(id) == before.has_open_place(user_id, id, now) }
      and before.are_in_order(ids)
      and serving.is_made_in_order(before, after, ids, change, now)
  }

  is_made_at_each and serving.harms_nobody(before, after, change, now) and every id: Text {
    if before.has_open_place(user_id, id, now) {
      after.seating(id) is some(seating) and change.is_done_at(seating)
    } else {
      serving.seats_the_same(before, after, id)
    }
  }
}

fn change_everywhere(edit db: State, edit tx: Tx, user_id: Str, change: Change) {
  proved require change is :departure(_) | :correction(_)
  claim if succeeds {
    is_changed_everywhere(old db, db, user_id, change, (old tx).now)
  }

  change_places(edit db, edit tx, db.open_sessions_of(user_id, tx.now), change)
}

// Serves the tables in the order that's given.
fn change_places(edit db: State, edit tx: Tx, ids: [Text], change: Change) {
  spec before = old db
  spec now = (old tx).now
  proved require change is :departure(_) | :correction(_)
  proved require every id in ids { db.is_open(id, tx.now) }
  claim if succeeds { serving.is_made_in_order(before, db, ids, change, now) }
  claim if succeeds { serving.harms_nobody(before, db, change, now) }
  claim if succeeds {
    every id: Text {
      if ids.has(id) {
        db.seating(id) is some(seating) and change.is_done_at(seating)
      } else {
        serving.seats_the_same(before, db, id)
      }
    }
  }

  for done, session_id in ids {
    invariant serving.is_made_in_order(before, db, ids[..done], change, now)

    // No table's change does harm, and so nor do all of them so far.
    invariant tx.now == now and serving.harms_nobody(before, db, change, now)
    invariant every id: Text {
      if ids[..done].has(id) {
        db.seating(id) is some(seating) and change.is_done_at(seating)
      } else {
        serving.seats_the_same(before, db, id)
      }
    }

    spec so_far = db
    change_place(edit db, edit tx, session_id, change)
    proof serving.one_more_table(before, so_far, db, ids[..done + 1], change, now)
    proof serving.harmless_changes_add_up(before, so_far, db, change, now)
  }
}

// Only a correction can be refused.
fn change_place(edit db: State, edit tx: Tx, session_id: Str, change: Change) {
  proved require serving.may_make(db, session_id, change, tx.now)
  claim if succeeds {
    serving.is_made_safely(old db, db, session_id, change, (old tx).now)
  }

  letters = serving.serve_table(edit db, session_id, change, tx.now)
    else fail seat_is_kept(access.session(db, session_id).details)
  spec made = db
  outbox.add(edit db.outbox, edit tx, letters)
  proof serving.mail_changes_no_table(old db, made, db, session_id, change, tx.now)
}

fn seat_is_kept(details: Details) -> calls.CallError {
  calls.invalid(
    `With those details, your seat at “{title}” would be one that's kept for other groups. Give it up first.`
  ).with_value("title", details.title)
}

// The page may have shown a free seat that has since gone, so this returns whether they got one.
// Nobody is signed up for a day or a place that they haven't seen.
export mutation ask(
  user: User,
  edit db: State,
  edit tx: Tx,
  session_id: Text,
  seen: Seen<Details>,
) -> Bool {
  claim if succeeds {
    (old db).details_of(user.id) is some(details)
      and serving.is_made_safely(
        old db,
        db,
        session_id,
        :request(Guest { id: user.id, background: details }),
        (old tx).now,
      )
  }

  claim if succeeds { db.seating(session_id)?.is_seated(user.id) == result }
  claim if succeeds {
    db.keeps_list_rules(old db, user.id, user.role, (old tx).now)
  }

  // Someone with a seat at the same time gets neither a seat nor a place in line.
  claim if succeeds and (old db).seating(session_id)?.has(user.id) == false {
    (old db).is_free_for(user.id, session_id)
  }

  session = access.open_session(db, session_id, tx.now)
  seen.check_unchanged(session.details, message: "This session has just changed. Read it again.")
  background = access.own_background(db, user)
    else fail calls.invalid("Give your age group and district first.")
  has_place = access.standing(db, user, session_id) is :seated | :waiting(_)
  if not has_place and db.overlapping_seats(user.id, session_id).first() is some(held) {
    fail has_other_seat(access.session(db, held).details)
  }

  request = Change.request(Guest { id: user.id, background })
  change_place(edit db, edit tx, session_id, request)
  proof serving.harmless_change_keeps_the_rules(old db, db, request, user, tx.now)
  access.standing(db, user, session_id) is :seated
}

fn has_other_seat(held: Details) -> calls.CallError {
  calls.invalid(
    `You can't ask for this session while you have a seat at “{title}”, which overlaps it.`
  ).with_value("title", held.title)
}

// Gives the user a seat here in exchange for those of theirs that overlap it. A refusal saves
// nothing, so nobody loses a seat by trying. Moving twice changes nothing.
export mutation move_here(
  user: User,
  edit db: State,
  edit tx: Tx,
  session_id: Text,
  seen: Seen<Details>,
  seen_seats: Seen<List<Overlap>>,
) {
  spec before = old db
  claim if succeeds {
    db.keeps_list_rules(old db, user.id, user.role, (old tx).now)
  }

  claim if succeeds {
    db.has_seat(user.id, session_id) and db.is_free_for(user.id, session_id)
  }

  // The new seat is given by the usual rule.
  claim if succeeds and not before.has_seat(user.id, session_id) {
    before.details_of(user.id) is some(details)
      and before.seating(session_id)?.has_room_for(details) == true
  }

  // A seat is only lost if it overlaps this one, was shown to them, and hasn't begun.
  claim if succeeds {
    every id: Text {
      if before.has_seat(user.id, id) and not db.has_seat(user.id, id) {
        before.are_overlapping(session_id, id)
          and seen_seats.value.any(it => it.id == id)
          and before.is_open(id, (old tx).now)
      }
    }
  }

  session = access.open_session(db, session_id, tx.now)
  standing = access.standing(db, user, session_id)
  held = sessions.overlaps_of(db, user, session_id, tx.now).seats
  if standing is :seated and held.is_empty() { return }
  if held.first_where(it => it.has_begun) is some(begun) { fail has_begun(begun.title) }
  seen.check_unchanged(session.details, message: "This session has just changed. Read it again.")
  seen_seats.check_unchanged(
    held,
    message: "Your seats at that time have just changed, so you haven't moved. Check them again.",
  )
  background = access.own_background(db, user)
    else fail calls.invalid("Give your age group and district first.")
  if standing is not :would_be_seated {
    fail calls.invalid(
      "This table has no seat for you now, so you haven't moved, and you keep your places."
    )
  }

  change_places(edit db, edit tx, held.map(seat => seat.id), :departure(user.id))
  spec between = db
  spec mover = Guest { id: user.id, background }
  change_place(edit db, edit tx, session_id, :request(Guest { id: user.id, background }))
  proof serving.move_keeps_the_rules(before, between, db, mover, user, session_id, tx.now)
}

fn has_begun(title: Str) -> calls.CallError {
  calls.invalid(`“{title}” has already begun, so you can't move out of it.`)
    .with_value("title", title)
}

// Gives up a seat or a place in line. Someone who is leaving the line may have just got a seat.
export mutation leave(
  user: User,
  edit db: State,
  edit tx: Tx,
  session_id: Text,
  seen: Seen<Place>,
) {
  claim if succeeds {
    serving.is_made_safely(old db, db, session_id, :departure(user.id), (old tx).now)
  }

  claim if succeeds {
    db.keeps_list_rules(old db, user.id, user.role, (old tx).now)
  }

  // Nobody loses a place but the one that they chose to give up.
  claim if succeeds and (old db).seating(session_id)?.place_of(user.id) is some(lost) {
    lost == seen.value
  }

  _ = access.open_session(db, session_id, tx.now)
  if access.place_of(db, user.id, session_id) is some(place) {
    seen.check_unchanged(place, message: "Your place has just changed, so you still have it.")
  }

  free_place(edit db, edit tx, session_id, user.id)
  proof serving.harmless_change_keeps_the_rules(old db, db, :departure(user.id), user, tx.now)
}

// For an account that's being disabled, whose seats would otherwise go unused.
pub fn leave_all(edit db: State, edit tx: Tx, user_id: Str) {
  claim if succeeds {
    is_changed_everywhere(old db, db, user_id, :departure(user_id), (old tx).now)
  }

  change_everywhere(edit db, edit tx, user_id, :departure(user_id))
}

pub fn free_place(edit db: State, edit tx: Tx, session_id: Str, guest_id: Str) {
  proved require db.is_open(session_id, tx.now)
  claim if succeeds {
    serving.is_made_safely(old db, db, session_id, :departure(guest_id), (old tx).now)
  }

  change_place(edit db, edit tx, session_id, :departure(guest_id))
}
