// What a resident does: giving their details, asking for a seat, moving and leaving.
import calls { Seen }
import server/backend { Tx, User }
import server/private_rows { Private }
import ../share/background { Background }
import ../share/details { Details }
import ./access
import ./changes
import ./seating { Change, Guest, Place }
import ./serving
import ./sessions
import ./sessions { Overlap }
import ./state { Profile, Session, State }

export query my_background(user: User?, db: State) -> Background? by anyone {
  access.own_background(db, try user)
}

// Each open session that they've signed up for counts them by the new details. Otherwise someone
// could take a kept seat, and then stop being who it was kept for.
export mutation set_background(user: User, edit db: State, edit tx: Tx, background: Background) {
  claim if succeeds { db.details_of(user.id) == background }
  claim if succeeds {
    every id: Text {
      if db.is_open(id, (old tx).now) and db.seating(id) is some(seating) {
        every guest: Guest {
          not seating.lists(guest) or guest.id != user.id or guest.background == background
        }
      }
    }
  }

  claim if succeeds {
    db.keeps_list_rules(old db, user.id, user.role, (old tx).now)
  }

  claim if succeeds {
    changes.is_made_wherever_listed(
      State { ..old db, profiles: db.profiles },
      db,
      user.id,
      :correction(Guest { id: user.id, background }),
      (old tx).now,
    )
  }

  db.profiles.put(user.id, Private(user.id, Profile { background }))
  spec saved = db
  change = Change.correction(Guest { id: user.id, background })
  changes.make_wherever_listed(edit db, edit tx, user.id, change)
  proof serving.harmless_change_keeps_the_rules(saved, db, change, user, tx.now)
}

// The page may have shown a free seat that has since gone, so this returns whether they got one.
export mutation ask(
  user: User,
  edit db: State,
  edit tx: Tx,
  session_id: Text,
  seen: Seen<Details>,
) -> Bool {
  claim if succeeds {
    (old db).details_of(user.id) is some(details)
      and serving.is_made_safely(
        old db,
        db,
        session_id,
        :request(Guest { id: user.id, background: details }),
        (old tx).now,
      )
  }

  claim if succeeds { db.seating(session_id)?.is_seated(user.id) == result }
  claim if succeeds {
    db.keeps_list_rules(old db, user.id, user.role, (old tx).now)
  }

  // Someone with a seat at the same time gets neither a seat nor a place in line.
  claim if succeeds and (old db).seating(session_id)?.has(user.id) == false {
    (old db).is_free_for(user.id, session_id)
  }

  session = access.open_session(db, session_id, tx.now)
  check_as_seen(session, seen)
  guest = as_guest(db, user)
  has_place = access.standing(db, user, session_id) is :seated | :waiting(_)
  if not has_place and db.overlapping_seats(user.id, session_id).first() is some(held) {
    fail has_other_seat(access.session(db, held).details)
  }

  request = Change.request(guest)
  changes.make_and_mail(edit db, edit tx, session_id, request)
  proof serving.harmless_change_keeps_the_rules(old db, db, request, user, tx.now)
  access.standing(db, user, session_id) is :seated
}

// Nobody is signed up for a day or a place that they haven't seen.
fn check_as_seen(session: Session, seen: Seen<Details>) {
  seen.check_unchanged(session.details, message: "This session has just changed. Read it again.")
}

fn as_guest(db: State, user: User) -> Guest {
  background = access.own_background(db, user)
    else fail calls.invalid("Give your age group and district first.")
  Guest { id: user.id, background }
}

fn has_other_seat(held: Details) -> calls.CallError {
  calls.invalid(
    `You can't ask for this session while you have a seat at “{title}”, which overlaps it.`
  ).with_value("title", held.title)
}

// Gives the user a seat here in exchange for those of theirs that overlap it. A refusal saves
// nothing, so nobody loses a seat by trying. Moving twice changes nothing.
export mutation move_here(
  user: User,
  edit db: State,
  edit tx: Tx,
  session_id: Text,
  seen: Seen<Details>,
  seen_seats: Seen<List<Overlap>>,
) {
  spec before = old db
  claim if succeeds {
    db.keeps_list_rules(old db, user.id, user.role, (old tx).now)
  }

  claim if succeeds {
    db.has_seat(user.id, session_id) and db.is_free_for(user.id, session_id)
  }

  // The new seat is given by the usual rule.
  claim if succeeds and not before.has_seat(user.id, session_id) {
    before.details_of(user.id) is some(details)
      and before.seating(session_id)?.has_room_for(details) == true
  }

  // A seat is only lost if it overlaps this one, was shown to them, and hasn't begun.
  claim if succeeds {
    every id: Text {
      if before.has_seat(user.id, id) and not db.has_seat(user.id, id) {
        before.are_overlapping(session_id, id)
          and seen_seats.value.any(it => it.id == id)
          and before.is_open(id, (old tx).now)
      }
    }
  }

  session = access.open_session(db, session_id, tx.now)
  standing = access.standing(db, user, session_id)
  held = sessions.overlaps_of(db, user, session_id, tx.now).seats
  if standing is :seated and held.is_empty() { return }
  if held.first_where(it => it.has_begun) is some(begun) { fail has_begun(begun.title) }
  check_as_seen(session, seen)
  seen_seats.check_unchanged(
    held,
    message: "Your seats at that time have just changed, so you haven't moved. Check them again.",
  )
  guest = as_guest(db, user)
  if standing is not :would_be_seated {
    fail calls.invalid(
      "This table has no seat for you now, so you haven't moved, and you keep your places."
    )
  }

  changes.make_in_order(edit db, edit tx, held.map(seat => seat.id), :departure(user.id))
  spec between = db
  spec mover = guest
  changes.make_and_mail(edit db, edit tx, session_id, :request(guest))
  proof serving.move_keeps_the_rules(before, between, db, mover, user, session_id, tx.now)
}

fn has_begun(title: Str) -> calls.CallError {
  calls.invalid(`“{title}” has already begun, so you can't move out of it.`)
    .with_value("title", title)
}

// Gives up a seat or a place in line. Someone who is leaving the line may have just got a seat.
export mutation leave(
  user: User,
  edit db: State,
  edit tx: Tx,
  session_id: Text,
  seen: Seen<Place>,
) {
  claim if succeeds {
    serving.is_made_safely(old db, db, session_id, :departure(user.id), (old tx).now)
  }

  claim if succeeds {
    db.keeps_list_rules(old db, user.id, user.role, (old tx).now)
  }

  // Nobody loses a place but the one that they chose to give up.
  claim if succeeds and (old db).seating(session_id)?.place_of(user.id) is some(lost) {
    lost == seen.value
  }

  _ = access.open_session(db, session_id, tx.now)
  if access.place_of(db, user.id, session_id) is some(place) {
    seen.check_unchanged(place, message: "Your place has just changed, so you still have it.")
  }

  changes.make_and_mail(edit db, edit tx, session_id, :departure(user.id))
  proof serving.harmless_change_keeps_the_rules(old db, db, :departure(user.id), user, tx.now)
}
