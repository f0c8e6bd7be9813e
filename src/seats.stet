// A resident's details, and their requests for seats.
import calls { Seen }
import server/backend { Tx, User }
import server/private_rows { Private }
import ../share/background { Background }
import ../share/details { Details }
import ./access
import ./guest_mail
import ./seating { Guest, Place }
import ./sessions
import ./sessions { Overlap }
import ./state { Profile, State }
import ./turns

export query my_background(user: User?, db: State) -> Background? by anyone {
  access.own_background(db, try user)
}

// Each open session that they've signed up for counts them by the new details. Otherwise someone
// could take a kept seat, and then stop being who it was kept for.
export mutation set_background(user: User, edit db: State, edit tx: Tx, background: Background) {
  claim if succeeds { db.details_of(user.id) == background }
  claim if succeeds {
    is_corrected_everywhere(old db, db, Guest { id: user.id, background }, (old tx).now)
  }

  db.profiles.put(user.id, Private(user.id, Profile { background }))
  correct_everywhere(edit db, edit tx, Guest { id: user.id, background })
}

// Each of their open tables has the new details.
spec fn is_corrected_everywhere(
  before: State,
  after: State,
  corrected: Guest,
  now: Moment,
) -> Bool {
  every id: Text {
    if before.is_open(id, now) and after.seating(id) is some(seating) {
      every guest: Guest {
        not seating.lists(guest) or guest.id != corrected.id or guest == corrected
      }
    }
  }
}

fn correct_everywhere(edit db: State, edit tx: Tx, corrected: Guest) {
  claim if succeeds { is_corrected_everywhere(old db, db, corrected, (old tx).now) }

  for id in db.open_sessions_of(corrected.id, tx.now) {
    correct_place(edit db, edit tx, id, corrected)
  }
}

fn correct_place(edit db: State, edit tx: Tx, session_id: Str, corrected: Guest) {
  claim if succeeds {
    turns.is_made(old db, db, session_id, :correction(corrected), (old tx).now)
  }

  served = turns.change_table(edit db, session_id, :correction(corrected), tx.now)
    else fail seat_is_kept(access.session(db, session_id).details)
  guest_mail.tell_turns(edit tx, served, session_id)
}

fn seat_is_kept(details: Details) -> calls.CallError {
  calls.invalid(
    `With those details, your seat at “{title}” would be one that's kept for other groups. Give it up first.`
  ).with_value("title", details.title)
}

// The page may have shown a free seat that has since gone, so this returns whether they got one.
// Nobody is signed up for a day or a place that they haven't seen.
export mutation ask(
  user: User,
  edit db: State,
  edit tx: Tx,
  session_id: Text,
  seen: Seen<Details>,
) -> Bool {
  claim if succeeds {
    (old db).details_of(user.id) is some(details)
      and turns.is_made(
        old db,
        db,
        session_id,
        :request(Guest { id: user.id, background: details }),
        (old tx).now,
      )
  }

  claim if succeeds { db.seating(session_id)?.is_seated(user.id) == result }

  // Someone with a seat at the same time gets neither a seat nor a place in line.
  claim if succeeds and (old db).seating(session_id)?.has(user.id) == false {
    (old db).is_free_for(user.id, session_id)
  }

  session = access.open_session(db, session_id, tx.now)
  seen.check_unchanged(session.details, message: "This session has just changed. Read it again.")
  background = access.own_background(db, user)
    else fail calls.invalid("Give your age group and district first.")
  has_place = access.standing(db, user, session_id) is :seated | :waiting(_)
  if not has_place and db.seats_during(user.id, session_id).first() is some(held) {
    fail has_other_seat(access.session(db, held).details)
  }

  request(edit db, session_id, Guest { id: user.id, background }, tx.now)
  access.standing(db, user, session_id) is :seated
}

// Nobody else's turn comes by this, so there's nobody to tell.
fn request(edit db: State, session_id: Str, guest: Guest, now: Moment) {
  claim if succeeds { turns.is_made(old db, db, session_id, :request(guest), now) }

  _ = turns.change_table(edit db, session_id, :request(guest), now)
    else panic("a request keeps the mix within reach")
}

fn has_other_seat(held: Details) -> calls.CallError {
  calls.invalid(
    `You can't ask for this session while you have a seat at “{title}”, which overlaps it.`
  ).with_value("title", held.title)
}

// Gives the user a seat here in exchange for those of theirs that overlap it. A refusal saves
// nothing, so nobody loses a seat by trying. Moving twice changes nothing.
export mutation move_here(
  user: User,
  edit db: State,
  edit tx: Tx,
  session_id: Text,
  seen: Seen<Details>,
  seen_seats: Seen<List<Overlap>>,
) {
  spec before = old db
  claim if succeeds {
    db.has_seat(user.id, session_id) and db.is_free_for(user.id, session_id)
  }

  // The new seat is given by the usual rule.
  claim if succeeds and not before.has_seat(user.id, session_id) {
    before.details_of(user.id) is some(details)
      and before.seating(session_id)?.has_room_for(details) == true
  }

  // A seat is only lost if it overlaps this one, was shown to them, and hasn't begun.
  claim if succeeds {
    every id: Text {
      if before.has_seat(user.id, id) and not db.has_seat(user.id, id) {
        before.are_at_once(session_id, id)
          and seen_seats.value.any(it => it.id == id)
          and before.is_open(id, (old tx).now)
      }
    }
  }

  session = access.open_session(db, session_id, tx.now)
  standing = access.standing(db, user, session_id)
  held = sessions.overlaps_of(db, user, session_id, tx.now).seats
  if standing is :seated and held.is_empty() { return }
  if held.first_where(it => it.has_begun) is some(begun) { fail has_begun(begun.title) }
  seen.check_unchanged(session.details, message: "This session has just changed. Read it again.")
  seen_seats.check_unchanged(
    held,
    message: "Your seats at that time have just changed, so you haven't moved. Check them again.",
  )
  background = access.own_background(db, user)
    else fail calls.invalid("Give your age group and district first.")
  if standing is not :would_be_seated {
    fail calls.invalid(
      "This table has no seat for you now, so you haven't moved, and you keep your places."
    )
  }

  for seat in held { free_place(edit db, edit tx, seat.id, user.id) }
  request(edit db, session_id, Guest { id: user.id, background }, tx.now)
}

fn has_begun(title: Str) -> calls.CallError {
  calls.invalid(`“{title}” has already begun, so you can't move out of it.`)
    .with_value("title", title)
}

// Gives up a seat or a place in line. Someone who is leaving the line may have just got a seat.
export mutation leave(
  user: User,
  edit db: State,
  edit tx: Tx,
  session_id: Text,
  seen: Seen<Place>,
) {
  claim if succeeds {
    turns.is_made(old db, db, session_id, :departure(user.id), (old tx).now)
  }

  // Nobody loses a place but the one that they chose to give up.
  claim if succeeds and (old db).seating(session_id)?.place_of(user.id) is some(lost) {
    lost == seen.value
  }

  _ = access.open_session(db, session_id, tx.now)
  if access.place_of(db, user.id, session_id) is some(place) {
    seen.check_unchanged(place, message: "Your place has just changed, so you still have it.")
  }

  free_place(edit db, edit tx, session_id, user.id)
}

pub spec fn has_left_all(before: State, after: State, user_id: Str, now: Moment) -> Bool {
  every id: Text {
    not (before.is_open(id, now) and after.seating(id)?.has(user_id) == true)
  }
}

// For an account that's being disabled, whose seats would otherwise go unused.
pub fn leave_all(edit db: State, edit tx: Tx, user_id: Str) {
  claim if succeeds { has_left_all(old db, db, user_id, (old tx).now) }

  for id in db.open_sessions_of(user_id, tx.now) { free_place(edit db, edit tx, id, user_id) }
}

pub fn free_place(edit db: State, edit tx: Tx, session_id: Str, guest_id: Str) {
  claim if succeeds {
    turns.is_made(old db, db, session_id, :departure(guest_id), (old tx).now)
  }

  served = turns.change_table(edit db, session_id, :departure(guest_id), tx.now)
    else panic("leaving keeps the mix within reach")
  guest_mail.tell_turns(edit tx, served, session_id)
}
