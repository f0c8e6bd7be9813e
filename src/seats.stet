// A resident's details, and their requests for seats.
import calls { Seen }
import server/backend { Tx, User }
import server/private_rows { Private }
import ../share/background { Background }
import ../share/details { Details }
import ./access
import ./guest_mail
import ./seating { Guest }
import ./state { Profile, State }

export query my_background(user: User?, db: State) -> Background? by anyone {
  access.own_background(db, try user)
}

// Each open session that they've signed up for counts them by the new details. Otherwise someone
// could take a kept seat, and then stop being who it was kept for.
export mutation set_background(user: User, edit db: State, edit tx: Tx, background: Background) {
  db.profiles.put(user.id, Private(user.id, Profile { background }))
  corrected = Guest { id: user.id, background }
  for id in db.open_sessions_of(user.id, tx.now) {
    session = access.session(db, id)
    moved_up = access.change_seating(edit db, id, seating => {
      seating.with_correction(corrected) else fail seat_is_kept(session.details)
    })

    guest_mail.tell(edit tx, moved_up, id, :seated)
  }
}

fn seat_is_kept(details: Details) -> calls.CallError {
  calls.invalid(
    `With those details, your seat at “{title}” would be one that's kept for other groups. Give it up first.`
  ).with_value("title", details.title)
}

// The page may have shown a free seat that has since gone, so this returns whether they got one.
// Nobody is signed up for a day or a place that they haven't seen.
export mutation ask(
  user: User,
  edit db: State,
  edit tx: Tx,
  session_id: Text,
  seen: Seen<Details>,
) -> Bool {
  session = access.open_session(db, session_id, tx.now)
  seen.check_unchanged(session.details, message: "This session has just changed. Read it again.")
  background = access.own_background(db, user)
    else fail calls.invalid("Give your age group and district first.")
  guest = Guest { id: user.id, background }
  _ = access.change_seating(edit db, session_id, seating => seating.with_request(guest))
  access.standing(db, user, session_id) is :seated
}

// Gives up a seat or a place in line.
export mutation leave(user: User, edit db: State, edit tx: Tx, session_id: Text) {
  _ = access.open_session(db, session_id, tx.now)
  free_place(edit db, edit tx, session_id, user.id)
}

// For an account that's being disabled, whose seats would otherwise go unused.
pub fn leave_all(edit db: State, edit tx: Tx, user_id: Str) {
  for id in db.open_sessions_of(user_id, tx.now) { free_place(edit db, edit tx, id, user_id) }
}

pub fn free_place(edit db: State, edit tx: Tx, session_id: Str, guest_id: Str) {
  moved_up = access.change_seating(edit db, session_id, seating => seating.without(guest_id))
  guest_mail.tell(edit tx, moved_up, session_id, :seated)
}
