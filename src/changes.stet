// The path that a request, a departure or a correction takes, whether it comes from seats.stet,
// hosting.stet or people.stet. Each step calls the next:
// - `make_wherever_listed` finds a person's open tables.
// - `make_in_order` goes through several tables.
// - `make_and_mail` makes the change at one, and queues the letters about it.
// - `serving.serve_table` gives out its seats, and works out those letters.
// - `access.rewrite_seating` opens its private row, and saves it.
//
// An edit or a reopening saves its session first and has more to tell, so hosting.stet takes those
// straight to serving.stet.
import calls
import server/backend { Tx }
import ../share/details { Details }
import ./access
import ./outbox
import ./seating { Change }
import ./serving
import ./state { State }

// Whether the change has been made at each of this person's open tables in order, so that it has
// reached them all, and has seated nobody at any other.
pub spec fn is_made_wherever_listed(
  before: State,
  after: State,
  user_id: Str,
  change: Change,
  now: Moment,
) -> Bool {
  opaque
  is_made_at_each = any ids: List<Text> {
    every id: Text { ids.has(id) == before.has_open_place(user_id, id, now) }
      and before.are_in_order(ids)
      and serving.is_made_in_order(before, after, ids, change, now)
  }

  is_made_at_each and serving.harms_nobody(before, after, change, now) and every id: Text {
    if before.has_open_place(user_id, id, now) {
      after.seating(id) is some(seating) and change.is_done_at(seating)
    } else {
      serving.seats_the_same(before, after, id)
    }
  }
}

pub fn make_wherever_listed(edit db: State, edit tx: Tx, user_id: Str, change: Change) {
  proved require change is :departure(_) | :correction(_)
  claim if succeeds {
    is_made_wherever_listed(old db, db, user_id, change, (old tx).now)
  }

  make_in_order(edit db, edit tx, db.open_sessions_of(user_id, tx.now), change)
}

// Serves the tables in the order that's given.
pub fn make_in_order(edit db: State, edit tx: Tx, ids: [Text], change: Change) {
  spec before = old db
  spec now = (old tx).now
  proved require change is :departure(_) | :correction(_)
  proved require every id in ids { db.is_open(id, tx.now) }
  claim if succeeds { serving.is_made_in_order(before, db, ids, change, now) }
  claim if succeeds { serving.harms_nobody(before, db, change, now) }
  claim if succeeds {
    every id: Text {
      if ids.has(id) {
        db.seating(id) is some(seating) and change.is_done_at(seating)
      } else {
        serving.seats_the_same(before, db, id)
      }
    }
  }

  for done, session_id in ids {
    invariant serving.is_made_in_order(before, db, ids[..done], change, now)

    // No table's change does harm, and so nor do all of them so far.
    invariant tx.now == now and serving.harms_nobody(before, db, change, now)
    invariant every id: Text {
      if ids[..done].has(id) {
        db.seating(id) is some(seating) and change.is_done_at(seating)
      } else {
        serving.seats_the_same(before, db, id)
      }
    }

    spec so_far = db
    make_and_mail(edit db, edit tx, session_id, change)
    proof serving.one_more_table(before, so_far, db, ids[..done + 1], change, now)
    proof serving.harmless_changes_add_up(before, so_far, db, change, now)
  }
}

// Only a correction can be refused.
pub fn make_and_mail(edit db: State, edit tx: Tx, session_id: Str, change: Change) {
  proved require serving.may_make(db, session_id, change, tx.now)
  claim if succeeds {
    serving.is_made_safely(old db, db, session_id, change, (old tx).now)
  }

  letters = serving.serve_table(edit db, session_id, change, tx.now)
    else fail seat_is_kept(access.session(db, session_id).details)
  spec made = db
  outbox.add(edit db.outbox, edit tx, letters)
  proof serving.mail_changes_no_table(old db, made, db, session_id, change, tx.now)
}

fn seat_is_kept(details: Details) -> calls.CallError {
  calls.invalid(
    `With those details, your seat at “{title}” would be one that's kept for other groups. Give it up first.`
  ).with_value("title", details.title)
}
