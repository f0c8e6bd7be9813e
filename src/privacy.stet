// Proves that someone gets the same answers from any two States that agree on what they may know,
// however much else differs. Nothing calls this code. access.tests tries the other exports.
import server/backend { Now, User }
import ./access
import ./needs { Needs, lack_the_same, same_lacks_give_same_needs }
import ./seating { Seating }
import ./seats
import ./sessions
import ./sessions { Booking, bookings }
import ./state { State }
import ./tables
import ./tables { Period }

// Everyone else's details may differ, and so may who is on each list.
spec fn are_alike(one: State, other: State, viewer: User?) -> Bool {
  identical(one.names, other.names)
    and identical(one.sessions, other.sessions)
    and if viewer is some(user) {
      identical(one.profiles.row(user.id), other.profiles.row(user.id))
    }
    and every id: Text {
      match (one.seating(id), other.seating(id)) {
        (some(here), some(there)) => look_the_same(here, there, one, viewer)
        (here, there) => here is none and there is none
      }
    }
}

// All that the viewer may learn of a table: its mix, the two counts, their own place, and if they
// have none, whether they'd get a seat with the details that they have saved.
spec fn look_the_same(one: Seating, other: Seating, db: State, viewer: User?) -> Bool {
  identical(one.mix, other.mix)
    and one.seated.size == other.seated.size
    and one.waiting.size == other.waiting.size
    and if viewer is some(user) {
      one.is_seated(user.id) == other.is_seated(user.id)
        and one.waiting.find_where(it => it.id == user.id)
          == other.waiting.find_where(it => it.id == user.id)
        and if not one.has(user.id) and db.details_of(user.id) is some(details) {
          one.has_room_for(details) == other.has_room_for(details)
        }
    }
}

// The exports that are covered, and the two functions that open a seating for anyone who asks.
pub type Question =
  | one(id: Text)
  | upcoming
  | my_background
  | availability(id: Text)
  | standing(id: Text)

// With `fails nothing`, a refusal has to be caught and compared too.
pub fn answers_hide_other_people(
  one: State,
  other: State,
  viewer: User?,
  now: Now,
  question: Question,
) -> ProofOnly<Bool> fails nothing {
  claim if are_alike(one, other, viewer) { result }

  compare_bookings(one, other, viewer)
  match question {
    :one(id) => agree(one, other, db => sessions.one(viewer, db, now, id))
    :upcoming => agree(one, other, db => sessions.upcoming(viewer, db, now))
    :my_background => agree(one, other, db => seats.my_background(viewer, db))
    :availability(id) => agree(one, other, db => access.availability(db, id))
    :standing(id) => {
      user = viewer else return proof_only(true)
      agree(one, other, db => access.standing(db, user, id))
    }
  }
}

// Beyond what a resident may learn, a facilitator may know what each table lacks, and all about
// those that they manage.
spec fn are_alike_to_facilitator(one: State, other: State, user: User) -> Bool {
  are_alike(one, other, user) and every id: Text {
    if (one.seating(id), other.seating(id)) is (some(here), some(there)) {
      if one.sessions.row(id) is some(session) and access.may_manage(user, session) {
        identical(here, there)
      } else {
        lack_the_same(here, there)
      }
    }
  }
}

// Every export of tables.stet.
pub type TableQuestion = one(id: Text) | overview(Period) | guest_list(id: Text)

pub fn tables_show_only_what_they_lack(
  one: State,
  other: State,
  user: User,
  now: Now,
  question: TableQuestion,
) -> ProofOnly<Bool> fails nothing {
  claim if are_alike_to_facilitator(one, other, user) { result }

  prove every here: Seating, there: Seating {
    if lack_the_same(here, there) { identical(Needs(here, false), Needs(there, false)) }
  } by {
    same_lacks_give_same_needs(here, there)
  }

  compare_bookings(one, other, user)
  match question {
    :one(id) => agree(one, other, db => tables.one(user, db, now, id))
    :overview(period) => agree(one, other, db => tables.overview(user, db, now, period))
    :guest_list(id) => agree(one, other, db => tables.guest_list(user, db, id))
  }
}

// The viewer's seats are found by an index, so it takes a step to show that they're the same.
fn compare_bookings(one: State, other: State, viewer: User?) {
  claim if are_alike(one, other, viewer) {
    identical(bookings(one, viewer), bookings(other, viewer))
  }

  (here, there) = (bookings(one, viewer), bookings(other, viewer))
  proof if are_alike(one, other, viewer) and viewer is some(user) { bookings_agree(here, there) }
}

proof fn bookings_agree(here: [Booking], there: [Booking]) {
  require every i in 1..here.size { here[i - 1].is_before(here[i]) }
  require every i in 1..there.size { there[i - 1].is_before(there[i]) }
  require every it in here { there.any(found => found.id == it.id) }
  require every it in there { here.any(found => found.id == it.id) }
  require every a in here {
    every b in there { a.id != b.id or identical(a, b) }
  }

  claim identical(here, there)

  (these, those) =
    (here.map(it => (it.session.starts, it.id)), there.map(it => (it.session.starts, it.id)))
  prove every i in 0..here.size { those.has(these[i]) }

  prove every j in 0..there.size { these.has(those[j]) }

  same_members_sorted(these, those, (a, b) => a < b)
}

fn agree<T, E>(one: State, other: State, ask: fn(State) -> T fails E) -> ProofOnly<Bool> {
  (here, there) = (outcome(() => ask(one)), outcome(() => ask(other)))
  proof_only(identical(here, there))
}

type Outcome<T, E> = replied(T) | refused(E)

fn outcome<T, E>(call: fn() -> T fails E) -> Outcome<T, E> {
  :replied(call() catch refusal { return :refused(refusal) })
}
