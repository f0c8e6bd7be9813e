// The sessions, as visitors and residents see them.
import json { Json }
import time
import server/backend { Now, User }
import ../share/details { Details }
import ../share/districts { District }
import ./access
import ./access { Availability, Standing }
import ./account
import ./local_time { Hours, hours_of }
import ./state { Phase, Session, State }

// `standing` is the table's own answer. `overlapping_seat` is the topic of the first session that
// overlaps this one where the viewer has a seat, which keeps them from asking here.
pub data Listing {
  key id: Text,
  details: Details,
  hours: Hours,
  facilitator: Text,
  phase: Phase,
  availability: Availability,
  standing: Standing,
  overlapping_seat: Text?,
  may_manage: Bool,
}

// Replies have always had this name for it.
pub Listing is Json { overlapping_seat as "clash" }

pub spec fn Listing.is_true_of(self, db: State, user: User?, now: Moment) -> Bool {
  db.sessions.row(@id) is some(session)
    and @details == session.details
    and @hours.are_those_of(session.details)
    and @phase == session.phase(now)
    and db.seating(@id) is some(seating)
    and @availability.is_true_of(seating)
    and if user is some(viewer) {
      @standing.is_true_of(db, viewer, @id)
        and names_overlapping_seat(db, viewer, @id, @overlapping_seat)
    } else {
      @standing is :unknown and @overlapping_seat is none
    }
}

spec fn names_overlapping_seat(db: State, user: User, id: Str, overlapping_seat: Text?) -> Bool {
  opaque
  title = overlapping_seat else return db.is_free_for(user.id, id)
  any other_id: Text {
    db.has_seat(user.id, other_id)
      and db.are_overlapping(id, other_id)
      and db.sessions.row(other_id)?.details.title == title
  }
}

// A session where the viewer has a seat. A list of sessions reads these once, and not for each row.
pub data Booking { id: Text, session: Session }

pub spec fn Booking.is_before(self, other: Booking) -> Bool {
  (@session.starts, @id) < (other.session.starts, other.id)
}

pub spec fn are_bookings_of(booked: [Booking], db: State, user: User?) -> Bool {
  opaque
  viewer = user else return booked.is_empty()
  every it in booked {
    db.has_seat(viewer.id, it.id) and identical(db.sessions.row(it.id), some(it.session))
  }
    and every id: Text {
      booked.any(it => it.id == id) or not db.has_seat(viewer.id, id)
    }
}

pub fn bookings(db: State, user: User?) -> List<Booking> {
  claim are_bookings_of(result, db, user)
  claim every i in 1..result.size { result[i - 1].is_before(result[i]) }

  viewer = user else return []
  db.in_order(db.seats_of(viewer.id)).map(id => Booking {
    id,
    session: db.sessions.get(id) else panic("every seating has a session"),
  })
}

pub fn listing(db: State, user: User?, booked: [Booking], id: Str, now: Moment) -> Listing {
  claim if succeeds { result.id == id }
  claim if succeeds and are_bookings_of(booked, db, user) { result.is_true_of(db, user, now) }

  session = access.session(db, id)
  Listing {
    id,
    details: session.details,
    hours: hours_of(session.details),
    facilitator: account.name_of(db, session.facilitator_id),
    phase: session.phase(now),
    availability: access.availability(db, id),
    standing: if user is some(resident) { access.standing(db, resident, id) } else { :unknown },
    overlapping_seat: first_overlapping_seat(booked, id, session),
    may_manage: user is some(viewer) and access.may_manage(viewer, session),
  }
}

fn first_overlapping_seat(booked: [Booking], id: Str, session: Session) -> Text? {
  booked.first_where(it => it.session.overlaps(session) and it.id != id)?.session.details.title
}

// Gives the sessions that are open, soonest first.
export query upcoming(user: User?, db: State, now: Now) -> List<Listing> by anyone {
  claim if succeeds {
    every it in result { it.is_true_of(db, user, now) }
  }

  claim if succeeds {
    every id: Text { result.any(it => it.id == id) == db.is_open(id, now) }
  }

  open_listings(db, user, now)
}

// This has no claims of its own, since the proof in privacy.stet then couldn't look inside it.
fn open_listings(db: State, user: User?, now: Moment) -> List<Listing> {
  ids = db.sessions.all_by(it => it.starts).after(now).keys()
  prove every id: Text { ids.has(id) or not db.is_open(id, now) }
  booked = bookings(db, user)
  ids.map(id => listing(db, user, booked, id, now)).filter(it => it.phase is :open)
}

export query one(user: User?, db: State, now: Now, id: Text) -> Listing by anyone {
  claim if succeeds { result.id == id and result.is_true_of(db, user, now) }

  listing(db, user, bookings(db, user), id, now)
}

// Gives each session where the user has or had a place, in the order of their starts.
export query mine(user: User, db: State, now: Now) -> List<Listing> {
  claim if succeeds {
    every it in result { it.is_true_of(db, user, now) }
  }

  claim if succeeds {
    every id: Text {
      result.any(it => it.id == id) == (db.seating(id)?.has(user.id) == true)
    }
  }

  ids = db.sessions_of(user.id).sorted_by(id => access.session(db, id).starts)
  booked = bookings(db, user)
  ids.map(id => listing(db, user, booked, id, now))
}

const max_alternatives = 3

// Gives a few sessions that would seat the user now, and that they're free to go to. Those nearest
// to their home come first, and then the soonest.
export query alternatives(user: User?, db: State, now: Now) -> List<Listing> by anyone {
  claim if succeeds and user is some(viewer) {
    every offered in result {
      offered.is_true_of(db, user, now) and suits(db, viewer, offered.id, now)
    }
  }

  claim if succeeds and user is some(viewer) and result.size < max_alternatives {
    every id: Text {
      result.any(offered => offered.id == id) or not suits(db, viewer, id, now)
    }
  }

  resident = user else return []
  home = access.own_background(db, resident)?.district else return []
  var found = upcoming(user, db, now)
    .filter(it => it.standing is :would_be_seated and it.overlapping_seat is none)
  prove every id: Text {
    found.any(it => it.id == id) or not suits(db, resident, id, now)
  }

  found.sort_by(it => distance(home, it.details.district))
  found.truncate(max_alternatives)
  found
}

// Another session of the viewer's, as a page names it.
pub data Overlap {
  key id: Text,
  title: Text,
  day: time.Date,
  hours: Hours,
  address: Text,
  has_begun: Bool,
}

// Replies have always had this name for it.
pub Overlap is Json { address as "place" }

// What someone would give up for a seat at a session.
pub data Overlaps { seats: List<Overlap> = [], lines: List<Overlap> = [] }

// Gives the sessions that overlap this one where the user has a seat, and the open ones where
// they're waiting.
export query overlaps(user: User?, db: State, now: Now, id: Text) -> Overlaps by anyone {
  claim if succeeds and user is some(viewer) { result.is_true_of(db, viewer, id, now) }

  overlaps_of(db, user else return Overlaps {}, id, now)
}

spec fn Overlaps.is_true_of(self, db: State, user: User, id: Str, now: Moment) -> Bool {
  every other_id: Text {
    is_overlapping = db.are_overlapping(id, other_id)
    @seats.any(it => it.id == other_id) == (is_overlapping and db.has_seat(user.id, other_id))
      and @lines.any(it => it.id == other_id)
        == (is_overlapping and db.is_waiting(user.id, other_id, now))
  } and every seat in @seats { seat.has_begun == not db.is_open(seat.id, now) }
}

pub fn overlaps_of(db: State, user: User, id: Str, now: Moment) -> Overlaps {
  claim if succeeds { result.is_true_of(db, user, id, now) }

  Overlaps {
    seats: db.overlapping_seats(user.id, id).map(other_id => overlap(db, other_id, now)),
    lines: db.overlapping_lines(user.id, id, now).map(other_id => overlap(db, other_id, now)),
  }
}

fn overlap(db: State, id: Str, now: Moment) -> Overlap {
  claim if succeeds {
    result.id == id
      and result.has_begun == (db.sessions.row(id)?.phase(now) is some(:under_way | :ended))
  }

  session = access.session(db, id)
  details = session.details
  Overlap {
    id,
    title: details.title,
    day: details.day,
    hours: hours_of(details),
    address: details.address(),
    has_begun: session.phase(now) is :under_way | :ended,
  }
}

spec fn suits(db: State, user: User, id: Str, now: Moment) -> Bool {
  db.is_open(id, now)
    and access.own_background(db, user) is some(details)
    and db.seating(id) is some(seating)
    and not seating.has(user.id)
    and seating.has_room_for(details)
    and db.is_free_for(user.id, id)
}

// Chile is a line of regions, so the number of steps along it stands in for distance.
fn distance(home: District, venue: District) -> Int {
  if home == venue { 0 } else { 1 + (Int(home.region) - Int(venue.region)).abs() }
}
