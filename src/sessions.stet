// The sessions, as visitors and residents see them.
import server/backend { Now, User }
import ../share/details { Details }
import ../share/districts { District }
import ./access
import ./access { Availability, Standing }
import ./account
import ./local_time { Hours, hours_of }
import ./state { Phase, Session, State }

pub data Listing {
  key id: Text,
  details: Details,
  hours: Hours,
  facilitator: Text,
  phase: Phase,
  availability: Availability,
  standing: Standing,
  may_manage: Bool,
}

pub spec fn Listing.is_true_of(self, db: State, user: User?, now: Moment) -> Bool {
  db.sessions.row(@id) is some(session)
    and @details == session.details
    and @hours.are_those_of(session.details)
    and @phase == session.phase(now)
    and db.seating(@id) is some(seating)
    and @availability.is_true_of(seating)
    and if user is some(viewer) {
      @standing.is_true_of(db, viewer, @id)
    } else {
      @standing is :unknown
    }
}

pub fn listing(db: State, user: User?, id: Str, now: Moment) -> Listing {
  claim if succeeds { result.id == id and result.is_true_of(db, user, now) }

  session = access.session(db, id)
  Listing {
    id,
    details: session.details,
    hours: hours_of(session.details),
    facilitator: account.name_of(db, session.facilitator_id),
    phase: session.phase(now),
    availability: access.availability(db, id),
    standing: if user is some(resident) { access.standing(db, resident, id) } else { :unknown },
    may_manage: user is some(viewer) and access.may_manage(viewer, session),
  }
}

// Gives the sessions that are open, soonest first.
export query upcoming(user: User?, db: State, now: Now) -> List<Listing> by anyone {
  claim if succeeds {
    every it in result { it.is_true_of(db, user, now) }
  }

  claim if succeeds {
    every id: Text { result.any(it => it.id == id) == db.is_open(id, now) }
  }

  open_listings(db, user, now)
}

// This has no claims of its own, since the proof in privacy.stet then couldn't look inside it.
fn open_listings(db: State, user: User?, now: Moment) -> List<Listing> {
  ids = db.sessions.all_by(it => it.starts).after(now).keys()
  ids.map(id => listing(db, user, id, now)).filter(it => it.phase is :open)
}

export query one(user: User?, db: State, now: Now, id: Text) -> Listing by anyone {
  claim if succeeds { result.id == id and result.is_true_of(db, user, now) }

  listing(db, user, id, now)
}

// Gives each session where the user has or had a place, in the order of their starts.
export query mine(user: User, db: State, now: Now) -> List<Listing> {
  claim if succeeds {
    every it in result { it.is_true_of(db, user, now) }
  }

  claim if succeeds {
    every id: Text {
      result.any(it => it.id == id) == (db.seating(id)?.has(user.id) == true)
    }
  }

  ids = db.sessions_of(user.id).sorted_by(id => access.session(db, id).starts)
  ids.map(id => listing(db, user, id, now))
}

const max_alternatives = 3

// Gives a few sessions that would seat the user now, and that they're free to go to. Those nearest
// to their home come first, and then the soonest.
export query alternatives(user: User?, db: State, now: Now) -> List<Listing> by anyone {
  claim if succeeds and user is some(viewer) {
    every offered in result {
      offered.is_true_of(db, user, now) and suits(db, viewer, offered.id, now)
    }
  }

  claim if succeeds and user is some(viewer) and result.size < max_alternatives {
    every id: Text {
      result.any(offered => offered.id == id) or not suits(db, viewer, id, now)
    }
  }

  resident = user else return []
  home = access.own_background(db, resident)?.district else return []
  booked = booked_ids(db, resident)
  var found = upcoming(user, db, now).filter(it => {
    it.standing is :would_be_seated and first_clash(db, booked, it.id) is none
  })

  prove every id: Text {
    found.any(it => it.id == id) or not suits(db, resident, id, now)
  }

  found.sort_by(it => distance(home, it.details.district))
  found.truncate(max_alternatives)
  found
}

// Gives the topic of a session at the same time as this one, where the user already has a seat.
export query clash(user: User?, db: State, id: Text) -> Text? by anyone {
  claim if succeeds and user is some(viewer) {
    match result {
      none => is_free_for(db, viewer, id)
      some(title) => any other_id: Text {
        is_booked(db, viewer, other_id)
          and are_at_once(db, id, other_id)
          and db.sessions.row(other_id)?.details.title == title
      }
    }
  }

  other_id = try first_clash(db, booked_ids(db, try user), id)
  access.session(db, other_id).details.title
}

spec fn is_booked(db: State, user: User, id: Str) -> Bool {
  db.seating(id)?.is_seated(user.id) == true and db.sessions.row(id)?.is_canceled == false
}

// Whether these are two sessions that nobody could go to both of.
spec fn are_at_once(db: State, id: Str, other_id: Str) -> Bool {
  (some(first), some(second)) = (db.sessions.row(id), db.sessions.row(other_id)) else return false
  id != other_id and max(first.starts, second.starts) < min(first.ends(), second.ends())
}

spec fn is_free_for(db: State, user: User, id: Str) -> Bool {
  every other_id: Text {
    not (is_booked(db, user, other_id) and are_at_once(db, id, other_id))
  }
}

spec fn suits(db: State, user: User, id: Str, now: Moment) -> Bool {
  db.is_open(id, now)
    and access.own_background(db, user) is some(details)
    and db.seating(id) is some(seating)
    and not seating.has(user.id)
    and seating.has_room_for(details)
    and is_free_for(db, user, id)
}

// Returns the sessions where the user has a seat. That includes any that has begun, since it may
// still be going on.
fn booked_ids(db: State, user: User) -> List<Text> {
  claim if succeeds {
    every id: Text { result.has(id) == is_booked(db, user, id) }
  }

  db.sessions_of(user.id).filter(id => {
    not access.session(db, id).is_canceled and access.standing(db, user, id) is :seated
  })
}

fn first_clash(db: State, booked: [Text], id: Str) -> Text? {
  claim if succeeds {
    match result {
      none => every other_id in booked { not are_at_once(db, id, other_id) }
      some(other_id) => booked.has(other_id) and are_at_once(db, id, other_id)
    }
  }

  session = access.session(db, id)
  booked.first_where(other_id => other_id != id and access.session(db, other_id).overlaps(session))
}

// Chile is a line of regions, so the number of steps along it stands in for distance.
fn distance(home: District, venue: District) -> Int {
  if home == venue { 0 } else { 1 + (Int(home.region) - Int(venue.region)).abs() }
}
