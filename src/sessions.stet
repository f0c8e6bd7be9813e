// The sessions, as visitors and residents see them.
import server/backend { Now, User }
import ../share/details { Details }
import ./access
import ./access { Availability, Standing }
import ./account
import ./state { Phase, State }

pub data Listing {
  key id: Text,
  details: Details,
  facilitator: Text,
  phase: Phase,
  availability: Availability,
  standing: Standing,
}

fn listing(db: State, user: User?, id: Str, now: Moment) -> Listing {
  session = access.session(db, id)
  Listing {
    id,
    details: session.details,
    facilitator: account.name_of(db, session.facilitator_id),
    phase: session.phase(now),
    availability: access.availability(db, id),
    standing: if user is some(resident) { access.standing(db, resident, id) } else { :unknown },
  }
}

// Gives the sessions that are open, soonest first.
export query upcoming(user: User?, db: State, now: Now) -> List<Listing> by anyone {
  ids = db.sessions.all_by(it => it.starts).after(now).keys()
  ids.map(id => listing(db, user, id, now)).filter(it => it.phase is :open)
}

export query one(user: User?, db: State, now: Now, id: Text) -> Listing by anyone {
  listing(db, user, id, now)
}
