// The sessions, as the public and residents see them.
import server/backend { Now, User }
import ../share/details { Details }
import ./access
import ./access { Availability }
import ./account
import ./state { State }

pub data Listing { key id: Text, details: Details, facilitator: Text, availability: Availability }

// Gives the sessions that haven't started, soonest first.
export query upcoming(_user: User?, db: State, now: Now) -> List<Listing> by anyone {
  db.sessions.all_by(it => it.starts).after(now).to_list().map(((id, session)) => Listing {
    id,
    details: session.details,
    facilitator: account.name_of(db, session.facilitator_id),
    availability: access.availability(db, id),
  })
}
