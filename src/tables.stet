// What facilitators see of the tables.
import server/backend { Now, User }
import ../share/background { Background }
import ./access
import ./account
import ./needs { Needs }
import ./seating { Guest }
import ./sessions { Booking, Listing, are_bookings_of, bookings, listing }
import ./state { State }

pub data Table { listing: Listing, needs: Needs, may_reopen: Bool }

spec fn Table.is_true_of(self, db: State, user: User) -> Bool {
  db.seating(@listing.id) is some(seating)
    and @needs.is_true_of(seating, access.manages(db, user, @listing.id))
    and @listing.availability.is_true_of(seating)
}

fn table_for(db: State, user: User, booked: [Booking], id: Str, now: Moment) -> Table {
  claim if succeeds and are_bookings_of(booked, db, user) {
    result.listing.id == id and result.is_true_of(db, user)
  }

  Table {
    needs: access.needs(db, user, id),
    listing: listing(db, user, booked, id, now),
    may_reopen: access.may_reopen(user, access.session(db, id), now),
  }
}

pub type Period = upcoming | past

const max_past = 200

// Gives every facilitator's tables, beginning with those nearest to now.
export query overview(user: User, db: State, now: Now, period: Period) -> List<Table> {
  claim if succeeds {
    every table in result { table.is_true_of(db, user) }
  }

  access.check_facilitator(user)
  tables_in(db, user, period, now)
}

// This has no claims of its own, since the proof in privacy.stet then couldn't look inside it.
fn tables_in(db: State, user: User, period: Period, now: Moment) -> List<Table> {
  by_start = db.sessions.all_by(it => it.starts)
  ids = match period {
    :upcoming => by_start.after(now).keys()
    :past => by_start.through(now).reversed().limit(max_past).keys()
  }

  booked = bookings(db, user)
  ids.map(id => table_for(db, user, booked, id, now))
}

export query one(user: User, db: State, now: Now, id: Text) -> Table {
  claim if succeeds { result.listing.id == id and result.is_true_of(db, user) }

  table_for(db, user, bookings(db, user), id, now)
}

pub data NamedGuest { key id: Text, name: Text, background: Background }
pub data GuestList { seated: List<NamedGuest>, waiting: List<NamedGuest> }

export query guest_list(user: User, db: State, id: Text) -> GuestList {
  seating = access.managed_seating(db, user, id)
  GuestList { seated: named(db, seating.seated), waiting: named(db, seating.waiting) }
}

fn named(db: State, guests: [Guest]) -> List<NamedGuest> {
  guests.map(it => NamedGuest {
    id: it.id,
    name: account.name_of(db, it.id),
    background: it.background,
  })
}
