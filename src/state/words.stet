// Words for claims. These never run, so they open no row for anyone.
part of state

pub spec fn State.seating(self, session_id: Str) -> Seating? {
  opened(try @seatings.row(session_id))
}

pub spec fn State.details_of(self, user_id: Str) -> Background? {
  opened(try @profiles.row(user_id)).background
}

pub spec fn State.is_open(self, session_id: Str, now: Moment) -> Bool {
  @sessions.row(session_id)?.phase(now) == :open
}

// Whether these sessions are in order of their start, and then of their ids.
pub spec fn State.are_in_order(self, ids: [Text]) -> Bool {
  every i in 1..ids.size { @serving_order(ids[i - 1]) <= @serving_order(ids[i]) }
}

spec fn State.serving_order(self, session_id: Str) -> (Moment, Text) {
  (@sessions.row(session_id)?.starts else Moment.epoch(), session_id)
}

pub spec fn State.has_place(self, user_id: Str, session_id: Str) -> Bool {
  @seating(session_id)?.has(user_id) == true
}

pub spec fn State.has_seat(self, user_id: Str, session_id: Str) -> Bool {
  @seating(session_id)?.is_seated(user_id) == true
}

// Whether these are two sessions that are being held, and that nobody could go to both of.
pub spec fn State.are_overlapping(self, id: Str, other_id: Str) -> Bool {
  (some(first), some(second)) = (@sessions.row(id), @sessions.row(other_id)) else return false
  id != other_id
    and not (first.is_canceled or second.is_canceled)
    and max(first.starts, second.starts) < min(first.ends(), second.ends())
}

// Whether the user has no seat that overlaps this session.
pub spec fn State.is_free_for(self, user_id: Str, session_id: Str) -> Bool {
  every id: Text {
    not (@has_seat(user_id, id) and @are_overlapping(session_id, id))
  }
}

// Whether this session's seating has become `seating`, and still has the same owner.
pub spec fn State.is_reseated(self, before: State, session_id: Str, seating: Seating?) -> Bool {
  seating is not none
    and identical(@seating(session_id), seating)
    and @seatings.row(session_id)?.owner == before.seatings.row(session_id)?.owner
}

pub spec fn State.has_open_place(self, user_id: Str, session_id: Str, now: Moment) -> Bool {
  @is_open(session_id, now) and @seating(session_id)?.has(user_id) == true
}

pub spec fn State.is_waiting(self, user_id: Str, session_id: Str, now: Moment) -> Bool {
  @has_open_place(user_id, session_id, now) and not @has_seat(user_id, session_id)
}

// What `rules` asks of a change to the lists that this user makes, in the form that's easiest to
// prove of a mutation.
pub spec fn State.keeps_list_rules(
  self,
  before: State,
  user_id: Str,
  rank: Int,
  now: Moment,
) -> Bool {
  every id: Text {
    if not identical(@seatings.row(id), before.seatings.row(id)) {
      (before.seating(id), @seating(id), @sessions.row(id))
          is (some(was), some(made), some(session))
        and before.is_open(id, now)
        and @seatings.row(id)?.owner == before.seatings.row(id)?.owner
        and @is_fair(id, was, made, user_id, session.is_managed_by(user_id, rank))
        and every guest: Guest {
          was.lists(guest) or not made.lists(guest) or @details_of(guest.id) == guest.background
        }
        and every guest_id: Text {
          was.is_seated(guest_id) or not made.is_seated(guest_id) or @is_free_for(guest_id, id)
        }
    }
  }
}

pub spec fn State.is_fair(
  self,
  session_id: Str,
  before: Seating,
  after: Seating,
  user_id: Str,
  is_manager: Bool,
) -> Bool {
  sends_nobody_back(before, after)
    and (is_manager or after.mix == before.mix)
    and every guest: Guest {
      guest.id == user_id
        or after.lists(guest) == before.lists(guest)
        or (is_manager and before.lists(guest))
        or (before.lists(guest)
          and not before.is_seated(guest.id)
          and not @is_free_for(guest.id, session_id))
    }
}
