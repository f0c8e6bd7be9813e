// The indexes, and the ways to find someone's sessions by them.
part of state

pub data SessionIndexes { starts: store.Index<Moment> }

pub SessionIndexes is store.Indexes<Text, Session> {
  fn add_keys(edit self, _id: Text, session: Session) { @starts.add(session.starts) }
}

// An index isn't private, so this holds only the guests' ids, and none of their details.
pub data SeatingIndexes { guest: store.Index<Text>, seated: store.Index<Text> }

pub SeatingIndexes is store.Indexes<Text, Private<Seating>> {
  fn add_keys(edit self, _id: Text, stored: Private<Seating>) {
    claim every id: Text {
      @guest.has(id) == ((old @guest).has(id) or opened(stored).has(id))
    }

    claim every id: Text {
      @seated.has(id) == ((old @seated).has(id) or opened(stored).is_seated(id))
    }

    seated = copy stored.read_for_index(@seated).seated
    for done, guest in seated {
      invariant every id: Text {
        @seated.has(id) == ((old @seated).has(id) or seated[..done].any(it => it.id == id))
      }

      @seated.add(guest.id)
    }

    guests = stored.read_for_index(@guest).guests()
    for done, guest in guests {
      invariant every id: Text {
        @guest.has(id) == ((old @guest).has(id) or guests[..done].any(it => it.id == id))
      }

      @guest.add(guest.id)
    }
  }
}

// Returns the ids of the sessions where this user has a seat or a place in line.
pub fn State.sessions_of(self, user_id: Str) -> List<Text> {
  claim every id: Text { result.has(id) == (@seating(id)?.has(user_id) == true) }
  claim every i, id in result { not result[..i].has(id) }

  @seatings.all_with_key(it => it.guest, user_id).keys()
}

// These are in the order in which their lines are served.
pub fn State.open_sessions_of(self, user_id: Str, now: Moment) -> List<Text> {
  claim every id: Text { result.has(id) == @has_open_place(user_id, id, now) }
  claim @are_in_order(result)
  claim every i, id in result { not result[..i].has(id) }

  ids = @sessions_of(user_id).filter(id => @sessions.get(id)?.phase(now) == :open)
  prove ids.all_distinct(id => id)
  sorted = @in_order(ids)
  proof permutation_distinct(ids, sorted, id => id)
  sorted
}

// Returns the ids of the sessions where this user has a seat.
pub fn State.seats_of(self, user_id: Str) -> List<Text> {
  claim every id: Text { result.has(id) == @has_seat(user_id, id) }
  claim every i, id in result { not result[..i].has(id) }

  @seatings.all_with_key(it => it.seated, user_id).keys()
}

// Sorts sessions by their start, and then by when they were posted, which is the order of the ids.
pub fn State.in_order(self, ids: [Text]) -> List<Text> {
  claim is_permutation(result, ids)
  claim @are_in_order(result)

  ids.sorted_by(id => (@sessions.get(id)?.starts else panic("every seating has a session"), id[..]))
}

// Returns those of `others` that overlap this session, in order.
pub fn State.overlapping(self, session_id: Str, others: [Text]) -> List<Text> {
  claim every id: Text {
    result.has(id) == (others.has(id) and @are_overlapping(session_id, id))
  }

  session = @sessions.get(session_id) else return []
  @in_order(others.filter(id => {
    id != session_id and @sessions.get(id) is some(other) and session.overlaps(other)
  }))
}

// Returns the sessions that overlap this one, where the user has a seat.
pub fn State.overlapping_seats(self, user_id: Str, session_id: Str) -> List<Text> {
  claim every id: Text {
    result.has(id) == (@has_seat(user_id, id) and @are_overlapping(session_id, id))
  }

  claim result.is_empty() == @is_free_for(user_id, session_id)

  @overlapping(session_id, @seats_of(user_id))
}

// Returns the open sessions that overlap this one, where the user is waiting.
pub fn State.overlapping_lines(self, user_id: Str, session_id: Str, now: Moment) -> List<Text> {
  claim every id: Text {
    result.has(id) == (@is_waiting(user_id, id, now) and @are_overlapping(session_id, id))
  }

  seats = @overlapping_seats(user_id, session_id)
  @overlapping(session_id, @sessions_of(user_id))
    .filter(id => { not seats.has(id) and @sessions.get(id)?.phase(now) == :open })
}
