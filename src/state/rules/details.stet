// Each guest at an open table is counted by the details that they have saved.
part of state

fn check_details(before: State, after: State, edit tx: saved_state.Tx) {
  State { profiles, seatings, .. } = after

  // A table and a resident's details can come apart by a change to either, so this takes two
  // rules.
  joins_as_saved = seatings.all_changes(before.seatings, (_, old_row, new_row) => {
    stored = new_row else return true
    was = old_row else return opened(stored).guests().all(guest => after.has_saved(guest))
    after.adds_as_saved(opened(was), opened(stored))
  })

  kept_joins_as_saved =
    tx.keeps_rule("a guest is put on a list under their saved details", joins_as_saved)
  proved require kept_joins_as_saved

  corrected_everywhere = profiles.all_changes(before.profiles, (user_id, _, _) => {
    after.open_sessions_of(user_id, tx.now).all(id => {
      seatings.get(id) is some(stored) and after.counts_as_saved(opened(stored), user_id)
    })
  })

  kept_corrected_everywhere =
    tx.keeps_rule("new details count at every open table", corrected_everywhere)
  proved require kept_corrected_everywhere
}

// Whether the guest's details are the ones that they have saved.
fn State.has_saved(self, guest: Guest) -> Bool {
  @profiles.get(guest.id) is some(stored) and opened(stored).background == guest.background
}

fn State.adds_as_saved(self, before: Seating, after: Seating) -> Bool {
  claim result == every guest: Guest {
    not after.lists(guest) or before.lists(guest) or @has_saved(guest)
  }

  only_in(after, before).all(guest => @has_saved(guest))
}

fn State.counts_as_saved(self, seating: Seating, user_id: Str) -> Bool {
  claim result == every guest: Guest {
    not seating.lists(guest) or guest.id != user_id or @has_saved(guest)
  }

  seating.guests().all(guest => guest.id != user_id or @has_saved(guest))
}

// What the two rules about saved details are for.
spec fn State.counts_everyone_as_saved(self, now: Moment) -> Bool {
  every id: Text {
    if @is_open(id, now) and @seating(id) is some(seating) {
      every guest: Guest {
        not seating.lists(guest) or @details_of(guest.id) == guest.background
      }
    }
  }
}

// It's true of a new server, and time alone can't make it false. `rules` proves that no change can.
pub proof fn starts_and_stays_counted_as_saved(state: State, now: Moment, later: Moment) {
  claim State {}.counts_everyone_as_saved(now)
  claim if now <= later and state.counts_everyone_as_saved(now) {
    state.counts_everyone_as_saved(later)
  }
}
