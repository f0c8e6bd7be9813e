// Who may change a table's lists, and the order that those keep.
part of state

fn check_lists(before: State, after: State, edit tx: saved_state.Tx) {
  State { sessions, seatings, .. } = after

  seated_while_open = seatings.all_changes(before.seatings, (id, old_row, _) => {
    old_row is none or before.sessions.get(id)?.phase(tx.now) == :open or after.reopens(before, id)
  })

  kept_seated_while_open =
    tx.keeps_rule("only an open session's lists can change", seated_while_open)
  proved require kept_seated_while_open

  respects_others = seatings.all_changes(before.seatings, (id, old_row, new_row) => {
    (some(stored), some(session)) = (new_row, sessions.get(id)) else return false
    was = old_row
      else return stored.owner == session.facilitator_id and opened(stored).guests().is_empty()
    is_manager = session.is_managed_by(tx.user_id, tx.role)
    stored.owner == was.owner
      and if after.reopens(before, id) {
        picks_up_from(opened(was), opened(stored))
      } else {
        after.is_fair_change(id, opened(was), opened(stored), tx.user_id, is_manager)
      }
  })

  kept_respects_others = tx.keeps_rule(
    "nobody changes another's place, but a facilitator can remove it",
    respects_others,
  )
  proved require kept_respects_others

  in_turn = seatings.all_changes(before.seatings, (_, old_row, new_row) => {
    (some(was), some(stored)) = (old_row, new_row) else return true
    keeps_turns(opened(was), opened(stored))
  })

  tx.guard_rule("the line keeps its order, and nobody is passed over", in_turn)
}

// Anyone may change their own place, and by doing so let others move up from the line, or drop out
// of it for a seat at the same time. Whoever manages the session may also change its mix, and take
// people off its lists.
fn State.is_fair_change(
  self,
  session_id: Str,
  before: Seating,
  after: Seating,
  user_id: Str,
  is_manager: Bool,
) -> Bool {
  claim result == @is_fair(session_id, before, after, user_id, is_manager)

  nobody_added = only_in(after, before).all(it => it.id == user_id)
  nobody_removed = only_in(before, after).all(it => {
    it.id == user_id
      or not (before.is_seated(it.id) or @overlapping_seats(it.id, session_id).is_empty())
  })

  nobody_added
    and sends_nobody_back(before, after)
    and (is_manager or (nobody_removed and after.mix == before.mix))
}

// Returns the guests whom `other` doesn't list, or lists under other details.
fn only_in(seating: Seating, other: Seating) -> List<Guest> {
  claim every guest in result { seating.lists(guest) and not other.lists(guest) }
  claim every guest: Guest {
    result.has(guest) or other.lists(guest) or not seating.lists(guest)
  }

  others = Set.of(other.guests())
  seating.guests().filter(guest => not others.has(guest))
}

// Whether both lists are still in order, with any newcomer last, and nobody who is left waiting
// could have had a seat that went to someone behind them.
fn keeps_turns(before: Seating, after: Seating) -> Bool {
  var turns = Map<Text, Int>()
  for turn, guest in before.guests() { turns[guest.id] = turn }
  seated_turns = after.seated.map(guest => turns.get(guest.id) else turns.size)
  waiting_turns = after.waiting.map(guest => turns.get(guest.id) else turns.size)
  if seated_turns != seated_turns.sorted() or waiting_turns != waiting_turns.sorted() {
    return false
  }

  every position, guest in after.waiting {
    ahead = after.seated[..seated_turns.count(turn => turn <= waiting_turns[position])]
    ahead.size == after.seated.size
      or not after.mix.is_reachable(backgrounds(ahead) + [guest.background])
  }
}
