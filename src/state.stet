// What the server saves, and the rules that it follows. Rows are held in memory, and each change is
// synced to a log on disk before the reply is sent.
import server/members
import server/private_rows { Private }
import server/saved_state
import server/store
import ../share/background { Background }
import ../share/details { Details }
import ./letters { Outbox }
import ./roles { Role }
import ./seating { Guest, Seating, backgrounds, sends_nobody_back }

// A form shows the message that follows each `where`.
pub type UserName = Text
  where not it.is_blank() and it.char_count() <= 100, "Enter a name of up to 100 characters."

pub data Profile { background: Background }

// `starts` is the moment at which the venue's clocks show the day and time in `details`.
pub data Session {
  facilitator_id: Text,
  details: Details,
  starts: Moment,
  is_canceled: Bool = false,
}

pub type Phase = open | under_way | ended | canceled

pub fn Session.phase(self, now: Moment) -> Phase {
  claim (result is :open) == (now < @starts and not @is_canceled)
  claim (result is :under_way) == (@starts <= now < @ends() and not @is_canceled)
  claim (result is :ended) == (@ends() <= now and not @is_canceled)

  if @is_canceled { return :canceled }
  if now < @starts { :open } else if now < @ends() { :under_way } else { :ended }
}

pub fn Session.can_reopen(self, now: Moment) -> Bool { @is_canceled and now < @starts }

pub fn Session.ends(self) -> Moment { @starts + 1m * @details.minutes }

pub fn Session.overlaps(self, other: Session) -> Bool {
  not @is_canceled and not other.is_canceled and @starts < other.ends() and other.starts < @ends()
}

// Someone who is no longer a facilitator doesn't manage the sessions that they posted.
pub fn Session.is_managed_by(self, user_id: Str, rank: Int) -> Bool {
  rank >= Role.admin.rank() or (rank >= Role.facilitator.rank() and user_id == @facilitator_id)
}

pub data SessionIndexes { starts: store.Index<Moment> }

pub SessionIndexes is store.Indexes<Text, Session> {
  fn add_keys(edit self, _id: Text, session: Session) { @starts.add(session.starts) }
}

// An index isn't private, so this holds only the guests' ids, and none of their details.
pub data SeatingIndexes { guest: store.Index<Text>, seated: store.Index<Text> }

pub SeatingIndexes is store.Indexes<Text, Private<Seating>> {
  fn add_keys(edit self, _id: Text, stored: Private<Seating>) {
    claim every id: Text {
      @guest.has(id) == ((old @guest).has(id) or opened(stored).has(id))
    }

    claim every id: Text {
      @seated.has(id) == ((old @seated).has(id) or opened(stored).is_seated(id))
    }

    seated = copy stored.read_for_index(@seated).seated
    for done, guest in seated {
      invariant every id: Text {
        @seated.has(id) == ((old @seated).has(id) or seated[..done].any(it => it.id == id))
      }

      @seated.add(guest.id)
    }

    guests = stored.read_for_index(@guest).guests()
    for done, guest in guests {
      invariant every id: Text {
        @guest.has(id) == ((old @guest).has(id) or guests[..done].any(it => it.id == id))
      }

      @guest.add(guest.id)
    }
  }
}

pub type State {
  pub names: store.Table<Text, UserName> = store.Table(),             // by user id
  pub profiles: store.Table<Text, Private<Profile>> = store.Table(),  // by user id
  pub sessions: store.Table<Text, Session, store.InMemory, SessionIndexes> = store.Table(),

  // By session id. Each belongs to its session's facilitator.
  pub seatings: store.Table<Text, Private<Seating>, store.InMemory, SeatingIndexes> = store.Table(),
  pub outbox: Outbox = store.Table(),
}

pub State is store.Tables

// Returns the ids of the sessions where this user has a seat or a place in line.
pub fn State.sessions_of(self, user_id: Str) -> List<Text> {
  claim every id: Text { result.has(id) == (@seating(id)?.has(user_id) == true) }
  claim every i, id in result { not result[..i].has(id) }

  @seatings.all_with_key(it => it.guest, user_id).keys()
}

// These are in the order in which their lines are served.
pub fn State.open_sessions_of(self, user_id: Str, now: Moment) -> List<Text> {
  claim every id: Text { result.has(id) == @has_open_place(user_id, id, now) }
  claim @are_in_order(result)
  claim every i, id in result { not result[..i].has(id) }

  ids = @sessions_of(user_id).filter(id => @sessions.get(id)?.phase(now) == :open)
  prove ids.all_distinct(id => id)
  sorted = @in_order(ids)
  proof permutation_distinct(ids, sorted, id => id)
  sorted
}

// Returns the ids of the sessions where this user has a seat.
pub fn State.seats_of(self, user_id: Str) -> List<Text> {
  claim every id: Text { result.has(id) == @has_seat(user_id, id) }
  claim every i, id in result { not result[..i].has(id) }

  @seatings.all_with_key(it => it.seated, user_id).keys()
}

// Sorts sessions by their start, and then by when they were posted, which is the order of the ids.
pub fn State.in_order(self, ids: [Text]) -> List<Text> {
  claim is_permutation(result, ids)
  claim @are_in_order(result)

  ids.sorted_by(id => (@sessions.get(id)?.starts else panic("every seating has a session"), id[..]))
}

// Returns those of `others` that overlap this session, in order.
pub fn State.overlapping(self, session_id: Str, others: [Text]) -> List<Text> {
  claim every id: Text {
    result.has(id) == (others.has(id) and @are_at_once(session_id, id))
  }

  session = @sessions.get(session_id) else return []
  @in_order(others.filter(id => {
    id != session_id and @sessions.get(id) is some(other) and session.overlaps(other)
  }))
}

// Returns the sessions that overlap this one, where the user has a seat.
pub fn State.seats_during(self, user_id: Str, session_id: Str) -> List<Text> {
  claim every id: Text {
    result.has(id) == (@has_seat(user_id, id) and @are_at_once(session_id, id))
  }

  claim result.is_empty() == @is_free_for(user_id, session_id)

  @overlapping(session_id, @seats_of(user_id))
}

// Returns the open sessions that overlap this one, where the user is waiting.
pub fn State.lines_during(self, user_id: Str, session_id: Str, now: Moment) -> List<Text> {
  claim every id: Text {
    result.has(id) == (@is_waiting(user_id, id, now) and @are_at_once(session_id, id))
  }

  seats = @seats_during(user_id, session_id)
  @overlapping(session_id, @sessions_of(user_id))
    .filter(id => { not seats.has(id) and @sessions.get(id)?.phase(now) == :open })
}

pub const database = saved_state.Database<State>.new()

// Users sign in with an email address that they've shown is theirs. Their session is in a cookie.
pub const store_options: saved_state.Options = saved_state.Options {
  members: members.Options {
    token_transport: :cookie,
    names: :confirmed_emails,
    // So that an admin who leaves can be removed by another.
    top_role: Role.admin.rank(),
  },
}

pub State is saved_state.Stored {
  keeps_members = true
  keeps_jobs = true
  staff_role = Role.admin.rank()  // The lowest rank for an export that takes `Staff`.

  // This runs after every change, whichever mutation, job or sign-up made it. If a rule is broken,
  // nothing is saved.
  fn rules(before: State, after: State, edit tx: saved_state.Tx) {
    State { names, profiles, sessions, seatings, outbox: _ } = after

    only_own_name = names.all_changes(before.names, (member_id, _, _) => member_id == tx.user_id)
    tx.guard_rule(
      "only an admin can set someone else's name",
      only_own_name or tx.role >= Role.admin.rank(),
    )

    only_own_profile = profiles.all_changes(before.profiles, (id, _, new_row) => {
      id == tx.user_id and (new_row?.owner else id) == id
    })

    kept_only_own_profile =
      tx.keeps_rule("only a resident can set their own details", only_own_profile)
    proved require kept_only_own_profile

    only_managers = sessions.all_changes(before.sessions, (_, old_session, new_session) => {
      session = new_session else return false
      facilitator_id = old_session?.facilitator_id else tx.user_id
      session.facilitator_id == facilitator_id and session.is_managed_by(tx.user_id, tx.role)
    })

    kept_only_managers =
      tx.keeps_rule("only its facilitator or an admin can post or change a session", only_managers)
    proved require kept_only_managers

    only_while_open = sessions.all_changes(before.sessions, (_, old_session, new_session) => {
      was = old_session else return true
      was.phase(tx.now) is :open
        or (was.can_reopen(tx.now) and new_session == Session { ..was, is_canceled: false })
    })

    kept_only_while_open = tx.keeps_rule(
      "only an open session can change, but a canceled one can be reopened in time",
      only_while_open,
    )
    proved require kept_only_while_open

    seated_while_open = seatings.all_changes(before.seatings, (id, old_row, _) => {
      old_row is none
        or before.sessions.get(id)?.phase(tx.now) == :open
        or after.reopens(before, id)
    })

    kept_seated_while_open =
      tx.keeps_rule("only an open session's lists can change", seated_while_open)
    proved require kept_seated_while_open

    respects_others = seatings.all_changes(before.seatings, (id, old_row, new_row) => {
      (some(stored), some(session)) = (new_row, sessions.get(id)) else return false
      was = old_row
        else return stored.owner == session.facilitator_id and opened(stored).guests().is_empty()
      is_manager = session.is_managed_by(tx.user_id, tx.role)
      stored.owner == was.owner
        and if after.reopens(before, id) {
          picks_up_from(opened(was), opened(stored))
        } else {
          after.is_fair_change(id, opened(was), opened(stored), tx.user_id, is_manager)
        }
    })

    kept_respects_others = tx.keeps_rule(
      "nobody changes another's place, but a facilitator can remove it",
      respects_others,
    )
    proved require kept_respects_others

    in_turn = seatings.all_changes(before.seatings, (_, old_row, new_row) => {
      (some(was), some(stored)) = (old_row, new_row) else return true
      keeps_turns(opened(was), opened(stored))
    })

    tx.guard_rule("the line keeps its order, and nobody is passed over", in_turn)

    // Seats that overlap may already be saved, and an edit can make more, so this is only about
    // those that are given.
    no_new_overlap = seatings.all_changes(before.seatings, (id, old_row, new_row) => {
      (some(was), some(stored)) = (old_row, new_row) else return true
      after.seats_only_the_free(id, opened(was), opened(stored))
    })

    kept_no_new_overlap =
      tx.keeps_rule("nobody is given a seat that overlaps another of theirs", no_new_overlap)
    proved require kept_no_new_overlap

    leaves_other_lines = seatings.all_changes(before.seatings, (id, old_row, new_row) => {
      (some(was), some(stored)) = (old_row, new_row) else return true
      opened(stored)
        .seated_since(opened(was))
        .all(guest_id => { after.lines_during(guest_id, id, tx.now).is_empty() })
    })

    tx.guard_rule("whoever gets a seat leaves each open line that overlaps it", leaves_other_lines)

    // A table and a resident's details can come apart by a change to either, so this takes two
    // rules.
    joins_as_saved = seatings.all_changes(before.seatings, (_, old_row, new_row) => {
      stored = new_row else return true
      was = old_row else return opened(stored).guests().all(guest => after.has_saved(guest))
      after.adds_as_saved(opened(was), opened(stored))
    })

    kept_joins_as_saved =
      tx.keeps_rule("a guest is put on a list under their saved details", joins_as_saved)
    proved require kept_joins_as_saved

    corrected_everywhere = profiles.all_changes(before.profiles, (user_id, _, _) => {
      after.open_sessions_of(user_id, tx.now).all(id => {
        seatings.get(id) is some(stored) and after.counts_as_saved(opened(stored), user_id)
      })
    })

    kept_corrected_everywhere =
      tx.keeps_rule("new details count at every open table", corrected_everywhere)
    proved require kept_corrected_everywhere

    // The rules above only look at what's new on a list. A canceled table's lists can fall behind
    // its guests' details and other seats, so a reopening has to treat all of them as new.
    reopened_afresh = sessions.all_changes(before.sessions, (id, _, _) => {
      not after.reopens(before, id)
        or (seatings.get(id) is some(stored) and after.could_list_afresh(id, opened(stored)))
    })

    kept_reopened_afresh = tx.keeps_rule(
      "a reopened table has its guests' saved details, and gives back no seat that overlaps another",
      reopened_afresh,
    )
    proved require kept_reopened_afresh

    returns_leave_lines = sessions.all_changes(before.sessions, (id, _, _) => {
      if not after.reopens(before, id) { return true }
      stored = seatings.get(id) else return false
      opened(stored).seated.all(guest => after.lines_during(guest.id, id, tx.now).is_empty())
    })

    tx.guard_rule(
      "whoever gets a seat back leaves each open line that overlaps it",
      returns_leave_lines,
    )

    if not tx.skips_proof {
      proved require if before.counts_everyone_as_saved(tx.now) {
        after.counts_everyone_as_saved(tx.now)
      }
    }
  }

  fn invariants(before: State, after: State, edit checks: saved_state.Checks) {
    State { sessions, seatings, .. } = after
    paired = sessions.all_changes(before.sessions, (id, _, _) => seatings.has(id))
      and seatings.all_changes(before.seatings, (id, _, _) => sessions.has(id) and seatings.has(id))
    checks.guard_rule("every session has a seating", paired)
  }
}

// ## The rules' helpers

// Only the rules and claims can call this, since main.stet doesn't list it.
fn opened<T>(stored: Private<T>) -> read T {
  from stored

  stored.read(private_rows.read_as(stored.owner)) else never
}

// Returns the guests whom `other` doesn't list, or lists under other details.
fn only_in(seating: Seating, other: Seating) -> List<Guest> {
  claim every guest in result { seating.lists(guest) and not other.lists(guest) }
  claim every guest: Guest {
    result.has(guest) or other.lists(guest) or not seating.lists(guest)
  }

  others = Set.of(other.guests())
  seating.guests().filter(guest => not others.has(guest))
}

// Whether the guest's details are the ones that they have saved.
fn State.has_saved(self, guest: Guest) -> Bool {
  @profiles.get(guest.id) is some(stored) and opened(stored).background == guest.background
}

fn State.adds_as_saved(self, before: Seating, after: Seating) -> Bool {
  claim result == every guest: Guest {
    not after.lists(guest) or before.lists(guest) or @has_saved(guest)
  }

  only_in(after, before).all(guest => @has_saved(guest))
}

fn State.counts_as_saved(self, seating: Seating, user_id: Str) -> Bool {
  claim result == every guest: Guest {
    not seating.lists(guest) or guest.id != user_id or @has_saved(guest)
  }

  seating.guests().all(guest => guest.id != user_id or @has_saved(guest))
}

fn State.seats_only_the_free(self, session_id: Str, before: Seating, after: Seating) -> Bool {
  claim result == every id: Text {
    before.is_seated(id) or not after.is_seated(id) or @is_free_for(id, session_id)
  }

  after.seated_since(before).all(id => @seats_during(id, session_id).is_empty())
}

fn State.reopens(self, before: State, session_id: Str) -> Bool {
  before.sessions.get(session_id)?.is_canceled == true
    and @sessions.get(session_id)?.is_canceled == false
}

fn State.could_list_afresh(self, session_id: Str, seating: Seating) -> Bool {
  claim result
    == (every guest: Guest { not seating.lists(guest) or @has_saved(guest) }
      and every id: Text { not seating.is_seated(id) or @is_free_for(id, session_id) })

  seating.guests().all(guest => @has_saved(guest))
    and seating.seated.all(guest => @seats_during(guest.id, session_id).is_empty())
}

// A reopening may give guests their saved details, and take some off the lists, but adds nobody.
fn picks_up_from(before: Seating, after: Seating) -> Bool {
  claim result
    == (after.mix == before.mix
      and every guest: Guest { not after.lists(guest) or before.has(guest.id) }
      and every guest in after.waiting { not before.is_seated(guest.id) })

  ids = Set.of(before.guests().map(guest => guest.id))
  after.mix == before.mix
    and after.guests().all(guest => ids.has(guest.id))
    and after.waiting.all(guest => not before.is_seated(guest.id))
}

// Anyone may change their own place, and by doing so let others move up from the line, or drop out
// of it for a seat at the same time. Whoever manages the session may also change its mix, and take
// people off its lists.
fn State.is_fair_change(
  self,
  session_id: Str,
  before: Seating,
  after: Seating,
  user_id: Str,
  is_manager: Bool,
) -> Bool {
  claim result == @is_fair(session_id, before, after, user_id, is_manager)

  nobody_added = only_in(after, before).all(it => it.id == user_id)
  nobody_removed = only_in(before, after).all(it => {
    it.id == user_id or not (before.is_seated(it.id) or @seats_during(it.id, session_id).is_empty())
  })

  nobody_added
    and sends_nobody_back(before, after)
    and (is_manager or (nobody_removed and after.mix == before.mix))
}

// Whether both lists are still in order, with any newcomer last, and nobody who is left waiting
// could have had a seat that went to someone behind them.
fn keeps_turns(before: Seating, after: Seating) -> Bool {
  var turns = Map<Text, Int>()
  for turn, guest in before.guests() { turns[guest.id] = turn }
  seated_turns = after.seated.map(guest => turns.get(guest.id) else turns.size)
  waiting_turns = after.waiting.map(guest => turns.get(guest.id) else turns.size)
  if seated_turns != seated_turns.sorted() or waiting_turns != waiting_turns.sorted() {
    return false
  }

  every position, guest in after.waiting {
    ahead = after.seated[..seated_turns.count(turn => turn <= waiting_turns[position])]
    ahead.size == after.seated.size
      or not after.mix.is_reachable(backgrounds(ahead) + [guest.background])
  }
}

// ## Words for claims
// These never run, so they open no row for anyone.

pub spec fn State.seating(self, session_id: Str) -> Seating? {
  opened(try @seatings.row(session_id))
}

pub spec fn State.details_of(self, user_id: Str) -> Background? {
  opened(try @profiles.row(user_id)).background
}

pub spec fn State.is_open(self, session_id: Str, now: Moment) -> Bool {
  @sessions.row(session_id)?.phase(now) == :open
}

// Whether these sessions are in order of their start, and then of their ids.
pub spec fn State.are_in_order(self, ids: [Text]) -> Bool {
  every i in 1..ids.size { @turn_of(ids[i - 1]) <= @turn_of(ids[i]) }
}

spec fn State.turn_of(self, session_id: Str) -> (Moment, Text) {
  (@sessions.row(session_id)?.starts else Moment.epoch(), session_id)
}

pub spec fn State.has_place(self, user_id: Str, session_id: Str) -> Bool {
  @seating(session_id)?.has(user_id) == true
}

pub spec fn State.has_seat(self, user_id: Str, session_id: Str) -> Bool {
  @seating(session_id)?.is_seated(user_id) == true
}

// Whether these are two sessions that are being held, and that nobody could go to both of.
pub spec fn State.are_at_once(self, id: Str, other_id: Str) -> Bool {
  (some(first), some(second)) = (@sessions.row(id), @sessions.row(other_id)) else return false
  id != other_id
    and not (first.is_canceled or second.is_canceled)
    and max(first.starts, second.starts) < min(first.ends(), second.ends())
}

// Whether the user has no seat that overlaps this session.
pub spec fn State.is_free_for(self, user_id: Str, session_id: Str) -> Bool {
  every id: Text {
    not (@has_seat(user_id, id) and @are_at_once(session_id, id))
  }
}

// Whether this session's seating has become `seating`, and still has the same owner.
pub spec fn State.is_reseated(self, before: State, session_id: Str, seating: Seating?) -> Bool {
  seating is not none
    and identical(@seating(session_id), seating)
    and @seatings.row(session_id)?.owner == before.seatings.row(session_id)?.owner
}

pub spec fn State.has_open_place(self, user_id: Str, session_id: Str, now: Moment) -> Bool {
  @is_open(session_id, now) and @seating(session_id)?.has(user_id) == true
}

pub spec fn State.is_waiting(self, user_id: Str, session_id: Str, now: Moment) -> Bool {
  @has_open_place(user_id, session_id, now) and not @has_seat(user_id, session_id)
}

// What `rules` asks of a change to the lists that this user makes, in the form that's easiest to
// prove of a mutation.
pub spec fn State.keeps_list_rules(
  self,
  before: State,
  user_id: Str,
  rank: Int,
  now: Moment,
) -> Bool {
  every id: Text {
    if not identical(@seatings.row(id), before.seatings.row(id)) {
      (before.seating(id), @seating(id), @sessions.row(id))
          is (some(was), some(made), some(session))
        and before.is_open(id, now)
        and @seatings.row(id)?.owner == before.seatings.row(id)?.owner
        and @is_fair(id, was, made, user_id, session.is_managed_by(user_id, rank))
        and every guest: Guest {
          was.lists(guest) or not made.lists(guest) or @details_of(guest.id) == guest.background
        }
        and every guest_id: Text {
          was.is_seated(guest_id) or not made.is_seated(guest_id) or @is_free_for(guest_id, id)
        }
    }
  }
}

pub spec fn State.is_fair(
  self,
  session_id: Str,
  before: Seating,
  after: Seating,
  user_id: Str,
  is_manager: Bool,
) -> Bool {
  sends_nobody_back(before, after)
    and (is_manager or after.mix == before.mix)
    and every guest: Guest {
      guest.id == user_id
        or after.lists(guest) == before.lists(guest)
        or (is_manager and before.lists(guest))
        or (before.lists(guest)
          and not before.is_seated(guest.id)
          and not @is_free_for(guest.id, session_id))
    }
}

// What the two rules about saved details are for.
spec fn State.counts_everyone_as_saved(self, now: Moment) -> Bool {
  every id: Text {
    if @is_open(id, now) and @seating(id) is some(seating) {
      every guest: Guest {
        not seating.lists(guest) or @details_of(guest.id) == guest.background
      }
    }
  }
}

// It's true of a new server, and time alone can't make it false. `rules` proves that no change can.
pub proof fn starts_and_stays_counted_as_saved(state: State, now: Moment, later: Moment) {
  claim State {}.counts_everyone_as_saved(now)
  claim if now <= later and state.counts_everyone_as_saved(now) {
    state.counts_everyone_as_saved(later)
  }
}
