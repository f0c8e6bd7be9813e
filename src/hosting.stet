// What facilitators do to sessions.
import calls { Edit, Seen }
import time
import server/backend { Tx, User }
import server/private_rows { Private }
import ../share/background { AgeGroup }
import ../share/details { Details }
import ../share/districts { District }
import ../share/mix { Minimum, Mix }
import ./access
import ./changes
import ./letters { Letter, News }
import ./local_time
import ./outbox
import ./seating { Seating }
import ./serving
import ./state { Session, State }

// All that a facilitator fills in.
pub data Plan { details: Details, mix: Mix }

// What a new session's form begins with.
export query suggested_mix(user: User) -> Mix {
  access.check_facilitator(user)
  Mix { seats: 12, ages: AgeGroup.all.map(group => Minimum { group, count: 2 }), districts: [] }
}

export query saved_plan(user: User, db: State, id: Text) -> Plan {
  access.check_manager(db, user, id)
  plan_of(db, id)
}

fn plan_of(db: State, id: Str) -> Plan {
  Plan { details: as_shown(access.session(db, id).details), mix: access.availability(db, id).mix }
}

// The form has the same start as the other pages, even if the clocks skip the one that was posted.
fn as_shown(details: Details) -> Details {
  Details { ..details, starts_at: local_time.hours_of(details).starts_at }
}

// Returns the new session's id.
export mutation post(user: User, edit db: State, edit tx: Tx, plan: Plan) -> Text {
  claim if succeeds {
    db.seating(result) is some(made)
      and made.mix == plan.mix
      and made.seated.is_empty()
      and made.waiting.is_empty()
      and db.sessions.row(result)?.details == plan.details
      and db.sessions.differs_only_at((old db).sessions, result)
      and db.seatings.differs_only_at((old db).seatings, result)
  }

  access.check_facilitator(user)
  starts = future_start(plan.details, tx.now)
  seating = Seating.empty(plan.mix) else fail too_few_seats()
  id = tx.new_id()
  db.sessions.insert(id, Session { facilitator_id: user.id, details: plan.details, starts })
  db.seatings.insert(id, Private(user.id, seating))
  id
}

// Nobody loses a seat by an edit. If it makes room, the waiting list moves up.
export mutation update(
  user: User,
  edit db: State,
  edit tx: Tx,
  id: Text,
  change: Edit<Plan>,
) -> Plan {
  claim if succeeds {
    serving.is_made_safely(
      State { ..old db, sessions: db.sessions },
      db,
      id,
      :new_mix(result.mix),
      (old tx).now,
    )
  }

  claim if succeeds {
    db.keeps_list_rules(old db, user.id, user.role, (old tx).now)
  }

  access.check_manager(db, user, id)
  session = access.open_session(db, id, tx.now)
  plan = change.over(plan_of(db, id))
  starts = future_start(plan.details, tx.now)
  if not plan.mix.is_reachable([]) { fail too_few_seats() }
  var letters = save_edit(
    edit db,
    user,
    id,
    Session { ..session, details: plan.details, starts },
    plan.mix,
    tx.now,
  )
  spec made = db
  if when_and_where(plan.details) != when_and_where(session.details) {
    // One edit sends a guest one letter, so anyone whose turn came hears of both together.
    others = guest_ids(db, user, id).filter(it => not letters.any(letter => letter.guest_id == it))
    for edit letter in letters { letter.news.push(:rescheduled) }
    letters.append(letters_to(others, id, :rescheduled))
  }

  outbox.add(edit db.outbox, edit tx, letters)
  spec rescheduled = State { ..old db, sessions: db.sessions }
  proof serving.mail_changes_no_table(rescheduled, made, db, id, :new_mix(plan.mix), tx.now)
  Plan { ..plan, details: as_shown(plan.details) }
}

// The session is saved first, so that any seat that opens goes by its new hours.
fn save_edit(
  edit db: State,
  user: User,
  id: Str,
  edited: Session,
  mix: Mix,
  now: Moment,
) -> List<Letter> {
  proved require db.is_open(id, now)
    and edited.phase(now) is :open
    and access.may_manage(user, edited)
  claim if succeeds {
    serving.is_made_safely(State { ..old db, sessions: db.sessions }, db, id, :new_mix(mix), now)
  }

  claim if succeeds { db.keeps_list_rules(old db, user.id, user.role, now) }
  claim if succeeds {
    identical(db, State { ..old db, sessions: db.sessions, seatings: db.seatings })
      and db.sessions.differs_only_at((old db).sessions, id)
      and identical(db.sessions.row(id), some(edited))
  }

  db.sessions.put(id, edited)
  spec rescheduled = db
  letters = serving.serve_table(edit db, id, :new_mix(mix), now) else fail out_of_reach()
  proof serving.harmless_change_keeps_the_rules(rescheduled, db, :new_mix(mix), user, now)
  letters
}

// The session and its lists stay, so that those who signed up can see what became of it.
export mutation cancel(user: User, edit db: State, edit tx: Tx, id: Text, seen: Seen<Details>) {
  access.check_manager(db, user, id)
  session = access.open_session(db, id, tx.now)
  seen.check_unchanged(session.details)
  db.sessions.put(id, Session { ..session, is_canceled: true })
  outbox.add(edit db.outbox, edit tx, letters_to(guest_ids(db, user, id), id, :canceled))
}

// Undoes a cancellation. Reopening twice changes nothing.
export mutation reopen(user: User, edit db: State, edit tx: Tx, id: Text, seen: Seen<Details>) {
  spec before = old db
  spec now = (old tx).now
  claim if succeeds {
    before.sessions.row(id) is some(was)
      and access.may_manage(user, was)
      and now < was.starts
      and identical(db.sessions.row(id), some(Session { ..was, is_canceled: false }))
      and db.sessions.differs_only_at(before.sessions, id)
  }

  claim if before.is_open(id, now) { identical(db, before) and outbox.add never called }

  claim if succeeds and not before.is_open(id, now) {
    before.seating(id) is some(was)
      and serving.is_resumed(
        State { ..before, sessions: db.sessions },
        db,
        id,
        returning_guests(was, old tx),
        now,
      )
  }

  access.check_manager(db, user, id)
  session = access.session(db, id)
  if session.phase(tx.now) is :open { return }
  if not session.can_reopen(tx.now) {
    fail calls.invalid("This session's starting time has come, so it can't be reopened.")
  }

  seen.check_unchanged(session.details)
  returning = returning_guests(access.managed_seating(db, user, id), tx)
  letters = save_reopening(edit db, id, session, returning, tx.now)
  outbox.add(edit db.outbox, edit tx, letters)
}

// Disabling an account only freed its places at the sessions that were open then.
fn returning_guests(seating: Seating, tx: Tx) -> List<Text> {
  claim every id: Text {
    result.has(id) == (seating.has(id) and tx.members.get(id)?.disabled == false)
  }

  seating.guests().map(guest => guest.id).filter(id => tx.members.get(id)?.disabled == false)
}

// The session is saved first, since a canceled one overlaps nothing.
fn save_reopening(
  edit db: State,
  id: Str,
  session: Session,
  returning: [Text],
  now: Moment,
) -> List<Letter> {
  db.sessions.put(id, Session { ..session, is_canceled: false })
  serving.resume_table(edit db, id, returning, now)
}

// Takes someone off either list, as when they've phoned to say that they can't come.
export mutation remove_guest(user: User, edit db: State, edit tx: Tx, id: Text, guest_id: Text) {
  claim if succeeds and (old db).seating(id) is some(was) {
    if was.has(guest_id) {
      serving.is_made_safely(old db, db, id, :departure(guest_id), (old tx).now)
    } else {
      identical(db, old db)
    }
  }

  claim if succeeds {
    db.keeps_list_rules(old db, user.id, user.role, (old tx).now)
  }

  access.check_manager(db, user, id)
  _ = access.open_session(db, id, tx.now)
  if not guest_ids(db, user, id).has(guest_id) { return }
  changes.make_and_mail(edit db, edit tx, id, :departure(guest_id))
  proof serving.harmless_change_keeps_the_rules(old db, db, :departure(guest_id), user, tx.now)
  outbox.add(edit db.outbox, edit tx, letters_to([guest_id], id, :removed))
}

fn guest_ids(db: State, user: User, id: Str) -> List<Text> {
  access.managed_seating(db, user, id).guests().map(guest => guest.id)
}

fn letters_to(guests: [Text], session_id: Str, news: News) -> List<Letter> {
  guests.map(guest_id => Letter { guest_id, session_id, news: [news] })
}

fn when_and_where(details: Details) -> (time.Date, time.TimeOfDay, Int, Text, District) {
  (details.day, as_shown(details).starts_at, details.minutes, details.venue, details.district)
}

fn future_start(details: Details, now: Moment) -> Moment {
  starts = local_time.start_of(details)
  if starts <= now {
    fail calls.invalid("That day and time have already passed.", field: "details.day")
  }

  starts
}

fn too_few_seats() -> calls.CallError {
  calls.invalid("The minimums by age, or those by district, add up to more than the seats.")
}

fn out_of_reach() -> calls.CallError {
  calls.invalid(
    "With the people already seated, that leaves too few seats to meet the minimums. Add seats, or lower a minimum."
  )
}
