// Who sits at one table and who waits for it. Only this module can make a Seating, so the claims on
// that type hold whatever the rest of the server does.
import server/store
import ../share/background { Background }
import ../share/mix {
  Mix, reachable_in_any_order, reachable_with_new_details, reachable_with_one_fewer,
}

pub data Guest { id: Text, background: Background }

// Both lists are in the order that people joined them.
pub type Seating {
  pub readonly mix: Mix,
  pub readonly seated: List<Guest>,
  pub readonly waiting: List<Guest>,
}
  // The empty seats cover the total age shortfall, and the total district shortfall.
  claim @mix.is_reachable(backgrounds(@seated))
  // Nobody is left waiting for a seat that they could take.
  claim every guest in @waiting { not fits(@mix, @seated, guest.background) }
  // Nobody has two places.
  // allow(slow-guard): a table has at most 40 seats.
  claim every guest in @seated {
    places(@seated, guest.id) == 1 and places(@waiting, guest.id) == 0
  }
  claim lists_nobody_twice(@waiting)

pub Seating is store.Row

pub fn backgrounds(guests: [Guest]) -> List<Background> { guests.map(guest => guest.background) }

fn places(guests: [Guest], id: Str) -> Int { guests.count(guest => guest.id == id) }

// The store tests Seating's claims at each save, and a line can be long, so this doesn't compare
// every pair. It sorts, since a Set could fill up, and then the prover can't tell that it returns.
fn lists_nobody_twice(guests: [Guest]) -> Bool {
  claim result == every guest in guests { places(guests, guest.id) == 1 }

  by_id = guests.sorted_by(guest => guest.id[..])
  proof permutation_distinct(guests, by_id, guest => guest.id)
  prove guests.all_distinct(guest => guest.id)
    == every guest in guests { places(guests, guest.id) == 1 }
  every i in 1..by_id.size { by_id[i - 1].id != by_id[i].id }
}

// The first test bounds the list that's built here. Without it, the prover can't tell that
// Seating's claims return, and so can't follow a saved one.
fn fits(mix: Mix, seated: [Guest], newcomer: Background) -> Bool {
  seated.size < mix.seats and mix.is_reachable(backgrounds(seated) + [newcomer])
}

// Returns none if the minimums add up to more than the seats.
pub fn Seating.empty(mix: Mix) -> Seating? {
  claim (result is none)
    == (mix.ages.sum(it => it.count) > mix.seats or mix.districts.sum(it => it.count) > mix.seats)
  claim if result is some(made) { made.mix == mix and made.guests().is_empty() }

  if mix.is_reachable([]) { Seating { mix, seated: [], waiting: [] } } else { none }
}

pub fn Seating.guests(self) -> List<Guest> {
  claim every guest: Guest { result.has(guest) == @lists(guest) }
  claim every id: Text { result.any(guest => guest.id == id) == @has(id) }

  @seated + @waiting
}

// Whether this person is on either list, under these very details.
pub spec fn Seating.lists(self, guest: Guest) -> Bool { @seated.has(guest) or @waiting.has(guest) }

// The claim counts heads afresh, as the brief does, so it shares no arithmetic with the code.
pub fn Seating.has_room_for(self, newcomer: Background) -> Bool {
  spec empty_seats = @mix.seats - @seated.size - 1
  spec age_shortfall = @mix.ages.sum(wanted => {
    present = @seated.count(guest => guest.background.age == wanted.group)
    max(0, wanted.count - present - Int(newcomer.age == wanted.group))
  })

  spec district_shortfall = @mix.districts.sum(wanted => {
    present = @seated.count(guest => guest.background.district == wanted.group)
    max(0, wanted.count - present - Int(newcomer.district == wanted.group))
  })

  claim result == (empty_seats >= age_shortfall and empty_seats >= district_shortfall)

  fits(@mix, @seated, newcomer)
}

pub fn Seating.is_seated(self, id: Str) -> Bool {
  claim result == @seated.any(guest => guest.id == id)

  places(@seated, id) > 0
}

pub fn Seating.has(self, id: Str) -> Bool { places(@seated, id) + places(@waiting, id) > 0 }

// Returns the ids of those who are seated here, and weren't `before`.
pub fn Seating.seated_since(self, before: Seating) -> List<Text> {
  claim every id: Text {
    result.has(id) == (@is_seated(id) and not before.is_seated(id))
  }

  @seated.filter(guest => not before.is_seated(guest.id)).map(guest => guest.id)
}

pub type Place = seat | line

pub fn Seating.place_of(self, id: Str) -> Place? {
  claim (result == :seat) == @seated.any(guest => guest.id == id)
  claim (result == :line) == @waiting.any(guest => guest.id == id)

  if @is_seated(id) { return :seat }
  if @has(id) { :line } else { none }
}

// Seats the guest if the mix stays within reach, and otherwise puts them at the end of the line.
// Asking twice changes nothing.
pub fn Seating.with_request(self, guest: Guest) -> Seating {
  claim result.mix == @mix and sends_nobody_back(self, result)
  claim every other: Guest {
    result.lists(other) == (@lists(other) or (other == guest and not @has(guest.id)))
  }

  claim if @has(guest.id) {
    result.seated == @seated and result.waiting == @waiting
  } else if @has_room_for(guest.background) {
    result.seated == @seated + [guest] and result.waiting == @waiting
  } else {
    result.seated == @seated and result.waiting == @waiting + [guest]
  }

  if @has(guest.id) { return self }
  if not @has_room_for(guest.background) { return Seating { ..self, waiting: @waiting + [guest] } }
  prove every other in @waiting { not fits(@mix, @seated + [guest], other.background) } by {
    still_no_room(@mix, @seated, guest, other.background)
  }

  Seating { ..self, seated: @seated + [guest] }
}

// Takes someone off either list. If that frees a seat, it goes to the line. Here and below, `busy`
// has the ids of those in line who have a seat elsewhere at the same time.
pub fn Seating.without(self, id: Str, busy: [Text] = []) -> Seating {
  claim result.mix == @mix and not result.has(id) and sends_nobody_back(self, result)
  claim every other: Text { other == id or keeps_place(self, result, other, busy) }
  claim every guest: Guest {
    result.lists(guest) == (@lists(guest) and result.has(guest.id))
  }

  claim result.is_served_from(
    @seated.filter(guest => guest.id != id),
    @waiting.filter(guest => guest.id != id),
    busy,
  )

  seated = all_but(@seated, id)
  proof if @seated.first_where(guest => guest.id == id) is some(gone) {
    prove @seated.filter(guest => guest.id == id) == [gone]
    prove is_permutation(@seated, seated + [gone])
    reachable_with_one_fewer(@mix, backgrounds(@seated), backgrounds(seated), gone.background)
  } else {
    filter_all(@seated, guest => guest.id != id)
  }

  settled(@mix, seated, all_but(@waiting, id), busy)
}

fn all_but(guests: [Guest], id: Str) -> List<Guest> {
  claim result == guests.filter(guest => guest.id != id)
  claim every other: Text {
    places(result, other) == if other == id { 0 } else { places(guests, other) }
  }

  guests.filter(guest => guest.id != id)
}

// Returns none if the people who are seated would put the new mix out of reach.
pub fn Seating.with_mix(self, mix: Mix, busy: [Text] = []) -> Seating? {
  claim (result is none) == not mix.is_reachable(backgrounds(@seated))
  claim if result is some(changed) {
    changed.mix == mix
      and sends_nobody_back(self, changed)
      and every id: Text { keeps_place(self, changed, id, busy) }
  }

  claim if result is some(changed) {
    every guest: Guest {
      changed.lists(guest) == (@lists(guest) and changed.has(guest.id))
    }
  }

  claim if result is some(changed) { changed.is_served_from(@seated, @waiting, busy) }

  if mix.is_reachable(backgrounds(@seated)) { settled(mix, @seated, @waiting, busy) } else { none }
}

// Gives a guest another background, in the place that they have. Returns none if they'd then be in
// a seat that has to be kept for someone else.
pub fn Seating.with_correction(self, corrected: Guest, busy: [Text] = []) -> Seating? {
  claim (result is none) == not @mix.is_reachable(backgrounds(replacing(@seated, corrected)))
  claim if result is some(changed) {
    changed.mix == @mix
      and sends_nobody_back(self, changed)
      and every id: Text { keeps_place(self, changed, id, busy) }
  }

  // The corrected details are the ones that are kept, and everyone else's stay as they were.
  claim if result is some(changed) {
    every guest: Guest {
      changed.lists(guest)
        == (changed.has(guest.id)
          and if guest.id == corrected.id { guest == corrected } else { @lists(guest) })
    }
  }

  claim if result is some(changed) {
    changed.is_served_from(replacing(@seated, corrected), replacing(@waiting, corrected), busy)
  }

  seated = replacing(@seated, corrected)
  if not @mix.is_reachable(backgrounds(seated)) { return none }
  settled(@mix, seated, replacing(@waiting, corrected), busy)
}

fn replacing(guests: [Guest], corrected: Guest) -> List<Guest> {
  claim result.size == guests.size and every i, guest in guests {
    result[i] == if guest.id == corrected.id { corrected } else { guest }
  }

  claim every id: Text { places(result, id) == places(guests, id) }
  claim every guest: Guest {
    result.has(guest)
      == if guest.id == corrected.id {
        guest == corrected and places(guests, guest.id) > 0
      } else {
        guests.has(guest)
      }
  }

  guests.map(guest => if guest.id == corrected.id { corrected } else { guest })
}

// Takes these people out of the line. That frees no seat.
pub fn Seating.without_waiting(self, ids: [Text]) -> Seating {
  claim result.mix == @mix and result.seated == @seated
  claim result.waiting == @waiting.filter(guest => not ids.has(guest.id))
  claim every id: Text {
    result.has(id) == (@is_seated(id) or (@has(id) and not ids.has(id)))
  }

  claim every guest: Guest {
    result.lists(guest) == (@lists(guest) and result.has(guest.id))
  }

  claim if every id in ids { @is_seated(id) or not @has(id) } { identical(result, self) }

  Seating { ..self, waiting: @waiting.filter(guest => not ids.has(guest.id)) }
}

// Picks up from these lists after a cancellation. `saved` has the present details of each guest who
// may come back, and `busy` has those on either list who have a seat elsewhere at the same time.
pub fn Seating.resumed(self, saved: Map<Text, Background>, busy: [Text]) -> Seating {
  claim result.is_resumed_from(self, saved, busy)
  claim result.is_served_from(@seats_given_back(saved, busy), as_saved(@waiting, saved), busy)

  settled(@mix, @seats_given_back(saved, busy), as_saved(@waiting, saved), busy)
}

pub spec fn Seating.is_resumed_from(
  self,
  was: Seating,
  saved: Map<Text, Background>,
  busy: [Text],
) -> Bool {
  @mix == was.mix
    and every guest: Guest {
      not @lists(guest) or (was.has(guest.id) and saved.get(guest.id) == guest.background)
    }
    and every guest in @waiting { not was.is_seated(guest.id) }
    and every id in busy { not @is_seated(id) }
    and every guest in was.seated {
      @is_seated(guest.id) or busy.has(guest.id) or not was.still_counts(guest, saved)
    }
    and every guest in was.waiting {
      @has(guest.id) or busy.has(guest.id) or not saved.has(guest.id)
    }
}

// Those who have stopped counting toward a minimum only have their seats back if they still fit,
// so nobody else loses a seat by their new details.
fn Seating.seats_given_back(self, saved: Map<Text, Background>, busy: [Text]) -> List<Guest> {
  claim @mix.is_reachable(backgrounds(result))
  claim every id: Text { places(result, id) <= places(@seated, id) }
  claim every guest in result {
    saved.get(guest.id) == guest.background and not busy.has(guest.id)
  }

  claim every guest in @seated {
    places(result, guest.id) > 0 or busy.has(guest.id) or not @still_counts(guest, saved)
  }

  returning = as_saved(@seated, saved).filter(guest => not busy.has(guest.id))
  in_doubt = @seated.filter(guest => not @still_counts(guest, saved)).map(guest => guest.id)
  prove every guest in @seated { in_doubt.has(guest.id) == not @still_counts(guest, saved) }
  proof sure_guests_fit(self, [], @seated, saved, busy, in_doubt)
  var left_out = copy in_doubt
  for id in in_doubt {
    invariant @mix.is_reachable(backgrounds(returning.filter(guest => not left_out.has(guest.id))))
    invariant every other in left_out { in_doubt.has(other) }

    others = left_out.filter(it => it != id)
    if @mix.is_reachable(backgrounds(returning.filter(guest => not others.has(guest.id)))) {
      left_out = others
    }
  }

  returning.filter(guest => not left_out.has(guest.id))
}

fn Seating.still_counts(self, guest: Guest, saved: Map<Text, Background>) -> Bool {
  saved.get(guest.id) is some(details) and @mix.still_counts(guest.background, details)
}

fn as_saved(guests: [Guest], saved: Map<Text, Background>) -> List<Guest> {
  claim every id: Text {
    places(result, id) == if saved.has(id) { places(guests, id) } else { 0 }
  }

  claim every guest in result { saved.get(guest.id) == guest.background }
  claim result == guests
    .filter(it => saved.has(it.id))
    .map(it => Guest { id: it.id, background: saved.get(it.id) else it.background })

  guests.filter_map(guest => Guest { id: guest.id, background: try saved.get(guest.id) })
}

pub type Change = request(Guest) | departure(id: Text) | correction(Guest) | new_mix(Mix)

// Whether this is the person who is asking or leaving.
pub spec fn Change.is_by(self, id: Str) -> Bool {
  match self {
    :request(guest) => guest.id == id
    :departure(leaver) => leaver == id
    else => false
  }
}

// What the change may do to a table, whether it's made there or at another. Nobody loses a seat but
// by leaving, and nobody is listed anew but the guest whom it brings.
pub spec fn Change.allows(self, before: Seating, after: Seating) -> Bool {
  (self is :new_mix(_) or after.mix == before.mix)
    and every id: Text {
      after.is_seated(id)
        or not before.is_seated(id)
        or (self == :departure(id) and not after.has(id))
    }
    and every id: Text {
      before.has(id) or not after.has(id) or (self is :request(guest) and guest.id == id)
    }
    and every guest: Guest {
      if self is :request(brought) | :correction(brought) and brought.id == guest.id {
        guest == brought or before.lists(guest) or not after.lists(guest)
      } else {
        after.lists(guest) == (before.lists(guest) and after.has(guest.id))
      }
    }
}

// Whether someone who is leaving has gone, or corrected details are the only ones that they have.
pub spec fn Change.is_done_at(self, seating: Seating) -> Bool {
  match self {
    :departure(id) => not seating.has(id)
    :correction(corrected) => every guest: Guest {
      guest == corrected or guest.id != corrected.id or not seating.lists(guest)
    }
    else => true
  }
}

// Returns none if the change would put the mix out of reach.
pub fn Seating.after(self, change: Change, busy: [Text]) -> Seating? {
  claim match change {
    :request(guest) => identical(result, some(@with_request(guest)))
    :departure(id) => identical(result, some(@without(id, busy)))
    :correction(guest) => identical(result, @with_correction(guest, busy))
    :new_mix(mix) => identical(result, @with_mix(mix, busy))
  }

  claim if result is some(made) { change.allows(self, made) }
  claim if result is some(made) {
    every id: Text { change.is_by(id) or keeps_place(self, made, id, busy) }
  }

  claim if result is some(made) { change.is_done_at(made) }

  match change {
    :request(guest) => @with_request(guest)
    :departure(id) => @without(id, busy)
    :correction(guest) => @with_correction(guest, busy)
    :new_mix(mix) => @with_mix(mix, busy)
  }
}

// Whether this person has neither lost a seat, nor been taken off the lists or put on them. Someone
// in line who is busy may have left it, but hasn't been seated.
pub fn keeps_place(before: Seating, after: Seating, id: Str, busy: [Text]) -> Bool {
  if before.is_seated(id) { return after.is_seated(id) }
  if before.has(id) and busy.has(id) {
    not after.is_seated(id)
  } else {
    after.has(id) == before.has(id)
  }
}

pub fn sends_nobody_back(before: Seating, after: Seating) -> Bool {
  before.seated.all(guest => not after.waiting.has(guest))
}

// The rule for the line. Those who are `staying` keep their seats, and each further seat went to
// whoever had waited longest among those who could take it, as if the busy weren't there. The rest
// still wait in the same order, apart from just those who are busy and whose turn came.
spec fn Seating.is_served_from(self, staying: [Guest], line: [Guest], busy: [Text]) -> Bool {
  @seated.starts_with(staying)
    and @waiting == line.filter(guest => places(@waiting, guest.id) > 0)
    and every seat in staying.size..@seated.size {
      next_in_line(@mix, @seated[..seat], line, busy) == @seated[seat]
    }
    and every i, guest in line {
      (places(@waiting, guest.id) == 0) == has_turn(@mix, @seated, line, i)
    }
    and every guest in line { @has(guest.id) or busy.has(guest.id) }
}

spec fn next_in_line(mix: Mix, seated: [Guest], line: [Guest], busy: [Text]) -> Guest? {
  line.first_where(guest => {
    places(seated, guest.id) == 0 and not busy.has(guest.id) and fits(mix, seated, guest.background)
  })
}

// Whether the person at this position would fit, if nobody from there on had been seated.
spec fn has_turn(mix: Mix, seated: [Guest], line: [Guest], position: Int) -> Bool {
  opaque
  ahead = seated.filter(guest => places(line[position..], guest.id) == 0)
  fits(mix, ahead, line[position].background)
}

// This says what the rule is for. Someone who is free to come hasn't been passed by anyone who came
// later with the same details.
pub proof fn nobody_jumps_the_line(
  after: Seating,
  staying: [Guest],
  line: [Guest],
  busy: [Text],
  ahead: Int,
  behind: Int,
) {
  require after.is_served_from(staying, line, busy) and 0 <= ahead < behind < line.size
  require every id: Text { places(staying, id) + places(line, id) <= 1 }
  require line[ahead].background == line[behind].background and not busy.has(line[ahead].id)
  claim if after.seated.has(line[behind]) { after.is_seated(line[ahead].id) }

  if after.seated.find(line[behind]) is some(seat) {
    prove places(line, line[behind].id) > 0 and places(staying, line[behind].id) == 0
    prove seat >= staying.size
    prove next_in_line(after.mix, after.seated[..seat], line, busy) == line[behind]
    prove every i in 0..line.size { line[i].id != line[behind].id or i == behind }
    prove places(after.seated[..seat], line[ahead].id) > 0
  }
}

// Goes down the line once, seating each person who fits, or dropping them if they're busy. Once is
// enough, since seating someone never makes room for a person who was passed over.
fn settled(mix: Mix, keeping_seats: [Guest], line: [Guest], busy: [Text]) -> Seating {
  proved require mix.is_reachable(backgrounds(keeping_seats))
  proved require every id: Text { places(keeping_seats, id) + places(line, id) <= 1 }
  claim result.mix == mix and result.is_served_from(keeping_seats, line, busy)
  claim every guest: Guest {
    result.lists(guest) == ((keeping_seats.has(guest) or line.has(guest)) and result.has(guest.id))
  }

  claim every id: Text { places(result.seated, id) >= places(keeping_seats, id) }
  claim every id: Text {
    if busy.has(id) {
      places(result.seated, id) == places(keeping_seats, id)
        and places(result.waiting, id) <= places(line, id)
    } else {
      places(result.seated, id) + places(result.waiting, id)
        == places(keeping_seats, id) + places(line, id)
    }
  }

  var seated: List<Guest> = copy keeping_seats, waiting = List<Guest>()
  for done, guest in line {
    invariant mix.is_reachable(backgrounds(seated))
    invariant every other in waiting { not fits(mix, seated, other.background) }
    invariant every id: Text { places(seated, id) >= places(keeping_seats, id) }
    invariant every id: Text {
      if busy.has(id) {
        places(seated, id) == places(keeping_seats, id)
          and places(waiting, id) <= places(line[..done], id)
      } else {
        places(seated, id) + places(waiting, id)
          == places(keeping_seats, id) + places(line[..done], id)
      }
    }

    invariant every other: Guest {
      (seated.has(other) or waiting.has(other))
        == ((keeping_seats.has(other) or line[..done].has(other))
          and places(seated, other.id) + places(waiting, other.id) > 0)
    }

    invariant seated.starts_with(keeping_seats)
    invariant waiting == line[..done].filter(other => places(waiting, other.id) > 0)
    invariant every seat in keeping_seats.size..seated.size {
      next_in_line(mix, seated[..seat], line, busy) == seated[seat]
    }

    invariant every i in 0..done {
      (places(waiting, line[i].id) == 0) == has_turn(mix, seated, line, i)
    }

    prove places(seated, guest.id) == 0 and places(line[..done], guest.id) == 0
    prove has_turn(mix, seated, line, done) == fits(mix, seated, guest.background) by {
      prove every other in seated { places(line[done..], other.id) == 0 }
      filter_all(seated, other => places(line[done..], other.id) == 0)
    }

    prove every i in 0..done { line[i].id != guest.id }
    if not fits(mix, seated, guest.background) {
      proof filter_same(
        line[..done],
        other => places(waiting, other.id) > 0,
        other => places(waiting + [guest], other.id) > 0,
      )
      waiting.push(guest)
    } else if not busy.has(guest.id) {
      prove every other in line[..done] {
        places(seated, other.id) > 0 or waiting.has(other) or busy.has(other.id)
      }

      prove next_in_line(mix, seated, line, busy) == guest
      prove every other in waiting { not fits(mix, seated + [guest], other.background) } by {
        still_no_room(mix, seated, guest, other.background)
      }

      prove every i in 0..=done {
        has_turn(mix, seated + [guest], line, i) == has_turn(mix, seated, line, i)
      } by {
        later_seat_changes_no_turn(mix, seated, line, i, done)
      }

      seated.push(guest)
    }
  }

  Seating { mix, seated, waiting }
}

proof fn later_seat_changes_no_turn(
  mix: Mix,
  seated: [Guest],
  line: [Guest],
  position: Int,
  later: Int,
) {
  require 0 <= position <= later < line.size and seated.size < mix.seats
  claim has_turn(mix, seated + [line[later]], line, position)
    == has_turn(mix, seated, line, position)
}

proof fn still_no_room(mix: Mix, seated: [Guest], admitted: Guest, other: Background) {
  require seated.size <= mix.seats and not fits(mix, seated, other)
  claim not fits(mix, seated + [admitted], other)

  reachable_with_one_fewer(
    mix,
    backgrounds(seated + [admitted]) + [other],
    backgrounds(seated) + [other],
    admitted.background,
  )
}

// Goes through the guests one at a time. Each either leaves, or counts for as much as they did.
proof fn sure_guests_fit(
  table: Seating,
  done: [Background],
  guests: [Guest],
  saved: Map<Text, Background>,
  busy: [Text],
  in_doubt: [Text],
) {
  spec sure =
    as_saved(guests, saved).filter(it => not busy.has(it.id)).filter(it => not in_doubt.has(it.id))

  require done.size + guests.size <= table.mix.seats
    and table.mix.is_reachable(done + backgrounds(guests))
  require every guest in guests { in_doubt.has(guest.id) or table.still_counts(guest, saved) }

  claim table.mix.is_reachable(done + backgrounds(sure))

  first = guests.first() else return
  others = done + backgrounds(guests[1..])
  if saved.get(first.id) is some(details)
      and not busy.has(first.id)
      and not in_doubt.has(first.id) {
    reachable_in_any_order(table.mix, done + backgrounds(guests), others + [first.background])
    reachable_with_new_details(table.mix, others, first.background, details)
    reachable_in_any_order(
      table.mix,
      others + [details],
      done + [details] + backgrounds(guests[1..]),
    )
    sure_guests_fit(table, done + [details], guests[1..], saved, busy, in_doubt)
  } else {
    reachable_with_one_fewer(table.mix, done + backgrounds(guests), others, first.background)
    sure_guests_fit(table, done, guests[1..], saved, busy, in_doubt)
  }
}
