// Who sits at one table and who waits for it. Only this module can make a Seating, so the claims on
// that type hold whatever the rest of the server does.
import server/store
import ../share/background { Background }
import ../share/mix { Mix, reachable_with_one_fewer }

pub data Guest { id: Text, background: Background }

// Both lists are in the order that people joined them.
pub type Seating {
  pub readonly mix: Mix,
  pub readonly seated: List<Guest>,
  pub readonly waiting: List<Guest>,
}
  // The empty seats cover the total age shortfall, and the total district shortfall.
  claim @mix.is_reachable(backgrounds(@seated))
  // Nobody is left waiting for a seat that they could take.
  claim every guest in @waiting { not fits(@mix, @seated, guest.background) }
  // Nobody has two places.
  // allow(slow-guard): a table has at most 40 seats.
  claim every guest in @seated {
    places(@seated, guest.id) == 1 and places(@waiting, guest.id) == 0
  }
  // allow(slow-guard): only the store reads one, at a start, and each entry takes an account.
  claim every guest in @waiting { places(@waiting, guest.id) == 1 }

pub Seating is store.Row

pub fn backgrounds(guests: [Guest]) -> List<Background> { guests.map(guest => guest.background) }

fn places(guests: [Guest], id: Str) -> Int { guests.count(guest => guest.id == id) }

// The first test bounds the list that's built here. Without it, the prover can't tell that
// Seating's claims return, and so can't follow a saved one.
fn fits(mix: Mix, seated: [Guest], newcomer: Background) -> Bool {
  seated.size < mix.seats and mix.is_reachable(backgrounds(seated) + [newcomer])
}

// Returns none if the minimums add up to more than the seats.
pub fn Seating.empty(mix: Mix) -> Seating? {
  if mix.is_reachable([]) { Seating { mix, seated: [], waiting: [] } } else { none }
}

pub fn Seating.guests(self) -> List<Guest> { @seated + @waiting }

// The claim counts heads afresh, as the brief does, so it shares no arithmetic with the code.
pub fn Seating.has_room_for(self, newcomer: Background) -> Bool {
  spec empty_seats = @mix.seats - @seated.size - 1
  spec age_shortfall = @mix.ages.sum(wanted => {
    present = @seated.count(guest => guest.background.age == wanted.group)
    max(0, wanted.count - present - Int(newcomer.age == wanted.group))
  })

  spec district_shortfall = @mix.districts.sum(wanted => {
    present = @seated.count(guest => guest.background.district == wanted.group)
    max(0, wanted.count - present - Int(newcomer.district == wanted.group))
  })

  claim result == (empty_seats >= age_shortfall and empty_seats >= district_shortfall)

  fits(@mix, @seated, newcomer)
}

pub fn Seating.is_seated(self, id: Str) -> Bool { places(@seated, id) > 0 }
pub fn Seating.has(self, id: Str) -> Bool { places(@seated, id) + places(@waiting, id) > 0 }

// Seats the guest if the mix stays within reach, and otherwise puts them at the end of the line.
// Asking twice changes nothing.
pub fn Seating.with_request(self, guest: Guest) -> Seating {
  claim result.mix == @mix
  claim if @has(guest.id) {
    result.seated == @seated and result.waiting == @waiting
  } else if @has_room_for(guest.background) {
    result.seated == @seated + [guest] and result.waiting == @waiting
  } else {
    result.seated == @seated and result.waiting == @waiting + [guest]
  }

  if @has(guest.id) { return self }
  if not @has_room_for(guest.background) { return Seating { ..self, waiting: @waiting + [guest] } }
  prove every other in @waiting { not fits(@mix, @seated + [guest], other.background) } by {
    still_no_room(@mix, @seated, guest, other.background)
  }

  Seating { ..self, seated: @seated + [guest] }
}

// Takes someone off either list. If that frees a seat, it goes to the line.
pub fn Seating.without(self, id: Str) -> Seating {
  claim result.mix == @mix and not result.has(id)
  claim every other: Text { other == id or keeps_place(self, result, other) }

  var seated = copy @seated
  if @seated.find_where(guest => guest.id == id) is some(position) {
    _ = seated.remove(position)
    proof reachable_with_one_fewer(
      @mix,
      backgrounds(@seated),
      backgrounds(seated),
      @seated[position].background,
    )
  }

  settled(@mix, seated, @waiting.filter(guest => guest.id != id))
}

// Returns none if the people who are seated would put the new mix out of reach.
pub fn Seating.with_mix(self, mix: Mix) -> Seating? {
  claim (result is none) == not mix.is_reachable(backgrounds(@seated))
  claim if result is some(changed) {
    changed.mix == mix and every id: Text { keeps_place(self, changed, id) }
  }

  if mix.is_reachable(backgrounds(@seated)) { settled(mix, @seated, @waiting) } else { none }
}

// Gives a guest another background, in the place that they have. Returns none if they'd then be in
// a seat that has to be kept for someone else.
pub fn Seating.with_correction(self, corrected: Guest) -> Seating? {
  claim (result is none) == not @mix.is_reachable(backgrounds(replacing(@seated, corrected)))
  claim if result is some(changed) {
    changed.mix == @mix and every id: Text { keeps_place(self, changed, id) }
  }

  seated = replacing(@seated, corrected)
  if not @mix.is_reachable(backgrounds(seated)) { return none }
  settled(@mix, seated, replacing(@waiting, corrected))
}

fn replacing(guests: [Guest], corrected: Guest) -> List<Guest> {
  claim every id: Text { places(result, id) == places(guests, id) }

  guests.map(guest => if guest.id == corrected.id { corrected } else { guest })
}

// Whether this person has neither lost a seat, nor been taken off the lists or put on them.
pub fn keeps_place(before: Seating, after: Seating, id: Str) -> Bool {
  after.has(id) == before.has(id) and (after.is_seated(id) or not before.is_seated(id))
}

// Goes down the line once, seating each person who fits. Once is enough, since seating someone
// never makes room for a person who was passed over.
fn settled(mix: Mix, keeping_seats: [Guest], line: [Guest]) -> Seating {
  proved require mix.is_reachable(backgrounds(keeping_seats))
  proved require every id: Text { places(keeping_seats, id) + places(line, id) <= 1 }
  claim result.mix == mix
  claim every id: Text { places(result.seated, id) >= places(keeping_seats, id) }
  claim every id: Text {
    places(result.seated, id) + places(result.waiting, id)
      == places(keeping_seats, id) + places(line, id)
  }

  var seated: List<Guest> = copy keeping_seats, waiting = List<Guest>()
  for done, guest in line {
    invariant mix.is_reachable(backgrounds(seated))
    invariant every other in waiting { not fits(mix, seated, other.background) }
    invariant every id: Text { places(seated, id) >= places(keeping_seats, id) }
    invariant every id: Text {
      places(seated, id) + places(waiting, id)
        == places(keeping_seats, id) + places(line[..done], id)
    }

    if fits(mix, seated, guest.background) {
      prove every other in waiting { not fits(mix, seated + [guest], other.background) } by {
        still_no_room(mix, seated, guest, other.background)
      }

      seated.push(guest)
    } else {
      waiting.push(guest)
    }
  }

  Seating { mix, seated, waiting }
}

proof fn still_no_room(mix: Mix, seated: [Guest], admitted: Guest, other: Background) {
  require seated.size <= mix.seats and not fits(mix, seated, other)
  claim not fits(mix, seated + [admitted], other)

  reachable_with_one_fewer(
    mix,
    backgrounds(seated + [admitted]) + [other],
    backgrounds(seated) + [other],
    admitted.background,
  )
}
