import system
import server/rules
import server/saved_state
import ../share/mix { Neighbor, SmallMix, can_be_filled, person, small_mix }

const older_neighbor = person(:from_60, :maipu)
const younger_neighbor = person(:from_18, :maipu)
const outsider = person(:from_30, :renca)

// Has each person ask in turn. Their ids are "0", "1" and so on.
fn after_requests(people: [Background]) -> Seating {
  var seating = Seating.empty(small_mix) else panic("the mix fits its seats")
  for i, background in people {
    seating = seating.with_request(Guest { id: "{i}", background })
  }

  seating
}

fn ids(seating: Seating) -> (Text, Text) {
  (seating.seated.map(it => it.id).join(" "), seating.waiting.map(it => it.id).join(" "))
}

test "anyone gets the spare seat, and the rest are kept" {
  expect ids(after_requests([outsider, outsider, older_neighbor])) == ("0 2", "1")
}

test "a seat that opens goes to the first in line who can take it" {
  full = after_requests([
    outsider,
    older_neighbor,
    older_neighbor,
    younger_neighbor,
    outsider,
    older_neighbor,
    outsider,
  ])
  expect ids(full) == ("0 1 2 3", "4 5 6")
  expect ids(full.without("0")) == ("1 2 3 4", "5 6")
  expect ids(full.without("1")) == ("0 2 3 5", "4 6")
  expect ids(full.without("3")) == ("0 1 2", "4 5 6")
}

test "someone who is busy leaves the line when their turn comes, and not before" {
  full = after_requests([
    outsider,
    older_neighbor,
    older_neighbor,
    younger_neighbor,
    outsider,
    older_neighbor,
    outsider,
  ])
  expect ids(full.without("0", ["4", "6"])) == ("1 2 3 5", "6")
  expect ids(full.without("1", ["4", "5"])) == ("0 2 3", "4 6")
  expect ids(full.without("6", ["4", "5"])) == ("0 1 2 3", "4 5")
}

test "minimums that add up to more than the seats are refused" {
  expect Seating.empty(Mix { ..small_mix, seats: 2 }) is none
  expect Seating.empty(Mix { ..small_mix, seats: 3 }) is not none
}

pub type Id = Int where 0 <= it <= 7
pub type Step = ask(Id, Neighbor) | leave(Id) | correct(Id, Neighbor) | change_mix(SmallMix)

// A slow and plain table, which puts everyone in line and then seats whoever it can.
data Model { mix: Mix, seated: List<Guest> = [], waiting: List<Guest> = [] }

fn Model.after(self, step: Step, busy: [Text]) -> Model {
  var next = copy self
  match step {
    :ask(id, neighbor) => if not (@seated + @waiting).any(it => it.id == "{id}") {
      next.waiting.push(guest_of(id, neighbor))
    }
    :leave(id) => {
      next.seated.retain(it => it.id != "{id}")
      next.waiting.retain(it => it.id != "{id}")
    }
    :correct(id, neighbor) => {
      for edit it in next.seated {
        if it.id == "{id}" { it = guest_of(id, neighbor) }
      }

      for edit it in next.waiting {
        if it.id == "{id}" { it = guest_of(id, neighbor) }
      }
    }
    :change_mix(small) => next.mix = small.mix()
  }

  if not next.could_seat([]) { return self }
  while next.waiting.find_where(it => next.could_seat([it])) is some(position) {
    guest = next.waiting.remove(position)
    if not busy.has(guest.id) { next.seated.push(guest) }
  }

  next
}

fn Model.could_seat(self, more: [Guest]) -> Bool {
  can_be_filled(@mix, (@seated + more).map(it => it.background))
}

fn guest_of(id: Id, neighbor: Neighbor) -> Guest {
  Guest { id: "{id}", background: person(neighbor.age, neighbor.district) }
}

pub fn after_step(seating: Seating, step: Step, busy: [Text] = []) -> Seating {
  match step {
    :ask(id, neighbor) => seating.with_request(guest_of(id, neighbor))
    :leave(id) => seating.without("{id}", busy)
    :correct(id, neighbor) => seating.with_correction(guest_of(id, neighbor), busy) else seating
    :change_mix(small) => seating.with_mix(small.mix(), busy) else seating
  }
}

test "any run of requests, departures and edits matches the plain table" (
  steps: List<(Step, List<Id>)>,
) {
  var seating = after_requests([]), model = Model { mix: small_mix }
  for (step, elsewhere) in steps {
    busy = elsewhere.map(id => Text("{id}")).filter(id => seating.place_of(id) == :line)
    model = model.after(step, busy)
    seating = after_step(seating, step, busy)
    expect Model { mix: seating.mix, seated: seating.seated, waiting: seating.waiting } == model
  }
}

// ## A long line
// Anyone can join, and nothing limits a line. Work that grew with the square of this one would run
// past a test's time limit.

const long_line = 100_000

// "0" has the spare seat, and the rest are waiting for it.
pub fn with_long_line() -> Seating {
  settled(
    small_mix,
    [],
    List.filled_by(long_line, i => Guest { id: "{i}", background: outsider }),
    [],
  )
}

type Saved { seatings: store.Table<Text, Seating> = store.Table() }

Saved is store.Tables

Saved is saved_state.Stored {
  fn rules(_before: Saved, _after: Saved, edit _tx: saved_state.Tx) {}
}

const saved = saved_state.Database<Saved>.new()

test "a table with a long line is saved, and read back at a start" {
  seating = with_long_line()
  with Fs, Disk, FileInfo, FileControl = system.FakeDisk.new() {
    with saved_state.Store = saved.open_in("data") {
      saved.change(rules.no_caller(), (state, _) => state.seatings.put("1", seating))
    }

    with saved_state.Store = saved.open_in("data") {
      expect saved.state().seatings.get("1") == seating
    }
  }
}
