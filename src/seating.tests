import system
import server/rules
import server/saved_state
import ../share/mix { Neighbor, SmallMix, can_be_filled, person, small_mix }

const older_neighbor = person(:from_60, :maipu)
const younger_neighbor = person(:from_18, :maipu)
const outsider = person(:from_30, :renca)

// Has each person ask in turn. Their ids are "0", "1" and so on.
fn after_requests(people: [Background]) -> Seating {
  var seating = Seating.empty(small_mix) else panic("the mix fits its seats")
  for i, background in people {
    seating = seating.with_request(Guest { id: "{i}", background })
  }

  seating
}

fn ids(seating: Seating) -> (Text, Text) {
  (seating.seated.map(it => it.id).join(" "), seating.waiting.map(it => it.id).join(" "))
}

test "anyone gets the spare seat, and the rest are kept" {
  expect ids(after_requests([outsider, outsider, older_neighbor])) == ("0 2", "1")
}

test "a seat that opens goes to the first in line who can take it" {
  full = after_requests([
    outsider,
    older_neighbor,
    older_neighbor,
    younger_neighbor,
    outsider,
    older_neighbor,
    outsider,
  ])
  expect ids(full) == ("0 1 2 3", "4 5 6")
  expect ids(full.without("0")) == ("1 2 3 4", "5 6")
  expect ids(full.without("1")) == ("0 2 3 5", "4 6")
  expect ids(full.without("3")) == ("0 1 2", "4 5 6")
}

test "someone who is busy leaves the line when their turn comes, and not before" {
  full = after_requests([
    outsider,
    older_neighbor,
    older_neighbor,
    younger_neighbor,
    outsider,
    older_neighbor,
    outsider,
  ])
  expect ids(full.without("0", ["4", "6"])) == ("1 2 3 5", "6")
  expect ids(full.without("1", ["4", "5"])) == ("0 2 3", "4 6")
  expect ids(full.without("6", ["4", "5"])) == ("0 1 2 3", "4 5")
}

test "minimums that add up to more than the seats are refused" {
  expect Seating.empty(Mix { ..small_mix, seats: 2 }) is none
  expect Seating.empty(Mix { ..small_mix, seats: 3 }) is not none
}

pub type Id = Int where 0 <= it <= 7
pub type Step = ask(Id, Neighbor) | leave(Id) | correct(Id, Neighbor) | change_mix(SmallMix)

// A slow and plain table, which puts everyone in line and then seats whoever it can.
data Model { mix: Mix, seated: List<Guest> = [], waiting: List<Guest> = [] }

fn Model.after(self, step: Step, busy: [Text]) -> Model {
  var next = copy self
  match step {
    :ask(id, neighbor) => if not (@seated + @waiting).any(it => it.id == "{id}") {
      next.waiting.push(guest_of(id, neighbor))
    }
    :leave(id) => {
      next.seated.retain(it => it.id != "{id}")
      next.waiting.retain(it => it.id != "{id}")
    }
    :correct(id, neighbor) => {
      for edit it in next.seated {
        if it.id == "{id}" { it = guest_of(id, neighbor) }
      }

      for edit it in next.waiting {
        if it.id == "{id}" { it = guest_of(id, neighbor) }
      }
    }
    :change_mix(small) => next.mix = small.mix()
  }

  if not next.could_seat([]) { return self }
  next.serve(busy)
  next
}

fn Model.serve(edit self, busy: [Text]) {
  while @waiting.find_where(it => @could_seat([it])) is some(position) {
    guest = @waiting.remove(position)
    if not busy.has(guest.id) { @seated.push(guest) }
  }
}

fn model_of(seating: Seating) -> Model {
  Model { mix: seating.mix, seated: seating.seated, waiting: seating.waiting }
}

fn Model.could_seat(self, more: [Guest]) -> Bool {
  can_be_filled(@mix, (@seated + more).map(it => it.background))
}

fn guest_of(id: Id, neighbor: Neighbor) -> Guest {
  Guest { id: "{id}", background: person(neighbor.age, neighbor.district) }
}

pub fn after_step(seating: Seating, step: Step, busy: [Text] = []) -> Seating {
  match step {
    :ask(id, neighbor) => seating.with_request(guest_of(id, neighbor))
    :leave(id) => seating.without("{id}", busy)
    :correct(id, neighbor) => seating.with_correction(guest_of(id, neighbor), busy) else seating
    :change_mix(small) => seating.with_mix(small.mix(), busy) else seating
  }
}

test "any run of requests, departures and edits matches the plain table" (
  steps: List<(Step, List<Id>)>,
) {
  var seating = after_requests([]), model = Model { mix: small_mix }
  for (step, elsewhere) in steps {
    busy = elsewhere.map(id => Text("{id}")).filter(id => seating.place_of(id) == :line)
    model = model.after(step, busy)
    seating = after_step(seating, step, busy)
    expect model_of(seating) == model
  }
}

// ## Picking up after a cancellation

fn details_at(seating: Seating) -> Map<Text, Background> {
  Map.of(seating.guests(), guest => (guest.id, guest.background))
}

test "a table picks up as it was, apart from those who are gone or have a seat elsewhere" {
  table = after_requests([outsider, older_neighbor, outsider, outsider, outsider])
  var latest = details_at(table)
  expect ids(table) == ("0 1", "2 3 4") and table.resumed(latest, []) == table
  expect table.resumed(latest, ["2"]) == table
  expect ids(table.resumed(latest, ["0", "2"])) == ("1 3", "4")
  latest.retain((id, _) => id is not "0" | "3")
  expect ids(table.resumed(latest, [])) == ("1 2", "4")
}

test "new details cost a seat only if it would be a kept one, and never someone else's" {
  table = after_requests([older_neighbor, outsider, outsider])
  var latest = details_at(table)
  latest["0"] = outsider
  expect ids(table.resumed(latest, [])) == ("1", "2")
  latest["1"] = person(:from_45, :nunoa)
  expect ids(table.resumed(latest, [])) == ("1", "2")
  latest["1"] = older_neighbor
  expect ids(table.resumed(latest, [])) == ("0 1", "2")
  latest["2"] = younger_neighbor
  expect ids(table.resumed(latest, [])) == ("0 1 2", "")
}

test "of two who have stopped counting toward a minimum, the first to be seated has the spare seat" {
  table = after_requests([younger_neighbor, older_neighbor])
  expect ids(table.resumed(Map.of(["1", "0"], id => (Text(id), outsider)), [])) == ("0", "")
}

type Meanwhile = gone | busy | corrected(Neighbor)

// The minimums that someone with these details would count toward.
fn Model.helped_by(self, details: Background) -> List<Text> {
  @mix.ages.filter(it => it.count > 0 and it.group == details.age).map(it => Text(it.group.name))
    + @mix.districts
      .filter(it => it.count > 0 and it.group == details.district)
      .map(it => Text(it.group.name))
}

// Seats people afresh, beginning with those who are as much help as they were.
fn Model.resumed(self, latest: Map<Text, Background>, busy: [Text]) -> Model {
  var next = Model { mix: @mix }
  for is_first_round in [true, false] {
    for old_guest in @seated {
      guest = Guest { id: old_guest.id, background: latest.get(old_guest.id) else continue }
      is_as_much_help =
        @helped_by(old_guest.background).all(it => @helped_by(guest.background).has(it))
      if is_as_much_help != is_first_round or busy.has(guest.id) { continue }
      if is_first_round or next.could_seat([guest]) { next.seated.push(guest) }
    }
  }

  next.seated.sort_by(guest => @seated.find_where(it => it.id == guest.id) else never)
  for guest in @waiting {
    next.waiting.push(Guest { id: guest.id, background: latest.get(guest.id) else continue })
  }

  next.serve(busy)
  next
}

test "whatever happens while it's canceled, a table picks up as the plain one does" (
  small: SmallMix,
  neighbors: List<Neighbor>,
  events: List<(Id, Meanwhile)>,
) {
  var seating = Seating.empty(small.mix()) else Seating.empty(small_mix) else never
  for i, neighbor in neighbors { seating = seating.with_request(guest_of(i % 8, neighbor)) }
  var latest = details_at(seating), busy = List<Text>()
  for (who, event) in events {
    id: Text = "{who}"
    match event {
      :gone => _ = latest.swap_remove(id)
      :busy => busy.push(id)
      :corrected(neighbor) => latest[id] = guest_of(who, neighbor).background
    }
  }

  expect model_of(seating.resumed(latest, busy)) == model_of(seating).resumed(latest, busy)
}

// ## A long line
// Anyone can join, and nothing limits a line. Work that grew with the square of this one would run
// past a test's time limit.

const long_line = 100_000

// "0" has the spare seat, and the rest are waiting for it.
pub fn with_long_line() -> Seating {
  settled(
    small_mix,
    [],
    List.filled_by(long_line, i => Guest { id: "{i}", background: outsider }),
    [],
  )
}

type Saved { seatings: store.Table<Text, Seating> = store.Table() }

Saved is store.Tables

Saved is saved_state.Stored {
  fn rules(_before: Saved, _after: Saved, edit _tx: saved_state.Tx) {}
}

const saved = saved_state.Database<Saved>.new()

test "a table with a long line is saved, and read back at a start" {
  seating = with_long_line()
  with Fs, Disk, FileInfo, FileControl = system.FakeDisk.new() {
    with saved_state.Store = saved.open_in("data") {
      saved.change(rules.no_caller(), (state, _) => state.seatings.put("1", seating))
    }

    with saved_state.Store = saved.open_in("data") {
      expect saved.state().seatings.get("1") == seating
    }
  }
}
