// Compares the whole server with a slow and plain one, on a crowded evening.
import random
import server/scenarios { TestClient, checkpoint, wait }
import ../share/background { AgeGroup }
import ../share/mix { Minimum, Mix, person }
import ./account { signed_in }
import ./helpers/actions {
  asking_for, canceling, edit_plan, leaving, lists, moving, post, reopening,
}
import ./helpers/inbox { mails_to }
import ./helpers/plans { plan_for }
import ./helpers/users { facilitator, resident }
import ./hosting
import ./main { play }
import ./people { id_of }
import ./seats

const guest_count = 7
const table_count = 4

// Guests and tables are numbered. Each session lasts two hours, and starts on an `hour` of the
// scene's first day. `kept` is its minimum of people of 60 or over, and `were_older` has
// those who were of that age when it was canceled.
data PlainTable {
  hour: Int,
  seats: Int = 2,
  kept: Int,
  is_canceled: Bool = false,
  were_older: List<Int> = [],
  seated: List<Int> = [],
  waiting: List<Int> = [],
}

fn PlainTable.has(self, who: Int) -> Bool { @seated.has(who) or @waiting.has(who) }

// Each mail is its reader, and the sessions that it names. The clocks are a little past `hour`.
data Plain {
  tables: List<PlainTable>,
  is_older: List<Bool>,
  hour: Int = 6,
  mails: List<(Int, List<Int>)> = [],
}

fn Plain.is_open(self, at: Int) -> Bool { not @tables[at].is_canceled and @hour < @tables[at].hour }

// In the order of their start, and then of posting.
fn Plain.tables_where(self, is_wanted: fn(Int) -> Bool) -> List<Int> {
  List.filled_by(table_count, at => at).filter(is_wanted).sorted_by(at => @tables[at].hour)
}

fn Plain.overlap(self, at: Int, other: Int) -> Bool {
  (here, there) = (@tables[at], @tables[other])
  at != other
    and not here.is_canceled
    and not there.is_canceled
    and (here.hour - there.hour).abs() < 2
}

fn Plain.held(self, who: Int, at: Int) -> List<Int> {
  @tables_where(other => @overlap(at, other) and @tables[other].seated.has(who))
}

fn Plain.lines(self, who: Int, at: Int) -> List<Int> {
  @tables_where(
    other => @overlap(at, other) and @is_open(other) and @tables[other].waiting.has(who)
  )
}

fn Plain.could_seat(self, at: Int, more: [Int]) -> Bool {
  people = @tables[at].seated + more
  people.size + max(0, @tables[at].kept - people.count(who => @is_older[who])) <= @tables[at].seats
}

fn Plain.take_off(edit self, who: Int, at: Int) {
  @tables[at].seated.retain(it => it != who)
  @tables[at].waiting.retain(it => it != who)
}

fn Plain.seat(edit self, who: Int, at: Int) {
  for other in @lines(who, at) { @take_off(who, other) }
  @tables[at].seated.push(who)
}

// Looks at every open table, whichever was changed.
fn Plain.serve(edit self) {
  for at in @tables_where(at => @is_open(at)) {
    while copy @tables[at].waiting.first_where(who => @could_seat(at, [who])) is some(who) {
      @take_off(who, at)
      held = @held(who, at)
      @mails.push((who, [at] + if held.is_empty() { @lines(who, at) } else { held }))
      if held.is_empty() { @seat(who, at) }
    }
  }
}

// Gives back each seat that it can, beginning with those who count toward the minimum as they did.
fn Plain.reopen(edit self, at: Int) {
  table = copy @tables[at]
  @tables[at] = PlainTable { ..table, is_canceled: false, seated: [] }
  by_priority = table.seated.sorted_by(
    who => table.kept > 0 and table.were_older.has(who) and not @is_older[who]
  )
  for who in by_priority {
    if @held(who, at).is_empty() and @could_seat(at, [who]) {
      @mails.push((who, [at] + @lines(who, at)))
      @seat(who, at)
    }
  }

  @tables[at].seated = table.seated.filter(who => @tables[at].seated.has(who))
  @serve()
  for who in table.seated + table.waiting {
    if not @mails.any(mail => mail.0 == who) { @mails.push((who, [at] + @held(who, at))) }
  }
}

type Step =
  | ask
  | move
  | leave
  | remove
  | correct
  | disable
  | edit_plan(hour: Int, seats: Int, kept: Int)
  | cancel
  | reopen
  | next_hour

// Returns none if the step is refused.
fn Plain.after(self, step: Step, who: Int, at: Int) -> Plain? {
  var next = Plain { ..self, mails: [] }
  (table, held) = (@tables[at], @held(who, at))
  if step is not :correct | :disable | :reopen | :next_hour and not @is_open(at) { return none }
  match step {
    :ask => if not table.has(who) {
      if not held.is_empty() { return none }
      if @could_seat(at, [who]) { next.seat(who, at) } else { next.tables[at].waiting.push(who) }
    }
    :move => if not (table.seated.has(who) and held.is_empty()) {
      if table.has(who) or not @could_seat(at, [who]) { return none }
      if not held.all(other => @is_open(other)) { return none }
      for other in held { next.take_off(who, other) }
      next.seat(who, at)
    }
    :leave => next.take_off(who, at)
    :remove => if table.has(who) {
      next.take_off(who, at)
      next.mails.push((who, [at]))
    }
    :correct => next.is_older[who] = not @is_older[who]
    :disable => for open in @tables_where(it => @is_open(it)) { next.take_off(who, open) }
    :edit_plan(hour, seats, kept) => {
      if hour <= @hour { return none }
      next.tables[at] = PlainTable { ..table, hour, seats, kept }
    }
    :cancel => {
      next.tables[at].is_canceled = true
      next.tables[at].were_older = table.seated.filter(guest => @is_older[guest])
      for guest in table.seated + table.waiting { next.mails.push((guest, [at])) }
    }
    :reopen => {
      if table.hour <= @hour { return none }
      if table.is_canceled { next.reopen(at) }
    }
    :next_hour => next.hour += 1
  }

  if any it in 0..table_count { next.is_open(it) and not next.could_seat(it, []) } { return none }
  next.serve()
  if next.tables[at].hour != table.hour {
    for guest in table.seated + table.waiting {
      if next.mails.any(mail => mail.0 == guest) { continue }
      lines = if table.seated.has(guest) { next.lines(guest, at) } else { [] }
      next.mails.push((guest, [at] + next.held(guest, at) + lines))
    }
  }

  next
}

// Asking is likeliest, so that the tables fill up.
fn draw_step(edit dice: random.Rng) -> Step {
  match dice.below(72) {
    0..=25 => :ask
    26..=33 => :move
    34..=38 => :leave
    39..=41 => :remove
    42..=46 => :correct
    47..=48 => :disable
    49..=57 => :edit_plan(8 + dice.below(5), 2 + dice.below(2), dice.below(3))
    58..=61 => :cancel
    62..=70 => :reopen
    else => :next_hour
  }
}

fn mix_of(seats: Int, kept: Int) -> Mix {
  Mix { seats, ages: [Minimum { group: :from_60, count: kept }], districts: [] }
}

data Evening { admin: TestClient, guests: List<TestClient>, ids: List<Text> }

// Takes the step on the server, and fails if that refuses it.
fn Evening.take_step(edit self, step: Step, who: Int, at: Int, plain: Plain) {
  (guest, id) = (copy @guests[who], copy @ids[at])
  match step {
    :ask => _ = guest.send(asking_for(id))
    :move => guest.send(moving(guest, id))
    :leave => guest.send(leaving(id, if plain.tables[at].seated.has(who) { :seat } else { :line }))
    :remove => @admin.send(Server.hosting.remove_guest(id, id_of(@admin, "g{who}")))
    :correct => {
      age = if plain.is_older[who] { AgeGroup.from_30 } else { :from_60 }
      guest.send(Server.seats.set_background(person(age, :renca)))
    }
    :disable => {
      for is_disabled in [true, false] {
        @admin.send(Server.people.set_disabled(id_of(@admin, "g{who}"), is_disabled))
      }

      @guests[who] = signed_in("g{who}")
    }
    :edit_plan(hour, seats, kept) => {
      edit_plan(@admin, id, at: "{hour.zero_pad(2)}:00", mix: mix_of(seats, kept))
    }
    :cancel => @admin.send(canceling(id))
    :reopen => @admin.send(reopening(id))
    :next_hour => wait(1h)
  }
}

test "any run of steps at overlapping tables gives the plain server's lists, refusals and mail" (
  seed: u64,
) with scenarios {
  set_time_limit(5m)
  play(() => {
    var dice = random.new(seed)
    tables = List.filled_by(table_count, at => PlainTable { hour: 8 + dice.below(5), kept: at % 2 })
    var plain = Plain { tables, is_older: List.filled(guest_count, false) }
    fran = facilitator("fran")
    ids = List.filled_by(table_count, at => {
      (clock, mix) = ("{tables[at].hour.zero_pad(2)}:00", mix_of(2, tables[at].kept))
      post(fran, plan_for("Table {at}", at: clock, day: "2027-03-01", mix: mix))
    })

    guests = List.filled_by(guest_count, who => resident("g{who}"))
    var evening = Evening { admin: signed_in("admin"), guests, ids }
    for _ in 0..110 {
      (step, who, at) = (draw_step(edit dice), dice.below(guest_count), dice.below(table_count))
      (expected, since) = (plain.after(step, who, at), checkpoint())
      if expected is none {
        expect evening.take_step(step, who, at, plain) fails e and e.kind is :invalid
      } else {
        evening.take_step(step, who, at, plain)
      }

      plain = expected else Plain { ..plain, mails: [] }
      wait(5s)
      for i, table in plain.tables {
        (seated, waiting) = (table.seated.map(it => "g{it}"), table.waiting.map(it => "g{it}"))
        expect lists(fran, ids[i]) == (seated + ["|"] + waiting).join(" ")
      }

      for reader in 0..guest_count {
        named = mails_to(since, "g{reader}").map(mail => {
          mail.body.lines().filter_map(line => line.strip_prefix("Table ")?.to_int())
        })

        expect named.sorted() == plain.mails.filter(it => it.0 == reader).map(it => it.1).sorted()
      }
    }
  })
}
