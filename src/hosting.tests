import server/scenarios { TestClient, anonymous, kill, start, wait }
import ../share/details { Title }
import ../share/mix { small_mix }
import ./account { joined, signed_in }
import ./main { play }
import ./overlaps { plan_at }
import ./people { id_of, invited }
import ./seats { asking_for, resident, standing_of }
import ./sessions
import ./tables

// A scene starts on 2027-03-01, just after 6:00 in Santiago.
pub fn details_on(day: Str) -> Details {
  Details {
    title: "Water rights",
    venue: "Public library",
    district: :maipu,
    day: time.Date.parse(day) else panic("that isn't a date"),
    starts_at: time.TimeOfDay.of(18, 30, 0) else never,
  }
}

pub fn plan_for(title: Title, day: Str = "2027-03-10", mix: Mix = small_mix) -> Plan {
  Plan { details: Details { ..details_on(day), title }, mix }
}

pub fn facilitator(name: Str) -> TestClient { invited(name, :facilitator).0 }

test "posted sessions are listed for anyone, soonest first, even after a restart" with scenarios {
  play(() => {
    fran = facilitator("fran")
    _ = fran.send(Server.hosting.post(plan_for("Pensions", day: "2027-04-02")))
    _ = fran.send(Server.hosting.post(plan_for("Water")))
    kill()
    start([])
    listed = anonymous().send(Server.sessions.upcoming())
    expect listed.map(it => "{it.details.title} by {it.facilitator}")
      == ["Water by fran", "Pensions by fran"]
    expect listed[0].availability.mix == small_mix
  })
}

test "only a facilitator can post a session" with scenarios {
  play(() => {
    posting = Server.hosting.post(plan_for("Water"))
    expect anonymous().send(posting) fails e and e.kind is :signed_out
    expect joined("ann").send(posting) fails e and e.message == "That's only for facilitators."
  })
}

test "a session can't be in the past, or promise more people than it seats" with scenarios {
  play(() => {
    fran = facilitator("fran")
    expect fran.send(Server.hosting.post(plan_for("Water", day: "2027-02-28"))) fails e
      and e.message == "That day and time have already passed."
    crowded = plan_for("Water", mix: Mix { ..small_mix, seats: 2 })
    expect fran.send(Server.hosting.post(crowded)) fails e
      and e.message.contains("add up to more than the seats")
    expect fran.send(Server.sessions.upcoming()).is_empty()
  })
}

// Ann has the one spare seat, and Bo and Cy are waiting for it.
pub fn session_with_a_line(host: TestClient) -> (Text, List<TestClient>) {
  id = host.send(Server.hosting.post(plan_for("Water")))
  people = ["ann", "bo", "cy"].map(name => resident(name, :from_30, :renca))
  for person in people { _ = person.send(asking_for(id)) }
  (id, people)
}

pub data FullTable { fran: TestClient, guests: List<TestClient>, water: Text }

// Fran's Water is in Maipú on 10 March 2030 from 18:30 to 20:30, with two seats and no minimums.
// Ann and Bo are seated, and Cy and then Dee wait.
pub fn full_table() -> FullTable {
  fran = facilitator("fran")
  water = fran.send(Server.hosting.post(plan_at("Water", "18:30")))
  guests = ["ann", "bo", "cy", "dee"].map(name => resident(name, :from_30, :renca))
  for guest in guests { _ = guest.send(asking_for(water)) }
  FullTable { fran, guests, water }
}

pub fn changing(id: Str, plan: Plan) -> calls.ExportCall<Plan> {
  Server.hosting.update(id, Edit.of(plan_for("Water"), plan))
}

pub fn canceling(id: Str) -> calls.ExportCall<()> {
  Server.hosting.cancel(id, Seen.of(plan_for("Water").details))
}

test "another seat, or a lower minimum, moves the line up" with scenarios {
  play(() => {
    fran = facilitator("fran")
    (id, people) = session_with_a_line(fran)
    mix = each(Mix { ..small_mix, seats: 5 }, Mix { ..small_mix, ages: [] })
    _ = fran.send(changing(id, plan_for("Water", mix: mix)))
    expect people.map(it => standing_of(it, id)) == [:seated, :seated, :waiting(1)]
  })
}

test "an edit can't squeeze out a guest, go back in time, or undo another edit" with scenarios {
  play(() => {
    fran = facilitator("fran")
    (id, people) = session_with_a_line(fran)
    expect fran.send(changing(id, plan_for("Water", mix: Mix { ..small_mix, seats: 3 }))) fails e
      and e.message.starts_with("With the people already seated")
    expect fran.send(changing(id, plan_for("Water", day: "2027-02-01"))) fails e
      and e.message == "That day and time have already passed."
    _ = signed_in("admin").send(changing(id, plan_for("Rivers")))
    expect fran.send(changing(id, plan_for("Lakes"))) fails e and e.code == "changed_elsewhere"
    expect fran.send(canceling(id)) fails e and e.code == "changed_elsewhere"
    expect standing_of(people[0], id) is :seated
  })
}

test "a session that's moved closes at its new time" with scenarios {
  play(() => {
    fran = facilitator("fran")
    id = fran.send(Server.hosting.post(plan_for("Water")))
    _ = fran.send(changing(id, plan_for("Water", day: "2027-03-01")))
    wait(13h)
    expect fran.send(Server.sessions.one(id)).phase is :under_way
    expect fran.send(canceling(id)) fails e and e.message == "This session has already started."
  })
}

test "a canceled session takes no more changes, and only its guests still list it" with scenarios {
  play(() => {
    fran = facilitator("fran")
    (id, people) = session_with_a_line(fran)
    fran.send(canceling(id))
    expect people[0].send(Server.sessions.upcoming()).is_empty()
    expect people[0].send(Server.sessions.mine())[0].phase is :canceled
    expect resident("di", :from_60, :maipu).send(asking_for(id)) fails e
      and e.message == "This session has been canceled."
    expect fran.send(changing(id, plan_for("Rivers"))) fails e
      and e.message == "This session has been canceled."
  })
}

test "the line moves up when a guest is taken off the list, or disabled" with scenarios {
  play(() => {
    (fran, admin) = (facilitator("fran"), signed_in("admin"))
    (id, people) = session_with_a_line(fran)
    fran.send(Server.hosting.remove_guest(id, id_of(admin, "ann")))
    expect people.map(it => standing_of(it, id)) == [:would_wait, :seated, :waiting(1)]
    admin.send(Server.people.set_disabled(id_of(admin, "bo"), true))
    expect fran.send(Server.tables.guest_list(id)).seated.map(it => it.name) == ["cy"]
  })
}

test "nobody else can edit or cancel a session, or take a guest off its list" with scenarios {
  play(() => {
    (id, people) = session_with_a_line(facilitator("fran"))
    removing = Server.hosting.remove_guest(id, id_of(signed_in("admin"), "ann"))
    for outsider in [facilitator("gabi"), copy people[1]] {
      expect outsider.send(changing(id, plan_for("Rivers"))) fails e and e.kind is :forbidden
      expect outsider.send(canceling(id)) fails e and e.kind is :forbidden
      expect outsider.send(removing) fails e and e.kind is :forbidden
    }
  })
}
