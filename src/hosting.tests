import time
import server/scenarios { TestClient, anonymous, kill, start }
import ../share/details { Title }
import ../share/mix { small_mix }
import ./account { joined }
import ./main { play }
import ./people { invited }
import ./sessions

// A scene starts on 2027-03-01, just after 6:00 in Santiago.
pub fn details_on(day: Str) -> Details {
  Details {
    title: "Water rights",
    venue: "Public library",
    district: :maipu,
    day: time.Date.parse(day) else panic("that isn't a date"),
    starts_at: time.TimeOfDay.of(18, 30, 0) else never,
  }
}

pub fn plan_for(title: Title, day: Str = "2027-03-10", mix: Mix = small_mix) -> Plan {
  Plan { details: Details { ..details_on(day), title }, mix }
}

pub fn facilitator(name: Str) -> TestClient { invited(name, :facilitator).0 }

test "posted sessions are listed for anyone, soonest first, even after a restart" with scenarios {
  play(() => {
    fran = facilitator("fran")
    _ = fran.send(Server.hosting.post(plan_for("Pensions", day: "2027-04-02")))
    _ = fran.send(Server.hosting.post(plan_for("Water")))
    kill()
    start([])
    listed = anonymous().send(Server.sessions.upcoming())
    expect listed.map(it => "{it.details.title} by {it.facilitator}")
      == ["Water by fran", "Pensions by fran"]
    expect listed[0].availability.mix == small_mix
  })
}

test "only a facilitator can post a session" with scenarios {
  play(() => {
    posting = Server.hosting.post(plan_for("Water"))
    expect anonymous().send(posting) fails e and e.kind is :signed_out
    expect joined("ann").send(posting) fails e and e.message == "That's only for facilitators."
  })
}

test "a session can't be in the past, or promise more people than it seats" with scenarios {
  play(() => {
    fran = facilitator("fran")
    expect fran.send(Server.hosting.post(plan_for("Water", day: "2027-02-28"))) fails e
      and e.message == "That day and time have already passed."
    crowded = plan_for("Water", mix: Mix { ..small_mix, seats: 2 })
    expect fran.send(Server.hosting.post(crowded)) fails e
      and e.message.contains("add up to more than the seats")
    expect fran.send(Server.sessions.upcoming()).is_empty()
  })
}
