// Reopening a canceled session. Unless a test says otherwise, Fran's Water is in Maipú on 10 March
// 2030 from 18:30 to 20:30, with two seats and no minimums. Ann and Bo are seated, Cy and then Dee
// wait, they're all aged 30 to 44, and Fran has just canceled it.
import calls { Edit, ExportCall, Seen }
import time
import server/scenarios { TestClient, anonymous, kill, start, wait }
import ../share/mix { Minimum, Mix, person }
import ./account { signed_in }
import ./hosting { Plan, facilitator }
import ./main { play }
import ./overlaps { asked_by, cancel, keeping_one, lists, neighbor, plan_at, post, reschedule }
import ./people { id_of }
import ./seats { asking_for, leaving, resident, standing_of }
import ./sessions
import ./tables

with scenarios

pub data Canceled { fran: TestClient, guests: List<TestClient>, water: Text }

pub fn canceled_water(plan: Plan = plan_at("Water", "18:30")) -> Canceled {
  fran = facilitator("fran")
  water = post(fran, plan)
  guests = asked_by("ann bo cy dee", water)
  cancel(fran, water)
  wait(1m)
  Canceled { fran, guests, water }
}

pub fn reopening(id: Str) -> ExportCall<()> {
  Server.hosting.reopen(id, Seen.of(anonymous().send(Server.sessions.one(id)).details))
}

fn Canceled.reopen(self) { @fran.send(reopening(@water)) }

fn Canceled.lists(self) -> Text { lists(@fran, @water) }

fn is_canceled(id: Str) -> Bool { anonymous().send(Server.sessions.one(id)).phase is :canceled }

pub fn wait_until(clock: Str) {
  wait((time.parse("2030-03-10T{clock}:00-03:00") else never) - Clock.now())
}

test "a reopened session is listed as it was, and its line goes on from where it stopped" {
  play(() => {
    scene = canceled_water()
    before = anonymous().send(Server.sessions.one(scene.water))
    scene.reopen()
    expect anonymous().send(Server.sessions.upcoming())
      == [sessions.Listing { ..before, phase: :open }]
    _ = asked_by("eva", scene.water)
    expect scene.lists() == "ann bo | cy dee eva"
    scene.guests[0].send(leaving(scene.water, :seat))
    expect scene.lists() == "bo cy | dee eva"
  })
}

test "a reopened session keeps its seats for the promised mix, and is suggested to those who fit" {
  play(() => {
    mix = Mix { seats: 4, ages: [Minimum { group: :from_60, count: 2 }], districts: [] }
    scene = canceled_water(Plan { ..plan_at("Water", "18:30"), mix })
    schools = post(scene.fran, plan_at("Schools", "18:30", day: "2030-03-11"))
    (_, eva) = (asked_by("gus hal", schools), resident("eva", :from_60, :maipu))
    expect not eva.send(asking_for(schools)) and eva.send(Server.sessions.alternatives()).is_empty()

    scene.reopen()
    table = Server.tables.one(scene.water)
    expect scene.fran.send(table).needs.ages.map(it => it.missing) == [2]
    expect scene.lists() == "ann bo | cy dee"
    expect eva.send(Server.sessions.alternatives()).map(it => it.id) == [copy scene.water]
    expect eva.send(asking_for(scene.water))
    expect scene.fran.send(table).needs.ages.map(it => it.missing) == [1]
  })
}

test "only its own facilitator, while she is one, or an admin reopens a session" {
  play(() => {
    (scene, admin) = (canceled_water(), signed_in("admin"))
    request = reopening(scene.water)
    admin.send(Server.people.set_role(id_of(admin, "fran"), :resident))
    expect anonymous().send(request) fails e and e.kind is :signed_out
    outsiders = [facilitator("gabi"), copy scene.guests[0], copy scene.fran]
    for outsider in outsiders {
      expect outsider.send(request) fails e and e.kind is :forbidden
    }

    expect is_canceled(scene.water)

    admin.send(request)
    listing = admin.send(Server.sessions.one(scene.water))
    expect listing.phase is :open and listing.facilitator == "fran"
    for outsider in outsiders {
      expect outsider.send(request) fails e and e.kind is :forbidden
    }
  })
}

const too_late = "This session's starting time has come, so it can't be reopened."

test "a session can be reopened until its starting time, and not from then on" {
  set_time_limit(2m)
  clock = each("18:29", "18:30")
  play(() => {
    water = copy canceled_water().water
    wait_until(clock)
    fran = signed_in("fran")
    if clock == "18:29" {
      fran.send(reopening(water))
      wait(1m)
    }

    expect fran.send(reopening(water)) fails e and e.message == too_late
    expect is_canceled(water) == (clock == "18:30")
  })
}

test "after a restart, a canceled session takes no sign-up or edit until it's reopened" {
  play(() => {
    scene = canceled_water()
    kill()
    start([])
    refusal = "This session has been canceled."
    expect neighbor("eva").send(asking_for(scene.water)) fails e and e.message == refusal
    expect reschedule(scene.fran, scene.water, "18:30", seats: 3) fails e and e.message == refusal
    scene.reopen()
    reschedule(scene.fran, scene.water, "18:30", seats: 3)
    expect scene.lists() == "ann bo cy | dee"
  })
}

test "a session isn't reopened at hours that the facilitator hasn't seen" {
  play(() => {
    scene = canceled_water()
    request = reopening(scene.water)
    scene.reopen()
    reschedule(scene.fran, scene.water, "19:00")
    scene.fran.send(request)
    cancel(scene.fran, scene.water)
    expect scene.fran.send(request) fails e and e.code == "changed_elsewhere"
    expect is_canceled(scene.water)
  })
}

// ## What happened while it was canceled

test "someone who has taken a seat at the same time keeps that one, and their old one goes to the line" {
  (clock, expected) = each(("20:29", "bo cy | dee"), ("20:30", "ann bo | cy dee"))
  play(() => {
    scene = canceled_water()
    pensions = post(scene.fran, plan_at("Pensions", clock))
    expect scene.guests[0].send(asking_for(pensions))
    scene.reopen()
    expect (scene.lists(), lists(scene.fran, pensions)) == (expected, "ann |")
  })
}

test "someone in line who has taken a seat at the same time stays until their turn comes" {
  play(() => {
    scene = canceled_water()
    expect scene.guests[2].send(asking_for(post(scene.fran, plan_at("Pensions", "19:00"))))
    scene.reopen()
    expect scene.lists() == "ann bo | cy dee"
    scene.guests[0].send(leaving(scene.water, :seat))
    expect scene.lists() == "bo dee |"
  })
}

test "whoever gets their seat back leaves the lines that overlap it" {
  play(() => {
    scene = canceled_water()
    pensions = post(scene.fran, plan_at("Pensions", "19:00"))
    _ = asked_by("ed flo", pensions)
    for guest in scene.guests { expect not guest.send(asking_for(pensions)) }
    scene.reopen()
    expect (scene.lists(), lists(scene.fran, pensions)) == ("ann bo | cy dee", "ed flo | cy dee")
  })
}

test "guests are counted by the details that they have by then, and nobody keeps a kept seat" {
  play(() => {
    scene = canceled_water(keeping_one(plan_at("Water", "18:30")))
    cy = copy scene.guests[2]
    cy.send(Server.seats.set_background(person(:from_60, :renca)))
    expect scene.lists() == "ann | bo cy dee"
    scene.reopen()
    expect scene.lists() == "ann cy | bo dee"
    expect scene.fran.send(Server.tables.guest_list(scene.water)).seated[1].background
      == person(:from_60, :renca)

    cancel(scene.fran, scene.water)
    cy.send(Server.seats.set_background(person(:from_45, :renca)))
    scene.reopen()
    expect scene.lists() == "ann | bo dee"
    expect scene.fran.send(Server.tables.one(scene.water)).needs.kept_seats == 1
  })
}

test "an account that has been disabled gets no place back, unless it has been enabled again" {
  play(() => {
    (scene, admin) = (canceled_water(), signed_in("admin"))
    for name in ["ann", "bo", "cy"] {
      admin.send(Server.people.set_disabled(id_of(admin, name), true))
    }

    admin.send(Server.people.set_disabled(id_of(admin, "bo"), false))
    scene.reopen()
    expect scene.lists() == "bo dee |"
  })
}
