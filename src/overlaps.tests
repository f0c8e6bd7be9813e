// Sessions that overlap. Unless a test says otherwise, they're in Maipú on 10 March 2030, with two
// seats and no minimums, and people are aged 30 to 44.
import calls { Seen }
import tasks
import time
import server/scenarios { TestClient }
import ../share/details { Title }
import ../share/mix { Mix }
import ./hosting { Plan, facilitator, plan_for }
import ./main { play }
import ./seats { asking_for, resident }
import ./sessions
import ./tables

with scenarios

pub fn plan_at(title: Title, clock: Str, day: Str = "2030-03-10") -> Plan {
  var plan = plan_for(title, day: day, mix: Mix { seats: 2, ages: [], districts: [] })
  plan.details.starts_at = time.TimeOfDay.parse(clock) else panic("that isn't a time")
  plan
}

pub fn post(host: TestClient, plan: Plan) -> Text { host.send(Server.hosting.post(plan)) }

// Each lasts two hours, so Pensions overlaps the other two, and Health starts as Water ends.
pub fn water_pensions_health(host: TestClient) -> (Text, Text, Text) {
  (
    post(host, plan_at("Water", "18:30")),
    post(host, plan_at("Pensions", "19:00")),
    post(host, plan_at("Health", "20:30")),
  )
}

pub fn neighbor(name: Str) -> TestClient { resident(name, :from_30, :maipu) }

// Returns the names of those who are seated, and then of those in line, as in "ann bo | cy".
pub fn lists(host: TestClient, id: Str) -> Text {
  found = host.send(Server.tables.guest_list(id))
  (seated, waiting) = (found.seated.map(it => it.name), found.waiting.map(it => it.name))
  (seated + ["|"] + waiting).join(" ")
}

pub fn cancel(host: TestClient, id: Str) {
  details = copy host.send(Server.sessions.one(id)).details
  host.send(Server.hosting.cancel(id, Seen.of(details)))
}

// ## Asking

test "a seat keeps someone from asking for any session that overlaps it in real time" {
  play(() => {
    (fran, ann) = (facilitator("fran"), neighbor("ann"))
    (water, pensions, health) = water_pensions_health(fran)
    var on_the_island = plan_at("Island", "17:00")
    on_the_island.details.district = :isla_de_pascua
    on_the_island.details.minutes = 60
    island = post(fran, on_the_island)

    expect ann.send(asking_for(water))
    for id in [copy pensions, copy island] {
      expect ann.send(asking_for(id)) fails e and e.message.contains("a seat at “Water”")
      expect lists(fran, id) == "|"
    }

    expect ann.send(asking_for(health))
    cancel(fran, water)
    expect ann.send(asking_for(pensions)) fails e and e.message.contains("a seat at “Health”")
    expect ann.send(asking_for(island))
  })
}

test "a seat keeps someone out of an overlapping line too, but another line doesn't" {
  play(() => {
    fran = facilitator("fran")
    (water, pensions, _) = water_pensions_health(fran)
    (ann, cy) = (neighbor("ann"), neighbor("cy"))
    for guest in [copy ann, neighbor("bo")] { expect guest.send(asking_for(water)) }
    for name in ["di", "ed"] { expect neighbor(name).send(asking_for(pensions)) }
    expect ann.send(asking_for(pensions)) fails e and e.message.contains("a seat at “Water”")
    expect not cy.send(asking_for(water)) and not cy.send(asking_for(pensions))
    expect (lists(fran, water), lists(fran, pensions)) == ("ann bo | cy", "di ed | cy")
  })
}

test "someone who asks at five tables at the same moment gets one seat and four refusals" {
  play(() => {
    (fran, ann) = (facilitator("fran"), neighbor("ann"))
    ids = List.filled_by(5, _ => post(fran, plan_at("Water", "18:30")))
    requests = ids.map(id => asking_for(id))
    statuses =
      simulate(only: [], () => tasks.map_index(5, i => ann.post_call(requests[i]).status()))
    expect statuses.sorted() == [200, 400, 400, 400, 400]
    expect ids.map(id => lists(fran, id))
      == statuses.map(it => Text(if it == 200 { "ann |" } else { "|" }))
  })
}
