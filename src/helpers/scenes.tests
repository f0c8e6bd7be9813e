// Sessions and guests that many tests start from.
import server/scenarios { TestClient, wait }
import ../../share/mix { small_mix }
import ../hosting { Plan }
import ./actions { asked_by, asking_for, canceling, lists, post, reopening }
import ./plans { plan_for }
import ./users { facilitator, resident }

// It has four seats, for at least two people of 60 or over, one of 18 to 29, and two from Maipú.
pub fn posted_session() -> Text { post(facilitator("fran"), plan_for("Water", mix: small_mix)) }

// Ann has the one spare seat, and Bo and Cy are waiting for it.
pub fn session_with_a_line(host: TestClient) -> (Text, List<TestClient>) {
  id = post(host, plan_for("Water", mix: small_mix))
  (id, asked_by("ann bo cy", id))
}

pub const full_table_names: List<Text> = ["ann", "bo", "cy", "dee"]

pub data FullTable { fran: TestClient, guests: List<TestClient>, water: Text }

// By default, Fran's Water is in Maipú on 10 March 2030 from 18:30 to 20:30, with two seats and no
// minimums. Ann and Bo are then seated, and Cy and then Dee wait.
pub fn full_table(plan: Plan = plan_for("Water")) -> FullTable {
  fran = facilitator("fran")
  water = post(fran, plan)
  guests = asked_by(full_table_names.join(" "), water)
  FullTable { fran, guests, water }
}

// The same, once Fran has canceled it and that has been mailed.
pub fn canceled_water(plan: Plan = plan_for("Water")) -> FullTable {
  scene = full_table(plan)
  scene.fran.send(canceling(scene.water))
  wait(1m)
  scene
}

pub fn FullTable.reopen(self) { @fran.send(reopening(@water)) }

pub fn FullTable.lists(self) -> Text { lists(@fran, @water) }

// Each lasts two hours, so Pensions overlaps the other two, and Health starts as Water ends.
pub fn water_pensions_health(host: TestClient) -> (Text, Text, Text) {
  (
    post(host, plan_for("Water")),
    post(host, plan_for("Pensions", at: "19:00")),
    post(host, plan_for("Health", at: "20:30")),
  )
}

// Water, Pensions and Schools are full. Cy is first in each line, and Dee is second at Pensions.
pub data ThreeLines {
  fran: TestClient,
  ann: TestClient,
  cy: TestClient,
  water: Text,
  pensions: Text,
  health: Text,
  schools: Text,
}

pub fn three_lines() -> ThreeLines {
  (fran, cy) = (facilitator("fran"), resident("cy"))
  (water, pensions, health) = water_pensions_health(fran)
  schools = post(fran, plan_for("Schools", day: "2030-03-11"))
  ann = copy asked_by("ann bo", water)[0]
  _ = (asked_by("ed flo", pensions), asked_by("gus hal", schools))
  for id in [copy water, copy pensions, copy schools] { expect not cy.send(asking_for(id)) }
  _ = asked_by("dee", pensions)
  ThreeLines { fran, ann, cy, water, pensions, health, schools }
}

pub fn ThreeLines.lists(self) -> List<Text> {
  [copy @water, copy @pensions, copy @schools].map(id => lists(@fran, id))
}

// Ann and Bo have seats at Fran's Water. Ann and Dee have seats at Gabi's Health, which starts as
// that ends, and Bo and Cy wait there.
pub data BackToBack {
  fran: TestClient,
  gabi: TestClient,
  ann: TestClient,
  bo: TestClient,
  water: Text,
  health: Text,
}

pub fn back_to_back() -> BackToBack {
  (fran, gabi) = (facilitator("fran"), facilitator("gabi"))
  (water, health) = (post(fran, plan_for("Water")), post(gabi, plan_for("Health", at: "20:30")))
  [ann, bo] = asked_by("ann bo", water) else never
  for guest in [copy ann, resident("dee"), copy bo, resident("cy")] {
    _ = guest.send(asking_for(health))
  }

  BackToBack { fran, gabi, ann, bo, water, health }
}

pub fn BackToBack.lists(self) -> (Text, Text) { (lists(@fran, @water), lists(@gabi, @health)) }
