// The people in a scene. The starter's `joined` and `signed_in` are in account.tests, and its
// `invited` and `id_of` in people.tests.
import server/scenarios { TestClient }
import ../../share/background { AgeGroup, Background }
import ../../share/districts { District }
import ../account { joined }
import ../people { invited }
import ../seats

pub fn facilitator(name: Str) -> TestClient { invited(name, :facilitator).0 }

pub fn resident(name: Str, age: AgeGroup, district: District) -> TestClient {
  newcomer = joined(name)
  newcomer.send(Server.seats.set_background(Background { age, district }))
  newcomer
}

pub fn neighbor(name: Str) -> TestClient { resident(name, :from_30, :maipu) }
