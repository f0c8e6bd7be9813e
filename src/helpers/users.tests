// The people in a scene. The starter's `joined` and `signed_in` are in account.tests, and its
// `invited` and `id_of` in people.tests.
import server/scenarios { TestClient }
import ../../share/background { AgeGroup, Background }
import ../../share/districts { District }
import ../account { joined }
import ../people { invited }
import ../seats

pub fn facilitator(name: Str) -> TestClient { invited(name, :facilitator).0 }

pub fn resident(name: Str, age: AgeGroup = :from_30, district: District = :renca) -> TestClient {
  newcomer = joined(name)
  newcomer.send(Server.seats.set_background(Background { age, district }))
  newcomer
}
