import calls { Edit }
import server/access_test { Customer }
import server/request_search
import server/scenarios { anonymous }
import server/two_worlds
import ../share/details { Title }
import ../share/mix { Mix, person, small_mix }
import ./account { joined, signed_in }
import ./hosting { Plan, facilitator, plan_for }
import ./main { play }
import ./people { invited }
import ./seats { asking_for, resident }

// This fails if a user can see or change what's another's, or use what's only for admins. It finds
// each export by itself. What the app is meant to share is listed here.
test "each route keeps users apart" with scenarios {
  set_time_limit(5m)
  access_test.run(play, set_up_users, [
    :shared("/_calls/account/join"),
    :shared("/_calls/reset/*"),
    :shared("/_calls/sessions/upcoming"),
    :shared("/_calls/sessions/one"),
    :shared("/_calls/sessions/alternatives"),
    :shared("/_calls/tables/overview"),
    :shared("/_calls/tables/one"),
    :shared_input("/_calls/sessions/clash", "id"),
    :shared_input("/_calls/seats/*", "session_id"),
    :shared_table("seatings"),
  ])
}

// The test above lets a `:shared` route send anything. This one plays a scene twice, changing only
// a secret, and fails if any route then sends an outsider something different.
test "only an admin can tell what a resident's email address is" with scenarios {
  set_time_limit(5m)
  two_worlds.run(play, worlds => {
    (admin, (bo, _)) = (signed_in("admin"), invited("bo", :facilitator))
    _ = worlds.secretly_either(
      owner: admin,
      outsiders: [bo, anonymous()],
      () => admin.post_call(Server.people.invite("Ann", "ann@example.com", :resident)),
      () => admin.post_call(Server.people.invite("Ann", "amy@example.com", :resident)),
    )
  })
}

// Ann counts toward two minimums in one world, and toward none in the other.
test "a resident can't tell the details of someone else at their table" with scenarios {
  set_time_limit(5m)
  two_worlds.run(play, worlds => {
    roomy = plan_for("Water", mix: Mix { ..small_mix, seats: 8 })
    id = facilitator("fran").send(Server.hosting.post(roomy))
    (ann, bo, cy) =
      (joined("ann"), resident("bo", :from_30, :renca), resident("cy", :from_60, :maipu))
    _ = worlds.secretly_either(
      owner: ann,
      outsiders: [copy bo, cy, anonymous()],
      () => ann.post_call(Server.seats.set_background(person(:from_60, :maipu))),
      () => ann.post_call(Server.seats.set_background(person(:from_45, :nunoa))),
    )

    expect ann.send(asking_for(id)) and bo.send(asking_for(id))
  })
}

test "another facilitator or a resident can't tell who has a seat" with scenarios {
  set_time_limit(5m)
  two_worlds.run(play, worlds => {
    (fran, gabi, cy) = (facilitator("fran"), facilitator("gabi"), resident("cy", :from_30, :renca))
    (ann, bo) = (resident("ann", :from_60, :maipu), resident("bo", :from_60, :maipu))
    request = asking_for(fran.send(Server.hosting.post(plan_for("Water"))))
    _ = worlds.secretly_either(
      owner: fran,
      outsiders: [gabi, copy cy, anonymous()],
      () => ann.post_call(request),
      () => bo.post_call(request),
    )

    expect cy.send(request)
  })
}

// A change that breaks a rule in `State.rules` means that its mutation is missing a refusal.
test "no run of requests breaks a rule or panics" (seed: request_search.Seed) with scenarios {
  set_time_limit(5m)
  request_search.run(play, seed, set_up_users)
}

// This is called for each of two users, on one server. If the test can't make an export work, it
// prints a line to add here, and a release waits for that.
fn set_up_users(name: Str) -> Customer {
  (user, signed_out, admin) =
    (resident(name, :from_60, :maipu), joined("old-{name}"), signed_in("admin"))
  expect signed_out.post("/_calls/sign_out", "").status() == 204
  host = facilitator("host-{name}")
  (leaver, leaver_id) = invited("left-{name}", :facilitator)
  plan = plan_for(Title.of("Water in {name}") else never)
  id = host.send(Server.hosting.post(plan))
  _ = host.send(Server.hosting.update(id, Edit.of(plan, Plan {
    ..plan,
    mix: Mix { ..plan.mix, seats: 3 },
  })))

  _ = user.send(asking_for(id))
  Customer {
    people: [copy host, copy user],
    staff: [copy admin],  // They may see every user's data.
    staff_only: ["/_calls/people/*"],
    refused: [
      (signed_out, "/_calls/account/my_name"),
      (host, "/_calls/people/*"),
      (user, "/_calls/hosting/* /_calls/tables/*"),
    ],
    leavers: [(leaver, admin.new_call(Server.people.set_disabled(leaver_id, true)))],
  }
}
