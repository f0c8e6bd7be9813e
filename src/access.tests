import calls { Edit, Seen }
import server/access_test { Customer }
import server/request_search
import server/scenarios { anonymous, wait }
import server/two_worlds
import ../share/details { Title }
import ../share/districts { District }
import ../share/mix { Minimum, Mix, person, small_mix }
import ./account { joined, signed_in }
import ./helpers/actions { asking_for, edit_plan, leaving, moving, post, standing_of }
import ./helpers/plans { plan_for }
import ./helpers/users { facilitator, resident }
import ./hosting { Plan }
import ./main { play }
import ./people { invited }
import ./seats
import ./sessions
import ./tables

// This fails if a user can see or change what's another's, or use what's only for admins. It finds
// each export by itself. What the app is meant to share is listed here.
test "each route keeps users apart" with scenarios {
  set_time_limit(5m)
  access_test.run(play, set_up_users, [
    :shared("/_calls/account/join"),
    :shared("/_calls/reset/*"),
    :shared("/_calls/sessions/upcoming"),
    :shared("/_calls/sessions/one"),
    :shared("/_calls/sessions/alternatives"),
    :shared("/_calls/tables/overview"),
    :shared("/_calls/tables/one"),
    :shared_input("/_calls/sessions/overlaps", "id"),
    :shared_input("/_calls/seats/*", "session_id"),
    :shared_table("seatings"),
  ])
}

// The test above lets a `:shared` route send anything. This one plays a scene twice, changing only
// a secret, and fails if any route then sends an outsider something different.
test "only an admin can tell what a resident's email address is" with scenarios {
  set_time_limit(5m)
  two_worlds.run(play, worlds => {
    (admin, (bo, _)) = (signed_in("admin"), invited("bo", :facilitator))
    _ = worlds.secretly_either(
      owner: admin,
      outsiders: [bo, anonymous()],
      () => admin.post_call(Server.people.invite("Ann", "ann@example.com", :resident)),
      () => admin.post_call(Server.people.invite("Ann", "amy@example.com", :resident)),
    )
  })
}

// Ann counts toward two minimums in one world, and toward none in the other.
test "a resident can't tell the details of someone else at their table" with scenarios {
  set_time_limit(5m)
  two_worlds.run(play, worlds => {
    roomy = plan_for("Water", mix: Mix { ..small_mix, seats: 8 })
    id = post(facilitator("fran"), roomy)
    (ann, bo, cy) = (joined("ann"), resident("bo"), resident("cy", :from_60, :maipu))
    _ = worlds.secretly_either(
      owner: ann,
      outsiders: [copy bo, cy, anonymous()],
      () => ann.post_call(Server.seats.set_background(person(:from_60, :maipu))),
      () => ann.post_call(Server.seats.set_background(person(:from_45, :nunoa))),
    )

    expect ann.send(asking_for(id)) and bo.send(asking_for(id))
  })
}

// Bo has a seat. The secret is who takes the next one, and who is first in line. That leaves both
// empty seats kept, for age groups in one world, and for districts in the other. So everyone gets
// the same answer in both, for different reasons. Some other details would get different answers,
// as privacy.tests shows, so the only corrections that are compared are the scene's own.
test "at a tight table, a resident learns only the counts, their answer and their place"
    with scenarios {
  set_time_limit(5m)
  districts: List<Minimum<District>> = [
    Minimum { group: :maipu, count: 2 },
    Minimum { group: :nunoa, count: 1 },
  ]
  tight = plan_for("Water", mix: Mix { ..small_mix, districts })
  two_worlds.run(
    play,
    worlds => {
      fran = facilitator("fran")
      (id, elsewhere) = (post(fran, tight), post(fran, plan_for("Pensions", mix: small_mix)))
      (ann, abe) = (resident("ann", :from_30, :maipu), resident("abe", :from_18, :maipu))
      (amy, al) = (resident("amy", :from_60, :renca), resident("al", :from_60, :nunoa))
      (bo, cy, di) = (
        resident("bo", :from_18, :nunoa),
        resident("cy", :from_45, :renca),
        resident("di", :from_45, :arica),
      )
      request = asking_for(id)
      expect bo.send(request)
      _ = worlds.secretly_either(
        owner: fran,
        outsiders: [copy bo, copy cy, copy di, anonymous()],
        () => {
          _ = ann.post_call(request)
          abe.post_call(request)
        },
        () => {
          _ = amy.post_call(request)
          al.post_call(request)
        },
      )

      expect not cy.send(request) and not di.send(request)
      di.send(leaving(id, :line))
      cy.send(Server.seats.set_background(person(:from_30, :renca)))
      expect bo.send(Server.seats.set_background(person(:from_45, :renca))) fails e
        and e.kind is :invalid
      expect [bo, cy, di].map(it => standing_of(it, id)) == [:seated, :waiting(2), :would_wait]
      for outsider in [copy bo, copy cy, copy di, anonymous()] {
        _ = outsider.post_call(
          Server.hosting.update(id, Edit.of(tight, plan_for("Water", mix: small_mix)))
        )
      }

      expect cy.send(Server.sessions.alternatives()).map(it => it.id) == [elsewhere]
    },
    except: ["POST /_calls/seats/set_background"],
  )
}

test "another facilitator or a resident can't tell who has a seat" with scenarios {
  set_time_limit(5m)
  two_worlds.run(play, worlds => {
    (fran, gabi, cy) = (facilitator("fran"), facilitator("gabi"), resident("cy"))
    (ann, bo) = (resident("ann", :from_60, :maipu), resident("bo", :from_60, :maipu))
    request = asking_for(post(fran, plan_for("Water", mix: small_mix)))
    _ = worlds.secretly_either(
      owner: fran,
      outsiders: [gabi, copy cy, anonymous()],
      () => ann.post_call(request),
      () => bo.post_call(request),
    )

    expect cy.send(request)
  })
}

// Ann has a seat at Gabi's Health. The secret is whether she or Bo has the one at Fran's Water,
// which Gabi then makes it overlap.
test "a guest's facilitator or neighbor can't tell where else they have a place" with scenarios {
  set_time_limit(5m)
  two_worlds.run(play, worlds => {
    (fran, gabi) = (facilitator("fran"), facilitator("gabi"))
    (ann, bo, cy) = (resident("ann"), resident("bo"), resident("cy"))
    (water, health) = (post(fran, plan_for("Water")), post(gabi, plan_for("Health", at: "20:30")))
    request = asking_for(water)
    _ = worlds.secretly_either(
      owner: fran,
      outsiders: [copy gabi, copy cy, anonymous()],
      () => ann.post_call(request),
      () => bo.post_call(request),
    )

    expect ann.send(asking_for(health)) and cy.send(asking_for(health))
    edit_plan(gabi, health, at: "20:00")
    cy.send(moving(cy, water))
  })
}

// Ann meets the table's minimums. Bo and Cy are in her groups in one world, and not in the other.
test "another facilitator can't tell how far past its minimum a group is, even afterward"
    with scenarios {
  set_time_limit(5m)
  has_started = each(false, true)
  mix = Mix {
    seats: 12,
    ages: [Minimum { group: :from_30, count: 1 }],
    districts: [Minimum { group: :renca, count: 1 }],
  }

  two_worlds.run(play, worlds => {
    (fran, gabi) = (facilitator("fran"), facilitator("gabi"))
    plan = plan_for("Water", day: "2027-03-01", mix: mix)
    id = post(fran, plan)
    (ann, bo, cy) = (resident("ann"), joined("bo"), joined("cy"))
    (alike, unlike) = (
      Server.seats.set_background(person(:from_30, :renca)),
      Server.seats.set_background(person(:from_18, :maipu)),
    )
    _ = worlds.secretly_either(
      owner: fran,
      outsiders: [copy gabi],
      () => {
        _ = bo.post_call(alike)
        cy.post_call(alike)
      },
      () => {
        _ = bo.post_call(unlike)
        cy.post_call(unlike)
      },
    )

    for guest in [ann, bo, cy] { expect guest.send(asking_for(id)) }
    if has_started { wait(13h) }
    _ = gabi.post_call(moving(gabi, id))

    // Those who are seated meet this mix in only one of the worlds.
    probe = Mix { seats: 3, ages: [Minimum { group: :from_30, count: 3 }], districts: [] }
    _ = gabi.post_call(Server.hosting.update(id, Edit.of(plan, Plan { ..plan, mix: probe })))
    _ = gabi.post_call(Server.hosting.cancel(id, Seen.of(plan.details)))
    expect gabi.send(Server.tables.overview(if has_started { :past } else { :upcoming })).size == 1
  })
}

// A change that breaks a rule in `State.rules` means that its mutation is missing a refusal.
test "no run of requests breaks a rule or panics" (seed: request_search.Seed) with scenarios {
  set_time_limit(5m)
  request_search.run(play, seed, set_up_users)
}

// This is called for each of two users, on one server. If the test can't make an export work, it
// prints a line to add here, and a release waits for that.
fn set_up_users(name: Str) -> Customer {
  (user, signed_out, admin) =
    (resident(name, :from_60, :maipu), joined("old-{name}"), signed_in("admin"))
  expect signed_out.post("/_calls/sign_out", "").status() == 204
  host = facilitator("host-{name}")
  (leaver, leaver_id) = invited("left-{name}", :facilitator)
  plan = plan_for(Title.of("Water in {name}") else never, day: "2027-03-10", mix: small_mix)
  id = post(host, plan)
  other = plan_for(Title.of("Pensions in {name}") else never, day: "2027-03-10", mix: small_mix)
  _ = user.send(asking_for(post(host, other)))
  user.send(moving(user, id))

  // The seat ends up on a day of its own, so that no overlap refuses the requests that are tried.
  day = if name == access_test.names[0] { "2027-03-11" } else { "2027-03-12" }
  changed = plan_for(plan.details.title, day: day, mix: Mix { ..plan.mix, seats: 3 })
  _ = host.send(Server.hosting.update(id, Edit.of(plan, changed)))
  Customer {
    people: [copy host, copy user],
    staff: [copy admin],  // They may see every user's data.
    staff_only: ["/_calls/people/*"],
    refused: [
      (signed_out, "/_calls/account/my_name"),
      (host, "/_calls/people/*"),
      (user, "/_calls/hosting/* /_calls/tables/*"),
    ],
    leavers: [(leaver, admin.new_call(Server.people.set_disabled(leaver_id, true)))],
  }
}
