import server/scenarios { anonymous, wait }
import ../share/mix { small_mix }
import ./account { signed_in }
import ./helpers/actions { asking_for, post }
import ./helpers/plans { plan_for }
import ./helpers/scenes { posted_session }
import ./helpers/users { facilitator, resident }
import ./main { play }
import ./people { invited }

with scenarios

test "any facilitator sees what a table lacks, which counts only those who are seated" {
  play(() => {
    fran = facilitator("fran")
    id = post(fran, plan_for("Water", mix: small_mix))
    _ = resident("ann", :from_18, :maipu).send(asking_for(id))
    _ = resident("bo", :from_18, :renca).send(asking_for(id))
    _ = resident("cy", :from_30, :maipu).send(asking_for(id))
    is_own = each(true, false)
    viewer = if is_own { fran } else { facilitator("gabi") }
    needs = copy viewer.send(Server.tables.overview(:upcoming))[0].needs
    expect needs.ages.map(it => (it.group, it.minimum, it.missing))
      == [(:from_18, 1, 0), (:from_60, 2, 2)]
    expect needs.districts.map(it => (it.group, it.minimum, it.missing)) == [(:maipu, 2, 1)]
    head_counts =
      needs.ages.filter_map(it => it.seated) + needs.districts.filter_map(it => it.seated)
    expect if is_own { head_counts == [2, 0, 1] } else { head_counts.is_empty() }
    expect (needs.age_shortfall, needs.district_shortfall, needs.kept_seats) == (2, 1, 2)
  })
}

test "a guest list is only for its own facilitator, while they are one, and for admins" {
  play(() => {
    ((fran, fran_id), admin) = (invited("fran", :facilitator), signed_in("admin"))
    (id, ann) = (post(fran, plan_for("Water", mix: small_mix)), resident("ann", :from_18, :renca))
    _ = ann.send(asking_for(id))
    reading = Server.tables.guest_list(id)
    expect fran.send(reading).seated.map(it => it.name) == ["ann"]
    expect admin.send(reading) == fran.send(reading)
    expect anonymous().send(reading) fails e and e.kind is :signed_out
    admin.send(Server.people.set_role(fran_id, :resident))
    for outsider in [ann, fran, facilitator("gabi")] {
      expect outsider.send(reading) fails e and e.kind is :forbidden
    }
  })
}

test "a resident can't see what a table lacks" {
  play(() => {
    id = posted_session()
    ann = resident("ann", :from_18, :renca)
    expect ann.send(Server.tables.overview(:upcoming)) fails e and e.kind is :forbidden
    expect ann.send(Server.tables.one(id)) fails e and e.kind is :forbidden
  })
}

test "a table that has started moves to the past ones, where the latest is first" {
  play(() => {
    fran = facilitator("fran")
    for day in ["01", "02", "09"] {
      _ = post(fran, plan_for("Water", day: "2027-03-{day}", mix: small_mix))
    }

    wait(48h)
    days = [Period.upcoming, :past].map(period => {
      fran.send(Server.tables.overview(period)).map(it => it.listing.details.day.day)
    })

    expect days == [[9], [2, 1]]
  })
}

test "the past tables are the latest 200" {
  set_time_limit(2m)
  play(() => {
    fran = facilitator("fran")
    clocks = List.filled_by(201, i => "{10 + i / 60}:{(i % 60).zero_pad(2)}")
    ids = clocks.map(clock => post(fran, plan_for("Water", at: clock, day: "2027-03-01")))
    wait(24h)
    expect fran.send(Server.tables.overview(:past)).map(it => it.listing.id) == ids[1..].reversed()
  })
}
