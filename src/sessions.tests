import test_tabs { open_tab }
import time
import server/scenarios { TestClient }
import ../share/details { Title }
import ./hosting { facilitator, plan_for }
import ./main { play }
import ./seats { asking_for, resident }

test "a visitor to a new server is told that there are no sessions yet" with scenarios, test_tabs {
  play(() => {
    expect open_tab("/").is_visible("No sessions are planned right now.")
  })
}

pub fn post_in(host: TestClient, title: Title, district: District, day: Str) -> Text {
  var plan = plan_for(title, day: day)
  plan.details.district = district
  host.send(Server.hosting.post(plan))
}

test "alternatives have room, don't clash, and begin near home" with scenarios {
  play(() => {
    fran = facilitator("fran")
    (ann, bo) = (resident("ann", :from_30, :renca), resident("bo", :from_30, :renca))
    _ = post_in(fran, "Far", :arica, "2027-03-02")
    _ = post_in(fran, "Next region", :rancagua, "2027-03-03")
    _ = post_in(fran, "Same region", :maipu, "2027-03-04")
    _ = post_in(fran, "At home", :renca, "2027-03-05")
    _ = bo.send(asking_for(post_in(fran, "No room", :renca, "2027-03-06")))
    _ = ann.send(asking_for(post_in(fran, "Booked", :renca, "2027-03-07")))
    _ = post_in(fran, "Clashing", :renca, "2027-03-07")
    expect ann.send(Server.sessions.alternatives()).map(it => it.details.title)
      == ["At home", "Same region", "Next region"]
  })
}

test "a seat clashes with a session that overlaps it, but not one that follows it" with scenarios {
  play(() => {
    (fran, ann) = (facilitator("fran"), resident("ann", :from_30, :renca))
    booked = fran.send(Server.hosting.post(plan_for("Water")))
    _ = ann.send(asking_for(booked))
    expect ann.send(Server.sessions.clash(booked)) is none

    var later = plan_for("Pensions")
    later.details.starts_at = time.TimeOfDay.of(20, 29, 0) else never
    expect ann.send(Server.sessions.clash(fran.send(Server.hosting.post(later)))) == "Water"
    later.details.starts_at = time.TimeOfDay.of(20, 30, 0) else never
    expect ann.send(Server.sessions.clash(fran.send(Server.hosting.post(later)))) is none
  })
}
