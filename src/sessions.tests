import test_tabs { BrowserTab, css, open_tab }
import time
import server/scenarios { TestClient, wait }
import ../share/mix { Mix }
import ./helpers/actions { asking_for, canceling, post, post_in }
import ./helpers/plans { plan_for }
import ./helpers/tabs { titles }
import ./helpers/users { facilitator, resident }
import ./main { play }

test "a visitor to a new server is told that there are no sessions yet" with scenarios, test_tabs {
  play(() => {
    expect open_tab("/").is_visible("No sessions are planned right now.")
  })
}

test "alternatives have room, don't clash, and begin near home" with scenarios {
  play(() => {
    fran = facilitator("fran")
    (ann, bo) = (resident("ann", :from_30, :renca), resident("bo", :from_30, :renca))
    _ = post_in(fran, "Far", :arica, "2027-03-02")
    _ = post_in(fran, "Next region", :rancagua, "2027-03-03")
    _ = post_in(fran, "Same region", :maipu, "2027-03-04")
    _ = post_in(fran, "At home", :renca, "2027-03-05")
    _ = bo.send(asking_for(post_in(fran, "No room", :renca, "2027-03-06")))
    _ = ann.send(asking_for(post_in(fran, "Booked", :renca, "2027-03-07")))
    _ = post_in(fran, "Clashing", :renca, "2027-03-07")
    expect ann.send(Server.sessions.alternatives()).map(it => it.details.title)
      == ["At home", "Same region", "Next region"]
  })
}

fn clash_at(person: TestClient, id: Str) -> Text? { person.send(Server.sessions.one(id)).clash }

test "a seat clashes with a session that overlaps it, but not one that follows it" with scenarios {
  play(() => {
    (fran, ann) = (facilitator("fran"), resident("ann", :from_30, :renca))
    booked = post(fran, plan_for("Water"))
    _ = ann.send(asking_for(booked))
    expect clash_at(ann, booked) is none

    var later = plan_for("Pensions")
    later.details.starts_at = time.TimeOfDay.of(20, 29, 0) else never
    expect clash_at(ann, post(fran, later)) == "Water"
    later.details.starts_at = time.TimeOfDay.of(20, 30, 0) else never
    expect clash_at(ann, post(fran, later)) is none
  })
}

test "a seat still clashes once its session has begun, but not once it's canceled" with scenarios {
  is_canceled = each(false, true)
  play(() => {
    (fran, ann) = (facilitator("fran"), resident("ann", :from_30, :renca))
    booked = post(fran, plan_for("Water", day: "2027-03-10"))
    expect ann.send(asking_for(booked))
    if is_canceled { fran.send(canceling(booked)) }

    var plan = plan_for("Pensions", day: "2027-03-10")
    plan.details.starts_at = time.TimeOfDay.of(19, 30, 0) else never
    later = post(fran, plan)
    wait(9 * 24h + 13h)  // It's now just after 19:00 on that day.
    expect clash_at(ann, later) == if is_canceled { none } else { some("Water") }
    expect ann.send(Server.sessions.alternatives()).size == Int(is_canceled)
  })
}

// ## Through the page

test "each card says when and where, how full it is, and where I stand" with scenarios, test_tabs {
  play(() => {
    fran = facilitator("fran")
    (ann, bo, cy) = (
      resident("ann", :from_30, :renca),
      resident("bo", :from_30, :renca),
      resident("cy", :from_30, :renca),
    )
    _ = post_in(fran, "Open", :nunoa, "2027-03-02")
    _ = bo.send(asking_for(post_in(fran, "Kept", :maipu, "2027-03-03")))
    _ = ann.send(asking_for(post_in(fran, "Mine", :maipu, "2027-03-04")))
    lined_up = post_in(fran, "Waiting", :maipu, "2027-03-05")
    for person in [copy bo, copy cy, copy ann] { _ = person.send(asking_for(lined_up)) }
    pair = plan_for("Full", mix: Mix { seats: 2, ages: [], districts: [] })
    full = post(fran, pair)
    for person in [bo, cy] { _ = person.send(asking_for(full)) }

    tab = ann.open_tab("/")
    expect titles(tab) == ["Open", "Kept", "Mine", "Waiting", "Full"]
    expect tab.texts(css(".session-card .badge")) == [
      "There's a seat for you", "Seats kept for other groups", "You have a seat",
      "No. 2 on the waiting list", "Full, with a waiting list",
    ]
    expect tab.texts(css(".session-card text")) == ["0/4", "1/4", "1/4", "1/4", "2/2"]
    expect tab.texts(css(".fact"))[..2] == ["Tue, Mar 2, 2027 · 6:30 PM", "Public library, Ñuñoa"]
    expect ["own", "taken", "kept", "empty"].map(seat => tab.count(css(".seat-{seat}")))
      == [1, 4, 0, 13]
    tab.click("Only with a seat for me")
    expect titles(tab) == ["Open", "Mine"]
  })
}

test "a visitor narrows the list by words, without accents, and by region"
    with scenarios, test_tabs {
  play(() => {
    fran = facilitator("fran")
    _ = post_in(fran, "Water", :nunoa, "2027-03-02")
    _ = post_in(fran, "Water and salt", :calama, "2027-03-03")
    _ = post_in(fran, "Pensions", :maipu, "2027-03-04")
    tab = open_tab("/")
    tab.type("Search", "nunoa water")
    expect titles(tab) == ["Water"]
    tab.type("Search", "")
    tab.type("Region", "Metropolitana")
    expect titles(tab) == ["Water", "Pensions"]
    tab.type("Search", "salt")
    expect tab.is_visible("No session matches. Try a wider search.")
  })
}
