import test_tabs { css, open_tab }
import server/scenarios { TestClient, wait }
import ../share/mix { small_mix }
import ./helpers/actions { asking_for, canceling, post }
import ./helpers/plans { plan_for }
import ./helpers/scenes { full_table }
import ./helpers/tabs { titles }
import ./helpers/users { facilitator, resident }
import ./main { play }

test "a visitor to a new server is told that there are no sessions yet" with scenarios, test_tabs {
  play(() => {
    expect open_tab("/").is_visible("No sessions are planned right now.")
  })
}

test "alternatives have room, overlap no seat, and begin near home" with scenarios {
  play(() => {
    fran = facilitator("fran")
    (ann, bo) = (resident("ann"), resident("bo"))
    _ = post(fran, plan_for("Far", day: "2027-03-02", district: :arica, mix: small_mix))
    _ = post(fran, plan_for("Next region", day: "2027-03-03", district: :rancagua, mix: small_mix))
    _ = post(fran, plan_for("Same region", day: "2027-03-04", mix: small_mix))
    _ = post(fran, plan_for("At home", day: "2027-03-05", district: :renca, mix: small_mix))
    no_room = post(fran, plan_for("No room", day: "2027-03-06", district: :renca, mix: small_mix))
    booked = post(fran, plan_for("Booked", day: "2027-03-07", district: :renca, mix: small_mix))
    _ = (bo.send(asking_for(no_room)), ann.send(asking_for(booked)))
    _ = post(fran, plan_for("Overlapping", day: "2027-03-07", district: :renca, mix: small_mix))
    expect ann.send(Server.sessions.alternatives()).map(it => it.details.title)
      == ["At home", "Same region", "Next region"]
  })
}

fn overlapping_seat_at(person: TestClient, id: Str) -> Text? {
  person.send(Server.sessions.one(id)).overlapping_seat
}

test "a seat overlaps a session that starts before it ends, but not one that follows it"
    with scenarios {
  play(() => {
    (fran, ann) = (facilitator("fran"), resident("ann"))
    booked = post(fran, plan_for("Water", mix: small_mix))
    _ = ann.send(asking_for(booked))
    expect overlapping_seat_at(ann, booked) is none

    expect overlapping_seat_at(ann, post(fran, plan_for("Pensions", at: "20:29", mix: small_mix)))
      == "Water"
    expect overlapping_seat_at(ann, post(fran, plan_for("Pensions", at: "20:30", mix: small_mix)))
      is none
  })
}

test "a seat still overlaps once its session has begun, but not once it's canceled" with scenarios {
  is_canceled = each(false, true)
  play(() => {
    (fran, ann) = (facilitator("fran"), resident("ann"))
    booked = post(fran, plan_for("Water", day: "2027-03-10", mix: small_mix))
    expect ann.send(asking_for(booked))
    if is_canceled { fran.send(canceling(booked)) }

    later = post(fran, plan_for("Pensions", at: "19:30", day: "2027-03-10", mix: small_mix))
    wait(9 * 24h + 13h)  // It's now just after 19:00 on that day.
    expect overlapping_seat_at(ann, later) == if is_canceled { none } else { some("Water") }
    expect ann.send(Server.sessions.alternatives()).size == Int(is_canceled)
  })
}

test "replies keep the names that they have always had" with scenarios {
  play(() => {
    scene = full_table()
    (ann, pensions) = (copy scene.guests[0], post(scene.fran, plan_for("Pensions", at: "19:00")))
    expect ann.post_call(Server.sessions.one(pensions)).text_at("clash") == "Water"
    expect ann.post_call(Server.sessions.overlaps(pensions)).text_at("seats.0.place")
      == "Public library, Maipú"
  })
}

// ## Through the page

test "each card says when and where, how full it is, and where I stand" with scenarios, test_tabs {
  play(() => {
    fran = facilitator("fran")
    (ann, bo, cy) = (resident("ann"), resident("bo"), resident("cy"))
    _ = post(fran, plan_for("Open", day: "2027-03-02", district: :nunoa, mix: small_mix))
    _ = bo.send(asking_for(post(fran, plan_for("Kept", day: "2027-03-03", mix: small_mix))))
    _ = ann.send(asking_for(post(fran, plan_for("Mine", day: "2027-03-04", mix: small_mix))))
    lined_up = post(fran, plan_for("Waiting", day: "2027-03-05", mix: small_mix))
    for person in [copy bo, copy cy, copy ann] { _ = person.send(asking_for(lined_up)) }
    full = post(fran, plan_for("Full"))
    for person in [bo, cy] { _ = person.send(asking_for(full)) }

    tab = ann.open_tab("/")
    expect titles(tab) == ["Open", "Kept", "Mine", "Waiting", "Full"]
    expect tab.texts(css(".session-card .badge")) == [
      "There's a seat for you", "Seats kept for other groups", "You have a seat",
      "No. 2 on the waiting list", "Full, with a waiting list",
    ]
    expect tab.texts(css(".session-card text")) == ["0/4", "1/4", "1/4", "1/4", "2/2"]
    expect tab.texts(css(".fact"))[..2] == ["Tue, Mar 2, 2027 · 6:30 PM", "Public library, Ñuñoa"]
    expect ["own", "taken", "kept", "empty"].map(seat => tab.count(css(".seat-{seat}")))
      == [1, 4, 0, 13]
    tab.click("Only with a seat for me")
    expect titles(tab) == ["Open", "Mine"]
  })
}

test "a visitor narrows the list by words, without accents, and by region"
    with scenarios, test_tabs {
  play(() => {
    fran = facilitator("fran")
    _ = post(fran, plan_for("Water", day: "2027-03-02", district: :nunoa))
    _ = post(fran, plan_for("Water and salt", day: "2027-03-03", district: :calama))
    _ = post(fran, plan_for("Pensions", day: "2027-03-04"))
    tab = open_tab("/")
    tab.type("Search", "nunoa water")
    expect titles(tab) == ["Water"]
    tab.type("Search", "")
    tab.type("Region", "Metropolitana")
    expect titles(tab) == ["Water", "Pensions"]
    tab.type("Search", "salt")
    expect tab.is_visible("No session matches. Try a wider search.")
  })
}
