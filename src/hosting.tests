import server/scenarios { anonymous, kill, start, wait }
import ../share/mix { small_mix }
import ./account { joined, signed_in }
import ./helpers/actions { asking_for, canceling, edit_plan, post, standing_of }
import ./helpers/plans { plan_for }
import ./helpers/scenes { session_with_a_line }
import ./helpers/users { facilitator, resident }
import ./main { play }
import ./people { id_of }
import ./sessions
import ./tables

test "posted sessions are listed for anyone, soonest first, even after a restart" with scenarios {
  play(() => {
    fran = facilitator("fran")
    _ = post(fran, plan_for("Pensions", day: "2030-04-02", mix: small_mix))
    _ = post(fran, plan_for("Water", mix: small_mix))
    kill()
    start([])
    listed = anonymous().send(Server.sessions.upcoming())
    expect listed.map(it => "{it.details.title} by {it.facilitator}")
      == ["Water by fran", "Pensions by fran"]
    expect listed[0].availability.mix == small_mix
  })
}

test "only a facilitator can post a session" with scenarios {
  play(() => {
    posting = Server.hosting.post(plan_for("Water", mix: small_mix))
    expect anonymous().send(posting) fails e and e.kind is :signed_out
    expect joined("ann").send(posting) fails e and e.message == "That's only for facilitators."
  })
}

test "a session can't be in the past, or promise more people than it seats" with scenarios {
  play(() => {
    fran = facilitator("fran")
    expect post(fran, plan_for("Water", day: "2027-02-28", mix: small_mix)) fails e
      and e.message == "That day and time have already passed."
    crowded = plan_for("Water", mix: Mix { ..small_mix, seats: 2 })
    expect post(fran, crowded) fails e and e.message.contains("add up to more than the seats")
    expect fran.send(Server.sessions.upcoming()).is_empty()
  })
}

test "another seat, or a lower minimum, moves the line up" with scenarios {
  play(() => {
    fran = facilitator("fran")
    (id, people) = session_with_a_line(fran)
    mix = each(Mix { ..small_mix, seats: 5 }, Mix { ..small_mix, ages: [] })
    edit_plan(fran, id, mix: mix)
    expect people.map(it => standing_of(it, id)) == [:seated, :seated, :waiting(1)]
  })
}

// An edit from a form that was opened when the session was posted.
fn renaming(id: Str) -> calls.ExportCall<Plan> {
  (posted, renamed) = (plan_for("Water", mix: small_mix), plan_for("Lakes", mix: small_mix))
  Server.hosting.update(id, Edit.of(posted, renamed))
}

test "an edit can't squeeze out a guest, go back in time, or undo another edit" with scenarios {
  play(() => {
    fran = facilitator("fran")
    (id, people) = session_with_a_line(fran)
    expect edit_plan(fran, id, seats: 3) fails e
      and e.message.starts_with("With the people already seated")
    expect edit_plan(fran, id, day: "2027-02-01") fails e
      and e.message == "That day and time have already passed."
    (late_edit, late_cancellation) = (renaming(id), canceling(id))
    edit_plan(signed_in("admin"), id, title: "Rivers")
    expect fran.send(late_edit) fails e and e.code == "changed_elsewhere"
    expect fran.send(late_cancellation) fails e and e.code == "changed_elsewhere"
    expect standing_of(people[0], id) is :seated
  })
}

test "a session that's rescheduled closes at its new time" with scenarios {
  play(() => {
    fran = facilitator("fran")
    id = post(fran, plan_for("Water", mix: small_mix))
    edit_plan(fran, id, day: "2027-03-01")
    wait(13h)
    expect fran.send(Server.sessions.one(id)).phase is :under_way
    expect fran.send(canceling(id)) fails e and e.message == "This session has already started."
  })
}

test "a canceled session takes no more changes, and only its guests still list it" with scenarios {
  play(() => {
    fran = facilitator("fran")
    (id, people) = session_with_a_line(fran)
    fran.send(canceling(id))
    expect people[0].send(Server.sessions.upcoming()).is_empty()
    expect people[0].send(Server.sessions.mine())[0].phase is :canceled
    expect resident("di", :from_60, :maipu).send(asking_for(id)) fails e
      and e.message == "This session has been canceled."
    expect edit_plan(fran, id, title: "Rivers") fails e
      and e.message == "This session has been canceled."
  })
}

test "the line moves up when a guest is taken off the list, or disabled" with scenarios {
  play(() => {
    (fran, admin) = (facilitator("fran"), signed_in("admin"))
    (id, people) = session_with_a_line(fran)
    fran.send(Server.hosting.remove_guest(id, id_of(admin, "ann")))
    expect people.map(it => standing_of(it, id)) == [:would_wait, :seated, :waiting(1)]
    admin.send(Server.people.set_disabled(id_of(admin, "bo"), true))
    expect fran.send(Server.tables.guest_list(id)).seated.map(it => it.name) == ["cy"]
  })
}

test "nobody else can edit or cancel a session, or take a guest off its list" with scenarios {
  play(() => {
    (id, people) = session_with_a_line(facilitator("fran"))
    removing = Server.hosting.remove_guest(id, id_of(signed_in("admin"), "ann"))
    for outsider in [facilitator("gabi"), copy people[1]] {
      expect outsider.send(renaming(id)) fails e and e.kind is :forbidden
      expect outsider.send(canceling(id)) fails e and e.kind is :forbidden
      expect outsider.send(removing) fails e and e.kind is :forbidden
    }
  })
}
