import calls { ExportCall }
import tasks
import server/scenarios { anonymous, kill, start, wait }
import ../share/background { AgeGroup }
import ../share/districts { District }
import ../share/mix { small_mix }
import ./account { joined }
import ./helpers/actions { asked_by, asking_for, leaving, post, standing_of }
import ./helpers/plans { plan_for }
import ./helpers/scenes { posted_session }
import ./helpers/users { facilitator, resident }
import ./main { play }
import ./sessions

with scenarios

test "a resident gets a seat unless it's being kept, and waits if it is" {
  play(() => {
    id = posted_session()
    (ann, bo) = (resident("ann"), resident("bo", :from_45, :maipu))
    cy = resident("cy", :from_60, :renca)
    expect standing_of(bo, id) is :would_be_seated
    expect ann.send(asking_for(id))
    expect standing_of(bo, id) is :would_wait
    expect not bo.send(asking_for(id))
    expect cy.send(asking_for(id))
    expect [ann, bo, cy].map(it => standing_of(it, id)) == [:seated, :waiting(1), :seated]
  })
}

test "a seat that's given up goes to the line, which a restart doesn't forget" {
  play(() => {
    id = posted_session()
    people = asked_by("ann bo cy", id)
    kill()
    start([])
    expect people.map(it => standing_of(it, id)) == [:seated, :waiting(1), :waiting(2)]
    people[0].send(leaving(id, :seat))
    expect people.map(it => standing_of(it, id)) == [:would_wait, :seated, :waiting(1)]
  })
}

test "leaving the line moves up those behind, and leaving again changes nothing" {
  play(() => {
    id = posted_session()
    people = asked_by("ann bo cy", id)
    for _ in 0..2 { people[1].send(leaving(id, :line)) }
    expect people.map(it => standing_of(it, id)) == [:seated, :would_wait, :waiting(1)]
  })
}

test "of five people who ask for the one spare seat at once, one gets it" {
  play(() => {
    id = posted_session()
    people = ["ann", "bo", "cy", "di", "ed"].map(name => resident(name))
    simulate(only: [], () => {
      replies = tasks.map_index(people.size, i => people[i].send(asking_for(id)))
      expect replies.count(is_seated => is_seated) == 1
    })

    availability = anonymous().send(Server.sessions.one(id)).availability
    expect availability.seated == 1 and availability.waiting == 4
  })
}

test "a request counts once, even if the server crashes or its disk fails" {
  play(() => {
    (id, ann) = (posted_session(), resident("ann", :from_60, :maipu))
    request = asking_for(id)
    _ = simulate(() => ann.post_call(request))
    expect ann.send(request)
    expect ann.send(Server.sessions.one(id)).availability.seated == 1
  })
}

test "a request needs an account, the two details, and a session as it now is" {
  play(() => {
    id = posted_session()
    expect anonymous().send(asking_for(id)) fails e and e.kind is :signed_out
    expect joined("bo").send(asking_for(id)) fails e
      and e.message == "Give your age group and district first."

    (ann, other_day) =
      (resident("ann", :from_60, :maipu), Seen.of(plan_for("Water", day: "2030-03-11").details))
    expect ann.send(Server.seats.ask("nothing", other_day)) fails e and e.kind is :not_found
    expect ann.send(Server.seats.ask(id, other_day)) fails e
      and e.message == "This session has just changed. Read it again."
  })
}

test "once a session has started, it isn't listed, and nobody can ask or leave" {
  play(() => {
    id = post(facilitator("fran"), plan_for("Water", day: "2027-03-01", mix: small_mix))
    (ann, bo) = (resident("ann", :from_60, :maipu), resident("bo", :from_60, :maipu))
    wait(12h)
    expect ann.send(asking_for(id))
    wait(31m)
    expect bo.send(asking_for(id)) fails e and e.message == "This session has already started."
    expect ann.send(leaving(id, :seat)) fails e and e.message == "This session has already started."
    expect bo.send(Server.sessions.upcoming()).is_empty()
  })
}

fn correcting(age: AgeGroup, district: District) -> ExportCall<()> {
  Server.seats.set_background(Background { age, district })
}

test "nobody keeps a kept seat by changing their details afterward" {
  play(() => {
    id = posted_session()
    (ann, bo) = (resident("ann"), resident("bo", :from_60, :renca))
    expect ann.send(asking_for(id)) and bo.send(asking_for(id))
    expect bo.send(correcting(:from_45, :renca)) fails e
      and e.message.contains("your seat at “Water” would be one that's kept for other groups")
    expect bo.send(Server.seats.my_background())?.age == :from_60

    bo.send(correcting(:from_18, :nunoa))
    expect standing_of(bo, id) is :seated
  })
}

test "a correction can seat the person who made it, or someone else who was waiting" {
  play(() => {
    id = posted_session()
    people = asked_by("ann bo cy", id)
    people[2].send(correcting(:from_60, :maipu))
    expect people.map(it => standing_of(it, id)) == [:seated, :waiting(1), :seated]
    people[0].send(correcting(:from_18, :renca))
    expect people.map(it => standing_of(it, id)) == [:seated, :seated, :seated]
  })
}

test "a session that has begun doesn't stop a correction" {
  play(() => {
    id = post(facilitator("fran"), plan_for("Water", day: "2027-03-01", mix: small_mix))
    (ann, bo) = (resident("ann"), resident("bo", :from_60, :renca))
    expect ann.send(asking_for(id)) and bo.send(asking_for(id))
    wait(13h)
    bo.send(correcting(:from_45, :renca))
    expect bo.send(Server.sessions.mine()).map(it => (it.phase, it.standing))
      == [(:under_way, :seated)]
  })
}

test "a newcomer can't take a seat from the line by asking just as it's given up" {
  play(() => {
    id = posted_session()
    people = ["ann", "bo", "cy"].map(name => resident(name))
    request = asking_for(id)
    expect people[0].send(request) and not people[1].send(request)
    simulate(only: [], () => {
      _ = tasks.map_index(2, i => {
        if i == 0 { people[0].send(leaving(id, :seat)) } else { _ = people[2].send(request) }
      })
    })

    expect people.map(it => standing_of(it, id)) == [:would_wait, :seated, :waiting(1)]
  })
}

test "nobody gets a kept seat by asking for it while they change their details" {
  play(() => {
    id = posted_session()
    (ann, bo) = (resident("ann"), resident("bo", :from_60, :maipu))
    request = asking_for(id)
    expect ann.send(request)
    statuses = simulate(only: [], () => {
      tasks.map_index(2, i => {
        if i == 0 {
          bo.post_call(request).status()
        } else {
          bo.post_call(correcting(:from_30, :renca)).status()
        }
      })
    })

    outcome = (statuses, standing_of(bo, id), bo.send(Server.seats.my_background())?.age)
    expect outcome == ([200, 400], :seated, :from_60)
      or outcome == ([200, 200], :waiting(1), :from_30)
  })
}
