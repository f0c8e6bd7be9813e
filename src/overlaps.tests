// Sessions that overlap. Unless a test says otherwise, they're in Maipú on 10 March 2030, with two
// seats and no minimums, and people are aged 30 to 44.
import tasks
import time
import server/scenarios { checkpoint, kill, start, wait }
import ../share/mix { person }
import ./account { signed_in }
import ./helpers/actions {
  asked_by, asking_for, canceling, edit_plan, leaving, lists, moving, post,
}
import ./helpers/inbox { after_outage, named_in_mail, only_mail, subjects }
import ./helpers/plans { keeping_one, plan_for }
import ./helpers/scenes { back_to_back, three_lines, water_pensions_health }
import ./helpers/users { facilitator, resident }
import ./main { play }
import ./seats
import ./sessions
import ./tables

with scenarios

// ## Asking

test "a seat keeps someone from asking for any session that overlaps it in real time" {
  play(() => {
    (fran, ann) = (facilitator("fran"), resident("ann"))
    (water, pensions, health) = water_pensions_health(fran)
    island = post(fran, plan_for("Island", at: "17:00", minutes: 60, district: :isla_de_pascua))

    expect ann.send(asking_for(water))
    for id in [copy pensions, copy island] {
      expect ann.send(asking_for(id)) fails e and e.message.contains("a seat at “Water”")
      expect lists(fran, id) == "|"
    }

    expect ann.send(asking_for(health))
    fran.send(canceling(water))
    expect ann.send(asking_for(pensions)) fails e and e.message.contains("a seat at “Health”")
    expect ann.send(asking_for(island))
  })
}

test "a seat keeps someone out of an overlapping line too, but another line doesn't" {
  play(() => {
    fran = facilitator("fran")
    (water, pensions, _) = water_pensions_health(fran)
    (ann, cy) = (resident("ann"), resident("cy"))
    for guest in [copy ann, resident("bo")] { expect guest.send(asking_for(water)) }
    for name in ["di", "ed"] { expect resident(name).send(asking_for(pensions)) }
    expect ann.send(asking_for(pensions)) fails e and e.message.contains("a seat at “Water”")
    expect not cy.send(asking_for(water)) and not cy.send(asking_for(pensions))
    expect (lists(fran, water), lists(fran, pensions)) == ("ann bo | cy", "di ed | cy")
  })
}

test "someone who asks at five tables at the same moment gets one seat and four refusals" {
  play(() => {
    (fran, ann) = (facilitator("fran"), resident("ann"))
    ids = List.filled_by(5, _ => post(fran, plan_for("Water")))
    requests = ids.map(id => asking_for(id))
    statuses =
      simulate(only: [], () => tasks.map_index(5, i => ann.post_call(requests[i]).status()))
    expect statuses.sorted() == [200, 400, 400, 400, 400]
    expect ids.map(id => lists(fran, id))
      == statuses.map(it => Text(if it == 200 { "ann |" } else { "|" }))
  })
}

// ## Leaving other lines

const left_lines = "When you got a seat here, you left the waiting lists that overlapped it."

test "someone who moves up leaves the lines that overlap, and their one mail names those" {
  play(() => {
    (scene, since) = (three_lines(), checkpoint())
    scene.ann.send(leaving(scene.water, :seat))
    expect scene.lists() == ["bo cy |", "ed flo | dee", "gus hal | cy"]
    expect only_mail(since, "cy").lines()[1..] == [
      "A seat has opened, and it's yours. If you can't come, give it up for someone else. {left_lines}",
      "",
      "Water",
      "10-03-2030, 18:30 – 20:30",
      "Public library, Maipú",
      "https://app.example/sessions/{scene.water}",
      "",
      "Listas de espera de las que saliste / Waiting lists that you left:",
      "",
      "Pensions",
      "10-03-2030, 19:00 – 21:00",
      "Public library, Maipú",
      "https://app.example/sessions/{scene.pensions}",
    ]
    expect named_in_mail(since, "dee").is_empty()
  })
}

test "someone who asks and is seated leaves the lines that overlap, and no others" {
  play(() => {
    scene = three_lines()
    expect scene.cy.send(asking_for(scene.health))
    expect scene.lists() == ["ann bo | cy", "ed flo | dee", "gus hal | cy"]
  })
}

test "a late mail names a line that was left, unless they're in it again" {
  has_rejoined = each(false, true)
  play(() => {
    scene = three_lines()
    since = after_outage(() => {
      scene.ann.send(leaving(scene.water, :seat))
      scene.cy.send(leaving(scene.water, :seat))
      if has_rejoined { _ = scene.cy.send(asking_for(scene.pensions)) }
    })

    if has_rejoined {
      expect named_in_mail(since, "cy").is_empty()
    } else {
      expect named_in_mail(since, "cy") == ["Water Pensions"]
      expect only_mail(since, "cy").lines()[1] == left_lines
      expect subjects(since, "cy") == ["You've left a waiting list"]
    }
  })
}

test "a correction that fits two tables seats someone at the first to start, or else to be posted" {
  pensions_at = each("19:00", "18:30")
  play(() => {
    (fran, cy) = (facilitator("fran"), resident("cy", :from_45, :maipu))
    pensions = post(fran, keeping_one(plan_for("Pensions", at: pensions_at)))
    water = post(fran, keeping_one(plan_for("Water")))
    _ = (asked_by("ann", water), asked_by("bo", pensions))
    expect not cy.send(asking_for(water)) and not cy.send(asking_for(pensions))
    since = checkpoint()
    cy.send(Server.seats.set_background(person(:from_60, :maipu)))
    if pensions_at == "19:00" {
      expect (lists(fran, water), lists(fran, pensions)) == ("ann cy |", "bo |")
      expect fran.send(Server.tables.one(pensions)).needs.kept_seats == 1
      expect named_in_mail(since, "cy") == ["Water Pensions"]
    } else {
      expect (lists(fran, water), lists(fran, pensions)) == ("ann |", "bo cy |")
    }
  })
}

// ## Overlaps that an edit makes

const passed_over = "Your turn came at this session while you had a seat at the same time. So you kept that seat, and left this waiting list."

test "an edit's one mail names each guest's own sessions that now overlap, and nobody else's" {
  play(() => {
    (scene, since) = (back_to_back(), checkpoint())
    edit_plan(scene.gabi, scene.health, at: "20:00")
    expect ["ann", "bo", "cy", "dee", "gabi", "fran"].map(name => named_in_mail(since, name))
      == [["Health Water"], ["Health Water"], ["Health"], ["Health"], [], []]
    expect only_mail(since, "ann").contains("Please choose which one you'll go to.")
    expect not only_mail(since, "dee").contains("Please choose")
  })
}

test "the mail names a line that the rescheduled seat overlaps, but not two lines that overlap" {
  play(() => {
    scene = back_to_back()
    eva = resident("eva")
    expect not eva.send(asking_for(scene.water)) and not eva.send(asking_for(scene.health))
    since = checkpoint()
    edit_plan(scene.fran, scene.water, at: "19:00")
    expect ["bo", "eva"].map(name => named_in_mail(since, name)) == [["Water Health"], ["Water"]]
  })
}

test "a late mail doesn't name an overlap that has ended" {
  play(() => {
    scene = back_to_back()
    since = after_outage(() => {
      edit_plan(scene.gabi, scene.health, at: "20:00")
      scene.ann.send(leaving(scene.water, :seat))
    })

    expect ["ann", "bo"].map(name => named_in_mail(since, name)) == [["Health"], ["Health Water"]]
  })
}

test "an overlap costs nobody a place until their turn comes, even after a restart" {
  play(() => {
    scene = back_to_back()
    edit_plan(scene.gabi, scene.health, at: "20:00")
    wait(1m)
    kill()
    start([])
    expect scene.bo.send(asking_for(scene.water)) and not scene.bo.send(asking_for(scene.health))
    expect scene.lists() == ("ann bo |", "ann dee | bo cy")

    since = checkpoint()
    scene.ann.send(leaving(scene.health, :seat))
    expect scene.lists() == ("ann bo |", "dee cy |")
    expect only_mail(since, "bo").lines()[1] == passed_over
    expect ["ann", "bo", "cy"].map(name => named_in_mail(since, name))
      == [[], ["Health Water"], ["Health"]]
  })
}

test "someone who leaves a line that overlaps their seat isn't told that their turn came" {
  play(() => {
    scene = back_to_back()
    edit_plan(scene.gabi, scene.health, at: "20:00")
    wait(1m)
    since = checkpoint()
    scene.bo.send(leaving(scene.health, :line))
    expect named_in_mail(since, "bo").is_empty()
  })
}

test "an edit that opens a seat goes by its new hours, and still sends each guest one mail" {
  (from, to) = each(("20:30", "20:00"), ("20:00", "20:30"))
  play(() => {
    scene = back_to_back()
    edit_plan(scene.gabi, scene.health, at: from)
    wait(1m)
    since = checkpoint()
    edit_plan(scene.gabi, scene.health, at: to, seats: 3)
    if to == "20:00" {
      expect scene.lists() == ("ann bo |", "ann dee cy |")
      expect named_in_mail(since, "bo") == ["Health Water"]
      expect only_mail(since, "bo").lines()[1..5] == [
        "{passed_over} This session's day, time, length or place has also changed.",
        "",
        "Health",
        "10-03-2030, 20:00 – 22:00",
      ]
    } else {
      expect scene.lists() == ("ann bo |", "ann dee bo | cy")
      expect named_in_mail(since, "bo") == ["Health"]
    }
  })
}

// ## Moving

test "a move gives every overlapping seat to its line, and sending it again changes nothing" {
  play(() => {
    fran = facilitator("fran")
    (water, pensions, health) = water_pensions_health(fran)
    ann = copy asked_by("ann bo cy", water)[0]
    expect ann.send(asking_for(health))
    (confirming, since) = (moving(ann, pensions), checkpoint())
    for _ in 0..2 {
      ann.send(confirming)
      expect [copy water, copy pensions, copy health].map(id => lists(fran, id))
        == ["bo cy |", "ann |", "|"]
      expect ["ann", "cy"].map(name => named_in_mail(since, name)) == [[], ["Water"]]
    }
  })
}

test "a move that the table can no longer seat changes nothing, and one that it can is made" {
  play(() => {
    (fran, ann, eva) = (facilitator("fran"), resident("ann"), resident("eva", :from_60, :maipu))
    water = post(fran, plan_for("Water"))
    pensions = post(fran, keeping_one(plan_for("Pensions", at: "19:00")))
    for guest in [copy ann, copy eva, resident("cy")] { _ = guest.send(asking_for(water)) }
    confirming = moving(ann, pensions)
    _ = asked_by("dee", pensions)
    expect ann.send(confirming) fails e
      and e.message.starts_with("This table has no seat for you now")
    expect (lists(fran, water), lists(fran, pensions)) == ("ann eva | cy", "dee |")
    eva.send(moving(eva, pensions))
    expect (lists(fran, water), lists(fran, pensions)) == ("ann cy |", "dee eva |")
  })
}

type Meanwhile = new_hours_here | new_hours_there | another_seat | seat_given_up | canceled_there

test "a move is refused if the session, or the seats that it would cost, aren't as they were shown" {
  meanwhile = Meanwhile.all[each(0..5)]
  play(() => {
    (fran, ann) = (facilitator("fran"), resident("ann"))
    (water, pensions, health) = water_pensions_health(fran)
    expect ann.send(asking_for(water))
    confirming = moving(ann, pensions)
    match meanwhile {
      :new_hours_here => edit_plan(fran, pensions, at: "19:15")
      :new_hours_there => edit_plan(fran, water, at: "18:15")
      :another_seat => _ = ann.send(asking_for(health))
      :seat_given_up => ann.send(leaving(water, :seat))
      :canceled_there => fran.send(canceling(water))
    }

    before = ann.send(Server.sessions.mine())
    why = if meanwhile is :new_hours_here {
      "This session has"
    } else {
      "Your seats at that time have"
    }

    expect ann.send(confirming) fails e and e.message.starts_with("{why} just changed")
    expect ann.send(Server.sessions.mine()) == before
  })
}

test "the seats that a move frees are given out in order of their start" {
  play(() => {
    fran = facilitator("fran")
    (health, water) = (post(fran, plan_for("Health", at: "20:30")), post(fran, plan_for("Water")))
    pensions = post(fran, plan_for("Pensions", at: "19:00"))
    people = asked_by("ann bo cy", water)
    for guest in people { _ = guest.send(asking_for(health)) }
    edit_plan(fran, health, at: "20:00")
    people[0].send(moving(people[0], pensions))
    expect (lists(fran, water), lists(fran, health)) == ("bo cy |", "bo |")
  })
}

test "of two people who move to the last seat at the same moment, the other keeps their own" {
  play(() => {
    fran = facilitator("fran")
    (water, pensions, _) = water_pensions_health(fran)
    (people, _) = (asked_by("bo cy", water), asked_by("dee", pensions))
    requests = people.map(guest => moving(guest, pensions))
    statuses =
      simulate(only: [], () => tasks.map_index(2, i => people[i].post_call(requests[i]).status()))
    outcome = (statuses, lists(fran, water), lists(fran, pensions))
    expect outcome == ([200, 400], "cy |", "dee bo |")
      or outcome == ([400, 200], "bo |", "dee cy |")
  })
}

test "a move is made whole or not at all, even if the server crashes or its disk fails" {
  play(() => {
    fran = facilitator("fran")
    (water, pensions, _) = water_pensions_health(fran)
    ann = copy asked_by("ann bo cy", water)[0]
    confirming = moving(ann, pensions)
    _ = simulate(() => ann.post_call(confirming))
    outcome = (lists(fran, water), lists(fran, pensions))
    expect outcome == ("bo cy |", "ann |") or outcome == ("ann bo | cy", "|")
  })
}

test "a session that has begun still keeps its guests from others, but not those who only waited" {
  set_time_limit(2m)
  play(() => {
    (water, pensions, _) = water_pensions_health(facilitator("fran"))
    _ = asked_by("ann bo cy", water)
    wait((time.parse("2030-03-10T18:45:00-03:00") else never) - Clock.now())
    (fran, ann, cy) = (signed_in("fran"), signed_in("ann"), signed_in("cy"))
    expect ann.send(asking_for(pensions)) fails e and e.message.contains("a seat at “Water”")
    expect ann.send(moving(ann, pensions)) fails e
      and e.message == "“Water” has already begun, so you can't move out of it."
    expect cy.send(asking_for(pensions))
    expect (lists(fran, water), lists(fran, pensions)) == ("ann bo | cy", "cy |")
  })
}
