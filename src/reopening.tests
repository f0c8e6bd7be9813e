// Reopening a canceled session. Unless a test says otherwise, Fran's Water is in Maipú on 10 March
// 2030 from 18:30 to 20:30, with two seats and no minimums. Ann and Bo are seated, Cy and then Dee
// wait, they're all aged 30 to 44, and Fran has just canceled it.
import tasks
import server/scenarios { anonymous, checkpoint, kill, start, wait }
import ../share/mix { Minimum, Mix, person }
import ./account { signed_in }
import ./helpers/actions {
  asked_by, asking_for, canceling, edit_plan, leaving, lists, post, reopening, wait_until,
}
import ./helpers/inbox { after_outage, mails_to, named_in_mail, news_since }
import ./helpers/plans { keeping_one, plan_for }
import ./helpers/scenes { canceled_water }
import ./helpers/users { facilitator, resident }
import ./main { play }
import ./people { id_of }
import ./seats
import ./sessions
import ./tables

with scenarios

fn is_canceled(id: Str) -> Bool { anonymous().send(Server.sessions.one(id)).phase is :canceled }

const on_again = "This session is on again, at the time and place below."
const seated = "{on_again} You have a seat. If you can't come, give it up for someone else."
const waiting = "{on_again} You're on the waiting list."
const no_place = "{on_again} You have no seat, and aren't on the waiting list."

const was_busy =
  "You had another seat at the same time, so you kept that one, and left this session's list."

const canceled = "We're sorry: this session has been canceled."

test "a reopened session is listed as it was, and its line goes on from where it stopped" {
  play(() => {
    scene = canceled_water()
    (before, since) = (anonymous().send(Server.sessions.one(scene.water)), checkpoint())
    scene.reopen()
    expect news_since(since) == [seated, seated, waiting, waiting]
    expect mails_to(since, "cy")[0].body.lines() == [
      "Este diálogo se reabrió, y se hará en el horario y el lugar que se indican abajo. Estás en la lista de espera.",
      waiting,
      "",
      "Water",
      "10-03-2030, 18:30 – 20:30",
      "Public library, Maipú",
      "https://app.example/sessions/{scene.water}",
    ]
    expect anonymous().send(Server.sessions.upcoming())
      == [sessions.Listing { ..before, phase: :open }]
    _ = asked_by("eva", scene.water)
    expect scene.lists() == "ann bo | cy dee eva"
    scene.guests[0].send(leaving(scene.water, :seat))
    expect scene.lists() == "bo cy | dee eva"
  })
}

test "a reopened session keeps its seats for the promised mix, and is suggested to those who fit" {
  play(() => {
    mix = Mix { seats: 4, ages: [Minimum { group: :from_60, count: 2 }], districts: [] }
    scene = canceled_water(plan_for("Water", mix: mix))
    schools = post(scene.fran, plan_for("Schools", day: "2030-03-11"))
    (_, eva) = (asked_by("gus hal", schools), resident("eva", :from_60, :maipu))
    expect not eva.send(asking_for(schools)) and eva.send(Server.sessions.alternatives()).is_empty()

    scene.reopen()
    table = Server.tables.one(scene.water)
    expect scene.fran.send(table).needs.ages.map(it => it.missing) == [2]
    expect scene.lists() == "ann bo | cy dee"
    expect eva.send(Server.sessions.alternatives()).map(it => it.id) == [copy scene.water]
    expect eva.send(asking_for(scene.water))
    expect scene.fran.send(table).needs.ages.map(it => it.missing) == [1]
  })
}

test "only its own facilitator, while she is one, or an admin reopens a session" {
  play(() => {
    (scene, admin) = (canceled_water(), signed_in("admin"))
    request = reopening(scene.water)
    admin.send(Server.people.set_role(id_of(admin, "fran"), :resident))
    expect anonymous().send(request) fails e and e.kind is :signed_out
    outsiders = [facilitator("gabi"), copy scene.guests[0], copy scene.fran]
    for outsider in outsiders {
      expect outsider.send(request) fails e and e.kind is :forbidden
    }

    expect is_canceled(scene.water)

    admin.send(request)
    listing = admin.send(Server.sessions.one(scene.water))
    expect listing.phase is :open and listing.facilitator == "fran"
    for outsider in outsiders {
      expect outsider.send(request) fails e and e.kind is :forbidden
    }
  })
}

const too_late = "This session's starting time has come, so it can't be reopened."

test "a session can be reopened until its starting time, and not from then on" {
  set_time_limit(2m)
  clock = each("18:29", "18:30")
  play(() => {
    water = copy canceled_water().water
    wait_until(clock)
    fran = signed_in("fran")
    if clock == "18:29" {
      fran.send(reopening(water))
      wait(1m)
    }

    since = checkpoint()
    expect fran.send(reopening(water)) fails e and e.message == too_late
    expect is_canceled(water) == (clock == "18:30") and news_since(since) == ["", "", "", ""]
  })
}

test "after a restart, a canceled session takes no sign-up or edit until it's reopened" {
  play(() => {
    scene = canceled_water()
    kill()
    start([])
    refusal = "This session has been canceled."
    expect resident("eva").send(asking_for(scene.water)) fails e and e.message == refusal
    expect edit_plan(scene.fran, scene.water, seats: 3) fails e and e.message == refusal
    scene.reopen()
    edit_plan(scene.fran, scene.water, seats: 3)
    expect scene.lists() == "ann bo cy | dee"
  })
}

test "a session isn't reopened at hours that the facilitator hasn't seen" {
  play(() => {
    scene = canceled_water()
    request = reopening(scene.water)
    scene.reopen()
    edit_plan(scene.fran, scene.water, at: "19:00")
    scene.fran.send(request)
    scene.fran.send(canceling(scene.water))
    expect scene.fran.send(request) fails e and e.code == "changed_elsewhere"
    expect is_canceled(scene.water)
  })
}

test "a reopening mails each guest once, however many requests arrive, and so does the next" {
  play(() => {
    scene = canceled_water()
    (hosts, request, since) =
      ([copy scene.fran, signed_in("admin")], reopening(scene.water), checkpoint())
    statuses =
      simulate(only: [], () => tasks.map_index(2, i => hosts[i].post_call(request).status()))
    expect statuses == [200, 200] and not is_canceled(scene.water)
    expect news_since(since) == [seated, seated, waiting, waiting]
    scene.fran.send(request)
    expect news_since(since) == [seated, seated, waiting, waiting]

    second_round = checkpoint()
    scene.fran.send(canceling(scene.water))
    expect news_since(second_round) == [canceled, canceled, canceled, canceled]
    scene.reopen()
    expect news_since(second_round)
      == [seated, seated, waiting, waiting].map(it => Text("{canceled} + {it}"))
    expect scene.lists() == "ann bo | cy dee"
  })
}

test "a reopening and its mail are saved together, even if the server crashes or its disk fails" {
  play(() => {
    scene = canceled_water()
    (request, since) = (reopening(scene.water), checkpoint())
    _ = simulate(() => scene.fran.post_call(request))
    wait(20m)
    is_told = news_since(since).map(it => it.starts_with(on_again))
    expect is_told == List.filled(4, not is_canceled(scene.water))
  })
}

// ## What happened while it was canceled

test "someone who has taken a seat at the same time keeps that one, and their old one goes to the line" {
  (clock, expected) = each(("20:29", "bo cy | dee"), ("20:30", "ann bo | cy dee"))
  play(() => {
    scene = canceled_water()
    pensions = post(scene.fran, plan_for("Pensions", at: clock))
    expect scene.guests[0].send(asking_for(pensions))
    since = checkpoint()
    scene.reopen()
    expect (scene.lists(), lists(scene.fran, pensions)) == (expected, "ann |")
    if clock == "20:29" {
      expect news_since(since) == ["{no_place} {was_busy}", seated, seated, waiting]
      expect named_in_mail(since, "ann") == ["Water Pensions"]
    }
  })
}

test "someone in line who has taken a seat at the same time stays until their turn comes" {
  play(() => {
    scene = canceled_water()
    expect scene.guests[2].send(asking_for(post(scene.fran, plan_for("Pensions", at: "19:00"))))
    since = checkpoint()
    scene.reopen()
    expect scene.lists() == "ann bo | cy dee"
    expect news_since(since)[2]
      == "{waiting} It now overlaps another of your sessions. Please choose which one you'll go to."
    expect named_in_mail(since, "cy") == ["Water Pensions"]
    scene.guests[0].send(leaving(scene.water, :seat))
    expect scene.lists() == "bo dee |"
  })
}

test "whoever gets their seat back leaves the lines that overlap it" {
  play(() => {
    scene = canceled_water()
    pensions = post(scene.fran, plan_for("Pensions", at: "19:00"))
    _ = asked_by("ed flo", pensions)
    for guest in scene.guests { expect not guest.send(asking_for(pensions)) }
    since = checkpoint()
    scene.reopen()
    expect (scene.lists(), lists(scene.fran, pensions)) == ("ann bo | cy dee", "ed flo | cy dee")
    expect news_since(since)[0]
      == "{seated} When you got a seat here, you left the waiting lists that overlapped it."
    expect ["ann", "cy", "ed"].map(name => named_in_mail(since, name))
      == [["Water Pensions"], ["Water"], []]
  })
}

test "guests are counted by the details that they have by then, and nobody keeps a kept seat" {
  play(() => {
    scene = canceled_water(keeping_one(plan_for("Water")))
    cy = copy scene.guests[2]
    cy.send(Server.seats.set_background(person(:from_60, :maipu)))
    expect scene.lists() == "ann | bo cy dee"
    scene.reopen()
    expect scene.lists() == "ann cy | bo dee"
    expect scene.fran.send(Server.tables.guest_list(scene.water)).seated[1].background
      == person(:from_60, :maipu)

    scene.fran.send(canceling(scene.water))
    cy.send(Server.seats.set_background(person(:from_45, :maipu)))
    wait(1m)
    since = checkpoint()
    scene.reopen()
    expect scene.lists() == "ann | bo dee"
    why = "With your new details, your seat would have been one that's kept for other groups, so you left this session's list."
    expect news_since(since) == [seated, waiting, "{no_place} {why}", waiting]
    expect scene.fran.send(Server.tables.one(scene.water)).needs.kept_seats == 1
  })
}

test "an account that has been disabled gets no place back, unless it has been enabled again" {
  play(() => {
    (scene, admin) = (canceled_water(), signed_in("admin"))
    for name in ["ann", "bo", "cy"] {
      admin.send(Server.people.set_disabled(id_of(admin, name), true))
    }

    admin.send(Server.people.set_disabled(id_of(admin, "bo"), false))
    since = checkpoint()
    scene.reopen()
    expect scene.lists() == "bo dee |" and news_since(since) == ["", seated, "", seated]
  })
}

// ## Mail that's late

test "after an outage, guests hear only whether the session is on or canceled by then" {
  (is_canceled_again, pause) = (each(false, true), each(0m, 15m))
  play(() => {
    fran = facilitator("fran")
    water = post(fran, plan_for("Water"))
    _ = asked_by("ann bo cy dee", water)
    since = after_outage(() => {
      fran.send(canceling(water))
      fran.send(reopening(water))
      wait(pause)
      if is_canceled_again { fran.send(canceling(water)) }
    })

    news = news_since(since)
    if is_canceled_again {
      // The first cancellation's mail is true again, unless it was tried in between.
      for mails in news { expect mails.split_text(" + ").all(it => it == canceled) }
    } else {
      expect news == [seated, seated, waiting, waiting]
    }
  })
}

test "a late mail says where a guest stands when it's sent" {
  play(() => {
    scene = canceled_water()
    since = after_outage(() => {
      scene.reopen()
      scene.guests[0].send(leaving(scene.water, :seat))
      scene.guests[1].send(leaving(scene.water, :seat))
      expect not scene.guests[1].send(asking_for(scene.water))
    })

    news = news_since(since)
    expect news[..2] == [no_place, waiting] and news[2].contains(seated)
  })
}

test "someone who lost their place by a reopening hears why, even if it's canceled again" {
  play(() => {
    scene = canceled_water()
    expect scene.guests[0].send(asking_for(post(scene.fran, plan_for("Pensions", at: "19:00"))))
    since = after_outage(() => {
      scene.reopen()
      scene.fran.send(canceling(scene.water))
    })

    expect news_since(since) == [was_busy, canceled, canceled, canceled]
  })
}

test "nobody is told that a session is on again once it has ended" {
  set_time_limit(2m)
  (clock, expected) =
    each(("20:00", [seated, seated, waiting, waiting]), ("20:30", ["", "", "", ""]))
  play(() => {
    water = copy canceled_water().water
    wait_until("18:29")
    since = after_outage(() => {
      signed_in("fran").send(reopening(water))
      wait_until(clock)
    })

    expect news_since(since) == expected
  })
}
