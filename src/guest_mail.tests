import calls { Edit }
import server/scenarios { Checkpoint, checkpoint, kill, set_peer, start, wait }
import ../share/details { Minutes }
import ../share/mix { person }
import ./account { signed_in }
import ./helpers/actions { asking_for, canceling, edit_plan, leaving, post, reopening, standing_of }
import ./helpers/inbox { after_outage, mails_to, named_in_mail, news_since, only_mail }
import ./helpers/plans { plan_for }
import ./helpers/scenes {
  FullTable, canceled_water, full_table, full_table_names, session_with_a_line,
}
import ./helpers/users { facilitator }
import ./hosting { Plan }
import ./main { play }
import ./people { id_of }
import ./seating { Place }
import ./seats
import ./sessions { Listing }

with scenarios

// The guests at `session_with_a_line`.
const guests: List<Text> = ["ann", "bo", "cy"]

const off_the_list = "Ya no estás en la lista / You're no longer on the list"
const left_a_line = "Saliste de una lista de espera / You've left a waiting list"

fn whole_subjects(since: Checkpoint, name: Str) -> List<Text> {
  mails_to(since, name).map(it => it.header("subject"))
}

test "only the person who moves up is mailed, with the time, the place and a link" {
  play(() => {
    (id, people) = session_with_a_line(facilitator("fran"))
    since = checkpoint()
    people[0].send(leaving(id, :seat))
    expect news_since(since, guests) == ["", Sentence.seated.in_english(), ""]
    expect mails_to(since, "bo")[0].body.lines()[3..] == [
      "Water",
      "10-03-2030, 18:30 – 20:30",
      "Public library, Maipú",
      "https://app.example/sessions/{id}",
    ]
  })
}

test "someone who is taken off the list is told once, and so is whoever gets their seat" {
  play(() => {
    fran = facilitator("fran")
    (id, _) = session_with_a_line(fran)
    (removing, since) =
      (Server.hosting.remove_guest(id, id_of(signed_in("admin"), "ann")), checkpoint())
    fran.send(removing)
    fran.send(removing)
    expect news_since(since, guests)
      == [Sentence.removed.in_english(), Sentence.seated.in_english(), ""]
  })
}

test "everyone hears of a new day, but not of a new title or more seats" {
  play(() => {
    fran = facilitator("fran")
    (id, _) = session_with_a_line(fran)
    (is_rescheduled, since) = (each(true, false), checkpoint())
    if is_rescheduled {
      edit_plan(fran, id, day: "2030-03-11")
      expect news_since(since, guests) == List.filled(3, Text(Sentence.rescheduled.in_english()))
    } else {
      edit_plan(fran, id, title: "Rivers", seats: 5)
      expect news_since(since, guests) == ["", Sentence.seated.in_english(), ""]
    }
  })
}

test "everyone hears of a cancellation, even if the relay is down and the server is killed" {
  play(() => {
    fran = facilitator("fran")
    (id, _) = session_with_a_line(fran)
    set_peer("smtp", :down)
    fran.send(canceling(id))
    wait(5s)
    kill()
    set_peer("smtp", :ok)
    since = checkpoint()
    start([])
    wait(10m)
    expect news_since(since, guests) == List.filled(3, Text(Sentence.canceled.in_english()))
  })
}

test "someone who moves up because another corrected their details is mailed" {
  play(() => {
    (_, people) = session_with_a_line(facilitator("fran"))
    since = checkpoint()
    people[0].send(Server.seats.set_background(person(:from_60, :maipu)))
    expect news_since(since, guests) == ["", Sentence.seated.in_english(), ""]
  })
}

test "each kind of news has its own subject, and reaches just those whom it's about" {
  play(() => {
    (scene, since) = (full_table(), checkpoint())
    removing = Server.hosting.remove_guest(scene.water, id_of(signed_in("admin"), "dee"))
    scene.guests[0].send(leaving(scene.water, :seat))
    wait(1m)
    scene.fran.send(removing)
    wait(1m)
    edit_plan(scene.fran, scene.water, at: "19:00")
    wait(1m)
    scene.fran.send(canceling(scene.water))
    wait(1m)
    scene.reopen()
    wait(1m)
    for_both: List<Text> = [
      "Cambió el horario o el lugar / The time or place has changed",
      "Se canceló el diálogo / The session is canceled",
      "El diálogo se reabrió / The session is on again",
    ]
    expect full_table_names.map(name => whole_subjects(since, name))
      == [[], copy for_both, ["Tienes un asiento / You have a seat"] + for_both, [off_the_list]]
  })
}

// ## Edits

test "a new length is mailed once to those seated and waiting, with both hours" {
  play(() => {
    fran = facilitator("fran")
    (id, people) = session_with_a_line(fran)
    news = "{Sentence.rescheduled.in_spanish()}\n{Sentence.rescheduled.in_english()}\n\nWater\n10-03-2030"
    before_longer = checkpoint()
    edit_plan(fran, id, minutes: 300)
    for name in guests {
      expect only_mail(before_longer, name).starts_with("{news}, 18:30 – 23:30\n")
    }

    expect people.map(it => standing_of(it, id)) == [:seated, :waiting(1), :waiting(2)]
    before_elsewhere = checkpoint()
    edit_plan(fran, id, venue: "Town hall", minutes: 90)
    for name in guests {
      expect only_mail(before_elsewhere, name).lines()[4..6]
        == ["10-03-2030, 18:30 – 20:00", "Town hall, Maipú"]
    }

    before_described = checkpoint()
    edit_plan(fran, id, description: "Bring a pen.")
    expect news_since(before_described, guests) == ["", "", ""]
  })
}

test "someone who moves up by the edit that changes the day hears of both in one mail" {
  play(() => {
    fran = facilitator("fran")
    (id, _) = session_with_a_line(fran)
    since = checkpoint()
    edit_plan(fran, id, day: "2030-03-11", seats: 5)
    rescheduled = Text(Sentence.rescheduled.in_english())
    expect news_since(since, guests)
      == [copy rescheduled, "{Sentence.seated.in_english()} {rescheduled}", rescheduled]
  })
}

// Cy is first in line at Water, and has a seat at Health, which starts as Water ends.
fn with_cy_at_health() -> (FullTable, Text) {
  scene = full_table()
  health = post(scene.fran, plan_for("Health", at: "20:30"))
  expect scene.guests[2].send(asking_for(health))
  (scene, health)
}

test "someone who is passed over by the edit that changes the hour hears of both in one mail" {
  play(() => {
    ((scene, _), since) = (with_cy_at_health(), checkpoint())
    edit_plan(scene.fran, scene.water, at: "19:00", seats: 3)
    expect scene.lists() == "ann bo dee |"
    lines = only_mail(since, "cy").lines().map(it => Text(it))
    expect lines[0]
      == "Llegó tu turno en este diálogo cuando ya tenías un asiento a la misma hora. Por eso conservaste ese asiento y saliste de esta lista de espera. Además, cambió la fecha, la hora, la duración o el lugar de este diálogo."
    expect lines[8..11] == [
      "Tus otros diálogos a la misma hora / Your other sessions at the same time:",
      "",
      "Health",
    ]
    expect whole_subjects(since, "cy") == [left_a_line]
    expect whole_subjects(since, "dee") == ["Tienes un asiento / You have a seat"]
  })
}

type Change = topic | description | venue | district | day | start | length(Minutes) | seats
type Changes = List<Change> where it.size <= 4

fn apply(edit plan: Plan, change: Change) {
  match change {
    :topic => plan.details.title = "Rivers"
    :description => plan.details.description = "Bring a pen."
    :venue => plan.details.venue = "Town hall"
    :district => plan.details.district = :renca
    :day => plan.details.day = plan.details.day.plus_days(1) else never
    :start => plan.details.starts_at = plan.details.starts_at.plus(30m)
    :length(minutes) => plan.details.minutes = minutes
    :seats => plan.mix.seats += 1
  }
}

// All that a session's page says of it but its topic and description.
fn arrangements(listing: Listing) -> Details {
  Details { ..listing.details, title: "-", description: "" }
}

test "any edit sends one mail to each guest who has to plan differently, and no other" (
  changes: Changes,
) {
  set_time_limit(2m)
  play(() => {
    fran = facilitator("fran")
    (id, people) = session_with_a_line(fran)
    before = people.map(it => it.send(Server.sessions.one(id)))
    (plan, since) = (fran.send(Server.hosting.saved_plan(id)), checkpoint())
    var changed = copy plan
    for change in changes { apply(edit changed, change) }
    _ = fran.send(Server.hosting.update(id, Edit.of(plan, changed)))
    wait(1m)
    for who, guest in people {
      after = guest.send(Server.sessions.one(id))
      is_rescheduled = arrangements(after) != arrangements(before[who])
      is_newly_seated = place_in(after) != place_in(before[who])
      mails = mails_to(since, guests[who])
      expect mails.size == Int(is_rescheduled or is_newly_seated)
      for mail in mails {
        expect mail.body.contains(Sentence.rescheduled.in_english()) == is_rescheduled
        expect mail.body.contains(Sentence.seated.in_english()) == is_newly_seated
      }
    }
  })
}

// ## Mail that's late

test "someone who moves up and is then taken off the list isn't told that the seat is theirs" {
  play(() => {
    fran = facilitator("fran")
    (id, people) = session_with_a_line(fran)
    removing = Server.hosting.remove_guest(id, id_of(signed_in("admin"), "bo"))
    since = after_outage(() => {
      people[0].send(leaving(id, :seat))
      wait(5m)
      fran.send(removing)
    })

    expect news_since(since, guests)
      == ["", Sentence.removed.in_english(), Sentence.seated.in_english()]
  })
}

test "someone who is taken off the list hears of it, even if the session is then canceled" {
  play(() => {
    fran = facilitator("fran")
    (id, _) = session_with_a_line(fran)
    removing = Server.hosting.remove_guest(id, id_of(signed_in("admin"), "ann"))
    since = after_outage(() => {
      fran.send(removing)
      fran.send(canceling(id))
    })

    expect news_since(since, guests)
      == [Sentence.removed, :canceled, :canceled].map(it => Text(it.in_english()))
  })
}

test "of a letter's two pieces of news, only what's still true is sent" {
  play(() => {
    fran = facilitator("fran")
    (id, people) = session_with_a_line(fran)
    since = after_outage(() => {
      edit_plan(fran, id, day: "2030-03-11", seats: 5)
      people[1].send(leaving(id, :seat))
      expect not people[1].send(asking_for(id))
    })

    expect news_since(since, guests)[1] == Sentence.rescheduled.in_english()
  })
}

test "a new hour that came with being passed over is sent just when that is" {
  has_rejoined = each(false, true)
  play(() => {
    (scene, health) = with_cy_at_health()
    since = after_outage(() => {
      edit_plan(scene.fran, scene.water, at: "19:00", seats: 3)
      if has_rejoined {
        scene.guests[2].send(leaving(health, :seat))
        expect not scene.guests[2].send(asking_for(scene.water))
      } else {
        scene.fran.send(canceling(scene.water))
      }
    })

    if has_rejoined {
      expect news_since(since, ["cy"]) == [""]
    } else {
      expect only_mail(since, "cy").lines()[1].ends_with("length or place has also changed.")
    }
  })
}

test "the subject and the sessions that a mail names go by the news that's still true" {
  is_canceled_again = each(false, true)
  play(() => {
    scene = canceled_water()
    expect scene.guests[0].send(asking_for(post(scene.fran, plan_for("Pensions", at: "19:00"))))
    since = after_outage(() => {
      scene.reopen()
      if is_canceled_again { scene.fran.send(canceling(scene.water)) }
    })

    expect (whole_subjects(since, "ann"), named_in_mail(since, "ann"))
      == if is_canceled_again {
        ([off_the_list], ["Water"])
      } else {
        (["El diálogo se reabrió / The session is on again"], ["Water Pensions"])
      }
  })
}

type Who = Int where 0 <= it <= 2

type Event =
  | ask(Who)
  | leave(Who)
  | remove(Who)
  | add_seat
  | postpone
  | change(Changes)
  | cancel
  | reopen

type Events = List<Event> where it.size <= 8

fn place_in(listing: Listing) -> Place? {
  match listing.standing {
    :seated => :seat
    :waiting(_) => :line
    else => none
  }
}

// Checks one person's mail against the session's page, as they last saw it and as it is now.
fn check_news(news: Str, last_seen: Listing, current: Listing, missed_reopening: Bool) {
  has_place = place_in(current) is not none
  is_held = current.phase is :open
  is_true = Sentence.all.filter(it => match it {
    :seated => is_held and place_in(current) == :seat
    :rescheduled => is_held and has_place
    :removed => not has_place
    :canceled => not is_held and has_place
    :reopened => is_held and missed_reopening
    :has_seat => is_held and missed_reopening and place_in(current) == :seat
    :in_line => is_held and missed_reopening and place_in(current) == :line
    :has_no_place => is_held and missed_reopening and not has_place
    else => false  // The rest need a second session, or a correction.
  })

  // A letter that's tried while the session is canceled is dropped. The reopening's then gives the
  // guest's place and the latest hours.
  is_owed = is_true.filter(it => match it {
    :seated => place_in(last_seen) != :seat and not missed_reopening
    :rescheduled => arrangements(last_seen) != arrangements(current) and not missed_reopening
    :removed => place_in(last_seen) is not none
    else => true
  })

  told = Sentence.all.filter(it => news.contains(it.in_english()))
  expect told.all(it => is_true.has(it))
  expect is_owed.all(it => told.has(it))
}

test "whatever happens in an outage, guests are then told what they missed, and nothing false" (
  events: Events,
) {
  set_time_limit(2m)
  play(() => {
    (fran, admin) = (facilitator("fran"), signed_in("admin"))
    (id, people) = session_with_a_line(fran)
    (ids, looking) = (["ann", "bo", "cy"].map(name => id_of(admin, name)), Server.sessions.one(id))
    var last_seen = people.map(it => it.send(looking))
    var is_canceled = false, missed_reopening = [false; 3]
    since = after_outage(() => {
      for event in events {
        if is_canceled and event is not :reopen { continue }
        plan = fran.send(Server.hosting.saved_plan(id))
        var changed = copy plan
        match event {
          :ask(who) => _ = people[who].send(asking_for(id))
          :leave(who) => {
            place = place_in(people[who].send(looking)) else continue
            people[who].send(leaving(id, place))
          }
          :remove(who) => fran.send(Server.hosting.remove_guest(id, ids[who]))
          :add_seat => apply(edit changed, :seats)
          :postpone => apply(edit changed, :day)
          :change(changes) => for change in changes { apply(edit changed, change) }
          :cancel => {
            fran.send(canceling(id))
            is_canceled = true
          }
          :reopen => {
            fran.send(reopening(id))
            for who, guest in people {
              if is_canceled and place_in(guest.send(looking)) is not none {
                missed_reopening[who] = true
              }
            }

            is_canceled = false
          }
        }

        if changed != plan {
          _ = fran.send(Server.hosting.update(id, Edit.of(plan, changed)))
        }

        if event is :ask(who) | :leave(who) { last_seen[who] = people[who].send(looking) }
      }
    })

    news = news_since(since, guests)
    for who, guest in people {
      check_news(news[who], last_seen[who], guest.send(looking), missed_reopening[who])
    }
  })
}
