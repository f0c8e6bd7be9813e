// The order in which a guest's mails reach the relay.
import server/scenarios {
  Behavior, OutgoingCall, checkpoint, kill, set_peer, set_peer_behavior, start, stored_rows, wait,
}
import ./helpers/actions { asking_for, canceling, edit_plan, post, reopening }
import ./helpers/inbox { english_subject, mails_to, subjects }
import ./helpers/plans { plan_for }
import ./helpers/scenes { full_table, full_table_names }
import ./main { play }

with scenarios

const rescheduled = "The time or place has changed"
const canceled = "The session is canceled"
const on_again = "The session is on again"

fn answer_for_ann(status: Int) {
  behavior = Behavior { response: :status(status), path: "ann@example.com" }
  set_peer_behavior("smtp", behavior, optional: true)
}

test "a second new hour isn't mailed until a slow relay has accepted the first" {
  play(() => {
    (scene, since) = (full_table(), checkpoint())
    set_peer("smtp", :slow(4s))
    edit_plan(scene.fran, scene.water, at: "19:00")
    wait(1s)
    set_peer("smtp", :ok)
    edit_plan(scene.fran, scene.water, at: "20:00")
    wait(5s)
    for name in full_table_names {
      mails = mails_to(since, name)
      expect mails.map(it => Text(it.body.lines()[4]))
        == ["10-03-2030, 19:00 – 21:00", "10-03-2030, 20:00 – 22:00"]
      expect mails[1].at >= mails[0].at + 4s.ms()
    }
  })
}

test "a mail that was put off isn't overtaken by a newer one, and holds up nobody else's" {
  play(() => {
    (scene, since) = (full_table(), checkpoint())
    answer_for_ann(451)
    edit_plan(scene.fran, scene.water, at: "19:00")
    wait(1s)
    scene.fran.send(canceling(scene.water))
    wait(1s)
    for name in full_table_names[1..] { expect subjects(since, name) == [rescheduled, canceled] }
    set_peer("smtp", :ok)
    scene.fran.send(reopening(scene.water))
    wait(20m)
    expect subjects(since, "ann") == [rescheduled, on_again]
  })
}

test "an address that the relay keeps hanging at holds up nobody else's mail" {
  play(() => {
    scene = full_table()
    health = post(scene.fran, plan_for("Health", at: "20:30"))
    expect scene.guests[0].send(asking_for(health))
    set_peer("smtp", :stall)
    scene.fran.send(canceling(health))
    since = checkpoint()
    while mails_to(since, "ann").size < 8 { wait(1m) }
    set_peer("smtp", :ok)  // Ann's latest try still hangs.
    scene.fran.send(canceling(scene.water))
    wait(1s)
    for name in full_table_names[1..] { expect subjects(since, name) == [canceled] }
  })
}

test "a mail that's cut off before the relay has accepted it is sent again, before the next" {
  play(() => {
    (scene, since) = (full_table(), checkpoint())
    scene.fran.send(canceling(scene.water))
    wait(1s)
    set_peer("smtp", :slow(4s))
    scene.fran.send(reopening(scene.water))
    wait(1s)
    set_peer("smtp", :down)
    edit_plan(scene.fran, scene.water, at: "19:00")
    wait(5s)
    set_peer("smtp", :ok)
    wait(1m)
    for name in full_table_names {
      expect subjects(since, name) == [canceled, on_again, on_again, rescheduled]
    }
  })
}

test "the order outlasts a crash" {
  play(() => {
    (scene, since) = (full_table(), checkpoint())
    answer_for_ann(451)
    edit_plan(scene.fran, scene.water, at: "19:00")
    wait(1s)
    scene.fran.send(canceling(scene.water))
    wait(1s)
    kill()
    set_peer("smtp", :ok)
    start([])
    scene.fran.send(reopening(scene.water))
    wait(20m)
    expect subjects(since, "ann") == [rescheduled, on_again]
  })
}

test "if the relay refuses connections until just after a reopening, that's the only mail" {
  play(() => {
    (scene, since) = (full_table(), checkpoint())
    set_peer("smtp", :down)
    scene.fran.send(canceling(scene.water))
    wait(10s)
    scene.fran.send(reopening(scene.water))
    wait(5s)
    set_peer("smtp", :ok)
    wait(1m)
    for name in full_table_names { expect subjects(since, name) == [on_again] }
  })
}

test "a mail is given up if it's refused, or after three days, and the next one still goes" {
  set_time_limit(2m)
  (status, trouble, is_given_up) = each((550, 1m, true), (451, 71h, false), (451, 73h, true))
  play(() => {
    (scene, since) = (full_table(), checkpoint())
    answer_for_ann(status)
    edit_plan(scene.fran, scene.water, at: "19:00")
    wait(1s)
    answer_for_ann(451)
    wait(trouble / 2)
    edit_plan(scene.fran, scene.water, at: "20:00")
    wait(trouble / 2)
    expect stored_rows("outbox").size == if is_given_up { 1 } else { 2 }
    set_peer("smtp", :ok)
    wait(20m)
    expect subjects(since, "ann").size == if is_given_up { 1 } else { 2 }
    expect since.was_logged("gave up a guest's mail") == is_given_up
    expect stored_rows("outbox").is_empty()
  })
}

type Relay = fine | down | slow | puts_off_ann
type Pause = second | seconds | minutes
data Step { relay: Relay, is_edit: Bool, pause: Pause }
type Steps = List<Step> where it.size <= 6

fn set_relay(relay: Relay) {
  match relay {
    :fine => set_peer("smtp", :ok, optional: true)
    :down => set_peer("smtp", :down, optional: true)
    :slow => set_peer("smtp", :slow(4s), optional: true)
    :puts_off_ann => {
      set_relay(:fine)
      answer_for_ann(451)
    }
  }
}

// These keep a step from falling just as a mail is tried again.
table Pause.length(self) -> Duration {
  :second  => 1.13s
  :seconds => 10.13s
  :minutes => 6m + 130ms
}

// Whether `mailed` is what's left of `events` once some are left out.
fn follows(mailed: [Text], events: [Text]) -> Bool {
  var matched = 0
  for event in events {
    if mailed.get(matched) == event { matched += 1 }
  }

  matched == mailed.size
}

// `relays` says when the relay began to behave in each way.
fn accepted_at(mail: OutgoingCall, relays: [(Int, Relay)]) -> Int {
  was_slow = relays.last_where(it => it.0 <= mail.at) is some((_, :slow))
  if was_slow { mail.at + 4s.ms() } else { mail.at }
}

// Whether the relay went down before it had accepted this mail, which then has to be sent again.
fn is_cut_off(mail: OutgoingCall, relays: [(Int, Relay)]) -> Bool {
  relays.any(it => it.1 is :down and mail.at < it.0 < accepted_at(mail, relays))
}

test "whatever the relay does, it gets a guest's mails one at a time, in the order of events" (
  steps: Steps,
) {
  set_time_limit(2m)
  play(() => {
    (scene, since) = (full_table(), checkpoint())
    var events = List<Text>(), hours = "18:30 – 20:30", relays = List<(Int, Relay)>()
    for hour, step in steps {
      set_relay(step.relay)
      relays.push((scenarios.now(), step.relay))
      if events.last() == canceled {
        scene.fran.send(reopening(scene.water))
        events.push(on_again)
      } else if step.is_edit {
        edit_plan(scene.fran, scene.water, at: "1{hour}:00")
        hours = "1{hour}:00 – 1{hour + 2}:00"
        events.push(rescheduled)
      } else {
        scene.fran.send(canceling(scene.water))
        events.push(canceled)
      }

      wait(step.pause.length())
    }

    set_relay(:fine)
    relays.push((scenarios.now(), :fine))
    wait(20m)
    for name in full_table_names {
      mails = mails_to(since, name)
      told = mails.filter(it => not is_cut_off(it, relays)).map(it => english_subject(it))
      expect follows(told, events) and told.last() == events.last()
      if mails.last() is some(latest) { expect latest.body.contains(hours) }
      for next in 1..mails.size {
        earlier = mails[next - 1]
        expect mails[next].at >= accepted_at(earlier, relays) or is_cut_off(earlier, relays)
      }
    }
  })
}
