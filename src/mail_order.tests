// The order in which a guest's mails reach the relay.
import server/scenarios {
  Behavior, Checkpoint, PeerResponse, checkpoint, set_peer, set_peer_behavior, wait,
}
import ./hosting { full_table }
import ./main { play }
import ./overlaps { cancel, reschedule }
import ./reopening { reopening }

with scenarios

const everyone: List<Text> = ["ann", "bo", "cy", "dee"]
const moved = "The time or place has changed"
const canceled = "The session is canceled"
const on_again = "The session is on again"

// Returns the English subject of each mail that the relay has accepted for this guest.
fn subjects(since: Checkpoint, name: Str) -> List<Text> {
  since.outgoing_calls("MAIL {name}@example.com").map(mail => {
    Text(mail.header("subject").cut_text(" / ").1 else panic("a subject is in both languages"))
  })
}

fn answer_for_ann(status: Int) {
  behavior = Behavior { response: :status(status), path: "ann@example.com" }
  set_peer_behavior("smtp", behavior, optional: true)
}

test "a second move isn't mailed until a slow relay has accepted the first" {
  play(() => {
    (scene, since) = (full_table(), checkpoint())
    set_peer("smtp", :slow(4s))
    reschedule(scene.fran, scene.water, "19:00")
    wait(1s)
    set_peer("smtp", :ok)
    reschedule(scene.fran, scene.water, "20:00")
    wait(5s)
    for name in everyone {
      mails = since.outgoing_calls("MAIL {name}@example.com")
      expect mails.map(it => Text(it.body.lines()[4]))
        == ["10-03-2030, 19:00 – 21:00", "10-03-2030, 20:00 – 22:00"]
      expect mails[1].at >= mails[0].at + 4s.ms()
    }
  })
}

test "a mail that was put off isn't overtaken by a newer one, and holds up nobody else's" {
  play(() => {
    (scene, since) = (full_table(), checkpoint())
    answer_for_ann(451)
    reschedule(scene.fran, scene.water, "19:00")
    wait(1s)
    cancel(scene.fran, scene.water)
    wait(1s)
    for name in everyone[1..] { expect subjects(since, name) == [moved, canceled] }
    set_peer("smtp", :ok)
    scene.fran.send(reopening(scene.water))
    wait(20m)
    expect subjects(since, "ann") == [moved, on_again]
  })
}
