import server/scenarios { Checkpoint, checkpoint, kill, set_peer, start, wait }
import ../share/mix { Mix, person, small_mix }
import ./account { signed_in }
import ./hosting { canceling, changing, facilitator, plan_for, session_with_a_line }
import ./main { play }
import ./people { id_of }
import ./seats { leaving }

with scenarios

// Returns the English line of each mail that Ann, Bo and Cy have been sent.
fn news_since(since: Checkpoint) -> List<Text> {
  wait(1m)
  ["ann", "bo", "cy"].map(name => {
    mails = since.outgoing_calls("MAIL {name}@example.com")
    mails.map(it => Text(it.body.lines()[1])).join(" + ")
  })
}

test "only the person who moves up is mailed, with the time, the place and a link" {
  play(() => {
    (id, people) = session_with_a_line(facilitator("fran"))
    since = checkpoint()
    people[0].send(leaving(id, :seat))
    expect news_since(since) == ["", News.seated.in_english(), ""]
    expect since.outgoing_calls("MAIL bo@example.com")[0].body.lines()[3..] == [
      "Water",
      "10-03-2027, 18:30",
      "Public library, Maipú",
      "https://app.example/sessions/{id}",
    ]
  })
}

test "someone who is taken off the list is told once, and so is whoever gets their seat" {
  play(() => {
    fran = facilitator("fran")
    (id, _) = session_with_a_line(fran)
    (removing, since) =
      (Server.hosting.remove_guest(id, id_of(signed_in("admin"), "ann")), checkpoint())
    fran.send(removing)
    fran.send(removing)
    expect news_since(since) == [News.removed.in_english(), News.seated.in_english(), ""]
  })
}

test "everyone hears of a new day, but not of a new title or more seats" {
  play(() => {
    fran = facilitator("fran")
    (id, _) = session_with_a_line(fran)
    (is_moved, since) = (each(true, false), checkpoint())
    if is_moved {
      _ = fran.send(changing(id, plan_for("Water", day: "2027-03-11")))
      expect news_since(since) == List.filled(3, Text(News.moved.in_english()))
    } else {
      _ = fran.send(changing(id, plan_for("Rivers", mix: Mix { ..small_mix, seats: 5 })))
      expect news_since(since) == ["", News.seated.in_english(), ""]
    }
  })
}

test "everyone hears of a cancellation, even if the relay is down and the server is killed" {
  play(() => {
    fran = facilitator("fran")
    (id, _) = session_with_a_line(fran)
    set_peer("smtp", :down)
    fran.send(canceling(id))
    wait(5s)
    kill()
    set_peer("smtp", :ok)
    since = checkpoint()
    start([])
    wait(10m)
    expect news_since(since) == List.filled(3, Text(News.canceled.in_english()))
  })
}

test "someone who moves up because another corrected their details is mailed" {
  play(() => {
    (_, people) = session_with_a_line(facilitator("fran"))
    since = checkpoint()
    people[0].send(Server.seats.set_background(person(:from_60, :maipu)))
    expect news_since(since) == ["", News.seated.in_english(), ""]
  })
}

// ## Mail that's late

// Returns what they're sent once the relay is back.
fn news_after_outage(meanwhile: fn()) -> List<Text> {
  set_peer("smtp", :down)
  meanwhile()
  since = checkpoint()
  set_peer("smtp", :ok)
  wait(20m)
  news_since(since)
}

test "someone who moves up and is then taken off the list isn't told that the seat is theirs" {
  play(() => {
    fran = facilitator("fran")
    (id, people) = session_with_a_line(fran)
    removing = Server.hosting.remove_guest(id, id_of(signed_in("admin"), "bo"))
    news = news_after_outage(() => {
      people[0].send(leaving(id, :seat))
      wait(5m)
      fran.send(removing)
    })

    expect news == ["", News.removed.in_english(), News.seated.in_english()]
  })
}

test "someone who is taken off the list hears of it, even if the session is then canceled" {
  play(() => {
    fran = facilitator("fran")
    (id, _) = session_with_a_line(fran)
    removing = Server.hosting.remove_guest(id, id_of(signed_in("admin"), "ann"))
    news = news_after_outage(() => {
      fran.send(removing)
      fran.send(canceling(id))
    })

    expect news == [News.removed, :canceled, :canceled].map(it => Text(it.in_english()))
  })
}
