import test_tabs { BrowserTab, css, open_tab }
import server/scenarios { becomes_true, wait }
import ../../share/mix { Minimum, Mix, small_mix }
import ../account { join_by_form, joined }
import ../helpers/actions { asked_by, asking_for, canceling, edit_plan, leaving, post, standing_of }
import ../helpers/plans { plan_for }
import ../helpers/scenes { posted_session, session_with_a_line }
import ../helpers/tabs { titles, verdict }
import ../helpers/users { facilitator, resident }
import ../main { play }

with scenarios, test_tabs

fn counts(tab: BrowserTab) -> Text { tab.texts(css(".counts")).join("") }

test "a visitor reads the promise, joins, gives two details and has a seat" {
  play(() => {
    _ = posted_session()
    tab = open_tab("/")
    tab.click("Water")
    expect tab.texts(css(".facts li")) == [
      "Sunday, March 10, 2030",
      "6:30 PM – 8:30 PM",
      "Public library, Maipú",
      "Facilitated by fran",
    ]
    expect tab.texts(css(".promises li")) == ["1 aged 18–29", "2 aged 60+", "2 from Maipú"]

    tab.click("Sign in to ask for a seat")
    join_by_form(tab, "ann")
    tab.click("45–59")
    tab.type("Your home district (comuna)", "Atlantis")
    tab.click("Ask for a seat")
    expect tab.is_visible("Choose one of the options.")
    tab.type("Your home district (comuna)", "nun")
    tab.click("Ñuñoa · Metropolitana")
    tab.click("Ask for a seat")
    expect verdict(tab) == "You have a seat" and counts(tab) == "1 of 4 seats taken"
  })
}

test "someone who has to wait is shown other sessions, and sees their seat come" {
  play(() => {
    fran = facilitator("fran")
    (id, people) = session_with_a_line(fran)
    _ = post(fran, plan_for("Pensions", day: "2030-03-12", district: :renca, mix: small_mix))
    tab = people[1].open_tab("/sessions/{id}")
    expect verdict(tab) == "No. 1 on the waiting list" and titles(tab) == ["Pensions"]
    expect counts(tab) == "1 of 4 seats taken · 2 waiting"

    other = people[0].open_tab("/sessions/{id}")
    other.click("Give up my seat")
    other.click("Keep it")
    expect verdict(other) == "You have a seat"
    wait(1s)
    other.click("Give up my seat")
    other.click("Give it up")
    expect verdict(other) == "Seats kept for other groups"
    expect becomes_true(5s, () => verdict(tab) == "You have a seat") and titles(tab).is_empty()
  })
}

test "someone who is waiting is told why any seats are empty, and no group is named" {
  (seats, kept, why) = each(
    (2, 0, ""),
    (2, 1, "The empty seat is kept for the promised mix."),
    (4, 3, "The empty seats are kept for the promised mix."),
  )
  play(() => {
    mix = Mix { seats, ages: [Minimum { group: :from_60, count: kept }], districts: [] }
    id = post(facilitator("fran"), plan_for("Water", mix: mix))
    people = asked_by("ann bo cy", id)
    for address in ["/sessions/{id}", "/my-seats"] {
      expect people[2].open_tab(address).texts(css(".why-waiting")).join("") == why
      expect people[0].open_tab(address).count(css(".why-waiting")) == 0
    }
  })
}

test "of two people who both see the spare seat, the slower is told that they're waiting" {
  play(() => {
    id = posted_session()
    ann = resident("ann").open_tab("/sessions/{id}")
    bo = resident("bo").open_tab("/sessions/{id}")
    bo.set_network(:late_request(2s))
    bo.click("Ask for a seat")
    ann.click("Ask for a seat")
    expect becomes_true(9s, () => verdict(bo) == "No. 1 on the waiting list")
    expect bo.is_visible("There's no seat for you right now, so you're on the waiting list.")
    expect verdict(ann) == "You have a seat"
  })
}

test "a request counts once, whatever the network does" {
  play(() => {
    id = posted_session()
    tab = resident("ann", :from_60, :maipu).open_tab("/sessions/{id}")
    tab.set_network(each(:lost_request(1), :lost_reply(1), :repeat(5s)))
    tab.click("Ask for a seat")
    wait(45s)
    expect verdict(tab) == "You have a seat" and counts(tab) == "1 of 4 seats taken"
  })
}

test "a screen that's out of date doesn't sign anyone up for another day" {
  play(() => {
    fran = facilitator("fran")
    id = post(fran, plan_for("Water", mix: small_mix))
    tab = resident("ann", :from_60, :maipu).open_tab("/sessions/{id}")
    tab.set_network(:late_request(2s))
    tab.click("Ask for a seat")
    edit_plan(fran, id, day: "2030-03-11")
    expect becomes_true(9s, () => tab.is_visible("This session has just changed. Read it again."))
    expect verdict(tab) == "There's a seat for you"
  })
}

test "leaving the waiting list doesn't give up a seat that has just come" {
  play(() => {
    (id, people) = session_with_a_line(facilitator("fran"))
    tab = people[1].open_tab("/sessions/{id}")
    tab.click("Leave the waiting list")
    tab.set_network(:late_request(2s))
    tab.click("Give it up")
    people[0].send(leaving(id, :seat))
    wait(5s)
    expect people.map(it => standing_of(it, id)) == [:would_wait, :seated, :waiting(1)]
    expect verdict(tab) == "You have a seat"
    expect tab.is_visible("Your place has just changed, so you still have it.")
  })
}

test "an overlap is pointed out, and a canceled session offers nothing but others" {
  play(() => {
    (fran, ann) = (facilitator("fran"), resident("ann", :from_60, :maipu))
    id = post(fran, plan_for("Water", mix: small_mix))
    _ = ann.send(asking_for(post(fran, plan_for("Pensions", district: :renca, mix: small_mix))))
    _ = post(fran, plan_for("Housing", day: "2030-03-12", district: :renca, mix: small_mix))
    tab = ann.open_tab("/sessions/{id}")
    expect tab.has_text(css(".held-seats"), "You have a seat at the same time at:")
    expect tab.texts(css(".held-seats a")) == ["Pensions"]
    fran.send(canceling(id))
    expect becomes_true(5s, () => verdict(tab) == "This session has been canceled.")
    expect tab.count(css("aside button")) == 0 and titles(tab) == ["Housing"]
    expect not joined("bo").open_tab("/sessions/{id}").is_visible("Sessions with a seat for you")
  })
}

test "an address with no session says so" {
  play(() => {
    expect open_tab("/sessions/nothing").is_visible("There's no such session.")
  })
}
