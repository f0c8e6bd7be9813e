// What the pages say of sessions that overlap.
import test_tabs { css }
import server/scenarios { anonymous, becomes_true, wait }
import ../helpers/actions { asked_by, asking_for, edit_plan, leaving, lists, post }
import ../helpers/plans { plan_for }
import ../helpers/scenes { back_to_back, full_table, three_lines, water_pensions_health }
import ../helpers/tabs { badges, titles, verdict }
import ../helpers/users { facilitator, resident }
import ../main { play }

with scenarios, test_tabs

test "a session that overlaps my seat says so, and not that it has a seat for me" {
  play(() => {
    ann = resident("ann")
    (water, pensions, _) = water_pensions_health(facilitator("fran"))
    expect ann.send(asking_for(water))
    tab = ann.open_tab("/")
    expect tab.texts(css(".session-card .badge"))
      == ["You have a seat", "Overlaps a seat of yours", "There's a seat for you"]
    expect tab.texts(css(".overlap")) == ["You have a seat at “Water” at the same time."]
    tab.click("Only with a seat for me")
    expect titles(tab) == ["Water", "Health"]

    _ = asked_by("bo cy", pensions)
    tab.visit("/sessions/{pensions}")
    expect verdict(tab) == "Overlaps a seat of yours" and tab.count(css("aside button")) == 0
    expect tab.has_text(css(".verdict"), "This table has no seat for you now")
    expect tab.texts(css(".held-seats li > *"))
      == ["Water", "Mar 10, 2030 · 6:30 PM – 8:30 PM", "Public library, Maipú"]
  })
}

test "an overlapping seat is told before a full table, and a full table before anything else" {
  play(() => {
    (scene, eva) = (full_table(), resident("eva"))
    pensions = post(scene.fran, plan_for("Pensions", at: "19:00"))
    visitor = anonymous().open_tab("/")
    expect badges(visitor) == ["Full, with a waiting list", "Taking sign-ups"]
    visitor.visit("/sessions/{scene.water}")
    expect verdict(visitor) == "This table is full"
    visitor.visit("/sessions/{pensions}")
    expect verdict(visitor) == "Would you like a seat?"

    expect eva.send(asking_for(pensions))
    tab = eva.open_tab("/")
    expect badges(tab) == ["Overlaps a seat of yours", "You have a seat"]
    tab.click("Water")
    expect tab.texts(css(".verdict > *")) == [
      "Overlaps a seat of yours",
      "This table has no seat for you now, and you can't wait for one while you have another at the same time.",
    ]
    expect tab.count(css("aside button")) == 0
  })
}

test "a page names the lines that a seat would cost, and tells someone waiting of the rule" {
  play(() => {
    scene = three_lines()
    tab = scene.cy.open_tab("/sessions/{scene.schools}")
    expect tab.is_visible("Whenever you get a seat, you leave every waiting list that overlaps it.")
    expect tab.count(css(".other-lines")) == 0
    tab.visit("/sessions/{scene.health}")
    expect tab.texts(css(".other-lines a")) == ["Pensions"]
    tab.click("Ask for a seat")
    expect verdict(tab) == "You have a seat" and tab.count(css(".other-lines")) == 0
    tab.visit("/my-seats")
    expect titles(tab) == ["Water", "Health", "Schools"]
    expect tab.texts(css(".badge"))
      == ["No. 1 on the waiting list", "You have a seat", "No. 1 on the waiting list"]
  })
}

test "My seats marks each place that overlaps a seat, and asks until one is given up" {
  play(() => {
    scene = back_to_back()
    expect scene.ann.open_tab("/my-seats").count(css(".overlap, .alert")) == 0
    edit_plan(scene.gabi, scene.health, at: "20:00")
    (ann, bo) = (scene.ann.open_tab("/my-seats"), scene.bo.open_tab("/my-seats"))
    expect ann.texts(css(".overlap")) == [
      "You have a seat at “Health” at the same time.",
      "You have a seat at “Water” at the same time.",
    ]
    expect bo.texts(css(".session-card:has(.overlap) h3")) == ["Health"]
    for tab in [copy ann, copy bo] { expect tab.has_text(css(".alert"), "Please choose one") }
    bo.click("Health")
    expect bo.has_text(css(".held-seats"), "you'll keep that seat and leave this waiting list")

    scene.ann.send(leaving(scene.health, :seat))
    ann.reload()
    expect titles(ann) == ["Water"] and ann.count(css(".overlap, .alert")) == 0
  })
}

test "a facilitator's pages say nothing of a guest's other session" {
  play(() => {
    scene = back_to_back()
    edit_plan(scene.gabi, scene.health, at: "20:00")
    for address in ["/tables/{scene.health}", "/sessions/{scene.health}"] {
      shown = scene.gabi.open_tab(address).screen()
      expect shown.contains("Health") and not shown.contains("Water")
    }
  })
}

test "a move names every seat and line that it would cost, and waits for a yes" {
  play(() => {
    fran = facilitator("fran")
    (water, pensions, health) = water_pensions_health(fran)
    (early, late) =
      (post(fran, plan_for("Schools", at: "09:00")), post(fran, plan_for("Housing", at: "14:00")))
    ann = copy asked_by("ann bo cy", water)[0]
    _ = (asked_by("di ed", early), asked_by("flo gus", late))
    for id in [health, early, copy late] { _ = ann.send(asking_for(id)) }
    edit_plan(fran, late, at: "18:00")

    tab = ann.open_tab("/sessions/{pensions}")
    expect not tab.is_visible("There's a seat for you") and not tab.is_visible("Ask for a seat")
    tab.click("Move here")
    expect tab.texts(css("dialog .seats a")) == ["Water", "Health"]
    expect tab.texts(css("dialog .lines a")) == ["Housing"]
    tab.click("Stay where I am")
    expect lists(fran, water) == "ann bo | cy"

    wait(1s)
    tab.click("Move here")
    tab.set_network(each(:ok, :lost_reply(1), :repeat(5s)))
    tab.click("Yes, move")
    wait(45s)
    expect verdict(tab) == "You have a seat" and tab.count(css("dialog")) == 0
    expect lists(fran, water) == "bo cy |"
    tab.visit("/my-seats")
    expect titles(tab) == ["Schools", "Pensions"]
  })
}

test "someone who loses the last seat while they're deciding is told why, in their language" {
  (language, offer, yes, why) = each(
    ("en", "Move here", "Yes, move", "This table has no seat for you now"),
    ("es", "Cambiarme aquí", "Sí, cambiarme", "Esta mesa ahora no tiene un asiento para ti"),
  )
  play(() => {
    fran = facilitator("fran")
    (water, pensions, _) = water_pensions_health(fran)
    tab = asked_by("ann bo cy", water)[0].open_tab("/sessions/{pensions}?lang={language}")
    tab.click(offer)
    _ = asked_by("dee eva", pensions)
    expect becomes_true(5s, () => tab.count(css("aside button")) == 0)
    tab.click(yes)
    expect tab.has_text(css("dialog"), why)
    expect (lists(fran, water), lists(fran, pensions)) == ("ann bo | cy", "dee eva |")
  })
}

test "a seat that's taken while a move is being decided isn't given up unseen" {
  play(() => {
    (fran, ann) = (facilitator("fran"), resident("ann"))
    (water, pensions, health) = water_pensions_health(fran)
    expect ann.send(asking_for(water))
    tab = ann.open_tab("/sessions/{pensions}")
    tab.click("Move here")
    expect ann.send(asking_for(health))
    expect becomes_true(5s, () => tab.count(css(".held-seats a")) == 2)
    tab.click("Yes, move")
    expect tab.has_text(css("dialog"), "Your seats at that time have just changed")
    expect lists(fran, health) == "ann |"
  })
}

test "no move is offered out of a session that has begun" {
  play(() => {
    (fran, ann) = (facilitator("fran"), resident("ann"))
    expect ann.send(asking_for(post(fran, plan_for("Water", day: "2027-03-01"))))
    pensions = post(fran, plan_for("Pensions", at: "19:00", day: "2027-03-01"))
    wait(12h + 45m)  // It's now just after 18:45.
    tab = ann.open_tab("/sessions/{pensions}")
    expect verdict(tab) == "Overlaps a seat of yours" and tab.count(css("aside button")) == 0
    expect tab.is_visible("Nobody can leave or move out of a session that has begun.")
  })
}
