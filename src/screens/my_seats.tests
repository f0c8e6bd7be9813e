import test_tabs { css }
import server/scenarios { wait }
import ../../share/mix { small_mix }
import ../account { joined, signed_in }
import ../helpers/actions { asking_for, canceling, leaving, post, wait_until }
import ../helpers/plans { plan_for }
import ../helpers/scenes { full_table, posted_session }
import ../helpers/tabs { badges, titles, verdict }
import ../helpers/users { facilitator, resident }
import ../main { play }

with scenarios, test_tabs

test "my upcoming places come first, and then those that are past or canceled" {
  play(() => {
    fran = facilitator("fran")
    (ann, bo) = (resident("ann"), resident("bo"))
    tab = ann.open_tab("/my-seats")
    expect tab.is_visible("You haven't signed up for any upcoming session.")

    late = post(fran, plan_for("Late", day: "2027-03-20", mix: small_mix))
    water = post(fran, plan_for("Water", day: "2027-03-10", mix: small_mix))
    not_mine = post(fran, plan_for("Not mine", day: "2027-03-04", mix: small_mix))
    soon = post(fran, plan_for("Soon", day: "2027-03-05", mix: small_mix))
    today = post(fran, plan_for("Today", day: "2027-03-01", mix: small_mix))
    for id in [copy late, not_mine] { _ = bo.send(asking_for(id)) }
    for id in [late, copy water, soon, today] { _ = ann.send(asking_for(id)) }

    fran.send(canceling(water))
    tab.close()
    wait(15h)
    later = ann.open_tab("/my-seats")
    expect titles(later) == ["Soon", "Late", "Water", "Today"]
    expect later.texts(css(".badge"))
      == ["You have a seat", "No. 1 on the waiting list", "Canceled", "You had a seat"]
  })
}

test "a resident gives their details, and is told why a change would cost a seat" {
  play(() => {
    (id, bo) = (posted_session(), joined("bo"))
    _ = resident("ann").send(asking_for(id))
    tab = bo.open_tab("/")
    tab.click("Give my details")
    tab.click("60+")
    tab.type("Your home district (comuna)", "Maipú")
    tab.click("Save")
    expect tab.is_visible("You count as aged 60+, from Maipú (Metropolitana).")
    expect tab.is_visible("There's a seat for you") and bo.send(asking_for(id))

    wait(2s)
    tab.click("Change")
    expect tab.is_checked("60+") and tab.value("Your home district (comuna)") == "Maipú"
    tab.click("30–44")
    tab.click("Save")
    expect tab.has_text(css("dialog"), "your seat at “Water” would be one that's kept")
    tab.click("Cancel")
    expect tab.is_visible("You count as aged 60+, from Maipú (Metropolitana).")
  })
}

test "a session comes first while it's under way, and is past once it has ended" {
  set_time_limit(2m)
  (clock, is_canceled) = each(("18:30", false), ("20:29", false), ("20:30", false), ("18:35", true))
  play(() => {
    scene = full_table()
    health = post(scene.fran, plan_for("Health", day: "2030-03-11"))
    expect scene.guests[0].send(asking_for(health))
    if is_canceled { scene.fran.send(canceling(scene.water)) }
    wait_until(clock)
    (ann, cy) = (signed_in("ann").open_tab("/my-seats"), signed_in("cy").open_tab("/my-seats"))
    is_under_way = not is_canceled and clock != "20:30"
    expect titles(ann) == if is_under_way { ["Water", "Health"] } else { ["Health", "Water"] }
    for tab in [ann, cy] {
      expect tab.is_visible("Past or canceled") == not is_under_way
    }

    if is_under_way {
      expect badges(ann) == ["Under way", "You have a seat", "You have a seat"]
      expect badges(cy) == ["Under way", "Sign-ups have closed"]
    } else if is_canceled {
      expect badges(ann) == ["You have a seat", "Canceled"] and badges(cy) == ["Canceled"]
    } else {
      expect badges(ann) == ["You have a seat", "You had a seat"] and badges(cy) == ["Closed"]
    }

    for tab in [ann, cy] {
      tab.click("Water")
      expect tab.is_visible("Under way") == is_under_way and tab.count(css("aside button")) == 0
    }

    if not is_canceled {
      expect verdict(ann) == if is_under_way { "You have a seat" } else { "You had a seat" }
      expect verdict(cy) == "Sign-ups have closed"
      expect signed_in("ann").send(leaving(scene.water, :seat)) fails e
        and e.message == "This session has already started."
    }

    ann.visit("/")
    expect titles(ann) == ["Health"]
  })
}
