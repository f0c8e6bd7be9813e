import test_tabs { css }
import server/scenarios { wait }
import ../account { joined }
import ../hosting { canceling, facilitator, plan_for }
import ../main { play }
import ../seats { asking_for, resident }
import ../sessions { post_in, titles }

with scenarios, test_tabs

test "my upcoming places come first, and then those that are past or canceled" {
  play(() => {
    fran = facilitator("fran")
    (ann, bo) = (resident("ann", :from_30, :renca), resident("bo", :from_30, :renca))
    tab = ann.open_tab("/my-seats")
    expect tab.is_visible("You haven't signed up for any upcoming session.")

    (late, water) = (
      post_in(fran, "Late", :maipu, "2027-03-20"),
      fran.send(Server.hosting.post(plan_for("Water"))),
    )
    _ = bo.send(asking_for(late))
    _ = bo.send(asking_for(post_in(fran, "Not mine", :maipu, "2027-03-04")))
    for id in [
      late,
      copy water,
      post_in(fran, "Soon", :maipu, "2027-03-05"),
      post_in(fran, "Today", :maipu, "2027-03-01"),
    ] {
      _ = ann.send(asking_for(id))
    }

    fran.send(canceling(water))
    tab.close()
    wait(13h)
    later = ann.open_tab("/my-seats")
    expect titles(later) == ["Soon", "Late", "Water", "Today"]
    expect later.texts(css(".badge"))
      == ["You have a seat", "No. 1 on the waiting list", "Canceled", "You had a seat"]
  })
}

test "a resident gives their details, and is told why a change would cost a seat" {
  play(() => {
    (id, bo) = (facilitator("fran").send(Server.hosting.post(plan_for("Water"))), joined("bo"))
    _ = resident("ann", :from_30, :renca).send(asking_for(id))
    tab = bo.open_tab("/")
    tab.click("Give my details")
    tab.click("60+")
    tab.type("Your home district (comuna)", "Maipú")
    tab.click("Save")
    expect tab.is_visible("You count as aged 60+, from Maipú (Metropolitana).")
    expect tab.is_visible("There's a seat for you") and bo.send(asking_for(id))

    wait(2s)
    tab.click("Change")
    expect tab.is_checked("60+") and tab.value("Your home district (comuna)") == "Maipú"
    tab.click("30–44")
    tab.click("Save")
    expect tab.has_text(css("dialog"), "your seat at “Water” would be one that's kept")
    tab.click("Cancel")
    expect tab.is_visible("You count as aged 60+, from Maipú (Metropolitana).")
  })
}
