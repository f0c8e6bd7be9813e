import test_tabs { css }
import server/scenarios { anonymous, checkpoint, wait }
import ../account { signed_in }
import ../helpers/actions { wait_until }
import ../helpers/inbox { news_since }
import ../helpers/scenes { canceled_water }
import ../helpers/tabs { titles }
import ../helpers/users { facilitator }
import ../main { play }

with scenarios, test_tabs

test "its facilitator is asked before a session is reopened, and can cancel it again" {
  play(() => {
    (scene, since) = (canceled_water(), checkpoint())
    (tab, anns) =
      (scene.fran.open_tab("/tables/{scene.water}"), scene.guests[0].open_tab("/my-seats"))
    tab.click("Reopen session")
    expect tab.has_text(css("dialog"), "We'll email everyone who had signed up")
    tab.click("Leave it canceled")
    expect news_since(since) == ["", "", "", ""]
    expect tab.is_visible("This session has been canceled.") and anns.is_visible("Past or canceled")

    tab.click("Reopen session")
    tab.click("Yes, reopen it")
    wait(5s)
    expect not tab.is_visible("This session has been canceled.")
      and not tab.is_visible("Reopen session")
    expect tab.texts(css(".legend dd")) == ["2", "0", "0", "2"] and tab.is_visible("Edit")
    expect anns.texts(css(".badge")) == ["You have a seat"]
      and not anns.is_visible("Past or canceled")
    expect titles(anonymous().open_tab("/")) == ["Water"]

    tab.click("Cancel session")
    expect tab.is_visible("We'll email everyone who has signed up.")
    tab.click("Yes, cancel it")
    expect tab.is_visible("Reopen session")
  })
}

test "an admin is offered it too, but no other facilitator, resident or visitor" {
  play(() => {
    scene = canceled_water()
    for outsider in [facilitator("gabi"), copy scene.guests[0], anonymous()] {
      for path in ["tables", "sessions"] {
        expect not outsider.open_tab("/{path}/{scene.water}").is_visible("Reopen session")
      }
    }

    tab = signed_in("admin").open_tab("/tables/{scene.water}")
    tab.click("Reopen session")
    tab.click("Yes, reopen it")
    expect tab.is_visible("Cancel session") and tab.is_visible("Facilitated by fran")
  })
}

test "it's offered until the starting time, and a late answer is refused, in Spanish too" {
  set_time_limit(2m)
  play(() => {
    water = copy canceled_water().water
    wait_until("18:29")
    tab = signed_in("fran").open_tab("/tables/{water}?lang=es")
    tab.click("Reabrir diálogo")
    expect tab.has_text(
      css("dialog"),
      "Avisaremos por correo a todas las personas que se habían inscrito",
    )
    wait_until("18:30")
    tab.click("Sí, reabrirlo")
    expect tab.screen()
      .contains("Ya llegó la hora de inicio de este diálogo, así que no se puede reabrir.")
    tab.reload()
    expect tab.is_visible("Este diálogo se canceló.") and not tab.is_visible("Reabrir diálogo")
  })
}
