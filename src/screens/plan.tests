import test_tabs { BrowserTab, css }
import server/scenarios { becomes_true, wait }
import ../account { joined, signed_in }
import ../helpers/actions { edit_plan }
import ../helpers/scenes { posted_session, session_with_a_line }
import ../helpers/tabs { fill_in, pick }
import ../helpers/users { facilitator }
import ../main { play }
import ../sessions

with scenarios, test_tabs

fn totals(tab: BrowserTab) -> Text { tab.texts(css(".plan .alert")).join("") }

test "a facilitator posts a session, and sees its minimums add up as they type" {
  play(() => {
    fran = facilitator("fran")
    tab = fran.open_tab("/tables")
    tab.click("Post a session")
    fill_in(tab, "2027-03-10")
    pick(tab, "District (comuna)", "penalo")
    tab.type("Seats", "10")
    tab.type("30–44", "0")
    for district in ["macul", "renca", "macul", "la reina"] {
      pick(tab, "Add a district", district)
    }

    tab.click("Remove Renca")
    tab.type("Macul", "6")
    expect totals(tab)
      == "The minimums add up to 6 by age and 7 by district. At an empty table, that keeps 7 seats and leaves 3 for anyone."
    tab.click("Post it")
    expect tab.texts(css(".legend dd")) == ["0", "7", "3", "0"]
    expect tab.texts(css(".groups li b")) == ["18–29", "45–59", "60+", "Macul", "La Reina"]
    expect tab.texts(css(".facts li"))[1..3] == ["7:00 PM – 9:00 PM", "Town hall, Peñalolén"]
  })
}

test "each mistake is explained, and what was typed stays" {
  play(() => {
    fran = facilitator("fran")
    tab = fran.open_tab("/tables/new")
    fill_in(tab, "2027-02-10")
    tab.type("Seats", "41")
    tab.click("Post it")
    expect tab.is_visible("A table has from 2 to 40 seats.") and tab.count(css(".field-error")) == 2

    pick(tab, "District (comuna)", "maipu")
    tab.type("Seats", "7")
    expect totals(tab).ends_with("Neither can be more than the 7 seats.")
    tab.click("Post it")
    expect tab.texts(css(".field-error")) == ["That day and time have already passed."]

    tab.type("Day", "2027-03-10")
    tab.click("Post it")
    expect tab.has_text(css("form"), "add up to more than the seats.")
    expect tab.value("Topic") == "Water" and fran.send(Server.sessions.upcoming()).is_empty()
  })
}

test "lowering a minimum seats the next in line, and keeps what an admin changed meanwhile" {
  play(() => {
    fran = facilitator("fran")
    (id, _) = session_with_a_line(fran)
    tab = fran.open_tab("/tables/{id}")
    tab.click("Edit")
    tab.type("60+", "1")
    edit_plan(signed_in("admin"), id, title: "Rivers")
    expect becomes_true(5s, () => tab.value("Topic") == "Rivers")
    tab.click("Save")
    expect tab.address() == "/tables/{id}/edit"  // The first press only points out the change.
    wait(1s)
    tab.click("Save")
    expect tab.title() == "Rivers" and tab.texts(css(".legend dd")) == ["2", "2", "0", "1"]
  })
}

test "the forms aren't shown to those who can't use them" {
  play(() => {
    id = posted_session()
    expect joined("ann").open_tab("/tables/new").is_visible("That's only for facilitators.")
    expect facilitator("gabi")
      .open_tab("/tables/{id}/edit")
      .is_visible("That's only for this session's own facilitator.")
  })
}
