import test_tabs { BrowserTab, css }
import server/scenarios
import /share/mix { Minimum, Mix, small_mix }
import ../account { signed_in }
import ../helpers/actions { asking_for, canceling, post, wait_until }
import ../helpers/plans { plan_for }
import ../helpers/scenes { full_table, full_table_names, session_with_a_line }
import ../helpers/tabs { titles }
import ../helpers/users { facilitator, resident }
import ../main { play }
import ../tables

with scenarios, test_tabs

fn rows(tab: BrowserTab) -> List<Text> { tab.texts(css("tbody .row-link")) }

test "the overview adds up the open tables, and names what each lacks" {
  play(() => {
    (fran, gabi) = (facilitator("fran"), facilitator("gabi"))
    rivers = post(fran, plan_for("Rivers", day: "2027-03-02", mix: small_mix))
    no_minimums = Mix { seats: 6, ages: [], districts: [] }
    lakes = post(gabi, plan_for("Lakes", day: "2027-03-03", mix: no_minimums))
    fran.send(canceling(post(fran, plan_for("Water", mix: small_mix))))
    for name in ["ann", "bo", "cy"] {
      person = resident(name, :from_18, if name == "ann" { :maipu } else { :renca })
      _ = (person.send(asking_for(rivers)), person.send(asking_for(lakes)))
    }

    tab = fran.open_tab("/")
    tab.click("Tables")
    expect rows(tab) == ["Rivers", "Lakes", "Water"]
    expect tab.texts(css(".stats dd")) == ["2", "5/10", "2", "1"]
    expect tab.texts(css("tbody tr:first-child td"))[1..5] == ["Mar 2, 2027", "fran", "2/4", "1"]
    expect tab.texts(css(".lacks .badge"))
      == ["2 aged 60+", "1 from Maipú", "Every minimum is met", "Canceled"]
    tab.type(css("input[type=search]"), "60+")
    expect rows(tab) == ["Rivers"]
    tab.type(css("input[type=search]"), "")
    tab.click("Past")
    expect tab.is_visible("There are no sessions here yet.")
  })
}

test "a resident has no link to the tables, and is refused at their address" {
  play(() => {
    tab = resident("ann", :from_18, :maipu).open_tab("/tables")
    expect tab.is_visible("That's only for facilitators.") and not tab.is_visible("Tables")
  })
}

test "a table's screen has its seats, each minimum, and who is on each list" {
  play(() => {
    fran = facilitator("fran")
    id = post(fran, plan_for("Water", mix: Mix { ..small_mix, seats: 9 }))
    _ = resident("ann", :from_18, :maipu).send(asking_for(id))
    _ = resident("bo", :from_18, :renca).send(asking_for(id))
    _ = resident("cy", :from_45, :renca).send(asking_for(id))
    tab = fran.open_tab("/tables")
    tab.click("Water")
    expect tab.texts(css(".legend dd")) == ["3", "2", "4", "0"]
    expect ["taken", "kept", "empty"].map(seat => tab.count(css(".seat-{seat}"))) == [3, 2, 4]
    expect tab.texts(css(".groups header span")) == ["2 more people needed", "1 more person needed"]
    expect tab.texts(css(".groups li b")) == ["18–29", "60+", "Maipú"]
    expect tab.texts(css(".groups li .muted")) == ["2 (min. 1)", "0 (min. 2)", "1 (min. 2)"]
    expect tab.texts(css(".groups .badge")) == ["Met", "Needs 2", "Needs 1"]
    expect tab.count(css(".dots i")) == 5 and tab.count(css(".dots .filled")) == 2
    expect tab.texts(css("tbody td")).filter(it => not it.is_empty()).join(",")
      == "ann,1,18–29,Maipú,Remove,bo,2,18–29,Renca,Remove,cy,3,45–59,Renca,Remove"
  })
}

fn names_in(tab: BrowserTab, list: Str) -> List<Text> {
  tab.texts(css("table[aria-label='{list}'] tbody td:first-child")).filter(it => not it.is_empty())
}

test "its facilitator takes a guest off the list, and then cancels the session" {
  play(() => {
    fran = facilitator("fran")
    (id, _) = session_with_a_line(fran)
    tab = fran.open_tab("/sessions/{id}")
    tab.click("Manage this table")
    expect names_in(tab, "At the table") == ["ann"]
      and names_in(tab, "Waiting list") == ["bo", "cy"]
    tab.click("Remove ann")
    tab.click(css("dialog button", text: "Remove"))
    expect names_in(tab, "At the table") == ["bo"] and names_in(tab, "Waiting list") == ["cy"]

    tab.click("Cancel session")
    tab.click("Yes, cancel it")
    expect tab.is_visible("This session has been canceled.")
    expect not tab.is_visible("Cancel session") and not tab.is_visible("Remove bo")
  })
}

test "a table that's under way is among the past ones, and its lists can only be read" {
  set_time_limit(2m)
  play(() => {
    scene = full_table()
    _ = post(scene.fran, plan_for("Pensions", at: "19:00"))
    wait_until("18:35")
    tab = signed_in("fran").open_tab("/tables")
    expect rows(tab) == ["Pensions"]
    tab.click("Past")
    expect rows(tab) == ["Water"]
    tab.click("Water")
    expect tab.is_visible("This session has already started.")
    expect names_in(tab, "At the table") + names_in(tab, "Waiting list") == full_table_names
    expect tab.texts(css(".actions > *")) == ["Public page", "Print"]
    expect not tab.screen().contains("Remove")

    address = "/sessions/{scene.water}"
    expect titles(signed_in("cy").open_tab(address)) == ["Pensions"]
    expect titles(signed_in("ann").open_tab(address)).is_empty()
  })
}

test "another facilitator sees what the table lacks, but no names and no controls" {
  play(() => {
    (id, _) = session_with_a_line(facilitator("fran"))
    tab = facilitator("gabi").open_tab("/tables/{id}")
    expect tab.texts(css(".legend dd")) == ["1", "3", "0", "2"]
    expect not tab.is_visible("Cancel session") and not tab.is_visible("Waiting list")
  })
}

fn figures(tab: BrowserTab) -> List<Text> { tab.texts(css(".groups li > :is(b, .muted, .badge)")) }

test "only those who manage a table see how far past its minimum a group is" {
  play(() => {
    fran = facilitator("fran")
    mix = Mix { seats: 12, ages: [Minimum { group: :from_30, count: 1 }], districts: [] }
    id = post(fran, plan_for("Water", mix: mix))
    for name in ["ann", "bo", "cy"] { _ = resident(name).send(asking_for(id)) }
    for manager in [fran, signed_in("admin")] {
      expect figures(manager.open_tab("/tables/{id}")) == ["30–44", "3 (min. 1)", "Met"]
    }

    tab = facilitator("gabi").open_tab("/tables/{id}")
    expect figures(tab) == ["30–44", "min. 1", "Met"] and tab.count(css(".dots .filled")) == 1
    expect tab.texts(css(".legend dd")) == ["3", "0", "9", "0"]
  })
}

test "another facilitator sees how many each minimum lacks, and is refused the guest list" {
  play(() => {
    mix = Mix {
      seats: 12,
      ages: [Minimum { group: :from_60, count: 3 }],
      districts: [Minimum { group: :renca, count: 2 }],
    }

    id = post(facilitator("fran"), plan_for("Water", mix: mix))
    _ = resident("ann", :from_60, :maipu).send(asking_for(id))
    gabi = facilitator("gabi")
    tab = gabi.open_tab("/tables/{id}")
    expect figures(tab) == ["60+", "min. 3", "Needs 2", "Renca", "min. 2", "Needs 2"]
    expect tab.count(css(".dots i")) == 5 and tab.count(css(".dots .filled")) == 1
    expect tab.texts(css(".legend dd")) == ["1", "2", "9", "0"]
    expect gabi.send(Server.tables.guest_list(id)) fails e and e.kind is :forbidden
  })
}
